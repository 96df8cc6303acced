// The list of shelters, with the people that each can expect.
import extra/term_ui as ui
import extra/tui { Style }
import ./app { App }
import ./board { booked_totals }
import ./table_view
import ./wording

table Column | layout: ui.TableColumn {
  shelter    | ui.TableColumn { title: "Shelter" }
  state      | ui.TableColumn { title: "State", width: :fixed(15) }
  holds      | ui.TableColumn { title: "Holds", width: :fixed(8), align: :right }
  booked     | ui.TableColumn { title: "Booked", width: :fixed(10), align: :right }
  heading    | ui.TableColumn { title: "Heading there", width: :fixed(14), align: :right }
}

const columns = Column.all.map(column => (column, column.layout))

pub fn show(edit app: App) {
  shelters = app.board.valley.places_of(:shelter)
  booked = booked_totals(app.board.valley, app.board.bookings)
  heading = app.board.heading_totals(app.now)
  ui.panel("Shelters", height: :fill, () => {
    app.shelter_row = table_view.list(
      "shelters",
      columns,
      shelters.size,
      app.shelter_row,
      (row, column) => { cell(app, booked, heading, shelters[row], column) },
    )

    selected = shelters[app.shelter_row]
    if ui.is_pressed(:char('l'), help: "lost") { app.mark_lost(:shelter(selected), true) }
    if ui.is_pressed(:char('u'), help: "unmark") { app.mark_lost(:shelter(selected), false) }
  })
}

fn cell(app: App, booked: [Int], heading: [Int], shelter: Size, column: Column) -> (Text, Style) {
  place = app.board.valley.places[shelter]
  match column {
    :shelter => (place.name, wording.plain)
    :state => match app.board.shelter_marks[shelter] {
      :unmarked => ("open", wording.plain)
      :lost => ("LOST", wording.danger)
      :reported => ("REPORTED CLOSED", wording.danger)
    }
    :holds => (if place.limit is some(limit) { "{limit}" } else { "no limit" }, wording.plain)
    :booked => ("{booked[shelter]}", wording.plain)
    :heading => ("{heading[shelter]}", wording.plain)
  }
}
