// The list of shelters, with the people that each can expect.
import extra/term_ui as ui
import extra/tui { Style }
import ./app { App }
import ./board { booked_totals }
import ./wording

const columns = [
  ui.TableColumn { title: "Shelter" },
  ui.TableColumn { title: "State", width: :fixed(15) },
  ui.TableColumn { title: "Holds", width: :fixed(8), align: :right },
  ui.TableColumn { title: "Booked", width: :fixed(10), align: :right },
  ui.TableColumn { title: "Heading there", width: :fixed(14), align: :right },
]

pub fn show(edit app: App) {
  shelters = app.board.valley.places_of(:shelter)
  booked = booked_totals(app.board.valley, app.board.bookings)
  heading = app.board.heading_totals(app.now)
  ui.panel("Shelters", height: :fill, () => {
    app.shelter_row = ui.table_list(
      "shelters",
      columns,
      shelters.size,
      app.shelter_row,
      (row, column) => {
        (text, style) = cell(app, booked, heading, shelters[row], column)
        ui.label(text, style: style, align: columns[column].align)
      },
    )

    selected = shelters[app.shelter_row]
    if ui.is_pressed(:char('l'), help: "lost") { app.mark_shelter(selected, true) }
    if ui.is_pressed(:char('u'), help: "unmark") { app.mark_shelter(selected, false) }
  })
}

fn cell(app: App, booked: [Int], heading: [Int], shelter: Size, column: Size) -> (Text, Style) {
  place = app.board.valley.places[shelter]
  match column {
    0 => (place.name, wording.plain)
    1 => match app.board.shelter_marks[shelter] {
      :unmarked => ("open", wording.plain)
      :lost => ("LOST", wording.danger)
      :reported => ("REPORTED CLOSED", wording.danger)
    }
    2 => (if place.limit is some(limit) { "{limit}" } else { "no limit" }, wording.plain)
    3 => ("{booked[shelter]}", wording.plain)
    else => ("{heading[shelter]}", wording.plain)
  }
}
