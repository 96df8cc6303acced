// The list of shelters, with the people that each can expect.
import extra/term_ui as ui
import extra/tui { Style }
import ./app { App }
import ./wording

const columns = [
  ui.TableColumn { title: "Shelter" },
  ui.TableColumn { title: "State", width: :fixed(15) },
  ui.TableColumn { title: "Holds", width: :fixed(8), align: :right },
]

pub fn show(edit app: App) {
  shelters = app.board.valley.places_of(:shelter)
  ui.panel("Shelters", height: :fill, () => {
    app.shelter_row = ui.table_list(
      "shelters",
      columns,
      shelters.size,
      app.shelter_row,
      (row, column) => {
        (text, style) = cell(app, shelters[row], column)
        ui.label(text, style: style, align: columns[column].align)
      },
    )

    selected = shelters[app.shelter_row]
    if ui.is_pressed(:char('l'), help: "lost") { app.mark_shelter(selected, true) }
    if ui.is_pressed(:char('u'), help: "unmark") { app.mark_shelter(selected, false) }
  })
}

fn cell(app: App, shelter: Size, column: Size) -> (Text, Style) {
  place = app.board.valley.places[shelter]
  match column {
    0 => (place.name, wording.plain)
    1 => match app.board.shelter_marks[shelter] {
      :unmarked => ("open", wording.plain)
      :lost => ("LOST", wording.danger)
      :reported => ("REPORTED CLOSED", wording.danger)
    }
    else => (if place.limit is some(limit) { "{limit}" } else { "no limit" }, wording.plain)
  }
}
