// The table that the lower panes draw.
import extra/term_ui as ui
import extra/tui { Style }

// Returns the selected row.
pub fn list<Column>(
  name: Str,
  columns: [(Column, ui.TableColumn)],
  row_count: Size,
  selected: Size,
  cell: fn(Size, Column) -> (Text, Style),
) -> Size {
  layouts = columns.map(((_, layout)) => layout)
  ui.table_list(name, layouts, row_count, selected, (row, index) => {
    (column, layout) = columns[index]
    (text, style) = cell(row, column)
    ui.label(text, style: style, align: layout.align)
  })
}
