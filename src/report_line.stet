// A line of the reports file. One that was pasted may have no-break spaces, which count as ordinary
// ones.
import ./rows { Sheet }

// Only a name is used as it was `typed`, since two on the map may differ in their kind of space.
// Few fields need to be `respaced`, and copying them all would slow a long file down.
pub type Field { pub readonly typed: Str, respaced: Text? }
  claim if @respaced is some(text) { text.trim() == plain(@typed) } else { @typed == plain(@typed) }

pub spec fn plain(field: [u8]) -> [u8] { field.replace("\u{a0}", " ").trim() }

inline fn Field.new(part: Str) -> Field {
  claim result.typed == part.trim()

  typed = part.trim()
  Field { typed, respaced: if typed.is_ascii() { none } else { typed.replace("\u{a0}", " ") } }
}

// The field with ordinary spaces, and with none at either end.
pub fn Field.text(self) -> Str {
  claim result == plain(@typed)

  if @respaced is some(text) { text.trim() } else { @typed }
}

// A line is finished if a newline follows it.
pub data Line { fields: List<Field>, is_finished: Bool }

pub spec fn Line.as_typed(self) -> [[u8]] { @fields.map(field => field.typed) }

// A blank line has nothing to read. This doesn't start from a Row, to save a list for each line.
pub fn Line.of(sheet: Sheet, index: Size) -> Line? {
  require index < sheet.lines.size

  spec parts = sheet.lines[index].parts(',')
  claim if result is some(line) {
    line.as_typed() == parts.map(part => part.trim())
  } else {
    parts.size == 1
  }

  text = sheet.lines[index]
  proof rows.a_comma_is_not_blank(text)
  if text.is_blank() { return none }
  var fields = List<Field>()
  fields.reserve(3)  // As many as a reading has.
  for part in text.split(',') { fields.push(Field(part)) }

  Line { fields, is_finished: index + 1 < sheet.lines.size or sheet.ends_with_newline }
}
