// What the map and the reports have in common: lines of fields with commas between them.

// A height on a gauge's scale. The range lets a gauge measure from sea level anywhere on Earth.
pub type Millimetres = Int where -10_000_000 <= it <= 10_000_000

type Metres = Decimal(3)

// A line that can't be used, and why.
pub data BadLine { line_number: Int, reason: Text }

pub data Row { line_number: Int, fields: List<Str> }

pub fn Row.refuse(self, reason: Str) -> BadLine { BadLine { line_number: @line_number, reason } }

pub data Sheet { lines: List<Str>, ends_with_newline: Bool }

pub fn Sheet.new(text: Str) -> Sheet {
  Sheet { lines: text.trim_prefix("\u{feff}").lines(), ends_with_newline: text.ends_with("\n") }
}

// A blank line or a comment is no row.
pub fn Sheet.row(self, index: Size) -> Row? {
  require index < @lines.size

  spec parts = @lines[index].parts(',')
  spec is_comment = @lines[index].trim_start().starts_with("#")
  claim if result is some(row) {
    not is_comment
      and row.fields.size == parts.size
      and every i, field in row.fields { field == parts[i].trim() }
  } else {
    is_comment or parts.size == 1
  }

  line = @lines[index]
  proof a_comma_is_not_blank(line)
  if line.is_blank() or begins_comment(line) { return none }
  Row { line_number: index + 1, fields: line.split(',').map(field => field.trim()) }
}

pub proof fn a_comma_is_not_blank(line: Str) {
  claim line.parts(',').size == 1 or not line.is_blank()

  if line.bytes.find(',') is some(at) { utf8_chars_cut(line, at) }
}

pub fn begins_comment(text: Str) -> Bool { text.trim_start().starts_with("#") }

pub fn Sheet.each_row<E>(self, handle: fn(Row) fails E) {
  for index in 0..@lines.size {
    if @row(index) is some(row) { handle(row) }
  }
}

// Returns the field as it would be if its no-break spaces were ordinary ones.
pub fn with_plain_spaces(field: Str) -> Text { field.replace("\u{a0}", " ").trim() }

pub fn parse_metres(text: Str) -> Millimetres? { Millimetres.of((try Metres.read(text)).units) }

// Shows centimetres, and millimetres if there are any.
pub fn metres(millimetres: Int) -> Text { Metres.units(millimetres).text().trim_suffix("0") }

test parse_metres {
  "2.4"       => 2400
  "-0.015"    => -15
  "10000.001" => none
  "2.4001"    => none
  ""          => none
}

test metres {
  2400 => "2.40"
  0    => "0.00"
  -15  => "-0.015"
}
