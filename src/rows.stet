// What the map and the reports have in common: lines of fields with commas between them.

// A height on a gauge's scale. The range lets a gauge measure from sea level anywhere on Earth.
pub type Millimetres = Int where -10_000_000 <= it <= 10_000_000

type Metres = Decimal(3)

// A line that can't be used, and why.
pub data BadLine { line_number: Int, reason: Text }

pub data Row { line_number: Int, fields: List<Str>, is_finished: Bool }

pub fn Row.refuse(self, reason: Str) -> BadLine { BadLine { line_number: @line_number, reason } }

// Skips blank lines and comments. A row is finished if a newline follows it.
pub fn each_row<E>(text: Str, handle: fn(Row) fails E) {
  lines = text.trim_prefix("\u{feff}").lines()
  for index, line in lines {
    if line.is_blank() or line.trim_start().starts_with("#") { continue }
    handle(Row {
      line_number: index + 1,
      fields: line.split(',').map(field => field.trim()),
      is_finished: index + 1 < lines.size or text.ends_with("\n"),
    })
  }
}

pub fn parse_metres(text: Str) -> Millimetres? { Millimetres.of((try Metres.read(text)).units) }

// Shows centimetres, and millimetres if there are any.
pub fn metres(millimetres: Int) -> Text { Metres.units(millimetres).text().trim_suffix("0") }

test parse_metres {
  "2.4"       => 2400
  "-0.015"    => -15
  "10000.001" => none
  "2.4001"    => none
  ""          => none
}

test metres {
  2400 => "2.40"
  0    => "0.00"
  -15  => "-0.015"
}
