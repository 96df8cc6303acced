// The volunteers' map, and the reader of its file. README.md describes the format.
import unicode
import ./rows { BadLine, Millimetres, Row, Sheet, with_plain_spaces }

// About two years, which is only there to keep sums of times far from overflowing.
const max_minutes = 1_000_000

pub type Span = Int where 0 < it <= max_minutes * 60
pub type Delay = Int where -max_minutes * 60 <= it <= max_minutes * 60
pub type Gathering = Int where 0 <= it <= max_minutes * 60

const max_people = 1_000_000

pub type People = Int where 0 <= it <= max_people

pub type PlaceKind = village | shelter | junction

// Only a village has `people`, who take `gathering` seconds to get ready to leave. Only a shelter
// may have a `limit`.
pub data Place {
  name: Text,
  kind: PlaceKind,
  people: People = 0,
  gathering: Gathering = 0,
  limit: People? = none,
}

// `assumed_rise` is per hour. It's the least that the forecast uses when it has no fresh trend.
pub data Gauge { name: Text, stale_after: Span, assumed_rise: Millimetres } where assumed_rise >= 0

// A road goes under `delay` seconds after its gauge reaches `height`.
pub data LowPoint { gauge: Size, height: Millimetres, delay: Delay }

pub data Road { name: Text, from: Size, to: Size, seconds: Span, low_point: LowPoint? }
  where from != to

// Finds things by name, whatever the capitals. `by_plain_spaces` has each name with ordinary spaces
// in place of any no-break ones.
pub type Names { positions: Map<Text, Size> = Map(), by_plain_spaces: Map<Text, Size> = Map() }

pub fn Names.find(self, name: Str) -> Size? { @positions.get(unicode.name_key(name)) }

// A report may have either kind of space where the map has the other. If that's all that two names
// differ by, it means the one that it spells exactly.
pub fn Names.find_reported(self, name: Str) -> Size? {
  if name.is_ascii() { return @by_plain_spaces.get(unicode.name_key(name)) }  // It's quicker.
  @find(name) else @by_plain_spaces.get(unicode.name_key(with_plain_spaces(name)))
}

// There's one name for each position below `count`.
spec fn Names.has_positions(self, count: Int) -> Bool {
  @positions.size == count
    and every index, entry in @positions.entry_list() { entry.value == index }
}

fn Names.add(edit self, name: Str, row: Row) {
  if name.is_empty() { fail row.refuse("a name is missing") }
  if @find(name) is not none { fail row.refuse("the name '{name}' is used twice") }
  (key, plain_key) = (unicode.name_key(name), unicode.name_key(with_plain_spaces(name)))
  if key == plain_key or not @by_plain_spaces.has(plain_key) {
    @by_plain_spaces[plain_key] = @positions.size
  }

  @positions[key] = @positions.size
}

pub type Valley {
  pub readonly places: List<Place> = [],
  pub readonly gauges: List<Gauge> = [],
  pub readonly roads: List<Road> = [],
  pub readonly place_names: Names = Names {},
  pub readonly gauge_names: Names = Names {},
  pub readonly road_names: Names = Names {},
}
  // Each name finds its own thing, and no name finds anything else.
  claim @place_names.has_positions(@places.size)
  claim @gauge_names.has_positions(@gauges.size)
  claim @road_names.has_positions(@roads.size)
  claim every index, place in @places { @place_names.find(place.name) == index }
  claim every index, gauge in @gauges { @gauge_names.find(gauge.name) == index }
  claim every index, road in @roads { @road_names.find(road.name) == index }

  // A road's ends and its gauge are on the map.
  claim every road in @roads {
    road.from < @places.size
      and road.to < @places.size
      and if road.low_point is some(low_point) { low_point.gauge < @gauges.size } else { true }
  }

pub fn Valley.find_place(self, kind: PlaceKind, name: Str) -> Size? {
  place = try @place_names.find(name)
  if @places[place].kind == kind { place } else { none }
}

// In the map's order.
pub fn Valley.places_of(self, kind: PlaceKind) -> List<Size> {
  claim every index, place in @places { result.has(index) == (place.kind == kind) }
  claim every index in result { index < @places.size }

  var found = List<Size>()
  for index, place in @places {
    if place.kind == kind { found.push(index) }
  }

  found
}

pub data NoPlaces { kind: PlaceKind }

// Roads are read last, so the lines may come in any order.
pub fn Valley.parse(text: Str) -> Valley {
  sheet = Sheet(text)
  var valley = Valley {}
  sheet.each_row(row => {
    (word, name) = heading(row)
    if PlaceKind.from_name(word) is some(kind) {
      valley.add_place(name, kind, row)
    } else if word == "gauge" {
      valley.add_gauge(name, row)
    } else if word != "road" {
      fail row.refuse("a line begins with village, shelter, junction, gauge or road")
    }
  })

  sheet.each_row(row => {
    (word, name) = heading(row)
    if word == "road" { valley.add_road(name, row) }
  })

  for kind in [PlaceKind.village, :shelter] {
    if not valley.places.any(place => place.kind == kind) { fail NoPlaces { kind } }
  }

  valley
}

fn heading(row: Row) -> (Str, Str) {
  (word, name) = row.fields[0].cut(' ')
  (word, (name else "").trim())
}

const village_details = "1200 people, gathers in 15 min"

fn Valley.add_place(edit self, name: Str, kind: PlaceKind, row: Row) {
  var place = Place { name, kind }, details = row.fields[1..]
  if kind is :village and details.last() is some(field) and field.starts_with("gathers") {
    place.gathering = Gathering.of(read_minutes(field, "gathers in ", row))
      else fail row.refuse("'{field}' has to be from 0 to {max_minutes.with_commas()} min")
    details = details[..details.size - 1]
  }

  if not details.is_empty() {
    match kind {
      :village => place.people = read_people(details, "", " people", village_details, row)
      :shelter => place.limit = read_people(details, "holds ", "", "holds 1200", row)
      :junction => fail row.refuse("a name can't have a comma in it")
    }
  }

  @place_names.add(name, row)
  @places.push(place)
}

fn Valley.add_gauge(edit self, name: Str, row: Row) {
  [_, stale, assumed] =
    row.fields else fail row.refuse("expected 'gauge NAME, stale after N min, assume N m/h'")
  stale_after = read_span(stale, "stale after ", row)
  assumed_rise = read_metres(assumed, "assume ", " m/h", row)
  if assumed_rise < 0 { fail row.refuse("the assumed rise can't be negative") }
  @gauge_names.add(name, row)
  @gauges.push(Gauge { name, stale_after, assumed_rise })
}

fn Valley.add_road(edit self, name: Str, row: Row) {
  [_, start, end, travel, ..] =
    row.fields else fail row.refuse("expected 'road NAME, from PLACE, to PLACE, N min'")
  from = read_name(start, "from ", @place_names, "place", row)
  to = read_name(end, "to ", @place_names, "place", row)
  if from == to { fail row.refuse("a road has to join two different places") }
  seconds = read_span(travel, "", row)
  low_point = if row.fields.size > 4 { some(@read_low_point(row)) } else { none }
  @road_names.add(name, row)
  @roads.push(Road { name, from, to, seconds, low_point })
}

fn Valley.read_low_point(self, row: Row) -> LowPoint {
  [_, _, _, _, height, gauge, delay] =
    row.fields else fail row.refuse("a low road ends with 'under at N m, on GAUGE, delay N min'")
  LowPoint {
    height: read_metres(height, "under at ", " m", row),
    gauge: read_name(gauge, "on ", @gauge_names, "gauge", row),
    delay: Delay.of(read_minutes(delay, "delay ", row))
      else fail row.refuse("a delay can't be over {max_minutes.with_commas()} min"),
  }
}

fn between(field: Str, prefix: Str, suffix: Str) -> Str? {
  (try (try field.strip_prefix(prefix)).strip_suffix(suffix)).trim()
}

fn read_name(field: Str, prefix: Str, names: Names, kind: Str, row: Row) -> Size {
  name = between(field, prefix, "") else fail row.refuse("expected '{prefix}NAME', not '{field}'")
  names.find(name) else fail row.refuse("there's no {kind} called '{name}'")
}

fn read_metres(field: Str, prefix: Str, unit: Str, row: Row) -> Millimetres {
  rows.parse_metres(between(field, prefix, unit) else "")
    else fail row.refuse("expected something like '{prefix}1.25{unit}', not '{field}'")
}

// `fields` has to be just the count. `example` shows all that may follow the place's name.
fn read_people(fields: [Str], prefix: Str, suffix: Str, example: Str, row: Row) -> People {
  found = if fields is [field] { between(field, prefix, suffix) } else { none }
  digits = found else fail row.refuse(
    "a name can't have a comma in it, and only something like '{example}' may follow it"
  )

  if digits.parse_digits(10) is some(number) and number <= max_people { return number }
  fail row.refuse("expected a whole number from 0 to {max_people}, not '{digits}'")
}

// Returns seconds.
fn read_minutes(field: Str, prefix: Str, row: Row) -> Int {
  between(field, prefix, " min")?.to_int()?.checked_mul(60)
    else fail row.refuse("expected something like '{prefix}15 min', not '{field}'")
}

fn read_span(field: Str, prefix: Str, row: Row) -> Span {
  Span.of(read_minutes(field, prefix, row))
    else fail row.refuse("'{field}' has to be from 1 to {max_minutes.with_commas()} min")
}
