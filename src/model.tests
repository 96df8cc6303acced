// Compares the screen with a plain model, from the files' text and the keys to the countdowns,
// their STALE marks and the warnings. The model is written from NOTES.md, and calls none of the
// board's code.
import ./drill { Drill, down, home }

const map = """
  village Ash
  village Birch
  shelter Hall
  gauge G0, stale after 30 min, assume 0.6 m/h
  gauge G1, stale after 20 min, assume 0.6 m/h
  road R0, from Ash, to Hall, 10 min, under at 3 m, on G0, delay 0 min
  road R1, from Birch, to Hall, 15 min, under at 3 m, on G1, delay 0 min
  road R2, from Ash, to Birch, 7 min
  """

const first_reports = "1970-01-01T02:00:00.000Z, G0, 2.0\n1970-01-01T02:00:00.000Z, G1, 2.0\n"
const limits = [30 * 60, 20 * 60]
const forever = 1 << 40

type Which = Int where 0 <= it < 2
type RoadNumber = Int where 0 <= it < 3
type Minutes = Int where 0 <= it <= 40
type Back = Int where 0 <= it <= 6
type Percent = Int where 0 <= it <= 100
type Decimetres = Int where 15 <= it <= 32

type Step =
  | wait(Minutes)
  | restart(after: Minutes)
  | reading(gauge: Which, Decimetres)
  | late_reading(gauge: Which, age: Minutes, Decimetres)
  | early_reading(gauge: Which, ahead: Minutes, Decimetres)
  | correction(gauge: Which, back: Back, Decimetres?)
  | caught_rewriting(Percent, Percent, is_restarted: Bool)
  | closure(RoadNumber)
  | run_on_closure(RoadNumber)
  | mark_road(RoadNumber, is_lost: Bool)
  | clear_first

type Steps = List<Step> where it.size <= 14

// Each gauge has one road. `levels` has millimetres by the time of their reading.
data River {
  levels: Map<Int, Int> = Map.of_pairs([(7200, 2000)]),
  last_dry: Int = forever,
  seen: List<(Int, Int)> = [],
}

data Model {
  now: Int = 7200,
  rivers: List<River> = [River {}, River {}],
  lost: Set<Int> = Set(),
  reported: Set<Int> = Set(),
  cleared: Set<Int> = Set(),
  booked: Set<Int> = Set(),
}

fn Model.times(self, gauge: Which) -> List<Int> {
  @rivers[gauge].levels.keys().filter(time => time <= @now).sorted().reversed()
}

fn Model.is_stale(self, gauge: Which) -> Bool { @now - @times(gauge)[0] > limits[gauge] }

fn Model.projected(self, gauge: Which) -> Int {
  (levels, times) = (@rivers[gauge].levels, @times(gauge))
  newest = times[0]
  if levels[newest] >= 3000 { return newest - 1 }

  recent = times.count(time => newest - time <= limits[gauge])
  well_before = times.filter(time => newest - time >= min(600, limits[gauge] / 2))
  has_trend = well_before.first() is some(time) and newest - time <= limits[gauge]
  var rise = if @is_stale(gauge) or not has_trend { 600 } else { 0 }
  for time in times.first_items(max(recent, 2))[1..] + well_before.first_items(1) {
    rise = max(rise, ((levels[newest] - levels[time]) * 3600).ceil_div(newest - time))
  }

  if rise == 0 { forever } else { newest + ((3000 - levels[newest]) * 3600).ceil_div(rise) - 1 }
}

fn Model.revise(edit self) {
  for gauge in 0..2 {
    (times, projected, is_stale) = (@times(gauge), @projected(gauge), @is_stale(gauge))
    fresh_from = @now - limits[gauge]
    edit river = @rivers[gauge]
    seen = times.first_items(5).map(time => (time, river.levels[time]))
    is_news = not is_stale
      and river.seen.filter(((time, _)) => time >= fresh_from)
        != seen.filter(((time, _)) => time >= fresh_from)
    river.last_dry = if is_news { projected } else { min(river.last_dry, projected) }
    river.seen = seen
  }
}

// A half-written file leaves no trace, unless it has a gauge's last five readings. It's then as if
// earlier ones had been removed, which can bring a closing forward.
fn Model.glimpse(edit self, file: Str) {
  for gauge in 0..2 {
    var levels = Map<Int, Int>()
    for time, _ in @rivers[gauge].levels {
      for level in 15..=32 {
        if file.contains(line_of(gauge, time, level) + "\n") { levels[time] = level * 100 }
      }
    }

    if not @rivers[gauge].seen.all(((time, level)) => levels.get(time) == level) { continue }
    partial = Model { now: @now, rivers: List.filled(2, River { levels }) }
    @rivers[gauge].last_dry = min(@rivers[gauge].last_dry, partial.projected(gauge))
  }
}

fn line_of(gauge: Which, time: Int, level: Decimetres) -> Text {
  "{Moment.from_seconds(time)}, G{gauge}, {level / 10}.{level % 10}"
}

// Village n has its own road n, and can reach the other's over R2. Returns its latest departure,
// and the gauge on that route.
fn Model.way_out(self, village: Which) -> (Int, Which)? {
  var best: (Int, Which)? = none
  for gauge in [village, 1 - village] {
    if @lost.has(gauge) or (gauge != village and @lost.has(2)) { continue }
    minutes = [10, 15][gauge] + if gauge == village { 0 } else { 7 }
    last_dry = @rivers[gauge].last_dry
    last = if last_dry == forever { forever } else { last_dry - minutes * 60 }
    if best is none or last > (best?.0 else 0) { best = (last, gauge) }
  }

  best
}

fn Model.order(self) -> List<Int> {
  [0, 1].sorted_by(village => (@cleared.has(village), @way_out(village)?.0 else -forever))
}

// The village's row in the list.
fn Model.row(self, village: Which) -> Text {
  name = ["Ash", "Birch"][village]
  if @booked.has(village) { return "{name} cleared Hall" }
  if @cleared.has(village) { return "{name} cleared" }
  (last, gauge) = @way_out(village) else return "{name} CUT OFF"
  mark = if @is_stale(gauge) { " STALE" } else { "" }
  if last == forever { return "{name} open{mark} Hall" }
  if last < @now { return "{name} CUT OFF{mark}" }

  // These rivers rise by at least 0.2 m/h or not at all, so a countdown is only hours long.
  left = last - @now
  countdown = "{left / 3600}:{(left / 60 % 60).zero_pad(2)}:{(left % 60).zero_pad(2)}"
  "{name} {countdown}{mark} {clock(last)} R{gauge} Hall"
}

fn Model.fall_warning(self, gauge: Which) -> Text? {
  (levels, times) = (@rivers[gauge].levels, @times(gauge))
  for back in 0..min(5, times.size - 1) {
    (from, to) = (levels[times[back + 1]], levels[times[back]])
    if from - to < 1000 { continue }
    fall = "from {metres(from)} m to {metres(to)} m at {clock(times[back])}"
    return "G{gauge} fell {fall}. Check both readings."
  }

  none
}

fn metres(level: Int) -> Text { "{level / 1000}.{level / 100 % 10}0" }
fn clock(time: Int) -> Text { "{(time / 3600).zero_pad(2)}:{(time / 60 % 60).zero_pad(2)}" }

fn Model.warnings(self, file: Str) -> List<Text> {
  var warnings = List<Text>()
  for gauge in 0..2 {
    if @fall_warning(gauge) is some(warning) { warnings.push(warning) }
    projected = @projected(gauge)
    if not @lost.has(gauge) and @rivers[gauge].last_dry < projected and @now <= projected {
      warnings.push("G{gauge}: earlier closings are kept until it has a fresh reading.")
    }
  }

  for index, line in reverse file.lines() {
    if line.starts_with("#") {
      warnings.push("Report line {index + 1}: two lines seem to have run together")
    }
  }

  warnings
}

fn add_reading(edit model: Model, edit drill: Drill, gauge: Which, time: Int, level: Decimetres) {
  edit kept = model.rivers[gauge].levels.get_or_insert(time, 0)
  kept = max(kept, level * 100)
  drill.report(line_of(gauge, time, level))
}

// Gives an earlier reading another level, or removes it. The gauge's oldest reading always stays.
fn correct(edit model: Model, edit drill: Drill, gauge: Which, back: Back, level: Decimetres?) {
  times = model.times(gauge)
  time = times[back % times.size]
  if level is none and time == times[times.size - 1] { return }
  start = "{Moment.from_seconds(time)}, G{gauge}, "
  var lines = drill.file.lines().filter(line => not line.starts_with(start)).map(line => "{line}\n")
  model.rivers[gauge].levels.swap_remove(time)
  if level is some(given) {
    model.rivers[gauge].levels[time] = given * 100
    lines.push("{start}{given / 10}.{given % 10}\n")
  }

  drill.rewrite(lines.join(""))
}

fn perform(edit model: Model, edit drill: Drill, step: Step) {
  match step {
    :wait(minutes) => {
      model.now += minutes * 60
      drill.wait(minutes * 60)
    }
    :restart(minutes) => {
      model.now += minutes * 60
      drill.restart(minutes * 60)
    }
    :reading(gauge, level) => add_reading(edit model, edit drill, gauge, model.now, level)
    :late_reading(gauge, age, level) =>
      add_reading(edit model, edit drill, gauge, model.now - age * 60, level)
    :early_reading(gauge, ahead, level) =>
      add_reading(edit model, edit drill, gauge, model.now + ahead * 60, level)
    :correction(gauge, back, level) => correct(edit model, edit drill, gauge, back, level)
    :caught_rewriting(first, second, is_restarted) => {
      whole = drill.file
      for percent in [first, second] {
        drill.rewrite(whole.first_bytes(whole.size * percent / 100))
        model.glimpse(drill.file)
      }

      if is_restarted { drill.restart(0) }
      drill.rewrite(whole)
    }
    :closure(road) => {
      model.lost.add(road)
      model.reported.add(road)
      drill.report("now, R{road}, closed")
    }
    :run_on_closure(road) => drill.report("# note{Moment.from_seconds(model.now)}, R{road}, closed")
    :mark_road(road, is_lost) => {
      if is_lost or model.reported.has(road) {
        model.lost.add(road)
      } else {
        model.lost.swap_remove(road)
      }

      drill.press("r{home}{down.repeat(road)}{if is_lost { "l" } else { "u" }}")
    }
    :clear_first => {
      first = model.order()[0]
      is_heading = not model.cleared.has(first)
        and model.way_out(first) is some((last, _))
        and model.now <= last
      if is_heading { model.booked.add(first) }
      model.cleared.add(first)
      drill.press("v{home}c")
    }
  }

  model.revise()
}

test "the screen agrees with a plain model, through reports, keys and restarts" (steps: Steps) {
  compare(steps)
}

test "the screen agrees with the model when a half-written file has a flurry, but not its trend" {
  flurry = [1, 2, 3, 4, 15].map(age => Step.late_reading(0, age, 20))
  compare(flurry + [Step.caught_rewriting(each(0, 95), 95, each(true, false))])
}

fn compare(steps: [Step]) {
  var model = Model {}, drill = Drill.new(map, first_reports, "1970-01-01 02:00")
  model.revise()
  for step in steps {
    perform(edit model, edit drill, step)
    expect drill.village_rows() == model.order().map(village => model.row(village))
    expect drill.warnings().first_items(5) == model.warnings(drill.file).first_items(5)

    drill.press("r")
    rows = drill.rows()
    for gauge in 0..2 {
      road_row = rows.first_where(row => row.starts_with("R{gauge} ")) else panic("it's listed")
      expect road_row.contains("STALE") == model.is_stale(gauge)
      expect (rows[1].starts_with("STALE:") and rows[1].contains("G{gauge}"))
        == model.is_stale(gauge)
    }
  }
}
