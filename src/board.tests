import ./sample { ash, birch, board_at, causeway, crag, ford, mill_lane, read, ridge, rising }

fn Board.roads_from(self, village: Size) -> List<Size> {
  @plans.open.route(village).map(leg => leg.road)
}

test "readings become departures and routes" {
  board = board_at(30)
  expect board.plans.open.leave_by(birch) == :at(75 * 60 - 1)
  expect board.roads_from(birch) == [mill_lane, ford]
  expect board.plans.open.leave_by(ash) == :at(110 * 60 - 1)
    and board.plans.open.leave_by(crag) == :unlimited
}

test "a lost road is planned around until it's unmarked" {
  var board = board_at(30)
  board.set_lost(:road(mill_lane), true)
  board.update(read(rising), 31 * 60)
  expect board.roads_from(birch) == [causeway]
    and board.plans.open.leave_by(birch) == :at(65 * 60 - 1)
  board.set_lost(:road(mill_lane), false)
  expect board.roads_from(birch) == [mill_lane, ford]
}

test "a reported closure beats the forecast and the keys, and outlasts its line" {
  var board = board_at(30, rising + "1970-01-01 00:10, Ridge, closed\n")
  board.set_lost(:road(ridge), each(true, false))
  expect board.plans.open.leave_by(crag) == :impossible and board.road_marks[ridge] is :reported
  board.update(read(rising), 31 * 60)
  expect board.plans.open.leave_by(crag) == :impossible
  board.set_lost(:road(ridge), false)
  expect board.plans.open.leave_by(crag) == :unlimited
}

test "a shelter's reported closure beats the keys, and outlasts its line" {
  var board = board_at(30, rising + "1970-01-01 00:10, Hall, closed\n")
  board.set_lost(:shelter(sample.hall), each(true, false))
  expect board.plans.open.leave_by(crag) == :impossible
  board.update(read(rising), 31 * 60)
  expect board.plans.open.leave_by(crag) == :impossible
  board.set_lost(:shelter(sample.hall), false)
  expect board.plans.open.leave_by(crag) == :unlimited
}

test "the most urgent village is first, and a cleared one last" {
  var board = board_at(30)
  expect board.villages_by_urgency(30 * 60) == [birch, ash, crag]
  board.set_lost(:road(ridge), true)
  expect board.villages_by_urgency(30 * 60) == [crag, birch, ash]
  board.set_cleared(crag, true)
  expect board.villages_by_urgency(30 * 60) == [birch, ash, crag]
  board.set_cleared(crag, false)
  expect board.villages_by_urgency(30 * 60) == [crag, birch, ash]
}

test "only a low road can have a stale gauge" {
  expect not board_at(60).has_stale_gauge(ford)
  expect board_at(61).has_stale_gauge(ford) and not board_at(61).has_stale_gauge(ridge)
}

type Minutes = Int where 0 <= it <= 60
type Decimetres = Int where 0 <= it <= 35
type Step = wait(Minutes) | fresh(Decimetres) | stale(age: Minutes, level: Decimetres)
type Steps = List<Step> where it.size <= 20

fn reading_line(minute: Int, level: Decimetres) -> Text {
  "{Moment.from_seconds(minute * 60)}, Weir, {level / 10}.{level % 10}\n"
}

test "neither waiting nor a stale reading ever gives a village longer" (steps: Steps) {
  var board = board_at(30), file = Text(rising), minute = 30
  for step in steps {
    before = board.plans.open
    match step {
      :wait(minutes) => minute += minutes
      :fresh(level) => file.add(reading_line(minute, level))
      :stale(age, level) => file.add(reading_line(minute - 31 - age, level))
    }

    board.update(read(file), minute * 60)
    for village in [ash, birch] {
      expect step is :fresh(_)
        or not before.leave_by(village).is_before(board.plans.open.leave_by(village))
    }
  }
}

type Age = Int where 1 <= it <= 30
type Fresh = List<(Age, Decimetres)> where it.size <= 4

fn file_of(readings: Fresh) -> Text {
  rising + readings.map(((age, level)) => reading_line(100 - age, level)).join("")
}

test "once the fresh readings are put right, the wrong ones leave no trace" (
  wrong: Fresh,
  right: Fresh,
) {
  newest = reading_line(100, 18)
  var board = board_at(100, file_of(wrong) + newest)
  board.update(read(file_of(right) + newest), 100 * 60)
  for village in [ash, birch] {
    expect board.plans.open.leave_by(village)
      == board_at(100, file_of(right) + newest).plans.open.leave_by(village)
  }
}

type LineCounts = List<Age> where it.size <= 3

test "a board that keeps catching the file half written agrees with one that never does" (
  steps: Steps,
  glimpses: LineCounts,
) {
  var lucky = board_at(30), unlucky = board_at(30), file = Text(rising), minute = 30
  for step in steps {
    match step {
      :wait(minutes) => minute += minutes
      :fresh(level) => file.add(reading_line(minute, level))
      :stale(age, level) => file.add(reading_line(minute - 31 - age, level))
    }

    lines = file.lines().map(line => "{line}\n")
    for count in glimpses {
      unlucky.update(read(lines.first_items(count % lines.size).join("")), minute * 60)
    }

    lucky.update(read(file), minute * 60)
    unlucky.update(read(file), minute * 60)
    for road in [ford, mill_lane, causeway] {
      expect unlucky.open_until(road) == lucky.open_until(road)
    }
  }
}
