// Compares the screen with a plain model of shelters, bookings and gathering times, on drawn maps.
// The model is written from the tickets' words, and calls none of the board's code. Times are
// minutes from 14:00.
import ./drill { Drill, afternoon_drill, down, home }

const forever = 1 << 40
const no_way = -forever

// Places 0 to 2 are the shelters, and 3 to 5 the villages.
type Spot = Int where 0 <= it < 6
type Shelter = Int where 0 <= it < 3
type Village = Int where 3 <= it < 6
type Tens = Int where 0 <= it <= 4
type Minutes = Int where 1 <= it <= 20
type Gathering = Int where 0 <= it <= 60
type Quarters = Int where 1 <= it <= 6

// A low road goes under so many quarters of an hour after 14:00.
data Road { from: Spot, to: Spot, minutes: Minutes, under_at: Quarters? }
data World { limits: [Tens?; 3], sizes: [Tens; 3], gathering: [Gathering?; 3], roads: [Road; 8] }

type Step =
  | book(Village)
  | clear(Village)
  | unmark(Village)
  | mark_shelter(Shelter, is_lost: Bool)
  | closure(Shelter)
  | wait(Minutes)
  | restart(Shelter, limit: Tens?)

type Steps = List<Step> where it.size <= 10

fn World.real_roads(self) -> List<Road> { @roads.filter(road => road.from != road.to) }

fn World.map(self) -> Text {
  var map = Text("gauge G, stale after 30 min, assume 0.2 m/h\n")
  for shelter, limit in @limits {
    map.add("shelter P{shelter}{if limit is some(tens) { ", holds {tens * 10}" } else { "" }}\n")
  }

  for index, tens in @sizes {
    map.add("village P{index + 3}, {tens * 10} people")
    if @gathering[index] is some(minutes) { map.add(", gathers in {minutes} min") }
    map.add("\n")
  }

  for index, road in @real_roads() {
    map.add("road R{index}, from P{road.from}, to P{road.to}, {road.minutes} min")
    if road.under_at is some(quarters) { map.add(", under at 2.{quarters} m, on G, delay 0 min") }
    map.add("\n")
  }

  map
}

// Tries every path, and returns the first minute at which it's too late to leave.
fn World.too_late(self, place: Int, shelter: Int, visited: [Int] = []) -> Int {
  if place == shelter { return forever }
  var best = no_way
  for road in @roads {
    next = if road.from == place { road.to } else { road.from }
    if (road.from == place) == (road.to == place) or visited.has(next) { continue }
    onward = @too_late(next, shelter, visited + [place])
    arrival = if road.under_at is some(quarters) { min(onward, quarters * 15) } else { onward }
    best = max(best, if arrival == forever { forever } else { arrival - road.minutes })
  }

  best
}

data Model {
  world: World,
  now: Int = 5,
  lost: Set<Int> = Set(),
  reported: Set<Int> = Set(),
  cleared: Set<Int> = Set(),
  bookings: Map<Int, Int> = Map(),
}

fn Model.people(self, village: Int) -> Int { @world.sizes[village - 3] * 10 }

fn Model.has_room(self, shelter: Int, village: Int) -> Bool {
  guests = [3, 4, 5].filter(other => other == village or @bookings.get(other) == shelter)
  not @lost.has(shelter)
    and guests.sum(guest => @people(guest)) <= (@world.limits[shelter] else forever) * 10
}

fn Model.can_reach(self, shelter: Int, village: Int) -> Bool {
  @now < @world.too_late(village, shelter)
}

// `word` is empty for a countdown. `shelters` has all that tie for the latest departure.
data Verdict { word: Text, rank: Int, too_late: Int, shelters: List<Int> }

fn Model.verdict(self, village: Int) -> Verdict {
  open = [0, 1, 2].filter(shelter => not @lost.has(shelter))
  with_room = open.filter(shelter => @has_room(shelter, village))
  own = if @bookings.get(village) is some(booked) {
    open.filter(shelter => shelter == booked)
  } else {
    with_room
  }

  var too_late = no_way
  for (word, rank, allowed) in [("", 2, own), ("REBOOK", 1, with_room), ("NO ROOM", 1, open)] {
    too_late = allowed.map(shelter => @world.too_late(village, shelter)).max() else no_way
    shelters = allowed.filter(shelter => @world.too_late(village, shelter) == too_late)
    if @now < too_late { return Verdict { word, rank, too_late, shelters } }
  }

  Verdict { word: "CUT OFF", rank: 0, too_late, shelters: [] }
}

// The first minute at which it's too late to start gathering.
fn Model.too_late_to_gather(self, village: Int) -> Int {
  too_late = @verdict(village).too_late
  if no_way < too_late < forever {
    too_late - (@world.gathering[village - 3] else 0)
  } else {
    too_late
  }
}

data Journey { shelter: Int, last_dry_road: Text }

// Drives the route that the board gives, at the last moment, to check it and see where it ends.
fn Model.drive(self, drill: Drill, village: Int) -> Journey? {
  verdict = @verdict(village)
  var place = village, time = verdict.too_late, last_dry_road = ""
  for leg in drill.app.route(village) {
    road = @world.real_roads()[leg.road]
    expect road.from == place or road.to == place
    place = if road.from == place { road.to } else { road.from }
    time += road.minutes
    quarters = road.under_at else continue
    expect time <= quarters * 15
    if time == quarters * 15 and last_dry_road.is_empty() { last_dry_road = "R{leg.road}" }
  }

  if verdict.word == "CUT OFF" and place == village { return none }
  expect verdict.shelters.has(place)
  Journey { shelter: place, last_dry_road }
}

// The village's row in the list.
fn Model.row(self, village: Int, shown: Journey?) -> Text {
  booked = if @bookings.get(village) is some(shelter) { " P{shelter}" } else { "" }
  if @cleared.has(village) { return "P{village} cleared{booked}" }
  Verdict { word, too_late, .. } = @verdict(village)
  mark = if @now > 30 and no_way < too_late < forever { " STALE" } else { "" }
  Journey { shelter: end, last_dry_road } = shown else return "P{village} {word}{mark}{booked}"
  if too_late == forever {
    return "P{village} {if word.is_empty() { "open" } else { word }} P{end}{booked}"
  }

  (last, left) = (too_late - 1, @too_late_to_gather(village) - 1 - @now)
  countdown = if left < 0 { "LATE" } else { "{left / 60}:{(left % 60).zero_pad(2)}:59" }
  time = if word.is_empty() { countdown } else { word }
  clock = "{14 + last / 60}:{(last % 60).zero_pad(2)}"
  "P{village} {time}{mark} {clock} {last_dry_road} P{end}{booked}"
}

fn Model.is_heading(self, village: Int) -> Bool {
  not @bookings.has(village) and not @cleared.has(village) and @verdict(village).word.is_empty()
}

fn Model.choice_for_b(self, village: Int, shown: Int?) -> Int? {
  booked = @bookings.get(village)
  in_turn: List<Int> = if booked is some(own) { [(own + 1) % 3, (own + 2) % 3] } else { [0, 1, 2] }
  with_room = in_turn.filter(shelter => @has_room(shelter, village))
  if @cleared.has(village) { return with_room.first() }
  offered = try shown
  if booked == offered {
    return with_room.first_where(shelter => @can_reach(shelter, village))
  }

  if @has_room(offered, village) { offered } else { none }
}

fn perform(edit model: Model, edit drill: Drill, step: Step) {
  match step {
    :book(village) => {
      choice = model.choice_for_b(village, model.drive(drill, village)?.shelter)
      if choice is some(shelter) { model.bookings[village] = shelter }
      drill.press_on("P{village}", "b")
      expect drill.rows()[23].starts_with("No ") == (choice is none)
    }
    :clear(village) => {
      if model.is_heading(village) and model.drive(drill, village)?.shelter is some(shelter) {
        model.bookings[village] = shelter
      }

      model.cleared.add(village)
      drill.press_on("P{village}", "c")
    }
    :unmark(village) => {
      model.cleared.swap_remove(village)
      model.bookings.swap_remove(village)
      drill.press_on("P{village}", "u")
    }
    :mark_shelter(shelter, is_lost) => {
      if is_lost or model.reported.has(shelter) {
        model.lost.add(shelter)
      } else {
        model.lost.swap_remove(shelter)
      }

      drill.press("s{home}{down.repeat(shelter)}{if is_lost { "l" } else { "u" }}")
    }
    :closure(shelter) => {
      model.lost.add(shelter)
      model.reported.add(shelter)
      drill.report("now, P{shelter}, closed")
    }
    :wait(minutes) => {
      model.now += minutes
      drill.wait(minutes * 60)
    }
    :restart(shelter, limit) => {
      model.world.limits[shelter] = limit
      drill.restart(0, model.world.map())
    }
  }
}

fn compare(model: Model, edit drill: Drill) {
  villages = [3, 4, 5].sorted_by(village => {
    (model.cleared.has(village), model.verdict(village).rank, model.too_late_to_gather(village))
  })

  expect drill.village_rows()
    == villages.map(village => model.row(village, model.drive(drill, village)))

  var shelters = List<Text>(), warnings = List<Text>()
  for shelter, limit in model.world.limits {
    guests = villages.filter(village => model.bookings.get(village) == shelter)
    booked = guests.sum(village => model.people(village))
    heading = villages
      .filter(
        village => model.is_heading(village) and model.drive(drill, village)?.shelter == shelter
      )
      .sum(village => model.people(village))
    is_lost = model.lost.has(shelter)
    state = if model.reported.has(shelter) {
      "REPORTED CLOSED"
    } else if is_lost {
      "LOST"
    } else {
      "open"
    }

    holds = if limit is some(tens) { "{tens * 10}" } else { "no limit" }
    shelters.push("P{shelter} {state} {holds} {booked} {heading}")
    if is_lost {
      if booked > 0 {
        warnings.push("P{shelter} is lost, with {booked} people booked.")
      } else if not guests.is_empty() {
        warnings.push(
          "P{shelter} is lost, with {guests.size.with_noun("village", "villages")} booked."
        )
      }
    } else if limit is some(tens) and booked + heading > tens * 10 {
      warnings.push("P{shelter}: {booked + heading} people for {holds} places.")
    }
  }

  expect drill.shelters() == shelters and drill.warnings() == warnings
}

test "the screen agrees with a plain model of bookings" (
  world: World,
  first: Village,
  steps: Steps,
) {
  var model = Model { world }, drill = afternoon_drill(world.map())
  compare(model, edit drill)
  for step in [Step.book(first)] + steps {
    perform(edit model, edit drill, step)
    compare(model, edit drill)
  }
}
