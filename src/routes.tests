fn link(from: Size, to: Size, seconds: Size, open_until: Deadline = :unlimited) -> Link {
  Link { from, to, seconds, open_until }
}

// Place 0 is the only shelter.
fn plan_of(links: [Link]) -> Plan {
  Plan.new(Network { is_shelter: [true, false, false, false], links: Frozen.of(copy links) })
}

fn roads_from(plan: Plan, place: Size) -> List<Size> { plan.route(place).map(leg => leg.road) }

test "a road has to be fully crossed before it closes" {
  expect plan_of([link(1, 0, 30, :at(100))]).leave_by(1) == :at(70)
}

test "a road near the shelter can set the departure" {
  plan = plan_of([link(2, 1, 10, :at(500)), link(0, 1, 30, :at(100))])
  expect plan.leave_by(2) == :at(60)
  expect plan.route(2)
    == [Leg { road: 0, to: 1, seconds_so_far: 10 }, Leg { road: 1, to: 0, seconds_so_far: 40 }]
}

test "a longer route wins only if it can be started later" {
  short = link(1, 0, 10, :at(100))
  expect roads_from(plan_of([short, link(1, 0, 50, :at(141))]), 1) == [1]
  expect roads_from(plan_of([short, link(1, 0, 50, :at(140))]), 1) == [0]
  expect roads_from(plan_of([short, link(1, 0, 50, :at(139))]), 1) == [0]
}

test "of the routes that never close, the quickest is chosen" {
  plan = plan_of([link(1, 0, 60), link(1, 2, 20), link(2, 0, 20)])
  expect plan.leave_by(1) == :unlimited and roads_from(plan, 1) == [1, 2]
}

test "a closed road is no way out, and nor is a ring of open ones" {
  plan = plan_of([link(1, 0, 5, :impossible), link(1, 2, 5), link(2, 3, 5), link(3, 1, 5)])
  expect plan.leave_by(each(1..4)) == :impossible
  expect roads_from(plan, each(1..4)).is_empty()
}

type Spot = Int where 0 <= it < 6
type Brief = Int where 1 <= it <= 4
type Closing = Int where -1 <= it <= 20  // -1 is closed, and 20 never closes.
data Drawn { from: Spot, to: Spot, seconds: Brief, closing: Closing }
type DrawnRoads = List<Drawn> where it.size <= 10

// The model drives forward, down every path that doesn't visit a place twice.
fn can_escape(roads: [Drawn], shelters: [Spot], place: Spot, time: Int, visited: [Spot]) -> Bool {
  if shelters.has(place) { return true }
  if visited.has(place) { return false }
  roads.any(road => {
    arrival = time + road.seconds
    next = if road.from == place { road.to } else { road.from }
    (road.from == place or road.to == place)
      and (road.closing == 20 or (road.closing >= 0 and arrival <= road.closing))
      and can_escape(roads, shelters, next, arrival, visited + [place])
  })
}

test "the plan agrees with trying every path" (drawn: DrawnRoads, first: Spot, second: Spot) {
  roads = drawn.filter(road => road.from != road.to)
  plan = Plan.new(Network {
    is_shelter: List.filled_by(6, place => place == first or place == second),
    links: Frozen.of(roads.map(road => link(road.from, road.to, road.seconds, match road.closing {
      -1 => :impossible
      20 => :unlimited
      else => :at(road.closing)
    }))),
  })

  for place in 0..6 {
    route = roads_from(plan, place).map(road => roads[road])
    end = plan.route(place).last()?.to else place
    expect plan.shelter(place) == if end == first or end == second { some(end) } else { none }
    for time in -21..=21 {
      is_allowed = plan.leave_by(place).allows(time)
      expect is_allowed == can_escape(roads, [first, second], place, time, [])
      expect is_allowed == can_escape(route, [first, second], place, time, [])
    }
  }
}
