// Works backward from the shelters to find each place's latest departure and its route. Places and
// roads are known here only by their positions.
import ./deadline { Deadline, earlier }

// A road, which runs both ways. A crossing has to be over by `open_until`.
pub data Link { from: Size, to: Size, seconds: Size, open_until: Deadline }
  where from != to and seconds > 0

pub data Network { is_shelter: List<Bool>, links: List<Link> }
  where links.all(link => link.from < is_shelter.size and link.to < is_shelter.size)

// One road of a route. `seconds_so_far` runs from the departure to the end of this road.
pub data Leg { road: Size, to: Size, seconds_so_far: Int }

// The best way out of a place. A shelter has no first road, and nor does a place with no way out.
data Way { leave_by: Deadline, seconds: Size = 0, first_road: Size? = none }

data Candidate { place: Size, way: Way }

pub type Plan { pub readonly network: Network, ways: List<Way> }

fn Link.other_end(self, place: Size) -> Size {
  if place == @from { @to } else { @from }
}

// A later departure is better, and then a shorter journey.
fn Way.is_better_than(self, other: Way) -> Bool {
  other.leave_by.is_before(@leave_by) or (@leave_by == other.leave_by and @seconds < other.seconds)
}

// Returns the way that crosses this road and then goes on by `onward`.
fn way_over(road: Size, link: Link, onward: Way) -> Way {
  Way {
    leave_by: earlier(link.open_until, onward.leave_by).moved_by(-link.seconds),
    seconds: link.seconds + onward.seconds,
    first_road: road,
  }
}

fn is_more_promising(a: Candidate, b: Candidate) -> Bool { a.way.is_better_than(b.way) }

fn roads_by_place(network: Network) -> List<List<Size>> {
  var roads = List.filled(network.is_shelter.size, List<Size>())
  for road, link in network.links {
    roads[link.from].push(road)
    roads[link.to].push(road)
  }

  roads
}

// This is Dijkstra's search, from all the shelters at once and with the latest departure first.
pub fn Plan.new(take network: Network) -> Plan {
  roads_at = roads_by_place(network)
  var ways = List.filled(network.is_shelter.size, Way { leave_by: :impossible })
  var queue = Heap<Candidate>()
  for place, is_shelter in network.is_shelter {
    if not is_shelter { continue }
    ways[place] = Way { leave_by: :unlimited }
    queue.push(Candidate { place, way: ways[place] }, is_more_promising)
  }

  while queue.pop(is_more_promising) is some(next) {
    if next.way != ways[next.place] { continue }  // A better way was found after this was queued.

    for road in roads_at[next.place] {
      link = network.links[road]
      place = link.other_end(next.place)
      way = way_over(road, link, next.way)
      if way.is_better_than(ways[place]) {
        ways[place] = way
        queue.push(Candidate { place, way }, is_more_promising)
      }
    }
  }

  Plan { network, ways }
}

pub fn Plan.leave_by(self, place: Size) -> Deadline {
  require place < @network.is_shelter.size

  @ways[place].leave_by
}

// The route is empty for a shelter, and for a place with no way out.
pub fn Plan.route(self, start: Size) -> List<Leg> {
  require start < @network.is_shelter.size

  var legs = List<Leg>(), place = start, seconds_so_far = 0
  while @ways[place].first_road is some(road) {
    link = @network.links[road]
    place = link.other_end(place)
    seconds_so_far += link.seconds
    legs.push(Leg { road, to: place, seconds_so_far })
  }

  legs
}
