// A plan for each set of shelters that some village may use. Goals that come to the same shelters
// share one search, so there are at most two for each shelter, however many villages there are.
import ./deadline { is_no_later }
import ./routes { Link, Network, Plan }
import ./valley { People }

// Who a place can still take. It's `shut` if it's lost, or isn't a shelter.
pub type Room = shut | places(Int) | unlimited

pub fn Room.fits(self, people: People) -> Bool {
  match self {
    :shut => false
    :places(free) => people <= free
    :unlimited => true
  }
}

// Which of the shelters that aren't lost a route may end at.
pub type Goal = any_open | room_for(People) | only(shelter: Size)

pub fn Goal.accepts(self, place: Size, room: Room) -> Bool {
  match self {
    :any_open => room is not :shut
    :room_for(people) => room.fits(people)
    :only(shelter) => place == shelter and room is not :shut
  }
}

type Searches = Map<List<Size>, Frozen<Plan>>

// There's a room for each place. `open` leads to any shelter that isn't lost.
pub type Plans {
  pub readonly links: Frozen<List<Link>>,
  pub readonly rooms: List<Room>,
  pub readonly open: Frozen<Plan>,
  by_goal: Map<Goal, Frozen<Plan>>,
  by_shelters: Searches,
}
  claim serves(@open.network, :any_open, @links, @rooms)
  claim every goal, plan in @by_goal { serves(plan.network, goal, @links, @rooms) }
  claim are_searches(@by_shelters, @links, @rooms.size)

// The network has these roads, and its shelters are the ones that the goal accepts.
pub spec fn serves(network: Network, goal: Goal, links: [Link], rooms: [Room]) -> Bool {
  network.links == links
    and network.is_shelter.size == rooms.size
    and every place, room in rooms { network.is_shelter[place] == goal.accepts(place, room) }
}

spec fn are_searches(searches: Searches, links: [Link], places: Int) -> Bool {
  every shelters, plan in searches {
    plan.network.links == links
      and plan.network.is_shelter.size == places
      and every place, is_shelter in plan.network.is_shelter { is_shelter == shelters.has(place) }
  }
}

// Most updates change no road, and then the searches of `earlier` are used again.
pub fn Plans.new(
  take roads: List<Link>,
  take rooms: List<Room>,
  goals: [Goal],
  earlier: Frozen<Plans>?,
) -> Plans {
  claim result.links == old roads and result.rooms == old rooms

  var links = Frozen.of(roads), known: Searches = Map()
  if earlier is some(plans) and plans.links == links and plans.rooms.size == rooms.size {
    (links, known) = (plans.links, plans.by_shelters)
  }

  open_shelters =
    List.filled_by(rooms.size, place => Size(place)).filter(place => rooms[place] is not :shut)
  prove every place, room in rooms { open_shelters.has(place) == (room is not :shut) }
  open = known.get(open_shelters) else search(:any_open, links, rooms)
  var by_goal = Map<Goal, Frozen<Plan>>(), by_shelters: Searches = Map()
  by_goal[:any_open] = open
  by_shelters[open_shelters] = open
  for goal in goals {
    invariant are_searches(by_shelters, links, rooms.size)
    invariant every done, found in by_goal { serves(found.network, done, links, rooms) }

    if by_goal.has(goal) { continue }
    shelters = open_shelters.filter(place => goal.accepts(place, rooms[place]))
    prove every place, room in rooms { shelters.has(place) == goal.accepts(place, room) }
    plan = by_shelters.get(shelters) else known.get(shelters) else search(goal, links, rooms)
    by_goal[goal] = plan
    by_shelters[shelters] = plan
  }

  Plans { links, rooms, open, by_goal, by_shelters }
}

// A goal that wasn't given to `new` takes a search of its own.
pub fn Plans.get(self, goal: Goal) -> Frozen<Plan> {
  claim serves(result.network, goal, @links, @rooms)

  @by_goal.get(goal) else search(goal, @links, @rooms)
}

fn search(goal: Goal, links: Frozen<List<Link>>, rooms: [Room]) -> Frozen<Plan> {
  claim serves(result.network, goal, links, rooms)

  is_shelter = List.filled_by(rooms.size, place => goal.accepts(place, rooms[place]))
  Frozen.of(Plan.new(Network { is_shelter, links }))
}

// No road stays open any longer than before, and the only change to a shelter is that it's lost.
pub spec fn Plans.are_no_drier_than(self, before: Plans) -> Bool {
  routes.is_no_drier(@open.network, before.open.network)
    and every place, room in @rooms { room is :shut or before.rooms.get(place) == room }
}

// Whichever shelters a place may use, it has no longer than before.
pub spec fn Plans.are_no_later_than(self, before: Plans) -> Bool {
  every goal: Goal, plan: Plan, earlier: Plan {
    if serves(plan.network, goal, @links, @rooms)
        and serves(earlier.network, goal, before.links, before.rooms) {
      every place in 0..min(@rooms.size, before.rooms.size) {
        is_no_later(plan.leave_by(place), earlier.leave_by(place))
      }
    }
  }
}

pub proof fn wetter_is_never_later(after: Plans, before: Plans) {
  require after.are_no_drier_than(before)

  claim after.are_no_later_than(before)

  prove every goal: Goal, plan: Plan, earlier: Plan {
    every place in 0..after.rooms.size {
      if serves(plan.network, goal, after.links, after.rooms)
          and serves(earlier.network, goal, before.links, before.rooms) {
        is_no_later(plan.leave_by(place), earlier.leave_by(place))
      }
    }
  } by {
    routes.wetter_is_never_later(plan, earlier, place)
  }
}
