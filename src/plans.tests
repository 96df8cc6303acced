const village = 3

// Places 0 to 2 are shelters, and the higher its number, the further it is from the village.
fn links_until(open_until: deadline.Deadline) -> List<Link> {
  List.filled_by(3, to => Link { from: village, to, seconds: 10 * (to + 1), open_until })
}

test "each goal leads to its own shelters, whether or not it was asked for in advance" {
  (goal, shelter): (Goal, Size?) = each(
    (:any_open, 1),
    (:room_for(5), 1),
    (:room_for(6), 2),
    (:room_for(10), none),
    (:only(2), 2),
    (:only(0), none),
  )

  goals: List<Goal> = if each(true, false) { [goal] } else { [] }
  plans = Plans.new(links_until(:at(100)), [:shut, :places(5), :places(9), :shut], goals, none)
  expect plans.get(goal).shelter(village) == shelter
}

test "however many sizes of village there are, they share a search for each set of shelters" {
  goals = List.filled_by(1000, people => Goal.room_for(people))
  plans = Plans.new(links_until(:at(100)), [:places(5), :places(9), :unlimited, :shut], goals, none)
  expect plans.by_shelters.keys() == [[0, 1, 2], [1, 2], [2]]
}

test "an earlier search isn't used once a road or a shelter has changed" {
  goal = Goal.room_for(5)
  rooms: List<Room> = [:places(5), :places(9), :unlimited, :shut]
  earlier = Frozen.of(Plans.new(links_until(:at(100)), rooms, [goal], none))
  wetter = Plans.new(links_until(:at(50)), rooms, [goal], earlier)
  expect wetter.get(goal).leave_by(village) == :at(40)
  fuller =
    Plans.new(links_until(:at(100)), [:places(4), :places(9), :unlimited, :shut], [goal], earlier)
  expect fuller.get(goal).leave_by(village) == :at(80)
}
