// Saves a board and restores it, so that claims can compare the two. The program never calls this.
part of saved

// `map` is the map at the restart, which may have been edited.
pub fn restart(
  before: Board,
  strays: Marks,
  map: Valley,
  reports: Reports,
  now: Int,
) -> (Board, Marks) {
  proved require strays.are_strays(before.valley)

  spec after = result.0
  spec left = result.1

  // **What we've marked is still marked,** on whatever now has its name, or else as a stray.
  claim every index, road in before.valley.roads {
    if before.road_marks[index] is not :unmarked {
      if map.road_names.find(road.name) is some(found) {
        after.road_marks[found] is not :unmarked
      } else {
        left.lost.has(road.name)
      }
    }
  }

  claim every index, place in before.valley.places {
    if before.cleared.has(index) {
      if map.place_names.find(place.name) is some(found) {
        after.cleared.has(found)
      } else {
        left.cleared.has(place.name)
      }
    }
  }

  // On the same map, the marks are exactly the same, apart from new closures.
  claim if identical(map, before.valley) {
    every road, mark in after.road_marks {
      (mark is not :unmarked)
        == (before.road_marks[road] is not :unmarked or reports.closed_roads.has(road))
    }
  }

  claim if identical(map, before.valley) {
    every place in 0..map.places.size { after.cleared.has(place) == before.cleared.has(place) }
  }

  claim if identical(map, before.valley) {
    every name: Text {
      left.lost.has(name) == strays.lost.has(name)
        and left.cleared.has(name) == strays.cleared.has(name)
    }
  }

  saved = Saved.of(before, strays)
  prove every index, road in before.valley.roads {
    if before.road_marks[index] is not :unmarked { saved.marks.lost.has(road.name) }
  }

  prove every index in 0..before.valley.roads.size {
    is_named(index, saved.marks.lost, before.valley.road_names)
      == (before.road_marks[index] is not :unmarked)
  }

  prove every index, place in before.valley.places {
    if before.cleared.has(index) { saved.marks.cleared.has(place.name) }
  }

  prove every index in 0..before.valley.places.size {
    is_named(index, saved.marks.cleared, before.valley.place_names) == before.cleared.has(index)
  }

  saved.restore(map, reports, now)
}
