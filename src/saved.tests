import zone { Zone }
import ./sample { ash, birch, board_at, causeway, ford, ridge, rising }

fn reopen(board: Board, map: Str, file: Str, minute: Int) -> (Board, Marks) {
  valley = Valley.parse(map)
  saved = json.decode_saved<Saved>(json.encode(Saved.of(board, Marks {})))
  saved.restore(valley, Reports.parse(file, valley, Zone.new_utc()), minute * 60)
}

test "marks and reported closures come back, wherever their names now are on the map" {
  var board = board_at(30, rising + "00:20, Ridge, closed")
  board.set_lost(:road(causeway), true)
  board.set_cleared(ash, true)
  longer = "village Elm\nroad Elm Row, from Elm, to Hall, 5 min\n" + sample.map
  (after, strays) = reopen(board, longer, rising, 30)
  expect after.road_marks == [:unmarked, :unmarked, :unmarked, :lost, :lost]
  expect after.cleared == Set.of([ash + 1]) and strays == Marks {}
}

test "a mark whose name has left the map is kept" {
  var board = board_at(30)
  board.set_lost(:road(ridge), true)
  board.set_cleared(ash, true)
  (after, strays) =
    reopen(board, sample.map.replace("Ridge", "Top").replace("Ash", "Elm"), rising, 30)
  expect strays == Marks { lost_roads: ["Ridge"], cleared: ["Ash"] }
  expect Saved.of(after, strays).marks == strays
}

test "a lost shelter comes back, and isn't taken for a road of its name" {
  var board = board_at(30)
  board.set_lost(:shelter(sample.hall), true)
  (after, _) = reopen(board, sample.map.replace("Ridge", "Hall"), rising, 30)
  expect after.shelter_marks[sample.hall] is :lost and after.road_marks[ridge] is :unmarked

  (renamed, strays) = reopen(board, sample.map.replace("Hall", "Barn"), rising, 30)
  expect renamed.shelter_marks[sample.hall] is :unmarked
  expect strays == Marks { lost_shelters: ["Hall"] } and Saved.of(renamed, strays).marks == strays
}

test "a restart doesn't let a stale reading extend a countdown" {
  late = rising + "1970-01-01 00:35, Weir, 0.5\n"
  (after, _) = reopen(board_at(30), sample.map, late, 70)
  expect after.plans.open.leave_by(birch) == board_at(30).plans.open.leave_by(birch)
  expect after.plans.open.leave_by(birch).is_before(board_at(70, late).plans.open.leave_by(birch))
}

test "changing a name's capitals on the map doesn't let a stale reading extend a countdown" {
  late = rising + "1970-01-01 00:35, Weir, 0.5\n"
  name = each("Ford", "Weir")
  (after, _) = reopen(board_at(30), sample.map.replace(name, name.upper_ascii()), late, 70)
  expect after.open_until(ford) == :at(2 * 3600 - 1)
}

test "correcting a road's height drops its old estimate" {
  (after, _) = reopen(board_at(30), sample.map.replace("under at 3 m", "under at 4 m"), rising, 70)
  expect after.open_until(ford) == :at(3 * 3600 - 1)
}

test "correcting a road's delay or its gauge drops its old estimate" {
  map = sample.map + "\ngauge Lock, stale after 30 min, assume 0.1 m/h"
  file = rising + "1970-01-01 00:00, Lock, 2\n"
  (site, hour) = each(("3 m, on Weir, delay 60", 3), ("3 m, on Lock, delay 0", 10))
  (after, _) = reopen(board_at(30), map.replace("3 m, on Weir, delay 0", site), file, 70)
  expect after.open_until(ford) == :at(hour * 3600 - 1)
}

test "a file from the first version still holds a closing back" {
  saved = json.decode_saved<Saved>(`
    {"marks": {"lost": ["Ridge"], "cleared": []}, "estimates": [
      {"site": {"road": "Ford", "gauge": "Weir", "height": 3000, "delay": 0},
        "dry_until": {"at": 7199}, "basis": {"at": 1800, "level": 1500}}]}
    `)
  late = sample.read(rising + "1970-01-01 00:35, Weir, 0.5\n")
  (after, _) = saved.restore(Valley.parse(sample.map), late, 70 * 60)
  expect after.open_until(ford) == :at(7199) and after.road_marks[ridge] is :lost
}

test "a file from before there were bookings opens, and its cleared villages are unbooked" {
  saved =
    json.decode_saved<Saved>(`{"marks": {"lost": ["Hall"], "cleared": ["Ash"]}, "estimates": []}`)
  (after, _) = saved.restore(Valley.parse(sample.map), sample.read(rising), 30 * 60)
  expect after.cleared.has(ash) and after.bookings.is_empty()
  expect after.shelter_marks[sample.hall] is :unmarked
}

test "the file lists the lost roads under the name lost" {
  expect json.encode(Saved { marks: Marks { lost_roads: ["Ford"] } })
    == `{"marks":{"lost":["Ford"],"cleared":[],"lost_shelters":[],"bookings":[]},"estimates":[]}`
}
