// The state of the interface, and what the user can do to it. There are no ports here, so the
// caller says what time it is.
import zone { Zone }
import ./board { Board }
import ./reports { Reports }
import ./saved { Marks }

// What the lower half of the screen shows.
pub table Pane | key: Char | help: Str  | control: Str {
  route        | 'v'       | "villages" | "villages"
  roads        | 'r'       | "roads"    | "roads"
  gauges       | 'g'       | "gauges"   | "gauges"
  warnings     | 'w'       | "warnings" | "warnings"
}

pub data App {
  board: Board,
  reports: Frozen<Reports>,
  local_zone: Frozen<Zone>,
  now: Int,
  is_drill: Bool = false,
  // The selection is a village and not a row, so that a key can't land on one that has just risen.
  village: Size,
  top_row: Size = 0,  // How far the village list is scrolled. It doesn't follow the selection.
  road: Size = 0,
  pane: Pane = :route,
  detail_row: Size = 0,  // The cursor in a pane that is only there to be read.
  notice: Text = "",
  strays: Marks = Marks {},
  read_warning: Text? = none,
  save_warning: Text? = none,
}

pub fn App.new(take board: Board, take reports: Reports, take local_zone: Zone, now: Int) -> App {
  village = board.villages_by_urgency().first() else panic("a map has a village")
  App { board, reports: Frozen.of(reports), local_zone: Frozen.of(local_zone), now, village }
}

pub fn App.advance(edit self, now: Int) {
  @now = now
  @board.update(@reports, now)
}

pub fn App.village_name(self) -> Str { @board.valley.places[@village].name }

pub fn App.mark_village(edit self, is_cleared: Bool) {
  @board.set_cleared(@village, is_cleared)
  @notice = "{@village_name()} is {if is_cleared { "cleared" } else { "not cleared" }}."
}

pub fn App.mark_road(edit self, is_lost: Bool) {
  road = @board.valley.roads.get(@road) else return
  @board.set_lost(@road, is_lost)
  @notice = match @board.road_marks[@road] {
    :unmarked => "{road.name} follows the forecast."
    :lost => "{road.name} is lost."
    :reported => "{road.name} is closed by a line in the reports file."
  }
}
