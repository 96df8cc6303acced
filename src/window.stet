// The part of the village list that's in sight. It's a range of rows, whichever villages are in
// them, so a change in the order can't scroll it.
import extra/tui { Key }

pub table Move | key: Key   | is_step: Bool {
  up           | :up        | true
  down         | :down      | true
  page_up      | :page_up   | true
  page_down    | :page_down | true
  home         | :home      | false
  end          | :end       | false
}

// `count` rows share `lines` lines of the screen. While the first row is out of sight, one of those
// lines goes to the most urgent village, if there's one waiting.
pub type Window {
  pub readonly top: Size,
  pub readonly count: Size,
  lines: Size,
  is_any_waiting: Bool,
} where top < count

pub fn Window.new(top: Size, count: Size, lines: Size, is_any_waiting: Bool) -> Window {
  require count > 0

  // It stays where it was, unless it has reached the list's end and has room for earlier rows.
  claim result.top == top or (result.top < top and result.end() == count)

  var window = Window { top: 0, count, lines, is_any_waiting }
  window.top = min(top, window.top_to_reach(count - 1))
  window
}

pub fn Window.has_urgent_line(self) -> Bool { @top > 0 and @is_any_waiting }

// The row after the last one in sight.
pub fn Window.end(self) -> Size { min(@top + @rows(@top > 0), @count) }

pub fn Window.shows(self, row: Size) -> Bool { @top <= row < @end() }

// Returns the row that's now selected.
pub fn Window.move(edit self, selected: Size, move: Move) -> Size {
  claim @shows(result)
  claim if (old self).shows(result) { @top == old @top }
  claim if move.is_step and not (old self).shows(selected) { result == old @top }

  if move.is_step and not @shows(selected) { return @top }
  page = max(@lines - 1, 1)
  row = match move {
    :up => max(selected - 1, 0)
    :down => min(selected + 1, @count - 1)
    :page_up => max(selected - page, 0)
    :page_down => min(selected + page, @count - 1)
    :home => 0
    :end => @count - 1
  }

  @top = if row < @top { row } else { max(@top, @top_to_reach(row)) }
  row
}

// On a terminal with no room for any row, the keys still move through one.
fn Window.rows(self, is_scrolled: Bool) -> Size {
  max(if is_scrolled and @is_any_waiting { @lines - 1 } else { @lines }, 1)
}

// The least that the list has to be scrolled for this row to be in sight.
fn Window.top_to_reach(self, row: Size) -> Size {
  if row < @rows(false) { 0 } else { row + 1 - @rows(true) }
}
