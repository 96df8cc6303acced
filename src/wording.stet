// How times and states are put into words and colors.
import zone { Zone }
import extra/tui { Style }
import ./deadline { Deadline }

const minute = 60
const hour = 60 * minute
const day = 24 * hour

pub const plain = Style {}
pub const quiet = Style { dim: true }
pub const danger = Style { color: :red, bold: true }
pub const stale = Style { color: :magenta, bold: true }

pub fn countdown(seconds: Int) -> Text {
  require seconds >= 0

  if seconds >= day { return "{seconds / day}d {seconds % day / hour}h" }
  "{seconds / hour}:{(seconds % hour / minute).zero_pad(2)}:{(seconds % minute).zero_pad(2)}"
}

pub fn age(seconds: Int) -> Text {
  if seconds < 2 * hour { "{seconds / minute} min" } else { "{seconds / hour} h" }
}

// Seconds are dropped, so a deadline is never shown later than it is.
pub fn clock(time: Int, now: Int, local_zone: Zone) -> Text {
  if (time - now).abs() >= 365 * day {
    return if time > now { "in 1 yr+" } else { "long ago" }
  }

  pattern = match (time - now).abs() {
    gap if gap < 12 * hour => "%H:%M"
    gap if gap < 6 * day => "%a %H:%M"
    else => "%-d %b"
  }

  local_zone.format(pattern, Moment.from_seconds(time))
}

pub fn urgency(deadline: Deadline, now: Int) -> Style {
  if not deadline.allows(now + 15 * minute) { return danger }
  if deadline.allows(now + hour) {
    Style { color: :green }
  } else {
    Style { color: :yellow, bold: true }
  }
}

test countdown {
  0      => "0:00:00"
  3661   => "1:01:01"
  86_399 => "23:59:59"
  93_600 => "1d 2h"
}

test "a time that isn't close to now has its day" {
  utc = Zone.new_utc()
  expect clock(119, 0, utc) == "00:01"
  expect clock(13 * hour, 0, utc) == "Thu 13:00"
  expect clock(40 * day, 0, utc) == "10 Feb"
  expect clock(1 << 50, 0, utc) == "in 1 yr+" and clock(-1 << 50, 0, utc) == "long ago"
}
