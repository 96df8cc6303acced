// The last second at which something can still be done. Times are Unix seconds.

pub type Deadline =
  | impossible  // No time is early enough.
  | at(Int)
  | unlimited  // No time is too late.

pub fn Deadline.allows(self, time: Int) -> Bool {
  claim result == is_in_time(time, self)

  not @is_before(:at(time))
}

pub spec fn is_in_time(time: Int, deadline: Deadline) -> Bool {
  match deadline {
    :impossible => false
    :at(last) => time <= last
    :unlimited => true
  }
}

pub spec fn is_no_later(a: Deadline, b: Deadline) -> Bool {
  match a {
    :impossible => true
    :at(last) => is_in_time(last, b)
    :unlimited => b is :unlimited
  }
}

pub fn Deadline.is_before(self, other: Deadline) -> Bool {
  match (self, other) {
    (:unlimited, _) | (_, :impossible) => false
    (:at(mine), :at(theirs)) => mine < theirs
    else => true
  }
}

// A key that sorts deadlines from the earliest to the latest.
pub fn Deadline.rank(self) -> (Int, Int) {
  match self {
    :impossible => (0, 0)
    :at(last) => (1, last)
    :unlimited => (2, 0)
  }
}

pub fn earlier(a: Deadline, b: Deadline) -> Deadline {
  if b.is_before(a) { b } else { a }
}

pub fn Deadline.moved_by(self, seconds: Int) -> Deadline {
  if self is :at(last) { :at(last + seconds) } else { self }
}

test earlier {
  :at(5), :at(4)       => :at(4)
  :at(5), :unlimited   => :at(5)
  :at(-5), :impossible => :impossible
}

expect Deadline.at(5).allows(5) and not Deadline.at(5).allows(6)
