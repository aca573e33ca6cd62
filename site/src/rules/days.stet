// Work is planned in whole days, which are counted from January 1, 1970.

// This is December 31, 9999, where the calendar ends.
pub const final_day = 2_932_896

pub type Day = Int where 0 <= it <= final_day

// Both ends are included, so two spans overlap if one begins on the day that the other ends.
pub data Span { first: Day, last: Day } where first <= last

pub fn Span.has(self, day: Int) -> Bool { @first <= day <= @last }

pub fn Span.length(self) -> Int { @last - @first + 1 }

pub fn Span.each_day(self) -> List<Int> { List.filled_by(@length(), index => @first + index) }

// The days that are in both, if there are any.
pub fn Span.overlap(self, other: Span) -> Span? {
  (first, last) = (max(@first, other.first), min(@last, other.last))
  if first <= last { Span { first, last } } else { none }
}

// The same number of days from another start, or none if they would run off the calendar.
pub fn Span.starting(self, first: Int) -> Span? {
  start = try Day.of(first)
  Span { first: start, last: try Day.of(start + @length() - 1) }
}

expect Span { first: 3, last: 3 }.length() == 1
expect Span { first: 3, last: 5 }.starting(10) == Span { first: 10, last: 12 }
expect Span { first: 3, last: 5 }.starting(final_day - 1) is none
