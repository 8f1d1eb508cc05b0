// Time is counted in whole seconds.
import time

// The second that begins this many seconds after the start of 1970, in UTC.
pub type Second = Int

pub fn timestamp(second: Second) -> time.Timestamp {
  time.Timestamp.of(Moment.from_seconds(second))
}

// Later than any real second, for something that holds until further notice.
pub const end_of_time = 1 << 62

// Drops any fraction of a second.
pub fn second_of(stamp: time.Timestamp) -> Second { stamp.moment().seconds() }

pub fn month_of(second: Second) -> time.YearMonth {
  time.date(Moment.from_seconds(second)).year_month()
}

// Returns a month's first second, and the first of the next month.
pub fn month_bounds(month: time.YearMonth) -> (Second, Second) {
  (month.first_day().start_of_day().seconds(), (month.last_day().start_of_day() + 24h).seconds())
}

// The seconds from `from` up to but not including `to`.
pub data Span { from: Second, to: Second } where from < to

pub fn Span.joined(self, other: Span) -> Span {
  Span { from: min(@from, other.from), to: max(@to, other.to) }
}
