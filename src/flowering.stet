// When a clone flowers. That comes round every year, so records from different years can be
// compared.
import time { Date }

// A day of any year, written as a number: 517 is May 17.
pub type Day = Int where 101 <= it <= 1231

// Both days are included. If `last` is less than `first`, the period runs over New Year.
pub data Period { first: Day, last: Day }

// A date as a number that sorts as the dates do: 20260517 is May 17, 2026.
spec fn stamp(date: Date) -> Int { 10_000 * date.year + 100 * Int(date.month) + date.day }

spec fn falls_between(year: Int, day: Day, start: Date, end: Date) -> Bool {
  stamp(start) <= 10_000 * year + day <= stamp(end)
}

// Returns none unless `end` is on or after `start`, and less than a year after it.
pub fn Period.between(start: Date, end: Date) -> Period? {
  claim (result is not none) == (stamp(start) <= stamp(end) < stamp(start) + 10_000)

  // The period has the days from one date to the other, and no others.
  claim if result is some(period) {
    every day: Day {
      period.has(day) == any year in start.year..=end.year { falls_between(year, day, start, end) }
    }
  }

  period = Period { first: day_of(start), last: day_of(end) }
  new_years = if period.last < period.first { 1 } else { 0 }
  if end.year - start.year == new_years { period } else { none }
}

fn day_of(date: Date) -> Day { 100 * Int(date.month) + date.day }

pub fn Period.has(self, day: Day) -> Bool {
  if @first <= @last { @first <= day <= @last } else { day >= @first or day <= @last }
}

pub fn Period.overlaps(self, other: Period) -> Bool {
  claim result == any day: Day { @has(day) and other.has(day) }

  // If there's a common day, the start of one of the periods is one.
  prove @has(@first) and other.has(other.first)
  @has(other.first) or other.has(@first)
}
