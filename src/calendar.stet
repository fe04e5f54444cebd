// Dates, and the years between them.
import json { Json }
import time { Date }

// No two dates are further apart than this.
pub type Years = Int where 0 <= it <= 9999

// Whether that many whole years have gone by between the two days.
pub spec fn have_passed(years: Int, since: Date, day: Date) -> Bool {
  gap = day.year - since.year
  gap > years
    or (gap == years
      and (day.month > since.month or (day.month == since.month and day.day >= since.day)))
}

// The first day on which the years have passed, or none if that's beyond the calendar.
pub fn years_after(since: Date, years: Years) -> Date? {
  claim every day: Date { is_before(day, result) == not have_passed(years, since, day) }

  year = since.year + years
  Date.of(year, since.month, since.day) else Date.of(year, 3, 1)  // February 29 may not come.
}

// The days from `from` up to `until`, which isn't among them, so one crop can go in on the day that
// another comes out. With no `until` it never ends.
pub data Span { from: Date, until: Date? } where is_before(from, until)

pub Span is Json

// Here and in a Span, none stands for a day that never comes.
pub fn is_before(day: Date, end: Date?) -> Bool { day < (end else return true) }

pub fn Span.has(self, day: Date) -> Bool {
  claim result == (@from <= day and not (@until is some(end) and end <= day))

  @from <= day and is_before(day, @until)
}

pub fn Span.overlaps(self, other: Span) -> Bool {
  claim result == any day: Date { @has(day) and other.has(day) }

  first = if @from < other.from { other.from } else { @from }
  @has(first) and other.has(first)
}

pub Span is Shown {
  fn text(self) -> Text {
    if @until is some(end) { "{@from} to {end}" } else { "from {@from}" }
  }
}
