// Works out what a plan would cost the strawberry schedule.
import time { Date }
import ./calendar
import ./garden { Garden }
import ./record { Record }
import ./strawberries { Renewal, schedule }

// A replacement that would go in later than it's advised to now, or on no day at all.
pub data Setback { row: Record, was: Date, now: Date? }

fn advised_day(renewal: Renewal) -> Date? {
  if renewal.replacement is :advised(new) { new.stay.span.from } else { none }
}

// What some new plantings would cost the schedule, in its order. They may be rows themselves, so a
// row's position can differ between the two schedules.
pub fn find(garden: Garden, planted: Garden, today: Date) -> List<Setback> {
  after = schedule(planted, today)
  schedule(garden, today).filter_map(renewal => {
    was = try advised_day(renewal)
    same_row =
      after.first_where(other => other.row == renewal.row) else panic("a planting removes no row")
    now = advised_day(same_row)
    if calendar.is_before(was, now) { Setback { row: renewal.row, was, now } } else { none }
  })
}
