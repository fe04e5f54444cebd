// How long a crop holds its ground.
import time { Date }
import ./calendar { Span }
import ./crops { Crop, Habit }
import ./record { Record }
import ./refusal { Refusal }

const july = 7
const august = 8
const october = 10

// A crop and its days in the ground, whether it's being recorded or only proposed.
pub type Stay { pub readonly crop: Crop, pub readonly span: Span }

pub fn Stay.new(crop: Crop, from: Date, until: Date?, today: Date) -> Stay {
  claim if succeeds { result.crop == crop and result.span.from == from }
  claim if succeeds and until is not none { result.span.until == until }

  // A bush has no end but the one that it's given, on a day that has come.
  claim if succeeds and crop.habit is :perennial | :strawberry {
    result.span.until == until and not (until is some(end) and end > today)
  }

  if until is some(end) and crop.habit.is_lasting() and end > today {
    fail Refusal.removal_in_future(crop.name)
  }

  end = until else season_end(crop.habit, from)
  if not calendar.is_before(from, end) { fail Refusal.ends_too_soon(from) }
  Stay { crop, span: Span { from, until: end } }
}

// A planting's stay, just as it's on record.
pub fn Stay.recorded(record: Record) -> Stay? {
  claim (result is not none) == (record.event is :planting(_))
  claim if result is some(stay) {
    record.event == :planting(stay.crop) and stay.span == record.span
  }

  :planting(crop) = record.event else return none
  Stay { crop, span: record.span }
}

// The year whose season a planting belongs to. A bush or a strawberry row belongs to none.
fn season_year(habit: Habit, planted: Date) -> Int? {
  is_for_next_season = match habit {
    :annual => planted.month >= october
    :winter => planted.month >= august
    :perennial | :strawberry => return none
  }

  planted.year + if is_for_next_season { 1 } else { 0 }
}

// Whether a crop went in for the next year's season, and is still short of July of that year.
pub fn is_wintering(habit: Habit, planted: Date, day: Date) -> Bool {
  season = season_year(habit, planted) else return false
  planted.year < season and (day.year, day.month) < (season, july)
}

// Harvests often go unrecorded, so an annual is taken to stay until the New Year after its season.
// That errs toward a longer rest.
fn season_end(habit: Habit, planted: Date) -> Date? {
  year = try season_year(habit, planted)
  Date.of(year + 1, 1, 1)
}
