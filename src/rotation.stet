// Decides whether a crop may go on a piece of ground, from everything that's recorded beneath it.
import time { Date }
import ./calendar { Span, Years, have_passed }
import ./crops { Crop }
import ./garden { Garden }
import ./ground { Rect }
import ./name { Name }
import ./record { Record }
import ./stay { Stay }

pub type Reason =
  | occupied
  | troubled
  | resting(until: Date?)  // from an earlier planting of the family
  | needed_rested          // by a later planting of the family, which is already recorded

pub data Obstacle { record: Record, reason: Reason }

spec fn is_rested_after(span: Span, rest: Int, day: Date) -> Bool {
  span.until is some(cleared) and have_passed(rest, cleared, day)
}

// Whether a planting is there during the stay, or is a relative with too short a rest between them.
pub spec fn is_too_close(crop: Crop, span: Span, stay: Stay, rest: Int) -> Bool {
  span.overlaps(stay.span)
    or (crop.family == stay.crop.family
      and not is_rested_after(span, rest, stay.span.from)
      and not is_rested_after(stay.span, rest, span.from))
}

// The rule: whether this record keeps the crop off the record's ground.
spec fn rules_out(record: Record, stay: Stay, rest: Int) -> Bool {
  not record.is_struck and match record.event {
    :manure => false
    :trouble(trouble) => record.span.overlaps(stay.span)
      and (trouble.families.size == 0 or trouble.families.has(stay.crop.family))
    :planting(crop) => is_too_close(crop, record.span, stay, rest)
  }
}

// Whether no record under any part of the area rules the crop out.
pub spec fn suits(garden: Garden, stay: Stay, area: Rect) -> Bool {
  garden.rests.get(stay.crop.family) is some(rest) and every record in garden.records {
    if record.area.overlaps(area) { not rules_out(record, stay, rest) }
  }
}

fn end_of_rest(span: Span, rest: Years) -> Date? { calendar.years_after(try span.until, rest) }

fn objection(record: Record, stay: Stay, rest: Years) -> Reason? {
  claim (result is not none) == rules_out(record, stay, rest)

  if record.is_struck { return none }
  is_at_same_time = record.span.overlaps(stay.span)
  match record.event {
    :manure => none
    :trouble(trouble) => if is_at_same_time and trouble.harms(stay.crop.family) {
      :troubled
    } else {
      none
    }
    :planting(_) if is_at_same_time => :occupied
    :planting(crop) if crop.family != stay.crop.family => none
    :planting(_) if record.span.from < stay.span.from => {
      ready = end_of_rest(record.span, rest)
      if calendar.is_before(stay.span.from, ready) { :resting(ready) } else { none }
    }
    :planting(_) => if calendar.is_before(record.span.from, end_of_rest(stay.span, rest)) {
      :needed_rested
    } else {
      none
    }
  }
}

// Everything that keeps the crop off some part of the area, oldest first.
pub fn obstacles(garden: Garden, stay: Stay, area: Rect) -> List<Obstacle> {
  claim succeeds == garden.rests.has(stay.crop.family)
  claim if succeeds { result.is_empty() == suits(garden, stay, area) }
  claim if succeeds and garden.rests.get(stay.crop.family) is some(rest) {
    every record in garden.records {
      if record.area.overlaps(area) and rules_out(record, stay, rest) {
        any obstacle in result { obstacle.record == record }
      }
    }
  }

  claim if succeeds and garden.rests.get(stay.crop.family) is some(rest) {
    every obstacle in result {
      garden.records.has(obstacle.record)
        and obstacle.record.area.overlaps(area)
        and rules_out(obstacle.record, stay, rest)
    }
  }

  rest = garden.rest(stay.crop.family)
  garden.history(area)
    .filter_map(record => objection(record, stay, rest).map(reason => Obstacle { record, reason }))
}

// A planting still to come, and what has turned it against the advice.
pub data Spoiled { planting: Record, obstacle: Obstacle }

// Whether the record rules out another planting, which goes in today or later.
pub spec fn threatens(garden: Garden, record: Record, planting: Record, today: Date) -> Bool {
  planting.number != record.number
    and not planting.is_struck
    and planting.span.from >= today
    and planting.area.overlaps(record.area)
    and Stay.recorded(planting) is some(stay)
    and garden.rests.get(stay.crop.family) is some(rest)
    and rules_out(record, stay, rest)
}

fn threat(garden: Garden, record: Record, planting: Record, today: Date) -> Reason? {
  claim if succeeds {
    (result is not none) == threatens(garden, record, planting, today)
  }

  if planting.number == record.number or planting.is_struck { return none }
  if planting.span.from < today or not planting.area.overlaps(record.area) { return none }
  stay = try Stay.recorded(planting)
  objection(record, stay, garden.rest(stay.crop.family))
}

// The plantings to come that a record rules out now but didn't as it was, in order of number. For a
// new record, `was` is none.
pub fn newly_spoiled(garden: Garden, was: Record?, now: Record, today: Date) -> List<Spoiled> {
  claim if succeeds {
    every planting in garden.records {
      (any spoiled in result { spoiled.planting == planting })
        == (threatens(garden, now, planting, today)
          and not (was is some(earlier) and threatens(garden, earlier, planting, today)))
    }
  }

  claim if succeeds {
    every spoiled in result {
      garden.records.has(spoiled.planting) and spoiled.obstacle.record == now
    }
  }

  var found = List<Spoiled>()
  for planting in garden.records {
    reason = threat(garden, now, planting, today) else continue
    if was is some(earlier) and threat(garden, earlier, planting, today) is not none { continue }
    found.push(Spoiled { planting, obstacle: Obstacle { record: now, reason } })
  }

  found
}

// The obstacle that's the last to go, counting the rest that a relative needs after it.
pub fn most_lasting(obstacles: [Obstacle], family: Name, rest: Years) -> Obstacle? {
  obstacles.max_by(obstacle => {
    record = obstacle.record
    is_relative = record.event is :planting(crop) and crop.family == family
    gone = if is_relative { end_of_rest(record.span, rest) } else { record.span.until }
    if gone is some(day) { day.day_number() } else { Int.max_value() }
  })
}

// What the gardener relies on, for each square centimetre of a place that suits a crop.
pub proof fn suitable_ground_is_safe(
  garden: Garden,
  stay: Stay,
  area: Rect,
  record: Record,
  x: Int,
  y: Int,
  day: Date,
) {
  require suits(garden, stay, area), area.covers(x, y)
  require garden.records.has(record), record.grows_at(x, y, day)

  // Nothing else grows there while the crop does.
  claim not stay.span.has(day)

  // Any day on which a relative grew there is a whole rest period ago.
  claim if day <= stay.span.from
      and record.event is :planting(crop)
      and crop.family == stay.crop.family {
    garden.rests.get(crop.family) is some(rest) and have_passed(rest, day, stay.span.from)
  }

  // If it's a planting that was never recorded as removed, it's at most a plan for later.
  claim if record.span.until is none { stay.span.until is some(end) and end <= record.span.from }
}
