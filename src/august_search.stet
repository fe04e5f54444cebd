// Searches the days of August, year after year, for the first with room for a new strawberry row.
import time { Date }
import ./crops { Crop }
import ./garden { Garden }
import ./ground { Rect, Shape }
import ./name { Name }
import ./patch_search { is_patch_of }
import ./ranking { is_in_a_bed }
import ./rotation { suits }
import ./spot { Spot }
import ./stay { Stay }

const planting_month = 8
const planting_days = 31
const last_slot = slot_of(9999, planting_days)

pub data NewRow { stay: Stay, spot: Spot }

// Slots number the days of all the Augusts, so that 31 August is followed by the next 1 August.
fn slot_of(year: Int, august_day: Int) -> Int { year * planting_days + august_day - 1 }

fn day_of(slot: Int) -> Date? {
  Date.of(slot / planting_days, planting_month, slot % planting_days + 1)
}

// The first slot that's neither past nor before the row is due.
fn first_slot(due_year: Int, today: Date) -> Int {
  next = if today.month < planting_month {
    slot_of(today.year, 1)
  } else if today.month == planting_month {
    slot_of(today.year, today.day)
  } else {
    slot_of(today.year + 1, 1)
  }

  max(slot_of(due_year, 1), next)
}

// Whether the new row has this size, lies in the bed that it names, and goes in on suitable ground
// in an August that's neither past nor before the year.
pub spec fn is_sound(garden: Garden, new: NewRow, shape: Shape, year: Int, today: Date) -> Bool {
  suits(garden, new.stay, new.spot.area)
    and garden.beds.get(new.spot.bed) is some(bed)
    and is_patch_of(new.spot.area, bed, shape)
    and new.stay.span.until is none
    and new.stay.span.from.month == 8
    and new.stay.span.from.year >= year
    and new.stay.span.from >= today
}

// Whether a row of this family could be advised for that stay, if there were room.
pub spec fn is_timely(stay: Stay, family: Name, due_year: Int, today: Date) -> Bool {
  day = stay.span.from
  stay.crop.family == family
    and stay.span.until is none
    and day.month == 8
    and day.year >= due_year
    and day >= today
}

// Whether no bed has a suitable patch on any timely day, up to and including the last slot.
spec fn is_full(
  garden: Garden,
  family: Name,
  shape: Shape,
  due_year: Int,
  last: Int,
  today: Date,
) -> Bool {
  every stay: Stay, patch: Rect {
    if is_timely(stay, family, due_year, today)
        and slot_of(stay.span.from.year, stay.span.from.day) <= last
        and is_in_a_bed(garden, patch, shape) {
      not suits(garden, stay, patch)
    }
  }
}

// The best place for a new row on the slot's day, if there's one.
fn new_row_in(garden: Garden, crop: Crop, shape: Shape, slot: Int, today: Date) -> NewRow? {
  require crop.habit is :strawberry
  require slot >= first_slot(0, today)
  claim if garden.rests.has(crop.family) { succeeds }
  claim if succeeds and result is some(new) {
    is_sound(garden, new, shape, 0, today)
      and new.stay.crop == crop
      and slot_of(new.stay.span.from.year, new.stay.span.from.day) == slot
  }

  claim if succeeds and result is none and slot <= last_slot {
    is_full(garden, crop.family, shape, 0, slot, today)
  }

  stay = Stay(crop, try day_of(slot), none, today)
  NewRow { stay, spot: try ranking.rank(garden, stay, shape).first() }
}

// Whether `new_row_in` would find a place.
fn has_room_in(garden: Garden, crop: Crop, shape: Shape, slot: Int, today: Date) -> Bool {
  require crop.habit is :strawberry
  require first_slot(0, today) <= slot <= last_slot
  claim if garden.rests.has(crop.family) { succeeds }
  claim if succeeds and result {
    not is_full(garden, crop.family, shape, slot / planting_days, slot, today)
  }

  claim if succeeds and not result { is_full(garden, crop.family, shape, 0, slot, today) }

  day = day_of(slot) else panic("the slot is in the calendar")
  ranking.has_room(garden, Stay(crop, day, none, today), shape)
}

// The best place on the first August day that has one, from the year that the old row is due.
pub fn first_new_row(
  garden: Garden,
  crop: Crop,
  shape: Shape,
  due_year: Int,
  today: Date,
) -> NewRow? {
  require crop.habit is :strawberry
  claim if garden.rests.has(crop.family) { succeeds }
  claim if succeeds and result is some(new) {
    day = new.stay.span.from
    is_sound(garden, new, shape, due_year, today)
      and new.stay.crop == crop
      and is_full(garden, crop.family, shape, due_year, slot_of(day.year, day.day) - 1, today)
  }

  claim if succeeds and result is none {
    is_full(garden, crop.family, shape, due_year, last_slot, today)
  }

  first = first_slot(due_year, today)
  if new_row_in(garden, crop, shape, first, today) is some(on_time) { return on_time }

  // A row has no end, so ground that suits it on one day suits it on every later one.
  var too_soon = first, soon_enough = last_slot
  if too_soon >= soon_enough { return none }
  if not has_room_in(garden, crop, shape, soon_enough, today) { return none }
  while soon_enough - too_soon > 1 {
    invariant not is_full(garden, crop.family, shape, due_year, soon_enough, today)
    invariant is_full(garden, crop.family, shape, 0, too_soon, today)

    // Most waits are short, so the steps start at a year and double until one finds room.
    slot = too_soon + min(too_soon - first + planting_days, (soon_enough - too_soon) / 2)
    if has_room_in(garden, crop, shape, slot, today) { soon_enough = slot } else { too_soon = slot }
  }

  new_row_in(garden, crop, shape, soon_enough, today)
}

// Whether the calendar has no August day left for a row that's due in that year.
pub fn is_past_calendar(due_year: Int, today: Date) -> Bool {
  first_slot(due_year, today) > last_slot
}

// Whether any August has room for a new row. Any room that there ever is, is there on the last day.
pub fn ever_has_room(garden: Garden, crop: Crop, shape: Shape, today: Date) -> Bool {
  has_room_in(garden, crop, shape, last_slot, today)
}
