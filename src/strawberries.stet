// Schedules when and where each strawberry row is replaced. New rows go in during August.
import time { Date }
import ./crops { Crop }
import ./descent { is_first_heir, is_heir, is_standing, replacement_of }
import ./garden { Garden }
import ./ground { Rect, Shape }
import ./name { Name }
import ./patch_search { is_patch_of }
import ./ranking { is_in_a_bed }
import ./record { Record }
import ./rotation { suits }
import ./spot { Spot }
import ./stay { Stay }

const planting_month = 8
const planting_days = 31
const last_slot = slot_of(9999, planting_days)

pub data NewRow { stay: Stay, spot: Spot }

pub type Replacement =
  | advised(NewRow)
  | recorded(Record)
  | crowded_out  // All its room is promised to the rows above it.
  | nowhere      // It would have no room even without them.
  | past_calendar

pub data Renewal { row: Record, due_year: Int, replacement: Replacement }

// Whether the new row has this size, lies in the bed that it names, and goes in on suitable ground
// in an August that's neither past nor before the year.
spec fn is_sound(garden: Garden, new: NewRow, shape: Shape, year: Int, today: Date) -> Bool {
  suits(garden, new.stay, new.spot.area)
    and garden.beds.get(new.spot.bed) is some(bed)
    and is_patch_of(new.spot.area, bed, shape)
    and new.stay.span.until is none
    and new.stay.span.from.month == 8
    and new.stay.span.from.year >= year
    and new.stay.span.from >= today
}

// Whether the new row is the old one's crop, whatever the gardener now says of its taste for
// manure.
spec fn is_same_crop(row: Record, crop: Crop) -> Bool {
  row.event is :planting(was)
    and was.name == crop.name
    and was.family == crop.family
    and was.habit == crop.habit
}

// Whether a row of this family could be advised for that stay, if there were room.
spec fn is_timely(stay: Stay, family: Name, due_year: Int, today: Date) -> Bool {
  day = stay.span.from
  stay.crop.family == family
    and stay.span.until is none
    and day.month == 8
    and day.year >= due_year
    and day >= today
}

// Whether no bed has a suitable patch on any timely day, up to and including the last slot.
spec fn is_full(
  garden: Garden,
  family: Name,
  shape: Shape,
  due_year: Int,
  last: Int,
  today: Date,
) -> Bool {
  every stay: Stay, patch: Rect {
    if is_timely(stay, family, due_year, today)
        and slot_of(stay.span.from.year, stay.span.from.day) <= last
        and is_in_a_bed(garden, patch, shape) {
      not suits(garden, stay, patch)
    }
  }
}

// Slots number the days of all the Augusts, so that 31 August is followed by the next 1 August.
fn slot_of(year: Int, august_day: Int) -> Int { year * planting_days + august_day - 1 }

fn day_of(slot: Int) -> Date? {
  Date.of(slot / planting_days, planting_month, slot % planting_days + 1)
}

// The first slot that's neither past nor before the row is due.
fn first_slot(due_year: Int, today: Date) -> Int {
  next = if today.month < planting_month {
    slot_of(today.year, 1)
  } else if today.month == planting_month {
    slot_of(today.year, today.day)
  } else {
    slot_of(today.year + 1, 1)
  }

  max(slot_of(due_year, 1), next)
}

// The best place for a new row on the slot's day, if there's one.
fn new_row_in(garden: Garden, crop: Crop, shape: Shape, slot: Int, today: Date) -> NewRow? {
  require crop.habit is :strawberry
  require slot >= first_slot(0, today)
  claim if garden.rests.has(crop.family) { succeeds }
  claim if succeeds and result is some(new) {
    is_sound(garden, new, shape, 0, today)
      and new.stay.crop == crop
      and slot_of(new.stay.span.from.year, new.stay.span.from.day) == slot
  }

  claim if succeeds and result is none and slot <= last_slot {
    is_full(garden, crop.family, shape, 0, slot, today)
  }

  stay = Stay(crop, try day_of(slot), none, today)
  NewRow { stay, spot: try ranking.rank(garden, stay, shape).first() }
}

// Whether `new_row_in` would find a place.
fn has_room_in(garden: Garden, crop: Crop, shape: Shape, slot: Int, today: Date) -> Bool {
  require crop.habit is :strawberry
  require first_slot(0, today) <= slot <= last_slot
  claim if garden.rests.has(crop.family) { succeeds }
  claim if succeeds and result {
    not is_full(garden, crop.family, shape, slot / planting_days, slot, today)
  }

  claim if succeeds and not result { is_full(garden, crop.family, shape, 0, slot, today) }

  day = day_of(slot) else panic("the slot is in the calendar")
  ranking.has_room(garden, Stay(crop, day, none, today), shape)
}

// The best place on the first August day that has one, from the year that the old row is due.
fn first_new_row(garden: Garden, crop: Crop, shape: Shape, due_year: Int, today: Date) -> NewRow? {
  require crop.habit is :strawberry
  claim if garden.rests.has(crop.family) { succeeds }
  claim if succeeds and result is some(new) {
    day = new.stay.span.from
    is_sound(garden, new, shape, due_year, today)
      and new.stay.crop == crop
      and is_full(garden, crop.family, shape, due_year, slot_of(day.year, day.day) - 1, today)
  }

  claim if succeeds and result is none {
    is_full(garden, crop.family, shape, due_year, last_slot, today)
  }

  first = first_slot(due_year, today)
  if new_row_in(garden, crop, shape, first, today) is some(on_time) { return on_time }

  // A row has no end, so ground that suits it on one day suits it on every later one.
  var too_soon = first, soon_enough = last_slot
  if too_soon >= soon_enough { return none }
  if not has_room_in(garden, crop, shape, soon_enough, today) { return none }
  while soon_enough - too_soon > 1 {
    invariant not is_full(garden, crop.family, shape, due_year, soon_enough, today)
    invariant is_full(garden, crop.family, shape, 0, too_soon, today)

    // Most waits are short, so the steps start at a year and double until one finds room.
    slot = too_soon + min(too_soon - first + planting_days, (soon_enough - too_soon) / 2)
    if has_room_in(garden, crop, shape, slot, today) { soon_enough = slot } else { too_soon = slot }
  }

  new_row_in(garden, crop, shape, soon_enough, today)
}

// A renewal for every standing row. The oldest rows choose first.
pub fn schedule(garden: Garden, today: Date) -> List<Renewal> {
  claim if can_be_scheduled(garden) { succeeds }
  claim if succeeds {
    every record in garden.records {
      if is_standing(record) {
        any renewal in result { renewal.row == record }
      }
    }
  }

  claim if succeeds {
    every renewal in result {
      garden.records.has(renewal.row)
        and is_standing(renewal.row)
        and renewal.due_year == renewal.row.span.from.year + garden.row_life
    }
  }

  // No row is listed twice, and the oldest come first.
  claim if succeeds {
    every i in 0..result.size {
      every j in 0..i {
        result[j].row.number != result[i].row.number
          and result[j].row.span.from <= result[i].row.span.from
      }
    }
  }

  claim if succeeds {
    every renewal in result {
      if renewal.replacement is :advised(new) {
        is_sound(garden, new, renewal.row.area.shape(), renewal.due_year, today)
          and is_same_crop(renewal.row, new.stay.crop)
      }
    }
  }

  // A row is called replaced exactly when a standing row descends from it, and the lowest is named.
  claim if succeeds {
    every renewal in result {
      if renewal.replacement is :recorded(new) {
        is_first_heir(garden.records, new, renewal.row)
      } else {
        not any new in garden.records { is_heir(garden.records, new, renewal.row) }
      }
    }
  }

  claim if succeeds { share_no_ground(result) }

  // A row is sent nowhere, or made to wait, only if older rows have taken all the room there is.
  claim if succeeds {
    every i in 0..result.size { misses_no_room(garden, result[..i], result[i], today) }
  }

  claim if succeeds {
    every renewal in result { gives_true_reason(garden, renewal, today) }
  }

  // Each new row is planted in a copy of the garden, which keeps the later ones off its ground.
  var supposed = copy garden, renewals = List<Renewal>()
  rows = garden.records.filter(record => record.is_standing_row()).sorted_by(row => row.span.from)
  prove every i in 0..rows.size {
    every j in 0..i { rows[j].number != rows[i].number }
  }

  for at, row in rows {
    invariant renewals.size == at and every i in 0..at { renewals[i].row == rows[i] }

    // The copy differs from the garden only by having more records.
    invariant supposed.rests == garden.rests
      and supposed.beds == garden.beds
      and supposed.plot == garden.plot
      and every record in garden.records { supposed.records.has(record) }
    invariant every renewal in renewals {
      if renewal.replacement is :advised(new) { is_reserved(supposed, new) }
    }

    invariant share_no_ground(renewals)
    invariant every i in 0..at { misses_no_room(garden, renewals[..i], renewals[i], today) }

    // Those are the new rows, so the copy rules out no other ground.
    prove every stay: Stay, patch: Rect {
      if suits(garden, stay, patch) and not is_promised(renewals, patch) {
        suits(supposed, stay, patch)
      }
    }

    :planting(planted) = row.event else panic("a row is a planting")
    crop = Crop { ..planted, manure: garden.crop(planted.name).manure }
    due_year = row.span.from.year + garden.row_life
    if replacement_of(garden, row) is some(replacement) {
      renewals.push(Renewal { row, due_year, replacement: :recorded(replacement) })
    } else if first_slot(due_year, today) > last_slot {
      renewals.push(Renewal { row, due_year, replacement: :past_calendar })
    } else if first_new_row(supposed, crop, row.area.shape(), due_year, today) is some(new) {
      _ = supposed.plant(new.stay, new.spot.area)
      renewals.push(Renewal { row, due_year, replacement: :advised(new) })
    } else if has_room_in(garden, crop, row.area.shape(), last_slot, today) {
      // The real garden holds no promises, and any room that it ever has is there on the last day.
      renewals.push(Renewal { row, due_year, replacement: :crowded_out })
    } else {
      renewals.push(Renewal { row, due_year, replacement: :nowhere })
    }
  }

  renewals
}

// Only a file that was edited by hand should break this.
spec fn can_be_scheduled(garden: Garden) -> Bool {
  (every _, bed in garden.beds { garden.plot.has_room_for(bed) })
    and every record in garden.records {
      if is_standing(record) and record.event is :planting(planted) {
        garden.rests.has(planted.family) and any crop in garden.crops { crop.name == planted.name }
      }
    }
}

spec fn is_promised(renewals: [Renewal], patch: Rect) -> Bool {
  any renewal in renewals {
    renewal.replacement is :advised(new) and new.spot.area.overlaps(patch)
  }
}

// Whether the row has a replacement by every August with room that the earlier rows left over.
spec fn misses_no_room(garden: Garden, earlier: [Renewal], renewal: Renewal, today: Date) -> Bool {
  renewal.replacement is :recorded(_) or every stay: Stay, patch: Rect {
    if renewal.row.event is :planting(crop)
        and is_timely(stay, crop.family, renewal.due_year, today)
        and is_in_a_bed(garden, patch, renewal.row.area.shape())
        and suits(garden, stay, patch)
        and not is_promised(earlier, patch) {
      renewal.replacement is :advised(new) and new.stay.span.from <= stay.span.from
    }
  }
}

// Whether a row with no place blames the right thing: the rows above if it would have room without
// them, the calendar if it has no August day left, and otherwise the beds.
spec fn gives_true_reason(garden: Garden, renewal: Renewal, today: Date) -> Bool {
  :planting(crop) = renewal.row.event else return false
  is_too_late = renewal.due_year > 9999 or (today.year == 9999 and today.month > 8)
  has_room = any stay: Stay, patch: Rect {
    is_timely(stay, crop.family, renewal.due_year, today)
      and is_in_a_bed(garden, patch, renewal.row.area.shape())
      and suits(garden, stay, patch)
  }

  match renewal.replacement {
    :advised(_) | :recorded(_) => true
    :crowded_out => has_room
    :nowhere => not has_room and not is_too_late
    :past_calendar => is_too_late
  }
}

spec fn is_reserved(supposed: Garden, new: NewRow) -> Bool {
  any record in supposed.records {
    record.is_planting() and record.area == new.spot.area and record.span.until is none
  }
}

spec fn share_no_ground(renewals: [Renewal]) -> Bool {
  every i in 0..renewals.size {
    every j in 0..i {
      if renewals[i].replacement is :advised(one) and renewals[j].replacement is :advised(other) {
        not one.spot.area.overlaps(other.spot.area)
      }
    }
  }
}
