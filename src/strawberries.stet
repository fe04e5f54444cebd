// Schedules when and where each strawberry row is replaced. New rows go in during August.
import time { Date }
import ./august_search {
  NewRow, ever_has_room, first_new_row, is_past_calendar, is_sound, is_timely,
}
import ./crops { Crop }
import ./descent { is_first_heir, is_heir, is_standing, replacement_of }
import ./garden { Garden }
import ./ground { Rect }
import ./ranking { is_in_a_bed }
import ./record { Record }
import ./rotation { suits }
import ./stay { Stay }

pub type Replacement =
  | advised(NewRow)
  | recorded(Record)
  | crowded_out  // All its room is promised to the rows above it.
  | nowhere      // It would have no room even without them.
  | past_calendar

pub data Renewal { row: Record, due_year: Int, replacement: Replacement }

// A renewal for every standing row. The oldest rows choose first.
pub fn schedule(garden: Garden, today: Date) -> List<Renewal> {
  claim if can_be_scheduled(garden) { succeeds }
  claim if succeeds {
    every record in garden.records {
      if is_standing(record) {
        any renewal in result { renewal.row == record }
      }
    }
  }

  claim if succeeds {
    every renewal in result {
      garden.records.has(renewal.row)
        and is_standing(renewal.row)
        and renewal.due_year == renewal.row.span.from.year + garden.row_life
    }
  }

  // No row is listed twice, and the oldest come first.
  claim if succeeds {
    every i in 0..result.size {
      every j in 0..i {
        result[j].row.number != result[i].row.number
          and result[j].row.span.from <= result[i].row.span.from
      }
    }
  }

  claim if succeeds {
    every renewal in result {
      if renewal.replacement is :advised(new) {
        is_sound(garden, new, renewal.row.area.shape(), renewal.due_year, today)
          and is_same_crop(renewal.row, new.stay.crop)
      }
    }
  }

  // A row is called replaced exactly when a standing row descends from it, and the lowest is named.
  claim if succeeds {
    every renewal in result {
      if renewal.replacement is :recorded(new) {
        is_first_heir(garden.records, new, renewal.row)
      } else {
        not any new in garden.records { is_heir(garden.records, new, renewal.row) }
      }
    }
  }

  claim if succeeds { share_no_ground(result) }

  // A row is sent nowhere, or made to wait, only if older rows have taken all the room there is.
  claim if succeeds {
    every i in 0..result.size { misses_no_room(garden, result[..i], result[i], today) }
  }

  claim if succeeds {
    every renewal in result { gives_true_reason(garden, renewal, today) }
  }

  // Each new row is planted in a copy of the garden, which keeps the later ones off its ground.
  var supposed = copy garden, renewals = List<Renewal>()
  rows = garden.records.filter(record => record.is_standing_row()).sorted_by(row => row.span.from)
  prove every i in 0..rows.size {
    every j in 0..i { rows[j].number != rows[i].number }
  }

  for at, row in rows {
    invariant renewals.size == at and every i in 0..at { renewals[i].row == rows[i] }

    // The copy differs from the garden only by having more records.
    invariant supposed.rests == garden.rests
      and supposed.beds == garden.beds
      and supposed.plot == garden.plot
      and every record in garden.records { supposed.records.has(record) }
    invariant every renewal in renewals {
      if renewal.replacement is :advised(new) { is_reserved(supposed, new) }
    }

    invariant share_no_ground(renewals)
    invariant every i in 0..at { misses_no_room(garden, renewals[..i], renewals[i], today) }

    // Those are the new rows, so the copy rules out no other ground.
    prove every stay: Stay, patch: Rect {
      if suits(garden, stay, patch) and not is_promised(renewals, patch) {
        suits(supposed, stay, patch)
      }
    }

    :planting(planted) = row.event else panic("a row is a planting")
    crop = Crop { ..planted, manure: garden.crop(planted.name).manure }
    due_year = row.span.from.year + garden.row_life
    if replacement_of(garden, row) is some(replacement) {
      renewals.push(Renewal { row, due_year, replacement: :recorded(replacement) })
    } else if is_past_calendar(due_year, today) {
      renewals.push(Renewal { row, due_year, replacement: :past_calendar })
    } else if first_new_row(supposed, crop, row.area.shape(), due_year, today) is some(new) {
      _ = supposed.plant(new.stay, new.spot.area)
      renewals.push(Renewal { row, due_year, replacement: :advised(new) })
    } else if ever_has_room(garden, crop, row.area.shape(), today) {
      // The real garden holds no promises, so it's the rows above that have taken this room.
      renewals.push(Renewal { row, due_year, replacement: :crowded_out })
    } else {
      renewals.push(Renewal { row, due_year, replacement: :nowhere })
    }
  }

  renewals
}

// Only a file that was edited by hand should break this.
spec fn can_be_scheduled(garden: Garden) -> Bool {
  (every _, bed in garden.beds { garden.plot.has_room_for(bed) })
    and every record in garden.records {
      if is_standing(record) and record.event is :planting(planted) {
        garden.rests.has(planted.family) and any crop in garden.crops { crop.name == planted.name }
      }
    }
}

// Whether the new row is the old one's crop, whatever the gardener now says of its taste for
// manure.
spec fn is_same_crop(row: Record, crop: Crop) -> Bool {
  row.event is :planting(was)
    and was.name == crop.name
    and was.family == crop.family
    and was.habit == crop.habit
}

spec fn share_no_ground(renewals: [Renewal]) -> Bool {
  every i in 0..renewals.size {
    every j in 0..i {
      if renewals[i].replacement is :advised(one) and renewals[j].replacement is :advised(other) {
        not one.spot.area.overlaps(other.spot.area)
      }
    }
  }
}

spec fn is_promised(renewals: [Renewal], patch: Rect) -> Bool {
  any renewal in renewals {
    renewal.replacement is :advised(new) and new.spot.area.overlaps(patch)
  }
}

// Whether the row has a replacement by every August with room that the earlier rows left over.
spec fn misses_no_room(garden: Garden, earlier: [Renewal], renewal: Renewal, today: Date) -> Bool {
  renewal.replacement is :recorded(_) or every stay: Stay, patch: Rect {
    if renewal.row.event is :planting(crop)
        and is_timely(stay, crop.family, renewal.due_year, today)
        and is_in_a_bed(garden, patch, renewal.row.area.shape())
        and suits(garden, stay, patch)
        and not is_promised(earlier, patch) {
      renewal.replacement is :advised(new) and new.stay.span.from <= stay.span.from
    }
  }
}

// Whether a row with no place blames the right thing: the rows above if it would have room without
// them, the calendar if it has no August day left, and otherwise the beds.
spec fn gives_true_reason(garden: Garden, renewal: Renewal, today: Date) -> Bool {
  :planting(crop) = renewal.row.event else return false
  is_too_late = renewal.due_year > 9999 or (today.year == 9999 and today.month > 8)
  has_room = any stay: Stay, patch: Rect {
    is_timely(stay, crop.family, renewal.due_year, today)
      and is_in_a_bed(garden, patch, renewal.row.area.shape())
      and suits(garden, stay, patch)
  }

  match renewal.replacement {
    :advised(_) | :recorded(_) => true
    :crowded_out => has_room
    :nowhere => not has_room and not is_too_late
    :past_calendar => is_too_late
  }
}

spec fn is_reserved(supposed: Garden, new: NewRow) -> Bool {
  any record in supposed.records {
    record.is_planting() and record.area == new.spot.area and record.span.until is none
  }
}
