// Follows `--replaces` from a strawberry row to the rows that descend from it.
import ./garden { Garden }
import ./record { Record }

// A strawberry row that nobody has removed or struck out.
pub spec fn is_standing(record: Record) -> Bool {
  record.event is :planting(crop)
    and crop.habit is :strawberry
    and record.span.until is none
    and not record.is_struck
}

// Whether this is a row that replaces the old one, or replaces an earlier row that descends from
// it.
spec fn descends_from(records: [Record], at: Int, old_row: Record) -> Bool {
  decreases at

  if not (0 <= at < records.size) { return false }
  record = records[at]
  not record.is_struck
    and record.event is :planting(crop)
    and crop.habit is :strawberry
    and record.replaces is some(parent)
    and (parent == old_row.number
      or (1 <= parent <= at and descends_from(records, parent - 1, old_row)))
}

pub spec fn is_heir(records: [Record], new: Record, old_row: Record) -> Bool {
  is_standing(new) and descends_from(records, new.number - 1, old_row)
}

pub spec fn is_first_heir(records: [Record], new: Record, old_row: Record) -> Bool {
  records.has(new) and is_heir(records, new, old_row) and every other in records {
    other.number >= new.number or not is_heir(records, other, old_row)
  }
}

// The standing row with the lowest number that descends from this one, through any removed rows.
pub fn replacement_of(garden: Garden, row: Record) -> Record? {
  claim if result is some(new) {
    is_first_heir(garden.records, new, row)
  } else {
    not any new in garden.records { is_heir(garden.records, new, row) }
  }

  // A row is recorded after the one that it replaces, so one pass finds the whole line.
  var line = Set.of([row.number])
  for at, record in garden.records {
    invariant every number: Int {
      line.has(number)
        == (number == row.number
          or (1 <= number <= at and descends_from(garden.records, number - 1, row)))
    }

    if record.is_row() and record.replaces is some(parent) and line.has(parent) {
      if record.is_standing_row() { return record }
      line.add(record.number)
    }
  }

  none
}
