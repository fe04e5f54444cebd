// Decides which records `garden clear` harvests.
import time { Date }
import ./ground { Rect }
import ./record { Record }
import ./stay

// This and `is_ready_to_clear` repeat the months in stay.stet on purpose. The claims check that
// code against them, so if the two shared anything, one slip would change both.
pub spec fn is_sown_for_winter(record: Record) -> Bool {
  month = record.span.from.month
  record.event is :planting(crop)
    and ((crop.habit is :annual and month >= 10) or (crop.habit is :winter and month >= 8))
}

// Whether this is an annual or a winter crop that went in before the day, still stands on it and
// isn't wintering, with none of its ground outside the area.
pub spec fn is_ready_to_clear(record: Record, area: Rect, day: Date) -> Bool {
  sown = record.span.from
  not record.is_struck
    and area.contains(record.area)
    and sown < day
    and not (record.span.until is some(end) and end <= day)
    and record.event is :planting(crop)
    and crop.habit is :annual | :winter
    and (not is_sown_for_winter(record) or (day.year, day.month) >= (sown.year + 1, 7))
}

// Whether clearing the area on that day harvests this record.
pub fn is_harvested(record: Record, area: Rect, day: Date) -> Bool {
  claim result == is_ready_to_clear(record, area, day)

  :planting(crop) = record.event else return false
  not record.is_struck
    and not crop.habit.is_lasting()
    and area.contains(record.area)
    and record.span.from < day
    and record.span.has(day)
    and not stay.is_wintering(crop.habit, record.span.from, day)
}
