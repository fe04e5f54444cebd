// Everything that's remembered about one garden, and the only ways to change it.
import json { Json }
import time { Date }
import ./calendar { Span, Years, have_passed }
import ./clearing { is_harvested, is_ready_to_clear, is_sown_for_winter }
import ./crops { Crop }
import ./ground { Rect, Shape }
import ./name { Name }
import ./place { Place }
import ./record { Record }
import ./refusal { Refusal }
import ./stay { Stay }
import ./troubles { Trouble }

// How many years a strawberry row is kept.
pub type RowLife = Years where it > 0

pub type Garden {
  pub readonly plot: Shape,
  pub readonly beds: Map<Name, Rect>,
  pub readonly rests: Map<Name, Years>,  // by plant family
  pub readonly crops: List<Crop>,
  pub row_life: RowLife = 4,
  pub readonly records: List<Record> = [],
}
  claim every i in 0..@records.size { @records[i].number == i + 1 }

  // Plantings never overlap in space and time.
  // allow(slow-guard): a lifetime of gardening is a few thousand records.
  claim every i in 0..@records.size {
    every j in 0..i { not @records[i].clashes_with(@records[j]) }
  }

  // Nothing that's done to beds, crops or the plot touches what has been recorded.
  claim every method except [plant, spread_manure, note_trouble, add, remove, clear, cure, strike] {
    @records == old @records
  }

  // A record only changes when the gardener names it by its number, or clears its ground.
  claim every method except [remove, clear, cure, strike] {
    @records.size >= (old @records).size
      and every i in 0..(old @records).size { @records[i] == (old @records)[i] }
  }

  // A rest period only changes when the gardener sets it.
  claim every method except [set_rest] { @rests == old @rests }

pub Garden is Json { is_saved = true }

// Whether every record of the earlier garden is still here, on the same ground and from the same
// day. It may have been ended or struck out.
pub spec fn Garden.remembers(self, earlier: Garden) -> Bool {
  @records.size >= earlier.records.size and every i, was in earlier.records {
    now = @records[i]
    now.event == was.event
      and now.area == was.area
      and now.span.from == was.span.from
      and now.note == was.note
  }
}

// Whether the crop that goes by this one's name has the same family and habit. It's spelled out
// because the claims check `find_crop` and `has_same_family_and_habit` against it.
pub spec fn Garden.knows(self, crop: Crop) -> Bool {
  @crops.first_where(known => known.name == crop.name) is some(listed)
    and listed.family == crop.family
    and listed.habit == crop.habit
}

// Whether the history and the advice mean the same plant by each name.
pub spec fn Garden.knows_its_plantings(self) -> Bool {
  every record in @records {
    if not record.is_struck and record.event is :planting(crop) { @knows(crop) }
  }
}

pub fn Garden.new(plot: Shape) -> Garden {
  Garden { plot, beds: Map(), rests: crops.usual_rests(), crops: crops.common_crops() }
}

pub fn Garden.resize(edit self, plot: Shape) {
  for name, area in @beds {
    if not plot.has_room_for(area) { fail Refusal.bed_left_outside(name) }
  }

  for record in @records {
    if not record.is_struck and not plot.has_room_for(record.area) {
      fail Refusal.record_left_outside(record)
    }
  }

  @plot = plot
}

fn Garden.check_on_plot(self, area: Rect) {
  if not @plot.has_room_for(area) { fail Refusal.off_plot(area, @plot) }
}

pub fn Garden.bed(self, name: Name) -> Rect { @beds.get(name) else fail Refusal.no_bed(name) }

pub fn Garden.locate(self, place: Place) -> Rect {
  match place {
    :bed(name) => @bed(name)
    :area(area) => {
      @check_on_plot(area)
      area
    }
  }
}

// Draws a new bed, or redraws the one with this name.
pub fn Garden.draw_bed(edit self, name: Name, area: Rect) {
  @check_on_plot(area)
  @beds[name] = area
}

pub fn Garden.rename_bed(edit self, name: Name, new_name: Name) {
  claim if succeeds {
    @beds.get(new_name) == (old @beds).get(name) and not @beds.has(name)
  }

  area = @bed(name)
  if @beds.has(new_name) { fail Refusal.bed_name_taken(new_name) }
  @erase_bed(name)
  @beds[new_name] = area
}

pub fn Garden.erase_bed(edit self, name: Name) {
  _ = @beds.swap_remove(name) else fail Refusal.no_bed(name)
}

pub fn Garden.rest(self, family: Name) -> Years {
  @rests.get(family) else fail Refusal.no_family(family)
}

// A family has to be called new, or a mistyped name would seem to have changed a rest period.
pub fn Garden.set_rest(edit self, family: Name, years: Years, may_be_new: Bool) {
  claim succeeds == (may_be_new or (old @rests).has(family))
  claim if succeeds { @rests.get(family) == years }
  claim every other: Name {
    other == family or @rests.get(other) == (old @rests).get(other)
  }

  if not may_be_new { _ = @rest(family) }
  @rests[family] = years
}

// If an edit has listed the name twice, the first counts.
pub fn Garden.find_crop(self, name: Name) -> read Crop? {
  @crops.first_where(crop => crop.name == name)
}

pub fn Garden.crop(self, name: Name) -> Crop { @find_crop(name) else fail Refusal.no_crop(name) }

// The first planting whose crop isn't on the list, or has another family or habit there.
pub fn Garden.first_stray_planting(self) -> Record? {
  claim (result is none) == @knows_its_plantings()

  @records.first_where(record => {
    :planting(crop) = record.event else return false
    is_listed = @find_crop(crop.name) is some(listed) and listed.has_same_family_and_habit(crop)
    not record.is_struck and not is_listed
  })
}

// Adds a crop, or replaces the one with its name. Once it has been planted, a new family or habit
// would set the advice at odds with its history.
pub fn Garden.define_crop(edit self, crop: Crop) {
  claim if succeeds and (old self).knows_its_plantings() { @knows_its_plantings() }

  _ = @rest(crop.family)
  for record in @records {
    if record.is_planting() and record.event is :planting(planted) and planted.name == crop.name {
      if not planted.has_same_family_and_habit(crop) { fail Refusal.crop_on_record(record) }
    }
  }

  @crops.retain(known => known.name != crop.name)
  @crops.push(crop)
}

pub fn Garden.plant(
  edit self,
  stay: Stay,
  area: Rect,
  note: Text? = none,
  replaces: Int? = none,
) -> Record {
  claim if succeeds {
    result.is_planting()
      and result.event == :planting(stay.crop)
      and result.span == stay.span
      and result.area == area
  }

  claim @records == if succeeds { old @records + [result] } else { old @records }

  // Only the plot's edge and another planting can turn it down.
  claim if replaces is none {
    succeeds
      == (@plot.has_room_for(area) and not any other in old @records {
        other.is_planting() and other.area.overlaps(area) and other.span.overlaps(stay.span)
      })
  }

  record = Record {
    number: @records.size + 1,
    event: :planting(stay.crop),
    area,
    span: stay.span,
    note,
    replaces,
  }

  if replaces is some(number) {
    row = @record(number)
    if not (row.is_standing_row()
        and record.is_standing_row()
        and row.span.from < record.span.from) {
      fail Refusal.cannot_replace(row)
    }
  }

  @add(record)
}

// Manure counts as fresh for a year.
pub fn Garden.spread_manure(edit self, area: Rect, day: Date, note: Text? = none) -> Record {
  claim succeeds == @plot.has_room_for(area)
  claim @records == if succeeds { old @records + [result] } else { old @records }
  claim if succeeds {
    result.event is :manure
      and result.area == area
      and result.span.from == day
      and not result.is_struck
  }

  span = Span { from: day, until: calendar.years_after(day, 1) }
  @add(Record { number: @records.size + 1, event: :manure, area, span, note })
}

// With no years, the trouble lasts until it's cured.
pub fn Garden.note_trouble(
  edit self,
  trouble: Trouble,
  area: Rect,
  seen: Date,
  years: Years?,
  note: Text? = none,
) -> Record {
  claim @records == if succeeds { old @records + [result] } else { old @records }
  claim if succeeds {
    result.event == :trouble(trouble) and result.area == area and not result.is_struck
  }

  claim if succeeds {
    every day: Date {
      result.span.has(day)
        == (seen <= day and not (years is some(count) and have_passed(count, seen, day)))
    }
  }

  for family in trouble.families { _ = @rest(family) }
  until = if years is some(count) { calendar.years_after(seen, count) } else { none }
  if not calendar.is_before(seen, until) { fail Refusal.ends_too_soon(seen) }
  span = Span { from: seen, until }
  @add(Record { number: @records.size + 1, event: :trouble(trouble), area, span, note })
}

// Refuses a new or changed record if another planting has any of its ground on any of its days.
fn Garden.check_no_clash(self, record: Record) {
  clash =
    @records.first_where(other => other.number != record.number and record.clashes_with(other))
  if clash is some(other) { fail Refusal.occupied(other) }
}

fn Garden.add(edit self, record: Record) -> Record {
  require record.number == @records.size + 1
  claim succeeds
    == (@plot.has_room_for(record.area)
      and not (old @records).any(other => record.clashes_with(other)))

  @check_on_plot(record.area)
  @check_no_clash(record)
  @records.push(record)
  record
}

pub fn Garden.record(self, number: Int) -> Record {
  if not (1 <= number <= @records.size) { fail Refusal.no_record(number) }
  record = @records[number - 1]
  if record.is_struck { fail Refusal.struck_out(number) }
  record
}

// Whether the lists are the same, but for the record with this number.
spec fn differ_only_at(was: [Record], now: [Record], number: Int) -> Bool {
  now.size == was.size and every i in 0..was.size { i == number - 1 or now[i] == was[i] }
}

// The day that the gardener names, or else today. Today is no guess for a record that has already
// ended, as it would replace the true day and stretch the record over all the time since.
fn end_day(record: Record, on: Date?, today: Date) -> Date {
  if on is none and record.span.until is some(end) and end < today {
    fail Refusal.already_ended(record)
  }

  on else today
}

// Records the day that a planting was harvested or dug out, or corrects that day.
pub fn Garden.remove(edit self, number: Int, on: Date?, today: Date) -> Record {
  claim differ_only_at(old @records, @records, number)
  claim if fails { @records == old @records }
  claim if succeeds {
    was = (old @records)[number - 1]
    @records[number - 1] == Record { ..was, span: Span { ..was.span, until: on else today } }
  }

  claim if succeeds and on is none and (old @records)[number - 1].span.until is some(end) {
    today <= end
  }

  // A bush is never taken to be gone on the strength of a plan.
  claim if succeeds {
    (old @records)[number - 1].event is :planting(crop)
      and (crop.habit is :annual | :winter or (on else today) <= today)
  }

  was = @record(number)
  :planting(crop) = was.event else fail Refusal.not_a_planting(was)
  day = end_day(was, on, today)
  now = Record { ..was, span: Stay(crop, was.span.from, day, today).span }
  @check_no_clash(now)
  @records[number - 1] = now
  now
}

// Records the day that a trouble is over, or corrects that day.
pub fn Garden.cure(edit self, number: Int, on: Date?, today: Date) -> Record {
  claim differ_only_at(old @records, @records, number)
  claim if fails { @records == old @records }
  claim if succeeds {
    was = (old @records)[number - 1]
    was.event is :trouble(_)
      and @records[number - 1] == Record { ..was, span: Span { ..was.span, until: on else today } }
  }

  claim if succeeds and on is none and (old @records)[number - 1].span.until is some(end) {
    today <= end
  }

  was = @record(number)
  if was.event is not :trouble(_) { fail Refusal.not_a_trouble(was) }
  day = end_day(was, on, today)
  if day <= was.span.from { fail Refusal.ends_too_soon(was.span.from) }
  now = Record { ..was, span: Span { from: was.span.from, until: day } }
  @records[number - 1] = now
  now
}

// Marks a record as a mistake.
pub fn Garden.strike(edit self, number: Int) -> Record {
  claim differ_only_at(old @records, @records, number)
  claim if fails { @records == old @records }
  claim if succeeds {
    @records[number - 1] == Record { ..(old @records)[number - 1], is_struck: true }
  }

  record = @record(number)
  @records[number - 1].is_struck = true
  record
}

// Records the season's crops in the area as harvested on that day. Returns them as they were, in
// order of number.
pub fn Garden.clear(edit self, area: Rect, day: Date) -> List<Record> {
  claim result == (old @records).filter(was => is_ready_to_clear(was, area, day))
  claim @records.size == (old @records).size
  claim every i, was in old @records {
    @records[i]
      == if is_ready_to_clear(was, area, day) {
        Record { ..was, span: Span { ..was.span, until: day } }
      } else {
        was
      }
  }

  // Nothing changes but a planting's end, and nothing gains a day.
  claim identical(self, Garden { ..old self, records: @records })
  claim every i, was in old @records {
    now = @records[i]
    (now == was or was.is_planting())
      and now == Record { ..was, span: Span { ..was.span, until: now.span.until } }
      and every other: Date { was.span.has(other) or not now.span.has(other) }
  }

  // A record with any ground outside the area is as it was, and so is a bush.
  claim every i, was in old @records {
    every x: Int, y: Int {
      @records[i] == was or area.covers(x, y) or not was.area.covers(x, y)
    }
  }

  claim every i, was in old @records {
    if was.event is :planting(crop) and crop.habit is :perennial | :strawberry {
      @records[i] == was
    }
  }

  // A crop that goes in for the winter is still there on 30 June of the next year.
  claim every i, was in old @records {
    if is_sown_for_winter(was) and (day.year, day.month) <= (was.span.from.year + 1, 6) {
      @records[i] == was
    }
  }

  harvested = @records.filter(record => is_harvested(record, area, day))
  for edit record in @records {
    if is_harvested(record, area, day) { record.span = Span { ..record.span, until: day } }
  }

  harvested
}

// Clearing the same place again, on the same day, changes nothing. This is only here to be proved.
pub fn clearing_again_changes_nothing(
  take garden: Garden,
  area: Rect,
  day: Date,
) -> ProofOnly<Bool> {
  claim result

  _ = garden.clear(area, day)
  spec once = garden
  again = garden.clear(area, day)
  proof_only(again.is_empty() and identical(garden, once))
}

// Everything that's recorded on any part of the area, oldest first.
pub fn Garden.history(self, area: Rect) -> List<Record> {
  claim every record in @records {
    if not record.is_struck and record.area.overlaps(area) { result.has(record) }
  }

  claim every record in result {
    @records.has(record) and not record.is_struck and record.area.overlaps(area)
  }

  @records
    .filter(record => not record.is_struck and record.area.overlaps(area))
    .sorted_by(record => record.span.from)
}

// The plantings that hold any part of the area on that day, in order of number.
pub fn Garden.standing(self, area: Rect, day: Date) -> List<Record> {
  claim every record in result { @records.has(record) }
  claim every record in @records {
    result.has(record) == any x: Int, y: Int { area.covers(x, y) and record.grows_at(x, y, day) }
  }

  @records.filter(
    record => record.is_planting() and record.area.overlaps(area) and record.span.has(day)
  )
}
