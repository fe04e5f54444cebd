// Lays out the answers for a terminal.
import time { Date }
import unicode
import ./garden { Garden }
import ./ground { Rect, Shape }
import ./planning { Answer }
import ./ranking
import ./record { Record }
import ./rotation { Obstacle, Spoiled }
import ./setbacks { Setback }
import ./spot { Spot }
import ./stay { Stay }
import ./strawberries { Renewal }

// Lines the rows up in columns, indented under a heading.
fn section(heading: Str, rows: [List<Text>]) -> Text {
  "{heading}\n" + unicode.format_table(rows, []).lines().map(line => "  {line}\n").join("")
}

pub fn beds(garden: Garden) -> Text {
  if garden.beds.is_empty() {
    return "The plot is {garden.plot} metres, and has no beds yet.\n"
  }

  var rows = List<List<Text>>()
  for bed in garden.beds.entry_list().sorted_by(bed => bed.key) {
    rows.push(["{bed.key}", "{bed.value}"])
  }

  section("Beds on the plot of {garden.plot} metres:", rows)
}

pub fn crops(garden: Garden) -> Text {
  var output = ""
  for family in garden.rests.keys().sorted() {
    var rows = List<List<Text>>()
    for crop in garden.crops.filter(crop => crop.family == family).sorted_by(crop => crop.name) {
      rows.push(["{crop.name}", crop.habit.name, "{crop.manure.name} fresh manure"])
    }

    output += section("{family}: rests {garden.rest(family).with_noun("year", "years")}", rows)
  }

  output
}

pub fn history(garden: Garden, area: Rect) -> Text {
  var rows = List<List<Text>>()
  for record in garden.history(area) {
    part = record.area.shared_with(area) else panic("a history has only records that overlap")
    extent = if part == area { "all of it" } else { "at {part}" }
    var row: List<Text> = ["{record.span}", record.title(), extent]
    if record.note is some(note) { row.push(note) }
    rows.push(row)
  }

  if rows.is_empty() { return "Nothing is recorded at {area}.\n" }
  section("History of the ground at {area}:", rows)
}

pub fn recorded(record: Record) -> Text { "Recorded {record}.\n" }

pub fn new_end(was: Record, now: Record) -> Text { "Recorded {now} (it was {was.span}).\n" }

// `harvested` has the crops as they were before the garden was cleared.
pub fn clearing(garden: Garden, harvested: [Record], left: [Record]) -> Text {
  ended = if harvested.is_empty() {
    "Nothing to clear.\n"
  } else {
    harvested.map(was => new_end(was, garden.record(was.number))).join("")
  }

  ended + left.map(record => "Left {record}.\n").join("")
}

fn explain(obstacle: Obstacle) -> Text {
  record = obstacle.record
  match obstacle.reason {
    :occupied => "taken by {record}"
    :troubled => "troubled by {record}"
    :resting(some(ready)) => "resting until {ready} after {record}"
    :resting(none) => "resting for good after {record}"
    :needed_rested => "has to rest before {record}"
  }
}

fn obstacle_list(heading: Str, obstacles: [Obstacle]) -> Text {
  "{heading}\n" + obstacles.map(obstacle => "  {explain(obstacle)}\n").join("")
}

// Warns that the planting that was just recorded has these obstacles, if there are any.
pub fn obstacle_warning(obstacles: [Obstacle]) -> Text {
  if obstacles.is_empty() {
    ""
  } else {
    obstacle_list("Warning: this goes against the advice:", obstacles)
  }
}

fn spoiled_planting_warning(spoiled: Spoiled) -> Text {
  obstacle_list("Warning: {spoiled.planting}, now goes against the advice:", [spoiled.obstacle])
}

// Warns of what a new or changed record does to the plantings still to come.
pub fn spoiled_planting_warnings(garden: Garden, was: Record?, now: Record, today: Date) -> Text {
  rotation.newly_spoiled(garden, was, now, today)
    .map(found => spoiled_planting_warning(found))
    .join("")
}

pub fn verdict(garden: Garden, stay: Stay, area: Rect) -> Text {
  obstacles = rotation.obstacles(garden, stay, area)
  if obstacles.is_empty() { return "Yes, {stay.crop.name} can go there, {stay.span}.\n" }
  obstacle_list("No, {stay.crop.name} shouldn't go there, {stay.span}:", obstacles)
}

fn manure_share(spot: Spot) -> Text { "{spot.percent_manured}% freshly manured" }

fn spot_row(position: Int, spot: Spot, stay: Stay) -> List<Text> {
  family = stay.crop.family
  rested = if spot.last_grown is some(day) {
    "no {family} since {day}"
  } else {
    "no {family} on record"
  }

  ["{position}.", "{spot.bed}", "{spot.area}", manure_share(spot), rested]
}

// Names the most lasting obstacle in a bed that wasn't ranked.
fn why_not(garden: Garden, stay: Stay, bed: Rect, shape: Shape?) -> Text {
  if shape is some(wanted)
      and not [wanted, wanted.turned()].any(way => bed.shape().has_room_for(way.whole())) {
    return "too small for {wanted}"
  }

  obstacles = rotation.obstacles(garden, stay, bed)
  worst = rotation.most_lasting(obstacles, stay.crop.family, garden.rest(stay.crop.family))
    else panic("a bed with room and no obstacle is ranked")
  explain(worst) + if obstacles.size > 1 { ", and {obstacles.size - 1} more" } else { "" }
}

pub fn advice(garden: Garden, stay: Stay, shape: Shape?) -> Text {
  if garden.beds.is_empty() {
    return "There are no beds for {stay.crop.name}: see `garden bed draw`.\n"
  }

  spots = ranking.rank(garden, stay, shape)
  var ranked = List<List<Text>>(), others = List<List<Text>>()
  for at, spot in spots { ranked.push(spot_row(at + 1, spot, stay)) }
  for bed in garden.beds.keys().sorted() {
    if spots.any(spot => spot.bed == bed) { continue }
    others.push(["{bed}", why_not(garden, stay, garden.bed(bed), shape)])
  }

  subject = "{stay.crop.name}, {stay.span}"
  best = if spots.is_empty() {
    "No place suits {subject}.\n"
  } else {
    section("Places for {subject}:", ranked)
  }

  if others.is_empty() { best } else { best + section("Ruled out:", others) }
}

fn renewal_lines(renewal: Renewal, today: Date) -> Text {
  row = renewal.row
  due = if renewal.due_year < today.year { "overdue since" } else { "due in" }
  step = match renewal.replacement {
    :advised(new) =>
      "plant its replacement on {new.stay.span.from} in '{new.spot.bed}', at {new.spot.area}"
    :recorded(new) => "remove it once its replacement is in: {new}"
    :crowded_out => "all the room for a patch of {row.area.shape()} is promised to the rows above: "
      + "place them elsewhere, or draw another bed"
    :nowhere => "no bed will have a free, rested patch of {row.area.shape()}: draw another bed"
    :past_calendar => "the calendar ends before it can be replaced"
  }

  "{row.title()} at {row.area}, planted {row.span.from}, {due} {renewal.due_year}:\n  {step}\n"
}

pub fn schedule(garden: Garden, today: Date) -> Text {
  renewals = strawberries.schedule(garden, today)
  if renewals.is_empty() { return "No strawberry rows are standing.\n" }
  renewals.map(renewal => renewal_lines(renewal, today)).join("")
}

fn setback_warning(setback: Setback) -> Text {
  cost = if setback.now is some(day) {
    "slips from {setback.was} to {day}"
  } else {
    "loses its place"
  }

  "Warning: the replacement of #{setback.row.number} {cost}.\n"
}

pub fn plan(garden: Garden, answers: [Answer], today: Date) -> Text {
  var placed = List<List<Text>>(), others = List<List<Text>>()
  for at, answer in answers {
    wish: List<Text> = ["{at + 1}.", "{answer.stay.crop.name}"]
    match answer.outcome {
      :given(spot) =>
        placed.push(wish + ["{spot.bed}", "{spot.area}", "{answer.stay.span}", manure_share(spot)])
      :crowded_out => others.push(wish + ["all its room is promised to the wishes above"])
      :nowhere => others.push(wish + ["no bed suits it"])
    }
  }

  var output = ""
  if not placed.is_empty() { output += section("Plan:", placed) }
  if not others.is_empty() { output += section("No place:", others) }
  costs = setbacks.find(garden, planning.as_planned(garden, answers), today)
  output + costs.map(setback => setback_warning(setback)).join("")
}
