// Compares the program with a slow model that keeps a diary for every square of a tiny plot, and
// counts time in ticks, ten to a year. The model shares no geometry, dates or rules with the
// program.
import io
import json
import system { FakeDisk }
import time { Date }
import ./august_search { NewRow }
import ./calendar { Span }
import ./command_line { Command, TroubleOptions, When }
import ./commands
import ./garden { Garden }
import ./ground { Rect, Shape }
import ./name { Name }
import ./ranking
import ./spot { Spot }
import ./stay { Stay }
import ./strawberries
import ./troubles { Trouble }

const side = 5
const for_ever = 1000

// The month and day of a year's ticks: where the rules about seasons turn, and through August.
const days = [(1, 1), (5, 1), (6, 30), (7, 1), (8, 1), (8, 2), (8, 17), (8, 31), (9, 1), (10, 1)]
const year = 10
const july = 3
const august = 4
const september = 8
const october = 9

// The day on which everything is recorded. The last few ticks are still to come.
const today = 60

type Corner = Int where 0 <= it <= 2
type Reach = Int where 1 <= it <= 3
type Tick = Int where 0 <= it <= 69
type Ticks = Int where 0 <= it <= 18
type Few = Int where 0 <= it <= 3
type Number = Int where 0 <= it <= 5
type Bed = one | two

data Patch { x: Corner, y: Corner, wide: Reach, long: Reach }

type Kind = summer | winter | bush

// `manure` is 1 for a crop that likes it, and -1 for one that doesn't.
table Plant  | family: Str  | manure: Int | kind: Kind {
  potato     | "nightshade" | 1           | :summer
  tomato     | "nightshade" | 0           | :summer
  pea        | "legume"     | -1          | :summer
  garlic     | "onion"      | -1          | :winter
  currant    | "currant"    | 1           | :bush
  raspberry  | "rose"       | 1           | :bush
  strawberry | "rose"       | 0           | :bush
}

table Ailment | years: Few? {
  blight      | 1
  wilt        | 3
  wet         | none
}

table Ailment.harms(self, family: Str) -> Bool {
  :blight or :wilt | "nightshade" => true
  :wilt            | "rose"       => true
  :wet             | _            => true
  _                | _            => false
}

type Step =
  | plant(Plant, Patch, from: Tick, lasts: Ticks?)
  | plant_row(Patch, from: Tick, replaces: Number?)
  | row_life(years: Reach)
  | remove(number: Number, day: Tick)
  | clear(Patch, day: Tick)
  | strike(number: Number)
  | manure(Patch, day: Tick)
  | trouble(Ailment, Patch, day: Tick)
  | cure(number: Few, day: Tick)
  | rest(Plant, years: Few)
  | draw(Bed, Patch)
  | rename(Bed, to: Bed)
  | erase(Bed)

type What = plant(Plant) | manure | trouble(Ailment)

data Entry { number: Int, what: What, from: Int, until: Int }

type Model {
  diaries: Map<(Int, Int), List<Entry>> = Map(),
  beds: Map<Bed, Patch> = Map(),
  rests: Map<Text, Int> =
    Map.of_pairs([("nightshade", 3), ("legume", 3), ("onion", 3), ("currant", 4), ("rose", 4)]),
  count: Int = 0,
  row_life: Int = 4,
  patches: Map<Int, Patch> = Map(),  // by the entry's number
  replaced: Map<Int, Int> = Map(),   // the old row's number, by the new row's
}

fn squares(x: Int, y: Int, wide: Int, long: Int) -> List<(Int, Int)> {
  var found = List<(Int, Int)>()
  for across in x..x + wide {
    for up in y..y + long { found.push((across, up)) }
  }

  found
}

fn Patch.squares(self) -> List<(Int, Int)> { squares(@x, @y, @wide, @long) }

fn Patch.rect(self) -> Rect {
  Rect { west: @x, south: @y, east: @x + @wide, north: @y + @long }
}

fn day_of(tick: Int) -> Date {
  (month, day) = days[tick % year]
  Date.of(2010 + tick / year, month, day) else panic("a tick is within the calendar")
}

// When the plant leaves its ground, or none if it can't stay for that long.
fn Plant.end(self, from: Int, lasts: Int?) -> Int? {
  if lasts is some(ticks) {
    return if ticks <= 0 or (@kind is :bush and from + ticks > today) { none } else { from + ticks }
  }

  new_year = from - from % year + year
  match @kind {
    :summer => if from % year == october { new_year + year } else { new_year }
    :winter => if from % year >= august { new_year + year } else { new_year }
    :bush => for_ever
  }
}

fn Model.diary(self, square: (Int, Int)) -> List<Entry> { @diaries.get(square) else [] }

fn Model.add(edit self, what: What, patch: Patch, from: Int, until: Int) {
  @count += 1
  @patches[@count] = patch
  for square in patch.squares() {
    @diaries.get_or_insert(square, []).push(Entry { number: @count, what, from, until })
  }
}

fn Model.is_crowded(self) -> Bool {
  @diaries.any((_, diary) => {
    plantings = diary.filter(entry => entry.what is :plant(_))
    plantings.any(sown => plantings.count(entry => entry.from <= sown.from < entry.until) > 1)
  })
}

fn Model.entry(self, number: Int) -> Entry? {
  @diaries.values().flat_map(diary => diary).first_where(entry => entry.number == number)
}

fn Model.set_end(edit self, number: Int, until: Int) {
  for square in @diaries.keys() {
    for edit entry in @diaries.get_or_insert(square, []) {
      if entry.number == number { entry.until = until }
    }
  }
}

fn Model.standing_rows(self) -> List<Entry> {
  @patches.keys()
    .filter_map(number => @entry(number))
    .filter(entry => entry.what is :plant(:strawberry) and entry.until == for_ever)
}

// The standing row with the lowest number that descends from this one. A struck row has no entry.
fn Model.replacement(self, old_number: Int) -> Int? {
  var heirs = List<Int>()
  for row in @standing_rows() {
    var number = row.number
    while @entry(number) is not none {
      number = @replaced.get(number) else break
      if number == old_number { heirs.push(row.number) }
    }
  }

  heirs.min()
}

// The numbers of the plantings that are on any of the squares that day, in order.
fn Model.growing(self, ground: [(Int, Int)], day: Int) -> List<Int> {
  numbers = ground
    .flat_map(square => @diary(square))
    .filter(entry => entry.what is :plant(_) and entry.from <= day < entry.until)
    .map(entry => entry.number)
  Set.of(numbers).keys().sorted()
}

// Returns the numbers of the crops that were harvested.
fn Model.clear(edit self, patch: Patch, day: Int) -> List<Int> {
  outside = squares(0, 0, side, side).filter(square => not patch.squares().has(square))
  harvested = @growing(patch.squares(), day).filter(number => {
    entry = @entry(number) else panic("what's growing is in a diary")
    :plant(plant) = entry.what else panic("only plants grow")
    winters = entry.from % year >= if plant.kind is :winter { august } else { october }
    next_july = entry.from - entry.from % year + year + july
    plant.kind is not :bush
      and entry.from < day
      and not (winters and day < next_july)
      and not @growing(outside, day).has(number)
  })

  for number in harvested { @set_end(number, day) }
  harvested
}

// Returns false if the step has to be refused.
fn Model.take_step(edit self, step: Step) -> Bool {
  match step {
    :plant(plant, patch, from, lasts) =>
      @add(:plant(plant), patch, from, plant.end(from, lasts) else return false)
    :plant_row(patch, from, replaces) => {
      if replaces is some(number) {
        if not @standing_rows().any(row => row.number == number and row.from < from) {
          return false
        }

        @replaced[@count + 1] = number
      }

      @add(:plant(:strawberry), patch, from, for_ever)
    }
    :row_life(years) => @row_life = years
    :manure(patch, day) => @add(:manure, patch, day, day + year)
    :trouble(ailment, patch, day) => @add(
      :trouble(ailment),
      patch,
      day,
      ailment.years.map(years => day + years * year) else for_ever,
    )
    :rest(plant, years) => @rests[plant.family] = years
    :draw(bed, patch) => @beds[bed] = patch
    :erase(bed) => return @beds.swap_remove(bed) is not none
    :rename(bed, to) => {
      if @beds.has(to) { return false }
      patch = @beds.swap_remove(bed) else return false
      @beds[to] = patch
    }
    :remove(number, day) => {
      entry = @entry(number) else return false
      :plant(plant) = entry.what else return false
      @set_end(number, plant.end(entry.from, day - entry.from) else return false)
    }
    :clear(patch, day) => _ = @clear(patch, day)
    :cure(number, day) => {
      entry = @entry(number) else return false
      if entry.what is not :trouble(_) or day <= entry.from { return false }
      @set_end(number, day)
    }
    :strike(number) => {
      if @entry(number) is none { return false }
      for square in @diaries.keys() {
        @diaries.get_or_insert(square, []).retain(entry => entry.number != number)
      }
    }
  }

  not @is_crowded()
}

fn stay_of(garden: Garden, plant: Plant, from: Int, lasts: Ticks?) -> Stay {
  until = lasts.map(ticks => day_of(from + ticks))
  Stay(garden.crop(Name(plant.name)), day_of(from), until, day_of(today))
}

fn Ailment.trouble(self) -> Trouble {
  families: List<Name> = match self {
    :blight => [Name("nightshade")]
    :wilt => [Name("nightshade"), Name("rose")]
    :wet => []
  }

  Trouble { name: Name(@name), families }
}

fn apply(edit garden: Garden, step: Step) {
  match step {
    :plant(plant, patch, from, lasts) =>
      _ = garden.plant(stay_of(garden, plant, from, lasts), patch.rect())
    :plant_row(patch, from, replaces) =>
      _ = garden.plant(stay_of(garden, :strawberry, from, none), patch.rect(), none, replaces)
    :row_life(years) => garden.row_life = years
    :remove(number, day) => _ = garden.remove(number, day_of(day), day_of(today))
    :clear(patch, day) => _ = garden.clear(patch.rect(), day_of(day))
    :cure(number, day) => _ = garden.cure(number, day_of(day), day_of(today))
    :strike(number) => _ = garden.strike(number)
    :manure(patch, day) => _ = garden.spread_manure(patch.rect(), day_of(day))
    :trouble(ailment, patch, day) =>
      _ = garden.note_trouble(ailment.trouble(), patch.rect(), day_of(day), ailment.years)
    :rest(plant, years) => garden.set_rest(Name(plant.family), years, false)
    :draw(bed, patch) => garden.draw_bed(Name(bed.name), patch.rect())
    :rename(bed, to) => garden.rename_bed(Name(bed.name), Name(to.name))
    :erase(bed) => garden.erase_bed(Name(bed.name))
  }
}

// A planting that's asked about.
data Proposal { plant: Plant, from: Int, until: Int }

fn Model.keeps_out(self, entry: Entry, proposal: Proposal) -> Bool {
  Proposal { plant, from, until } = proposal
  is_relative = entry.what is :plant(other) and other.family == plant.family
  matters =
    entry.what is :plant(_) or (entry.what is :trouble(ailment) and ailment.harms(plant.family))
  gap = max(from - entry.until, entry.from - until)
  rest = @rests.get(plant.family) else panic("every family has a rest")
  matters and gap < if is_relative { year * rest } else { 0 }
}

// How good the ground is for the planting, where lower is better. It's none if any square is unfit.
fn Model.score(self, ground: [(Int, Int)], proposal: Proposal) -> (Int, Int)? {
  Proposal { plant, from, .. } = proposal
  var manured = 0, last_grown = -1
  for square in ground {
    diary = @diary(square)
    if diary.any(entry => entry.what is :manure and entry.from <= from < entry.until) {
      manured += 1
    }

    for entry in diary {
      if @keeps_out(entry, proposal) { return none }
      is_relative = entry.what is :plant(other) and other.family == plant.family
      if is_relative and entry.from < from { last_grown = max(last_grown, entry.until) }
    }
  }

  (-plant.manure * (100 * manured / ground.size), last_grown)
}

// Tries every position in the bed, both ways round.
fn Model.best_score(self, bed: Patch, size: (Reach, Reach)?, proposal: Proposal) -> (Int, Int)? {
  (one, other) = size else return @score(bed.squares(), proposal)
  var scores = List<(Int, Int)>()
  for (wide, long) in [(one, other), (other, one)] {
    for (x, y) in bed.squares() {
      ground = squares(x, y, wide, long)
      if ground.all(square => bed.squares().has(square))
          and @score(ground, proposal) is some(score) {
        scores.push(score)
      }
    }
  }

  scores.min()
}

// The beds that have a place for the planting, best first.
fn Model.ranking(self, size: (Reach, Reach)?, proposal: Proposal) -> List<((Int, Int), Text)> {
  @beds.filter_map((bed, patch) => (try @best_score(patch, size, proposal), "{bed.name}")).sorted()
}

fn squares_of(area: Rect) -> List<(Int, Int)> {
  squares(area.west, area.south, area.east - area.west, area.north - area.south)
}

// A place that the program chose, as it would stand in the model's ranking.
fn Model.judge(self, spot: Spot, proposal: Proposal) -> ((Int, Int), Text) {
  score = @score(squares_of(spot.area), proposal) else panic("unfit ground was recommended")
  (score, "{spot.bed}")
}

// Where the beds are first drawn.
const bed_one = Patch { x: 0, y: 0, wide: 3, long: 3 }
const bed_two = Patch { x: 2, y: 1, wide: 3, long: 3 }

// Takes the steps in a new garden and in the model, which have to refuse the same ones.
fn after_steps(steps: [Step]) -> (Garden, Model) {
  var garden = Garden(Shape { width: side, length: side }), model = Model {}
  first_beds: List<Step> = [:draw(:one, bed_one), :draw(:two, bed_two)]
  for step in first_beds + steps {
    var next = copy model, was_refused = false
    is_allowed = next.take_step(step)
    if is_allowed { model = next }
    apply(edit garden, step) catch _ { was_refused = true }
    expect was_refused == not is_allowed
  }

  (garden, model)
}

fn expect_same_diaries(garden: Garden, model: Model) {
  for (x, y) in squares(0, 0, side, side) {
    records = garden.history(Rect { west: x, south: y, east: x + 1, north: y + 1 })
    entries = model.diary((x, y)).sorted_by(entry => entry.from)
    expect records.map(record => record.number) == entries.map(entry => entry.number)
    for at, entry in entries {
      until: Date? = if entry.until == for_ever { none } else { day_of(entry.until) }
      expect records[at].span == Span { from: day_of(entry.from), until }
    }
  }
}

test "the garden agrees with a diary of every square" (
  steps: List<Step>,
  size: (Reach, Reach),
  from: Tick,
  lasts: Ticks,
) {
  (garden, model) = after_steps(steps)
  expect_same_diaries(garden, model)
  for _, bed in model.beds {
    numbers =
      Set.of(bed.squares().flat_map(square => model.diary(square)).map(entry => entry.number))
    expect garden.history(bed.rect()).map(record => record.number).sorted()
      == numbers.keys().sorted()
  }

  lengths: List<Ticks?> = [none, lasts]
  sizes: List<(Reach, Reach)?> = [none, size]
  for plant in Plant.all {
    for length in lengths {
      proposal = Proposal { plant, from, until: plant.end(from, length) else continue }
      stay = stay_of(garden, plant, from, length)
      for wanted in sizes {
        shape = wanted.map(((wide, long)) => Shape { width: wide, length: long })
        expect ranking.rank(garden, stay, shape).map(spot => model.judge(spot, proposal))
          == model.ranking(wanted, proposal)
      }
    }
  }
}

// A step seldom clears just where and when a crop stands, so this tries every day.
fn expect_same_clearing(steps: [Step], place: Patch) {
  (garden, model) = after_steps(steps)
  for day in 0..=69 {
    var cleared = copy garden, expected = copy model
    expect cleared.clear(place.rect(), day_of(day)).map(record => record.number)
      == expected.clear(place, day)
    expect cleared.standing(place.rect(), day_of(day)).map(record => record.number)
      == expected.growing(place.squares(), day)
    expect_same_diaries(cleared, expected)
  }
}

test "clearing harvests and leaves what the diaries say" (steps: List<Step>, patch: Patch) {
  expect_same_clearing(steps, each(patch, bed_one))
}

test "clearing agrees with the diaries for each plant, in whatever month it went in" {
  expect_same_clearing([:plant(each(Plant.all), bed_one, each(0..year), none)], bed_one)
}

// The plantings from that day on which another entry keeps out, and didn't in the earlier model.
fn Model.spoiled_since(self, earlier: Model, now: Int) -> List<Int> {
  var numbers = Set<Int>()
  for square, diary in @diaries {
    for sown in diary.filter(entry => entry.from >= now) {
      :plant(plant) = sown.what else continue
      proposal = Proposal { plant, from: sown.from, until: sown.until }
      known = earlier.diary(square).filter(entry => @keeps_out(entry, proposal))
      for entry in diary.filter(
        other => other.number != sown.number and @keeps_out(other, proposal)
      ) {
        if not known.any(other => other.number == entry.number) { numbers.add(sown.number) }
      }
    }
  }

  numbers.keys().sorted()
}

// Each kind of news about that day, as a step and as a command. #1 is a planting and #2 a trouble.
fn news(ailment: Ailment, patch: Patch, day: Tick) -> List<(Step, Command)> {
  when = When { on: day_of(day) }
  harms = ailment.trouble().families
  options = TroubleOptions { on: when.on, harms, years: ailment.years, note: none }
  [
    (:trouble(ailment, patch, day), :trouble(Name(ailment.name), :area(patch.rect()), options)),
    (:remove(1, day), :remove(1, when)),
    (:cure(2, day), :cure(2, when)),
    (:clear(patch, day), :clear(:area(patch.rect()), when)),
  ]
}

fn warned_numbers(reply: Str) -> List<Int> {
  reply.lines().filter_map(line => (try line.strip_prefix("Warning: #")).cut(' ').0.to_int())
}

data Sowing { plant: Plant, patch: Patch, from: Tick }
type Sowings = List<Sowing> where it.size <= 4
type Steps = List<Step> where it.size <= 6

test "news warns of just the plantings to come that it turns against the advice" (
  plant: Plant,
  sowings: Sowings,
  steps: Steps,
  ailment: Ailment,
  patch: Patch,
  day: Tick,
  now: Ticks,
) with Fs, Disk, FileInfo, FileControl = FakeDisk.new() {
  // The first two records end at once, so that moving their ends often spoils something.
  first: List<Step> = [:plant(plant, bed_one, 0, 1), :trouble(ailment, bed_one, 0), :cure(2, 1)]
  planned = sowings.map(sowing => Step.plant(sowing.plant, sowing.patch, sowing.from, none))

  // The day's harvest leaves this relative its whole rest, or just too little of it.
  relative = Step.plant(plant, patch, min(day + 3 * year - each(0, 1), 69), none)
  (garden, model) = after_steps(first + [relative] + planned + steps)
  for (step, command) in news(ailment, patch, day) {
    var expected = copy model
    is_early = step is :remove(_, _) and plant.kind is :bush and day > now
    if is_early or not expected.take_step(step) { continue }
    io.save("garden.json", json.encode(garden))
    reply = commands.run(command, "garden.json", day_of(now))
    expect warned_numbers(reply) == expected.spoiled_since(model, now)
  }
}

// The first August day with room for a row, from the year that starts at `due`. Everything that
// ends has ended and rested within twenty years.
fn Model.first_august(self, size: (Reach, Reach), due: Int, now: Int) -> Proposal? {
  first = max(due, now)
  for from in first..first + 20 * year {
    proposal = Proposal { plant: :strawberry, from, until: for_ever }
    if august <= from % year < september and not @ranking(size, proposal).is_empty() {
      return proposal
    }
  }

  none
}

// Equally good patches can tie, so the model checks the program's choice and then plants it.
fn Model.accept(edit self, new: NewRow, size: (Reach, Reach), proposal: Proposal) {
  area = new.spot.area
  wide = Reach.of(area.east - area.west) else panic("a new row is too wide")
  long = Reach.of(area.north - area.south) else panic("a new row is too long")
  bed = @beds.get(Bed.from_name("{new.spot.bed}") else panic("no such bed"))
    else panic("an erased bed")
  expect size == (wide, long) or size == (long, wide)
  expect squares_of(area).all(square => bed.squares().has(square))
  expect new.stay.span == Span { from: day_of(proposal.from), until: none }
  expect @judge(new.spot, proposal) == @ranking(size, proposal)[0]

  for square in squares_of(area) {
    entry = Entry { number: 0, what: :plant(:strawberry), from: proposal.from, until: for_ever }
    @diaries.get_or_insert(square, []).push(entry)
  }
}

// Rows are narrow, so that there's often room for new ones, and they compete for it.
data Row { x: Corner, y: Corner, is_long: Bool, from: Tick, replaces: Few? }
type Rows = List<Row> where it.size <= 5

test "the schedule agrees with trying every square in every August" (
  rows: Rows,
  steps: List<Step>,
  now: Tick,
  wilts: (Tick?, Tick?),
) {
  first_rows: List<Step> = rows.map(row => {
    patch = Patch { x: row.x, y: row.y, wide: 1, long: if row.is_long { 3 } else { 2 } }
    Step.plant_row(patch, row.from, row.replaces)
  })

  // Wilt over a whole bed often makes a row wait for the middle of an August.
  var last_steps = List<Step>()
  if wilts.0 is some(seen) { last_steps.push(:trouble(:wilt, bed_one, seen)) }
  if wilts.1 is some(seen) { last_steps.push(:trouble(:wilt, bed_two, seen)) }

  (garden, model) = after_steps(first_rows + steps + last_steps)
  standing = model.standing_rows().sorted_by(row => row.from)
  renewals = strawberries.schedule(garden, day_of(now))
  expect renewals.map(renewal => renewal.row.number) == standing.map(row => row.number)

  var supposed = copy model
  for at, row in standing {
    replacement = renewals[at].replacement
    due = (row.from / year + model.row_life) * year
    size = (model.patches[row.number].wide, model.patches[row.number].long)
    expect renewals[at].due_year == day_of(due).year
    if model.replacement(row.number) is some(number) {
      expect replacement is :recorded(record) and record.number == number
    } else if supposed.first_august(size, due, now) is some(proposal) {
      :advised(new) = replacement else panic("a row that has room was given none")
      supposed.accept(new, size, proposal)
    } else if model.first_august(size, due, now) is not none {
      expect replacement is :crowded_out
    } else {
      expect replacement is :nowhere
    }
  }
}

type Fate = stands | removed | struck

data Heir { parent: Few, fate: Fate }
type Heirs = List<Heir> where it.size <= 4

// Steps seldom build a line of rows, so here each row replaces one of the few before it.
test "rows count as replaced just as their family tree says" (heirs: Heirs) {
  var plantings: List<Step> = [:plant_row(Patch { x: 2, y: 2, wide: 1, long: 1 }, 0, none)]
  var ends = List<Step>()
  for at, heir in heirs {
    patch = Patch { x: at % 3, y: at / 3, wide: 1, long: 1 }
    plantings.push(:plant_row(patch, at + 1, max(at + 1 - heir.parent, 1)))
    if heir.fate is :removed { ends.push(:remove(at + 2, today)) }
    if heir.fate is :struck { ends.push(:strike(at + 2)) }
  }

  (garden, model) = after_steps(plantings + ends)
  for renewal in strawberries.schedule(garden, day_of(today)) {
    named: Int? = if renewal.replacement is :recorded(new) { new.number } else { none }
    expect named == model.replacement(renewal.row.number)
  }
}
