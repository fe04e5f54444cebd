// Compares the program with a slow model that keeps a diary for every square of a tiny plot, and
// counts time in half years. The model shares no geometry, dates or rules with the program.
import time { Date }
import ./garden { Garden }
import ./ground { Rect, Shape }
import ./name { Name }
import ./ranking
import ./samples { today }
import ./stay { Stay }
import ./troubles { Trouble }

const side = 5
const for_ever = 1000

type Corner = Int where 0 <= it <= 2
type Reach = Int where 1 <= it <= 3
type Tick = Int where 0 <= it <= 12
type Few = Int where 0 <= it <= 3
type Bed = one | two

data Patch { x: Corner, y: Corner, wide: Reach, long: Reach }

// `manure` is 1 for a crop that likes it, and -1 for one that doesn't.
table Plant | family: Str  | manure: Int | is_bush: Bool {
  potato    | "nightshade" | 1           | false
  tomato    | "nightshade" | 0           | false
  pea       | "legume"     | -1          | false
  currant   | "currant"    | 1           | true
}

type Step =
  | plant(Plant, Patch, from: Tick, lasts: Reach)
  | remove(number: Few, day: Tick)
  | strike(number: Few)
  | manure(Patch, day: Tick)
  | blight(Patch, day: Tick)
  | rest(Plant, years: Few)
  | draw(Bed, Patch)
  | rename(Bed, to: Bed)
  | erase(Bed)

type What = plant(Plant) | manure | blight

data Entry { number: Int, what: What, from: Int, until: Int }

type Model {
  diaries: Map<(Int, Int), List<Entry>> = Map(),
  beds: Map<Bed, Patch> = Map(),
  rests: Map<Text, Int> = Map.of_pairs([("nightshade", 3), ("legume", 3), ("currant", 4)]),
  count: Int = 0,
}

fn squares(x: Int, y: Int, wide: Int, long: Int) -> List<(Int, Int)> {
  var found = List<(Int, Int)>()
  for across in x..x + wide {
    for up in y..y + long { found.push((across, up)) }
  }

  found
}

fn Patch.squares(self) -> List<(Int, Int)> { squares(@x, @y, @wide, @long) }

fn Patch.rect(self) -> Rect {
  Rect { west: @x, south: @y, east: @x + @wide, north: @y + @long }
}

fn day_of(tick: Int) -> Date {
  Date.of(2010 + tick / 2, 3 + tick % 2 * 6, 15) else panic("a tick is within the calendar")
}

fn Model.diary(self, square: (Int, Int)) -> List<Entry> { @diaries.get(square) else [] }

fn Model.add(edit self, what: What, patch: Patch, from: Int, until: Int) {
  @count += 1
  for square in patch.squares() {
    @diaries.get_or_insert(square, []).push(Entry { number: @count, what, from, until })
  }
}

fn Model.is_crowded(self) -> Bool {
  for _, diary in @diaries {
    for tick in 0..20 {
      if diary.count(entry => entry.what is :plant(_) and entry.from <= tick < entry.until) > 1 {
        return true
      }
    }
  }

  false
}

// Returns false if the step has to be refused.
fn Model.take_step(edit self, step: Step) -> Bool {
  var is_possible = false
  match step {
    :plant(plant, patch, from, lasts) =>
      @add(:plant(plant), patch, from, if plant.is_bush { for_ever } else { from + lasts })
    :manure(patch, day) => @add(:manure, patch, day, day + 2)
    :blight(patch, day) => @add(:blight, patch, day, day + 2)
    :rest(plant, years) => @rests[plant.family] = years
    :draw(bed, patch) => @beds[bed] = patch
    :erase(bed) => return @beds.swap_remove(bed) is not none
    :rename(bed, to) => {
      if @beds.has(to) { return false }
      patch = @beds.swap_remove(bed) else return false
      @beds[to] = patch
    }
    :remove(number, day) => for square in squares(0, 0, side, side) {
      for edit entry in @diaries.get_or_insert(square, []) {
        if entry.number == number and entry.what is :plant(_) and entry.from < day {
          entry.until = day
          is_possible = true
        }
      }
    }
    :strike(number) => for square in squares(0, 0, side, side) {
      if @diary(square).any(entry => entry.number == number) { is_possible = true }
      @diaries.get_or_insert(square, []).retain(entry => entry.number != number)
    }
  }

  (is_possible or step is not :remove(_, _) | :strike(_)) and not @is_crowded()
}

fn stay_of(garden: Garden, plant: Plant, from: Int, lasts: Int) -> Stay {
  until: Date? = if plant.is_bush { none } else { day_of(from + lasts) }
  Stay(garden.crop(Name(plant.name)), day_of(from), until, today())
}

fn apply(edit garden: Garden, step: Step) {
  match step {
    :plant(plant, patch, from, lasts) =>
      _ = garden.plant(stay_of(garden, plant, from, lasts), patch.rect())
    :remove(number, day) => _ = garden.remove(number, day_of(day), today())
    :strike(number) => _ = garden.strike(number)
    :manure(patch, day) => _ = garden.spread_manure(patch.rect(), day_of(day))
    :blight(patch, day) => {
      blight = Trouble { name: Name("blight"), families: [Name("nightshade")] }
      _ = garden.note_trouble(blight, patch.rect(), day_of(day), 1)
    }
    :rest(plant, years) => garden.set_rest(Name(plant.family), years, false)
    :draw(bed, patch) => garden.draw_bed(Name(bed.name), patch.rect())
    :rename(bed, to) => garden.rename_bed(Name(bed.name), Name(to.name))
    :erase(bed) => garden.erase_bed(Name(bed.name))
  }
}

// How good the ground is for half a year of the plant, where lower is better. It's none if any
// square is unfit.
fn Model.score(self, ground: [(Int, Int)], plant: Plant, from: Int) -> (Int, Int)? {
  until = if plant.is_bush { for_ever } else { from + 1 }
  var manured = 0, last_grown = -1
  for square in ground {
    diary = @diary(square)
    if diary.any(entry => entry.what is :manure and entry.from <= from < entry.until) {
      manured += 1
    }

    for entry in diary {
      is_relative = entry.what is :plant(other) and other.family == plant.family
      matters = entry.what is :plant(_) or (entry.what is :blight and plant.family == "nightshade")
      gap = max(from - entry.until, entry.from - until)
      rest = @rests.get(plant.family) else panic("every family has a rest")
      if matters and gap < if is_relative { 2 * rest } else { 0 } { return none }
      if is_relative and entry.from < from { last_grown = max(last_grown, entry.until) }
    }
  }

  (-plant.manure * (100 * manured / ground.size), last_grown)
}

// Tries every position in the bed, both ways round.
fn Model.best_score(
  self,
  bed: Patch,
  size: (Reach, Reach)?,
  plant: Plant,
  from: Int,
) -> (Int, Int)? {
  (one, other) = size else return @score(bed.squares(), plant, from)
  var scores = List<(Int, Int)>()
  for (wide, long) in [(one, other), (other, one)] {
    for (x, y) in bed.squares() {
      ground = squares(x, y, wide, long)
      if ground.all(square => bed.squares().has(square))
          and @score(ground, plant, from) is some(score) {
        scores.push(score)
      }
    }
  }

  scores.min()
}

fn expect_same_ranking(
  garden: Garden,
  model: Model,
  size: (Reach, Reach)?,
  plant: Plant,
  from: Int,
) {
  expected = model.beds
    .filter_map((bed, patch) => (try model.best_score(patch, size, plant, from), "{bed.name}"))
    .sorted()
  shape = size.map(((width, length)) => Shape { width, length })
  ranked = ranking.rank(garden, stay_of(garden, plant, from, 1), shape).map(spot => {
    area = spot.area
    ground = squares(area.west, area.south, area.east - area.west, area.north - area.south)
    (model.score(ground, plant, from) else panic("unfit ground was recommended"), "{spot.bed}")
  })

  expect ranked == expected
}

test "the garden agrees with a diary of every square" (
  steps: List<Step>,
  size: (Reach, Reach),
  from: Tick,
) {
  var garden = Garden(Shape { width: side, length: side }), model = Model {}
  first_beds: List<Step> = [
    :draw(:one, Patch { x: 0, y: 0, wide: 3, long: 3 }),
    :draw(:two, Patch { x: 2, y: 1, wide: 3, long: 3 }),
  ]

  for step in first_beds + steps {
    var next = copy model, was_refused = false
    is_allowed = next.take_step(step)
    if is_allowed { model = next }
    apply(edit garden, step) catch _ { was_refused = true }
    expect was_refused == not is_allowed
  }

  for _, bed in model.beds {
    numbers =
      Set.of(bed.squares().flat_map(square => model.diary(square)).map(entry => entry.number))
    expect garden.history(bed.rect()).map(record => record.number).sorted()
      == numbers.keys().sorted()
  }

  for plant in Plant.all {
    expect_same_ranking(garden, model, none, plant, from)
    expect_same_ranking(garden, model, size, plant, from)
  }
}
