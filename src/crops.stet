// What the program knows about plants. A new garden starts with these crops and rest periods, and
// keeps its own copy for the gardener to change.
import ./calendar { Years }
import ./name { Name }

// How long a crop stays. A winter crop is an annual that may be planted in late summer for the next
// year. Berry bushes are perennials. So are strawberries, whose rows also grow old.
pub type Habit = annual | winter | perennial | strawberry

// Whether it stays until someone removes it.
pub table Habit.is_lasting(self) -> Bool {
  :annual or :winter        => false
  :perennial or :strawberry => true
}

// What a crop makes of fresh manure.
pub type Appetite = likes | ignores | dislikes

pub data Crop { name: Name, family: Name, habit: Habit, manure: Appetite }

// These two decide where a crop may go. Its taste for manure only puts the places in order.
pub fn Crop.has_same_family_and_habit(self, other: Crop) -> Bool {
  @family == other.family and @habit == other.habit
}

table Family | rest: Years {
  aster      | 2
  beet       | 3
  brassica   | 4
  carrot     | 3
  cucurbit   | 3
  currant    | 4
  grass      | 1
  legume     | 3
  nightshade | 3
  onion      | 3
  rose       | 4
}

table CommonCrop | family: Family | habit: Habit = :annual | manure: Appetite = :ignores {
  lettuce        | :aster
  sunflower      | :aster
  beet           | :beet          | _                      | :dislikes
  spinach        | :beet
  cabbage        | :brassica      | _                      | :likes
  mustard        | :brassica
  radish         | :brassica      | _                      | :dislikes
  turnip         | :brassica      | _                      | :dislikes
  carrot         | :carrot        | _                      | :dislikes
  dill           | :carrot
  parsley        | :carrot        | _                      | :dislikes
  cucumber       | :cucurbit      | _                      | :likes
  pumpkin        | :cucurbit      | _                      | :likes
  zucchini       | :cucurbit      | _                      | :likes
  currant        | :currant       | :perennial             | :likes
  gooseberry     | :currant       | :perennial             | :likes
  corn           | :grass         | _                      | :likes
  rye            | :grass         | :winter
  bean           | :legume        | _                      | :dislikes
  pea            | :legume        | _                      | :dislikes
  eggplant       | :nightshade
  pepper         | :nightshade
  potato         | :nightshade    | _                      | :likes
  tomato         | :nightshade
  garlic         | :onion         | :winter                | :dislikes
  onion          | :onion         | _                      | :dislikes
  apple          | :rose          | :perennial
  raspberry      | :rose          | :perennial             | :likes
  strawberry     | :rose          | :strawberry
}

pub fn usual_rests() -> Map<Name, Years> {
  Map.of(Family.all, family => (Name(family.name), family.rest))
}

pub fn common_crops() -> List<Crop> {
  CommonCrop.all.map(crop => Crop {
    name: Name(crop.name),
    family: Name(crop.family.name),
    habit: crop.habit,
    manure: crop.manure,
  })
}
