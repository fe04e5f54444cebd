import ./samples { date, empty_garden, grow, rect, stay_of }
import ./soil { Relative }

fn garden_with_beds() -> Garden {
  var garden = empty_garden()
  for at, name in ["d", "c", "b", "a"] { garden.draw_bed(Name(name), rect("{at * 2},0,2x4")) }
  garden
}

fn order(garden: Garden, crop: Str) -> Text {
  rank(garden, stay_of(garden, crop, "2027-05-10")).map(spot => "{spot.bed}").join(" ")
}

test "the longest rest comes first, and a tie goes by name" {
  var garden = garden_with_beds()
  expect order(garden, "tomato") == "a b c d"
  grow(edit garden, "potato", "6,0,2x4", "1960-05-10")
  expect order(garden, "tomato") == "b c d a"

  // A bed has rested only as long as its least rested corner.
  grow(edit garden, "potato", "4,0,2x4", "1950-05-10")
  grow(edit garden, "pepper", "4,0,0.1x0.1", "2020-05-10")
  grow(edit garden, "potato", "2,0,1x1", "2025-05-10")
  expect order(garden, "tomato") == "d a b"
  expect order(garden, "pea") == "a b c d"
}

test "fresh manure draws some crops and repels others" {
  var garden = garden_with_beds()
  _ = garden.spread_manure(rect("1,0,3x4"), date("2026-10-01"))
  _ = garden.spread_manure(rect("4,0,2x4"), date("2026-05-10"))  // a year old
  _ = garden.spread_manure(rect("6,0,2x4"), date("2027-05-11"))  // not spread yet
  expect order(garden, "cabbage") == "c d a b"
  expect order(garden, "carrot") == "a b d c"
  expect order(garden, "dill") == "a b c d"
}

test "manure never makes up for a rest that's too short" {
  var garden = garden_with_beds()
  grow(edit garden, "cabbage", "2,0,2x4", "2024-05-10")
  _ = garden.spread_manure(rect("2,0,2x4"), date("2026-10-01"))
  expect order(garden, "cabbage") == "a b d"
}

fn patches(garden: Garden, crop: Str, shape: Str) -> Text {
  rank(garden, stay_of(garden, crop, "2027-05-10"), Shape.read(shape))
    .map(spot => "{spot.area}")
    .join(" ")
}

test "a patch fits between what's in the way, turned if it has to be" {
  var garden = empty_garden()
  garden.draw_bed(Name("field"), rect("0,0,4x3"))
  grow(edit garden, "potato", "0,0,4x1.2", "2026-05-10")
  grow(edit garden, "currant", "0,2.2,4x0.8", "2015-05-10")
  expect patches(garden, "tomato", "1x3") == "0,1.2,3x1"
  expect patches(garden, "tomato", "1.01x3") == ""
  expect patches(garden, "pea", "5x1") == ""
}

test "a patch follows the manure and the longest rest" {
  var garden = empty_garden()
  garden.draw_bed(Name("field"), rect("0,0,4x3"))
  _ = garden.spread_manure(rect("1.5,1,1x1"), date("2026-10-01"))
  grow(edit garden, "potato", "0,0,2.7x3", "2020-05-10")
  expect patches(garden, "potato", "1x1") == "1.5,1,1x1"
  expect patches(garden, "tomato", "1x1") == "2.7,0,1x1"
}

// The model's beds are three squares across, so nearly every patch there touches the bed's edge.
// This one has room for a patch to be hemmed in on every side.
const field = Rect { west: 1, south: 2, east: 10, north: 9 }

type Offset = Int where 0 <= it <= 9
type Side = Int where 1 <= it <= 4
type Mark = blocked | manured | grown_long_ago | grown_lately

data Marked { mark: Mark, x: Offset, y: Offset, width: Side, length: Side }

fn Marked.has(self, x: Int, y: Int) -> Bool { @x <= x < @x + @width and @y <= y < @y + @length }

fn soil_of(marks: [Marked]) -> Soil {
  var soil = Soil { blocked: [], manured: [], relatives: [] }
  for marked in marks {
    area = Rect {
      west: marked.x,
      south: marked.y,
      east: marked.x + marked.width,
      north: marked.y + marked.length,
    }

    match marked.mark {
      :blocked => soil.blocked.push(area)
      :manured => soil.manured.push(area)
      :grown_long_ago => soil.relatives.push(Relative { area, cleared: date("1990-09-01") })
      :grown_lately => soil.relatives.push(Relative { area, cleared: date("2020-09-01") })
    }
  }

  soil
}

// Lower is better, and it's none if any square is blocked.
fn score_by_squares(marks: [Marked], patch: Rect, appetite: Appetite) -> (Int, Int)? {
  var squares = 0, manured = 0, recency = 0
  for x in patch.west..patch.east {
    for y in patch.south..patch.north {
      here = marks.filter(marked => marked.has(x, y)).map(marked => marked.mark)
      if here.has(:blocked) { return none }
      squares += 1
      if here.has(:manured) { manured += 1 }
      if here.has(:grown_long_ago) { recency = max(recency, 1) }
      if here.has(:grown_lately) { recency = 2 }
    }
  }

  weight = match appetite {
    :likes => -1
    :ignores => 0
    :dislikes => 1
  }

  (weight * (100 * manured / squares), recency)
}

test "no position in a wide bed beats the best patch" (
  marks: List<Marked>,
  width: Side,
  length: Side,
  appetite: Appetite,
) {
  var scores = List<(Int, Int)>()
  for (wide, long) in [(width, length), (length, width)] {
    for west in field.west..=field.east - wide {
      for south in field.south..=field.north - long {
        patch = Rect { west, south, east: west + wide, north: south + long }
        if score_by_squares(marks, patch, appetite) is some(score) { scores.push(score) }
      }
    }
  }

  best = best_patch(soil_of(marks), Name("field"), field, Shape { width, length }, appetite)
  if best is some(spot) {
    expect score_by_squares(marks, spot.area, appetite) is some(score) and scores.min() == score
  } else {
    expect scores.is_empty()
  }
}
