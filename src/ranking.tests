import ./samples { date, empty_garden, grow, rect, stay_of }

fn garden_with_beds() -> Garden {
  var garden = empty_garden()
  for at, name in ["d", "c", "b", "a"] { garden.draw_bed(Name(name), rect("{at * 2},0,2x4")) }
  garden
}

fn order(garden: Garden, crop: Str) -> Text {
  rank(garden, stay_of(garden, crop, "2027-05-10")).map(spot => "{spot.bed}").join(" ")
}

test "the longest rest comes first, and a tie goes by name" {
  var garden = garden_with_beds()
  expect order(garden, "tomato") == "a b c d"
  grow(edit garden, "potato", "6,0,2x4", "1960-05-10")
  expect order(garden, "tomato") == "b c d a"

  // A bed has rested only as long as its least rested corner.
  grow(edit garden, "potato", "4,0,2x4", "1950-05-10")
  grow(edit garden, "pepper", "4,0,0.1x0.1", "2020-05-10")
  grow(edit garden, "potato", "2,0,1x1", "2025-05-10")
  expect order(garden, "tomato") == "d a b"
  expect order(garden, "pea") == "a b c d"
}

test "fresh manure draws some crops and repels others" {
  var garden = garden_with_beds()
  _ = garden.spread_manure(rect("1,0,3x4"), date("2026-10-01"))
  _ = garden.spread_manure(rect("4,0,2x4"), date("2026-05-10"))  // a year old
  _ = garden.spread_manure(rect("6,0,2x4"), date("2027-05-11"))  // not spread yet
  expect order(garden, "cabbage") == "c d a b"
  expect order(garden, "carrot") == "a b d c"
  expect order(garden, "dill") == "a b c d"
}

test "manure never makes up for a rest that's too short" {
  var garden = garden_with_beds()
  grow(edit garden, "cabbage", "2,0,2x4", "2024-05-10")
  _ = garden.spread_manure(rect("2,0,2x4"), date("2026-10-01"))
  expect order(garden, "cabbage") == "a b d"
}

fn patches(garden: Garden, crop: Str, shape: Str) -> Text {
  rank(garden, stay_of(garden, crop, "2027-05-10"), Shape.read(shape))
    .map(spot => "{spot.area}")
    .join(" ")
}

test "a patch fits between what's in the way, turned if it has to be" {
  var garden = empty_garden()
  garden.draw_bed(Name("field"), rect("0,0,4x3"))
  grow(edit garden, "potato", "0,0,4x1.2", "2026-05-10")
  grow(edit garden, "currant", "0,2.2,4x0.8", "2015-05-10")
  expect patches(garden, "tomato", "1x3") == "0,1.2,3x1"
  expect patches(garden, "tomato", "1.01x3") == ""
  expect patches(garden, "pea", "5x1") == ""
}

test "a patch follows the manure and the longest rest" {
  var garden = empty_garden()
  garden.draw_bed(Name("field"), rect("0,0,4x3"))
  _ = garden.spread_manure(rect("1.5,1,1x1"), date("2026-10-01"))
  grow(edit garden, "potato", "0,0,2.7x3", "2020-05-10")
  expect patches(garden, "potato", "1x1") == "1.5,1,1x1"
  expect patches(garden, "tomato", "1x1") == "2.7,0,1x1"
}
