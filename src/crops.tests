// What a new garden knows, written out a second time and sorted another way, so that a slip in one
// cell of the tables shows. Every piece of advice depends on them.

fn crops_where(is_wanted: fn(Crop) -> Bool) -> Text {
  common_crops().filter(is_wanted).map(crop => "{crop.name}").sorted().join(" ")
}

fn members(family: Str) -> Text { crops_where(crop => crop.family == Name(family)) }

test members {
  "aster"      => "lettuce sunflower"
  "beet"       => "beet spinach"
  "brassica"   => "cabbage mustard radish turnip"
  "carrot"     => "carrot dill parsley"
  "cucurbit"   => "cucumber pumpkin zucchini"
  "currant"    => "currant gooseberry"
  "grass"      => "corn rye"
  "legume"     => "bean pea"
  "nightshade" => "eggplant pepper potato tomato"
  "onion"      => "garlic onion"
  "rose"       => "apple raspberry strawberry"
}

fn families_resting(years: Int) -> Text {
  usual_rests()
    .filter_map((family, rest) => if rest == years { "{family}" } else { none })
    .sorted()
    .join(" ")
}

test families_resting {
  1 => "grass"
  2 => "aster"
  3 => "beet carrot cucurbit legume nightshade onion"
  4 => "brassica currant rose"
}

test "the lists above leave out no crop and no family" {
  expect common_crops().size == 29
  expect usual_rests().size == 11
}

test "bushes and trees stay until they're removed, and winter crops until the next year" {
  expect crops_where(crop => crop.habit is :perennial) == "apple currant gooseberry raspberry"
  expect crops_where(crop => crop.habit is :strawberry) == "strawberry"
  expect crops_where(crop => crop.habit is :winter) == "garlic rye"
}

test "heavy feeders like fresh manure, and roots, bulbs and legumes dislike it" {
  expect crops_where(crop => crop.manure is :likes)
    == "cabbage corn cucumber currant gooseberry potato pumpkin raspberry zucchini"
  expect crops_where(crop => crop.manure is :dislikes)
    == "bean beet carrot garlic onion parsley pea radish turnip"
}
