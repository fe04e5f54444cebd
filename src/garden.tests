import ./samples { empty_garden, grow, rect }

test "plantings may touch in space or in time, but not overlap" {
  var garden = empty_garden()
  grow(edit garden, "radish", "0,0,2x2", "2026-04-20", "2026-06-01")
  grow(edit garden, "carrot", "2,0,2x2", "2026-04-20")
  grow(edit garden, "cucumber", "0,0,2x2", "2026-06-01")
  expect grow(edit garden, "dill", "1.99,1.99,0.01x1", "2026-05-31") fails :occupied(_)
  expect grow(edit garden, "currant", "3,1,1x1", "2001-05-01") fails :occupied(_)
  expect garden.records.size == 3
}

test "a bush keeps its ground for any number of years" {
  var garden = empty_garden()
  grow(edit garden, "gooseberry", "0,0,1x1", "1985-09-20")
  expect grow(edit garden, "potato", "0,0,2x2", each("2027-05-01", "9999-05-01")) fails :occupied(_)
}

test "the plot holds every planting" {
  var garden = empty_garden()
  expect grow(edit garden, "pea", "0,29,1x2", "2026-05-01") fails :off_plot(_, _)
  grow(edit garden, "pea", "0,29,1x1", "2026-05-01")
  expect garden.resize(Shape { width: 2000, length: 2999 }) fails :record_left_outside(_)
}

test "a crop on record keeps its family and habit" {
  var garden = empty_garden()
  grow(edit garden, "pea", "0,0,1x1", "2026-05-01")
  pea = garden.crop(Name("pea"))
  expect garden.define_crop(Crop { ..pea, family: Name("grass") }) fails :crop_on_record(_)
  expect garden.define_crop(Crop { ..pea, habit: :perennial }) fails :crop_on_record(_)
  expect garden.define_crop(Crop { ..pea, manure: :likes }) succeeds
}

test "a record that's struck out no longer holds the plot or its crop as they are" {
  var garden = empty_garden()
  grow(edit garden, "pea", "0,29,1x1", "2026-05-01")
  _ = garden.strike(1)
  expect garden.resize(Shape { width: 2000, length: 2900 }) succeeds
  expect garden.define_crop(Crop { ..garden.crop(Name("pea")), family: Name("grass") }) succeeds
}

test "a file that was edited to hold overlapping plantings is refused" {
  var garden = empty_garden()
  grow(edit garden, "pea", "0,0,1x1", "2026-05-01")
  grow(edit garden, "bean", "1,0,1x1", "2026-05-01")
  saved = json.encode(garden)
  expect json.decode_saved<Garden>(saved).records == garden.records
  expect json.decode_saved<Garden>(saved.replace("1,0,1x1", "0.5,0,1x1")) fails json.Error { .. }
}
