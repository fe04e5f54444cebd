import ./samples { empty_garden, stay_of }

fn usual_span(crop: Str, from: Str) -> Text { "{stay_of(empty_garden(), crop, from).span}" }

test usual_span {
  "potato", "2026-05-10"     => "2026-05-10 to 2027-01-01"
  "carrot", "2026-09-30"     => "2026-09-30 to 2027-01-01"
  "carrot", "2026-10-01"     => "2026-10-01 to 2028-01-01"
  "garlic", "2026-07-31"     => "2026-07-31 to 2027-01-01"
  "garlic", "2026-08-01"     => "2026-08-01 to 2028-01-01"
  "currant", "2026-05-10"    => "from 2026-05-10"
  "strawberry", "2026-05-10" => "from 2026-05-10"
  "potato", "9999-05-10"     => "from 9999-05-10"
}

test "a stay ends after it starts, and only an annual's end can be planned" {
  garden = empty_garden()
  expect stay_of(garden, "pea", "2026-05-10", "2026-05-10") fails :ends_too_soon(_)
  expect stay_of(garden, "pea", "2027-05-10", "2027-07-10") succeeds
  expect stay_of(garden, "currant", "2020-05-10", "2027-03-01") succeeds
  expect stay_of(garden, "currant", "2020-05-10", "2027-03-02") fails :removal_in_future(_)
}
