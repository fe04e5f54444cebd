import ./name { Name }
import ./samples { date, empty_garden, grow, rect, stay_of, today }
import ./troubles { Trouble }

fn reasons(garden: Garden, crop: Str, area: Str, from: Str, until: Str? = none) -> List<Reason> {
  obstacles(garden, stay_of(garden, crop, from, until), rect(area)).map(obstacle => obstacle.reason)
}

test "ground rests from a whole family, to the day" {
  var garden = empty_garden()
  grow(edit garden, "potato", "0,0,2x2", "2024-05-10", "2024-09-10")
  expect reasons(garden, "tomato", "0,0,2x2", "2027-09-09") == [:resting(date("2027-09-10"))]
  expect reasons(garden, "tomato", "0,0,2x2", "2027-09-10") == []
  expect reasons(garden, "garlic", "0,0,2x2", "2024-09-10") == []
}

test "one square centimetre that hasn't rested rules a place out" {
  var garden = empty_garden()
  grow(edit garden, "potato", "0,0,2x2", "2025-05-10")
  expect reasons(garden, "potato", "1.99,1.99,5x5", "2027-05-10") == [:resting(date("2029-01-01"))]
  expect reasons(garden, "potato", "2,1.99,5x5", "2027-05-10") == []
}

test "the gardener's rest period applies to what was recorded before it was set" {
  var garden = empty_garden()
  grow(edit garden, "potato", "0,0,2x2", "2022-05-10")
  expect reasons(garden, "potato", "0,0,2x2", "2027-05-10") == []
  garden.set_rest(Name("nightshade"), 5, false)
  expect reasons(garden, "potato", "0,0,2x2", "2027-05-10") == [:resting(date("2028-01-01"))]
  garden.set_rest(Name("nightshade"), 9999, false)
  expect reasons(garden, "potato", "0,0,2x2", "9999-12-31") == [:resting(none)]
  garden.set_rest(Name("nightshade"), 0, false)
  expect reasons(garden, "potato", "0,0,2x2", "2023-01-01") == []
}

test "a planting that's planned for later keeps its ground and its rest" {
  var garden = empty_garden()
  grow(edit garden, "cabbage", "0,0,2x2", "2027-06-01")
  expect reasons(garden, "lettuce", "0,0,2x2", "2027-04-20") == [:occupied]
  expect reasons(garden, "lettuce", "0,0,2x2", "2027-04-20", "2027-06-01") == []
  expect reasons(garden, "radish", "0,0,2x2", "2027-04-20", "2027-06-01") == [:needed_rested]
}

test "a bush's ground starts to rest when it's removed" {
  var garden = empty_garden()
  grow(edit garden, "raspberry", "0,0,1x5", "2010-04-20")
  expect reasons(garden, "strawberry", "0,0,1x5", "2090-08-01") == [:occupied]
  _ = garden.remove(1, date("2026-10-01"), today())
  expect reasons(garden, "strawberry", "0,0,1x5", "2027-08-01") == [:resting(date("2030-10-01"))]
  _ = garden.strike(1)
  expect reasons(garden, "strawberry", "0,0,1x5", "2027-08-01") == []
}

test "a trouble keeps out the families that it harms, while it lasts" {
  var garden = empty_garden()
  clubroot = Trouble { name: Name("clubroot"), families: [Name("brassica")] }
  _ = garden.note_trouble(clubroot, rect("0,0,1x1"), date("2020-08-01"), 7)
  expect reasons(garden, "turnip", "0,0,2x2", "2027-07-31") == [:troubled]
  expect reasons(garden, "turnip", "0,0,2x2", "2027-08-01") == []
  expect reasons(garden, "carrot", "0,0,2x2", "2027-05-01") == []

  _ = garden.note_trouble(
    Trouble { name: Name("wet"), families: [] },
    rect("1,1,1x1"),
    today(),
    none,
  )
  expect reasons(garden, "carrot", "0,0,2x2", "2050-05-01") == [:troubled]
}
