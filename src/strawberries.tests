import ./garden { RowLife }
import ./name { Name }
import ./samples { date, empty_garden, grow, rect, stay_of }
import ./troubles { Trouble }

// Has room for two new rows of 1x4.
fn garden_with_spare_bed() -> Garden {
  var garden = empty_garden()
  garden.draw_bed(Name("spare"), rect("0,0,2x4"))
  garden
}

fn scheduled(garden: Garden, today: Str) -> Text {
  schedule(garden, date(today))
    .map(renewal => match renewal.replacement {
      :advised(new) => "#{renewal.row.number} {new.stay.span.from} {new.spot.area}"
      :recorded(new) => "#{renewal.row.number} by #{new.number}"
      :crowded_out => "#{renewal.row.number} crowded out"
      :nowhere => "#{renewal.row.number} nowhere"
      :past_calendar => "#{renewal.row.number} past the calendar"
    })
    .join("; ")
}

test "a row is replaced in the August that it's due, or the next that hasn't passed" {
  var garden = garden_with_spare_bed()
  grow(edit garden, "strawberry", "10,0,1x4", "2023-08-20")
  expect scheduled(garden, "2025-12-01") == "#1 2027-08-01 0,0,1x4"
  expect scheduled(garden, "2027-08-31") == "#1 2027-08-31 0,0,1x4"
  expect scheduled(garden, "2027-09-01") == "#1 2028-08-01 0,0,1x4"
  expect scheduled(garden, "9999-09-01") == "#1 past the calendar"
}

test "the oldest rows choose first, and never the same ground" {
  var garden = garden_with_spare_bed()
  grow(edit garden, "strawberry", "10,0,1x4", "2025-08-20")
  grow(edit garden, "strawberry", "11,0,1x4", "2021-08-20")
  grow(edit garden, "strawberry", "12,0,4x1", "2024-05-05")
  grow(edit garden, "strawberry", "12,1,4x1", "2015-05-05", "2020-09-01")
  grow(edit garden, "raspberry", "12,2,4x1", "2015-05-05")
  expect scheduled(garden, "2027-03-01")
    == "#2 2027-08-01 0,0,1x4; #3 2028-08-01 1,0,1x4; #1 crowded out"
}

test "a row is crowded out of ground that it would have waited for, unless it can wait for more" {
  var garden = garden_with_spare_bed()
  grow(edit garden, "strawberry", "10,0,1x4", "2023-08-20")
  grow(edit garden, "strawberry", "11,0,2x4", "2023-08-20")
  grow(edit garden, "raspberry", "1,0,3x4", "2010-05-05", "2026-08-12")
  expect scheduled(garden, "2027-03-01") == "#1 2027-08-01 0,0,1x4; #2 crowded out"
  garden.draw_bed(Name("far"), rect("2,0,2x4"))
  expect scheduled(garden, "2027-03-01") == "#1 2027-08-01 0,0,1x4; #2 2030-08-12 2,0,2x4"
}

test "a recorded planting isn't a promise" {
  var garden = garden_with_spare_bed()
  grow(edit garden, "strawberry", "10,0,2x4", "2023-08-20")
  grow(edit garden, "strawberry", "12,0,2x4", "2023-08-21")
  expect scheduled(garden, "2027-03-01") == "#1 2027-08-01 0,0,2x4; #2 crowded out"
  _ = garden.plant(stay_of(garden, "strawberry", "2027-08-01"), rect("0,0,2x4"), replaces: 1)
  expect scheduled(garden, "2027-03-01") == "#1 by #3; #2 nowhere; #3 nowhere"
}

test "a row that outlasts the calendar isn't blamed on the rows above" {
  var garden = garden_with_spare_bed()
  grow(edit garden, "strawberry", "10,0,2x4", "9995-08-20")
  grow(edit garden, "strawberry", "12,0,2x4", "9995-08-21")
  grow(edit garden, "strawberry", "14,0,2x4", "9996-08-20")
  expect scheduled(garden, "9999-08-31")
    == "#1 9999-08-31 0,0,2x4; #2 crowded out; #3 past the calendar"
}

test "a new row waits until some ground is free and has rested" {
  var garden = garden_with_spare_bed()
  grow(edit garden, "strawberry", "10,0,1x4", "2023-08-20")
  grow(edit garden, "strawberry", "11,0,1x4", "2023-08-21")
  grow(edit garden, "raspberry", "0,0,1x4", "2010-05-05", "2026-08-02")
  grow(edit garden, "potato", "1,0,1x4", "2027-05-10")
  expect scheduled(garden, "2027-06-01") == "#1 2028-08-01 1,0,1x4; #2 2030-08-02 0,0,1x4"
}

type Holdup = planting | rest | trouble

// Keeps strawberries off the spare bed until that day.
fn hold_up(edit garden: Garden, holdup: Holdup, ready: Date) {
  area = rect("0,0,2x4")
  earlier = Date { ..ready, year: ready.year - 4 }
  match holdup {
    :planting => grow(edit garden, "garlic", "{area}", "2026-10-05", "{ready}")
    :rest => grow(edit garden, "raspberry", "{area}", "2010-05-05", "{earlier}")
    :trouble =>
      _ = garden.note_trouble(Trouble { name: Name("wet"), families: [] }, area, earlier, 4)
  }
}

test "a row goes in on any August day that its ground is ready, whatever held it up" {
  holdup = each(Holdup.all)
  for ready in date("2027-07-30").through(date("2027-09-02")) {
    var garden = garden_with_spare_bed()
    grow(edit garden, "strawberry", "10,0,1x4", "2023-08-20")
    hold_up(edit garden, holdup, ready)
    for today in date("2027-07-30").through(date("2027-09-02")) {
      day = date("2027-08-01")
          .through(date("2027-08-31"))
          .first_where(august_day => august_day >= ready and august_day >= today)
        else date("2028-08-01")
      expect scheduled(garden, "{today}") == "#1 {day} 0,0,1x4"
    }
  }
}

test "a row can wait for the calendar's last August day, and no longer" {
  (ready, expected) = each(("9999-08-31", "#1 9999-08-31 0,0,1x4"), ("9999-09-01", "#1 nowhere"))
  var garden = garden_with_spare_bed()
  grow(edit garden, "strawberry", "10,0,1x4", "2023-08-20")
  hold_up(edit garden, :trouble, date(ready))
  expect scheduled(garden, each("2027-03-01", "9999-08-01", "9999-08-30", "9999-08-31")) == expected
}

test "a new row follows what the gardener now says of its taste for manure" {
  var garden = garden_with_spare_bed()
  grow(edit garden, "strawberry", "10,0,1x4", "2023-08-20")
  _ = garden.spread_manure(rect("1,0,1x4"), date("2026-10-01"))
  expect scheduled(garden, "2027-03-01") == "#1 2027-08-01 0,0,1x4"
  garden.define_crop(Crop { ..garden.crop(Name("strawberry")), manure: :likes })
  expect scheduled(garden, "2027-03-01") == "#1 2027-08-01 1,0,1x4"
}

test "a row is never replaced on its own ground" {
  var garden = garden_with_spare_bed()
  grow(edit garden, "strawberry", "0,0,2x4", "2020-08-20")
  expect scheduled(garden, "2027-03-01") == "#1 nowhere"
}

test "a replaced row's ground is only used once it's recorded as removed, and has rested" {
  var garden = garden_with_spare_bed()
  grow(edit garden, "strawberry", "0,0,1x4", "2021-08-20")
  _ = garden.plant(stay_of(garden, "strawberry", "2025-08-10"), rect("1,0,1x4"), replaces: 1)
  expect scheduled(garden, "2027-03-01") == "#1 by #2; #2 nowhere"
  _ = garden.remove(1, date("2026-08-20"), date("2027-03-01"))
  expect scheduled(garden, "2027-03-01") == "#2 2030-08-20 0,0,1x4"
}

test "the lowest standing descendant replaces a row, unless a row between is struck out" {
  var garden = garden_with_spare_bed()
  grow(edit garden, "strawberry", "10,0,1x4", "2015-08-01")
  for (area, day, replaces) in [
    ("11,0,1x4", "2016-08-01", 1),
    ("12,0,1x4", "2017-08-01", 2),
    ("13,0,1x4", "2025-08-01", 3),
    ("14,0,1x4", "2024-08-01", 1),
  ] {
    _ = garden.plant(stay_of(garden, "strawberry", day), rect(area), none, replaces)
  }

  for number in [2, 3] { _ = garden.remove(number, none, date("2027-03-01")) }
  expect scheduled(garden, "2027-03-01").starts_with("#1 by #4;")
  _ = garden.strike(each(2, 3, 4))
  expect scheduled(garden, "2027-03-01").starts_with("#1 by #5;")
  _ = garden.remove(5, none, date("2027-03-01"))
  expect scheduled(garden, "2027-03-01").starts_with("#1 2027-08-01 0,0,1x4")
}

test "a row that's sent nowhere gets a place once a bed is drawn for it" (
  planted: Date,
  today: Date,
  row_life: RowLife,
) {
  var garden = empty_garden()
  garden.row_life = row_life
  grow(edit garden, "strawberry", "10,0,1x4", "{planted}")
  needs_a_bed = schedule(garden, today)[0].replacement is :nowhere
  garden.draw_bed(Name("spare"), rect("0,0,1x4"))
  expect needs_a_bed == (schedule(garden, today)[0].replacement is :advised(_))
}
