// Short ways for the tests to write values.
import time { Date }
import ./garden { Garden }
import ./ground { Rect, Shape }
import ./name { Name }
import ./stay { Stay }

pub fn date(text: Str) -> Date { Date.parse(text) else panic("the test's date is malformed") }

pub fn rect(text: Str) -> Rect {
  Rect.read(text) else panic("the test's rectangle is malformed")
}

pub fn today() -> Date { date("2027-03-01") }

pub fn empty_garden() -> Garden { Garden(Shape { width: 2000, length: 3000 }) }

pub fn stay_of(garden: Garden, crop: Str, from: Str, until: Str? = none) -> Stay {
  Stay(garden.crop(Name(crop)), date(from), until.map(end => date(end)), today())
}

pub fn grow(edit garden: Garden, crop: Str, area: Str, from: Str, until: Str? = none) {
  _ = garden.plant(stay_of(garden, crop, from, until), rect(area))
}
