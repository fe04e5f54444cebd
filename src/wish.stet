import time { Date }
import ./ground { Shape }
import ./name { Name }

// A crop that the gardener wants in the plan, as it's typed: CROP[,SIZE][,FROM[,UNTIL]].
pub data Wish { crop: Name, size: Shape?, from: Date?, until: Date? }
  where until is none or from is not none

pub Wish is Shown {
  fn text(self) -> Text {
    var text = "{@crop}"
    if @size is some(size) { text.add(",{size}") }
    if @from is some(from) { text.add(",{from}") }
    if @until is some(until) { text.add(",{until}") }
    text
  }
}

pub Wish is FromText {
  misfit = "must be CROP[,SIZE][,FROM[,UNTIL]], such as radish,1x2,2027-04-20,2027-06-01"

  fn read(text: Str) -> Wish? {
    parts = text.split(',').list()
    crop = try Name.read(try parts.first())
    size = if parts.size > 1 { Shape.read(parts[1]) } else { none }
    match parts[if size is none { 1 } else { 2 }..] {
      [] => Wish { crop, size, from: none, until: none }
      [from] => Wish { crop, size, from: try Date.parse(from), until: none }
      [from, until] => Wish { crop, size, from: try Date.parse(from), until: try Date.parse(until) }
      else => none
    }
  }
}
