// A place that suits a crop, and how it compares with the others.
import time { Date }
import ./crops { Appetite }
import ./ground { Rect }
import ./name { Name }
import ./soil { Soil }

pub data Spot { bed: Name, area: Rect, percent_manured: Int, last_grown: Date? }

pub fn assess(soil: Soil, bed: Name, area: Rect) -> Spot {
  Spot {
    bed,
    area,
    percent_manured: area.percent_under(soil.manured),
    last_grown: soil.last_grown(area),
  }
}

// Lower is better. Every spot has rested long enough, so manure counts first, and then the longer
// rest. Ground where the family never grew has had the longest.
pub fn Spot.demerit(self, appetite: Appetite) -> (Int, Int) {
  manure = match appetite {
    :likes => 100 - @percent_manured
    :ignores => 0
    :dislikes => @percent_manured
  }

  (manure, if @last_grown is some(day) { day.day_number() } else { Int.min_value() })
}
