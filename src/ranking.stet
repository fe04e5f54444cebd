// Puts the places that suit a crop in order.
import time { Date }
import ./crops { Appetite }
import ./garden { Garden }
import ./ground { Rect }
import ./name { Name }
import ./rotation { suits }
import ./soil { Soil }
import ./stay { Stay }

pub data Spot { bed: Name, area: Rect, percent_manured: Int, last_grown: Date? }

fn assess(soil: Soil, bed: Name, area: Rect) -> Spot {
  Spot {
    bed,
    area,
    percent_manured: area.percent_under(soil.manured),
    last_grown: soil.last_grown(area),
  }
}

// Lower is better. Every spot has rested long enough, so manure counts first, and then the longer
// rest. Ground where the family never grew has had the longest.
fn Spot.demerit(self, appetite: Appetite) -> (Int, Int) {
  manure = match appetite {
    :likes => 100 - @percent_manured
    :ignores => 0
    :dislikes => @percent_manured
  }

  (manure, if @last_grown is some(day) { day.day_number() } else { Int.min_value() })
}

// The beds that suit the crop, best first.
pub fn rank(garden: Garden, stay: Stay) -> List<Spot> {
  claim if garden.rests.has(stay.crop.family) { succeeds }
  claim if succeeds {
    every spot in result {
      suits(garden, stay, spot.area) and garden.beds.get(spot.bed) == spot.area
    }
  }

  claim if succeeds {
    every bed, area in garden.beds {
      if suits(garden, stay, area) {
        any spot in result { spot.bed == bed }
      }
    }
  }

  var spots = List<Spot>()
  for bed, area in garden.beds {
    soil = Soil.under(garden, stay, area)
    if soil.is_clear(area) { spots.push(assess(soil, bed, area)) }
  }

  spots.sorted_by(spot => (spot.demerit(stay.crop.manure), spot.bed))
}
