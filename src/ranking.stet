// Puts the places that suit a crop in order.
import time { Date }
import ./crops { Appetite }
import ./garden { Garden }
import ./ground { Centimetres, Extent, Rect, Shape }
import ./name { Name }
import ./rotation { suits }
import ./soil { Soil }
import ./stay { Stay }

pub data Spot { bed: Name, area: Rect, percent_manured: Int, last_grown: Date? }

fn assess(soil: Soil, bed: Name, area: Rect) -> Spot {
  Spot {
    bed,
    area,
    percent_manured: area.percent_under(soil.manured),
    last_grown: soil.last_grown(area),
  }
}

// Lower is better. Every spot has rested long enough, so manure counts first, and then the longer
// rest. Ground where the family never grew has had the longest.
fn Spot.demerit(self, appetite: Appetite) -> (Int, Int) {
  manure = match appetite {
    :likes => 100 - @percent_manured
    :ignores => 0
    :dislikes => @percent_manured
  }

  (manure, if @last_grown is some(day) { day.day_number() } else { Int.min_value() })
}

// Where it's worth starting a patch along one side of a bed. The soil only changes at the edges of
// records, so some best patch has one of its own edges on one of those, or on the bed's.
fn starts(low: Centimetres, high: Centimetres, extent: Extent, edges: [Int]) -> List<Int> {
  claim every start in result { low <= start <= high - extent }

  var found: List<Int> = [low, high - extent]
  for edge in edges { found.extend([edge, edge - extent]) }
  found.sort()
  found.dedup()
  found.filter(start => low <= start <= high - extent)
}

// The best clear patch of a bed, running either way. Of equals, it's the first one tried.
fn best_patch(soil: Soil, bed: Name, area: Rect, shape: Shape, appetite: Appetite) -> Spot? {
  claim if result is some(spot) {
    spot.bed == bed and is_patch_of(spot.area, area, shape) and soil.is_clear(spot.area)
  }

  var best: Spot? = none
  west_to_east = soil.areas().flat_map(known => [Int(known.west), known.east])
  for way in [shape, shape.turned()] {
    for west in starts(area.west, area.east, way.width, west_to_east) {
      strip = Rect { ..area, west, east: west + way.width }
      nearby = soil.within(strip)
      south_to_north = nearby.areas().flat_map(known => [Int(known.south), known.north])
      for south in starts(area.south, area.north, way.length, south_to_north) {
        patch = Rect { ..strip, south, north: south + way.length }
        if not nearby.is_clear(patch) { continue }
        spot = assess(nearby, bed, patch)
        if best is some(leader) and leader.demerit(appetite) <= spot.demerit(appetite) { continue }
        best = spot
      }
    }
  }

  best
}

// Whether the patch is inside the bed and has this size, running either way.
pub spec fn is_patch_of(patch: Rect, bed: Rect, shape: Shape) -> Bool {
  wide = patch.east - patch.west
  long = patch.north - patch.south
  bed.contains(patch)
    and ((wide == shape.width and long == shape.length)
      or (wide == shape.length and long == shape.width))
}

// The beds that suit the crop, best first. Given a shape, it's the best such patch in each bed.
pub fn rank(garden: Garden, stay: Stay, shape: Shape? = none) -> List<Spot> {
  claim if garden.rests.has(stay.crop.family) { succeeds }
  claim if succeeds {
    every spot in result { suits(garden, stay, spot.area) }
  }

  claim if succeeds {
    every spot in result {
      garden.beds.get(spot.bed) is some(area)
        and if shape is some(wanted) {
          is_patch_of(spot.area, area, wanted)
        } else {
          spot.area == area
        }
    }
  }

  claim if succeeds and shape is none {
    every bed, area in garden.beds {
      if suits(garden, stay, area) {
        any spot in result { spot.bed == bed }
      }
    }
  }

  var spots = List<Spot>()
  for bed, area in garden.beds {
    soil = Soil.under(garden, stay, area)
    if shape is some(wanted) {
      if best_patch(soil, bed, area, wanted, stay.crop.manure) is some(spot) { spots.push(spot) }
    } else if soil.is_clear(area) {
      spots.push(assess(soil, bed, area))
    }
  }

  spots.sorted_by(spot => (spot.demerit(stay.crop.manure), spot.bed))
}
