// Puts the places that suit a crop in order.
import time { Date }
import ./crops { Appetite }
import ./garden { Garden }
import ./ground { Centimetres, Extent, Rect, Shape }
import ./name { Name }
import ./rotation { suits }
import ./soil { Soil }
import ./stay { Stay }

pub data Spot { bed: Name, area: Rect, percent_manured: Int, last_grown: Date? }

fn assess(soil: Soil, bed: Name, area: Rect) -> Spot {
  Spot {
    bed,
    area,
    percent_manured: area.percent_under(soil.manured),
    last_grown: soil.last_grown(area),
  }
}

// Lower is better. Every spot has rested long enough, so manure counts first, and then the longer
// rest. Ground where the family never grew has had the longest.
fn Spot.demerit(self, appetite: Appetite) -> (Int, Int) {
  manure = match appetite {
    :likes => 100 - @percent_manured
    :ignores => 0
    :dislikes => @percent_manured
  }

  (manure, if @last_grown is some(day) { day.day_number() } else { Int.min_value() })
}

// Where it's worth starting a patch along one side of a bed. The soil only changes at the edges of
// records, so some best patch has one of its own edges on one of those, or on the bed's.
fn starts(low: Centimetres, high: Centimetres, extent: Extent, edges: [Int]) -> List<Int> {
  claim every start in result { low <= start <= high - extent }
  claim if low <= high - extent { result.has(low) }
  claim every edge in edges {
    if low <= edge <= high - extent { result.has(edge) }
  }

  var found: List<Int> = [low, high - extent]
  for at, edge in edges {
    invariant found.has(low) and every done in edges[..at] { found.has(done) }

    found.extend([edge, edge - extent])
  }

  found.sort()
  found.dedup()
  prove every edge in edges { found.has(edge) }
  found.filter(start => low <= start <= high - extent)
}

// Of equals, it's the leader.
fn better(take leader: Spot?, take rival: Spot?, appetite: Appetite) -> Spot? {
  if leader is some(one)
      and not (rival is some(other) and other.demerit(appetite) < one.demerit(appetite)) {
    leader
  } else {
    rival
  }
}

// The best clear patch that's as wide as the strip.
fn best_in_strip(soil: Soil, bed: Name, strip: Rect, length: Extent, appetite: Appetite) -> Spot? {
  claim if result is some(spot) {
    spot.bed == bed and is_across(spot.area, strip, length) and soil.is_clear(spot.area)
  }

  claim if result is none {
    every patch: Rect {
      if is_across(patch, strip, length) { not soil.is_clear(patch) }
    }
  }

  var best: Spot? = none
  nearby = soil.within(strip)
  edges = nearby.areas().flat_map(known => [Int(known.south), known.north])
  souths = starts(strip.south, strip.north, length, edges)
  for at, south in souths {
    invariant if best is none {
      every patch: Rect {
        if is_across(patch, strip, length) and souths[..at].has(patch.south) {
          not nearby.is_clear(patch)
        }
      }
    }

    patch = Rect { ..strip, south, north: south + length }
    if nearby.is_clear(patch) { best = better(best, assess(nearby, bed, patch), appetite) }
  }

  prove every blocked in nearby.blocked { edges.has(blocked.north) }
  prove every patch: Rect {
    if is_across(patch, strip, length) and nearby.is_clear(patch) { best is not none }
  } by {
    spec slid = slid_south(nearby, strip, patch)
    prove souths.has(slid.south)
  }

  best
}

// The best clear patch of a bed, running either way. Of equals, it's the first one tried.
fn best_patch(soil: Soil, bed: Name, area: Rect, shape: Shape, appetite: Appetite) -> Spot? {
  claim if result is some(spot) {
    spot.bed == bed and is_patch_of(spot.area, area, shape) and soil.is_clear(spot.area)
  }

  claim if result is none {
    every patch: Rect {
      if is_patch_of(patch, area, shape) { not soil.is_clear(patch) }
    }
  }

  better(
    best_one_way(soil, bed, area, shape, appetite),
    best_one_way(soil, bed, area, shape.turned(), appetite),
    appetite,
  )
}

fn best_one_way(soil: Soil, bed: Name, area: Rect, shape: Shape, appetite: Appetite) -> Spot? {
  claim if result is some(spot) {
    spot.bed == bed and lies_in(spot.area, area, shape) and soil.is_clear(spot.area)
  }

  claim if result is none {
    every patch: Rect {
      if lies_in(patch, area, shape) { not soil.is_clear(patch) }
    }
  }

  var best: Spot? = none
  edges = soil.areas().flat_map(known => [Int(known.west), known.east])
  wests = starts(area.west, area.east, shape.width, edges)
  for at, west in wests {
    invariant if best is none {
      every patch: Rect {
        if lies_in(patch, area, shape) and wests[..at].has(patch.west) { not soil.is_clear(patch) }
      }
    }

    strip = Rect { ..area, west, east: west + shape.width }
    best = better(best, best_in_strip(soil, bed, strip, shape.length, appetite), appetite)
  }

  prove every blocked in soil.blocked { edges.has(blocked.east) }
  prove every patch: Rect {
    if lies_in(patch, area, shape) and soil.is_clear(patch) { best is not none }
  } by {
    spec slid = slid_west(soil, area, patch)
    prove wests.has(slid.west)
  }

  best
}

// A clear patch can slide west until it meets the bed's edge or blocked ground, and is still clear.
spec fn slid_west(soil: Soil, bed: Rect, patch: Rect) -> Rect {
  decreases patch.west
  claim if bed.contains(patch) and soil.is_clear(patch) {
    lies_in(result, bed, patch.shape())
      and soil.is_clear(result)
      and (result.west == bed.west or any blocked in soil.blocked { blocked.east == result.west })
  }

  if patch.west <= bed.west or any blocked in soil.blocked { blocked.east == patch.west } {
    return patch
  }

  slid_west(soil, bed, Rect { ..patch, west: patch.west - 1, east: patch.east - 1 })
}

// It can slide south along a strip in the same way.
spec fn slid_south(soil: Soil, strip: Rect, patch: Rect) -> Rect {
  decreases patch.south
  claim if is_across(patch, strip, patch.north - patch.south) and soil.is_clear(patch) {
    is_across(result, strip, patch.north - patch.south)
      and soil.is_clear(result)
      and (result.south == strip.south
        or any blocked in soil.blocked { blocked.north == result.south })
  }

  if patch.south <= strip.south or any blocked in soil.blocked { blocked.north == patch.south } {
    return patch
  }

  slid_south(soil, strip, Rect { ..patch, south: patch.south - 1, north: patch.north - 1 })
}

spec fn is_across(patch: Rect, strip: Rect, length: Int) -> Bool {
  strip.contains(patch)
    and patch.west == strip.west
    and patch.east == strip.east
    and patch.north - patch.south == length
}

spec fn lies_in(patch: Rect, bed: Rect, shape: Shape) -> Bool {
  bed.contains(patch)
    and patch.east - patch.west == shape.width
    and patch.north - patch.south == shape.length
}

// Whether the patch is inside the bed and has this size, running either way.
pub spec fn is_patch_of(patch: Rect, bed: Rect, shape: Shape) -> Bool {
  wide = patch.east - patch.west
  long = patch.north - patch.south
  bed.contains(patch)
    and ((wide == shape.width and long == shape.length)
      or (wide == shape.length and long == shape.width))
}

// The beds that suit the crop, best first. Given a shape, it's the best such patch in each bed.
pub fn rank(garden: Garden, stay: Stay, shape: Shape? = none) -> List<Spot> {
  claim if garden.rests.has(stay.crop.family) { succeeds }
  claim if succeeds {
    every spot in result { suits(garden, stay, spot.area) }
  }

  claim if succeeds {
    every spot in result {
      garden.beds.get(spot.bed) is some(area)
        and if shape is some(wanted) {
          is_patch_of(spot.area, area, wanted)
        } else {
          spot.area == area
        }
    }
  }

  claim if succeeds and shape is none {
    every bed, area in garden.beds {
      if suits(garden, stay, area) {
        any spot in result { spot.bed == bed }
      }
    }
  }

  // A bed is only left out if it has no patch of that size for the crop.
  claim if succeeds and shape is some(wanted) {
    every bed, area in garden.beds {
      every patch: Rect {
        if is_patch_of(patch, area, wanted) and suits(garden, stay, patch) {
          any spot in result { spot.bed == bed }
        }
      }
    }
  }

  var spots = List<Spot>()
  for bed, area in garden.beds {
    soil = Soil.under(garden, stay, area)
    if shape is some(wanted) {
      if best_patch(soil, bed, area, wanted, stay.crop.manure) is some(spot) { spots.push(spot) }
    } else if soil.is_clear(area) {
      spots.push(assess(soil, bed, area))
    }
  }

  spots.sorted_by(spot => (spot.demerit(stay.crop.manure), spot.bed))
}

pub spec fn is_in_a_bed(garden: Garden, patch: Rect, shape: Shape) -> Bool {
  any _, bed in garden.beds { is_patch_of(patch, bed, shape) }
}

// Whether the place suits the crop, and is the whole bed or a patch of it with the shape.
pub spec fn is_offered(garden: Garden, stay: Stay, shape: Shape?, bed: Name, place: Rect) -> Bool {
  suits(garden, stay, place)
    and garden.beds.get(bed) is some(area)
    and if shape is some(wanted) { is_patch_of(place, area, wanted) } else { place == area }
}

// Some place in the bed that suits the crop, if `rank` would list the bed. It's quicker to find
// than the best one, since manure and rested relatives only decide the order.
pub fn some_place(garden: Garden, stay: Stay, bed: Name, shape: Shape?) -> Rect? {
  claim if garden.rests.has(stay.crop.family) and garden.beds.has(bed) { succeeds }
  claim if succeeds and result is some(place) { is_offered(garden, stay, shape, bed, place) }
  claim if succeeds and result is none {
    every place: Rect { not is_offered(garden, stay, shape, bed, place) }
  }

  area = garden.bed(bed)
  soil = Soil { ..Soil.under(garden, stay, area), manured: [], relatives: [] }
  if shape is some(wanted) { return best_patch(soil, bed, area, wanted, :ignores)?.area }
  if soil.is_clear(area) { area } else { none }
}

// Whether some bed has a patch for the crop.
pub fn has_room(garden: Garden, stay: Stay, shape: Shape) -> Bool {
  claim if garden.rests.has(stay.crop.family) { succeeds }
  claim if succeeds {
    result == any patch: Rect {
      is_in_a_bed(garden, patch, shape) and suits(garden, stay, patch)
    }
  }

  for bed, _ in garden.beds {
    if some_place(garden, stay, bed, shape) is not none { return true }
  }

  false
}
