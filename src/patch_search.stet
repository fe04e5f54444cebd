// Searches one bed for the best clear patch of a given size. It slides a strip across the bed, and
// a patch along each strip.
import ./crops { Appetite }
import ./ground { Centimetres, Extent, Rect, Shape }
import ./name { Name }
import ./soil { Soil }
import ./spot { Spot, assess }

// Whether the patch is inside the bed and has this size, running either way.
pub spec fn is_patch_of(patch: Rect, bed: Rect, shape: Shape) -> Bool {
  wide = patch.east - patch.west
  long = patch.north - patch.south
  bed.contains(patch)
    and ((wide == shape.width and long == shape.length)
      or (wide == shape.length and long == shape.width))
}

// The best clear patch of a bed, running either way. Of equals, it's the first one tried.
pub fn best_patch(soil: Soil, bed: Name, area: Rect, shape: Shape, appetite: Appetite) -> Spot? {
  claim if result is some(spot) {
    spot.bed == bed and is_patch_of(spot.area, area, shape) and soil.is_clear(spot.area)
  }

  claim if result is none {
    every patch: Rect {
      if is_patch_of(patch, area, shape) { not soil.is_clear(patch) }
    }
  }

  better(
    best_one_way(soil, bed, area, shape, appetite),
    best_one_way(soil, bed, area, shape.turned(), appetite),
    appetite,
  )
}

spec fn lies_in(patch: Rect, bed: Rect, shape: Shape) -> Bool {
  bed.contains(patch)
    and patch.east - patch.west == shape.width
    and patch.north - patch.south == shape.length
}

fn best_one_way(soil: Soil, bed: Name, area: Rect, shape: Shape, appetite: Appetite) -> Spot? {
  claim if result is some(spot) {
    spot.bed == bed and lies_in(spot.area, area, shape) and soil.is_clear(spot.area)
  }

  claim if result is none {
    every patch: Rect {
      if lies_in(patch, area, shape) { not soil.is_clear(patch) }
    }
  }

  var best: Spot? = none
  edges = soil.areas().flat_map(known => [Int(known.west), known.east])
  wests = starts(area.west, area.east, shape.width, edges)
  for at, west in wests {
    invariant if best is none {
      every patch: Rect {
        if lies_in(patch, area, shape) and wests[..at].has(patch.west) { not soil.is_clear(patch) }
      }
    }

    strip = Rect { ..area, west, east: west + shape.width }
    best = better(best, best_in_strip(soil, bed, strip, shape.length, appetite), appetite)
  }

  prove every blocked in soil.blocked { edges.has(blocked.east) }
  prove every patch: Rect {
    if lies_in(patch, area, shape) and soil.is_clear(patch) { best is not none }
  } by {
    spec slid = slid_west(soil, area, patch)
    prove wests.has(slid.west)
  }

  best
}

// A clear patch can slide west until it meets the bed's edge or blocked ground, and is still clear.
spec fn slid_west(soil: Soil, bed: Rect, patch: Rect) -> Rect {
  decreases patch.west
  claim if bed.contains(patch) and soil.is_clear(patch) {
    lies_in(result, bed, patch.shape())
      and soil.is_clear(result)
      and (result.west == bed.west or any blocked in soil.blocked { blocked.east == result.west })
  }

  if patch.west <= bed.west or any blocked in soil.blocked { blocked.east == patch.west } {
    return patch
  }

  slid_west(soil, bed, Rect { ..patch, west: patch.west - 1, east: patch.east - 1 })
}

spec fn is_across(patch: Rect, strip: Rect, length: Int) -> Bool {
  strip.contains(patch)
    and patch.west == strip.west
    and patch.east == strip.east
    and patch.north - patch.south == length
}

// The best clear patch that's as wide as the strip.
fn best_in_strip(soil: Soil, bed: Name, strip: Rect, length: Extent, appetite: Appetite) -> Spot? {
  claim if result is some(spot) {
    spot.bed == bed and is_across(spot.area, strip, length) and soil.is_clear(spot.area)
  }

  claim if result is none {
    every patch: Rect {
      if is_across(patch, strip, length) { not soil.is_clear(patch) }
    }
  }

  var best: Spot? = none
  nearby = soil.within(strip)
  edges = nearby.areas().flat_map(known => [Int(known.south), known.north])
  souths = starts(strip.south, strip.north, length, edges)
  for at, south in souths {
    invariant if best is none {
      every patch: Rect {
        if is_across(patch, strip, length) and souths[..at].has(patch.south) {
          not nearby.is_clear(patch)
        }
      }
    }

    patch = Rect { ..strip, south, north: south + length }
    if nearby.is_clear(patch) { best = better(best, assess(nearby, bed, patch), appetite) }
  }

  prove every blocked in nearby.blocked { edges.has(blocked.north) }
  prove every patch: Rect {
    if is_across(patch, strip, length) and nearby.is_clear(patch) { best is not none }
  } by {
    spec slid = slid_south(nearby, strip, patch)
    prove souths.has(slid.south)
  }

  best
}

// It can slide south along a strip in the same way.
spec fn slid_south(soil: Soil, strip: Rect, patch: Rect) -> Rect {
  decreases patch.south
  claim if is_across(patch, strip, patch.north - patch.south) and soil.is_clear(patch) {
    is_across(result, strip, patch.north - patch.south)
      and soil.is_clear(result)
      and (result.south == strip.south
        or any blocked in soil.blocked { blocked.north == result.south })
  }

  if patch.south <= strip.south or any blocked in soil.blocked { blocked.north == patch.south } {
    return patch
  }

  slid_south(soil, strip, Rect { ..patch, south: patch.south - 1, north: patch.north - 1 })
}

// Where it's worth starting a patch along one side of a bed. The soil only changes at the edges of
// records, so some best patch has one of its own edges on one of those, or on the bed's.
fn starts(low: Centimetres, high: Centimetres, extent: Extent, edges: [Int]) -> List<Int> {
  claim every start in result { low <= start <= high - extent }
  claim if low <= high - extent { result.has(low) }
  claim every edge in edges {
    if low <= edge <= high - extent { result.has(edge) }
  }

  var found: List<Int> = [low, high - extent]
  for at, edge in edges {
    invariant found.has(low) and every done in edges[..at] { found.has(done) }

    found.extend([edge, edge - extent])
  }

  found.sort()
  found.dedup()
  prove every edge in edges { found.has(edge) }
  found.filter(start => low <= start <= high - extent)
}

// Of equals, it's the leader.
fn better(take leader: Spot?, take rival: Spot?, appetite: Appetite) -> Spot? {
  if leader is some(one)
      and not (rival is some(other) and other.demerit(appetite) < one.demerit(appetite)) {
    leader
  } else {
    rival
  }
}
