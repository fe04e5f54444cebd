// Puts the places that suit a crop in order.
import ./garden { Garden }
import ./ground { Rect, Shape }
import ./name { Name }
import ./patch_search { best_patch, is_patch_of }
import ./rotation { suits }
import ./soil { Soil }
import ./spot { Spot, assess }
import ./stay { Stay }

// The beds that suit the crop, best first. Given a shape, it's the best such patch in each bed.
pub fn rank(garden: Garden, stay: Stay, shape: Shape? = none) -> List<Spot> {
  claim if garden.rests.has(stay.crop.family) { succeeds }
  claim if succeeds {
    every spot in result { suits(garden, stay, spot.area) }
  }

  claim if succeeds {
    every spot in result {
      garden.beds.get(spot.bed) is some(area)
        and if shape is some(wanted) {
          is_patch_of(spot.area, area, wanted)
        } else {
          spot.area == area
        }
    }
  }

  claim if succeeds and shape is none {
    every bed, area in garden.beds {
      if suits(garden, stay, area) {
        any spot in result { spot.bed == bed }
      }
    }
  }

  // A bed is only left out if it has no patch of that size for the crop.
  claim if succeeds and shape is some(wanted) {
    every bed, area in garden.beds {
      every patch: Rect {
        if is_patch_of(patch, area, wanted) and suits(garden, stay, patch) {
          any spot in result { spot.bed == bed }
        }
      }
    }
  }

  var spots = List<Spot>()
  for bed, area in garden.beds {
    soil = Soil.under(garden, stay, area)
    if shape is some(wanted) {
      if best_patch(soil, bed, area, wanted, stay.crop.manure) is some(spot) { spots.push(spot) }
    } else if soil.is_clear(area) {
      spots.push(assess(soil, bed, area))
    }
  }

  spots.sorted_by(spot => (spot.demerit(stay.crop.manure), spot.bed))
}

pub spec fn is_in_a_bed(garden: Garden, patch: Rect, shape: Shape) -> Bool {
  any _, bed in garden.beds { is_patch_of(patch, bed, shape) }
}

// Whether the place suits the crop, and is the whole bed or a patch of it with the shape.
pub spec fn is_offered(garden: Garden, stay: Stay, shape: Shape?, bed: Name, place: Rect) -> Bool {
  suits(garden, stay, place)
    and garden.beds.get(bed) is some(area)
    and if shape is some(wanted) { is_patch_of(place, area, wanted) } else { place == area }
}

// Some place in the bed that suits the crop, if `rank` would list the bed. It's quicker to find
// than the best one, since manure and rested relatives only decide the order.
pub fn some_place(garden: Garden, stay: Stay, bed: Name, shape: Shape?) -> Rect? {
  claim if garden.rests.has(stay.crop.family) and garden.beds.has(bed) { succeeds }
  claim if succeeds and result is some(place) { is_offered(garden, stay, shape, bed, place) }
  claim if succeeds and result is none {
    every place: Rect { not is_offered(garden, stay, shape, bed, place) }
  }

  area = garden.bed(bed)
  soil = Soil { ..Soil.under(garden, stay, area), manured: [], relatives: [] }
  if shape is some(wanted) { return best_patch(soil, bed, area, wanted, :ignores)?.area }
  if soil.is_clear(area) { area } else { none }
}

// Whether some bed has a patch for the crop.
pub fn has_room(garden: Garden, stay: Stay, shape: Shape) -> Bool {
  claim if garden.rests.has(stay.crop.family) { succeeds }
  claim if succeeds {
    result == any patch: Rect {
      is_in_a_bed(garden, patch, shape) and suits(garden, stay, patch)
    }
  }

  for bed, _ in garden.beds {
    if some_place(garden, stay, bed, shape) is not none { return true }
  }

  false
}
