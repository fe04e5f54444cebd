// Puts the places that suit a crop in order.
import ./garden { Garden }
import ./ground { Rect, Shape }
import ./name { Name }
import ./patch_search { best_patch, is_patch_of }
import ./rotation { suits }
import ./soil { Soil }
import ./spot { Spot, assess }
import ./stay { Stay }

// Whether the place suits the crop, and is the whole bed or a patch of it with the shape.
pub spec fn is_offered(garden: Garden, stay: Stay, shape: Shape?, bed: Name, place: Rect) -> Bool {
  suits(garden, stay, place)
    and garden.beds.get(bed) is some(area)
    and if shape is some(wanted) { is_patch_of(place, area, wanted) } else { place == area }
}

// The beds that suit the crop, best first. Given a shape, it's the best such patch in each bed.
pub fn rank(garden: Garden, stay: Stay, shape: Shape? = none) -> List<Spot> {
  claim if garden.rests.has(stay.crop.family) { succeeds }
  claim if succeeds {
    every spot in result { is_offered(garden, stay, shape, spot.bed, spot.area) }
  }

  // A bed is only left out if it has no place to offer.
  claim if succeeds {
    every bed: Name, place: Rect {
      if is_offered(garden, stay, shape, bed, place) {
        any spot in result { spot.bed == bed }
      }
    }
  }

  var spots = List<Spot>()
  for bed, area in garden.beds {
    soil = Soil.under(garden, stay, area)
    if shape is some(wanted) {
      if best_patch(soil, bed, area, wanted, stay.crop.manure) is some(spot) { spots.push(spot) }
    } else if soil.is_clear(area) {
      spots.push(assess(soil, bed, area))
    }
  }

  spots.sorted_by(spot => (spot.demerit(stay.crop.manure), spot.bed))
}

// Some place in the bed that suits the crop, if `rank` would list the bed. It's quicker to find
// than the best one, since manure and rested relatives only decide the order.
pub fn some_place(garden: Garden, stay: Stay, bed: Name, shape: Shape?) -> Rect? {
  claim if garden.rests.has(stay.crop.family) and garden.beds.has(bed) { succeeds }
  claim if succeeds and result is some(place) { is_offered(garden, stay, shape, bed, place) }
  claim if succeeds and result is none {
    every place: Rect { not is_offered(garden, stay, shape, bed, place) }
  }

  area = garden.bed(bed)
  soil = Soil { ..Soil.under(garden, stay, area), manured: [], relatives: [] }
  if shape is some(wanted) { return best_patch(soil, bed, area, wanted, :ignores)?.area }
  if soil.is_clear(area) { area } else { none }
}

pub spec fn is_in_a_bed(garden: Garden, patch: Rect, shape: Shape) -> Bool {
  any _, bed in garden.beds { is_patch_of(patch, bed, shape) }
}

// Whether some bed has a patch for the crop.
pub fn has_room(garden: Garden, stay: Stay, shape: Shape) -> Bool {
  claim if garden.rests.has(stay.crop.family) { succeeds }
  claim if succeeds {
    result == any patch: Rect {
      is_in_a_bed(garden, patch, shape) and suits(garden, stay, patch)
    }
  }

  for bed, _ in garden.beds {
    if some_place(garden, stay, bed, shape) is not none { return true }
  }

  false
}
