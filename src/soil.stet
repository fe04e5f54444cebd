// What the records say about a piece of ground, as far as it matters to one crop.
import time { Date }
import ./garden { Garden }
import ./ground { Rect }
import ./rotation
import ./stay { Stay }

// An earlier planting of the crop's family.
pub data Relative { area: Rect, cleared: Date }

pub data Soil { blocked: List<Rect>, manured: List<Rect>, relatives: List<Relative> }

pub fn Soil.under(garden: Garden, stay: Stay, area: Rect) -> Soil {
  claim succeeds == garden.rests.has(stay.crop.family)
  claim if succeeds { result.is_clear(area) == rotation.suits(garden, stay, area) }
  claim if succeeds {
    every part: Rect {
      if area.contains(part) { result.is_clear(part) == rotation.suits(garden, stay, part) }
    }
  }

  history = garden.history(area)
  Soil {
    blocked: rotation.obstacles(garden, stay, area).map(obstacle => obstacle.record.area),
    manured: history
      .filter(record => record.event is :manure and record.span.has(stay.span.from))
      .map(record => record.area),
    relatives: history.filter_map(record => {
      :planting(crop) = record.event else return none
      cleared = try record.span.until
      if crop.family != stay.crop.family or cleared > stay.span.from { return none }
      Relative { area: record.area, cleared }
    }),
  }
}

// Leaves out what doesn't touch the area, so that questions about it are quicker.
pub fn Soil.within(self, area: Rect) -> Soil {
  claim every part: Rect {
    if area.contains(part) { result.is_clear(part) == @is_clear(part) }
  }

  Soil {
    blocked: @blocked.filter(blocked => blocked.overlaps(area)),
    manured: @manured.filter(manured => manured.overlaps(area)),
    relatives: @relatives.filter(relative => relative.area.overlaps(area)),
  }
}

pub fn Soil.areas(self) -> List<Rect> {
  claim every blocked in @blocked { result.has(blocked) }

  @blocked + @manured + @relatives.map(relative => relative.area)
}

pub fn Soil.is_clear(self, area: Rect) -> Bool {
  not @blocked.any(blocked => blocked.overlaps(area))
}

// When the crop's family last left any part of the area.
pub fn Soil.last_grown(self, area: Rect) -> Date? {
  @relatives
    .filter(relative => relative.area.overlaps(area))
    .map(relative => relative.cleared)
    .max()
}
