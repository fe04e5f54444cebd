import ./samples { date }
import ./soil { Relative }

// The beds in model.tests are three squares across, so nearly every patch there touches an edge.
// This one has room for a patch to be hemmed in on every side.
const field = Rect { west: 1, south: 2, east: 10, north: 9 }

type Offset = Int where 0 <= it <= 9
type Side = Int where 1 <= it <= 4
type Mark = blocked | manured | grown_long_ago | grown_lately

data Marked { mark: Mark, x: Offset, y: Offset, width: Side, length: Side }

fn Marked.has(self, x: Int, y: Int) -> Bool { @x <= x < @x + @width and @y <= y < @y + @length }

fn soil_of(marks: [Marked]) -> Soil {
  var soil = Soil { blocked: [], manured: [], relatives: [] }
  for marked in marks {
    area = Rect {
      west: marked.x,
      south: marked.y,
      east: marked.x + marked.width,
      north: marked.y + marked.length,
    }

    match marked.mark {
      :blocked => soil.blocked.push(area)
      :manured => soil.manured.push(area)
      :grown_long_ago => soil.relatives.push(Relative { area, cleared: date("1990-09-01") })
      :grown_lately => soil.relatives.push(Relative { area, cleared: date("2020-09-01") })
    }
  }

  soil
}

// Lower is better, and it's none if any square is blocked.
fn score_by_squares(marks: [Marked], patch: Rect, appetite: Appetite) -> (Int, Int)? {
  var squares = 0, manured = 0, recency = 0
  for x in patch.west..patch.east {
    for y in patch.south..patch.north {
      here = marks.filter(marked => marked.has(x, y)).map(marked => marked.mark)
      if here.has(:blocked) { return none }
      squares += 1
      if here.has(:manured) { manured += 1 }
      if here.has(:grown_long_ago) { recency = max(recency, 1) }
      if here.has(:grown_lately) { recency = 2 }
    }
  }

  weight = match appetite {
    :likes => -1
    :ignores => 0
    :dislikes => 1
  }

  (weight * (100 * manured / squares), recency)
}

test "no position in a wide bed beats the best patch" (
  marks: List<Marked>,
  width: Side,
  length: Side,
  appetite: Appetite,
) {
  var scores = List<(Int, Int)>()
  for (wide, long) in [(width, length), (length, width)] {
    for west in field.west..=field.east - wide {
      for south in field.south..=field.north - long {
        patch = Rect { west, south, east: west + wide, north: south + long }
        if score_by_squares(marks, patch, appetite) is some(score) { scores.push(score) }
      }
    }
  }

  best = best_patch(soil_of(marks), Name("field"), field, Shape { width, length }, appetite)
  if best is some(spot) {
    expect score_by_squares(marks, spot.area, appetite) is some(score) and scores.min() == score
  } else {
    expect scores.is_empty()
  }
}
