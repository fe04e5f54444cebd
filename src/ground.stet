// Rectangles on the plot. People write metres, and the program counts whole centimetres east and
// north of the plot's south-west corner, so edges that touch are exactly equal.

// Ten kilometres is beyond any garden, and keeps every area within an Int.
const max_centimetres = 1_000_000

pub type Centimetres = Int where 0 <= it <= max_centimetres
pub type Extent = Centimetres where it > 0
type Metres = Decimal(2)

// Written WIDTHxLENGTH. The width runs east, and the length runs north.
pub data Shape { width: Extent, length: Extent }

// Written X,Y,WIDTHxLENGTH, where X,Y is its south-west corner.
pub data Rect { west: Centimetres, south: Centimetres, east: Centimetres, north: Centimetres }
  where west < east, south < north

// Whether the rectangle has the square centimetre whose south-west corner is x,y.
pub spec fn Rect.covers(self, x: Int, y: Int) -> Bool {
  @west <= x < @east and @south <= y < @north
}

// Rectangles that only touch don't overlap.
pub fn Rect.overlaps(self, other: Rect) -> Bool {
  claim result == any x: Int, y: Int { @covers(x, y) and other.covers(x, y) }

  west = max(@west, other.west)
  south = max(@south, other.south)
  is_shared = west < min(@east, other.east) and south < min(@north, other.north)
  prove if is_shared { @covers(west, south) and other.covers(west, south) }
  is_shared
}

// The ground that's in both rectangles, if there's any.
pub fn Rect.shared_with(self, other: Rect) -> Rect? {
  claim (result is not none) == @overlaps(other)
  claim if result is some(shared) {
    every x: Int, y: Int {
      shared.covers(x, y) == (@covers(x, y) and other.covers(x, y))
    }
  }

  if not @overlaps(other) { return none }
  Rect {
    west: max(@west, other.west),
    south: max(@south, other.south),
    east: min(@east, other.east),
    north: min(@north, other.north),
  }
}

pub fn Rect.contains(self, inner: Rect) -> Bool {
  claim result == every x: Int, y: Int {
    if inner.covers(x, y) { @covers(x, y) }
  }

  prove inner.covers(inner.west, inner.south) and inner.covers(inner.east - 1, inner.north - 1)
  @west <= inner.west and inner.east <= @east and @south <= inner.south and inner.north <= @north
}

pub fn Rect.shape(self) -> Shape {
  claim @west + result.width == @east and @south + result.length == @north

  Shape { width: @east - @west, length: @north - @south }
}

// How much of this rectangle is under at least one of the covers, rounded down.
pub fn Rect.percent_under(self, covers: [Rect]) -> Int {
  parts = covers.filter_map(cover => cover.shared_with(self)).sorted_by(part => part.south)
  var edges = parts.map(part => part.west) + parts.map(part => part.east)
  edges.sort()
  edges.dedup()

  // Between two neighbouring edges, each part crosses the whole strip or none of it.
  var covered = 0
  for at in 1..edges.size {
    var reached = 0
    for part in parts {
      if part.west < edges[at] <= part.east and part.north > reached {
        covered += (edges[at] - edges[at - 1]) * (part.north - max(part.south, reached))
        reached = part.north
      }
    }
  }

  100 * covered / ((@east - @west) * (@north - @south))
}

pub fn Shape.turned(self) -> Shape { Shape { width: @length, length: @width } }

// All the ground of a plot of this shape.
pub fn Shape.whole(self) -> Rect { Rect { west: 0, south: 0, east: @width, north: @length } }

// Whether the area is on a plot of this shape.
pub fn Shape.has_room_for(self, area: Rect) -> Bool {
  claim result == @whole().contains(area)

  area.east <= @width and area.north <= @length
}

// Returns none if the rectangle would reach past the largest plot.
pub fn Shape.at(self, west: Centimetres, south: Centimetres) -> Rect? {
  east = try Centimetres.of(west + @width)
  north = try Centimetres.of(south + @length)
  Rect { west, south, east, north }
}

fn read_metres(text: Str) -> Centimetres? { Centimetres.of((try Metres.read(text)).units) }

fn metres(length: Centimetres) -> Text { Metres.units(length).text().without_trailing_zeros() }

pub Shape is Shown {
  fn text(self) -> Text { "{metres(@width)}x{metres(@length)}" }
}

pub Shape is FromText {
  misfit = "must be WIDTHxLENGTH in metres, from 0.01 to 10000, such as 1.2x4"

  fn read(text: Str) -> Shape? {
    (width, length) = text.cut('x')
    Shape {
      width: try Extent.of(try read_metres(width)),
      length: try Extent.of(try read_metres(try length)),
    }
  }
}

pub Rect is Shown {
  fn text(self) -> Text { "{metres(@west)},{metres(@south)},{@shape()}" }
}

pub Rect is FromText {
  misfit = "must be X,Y,WIDTHxLENGTH in metres, to the centimetre, such as 2,3,1.2x4"

  fn read(text: Str) -> Rect? {
    [west, south, shape] = text.split(',').list() else return none
    (try Shape.read(shape)).at(try read_metres(west), try read_metres(south))
  }
}
