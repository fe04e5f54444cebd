import ./samples { rect }

test "a rectangle is read in metres" {
  expect rect("2,3.5,1.25x4") == Rect { west: 200, south: 350, east: 325, north: 750 }
  expect "{rect("10.00,0,1.20x100")}" == "10,0,1.2x100"
}

test "a malformed rectangle is refused, and never rounded" {
  text = each(
    "",
    "1,2",
    "1,2,3",
    "1,2,3x",
    "1,2,3x4x5",
    "1,2,3x4,5",
    "1,2,0x4",
    "-1,2,3x4",
    "1,2,-3x4",
    "1,2,3.001x4",
    "9999,0,2x2",
    "0,0,99999999999999999999x1",
  )

  expect Rect.read(text) is none
}

test "every rectangle reads back as it was written" (area: Rect) {
  expect Rect.read("{area}") == area
}

test "neighbours don't overlap until they share a centimetre" {
  expect not rect("0,0,1x1").overlaps(rect(each("1,0,1x1", "0,1,1x1", "1,1,1x1")))
  expect rect("0,0,1x1").overlaps(rect("0.99,0.99,1x1"))
  expect rect("0,2,5x1").overlaps(rect("2,0,1x5"))
}

test "a rectangle contains what reaches its edges, and no more" {
  bed = rect("1,1,2x2")
  expect bed.contains(bed)
  expect not bed.contains(rect(each("0.99,1,1x1", "1,0.99,1x1", "2,2,1.01x1", "2,2,1x1.01")))
}

test "the ground that two rectangles share" {
  expect rect("0,2,5x1").shared_with(rect("2,0,1x5")) == rect("2,2,1x1")
  expect rect("0,0,1x1").shared_with(rect("1,0,1x1")) is none
}

test "ground that's covered twice counts once" {
  bed = rect("0,0,2x2")
  expect bed.percent_under([]) == 0
  expect bed.percent_under([rect("0,0,1x2"), rect("0,0,1x2"), rect("0,1,5x5")]) == 75
  expect rect("0,0,10000x10000").percent_under([rect("0,0,10000x10000")]) == 100
}

type Small = Int where 0 <= it <= 5

test "coverage agrees with counting the squares" (corners: List<(Small, Small, Small, Small)>) {
  covers = corners.map(((x, y, wide, long)) => Rect {
    west: x,
    south: y,
    east: x + wide + 1,
    north: y + long + 1,
  })

  var squares = 0
  for x in 1..8 {
    for y in 2..7 {
      if covers.any(cover => cover.west <= x < cover.east and cover.south <= y < cover.north) {
        squares += 1
      }
    }
  }

  expect Rect { west: 1, south: 2, east: 8, north: 7 }.percent_under(covers) == 100 * squares / 35
}
