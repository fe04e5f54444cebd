import ./samples { date }

test "a wish's size and dates are read in order" {
  expect Wish.read("Radish,1x2.5,2027-04-20,2027-06-01") == Wish {
    crop: Name("radish"),
    size: Shape { width: 100, length: 250 },
    from: date("2027-04-20"),
    until: date("2027-06-01"),
  }
}

test "every wish reads back as it was written" (size: Shape?, from: Date?, until: Date?) {
  // The first part is the crop, whatever it looks like.
  crop = Name(each("pea", "sweet pea", "2x4", "2027-04-20"))
  wish = Wish { crop, size, from, until: if from is none { none } else { until } }
  expect Wish.read("{wish}") == wish
}

test "a malformed wish is refused" {
  text = each(
    "",
    ",1x2",
    "pea,",
    "pea,,2027-04-20",
    "pea,1x2,",
    "pea,0x2",
    "pea,1.001x2",
    "pea,1x2,1x2",
    "pea,2027-02-29",
    "pea,2027-04-20,1x2",
    "pea,1x2,,2027-06-01",
    "pea,2027-04-20,2027-06-01,2027-07-01",
    "pea,1x2,2027-04-20,2027-06-01,",
  )

  expect Wish.read(text) is none
}
