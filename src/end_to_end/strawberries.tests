// Replacing strawberry rows: `strawberries`, `row-life` and `plant --replaces`.
import server/scenarios
import ../main { expect_answer, expect_mistyped, lines, refusal, run, with_garden }

fn expect_schedule(commands: [Str], expected: [Str]) {
  expect_answer(commands, "strawberries", expected)
}

// Row #2 replaced #1, and was itself replaced by #3 and dug out while #1 still stood.
const three_rows: List<Str> = [
  "bed draw next 4,0,1x4",
  "plant strawberry 0,0,1x4 --on 2015-08-01",
  "plant strawberry 1,0,1x4 --on 2019-08-01 --replaces 1",
  "plant strawberry 2,0,1x4 --on 2090-08-15 --replaces 2",
  "remove 2 --on 2024-08-01",
]

test "the schedule follows the gardener's row life" with scenarios {
  with_garden(() => {
    expect run("strawberries") == "No strawberry rows are standing.\n"
    _ = run("plant strawberry west --on 2021-08-15")
    _ = run("plant strawberry middle --on 2025-08-15")
    expect run("strawberries") == lines([
      "#1 strawberry at 0,0,2x4, planted 2021-08-15, overdue since 2025:",
      "  plant its replacement on 2027-08-01 in 'east', at 4,0,2x4",
      "#2 strawberry at 2,0,2x4, planted 2025-08-15, due in 2029:",
      "  all the room for a patch of 2x4 is promised to the rows above: place them elsewhere, or draw another bed",
    ])

    expect run("row-life 7") == "A strawberry row is now kept for 7 years.\n"
    expect run("strawberries").contains("due in 2028:\n  plant its replacement on 2028-08-01")
    expect_mistyped("row-life 0")
  })
}

test "strawberries follow garlic on the day that it's lifted" with scenarios {
  expect_schedule(
    [
      "bed draw next 2,0,1x4",
      "plant strawberry 0,0,1x4 --on 2090-08-15",
      "plant garlic next --on 2093-10-05 --until 2094-08-02",
    ],
    [
      "#1 strawberry at 0,0,1x4, planted 2090-08-15, due in 2094:",
      "  plant its replacement on 2094-08-02 in 'next', at 2,0,1x4",
    ],
  )
}

test "31 August is in time for a row, and 1 September isn't" with scenarios {
  expect_schedule(
    [
      "bed draw gate 3,0,1x4",
      "bed draw well 5,0,1x4",
      "plant strawberry 0,0,1x4 --on 2090-08-15",
      "plant strawberry 1,0,1x4 --on 2090-08-16",
      "plant onion gate --on 2094-05-01 --until 2094-09-01",
      "plant onion well --on 2094-05-01 --until 2094-08-31",
    ],
    [
      "#1 strawberry at 0,0,1x4, planted 2090-08-15, due in 2094:",
      "  plant its replacement on 2094-08-31 in 'well', at 5,0,1x4",
      "#2 strawberry at 1,0,1x4, planted 2090-08-16, due in 2094:",
      "  plant its replacement on 2095-08-01 in 'gate', at 3,0,1x4",
    ],
  )
}

test "a row waits for the last of a rest and a trouble, years after it's due" with scenarios {
  expect_schedule(
    [
      "bed draw next 2,0,1x4",
      "rest rose 72",
      "plant strawberry 0,0,1x4 --on 2090-08-15",
      "plant raspberry 2,0,1x2 --on 2015-04-20 --until 2024-08-15",
      "trouble wilt 2,3,1x1 --on 2091-08-09",
    ],
    [
      "#1 strawberry at 0,0,1x4, planted 2090-08-15, due in 2094:",
      "  plant its replacement on 2096-08-15 in 'next', at 2,0,1x4",
    ],
  )
}

test "an earlier day beats a better place for a row" with scenarios {
  expect_schedule(
    [
      "bed draw gate 3,0,1x4",
      "bed draw well 5,0,1x4",
      "plant strawberry 0,0,1x4 --on 2090-08-15",
      "plant raspberry well --on 2015-04-20 --until 2024-08-15",
      "trouble wilt well --on 2089-08-05",
      "plant onion gate --on 2094-05-01 --until 2094-08-06",
    ],
    [
      "#1 strawberry at 0,0,1x4, planted 2090-08-15, due in 2094:",
      "  plant its replacement on 2094-08-05 in 'well', at 5,0,1x4",
    ],
  )
}

test "manure is judged on the day that the row goes in" with scenarios {
  expect_schedule(
    [
      "bed draw gate 3,0,1x4",
      "bed draw well 5,0,1x4",
      "crop strawberry rose --manure likes",
      "plant strawberry 0,0,1x4 --on 2090-08-15",
      "plant onion 3,0,3x4 --on 2094-05-01 --until 2094-08-10",
      "manure gate --on 2093-08-05",
      "manure well --on 2094-08-10",
    ],
    [
      "#1 strawberry at 0,0,1x4, planted 2090-08-15, due in 2094:",
      "  plant its replacement on 2094-08-10 in 'well', at 5,0,1x4",
    ],
  )
}

test "a row is told when the rows above have all its room" with scenarios {
  expect_schedule(
    [
      "bed draw long 0,0,1x6",
      "bed draw short 2,0,1x3",
      "plant strawberry 5,0,1x3 --on 2090-08-10",
      "plant strawberry 7,0,1x6 --on 2090-08-15",
      "plant strawberry 9,0,1x7 --on 2090-08-20",
    ],
    [
      "#1 strawberry at 5,0,1x3, planted 2090-08-10, due in 2094:",
      "  plant its replacement on 2094-08-01 in 'long', at 0,0,1x3",
      "#2 strawberry at 7,0,1x6, planted 2090-08-15, due in 2094:",
      "  all the room for a patch of 1x6 is promised to the rows above: place them elsewhere, or draw another bed",
      "#3 strawberry at 9,0,1x7, planted 2090-08-20, due in 2094:",
      "  no bed will have a free, rested patch of 1x7: draw another bed",
    ],
  )
}

test "the schedule doesn't count on a replaced row being dug out" with scenarios {
  expect_schedule(
    [
      "bed draw old 0,0,1x4",
      "bed draw next 2,0,1x4",
      "plant strawberry old --on 2090-08-15",
      "plant strawberry next --on 2094-08-12 --replaces 1",
    ],
    [
      "#1 strawberry at 0,0,1x4, planted 2090-08-15, due in 2094:",
      "  remove it once its replacement is in: #2 strawberry at 2,0,1x4, from 2094-08-12",
      "#2 strawberry at 2,0,1x4, planted 2094-08-12, due in 2098:",
      "  no bed will have a free, rested patch of 1x4: draw another bed",
    ],
  )
}

test "a row that outlasts the calendar isn't blamed on the beds" with scenarios {
  with_garden(() => {
    _ = run("plant strawberry west --on 2023-08-15")
    _ = run("row-life 7976")
    expect run("strawberries").contains("plant its replacement on 9999-08-01")
    _ = run("row-life 7977")
    expect run("strawberries")
      .ends_with("due in 10000:\n  the calendar ends before it can be replaced\n")
  })
}

test "a row whose replacement is recorded doesn't get a second one" with scenarios {
  with_garden(() => {
    _ = run("plant strawberry west --on 2023-08-15")
    _ = run("plant strawberry east --on 2027-08-01 --replaces 1")
    expect run("strawberries") == lines([
      "#1 strawberry at 0,0,2x4, planted 2023-08-15, due in 2027:",
      "  remove it once its replacement is in: #2 strawberry at 4,0,2x4, from 2027-08-01",
      "#2 strawberry at 4,0,2x4, planted 2027-08-01, due in 2031:",
      "  plant its replacement on 2031-08-01 in 'middle', at 2,0,2x4",
    ])

    expect refusal("plant pea middle --replaces 1").starts_with("--replaces needs")
    expect refusal("plant strawberry middle --replaces 2").starts_with("--replaces needs")
    _ = run("strike 2")
    expect run("strawberries").contains("plant its replacement on 2027-08-01")
  })
}

test "a row is still replaced when the row between is dug out" with scenarios {
  expect_schedule(three_rows, [
    "#1 strawberry at 0,0,1x4, planted 2015-08-01, overdue since 2019:",
    "  remove it once its replacement is in: #3 strawberry at 2,0,1x4, from 2090-08-15",
    "#3 strawberry at 2,0,1x4, planted 2090-08-15, due in 2094:",
    "  plant its replacement on 2094-08-01 in 'next', at 4,0,1x4",
  ])
}

test "a plan doesn't warn about a row whose replacement was replaced" with scenarios {
  expect_answer(three_rows, "plan currant", [
    "Plan:",
    "  1.  currant  next  4,0,1x4  from 2027-03-01  0% freshly manured",
    "Warning: the replacement of #3 loses its place.",
  ])
}
