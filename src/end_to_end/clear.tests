// Harvesting a whole place at once: `clear`.
import server/scenarios { read_file }
import ../main { expect_answer, expect_mistyped, lines, refusal, run, with_garden }

test "a cleared bed is free for garlic, and rests from that day" with scenarios {
  with_garden(() => {
    _ = run("plant potato 0,0,2x2 --on 2026-05-10")
    _ = run("plant carrot 0,2,2x2 --on 2026-04-25")
    _ = run("plant cabbage middle --on 2026-05-20")
    _ = run("bed erase east")
    expect run("clear west --on 2026-09-20") == lines([
      "Recorded #1 potato at 0,0,2x2, 2026-05-10 to 2026-09-20 (it was 2026-05-10 to 2027-01-01).",
      "Recorded #2 carrot at 0,2,2x2, 2026-04-25 to 2026-09-20 (it was 2026-04-25 to 2027-01-01).",
    ])

    expect run("advise garlic --on 2026-10-05") == lines([
      "Places for garlic, 2026-10-05 to 2028-01-01:",
      "  1.  west  0,0,2x4  0% freshly manured  no onion on record",
      "Ruled out:",
      "  middle  taken by #3 cabbage at 2,0,2x4, 2026-05-20 to 2027-01-01",
    ])

    expect run("check tomato west").contains("resting until 2029-09-20 after #1 potato")
  })
}

test "clearing ends only what went in before the day and still stands, once" with scenarios {
  with_garden(() => {
    _ = run("plant radish 0,0,2x1 --on 2096-04-20 --until 2096-06-01")
    _ = run("plant pea 0,1,2x1 --on 2096-05-01 --until 2096-08-15")
    _ = run("plant lettuce 0,1,2x1 --on 2096-08-15")
    _ = run("plant beet 0,2,2x1 --on 2096-05-15 --until 2096-09-30")
    _ = run("plant carrot 0,0,2x1 --on 2096-08-16")
    _ = run("plant tomato 0,3,2x1 --on 2096-05-25")
    _ = run("strike 6")
    _ = run("manure west --on 2096-04-01")
    _ = run("trouble clubroot west --on 2096-07-01")
    cleared = read_file("garden.json")?.replace("2096-09-30", "2096-08-15")
    left = "Left #3 lettuce at 0,1,2x1, 2096-08-15 to 2097-01-01."
    expect run("clear west --on 2096-08-15") == lines([
      "Recorded #4 beet at 0,2,2x1, 2096-05-15 to 2096-08-15 (it was 2096-05-15 to 2096-09-30).",
      left,
    ])

    expect read_file("garden.json") == cleared
    expect run("clear west --on 2096-08-15") == lines(["Nothing to clear.", left])
    expect read_file("garden.json") == cleared
  })
}

test "clearing leaves a crop that reaches outside the place" with scenarios {
  with_garden(() => {
    _ = run("plant potato 0,0,2.01x2 --on 2026-05-10")
    _ = run("plant onion 0,2,2x2 --on 2026-05-01")
    expect run("clear 0,0,2x4 --on 2026-09-20") == lines([
      "Recorded #2 onion at 0,2,2x2, 2026-05-01 to 2026-09-20 (it was 2026-05-01 to 2027-01-01).",
      "Left #1 potato at 0,0,2.01x2, 2026-05-10 to 2027-01-01.",
    ])
  })
}

test "clearing leaves next season's crops" with scenarios {
  with_garden(() => {
    _ = run("plant garlic 0,0,2x1 --on 2025-10-01")
    _ = run("plant rye 0,1,2x1 --on 2026-08-01")
    _ = run("plant lettuce 0,2,2x1 --on 2026-09-30")
    _ = run("plant carrot 0,3,2x1 --on 2026-10-01")
    expect run("clear west --on 2026-10-20") == lines([
      "Recorded #1 garlic at 0,0,2x1, 2025-10-01 to 2026-10-20 (it was 2025-10-01 to 2027-01-01).",
      "Recorded #3 lettuce at 0,2,2x1, 2026-09-30 to 2026-10-20 (it was 2026-09-30 to 2027-01-01).",
      "Left #2 rye at 0,1,2x1, 2026-08-01 to 2028-01-01.",
      "Left #4 carrot at 0,3,2x1, 2026-10-01 to 2028-01-01.",
    ])
  })
}

test "tidying a bed in spring leaves the garlic, which only remove ends" with scenarios {
  with_garden(() => {
    _ = run("plant garlic 0,0,2x2 --on 2026-10-01")
    expect run("clear west --on 2027-04-15")
      == lines(["Nothing to clear.", "Left #1 garlic at 0,0,2x2, 2026-10-01 to 2028-01-01."])
    expect run("advise carrot --on 2027-05-10").contains("  west  taken by #1 garlic")
    expect run("remove 1 --on 2027-04-15").contains("2026-10-01 to 2027-04-15 (it was")
  })
}

test "crops that wintered are cleared from 1 July, and spring's at any time" with scenarios {
  with_garden(() => {
    _ = run("plant garlic 0,0,2x1 --on 2026-08-01")
    _ = run("plant carrot 0,1,2x1 --on 2026-10-01")
    _ = run("plant radish 0,2,2x1 --on 2027-04-20")
    _ = run("plant garlic 0,3,2x1 --on 2027-04-25")
    expect run("clear west --on 2027-06-30") == lines([
      "Recorded #3 radish at 0,2,2x1, 2027-04-20 to 2027-06-30 (it was 2027-04-20 to 2028-01-01).",
      "Recorded #4 garlic at 0,3,2x1, 2027-04-25 to 2027-06-30 (it was 2027-04-25 to 2028-01-01).",
      "Left #1 garlic at 0,0,2x1, 2026-08-01 to 2028-01-01.",
      "Left #2 carrot at 0,1,2x1, 2026-10-01 to 2028-01-01.",
    ])

    expect run("clear west --on 2027-07-01") == lines([
      "Recorded #1 garlic at 0,0,2x1, 2026-08-01 to 2027-07-01 (it was 2026-08-01 to 2028-01-01).",
      "Recorded #2 carrot at 0,1,2x1, 2026-10-01 to 2027-07-01 (it was 2026-10-01 to 2028-01-01).",
    ])
  })
}

test "clearing leaves bushes and strawberries, even those that were dug out later" with scenarios {
  with_garden(() => {
    _ = run("plant strawberry 0,0,2x1 --on 2026-05-01")
    _ = run("plant currant 0,1,2x1 --on 2012-09-20")
    _ = run("plant raspberry 0,2,2x1 --on 2020-05-01 --until 2026-11-01")
    saved = read_file("garden.json")
    expect run("clear west --on 2026-10-20") == lines([
      "Nothing to clear.",
      "Left #1 strawberry at 0,0,2x1, from 2026-05-01.",
      "Left #2 currant at 0,1,2x1, from 2012-09-20.",
      "Left #3 raspberry at 0,2,2x1, 2020-05-01 to 2026-11-01.",
    ])

    expect read_file("garden.json") == saved
  })
}

test "clearing is dated today, and takes a crop that was kept past its season" with scenarios {
  with_garden(() => {
    _ = run("plant parsley west --on 2026-05-10 --until 2027-06-01")
    expect run("clear west") == lines([
      "Recorded #1 parsley at 0,0,2x4, 2026-05-10 to 2027-03-01 (it was 2026-05-10 to 2027-06-01).",
    ])
  })
}

test "the calendar's last season can be cleared, though its crops have no end" with scenarios {
  with_garden(() => {
    _ = run("plant pea 0,0,2x2 --on 9999-05-01")
    _ = run("plant garlic 0,2,2x2 --on 9999-10-01")
    expect run("clear west --on 9999-12-31") == lines([
      "Recorded #1 pea at 0,0,2x2, 9999-05-01 to 9999-12-31 (it was from 9999-05-01).",
      "Left #2 garlic at 0,2,2x2, from 9999-10-01.",
    ])
  })
}

test "a crop that has already ended isn't cleared or mentioned" with scenarios {
  expect_answer(
    ["bed draw gate 0,0,2x4", "plant potato gate --on 2025-05-10"],
    "clear gate --on 2026-09-20",
    ["Nothing to clear."],
  )
}

test "a place to clear is refused as one to manure would be" with scenarios {
  with_garden(() => {
    _ = run("plant potato west --on 2026-05-10")
    expect refusal("clear shed --on 2026-09-20")
      == "there's no bed called 'shed' (see `garden beds`)"
    expect refusal("clear 0,0,20.01x4 --on 2026-09-20") == refusal("manure 0,0,20.01x4")
    for command in ["clear", "clear 1,2,3", "clear west --on 2026-09-31"] {
      expect_mistyped(command)
    }
  })
}
