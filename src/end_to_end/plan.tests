// Sharing out the beds among wishes: `plan`, its warnings, and `plan --record`.
import server/scenarios
import ../main { expect_answer, expect_mistyped, lines, refusal, run, with_empty_plot, with_garden }

test "one wish follows another, and those with no place are told why" with scenarios {
  expect_answer(
    ["bed draw gate 0,0,2x4", "trouble blight 1,1,1x1 --on 2026-08-01"],
    "plan radish,2027-04-20,2027-06-01 cabbage cucumber potato --on 2027-06-01",
    [
      "Plan:",
      "  1.  radish    gate  0,0,2x4  2027-04-20 to 2027-06-01  0% freshly manured",
      "  3.  cucumber  gate  0,0,2x4  2027-06-01 to 2028-01-01  0% freshly manured",
      "No place:",
      "  2.  cabbage  all its room is promised to the wishes above",
      "  4.  potato   no bed suits it",
    ],
  )
}

test "a wish leaves its best bed to a later one that has no other" with scenarios {
  expect_answer(
    [
      "bed draw gate 0,0,2x4",
      "bed draw well 3,0,2x4",
      "plant turnip gate --on 2025-05-10",
      "manure well --on 2026-10-10",
    ],
    "plan potato cabbage --on 2027-05-10",
    [
      "Plan:",
      "  1.  potato   gate  0,0,2x4  2027-05-10 to 2028-01-01  0% freshly manured",
      "  2.  cabbage  well  3,0,2x4  2027-05-10 to 2028-01-01  100% freshly manured",
    ],
  )
}

test "a wish spares the later ones where beds overlap" with scenarios {
  expect_answer(
    ["bed draw all 0,0,4x4", "bed draw east 2,0,2x4", "bed draw west 0,0,2x4"],
    "plan pea beet onion --on 2027-05-10",
    [
      "Plan:",
      "  1.  pea   east  2,0,2x4  2027-05-10 to 2028-01-01  0% freshly manured",
      "  2.  beet  west  0,0,2x4  2027-05-10 to 2028-01-01  0% freshly manured",
      "No place:",
      "  3.  onion  all its room is promised to the wishes above",
    ],
  )
}

test "sparing the next wish beats sparing two after it" with scenarios {
  expect_answer(
    [
      "bed draw big 0,0,3x3",
      "bed draw long 4,0,1x4",
      "bed draw wide 4,0,2x2",
      "trouble wet big --on 2026-05-01 --harms onion --harms carrot",
    ],
    "plan pea beet,3x3 onion,1x4 carrot,2x2",
    [
      "Plan:",
      "  1.  pea   long  4,0,1x4  2027-03-01 to 2028-01-01  0% freshly manured",
      "  2.  beet  big   0,0,3x3  2027-03-01 to 2028-01-01  0% freshly manured",
      "No place:",
      "  3.  onion   all its room is promised to the wishes above",
      "  4.  carrot  all its room is promised to the wishes above",
    ],
  )
}

test "wishes start today, share a bed, and can name a crop twice" with scenarios {
  expect_answer(["bed draw gate 0,0,2x4"], "plan pea,1x4 Pea,4x1", [
    "Plan:",
    "  1.  pea  gate  0,0,1x4  2027-03-01 to 2028-01-01  0% freshly manured",
    "  2.  pea  gate  1,0,1x4  2027-03-01 to 2028-01-01  0% freshly manured",
  ])
}

test "a wish leaves time for the rest before a relative that was typed first" with scenarios {
  expect_answer(
    ["bed draw gate 0,0,2x4"],
    "plan tomato,2030-06-01 potato,2027-05-10,2027-06-02 potato,2027-05-10,2027-06-01",
    [
      "Plan:",
      "  1.  tomato  gate  0,0,2x4  2030-06-01 to 2031-01-01  0% freshly manured",
      "  3.  potato  gate  0,0,2x4  2027-05-10 to 2027-06-01  0% freshly manured",
      "No place:",
      "  2.  potato  all its room is promised to the wishes above",
    ],
  )
}

test "a plan says what it would cost the strawberry schedule" with scenarios {
  expect_answer(
    [
      "bed draw long 3,0,1x4",
      "bed draw short 5,0,1x2",
      "plant strawberry 0,0,1x4 --on 2093-08-10",
      "plant strawberry 1,0,1x2 --on 2093-08-11",
    ],
    "plan potato,1x4 currant --on 2097-05-10",
    [
      "Plan:",
      "  1.  potato   long   3,0,1x4  2097-05-10 to 2098-01-01  0% freshly manured",
      "  2.  currant  short  5,0,1x2  from 2097-05-10           0% freshly manured",
      "Warning: the replacement of #1 slips from 2097-08-01 to 2098-08-01.",
      "Warning: the replacement of #2 loses its place.",
    ],
  )
}

test "a replacement that only moves, or had no place anyway, gets no warning" with scenarios {
  expect_answer(
    [
      "bed draw gate 3,0,1x4",
      "bed draw well 5,0,1x4",
      "plant strawberry 0,0,1x4 --on 2023-08-10",
      "plant strawberry 1,0,1x5 --on 2023-08-11",
    ],
    "plan pea",
    ["Plan:", "  1.  pea  gate  3,0,1x4  2027-03-01 to 2028-01-01  0% freshly manured"],
  )
}

test "a replacement that would go in sooner gets no warning" with scenarios {
  expect_answer(
    [
      "bed draw gate 3,0,1x4",
      "bed draw well 5,0,1x4",
      "plant strawberry 0,0,1x4 --on 2023-08-10",
      "plant strawberry 1,0,1x2 --on 2023-08-11",
      "plant onion well",
    ],
    "plan currant,1x1",
    [
      "Plan:",
      "  1.  currant  gate  3,0,1x1  from 2027-03-01  0% freshly manured",
      "Warning: the replacement of #1 slips from 2027-08-01 to 2028-08-01.",
    ],
  )
}

test "a wished-for row joins the schedule, and warnings come last, oldest first" with scenarios {
  expect_answer(
    [
      "bed draw gate 3,0,1x4",
      "bed draw well 5,0,1x4",
      "plant strawberry 0,0,1x4 --on 2029-08-11",
      "plant strawberry 1,0,1x4 --on 2029-08-10",
    ],
    "plan strawberry,2027-08-01 pea,9x9",
    [
      "Plan:",
      "  1.  strawberry  gate  3,0,1x4  from 2027-08-01  0% freshly manured",
      "No place:",
      "  2.  pea  no bed suits it",
      "Warning: the replacement of #2 loses its place.",
      "Warning: the replacement of #1 loses its place.",
    ],
  )
}

test "with no beds, no bed suits a wish" with scenarios {
  expect_answer([], "plan pea", ["No place:", "  1.  pea  no bed suits it"])
}

test "a wish is refused as advise would refuse it, unless it's mistyped" with scenarios {
  with_garden(() => {
    expect refusal("plan pea peas") == refusal("advise peas")
    expect refusal("plan pea,2027-05-10,2027-05-10")
      == refusal("advise pea --on 2027-05-10 --until 2027-05-10")
    expect refusal("plan currant,2026-05-10,2027-03-02")
      == refusal("advise currant --on 2026-05-10 --until 2027-03-02")
    for command in ["plan", "plan pea radish,2027-04-20,1x2 --on 2027-05-10", "plan peas pea,"] {
      expect_mistyped(command)
    }
  })
}

test "a plan is recorded as it's printed, in the order typed" with scenarios {
  with_empty_plot(() => {
    _ = run("bed draw field 0,0,4x4")
    _ = run("bed draw strip 5,0,1x4")
    _ = run("bed draw yard 7,0,1x1")
    _ = run("manure 2,0,2x4 --on 2026-10-10")
    _ = run("plant parsley yard --on 2026-05-01")
    expect run("plan pea potato,2x4 pumpkin,2x4,2027-05-25 currant,1x1 --on 2027-05-10 --record")
      == lines([
        "Plan:",
        "  1.  pea      strip  5,0,1x4  2027-05-10 to 2028-01-01  0% freshly manured",
        "  2.  potato   field  2,0,2x4  2027-05-10 to 2028-01-01  100% freshly manured",
        "  3.  pumpkin  field  0,0,2x4  2027-05-25 to 2028-01-01  0% freshly manured",
        "  4.  currant  yard   7,0,1x1  from 2027-05-10           0% freshly manured",
        "Recorded #3 pea at 5,0,1x4, 2027-05-10 to 2028-01-01.",
        "Recorded #4 potato at 2,0,2x4, 2027-05-10 to 2028-01-01.",
        "Recorded #5 pumpkin at 0,0,2x4, 2027-05-25 to 2028-01-01.",
        "Recorded #6 currant at 7,0,1x1, from 2027-05-10.",
      ])

    expect run("history field") == lines([
      "History of the ground at 0,0,4x4:",
      "  2026-10-10 to 2027-10-10  #1 manure   at 2,0,2x4",
      "  2027-05-10 to 2028-01-01  #4 potato   at 2,0,2x4",
      "  2027-05-25 to 2028-01-01  #5 pumpkin  at 0,0,2x4",
    ])
  })
}

test "a recorded plan keeps its warnings, and the records follow them" with scenarios {
  with_garden(() => {
    _ = run("plant strawberry west --on 2023-08-15")
    answer = run("plan pea beet")
    expect answer.ends_with("Warning: the replacement of #1 slips from 2027-08-01 to 2028-08-01.\n")
    expect run("plan pea beet --record")
      == answer + lines([
        "Recorded #2 pea at 4,0,2x4, 2027-03-01 to 2028-01-01.",
        "Recorded #3 beet at 2,0,2x4, 2027-03-01 to 2028-01-01.",
      ])
  })
}

test "a plan that leaves a wish out isn't recorded, and the first such is named" with scenarios {
  with_empty_plot(() => {
    _ = run("bed draw gate 0,0,2x4")
    _ = run("trouble blight 1,1,1x1 --on 2026-08-01")
    expect refusal(
      "plan radish,2027-04-20,2027-06-01 cabbage cucumber potato --on 2027-06-01 --record"
    ) == "there's no place for cabbage, so nothing was recorded (leave out --record to see why)"
    expect refusal("plan pea potato --record").starts_with("there's no place for potato,")
  })
}
