// Asking where a crop can go: `check` and `advise`.
import server/scenarios
import ../main { expect_answer, lines, refusal, run, with_empty_plot, with_garden }

test "a proposed bed is judged by all the ground beneath it" with scenarios {
  with_garden(() => {
    _ = run("plant potato west --on 2024-05-10")
    _ = run("plant pea middle --on 2026-05-01")
    _ = run("bed erase west")
    expect run("check tomato 1.5,0,2x4 --on 2027-05-25") == lines([
      "History of the ground at 1.5,0,2x4:",
      "  2024-05-10 to 2025-01-01  #1 potato  at 1.5,0,0.5x4",
      "  2026-05-01 to 2027-01-01  #2 pea     at 2,0,1.5x4",
      "No, tomato shouldn't go there, 2027-05-25 to 2028-01-01:",
      "  resting until 2028-01-01 after #1 potato at 0,0,2x4, 2024-05-10 to 2025-01-01",
    ])

    expect run("check tomato middle")
      .ends_with("Yes, tomato can go there, 2027-03-01 to 2028-01-01.\n")
    expect refusal("check tomato 19,0,2x2").ends_with("outside the plot, which is 20x30")
  })
}

test "a redrawn bed is judged by its new ground, without what was struck out" with scenarios {
  with_empty_plot(() => {
    _ = run("bed draw gate 0,0,2x4")
    _ = run("plant potato gate --on 2024-05-10 --note Sineglazka")
    _ = run("plant cabbage 2,0,2x4 --on 2025-05-20 --until 2025-10-05")
    _ = run("manure 0,0,6x2 --on 2024-10-12")
    _ = run("plant pea gate --on 2026-05-01")
    _ = run("strike 4")
    expect run("bed draw Gate 1,1,2x1")
      == "Redrew 'gate' at 1,1,2x1. It was at 0,0,2x4, where that ground's history stays.\n"
    expect run("check tomato gate --on 2027-05-25") == lines([
      "History of the ground at 1,1,2x1:",
      "  2024-05-10 to 2025-01-01  #1 potato   at 1,1,1x1  Sineglazka",
      "  2024-10-12 to 2025-10-12  #3 manure   all of it",
      "  2025-05-20 to 2025-10-05  #2 cabbage  at 2,1,1x1",
      "No, tomato shouldn't go there, 2027-05-25 to 2028-01-01:",
      "  resting until 2028-01-01 after #1 potato at 0,0,2x4, 2024-05-10 to 2025-01-01",
    ])
  })
}

test "a rest that outlasts the calendar never ends" with scenarios {
  with_garden(() => {
    _ = run("plant potato west --on 2026-05-10")
    _ = run("rest nightshade 9999")
    expect run("check tomato west").contains("  resting for good after #1 potato")
  })
}

test "check and advise judge the days up to --until" with scenarios {
  with_garden(() => {
    _ = run("plant cabbage 0,0,6x4 --on 2027-06-01")
    expect run("check lettuce west --until 2027-06-01")
      .ends_with("Yes, lettuce can go there, 2027-03-01 to 2027-06-01.\n")
    expect run("check lettuce west --until 2027-06-02")
      .contains("No, lettuce shouldn't go there, 2027-03-01 to 2027-06-02:\n  taken by #1")

    in_time = run("advise lettuce dill --until 2027-06-01")
    too_late = run("advise lettuce dill --until 2027-06-02")
    for crop in ["lettuce", "dill"] {
      expect in_time.contains("Places for {crop}, 2027-03-01 to 2027-06-01:\n  1.  east")
      expect too_late.contains("No place suits {crop}, 2027-03-01 to 2027-06-02.\n")
    }
  })
}

test "a crop that's kept past its season needs its ground for longer" with scenarios {
  with_garden(() => {
    _ = run("plant pea 0,0,6x4 --on 2028-04-01")
    expect run("check parsley west").contains("Yes, parsley can go there")
    expect run("check parsley west --until 2028-06-01").contains("No, parsley shouldn't go there")
    expect run("advise parsley").starts_with("Places for parsley")
    expect run("advise parsley --until 2028-06-01").starts_with("No place suits parsley")
  })
}

test "each command that takes --until refuses an impossible one" with scenarios {
  with_garden(() => {
    for (command, place) in [("plant", " west"), ("check", " west"), ("advise", "")] {
      expect refusal("{command} pea{place} --until 2027-03-01")
        == "it has to end after 2027-03-01, the day that it starts"
      expect refusal("{command} currant{place} --until 2027-03-02")
        .ends_with("that date can't be in the future")
    }
  })
}

test "each crop gets its own ranking, with the reasons" with scenarios {
  with_garden(() => {
    _ = run("plant potato west --on 2025-05-10")
    _ = run("plant tomato west --on 2026-05-25")
    _ = run("plant potato middle --on 2021-05-10")
    _ = run("manure 0,0,3x4 --on 2026-10-10")
    expect run("advise potato carrot --on 2027-05-10") == lines([
      "Places for potato, 2027-05-10 to 2028-01-01:",
      "  1.  middle  2,0,2x4  50% freshly manured  no nightshade since 2022-01-01",
      "  2.  east    4,0,2x4  0% freshly manured   no nightshade on record",
      "Ruled out:",
      "  west  resting until 2030-01-01 after #2 tomato at 0,0,2x4, 2026-05-25 to 2027-01-01, and 1 more",
      "",
      "Places for carrot, 2027-05-10 to 2028-01-01:",
      "  1.  east    4,0,2x4  0% freshly manured    no carrot on record",
      "  2.  middle  2,0,2x4  50% freshly manured   no carrot on record",
      "  3.  west    0,0,2x4  100% freshly manured  no carrot on record",
    ])
  })
}

test "a bed that's ruled out isn't promised sooner than all of it is ready" with scenarios {
  with_garden(() => {
    _ = run("plant raspberry 0,0,1x4 --on 2010-05-01 --until 2026-10-01")
    _ = run("plant currant 3,0,1x4 --on 2012-09-20")
    _ = run("plant strawberry 1,0,2x4 --on 2019-08-01 --until 2023-09-01")
    expect run("advise strawberry --on 2027-08-01").ends_with(lines([
      "Ruled out:",
      "  middle  taken by #2 currant at 3,0,1x4, from 2012-09-20, and 1 more",
      "  west    resting until 2030-10-01 after #1 raspberry at 0,0,1x4, 2010-05-01 to 2026-10-01, and 1 more",
    ]))
  })
}

test "advice says so when there's nowhere to go" with scenarios {
  with_garden(() => {
    _ = run("plant raspberry 0,0,6x0.5 --on 2020-05-10")
    expect run("advise pea")
      .starts_with("No place suits pea, 2027-03-01 to 2028-01-01.\nRuled out:\n")
    _ = run("-f new.json init 5x5")
    expect run("-f new.json advise pea") == "There are no beds for pea: see `garden bed draw`.\n"
  })
}

test "advice finds a patch in a bed that's partly ruled out" with scenarios {
  with_garden(() => {
    _ = run("bed draw east 4,0,1x1")
    _ = run("plant potato 0,0,4x1.5 --on 2026-05-10")
    _ = run("trouble blight middle --on 2026-08-10")
    expect run("advise tomato --size 2.5x2") == lines([
      "Places for tomato, 2027-03-01 to 2028-01-01:",
      "  1.  west  0,1.5,2x2.5  0% freshly manured  no nightshade on record",
      "Ruled out:",
      "  east    too small for 2.5x2",
      "  middle  resting until 2030-01-01 after #1 potato at 0,0,4x1.5, 2026-05-10 to 2027-01-01, and 1 more",
    ])
  })
}

test "a patch may be turned, to lie on the manure or to fit a narrow bed" with scenarios {
  expect_answer(
    [
      "bed draw field 0,0,4x3",
      "bed draw tiny 5,0,1x1",
      "bed draw well 7,0,1x3",
      "manure 2,0,1x3 --on 2026-10-10",
      "trouble clubroot 7,0,1x1 --on 2025-08-01",
    ],
    "advise cabbage --size 3x1 --on 2027-05-20",
    [
      "Places for cabbage, 2027-05-20 to 2028-01-01:",
      "  1.  field  2,0,1x3  100% freshly manured  no brassica on record",
      "Ruled out:",
      "  tiny  too small for 3x1",
      "  well  troubled by #2 clubroot (harms brassica) at 7,0,1x1, 2025-08-01 to 2032-08-01",
    ],
  )
}
