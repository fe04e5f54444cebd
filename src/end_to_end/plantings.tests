// Recording what grew, and reading it back: `plant`, `remove`, `strike` and `history`.
import server/scenarios { read_file }
import ../main { expect_mistyped, lines, refusal, run, with_garden }

test "a planting is dated today, and can't overlap another" with scenarios {
  with_garden(() => {
    expect run("plant Potato west") == "Recorded #1 potato at 0,0,2x4, 2027-03-01 to 2028-01-01.\n"
    expect refusal("plant pea 1,1,3x1 --on 2027-06-01")
      == "that ground is taken by #1 potato at 0,0,2x4, 2027-03-01 to 2028-01-01"
    expect refusal("plant potatoes east").starts_with("there's no crop called 'potatoes'")
    expect_mistyped("plant pea east --on 2027-02-29")
  })
}

test "today is the gardener's own date" with scenarios {
  with_garden(() => {
    expect run("TZ=HST10 plant pea west").contains("2027-02-28 to")
  })
}

test "a planting that goes against the advice is recorded, with a warning" with scenarios {
  with_garden(() => {
    _ = run("plant potato west --on 2026-05-10")
    expect run("plant potato west --on 2025-05-10") == lines([
      "Recorded #2 potato at 0,0,2x4, 2025-05-10 to 2026-01-01.",
      "Warning: this goes against the advice:",
      "  has to rest before #1 potato at 0,0,2x4, 2026-05-10 to 2027-01-01",
    ])
  })
}

test "a planting's warning lists every obstacle, oldest first" with scenarios {
  with_garden(() => {
    _ = run("plant potato west --on 2026-05-10")
    _ = run("trouble blight west --on 2026-08-10")
    expect run("plant tomato west --on 2027-05-25") == lines([
      "Recorded #3 tomato at 0,0,2x4, 2027-05-25 to 2028-01-01.",
      "Warning: this goes against the advice:",
      "  resting until 2030-01-01 after #1 potato at 0,0,2x4, 2026-05-10 to 2027-01-01",
      "  troubled by #2 blight (harms nightshade) at 0,0,2x4, 2026-08-10 to 2029-08-10",
    ])
  })
}

test "a bush holds its ground until it's recorded as removed" with scenarios {
  with_garden(() => {
    _ = run("plant currant west --on 2009-09-20")
    expect refusal("plant pea west")
      == "that ground is taken by #1 currant at 0,0,2x4, from 2009-09-20"
    expect refusal("remove 1 --on 2027-03-02").ends_with("that date can't be in the future")
    expect refusal("remove 1 --on 2009-09-20")
      == "it has to end after 2009-09-20, the day that it starts"
    expect run("remove 1")
      == "Recorded #1 currant at 0,0,2x4, 2009-09-20 to 2027-03-01 (it was from 2009-09-20).\n"
    _ = run("plant pea west")
    expect run("history west").contains("#1 currant")
  })
}

test "a bush keeps even a corner of its ground from plans far ahead" with scenarios {
  with_garden(() => {
    _ = run("plant currant 0,0,1x1 --on 1985-09-20")
    expect refusal("plant pea 0.99,0.99,2x2 --on 2097-05-01").contains("taken by #1 currant")
    expect refusal("remove 1 --on 2097-05-01").ends_with("that date can't be in the future")
  })
}

test "a harvest can't be moved past the next planting" with scenarios {
  with_garden(() => {
    _ = run("plant radish west --on 2026-04-20 --until 2026-05-25")
    _ = run("plant bean west --on 2026-06-01")
    expect refusal("remove 1 --on 2026-06-02").starts_with("that ground is taken by #2 bean")
    _ = run("remove 1 --on 2026-06-01")
  })
}

test "an end that has passed is only corrected to a date that's typed" with scenarios {
  with_garden(() => {
    _ = run("plant potato west --on 2023-05-10 --until 2023-09-07")
    _ = run("plant parsley middle --on 2026-05-10")
    _ = run("trouble blight east --on 2024-02-28")
    for command in ["remove 1", "remove 2", "cure 3"] {
      expect refusal(command).starts_with("that has already ended, so give --on to correct")
      expect run("{command} --on 2027-03-01").contains(" to 2027-03-01 (it was")
      expect run(command).ends_with(" to 2027-03-01).\n")
    }

    _ = run("manure west --on 2020-10-01")
    expect refusal("remove 4").starts_with("that isn't a planting")
    expect refusal("cure 4").starts_with("that isn't a soil trouble")
  })
}

test "a later harvest warns of a relative whose rest it spoils, just once" with scenarios {
  with_garden(() => {
    _ = run("plant onion west --on 2093-05-01 --until 2093-08-01")
    _ = run("plant garlic 0,0,2x2 --on 2096-09-15")
    _ = run("plant garlic 0,2,2x2 --on 2096-09-20")
    expect run("remove 1 --on 2093-09-20") == lines([
      "Recorded #1 onion at 0,0,2x4, 2093-05-01 to 2093-09-20 (it was 2093-05-01 to 2093-08-01).",
      "Warning: #2 garlic at 0,0,2x2, 2096-09-15 to 2098-01-01, now goes against the advice:",
      "  resting until 2096-09-20 after #1 onion at 0,0,2x4, 2093-05-01 to 2093-09-20",
    ])

    expect run("remove 1 --on 2093-09-21") == lines([
      "Recorded #1 onion at 0,0,2x4, 2093-05-01 to 2093-09-21 (it was 2093-05-01 to 2093-09-20).",
      "Warning: #3 garlic at 0,2,2x2, 2096-09-20 to 2098-01-01, now goes against the advice:",
      "  resting until 2096-09-21 after #1 onion at 0,0,2x4, 2093-05-01 to 2093-09-21",
    ])
  })
}

test "a mistake that's struck out frees its ground, and stays in the file" with scenarios {
  with_garden(() => {
    _ = run("plant currant west")
    expect run("strike 1") == "Struck out #1 currant at 0,0,2x4, from 2027-03-01.\n"
    expect run("history west") == "Nothing is recorded at 0,0,2x4.\n"
    expect read_file("garden.json")?.contains(`"is_struck": true`) == true
    expect run("plant pea west").starts_with("Recorded #2 pea")
    expect refusal("remove 1") == "record #1 was struck out"
    for number in [0, 3, Int.min_value()] {
      expect refusal("strike {number}") == "there's no record #{number} (see `garden history`)"
    }
  })
}

test "history stays with the ground when beds change" with scenarios {
  with_garden(() => {
    _ = run("plant cabbage middle --on 2025-05-20 --until 2025-10-05")
    _ = run("plant potato west --on 2024-05-10 --note 'Sineglazka, a poor year'")
    _ = run("plant pea east --on 2026-05-01")
    before = run("history")
    _ = run("bed rename west gate")
    _ = run("bed draw gate 1,1,3x2")
    _ = run("bed erase middle")
    expect run("history") == before
    expect run("history gate") == lines([
      "History of the ground at 1,1,3x2:",
      "  2024-05-10 to 2025-01-01  #2 potato   at 1,1,1x2  Sineglazka, a poor year",
      "  2025-05-20 to 2025-10-05  #1 cabbage  at 2,1,2x2",
    ])

    expect run("history 4,0,1x1").ends_with("#3 pea  all of it\n")
    expect run("history 6,0,1x1") == "Nothing is recorded at 6,0,1x1.\n"
  })
}
