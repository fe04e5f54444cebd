// Recording what happened to the soil: `manure`, `trouble` and `cure`.
import server/scenarios
import ../main { lines, refusal, run, with_garden }
import ../troubles { CommonTrouble }

test "manure and troubles share ground with plantings" with scenarios {
  with_garden(() => {
    _ = run("plant cabbage west --on 2025-05-20")
    _ = run("manure 0,0,6x2 --on 2024-10-12 --note horse")
    _ = run("trouble clubroot west --on 2025-08-01")
    _ = run("trouble wireworm west --on 2025-09-01 --harms nightshade --harms carrot --years 2")
    _ = run("trouble waterlogged 0,3,6x1")
    expect run("history west") == lines([
      "History of the ground at 0,0,2x4:",
      "  2024-10-12 to 2025-10-12  #2 manure                               at 0,0,2x2  horse",
      "  2025-05-20 to 2026-01-01  #1 cabbage                              all of it",
      "  2025-08-01 to 2032-08-01  #3 clubroot (harms brassica)            all of it",
      "  2025-09-01 to 2027-09-01  #4 wireworm (harms nightshade, carrot)  all of it",
      "  from 2027-03-01           #5 waterlogged (harms every family)     at 0,3,2x1",
    ])
  })
}

test "only a trouble can be cured, and it has to harm real families" with scenarios {
  with_garden(() => {
    _ = run("plant currant west --on 2020-09-20")
    _ = run("trouble sour west --on 2026-05-01")
    expect refusal("cure 1").starts_with("that isn't a soil trouble: #1 currant")
    expect refusal("remove 2").starts_with("that isn't a planting: #2 sour")
    expect refusal("cure 2 --on 2026-05-01").starts_with("it has to end after 2026-05-01")
    expect refusal("trouble scab west --years 0").starts_with("it has to end after 2027-03-01")
    expect refusal("trouble scab west --harms potato").starts_with("there's no family called")
    expect run("cure 2").ends_with("2026-05-01 to 2027-03-01 (it was from 2026-05-01).\n")
  })
}

test "a trouble's options win over what's usual, and a cure frees its ground" with scenarios {
  with_garden(() => {
    expect run("trouble blight west --on 2026-08-10 --harms rose --note 'by the gate'")
      == "Recorded #1 blight (harms rose) at 0,0,2x4, 2026-08-10 to 2029-08-10.\n"
    expect run("trouble Blight east --years 9")
      == "Recorded #2 blight (harms nightshade) at 4,0,2x4, 2027-03-01 to 2036-03-01.\n"
    expect run("history west").ends_with("all of it  by the gate\n")

    _ = run("cure 2 --on 2028-05-10")
    expect run("check potato east --on 2028-05-09").contains("troubled by #2 blight")
    expect run("check potato east --on 2028-05-10").contains("Yes, potato can go there")
  })
}

test "each common trouble has its usual families and years" with scenarios {
  usual = [
    ("blight", "nightshade", 3),
    ("clubroot", "brassica", 7),
    ("potato-nematode", "nightshade", 7),
    ("white-rot", "onion", 15),
    ("wilt", "nightshade, rose", 5),
  ]

  expect usual.size == CommonTrouble.all.size
  with_garden(() => {
    for (trouble, families, years) in usual {
      expect run("trouble {trouble} west").ends_with(
        " {trouble} (harms {families}) at 0,0,2x4, 2027-03-01 to {2027 + years}-03-01.\n"
      )
    }
  })
}

test "wilt keeps out both of the families that it harms, and no other" with scenarios {
  with_garden(() => {
    _ = run("trouble wilt west")
    for crop in ["eggplant", "strawberry", "raspberry"] {
      expect run("check {crop} west").contains("troubled by #1 wilt")
    }

    expect run("check currant west").contains("Yes, currant can go there")
  })
}

test "a trouble warns of each planting to come that it harms, in order of number" with scenarios {
  with_garden(() => {
    _ = run("plant cabbage 0,0,2x2 --on 2097-05-10")
    _ = run("plant pea 0,2,2x1 --on 2097-05-10")
    _ = run("plant radish 1,3,2x1 --on 2096-04-20")
    _ = run("plant cabbage west --on 2026-05-20")
    planned = run("history 1,3,2x1")
    expect run("trouble clubroot west --on 2026-08-01 --years 80") == lines([
      "Recorded #5 clubroot (harms brassica) at 0,0,2x4, 2026-08-01 to 2106-08-01.",
      "Warning: #1 cabbage at 0,0,2x2, 2097-05-10 to 2098-01-01, now goes against the advice:",
      "  troubled by #5 clubroot (harms brassica) at 0,0,2x4, 2026-08-01 to 2106-08-01",
      "Warning: #3 radish at 1,3,2x1, 2096-04-20 to 2097-01-01, now goes against the advice:",
      "  troubled by #5 clubroot (harms brassica) at 0,0,2x4, 2026-08-01 to 2106-08-01",
    ])

    expect run("history west").contains("#5 clubroot")
    _ = run("strike 5")
    expect run("history 1,3,2x1") == planned
  })
}

test "a later cure warns of what goes in today, and lists no other obstacle" with scenarios {
  with_garden(() => {
    _ = run("trouble wet 0,0,6x4 --on 2026-05-01 --years 1")
    _ = run("cure 1 --on 2027-02-01")
    _ = run("trouble sour west")
    _ = run("plant currant west")
    _ = run("plant pea middle --on 2027-02-28")
    _ = run("plant pea east --on 2027-03-02")
    expect run("cure 1 --on 2027-03-02") == lines([
      "Recorded #1 wet (harms every family) at 0,0,6x4, 2026-05-01 to 2027-03-02 (it was 2026-05-01 to 2027-02-01).",
      "Warning: #3 currant at 0,0,2x4, from 2027-03-01, now goes against the advice:",
      "  troubled by #1 wet (harms every family) at 0,0,6x4, 2026-05-01 to 2027-03-02",
    ])
  })
}

test "a cure that's still to come spares what goes in on its day" with scenarios {
  with_garden(() => {
    _ = run("trouble wet west --on 2090-05-01 --years 1")
    _ = run("plant carrot 0,0,2x2 --on 2092-05-01")
    _ = run("plant pea 0,2,2x2 --on 2092-05-02")
    expect run("cure 1 --on 2092-05-02") == lines([
      "Recorded #1 wet (harms every family) at 0,0,2x4, 2090-05-01 to 2092-05-02 (it was 2090-05-01 to 2091-05-01).",
      "Warning: #2 carrot at 0,0,2x2, 2092-05-01 to 2093-01-01, now goes against the advice:",
      "  troubled by #1 wet (harms every family) at 0,0,2x4, 2090-05-01 to 2092-05-02",
    ])
  })
}
