// Setting up the plot, its beds and its crops: `resize`, `bed`, `beds`, `crop`, `rest` and `crops`.
import server/scenarios
import ../main { expect_mistyped, lines, refusal, run, with_garden }

test "beds are drawn, redrawn, renamed and erased" with scenarios {
  with_garden(() => {
    expect run("bed draw West 0,0,1.5x4")
      == "Redrew 'west' at 0,0,1.5x4. It was at 0,0,2x4, where that ground's history stays.\n"
    expect run("bed rename east 'У бани'") == "Renamed 'east' to 'у бани'.\n"
    _ = run("bed erase middle")
    expect run("beds")
      == lines(["Beds on the plot of 20x30 metres:", "  west    0,0,1.5x4", "  у бани  4,0,2x4"])
  })
}

test "a bed has to be on the plot, and have a name of its own" with scenarios {
  with_garden(() => {
    expect refusal("bed draw far 19,0,1.01x1")
      == "19,0,1.01x1 reaches outside the plot, which is 20x30"
    expect refusal("bed rename east west") == "there's already a bed called 'west'"
    expect refusal("bed erase north") == "there's no bed called 'north' (see `garden beds`)"
    expect refusal("resize 5x30") == "the bed 'east' would be outside the plot"
    expect run("resize 21x30") == "The plot is now 21x30 metres.\n"
    expect run("bed draw far 19,0,1.01x1") == "Drew 'far' at 19,0,1.01x1.\n"
    expect_mistyped("bed draw far 1,2,3")
  })
}

test "the gardener sets rest periods, and adds families and crops" with scenarios {
  with_garden(() => {
    expect run("rest nightshade 5") == "Ground now rests 5 years from the nightshade family.\n"
    expect refusal("rest nightshades 5").starts_with("there's no family called 'nightshades'")
    expect refusal("crop rhubarb buckwheat --habit perennial")
      .starts_with("there's no family called 'buckwheat'")
    _ = run("rest --new buckwheat 1")
    expect run("crop kale brassica --habit annual")
      == "Saved kale: brassica family, annual, ignores fresh manure.\n"
    expect run("crop rye grass --habit annual --manure likes")
      == "Saved rye: grass family, annual, likes fresh manure.\n"
    expect run("plant rye west --on 2026-09-01").ends_with("2026-09-01 to 2027-01-01.\n")
    _ = run("crop rhubarb buckwheat --habit perennial")
    expect run("crop rhubarb buckwheat --manure likes")
      == "Saved rhubarb: buckwheat family, perennial, likes fresh manure.\n"

    listed = run("crops")
    expect listed.contains("nightshade: rests 5 years\n")
    expect listed.contains(
      lines(["buckwheat: rests 1 year", "  rhubarb  perennial  likes fresh manure"]) + "carrot:"
    )

    expect_mistyped("rest nightshade -1")
  })
}

test "a new kind of bush is never taken for an annual" with scenarios {
  with_garden(() => {
    expect refusal("crop blackberry rose").starts_with("a new crop needs --habit")
    _ = run("crop blackberry rose --habit perennial")
    _ = run("plant blackberry west --on 2020-05-01")
    expect run("check pea west").contains("taken by #1 blackberry at 0,0,2x4, from 2020-05-01")
  })
}

test "a record holds the plot and its crop as they are" with scenarios {
  with_garden(() => {
    _ = run("plant pea east")
    expect run("manure 10,0,1x1") == "Recorded #2 manure at 10,0,1x1, 2027-03-01 to 2028-03-01.\n"
    expect refusal("resize 10x30").starts_with("a record would be outside the plot: #2 manure")
    expect refusal("crop pea grass").contains("can't change while it's on record: #1 pea")
    expect refusal("crop pea legume --habit perennial").contains("on record: #1 pea")
    expect run("crop pea legume") == "Saved pea: legume family, annual, dislikes fresh manure.\n"
  })
}
