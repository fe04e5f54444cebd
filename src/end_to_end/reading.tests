// What every command makes of a file that's missing, damaged or edited by hand.
import server/scenarios { read_file, write_file }
import ../main { file_problem, run, with_garden }

// Saves the edited file. Every command that reads it has to refuse it, and leave it as it is.
fn expect_unreadable(edited: Str, reason: Str) {
  write_file("garden.json", edited)
  for command in [
    "resize 30x30",
    "bed draw a 0,0,1x1",
    "bed rename west gate",
    "bed erase west",
    "beds",
    "crop pea legume",
    "rest rose 2",
    "crops",
    "plant dill 9,9,1x1",
    "remove 1 --on 2026-09-01",
    "clear west",
    "manure west",
    "trouble wet west",
    "cure 1",
    "strike 1",
    "history",
    "check tomato west",
    "advise potato",
    "plan pea",
    "plan pea --record",
    "strawberries",
    "row-life 3",
  ] {
    expect file_problem(command).contains(reason)
  }
}

// Makes the edit in the file's records, and not in its list of crops.
fn with_records_edited(was: Str, now: Str) -> Text {
  saved = read_file("garden.json") else panic("the garden was saved")
  (settings, some(records)) = saved.cut_text(`"records"`) else panic("the file has records")
  expect records.contains(was)
  "{settings}\"records\"{records.replace(was, now)}"
}

test "a missing, existing or damaged file is never replaced" with scenarios {
  with_garden(() => {
    saved = read_file("garden.json")
    expect file_problem("init 1x1").contains("already exists")
    expect file_problem("--file other.json bed draw a 0,0,1x1").contains("no garden here yet")
    expect read_file("other.json") is none
    expect file_problem("--file other.json beds").contains("there's no garden here yet")
    _ = run("--file other.json init 1x1")
    expect run("--file other.json beds") == "The plot is 1x1 metres, and has no beds yet.\n"
    expect read_file("garden.json") == saved

    expect_unreadable(`{"plot":`, "can't be understood")
  })
}

test "a file that was edited to break a rule is refused, and left as it is" with scenarios {
  with_garden(() => {
    _ = run("plant pea 0,0,1x1 --on 2026-05-01")
    _ = run("plant bean 1,0,1x1 --on 2026-05-01 --until 2026-09-01")
    saved = read_file("garden.json") else panic("the garden was saved")
    for (was, now) in [
      ("1,0,1x1", "0.99,0,1x1"),
      (`"number": 2`, `"number": 1`),
      ("2026-09-01", "2026-05-01"),
      (`"number": 2`, `"number": 2, "yield": 3`),  // Saving would lose what it doesn't know.
    ] {
      expect_unreadable(saved.replace(was, now), "can't be understood, and was left as it is")
    }
  })
}

test "a file whose plantings disagree with its crops is refused, naming the first" with scenarios {
  (was, now, reason) = each(
    (`"pea"`, `"potato"`, "#2 potato"),
    (`"pea"`, `"peas"`, "#2 peas"),
    (`"legume"`, `"grass"`, "#2 pea"),
    (`"annual"`, `"winter"`, "#2 pea"),
  )

  with_garden(() => {
    _ = run("plant pea west --on 2025-05-10")
    _ = run("strike 1")
    _ = run("plant pea west --on 2026-05-10")
    _ = run("plant pea east --on 2024-05-10")
    expect_unreadable(with_records_edited(was, now), reason)
  })
}

test "a struck record or a taste for manure may disagree with the crops" with scenarios {
  with_garden(() => {
    _ = run("plant pea west --on 2026-05-10")
    _ = run("plant dill east --on 2026-05-10")
    _ = run("strike 2")
    _ = run("crop pea legume --manure likes")
    _ = run("crop dill rose --habit perennial")
    history = run("history")
    write_file("garden.json", with_records_edited(`"dill"`, `"fennel"`))
    expect run("history") == history
  })
}

test "a file that has lost its records is refused, but an empty list is fine" with scenarios {
  with_garden(() => {
    _ = run("plant currant west --on 2020-09-20")
    saved = read_file("garden.json") else panic("the garden was saved")
    settings = saved.cut_text(",\n  \"records\"").0
    expect_unreadable(settings + each("}", `, "records": null}`), "records")
    write_file("garden.json", settings + `, "records": []}`)
    expect run("history") == "Nothing is recorded at 0,0,20x30.\n"
  })
}
