// Helpers for the tests in end_to_end/, which run the real main on a simulated machine. There,
// today is 2027-03-01.
import server/scenarios {
  CommandResult, check_all_or_nothing, check_concurrent, read_file, run_command, write_file,
}

// Runs a command that has to succeed, and returns what it printed.
pub fn run(arguments: Str) -> Text {
  outcome = run_command(arguments)
  expect outcome == CommandResult { stdout: outcome.stdout }
  outcome.stdout
}

// Runs a command that has to exit with this code, print no answer and leave the file as it is.
// Returns its complaint.
fn failure(arguments: Str, exit_code: u8) -> Text {
  saved = read_file("garden.json")
  outcome = run_command(arguments)
  expect outcome == CommandResult { exit_code, stderr: outcome.stderr }
  expect read_file("garden.json") == saved
  outcome.stderr.trim_prefix("garden: ").trim_suffix("\n")
}

// Runs a command that has to be refused, and returns the reason.
pub fn refusal(arguments: Str) -> Text { failure(arguments, 1) }

pub fn expect_mistyped(arguments: Str) { _ = failure(arguments, 2) }

// Runs a command that has to fail because of the garden's file, and returns the reason.
pub fn file_problem(arguments: Str) -> Text { failure(arguments, 3) }

pub fn lines(texts: [Str]) -> Text { texts.join("\n") + "\n" }

pub fn with_no_garden(scene: fn()) { scenarios.run(main, autostart: false, scene) }

// Starts on a plot of 20x30 metres, with no beds.
pub fn with_empty_plot(scene: fn()) {
  with_no_garden(() => {
    _ = run("init 20x30")
    scene()
  })
}

// Starts with three beds side by side.
pub fn with_garden(scene: fn()) {
  with_empty_plot(() => {
    _ = run("bed draw west 0,0,2x4")
    _ = run("bed draw middle 2,0,2x4")
    _ = run("bed draw east 4,0,2x4")
    scene()
  })
}

// Runs the commands on an empty plot. Then the question has to print these lines, and save nothing.
pub fn expect_answer(commands: [Str], question: Str, expected: [Str]) {
  with_empty_plot(() => {
    for command in commands { _ = run(command) }
    saved = read_file("garden.json")
    expect run(question) == lines(expected)
    expect read_file("garden.json") == saved
  })
}

test "a missing, existing or damaged file is never replaced" with scenarios {
  with_garden(() => {
    saved = read_file("garden.json")
    expect file_problem("init 1x1").contains("already exists")
    expect file_problem("--file other.json bed draw a 0,0,1x1").contains("no garden here yet")
    expect read_file("other.json") is none
    expect file_problem("--file other.json beds").contains("there's no garden here yet")
    _ = run("--file other.json init 1x1")
    expect run("--file other.json beds") == "The plot is 1x1 metres, and has no beds yet.\n"
    expect read_file("garden.json") == saved

    expect_unreadable(`{"plot":`, "can't be understood")
  })
}

test "a file that was edited to break a rule is refused, and left as it is" with scenarios {
  with_garden(() => {
    _ = run("plant pea 0,0,1x1 --on 2026-05-01")
    _ = run("plant bean 1,0,1x1 --on 2026-05-01 --until 2026-09-01")
    saved = read_file("garden.json") else panic("the garden was saved")
    for (was, now) in [
      ("1,0,1x1", "0.99,0,1x1"),
      (`"number": 2`, `"number": 1`),
      ("2026-09-01", "2026-05-01"),
      (`"number": 2`, `"number": 2, "yield": 3`),  // Saving would lose what it doesn't know.
    ] {
      expect_unreadable(saved.replace(was, now), "can't be understood, and was left as it is")
    }
  })
}

// Saves the edited file. Every command that reads it has to refuse it, and leave it as it is.
fn expect_unreadable(edited: Str, reason: Str) {
  write_file("garden.json", edited)
  for command in [
    "resize 30x30",
    "bed draw a 0,0,1x1",
    "bed rename west gate",
    "bed erase west",
    "beds",
    "crop pea legume",
    "rest rose 2",
    "crops",
    "plant dill 9,9,1x1",
    "remove 1 --on 2026-09-01",
    "clear west",
    "manure west",
    "trouble wet west",
    "cure 1",
    "strike 1",
    "history",
    "check tomato west",
    "advise potato",
    "plan pea",
    "plan pea --record",
    "strawberries",
    "row-life 3",
  ] {
    expect file_problem(command).contains(reason)
  }
}

// Makes the edit in the file's records, and not in its list of crops.
fn with_records_edited(was: Str, now: Str) -> Text {
  saved = read_file("garden.json") else panic("the garden was saved")
  (settings, some(records)) = saved.cut_text(`"records"`) else panic("the file has records")
  expect records.contains(was)
  "{settings}\"records\"{records.replace(was, now)}"
}

test "a file whose plantings disagree with its crops is refused, naming the first" with scenarios {
  (was, now, reason) = each(
    (`"pea"`, `"potato"`, "#2 potato"),
    (`"pea"`, `"peas"`, "#2 peas"),
    (`"legume"`, `"grass"`, "#2 pea"),
    (`"annual"`, `"winter"`, "#2 pea"),
  )

  with_garden(() => {
    _ = run("plant pea west --on 2025-05-10")
    _ = run("strike 1")
    _ = run("plant pea west --on 2026-05-10")
    _ = run("plant pea east --on 2024-05-10")
    expect_unreadable(with_records_edited(was, now), reason)
  })
}

test "a struck record or a taste for manure may disagree with the crops" with scenarios {
  with_garden(() => {
    _ = run("plant pea west --on 2026-05-10")
    _ = run("plant dill east --on 2026-05-10")
    _ = run("strike 2")
    _ = run("crop pea legume --manure likes")
    _ = run("crop dill rose --habit perennial")
    history = run("history")
    write_file("garden.json", with_records_edited(`"dill"`, `"fennel"`))
    expect run("history") == history
  })
}

test "a file that has lost its records is refused, but an empty list is fine" with scenarios {
  with_garden(() => {
    _ = run("plant currant west --on 2020-09-20")
    saved = read_file("garden.json") else panic("the garden was saved")
    settings = saved.cut_text(",\n  \"records\"").0
    expect_unreadable(settings + each("}", `, "records": null}`), "records")
    write_file("garden.json", settings + `, "records": []}`)
    expect run("history") == "Nothing is recorded at 0,0,20x30.\n"
  })
}

table Concurrent | arguments: Str {
  draw           | "bed draw west 0,5,2x4"
  rename         | "bed rename west gate"
  resize         | "resize 20x5"
  plant          | "plant potato west"
  plant_across   | "plant pea 1,1,2x1"
  plant_apart    | "plant pea east"
  plan           | "plan beet onion --record"
  clear          | "clear west --on 2027-09-20"
  list           | "beds"
}

test "two commands at once act as if one ran after the other" (
  first: Concurrent,
  second: Concurrent,
) with scenarios {
  set_time_limit(120s)
  with_garden(() => check_concurrent(first.arguments, second.arguments))
}

test "a plan is made from the garden that it's recorded in" with scenarios {
  set_time_limit(120s)
  other = each("plan pea --record", "plan pea bean --record", "trouble wet east")
  with_garden(() => check_concurrent("plan beet onion --record", other))
}

test "a bed is cleared as it stands, whoever else is recording" with scenarios {
  set_time_limit(120s)
  other = each("clear west", "remove 2 --on 2027-02-01", "plant dill west", "bed draw west 0,0,2x2")
  with_garden(() => {
    _ = run("plant pea 0,0,2x2 --on 2027-01-10")
    _ = run("plant beet 0,2,2x2 --on 2027-01-10")
    check_concurrent("clear west", other)
  })
}

test "whatever fails, all of a bed's crops are cleared or none is" with scenarios {
  set_time_limit(120s)
  with_garden(() => {
    _ = run("plant pea 0,0,2x2 --on 2027-01-10")
    _ = run("plant beet 0,2,2x2 --on 2027-01-10")
    check_all_or_nothing("clear west")
  })
}

test "whatever fails, the garden is the old one or the new one" with scenarios {
  set_time_limit(120s)
  command = each("bed draw west 0,5,2x4", "plant pea east", "remove 1", "plan pea beet --record")
  with_garden(() => {
    _ = run("plant currant west --on 2020-09-20")
    check_all_or_nothing(command)
  })
}

test "whatever fails, a new garden is whole or isn't there" with scenarios {
  with_no_garden(() => check_all_or_nothing("init 20x30"))
}
