// Helpers for the tests in end_to_end/, which run the real main on a simulated machine. There,
// today is 2027-03-01.
import server/scenarios { CommandResult, read_file, run_command }

// Runs a command that has to succeed, and returns what it printed.
pub fn run(arguments: Str) -> Text {
  outcome = run_command(arguments)
  expect outcome == CommandResult { stdout: outcome.stdout }
  outcome.stdout
}

// Runs a command that has to exit with this code, print no answer and leave the file as it is.
// Returns its complaint.
fn failure(arguments: Str, exit_code: u8) -> Text {
  saved = read_file("garden.json")
  outcome = run_command(arguments)
  expect outcome == CommandResult { exit_code, stderr: outcome.stderr }
  expect read_file("garden.json") == saved
  outcome.stderr.trim_prefix("garden: ").trim_suffix("\n")
}

// Runs a command that has to be refused, and returns the reason.
pub fn refusal(arguments: Str) -> Text { failure(arguments, 1) }

pub fn expect_mistyped(arguments: Str) { _ = failure(arguments, 2) }

// Runs a command that has to fail because of the garden's file, and returns the reason.
pub fn file_problem(arguments: Str) -> Text { failure(arguments, 3) }

pub fn lines(texts: [Str]) -> Text { texts.join("\n") + "\n" }

pub fn with_no_garden(scene: fn()) { scenarios.run(main, autostart: false, scene) }

// Starts on a plot of 20x30 metres, with no beds.
pub fn with_empty_plot(scene: fn()) {
  with_no_garden(() => {
    _ = run("init 20x30")
    scene()
  })
}

// Starts with three beds side by side.
pub fn with_garden(scene: fn()) {
  with_empty_plot(() => {
    _ = run("bed draw west 0,0,2x4")
    _ = run("bed draw middle 2,0,2x4")
    _ = run("bed draw east 4,0,2x4")
    scene()
  })
}

// Runs the commands on an empty plot. Then the question has to print these lines, and save nothing.
pub fn expect_answer(commands: [Str], question: Str, expected: [Str]) {
  with_empty_plot(() => {
    for command in commands { _ = run(command) }
    saved = read_file("garden.json")
    expect run(question) == lines(expected)
    expect read_file("garden.json") == saved
  })
}
