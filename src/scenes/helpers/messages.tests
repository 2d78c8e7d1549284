// What the program prints, and ways to compare it.
import server/scenarios { CommandResult }
import ./sheets { as_lines }

pub fn expect_outcome(result: CommandResult, exit_code: Int, complaint: Str, lines: [Text]) {
  expect result.exit_code == exit_code and result.stdout == as_lines(lines)
  expect result.stderr.contains(complaint) and result.stderr.is_empty() == complaint.is_empty()
}

pub const unrecognized = "it isn't recognized as a master picture"

pub fn sets_aside(path: Str) -> Text {
  "set aside {path} as .seasons/set-aside/{path}: {unrecognized}"
}

pub fn held_message(removals: Int, limit: Int) -> Text {
  "seasons: held: {removals} removal{if removals == 1 { "" } else { "s" }}, and the limit is {limit}\n"
}

pub fn held_run(removals: Int, limit: Int, stdout: Str = "") -> CommandResult {
  CommandResult { exit_code: 1, stdout, stderr: held_message(removals, limit) }
}

pub const beach_expires = """
  remove uk/coat/back.jpg: coat/beach/back.jpg has expired
  remove uk/coat/front.jpg: coat/beach/front.jpg has expired

  """

// A dry run doesn't say where a file would be set aside.
pub fn without_destinations(output: Str) -> List<Text> {
  output.lines().map(line => {
    (change, some(rest)) = line.cut_text(" as .seasons/") else return "{line}"
    "{change}{rest[rest.find_or_end(':')..]}"
  })
}

// Returns each of the coat's rows in a section of the calendar, as its day of March and the rest.
pub fn rows_in(section: Str) -> List<(Int, Text)> {
  section.lines().filter(line => line.starts_with("uk  coat")).map(line => {
    rest = line.cut_text("2027-03-").1 else panic("a row has a date")
    (rest[..2].to_int() else panic("a date has a day"), "{rest[2..].trim()}")
  })
}
