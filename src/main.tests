// These tests run the real main on a simulated machine, where it's 09:00 UTC on 1 March 2027.
import server/scenarios { CommandResult, remove_file, run_command, write_file }

// The coat launches with the beach shoot, whose front expires first. Japan has only the studio's.
const rights_table = """
  picture,markets,from,until
  coat/beach/front.jpg,uk,2027-01-01,2027-03-10
  coat/beach/back.jpg,uk,2027-01-01,forever
  coat/studio/front.jpg,*,2027-01-01,2027-03-20
  coat/studio/back.png,*,2027-01-01,2027-03-25

  """

const launch_table = """
  product,market,launch,views
  coat,uk,2027-03-01,front back
  coat,jp,2027-03-05,front back

  """

fn with_shop(scene: fn()) {
  scenarios.run(
    main,
    autostart: false,
    files: [
      ("tables/rights.csv", rights_table),
      ("tables/launches.csv", launch_table),
      ("master/coat/beach/front.jpg", "beach front"),
      ("master/coat/beach/back.jpg", "beach back"),
      ("master/coat/studio/front.jpg", "studio front"),
      ("master/coat/studio/back.png", "studio back"),
      ("markets/README", "a folder for each market"),
    ],
    scene,
  )
}

fn run_calendar(options: Str) -> CommandResult {
  run_command("calendar --tables tables --master master {options}")
}

test "the calendar begins today" with scenarios {
  with_shop(() => {
    expected = """
      Changes from 2027-03-01 to 2027-03-11
      uk  coat  Mon 2027-03-01  launches with beach
      jp  coat  Fri 2027-03-05  launches with studio
      uk  coat  Thu 2027-03-11  beach -> studio

      Days with no pictures
      None

      """
    expect run_calendar("--days 11") == CommandResult { stdout: expected }
  })
}

test "the calendar doesn't count on a master that's missing or empty" with scenarios {
  with_shop(() => {
    path = "master/coat/studio/back.png"
    if each(true, false) { remove_file(path) } else { write_file(path, "") }
    expect run_calendar("--from 2027-03-11").stdout.contains("beach -> no pictures")
  })
}

test "the calendar refuses days that don't exist" with scenarios {
  with_shop(() => {
    options =
      each("--days 0", "--days 9223372036854775807", "--from 9999-12-31", "--from 2027-02-30")
    expect run_calendar(options) is CommandResult { exit_code: 2, stdout: "", .. }
  })
}
