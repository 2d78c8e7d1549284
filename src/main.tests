// These tests run the real main on a simulated machine, where it's 09:00 UTC on 1 March 2027.
import file_details
import server/scenarios {
  CommandResult, main_host, move_clock, read_file, remove_file, run_command, write_file,
}

// The coat launches with the beach shoot, whose front expires first. Japan has only the studio's.
const rights_table = """
  picture,markets,from,until
  coat/beach/front.jpg,uk,2027-01-01,2027-03-10
  coat/beach/back.jpg,uk,2027-01-01,forever
  coat/studio/front.jpg,*,2027-01-01,2027-03-20
  coat/studio/back.png,*,2027-01-01,2027-03-25

  """

const launch_table = """
  product,market,launch,views
  coat,uk,2027-03-01,front back
  coat,jp,2027-03-05,front back

  """

fn with_shop(scene: fn()) {
  scenarios.run(
    main,
    autostart: false,
    files: [
      ("tables/rights.csv", rights_table),
      ("tables/launches.csv", launch_table),
      ("master/coat/beach/front.jpg", "beach front"),
      ("master/coat/beach/back.jpg", "beach back"),
      ("master/coat/studio/front.jpg", "studio front"),
      ("master/coat/studio/back.png", "studio back"),
      ("markets/README", "a folder for each market"),
    ],
    scene,
  )
}

fn run_calendar(options: Str) -> CommandResult {
  run_command("calendar --tables tables --master master {options}")
}

test "the calendar begins today" with scenarios {
  with_shop(() => {
    expected = """
      Changes from 2027-03-01 to 2027-03-11
      uk  coat  Mon 2027-03-01  launches with beach
      jp  coat  Fri 2027-03-05  launches with studio
      uk  coat  Thu 2027-03-11  beach -> studio

      Days with no pictures
      None

      """
    expect run_calendar("--days 11") == CommandResult { stdout: expected }
  })
}

test "the calendar doesn't count on a master that's missing or empty" with scenarios {
  with_shop(() => {
    path = "master/coat/studio/back.png"
    if each(true, false) { remove_file(path) } else { write_file(path, "") }
    expect run_calendar("--from 2027-03-11").stdout.contains("beach -> no pictures")
  })
}

test "the calendar refuses days that don't exist" with scenarios {
  with_shop(() => {
    options =
      each("--days 0", "--days 9223372036854775807", "--from 9999-12-31", "--from 2027-02-30")
    expect run_calendar(options) is CommandResult { exit_code: 2, stdout: "", .. }
  })
}

const folders = "--tables tables --master master --markets markets"

fn run_sync() -> CommandResult { run_command("sync {folders}") }
fn skip_days(days: Int) { move_clock(24h * days) }

fn set_mode(path: Path, mode: Int) {
  main_host().run_function(() => file_details.chmod(path, mode) catch e { panic("{e}") })
}

test "a renamed copy is hunted down the day after its rights end" with scenarios {
  with_shop(() => {
    write_file("markets/uk/banners/.old/hero", "beach front")
    write_file("markets/uk/banners/front.jpg", "not our art")
    skip_days(9)
    expect run_sync().exit_code == 0
    expect read_file("markets/uk/banners/.old/hero") == "beach front"

    skip_days(1)
    expect run_sync().stdout
      .contains("remove uk/banners/.old/hero: coat/beach/front.jpg has expired\n")
    expect read_file("markets/uk/banners/.old/hero") is none
    expect read_file("markets/uk/banners/front.jpg") == "not our art"
  })
}

test "a copy that's too early, or in the wrong market, is removed" with scenarios {
  with_shop(() => {
    write_file("markets/jp/a.jpg", "beach front")
    write_file("markets/jp/b.jpg", "studio front")
    expect run_sync().stdout.lines()[..2] == [
      "remove jp/a.jpg: coat/beach/front.jpg has no rights here today",
      "remove jp/b.jpg: coat/studio/front.jpg hasn't launched here",
    ]
  })
}

test "the hunt goes on past a folder that can't be listed" with scenarios {
  with_shop(() => {
    write_file("markets/jp/a/locked.jpg", "beach front")
    write_file("markets/jp/b.jpg", "beach front")
    set_mode("markets/jp/a", 0)
    result = run_sync()
    expect result.exit_code == 1 and result.stderr.contains("can't list markets/jp/a")
    expect read_file("markets/jp/b.jpg") is none
  })
}

test "a bad table changes nothing" with scenarios {
  with_shop(() => {
    write_file("markets/uk/hero.jpg", "beach front")
    write_file("tables/rights.csv", rights_table.replace("2027-03-10", "10/03/2027"))
    result = run_sync()
    expect result.exit_code == 2 and result.stderr.starts_with("seasons: rights.csv: line 2: until")
    expect result.stdout == "" and read_file("markets/uk/hero.jpg") == "beach front"
  })
}

test "a master folder among the markets is refused" with scenarios {
  with_shop(() => {
    write_file("markets/jp/coat/beach/front.jpg", "beach front")
    result = run_command(
      "sync --tables tables --master {each("markets/jp", "markets", ".")} --markets markets"
    )
    expect result.exit_code == 2 and result.stderr.contains("inside the other")
    expect read_file("markets/jp/coat/beach/front.jpg") == "beach front"
  })
}
