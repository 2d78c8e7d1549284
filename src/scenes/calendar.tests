// The calendar, first without --markets and then with it.
import server/scenarios {
  CommandResult, becomes_true, remove_file, set_disk_fault, start_command, write_file,
}
import /src/main { folders, run_calendar, run_sync, skip_days }
import ./helpers/disk { contents, set_mode, shown, write_masters }
import ./helpers/messages { expect_outcome, rows_in }
import ./helpers/sheets { write_launches, write_rights, write_zones }
import ./helpers/shops {
  beach_set, launch_table, rights_table, studio_set, with_masters, with_shop,
}

test "the calendar begins today" with scenarios {
  with_shop(() => {
    expected = """
      Changes from 2027-03-01 to 2027-03-11
      uk  coat  Mon 2027-03-01  launches with beach
      jp  coat  Fri 2027-03-05  launches with studio
      uk  coat  Thu 2027-03-11  beach -> studio

      Days with no pictures
      None

      """
    expect run_calendar("--days 11") == CommandResult { stdout: expected }
  })
}

test "the calendar begins on the earliest day that it is in any market" with scenarios {
  with_shop(() => {
    write_zones(["uk,Pacific/Honolulu"])
    expect run_calendar("").stdout.starts_with("Changes from 2027-02-28 ")
  })
}

test "the calendar has launches without pictures, gaps of one day and gaps that never end"
    with scenarios {
  with_masters("coat/beach/front.jpg coat/beach/back.jpg", () => {
    write_masters("coat/studio/front.jpg coat/studio/back.jpg")
    write_launches(["coat,uk,2090-03-03,front back", "hat,uk,2090-03-05,front"])
    write_rights([
      "coat/beach/*.jpg,uk,2090-01-01,2090-03-10",
      "coat/studio/*.jpg,uk,2090-03-12,2090-03-20",
    ])
    no_rights = "beach lacks rights to front, back; studio lacks rights to front, back"
    expect_outcome(run_calendar("--from 2090-03-01 --days 31"), 0, "", [
      "Changes from 2090-03-01 to 2090-03-31",
      "uk  coat  Fri 2090-03-03  launches with beach",
      "uk  hat   Sun 2090-03-05  launches with no pictures",
      "uk  coat  Sat 2090-03-11  beach -> no pictures",
      "uk  coat  Sun 2090-03-12  no pictures -> studio",
      "uk  coat  Tue 2090-03-21  studio -> no pictures",
      "",
      "Days with no pictures",
      "uk  hat   Sun 2090-03-05  onward                     it isn't in the rights table",
      "uk  coat  Sat 2090-03-11  to Sat 2090-03-11 (1 day)  {no_rights}",
      "uk  coat  Tue 2090-03-21  onward                     {no_rights}",
    ])
  })
}

test "the calendar doesn't count on a master that's missing or empty" with scenarios {
  with_shop(() => {
    path = "master/coat/studio/back.png"
    if each(true, false) { remove_file(path) } else { write_file(path, "") }
    expect run_calendar("--from 2027-03-11").stdout.contains("beach -> no pictures")
  })
}

test "the calendar refuses days that don't exist" with scenarios {
  with_shop(() => {
    options =
      each("--days 0", "--days 9223372036854775807", "--from 9999-12-31", "--from 2027-02-30")
    expect run_calendar(options) is CommandResult { exit_code: 2, stdout: "", .. }
  })
}

test "the calendar counts on a set that's up without its master, until a run takes it out"
    with scenarios {
  with_shop(() => {
    _ = run_sync()
    remove_file("master/coat/beach/front.jpg")
    rights = rights_table.replace(
      "studio/front.jpg,*,2027-01-01,2027-03-20",
      "studio/front.jpg,*,2027-03-15,forever",
    )
    write_file("tables/rights.csv", "{rights}coat/beach/front.jpg,uk,2027-03-13,forever\n")
    write_file("tables/launches.csv", launch_table.replace("2027-03-05", "2028-01-01"))
    before = contents("markets")

    expected = """
      Changes from 2027-03-02 to 2027-03-21
      uk  coat  Thu 2027-03-11  beach -> no pictures
      uk  coat  Mon 2027-03-15  no pictures -> studio

      Days with no pictures
      uk  coat  Thu 2027-03-11  to Sun 2027-03-14 (4 days)  beach lacks rights to front; studio lacks rights to front

      """
    expect run_calendar("--markets markets --from 2027-03-02 --days 20")
      == CommandResult { stdout: expected }

    // The front's new rights are no use, since it was taken out before they began.
    expect run_calendar("--markets markets --from 2027-03-13 --days 1").stdout
      .contains("Sat 2027-03-13  to Sun 2027-03-14 (2 days)  beach lacks master files")
    expect run_calendar("--from 2027-03-02").stdout.contains("Tue 2027-03-02  to Sun 2027-03-14")
    expect contents("markets") == before
  })
}

test "a picture without a master lasts as long as another product's rights keep it" with scenarios {
  with_shop(() => {
    write_file("master/coat/beach/back.png", "shared back")
    write_file("master/hat/beach/back.png", "shared back")
    _ = run_sync()
    write_file("markets/uk/coat/back.png", "shared back")
    for product in ["coat", "hat"] { remove_file("master/{product}/beach/back.png") }

    // The coat needs that back from the 11th, so the hat has to keep it until the 10th.
    hat_until = each(9, 10)
    write_file("tables/launches.csv", "{launch_table}hat,uk,2027-01-01,top\n")
    write_rights([
      "coat/beach/front.jpg,uk,2027-01-01,forever",
      "coat/beach/back.jpg,uk,2027-01-01,2027-03-10",
      "coat/beach/back.png,uk,2027-03-11,forever",
      "hat/beach/back.png,uk,2027-01-01,2027-03-{hat_until.zero_pad(2)}",
    ])
    expect run_calendar("--markets markets").stdout.contains("beach -> no pictures")
      == (hat_until == 9)

    for _ in 0..10 {
      skip_days(1)
      _ = run_sync()
    }

    expect (shown("uk") == "") == (hat_until == 9)
  })
}

test "with the markets, today's change is the one that the next run will make" with scenarios {
  with_shop(() => {
    _ = run_sync()
    skip_days(1)
    write_file(
      "tables/rights.csv",
      rights_table.lines().filter(row => not row.contains("beach")).join("\n"),
    )
    expect rows_in(run_calendar("--markets markets --days 1").stdout) == [(2, "beach -> studio")]

    _ = run_sync()
    expect rows_in(run_calendar("--markets markets --days 1").stdout) == []
  })
}

test "the calendar shows today's loss of a set whose shared photograph has lost its name"
    with scenarios {
  with_shop(() => {
    write_file("master/hat/beach/back.jpg", "beach back")
    _ = run_sync()
    skip_days(1)
    remove_file("master/coat/beach/back.jpg")
    expect rows_in(run_calendar("--markets markets --days 1").stdout) == [(2, "beach -> studio")]
    expect run_sync().exit_code == 1 and shown("uk") == studio_set
  })
}

test "the calendar waits for a run that's halfway through a set" with scenarios {
  with_shop(() => {
    set_disk_fault(:slow(1s))
    process = start_command("sync {folders}")
    expect becomes_true(1m, () => shown("uk") != "")
    expect run_calendar("--markets markets").exit_code == 0 and shown("uk") == beach_set
    expect process.wait_for_exit(1m) == 0
  })
}

test "the calendar says when it can't see what the markets have" with scenarios {
  with_shop(() => {
    _ = run_sync()
    expect run_calendar("--markets {each("missing", "master", ".")}")
      is CommandResult { exit_code: 2, stdout: "", .. }

    if each(true, false) {
      write_file("markets/.seasons/history", "garbage")
    } else {
      set_mode("markets/uk/coat", 0)
    }

    result = run_calendar("--markets markets")
    expect result.exit_code == 1 and result.stdout.contains("beach -> studio")
  })
}
