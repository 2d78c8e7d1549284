// While a table has a mistake, nothing is copied, and removals go by the last good tables.
import codec
import server/scenarios {
  CommandResult, becomes_true, power_loss, read_file, read_file_bytes, remove_file, run_command,
  set_disk_fault, start_command, wait, write_file,
}
import /src/main { folders, run_calendar, run_sync, skip_days }
import ./helpers/disk { contents, make_link, set_mode, shown }
import ./helpers/messages { expect_outcome }
import ./helpers/sheets {
  Mistake, bad_row, saved_tables, write_bans, write_regions, write_rights, write_zones,
}
import ./helpers/shops { beach_set, front_ban, launch_table, rights_table, studio_set, with_shop }

test "a bad table changes nothing if no run has had good ones" with scenarios {
  with_shop(() => {
    write_file("markets/uk/hero.jpg", "beach front")
    write_file("tables/rights.csv", rights_table.replace("2027-03-10", "10/03/2027"))
    result = run_sync()
    expect result.exit_code == 2 and result.stderr.starts_with("seasons: rights.csv: line 2: until")
    expect result.stdout == "" and read_file("markets/uk/hero.jpg") == "beach front"
  })
}

test "a bad row doesn't keep an expired picture up" with scenarios {
  with_shop(() => {
    skip_days(9)
    _ = run_sync()
    write_file("tables/rights.csv", "{rights_table}{bad_row}\n")
    write_file("markets/uk/promo/hero.jpg", "beach front")
    skip_days(1)

    expected = """
      remove uk/coat/front.jpg: coat/beach/front.jpg has expired
      remove uk/promo/hero.jpg: coat/beach/front.jpg has expired
      remove uk/coat/back.jpg: there's no complete set

      """
    complaint =
      "seasons: rights.csv: line 6: until should be a date such as 2027-03-31, or forever, "
        + "but it's \"31/03/2027\", so nothing is being copied, and removals go by the last good tables\n"
    for command in ["sync --dry-run", "sync"] {
      expect run_command("{command} {folders}")
        == CommandResult { exit_code: 1, stdout: expected, stderr: complaint }
    }

    expect shown("uk") == "" and shown("jp") == studio_set
    expect run_calendar("") is CommandResult { exit_code: 2, stdout: "", .. }

    write_file("tables/rights.csv", rights_table)
    expect run_sync().exit_code == 0 and shown("uk") == studio_set
  })
}

type Runner = sync | new_watch | running_watch

test "whatever the mistake, and whatever runs, the last good tables remove and nothing is copied"
    with scenarios {
  with_shop(() => {
    runner = each(Runner.all)
    write_file("tables/rights.csv", rights_table.replace("2027-03-10", "forever"))
    _ = run_sync()
    write_file("tables/rights.csv", rights_table)
    write_zones([])
    var process =
      start_command("{if runner is :running_watch { "watch" } else { "sync" }} {folders}")
    wait(10s)

    // No real run uses these.
    if runner is not :running_watch {
      write_file("tables/rights.csv", rights_table.replace("2027-03-10", "forever"))
      expect run_command("sync {folders} --dry-run").exit_code == 0
    }

    each(Mistake.all).make()
    write_file("markets/uk/ads/hero", "beach front")
    for (days, left) in [(9, "{beach_set}, beach front"), (1, "")] {
      skip_days(days)
      if runner is not :running_watch {
        process.signal(:kill)
        process = start_command("{if runner is :sync { "sync" } else { "watch" }} {folders}")
      }

      wait(2m)
      expect shown("uk") == left and shown("jp") == ""
      expect process.exit_code() == (if runner is :sync { some(1) } else { none })
      expect process.stderr().contains("nothing is being copied")
    }

    process.signal(:kill)
  })
}

test "while a table has a mistake, a set keeps a view whose master is retouched" with scenarios {
  with_shop(() => {
    _ = run_sync()
    write_file("master/coat/beach/front.jpg", "retouched")
    write_file("markets/uk/coat/back.png", "studio back")
    Mistake.bad_right.make()
    expected = "remove uk/coat/back.png: making way for the beach set\n"
    expect run_sync() is CommandResult { exit_code: 1, stdout, .. } and stdout == expected
    expect shown("uk") == beach_set
  })
}

test "a mistake that's made while the master folder has hung stops copies, and not removals"
    with scenarios {
  with_shop(() => {
    _ = run_sync()
    write_file("tables/rights.csv", rights_table.replace("2027-03-10", "2027-03-01"))
    set_disk_fault(:stalled("master"))
    process = start_command("sync {folders}")
    wait(10s)
    Mistake.bad_right.make()
    skip_days(1)
    wait(2m)
    expect shown("uk") == "beach back"

    set_disk_fault(:ok)
    expect process.wait_for_exit(1m) == 1 and shown("uk") == ""
  })
}

type Unreadable = locked | folder | broken_link | empty

test "any table that's there but can't be read is bad: the last good bans hold, and nothing is copied"
    with scenarios {
  with_shop(() => {
    write_zones([])
    write_regions([])
    write_bans([front_ban])
    _ = run_sync()

    name = each("rights.csv", "launches.csv", "zones.csv", "regions.csv", "bans.csv")
    match each(Unreadable.all) {
      :locked => set_mode("tables/{name}", 0)
      :empty => write_file("tables/{name}", "")
      :folder => {
        remove_file("tables/{name}")
        write_file("tables/{name}/notes", "notes")
      }
      :broken_link => {
        remove_file("tables/{name}")
        make_link("tables/{name}", target: "gone.csv")
      }
    }

    write_file("markets/uk/hero", "beach front")
    result = run_sync()
    expect result.exit_code == 1 and result.stderr.contains(name) and shown("uk") == studio_set
    expect run_calendar("").exit_code == 2

    skip_days(4)  // The ban has ended, and Japan's launch has come.
    expect run_sync() is CommandResult { exit_code: 1, stdout: "", .. }
    remove_file(saved_tables)
    expect run_sync() is CommandResult { exit_code: 2, stdout: "", .. }
  })
}

test "a zones.csv that's a link to nothing doesn't launch a product early" with scenarios {
  with_shop(() => {
    zones = "market,zone\nuk,Pacific/Honolulu\n"  // It's still February there.
    write_file("tables/gone.csv", zones)
    make_link("tables/zones.csv", target: "gone.csv")
    expect run_sync() == CommandResult {}

    remove_file("tables/gone.csv")
    write_file("tables/renamed.csv", zones)
    expect_outcome(run_sync(), 1, "zones.csv", [])
  })
}

test "watch goes by the last good tables while one has a mistake, but won't start without any"
    with scenarios {
  with_shop(() => {
    write_file("tables/rights.csv", "")
    expect run_command("watch {folders}").exit_code == 2

    write_file("tables/rights.csv", rights_table)
    process = start_command("watch {folders}")
    wait(10s)
    write_file("tables/rights.csv", "")
    skip_days(10)
    wait(2m)
    expect shown("uk") == "" and process.stderr().contains("rights.csv has no column")
    process.signal(:kill)
  })
}

test "watch doesn't bring a picture back while a table has a bad row" with scenarios {
  with_shop(() => {
    process = start_command("watch {folders}")
    wait(10s)
    write_file("tables/rights.csv", "{rights_table.replace("2027-03-10", "2027-02-28")}{bad_row}\n")
    remove_file("markets/uk/coat/front.jpg")
    wait(10s)
    expect shown("uk") == "" and process.exit_code() is none

    write_file("tables/rights.csv", rights_table.replace("2027-03-10", "2027-02-28"))
    expect becomes_true(10s, () => shown("uk") == studio_set)
    process.signal(:kill)
  })
}

test "watch goes by its own last good tables if it couldn't save them" with scenarios {
  with_shop(() => {
    process = start_command("watch {folders}")
    wait(10s)
    set_mode("markets/.seasons", 0o555)
    write_file("tables/rights.csv", rights_table.replace("2027-03-10", "2027-03-01"))
    wait(10s)
    expect process.stderr().contains("can't save {saved_tables}")

    Mistake.bad_right.make()
    skip_days(1)
    wait(2m)
    expect shown("uk") == ""
    process.signal(:kill)
  })
}

test "watch goes by last good tables that another run has used since" with scenarios {
  with_shop(() => {
    process = start_command("watch {folders}")
    wait(10s)
    Mistake.bad_right.make()
    write_file("mended/rights.csv", rights_table.replace("2027-03-10", "2027-03-01"))
    write_file("mended/launches.csv", launch_table)
    expect run_command("sync --tables mended --master master --markets markets").exit_code == 0

    skip_days(1)
    wait(2m)
    expect shown("uk") == ""
    process.signal(:kill)
  })
}

test "a run that couldn't begin leaves no last good tables" with scenarios {
  with_shop(() => {
    master = each("unmounted", ".")
    expect run_command("sync --tables tables --master {master} --markets markets").exit_code == 2
    expect contents("markets/.seasons") == []
  })
}

test "last good tables that are damaged aren't believed, and good ones replace them"
    with scenarios {
  with_shop(() => {
    _ = run_sync()
    saved = read_file_bytes(saved_tables) else panic("the run saved its tables")
    write_file(saved_tables, saved.replace("2027-03-10", "2027-02-10"))
    Mistake.bad_right.make()
    result = run_sync()
    expect result.exit_code == 2 and result.stderr.contains("last-good-tables is damaged")
    expect shown("uk") == beach_set

    write_file("tables/rights.csv", rights_table)
    expect run_sync().exit_code == 0 and read_file_bytes(saved_tables) == saved
  })
}

test "whatever fails in a run, the next has good tables to go by" with scenarios {
  with_shop(() => {
    _ = run_sync()
    write_file("tables/rights.csv", rights_table.replace("2027-03-10", "2027-03-01"))
    exit_code = simulate(except: [:clock_jump], () => run_sync().exit_code)
    power_loss()

    Mistake.bad_right.make()
    skip_days(if exit_code == 0 { 1 } else { 10 })
    expect run_sync().exit_code == 1 and not shown("uk").contains("beach")
  })
}

// The release before `*` and exceptions saved these, having taken both for parts of names:
//   coat/beach/front.jpg,uk -de,2027-01-01,2027-03-10
//   coat/*/back.jpg,uk,2027-01-01,forever
//   */beach/*.jpg,uk,2027-01-01,forever
// The coat only needs a front, and the history has "old side" as coat/beach/side.jpg.
const earlier_state: List<(Text, Text)> = [
  (
    "last-good-tables",
    "6SwzFIOCILhj1nRYl3BpY3R1cmUsbWFya2V0cyxmcm9tLHVudGlsCmNvYXQvYmVhY2gvZnJvbnQuanBnLHVrIC1k"
      + "ZSwyMDI3LTAxLTAxLDIwMjctMDMtMTAKY29hdC8qL2JhY2suanBnLHVrLDIwMjctMDEtMDEsZm9yZXZlcgoqL2Jl"
      + "YWNoLyouanBnLHVrLDIwMjctMDEtMDEsZm9yZXZlcgpYNXByb2R1Y3QsbWFya2V0LGxhdW5jaCx2aWV3cwpjb2F0"
      + "LHVrLDIwMjctMDEtMDEsZnJvbnQK4A==",
  ),
  (
    "history",
    "gpYaxNpiQy1kZUJ1a2KC+az8+lggBdxIuIzCgismda52/YJAC6JKdQMmyGtlimDSQRkIAhoIoQRlIlwvZKRFuEVi"
      + "ZWFjaERzaWRlRGNvYXRDanBn",
  ),
]

test "what an earlier release saved still means what it did" with scenarios {
  with_shop(() => {
    for (name, saved) in earlier_state {
      write_file("markets/.seasons/{name}", codec.from_base64(saved) else panic("it's base64"))
    }

    write_file("markets/uk/coat/front.jpg", "beach front")
    write_file("markets/uk/hero.jpg", "old side")
    write_rights(["coat/*/back.jpg,uk,2027-01-01,forever"])
    result = run_sync()
    expect result.exit_code == 1
    expect result.stdout == "remove uk/hero.jpg: coat/beach/side.jpg has no rights here today\n"

    skip_days(10)
    expect run_sync().stdout == "remove uk/coat/front.jpg: coat/beach/front.jpg has expired\n"
  })
}
