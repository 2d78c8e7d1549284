// What counts toward --max-removals, and when a run is held.
import server/scenarios {
  becomes_true, check_concurrent, read_file_bytes, remove_file, run_command, set_disk_fault,
  start_command, wait, write_file,
}
import /src/main { folders, run_calendar, run_limited, run_sync }
import ./helpers/disk { contents, shown }
import ./helpers/messages { held_message, held_run }
import ./helpers/sheets { saved_tables, write_bans, write_rights }
import ./helpers/shops { beach_set, rights_table, studio_set, with_shop, without_row }

test "a limit is a whole number of any size, and the calendar takes none" with scenarios {
  with_shop(() => {
    option = "--max-removals={each("-1", "+1", "1.0", "1e3", "1,000", "0x10", "many", "")}"
    result = run_command("{each("sync", "watch")} {folders} {option}")
    expect result.exit_code == 2 and result.stderr.contains("max-removals") and shown("uk") == ""
    expect run_calendar("--max-removals 1").exit_code == 2

    write_file("markets/jp/hero", "beach front")
    expect run_command("sync {folders} --max-removals {"9".repeat(30)}").exit_code == 0
    expect shown("jp") == ""
  })
}

test "a held run copies nothing in, and a folder in a view's place counts as one" with scenarios {
  with_shop(() => {
    write_file("markets/{each("jp/hero", "uk/coat/back.jpg/notes")}", "beach front")
    expect run_limited(0, each("", "--dry-run")) == held_run(1, 0)
    expect shown("jp") + shown("uk") == "beach front" and read_file_bytes(saved_tables) is none
    expect run_limited(1).exit_code == 0 and shown("jp") + shown("uk") == beach_set
  })
}

test "watch counts afresh at each run, and doesn't fall back on tables that were held"
    with scenarios {
  with_shop(() => {
    has_last_good = each(true, false)
    _ = run_sync()
    if not has_last_good { remove_file(saved_tables) }
    write_rights([])
    process = start_command("watch {folders} --max-removals 1")
    wait(6m)
    expect shown("uk") == beach_set and process.stderr().count(held_message(2, 1)) >= 2

    // By the held tables, the one picture that's left could go.
    write_rights(["mistake"])
    write_file("markets/uk/hero", "beach back")
    for view in ["front", "back"] { remove_file("markets/uk/coat/{view}.jpg") }
    wait(6m)
    expect shown("uk") == "beach back"

    write_file("tables/rights.csv", rights_table)
    for _ in 0..3 {
      write_file("markets/jp/hero", "beach front")
      expect becomes_true(10s, () => shown("jp") == "" and shown("uk/coat") == beach_set)
    }

    expect process.exit_code() is none
    process.signal(:kill)
  })
}

test "a held run remembers new masters, but not its tables' markets" with scenarios {
  with_shop(() => {
    _ = run_sync()
    write_file("master/coat/beach/side.jpg", "beach side")
    write_file("tables/rights.csv", rights_table.replace("uk", "UK"))
    expect run_limited(0) == held_run(2, 0)

    remove_file("master/coat/beach/side.jpg")
    write_file("tables/rights.csv", rights_table)
    for market in ["uk", "UK"] { write_file("markets/{market}/hero", "beach side") }
    expect run_sync().exit_code == 0 and shown("uk") == beach_set and shown("UK") == "beach side"
  })
}

test "whatever fails, lost rows take down no more than the limit" with scenarios {
  set_time_limit(120s)
  with_shop(() => {
    _ = run_sync()
    for name in ["a", "b"] { write_file("markets/uk/ads/{name}", "beach front") }
    write_file("tables/rights.csv", without_row(each("coat", "coat/beach/front")))
    _ = simulate(except: [:clock_jump], () => run_limited(1).exit_code)
    expect contents("markets/uk").count(file => file.starts_with("beach")) >= 3
  })
}

test "files that turn up after the count hold the run where it is" with scenarios {
  with_shop(() => {
    _ = run_sync()
    saved = read_file_bytes(saved_tables)
    write_file("markets/jp/hero", "beach front")
    write_file("tables/rights.csv", without_row("coat/studio"))
    set_disk_fault(:slow(1s))
    process = start_command("sync {folders} --max-removals 1")
    expect becomes_true(2m, () => read_file_bytes(saved_tables) != saved)
    write_file("markets/uk/hero", "studio front")
    expect process.wait_for_exit(2m) == 1 and process.stderr() == held_message(2, 1)
    expect shown("jp") == "" and shown("uk") == "{beach_set}, studio front"
    expect read_file_bytes(saved_tables) == saved
  })
}

test "two runs at once take turns under a limit" with scenarios {
  set_time_limit(120s)
  with_shop(() => {
    for name in ["a", "b"] { write_file("markets/jp/{name}", "beach front") }
    check_concurrent("sync {folders} --max-removals 1", "sync {folders} --max-removals 2")
  })
}

test "lost rows are held while the master folder has hung, and a ban isn't" with scenarios {
  with_shop(() => {
    _ = run_sync()
    saved = read_file_bytes(saved_tables)
    write_file("tables/rights.csv", without_row("coat/beach/front"))
    set_disk_fault(:stalled("master"))
    process = start_command("{each("sync", "watch")} {folders} --max-removals 1")
    wait(2m)
    expect shown("uk") == beach_set and process.stderr().contains(held_message(2, 1))

    write_file("markets/uk/hero", "studio front")
    write_bans(["coat/studio/front.jpg,uk,2027-01-01,forever"])
    wait(6m)
    expect shown("uk") == beach_set

    set_disk_fault(:ok)
    wait(1m)
    expect shown("uk") == beach_set and read_file_bytes(saved_tables) == saved
    process.signal(:kill)
  })
}

test "removals that didn't wait for the master folder share the run's limit" with scenarios {
  with_shop(() => {
    _ = run_sync()
    has_last_good = each(true, false)
    if not has_last_good { remove_file(saved_tables) }
    saved = read_file_bytes(saved_tables)

    // Without the master folder, nobody can tell that the studio set is to take over.
    write_file("markets/jp/hero", "beach front")
    write_file("tables/rights.csv", [0, 3, 4, 1, 2].map(at => rights_table.lines()[at]).join("\n"))
    set_disk_fault(:stalled("master"))
    limit = each(2, 3)
    process = start_command("sync {folders} --max-removals {limit}")
    wait(2m)
    expect shown("jp") == ""

    set_disk_fault(:ok)
    if limit == 3 {
      expect process.wait_for_exit(1m) == 0 and shown("uk") == studio_set
    } else {
      expect process.wait_for_exit(1m) == 1 and process.stderr().ends_with(held_message(3, 2))
      expect shown("uk") == beach_set and read_file_bytes(saved_tables) == saved
    }
  })
}

test "a set that the master folder completes isn't held for having been short of a view"
    with scenarios {
  with_shop(() => {
    _ = run_sync()
    remove_file("markets/uk/coat/front.jpg")
    set_disk_fault(:stalled("master"))
    process = start_command("sync {folders} --max-removals 0")
    wait(2m)
    set_disk_fault(:ok)
    expect process.wait_for_exit(1m) == 0 and shown("uk") == beach_set
  })
}
