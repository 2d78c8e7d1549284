// When `watch` runs and stops, and how it and `sync` carry on when their output is lost.
import server/scenarios {
  becomes_true, move_clock, remove_file, set_disk_fault, start_command, wait, write_file,
}
import /src/main { folders, run_sync, skip_days }
import ./helpers/disk { shown }
import ./helpers/sheets { write_bans, write_regions }
import ./helpers/shops { beach_set, front_ban, rights_table, studio_set, with_shop }

test "watch acts on new files, new rights and midnight" with scenarios {
  with_shop(() => {
    process = start_command("watch {folders}")
    wait(10s)
    expect shown("uk") == beach_set

    write_file("markets/jp/ads/hero.jpg", "beach front")
    expect becomes_true(10s, () => shown("jp") == "")
    write_file("master/coat/beach/front.jpg", "retouched")
    expect becomes_true(10s, () => shown("uk") == "beach back, retouched")
    write_file("tables/rights.csv", rights_table.replace("2027-03-10", "2027-02-28"))
    expect becomes_true(10s, () => shown("uk") == studio_set)

    skip_days(3)
    move_clock(15h - 3m)
    wait(2m)
    expect shown("jp") == ""
    wait(1m)
    expect shown("jp") == studio_set

    process.signal(:term)
    expect process.wait_for_exit(1s) == 143 and process.stderr() == ""
  })
}

test "watch acts on new bans and regions, and on the end of a ban" with scenarios {
  with_shop(() => {
    write_regions(["isles,uk"])
    process = start_command("watch {folders}")
    wait(10s)
    write_bans([front_ban.replace("uk", "isles")])
    expect becomes_true(10s, () => shown("uk") == studio_set)
    match each(0..3) {
      0 => write_regions(["isles,jp"])
      1 => remove_file("tables/bans.csv")
      else => skip_days(2)
    }

    expect becomes_true(2m, () => shown("uk") == beach_set)
    process.signal(:kill)
  })
}

test "SIGTERM lets watch finish the set that it's copying" with scenarios {
  with_shop(() => {
    set_disk_fault(:slow(1s))
    process = start_command("watch {folders}")
    expect becomes_true(1m, () => shown("uk") != "")
    process.signal(:term)
    expect process.wait_for_exit(1m) == 143 and shown("uk/coat") == beach_set
  })
}

test "watch keeps watching when the reader of its output has gone" with scenarios {
  with_shop(() => {
    process = start_command("watch {folders}")
    process.close_output()
    wait(1m)
    expect shown("uk") == beach_set
    skip_days(10)
    wait(2m)
    expect shown("uk") == studio_set and process.exit_code() is none
    process.signal(:kill)
  })
}

test "sync finishes its work when the reader of its output has gone" with scenarios {
  with_shop(() => {
    _ = run_sync()
    for name in ["a", "b", "c"] { write_file("markets/uk/ads/{name}", "beach front") }
    skip_days(10)
    process = start_command("sync {folders}")
    process.close_output()
    expect process.wait_for_exit(1m) == 1
    expect process.stderr().count("some changes weren't printed") == 1
    expect shown("uk") == studio_set and shown("jp") == studio_set
  })
}
