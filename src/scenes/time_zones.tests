// Each market has its own day, which may end during a run.
import server/scenarios {
  becomes_true, move_clock, set_disk_fault, start_command, wait, write_file,
}
import /src/main { folders, run_calendar, run_sync, skip_days }
import ./helpers/disk { shown }
import ./helpers/sheets { write_zones }
import ./helpers/shops { beach_set, studio_set, with_shop }

test "a market's day is that of its own time zone" with scenarios {
  with_shop(() => {
    write_zones(["jp,Asia/Tokyo"])
    skip_days(19)
    move_clock(5h + 59m)  // In Tokyo, the studio set has a minute left.
    expect run_sync().exit_code == 0 and shown("jp") == studio_set

    move_clock(1m)
    expect run_sync().exit_code == 0 and shown("jp") == "" and shown("uk") == studio_set

    write_zones([each("jp,Tokyo", "jp,UTC\njp,UTC")])
    expect run_calendar("").exit_code == 2

    // The last good tables have the zones too.
    write_file("markets/jp/hero.jpg", "studio front")
    expect run_sync().exit_code == 1 and shown("jp") == "" and shown("uk") == studio_set
  })
}

test "watch removes a set at the market's own midnight" with scenarios {
  with_shop(() => {
    write_zones(["jp,Asia/Tokyo"])
    skip_days(19)
    move_clock(6h - 3m)  // In Tokyo, the studio set has three minutes left.
    process = start_command("watch {folders}")
    wait(2m)
    expect shown("jp") == studio_set
    wait(1m + 5s)
    expect shown("jp") == "" and shown("uk") == studio_set
    process.signal(:kill)
  })
}

test "a set that expires while it's being copied never appears" with scenarios {
  with_shop(() => {
    _ = run_sync()
    skip_days(19)
    move_clock(15h - 30s)
    set_disk_fault(:slow(10s))
    result = run_sync()
    expect result.exit_code == 0 and not result.stdout.contains("add ")
    expect shown("uk") == "" and shown("jp") == ""
  })
}

test "a run starts again if the day ends after its last copy" with scenarios {
  with_shop(() => {
    skip_days(9)
    set_disk_fault(:slow(1s))
    process = start_command("sync {folders}")
    expect becomes_true(2m, () => shown("uk/coat") == beach_set)
    skip_days(1)
    expect process.wait_for_exit(2m) == 0 and shown("uk") == studio_set
  })
}
