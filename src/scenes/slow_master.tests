// A master folder that hangs doesn't keep expired pictures up.
import server/scenarios { becomes_true, set_disk_fault, start_command, wait, write_file }
import /src/main { folders, run_sync, skip_days }
import ./helpers/disk { shown }
import ./helpers/shops { beach_set, rights_table, studio_set, with_shop }

test "a master folder that has hung doesn't hold up removals" with scenarios {
  with_shop(() => {
    _ = run_sync()
    skip_days(9)
    write_file("markets/jp/hero.jpg", "beach front")
    set_disk_fault(:stalled("master"))
    process = start_command("sync {folders}")
    wait(2m)
    expect shown("jp") == "" and shown("uk") == beach_set

    skip_days(1)
    wait(2m)
    expect process.exit_code() is none and shown("uk") == "beach back"

    set_disk_fault(:ok)
    expect process.wait_for_exit(1m) == 0 and shown("uk") == studio_set
  })
}

test "rights that change while the master folder has hung are obeyed" with scenarios {
  with_shop(() => {
    _ = run_sync()
    set_disk_fault(:stalled("master"))
    process = start_command("sync {folders}")
    wait(2m)
    write_file("tables/rights.csv", rights_table.replace("2027-03-10", "2027-02-28"))
    wait(10m)
    expect shown("uk") == "beach back"

    write_file("tables/rights.csv", rights_table.replace("2027-03-", "2027-02-"))
    set_disk_fault(:ok)
    expect process.wait_for_exit(1m) == 0 and shown("uk") == ""
  })
}

test "a copy that has hung doesn't keep a later run from its removals" with scenarios {
  with_shop(() => {
    _ = run_sync()
    skip_days(9)
    set_disk_fault(:slow(1s))
    first = start_command("sync {folders}")
    expect becomes_true(1m, () => shown("jp") != "")
    set_disk_fault(:stalled("master"))
    wait(2m)
    skip_days(1)
    second = start_command("sync {folders}")
    wait(2m)
    expect shown("uk") == "beach back" and shown("jp") == ""
    expect first.exit_code() == 1 and first.stderr().contains("has stopped answering")

    set_disk_fault(:ok)
    expect second.wait_for_exit(1m) == 0 and shown("uk") == studio_set and shown("jp") == studio_set
  })
}

test "a dry run that has hung doesn't keep a real one from its removals" with scenarios {
  with_shop(() => {
    _ = run_sync()
    skip_days(10)
    set_disk_fault(:stalled("master"))
    preview = start_command("sync {folders} --dry-run")
    wait(1s)
    process = start_command("sync {folders}")
    wait(2m)
    expect shown("uk") == "beach back"

    set_disk_fault(:ok)
    expect preview.wait_for_exit(1m) == 0 and process.wait_for_exit(1m) == 0
  })
}

test "watch removes pictures though the master folder had hung before it started" with scenarios {
  with_shop(() => {
    _ = run_sync()
    skip_days(10)
    set_disk_fault(:stalled("master"))
    process = start_command("watch {folders}")
    wait(2m)
    expect shown("uk") == "beach back"

    set_disk_fault(:ok)
    expect becomes_true(1m, () => shown("uk") == studio_set)
    process.signal(:kill)
  })
}

test "whenever the master folder hangs, and whatever is running, expired pictures go"
    with scenarios {
  set_time_limit(120s)
  with_shop(() => {
    _ = run_sync()
    skip_days(9)                               // Japan's set is due to be copied.
    set_disk_fault(:slow(1s), optional: true)  // This spreads out the steps of a run.
    first = start_command("{each("sync", "sync --dry-run", "watch")} {folders}")
    seconds = each(0..=14)
    if seconds > 0 { wait(1s * seconds - 500ms) }
    if seconds == 14 { expect first.stdout().contains("add jp/") }  // So every step had its turn.
    set_disk_fault(:stalled("master"))
    wait(2m)

    if each(true, false) {
      skip_days(1)
    } else {
      write_file("tables/rights.csv", rights_table.replace("2027-03-10", "2027-03-09"))
    }

    second = start_command("sync {folders}")
    wait(7m)
    expect shown("uk") == "beach back"

    set_disk_fault(:ok)
    expect second.wait_for_exit(1m) == 0 and shown("uk") == studio_set and shown("jp") == studio_set
    first.signal(:kill)
  })
}
