// A master folder or a history that's wrong, missing or unreadable.
import server/scenarios {
  CommandResult, becomes_true, read_file, read_file_bytes, remove_file, run_command, set_disk_fault,
  start_command, wait, write_file,
}
import /src/main { folders, run_sync, skip_days }
import ./helpers/disk { set_mode, shown }
import ./helpers/shops { beach_set, launch_hat, studio_set, with_shop }
import ./models/photos { PhotographNumber, Shot, all_shots }

test "a master folder among the markets is refused" with scenarios {
  with_shop(() => {
    write_file("markets/jp/coat/beach/front.jpg", "beach front")
    result = run_command(
      "sync --tables tables --master {each("markets/jp", "markets", ".")} --markets markets"
    )
    expect result.exit_code == 2 and result.stderr.contains("inside the other")
    expect read_file("markets/jp/coat/beach/front.jpg") == "beach front"
  })
}

test "a first run with the wrong master folder changes nothing" with scenarios {
  with_shop(() => {
    write_file("markets/uk/coat/front.jpg", "beach front")
    expect run_command("sync --tables tables --master tables --markets markets").exit_code == 2
    expect shown("uk") == "beach front"
  })
}

test "without the master folder, a set stays for just as long as its rights" with scenarios {
  with_shop(() => {
    unmounted = "sync --tables tables --master unmounted --markets markets"
    expect run_command(unmounted).exit_code == 2

    _ = run_sync()
    expect run_command(unmounted).exit_code == 1 and shown("uk") == beach_set
    skip_days(10)
    expect run_command(unmounted).exit_code == 1 and shown("uk") == ""
  })
}

test "a photograph has the rights of each name that it's filed under now" with scenarios {
  with_shop(() => {
    write_file("master/hat/beach/back.jpg", "beach back")
    write_file("markets/uk/hero.jpg", "beach back")
    expect run_sync().exit_code == 0 and read_file("markets/uk/hero.jpg") == "beach back"

    remove_file("master/coat/beach/back.jpg")
    _ = run_sync()
    expect shown("uk") == studio_set
  })
}

test "a shared photograph keeps the rights of a name that can't be read" with scenarios {
  with_shop(() => {
    write_file("master/hat/beach/back.jpg", "beach back")
    write_file("markets/uk/hero.jpg", "beach back")
    _ = run_sync()
    set_mode("master/coat/beach/back.jpg", 0)
    expect run_sync().exit_code == 1 and shown("uk") == "beach back, {beach_set}"
  })
}

test "whatever part of the master folder can't be read, nothing is taken down or forgotten" (
  photographs: [PhotographNumber; 8],
  unreadable: Shot,
) with scenarios {
  with_shop(() => {
    launch_hat()
    for at, shot in all_shots() {
      write_file("master/{shot.path()}", "photograph {photographs[at]}")
      write_file("markets/uk/ads/{at}", "photograph {photographs[at]}")
    }

    expect run_sync().exit_code == 0
    remembered = read_file_bytes("markets/.seasons/history")
    depth = each(1..=3)
    names = unreadable.path().split('/').list()
    top: Path = "master"
    set_mode(top.inside(names[..depth].join("/")) else panic("it's below the master folder"), 0)
    expect run_sync() is CommandResult { exit_code: 1, stdout: "", .. }
    expect read_file_bytes("markets/.seasons/history")?.size == remembered?.size
  })
}

test "a master that's emptied after it was listed doesn't make empty files pictures"
    with scenarios {
  with_shop(() => {
    write_file("markets/jp/ads/.keep", "")
    set_disk_fault(:stalled("master/coat/beach/back.jpg"))
    process = start_command("sync {folders}")
    wait(1s)
    write_file("master/coat/beach/front.jpg", "")
    set_disk_fault(:ok)
    exit_code = process.wait_for_exit(1m)
    expect read_file("markets/jp/ads/.keep") == ""
    expect exit_code == 1 and shown("uk") == studio_set
  })
}

test "a damaged history stops copies but not removals, and isn't written over" with scenarios {
  with_shop(() => {
    _ = run_sync()
    write_file("markets/.seasons/history", "garbage")
    skip_days(10)
    result = run_sync()
    expect result.exit_code == 1 and result.stderr.contains("is damaged")
    expect shown("uk") == "" and read_file("markets/.seasons/history") == "garbage"
  })
}

test "a run that's cut short in its copies keeps what it has read" with scenarios {
  with_shop(() => {
    wait(1m)
    set_disk_fault(:slow(1s))
    process = start_command("sync {folders}")
    expect becomes_true(1m, () => shown("uk") != "")
    process.signal(:kill)
    expect read_file_bytes("markets/.seasons/cache") is not none
  })
}
