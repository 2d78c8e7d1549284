// A picture that may not be shown is removed, wherever it is and whatever else fails.
import server/scenarios {
  becomes_true, read_file, remove_file, set_disk_fault, start_command, write_file,
}
import /src/main { folders, run_sync, skip_days }
import ./helpers/disk { set_mode, shown }
import ./helpers/sheets { write_bans, write_launches, write_rights }
import ./helpers/shops { front_ban, studio_set, with_shop }

test "a renamed copy is hunted down the day after its rights end" with scenarios {
  with_shop(() => {
    write_file("markets/uk/banners/.old/hero", "beach front")
    write_file("markets/uk/banners/front.jpg", "not our art")
    skip_days(9)
    expect run_sync().exit_code == 0
    expect read_file("markets/uk/banners/.old/hero") == "beach front"

    skip_days(1)
    expect run_sync().stdout
      .contains("remove uk/banners/.old/hero: coat/beach/front.jpg has expired\n")
    expect read_file("markets/uk/banners/.old/hero") is none
    expect read_file("markets/uk/banners/front.jpg") == "not our art"
  })
}

test "a copy that's too early, or in the wrong market, is removed" with scenarios {
  with_shop(() => {
    write_file("markets/jp/a.jpg", "beach front")
    write_file("markets/jp/b.jpg", "studio front")
    expect run_sync().stdout.lines()[..2] == [
      "remove jp/a.jpg: coat/beach/front.jpg has no rights here today",
      "remove jp/b.jpg: coat/studio/front.jpg hasn't launched here",
    ]
  })
}

test "copies are found after their master and their rows have been tidied away" with scenarios {
  with_shop(() => {
    _ = run_sync()
    write_file("markets/uk/hero.jpg", "beach front")
    remove_file("master/coat/beach/front.jpg")
    write_rights([])
    write_launches([])
    expect run_sync().exit_code == 0 and shown("uk") == ""
  })
}

test "the hunt goes on past a folder that can't be listed" with scenarios {
  with_shop(() => {
    write_file("markets/jp/a/locked.jpg", "beach front")
    write_file("markets/jp/b.jpg", "beach front")
    set_mode("markets/jp/a", 0)
    result = run_sync()
    expect result.exit_code == 1 and result.stderr.contains("can't list markets/jp/a")
    expect read_file("markets/jp/b.jpg") is none
  })
}

test "a copy that can't be removed is reported, and the hunt goes on" with scenarios {
  with_shop(() => {
    for path in ["jp/a/hero", "jp/b/hero", "uk/hero"] {
      write_file("markets/{path}", "beach front")
    }

    set_mode("markets/jp/a", 0o555)
    skip_days(10)
    result = run_sync()
    expect result.exit_code == 1 and result.stderr.contains("can't remove markets/jp/a/hero")
    expect shown("jp/a") == "beach front" and shown("jp/b") == "" and shown("uk") == studio_set
  })
}

type Obstacle = missing_master | empty_master | unreadable_master | full_disk

test "an expired or banned picture is removed though its replacement can't be copied"
    with scenarios {
  with_shop(() => {
    _ = run_sync()
    if each(true, false) { skip_days(10) } else { write_bans([front_ban]) }
    match each(Obstacle.all) {
      :missing_master => remove_file("master/coat/studio/back.png")
      :empty_master => write_file("master/coat/studio/back.png", "")
      :unreadable_master => set_mode("master/coat/studio/back.png", 0)
      :full_disk => set_disk_fault(:full)
    }

    expect run_sync().exit_code == 1
    expect shown("uk") == ""
  })
}

test "every market's expired pictures are gone before the first copy begins" with scenarios {
  with_shop(() => {
    _ = run_sync()
    skip_days(10)
    set_disk_fault(:slow(1s))
    process = start_command("sync {folders}")
    expect becomes_true(1m, () => shown("jp") != "")
    expect shown("uk") == "beach back"

    set_disk_fault(:ok)
    expect process.wait_for_exit(1m) == 0
  })
}
