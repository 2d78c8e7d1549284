// A product gets the first complete set that can be had, and shoots never mix.
import server/scenarios {
  CommandResult, check_concurrent, main_host, power_loss, read_file, remove_file, set_disk_fault,
  write_file,
}
import /src/main { folders, run_calendar, run_sync, skip_days }
import ./helpers/disk { contents, make_too_large_to_copy, shown }
import ./helpers/sheets { write_rights }
import ./helpers/shops { beach_set, launch_table, rights_table, studio_set, with_shop }

test "a product launches, changes to its substitute set, and runs out of pictures" with scenarios {
  with_shop(() => {
    expect run_sync().exit_code == 0
    expect shown("uk") == beach_set and shown("jp") == ""
    expect run_sync() == CommandResult {}

    skip_days(10)
    expected = """
      remove uk/coat/front.jpg: coat/beach/front.jpg has expired
      add jp/coat/front.jpg from coat/studio/front.jpg
      add jp/coat/back.png from coat/studio/back.png
      remove uk/coat/back.jpg: making way for the studio set
      add uk/coat/front.jpg from coat/studio/front.jpg
      add uk/coat/back.png from coat/studio/back.png

      """
    expect run_sync() == CommandResult { stdout: expected }
    expect shown("uk") == studio_set and shown("jp") == studio_set

    skip_days(10)
    expect run_sync().stdout.contains("remove uk/coat/back.png: there's no complete set")
    expect shown("uk") == "" and shown("jp") == ""
  })
}

test "a substitute stands in until the preferred set can be copied" with scenarios {
  with_shop(() => {
    remove_file("master/coat/beach/back.jpg")
    result = run_sync()
    expect result.exit_code == 1 and result.stderr.contains("can't give uk/coat the beach set")
    expect shown("uk") == studio_set
    expect run_sync().stdout == ""

    write_file("master/coat/beach/back.jpg", "beach back")
    expect run_sync().exit_code == 0 and shown("uk") == beach_set
  })
}

test "a substitute stands in when the preferred set fails as it's copied" with scenarios {
  with_shop(() => {
    write_file("master/coat/beach/back.jpg", "large".repeat(2000))
    main_host().edit_disk(disk => disk.max_file_size = 5000)
    result = run_sync()
    expect result.exit_code == 1 and result.stderr.contains("can't give uk/coat the beach set")
    expect shown("uk") == studio_set
  })
}

test "a view that has two files uses the one that's in the master folder" with scenarios {
  with_shop(() => {
    remove_file("master/coat/beach/back.jpg")
    write_file("master/coat/beach/back.png", "beach back")
    write_file("tables/rights.csv", "{rights_table}coat/beach/back.png,uk,2027-01-01,forever\n")
    expect run_calendar("--days 1").stdout.contains("launches with beach")
    expect run_sync().exit_code == 0 and shown("uk") == beach_set
  })
}

test "a view's other file is used when its first can't be copied" with scenarios {
  with_shop(() => {
    write_file("master/coat/beach/back.png", "beach back")
    write_file("tables/rights.csv", "{rights_table}coat/beach/back.png,uk,2027-01-01,forever\n")
    make_too_large_to_copy("coat/beach/back.jpg", "beach back")
    expect run_sync().exit_code == 1 and shown("uk") == beach_set
  })
}

data Supply { can_be_copied: Bool, is_showing: Bool }

test "whichever copies fail, a product gets the first shoot that can still be had" (
  supplies: [Supply; 5],
) with scenarios {
  with_shop(() => {
    files: List<(Text, Text, Text)> = [
      ("beach", "front", "front.jpg"),
      ("beach", "back", "back.jpg"),
      ("beach", "back", "back.gif"),
      ("studio", "front", "front.png"),
      ("studio", "back", "back.png"),
    ]
    var rights = List<Text>()
    for (shoot, _, name) in files {
      write_file("master/coat/{shoot}/{name}", "{shoot} {name}")
      rights.push("coat/{shoot}/{name},uk,2027-03-02,forever")
    }

    write_rights(rights)
    _ = run_sync()
    var can_be_had = Set<Text>()
    for at, (shoot, view, name) in files {
      Supply { can_be_copied, is_showing } = supplies[at]
      if is_showing { write_file("markets/uk/coat/{name}", "{shoot} {name}") }
      if not can_be_copied {
        make_too_large_to_copy("coat/{shoot}/{name}", "{shoot} {name}")
      }

      if can_be_copied or is_showing { can_be_had.add("{shoot} {view}") }
    }

    skip_days(1)
    _ = run_sync()
    expected = [beach_set, studio_set].first_where(
      set => set.split_text(", ").all(view => can_be_had.has(view))
    )
    var views: List<Text> = contents("markets/uk").map(text => copy text.cut('.').0)
    views.dedup()
    expect views.join(", ") == (expected else "")
  })
}

test "a product's folder is put right after people have shuffled it" with scenarios {
  with_shop(() => {
    write_file("markets/uk/coat/front.jpg", "beach back")
    write_file("markets/uk/coat/extra.jpg", "studio front")
    write_file("markets/uk/coat/hero.jpg", "beach front")
    write_file("markets/uk/coat/notes.txt", "notes")
    expect run_sync().exit_code == 0
    expect shown("uk") == "beach back, beach front, beach front, notes"
    expect read_file("markets/uk/coat/front.jpg") == "beach front"
  })
}

test "a retouched master replaces its earlier version, which stays until then" with scenarios {
  with_shop(() => {
    _ = run_sync()
    write_file("markets/uk/hero.jpg", "beach front")
    write_file("master/coat/beach/front.jpg", "beach FRONT")
    set_disk_fault(:full)
    expect run_sync().exit_code == 1 and shown("uk") == "beach back, beach front, beach front"

    set_disk_fault(:ok)
    expect run_sync().exit_code == 0 and shown("uk") == "beach FRONT, beach back, beach front"
    skip_days(10)
    expect run_sync().exit_code == 0 and shown("uk") == studio_set
  })
}

test "another shoot's picture leaves a set whose retouch can't be copied" with scenarios {
  with_shop(() => {
    _ = run_sync()
    write_file("markets/uk/coat/back.png", "studio back")
    write_file("master/coat/beach/front.jpg", "retouched")
    set_disk_fault(:full)
    expect run_sync().exit_code == 1 and shown("uk") == beach_set
  })
}

test "whatever fails during a change of shoot, sets don't mix and the next run finishes"
    with scenarios {
  with_shop(() => {
    write_file("tables/launches.csv", launch_table.replace("2027-03-05", "2028-01-01"))
    _ = run_sync()
    write_file("markets/uk/hero.jpg", "beach front")
    write_file("markets/uk/coat/back.png", "an edit")
    skip_days(10)

    exit_code = simulate(except: [:clock_jump], () => run_sync().exit_code)
    power_loss()
    views = contents("markets/uk/coat").filter(view => view != "an edit")
    expect [beach_set, studio_set].any(set => views.all(view => set.split_text(", ").has(view)))
    expect contents("markets").has("an edit")
    if exit_code == 0 { expect shown("uk") == studio_set }

    expect run_sync().exit_code == 0
    power_loss()
    expect shown("uk") == studio_set and contents("markets").has("an edit")
  })
}

test "whichever change fails as one good set replaces another, they don't mix" with scenarios {
  with_shop(() => {
    remove_file("master/coat/beach/back.jpg")
    _ = run_sync()
    write_file("master/coat/beach/back.jpg", "beach back")

    // The studio's back has another extension, so nothing but its removal keeps it out of the set.
    failing_change = each(0..30)
    main_host().edit_disk(disk => disk.failing_changes = [failing_change])
    result = run_sync()
    expect shown("uk/coat") == beach_set
      or (shown("uk/coat") == studio_set and result.exit_code == 1)
    if failing_change == 29 { expect result.exit_code == 0 }  // So every change has had its turn.
  })
}

test "two runs at once take turns" with scenarios {
  set_time_limit(120s)
  with_shop(() => check_concurrent("sync {folders}", "sync {folders}"))
}
