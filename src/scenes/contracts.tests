// Rows with `*`, then regions and exceptions, and then bans.
import server/scenarios {
  CommandResult, becomes_true, remove_file, run_command, set_disk_fault, start_command, wait,
  write_file,
}
import /src/main { folders, run_calendar, run_sync, skip_days }
import ./helpers/disk { set_mode, shown }
import ./helpers/messages { expect_outcome, rows_in }
import ./helpers/sheets { write_bans, write_regions, write_rights }
import ./helpers/shops {
  beach_set, front_ban, launch_hat, launch_table, rights_table, studio_set, with_range, with_shop,
}

test "a star covers masters that are added later, in the order of their products" with scenarios {
  with_shop(() => {
    write_rights(["*/beach/*.jpg,uk,2027-01-01,forever"])
    expect run_sync().exit_code == 0 and shown("uk") == beach_set

    write_file(
      "tables/launches.csv",
      "{launch_table}hat-2,uk,2027-03-01,top\nhat,uk,2027-03-01,top\nbag,uk,2027-03-01,top\n",
    )
    for path in ["hat-2/beach/top.jpg", "hat/beach/top.jpg", "bag/beach/top.png"] {
      write_file("master/{path}", path)
    }

    expected = """
      add uk/hat/top.jpg from hat/beach/top.jpg
      add uk/hat-2/top.jpg from hat-2/beach/top.jpg

      """
    expect run_sync() == CommandResult { stdout: expected }
  })
}

test "a star covers the history, so a set outlasts its masters" with scenarios {
  with_shop(() => {
    write_rights(["coat/beach/*.jpg,uk,2027-01-01,2027-03-10"])
    _ = run_sync()
    set_disk_fault(:stalled("master"))
    process = start_command("sync {folders}")
    wait(2m)
    set_disk_fault(:ok)
    expect process.wait_for_exit(1m) == 0 and process.stdout() == ""

    remove_file("master/coat/beach/front.jpg")
    expect run_sync() == CommandResult {} and shown("uk") == beach_set
    expect rows_in(run_calendar("--markets markets").stdout).has((11, "beach -> no pictures"))
    expect rows_in(run_calendar("").stdout).has((1, "launches with no pictures"))

    skip_days(10)
    expect run_sync().stdout.contains("coat/beach/front.jpg has expired") and shown("uk") == ""
  })
}

test "a master that can't be read still gives its shoot a place in the order" with scenarios {
  with_shop(() => {
    write_file("master/coat/studio/side.jpg", "studio side")
    set_mode("master/coat/studio/side.jpg", 0)
    write_file(
      "tables/rights.csv",
      rights_table.replace("until\n", "until\n*/studio/side.jpg,uk,2027-01-01,forever\n"),
    )
    expect not run_sync().stderr.contains("matches no picture") and shown("uk") == studio_set
  })
}

test "a set is only reported for lacking a master that a row names in full" with scenarios {
  with_shop(() => {
    // The beach set loses both of its JPEGs, but its front has another file.
    (named, is_reported) =
      each(("back.jpg", true), ("back.gif", true), ("front.jpg", false), ("front.png", false))
    write_file("master/coat/beach/front.png", "beach front as a PNG")
    write_rights([
      "*/beach/*.jpg,uk,2027-03-02,forever",
      "*/beach/*.png,uk,2027-03-02,forever",
      "coat/beach/{named},uk,2027-03-02,forever",
    ])
    expect run_sync() == CommandResult {}
    for view in ["front", "back"] { remove_file("master/coat/beach/{view}.jpg") }
    skip_days(1)

    stderr =
      "seasons: can't give uk/coat the beach set: there's no usable master for coat/beach/{named}\n"
    expect run_command("{each("sync", "sync --dry-run")} {folders}")
      == if is_reported { CommandResult { exit_code: 1, stderr } } else { CommandResult {} }
  })
}

test "only the markets that remain in a row of rights are hunted" with scenarios {
  with_shop(() => {
    write_regions(["eu,fr de", "nordic,se"])
    write_rights([
      "*/beach/*.jpg,eu uk -de,2027-01-01,forever",
      "*/studio/*.jpg,* -se,2027-01-01,forever",
    ])
    for folder in ["eu", "fr", "de", "se"] { write_file("markets/{folder}/hero", "beach front") }
    expect run_sync().exit_code == 0 and shown("uk") == beach_set and shown("fr") == ""
    for folder in ["eu", "de", "se"] { expect shown(folder) == "beach front" }

    // The last good tables have the regions too.
    write_file("tables/regions.csv", "")
    write_file("markets/fr/hero", "beach front")
    expect run_sync().exit_code == 1 and shown("fr") == "" and shown("eu") == "beach front"
  })
}

test "a market that becomes a region doesn't keep its pictures for good" with scenarios {
  with_shop(() => {
    _ = run_sync()
    write_regions(["uk,gb ni"])
    write_file("tables/launches.csv", launch_table.replace("uk", "gb"))
    expect run_sync().exit_code == 0 and shown("gb") == beach_set and shown("uk") == ""
  })
}

test "an exception affects its own row alone, and has to be spelled right" with scenarios {
  with_range(() => {
    write_rights([
      "hat/studio/front.jpg,de,2020-01-01,2020-06-30",
      "*/beach/*.jpg,-eu *,2020-01-01,forever",
      "hat/beach/*.jpg,eu,2020-01-01,forever",
      "*/studio/*.jpg,* -fr,2020-01-01,forever",
    ])
    expect_outcome(run_command("sync {folders} --dry-run"), 0, "", [
      "add de/hat/front.jpg from hat/studio/front.jpg",
      "add fr/hat/front.jpg from hat/beach/front.jpg",
      "add us/coat/front.jpg from coat/beach/front.jpg",
      "add us/coat/back.jpg from coat/beach/back.jpg",
    ])

    write_rights(["*/beach/*.jpg,* -US,2020-01-01,forever"])
    expect_outcome(run_sync(), 2, "US", [])
  })
}

test "a ban covers every extension, on both of its days, and then the rights apply again"
    with scenarios {
  with_shop(() => {
    write_file("master/coat/beach/front.png", "beach front as a PNG")
    write_file("tables/rights.csv", "{rights_table}coat/beach/front.png,uk,2027-01-01,forever\n")
    write_bans([
      "coat/beach/front.jpg,uk,2027-03-02,2027-03-03",
      "*/*/*.jpg,* -uk,2027-01-01,forever",
    ])
    for set in [beach_set, studio_set, studio_set, beach_set, beach_set] {
      expect run_sync().exit_code == 0 and shown("uk") == set and shown("jp") == ""
      skip_days(1)
    }
  })
}

test "a ban is the reason, whatever else is wrong with the picture" with scenarios {
  with_shop(() => {
    (path, market) = each(
      ("coat/beach/front.jpg", "uk"),   // expired
      ("coat/beach/front.jpg", "jp"),   // no rights there
      ("coat/studio/front.jpg", "jp"),  // not launched
      ("coat/city/front.png", "uk"),    // no row
      ("hat/beach/front.jpg", "uk"),    // no such product
    )
    write_file("tables/rights.csv", rights_table.replace("2027-03-10", "2027-02-28"))
    write_bans(["{each("*", path.cut('/').0)}/*/front.jpg,*,2027-01-01,forever"])
    for name in ["bag/city/top.jpg", path, "vest/city/top.jpg"] {
      write_file("master/{name}", "photo")
    }

    write_file("markets/{market}/hero", "photo")
    expect run_sync().stdout.lines()[0] == "remove {market}/hero: {path} is banned here"
  })
}

test "a banned photograph stays under another name that may be shown, but leaves its set"
    with scenarios {
  with_shop(() => {
    launch_hat()
    write_file("master/hat/beach/front.jpg", "beach front")
    write_file("markets/uk/ads/hero", "beach front")
    _ = run_sync()
    write_bans([front_ban])
    expect run_sync().exit_code == 0 and shown("uk/coat") == studio_set
    expect shown("uk/hat") == "beach front" and shown("uk/ads") == "beach front"
  })
}

test "a ban or a star that matches no picture gets a warning" with scenarios {
  with_shop(() => {
    term = "uk,2027-01-01,2027-01-02"
    rights = ["*/baech/*.jpg", "coat/beach/*.png", "*/studio/*.png", "hat/beach/top.jpg"]
    write_file("tables/rights.csv", rights_table + rights.map(path => "{path},{term}\n").join(""))
    write_bans(
      ["coat/beach/front.png", "hat/beach/top.jpg", "*/*/top.jpg"].map(path => "{path},{term}")
    )
    expected = """
      seasons: rights.csv: "*/baech/*.jpg" matches no picture
      seasons: rights.csv: "coat/beach/*.png" matches no picture
      seasons: bans.csv: "hat/beach/top.jpg" matches no picture
      seasons: bans.csv: "*/*/top.jpg" matches no picture

      """
    for command in ["sync --dry-run", "sync"] {
      result = run_command("{command} {folders}")
      expect result.exit_code == 0 and result.stderr == expected
    }

    expect run_calendar(each("", "--markets markets")).stderr == ""
    process = start_command("watch {folders}")
    expect becomes_true(10s, () => process.stderr().starts_with(expected))
    process.signal(:kill)
  })
}
