// Edited and converted views are set aside, and never lost.
import server/scenarios { CommandResult, main_host, power_loss, write_file }
import /src/main { run_sync, skip_days }
import ./helpers/disk { contents, make_link, make_too_large_to_copy, set_mode, shown }
import ./helpers/messages { sets_aside }
import ./helpers/sheets { write_bans, write_launches, write_rights }
import ./helpers/shops { beach_set, front_ban, launch_table, rights_table, studio_set, with_shop }

test "an edited view is set aside, even from another disk, and no earlier one is lost"
    with scenarios {
  with_shop(() => {
    write_file("markets/uk/coat/front.jpg", "first edit")  // A missing folder can't be mounted.
    if each(false, true) { main_host().edit_disk(disk => disk.mount("markets/uk")) }
    expect run_sync().stdout
      .starts_with("set aside uk/coat/front.jpg as .seasons/set-aside/uk/coat/front.jpg: ")
    expect shown("uk") == beach_set

    write_file("markets/uk/coat/front.jpg", "second edit")
    skip_days(30)
    expect run_sync().exit_code == 0 and shown("uk") == ""
    expect contents("markets/.seasons/set-aside") == ["first edit", "second edit"]
  })
}

test "a folder that has a view's name doesn't block the set" with scenarios {
  with_shop(() => {
    write_file("markets/uk/coat/back.jpg/notes", "notes")
    expect run_sync().exit_code == 0 and shown("uk") == beach_set
    expect contents("markets/.seasons/set-aside") == ["notes"]
  })
}

test "a folder or a link that can't leave a market's own disk stays, and is reported"
    with scenarios {
  with_shop(() => {
    write_file("markets/uk/coat/notes", "notes")
    if each(true, false) {
      write_file("markets/uk/coat/front.jpg/draft", "draft")
    } else {
      make_link("markets/uk/coat/front.jpg", target: "notes")
    }

    main_host().edit_disk(disk => disk.mount("markets/uk"))
    before = shown("uk")
    result = run_sync()
    expect result.exit_code == 1
      and result.stderr.contains("can't remove markets/uk/coat/front.jpg")
    expect shown("uk") == before
  })
}

test "a set-aside folder that can't be used doesn't stop copies that don't need it" with scenarios {
  with_shop(() => {
    if each(true, false) {
      write_file("markets/.seasons/set-aside", "not a folder")
    } else {
      write_file("markets/.seasons/set-aside/uk/coat/front.jpg", "an edit")
      set_mode("markets/.seasons/set-aside/uk", 0)
    }

    expect run_sync().exit_code == 0 and shown("uk") == beach_set
  })
}

test "a converted view leaves with the picture that it's beside" with scenarios {
  with_shop(() => {
    _ = run_sync()
    name = each("front.webp", "front.jpeg", "front.JPG", "front.avif", "front.Tiff", "front.heic")
    write_file("markets/uk/coat/{name}", "converted")
    write_file("markets/uk/coat/front.txt", "caption")
    expect run_sync() == CommandResult {}

    skip_days(10)
    expect run_sync().stdout.lines().has(sets_aside("uk/coat/{name}"))
    expect shown("uk") == "caption, {studio_set}"
    expect contents("markets/.seasons/set-aside") == ["converted"]
  })
}

test "a converted view that's left over is set aside before the new set appears" with scenarios {
  with_shop(() => {
    write_file("markets/uk/coat/back.JPEG", "converted")
    expected = """
      {sets_aside("uk/coat/back.JPEG")}
      add uk/coat/front.jpg from coat/beach/front.jpg
      add uk/coat/back.jpg from coat/beach/back.jpg

      """
    expect run_sync() == CommandResult { stdout: expected }
  })
}

type Turnover =
  | view_expires
  | view_is_banned
  | other_view_expires
  | preferred_set_arrives
  | view_is_retouched

// Puts the beach set up with a converted front, and then gives that front a reason to go.
fn Turnover.prepare(self) {
  write_file("tables/launches.csv", launch_table.replace("2027-03-05", "2028-01-01"))
  _ = run_sync()
  write_file("markets/uk/coat/front.webp", "converted")
  rows = rights_table.lines()
  match self {
    :view_expires => skip_days(10)
    :view_is_banned => write_bans([front_ban])
    :other_view_expires =>
      write_file("tables/rights.csv", rights_table.replace("forever", "2027-02-01"))
    :preferred_set_arrives =>
      write_file("tables/rights.csv", [0, 3, 4, 1, 2].map(at => rows[at]).join("\n"))
    :view_is_retouched => write_file("master/coat/beach/front.jpg", "retouched")
  }
}

fn check_converted_view_is_safe() {
  files = contents("markets/uk/coat")
  expect not files.has("converted")
    or files.all(file => file == "converted" or file.starts_with("beach"))
  expect contents("markets").has("converted")
}

test "whatever fails, a converted view is neither lost nor left beside a new picture"
    with scenarios {
  set_time_limit(120s)
  with_shop(() => {
    each(Turnover.all).prepare()
    _ = simulate(except: [:clock_jump], () => run_sync().exit_code)
    power_loss()
    check_converted_view_is_safe()

    expect run_sync().exit_code == 0 and not shown("uk").contains("converted")
    check_converted_view_is_safe()
  })
}

test "a converted view doesn't come back beside new pictures after its move couldn't be synced"
    with scenarios {
  with_shop(() => {
    Turnover.view_is_retouched.prepare()
    result = simulate(replay: "error(Disk.sync_yielding, 12, failed(other))", () => run_sync())
    expect result.stderr.contains("front.webp")
    power_loss()
    check_converted_view_is_safe()
  })
}

test "a converted view that can't be set aside keeps new pictures out" with scenarios {
  with_shop(() => {
    each(Turnover.all).prepare()
    write_file("markets/.seasons/set-aside", "not a folder")
    expect run_sync().exit_code == 1
    check_converted_view_is_safe()
  })
}

test "a converted view goes when its picture does, even if nothing can be copied" with scenarios {
  with_shop(() => {
    turnover = each(Turnover.all)
    turnover.prepare()
    for path in ["beach/front.jpg", "studio/front.jpg"] {
      make_too_large_to_copy("coat/{path}", path)
    }

    _ = run_sync()
    stays = turnover is :preferred_set_arrives | :view_is_retouched
    expect shown("uk") == if stays { "{beach_set}, converted" } else { "" }
    check_converted_view_is_safe()
  })
}

test "only an image that has a view's name, in that product's own folder, is a converted view"
    with scenarios {
  with_shop(() => {
    others = [
      "coat/Front.webp", "coat/front.webp.txt", "coat/front", "coat/front.old.png",
      "coat/ads/front.webp", "coat/front.gif/notes", "hat/front.webp", "front.webp",
    ]
    for path in others { write_file("markets/uk/{path}", "ours") }
    expect run_sync().exit_code == 0 and contents("markets/.seasons/set-aside") == []
  })
}

test "a view's exact name is set aside though its picture is beside it" with scenarios {
  with_shop(() => {
    _ = run_sync()
    write_file("markets/uk/coat/back.png", "converted")  // That's the studio's name for it.
    expect run_sync().exit_code == 0 and shown("uk") == beach_set
  })
}

test "a renamed copy doesn't keep a converted view up" with scenarios {
  with_shop(() => {
    write_file("markets/uk/coat/front.png", "beach front")
    write_file("markets/uk/coat/front.webp", "converted")
    expect run_sync().exit_code == 0 and shown("uk") == "{beach_set}, beach front"
  })
}

test "a converted view stays with a photograph that both shoots have" with scenarios {
  with_shop(() => {
    write_file("master/coat/studio/front.jpg", "beach front")
    Turnover.view_expires.prepare()
    expect run_sync().exit_code == 0 and shown("uk") == "beach front, converted, studio back"
  })
}

test "a converted view goes though the tables have dropped its product, or only its launch has it"
    with scenarios {
  with_shop(() => {
    _ = run_sync()
    write_file("markets/uk/coat/front.webp", "converted")
    write_file("markets/uk/hat/top.webp", "converted")
    write_rights([])
    write_launches(["hat,uk,2027-03-01,top"])
    expect run_sync().exit_code == 0 and shown("uk") == ""
  })
}
