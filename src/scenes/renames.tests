// What becomes of pictures whose masters are renamed, in ordinary runs and then in held ones.
import server/scenarios {
  CommandResult, becomes_true, read_file_bytes, remove_file, set_disk_fault, start_command, wait,
  write_file,
}
import /src/main { folders, run_limited, run_sync, skip_days }
import ./helpers/disk { contents, files_below, rename_masters, shown }
import ./helpers/messages { expect_outcome, held_message, sets_aside }
import ./helpers/sheets { write_bans, write_launches, write_rights }
import ./helpers/shops { front_ban, with_converted_coat, with_shared_front }

test "a converted view goes with its picture when the product is renamed and dropped"
    with scenarios {
  with_converted_coat(() => {
    rename_masters("coat/", "coat-old/")
    write_launches([])
    expect_outcome(run_sync(), 0, "", [
      "remove uk/coat/back.jpg: coat-old/beach/back.jpg hasn't launched here",
      "remove uk/coat/front.jpg: coat-old/beach/front.jpg hasn't launched here",
      sets_aside("uk/coat/front.webp"),
    ])
  })
}

test "a product that's renamed in the launches too leaves its old folder at once" with scenarios {
  with_converted_coat(() => {
    rename_masters("coat/", "parka/")
    write_launches(["parka,uk,2020-01-01,front back"])
    expect_outcome(run_sync(), 0, "", [
      sets_aside("uk/coat/front.webp"),
      "add uk/parka/front.jpg from parka/beach/front.jpg",
      "add uk/parka/back.jpg from parka/beach/back.jpg",
      "remove uk/coat/back.jpg: there's no complete set",
      "remove uk/coat/front.jpg: there's no complete set",
    ])
  })
}

// Each takes the coat's front away from its name. `launch` follows that in the launches.
table Rename | from: Str    | to: Str      | launch: Str {
  product    | "coat/"      | "parka/"     | "parka,uk,2020-01-01,front back"
  view       | "front."     | "face."      | "coat,uk,2020-01-01,face back"
  extension  | ".jpg"       | ".jpeg"      | "coat,uk,2020-01-01,back"
  whole_path | "coat/beach" | "attic/coat" | "attic,uk,2020-01-01,front back"
}

test "however a master is renamed, and whatever has run since, its view is still a view"
    with scenarios {
  with_converted_coat(() => {
    rename = each(Rename.all)
    rename_masters(rename.from, rename.to)
    write_launches(each(List<Text>(), [copy rename.launch]))
    for _ in 0..each(0..=2) { _ = run_limited(each(0, 99)) }

    skip_days(10)
    expect run_sync().exit_code == 0 and shown("uk") == "ours"
    expect contents("markets/.seasons/set-aside") == ["converted"]

    // That lasts after the masters have gone too.
    for path, _ in files_below("master") { remove_file("master/{path}") }
    _ = run_sync()
    for name in ["front.jpg", "front.gif"] { write_file("markets/uk/coat/{name}", "an edit") }
    write_file("markets/uk/coat/side.jpg", "never a view")
    expect run_sync().exit_code == 0 and shown("uk") == "never a view, ours"
  })
}

test "a view stays a view when its shared photograph is deleted under that name" with scenarios {
  with_shared_front(() => {
    remove_file("master/coat/studio/front.png")  // That would keep the view's name known.
    _ = run_sync()
    for path, _ in files_below("master/coat") { remove_file("master/coat/{path}") }
    write_launches(["hat,uk,2020-01-01,front"])
    for _ in 0..2 {
      write_file("markets/uk/coat/front.jpg", "coat/beach/front.jpg")
      expect run_sync().stdout.contains("remove uk/coat/front.jpg: there's no complete set")
    }
  })
}

const front_goes: List<Text> = [
  "remove uk/coat/front.jpg: coat/beach/front.jpg is banned here",
  sets_aside("uk/coat/front.webp"),
]

test "a held run takes out a banned front whose master was moved" with scenarios {
  with_converted_coat(() => {
    write_bans([front_ban])
    rename_masters("beach/front", "pulled/front")
    expect_outcome(run_limited(1), 1, held_message(3, 1), [
      "remove uk/coat/front.jpg: coat/beach/front.jpg is banned here",
      sets_aside("uk/coat/front.webp"),
    ])
  })
}

test "a renamed picture stays in a held run only if its new name may be shown" with scenarios {
  with_converted_coat(() => {
    write_file("markets/uk/coat/back.gif", "converted")
    write_bans([front_ban])
    (name, stays) = each(("beach/face.jpg", true), ("beach/face.png", false))
    rename_masters("beach/front.jpg", name)
    if each(false, true) { write_rights([]) }  // The last good tables still allow the new name.
    expect_outcome(run_limited(0), 1, "held: ", if stays { [] } else { front_goes })
  })
}

test "a held run takes out a picture that's renamed to a banned name" with scenarios {
  with_converted_coat(() => {
    write_bans(["*/pulled/*.jpg,*,2020-01-01,forever"])
    rename_masters("beach/front", "pulled/front")
    expect_outcome(
      run_limited(0),
      1,
      "held: ",
      front_goes.map(line => line.replace("beach", "pulled")),
    )
  })
}

test "a rename alone is held, though the photograph has an expired name too" with scenarios {
  with_converted_coat(() => {
    write_file("master/coat/spring/front.jpg", "coat/beach/front.jpg")
    write_rights(["*/beach/*.jpg,uk,2020-01-01,forever", "*/spring/*.jpg,uk,2020-01-01,2020-06-30"])
    expect run_sync() == CommandResult {}
    (from, to) = each(("coat/", "coat-old/"), ("beach/", "beach-old/"))
    rename_masters(from, to)
    expect_outcome(run_limited(0), 1, "held: ", [])
  })
}

test "deleting a photograph's licensed name doesn't save it from its banned one" with scenarios {
  with_converted_coat(() => {
    write_file("master/coat/beach/face.jpg", "coat/beach/front.jpg")
    write_bans([front_ban])
    write_file("markets/uk/hero", "coat/beach/front.jpg")
    _ = run_sync()
    remove_file("master/coat/beach/face.jpg")
    if each(false, true) { rename_masters("beach/front", "pulled/front") }
    expect_outcome(run_limited(0), 1, "held: ", [
      "remove uk/hero: coat/beach/front.jpg is banned here",
    ])
  })
}

test "a name that a held run saw first counts as an old one" with scenarios {
  with_converted_coat(() => {
    write_file("markets/uk/coat/side.gif", "left over")
    write_file("master/coat/attic/side.jpg", "side")
    if each(false, true) { expect run_limited(0).exit_code == 1 }
    write_file("master/coat/city/side.jpg", "side")
    expect run_limited(0).exit_code == 1

    write_bans(["coat/city/side.jpg,uk,2020-01-01,forever"])
    rename_masters("city/", "pulled/")
    write_file("markets/uk/hero", "side")
    expect_outcome(run_limited(0), 1, "held: ", [
      "remove uk/hero: coat/city/side.jpg is banned here",
    ])
  })
}

test "old names last until a run isn't held, even if one is slow or is held late" with scenarios {
  with_converted_coat(() => {
    rename_masters("beach/", "beach-old/")
    expect_outcome(run_limited(0), 1, "held: ", [])
    match each(0..3) {
      0 => {
        expect run_sync().exit_code == 0
        write_bans([front_ban])
        write_file("markets/uk/hero", "coat/beach/front.jpg")
        expect_outcome(run_limited(0), 1, "held: ", [])
      }
      1 => {
        write_bans([front_ban])
        set_disk_fault(:stalled("master"))
        process = start_command("sync {folders} --max-removals 0")
        wait(2m)
        expect process.stdout() == "{front_goes.join("\n")}\n"
        process.signal(:kill)
      }
      else => {
        history = read_file_bytes("markets/.seasons/history")
        set_disk_fault(:slow(1s))
        process = start_command("sync {folders} --max-removals 3")
        expect becomes_true(5m, () => read_file_bytes("markets/.seasons/history") != history)
        write_file("markets/uk/coat/back.gif", "left over")
        expect process.wait_for_exit(5m) == 1 and process.stderr().contains(held_message(4, 3))

        set_disk_fault(:ok)
        write_bans([front_ban])
        write_file("markets/uk/hero", "coat/beach/front.jpg")
        expect run_limited(0).stdout == "remove uk/hero: coat/beach/front.jpg is banned here\n"
      }
    }
  })
}
