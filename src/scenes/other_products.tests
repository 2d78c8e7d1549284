// Another product's picture never stays under a view's name.
import server/scenarios {
  CommandResult, becomes_true, read_file, remove_file, run_command, set_disk_fault, start_command,
  write_file,
}
import /src/main { folders, run_limited, run_sync, skip_days }
import ./helpers/disk { make_link, shown }
import ./helpers/messages { expect_outcome, held_message }
import ./helpers/sheets { Mistake, write_launches, write_rights }
import ./helpers/shops { beach_set, launch_hat, with_masters, with_shared_front, with_shop }

test "another product's picture can't be a view, though its shoot has the same name"
    with scenarios {
  with_shop(() => {
    launch_hat()
    write_file("master/coat/studio/side.jpg", "studio side")
    _ = run_sync()
    write_file("markets/uk/coat/side.jpg", "hat front")
    write_file("markets/uk/coat/wear-it-with.jpg", "hat front")
    expect run_sync()
      == CommandResult { stdout: "remove uk/coat/side.jpg: making way for the beach set\n" }
    expect shown("uk/coat") == "{beach_set}, hat front" and shown("uk/hat") == "hat front"
  })
}

test "a shared photograph goes with the set whose masters are deleted" with scenarios {
  with_shared_front(() => {
    _ = run_sync()
    for view in ["front", "back"] { remove_file("master/coat/beach/{view}.jpg") }
    expect_outcome(run_sync(), 0, "", [
      "remove uk/coat/back.jpg: making way for the studio set",
      "remove uk/coat/front.jpg: making way for the studio set",
      "add uk/coat/front.png from coat/studio/front.png",
      "add uk/coat/back.png from coat/studio/back.png",
    ])
  })
}

test "a shared size chart doesn't stay alone when there's no substitute" with scenarios {
  with_masters("coat/beach/front.jpg", () => {
    for product in ["coat", "hat"] { write_file("master/{product}/beach/size.jpg", "sizes") }
    write_launches(["coat,uk,2020-01-01,front size", "hat,uk,2020-01-01,size"])
    write_rights(["*/beach/*.jpg,uk,2020-01-01,forever"])
    _ = run_sync()
    for view in ["front", "size"] { remove_file("master/coat/beach/{view}.jpg") }
    expect_outcome(run_sync(), 0, "", [
      "remove uk/coat/front.jpg: there's no complete set",
      "remove uk/coat/size.jpg: there's no complete set",
    ])
  })
}

// Where the coat stands when the hat's picture turns up in its folder.
table Standing   | reason: Str {
  has_set        | "making way for the beach set"
  has_substitute | "making way for the studio set"
  has_no_set     | "there's no complete set"
  not_launched   | "there's no complete set"
  not_listed     | "there's no complete set"
}

fn Standing.make(self) {
  hat_right = "hat/beach/front.jpg,uk,2027-01-01,forever"
  hat_launch = "hat,uk,2027-03-01,front"
  match self {
    :has_set => {}
    :has_substitute => skip_days(10)
    :has_no_set => skip_days(30)
    :not_launched => write_launches([hat_launch])
    :not_listed => {
      write_rights([hat_right])
      write_launches([hat_launch])
    }
  }
}

test "another product's picture never stays under a view's name, wherever the product stands"
    with scenarios {
  with_shop(() => {
    launch_hat()
    _ = run_sync()
    standing = each(Standing.all)
    standing.make()
    _ = run_sync()

    views = ["front.jpeg", "front.PNG", "front.webp", "back.avif", "back.gif", "back.Heic"]
    others = ["front.txt", "front.old.jpg", "Front.jpg", "with.jpg", "ads/front.jpg"]
    for name in views { write_file("markets/uk/coat/{name}", "hat front") }
    for name in others { write_file("markets/uk/coat/{name}", "hat front") }
    if each(false, true) { Mistake.bad_zone.make() }

    expect run_limited(views.size - 1).stderr.ends_with(held_message(views.size, views.size - 1))
    preview = run_command("sync {folders} --dry-run")
    expect run_sync() == preview
    expect preview.stdout
      == views.sorted().map(name => "remove uk/coat/{name}: {standing.reason}\n").join("")
    expect views.all(name => read_file("markets/uk/coat/{name}") is none)
    expect others.all(name => read_file("markets/uk/coat/{name}") == "hat front")
    expect shown("uk/hat") == "hat front"
  })
}

test "another product's picture goes from a view's name even if a copy fails or hangs"
    with scenarios {
  with_shop(() => {
    launch_hat()
    _ = run_sync()
    skip_days(4)  // Japan's set is due, and comes before the UK's turn.
    for name in ["front.png", "with.png"] { write_file("markets/uk/coat/{name}", "hat front") }
    set_disk_fault(:slow(1s))
    process = start_command("sync {folders}")
    expect becomes_true(2m, () => shown("jp") != "")
    set_disk_fault(if each(true, false) { :full } else { :stalled("master") })
    expect process.wait_for_exit(5m) == 1
    expect process.stdout() == "remove uk/coat/front.png: making way for the beach set\n"
    expect shown("uk/coat") == "{beach_set}, hat front"
  })
}

test "a file or a link may have the name of a product that isn't in the tables" with scenarios {
  with_shop(() => {
    write_file("master/hat/beach/front.jpg", "hat front")
    _ = run_sync()
    if each(true, false) {
      write_file("markets/uk/hat", "notes")
    } else {
      make_link("markets/uk/hat", target: "gone")
    }

    expect run_command("{each("sync", "sync --dry-run")} {folders}").exit_code == 0
  })
}
