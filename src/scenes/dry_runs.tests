// A dry run changes nothing, and prints what a real one would.
import server/scenarios { remove_file, run_command, write_file }
import /src/main { folders, run_sync, skip_days }
import ./helpers/disk { contents, make_link, set_mode, shown }
import ./helpers/messages { without_destinations }
import ./helpers/shops { launch_table, studio_set, with_shop }

test "a dry run changes nothing, and prints what the real one then does" with scenarios {
  with_shop(() => {
    write_file("markets/uk/hero.jpg", "beach front")
    for _ in 0..3 {
      before = contents("markets")
      preview = run_command("sync {folders} --dry-run")
      expect preview.stdout != "" and contents("markets") == before
      expect run_sync() == preview
      skip_days(10)
    }
  })
}

test "a dry run reports a missing master as the real one does" with scenarios {
  with_shop(() => {
    remove_file("master/coat/beach/back.jpg")
    preview = run_command("sync {folders} --dry-run")
    expect preview.stderr.contains("beach set: there's no usable master for coat/beach/back.jpg\n")
    expect run_sync() == preview
  })
}

type Oddity = market_is_a_link | product_is_a_file | copy_left_in_staging | shared_photo_retouched

test "a dry run matches the real one in odd folders too" with scenarios {
  with_shop(() => {
    write_file("master/hat/studio/front.jpg", "studio front")
    skip_days(10)
    _ = run_sync()
    write_file("markets/uk/hero.jpg", "beach front")
    write_file("tables/launches.csv", "{launch_table}coat,fr,2028-01-01,front\n")
    match each(Oddity.all) {
      :market_is_a_link => make_link("markets/fr", target: "uk")
      :product_is_a_file => write_file("markets/fr/coat", "notes")
      :copy_left_in_staging => write_file("markets/uk/.seasons-incoming/front.jpg", "beach front")
      :shared_photo_retouched => {
        write_file("master/hat/studio/front.jpg", "retouched")
        remove_file("master/coat/studio/front.jpg")
      }
    }

    preview = run_command("sync {folders} --dry-run")
    expect preview.stdout == "remove uk/hero.jpg: coat/beach/front.jpg has expired\n"

    // Only the real one tries to empty the staging folder behind the link.
    var result = run_sync()
    result.stderr = result.stderr.trim_prefix(
      "seasons: can't remove markets/fr: it's a symbolic link, which isn't followed\n"
    )
    expect result == preview and shown("uk") == studio_set
  })
}

test "a dry run has the removals that the hunt leaves for the product's turn" with scenarios {
  with_shop(() => {
    write_file("markets/uk/coat/back.jpg/notes", "notes")
    write_file("markets/uk/coat/front.jpg", "an edit")
    if each(true, false) { set_mode("markets/uk", 0o311) }
    preview = run_command("sync {folders} --dry-run")
    expect preview.stdout.count("set aside ") == 2
    expect without_destinations(run_sync().stdout) == without_destinations(preview.stdout)
  })
}
