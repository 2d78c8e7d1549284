// What a held run still takes out, and what it spares.
import server/scenarios { CommandResult, move_clock, read_file_bytes, remove_file, write_file }
import /src/main { run_limited, run_sync, skip_days }
import ./helpers/disk { contents, shown }
import ./helpers/messages {
  beach_expires, held_message, held_run, unrecognized, without_destinations,
}
import ./helpers/sheets {
  Mistake, saved_tables, write_bans, write_launches, write_regions, write_rights, write_zones,
}
import ./helpers/shops { beach_set, front_ban, launch_hat, rights_table, with_shop }

type Lapse = day_passes | day_passes_and_rows_are_lost | date_is_changed | ban | ban_and_lost_rows

// Ends the beach front's time in the UK, and returns the reason.
fn Lapse.make(self) -> Text {
  if self is :day_passes_and_rows_are_lost | :ban_and_lost_rows { write_rights([]) }
  match self {
    :day_passes | :day_passes_and_rows_are_lost => skip_days(10)
    :date_is_changed =>
      write_file("tables/rights.csv", rights_table.replace("2027-03-10", "2027-02-28"))
    :ban | :ban_and_lost_rows => {
      write_bans([front_ban])
      return "is banned here"
    }
  }

  "has expired"
}

test "a held run still takes out what has expired or is banned, with its converted views"
    with scenarios {
  with_shop(() => {
    _ = run_sync()
    saved = read_file_bytes(saved_tables)
    write_file("markets/uk/ads/hero", "beach front")
    write_file("markets/uk/coat/front.webp", "converted")
    write_file("markets/uk/coat/back.gif", "converted back")
    write_file("markets/jp/coat/front.gif", "left over")
    write_file("markets/jp/hero", "beach back")
    reason = each(Lapse.all).make()

    expected = """
      remove uk/ads/hero: coat/beach/front.jpg {reason}
      remove uk/coat/front.jpg: coat/beach/front.jpg {reason}
      set aside uk/coat/front.webp: {unrecognized}

      """
    before = contents("markets")
    expect run_limited(1, "--dry-run") == held_run(7, 1, expected) and contents("markets") == before
    result = run_limited(1)
    expect without_destinations(result.stdout) == without_destinations(expected)
    expect result.exit_code == 1 and result.stderr == held_message(7, 1)
    expect shown("uk") == "beach back, converted back" and shown("jp") == "beach back, left over"
    expect read_file_bytes(saved_tables) == saved
  })
}

test "a held run with no last good tables takes its own word for what has expired" with scenarios {
  with_shop(() => {
    write_file("markets/uk/hero", "beach front")
    write_file("markets/jp/hero", "beach front")
    skip_days(10)
    expect run_limited(0) == held_run(2, 0, "remove uk/hero: coat/beach/front.jpg has expired\n")
  })
}

test "a lost renewal doesn't pass for an expiry, and nor does a renewal that's held"
    with scenarios {
  with_shop(() => {
    ended = "*/beach/*.jpg,uk,2027-01-01,2027-03-01"
    renewal = "*/beach/*.jpg,uk,2027-03-02,forever"
    is_lost = each(true, false)
    write_rights(if is_lost { [ended, renewal] } else { [ended] })
    _ = run_sync()
    write_rights(if is_lost { [ended] } else { [ended, renewal] })
    write_file("markets/jp/hero", "beach front")
    skip_days(1)
    expect run_limited(0) == held_run(if is_lost { 3 } else { 1 }, 0)
    expect shown("uk") == beach_set
  })
}

test "a shared photograph isn't taken for expired when its other name's row is lost"
    with scenarios {
  with_shop(() => {
    launch_hat()
    write_file("master/hat/beach/front.jpg", "beach front")
    skip_days(10)
    _ = run_sync()
    write_file("tables/rights.csv", rights_table)
    expect run_limited(0) == held_run(1, 0) and shown("uk/hat") == "beach front"
  })
}

test "a held run keeps nothing up that the last good tables forbid, while a table has a mistake"
    with scenarios {
  with_shop(() => {
    _ = run_sync()
    write_file("markets/jp/hero", "beach front")
    remove_file("markets/uk/coat/back.jpg")
    each(Mistake.all).make()
    result = run_limited(1)
    expect result.stdout == "remove jp/hero: coat/beach/front.jpg has no rights here today\n"
    expect result.exit_code == 1 and result.stderr.ends_with(held_message(2, 1))
    expect shown("uk") == "beach front"
  })
}

test "a renewed picture isn't taken for expired when its launch is lost" with scenarios {
  with_shop(() => {
    _ = run_sync()
    skip_days(10)
    write_file("tables/rights.csv", rights_table.replace("2027-03-10", "forever"))
    write_launches([])
    expect run_limited(1) == held_run(2, 1) and shown("uk") == beach_set
  })
}

test "a ban in the last good tables begins on time, though every table has lost its rows"
    with scenarios {
  with_shop(() => {
    write_bans(["coat/beach/front.jpg,uk,2027-03-02,forever"])
    _ = run_sync()
    write_rights([])
    write_bans([])
    skip_days(1)
    expect run_limited(1)
      == held_run(2, 1, "remove uk/coat/front.jpg: coat/beach/front.jpg is banned here\n")
  })
}

test "the limit gives way to a renewal that's lost before it begins" with scenarios {
  with_shop(() => {
    ending = "*/beach/*.jpg,uk,2027-01-01,2027-03-01"
    write_rights([ending, "*/beach/*.jpg,uk,2027-03-02,forever"])
    _ = run_sync()
    write_rights([ending])
    expect run_limited(0) == CommandResult {}
    skip_days(1)
    expect run_limited(0) == held_run(2, 0, beach_expires)
  })
}

test "the limit gives way to lost zones or regions that bring a ban into force" with scenarios {
  with_shop(() => {
    move_clock(7h)  // It's 2 March in Tokyo.
    write_zones(["uk,Asia/Tokyo"])
    write_regions(["home,ie uk"])
    write_bans([
      "coat/beach/*.jpg,uk,2027-01-01,2027-03-01",
      "coat/beach/*.jpg,* -home,2027-01-01,forever",
    ])
    expect run_sync().exit_code == 0 and shown("uk") == beach_set

    (name, rest) = each(("zones.csv", "market,zone"), ("regions.csv", "region,markets\nhome,ie"))
    write_file("tables/{name}", rest)
    expect run_limited(0) == held_run(2, 0, beach_expires.replace("has expired", "is banned here"))
  })
}
