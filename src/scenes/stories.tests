// Each of these takes one shop through several rules in turn, and checks every line that's printed.
import server/scenarios { CommandResult, remove_file, run_command, write_file }
import /src/main { folders, run_calendar, run_limited, run_sync }
import ./helpers/disk { rename_masters, write_masters }
import ./helpers/messages {
  beach_expires, expect_outcome, held_message, held_run, sets_aside, unrecognized,
}
import ./helpers/sheets { bad_row, write_bans, write_launches, write_regions, write_rights }
import ./helpers/shops { range_launches, with_masters, with_range, with_shop }

test "one shop goes through edits, a retouch, a lost renewal, no master folder and a bad history"
    with scenarios {
  with_masters("coat/beach/front.jpg coat/studio/front.jpg coat/studio/back.jpg", () => {
    rights: List<Text> = [
      "coat/beach/front.jpg,uk,2020-01-01,2020-12-31",
      "coat/beach/back.jpg,uk,2020-01-01,forever",
      "coat/studio/*.jpg,uk,2020-01-01,forever",
    ]
    write_rights(rights + ["coat/beach/front.jpg,uk,2021-01-01,forever"])
    write_launches(["coat,uk,2020-01-01,front back"])
    write_file("markets/uk/coat/front.jpg", "a first edit")
    expect_outcome(run_sync(), 1, "no usable master for coat/beach/back.jpg", [
      sets_aside("uk/coat/front.jpg"),
      "add uk/coat/front.jpg from coat/studio/front.jpg",
      "add uk/coat/back.jpg from coat/studio/back.jpg",
    ])

    write_masters("coat/beach/back.jpg")
    write_file("markets/uk/coat/front.jpg", "a second edit")
    write_file("markets/uk/coat/back.webp", "a converted back")
    expect_outcome(run_command("sync {folders} --dry-run"), 0, "", [
      "set aside uk/coat/front.jpg: {unrecognized}",
      "remove uk/coat/back.jpg: making way for the beach set",
      "set aside uk/coat/back.webp: {unrecognized}",
      "add uk/coat/front.jpg from coat/beach/front.jpg",
      "add uk/coat/back.jpg from coat/beach/back.jpg",
    ])
    expect_outcome(run_sync(), 0, "", [
      "set aside uk/coat/front.jpg as .seasons/set-aside/uk/coat/front.jpg.2: {unrecognized}",
      "remove uk/coat/back.jpg: making way for the beach set",
      sets_aside("uk/coat/back.webp"),
      "add uk/coat/front.jpg from coat/beach/front.jpg",
      "add uk/coat/back.jpg from coat/beach/back.jpg",
    ])

    write_file("master/coat/beach/front.jpg", "a retouched front")
    write_file("markets/uk/hero.jpg", "coat/beach/front.jpg")
    expect_outcome(run_sync(), 0, "", [
      "remove uk/coat/front.jpg: making way for the beach set",
      "add uk/coat/front.jpg from coat/beach/front.jpg",
    ])

    write_rights(rights)
    expect run_limited(0) == held_run(3, 0)
    unmounted = run_command("sync --tables tables --master unmounted --markets markets")
    expect_outcome(unmounted, 1, "unmounted", [
      "remove uk/coat/front.jpg: coat/beach/front.jpg has expired",
      "remove uk/hero.jpg: coat/beach/front.jpg has expired",
      "remove uk/coat/back.jpg: there's no complete set",
    ])

    write_file("markets/.seasons/history", "garbage")
    write_file("markets/uk/hero.jpg", "a retouched front")
    expect_outcome(run_sync(), 1, "damaged", [
      "remove uk/hero.jpg: coat/beach/front.jpg has expired",
    ])
  })
}

// Gives each of the coat's four pictures its rows, as "from,until" with spaces between them.
fn write_terms(terms: [Str], more_rows: [Text] = []) {
  var rows = List<Text>()
  for at, name in ["beach/front", "beach/back", "studio/front", "studio/back"] {
    for term in terms[at].words() { rows.push("coat/{name}.jpg,uk,{term}") }
  }

  write_rights(rows + more_rows)
}

test "one shop goes through a bad table, converted views and a lost master" with scenarios {
  with_shop(() => {
    ended = "2020-01-01,2020-06-30"
    lasting = "2020-01-01,forever"
    remove_file("master/coat/studio/back.png")
    write_file("master/coat/studio/back.jpg", "studio back")
    write_launches(["coat,uk,2020-01-01,front back"])
    write_file("markets/uk/promo/hero.jpg", "beach front")
    write_terms([ended, ended, lasting, lasting], [bad_row])
    expect_outcome(run_sync(), 2, "31/03/2027", [])

    remove_file("markets/uk/promo/hero.jpg")
    write_terms([ended, ended, lasting, lasting])
    add_studio: List<Text> = [
      "add uk/coat/front.jpg from coat/studio/front.jpg",
      "add uk/coat/back.jpg from coat/studio/back.jpg",
    ]
    expect_outcome(run_sync(), 0, "", add_studio)

    write_terms([ended, ended, lasting, lasting], [bad_row])
    write_file("markets/uk/promo/hero.jpg", "beach front")
    expect_outcome(run_sync(), 1, "31/03/2027", [
      "remove uk/promo/hero.jpg: coat/beach/front.jpg has expired",
    ])
    write_file("markets/uk/coat/front.jpg", "beach front")
    expect_outcome(run_sync(), 1, "31/03/2027", [
      "remove uk/coat/front.jpg: coat/beach/front.jpg has expired",
      "remove uk/coat/back.jpg: there's no complete set",
    ])

    write_terms([ended, ended, lasting, lasting])
    write_file("markets/uk/coat/back.JPEG", "a converted back")
    write_file("markets/uk/coat/front.txt", "a caption")
    set_aside: List<Text> = [sets_aside("uk/coat/back.JPEG")]
    expect_outcome(run_sync(), 0, "", set_aside + add_studio)
    write_file("markets/uk/coat/front.webp", "a converted front")
    expect_outcome(run_sync(), 0, "", [])

    write_terms(["2020-01-01,2090-03-10", lasting, ended, ended])
    expect_outcome(run_sync(), 0, "", [
      "remove uk/coat/back.jpg: coat/studio/back.jpg has expired",
      "remove uk/coat/front.jpg: coat/studio/front.jpg has expired",
      sets_aside("uk/coat/front.webp"),
      "add uk/coat/front.jpg from coat/beach/front.jpg",
      "add uk/coat/back.jpg from coat/beach/back.jpg",
    ])

    write_terms([
      "2020-01-01,2090-03-10 2090-03-13,forever",
      lasting,
      "2090-03-15,forever",
      lasting,
    ])
    remove_file("master/coat/beach/front.jpg")
    expected = """
      Changes from 2090-03-01 to 2090-03-31
      uk  coat  Sat 2090-03-11  beach -> no pictures
      uk  coat  Wed 2090-03-15  no pictures -> studio

      Days with no pictures
      uk  coat  Sat 2090-03-11  to Tue 2090-03-14 (4 days)  beach lacks rights to front; studio lacks rights to front

      """
    expect run_calendar("--markets markets --from 2090-03-01 --days 31")
      == CommandResult { stdout: expected }
  })
}

test "one shop goes through whole shoots, bans, a bad ban and a new product" with scenarios {
  with_range(() => {
    write_rights([
      "*/beach/*.jpg,eu -de,2020-01-01,2090-03-20",
      "coat/beach/front.png,fr,2020-01-01,2090-03-20",
      "*/studio/*.jpg,*,2020-01-01,forever",
    ])
    write_file("markets/eu/old.jpg", "coat/beach/front.jpg")
    expect_outcome(run_sync(), 0, "", [
      "add de/hat/front.jpg from hat/studio/front.jpg",
      "add fr/coat/front.jpg from coat/beach/front.jpg",
      "add fr/coat/back.jpg from coat/beach/back.jpg",
      "add fr/hat/front.jpg from hat/beach/front.jpg",
      "add us/coat/front.jpg from coat/studio/front.jpg",
      "add us/coat/back.jpg from coat/studio/back.jpg",
    ])

    ban = "coat/beach/front.jpg,* -us,2020-01-01,2090-03-10"
    hero_goes = "remove fr/promo/hero.jpg: coat/beach/front.jpg is banned here"
    write_bans([ban])
    write_file("markets/fr/promo/hero.jpg", "coat/beach/front.jpg")
    write_file("markets/fr/coat/front.webp", "a converted front")
    expect_outcome(run_sync(), 0, "", [
      "remove fr/coat/front.jpg: coat/beach/front.jpg is banned here",
      hero_goes,
      sets_aside("fr/coat/front.webp"),
      "remove fr/coat/back.jpg: making way for the studio set",
      "add fr/coat/front.jpg from coat/studio/front.jpg",
      "add fr/coat/back.jpg from coat/studio/back.jpg",
    ])

    write_bans([ban.replace("* -us", "FR")])
    write_file("markets/fr/promo/hero.jpg", "coat/beach/front.jpg")
    expect_outcome(run_sync(), 1, "FR", [hero_goes])

    write_bans([ban])
    write_file("tables/launches.csv", "{range_launches}scarf,fr,2020-01-01,front back\n")
    write_masters("scarf/beach/front.jpg scarf/studio/front.jpg scarf/studio/back.jpg")
    expect_outcome(run_sync(), 0, "", [
      "add fr/scarf/front.jpg from scarf/studio/front.jpg",
      "add fr/scarf/back.jpg from scarf/studio/back.jpg",
    ])

    write_bans([ban, "*/studio/back.jpg,eu,2090-03-05,2090-03-14"])
    expect_outcome(run_calendar("--markets markets --from 2090-03-01 --days 31"), 0, "", [
      "Changes from 2090-03-01 to 2090-03-31",
      "fr  coat   Sun 2090-03-05  studio -> no pictures",
      "fr  scarf  Sun 2090-03-05  studio -> no pictures",
      "fr  coat   Sat 2090-03-11  no pictures -> beach",
      "fr  scarf  Wed 2090-03-15  no pictures -> studio",
      "fr  coat   Tue 2090-03-21  beach -> studio",
      "fr  hat    Tue 2090-03-21  beach -> studio",
      "",
      "Days with no pictures",
      "fr  coat   Sun 2090-03-05  to Fri 2090-03-10 (6 days)   "
        + "beach lacks rights to front (banned); studio lacks rights to back (banned)",
      "fr  scarf  Sun 2090-03-05  to Tue 2090-03-14 (10 days)  "
        + "beach lacks master files; studio lacks rights to back (banned)",
    ])

    write_bans([
      ban.replace("2090-03-10", "2020-06-30"),
      "hat/*/*.jpg,eu,2020-01-01,forever",
      "coat/baech/*.jpg,*,2020-01-01,forever",
    ])
    expect_outcome(run_sync(), 0, "coat/baech/*.jpg", [
      "remove de/hat/front.jpg: hat/studio/front.jpg is banned here",
      "remove fr/hat/front.jpg: hat/beach/front.jpg is banned here",
      "remove fr/coat/back.jpg: making way for the beach set",
      "remove fr/coat/front.jpg: making way for the beach set",
      "add fr/coat/front.jpg from coat/beach/front.jpg",
      "add fr/coat/back.jpg from coat/beach/back.jpg",
    ])
  })
}

test "one shop goes through lost rows, a misspelled region and a change that's let through"
    with scenarios {
  with_shop(() => {
    remove_file("master/coat/studio/back.png")
    write_masters("coat/beach/front.jpg coat/beach/back.jpg")
    write_masters("coat/studio/front.jpg coat/studio/back.jpg")
    write_masters("hat/beach/front.jpg")
    write_launches([
      "coat,fr,2020-01-01,front back",
      "coat,uk,2020-01-01,front back",
      "hat,de,2020-01-01,front",
    ])
    write_regions(["eu,fr de"])
    write_file("markets/fr/notes.txt", "ours")
    beach = "*/beach/*.jpg,eu uk,2020-01-01,forever"
    studio = "*/studio/*.jpg,*,2020-01-01,forever"
    write_rights([beach, studio])
    expect_outcome(run_limited(0), 0, "", [
      "add de/hat/front.jpg from hat/beach/front.jpg",
      "add fr/coat/front.jpg from coat/beach/front.jpg",
      "add fr/coat/back.jpg from coat/beach/back.jpg",
      "add uk/coat/front.jpg from coat/beach/front.jpg",
      "add uk/coat/back.jpg from coat/beach/back.jpg",
    ])

    write_rights([])
    write_file("markets/fr/promo/hero.jpg", "coat/beach/front.jpg")
    expect_outcome(run_limited(5), 1, "held: 6 removals, and the limit is 5", [])
    write_rights([beach.replace("forever", "soon")])
    expect_outcome(run_sync(), 1, "soon", [])
    write_rights([beach.replace("eu", "EU"), studio])
    expect_outcome(run_limited(3, "--dry-run"), 1, "held: 4 removals, and the limit is 3", [])

    write_rights([studio, beach])
    write_file("markets/fr/coat/front.webp", "a converted front")
    expect_outcome(run_limited(4), 1, "held: 5 removals, and the limit is 4", [])
    expect_outcome(run_limited(5), 0, "", [
      "remove fr/coat/back.jpg: making way for the studio set",
      "remove fr/coat/front.jpg: making way for the studio set",
      sets_aside("fr/coat/front.webp"),
      "add fr/coat/front.jpg from coat/studio/front.jpg",
      "add fr/coat/back.jpg from coat/studio/back.jpg",
      "remove uk/coat/back.jpg: making way for the studio set",
      "remove uk/coat/front.jpg: making way for the studio set",
      "add uk/coat/front.jpg from coat/studio/front.jpg",
      "add uk/coat/back.jpg from coat/studio/back.jpg",
    ])

    write_rights([])
    expect_outcome(run_command("sync {folders} --max-removals many"), 2, "max-removals", [])
    expect_outcome(run_sync(), 0, "", [
      "remove de/hat/front.jpg: hat/beach/front.jpg has no rights here today",
      "remove fr/coat/back.jpg: coat/studio/back.jpg has no rights here today",
      "remove fr/coat/front.jpg: coat/studio/front.jpg has no rights here today",
      "remove fr/promo/hero.jpg: coat/beach/front.jpg has no rights here today",
      "remove uk/coat/back.jpg: coat/studio/back.jpg has no rights here today",
      "remove uk/coat/front.jpg: coat/studio/front.jpg has no rights here today",
    ])
  })
}

test "one shop goes through a rename that's held, an expiry and a renamed product" with scenarios {
  with_masters("coat/beach/front.jpg coat/beach/back.jpg dress/studio/front.jpg", () => {
    coat_launch = "coat,uk,2020-01-01,front back"
    studio = "*/studio/*.jpg,uk,2020-01-01,forever"
    write_launches([coat_launch, "dress,uk,2020-01-01,front"])
    write_rights(["*/beach/*.jpg,uk,2020-01-01,forever", studio])
    expect_outcome(run_sync(), 0, "", [
      "add uk/coat/front.jpg from coat/beach/front.jpg",
      "add uk/coat/back.jpg from coat/beach/back.jpg",
      "add uk/dress/front.jpg from dress/studio/front.jpg",
    ])

    rename_masters("beach/", "beach-old/")
    write_file("markets/uk/dress/front.webp", "a converted front")
    expect_outcome(run_limited(1), 1, held_message(2, 1), [])

    write_rights(["*/beach/*.jpg,uk,2020-01-01,2021-12-31", studio])
    expect_outcome(
      run_limited(1),
      1,
      held_message(2, 1),
      beach_expires.lines().map(line => copy line),
    )

    rename_masters("dress/", "dress-old/")
    write_launches([coat_launch])
    expect_outcome(run_sync(), 0, "matches no picture", [
      "remove uk/dress/front.jpg: dress-old/studio/front.jpg hasn't launched here",
      sets_aside("uk/dress/front.webp"),
    ])
  })
}
