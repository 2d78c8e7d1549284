// Compares runs that have a limit with a model, and with twins that have no limit or no renames.
import server/scenarios { read_file, read_file_bytes, remove_file, run_command, write_file }
import /src/main { run_limited, run_sync, skip_days }
import /src/scenes/helpers/disk { files_below }
import /src/scenes/helpers/messages { held_message, without_destinations }
import /src/scenes/helpers/sheets { saved_tables, write_bans, write_launches, write_rights }
import /src/scenes/helpers/shops { with_masters, with_shop }
import ./meddling { Place, Round, Shop, original_of }
import ./photos { Day, Item, PhotographNumber, Shot, all_shots, photograph_count, shot_in }

// What has become of a picture's rows by the second day.
table Fate        | before: Str                      | after: Str         | is_banned: Bool | is_over: Bool {
  kept            | "01-01,forever"                  | "01-01,forever"    | false           | false
  lost            | "01-01,forever"                  | ""                 | false           | false
  renewal_lost    | "01-01,2027-01-31 02-01,forever" | "01-01,2027-01-31" | false           | false
  renewed         | "01-01,2027-03-01"               | "01-01,forever"    | false           | false
  ended           | "01-01,2027-03-01"               | "01-01,2027-03-01" | false           | true
  ended_and_lost  | "01-01,2027-03-01"               | ""                 | false           | true
  cut_short       | "01-01,forever"                  | "01-01,2027-03-01" | false           | true
  banned          | "01-01,forever"                  | "01-01,forever"    | true            | true
  banned_and_lost | "01-01,forever"                  | ""                 | true            | true
}

fn write_fates(fates: Map<Shot, Fate>, terms: fn(Fate) -> Text) {
  write_rights(
    all_shots().flat_map(
      shot => terms(fates.get(shot) else :kept).words().map(term => "{shot.path()},uk,2027-{term}")
    )
  )
}

type SmallLimit = Int where 0 <= it <= 8

test "a run within the limit is like one without, and a held one only takes what's over" (
  changes: [(Shot, Fate); 4],
  round: Round,
  limit: SmallLimit,
  are_launches_lost: Bool,
) with scenarios {
  set_time_limit(120s)
  with_shop(() => {
    fates = Map.of_pairs(changes)
    var shop = Shop {}
    for shot in all_shots() { shop.save_master(shot, 0) }
    write_fates(fates, fate => fate.before)
    header = "product,market,launch,views\n"
    launches = Item.all.map(item => "{item.name},uk,2027-03-01,front back\n")
    write_file("tables/launches.csv", header + launches.join(""))
    expect run_sync().exit_code == 0

    skip_days(1)
    for meddling in round { shop.meddle(meddling, 2) }
    write_fates(fates, fate => fate.after)
    write_bans(
      all_shots()
        .filter(shot => fates.get(shot)?.is_banned == true)
        .map(shot => "{shot.path()},*,2027-01-01,forever")
    )
    if are_launches_lost {
      write_file("tables/launches.csv", "{header}bag,uk,2027-03-01,top\n")
    }

    before = files_below("markets")
    for path, bytes in before { write_file("twin/{path}", bytes) }
    unlimited = run_command("sync --tables tables --master master --markets twin")
    removals = unlimited.stdout.lines().count(line => not line.starts_with("add "))
    preview = run_limited(limit, "--dry-run")
    result = run_limited(limit)
    expect without_destinations(result.stdout) == without_destinations(preview.stdout)
    expect result.exit_code == preview.exit_code and result.stderr == preview.stderr
    if removals <= limit {
      expect result == unlimited and files_below("markets/uk") == files_below("twin/uk")
      expect read_file_bytes(saved_tables) == read_file_bytes("twin/.seasons/last-good-tables")
      return
    }

    expect result.exit_code == 1 and result.stderr == held_message(removals, limit)
    expect read_file_bytes(saved_tables) == before.get(".seasons/last-good-tables")
    for item in Item.all {
      for place in Place.all {
        had = before.get("uk/{item.name}/{place.file}").map(bytes => bytes.utf8_lossy())
        goes = if shot_in(had else "") is some(shot) {
          fates.get(shot)?.is_over == true
        } else {
          original_of(place) is some(original)
            and before.get("uk/{item.name}/{original.file}") is some(bytes)
            and shot_in(bytes.utf8_lossy()) is some(shot)
            and shot.item == item
            and shot.path().ends_with(original.file)
            and fates.get(shot)?.is_over == true
        }

        expect read_file(place.path(item)) == if goes { none } else { had }
      }
    }
  })
}

// The part of a master's path that's renamed. No row names what it becomes.
type Part = product | shoot | view

fn Part.rename(self, path: Str) -> Text {
  match self {
    :product => "old-{path}"
    :shoot => "{path.cut_last('/').0}-old/{path.cut_last('/').1 else ""}"
    :view => path.replace(".jpg", "-old.jpg")
  }
}

type Renames = List<(Shot, Part)> where it.size <= 4

test "held runs take out just what they would if no master had been renamed" (
  photographs: [PhotographNumber; 8],
  changes: [(Shot, Fate); 6],
  rounds: [Renames; 3],
  day_of_changes: Day,
) with scenarios {
  set_time_limit(120s)
  with_masters("bag/beach/top.jpg", () => {
    fates = Map.of_pairs(changes)
    var paths = Map<Shot, Text>()
    write_file("twin-master/bag/beach/top.jpg", "bag/beach/top.jpg")
    write_file("twin/uk/notes.txt", "ours")
    for at, shot in all_shots() {
      paths[shot] = shot.path()
      for top in ["master", "twin-master"] {
        write_file("{top}/{shot.path()}", "photograph {photographs[at]}")
      }
    }

    twin = "sync --tables tables --master twin-master --markets twin"
    write_fates(fates, fate => fate.before)
    write_launches(Item.all.map(item => "{item.name},uk,2027-03-01,front back"))
    expect run_sync().exit_code == 0 and run_command(twin).exit_code == 0

    for at, round in rounds {
      for top in ["markets", "twin"] {
        write_file("{top}/uk/ads/bag", "bag/beach/top.jpg")  // This alone holds a run.
        for number in 1..=photograph_count {
          write_file("{top}/uk/ads/{number}", "photograph {number}")
        }

        for view in ["coat/front", "hat/back"] { write_file("{top}/uk/{view}.webp", "converted") }
      }

      for (shot, part) in round {
        text = read_file("master/{paths[shot]}") else panic("it's there")
        remove_file("master/{paths[shot]}")
        paths[shot] = part.rename(paths[shot])
        write_file("master/{paths[shot]}", text)
      }

      if at == day_of_changes % 3 {
        skip_days(1)
        write_fates(fates, fate => fate.after)
        write_bans(
          all_shots()
            .filter(shot => fates.get(shot)?.is_banned == true)
            .map(shot => "{shot.path()},*,2027-01-01,forever")
        )
      }

      preview = run_limited(0, "--dry-run")
      result = run_limited(0)
      expect result.stderr.contains("held: ")
      expect result.stdout == run_command("{twin} --max-removals 0").stdout
      expect without_destinations(result.stdout) == without_destinations(preview.stdout)
      expect files_below("markets/uk") == files_below("twin/uk")
    }
  })
}
