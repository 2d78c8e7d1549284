// Compares `calendar --markets` with what real daily runs then do.
import server/scenarios { read_file, remove_file, write_file }
import /src/main { run_calendar, run_sync, skip_days }
import /src/scenes/helpers/disk { contents }
import /src/scenes/helpers/messages { rows_in }
import /src/scenes/helpers/sheets { write_bans, write_launches, write_rights }
import /src/scenes/helpers/shops { with_shop }
import ./photos { Day }

// A picture has rights except in a pause and a ban, either of which may be empty.
data Asset { pause: (Day, Day), ban: (Day, Day)?, has_master: Bool, is_showing: Bool }

// Returns the shoot whose views are all there. The fronts tell the shoots apart.
fn shoot_showing() -> Text {
  front = read_file("markets/uk/coat/front.jpg") else return "no pictures"
  shoot = front.cut(' ').0
  has_back = contents("markets/uk/coat").any(file => file.contains("back") and file.contains(shoot))
  if has_back { shoot } else { "no pictures" }
}

fn set_up_assets(assets: [Asset; 6], is_back_shared: Bool) {
  shared_back = "beach and studio back"
  files: List<(Text, Text)> = [
    ("coat/beach/front.jpg", "beach front"),
    ("coat/beach/back.jpg", if is_back_shared { shared_back } else { "beach back" }),
    ("coat/beach/back.png", "beach back, with the hat"),
    ("coat/studio/front.jpg", "studio front"),
    ("coat/studio/back.jpg", if is_back_shared { shared_back } else { "studio back" }),
    ("hat/beach/back.png", "beach back, with the hat"),
  ]
  write_rights([])
  for (path, text) in files { write_file("master/{path}", text) }
  _ = run_sync()

  var rights = List<Text>(), bans = List<Text>()
  for at, (path, text) in reverse files {
    Asset { pause: (last, next), ban, has_master, is_showing } = assets[at]
    if ban is some((from, until)) and from <= until {
      bans.push("{path},uk,2027-03-0{from},2027-03-0{until}")
    }

    if not has_master { remove_file("master/{path}") }
    if is_showing and path.starts_with("coat") {
      write_file("markets/uk/coat/{path.cut_last('/').1 else ""}", text)
    }

    rights.insert(0, "{path},uk,2027-01-01,2027-03-0{last}")
    rights.insert(1, "{path},uk,2027-03-0{next + 1},forever")
  }

  write_rights(rights)
  write_bans(bans)
  write_launches(["coat,uk,2027-01-01,front back", "hat,uk,2027-01-01,top"])
}

test "with the markets, the calendar has just the changes and empty days that daily runs bring" (
  assets: [Asset; 6],
  is_back_shared: Bool,
  later: Day,
) with scenarios {
  set_time_limit(120s)
  with_shop(() => {
    first = each(1, later + 1)
    set_up_assets(assets, is_back_shared)
    before = contents("markets")
    result = run_calendar("--markets markets --from 2027-03-0{first} --days {9 - first}")
    expect result.exit_code == 0 and contents("markets") == before
    (changes, some(gaps)) = result.stdout.cut_text("Days with no") else panic("it lists gaps")

    var changes_seen = List<(Int, Text)>(), empty_days = List<Int>()
    for day in 1..=8 {
      from = shoot_showing()
      _ = run_sync()
      to = shoot_showing()
      if day >= first and from != to { changes_seen.push((day, "{from} -> {to}")) }
      if day >= first and to == "no pictures" { empty_days.push(day) }
      skip_days(1)
    }

    // A change between a shoot's two backs doesn't show in the folder, if both stay.
    expect rows_in(changes).filter(((_, change)) => change != "beach -> beach") == changes_seen
    expect empty_days == rows_in(gaps).flat_map(((day, length)) => {
      last = length.cut_text("2027-03-").1.map(date => date[..2].to_int() else 0) else 8
      List.filled_by(last - day + 1, at => day + at)
    })
  })
}
