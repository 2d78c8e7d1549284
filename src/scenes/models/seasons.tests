// Compares daily runs and the calendar with a model of rights and launches.
import server/scenarios { CommandResult, write_file }
import /src/main { run_calendar, run_sync, skip_days }
import /src/scenes/helpers/disk { shown }
import /src/scenes/helpers/sheets { write_launches, write_rights }
import /src/scenes/helpers/shops { with_shop }
import ./photos { Day, Market, Photo, Shoot, View }

data Right { photo: Photo, market: Market?, first: Day, extra_days: Day }

// A model of the spec, which shares nothing with the program.
data Season { rights: List<Right>, uk_launch: Day, jp_launch: Day }

fn Season.launch(self, market: Market) -> Int {
  if market is :uk { @uk_launch } else { @jp_launch }
}

fn Season.allows(self, photo: Photo, market: Market, day: Int) -> Bool {
  @launch(market) <= day and @rights.any(right => {
    right.photo == photo
      and (right.market else market) == market
      and right.first <= day <= right.first + right.extra_days
  })
}

fn Season.shoot(self, market: Market, day: Int) -> Shoot? {
  @rights
    .map(right => right.photo.shoot)
    .first_where(shoot => View.all.all(view => @allows(Photo { shoot, view }, market, day)))
}

fn Season.write_tables(self) {
  rows = @rights.map(right => {
    last = (right.first + right.extra_days).zero_pad(2)
    "{right.photo.path()},{right.market?.name else "*"},2027-03-0{right.first},2027-03-{last}"
  })

  write_rights(rows)
  write_launches(
    Market.all.map(market => "coat,{market.name},2027-03-0{@launch(market)},front back")
  )
}

test "day by day, the folders and the calendar match the model" (
  terms: [(Day, Day); 4],
  more_rights: List<Right>,
  uk_launch: Day,
  jp_launch: Day,
  banner: Photo,
) with scenarios {
  // Every photo has rights at some time, so that complete sets are common.
  photos = Shoot.all.flat_map(shoot => View.all.map(view => Photo { shoot, view }))
  var rights = copy more_rights
  for at, (first, extra_days) in terms {
    rights.push(Right { photo: photos[at], market: none, first, extra_days })
  }

  season = Season { rights, uk_launch, jp_launch }

  with_shop(() => {
    for photo in photos { write_file("master/{photo.path()}", photo.contents()) }
    season.write_tables()
    for day in 1..=9 {
      for market in Market.all {
        write_file("markets/{market.name}/ads/hero", banner.contents())
      }

      expect run_sync() is CommandResult { exit_code: 0, stderr: "", .. }
      forecast = run_calendar("--days 1").stdout
      gaps = forecast.cut_text("Days with no pictures").1 else panic("the calendar lists gaps")

      for market in Market.all {
        shoot = season.shoot(market, day)
        views = if shoot is some(chosen) { "{chosen.name} back, {chosen.name} front" } else { "" }
        expect shown("{market.name}/coat") == views
        expect (shown("{market.name}/ads") != "") == season.allows(banner, market, day)
        expect gaps.contains("{market.name}  coat")
          == (shoot is none and season.launch(market) <= day)
      }

      skip_days(1)
    }
  })
}
