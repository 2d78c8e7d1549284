// Compares tables that have `*`, regions and bans with a model, and with their rows written out.
import server/scenarios { run_command, write_file }
import /src/main { skip_days }
import /src/scenes/helpers/disk { contents, shown }
import /src/scenes/helpers/sheets { write_bans, write_regions, write_rights }
import /src/scenes/helpers/shops { with_shop }
import ./photos { Day, Item, Market, Photo, Shoot, Shot, View, all_shots }

// A cell's names. The regions overlap, and `fr` has no launch.
table Area | markets: Str {
  uk       | "uk"
  jp       | "jp"
  europe   | "uk fr"
  islands  | "uk jp"
}

// A row of a contract. A part that's none is `*`.
data Clause {
  item: Item?,
  shoot: Shoot?,
  view: View?,
  area: Area?,
  except: Area?,
  first: Day,
  extra_days: Day,
}

fn Area.has(self, market: Market) -> Bool { @markets.contains(market.name) }

fn Clause.has_shot(self, shot: Shot) -> Bool {
  (@item else shot.item) == shot.item
    and (@shoot else shot.photo.shoot) == shot.photo.shoot
    and (@view else shot.photo.view) == shot.photo.view
}

fn Clause.has_market(self, market: Market) -> Bool {
  @area?.has(market) != false and @except?.has(market) != true
}

fn Clause.covers(self, shot: Shot, market: Market, day: Int) -> Bool {
  @has_shot(shot) and @has_market(market) and @first <= day <= @first + @extra_days
}

fn Clause.days(self) -> Text {
  "2027-03-0{@first},2027-03-{(@first + @extra_days).zero_pad(2)}"
}

fn Clause.row(self) -> Text {
  exception = if @except is some(area) { "-{area.name} " } else { "" }
  path = "{@item?.name else "*"}/{@shoot?.name else "*"}/{@view?.name else "*"}.jpg"
  "{path},{exception}{@area?.name else "*"},{@days()}"
}

// A row without `*` names its picture even if there's no master.
fn Clause.shots(self, masters: [Shot]) -> List<Shot> {
  has_star = @item is none or @shoot is none or @view is none
  all_shots().filter(shot => @has_shot(shot) and (masters.has(shot) or not has_star))
}

fn Clause.written_out(self, masters: [Shot]) -> List<Text> {
  markets = Market.all.filter(market => @has_market(market)).map(market => market.name).join(" ")
  @shots(masters).map(shot => "{shot.path()},fr {markets},{@days()}")
}

// A model of rights and bans, which shares nothing with the program.
data Deal { rights: List<Clause>, bans: List<Clause>, shots: List<Shot> }

fn Deal.allows(self, shot: Shot, market: Market, day: Int) -> Bool {
  @rights.any(right => right.shots(@shots).has(shot) and right.covers(shot, market, day))
    and not @bans.any(ban => ban.covers(shot, market, day))
}

// Returns the sets that may be shown, from the most preferred, even if they lack masters.
fn Deal.sets(self, item: Item, market: Market, day: Int) -> List<List<Shot>> {
  @rights
    .filter_map(right => right.shots(@shots).first_where(shot => shot.item == item)?.photo.shoot)
    .map(shoot => View.all.map(view => Shot { item, photo: Photo { shoot, view } }))
    .filter(set => set.all(shot => @allows(shot, market, day)))
}

fn Deal.has_masters(self, set: [Shot]) -> Bool { set.all(shot => @shots.has(shot)) }

fn Deal.set(self, item: Item, market: Market, day: Int) -> List<Text> {
  set = @sets(item, market, day).first_where(each => @has_masters(each)) else return []
  set.map(shot => shot.path()).sorted()
}

fn Deal.exit_code(self, day: Int) -> Int {
  for item in Item.all {
    for market in Market.all {
      if @sets(item, market, day).first() is some(set) and not @has_masters(set) { return 1 }
    }
  }

  0
}

test "stars, regions and bans match the model, and do just what they would written out" (
  clauses: [(Clause, Shoot); 4],
  bans: [Clause?; 3],
  missing: [Shot?; 2],
  banner: Shot,
) with scenarios {
  set_time_limit(120s)

  // The last rows make complete sets common.
  rights = clauses.map(((clause, shoot)) => Clause { ..clause, shoot })
    + Shoot.all.map(shoot => Clause {
      item: none,
      shoot,
      view: none,
      area: none,
      except: none,
      first: 3,
      extra_days: 3,
    })

  shots = all_shots().filter(shot => shot == banner or not missing.has(shot))
  deal = Deal { rights, bans: bans.filter_map(ban => ban), shots }

  with_shop(() => {
    for shot in shots { write_file("range/{shot.path()}", shot.path()) }
    write_file("in-full/README", "the markets of the tables that are written out")
    write_regions(["europe,uk fr", "islands,uk jp"])
    launches = Item.all.flat_map(
      item => Market.all.map(market => "{item.name},{market.name},2027-01-01,front back\n")
    )
    write_file("tables/launches.csv", "product,market,launch,views\n{launches.join("")}")

    for day in 2..=7 {
      skip_days(1)
      var outputs = List<Text>()
      for top in ["in-full", "markets"] {
        if top == "in-full" {
          write_rights(deal.rights.flat_map(right => right.written_out(shots)))
          write_bans(deal.bans.flat_map(ban => ban.written_out(shots)))
        } else {
          write_rights(deal.rights.map(right => right.row()))
          write_bans(deal.bans.map(ban => ban.row()))
        }

        for market in Market.all { write_file("{top}/{market.name}/ads/hero", banner.path()) }
        options = "--tables tables --master range --markets {top}"
        forecast = if day == 2 { run_command("calendar {options}").stdout } else { "" }
        result = run_command("sync {options}")
        expect result.exit_code == deal.exit_code(day)
        outputs.push("{forecast.cut_text("Days with no").0}{result.stdout}")
      }

      expect outputs[0] == outputs[1]
      for market in Market.all {
        expect (shown("{market.name}/ads") != "") == deal.allows(banner, market, day)
        for item in Item.all {
          expect contents("markets/{market.name}/{item.name}") == deal.set(item, market, day)
        }
      }
    }
  })
}
