// Lays out the changes that runs will make, and the days when a product will have no pictures.
import time { Date }
import unicode
import zone
import ./causes { Causes }
import ./forecast { Change, Forecast }
import ./holdings { Holding, Holdings }
import ./pictures { Picture }
import ./rights { Catalog, Launch, Product }

data Entry { day: Date, market: Text, product: Text, details: List<Text> }

fn describe_change(change: Change, launch: Launch) -> Text {
  to = change.to?.shoot else "no pictures"
  if change.day == launch.day { return "launches with {to}" }
  "{change.from?.shoot else "no pictures"} -> {to}"
}

fn with_weekday(day: Date) -> Text { "{zone.format("%a", day.start_of_day())} {day}" }

fn describe_length(first_day: Date, pictures_return: Date?) -> Text {
  end = pictures_return else return "onward"
  last_day = end.plus_days(-1) else panic("a gap begins before it ends")
  "to {with_weekday(last_day)} ({time.days_between(first_day, end).with_noun("day", "days")})"
}

fn section(title: Str, take entries: List<Entry>) -> Text {
  if entries.is_empty() { return "{title}\nNone\n" }
  entries.sort_by(entry => (entry.day, entry.market[..], entry.product[..]))
  rows = entries.map(entry => {
    cells: List<Text> = [entry.market, entry.product, with_weekday(entry.day)]
    cells + entry.details
  })

  "{title}\n{unicode.format_table(rows, [])}"
}

fn forecast_with(
  holding: Holding,
  product: Product,
  market: Str,
  launch: Launch,
  in_master: Set<Picture>,
  first: Date,
  last: Date,
) -> Forecast {
  proved require product.launches.get(market) == launch

  shortened = Product { ..product, grants: product.grants.map(grant => holding.shorten(grant)) }
  var coming =
    forecast.between(shortened, market, launch, holding.at_hand(product, in_master), first, last)

  // What's up now needn't be what the tables give for yesterday.
  today = holding.next_run.day
  if first <= today <= last and today != launch.day {
    coming.changes.retain(change => change.day != today)
    if holding.next_run.from != holding.next_run.to { coming.changes.push(holding.next_run) }
  }

  coming
}

// Covers the days from `first` to `last`. A gap that runs past `last` is shown to its real end.
pub fn render(
  catalog: Catalog,
  causes: Causes,
  in_master: Set<Picture>,
  first: Date,
  last: Date,
  holdings: Holdings = Map(),
) -> Text {
  var changes = List<Entry>(), gaps = List<Entry>()
  for name, product in catalog.products {
    for market, launch in product.launches {
      coming = if holdings.get((market, name)) is some(holding) {
        forecast_with(holding, product, market, launch, in_master, first, last)
      } else {
        forecast.between(product, market, launch, in_master, first, last)
      }

      for change in coming.changes {
        details: List<Text> = [describe_change(change, launch)]
        changes.push(Entry { day: change.day, market, product: name, details })
      }

      for gap in coming.gaps {
        details: List<Text> = [
          describe_length(gap.first_day, gap.end),
          causes.explain(product, catalog.bans, market, launch, gap.first_day),
        ]
        gaps.push(Entry { day: gap.first_day, market, product: name, details })
      }
    }
  }

  "{section("Changes from {first} to {last}", changes)}\n{section("Days with no pictures", gaps)}"
}
