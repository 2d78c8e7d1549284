// Forecasts the changes that runs will make, and the days when a product will have no pictures.
import time { Date }
import unicode
import zone
import ./pictures { Picture }
import ./rights { Catalog, Launch, Product }
import ./sets { PictureSet }

// What a product shows in a market, from this day until the next period begins.
data Period { first_day: Date, set: PictureSet? }

data Entry { day: Date, market: Text, product: Text, details: List<Text> }

// Returns the only days on which the product's sets can change, beginning with its launch.
fn turning_days(product: Product, launch: Launch) -> List<Date> {
  var days: List<Date> = [launch.day]
  for grant in product.grants {
    days.push(grant.first_day)
    if grant.last_day?.plus_days(1) is some(day_after) { days.push(day_after) }
  }

  days.retain(day => launch.day <= day)
  days.sort()
  days.dedup()
  days
}

fn periods(product: Product, market: Str, launch: Launch, in_master: Set<Picture>) -> List<Period> {
  var found = List<Period>()
  for day in turning_days(product, launch) {
    period = Period { first_day: day, set: sets.choose(product, in_master, market, day) }
    if found.last() is some(previous) and previous.set == period.set { continue }
    found.push(period)
  }

  found
}

fn describe_change(timeline: [Period], at: Size) -> Text {
  after = timeline[at].set?.shoot else "no pictures"
  if at == 0 { return "launches with {after}" }
  "{timeline[at - 1].set?.shoot else "no pictures"} -> {after}"
}

// Says what each shoot lacks, on a day when none is complete.
fn explain_gap(product: Product, market: Str, launch: Launch, day: Date) -> Text {
  if product.grants.is_empty() { return "it isn't in the rights table" }
  reasons = sets.shoots(product).map(shoot => {
    views = sets.missing_views(product, shoot, launch.views, market, day)
    if views.is_empty() {
      "{shoot} lacks master files"
    } else {
      "{shoot} lacks rights to {views.join(", ")}"
    }
  })

  reasons.join("; ")
}

fn with_weekday(day: Date) -> Text { "{zone.format("%a", day.start_of_day())} {day}" }

fn describe_length(first_day: Date, pictures_return: Date?) -> Text {
  end = pictures_return else return "onward"
  last_day = end.plus_days(-1) else panic("a gap begins before it ends")
  "to {with_weekday(last_day)} ({time.days_between(first_day, end).with_noun("day", "days")})"
}

fn section(title: Str, take entries: List<Entry>) -> Text {
  if entries.is_empty() { return "{title}\nNone\n" }
  entries.sort_by(entry => (entry.day, entry.market[..], entry.product[..]))
  rows = entries.map(entry => {
    cells: List<Text> = [entry.market, entry.product, with_weekday(entry.day)]
    cells + entry.details
  })

  "{title}\n{unicode.format_table(rows, [])}"
}

// Covers the days from `first` to `last`. A gap that runs past `last` is shown to its real end.
pub fn render(catalog: Catalog, in_master: Set<Picture>, first: Date, last: Date) -> Text {
  var changes = List<Entry>(), gaps = List<Entry>()
  for name, product in catalog.products {
    for market, launch in product.launches {
      timeline = periods(product, market, launch, in_master)
      for at, period in timeline {
        if last < period.first_day { break }
        if first <= period.first_day {
          details: List<Text> = [describe_change(timeline, at)]
          changes.push(Entry { day: period.first_day, market, product: name, details })
        }

        next_day = timeline.get(at + 1)?.first_day
        is_over = next_day is some(next) and next <= first
        if period.set is none and not is_over {
          day = if period.first_day < first { first } else { period.first_day }
          details: List<Text> = [
            describe_length(day, next_day),
            explain_gap(product, market, launch, day),
          ]
          gaps.push(Entry { day, market, product: name, details })
        }
      }
    }
  }

  "{section("Changes from {first} to {last}", changes)}\n{section("Days with no pictures", gaps)}"
}
