// Forecasts the changes that runs will make, and the days when a product will have no pictures.
import time { Date }
import unicode
import zone
import ./pictures { Picture }
import ./rights { Catalog, Grant, Launch, Product, is_in_force }
import ./sets { PictureSet }

// What a product shows in a market, from this day until the next period begins.
data Period { first_day: Date, set: PictureSet? }

data Entry { day: Date, market: Text, product: Text, details: List<Text> }

proof fn day_after(day: Date) {
  claim every other: Date {
    (day < other) == (day.plus_days(1) is some(next) and next <= other)
  } by {
    time.epoch_day_round_trip(day)
    time.epoch_day_round_trip(other)
    time.epoch_day_is_monotonic(day, other)
    time.date_round_trip_from_day(time.epoch_day(day) + 1)
    if day.plus_days(1) is some(next) { time.epoch_day_is_monotonic(other, next) }
  }
}

// The days include those, from `since` on, when this right begins and when it has ended.
spec fn has_turns(days: [Date], grant: Grant, since: Date) -> Bool {
  (grant.first_day < since or days.has(grant.first_day))
    and if grant.last_day?.plus_days(1) is some(end) { end < since or days.has(end) }
}

// Returns the only days on which the product's sets can change, beginning with its launch.
fn turning_days(product: Product, launch: Launch) -> List<Date> {
  claim result.first() == launch.day
  claim every later in 0..result.size {
    every earlier in 0..later { result[earlier] < result[later] }
  }

  claim every grant in product.grants { has_turns(result, grant, launch.day) }

  var days: List<Date> = [launch.day]
  for row, grant in product.grants {
    invariant days.has(launch.day)
    invariant every earlier in product.grants[..row] { has_turns(days, earlier, launch.day) }

    days.push(grant.first_day)
    if grant.last_day?.plus_days(1) is some(end) { days.push(end) }
  }

  days.retain(day => launch.day <= day)
  days.sort()
  days.dedup()
  days
}

// Nothing changes between a day and a later one, if there's no turning day between them.
proof fn no_turn(
  product: Product,
  market: Str,
  launch: Launch,
  in_master: Set<Picture>,
  days: [Date],
  day: Date,
  later: Date,
) {
  require product.launches.get(market) == launch and launch.day <= day <= later
  require every grant in product.grants { has_turns(days, grant, launch.day) }
  require every turn in days { turn <= day or later < turn }
  claim sets.choose(product, in_master, market, day)
    == sets.choose(product, in_master, market, later)

  prove every grant in product.grants {
    is_in_force(grant, market, day) == is_in_force(grant, market, later)
  } by {
    if grant.last_day is some(last) { day_after(last) }
  }

  sets.same_choice(product, market, in_master, day, in_master, later)
}

spec fn is_during(timeline: [Period], at: Int, day: Date) -> Bool {
  timeline.get(at) is some(period)
    and period.first_day <= day
    and if timeline.get(at + 1) is some(next) { day < next.first_day }
}

// Each period is later than the one before, and shows something else.
spec fn is_timeline(timeline: [Period]) -> Bool {
  every at in 1..timeline.size {
    timeline[at - 1].first_day < timeline[at].first_day and timeline[at - 1].set != timeline[at].set
  }
}

fn periods(product: Product, market: Str, launch: Launch, in_master: Set<Picture>) -> List<Period> {
  proved require product.launches.get(market) == launch
  claim result.first()?.first_day == launch.day and is_timeline(result)
  claim every at, period in result {
    every day: Date {
      if is_during(result, at, day) { period.set == sets.choose(product, in_master, market, day) }
    }
  }

  days = turning_days(product, launch)
  var found = List<Period>()
  for turn, day in days {
    invariant is_timeline(found)
    invariant if turn == 0 {
      found.is_empty()
    } else {
      found.first()?.first_day == launch.day
        and every each in found { each.first_day <= days[turn - 1] }
    }

    invariant every at, each in found {
      every past: Date {
        if is_during(found, at, past) and (turn == days.size or past < days[turn]) {
          each.set == sets.choose(product, in_master, market, past)
        }
      }
    }

    period = Period { first_day: day, set: sets.choose(product, in_master, market, day) }
    prove every later: Date {
      if day <= later and (turn + 1 == days.size or later < days[turn + 1]) {
        period.set == sets.choose(product, in_master, market, later)
      }
    } by {
      no_turn(product, market, launch, in_master, days, day, later)
    }

    if found.last() is some(previous) and previous.set == period.set { continue }
    found.push(period)
  }

  found
}

fn describe_change(timeline: [Period], at: Size) -> Text {
  after = timeline[at].set?.shoot else "no pictures"
  if at == 0 { return "launches with {after}" }
  "{timeline[at - 1].set?.shoot else "no pictures"} -> {after}"
}

// Says what each shoot lacks, on a day when none is complete.
fn explain_gap(product: Product, market: Str, launch: Launch, day: Date) -> Text {
  if product.grants.is_empty() { return "it isn't in the rights table" }
  reasons = sets.shoots(product).map(shoot => {
    views = sets.missing_views(product, shoot, launch.views, market, day)
    if views.is_empty() {
      "{shoot} lacks master files"
    } else {
      "{shoot} lacks rights to {views.join(", ")}"
    }
  })

  reasons.join("; ")
}

fn with_weekday(day: Date) -> Text { "{zone.format("%a", day.start_of_day())} {day}" }

fn describe_length(first_day: Date, pictures_return: Date?) -> Text {
  end = pictures_return else return "onward"
  last_day = end.plus_days(-1) else panic("a gap begins before it ends")
  "to {with_weekday(last_day)} ({time.days_between(first_day, end).with_noun("day", "days")})"
}

fn section(title: Str, take entries: List<Entry>) -> Text {
  if entries.is_empty() { return "{title}\nNone\n" }
  entries.sort_by(entry => (entry.day, entry.market[..], entry.product[..]))
  rows = entries.map(entry => {
    cells: List<Text> = [entry.market, entry.product, with_weekday(entry.day)]
    cells + entry.details
  })

  "{title}\n{unicode.format_table(rows, [])}"
}

// Covers the days from `first` to `last`. A gap that runs past `last` is shown to its real end.
pub fn render(catalog: Catalog, in_master: Set<Picture>, first: Date, last: Date) -> Text {
  var changes = List<Entry>(), gaps = List<Entry>()
  for name, product in catalog.products {
    for market, launch in product.launches {
      timeline = periods(product, market, launch, in_master)
      for at, period in timeline {
        if last < period.first_day { break }
        if first <= period.first_day {
          details: List<Text> = [describe_change(timeline, at)]
          changes.push(Entry { day: period.first_day, market, product: name, details })
        }

        next_day = timeline.get(at + 1)?.first_day
        is_over = next_day is some(next) and next <= first
        if period.set is none and not is_over {
          day = if period.first_day < first { first } else { period.first_day }
          details: List<Text> = [
            describe_length(day, next_day),
            explain_gap(product, market, launch, day),
          ]
          gaps.push(Entry { day, market, product: name, details })
        }
      }
    }
  }

  "{section("Changes from {first} to {last}", changes)}\n{section("Days with no pictures", gaps)}"
}
