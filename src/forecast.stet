// Works out when one product's set will change in one market, and when it will have none.
import time { Date }
import ./pictures { Picture }
import ./rights { Launch, Product, Term, is_in_force }
import ./sets { PictureSet }

part lemmas/forecast

// What a product shows in a market, from this day until the next period begins.
data Period { first_day: Date, set: PictureSet? }

// If the term is for this market, the days include those, from `since` on, when it begins and when
// it has ended.
spec fn has_turns(days: [Date], term: Term, market: Str, since: Date) -> Bool {
  if term.includes(market) {
    (term.first_day < since or days.has(term.first_day))
      and if term.last_day?.plus_days(1) is some(end) { end < since or days.has(end) }
  }
}

spec fn turns_on(term: Term, market: Str, day: Date) -> Bool {
  term.includes(market) and (term.first_day == day or term.last_day?.plus_days(1) == day)
}

spec fn is_turn(day: Date, product: Product, market: Str) -> Bool {
  (any grant in product.grants { turns_on(grant.term, market, day) })
    or any ban in product.bans { turns_on(ban.term, market, day) }
}

fn add_turns(edit days: List<Date>, term: Term, market: Str) {
  if not term.includes(market) { return }
  days.push(term.first_day)
  if term.last_day?.plus_days(1) is some(end) { days.push(end) }
}

fn in_order_from(first: Date, take days: List<Date>) -> List<Date> {
  claim every day: Date { result.has(day) == ((old days).has(day) and first <= day) }
  claim every later in 0..result.size {
    every earlier in 0..later { result[earlier] < result[later] }
  }

  claim if (old days).has(first) { result.first() == first }

  days.retain(day => first <= day)
  days.sort()
  days.dedup()
  days
}

// Returns the only days on which the product's sets can change, beginning with its launch.
fn turning_days(product: Product, market: Str, launch: Launch) -> List<Date> {
  claim result.first() == launch.day
  claim every later in 0..result.size {
    every earlier in 0..later { result[earlier] < result[later] }
  }

  claim every grant in product.grants { has_turns(result, grant.term, market, launch.day) }
  claim every ban in product.bans { has_turns(result, ban.term, market, launch.day) }

  // Each day costs a choice among all the rows, so other markets' dates are left out.
  claim every day in result { day == launch.day or is_turn(day, product, market) }

  var days: List<Date> = [launch.day]
  for row, grant in product.grants {
    invariant every earlier in product.grants[..row] {
      has_turns(days, earlier.term, market, launch.day)
    }

    add_turns(edit days, grant.term, market)
  }

  for row, ban in product.bans {
    invariant every day in days { day == launch.day or is_turn(day, product, market) }
    invariant every earlier in product.bans[..row] {
      has_turns(days, earlier.term, market, launch.day)
    }

    add_turns(edit days, ban.term, market)
  }

  in_order_from(launch.day, days)
}

// Returns the first day after this one when a launched product's right or ban begins or has ended.
pub fn next_turn(product: Product, market: Str, day: Date) -> Date? {
  launch = try product.launches.get(market)
  turning_days(product, market, launch).first_where(turn => day < turn)
}

spec fn is_during(timeline: [Period], at: Int, day: Date) -> Bool {
  timeline.get(at) is some(period)
    and period.first_day <= day
    and if timeline.get(at + 1) is some(next) { day < next.first_day }
}

// Each period is later than the one before, and shows something else.
spec fn is_timeline(timeline: [Period]) -> Bool {
  every at in 1..timeline.size {
    timeline[at - 1].first_day < timeline[at].first_day and timeline[at - 1].set != timeline[at].set
  }
}

fn periods(product: Product, market: Str, launch: Launch, in_master: Set<Picture>) -> List<Period> {
  proved require product.launches.get(market) == launch
  claim result.first()?.first_day == launch.day and is_timeline(result)
  claim every at, period in result {
    every day: Date {
      if is_during(result, at, day) { period.set == sets.choose(product, in_master, market, day) }
    }
  }

  days = turning_days(product, market, launch)
  var found = List<Period>()
  for turn, day in days {
    invariant is_timeline(found)
    invariant if turn == 0 {
      found.is_empty()
    } else {
      found.first()?.first_day == launch.day
        and every each in found { each.first_day <= days[turn - 1] }
    }

    invariant every at, each in found {
      every past: Date {
        if is_during(found, at, past) and (turn == days.size or past < days[turn]) {
          each.set == sets.choose(product, in_master, market, past)
        }
      }
    }

    period = Period { first_day: day, set: sets.choose(product, in_master, market, day) }
    prove every later: Date {
      if day <= later and (turn + 1 == days.size or later < days[turn + 1]) {
        period.set == sets.choose(product, in_master, market, later)
      }
    } by {
      no_turn(product, market, launch, in_master, days, day, later)
    }

    if found.last() is some(previous) and previous.set == period.set { continue }
    found.push(period)
  }

  found
}

pub data Change { day: Date, from: PictureSet?, to: PictureSet? }

// Days with no pictures. `end` is the day when they return, if they ever do.
pub data Gap { first_day: Date, end: Date? }

pub data Forecast { changes: List<Change>, gaps: List<Gap> }

spec fn is_in_gap(gap: Gap, day: Date) -> Bool {
  gap.first_day <= day and if gap.end is some(end) { day < end }
}

spec fn begins_period(change: Change, timeline: [Period], at: Int) -> Bool {
  timeline.get(at) is some(period)
    and change.day == period.first_day
    and change.to == period.set
    and if at == 0 { change.from is none } else { change.from == timeline[at - 1].set }
}

fn changes_between(timeline: [Period], first: Date, last: Date) -> List<Change> {
  claim every change in result {
    first <= change.day <= last
      and any at in 0..timeline.size { begins_period(change, timeline, at) }
  }

  claim every period in timeline {
    if first <= period.first_day <= last {
      any change in result { change.day == period.first_day }
    }
  }

  var changes = List<Change>()
  for at, period in timeline {
    if first <= period.first_day <= last {
      from = if at == 0 { none } else { timeline[at - 1].set }
      changes.push(Change { day: period.first_day, from, to: period.set })
    }
  }

  changes
}

spec fn is_part_of_period(gap: Gap, timeline: [Period], at: Int, first: Date) -> Bool {
  timeline.get(at) is some(period)
    and period.set is none
    and gap.first_day == (if period.first_day < first { first } else { period.first_day })
    and gap.end == timeline.get(at + 1)?.first_day
}

fn gaps_between(timeline: [Period], first: Date, last: Date) -> List<Gap> {
  claim every gap in result {
    any at in 0..timeline.size { is_part_of_period(gap, timeline, at, first) }
  }

  claim every at, period in timeline {
    is_over = timeline.get(at + 1) is some(next) and next.first_day <= first
    if period.set is none and period.first_day <= last and not is_over {
      any gap in result { is_part_of_period(gap, timeline, at, first) }
    }
  }

  var gaps = List<Gap>()
  for at, period in timeline {
    end = timeline.get(at + 1)?.first_day
    is_over = end is some(day) and day <= first
    if period.set is none and period.first_day <= last and not is_over {
      gaps.push(Gap {
        first_day: if period.first_day < first { first } else { period.first_day },
        end,
      })
    }
  }

  gaps
}

// Covers the days from `first` to `last`. A gap that runs past `last` has its real end.
pub fn between(
  product: Product,
  market: Str,
  launch: Launch,
  in_master: Set<Picture>,
  first: Date,
  last: Date,
) -> Forecast {
  proved require product.launches.get(market) == launch

  // The launch is listed, and so is every day when the chosen set isn't that of the day before.
  claim if first <= launch.day <= last {
    any change in result.changes { change.day == launch.day }
  }

  claim every eve: Date {
    if launch.day <= eve
        and eve.plus_days(1) is some(day)
        and first <= day <= last
        and sets.choose(product, in_master, market, eve)
          != sets.choose(product, in_master, market, day) {
      any change in result.changes { change.day == day }
    }
  }

  // Each change is from the set of the day before to the day's own. Only at the launch can they be
  // the same.
  claim every change in result.changes {
    first <= change.day <= last
      and (change.day == launch.day or change.from != change.to)
      and change.to == sets.choose(product, in_master, market, change.day)
  }

  claim every change in result.changes {
    every eve: Date {
      if eve.plus_days(1) == change.day {
        change.from == sets.choose(product, in_master, market, eve)
      }
    }
  }

  // Every day since the launch that has no set is in a gap, and no other day is.
  claim every day: Date {
    if first <= day <= last
        and launch.day <= day
        and sets.choose(product, in_master, market, day) is none {
      any gap in result.gaps { is_in_gap(gap, day) }
    }
  }

  claim every gap in result.gaps {
    every day: Date {
      if is_in_gap(gap, day) {
        launch.day <= day and sets.choose(product, in_master, market, day) is none
      }
    }
  }

  timeline = periods(product, market, launch, in_master)

  // Every day since the launch is in a period.
  prove every day: Date {
    if launch.day <= day {
      any at in 0..timeline.size { is_during(timeline, at, day) }
    }
  } by {
    has_period(timeline, day)
  }

  prove every at, period in timeline {
    launch.day <= period.first_day and is_during(timeline, at, period.first_day)
  }

  // The choice changes only where a period begins.
  prove every eve: Date {
    if launch.day <= eve
        and eve.plus_days(1) is some(day)
        and sets.choose(product, in_master, market, eve)
          != sets.choose(product, in_master, market, day) {
      any period in timeline { period.first_day == day }
    }
  } by {
    next_day(timeline, eve)
  }

  // The day before a period is in the previous one, or else before the launch.
  prove every eve: Date {
    every at, period in timeline {
      if eve.plus_days(1) == period.first_day {
        if at == 0 {
          sets.choose(product, in_master, market, eve) is none
        } else {
          timeline[at - 1].set == sets.choose(product, in_master, market, eve)
        }
      }
    }
  } by {
    next_day(timeline, eve)
  }

  Forecast {
    changes: changes_between(timeline, first, last),
    gaps: gaps_between(timeline, first, last),
  }
}
