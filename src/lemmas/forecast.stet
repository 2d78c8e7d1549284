// Why looking only at the turning days misses nothing.
part of forecast

proof fn day_after(day: Date) {
  claim every other: Date {
    (day < other) == (day.plus_days(1) is some(next) and next <= other)
  } by {
    time.epoch_day_round_trip(other)
  }
}

// Nothing changes between a day and a later one, if there's no turning day between them.
proof fn no_turn(
  product: Product,
  market: Str,
  launch: Launch,
  in_master: Set<Picture>,
  days: [Date],
  day: Date,
  later: Date,
) {
  require product.launches.get(market) == launch and launch.day <= day <= later
  require every grant in product.grants { has_turns(days, grant.term, market, launch.day) }
  require every ban in product.bans { has_turns(days, ban.term, market, launch.day) }
  require every turn in days { turn <= day or later < turn }
  claim sets.choose(product, in_master, market, day)
    == sets.choose(product, in_master, market, later)

  prove every grant in product.grants {
    is_in_force(grant.term, market, day) == is_in_force(grant.term, market, later)
  } by {
    if grant.term.last_day is some(last) { day_after(last) }
  }

  prove every ban in product.bans {
    is_in_force(ban.term, market, day) == is_in_force(ban.term, market, later)
  } by {
    if ban.term.last_day is some(last) { day_after(last) }
  }

  sets.same_choice(product, market, in_master, day, in_master, later)
}

proof fn has_period(timeline: [Period], day: Date) {
  require timeline.first() is some(period) and period.first_day <= day
  claim any at in 0..timeline.size { is_during(timeline, at, day) }
}

// The next day is in the same period, unless it begins the next one.
proof fn next_day(timeline: [Period], eve: Date) {
  require is_timeline(timeline)
  claim if eve.plus_days(1) is some(day) {
    eve < day and every at in 0..timeline.size {
      if timeline.get(at + 1)?.first_day == day {
        is_during(timeline, at, eve)
      } else {
        if is_during(timeline, at, eve) { is_during(timeline, at, day) }
      }
    }
  }

  day_after(eve)
}
