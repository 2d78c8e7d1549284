// A market's day begins at its own midnight.
import time { Date }
import zone { Zone }

pub data Clocks { machine: Zone, by_market: Map<Text, Zone> }

pub fn Clocks.day_in(self, market: Str, now: Moment) -> Date {
  (@by_market.get(market) else @machine).to_local(now).date
}

// Returns the earliest date that it still is anywhere.
pub fn Clocks.earliest_day(self, now: Moment) -> Date {
  var earliest = @machine.to_local(now).date
  for _, local in @by_market { earliest = min(earliest, local.to_local(now).date) }
  earliest
}

fn midnight_after(local: Zone, now: Moment) -> Moment {
  local.start_of_day(
    local.to_local(now).date.plus_days(1) else panic("the clock is past the year 9999")
  )
}

// Returns when the date next changes anywhere.
pub fn Clocks.next_midnight(self, now: Moment) -> Moment {
  var next = midnight_after(@machine, now)
  for _, local in @by_market { next = min(next, midnight_after(local, now)) }
  next
}
