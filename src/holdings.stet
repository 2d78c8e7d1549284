// A picture that's in place needs no master, but once a run has taken it out, it can't come back.
// This works out when that will be, by playing the runs through from today.
import io
import time { Date }
import ./cache { Cache }
import ./clocks { Clocks }
import ./decisions
import ./forecast { Change }
import ./index { Index }
import ./pictures { Picture }
import ./report { Report }
import ./rights { Catalog, Grant, Launch, Product, Term, is_in_force }
import ./sets
import ./survey { Found }

// What one market has of one product.
pub data Holding {
  // What today's run has yet to do. It's from a set to the same one if there's nothing.
  next_run: Change,
  // For each picture that's in place and has no master, the day that a run will take it out, if
  // any.
  last_days: Map<Picture, Date?>,
}

// By market and product.
pub type Holdings = Map<(Text, Text), Holding>

// Returns a name under which the hunt leaves the file alone, and this product's if there is one.
fn allowed_name(
  file: Found,
  product: Product,
  catalog: Catalog,
  market: Str,
  day: Date,
) -> Picture? {
  file.pictures.first_where(
    picture => picture.product == product.name and product.refusal(picture, market, day) is none
  ) else file.pictures.first_where(picture => catalog.refusal(picture, market, day) is none)
}

// Drops the files that the day's run would take out of the product's folder.
fn play_run(
  edit files: List<Found>,
  product: Product,
  catalog: Catalog,
  index: Index,
  market: Str,
  day: Date,
) {
  files.retain(file => allowed_name(file, product, catalog, market, day) is not none)
  set = sets.choose(product, decisions.at_hand(product, index, files), market, day)
    else return files.clear()
  surplus: List<Text> = decisions.refit(files, set).surplus.map(file => file.path)
  files.retain(file => not surplus.has(file.path))
}

// Returns the next day on which a run might take one of these files out. A shared photograph may be
// staying on another product's rights.
fn next_risk(left: [Found], product: Product, catalog: Catalog, market: Str, day: Date) -> Date? {
  var names = Set.of([product.name])
  for file in left {
    picture = allowed_name(file, product, catalog, market, day) else panic("the run left it")
    names.add(picture.product)
  }

  names.filter_map(name => forecast.next_turn(catalog.products[name], market, day)).min()
}

fn last_days(
  showing: [Found],
  product: Product,
  catalog: Catalog,
  index: Index,
  market: Str,
  today: Date,
) -> Map<Picture, Date?> {
  var irreplaceable = decisions.in_place(product, showing)
  irreplaceable.retain(picture => not index.current.has(picture))

  var found = Map<Picture, Date?>(), day = today
  var files =
    showing.filter(file => irreplaceable.any(picture => picture.market_path() == file.path))
  while not irreplaceable.is_empty() {
    play_run(edit files, product, catalog, index, market, day)
    still_in_place = decisions.in_place(product, files)
    for picture in irreplaceable {
      found[picture] = if still_in_place.has(picture) { none } else { some(day) }
    }

    irreplaceable.retain(picture => still_in_place.has(picture))
    day = next_risk(files, product, catalog, market, day) else break
  }

  found
}

// Returns the product's pictures that are in place, even if the tables no longer list them.
fn pictures_up(showing: [Found], product: Str) -> List<Picture> {
  showing.flat_map(
    file => file.pictures.filter(
      picture => picture.product == product and picture.market_path() == file.path
    )
  )
}

pub data Markets {
  root: read io.Folder,
  catalog: read Catalog,
  clocks: read Clocks,
  index: read Index,
  last_seen: read Index,  // as the last run left it
  now: Moment,
}

fn Markets.holding(
  self,
  market: Str,
  product: Product,
  launch: Launch,
  edit cache: Cache,
  edit report: Report,
) -> Holding {
  today = @clocks.day_in(market, @now)
  showing = survey.of_product(@root, market, product.name, @index, edit cache, edit report)
  up = pictures_up(showing, product.name)
  to = sets.choose(product, decisions.at_hand(product, @index, showing), market, today)
  from = if to is some(set) and set.pictures.all(picture => up.has(picture)) {
    to
  } else {
    // A shared photograph may have lost its name here since it was put up.
    as_put_up = survey.of_product(@root, market, product.name, @last_seen, edit cache, edit report)
    sets.any_set_of(up + pictures_up(as_put_up, product.name), product, launch.views)
  }

  Holding {
    next_run: Change { day: today, from, to },
    last_days: last_days(showing, product, @catalog, @index, market, today),
  }
}

pub fn Markets.holdings(self, edit cache: Cache, edit report: Report) -> Holdings {
  var found = Holdings()
  for name, product in @catalog.products {
    for market, launch in product.launches {
      found[(market, name)] = @holding(market, product, launch, edit cache, edit report) catch e {
        report.problem("can't list {e.unquoted()}")
        continue
      }
    }
  }

  found
}

// Returns the product's pictures that are at hand today.
pub fn Holding.at_hand(self, product: Product, in_master: Set<Picture>) -> Set<Picture> {
  Set.of(
    product.grants
      .map(grant => grant.picture)
      .filter(picture => in_master.has(picture) or @last_days.has(picture))
  )
}

// For the choice of set, a picture that has gone is like one whose rights have ended.
pub fn Holding.shorten(self, grant: Grant) -> Grant {
  claim result.picture == grant.picture
  claim every market: Text {
    every day: Date {
      is_in_force(result.term, market, day)
        == (is_in_force(grant.term, market, day)
          and if @last_days.get(grant.picture) is some(some(last)) { day <= last })
    }
  }

  some(some(last)) = @last_days.get(grant.picture) else return grant
  Grant { ..grant, term: Term { ..grant.term, last_day: min(grant.term.last_day else last, last) } }
}
