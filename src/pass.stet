// One pass over the markets' folders: first take out what may not be shown, and then restock.
import io
import time { Date }
import ./cache { Cache }
import ./changes
import ./decisions
import ./history { History }
import ./index { Index }
import ./master
import ./overdue
import ./pictures { Picture }
import ./plan
import ./quota { Quota }
import ./removals {
  Removal, is_staged, making_way_for, no_complete_set, unrecognized, was_taken_out,
}
import ./report { Report }
import ./rights { Catalog, Product, is_banned, is_launched, is_licensed, may_show }
import ./sets { PictureSet, is_from_shoot }
import ./survey { Found }
import ./tables { Tables }

pub type Pass {
  pub readonly root: read io.Folder,
  pub readonly master: Path,
  tables: read Tables,
  pub readonly catalog: Catalog,
  pub readonly index: Index,
  pub readonly markets: List<Text>,
  began: Moment,
  warnings: List<Text>,
  pub readonly has_mistake: Bool,  // If so, `tables` are the last good ones, and nothing is copied.
  pub readonly is_history_saved: Bool = false,
}

pub fn Pass.new(
  root: io.Folder,
  master_folder: Path,
  tables: Tables,
  masters: master.Survey,
  remembered: History,
  has_mistake: Bool,
  is_held: Bool,
) -> Pass {
  claim every market in tables.contracts.markets() { result.markets.has(market) }
  claim every market in remembered.markets { result.markets.has(market) }

  // Copies and removals go by this catalog, so they obey every ban in the tables.
  claim every picture: Picture {
    every market: Text {
      every day: Date {
        if is_banned(tables.contracts.bans, picture, market, day) {
          not may_show(result.catalog, picture, market, day)
        }
      }
    }
  }

  index = Index.new(masters, remembered, tables.contracts)
  gallery = index.gallery(masters)
  catalog = tables.contracts.catalog(if is_held { index.with_old_names(gallery) } else { gallery })
  Pass {
    root,
    master: master_folder,
    tables,
    catalog: catalog.including(index.products()),
    index,
    markets: tables.contracts.markets().union(remembered.markets).keys().sorted(),
    began: Clock.now(),
    warnings: tables.contracts.warnings(gallery),
    has_mistake,
  }
}

pub fn Pass.warn_about_tables(self, edit report: Report) {
  for warning in @warnings { report.warning(warning) }
}

pub fn Pass.day_in(self, market: Str) -> Date { @tables.clocks.day_in(market, @began) }

pub data NewDay {}

// A long run mustn't go on by yesterday's rights.
pub fn Pass.check_day(self) {
  if @tables.clocks.next_midnight(Clock.now()) != @tables.clocks.next_midnight(@began) {
    fail NewDay {}
  }
}

data Unrecorded {}

Unrecorded is Shown {
  fn text(self) -> LogLine { "nothing is copied until the history is saved" }
}

data NotCopied { picture: Picture, cause: io.Error }

NotCopied is Shown {
  fn text(self) -> LogLine { "{@cause}" }
}

fn announce_addition(market: Str, picture: Picture, edit report: Report) {
  report.announce("add {market}/{picture.market_path()} from {picture.master_path()}")
}

fn cannot_give(market: Str, set: PictureSet) -> Text {
  "can't give {market}/{set.product} the {set.shoot} set"
}

pub fn Pass.files_in(self, market: Str, edit cache: Cache, edit report: Report) -> List<Found> {
  from self

  survey.of_market(@root, market, @index, edit cache, edit report)
}

pub fn Pass.showing(
  self,
  market: Str,
  product: Product,
  edit cache: Cache,
  edit report: Report,
) -> List<Found> {
  from self

  survey.of_product(@root, market, product.name, @index, edit cache, edit report)
}

// A market that can't be listed is reported, and doesn't stop the others.
pub fn Pass.each_market<E>(
  self,
  edit report: Report,
  visit: fn(Str, edit Report) fails io.Error | E,
) {
  for market in @markets {
    visit(market, edit report) catch io.Error(e) { report.problem("can't list {e.unquoted()}") }
  }
}

// Gives each product its turn in each market, and goes on past a folder that can't be listed.
pub fn Pass.each_product<E>(
  self,
  edit report: Report,
  visit: fn(Str, Product, edit Report) fails io.Error | E,
) {
  for market in @markets {
    for name, product in @catalog.products {
      visit(market, product, edit report) catch io.Error(e) {
        // A product that gets no set needs no folder, so a file or a link may have its name.
        if not product.is_in_tables() and e.reason is :not_folder | :link { continue }
        report.problem("can't update {market}/{name}: {e.unquoted()}")
      }
    }
  }
}

fn Pass.clear_staging(self, market: Str, edit report: Report) {
  changes.clear_staging(@root, market) catch e { report.problem("can't remove {e.unquoted()}") }
}

pub spec fn Pass.is_forbidden(self, market: Str, file: Found) -> Bool {
  not file.pictures.is_empty()
    and every picture in file.pictures { not may_show(@catalog, picture, market, @day_in(market)) }
}

// Takes out every file that the market may not show.
fn Pass.withdraw(self, market: Str, edit quota: Quota, edit cache: Cache, edit report: Report) {
  // Every copy that the hunt finds gets its own removal, whichever others fail.
  claim if succeeds {
    last survey.of_market(market: market) returned found and every file in found {
      not @is_forbidden(market, file) or changes.remove(_, market, file) called
    }
  }

  claim if fails { survey.of_market failed _ or Quota.spend failed _ }

  // It never deletes a picture that may be shown.
  claim before changes.remove(_, target, file) { @is_forbidden(target, file) }

  @clear_staging(market, edit report)
  files = @files_in(market, edit cache, edit report)
  removals.carry_out(@root, market, plan.hunt(self, market, files), edit quota, edit report)
}

// This has to come before the first copy, so that every copy can be recognized later.
pub fn Pass.save_history(edit self, remembered: History) -> History {
  latest = @index.history(Set.of(@markets), is_held: false)
  history.save(@root, remembered, latest)
  @is_history_saved = true
  latest
}

// A held run's tables may have misspelled markets, so it only adds the masters that it has seen.
pub fn Pass.save_pictures(self, saved: History) {
  history.save(@root, saved, @index.history(saved.markets, is_held: true))
}

fn Pass.stage(self, market: Str, picture: Picture) {
  if not @is_history_saved { fail Unrecorded {} }

  {
    // One that has no master was at hand in the product's folder, until a failed try removed it.
    expected = @index.current.get(picture) else fail master.failure(@master, picture, :missing)
    changes.stage(@root, market, picture, @master, expected)
  } catch io.Error(cause) {
    fail NotCopied { picture, cause }
  }
}

// The old set stays until the new one is safely on the disk, and is gone before any of the new one
// appears. So shoots aren't mixed, wherever this is cut short.
fn Pass.install(
  self,
  market: Str,
  showing: [Found],
  set: PictureSet,
  uncopyable: [Picture],
  edit report: Report,
) {
  // New views appear only when every view from another shoot has gone. A removal that failed
  // doesn't count. A converted view has gone too, unless its picture is from this shoot and stays.
  claim before changes.publish(_, target, folder, pictures) {
    target == market
      and folder == set.product
      and every picture in pictures { is_from_shoot(picture, set) }
      and every file in showing {
        was_taken_out(market, file)
          or decisions.is_from(file, set)
          or (file.is_converted and any other in showing {
            decisions.is_view(other)
              and decisions.is_same_view(other, file)
              and decisions.is_from(other, set)
              and removals.take_out(file: other) never called
          })
      }
  }

  refit = decisions.refit(showing, set, uncopyable)
  for picture in refit.lacking { @stage(market, picture) }
  @check_day()
  for at, file in refit.surplus {
    invariant every earlier in refit.surplus[..at] { was_taken_out(market, earlier) }
    invariant every other in showing {
      refit.surplus.has(other) or removals.take_out(file: other) never called
    }

    removals.take_out(@root, market, file, making_way_for(set), edit report)
  }

  if refit.lacking.is_empty() { return }

  changes.publish(@root, market, set.product, refit.lacking)
  for picture in refit.lacking { announce_addition(market, picture, edit report) }

  changes.clear_staging(@root, market)
}

// Keeps a set whose views are all there, even as earlier versions. Otherwise it changes nothing,
// and returns the pictures that are missing.
fn Pass.make_do(
  self,
  market: Str,
  showing: [Found],
  set: PictureSet,
  edit report: Report,
) -> List<Picture> {
  refit = decisions.refit(showing, set, uncopyable: set.pictures)
  if refit.lacking.is_empty() {
    for file in refit.surplus {
      removals.try_to_take_out(@root, market, file, making_way_for(set), edit report)
    }
  }

  refit.lacking
}

fn Pass.report_missing_masters(
  self,
  market: Str,
  product: Product,
  at_hand: Set<Picture>,
  edit report: Report,
) {
  for (set, missing) in sets.passed_over(product, at_hand, market, @day_in(market)) {
    paths = missing.map(picture => picture.master_path()).join(", ")
    report.problem("{cannot_give(market, set)}: there's no usable master for {paths}")
  }
}

// This is what the latest look at the product's folder found, and no set has been tried since.
spec fn is_fresh(showing: [Found], market: Str, product: Str) -> Bool {
  last survey.of_product(market: market, product: product) returned found
    and identical(found[..], showing)
    and after Pass.install failed _ { survey.of_product returned _ }
    and Pass.install never returned _
}

// Gives a product the first of its sets that can be put in place, or else no pictures.
fn Pass.restock(
  self,
  market: Str,
  product: Product,
  edit quota: Quota,
  edit cache: Cache,
  edit report: Report,
) {
  // A picture is copied in only when both its launch date and its rights allow it.
  claim before changes.stage(_, target, picture, _, _) {
    is_launched(product, target, @day_in(target))
      and is_licensed(product, picture, target, @day_in(target))
  }

  claim before changes.publish(_, target, _, pictures) {
    every picture in pictures {
      is_launched(product, target, @day_in(target))
        and is_licensed(product, picture, target, @day_in(target))
    }
  }

  // Each try goes by a fresh look at the folder, since one that failed may have left views there.
  claim before Pass.install(_, target, showing, set, _, _) {
    is_fresh(showing, target, set.product)
  }

  // Until a try fails, it goes by the choice among all the pictures at hand, as the calendar does.
  claim before Pass.install(_, target, showing, set, _, _) {
    Pass.install failed _
      or sets.choose(product, decisions.at_hand(product, @index, showing), target, @day_in(target))
        == set
  }

  claim if succeeds and Pass.install never called {
    last survey.of_product(market: market, product: product.name) returned showing
      and sets.choose(product, decisions.at_hand(product, @index, showing), market, @day_in(market))
        is none
  }

  // A product is only left without pictures when there's no set left to choose.
  claim if succeeds {
    Pass.install returned _ or last Pass.make_do returned [] or last sets.choose returned none
  }

  var showing = @showing(market, product, edit cache, edit report)
  if quota.limit is not none {
    quota.spend(removals.counted_paths(market, plan.turn(self, market, product, showing).removals))
  }

  var at_hand = decisions.at_hand(product, @index, showing), uncopyable = List<Picture>()
  @report_missing_masters(market, product, at_hand, edit report)
  while sets.choose(product, at_hand, market, @day_in(market)) is some(set) {
    invariant is_fresh(showing, market, product.name)
    invariant Pass.install failed _
      or identical(at_hand, decisions.at_hand(product, @index, showing))

    @install(market, showing, set, uncopyable, edit report) catch e {
      @clear_staging(market, edit report)
      if e is NewDay(_) { fail NewDay {} }
      if e is master.Hung(_) { fail master.Hung {} }  // Each further try would wait as long.
      report.problem("{cannot_give(market, set)}: {e}")
      showing = @showing(market, product, edit cache, edit report)
      missing = @make_do(market, showing, set, edit report)
      if missing.is_empty() { return }

      // If just one picture failed, the shoot may do with its earlier version, or another file.
      if e is NotCopied(failure) {
        uncopyable.push(failure.picture)
        if missing.has(failure.picture) { _ = at_hand.swap_remove(failure.picture) }
      } else {
        at_hand.retain(picture => not missing.has(picture))
      }

      continue
    }

    return
  }

  for file in showing {
    removals.try_to_take_out(@root, market, file, no_complete_set, edit report)
  }
}

pub fn Pass.withdraw_all(self, edit quota: Quota, edit cache: Cache, edit report: Report) {
  // A market that can't be searched doesn't stop the others.
  claim if succeeds {
    every market in @markets { Pass.withdraw(market: market) called }
  }

  claim if fails { Quota.spend failed _ }

  @each_market(edit report, (market, edit output) => {
    @withdraw(market, edit quota, edit cache, edit output)
  })
}

pub fn Pass.restock_all(self, edit quota: Quota, edit cache: Cache, edit report: Report) {
  // Nothing is put in that the hunt would take out.
  claim before changes.publish(_, target, _, pictures) {
    every picture in pictures { may_show(@catalog, picture, target, @day_in(target)) }
  }

  claim before changes.stage(_, _, _, _, _) { @is_history_saved }

  // A copy is checked against the master of the very picture that was allowed.
  claim before changes.stage(_, _, picture, _, expected) { @index.current.get(picture) == expected }

  @each_product(edit report, (market, product, edit output) => {
    @restock(market, product, edit quota, edit cache, edit output)
  }) catch master.Hung(hung) {
    @evict_all(edit quota, edit cache, edit report)
    fail hung
  }
}

// A copy that hangs ends the run, but other products' pictures can't wait for the next one.
fn Pass.evict_all(self, edit quota: Quota, edit cache: Cache, edit report: Report) {
  claim never uses files except [files.read, changes.remove, changes.set_aside]

  @each_product(edit report, (market, product, edit output) => {
    showing = @showing(market, product, edit cache, edit output)
    intruders = plan.turn(self, market, product, showing).removals
      .filter(removal => decisions.is_of_other_product(removal.file, product.name))
    removals.carry_out(@root, market, intruders, edit quota, edit output)
  })
}

// This takes the place of restocking while a table has a mistake. Each product keeps the first set
// that's complete as it stands, or else no pictures.
pub fn Pass.trim_all(self, edit quota: Quota, edit cache: Cache, edit report: Report) {
  claim never uses files except [files.read, changes.remove, changes.set_aside]

  @each_product(edit report, (market, product, edit output) => {
    showing = @showing(market, product, edit cache, edit output)
    turn = plan.turn(self, market, product, showing)
    removals.carry_out(@root, market, turn.removals, edit quota, edit output)
  })
}

// Prints the changes that a pass would make, if none of them failed. It returns the files that
// would be taken out, by their paths below the markets' folder.
pub fn Pass.preview(self, edit cache: Cache, edit report: Report) -> Set<Text> {
  claim never uses files except [files.read]

  var gone = Set<Text>()
  @each_market(edit report, (market, edit output) => {
    files = @files_in(market, edit cache, edit output)
    preview_removals(market, plan.hunt(self, market, files), edit gone, edit output)
  })

  @each_product(edit report, (market, product, edit output) => {
    var showing = @showing(market, product, edit cache, edit output)
    showing.retain(file => not gone.has("{market}/{file.path}"))
    if not @has_mistake {
      at_hand = decisions.at_hand(product, @index, showing)
      @report_missing_masters(market, product, at_hand, edit output)
    }

    turn = plan.turn(self, market, product, showing)
    preview_removals(market, turn.removals, edit gone, edit output)
    for picture in turn.additions { announce_addition(market, picture, edit output) }
  })

  gone
}

fn preview_removals(market: Str, planned: [Removal], edit gone: Set<Text>, edit report: Report) {
  for Removal { file, reason } in planned {
    if not is_staged(file) { removals.announce(market, file, reason, edit report) }
  }

  gone.add_all(removals.counted_paths(market, planned))
}

// This takes the place of both rounds when a run is held.
pub fn Pass.withdraw_overdue(self, last_good: Pass?, edit cache: Cache, edit report: Report) {
  claim never uses files except [
    files.read,
    changes.remove,
    changes.set_aside,
    changes.clear_staging,
  ]

  // It never deletes a picture that may be shown.
  claim before changes.remove(_, target, file) { @is_forbidden(target, file) }

  for market in @markets { @clear_staging(market, edit report) }
  @each_market(edit report, (market, edit output) => {
    files = @files_in(market, edit cache, edit output)
    for Removal { file, reason } in overdue.removals_from(self, last_good, market, files) {
      removals.try_to_take_out(@root, market, file, reason, edit output)
    }
  })
}

pub fn Pass.preview_overdue(self, last_good: Pass?, edit cache: Cache, edit report: Report) {
  @each_market(edit report, (market, edit output) => {
    files = @files_in(market, edit cache, edit output)
    for Removal { file, reason } in overdue.removals_from(self, last_good, market, files) {
      removals.announce(market, file, reason, edit output)
    }
  })
}
