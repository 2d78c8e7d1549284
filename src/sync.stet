// One run over the markets' folders.
import error
import io
import time { Date }
import ./cache { Cache }
import ./changes
import ./decisions
import ./history { History }
import ./index { Index }
import ./master
import ./pictures { Picture }
import ./report { Report, announce }
import ./rights { Catalog, Product, is_launched, is_licensed }
import ./sets { PictureSet }
import ./survey { Found }
import ./tables { Tables }

pub data Folders { tables: Path, master: Path, markets: Path }

type Run {
  root: io.Folder,
  master: Path,
  tables: Tables,
  index: Index,
  began: Moment,
  is_history_saved: Bool = false,
}

fn Run.day_in(self, market: Str) -> Date { @tables.clocks.day_in(market, @began) }

data NewDay {}

// A long run mustn't go on by yesterday's rights.
fn Run.check_day(self) {
  if @tables.clocks.next_midnight(Clock.now()) != @tables.clocks.next_midnight(@began) {
    fail NewDay {}
  }
}

data Unrecorded {}

Unrecorded is Shown {
  fn text(self) -> LogLine { "nothing is copied until the history is saved" }
}

fn Run.take_out(self, market: Str, file: Found, reason: Str) {
  if file.pictures.is_empty() {
    destination = changes.set_aside(@root, market, file)
    announce("set aside {market}/{file.path} as {destination}: {reason}")
  } else {
    changes.remove(@root, market, file)
    announce("remove {market}/{file.path}: {reason}")
  }
}

fn Run.try_to_take_out(self, market: Str, file: Found, reason: Str, edit report: Report) {
  @take_out(market, file, reason) catch e { report.problem("can't remove {e.unquoted()}") }
}

fn Run.clear_staging(self, market: Str, edit report: Report) {
  changes.clear_staging(@root, market) catch e { report.problem("can't remove {e.unquoted()}") }
}

// Takes out every file that the market may not show.
fn Run.withdraw(self, market: Str, edit cache: Cache, edit report: Report) {
  @clear_staging(market, edit report)
  for file in survey.of_market(@root, market, @index, edit cache, edit report) {
    objection =
      decisions.objection(file, @tables.catalog, @index, market, @day_in(market)) else continue
    @try_to_take_out(market, file, objection.wording(), edit report)
  }
}

fn Run.save_history(edit self, loaded: History, latest: History, edit report: Report) {
  history.save(@root, loaded, latest) catch e { return report.problem("can't save {e.unquoted()}") }
  @is_history_saved = true
}

fn Run.stage(self, market: Str, picture: Picture) {
  if not @is_history_saved { fail Unrecorded {} }
  source = master.open_picture(@master, picture)

  // If it opens but has no fingerprint, it was empty or out of reach when the run began.
  expected = @index.current.get(picture) else fail source.error(:changed)
  changes.stage(@root, market, picture, source, expected)
}

// The old set stays until the new one is safely on the disk, and is gone before any of the new one
// appears. So shoots aren't mixed, wherever this is cut short.
fn Run.install(self, market: Str, product: Str, showing: [Found], set: PictureSet) {
  refit = decisions.refit(showing, set)
  for picture in refit.lacking { @stage(market, picture) }
  @check_day()
  for file in refit.surplus {
    @take_out(market, file, "making way for the {set.shoot} set")
  }

  if refit.lacking.is_empty() { return }

  changes.publish(@root, market, product, refit.lacking)
  for picture in refit.lacking {
    announce("add {market}/{picture.market_path()} from {picture.master_path()}")
  }

  changes.clear_staging(@root, market)
}

// Keeps a set whose views are all there, even as earlier versions. Returns false if any is missing.
fn Run.make_do(self, market: Str, showing: [Found], set: PictureSet, edit report: Report) -> Bool {
  refit = decisions.refit(showing.map(file => Found { ..file, is_outdated: false }), set)
  if not refit.lacking.is_empty() { return false }
  for file in refit.surplus {
    @try_to_take_out(market, file, "it isn't part of the {set.shoot} set", edit report)
  }

  true
}

// Gives a product the first of its sets that can be put in place, or else no pictures.
fn Run.restock(
  self,
  market: Str,
  name: Str,
  product: Product,
  edit cache: Cache,
  edit report: Report,
) {
  // A picture is copied in only when both its launch date and its rights allow it.
  claim before changes.stage(_, target, picture, _, _) {
    is_launched(product, target, @day_in(target))
      and is_licensed(product, picture, target, @day_in(target))
  }

  var showing = survey.of_product(@root, market, name, @index, edit cache, edit report)
  for set in sets.usable_sets(product, market, @day_in(market)) {
    @install(market, name, showing, set) catch e {
      @clear_staging(market, edit report)
      if e is NewDay(_) { fail NewDay {} }
      report.problem("can't give {market}/{name} the {set.shoot} set: {e}")
      showing = survey.of_product(@root, market, name, @index, edit cache, edit report)
      if not @make_do(market, showing, set, edit report) { continue }
    }

    return
  }

  for file in showing {
    @try_to_take_out(market, file, "there's no complete set", edit report)
  }
}

fn Run.withdraw_all(self, markets: [Text], edit cache: Cache, edit report: Report) {
  for market in markets {
    @withdraw(market, edit cache, edit report) catch e {
      report.problem("can't list {e.unquoted()}")
    }
  }
}

fn Run.restock_all(self, markets: [Text], edit cache: Cache, edit report: Report) {
  for market in markets {
    for name, product in @tables.catalog.products {
      @restock(market, name, product, edit cache, edit report) catch io.Error(e) {
        report.problem("can't update {market}/{name}: {e.unquoted()}")
      }
    }
  }
}

// The hunt would take the masters themselves for copies.
fn refuse_overlap(folders: Folders) {
  if io.is_within(folders.master, folders.markets)
      or io.is_within(folders.markets, folders.master) {
    fail error.other("neither --master nor --markets may be inside the other")
  }
}

fn update_markets(folders: Folders, edit report: Report) {
  refuse_overlap(folders)
  root = io.Folder.open_to_edit(folders.markets)

  // The tables are read after the wait for the lock, or an old plan could undo a newer one.
  _lock = root.lock()
  loaded = tables.load(folders.tables)
  var is_history_loaded = true
  remembered = history.load(root) catch e {
    report.problem("can't load the history: {e}")
    is_history_loaded = false
    History {}
  }

  var cache = Cache.load(root)
  current = master.survey(folders.master, edit cache, edit report) catch e {
    if remembered.pictures.is_empty() { fail e }  // No picture could be recognized.
    report.problem("can't list {e.unquoted()}")
    Map()
  }

  index = Index.new(current, remembered.pictures, loaded.catalog)
  latest = History {
    pictures: index.known,
    markets: loaded.catalog.markets().union(remembered.markets),
  }

  var work = Run { root, master: folders.master, tables: loaded, index, began: Clock.now() }

  // Every market's removals come before the first write, which could fail or hang.
  markets = latest.markets.keys().sorted()
  work.withdraw_all(markets, edit cache, edit report)
  if is_history_loaded { work.save_history(remembered, latest, edit report) }
  work.restock_all(markets, edit cache, edit report)

  // Otherwise a moment without the master folder would mean reading all of it again.
  if not work.index.current.is_empty() {
    cache.save(work.root) catch e { report.problem("can't save {e.unquoted()}") }
  }

  work.check_day()
}

pub fn run(folders: Folders, edit report: Report) {
  loop {
    update_markets(folders, edit report) catch NewDay(_) { continue }
    return
  }
}
