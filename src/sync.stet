// One run over the markets' folders.
import error
import io
import time { Date }
import ./changes
import ./decisions
import ./index { Index }
import ./master
import ./pictures { Picture }
import ./report { Report, announce }
import ./rights { Catalog, Product, is_launched, is_licensed }
import ./sets { PictureSet }
import ./survey { Found }
import ./tables

pub data Folders { tables: Path, master: Path, markets: Path }

type Run { root: io.Folder, master: io.Folder, catalog: Catalog, index: Index, day: Date }

fn Run.take_out(self, market: Str, file: Found, reason: Str) {
  if file.pictures.is_empty() {
    destination = changes.set_aside(@root, market, file)
    announce("set aside {market}/{file.path} as {destination}: {reason}")
  } else {
    changes.remove(@root, market, file)
    announce("remove {market}/{file.path}: {reason}")
  }
}

fn Run.try_to_take_out(self, market: Str, file: Found, reason: Str, edit report: Report) {
  @take_out(market, file, reason) catch e { report.problem("can't remove {e.unquoted()}") }
}

fn Run.clear_staging(self, market: Str, edit report: Report) {
  changes.clear_staging(@root, market) catch e { report.problem("can't remove {e.unquoted()}") }
}

// Takes out every file that the market may not show.
fn Run.withdraw(self, market: Str, edit report: Report) {
  @clear_staging(market, edit report)
  for file in survey.of_market(@root, market, @index, edit report) {
    objection = decisions.objection(file, @catalog, @index, market, @day) else continue
    @try_to_take_out(market, file, objection.wording(), edit report)
  }
}

fn Run.stage(self, market: Str, picture: Picture) {
  source = master.open_picture(@master, picture)

  // If it opens but has no fingerprint, it was empty or out of reach when the run began.
  expected = @index.current.get(picture) else fail source.error(:changed)
  changes.stage(@root, market, picture, source, expected)
}

// The old set stays until the new one is safely on the disk, and is gone before any of the new one
// appears. So shoots aren't mixed, wherever this is cut short.
fn Run.install(self, market: Str, product: Str, showing: [Found], set: PictureSet) {
  refit = decisions.refit(showing, set)
  for picture in refit.lacking { @stage(market, picture) }
  for file in refit.surplus {
    @take_out(market, file, "making way for the {set.shoot} set")
  }

  if refit.lacking.is_empty() { return }

  changes.publish(@root, market, product, refit.lacking)
  for picture in refit.lacking {
    announce("add {market}/{picture.market_path()} from {picture.master_path()}")
  }

  changes.clear_staging(@root, market)
}

// Gives a product the first of its sets that can be put in place, or else no pictures.
fn Run.restock(self, market: Str, name: Str, product: Product, edit report: Report) {
  // A picture is copied in only when both its launch date and its rights allow it.
  claim before changes.stage(_, target, picture, _, _) {
    is_launched(product, target, @day) and is_licensed(product, picture, target, @day)
  }

  var showing = survey.of_product(@root, market, name, @index, edit report)
  for set in sets.usable_sets(product, market, @day) {
    @install(market, name, showing, set) catch e {
      report.problem("can't give {market}/{name} the {set.shoot} set: {e.unquoted()}")
      @clear_staging(market, edit report)
      showing = survey.of_product(@root, market, name, @index, edit report)
      if not decisions.refit(showing, set).lacking.is_empty() { continue }
    }

    return
  }

  for file in showing {
    @try_to_take_out(market, file, "there's no complete set", edit report)
  }
}

// The hunt would take the masters themselves for copies.
fn refuse_overlap(folders: Folders) {
  if io.is_within(folders.master, folders.markets)
      or io.is_within(folders.markets, folders.master) {
    fail error.other("neither --master nor --markets may be inside the other")
  }
}

pub fn run(folders: Folders, day: Date, edit report: Report) {
  refuse_overlap(folders)
  root = io.Folder.open_to_edit(folders.markets)

  // The tables are read after the wait for the lock, or an old plan could undo a newer one.
  _lock = root.lock()
  catalog = tables.load(folders.tables)
  master_folder = io.Folder.open_to_read(folders.master)
  index = Index.new(master.survey(master_folder, edit report), catalog)
  work = Run { root, master: master_folder, catalog, index, day }

  // Every market's removals come before the first copy, which could fail or hang.
  markets = work.catalog.markets().keys().sorted()
  for market in markets {
    work.withdraw(market, edit report) catch e { report.problem("can't list {e.unquoted()}") }
  }

  for market in markets {
    for name, product in work.catalog.products {
      work.restock(market, name, product, edit report) catch e {
        report.problem("can't update {market}/{name}: {e.unquoted()}")
      }
    }
  }
}
