// One run over the markets' folders.
import error
import io
import time { Date }
import ./changes
import ./decisions
import ./index { Index }
import ./master
import ./report { Report, announce }
import ./rights { Catalog }
import ./survey
import ./tables

pub data Folders { tables: Path, master: Path, markets: Path }

type Run { root: io.Folder, catalog: Catalog, index: Index, day: Date }

// Removes every copy of a picture that the market may not show.
fn Run.withdraw(self, market: Str, edit report: Report) {
  for file in survey.of_market(@root, market, @index, edit report) {
    objection = decisions.objection(file, @catalog, market, @day) else continue
    changes.remove(@root, market, file) catch e {
      report.problem("can't remove {e.unquoted()}")
      continue
    }

    announce(
      "remove {market}/{file.path}: {objection.picture.master_path()} {objection.refusal.wording}"
    )
  }
}

// The hunt would take the masters themselves for copies.
fn refuse_overlap(folders: Folders) {
  if io.is_within(folders.master, folders.markets)
      or io.is_within(folders.markets, folders.master) {
    fail error.other("neither --master nor --markets may be inside the other")
  }
}

pub fn run(folders: Folders, day: Date, edit report: Report) {
  refuse_overlap(folders)
  root = io.Folder.open_to_edit(folders.markets)

  // The tables are read after the wait for the lock, or an old plan could undo a newer one.
  _lock = root.lock()
  catalog = tables.load(folders.tables)
  index = Index.new(master.survey(io.Folder.open_to_read(folders.master), edit report))
  work = Run { root, catalog, index, day }
  for market in work.catalog.markets().keys().sorted() {
    work.withdraw(market, edit report) catch e { report.problem("can't list {e.unquoted()}") }
  }
}
