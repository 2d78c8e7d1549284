// Gathers the inputs under a lock, and brings the markets' folders up to date.
import error
import io
import ./cache { Cache }
import ./history { History }
import ./master
import ./pass { NewDay, Pass }
import ./report { Report }
import ./tables

pub data Folders { tables: Path, master: Path, markets: Path }

// The hunt would take the masters themselves for copies.
fn refuse_overlap(folders: Folders) {
  if io.is_within(folders.master, folders.markets)
      or io.is_within(folders.markets, folders.master) {
    fail error.other("neither --master nor --markets may be inside the other")
  }
}

fn update_markets(folders: Folders, edit report: Report) {
  refuse_overlap(folders)
  root = io.Folder.open_to_edit(folders.markets)

  // The tables are read after the wait for the lock, or an old plan could undo a newer one.
  _lock = root.lock()
  loaded = tables.load(folders.tables)
  var is_history_loaded = true
  remembered = history.load(root) catch e {
    report.problem("can't load the history: {e}")
    is_history_loaded = false
    History {}
  }

  var cache = Cache.load(root)
  current = master.survey(folders.master, edit cache, edit report) catch e {
    if remembered.pictures.is_empty() { fail e }  // No picture could be recognized.
    report.problem("can't list {e.unquoted()}")
    Map()
  }

  has_master = not current.is_empty()
  var work = Pass.new(root, folders.master, loaded, current, remembered)

  // Every market's removals come before the first write, which could fail or hang.
  work.withdraw_all(edit cache, edit report)
  if is_history_loaded {
    work.save_history(remembered) catch e { report.problem("can't save {e.unquoted()}") }
  }

  work.restock_all(edit cache, edit report)

  // Otherwise a moment without the master folder would mean reading all of it again.
  if has_master {
    cache.save(root) catch e { report.problem("can't save {e.unquoted()}") }
  }

  work.check_day()
}

pub fn run(folders: Folders, edit report: Report) {
  loop {
    update_markets(folders, edit report) catch NewDay(_) { continue }
    return
  }
}
