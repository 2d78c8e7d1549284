// Gathers the inputs under a lock, and brings the markets' folders up to date.
import clock
import cores
import error
import io
import tasks
import ./cache { Cache }
import ./clocks { Clocks }
import ./history { History }
import ./master
import ./pass { NewDay, Pass }
import ./report { Report }
import ./tables { Tables }

pub data Folders { tables: Path, master: Path, markets: Path }

// How long removals wait for the master folder, before they go by the history alone.
const master_patience = 1m

// The hunt would take the masters themselves for copies.
fn refuse_overlap(folders: Folders) {
  if io.is_within(folders.master, folders.markets)
      or io.is_within(folders.markets, folders.master) {
    fail error.other("neither --master nor --markets may be inside the other")
  }
}

// The master folder may have hung, or have a lot that's new. So once patience has run out, and then
// at each midnight until the survey ends, this calls `meanwhile`.
fn survey_master(
  folders: Folders,
  clocks: Clocks,
  edit cache: Cache,
  meanwhile: fn(edit Cache),
) -> master.Survey {
  loaded_cache = copy cache
  (_, (found, updated_cache)) = tasks.all(
    () => {
      var is_waiting = tasks.sleep(master_patience) is :woke
      while is_waiting {
        midnight = clocks.next_midnight(Clock.now())
        tasks.uncanceled(forever, () => meanwhile(edit cache))
        is_waiting = clock.sleep_until(midnight) is :woke
      }
    },
    () => {
      surveyed = cores.without_blocking(() => {
        refuse_overlap(folders)
        var own_cache = copy loaded_cache
        (master.survey(folders.master, edit own_cache), own_cache)
      })

      tasks.cancel_siblings()
      surveyed
    },
  )

  cache = updated_cache
  found
}

// A mistake in a table mustn't stop pictures from expiring, if an earlier run had good tables.
fn reload_tables(folder: Path, edit last_good: Tables?, edit report: Report) {
  last_good = tables.load(folder) catch e {
    if last_good is none { fail e }
    return report.problem("{e}, so the tables are being used as they last were")
  }
}

fn update_markets(
  folders: Folders,
  is_dry_run: Bool,
  edit last_good: Tables?,
  edit report: Report,
) {
  // Every market's removals come before the first copy, which could fail or hang.
  claim before Pass.restock_all(_, _, _) { Pass.withdraw_all returned _ }
  claim if is_dry_run {
    Pass.withdraw_all never called and Pass.restock_all never called
  }

  claim if is_dry_run { history.save never called and Cache.save never called }
  claim never uses files except [
    files.read,
    io.Folder.open_to_edit,
    io.Folder.lock,
    Pass.withdraw_all,
    Pass.restock_all,
    history.save,
    Cache.save,
  ]

  // No trouble with the master folder, the history or the cache makes a run skip a round and
  // succeed.
  claim if succeeds and not is_dry_run {
    Pass.withdraw_all returned _ and Pass.restock_all returned _
  }

  root = io.Folder.open_to_edit(folders.markets)

  // The tables are read after the wait for the lock, or an old plan could undo a newer one.
  _lock = root.lock()
  reload_tables(folders.tables, edit last_good, edit report)
  loaded = last_good else panic("reloading leaves some tables, or fails")

  var is_history_loaded = true
  remembered = history.load(root) catch e {
    report.problem("can't load the history: {e}")
    is_history_loaded = false
    History {}
  }

  var cache = Cache.load(root)
  masters = survey_master(folders, loaded.clocks, edit cache, (edit old_cache) => {
    if is_dry_run or remembered.pictures.is_empty() { return }
    report.warning("the master folder is slow, so removals are going ahead without it")
    Pass.new(root, folders.master, loaded, Map(), remembered)
      .withdraw_all(edit old_cache, edit report)
  }) catch io.Error(e) {
    master.Survey { failures: [e] }
  }

  for e in masters.failures { report.problem("can't read {e.unquoted()}") }
  has_master = not masters.pictures.is_empty()
  if not has_master and remembered.pictures.is_empty() {
    // Every view in every market would be set aside as unknown.
    fail error.other("--master has no pictures, named as PRODUCT/SHOOT/VIEW.EXTENSION")
  }

  var work = Pass.new(root, folders.master, loaded, masters.pictures, remembered)
  if is_dry_run { return work.preview(edit cache, edit report) }

  work.withdraw_all(edit cache, edit report)
  if is_history_loaded {
    work.save_history(remembered) catch e { report.problem("can't save {e.unquoted()}") }
  }

  work.restock_all(edit cache, edit report)

  // Otherwise a moment without the master folder would mean reading all of it again.
  if has_master {
    cache.save(root) catch e { report.problem("can't save {e.unquoted()}") }
  }

  work.check_day()
}

pub fn run(folders: Folders, is_dry_run: Bool, edit last_good: Tables?, edit report: Report) {
  loop {
    update_markets(folders, is_dry_run, edit last_good, edit report) catch NewDay(_) { continue }
    return
  }
}
