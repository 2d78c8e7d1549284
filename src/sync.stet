// Gathers the inputs under a lock, and brings the markets' folders up to date.
import clock
import cores
import error
import io
import tasks
import ./cache { Cache }
import ./changes
import ./history { History }
import ./hunt
import ./master
import ./pass { NewDay, Pass }
import ./preview
import ./quota { Held, Limit, Quota }
import ./report { Report }
import ./restock
import ./tables { Source, Tables }
import ./tables_in_use { TablesInUse, parse_saved }

pub data Folders { tables: Path, master: Path, markets: Path }

// The kernel doesn't report another machine's changes to a network disk, or that a full disk has
// room again. So this is the longest that a waiting program goes without a look at the markets.
const recheck_interval = 5m

// Returns when the next look is due, now that the one that began at `began` has ended.
pub fn next_due(tables: Tables, began: Moment) -> Moment {
  min(tables.clocks.next_midnight(began), Clock.now() + recheck_interval)
}

// The hunt would take the masters themselves for copies.
pub fn refuse_overlap(folders: Folders) {
  if io.is_within(folders.master, folders.markets)
      or io.is_within(folders.markets, folders.master) {
    fail error.other("neither --master nor --markets may be inside the other")
  }
}

// The master folder may have hung, or have a lot that's new. So from when patience runs out until
// the survey ends, this calls `meanwhile`, which returns when it's next due.
fn survey_master(
  folders: Folders,
  edit cache: Cache,
  meanwhile: fn(edit Cache) -> Moment,
) -> master.Survey {
  loaded_cache = copy cache
  (_, (found, updated_cache)) = tasks.all(
    () => {
      var is_waiting = tasks.sleep(master.patience) is :woke
      while is_waiting {
        due = tasks.uncanceled(forever, () => meanwhile(edit cache))
        is_waiting = clock.sleep_until(due) is :woke
      }
    },
    () => {
      surveyed = cores.without_blocking(() => {
        refuse_overlap(folders)
        var own_cache = copy loaded_cache
        (master.survey(folders.master, edit own_cache), own_cache)
      })

      tasks.cancel_siblings()
      surveyed
    },
  )

  cache = updated_cache
  found
}

// What every pass of a run has in common.
data Site { root: read io.Folder, master: Path, remembered: read History }

fn Site.pass(self, in_use: TablesInUse, masters: master.Survey, is_held: Bool = false) -> Pass {
  Pass.new(@root, @master, in_use.tables, masters, @remembered, in_use.has_mistake, is_held)
}

// Fails if a pass would take out more than there's room for.
fn count(site: Site, in_use: TablesInUse, masters: master.Survey, quota: Quota, edit cache: Cache) {
  claim if quota.limit is some(limit) {
    last preview.of_pass returned gone and fails == (quota.spent.union(gone).size > limit)
  } else {
    succeeds
  }

  if quota.limit is none { return }
  var unheard = Report.silent()
  quota.check(preview.of_pass(site.pass(in_use, masters), edit cache, edit unheard))
}

// Takes out only what can't wait.
fn hold(
  site: Site,
  work: Pass,
  in_use: TablesInUse,
  masters: master.Survey,
  is_dry_run: Bool,
  edit cache: Cache,
  edit report: Report,
) {
  used = parse_saved(in_use.last_good)
  earlier = if used is some(tables) {
    some(
      Pass.new(
        site.root,
        site.master,
        tables,
        masters,
        site.remembered,
        in_use.has_mistake,
        is_held: true,
      )
    )
  } else {
    none
  }

  if is_dry_run {
    preview.of_held_pass(work, earlier, edit cache, edit report)
  } else {
    hunt.withdraw_overdue(work, earlier, edit cache, edit report)
  }
}

// Makes the removals that don't wait for a slow master folder.
fn withdraw_early(
  site: Site,
  edit in_use: TablesInUse,
  last_good_before: Source?,
  edit quota: Quota,
  edit cache: Cache,
  edit report: Report,
) {
  claim in_use.has_mistake == old in_use.has_mistake and tables.load never called

  no_masters = master.Survey {}

  {
    count(site, in_use, no_masters, quota, edit cache)
    report.try_to_save(() => in_use.save(site.root))
    hunt.withdraw_all(site.pass(in_use, no_masters), edit quota, edit cache, edit report)
  } catch Held(held) {
    report.try_to_save(() => in_use.put_back(site.root, last_good_before))

    work = site.pass(in_use, no_masters, is_held: true)
    hold(site, work, in_use, no_masters, is_dry_run: false, edit cache, edit report)
    report.warning("{held}")  // With the master folder, the count may be lower.
  }
}

fn update_markets(
  folders: Folders,
  is_dry_run: Bool,
  limit: Limit?,
  edit kept_tables: TablesInUse?,
  edit report: Report,
) {
  // Every market's removals come before the first copy, which could fail or hang.
  claim before restock.supply_all(_, _, _, _) { hunt.withdraw_all returned _ }

  // No run acts on tables that it hasn't tried to leave for the next.
  claim before hunt.withdraw_all(_, _, _, _) {
    TablesInUse.save called and after TablesInUse.reload returned _ { TablesInUse.save called }
  }

  // Nothing is copied in unless the latest reading of the tables found no mistake.
  claim before changes.stage(_, _, _, _, _) { last tables.load returned _ }
  claim before changes.publish(_, _, _, _) { last tables.load returned _ }

  // A run only goes ahead, or saves its tables, once it has been counted and found within its
  // limit.
  claim before hunt.withdraw_all(_, _, _, _) { last count returned _ }
  claim before restock.supply_all(_, _, _, _) { last count returned _ }
  claim before restock.trim_all(_, _, _, _) { last count returned _ }
  claim before TablesInUse.save(_, _) { last count returned _ }
  claim before hunt.withdraw_overdue(_, _, _, _) {
    TablesInUse.put_back called
      and after TablesInUse.save returned _ { TablesInUse.put_back called }
  }

  // Nothing but the limit holds a run.
  claim before hunt.withdraw_overdue(_, _, _, _) { Quota.check failed _ }

  claim if is_dry_run {
    hunt.withdraw_all never called
      and restock.supply_all never called
      and restock.trim_all never called
  }

  claim if is_dry_run {
    hunt.withdraw_overdue never called and TablesInUse.put_back never called
  }

  claim if is_dry_run {
    history.save never called and Cache.save never called and TablesInUse.save never called
  }

  claim never uses files except [
    files.read,
    io.Folder.open_to_edit,
    io.Folder.lock,
    hunt.withdraw_all,
    restock.supply_all,
    restock.trim_all,
    hunt.withdraw_overdue,
    TablesInUse.save,
    TablesInUse.put_back,
    history.save,
    Cache.save,
  ]

  // No trouble with the master folder, the history or the cache makes a run skip a round and
  // succeed. Only the limit does.
  claim if succeeds and not is_dry_run {
    (hunt.withdraw_all returned _
        and (restock.supply_all returned _ or restock.trim_all returned _))
      or (Quota.check failed _ and hunt.withdraw_overdue returned _)
  }

  claim before restock.trim_all(_, _, _, _) { tables.load failed _ }

  root = io.Folder.open_to_edit(folders.markets)

  // The tables are read after the wait for the lock, or an old plan could undo a newer one.
  // A dry run takes its turn after the survey, since it would remove nothing if that hung.
  _lock = if is_dry_run { none } else { some(root.lock()) }
  if edit kept_tables is some(in_use) and in_use.has_fallback() {
    in_use.reload(folders.tables, root, edit report)
  } else {
    kept_tables = TablesInUse.load(folders.tables, root, edit report)
  }

  edit in_use = kept_tables else panic("the tables have just been loaded")

  var is_history_loaded = true
  remembered = history.load(root) catch e {
    report.problem("can't load the history: {e}")
    is_history_loaded = false
    History {}
  }

  site = Site { root, master: folders.master, remembered }
  last_good_before = copy in_use.last_good
  var quota = Quota.new(limit), cache = Cache.load(root), was_master_slow = false
  masters = survey_master(folders, edit cache, (edit old_cache) => {
    was_master_slow = true
    began = Clock.now()
    if not is_dry_run and not remembered.pictures.is_empty() {
      report.warning("the master folder is slow, so removals are going ahead without it")
      in_use.reload(folders.tables, root, edit report)
      withdraw_early(site, edit in_use, last_good_before, edit quota, edit old_cache, edit report)
    }

    next_due(in_use.tables, began)
  }) catch io.Error(e) {
    master.Survey { failures: Map.of_pairs([("", e)]) }
  }

  if was_master_slow { in_use.reload(folders.tables, root, edit report) }
  prove if not in_use.has_mistake { last tables.load returned _ } else { tables.load failed _ }
  for _, e in masters.failures { report.problem("can't read {e.unquoted()}") }
  has_master = not masters.pictures.is_empty()
  if not has_master and remembered.pictures.is_empty() {
    // Every view in every market would be set aside as unknown.
    fail error.other("--master has no pictures, named as PRODUCT/SHOOT/VIEW.EXTENSION")
  }

  _dry_run_lock = if is_dry_run { some(root.lock()) } else { none }
  var saved_history: History? = none  // A run may be held after it has saved one.

  {
    count(site, in_use, masters, quota, edit cache)
    if is_dry_run {
      rehearsal = site.pass(in_use, masters)
      rehearsal.warn_about_tables(edit report)
      _ = preview.of_pass(rehearsal, edit cache, edit report)
      return
    }

    report.try_to_save(() => in_use.save(root))
    var work = site.pass(in_use, masters)
    work.warn_about_tables(edit report)
    hunt.withdraw_all(work, edit quota, edit cache, edit report)
    if is_history_loaded {
      report.try_to_save(() => { saved_history = work.save_history(remembered) })
    }

    // The copies may be cut short, and the hunt has seen every file by now. Saving without the
    // master folder would mean reading all of it again.
    if has_master { report.try_to_save(() => cache.save(root)) }

    if not in_use.has_mistake {
      restock.supply_all(work, edit quota, edit cache, edit report)
    } else {
      restock.trim_all(work, edit quota, edit cache, edit report)
    }

    work.check_day()
  } catch Held(held) {
    if not is_dry_run {
      report.try_to_save(() => in_use.put_back(root, last_good_before))
    }

    var work = site.pass(in_use, masters, is_held: true)
    work.warn_about_tables(edit report)
    hold(site, work, in_use, masters, is_dry_run, edit cache, edit report)
    if not is_dry_run and is_history_loaded {
      report.try_to_save(() => { _ = work.save_history(saved_history else remembered) })
    }

    if not is_dry_run and has_master { report.try_to_save(() => cache.save(root)) }

    work.check_day()
    report.problem("{held}")
  }
}

pub fn run(
  folders: Folders,
  is_dry_run: Bool,
  limit: Limit?,
  edit kept_tables: TablesInUse?,
  edit report: Report,
) {
  loop {
    update_markets(folders, is_dry_run, limit, edit kept_tables, edit report) catch e {
      match e {
        NewDay(_) => continue
        master.Hung(hung) => report.problem("{hung}")
        else => fail e
      }
    }

    return
  }
}
