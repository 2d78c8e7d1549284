// Gathers the inputs under a lock, and brings the markets' folders up to date.
import io
import ./cache { Cache }
import ./changes
import ./history { History }
import ./hunt
import ./master
import ./pass { NewDay, Pass }
import ./preview
import ./quota { Held, Limit, Quota }
import ./report { Report }
import ./restock
import ./site { Folders, Site }
import ./tables { Source }
import ./tables_in_use { TablesInUse }

// Takes out only what can't wait.
fn hold(
  site: Site,
  work: Pass,
  in_use: TablesInUse,
  masters: master.Survey,
  is_dry_run: Bool,
  edit cache: Cache,
  edit report: Report,
) {
  last_good_pass = site.last_good_pass(in_use, masters)
  if is_dry_run {
    preview.of_held_pass(work, last_good_pass, edit cache, edit report)
  } else {
    hunt.withdraw_overdue(work, last_good_pass, edit cache, edit report)
  }
}

// Makes the removals that don't wait for a slow master folder.
fn withdraw_early(
  site: Site,
  edit in_use: TablesInUse,
  last_good_before: Source?,
  edit quota: Quota,
  edit cache: Cache,
  edit report: Report,
) {
  claim in_use.has_mistake == old in_use.has_mistake and tables.load never called

  no_masters = master.Survey {}

  {
    site.count(in_use, no_masters, quota, edit cache)
    report.try_to_save(() => in_use.save(site.root))
    hunt.withdraw_all(site.pass(in_use, no_masters), edit quota, edit cache, edit report)
  } catch Held(held) {
    report.try_to_save(() => in_use.put_back(site.root, last_good_before))

    work = site.pass(in_use, no_masters, is_held: true)
    hold(site, work, in_use, no_masters, is_dry_run: false, edit cache, edit report)
    report.warning("{held}")  // With the master folder, the count may be lower.
  }
}

fn update_markets(
  folders: Folders,
  is_dry_run: Bool,
  limit: Limit?,
  edit kept_tables: TablesInUse?,
  edit report: Report,
) {
  // Every market's removals come before the first copy, which could fail or hang.
  claim before restock.supply_all(_, _, _, _) { hunt.withdraw_all returned _ }

  // No run acts on tables that it hasn't tried to leave for the next.
  claim before hunt.withdraw_all(_, _, _, _) {
    TablesInUse.save called and after TablesInUse.reload returned _ { TablesInUse.save called }
  }

  // Nothing is copied in unless the latest reading of the tables found no mistake.
  claim before changes.stage(_, _, _, _, _) { last tables.load returned _ }
  claim before changes.publish(_, _, _, _) { last tables.load returned _ }

  // A run only goes ahead, or saves its tables, once it has been counted and found within its
  // limit.
  claim before hunt.withdraw_all(_, _, _, _) { last Site.count returned _ }
  claim before restock.supply_all(_, _, _, _) { last Site.count returned _ }
  claim before restock.trim_all(_, _, _, _) { last Site.count returned _ }
  claim before TablesInUse.save(_, _) { last Site.count returned _ }
  claim before hunt.withdraw_overdue(_, _, _, _) {
    TablesInUse.put_back called
      and after TablesInUse.save returned _ { TablesInUse.put_back called }
  }

  // Nothing but the limit holds a run.
  claim before hunt.withdraw_overdue(_, _, _, _) { Quota.check failed _ }

  claim if is_dry_run {
    hunt.withdraw_all never called
      and restock.supply_all never called
      and restock.trim_all never called
  }

  claim if is_dry_run {
    hunt.withdraw_overdue never called and TablesInUse.put_back never called
  }

  claim if is_dry_run {
    history.save never called and Cache.save never called and TablesInUse.save never called
  }

  claim never uses files except [
    files.read,
    io.Folder.open_to_edit,
    io.Folder.lock,
    hunt.withdraw_all,
    restock.supply_all,
    restock.trim_all,
    hunt.withdraw_overdue,
    TablesInUse.save,
    TablesInUse.put_back,
    history.save,
    Cache.save,
  ]

  // No trouble with the master folder, the history or the cache makes a run skip a round and
  // succeed. Only the limit does.
  claim if succeeds and not is_dry_run {
    (hunt.withdraw_all returned _
        and (restock.supply_all returned _ or restock.trim_all returned _))
      or (Quota.check failed _ and hunt.withdraw_overdue returned _)
  }

  claim before restock.trim_all(_, _, _, _) { tables.load failed _ }

  root = io.Folder.open_to_edit(folders.markets)

  // The tables are read after the wait for the lock, or an old plan could undo a newer one.
  // A dry run takes its turn after the survey, since it would remove nothing if that hung.
  _lock = if is_dry_run { none } else { some(root.lock()) }
  if edit kept_tables is some(in_use) and in_use.has_fallback() {
    in_use.reload(folders.tables, root, edit report)
  } else {
    kept_tables = TablesInUse.load(folders.tables, root, edit report)
  }

  edit in_use = kept_tables else panic("the tables have just been loaded")

  site = Site.new(root, folders, edit report)
  last_good_before = copy in_use.last_good
  var quota = Quota.new(limit), cache = Cache.load(root)
  masters = site.survey_master(
    edit in_use,
    edit cache,
    edit report,
    (edit latest, edit old_cache, edit output) => {
      if not is_dry_run and not site.remembered.pictures.is_empty() {
        output.warning("the master folder is slow, so removals are going ahead without it")
        latest.reload(folders.tables, root, edit output)
        withdraw_early(site, edit latest, last_good_before, edit quota, edit old_cache, edit output)
      }
    },
  )

  has_master = not masters.pictures.is_empty()
  _dry_run_lock = if is_dry_run { some(root.lock()) } else { none }
  var saved_history: History? = none  // A run may be held after it has saved one.

  {
    site.count(in_use, masters, quota, edit cache)
    if is_dry_run {
      rehearsal = site.pass(in_use, masters)
      rehearsal.warn_about_tables(edit report)
      _ = preview.of_pass(rehearsal, edit cache, edit report)
      return
    }

    report.try_to_save(() => in_use.save(root))
    var work = site.pass(in_use, masters)
    work.warn_about_tables(edit report)
    hunt.withdraw_all(work, edit quota, edit cache, edit report)
    if site.is_history_loaded {
      report.try_to_save(() => { saved_history = work.save_history(site.remembered) })
    }

    // The copies may be cut short, and the hunt has seen every file by now. Saving without the
    // master folder would mean reading all of it again.
    if has_master { report.try_to_save(() => cache.save(root)) }

    if not in_use.has_mistake {
      restock.supply_all(work, edit quota, edit cache, edit report)
    } else {
      restock.trim_all(work, edit quota, edit cache, edit report)
    }

    work.check_day()
  } catch Held(held) {
    if not is_dry_run {
      report.try_to_save(() => in_use.put_back(root, last_good_before))
    }

    var work = site.pass(in_use, masters, is_held: true)
    work.warn_about_tables(edit report)
    hold(site, work, in_use, masters, is_dry_run, edit cache, edit report)
    if not is_dry_run and site.is_history_loaded {
      report.try_to_save(() => { _ = work.save_history(saved_history else site.remembered) })
    }

    if not is_dry_run and has_master { report.try_to_save(() => cache.save(root)) }

    work.check_day()
    report.problem("{held}")
  }
}

pub fn run(
  folders: Folders,
  is_dry_run: Bool,
  limit: Limit?,
  edit kept_tables: TablesInUse?,
  edit report: Report,
) {
  loop {
    update_markets(folders, is_dry_run, limit, edit kept_tables, edit report) catch e {
      match e {
        NewDay(_) => continue
        master.Hung(hung) => report.problem("{hung}")
        else => fail e
      }
    }

    return
  }
}
