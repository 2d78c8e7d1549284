// Takes a turn at the markets, reads the tables, and makes a real run or a dry one.
import io
import ./cache { Cache }
import ./changes
import ./master
import ./pass { NewDay }
import ./preview
import ./quota { Limit, Quota }
import ./real_run
import ./report { Report }
import ./restock
import ./site { Folders, Site }
import ./tables
import ./tables_in_use { TablesInUse }

fn dry_run(site: Site, limit: Limit?, edit in_use: TablesInUse, edit report: Report) {
  claim never uses files except [files.read, io.Folder.lock]

  var cache = Cache.load(site.root)
  masters = site.survey_master(edit in_use, edit cache, edit report, (edit _, edit _, edit _) => {})
  _lock = site.root.lock()
  held = site.count(in_use, masters, Quota.new(limit), edit cache)
  pass = site.pass(in_use, masters, is_held: held is not none)
  pass.warn_about_tables(edit report)
  if held is some(excess) {
    preview.of_held_pass(pass, site.last_good_pass(in_use, masters), edit cache, edit report)
    pass.check_day()
    report.problem("{excess}")
  } else {
    _ = preview.of_pass(pass, edit cache, edit report)
  }
}

fn update_markets(
  folders: Folders,
  is_dry_run: Bool,
  limit: Limit?,
  edit kept_tables: TablesInUse?,
  edit report: Report,
) {
  // Nothing is copied in unless the latest reading of the tables found no mistake.
  claim before changes.stage(_, _, _, _, _) { last tables.load returned _ }
  claim before changes.publish(_, _, _, _) { last tables.load returned _ }
  claim before restock.trim_all(_, _, _, _) { tables.load failed _ }

  // Only a real run changes a file, and nothing skips one and succeeds.
  claim never uses files except [files.read, io.Folder.open_to_edit, io.Folder.lock, real_run.run]
  claim if is_dry_run { real_run.run never called }
  claim if succeeds and not is_dry_run { real_run.run returned _ }

  root = io.Folder.open_to_edit(folders.markets)

  // The tables are read after the wait for the lock, or an old plan could undo a newer one.
  // A dry run takes its turn after the survey, since it would remove nothing if that hung.
  _lock = if is_dry_run { none } else { some(root.lock()) }
  if edit kept_tables is some(in_use) and in_use.has_fallback() {
    in_use.reload(folders.tables, root, edit report)
  } else {
    kept_tables = TablesInUse.load(folders.tables, root, edit report)
  }

  edit in_use = kept_tables else panic("the tables have just been loaded")
  site = Site.new(root, folders, edit report)
  if is_dry_run {
    dry_run(site, limit, edit in_use, edit report)
  } else {
    real_run.run(site, limit, edit in_use, edit report)
  }
}

pub fn run(
  folders: Folders,
  is_dry_run: Bool,
  limit: Limit?,
  edit kept_tables: TablesInUse?,
  edit report: Report,
) {
  loop {
    update_markets(folders, is_dry_run, limit, edit kept_tables, edit report) catch e {
      match e {
        NewDay(_) => continue
        master.Hung(hung) => report.problem("{hung}")
        else => fail e
      }
    }

    return
  }
}
