// A run that changes the markets. It goes ahead if it's within its limit, and is otherwise held.
import ./cache { Cache }
import ./changes
import ./history { History }
import ./hunt
import ./master
import ./pass { Pass }
import ./quota { Held, Limit, Quota }
import ./report { Report }
import ./restock
import ./site { Site }
import ./tables { Source }
import ./tables_in_use { TablesInUse }

// What lasts from one pass of a run to the next.
type Run {
  site: read Site,
  last_good_before: Source?,
  quota: Quota,
  has_master: Bool = false,
  saved_history: History? = none,  // A run may be held after it has saved one.
}

// Saves the tables and does `work`, if the count is within the limit. Returns why the run is held
// if it isn't, or if `work` comes upon too many files that the count missed. The last good tables
// are then those that the run began with.
fn Run.attempt<E>(
  edit self,
  masters: master.Survey,
  edit in_use: TablesInUse,
  edit cache: Cache,
  edit report: Report,
  work: fn(edit Run, take Pass, edit Cache, edit Report) fails Held | E,
) -> Held? {
  claim in_use.has_mistake == old in_use.has_mistake and tables.load never called

  var held = @site.count(in_use, masters, @quota, edit cache)
  if held is none {
    report.try_to_save(() => in_use.save(@site.root))
    work(edit self, @site.pass(in_use, masters), edit cache, edit report) catch Held(late) {
      held = late
    }
  }

  if held is not none {
    report.try_to_save(() => in_use.put_back(@site.root, @last_good_before))
  }

  held
}

fn Run.withdraw(edit self, pass: Pass, edit cache: Cache, edit report: Report) {
  hunt.withdraw_all(pass, edit @quota, edit cache, edit report)
}

// Makes the removals that don't wait for a slow master folder, by the history alone.
fn Run.withdraw_early(edit self, edit in_use: TablesInUse, edit cache: Cache, edit report: Report) {
  if @site.remembered.pictures.is_empty() { return }
  report.warning("the master folder is slow, so removals are going ahead without it")
  in_use.reload(@site.folders.tables, @site.root, edit report)

  no_masters = master.Survey {}
  held = @attempt(no_masters, edit in_use, edit cache, edit report, Run.withdraw) else return
  pass = @site.pass(in_use, no_masters, is_held: true)
  hunt.withdraw_overdue(pass, @site.last_good_pass(in_use, no_masters), edit cache, edit report)
  report.warning("{held}")  // With the master folder, the count may be lower.
}

// This follows the hunt, which has seen every file, since the copies may be cut short.
fn Run.save_history_and_cache(edit self, edit pass: Pass, cache: Cache, edit report: Report) {
  if @site.is_history_loaded {
    report.try_to_save(() => {
      @saved_history = pass.save_history(@saved_history else @site.remembered)
    })
  }

  // Saving without the master folder would mean reading all of it again.
  if @has_master { report.try_to_save(() => cache.save(@site.root)) }
}

fn Run.go_ahead(edit self, take pass: Pass, edit cache: Cache, edit report: Report) {
  pass.warn_about_tables(edit report)
  @withdraw(pass, edit cache, edit report)
  @save_history_and_cache(edit pass, cache, edit report)
  if pass.has_mistake {
    restock.trim_all(pass, edit @quota, edit cache, edit report)
  } else {
    restock.supply_all(pass, edit @quota, edit cache, edit report)
  }

  pass.check_day()
}

// Takes out only what can't wait.
fn Run.hold(
  edit self,
  masters: master.Survey,
  in_use: TablesInUse,
  edit cache: Cache,
  edit report: Report,
) {
  var pass = @site.pass(in_use, masters, is_held: true)
  pass.warn_about_tables(edit report)
  hunt.withdraw_overdue(pass, @site.last_good_pass(in_use, masters), edit cache, edit report)
  @save_history_and_cache(edit pass, cache, edit report)
  pass.check_day()
}

// The latest reading of the tables found no mistake, whether it was during the run or before it.
spec fn are_tables_good(had_mistake: Bool) -> Bool {
  last tables.load returned _ or (tables.load never called and not had_mistake)
}

pub fn run(site: Site, limit: Limit?, edit in_use: TablesInUse, edit report: Report) {
  // It copies only by good tables, and only trims in place of that if a table had a mistake.
  claim before changes.stage(_, _, _, _, _) { are_tables_good(old in_use.has_mistake) }
  claim before changes.publish(_, _, _, _) { are_tables_good(old in_use.has_mistake) }
  claim before restock.trim_all(_, _, _, _) { old in_use.has_mistake or tables.load failed _ }

  // Every market's removals come before the first copy, which could fail or hang.
  claim before restock.supply_all(_, _, _, _) { hunt.withdraw_all returned _ }

  // No run acts on tables that it hasn't tried to leave for the next.
  claim before hunt.withdraw_all(_, _, _, _) {
    TablesInUse.save called and after TablesInUse.reload returned _ { TablesInUse.save called }
  }

  // A run only goes ahead, or saves its tables, once it has been counted and found within its
  // limit.
  claim before hunt.withdraw_all(_, _, _, _) { last Site.count returned none }
  claim before restock.supply_all(_, _, _, _) { last Site.count returned none }
  claim before restock.trim_all(_, _, _, _) { last Site.count returned none }
  claim before TablesInUse.save(_, _) { last Site.count returned none }
  claim before hunt.withdraw_overdue(_, _, _, _) {
    TablesInUse.put_back called
      and after TablesInUse.save returned _ { TablesInUse.put_back called }
  }

  // Nothing but the limit holds a run.
  claim before hunt.withdraw_overdue(_, _, _, _) { Quota.check failed _ }

  // No trouble with the master folder, the history or the cache makes a run skip a round and
  // succeed. Only the limit does.
  claim if succeeds {
    (hunt.withdraw_all returned _
        and (restock.supply_all returned _ or restock.trim_all returned _))
      or (Quota.check failed _ and hunt.withdraw_overdue returned _)
  }

  claim never uses files except [
    files.read,
    hunt.withdraw_all,
    hunt.withdraw_overdue,
    restock.supply_all,
    restock.trim_all,
    TablesInUse.save,
    TablesInUse.put_back,
    history.save,
    Cache.save,
  ]

  var state = Run { site, last_good_before: in_use.last_good, quota: Quota.new(limit) }
  var cache = Cache.load(site.root)
  masters = site.survey_master(
    edit in_use,
    edit cache,
    edit report,
    (edit latest, edit old_cache, edit output) => {
      state.withdraw_early(edit latest, edit old_cache, edit output)
    },
  )

  prove if in_use.has_mistake {
    old in_use.has_mistake or tables.load failed _
  } else {
    are_tables_good(old in_use.has_mistake)
  }

  state.has_master = not masters.pictures.is_empty()
  if state.attempt(masters, edit in_use, edit cache, edit report, Run.go_ahead) is some(held) {
    state.hold(masters, in_use, edit cache, edit report)
    report.problem("{held}")
  }
}
