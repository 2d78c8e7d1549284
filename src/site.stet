// The three folders, and what real runs and dry runs both gather from them before a pass.
import clock
import cores
import error
import io
import tasks
import ./cache { Cache }
import ./history { History }
import ./master
import ./pass { Pass }
import ./preview
import ./quota { Held, Quota }
import ./report { Report }
import ./tables { Tables }
import ./tables_in_use { TablesInUse, parse_saved }

pub data Folders { tables: Path, master: Path, markets: Path }

// The kernel doesn't report another machine's changes to a network disk, or that a full disk has
// room again. So this is the longest that a waiting program goes without a look at the markets.
const recheck_interval = 5m

// Returns when the next look is due, now that the one that began at `began` has ended.
pub fn next_due(tables: Tables, began: Moment) -> Moment {
  min(tables.clocks.next_midnight(began), Clock.now() + recheck_interval)
}

// The hunt would take the masters themselves for copies.
pub fn refuse_overlap(folders: Folders) {
  if io.is_within(folders.master, folders.markets)
      or io.is_within(folders.markets, folders.master) {
    fail error.other("neither --master nor --markets may be inside the other")
  }
}

// The master folder may have hung, or have a lot that's new. So from when patience runs out until
// the survey ends, this calls `meanwhile`, which returns when it's next due.
fn wait_for_survey(
  folders: Folders,
  edit cache: Cache,
  meanwhile: fn(edit Cache) -> Moment,
) -> master.Survey {
  loaded_cache = copy cache
  (_, (found, updated_cache)) = tasks.all(
    () => {
      var is_waiting = tasks.sleep(master.patience) is :woke
      while is_waiting {
        due = tasks.uncanceled(forever, () => meanwhile(edit cache))
        is_waiting = clock.sleep_until(due) is :woke
      }
    },
    () => {
      surveyed = cores.without_blocking(() => {
        refuse_overlap(folders)
        var own_cache = copy loaded_cache
        (master.survey(folders.master, edit own_cache), own_cache)
      })

      tasks.cancel_siblings()
      surveyed
    },
  )

  cache = updated_cache
  found
}

// What every pass of a run has in common.
pub data Site {
  root: read io.Folder,  // the markets' folder
  folders: read Folders,
  remembered: History,
  is_history_loaded: Bool,  // One that couldn't be loaded mustn't be written over.
}

pub fn Site.new(root: io.Folder, folders: Folders, edit report: Report) -> Site {
  from root, folders

  remembered = history.load(root) catch e {
    report.problem("can't load the history: {e}")
    return Site { root, folders, remembered: History {}, is_history_loaded: false }
  }

  Site { root, folders, remembered, is_history_loaded: true }
}

// While the master folder is slow, this calls `meanwhile` whenever a look at the markets is due.
// It then reads the tables again, since they may have changed.
pub fn Site.survey_master(
  self,
  edit in_use: TablesInUse,
  edit cache: Cache,
  edit report: Report,
  meanwhile: fn(edit TablesInUse, edit Cache, edit Report),
) -> master.Survey {
  var was_slow = false
  masters = wait_for_survey(@folders, edit cache, (edit old_cache) => {
    was_slow = true
    began = Clock.now()
    meanwhile(edit in_use, edit old_cache, edit report)
    next_due(in_use.tables, began)
  }) catch io.Error(e) {
    master.Survey { failures: Map.of_pairs([("", e)]) }
  }

  if was_slow { in_use.reload(@folders.tables, @root, edit report) }
  for _, e in masters.failures { report.problem("can't read {e.unquoted()}") }
  if masters.pictures.is_empty() and @remembered.pictures.is_empty() {
    // Every view in every market would be set aside as unknown.
    fail error.other("--master has no pictures, named as PRODUCT/SHOOT/VIEW.EXTENSION")
  }

  masters
}

pub fn Site.pass(self, in_use: TablesInUse, masters: master.Survey, is_held: Bool = false) -> Pass {
  from self

  Pass.new(@root, @folders.master, in_use.tables, masters, @remembered, in_use.has_mistake, is_held)
}

// Returns the pass that a held one is read beside, if there are last good tables.
pub fn Site.last_good_pass(self, in_use: TablesInUse, masters: master.Survey) -> Pass? {
  from self

  last_good = try parse_saved(in_use.last_good)
  Pass.new(
    @root,
    @folders.master,
    last_good,
    masters,
    @remembered,
    in_use.has_mistake,
    is_held: true,
  )
}

// Returns why the run is held, or none if there's room for all that a pass would take out.
pub fn Site.count(
  self,
  in_use: TablesInUse,
  masters: master.Survey,
  quota: Quota,
  edit cache: Cache,
) -> Held? {
  claim if quota.limit is some(limit) {
    last preview.of_pass returned gone
      and (result is not none) == (quota.spent.union(gone).size > limit)
  } else {
    result is none
  }

  if quota.limit is none { return none }
  var unheard = Report.silent()
  quota.check(preview.of_pass(@pass(in_use, masters), edit cache, edit unheard)) catch held {
    return held
  }

  none
}
