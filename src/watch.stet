// Keeps running, and syncs at each market's midnight and whenever a file changes.
import clock
import cores
import file_watch
import queue
import serving
import tasks
import ./changes
import ./history
import ./quota { Limit }
import ./report { Report, warn }
import ./site { Folders }
import ./sync
import ./tables_in_use { TablesInUse }

// How soon a folder that can't be watched is tried again.
const retry_interval = 5m

// An upload is many changes, so a run waits for a pause in them, though not forever.
const quiet_time = 2s
const max_settling_time = 1m

// What's still unread after this is dropped, so that the next run isn't held up.
const max_wait_for_reader = 2s

fn report_changes(folder: Path, suffix: Str, on_change: fn()) {
  ignored: [Str; 2] = [history.state_folder, changes.staging]

  // This goes through the whole folder, whose disk may have hung.
  var watch = cores.without_blocking(
    () => file_watch.watch_tree(folder, ignored)
  ) catch cores.Interrupted(_) {
    return
  }

  on_change()  // Something may have changed before the watch began.
  while watch.next() is some(events) {
    if events.any(event => event.name.is_empty() or event.name.ends_with(suffix)) { on_change() }
  }
}

// Calls `on_change` when a name with this suffix changes, even after the folder has been replaced.
fn follow(folder: Path, suffix: Str, on_change: fn()) {
  loop {
    report_changes(folder, suffix, on_change) catch e { warn("can't watch {e.unquoted()}") }
    if tasks.sleep(retry_interval) is not :woke { return }
  }
}

fn wait_for_work(deadline: Moment, next_change: fn() -> Bool) {
  (has_changed, _) = tasks.race(next_change, () => clock.sleep_until(deadline))
  if not has_changed { return }
  tasks.limit_waits(max_settling_time, () => {
    while tasks.limit_waits(quiet_time, next_change) {}
  })
}

fn keep_in_step(folders: Folders, limit: Limit?, next_change: fn() -> Bool) {
  var kept_tables: TablesInUse? = none, is_first_run = true
  while not tasks.is_canceled() {
    began = Clock.now()
    var report = Report.new()

    // A shutdown lets the run finish, so that no product is left with half a set.
    tasks.uncanceled(
      forever,
      () => sync.run(folders, is_dry_run: false, limit, edit kept_tables, edit report),
    ) catch e {
      if is_first_run { fail e }  // It's probably a mistake in the options.
      warn("{e}")
    }

    tasks.limit_waits(max_wait_for_reader, () => report.finish())
    is_first_run = false
    in_use = kept_tables else panic("the first run loaded the tables")
    wait_for_work(site.next_due(in_use.tables, began), next_change)
  }
}

// Runs until it's canceled.
pub fn run(folders: Folders, limit: Limit?) {
  _serving = serving.begin()  // Otherwise a log that nobody reads would block it.

  // The tables' folder may have other files in it, such as this program's log.
  places: List<(Path, Text)> = [
    (folders.tables, ".csv"),
    (folders.master, ""),
    (folders.markets, ""),
  ]
  queue.Queue<Bool>.new(1).with_handle(
    pending => tasks.cancel_when(
      () => keep_in_step(folders, limit, () => queue.pop(pending) is :ok(_)),
      () => tasks.each_index(places.size, at => {
        follow(places[at].0, places[at].1, () => { _ = queue.try_put(pending, true) })
      }),
    )
  )
}
