// The command line. It exits with 1 if some of the work couldn't be done, and with 2 if it couldn't
// begin.
import cli
import error
import io
import serving
import sockets
import time { Date }
import ./cache { Cache }
import ./calendar
import ./causes { Causes }
import ./changes
import ./history { History }
import ./holdings { Holdings, Markets }
import ./index { Index }
import ./master
import ./patterns { Gallery }
import ./pictures { Picture }
import ./quota { Limit }
import ./report { Report }
import ./restock
import ./rights { Catalog }
import ./site { Folders }
import ./sync
import ./tables { Tables }
import ./tables_in_use { TablesInUse }
import ./watch

// The proof that a copy is allowed is on `supply`, so nothing else may bring a picture in.
claim never uses changes.stage except [restock.supply]
claim never uses changes.publish except [restock.supply]

// The proof that shoots don't mix is on `install`.
claim never uses changes.publish except [restock.install]

// These are the only ways to change a file. `changes.remove` only takes a copy of a master picture.
claim never uses files except [
  files.read,
  io.Folder.open_to_edit,
  io.Folder.lock,
  changes.remove,
  changes.set_aside,
  changes.clear_staging,
  changes.stage,
  changes.publish,
  TablesInUse.save,
  TablesInUse.put_back,
  history.save,
  Cache.save,
]

// An ordinary print ends the program if its reader has gone, and expired pictures would stay.
claim never uses Stdout except [io.write_stdout, show_calendar, cli.read, cli.report]

// Keeps each market's product pictures in step with launch dates and usage rights.
type Command =
  | sync(SyncOptions)          // bring the markets' folders up to date
  | watch(WatchOptions)        // keep them up to date, until stopped
  | calendar(CalendarOptions)  // show upcoming changes, and days with no pictures

Command is cli.Cli

data SyncOptions {
  tables: cli.File,      // has rights.csv and launches.csv
  master: cli.File,      // has each picture as PRODUCT/SHOOT/VIEW.EXTENSION
  markets: cli.File,     // has a folder for each market
  dry_run: Bool,         // print the changes without making them
  max_removals: Limit?,  // hold the run if it would take out more than N files
}

SyncOptions is cli.Cli {
  tables as "--tables FOLDER",
  master as "--master FOLDER",
  markets as "--markets FOLDER",
  max_removals as "--max-removals N"
}

data WatchOptions {
  tables: cli.File,      // has rights.csv and launches.csv
  master: cli.File,      // has each picture as PRODUCT/SHOOT/VIEW.EXTENSION
  markets: cli.File,     // has a folder for each market
  max_removals: Limit?,  // hold any run that would take out more than N files
}

WatchOptions is cli.Cli {
  tables as "--tables FOLDER",
  master as "--master FOLDER",
  markets as "--markets FOLDER",
  max_removals as "--max-removals N"
}

data CalendarOptions {
  tables: cli.File,     // has rights.csv and launches.csv
  master: cli.File,     // has each picture as PRODUCT/SHOOT/VIEW.EXTENSION
  markets: cli.File?,   // count on the pictures that are in place there too
  from: Date?,          // the first day to show, if not today
  days: DayCount = 90,  // how many days to show
}

type DayCount = Int where it >= 1

CalendarOptions is cli.Cli {
  tables as "--tables FOLDER",
  master as "--master FOLDER",
  markets as "--markets FOLDER",
  from as "--from DATE"
}

// Finds the pictures in the master folder and in the markets, as a run would.
fn take_stock(
  folders: Folders,
  loaded: Tables,
  edit report: Report,
) -> (Catalog, Set<Picture>, Holdings) {
  root = io.Folder.open_to_read(folders.markets)
  site.refuse_overlap(folders)
  var cache = Cache.load(root)
  masters = master.survey(folders.master, edit cache)
  for _, e in masters.failures { report.problem("can't read {e.unquoted()}") }

  // A run may be halfway through a set. The master folder came first, since it could hang.
  _lock = root.lock(shared: true)
  remembered = history.load(root) catch e {
    report.problem("can't load the history: {e}")
    History {}
  }

  index = Index.new(masters, remembered, loaded.contracts)
  last_seen = Index.new(master.Survey {}, remembered, loaded.contracts)
  catalog = loaded.contracts.catalog(index.gallery(masters))
  markets = Markets { root, catalog, clocks: loaded.clocks, index, last_seen, now: Clock.now() }

  holdings = markets.holdings(edit cache, edit report)
  (catalog, Set.of(index.current.keys()), holdings)
}

fn show_calendar(options: CalendarOptions, edit report: Report) {
  claim never uses files except [files.read, io.Folder.lock]

  loaded = tables.load(options.tables.path())
  first = options.from else loaded.clocks.earliest_day(Clock.now())
  last = first.plus_days(options.days - 1) else fail error.other("--days goes past the year 9999")
  (catalog, in_master, holdings) = if options.markets is some(markets) {
    folders = Folders {
      tables: options.tables.path(),
      master: options.master.path(),
      markets: markets.path(),
    }

    take_stock(folders, loaded, edit report)
  } else {
    folder = io.Folder.open_to_read(options.master.path())
    listed = master.list_pictures(folder, (_, e) => report.problem("can't list {e.unquoted()}"))
    pictures = Set.of(listed)
    (loaded.contracts.catalog(Gallery.new(pictures)), pictures, Holdings())
  }

  causes = Causes.new(loaded.contracts)
  io.with_stdout(
    add => add(calendar.render(catalog, causes, in_master, first, last, holdings))
  ) catch e {
    report.problem("can't print the calendar: {e.unquoted()}")
  }
}

fn sync_once(options: SyncOptions, edit report: Report) {
  folders = Folders {
    tables: options.tables.path(),
    master: options.master.path(),
    markets: options.markets.path(),
  }

  _serving = serving.begin()  // Otherwise warnings that nobody reads would block the work.
  var kept_tables: TablesInUse? = none
  sync.run(folders, options.dry_run, options.max_removals, edit kept_tables, edit report)
}

// How long a run may go on after SIGTERM. It's safe to cut one short, since the next finishes it.
const shutdown_grace = 30s

fn watch_until_stopped(options: WatchOptions) {
  folders = Folders {
    tables: options.tables.path(),
    master: options.master.path(),
    markets: options.markets.path(),
  }

  (_, received) =
    sockets.until_signal([:term], shutdown_grace, () => watch.run(folders, options.max_removals))
  if received is some(signal) { Signals.exit_with_signal(signal) }
}

fn run(command: Command, edit report: Report) {
  match command {
    :sync(options) => sync_once(options, edit report)
    :watch(options) => watch_until_stopped(options)
    :calendar(options) => show_calendar(options, edit report)
  }
}

fn main() -> u8 {
  command = cli.read<Command>("seasons") catch e { return cli.report(e) }
  var report = Report.new()
  run(command, edit report) catch e {
    report.finish()
    return io.report(2, "seasons: {e}")
  }

  report.finish()
  if report.has_problems { 1 } else { 0 }
}
