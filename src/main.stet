// The command line. It exits with 1 if some of the work couldn't be done, and with 2 if it couldn't
// begin.
import cli
import error
import io
import time { Date }
import ./calendar
import ./master
import ./report { Report }
import ./sync
import ./tables { Tables }

// Keeps each market's product pictures in step with launch dates and usage rights.
type Command =
  | sync(Shop)         // bring the markets' folders up to date
  | calendar(Outlook)  // show upcoming changes, and days when a product will have no pictures

Command is cli.Cli

data Shop {
  tables: cli.File,   // has rights.csv and launches.csv
  master: cli.File,   // has each picture as PRODUCT/SHOOT/VIEW.EXTENSION
  markets: cli.File,  // has a folder for each market
  dry_run: Bool,      // print the changes without making them
}

Shop is cli.Cli {
  tables as "--tables FOLDER", master as "--master FOLDER", markets as "--markets FOLDER"
}

fn Shop.folders(self) -> sync.Folders {
  sync.Folders { tables: @tables.path(), master: @master.path(), markets: @markets.path() }
}

data Outlook {
  tables: cli.File,     // has rights.csv and launches.csv
  master: cli.File,     // has each picture as PRODUCT/SHOOT/VIEW.EXTENSION
  from: Date?,          // the first day to show, if not today
  days: DayCount = 90,  // how many days to show
}

type DayCount = Int where it >= 1

Outlook is cli.Cli {
  tables as "--tables FOLDER", master as "--master FOLDER", from as "--from DATE"
}

fn show_calendar(outlook: Outlook, edit report: Report) {
  Tables { catalog, clocks } = tables.load(outlook.tables.path())
  first = outlook.from else clocks.earliest_day(Clock.now())
  last = first.plus_days(outlook.days - 1) else fail error.other("--days goes past the year 9999")
  folder = io.Folder.open_to_read(outlook.master.path())
  pictures = master.list_pictures(folder, e => report.problem("can't list {e.unquoted()}"))
  io.with_stdout(add => add(calendar.render(catalog, Set.of(pictures), first, last)))
}

fn run(command: Command, edit report: Report) {
  match command {
    :sync(shop) => sync.run(shop.folders(), shop.dry_run, edit report)
    :calendar(outlook) => show_calendar(outlook, edit report)
  }
}

fn main() -> u8 {
  command = cli.read<Command>("seasons") catch e { return cli.report(e) }
  var report = Report.new()
  run(command, edit report) catch e { return io.report(2, "seasons: {e}") }
  if report.has_problems { 1 } else { 0 }
}
