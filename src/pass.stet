// What one pass over the markets goes by. It has two rounds: hunt.stet takes out what may not be
// shown, and then restock.stet gives each product its set.
import io
import time { Date }
import ./cache { Cache }
import ./clocks { Clocks }
import ./history { History }
import ./index { Index }
import ./master
import ./pictures { Picture }
import ./report { Report }
import ./rights { Catalog, Product, is_banned, may_show }
import ./survey { Found }
import ./tables { Tables }

pub type Pass {
  pub readonly root: read io.Folder,
  pub readonly master: Path,
  clocks: Clocks,
  pub readonly catalog: Catalog,
  pub readonly index: Index,
  pub readonly markets: List<Text>,
  began: Moment,
  warnings: List<Text>,
  pub readonly has_mistake: Bool,  // If so, it goes by the last good tables, and copies nothing.
  is_held: Bool,
  pub readonly is_history_saved: Bool = false,
}

pub fn Pass.new(
  root: io.Folder,
  master_folder: Path,
  tables: Tables,
  masters: master.Survey,
  remembered: History,
  has_mistake: Bool,
  is_held: Bool,
) -> Pass {
  from root
  claim result.has_mistake == has_mistake
  claim every market in tables.contracts.markets() { result.markets.has(market) }
  claim every market in remembered.markets { result.markets.has(market) }

  // Copies and removals go by this catalog, so they obey every ban in the tables.
  claim every picture: Picture {
    every market: Text {
      every day: Date {
        if is_banned(tables.contracts.bans, picture, market, day) {
          not may_show(result.catalog, picture, market, day)
        }
      }
    }
  }

  index = Index.new(masters, remembered, tables.contracts)
  gallery = index.gallery(masters)
  catalog = tables.contracts.catalog(if is_held { index.with_old_names(gallery) } else { gallery })
  Pass {
    root,
    master: master_folder,
    clocks: tables.clocks,
    catalog: catalog.including(index.products()),
    index,
    markets: tables.contracts.markets().union(remembered.markets).keys().sorted(),
    began: Clock.now(),
    warnings: tables.contracts.warnings(gallery),
    has_mistake,
    is_held,
  }
}

pub fn Pass.warn_about_tables(self, edit report: Report) {
  for warning in @warnings { report.warning(warning) }
}

pub fn Pass.day_in(self, market: Str) -> Date { @clocks.day_in(market, @began) }

pub data NewDay {}

// A long run mustn't go on by yesterday's rights.
pub fn Pass.check_day(self) {
  if @clocks.next_midnight(Clock.now()) != @clocks.next_midnight(@began) { fail NewDay {} }
}

pub fn Pass.files_in(self, market: Str, edit cache: Cache, edit report: Report) -> List<Found> {
  from self

  survey.of_market(@root, market, @index, edit cache, edit report)
}

pub fn Pass.showing(
  self,
  market: Str,
  product: Product,
  edit cache: Cache,
  edit report: Report,
) -> List<Found> {
  from self

  survey.of_product(@root, market, product.name, @index, edit cache, edit report)
}

// A market that can't be listed is reported, and doesn't stop the others.
pub fn Pass.each_market<E>(
  self,
  edit report: Report,
  visit: fn(Str, edit Report) fails io.Error | E,
) {
  for market in @markets {
    visit(market, edit report) catch io.Error(e) { report.problem("can't list {e.unquoted()}") }
  }
}

// Gives each product its turn in each market, and goes on past a folder that can't be listed.
pub fn Pass.each_product<E>(
  self,
  edit report: Report,
  visit: fn(Str, Product, edit Report) fails io.Error | E,
) {
  for market in @markets {
    for name, product in @catalog.products {
      visit(market, product, edit report) catch io.Error(e) {
        // A product that gets no set needs no folder, so a file or a link may have its name.
        if not product.is_in_tables() and e.reason is :not_folder | :link { continue }
        report.problem("can't update {market}/{name}: {e.unquoted()}")
      }
    }
  }
}

pub spec fn Pass.is_forbidden(self, market: Str, file: Found) -> Bool {
  not file.pictures.is_empty()
    and every picture in file.pictures { not may_show(@catalog, picture, market, @day_in(market)) }
}

// Replaces the saved history, and returns the new one. This has to come before the first copy, so
// that every copy can be recognized later.
pub fn Pass.save_history(edit self, saved: History) -> History {
  // A held run's tables may have misspelled markets, so it only adds the masters that it has seen.
  markets = if @is_held { copy saved.markets } else { Set.of(@markets) }
  latest = @index.history(markets, @is_held)
  history.save(@root, saved, latest)
  @is_history_saved = true
  latest
}
