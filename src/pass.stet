// One pass over the markets' folders: first take out what may not be shown, and then restock.
import io
import time { Date }
import ./cache { Cache }
import ./changes
import ./decisions
import ./history { History }
import ./index { Index }
import ./master
import ./overdue
import ./pictures { Picture }
import ./plan
import ./quota { Quota }
import ./removals {
  Removal, is_staged, making_way_for, no_complete_set, unrecognized, was_taken_out,
}
import ./report { Report }
import ./restock
import ./rights { Catalog, Product, is_banned, is_launched, is_licensed, may_show }
import ./sets { PictureSet, is_from_shoot }
import ./survey { Found }
import ./tables { Tables }

pub type Pass {
  pub readonly root: read io.Folder,
  pub readonly master: Path,
  tables: read Tables,
  pub readonly catalog: Catalog,
  pub readonly index: Index,
  pub readonly markets: List<Text>,
  began: Moment,
  warnings: List<Text>,
  pub readonly has_mistake: Bool,  // If so, `tables` are the last good ones, and nothing is copied.
  pub readonly is_history_saved: Bool = false,
}

pub fn Pass.new(
  root: io.Folder,
  master_folder: Path,
  tables: Tables,
  masters: master.Survey,
  remembered: History,
  has_mistake: Bool,
  is_held: Bool,
) -> Pass {
  claim every market in tables.contracts.markets() { result.markets.has(market) }
  claim every market in remembered.markets { result.markets.has(market) }

  // Copies and removals go by this catalog, so they obey every ban in the tables.
  claim every picture: Picture {
    every market: Text {
      every day: Date {
        if is_banned(tables.contracts.bans, picture, market, day) {
          not may_show(result.catalog, picture, market, day)
        }
      }
    }
  }

  index = Index.new(masters, remembered, tables.contracts)
  gallery = index.gallery(masters)
  catalog = tables.contracts.catalog(if is_held { index.with_old_names(gallery) } else { gallery })
  Pass {
    root,
    master: master_folder,
    tables,
    catalog: catalog.including(index.products()),
    index,
    markets: tables.contracts.markets().union(remembered.markets).keys().sorted(),
    began: Clock.now(),
    warnings: tables.contracts.warnings(gallery),
    has_mistake,
  }
}

pub fn Pass.warn_about_tables(self, edit report: Report) {
  for warning in @warnings { report.warning(warning) }
}

pub fn Pass.day_in(self, market: Str) -> Date { @tables.clocks.day_in(market, @began) }

pub data NewDay {}

// A long run mustn't go on by yesterday's rights.
pub fn Pass.check_day(self) {
  if @tables.clocks.next_midnight(Clock.now()) != @tables.clocks.next_midnight(@began) {
    fail NewDay {}
  }
}

pub fn Pass.files_in(self, market: Str, edit cache: Cache, edit report: Report) -> List<Found> {
  from self

  survey.of_market(@root, market, @index, edit cache, edit report)
}

pub fn Pass.showing(
  self,
  market: Str,
  product: Product,
  edit cache: Cache,
  edit report: Report,
) -> List<Found> {
  from self

  survey.of_product(@root, market, product.name, @index, edit cache, edit report)
}

// A market that can't be listed is reported, and doesn't stop the others.
pub fn Pass.each_market<E>(
  self,
  edit report: Report,
  visit: fn(Str, edit Report) fails io.Error | E,
) {
  for market in @markets {
    visit(market, edit report) catch io.Error(e) { report.problem("can't list {e.unquoted()}") }
  }
}

// Gives each product its turn in each market, and goes on past a folder that can't be listed.
pub fn Pass.each_product<E>(
  self,
  edit report: Report,
  visit: fn(Str, Product, edit Report) fails io.Error | E,
) {
  for market in @markets {
    for name, product in @catalog.products {
      visit(market, product, edit report) catch io.Error(e) {
        // A product that gets no set needs no folder, so a file or a link may have its name.
        if not product.is_in_tables() and e.reason is :not_folder | :link { continue }
        report.problem("can't update {market}/{name}: {e.unquoted()}")
      }
    }
  }
}

pub spec fn Pass.is_forbidden(self, market: Str, file: Found) -> Bool {
  not file.pictures.is_empty()
    and every picture in file.pictures { not may_show(@catalog, picture, market, @day_in(market)) }
}

// Takes out every file that the market may not show.
fn Pass.withdraw(self, market: Str, edit quota: Quota, edit cache: Cache, edit report: Report) {
  // Every copy that the hunt finds gets its own removal, whichever others fail.
  claim if succeeds {
    last survey.of_market(market: market) returned found and every file in found {
      not @is_forbidden(market, file) or changes.remove(_, market, file) called
    }
  }

  claim if fails { survey.of_market failed _ or Quota.spend failed _ }

  // It never deletes a picture that may be shown.
  claim before changes.remove(_, target, file) { @is_forbidden(target, file) }

  removals.clear_staging(@root, market, edit report)
  files = @files_in(market, edit cache, edit report)
  removals.carry_out(@root, market, plan.hunt(self, market, files), edit quota, edit report)
}

// This has to come before the first copy, so that every copy can be recognized later.
pub fn Pass.save_history(edit self, remembered: History) -> History {
  latest = @index.history(Set.of(@markets), is_held: false)
  history.save(@root, remembered, latest)
  @is_history_saved = true
  latest
}

// A held run's tables may have misspelled markets, so it only adds the masters that it has seen.
pub fn Pass.save_pictures(self, saved: History) {
  history.save(@root, saved, @index.history(saved.markets, is_held: true))
}

pub fn Pass.withdraw_all(self, edit quota: Quota, edit cache: Cache, edit report: Report) {
  // A market that can't be searched doesn't stop the others.
  claim if succeeds {
    every market in @markets { Pass.withdraw(market: market) called }
  }

  claim if fails { Quota.spend failed _ }

  @each_market(edit report, (market, edit output) => {
    @withdraw(market, edit quota, edit cache, edit output)
  })
}

// Prints the changes that a pass would make, if none of them failed. It returns the files that
// would be taken out, by their paths below the markets' folder.
pub fn Pass.preview(self, edit cache: Cache, edit report: Report) -> Set<Text> {
  claim never uses files except [files.read]

  var gone = Set<Text>()
  @each_market(edit report, (market, edit output) => {
    files = @files_in(market, edit cache, edit output)
    preview_removals(market, plan.hunt(self, market, files), edit gone, edit output)
  })

  @each_product(edit report, (market, product, edit output) => {
    var showing = @showing(market, product, edit cache, edit output)
    showing.retain(file => not gone.has("{market}/{file.path}"))
    if not @has_mistake {
      at_hand = decisions.at_hand(product, @index, showing)
      restock.report_missing_masters(self, market, product, at_hand, edit output)
    }

    turn = plan.turn(self, market, product, showing)
    preview_removals(market, turn.removals, edit gone, edit output)
    for picture in turn.additions { restock.announce_addition(market, picture, edit output) }
  })

  gone
}

fn preview_removals(market: Str, planned: [Removal], edit gone: Set<Text>, edit report: Report) {
  for Removal { file, reason } in planned {
    if not is_staged(file) { removals.announce(market, file, reason, edit report) }
  }

  gone.add_all(removals.counted_paths(market, planned))
}

// This takes the place of both rounds when a run is held.
pub fn Pass.withdraw_overdue(self, last_good: Pass?, edit cache: Cache, edit report: Report) {
  claim never uses files except [
    files.read,
    changes.remove,
    changes.set_aside,
    changes.clear_staging,
  ]

  // It never deletes a picture that may be shown.
  claim before changes.remove(_, target, file) { @is_forbidden(target, file) }

  for market in @markets { removals.clear_staging(@root, market, edit report) }
  @each_market(edit report, (market, edit output) => {
    files = @files_in(market, edit cache, edit output)
    for Removal { file, reason } in overdue.removals_from(self, last_good, market, files) {
      removals.try_to_take_out(@root, market, file, reason, edit output)
    }
  })
}

pub fn Pass.preview_overdue(self, last_good: Pass?, edit cache: Cache, edit report: Report) {
  @each_market(edit report, (market, edit output) => {
    files = @files_in(market, edit cache, edit output)
    for Removal { file, reason } in overdue.removals_from(self, last_good, market, files) {
      removals.announce(market, file, reason, edit output)
    }
  })
}
