// Reads the tables that merchandisers keep. One bad row refuses them all, since skipping it would
// take down pictures that still have rights.
import bytes { Bytes }
import csv
import file_details
import io
import system
import tasks
import time { Date }
import tzdata
import zone { Zone }
import ./clocks { Clocks }
import ./contracts { Contracts, Launches }
import ./pasted
import ./patterns { Pattern }
import ./pictures { Picture, is_name }
import ./regions { Regions }
import ./rights { Launch, Row, Term, Territory }

// The text of each file.
pub data Source {
  rights: Text,
  launches: Text,
  zones: Text?,
  regions: Text? = none,
  bans: Text? = none,
  // This is false in tables that were saved when `*` in a picture and `-` before a market were just
  // parts of names. They mustn't become mistakes, or allow more than they did.
  has_shorthand: Bool = false,
}

pub Source is Bytes { is_saved = true }

pub data Tables { contracts: Contracts, clocks: Clocks, source: Source }

pub data BadTable { message: Text }

pub BadTable is Shown {
  fn text(self) -> LogLine { system.unquoted_line(@message) }
}

data BadRow { message: Text }

fn cell(row: csv.Reader, column: Str) -> Text {
  (row.get(column) else panic("each_row has checked the columns")).trim()
}

fn bad_cell(row: csv.Reader, column: Str, expected: Str) -> BadRow {
  BadRow { message: "{column} should be {expected}, but it's \"{cell(row, column)}\"" }
}

fn name_in(row: csv.Reader, column: Str) -> Text {
  name = cell(row, column)
  if not is_name(name) { fail bad_cell(row, column, "a folder's name") }
  name
}

// A list with the wrong separator, such as "uk,jp", mustn't pass for one name.
fn is_word(text: Str) -> Bool {
  is_name(text) and not [" ", ",", ";", "*"].any(mark => text.contains(mark))
}

fn market_in(row: csv.Reader, regions: Regions) -> Text {
  market = cell(row, "market")
  if not is_word(market) { fail bad_cell(row, "market", "one market's name") }
  if regions.members.has(market) { fail bad_cell(row, "market", "a market and not a region") }
  market
}

const different_words = "different names with spaces between them"

fn are_different_words(words: [Text]) -> Bool {
  words.all(word => is_word(word)) and Set.of(words).size == words.size
}

fn words_in(row: csv.Reader, column: Str) -> List<Text> {
  words: List<Text> = cell(row, column).words().map(word => copy word)
  if words.is_empty() or not are_different_words(words) {
    fail bad_cell(row, column, different_words)
  }

  words
}

fn date_in(row: csv.Reader, column: Str) -> Date {
  Date.parse(cell(row, column)) else fail bad_cell(row, column, "a date such as 2027-03-31")
}

// A blank cell is refused, so that a forgotten date doesn't grant rights for good.
fn last_day_in(row: csv.Reader) -> Date? {
  text = cell(row, "until")
  if text == "forever" { return none }
  Date.parse(text) else fail bad_cell(row, "until", "a date such as 2027-03-31, or forever")
}

// What the rows of rights and bans may say.
data Vocabulary {
  has_shorthand: Bool,
  regions: read Regions,
  defined: Set<Text>,  // the regions, their markets and the launches' markets
}

// A misspelled name is harmless where it grants rights, but not where it takes them away.
fn Vocabulary.check_defined(self, name: Str) {
  if not @defined.has(name) {
    fail BadRow { message: "{name} isn't a region, or a market in launches.csv or regions.csv" }
  }
}

fn is_exception(word: Str) -> Bool { word.starts_with("-") }

fn territory_in(row: csv.Reader, vocabulary: Vocabulary) -> Territory {
  var named = List<Text>(), excepted = List<Text>()
  for word in cell(row, "markets").words() {
    if vocabulary.has_shorthand and is_exception(word) {
      excepted.push(word[1..])
    } else {
      named.push(word)
    }
  }

  if named.is_empty() and not excepted.is_empty() {
    fail bad_cell(row, "markets", "more than exceptions, as in * -de")
  }

  is_everywhere = named is ["*"]
  if named.is_empty()
      or not (is_everywhere or are_different_words(named))
      or not are_different_words(excepted) {
    fail bad_cell(row, "markets", different_words)
  }

  for name in excepted { vocabulary.check_defined(name) }
  vocabulary.regions.territory(if is_everywhere { none } else { named }, excepted)
}

fn term_in(row: csv.Reader, vocabulary: Vocabulary, if_backward: Str) -> Term {
  territory = territory_in(row, vocabulary)
  first_day = date_in(row, "from")
  last_day = last_day_in(row)
  if last_day is some(last) and last < first_day { fail BadRow { message: if_backward } }
  Term { territory, first_day, last_day }
}

fn picture_in(row: csv.Reader) -> Picture {
  Picture.parse(cell(row, "picture"))
    else fail bad_cell(row, "picture", "PRODUCT/SHOOT/VIEW.EXTENSION")
}

fn right_in(row: csv.Reader, vocabulary: Vocabulary) -> Row {
  picture = picture_in(row)
  found: Pattern? = if vocabulary.has_shorthand {
    Pattern.of(picture)
  } else {
    Pattern.exactly(picture)
  }

  if found is some(pattern) and pattern.shoot is not none {
    return Row { pattern, term: term_in(row, vocabulary, "the rights end before they begin") }
  }

  fail bad_cell(row, "picture", "a path with * only for a whole product or view")
}

fn ban_in(row: csv.Reader, vocabulary: Vocabulary) -> Row {
  pattern = Pattern.of(picture_in(row))
    else fail bad_cell(row, "picture", "a path with * only for a whole product, shoot or view")
  term = term_in(row, vocabulary, "the ban ends before it begins")
  for word in cell(row, "markets").words() {
    if word != "*" and not is_exception(word) { vocabulary.check_defined(word) }
  }

  Row { pattern, term }
}

fn each_row(file: Str, text: Str, columns: [Str], handle: fn(csv.Reader) fails BadRow) {
  {
    var rows = csv.named_reader(text, ',')
    rows.rename_columns(name => name.trim().lower_ascii())
    if columns.first_where(column => not rows.names.has(column)) is some(column) {
      fail BadTable { message: "{file} has no column called {column}" }
    }

    while rows.next() {
      // A spreadsheet saves a row that has been cleared as a line of commas.
      if rows.row.all(value => value.is_blank()) { continue }
      handle(rows) catch e {
        fail BadTable { message: "{file}: line {rows.line}: {e.message}" }
      }
    }
  } catch csv.ParseError(e) {
    fail BadTable { message: "{file}: {e}" }
  }
}

fn parse_regions(source: Source) -> Regions {
  text = source.regions else return Regions {}
  var members = Map<Text, List<Text>>(), all_members = Set<Text>()
  each_row("regions.csv", text, ["region", "markets"], row => {
    region = cell(row, "region")
    if not is_word(region) or is_exception(region) { fail bad_cell(row, "region", "one name") }
    if members.has(region) { fail BadRow { message: "{region} is already a region" } }
    markets = words_in(row, "markets")
    if markets.any(name => is_exception(name)) {
      fail bad_cell(row, "markets", "names without exceptions")
    }

    all_members.extend(markets)
    inner: Text? = if all_members.has(region) {
      region
    } else {
      markets.first_where(name => members.has(name))
    }

    if inner is some(name) {
      fail BadRow { message: "{name} is a region, so a region can't hold it" }
    }

    members[region] = markets
  })

  Regions { members }
}

fn parse_launches(text: Str, regions: Regions) -> Launches {
  var by_product = Launches()
  each_row("launches.csv", text, ["product", "market", "launch", "views"], row => {
    name = name_in(row, "product")
    market = market_in(row, regions)
    edit launches = by_product.get_or_insert(name, Map())
    if launches.has(market) {
      fail BadRow { message: "{name} already has a launch in {market}" }
    }

    launches[market] = Launch { day: date_in(row, "launch"), views: words_in(row, "views") }
  })

  by_product
}

fn defined_names(regions: Regions, launches: Launches) -> Set<Text> {
  var names = Set.of(regions.members.keys())
  for _, markets in regions.members { names.extend(markets) }
  for _, by_market in launches { names.extend(by_market.keys()) }
  names
}

fn parse(source: Source, regions: Regions) -> Contracts {
  launches = parse_launches(source.launches, regions)
  vocabulary = Vocabulary {
    has_shorthand: source.has_shorthand,
    regions,
    defined: defined_names(regions, launches),
  }

  columns = ["picture", "markets", "from", "until"]
  var rights = List<Row>(), bans = List<Row>()
  each_row("rights.csv", source.rights, columns, row => rights.push(right_in(row, vocabulary)))
  if source.bans is some(text) {
    each_row("bans.csv", text, columns, row => bans.push(ban_in(row, vocabulary)))
  }

  Contracts { rights, bans, launches }
}

const max_wait_for_writer = 1m

// Half an export would look like a table whose other rows had been deleted. But a spreadsheet may
// hold its file open for days, so the wait has to end.
fn read_table(path: Path) -> Text {
  deadline = Clock.monotonic() + max_wait_for_writer
  while io.is_open_for_writing(path) == true and Clock.monotonic() < deadline {
    if tasks.sleep(100ms) is not :woke { fail io.error(path, :canceled) }
  }

  io.read_text(path)
}

// A link to a table that has gone mustn't pass for having no such table.
fn read_optional_table(path: Path) -> Text? {
  if file_details.metadata(path, follow: false) is none { return none }
  read_table(path)
}

fn parse_zones(source: Source, regions: Regions) -> Map<Text, Zone> {
  var zones = Map<Text, Zone>()
  text = source.zones else return zones
  each_row("zones.csv", text, ["market", "zone"], row => {
    market = market_in(row, regions)
    if zones.has(market) { fail BadRow { message: "{market} already has a zone" } }
    zones[market] =
      tzdata.load(cell(row, "zone")) else fail bad_cell(row, "zone", "a name such as Asia/Tokyo")
  })

  zones
}

pub fn of_source(take source: Source) -> Tables {
  regions = parse_regions(source)
  Tables {
    contracts: parse(source, regions),
    clocks: Clocks {
      machine: zone.local(system.time_zone()),
      by_market: parse_zones(source, regions),
    },
    source,
  }
}

fn refuse_pasted_text(file: Str, text: Str, columns: [Str]) {
  if text.is_ascii() { return }
  each_row(file, text, [], row => {
    for column in columns {
      value = row.get(column) else continue  // Parsing reports a missing column.
      if pasted.find(value) is some(char) {
        fail BadRow {
          message: "{column} has {char}, a space, dash or invisible character that isn't ASCII",
        }
      }
    }
  })
}

// This is no part of parsing, since last good tables that were saved with such text still serve.
fn check_market_names(source: Source) {
  refuse_pasted_text("rights.csv", source.rights, ["markets"])
  refuse_pasted_text("launches.csv", source.launches, ["market"])
  if source.zones is some(text) { refuse_pasted_text("zones.csv", text, ["market"]) }
  if source.regions is some(text) {
    refuse_pasted_text("regions.csv", text, ["region", "markets"])
  }

  if source.bans is some(text) { refuse_pasted_text("bans.csv", text, ["markets"]) }
}

pub fn load(folder: Path) -> Tables {
  source = Source {
    rights: read_table("{folder}/rights.csv"),
    launches: read_table("{folder}/launches.csv"),
    zones: read_optional_table("{folder}/zones.csv"),
    regions: read_optional_table("{folder}/regions.csv"),
    bans: read_optional_table("{folder}/bans.csv"),
    has_shorthand: true,
  }

  check_market_names(source)
  of_source(source)
}
