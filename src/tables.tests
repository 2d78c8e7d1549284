import ./patterns { Gallery }
import ./rights { Catalog, Grant }
import ./samples { coat, grant, march, open_term }

const rights_header = "picture,markets,from,until\n"
const launches_header = "product,market,launch,views\n"

fn catalog_of(rights: Str, launches: Str) -> Catalog {
  parse(Source { rights, launches, zones: none, has_shorthand: true }, Regions {})
    .catalog(Gallery.new(Set()))
}

fn complaint(rights_rows: Str, launch_rows: Str = "") -> Text {
  _ = catalog_of("{rights_header}{rights_rows}", "{launches_header}{launch_rows}") catch e {
    return e.message
  }

  "no complaint"
}

test "tables are read as a spreadsheet saves them" {
  rights = "\u{feff}Note,Until,From, Markets ,Picture\r\n"
    + "\"Ann, 2026\",2027-03-09,2027-03-02,uk, coat/beach/front.jpg\r\n"
    + ",,,,\r\n"
    + ",forever,2027-03-01,*,coat/beach/back.jpg\r\n"
  catalog = catalog_of(rights, "{launches_header}coat,uk,2027-03-05,front  back\n")

  back = Grant { ..grant("beach/back", 1, 1), term: open_term() }
  expect catalog.products.keys() == ["coat"]
  expect catalog.products["coat"] == coat(5, [grant("beach/front", 2, 9), back])
}

test "a bad row of rights is refused with its line" {
  expect complaint("a/b/c.jpg,uk,2027-03-01,forever\n../b/c.jpg,uk,2027-03-01,forever")
    == `rights.csv: line 3: picture should be PRODUCT/SHOOT/VIEW.EXTENSION, but it's "../b/c.jpg"`
  expect complaint("a/b/c.jpg,uk,2027-02-30,forever").contains("from should be a date")
  expect complaint("a/b/c.jpg,uk,2027-03-01,").contains("until should be a date")
  expect complaint("a/b/c.jpg,uk,2027-03-02,2027-03-01").contains("end before they begin")
  expect complaint("a/b/c.jpg,uk,2027-03-01").starts_with("rights.csv: ")

  markets =
    each("", "uk;jp", "* jp", "-uk", "uk -", "uk -*", "* *", "uk uk", "* -uk -uk", "..", "a/b")
  expect complaint("a/b/c.jpg,{markets},2027-03-01,forever").contains("markets should be")
}

test "a bad launch is refused with its line" {
  expect complaint("", "coat,uk,2027-03-01,front\ncoat,uk,2027-04-01,front")
    == "launches.csv: line 3: coat already has a launch in uk"
  expect complaint("", "..,uk,2027-03-01,front").contains("product should be")
  expect complaint("", "coat,{each("*", "uk jp", ".seasons")},2027-03-01,front")
    .contains("market should be")
  expect complaint("", "coat,uk,2027-03-01,{each("", "front front")}").contains("views should be")
}

test "an empty file isn't taken to mean that nothing has rights" {
  expect catalog_of("", launches_header) fails BadTable {
    message: "rights.csv has no column called picture",
  }
}

test "a row that's cut short never grants more than the whole row" {
  row = "coat/beach/front.jpg,uk,2027-03-01,2027-03-19"
  catalog = catalog_of("{rights_header}{row[..each(1..=row.size)]}", launches_header) catch _ {
    return
  }

  expect catalog.products["coat"].grants[0].term.last_day == march(19)
}

test "in the rights, a star only stands for a whole product or view" {
  expect complaint("{each("*/b/c.jpg", "a/b/*.jpg", "*/b/*.jpg")},uk,2027-03-01,forever")
    == "no complaint"
}

test "any other star in a picture is a mistake" {
  path = each("a/*/c.jpg", "a*/b/c.jpg", "a/b/c*.jpg", "a/b/*.*")
  expect complaint("{path},uk,2027-03-01,forever")
    == "rights.csv: line 2: picture should be a path with * only for a whole product or view, "
      + "but it's \"{path}\""
}

// The coat launches in fr and us, and `markets` is the cell of its one right.
fn with_regions(markets: Str, regions: Str = "eu,fr de it\nalps,de ch") -> Source {
  Source {
    rights: "{rights_header}coat/beach/front.jpg,{markets},2027-03-01,forever",
    launches: "{launches_header}coat,fr,2027-03-01,front\ncoat,us,2027-03-01,front",
    zones: "market,zone\njp,Asia/Tokyo",
    regions: "region,markets\n{regions}",
    has_shorthand: true,
  }
}

fn territory_of(markets: Str) -> Territory {
  source = with_regions(markets)
  parse(source, parse_regions(source)).rights[0].term.territory
}

fn mistake_in(source: Source) -> Text {
  {
    regions = parse_regions(source)
    _ = (parse(source, regions), parse_zones(source, regions))
  } catch e {
    return e.message
  }

  "no complaint"
}

test "an exception wins wherever it stands" {
  expect territory_of(each("eu uk -de", "-de eu uk", "eu -de de uk", "eu uk -alps"))
    == :only(["fr", "it", "uk"])
  expect territory_of(each("* -alps -us", "-alps * -us")) == :all_but(["de", "ch", "us"])
  expect territory_of("fr -eu") == :only([])
}

test "an excepted name has to be in the regions or the launches" {
  name = each("US", "uk", "jp", "-us")
  expect mistake_in(with_regions("uk -{name}"))
    == "rights.csv: line 2: {name} isn't a region, or a market in launches.csv or regions.csv"
}

test "a bad region is refused with its line" {
  (regions, message) = each(
    ("eu,fr\neu,de", "regions.csv: line 3: eu is already a region"),
    ("eu,fr\nall,us eu", "regions.csv: line 3: eu is a region"),
    ("all,us eu\neu,fr", "regions.csv: line 3: eu is a region"),
    ("eu,fr eu", "regions.csv: line 2: eu is a region"),
    ("eu,fr -de", "regions.csv: line 2: markets should be"),
    ("eu,*", "regions.csv: line 2: markets should be"),
    ("eu,", "regions.csv: line 2: markets should be"),
    ("-eu,fr", "regions.csv: line 2: region should be"),
    ("*,fr", "regions.csv: line 2: region should be"),
    ("us,ny", "launches.csv: line 3: market should be a market and not a region"),
    ("jp,tokyo", "zones.csv: line 2: market should be a market and not a region"),
  )
  expect mistake_in(with_regions("fr", regions)).starts_with(message)
}

test "a bad ban is refused with its line" {
  (ban, message) = each(
    ("hat/*/*.jpg,FR,2027-03-01,forever", "FR isn't a region, or a market"),
    ("hat/*/*.jpg,eu uk,2027-03-01,forever", "uk isn't a region, or a market"),
    ("hat/*/*.jpg,* -US,2027-03-01,forever", "US isn't a region, or a market"),
    ("hat/*/*.jpg,-us,2027-03-01,forever", "markets should be more than exceptions"),
    ("hat/*/*.*,eu,2027-03-01,forever", "picture should be"),
    ("hat/b*/*.jpg,eu,2027-03-01,forever", "picture should be"),
    ("hat/*/*.jpg,eu,2027-03-01,", "until should be"),
    ("hat/*/*.jpg,eu,2027-03-02,2027-03-01", "the ban ends before it begins"),
  )
  expect mistake_in(Source { ..with_regions("uk"), bans: "{rights_header}{ban}" })
    .starts_with("bans.csv: line 2: {message}")
}
