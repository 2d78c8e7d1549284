import ./patterns { Gallery }
import ./rights { Catalog, Grant }
import ./samples { coat, grant, march, open_term }

const rights_header = "picture,markets,from,until\n"
const launches_header = "product,market,launch,views\n"

fn catalog_of(rights: Str, launches: Str) -> Catalog {
  parse(Source { rights, launches, zones: none, has_shorthand: true }).catalog(Gallery.new(Set()))
}

fn complaint(rights_rows: Str, launch_rows: Str = "") -> Text {
  _ = catalog_of("{rights_header}{rights_rows}", "{launches_header}{launch_rows}") catch e {
    return e.message
  }

  "no complaint"
}

test "tables are read as a spreadsheet saves them" {
  rights = "\u{feff}Note,Until,From, Markets ,Picture\r\n"
    + "\"Ann, 2026\",2027-03-09,2027-03-02,uk, coat/beach/front.jpg\r\n"
    + ",,,,\r\n"
    + ",forever,2027-03-01,*,coat/beach/back.jpg\r\n"
  catalog = catalog_of(rights, "{launches_header}coat,uk,2027-03-05,front  back\n")

  back = Grant { ..grant("beach/back", 1, 1), term: open_term() }
  expect catalog.products.keys() == ["coat"]
  expect catalog.products["coat"] == coat(5, [grant("beach/front", 2, 9), back])
}

test "a bad row of rights is refused with its line" {
  expect complaint("a/b/c.jpg,uk,2027-03-01,forever\n../b/c.jpg,uk,2027-03-01,forever")
    == `rights.csv: line 3: picture should be PRODUCT/SHOOT/VIEW.EXTENSION, but it's "../b/c.jpg"`
  expect complaint("a/b/c.jpg,uk,2027-02-30,forever").contains("from should be a date")
  expect complaint("a/b/c.jpg,uk,2027-03-01,").contains("until should be a date")
  expect complaint("a/b/c.jpg,uk,2027-03-02,2027-03-01").contains("end before they begin")
  expect complaint("a/b/c.jpg,uk,2027-03-01").starts_with("rights.csv: ")

  markets = each("", "uk;jp", "* -jp", "..", "a/b")
  expect complaint("a/b/c.jpg,{markets},2027-03-01,forever").contains("markets should be")
}

test "a bad launch is refused with its line" {
  expect complaint("", "coat,uk,2027-03-01,front\ncoat,uk,2027-04-01,front")
    == "launches.csv: line 3: coat already has a launch in uk"
  expect complaint("", "..,uk,2027-03-01,front").contains("product should be")
  expect complaint("", "coat,{each("*", "uk jp", ".seasons")},2027-03-01,front")
    .contains("market should be")
  expect complaint("", "coat,uk,2027-03-01,{each("", "front front")}").contains("views should be")
}

test "an empty file isn't taken to mean that nothing has rights" {
  expect catalog_of("", launches_header) fails BadTable {
    message: "rights.csv has no column called picture",
  }
}

test "a row that's cut short never grants more than the whole row" {
  row = "coat/beach/front.jpg,uk,2027-03-01,2027-03-19"
  catalog = catalog_of("{rights_header}{row[..each(1..=row.size)]}", launches_header) catch _ {
    return
  }

  expect catalog.products["coat"].grants[0].term.last_day == march(19)
}

test "in the rights, a star only stands for a whole product or view" {
  expect complaint("{each("*/b/c.jpg", "a/b/*.jpg", "*/b/*.jpg")},uk,2027-03-01,forever")
    == "no complaint"
}

test "any other star in a picture is a mistake" {
  path = each("a/*/c.jpg", "a*/b/c.jpg", "a/b/c*.jpg", "a/b/*.*")
  expect complaint("{path},uk,2027-03-01,forever")
    == "rights.csv: line 2: picture should be a path with * only for a whole product or view, "
      + "but it's \"{path}\""
}
