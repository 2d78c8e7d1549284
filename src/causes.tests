import ./patterns { Gallery }
import ./samples { coat, march, picture, row }

// Explains why the coat has no front and back on 15 March.
fn cause(take rights: List<Row>, masters: [Str], take bans: List<Row> = []) -> Text {
  launches = coat(1, []).launches
  contracts = Contracts { rights, bans, launches: Map.of_pairs([("coat", launches)]) }
  catalog = contracts.catalog(Gallery.new(Set.of(masters.map(picture))))
  Causes.new(contracts)
    .explain(catalog.products["coat"], catalog.bans, "uk", launches["uk"], march(15))
}

test "each shoot's missing views are named" {
  expect cause([row("coat/beach/front.jpg", 1, 31), row("coat/studio/back.jpg", 1, 31)], [])
    == "beach lacks rights to back; studio lacks rights to front"
}

test "a view that a star would cover lacks its master, and not its rights" {
  front = ["coat/beach/front.jpg"]
  expect cause([row("*/beach/*.jpg", 1, 31)], front) == "beach lacks master files"
  expect cause([row("*/beach/front.jpg", 1, 31), row("*/beach/back.jpg", 1, 31)], front)
    == "beach lacks master files"
  expect cause([row("*/beach/front.jpg", 1, 31)], front) == "beach lacks rights to back"
  expect cause([row("*/beach/*.jpg", 1, 14)], front) == "beach lacks rights to front, back"
}

test "other products' shoots are left out, unless the product has none" {
  rights: List<Row> = [row("*/city/*.jpg", 1, 31), row("*/studio/*.jpg", 1, 14)]
  expect cause(rights, ["hat/city/front.jpg", "coat/studio/front.jpg"])
    == "studio lacks rights to front, back"
  expect cause(rights, ["hat/city/front.jpg"]) == "city lacks master files"
  expect cause([row("hat/city/*.jpg", 1, 31)], []) == "it isn't in the rights table"
}

test "a shoot that's listed for the product keeps its place without any file" {
  expect cause(
    [row("coat/city/*.jpg", 1, 31), row("*/studio/*.jpg", 1, 14)],
    ["coat/studio/front.jpg"],
  ) == "city lacks master files; studio lacks rights to front, back"
}

test "a banned view is marked, even if it has no file or no rights" {
  bans: List<Row> = [
    row(each("*/*/front.png", "coat/beach/front.jpg"), 15, 15),
    row("*/*/*.jpg", 1, 14),
  ]
  masters = [each("coat/beach/front.jpg", "coat/beach/back.jpg")]
  expect cause([row("*/beach/*.jpg", 1, 31)], masters, bans)
    == "beach lacks rights to front (banned)"
  expect cause([row("*/beach/*.jpg", 1, 14)], masters, bans)
    == "beach lacks rights to front (banned), back"
}
