import ./contracts { Contracts }
import ./patterns { Pattern }
import ./rights { Grant, Row, Term }
import ./samples { all_pictures, coat, grant, march, picture, row, term }
import ./sets

fn calendar_of(product: Product, in_master: Set<Picture>, first: Int, last: Int) -> Text {
  rights =
    product.grants.map(each => Row { pattern: Pattern.exactly(each.picture), term: each.term })
  contracts = Contracts { rights, launches: Map() }
  render(
    Catalog { products: Map.of_pairs([("coat", product)]) },
    Causes.new(contracts),
    in_master,
    march(first),
    march(last),
  )
}

fn two_shoots() -> Product {
  coat(3, [
    grant("beach/front", 1, 10),
    grant("beach/back", 1, 31),
    grant("studio/front", 15, 20),
    grant("studio/back", 1, 20),
  ])
}

test "the calendar shows each change, and each gap with its cause" {
  expect calendar_of(two_shoots(), all_pictures(two_shoots()), 1, 31) == """
    Changes from 2027-03-01 to 2027-03-31
    uk  coat  Wed 2027-03-03  launches with beach
    uk  coat  Thu 2027-03-11  beach -> no pictures
    uk  coat  Mon 2027-03-15  no pictures -> studio
    uk  coat  Sun 2027-03-21  studio -> no pictures

    Days with no pictures
    uk  coat  Thu 2027-03-11  to Sun 2027-03-14 (4 days)  beach lacks rights to front; studio lacks rights to front
    uk  coat  Sun 2027-03-21  onward                      beach lacks rights to front; studio lacks rights to front, back

    """
}

test "a gap that began earlier is shown from the first day to its real end" {
  shown = calendar_of(two_shoots(), all_pictures(two_shoots()), 12, 13)
  expect shown.starts_with("Changes from 2027-03-12 to 2027-03-13\nNone\n")
  expect shown.contains("Fri 2027-03-12  to Sun 2027-03-14 (3 days)")
}

test "a set doesn't count while one of its files is missing" {
  var in_master = all_pictures(two_shoots())
  _ = in_master.swap_remove(picture("coat/beach/back.jpg"))
  shown = calendar_of(two_shoots(), in_master, 1, 31)
  expect shown.contains("launches with no pictures") and shown.contains("beach lacks master files")
}

test "rights may last until the last day that there is" {
  product = coat(1, ["front", "back"].map(view => Grant {
    ..grant("beach/{view}", 1, 1),
    term: Term { ..term(1, 1), last_day: Date.of(9999, 12, 31) },
  }))

  expect calendar_of(product, all_pictures(product), 1, 31).ends_with("no pictures\nNone\n")
}

type Day = Int where 1 <= it <= 12
type Shoot = beach | studio
type View = front | back

test "no day is missed by looking only at the turning days" (
  launch_day: Day,
  rows: List<(Shoot, View, Day, Day)>,
  bans: [(Shoot, Day, Day)?; 2],
) {
  var product = coat(
    launch_day,
    rows.map(((shoot, view, a, b)) => grant("{shoot.name}/{view.name}", min(a, b), max(a, b))),
  )
  product.bans = bans.filter_map(
    ban => ban.map(((shoot, a, b)) => row("*/{shoot.name}/front.png", min(a, b), max(a, b)))
  )
  var yesterday = "unlaunched"
  for day in 1..=14 {
    chosen = sets.choose(product, all_pictures(product), "uk", march(day))
    today = if day < launch_day { "unlaunched" } else { chosen?.shoot else "gap" }
    shown = calendar_of(product, all_pictures(product), day, day)
    expect (shown.lines()[1] == "None") == (today == yesterday)
    expect shown.ends_with("None\n") == (today != "gap")
    yesterday = today
  }
}
