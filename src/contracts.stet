// The tables' rows as contracts give them, and the catalog that they stand for when written out.
import ./patterns { Gallery, Pattern }
import ./pictures { Picture }
import ./rights { Bans, Catalog, Grant, Launch, Product, Row }

// By product and then market.
pub type Launches = Map<Text, Map<Text, Launch>>

pub data Contracts {
  rights: List<Row>,  // in the table's order
  bans: List<Row> = [],
  launches: Launches,
}

// A row without `*` names its picture even if there's no such file.
fn pictures_for(pattern: Pattern, gallery: Gallery) -> List<Picture> {
  if pattern.picture() is some(picture) { return [picture] }
  gallery.candidates(pattern).filter(picture => pattern.matches(picture))
}

fn file_by_product(rows: [Row]) -> Bans {
  var bans = Bans {}
  for ban in rows {
    if ban.pattern.product is some(name) {
      bans.by_product.get_or_insert(name, []).push(ban)
    } else {
      bans.on_every_product.push(ban)
    }
  }

  bans
}

// Each of a product's bans adds days for the calendar to look at, so other shoots' are left out.
fn bans_on(product: Product, bans: [Row]) -> List<Row> {
  bans.filter(ban => product.grants.any(grant => ban.pattern.has_view_of(grant.picture)))
}

// Writes the rows out for the pictures that there are.
pub fn Contracts.catalog(self, gallery: Gallery) -> Catalog {
  var products = Map<Text, Product>()
  for row in @rights {
    for picture in pictures_for(row.pattern, gallery) {
      name = picture.product
      grant = Grant { picture, term: row.term, is_from_star: row.pattern.has_star() }
      products.get_or_insert(name, Product { name }).grants.push(grant)
    }
  }

  for name, launches in @launches {
    products.get_or_insert(name, Product { name }).launches = launches
  }

  bans = file_by_product(@bans)
  for name, edit product in products {
    product.bans =
      bans_on(product, bans.by_product.get(name) else []) + bans_on(product, bans.on_every_product)
  }

  Catalog { products, bans }
}

// Returns a warning for each ban, and each right with a `*`, that may be misspelled.
pub fn Contracts.warnings(self, gallery: Gallery) -> List<Text> {
  var found = List<Text>()
  for row in @rights {
    if row.pattern.has_star()
        and not gallery.candidates(row.pattern).any(picture => row.pattern.matches(picture)) {
      found.push("rights.csv: \"{row.pattern.path()}\" matches no picture")
    }
  }

  for ban in @bans {
    if not gallery.candidates(ban.pattern).any(picture => ban.pattern.has_view_of(picture)) {
      found.push("bans.csv: \"{ban.pattern.path()}\" matches no picture")
    }
  }

  found
}

// Returns every market that the rights or the launches name.
pub fn Contracts.markets(self) -> Set<Text> {
  claim every _, launches in @launches {
    every market, _ in launches { result.has(market) }
  }

  claim every row in @rights {
    if row.term.territory is :only(named) {
      every market in named { result.has(market) }
    }
  }

  var markets = Set<Text>()
  for _, launches in @launches { markets.extend(launches.keys()) }
  for row in @rights {
    if row.term.territory is :only(named) { markets.extend(named) }
  }

  markets
}
