// The tables' rows as contracts give them, and the catalog that they stand for when written out.
import time { Date }
import ./patterns { Gallery, Pattern }
import ./pictures { Picture }
import ./rights { Bans, Catalog, Grant, Launch, Product, Row, is_banned, is_in_force, may_show }

// By product and then market.
pub type Launches = Map<Text, Map<Text, Launch>>

pub data Contracts {
  rights: List<Row>,  // in the table's order
  bans: List<Row> = [],
  launches: Launches,
}

// A row without `*` names its picture even if there's no such file.
spec fn stands_for(pattern: Pattern, picture: Picture, gallery: Gallery) -> Bool {
  is_in_full =
    pattern.product is not none and pattern.shoot is not none and pattern.view is not none
  pattern.has_view_of(picture)
    and pattern.extension == picture.extension
    and (is_in_full or gallery.pictures.has(picture))
}

fn pictures_for(pattern: Pattern, gallery: Gallery) -> List<Picture> {
  claim every picture: Picture { result.has(picture) == stands_for(pattern, picture, gallery) }

  if pattern.picture() is some(picture) { return [picture] }
  gallery.candidates(pattern).filter(picture => pattern.matches(picture))
}

fn write_out(rows: [Row], gallery: Gallery) -> List<Grant> {
  claim every grant in result {
    any row in rows {
      row.term == grant.term and stands_for(row.pattern, grant.picture, gallery)
    }
  }

  claim every row in rows {
    every picture: Picture {
      if stands_for(row.pattern, picture, gallery) {
        any grant in result { grant.picture == picture and grant.term == row.term }
      }
    }
  }

  rows.flat_map(row => pictures_for(row.pattern, gallery)
    .map(picture => Grant { picture, term: row.term, is_from_star: row.pattern.has_star() }))
}

// Products that only have launches come last.
fn grants_by_product(take grants: List<Grant>, launches: Launches) -> Map<Text, List<Grant>> {
  claim every grant in old grants {
    result.get(grant.picture.product) is some(own) and own.has(grant)
  }

  claim every name, own in result {
    every grant in own { (old grants).has(grant) and grant.picture.product == name }
  }

  var found = Map<Text, List<Grant>>()
  for grant in take grants { found.get_or_insert(grant.picture.product, []).push(grant) }
  for name, _ in launches {
    if not found.has(name) { found[name] = [] }
  }

  found
}

spec fn is_filed(bans: Bans, product: Str, ban: Row) -> Bool {
  bans.on_every_product.has(ban) or (bans.by_product.get(product) is some(own) and own.has(ban))
}

fn file_by_product(rows: [Row]) -> Bans {
  claim every name: Text {
    every ban: Row {
      is_filed(result, name, ban)
        == (rows.has(ban) and (ban.pattern.product is none or ban.pattern.product == name))
    }
  }

  var bans = Bans {}
  for ban in rows {
    if ban.pattern.product is some(name) {
      bans.by_product.get_or_insert(name, []).push(ban)
    } else {
      bans.on_every_product.push(ban)
    }
  }

  bans
}

// Each of a product's bans adds days for the calendar to look at, so other shoots' are left out.
fn bans_on(name: Str, grants: [Grant], bans: Bans) -> List<Row> {
  claim every ban: Row {
    result.has(ban)
      == (is_filed(bans, name, ban)
        and any grant in grants { ban.pattern.has_view_of(grant.picture) })
  }

  own: [Row] = bans.by_product.get(name) else []
  own.filter(ban => touches(ban, grants))
    + bans.on_every_product.filter(ban => touches(ban, grants))
}

fn touches(ban: Row, grants: [Grant]) -> Bool {
  grants.any(grant => ban.pattern.has_view_of(grant.picture))
}

spec fn Contracts.allow(self, gallery: Gallery, picture: Picture, market: Str, day: Date) -> Bool {
  @launches.get(picture.product) is some(launches)
    and launches.get(market) is some(launch)
    and launch.day <= day
    and not is_banned(@bans, picture, market, day)
    and any row in @rights {
      stands_for(row.pattern, picture, gallery) and is_in_force(row.term, market, day)
    }
}

// Writes the rows out for the pictures that there are.
pub fn Contracts.catalog(self, gallery: Gallery) -> Catalog {
  // Rows add up, each allows just what it would if written out, and a ban outranks them all.
  claim every picture: Picture {
    every market: Text {
      every day: Date {
        may_show(result, picture, market, day) == @allow(gallery, picture, market, day)
      }
    }
  }

  all_grants = write_out(@rights, gallery)
  by_product = grants_by_product(all_grants, @launches)
  bans = file_by_product(@bans)
  var products = Map<Text, Product>()
  for name, grants in by_product {
    invariant every done, _ in by_product { _rest.has(done) or products.has(done) }
    invariant every done, product in products {
      product.name == done
        and by_product.get(done) == product.grants
        and (every market: Text {
          product.launches.get(market) == @launches.get(done)?.get(market)
        })
        and every ban: Row {
          product.bans.has(ban)
            == (is_filed(bans, done, ban)
              and any grant in product.grants { ban.pattern.has_view_of(grant.picture) })
        }
    }

    launches = @launches.get(name) else Map()
    products[name] = Product { name, grants, bans: bans_on(name, grants, bans), launches }
  }

  // No ban that was left out of a product could have covered one of its grants.
  prove every _, product in products {
    every grant in product.grants {
      every market: Text {
        every day: Date {
          is_banned(product.bans, grant.picture, market, day)
            == is_banned(@bans, grant.picture, market, day)
        }
      }
    }
  }

  Catalog { products, bans }
}

// Returns a warning for each ban, and each right with a `*`, that may be misspelled.
pub fn Contracts.warnings(self, gallery: Gallery) -> List<Text> {
  var found = List<Text>()
  for row in @rights {
    if row.pattern.has_star()
        and not gallery.candidates(row.pattern).any(picture => row.pattern.matches(picture)) {
      found.push("rights.csv: \"{row.pattern.path()}\" matches no picture")
    }
  }

  for ban in @bans {
    if not gallery.candidates(ban.pattern).any(picture => ban.pattern.has_view_of(picture)) {
      found.push("bans.csv: \"{ban.pattern.path()}\" matches no picture")
    }
  }

  found
}

// Returns every market that the rights or the launches name.
pub fn Contracts.markets(self) -> Set<Text> {
  claim every _, launches in @launches {
    every market, _ in launches { result.has(market) }
  }

  claim every row in @rights {
    if row.term.territory is :only(named) {
      every market in named { result.has(market) }
    }
  }

  var markets = Set<Text>()
  for _, launches in @launches { markets.extend(launches.keys()) }
  for row in @rights {
    if row.term.territory is :only(named) { markets.extend(named) }
  }

  markets
}
