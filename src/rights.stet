// Whether a picture may be shown in a market on a day.
import time { Date }
import ./patterns { Pattern }
import ./pictures { Picture }

pub type Territory = all_but(List<Text>) | only(List<Text>)

pub fn Territory.includes(self, market: Str) -> Bool {
  match self {
    :all_but(markets) => not markets.has(market)
    :only(markets) => markets.has(market)
  }
}

// Where and when a row applies. Both days are included, and a term with no last day never ends.
pub data Term { territory: Territory, first_day: Date, last_day: Date? }

// A row of the rights or the bans.
pub data Row { pattern: Pattern, term: Term }

// What a row of rights gives to one of its pictures.
pub data Grant { picture: Picture, term: Term, is_from_star: Bool = false }

// The views that make up a complete set.
pub type Views = List<Text> where it.size > 0

pub data Launch { day: Date, views: Views }

pub data Product {
  name: Text,
  grants: List<Grant> = [],             // in the table's order, which is the order of preference
  bans: List<Row> = [],                 // those that cover a picture of its grants
  launches: Map<Text, Launch> = Map(),  // by market
}

pub data Bans { by_product: Map<Text, List<Row>> = Map(), on_every_product: List<Row> = [] }

pub data Catalog { products: Map<Text, Product> = Map(), bans: Bans = Bans {} }
  where every name, product in products { product.name == name }

pub table Refusal | wording: Str {
  banned          | "is banned here"
  expired         | "has expired"
  unlicensed      | "has no rights here today"
  not_launched    | "hasn't launched here"
}

pub spec fn is_banned(bans: [Row], picture: Picture, market: Str, day: Date) -> Bool {
  any ban in bans {
    ban.pattern.has_view_of(picture) and is_in_force(ban.term, market, day)
  }
}

// It has rights, and no ban outranks them.
pub spec fn is_licensed(product: Product, picture: Picture, market: Str, day: Date) -> Bool {
  not is_banned(product.bans, picture, market, day) and any grant in product.grants {
    grant.picture == picture and is_in_force(grant.term, market, day)
  }
}

pub spec fn is_in_force(term: Term, market: Str, day: Date) -> Bool {
  (if term.territory is :only(markets) { markets.has(market) } else { true })
    and (if term.territory is :all_but(markets) { not markets.has(market) } else { true })
    and term.first_day <= day
    and (if term.last_day is some(last) { day <= last } else { true })
}

pub spec fn is_launched(product: Product, market: Str, day: Date) -> Bool {
  product.launches.get(market) is some(launch) and launch.day <= day
}

pub fn Term.includes(self, market: Str) -> Bool { @territory.includes(market) }

pub fn Term.has_ended(self, day: Date) -> Bool { @last_day is some(last) and last < day }

pub fn Term.covers(self, market: Str, day: Date) -> Bool {
  claim result == is_in_force(self, market, day)

  @first_day <= day and not @has_ended(day) and @includes(market)
}

fn Product.has_ban(self, picture: Picture, market: Str, day: Date) -> Bool {
  claim result == is_banned(@bans, picture, market, day)

  @bans.any(ban => ban.term.covers(market, day) and ban.pattern.has_view_of(picture))
}

pub spec fn is_effective(product: Product, grant: Grant, market: Str, day: Date) -> Bool {
  is_in_force(grant.term, market, day) and not is_banned(product.bans, grant.picture, market, day)
}

pub fn Product.can_use(self, grant: Grant, market: Str, day: Date) -> Bool {
  claim result == is_effective(self, grant, market, day)

  grant.term.covers(market, day) and not @has_ban(grant.picture, market, day)
}

// Whether a ban covers this view, even if it has no rights or no file, which a product's own bans
// leave out. Held runs remove pictures by this, and it also explains removals and gaps.
pub fn Bans.cover(self, product: Str, shoot: Str, view: Str, market: Str, day: Date) -> Bool {
  lists: [[Row]; 2] = [@by_product.get(product) else [], @on_every_product]
  lists.any(
    bans => bans.any(
      ban => ban.pattern.has_view(product, shoot, view) and ban.term.covers(market, day)
    )
  )
}

// Returns why the picture may not be shown, or none if it may.
pub fn Product.refusal(self, picture: Picture, market: Str, day: Date) -> Refusal? {
  claim (result is none)
    == (is_licensed(self, picture, market, day) and is_launched(self, market, day))

  if @has_ban(picture, market, day) { return :banned }
  if @grants.any(grant => grant.picture == picture and grant.term.covers(market, day)) {
    if @launches.get(market) is some(launch) and launch.day <= day { return none }
    return :not_launched
  }

  had_rights = @grants.any(
    grant => grant.picture == picture and grant.term.includes(market) and grant.term.has_ended(day)
  )
  if had_rights { :expired } else { :unlicensed }
}

pub spec fn may_show(catalog: Catalog, picture: Picture, market: Str, day: Date) -> Bool {
  catalog.products.get(picture.product) is some(product)
    and is_licensed(product, picture, market, day)
    and is_launched(product, market, day)
}

// Adds any of these products that the tables leave out. They have no rights, and so no set.
pub fn Catalog.including(take self, names: [Text]) -> Catalog {
  claim every picture: Picture {
    every market: Text {
      every day: Date {
        may_show(result, picture, market, day) == may_show(old self, picture, market, day)
      }
    }
  }

  Catalog { products, bans } = take self
  var all = products
  for name in names {
    if not all.has(name) { all[name] = Product { name } }
  }

  Catalog { products: all, bans }
}

pub fn Product.is_in_tables(self) -> Bool { not @grants.is_empty() or not @launches.is_empty() }

pub fn Catalog.refusal(self, picture: Picture, market: Str, day: Date) -> Refusal? {
  claim (result is none) == may_show(self, picture, market, day)

  product = @products.get(picture.product) else return :unlicensed
  product.refusal(picture, market, day)
}
