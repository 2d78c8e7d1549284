// Chooses a product's set of views. Runs, dry runs and the calendar all ask `choose`.
import time { Date }
import ./pictures { Picture }
import ./rights { Grant, Product, is_effective, is_launched, is_licensed }

// Only this module can make one.
pub type PictureSet {
  pub readonly product: Text,
  pub readonly shoot: Text,  // Another product's shoot may have the same name.
  pub readonly pictures: List<Picture>,
}
  // A set never mixes shoots.
  claim every picture in @pictures { picture.product == @product and picture.shoot == @shoot }

pub spec fn is_from_shoot(picture: Picture, set: PictureSet) -> Bool {
  picture.product == set.product and picture.shoot == set.shoot
}

pub spec fn is_allowed(set: PictureSet, product: Product, market: Str, day: Date) -> Bool {
  set.product == product.name
    and is_launched(product, market, day)
    and every picture in set.pictures { is_licensed(product, picture, market, day) }
}

spec fn is_view(picture: Picture, product: Product, shoot: Str, view: Str) -> Bool {
  picture.product == product.name and picture.shoot == shoot and picture.view == view
}

// The product has launched, and for each view the shoot has a picture that's licensed and at hand.
pub spec fn can_supply(
  product: Product,
  shoot: Str,
  at_hand: Set<Picture>,
  market: Str,
  day: Date,
) -> Bool {
  product.launches.get(market) is some(launch)
    and launch.day <= day
    and every view in launch.views {
      any grant in product.grants {
        is_view(grant.picture, product, shoot, view)
          and is_effective(product, grant, market, day)
          and at_hand.has(grant.picture)
      }
    }
}

// Where the rights table first lists a shoot, among the product's rows.
spec fn first_row(product: Product, shoot: Str) -> Int {
  product.grants.find_where(grant => grant.picture.shoot == shoot) else product.grants.size
}

spec fn is_in_listed_order(product: Product, names: [Text]) -> Bool {
  every later in 0..names.size {
    every earlier in 0..later {
      first_row(product, names[earlier]) < first_row(product, names[later])
    }
  }
}

// Returns the product's shoots, from the most preferred to the least.
pub fn shoots(product: Product) -> List<Text> {
  claim every grant in product.grants { result.has(grant.picture.shoot) }
  claim is_in_listed_order(product, result)

  var names = List<Text>()
  for row, grant in product.grants {
    invariant every name in names { first_row(product, name) < row }

    names.push_unique(grant.picture.shoot)
  }

  names
}

fn licensed_pictures(product: Product, market: Str, day: Date) -> List<Picture> {
  claim every picture in result { is_licensed(product, picture, market, day) }
  claim every grant in product.grants {
    if is_effective(product, grant, market, day) { result.has(grant.picture) }
  }

  product.grants.filter_map(grant => if product.can_use(grant, market, day) {
    some(grant.picture)
  } else {
    none
  })
}

spec fn usable_rows(product: Product, at_hand: Set<Picture>, market: Str, day: Date) -> [Grant] {
  product.grants.filter(
    grant => is_effective(product, grant, market, day) and at_hand.has(grant.picture)
  )
}

fn usable_pictures(
  product: Product,
  at_hand: Set<Picture>,
  market: Str,
  day: Date,
) -> List<Picture> {
  claim result == usable_rows(product, at_hand, market, day).map(grant => grant.picture)

  product.grants
    .filter(grant => product.can_use(grant, market, day) and at_hand.has(grant.picture))
    .map(grant => grant.picture)
}

fn find_view(product: Product, shoot: Str, view: Str, candidates: [Picture]) -> Picture? {
  candidates.first_where(
    picture => picture.view == view and picture.shoot == shoot and picture.product == product.name
  )
}

spec fn has_all_views(product: Product, shoot: Str, views: [Text], candidates: [Picture]) -> Bool {
  every view in views {
    any picture in candidates { is_view(picture, product, shoot, view) }
  }
}

fn complete_set(product: Product, shoot: Str, views: [Text], candidates: [Picture]) -> PictureSet? {
  claim (result is not none) == has_all_views(product, shoot, views, candidates)
  claim if result is some(set) {
    set.product == product.name
      and set.shoot == shoot
      and set.pictures.map(picture => picture.view) == views
      and every picture in set.pictures { candidates.has(picture) }
  }

  var pictures = List<Picture>()
  for view in views {
    pictures.push(try find_view(product, shoot, view, candidates))
  }

  PictureSet { product: product.name, shoot, pictures }
}

fn first_complete_set(product: Product, views: [Text], candidates: [Picture]) -> PictureSet? {
  claim if result is some(set) {
    set.product == product.name
      and set.pictures.map(picture => picture.view) == views
      and every picture in set.pictures { candidates.has(picture) }
  }

  claim every grant in product.grants {
    if has_all_views(product, grant.picture.shoot, views, candidates) {
      result is some(set)
        and first_row(product, set.shoot) <= first_row(product, grant.picture.shoot)
    }
  }

  for shoot in shoots(product) {
    if complete_set(product, shoot, views, candidates) is some(set) { return set }
  }

  none
}

// Returns the set to show, using only the pictures at hand, or none if there's no complete one.
pub fn choose(product: Product, at_hand: Set<Picture>, market: Str, day: Date) -> PictureSet? {
  claim if result is some(set) {
    is_allowed(set, product, market, day) and every picture in set.pictures { at_hand.has(picture) }
  }

  // The set has exactly the views that the launch asks for.
  claim if result is some(set) and product.launches.get(market) is some(launch) {
    set.pictures.map(picture => picture.view) == launch.views
  }

  // A product never goes without pictures while some shoot can supply them, and never gets a shoot
  // that's listed after such a one.
  claim every grant in product.grants {
    shoot = grant.picture.shoot
    if can_supply(product, shoot, at_hand, market, day) {
      result is some(set) and first_row(product, set.shoot) <= first_row(product, shoot)
    }
  }

  launch = try product.launches.get(market)
  if day < launch.day { return none }
  first_complete_set(product, launch.views, usable_pictures(product, at_hand, market, day))
}

// After the launch, the choice depends only on which rows are in effect and at hand. So it stays
// the same between the days when rights or bans begin or end, and it's the same for everyone who
// has those pictures.
pub proof fn same_choice(
  product: Product,
  market: Str,
  at_hand: Set<Picture>,
  day: Date,
  other_at_hand: Set<Picture>,
  other_day: Date,
) {
  require is_launched(product, market, day) == is_launched(product, market, other_day)
  require every grant in product.grants {
    is_effective(product, grant, market, day) == is_effective(product, grant, market, other_day)
      and at_hand.has(grant.picture) == other_at_hand.has(grant.picture)
  }

  claim choose(product, at_hand, market, day) == choose(product, other_at_hand, market, other_day)

  // Both choices are made among the same rows.
  prove usable_rows(product, at_hand, market, day)
    == usable_rows(product, other_at_hand, market, other_day)
}

// A `*` takes the pictures as they come, so only a row without one expects a master.
fn is_expected(product: Product, picture: Picture) -> Bool {
  product.grants.any(grant => grant.picture == picture and not grant.is_from_star)
}

// Returns the sets that would be preferred to the chosen one but lack expected masters, and those
// masters.
pub fn passed_over(
  product: Product,
  at_hand: Set<Picture>,
  market: Str,
  day: Date,
) -> List<(PictureSet, List<Picture>)> {
  launch = product.launches.get(market) else return []
  if day < launch.day or product.grants.all(grant => at_hand.has(grant.picture)) { return [] }

  chosen = choose(product, at_hand, market, day)
  licensed = licensed_pictures(product, market, day)
  usable = usable_pictures(product, at_hand, market, day)
  lost = licensed.filter(picture => not at_hand.has(picture) and is_expected(product, picture))
  var found = List<(PictureSet, List<Picture>)>()
  for shoot in shoots(product) {
    if chosen?.shoot == shoot { break }
    set = complete_set(product, shoot, launch.views, licensed) else continue
    missing = set.pictures
      .filter(picture => not at_hand.has(picture))
      .filter_map(picture => find_view(product, shoot, picture.view, lost))

    // A view that has another file isn't what the set is waiting for.
    if missing.any(picture => find_view(product, shoot, picture.view, usable) is none) {
      found.push((set, missing))
    }
  }

  found
}

// Returns a complete set of these pictures, whatever their rights, if there is one.
pub fn any_set_of(pictures: [Picture], product: Product, views: [Text]) -> PictureSet? {
  for picture in pictures {
    if complete_set(product, picture.shoot, views, pictures) is some(set) { return set }
  }

  none
}
