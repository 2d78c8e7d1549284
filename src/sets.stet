// Works out which complete sets of views a product can use.
import time { Date }
import ./pictures { Picture }
import ./rights { Grant, Product, is_in_force, is_launched, is_licensed }

// Only this module can make one.
pub type PictureSet {
  pub readonly product: Text,
  pub readonly shoot: Text,  // Another product's shoot may have the same name.
  pub readonly pictures: List<Picture>,
}
  // A set never mixes shoots.
  claim every picture in @pictures { picture.product == @product and picture.shoot == @shoot }

pub spec fn is_from_shoot(picture: Picture, set: PictureSet) -> Bool {
  picture.product == set.product and picture.shoot == set.shoot
}

pub spec fn is_allowed(set: PictureSet, product: Product, market: Str, day: Date) -> Bool {
  set.product == product.name
    and is_launched(product, market, day)
    and every picture in set.pictures { is_licensed(product, picture, market, day) }
}

spec fn can_supply(product: Product, shoot: Str, view: Str, market: Str, day: Date) -> Bool {
  any grant in product.grants {
    grant.picture.product == product.name
      and grant.picture.shoot == shoot
      and grant.picture.view == view
      and is_in_force(grant, market, day)
  }
}

fn licensed_picture(product: Product, shoot: Str, view: Str, market: Str, day: Date) -> Picture? {
  claim (result is not none) == can_supply(product, shoot, view, market, day)
  claim if result is some(picture) {
    picture.product == product.name
      and picture.shoot == shoot
      and picture.view == view
      and is_licensed(product, picture, market, day)
  }

  for grant in product.grants {
    picture = grant.picture
    is_wanted = picture.view == view and picture.shoot == shoot and picture.product == product.name
    if is_wanted and grant.covers(market, day) { return picture }
  }

  none
}

fn complete_set(
  product: Product,
  shoot: Str,
  views: [Text],
  market: Str,
  day: Date,
) -> PictureSet? {
  claim (result is not none)
    == every view in views { can_supply(product, shoot, view, market, day) }
  claim if result is some(set) {
    set.product == product.name
      and set.shoot == shoot
      and set.pictures.map(picture => picture.view) == views
      and every picture in set.pictures { is_licensed(product, picture, market, day) }
  }

  var pictures = List<Picture>()
  for view in views {
    pictures.push(try licensed_picture(product, shoot, view, market, day))
  }

  PictureSet { product: product.name, shoot, pictures }
}

// Returns the product's shoots, from the most preferred to the least.
pub fn shoots(product: Product) -> List<Text> {
  claim every grant in product.grants { result.has(grant.picture.shoot) }

  var names = List<Text>()
  for grant in product.grants { names.push_unique(grant.picture.shoot) }
  names
}

// Returns every complete set that may be shown. The first is the one to use, and the others are
// its substitutes.
pub fn usable_sets(product: Product, market: Str, day: Date) -> List<PictureSet> {
  claim every set in result { is_allowed(set, product, market, day) }

  // Each set has exactly the views that the launch asks for.
  claim if product.launches.get(market) is some(launch) {
    every set in result { set.pictures.map(picture => picture.view) == launch.views }
  }

  // A launched product never goes without pictures while some shoot has all of its views.
  claim if product.launches.get(market) is some(launch) and launch.day <= day {
    every grant in product.grants {
      if every view in launch.views {
        can_supply(product, grant.picture.shoot, view, market, day)
      } {
        any set in result { set.shoot == grant.picture.shoot }
      }
    }
  }

  launch = product.launches.get(market) else return []
  if day < launch.day { return [] }
  shoots(product).filter_map(shoot => complete_set(product, shoot, launch.views, market, day))
}

// Returns the views that keep a shoot from being complete.
pub fn missing_views(
  product: Product,
  shoot: Str,
  views: [Text],
  market: Str,
  day: Date,
) -> List<Text> {
  views.filter(view => licensed_picture(product, shoot, view, market, day) is none)
}
