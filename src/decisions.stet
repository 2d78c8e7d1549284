// Decides what to do with the files that were found in a market.
import time { Date }
import ./index { Index }
import ./pictures { Picture, without_extension }
import ./rights { Catalog, Product, Refusal, may_show }
import ./sets { PictureSet, is_from_shoot }
import ./survey { Found }

// A file that has a view's name but unknown bytes may be an edited copy of any shoot's picture.
pub type Objection = refused(Picture, Refusal) | unknown_view

pub fn Objection.wording(self) -> Text {
  match self {
    :refused(picture, refusal) => "{picture.master_path()} {refusal.wording}"
    :unknown_view => "it isn't recognized as a master picture"
  }
}

// Returns why a file has to leave the market, or none if it may stay.
pub fn objection(
  file: Found,
  catalog: Catalog,
  index: Index,
  market: Str,
  day: Date,
) -> Objection? {
  // A picture stays only if it may be shown, whatever the file is called.
  claim if not file.pictures.is_empty() {
    (result is none) == any picture in file.pictures { may_show(catalog, picture, market, day) }
  }

  // Somebody's own file is left alone, unless it stands where a view belongs.
  claim if file.pictures.is_empty() { (result is none) == not index.is_view_path(file.path) }

  if file.pictures.is_empty() and index.is_view_path(file.path) { return :unknown_view }
  var found: Objection? = none
  for picture in file.pictures {
    refusal = catalog.refusal(picture, market, day) else return none
    found = :refused(picture, refusal)
  }

  // A ban comes ahead of any other reason, even if the picture never had rights.
  banned = file.pictures.last_where(
    picture => catalog.bans.cover(picture.product, picture.shoot, picture.view, market, day)
  ) else return found
  :refused(banned, :banned)
}

// Whether the file is some version of the picture, under that picture's name.
fn shows(file: Found, picture: Picture) -> Bool {
  file.pictures.has(picture) and file.path == picture.market_path()
}

// Whether the file is a picture under its own name, and not a renamed copy.
pub fn is_view(file: Found) -> Bool {
  // A size chart may have a name for every product, so this builds no path for each.
  (product, some(name)) = file.path.cut('/') else return false
  (view, some(extension)) = name.cut_last('.') else return false
  file.pictures.any(
    picture => picture.product == product
      and picture.view == view
      and picture.extension == extension
  )
}

pub fn is_of_other_product(file: Found, product: Str) -> Bool {
  not file.pictures.is_empty() and file.pictures.all(picture => picture.product != product)
}

pub spec fn is_same_view(file: Found, other: Found) -> Bool {
  without_extension(file.path) == without_extension(other.path)
}

// Nobody can tell which shoot a converted view was made from, so it only stays beside a picture of
// that view. Of the files that would otherwise stay, this returns the ones that have none.
pub fn stranded(take staying: List<Found>) -> List<Found> {
  claim every file in result { (old staying).has(file) and file.is_converted }
  claim every file in old staying {
    result.has(file)
      == (file.is_converted
        and not any other in old staying { is_view(other) and is_same_view(other, file) })
  }

  if not staying.any(file => file.is_converted) { return [] }
  var views = Set<Text>()
  for at, file in staying {
    invariant every converted in staying {
      views.has(without_extension(converted.path))
        == any other in staying[..at] { is_view(other) and is_same_view(other, converted) }
    }

    if is_view(file) { views.add(without_extension(file.path)) }
  }

  staying.retain(file => file.is_converted and not views.has(without_extension(file.path)))
  staying
}

// Whether some version of the picture is there.
fn is_in_place(picture: Picture, showing: [Found]) -> Bool {
  claim result == any file in showing {
    file.pictures.has(picture) and file.path == picture.market_path()
  }

  showing.any(file => shows(file, picture))
}

fn pictures_where(product: Product, is_wanted: fn(Picture) -> Bool) -> Set<Picture> {
  claim every grant in product.grants { result.has(grant.picture) == is_wanted(grant.picture) }

  var found = Set<Picture>()
  for grant in product.grants {
    if is_wanted(grant.picture) { found.add(grant.picture) }
  }

  found
}

// Returns the pictures that a set can be made of. One that's already showing needs no master.
pub fn at_hand(product: Product, index: Index, showing: [Found]) -> Set<Picture> {
  claim every grant in product.grants {
    result.has(grant.picture)
      == (index.current.has(grant.picture) or any file in showing {
        file.pictures.has(grant.picture) and file.path == grant.picture.market_path()
      })
  }

  pictures_where(product, picture => index.current.has(picture) or is_in_place(picture, showing))
}

// Returns the pictures that a set can be made of when nothing may be copied.
pub fn in_place(product: Product, showing: [Found]) -> Set<Picture> {
  claim every grant in product.grants {
    result.has(grant.picture) == any file in showing {
      file.pictures.has(grant.picture) and file.path == grant.picture.market_path()
    }
  }

  pictures_where(product, picture => is_in_place(picture, showing))
}

// What turns the files that a product is showing into a chosen set.
pub data Refit { surplus: List<Found>, lacking: List<Picture> }

// Whether the file is the picture's latest version, or an earlier one if that can't be copied.
fn will_do_for(file: Found, picture: Picture, uncopyable: [Picture]) -> Bool {
  shows(file, picture) and (uncopyable.has(picture) or not file.retouched.has(picture))
}

// An extra picture from the same shoot may stay, unless it has the name of one of the set's views.
fn belongs(file: Found, set: PictureSet, uncopyable: [Picture]) -> Bool {
  if set.pictures.any(picture => will_do_for(file, picture, uncopyable)) { return true }
  file.pictures.any(picture => picture.product == set.product and picture.shoot == set.shoot)
    and set.pictures.all(picture => picture.market_path() != file.path)
}

pub spec fn is_from(file: Found, set: PictureSet) -> Bool {
  any picture in file.pictures { is_from_shoot(picture, set) }
}

// An earlier version will do for a picture that can't be copied.
pub fn refit(showing: [Found], set: PictureSet, uncopyable: [Picture] = []) -> Refit {
  from showing

  // What stays and what's added are all from one shoot of one product, apart from converted views
  // beside the pictures that stay.
  claim every file in showing {
    result.surplus.has(file)
      or is_from(file, set)
      or (file.is_converted and any other in showing {
        is_view(other)
          and is_same_view(other, file)
          and is_from(other, set)
          and not result.surplus.has(other)
      })
  }

  claim every picture in result.lacking {
    set.pictures.has(picture) and is_from_shoot(picture, set)
  }

  // Together they have every view.
  claim every picture in set.pictures {
    result.lacking.has(picture) or any file in showing {
      file.pictures.has(picture)
        and file.path == picture.market_path()
        and not result.surplus.has(file)
    }
  }

  var surplus = List<Found>(), staying = List<Found>()
  for at, file in showing {
    invariant every earlier in showing[..at] { surplus.has(earlier) or staying.has(earlier) }
    invariant every kept in staying {
      showing.has(kept) and (kept.is_converted or is_from(kept, set))
    }

    invariant every kept in staying { not surplus.has(kept) }

    if file.is_converted or belongs(file, set, uncopyable) {
      staying.push(file)
    } else {
      surplus.push(file)
    }
  }

  lacking =
    set.pictures.filter(picture => not staying.any(file => will_do_for(file, picture, uncopyable)))
  Refit { surplus: surplus + stranded(staying), lacking }
}
