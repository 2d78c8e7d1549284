// Decides what to do with the files that were found in a market.
import time { Date }
import ./pictures { Picture }
import ./rights { Catalog, Refusal, may_show }
import ./sets { PictureSet }
import ./survey { Found }

pub data Objection { picture: Picture, refusal: Refusal }

// Returns why a file has to be removed, or none if it may stay.
pub fn objection(file: Found, catalog: Catalog, market: Str, day: Date) -> Objection? {
  // Neither somebody's own file nor a picture that may be shown is hunted down. All else is.
  claim (result is none)
    == (file.pictures.is_empty()
      or any picture in file.pictures { may_show(catalog, picture, market, day) })

  var found: Objection? = none
  for picture in file.pictures {
    found = Objection { picture, refusal: try catalog.refusal(picture, market, day) }
  }

  found
}

// What turns the files that a product is showing into a chosen set.
pub data Refit { surplus: List<Found>, lacking: List<Picture> }

fn is_in_place(file: Found, picture: Picture) -> Bool {
  file.pictures.has(picture) and file.path == picture.market_path()
}

// An extra picture from the same shoot may stay, unless it has the name of one of the set's views.
fn belongs(file: Found, set: PictureSet) -> Bool {
  if set.pictures.any(picture => is_in_place(file, picture)) { return true }
  file.pictures.any(picture => picture.shoot == set.shoot)
    and set.pictures.all(picture => picture.market_path() != file.path)
}

pub fn refit(showing: [Found], set: PictureSet) -> Refit {
  // What stays and what's added are all from one shoot.
  claim every file in showing {
    result.surplus.has(file) or any picture in file.pictures { picture.shoot == set.shoot }
  }

  claim every picture in result.lacking { set.pictures.has(picture) and picture.shoot == set.shoot }

  // Together they have every view.
  claim every picture in set.pictures {
    result.lacking.has(picture)
      or any file in showing { is_in_place(file, picture) and not result.surplus.has(file) }
  }

  Refit {
    surplus: showing.filter(file => not belongs(file, set)),
    lacking: set.pictures.filter(picture => not showing.any(file => is_in_place(file, picture))),
  }
}
