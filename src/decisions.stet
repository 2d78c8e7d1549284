// Decides what to do with the files that were found in a market.
import time { Date }
import ./pictures { Picture }
import ./rights { Catalog, Refusal, may_show }
import ./survey { Found }

pub data Objection { picture: Picture, refusal: Refusal }

// Returns why a file has to be removed, or none if it may stay.
pub fn objection(file: Found, catalog: Catalog, market: Str, day: Date) -> Objection? {
  // Neither somebody's own file nor a picture that may be shown is hunted down. All else is.
  claim (result is none)
    == (file.pictures.is_empty()
      or any picture in file.pictures { may_show(catalog, picture, market, day) })

  var found: Objection? = none
  for picture in file.pictures {
    found = Objection { picture, refusal: try catalog.refusal(picture, market, day) }
  }

  found
}
