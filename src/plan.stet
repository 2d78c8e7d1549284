// What a pass does in each of its two rounds, if nothing fails. Real runs, dry runs and the limit's
// count all go by these.
import ./decisions
import ./pass { Pass }
import ./pictures { Picture }
import ./removals { Removal, making_way_for, no_complete_set, unrecognized }
import ./rights { Product }
import ./sets
import ./survey { Found }

// Returns what the hunt takes out of a market that has these files.
pub fn hunt(pass: Pass, market: Str, files: [Found]) -> List<Removal> {
  from files

  // It has every picture that may not be shown, and no other picture.
  claim every file in files {
    not pass.is_forbidden(market, file) or any removal in result { removal.file == file }
  }

  claim every removal in result {
    removal.file.pictures.is_empty() or pass.is_forbidden(market, removal.file)
  }

  day = pass.day_in(market)
  var removals = List<Removal>(), staying = List<Found>()
  for file in files {
    if decisions.objection(file, pass.catalog, pass.index, market, day) is some(objection) {
      removals.push(Removal { file, reason: objection.wording() })
    } else {
      staying.push(file)
    }
  }

  removals + decisions.stranded(staying).map(file => Removal { file, reason: unrecognized })
}

// What goes from a product's folder after the hunt, and what comes in.
pub data Turn { removals: List<Removal>, additions: List<Picture> = [] }

pub fn turn(pass: Pass, market: Str, product: Product, showing: [Found]) -> Turn {
  from showing

  // While a table has a mistake, only a set that's complete as it stands can be had.
  at_hand = if pass.has_mistake {
    decisions.in_place(product, showing)
  } else {
    decisions.at_hand(product, pass.index, showing)
  }

  set = sets.choose(product, at_hand, market, pass.day_in(market))
    else return Turn { removals: showing.map(file => Removal { file, reason: no_complete_set }) }
  refit =
    decisions.refit(showing, set, uncopyable: if pass.has_mistake { set.pictures } else { [] })
  Turn {
    removals: refit.surplus.map(file => Removal { file, reason: making_way_for(set) }),
    additions: refit.lacking,
  }
}
