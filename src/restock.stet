// A pass's second round, which gives each product its set.
import io
import ./cache { Cache }
import ./changes
import ./decisions
import ./master
import ./pass { NewDay, Pass }
import ./pictures { Picture }
import ./plan
import ./quota { Quota }
import ./removals { making_way_for, no_complete_set, was_taken_out }
import ./report { Report }
import ./rights { Product, is_launched, is_licensed, may_show }
import ./sets { PictureSet, is_from_shoot }
import ./survey { Found }

data Unrecorded {}

Unrecorded is Shown {
  fn text(self) -> LogLine { "nothing is copied until the history is saved" }
}

data NotCopied { picture: Picture, cause: io.Error }

NotCopied is Shown {
  fn text(self) -> LogLine { "{@cause}" }
}

pub fn announce_addition(market: Str, picture: Picture, edit report: Report) {
  report.announce("add {market}/{picture.market_path()} from {picture.master_path()}")
}

fn cannot_give(market: Str, set: PictureSet) -> Text {
  "can't give {market}/{set.product} the {set.shoot} set"
}

fn stage(pass: Pass, market: Str, picture: Picture) {
  if not pass.is_history_saved { fail Unrecorded {} }

  {
    // One that has no master was at hand in the product's folder, until a failed try removed it.
    expected =
      pass.index.current.get(picture) else fail master.failure(pass.master, picture, :missing)
    changes.stage(pass.root, market, picture, pass.master, expected)
  } catch io.Error(cause) {
    fail NotCopied { picture, cause }
  }
}

// The old set stays until the new one is safely on the disk, and is gone before any of the new one
// appears. So shoots aren't mixed, wherever this is cut short.
fn install(
  pass: Pass,
  market: Str,
  showing: [Found],
  set: PictureSet,
  uncopyable: [Picture],
  edit report: Report,
) {
  // New views appear only when every view from another shoot has gone. A removal that failed
  // doesn't count. A converted view has gone too, unless its picture is from this shoot and stays.
  claim before changes.publish(_, target, folder, pictures) {
    target == market
      and folder == set.product
      and every picture in pictures { is_from_shoot(picture, set) }
      and every file in showing {
        was_taken_out(market, file)
          or decisions.is_from(file, set)
          or (file.is_converted and any other in showing {
            decisions.is_view(other)
              and decisions.is_same_view(other, file)
              and decisions.is_from(other, set)
              and removals.take_out(file: other) never called
          })
      }
  }

  refit = decisions.refit(showing, set, uncopyable)
  for picture in refit.lacking { stage(pass, market, picture) }
  pass.check_day()
  for at, file in refit.surplus {
    invariant every earlier in refit.surplus[..at] { was_taken_out(market, earlier) }
    invariant every other in showing {
      refit.surplus.has(other) or removals.take_out(file: other) never called
    }

    removals.take_out(pass.root, market, file, making_way_for(set), edit report)
  }

  if refit.lacking.is_empty() { return }

  changes.publish(pass.root, market, set.product, refit.lacking)
  for picture in refit.lacking { announce_addition(market, picture, edit report) }

  changes.clear_staging(pass.root, market)
}

// Keeps a set whose views are all there, even as earlier versions. Otherwise it changes nothing,
// and returns the pictures that are missing.
fn make_do(
  pass: Pass,
  market: Str,
  showing: [Found],
  set: PictureSet,
  edit report: Report,
) -> List<Picture> {
  refit = decisions.refit(showing, set, uncopyable: set.pictures)
  if refit.lacking.is_empty() {
    for file in refit.surplus {
      removals.try_to_take_out(pass.root, market, file, making_way_for(set), edit report)
    }
  }

  refit.lacking
}

pub fn report_missing_masters(
  pass: Pass,
  market: Str,
  product: Product,
  at_hand: Set<Picture>,
  edit report: Report,
) {
  for (set, missing) in sets.passed_over(product, at_hand, market, pass.day_in(market)) {
    paths = missing.map(picture => picture.master_path()).join(", ")
    report.problem("{cannot_give(market, set)}: there's no usable master for {paths}")
  }
}

// This is what the latest look at the product's folder found, and no set has been tried since.
spec fn is_fresh(showing: [Found], market: Str, product: Str) -> Bool {
  last survey.of_product(market: market, product: product) returned found
    and identical(found[..], showing)
    and after install failed _ { survey.of_product returned _ }
    and install never returned _
}

// Gives a product the first of its sets that can be put in place, or else no pictures.
fn supply(
  pass: Pass,
  market: Str,
  product: Product,
  edit quota: Quota,
  edit cache: Cache,
  edit report: Report,
) {
  // A picture is copied in only when both its launch date and its rights allow it.
  claim before changes.stage(_, target, picture, _, _) {
    is_launched(product, target, pass.day_in(target))
      and is_licensed(product, picture, target, pass.day_in(target))
  }

  claim before changes.publish(_, target, _, pictures) {
    every picture in pictures {
      is_launched(product, target, pass.day_in(target))
        and is_licensed(product, picture, target, pass.day_in(target))
    }
  }

  // Each try goes by a fresh look at the folder, since one that failed may have left views there.
  claim before install(_, target, showing, set, _, _) { is_fresh(showing, target, set.product) }

  // Until a try fails, it goes by the choice among all the pictures at hand, as the calendar does.
  claim before install(_, target, showing, set, _, _) {
    install failed _
      or sets.choose(
        product,
        decisions.at_hand(product, pass.index, showing),
        target,
        pass.day_in(target),
      ) == set
  }

  claim if succeeds and install never called {
    last survey.of_product(market: market, product: product.name) returned showing
      and sets.choose(
        product,
        decisions.at_hand(product, pass.index, showing),
        market,
        pass.day_in(market),
      ) is none
  }

  // A product is only left without pictures when there's no set left to choose.
  claim if succeeds {
    install returned _ or last make_do returned [] or last sets.choose returned none
  }

  var showing = pass.showing(market, product, edit cache, edit report)

  // The limit is charged for what goes if the first try succeeds.
  if quota.limit is not none {
    quota.spend(removals.counted_paths(market, plan.turn(pass, market, product, showing).removals))
  }

  var at_hand = decisions.at_hand(product, pass.index, showing), uncopyable = List<Picture>()
  report_missing_masters(pass, market, product, at_hand, edit report)
  while sets.choose(product, at_hand, market, pass.day_in(market)) is some(set) {
    invariant is_fresh(showing, market, product.name)
    invariant install failed _
      or identical(at_hand, decisions.at_hand(product, pass.index, showing))

    install(pass, market, showing, set, uncopyable, edit report) catch e {
      removals.clear_staging(pass.root, market, edit report)
      if e is NewDay(_) { fail NewDay {} }
      if e is master.Hung(_) { fail master.Hung {} }  // Each further try would wait as long.
      report.problem("{cannot_give(market, set)}: {e}")
      showing = pass.showing(market, product, edit cache, edit report)
      missing = make_do(pass, market, showing, set, edit report)
      if missing.is_empty() { return }

      // If just one picture failed, the shoot may do with its earlier version, or another file.
      if e is NotCopied(failure) {
        uncopyable.push(failure.picture)
        if missing.has(failure.picture) { _ = at_hand.swap_remove(failure.picture) }
      } else {
        at_hand.retain(picture => not missing.has(picture))
      }

      continue
    }

    return
  }

  for file in showing {
    removals.try_to_take_out(pass.root, market, file, no_complete_set, edit report)
  }
}

pub fn supply_all(pass: Pass, edit quota: Quota, edit cache: Cache, edit report: Report) {
  // Nothing is put in that the hunt would take out.
  claim before changes.publish(_, target, _, pictures) {
    every picture in pictures { may_show(pass.catalog, picture, target, pass.day_in(target)) }
  }

  claim before changes.stage(_, _, _, _, _) { pass.is_history_saved }

  // A copy is checked against the master of the very picture that was allowed.
  claim before changes.stage(_, _, picture, _, expected) {
    pass.index.current.get(picture) == expected
  }

  pass.each_product(edit report, (market, product, edit output) => {
    supply(pass, market, product, edit quota, edit cache, edit output)
  }) catch master.Hung(hung) {
    evict_all(pass, edit quota, edit cache, edit report)
    fail hung
  }
}

// A copy that hangs ends the run, but other products' pictures can't wait for the next one.
fn evict_all(pass: Pass, edit quota: Quota, edit cache: Cache, edit report: Report) {
  claim never uses files except [files.read, changes.remove, changes.set_aside]

  pass.each_product(edit report, (market, product, edit output) => {
    showing = pass.showing(market, product, edit cache, edit output)
    intruders = plan.turn(pass, market, product, showing).removals
      .filter(removal => decisions.is_of_other_product(removal.file, product.name))
    removals.carry_out(pass.root, market, intruders, edit quota, edit output)
  })
}

// This takes the place of restocking while a table has a mistake. Each product keeps the first set
// that's complete as it stands, or else no pictures.
pub fn trim_all(pass: Pass, edit quota: Quota, edit cache: Cache, edit report: Report) {
  claim never uses files except [files.read, changes.remove, changes.set_aside]

  pass.each_product(edit report, (market, product, edit output) => {
    showing = pass.showing(market, product, edit cache, edit output)
    turn = plan.turn(pass, market, product, showing)
    removals.carry_out(pass.root, market, turn.removals, edit quota, edit output)
  })
}
