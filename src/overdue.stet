// What goes even in a held run, since a limit mustn't keep an expired or banned picture up. The
// tables that were held may have lost rows, so they're read beside the last good ones.
import time { Date }
import ./decisions { Objection }
import ./fingerprints { Fingerprint }
import ./pass { Pass }
import ./pictures { Picture }
import ./removals { Removal, is_staged, unrecognized }
import ./rights { Catalog, Grant, Refusal, may_show }
import ./survey { Found }

// One set of tables, for a market on the day that they say it is there.
pub data Reading { catalog: read Catalog, market: Str, day: Date }

pub spec fn Reading.allows(self, picture: Picture) -> Bool {
  may_show(@catalog, picture, @market, @day)
}

fn Reading.refusal(self, picture: Picture) -> Refusal? { @catalog.refusal(picture, @market, @day) }

// A ban holds even if the picture has no row of rights.
fn Reading.is_banned(self, picture: Picture) -> Bool {
  @catalog.bans.cover(picture.product, picture.shoot, picture.view, @market, @day)
}

fn Reading.has_expired(self, picture: Picture) -> Bool { @refusal(picture) is some(:expired) }

fn Reading.grants(self, picture: Picture) -> List<Grant> {
  product = @catalog.products.get(picture.product) else return []
  product.grants.filter(grant => grant.picture == picture and grant.term.includes(@market))
}

// A picture whose renewal was lost looks expired too, but only by rows that it had before.
fn is_cut_short(picture: Picture, held: Reading, last_good: Reading) -> Bool {
  earlier = last_good.grants(picture)
  held.has_expired(picture)
    and held.grants(picture).any(
      grant => grant.term.has_ended(held.day)
        and not earlier.any(
          other => other.term.first_day == grant.term.first_day
            and other.term.last_day == grant.term.last_day
        )
    )
}

// Whether the picture would be refused even if the held tables got back any rows that they've lost.
fn is_surely_refused(picture: Picture, held: Reading, last_good: Reading) -> Bool {
  claim if last_good.allows(picture)
      and not held.is_banned(picture)
      and has_no_new_row(picture, held, last_good) {
    not result
  }

  held.refusal(picture) is not none
    and (last_good.refusal(picture) is not none
      or held.is_banned(picture)
      or is_cut_short(picture, held, last_good))
}

// Where the held tables give a picture no rights at all, the last good ones say what became of it.
fn counts_as_expired(picture: Picture, held: Reading, last_good: Reading) -> Bool {
  held.has_expired(picture)
    or (held.refusal(picture) is some(:unlicensed) and last_good.has_expired(picture))
}

fn is_still_banned(picture: Picture, held: Reading, last_good: Reading) -> Bool {
  held.refusal(picture) is some(:unlicensed) and last_good.is_banned(picture)
}

spec fn has_no_new_row(picture: Picture, held: Reading, last_good: Reading) -> Bool {
  held.market == last_good.market
    and if held.catalog.products.get(picture.product) is some(product) {
      every grant in product.grants {
        grant.picture != picture
          or (last_good.catalog.products.get(picture.product) is some(earlier)
            and earlier.grants.has(grant))
      }
    }
}

spec fn must_go(picture: Picture, held: Reading, last_good: Reading) -> Bool {
  not held.allows(picture)
    and (held.is_banned(picture) or (held.has_expired(picture) and not last_good.allows(picture)))
}

fn count_expired_or_banned(names: [Picture], held: Reading, last_good: Reading) -> Int {
  names.count(
    picture => held.is_banned(picture)
      or counts_as_expired(picture, held, last_good)
      or is_still_banned(picture, held, last_good)
  )
}

// A photograph's bytes show how many of its names were deleted, but not which. The licensed ones
// are taken to have been deleted first, so that in doubt an expired or banned picture goes.
fn was_licensed_name_renamed(
  names: [Picture],
  old_names: [Picture],
  refused_old_names: [Picture],
) -> Bool {
  licensed_count = old_names.size - refused_old_names.size
  deleted_count = max(old_names.size - names.size, 0)
  licensed_count > deleted_count
}

// Judges a photograph that has just these names, all of which are surely refused.
fn objection_to_names(
  pictures: [Picture],
  held: Reading,
  last_good: Reading,
  has_mistake: Bool,
) -> Objection? {
  claim if any picture in pictures { must_go(picture, held, last_good) } { result is not none }

  if pictures.last_where(picture => held.is_banned(picture)) is some(banned) {
    return :refused(banned, :banned)
  }

  if pictures.last_where(picture => counts_as_expired(picture, held, last_good)) is some(expired) {
    return :refused(expired, :expired)
  }

  if pictures.last_where(picture => is_still_banned(picture, held, last_good)) is some(banned) {
    return :refused(banned, :banned)
  }

  if not has_mistake { return none }
  picture = try pictures.last()
  :refused(picture, try held.refusal(picture))
}

// Returns why a file that's a copy of these pictures can't wait, or none if it can. While a table
// has a mistake, nothing that the last good tables forbid can. If the photograph has lost a name
// since the last run that wasn't held, `old_names` are those that it had.
pub fn objection(
  pictures: [Picture],
  old_names: [Picture],
  held: Reading,
  last_good: Reading,
  has_mistake: Bool,
) -> Objection? {
  // Only a picture goes, and only if none of its names may be shown.
  claim if result is not none {
    not pictures.is_empty() and every picture in pictures { not held.allows(picture) }
  }

  // Losing rows takes down nothing that the last good tables allow.
  claim every picture in pictures {
    if last_good.allows(picture)
        and not held.is_banned(picture)
        and has_no_new_row(picture, held, last_good) {
      result is none
    }
  }

  // A picture goes if each of its names is banned, or has expired and isn't allowed by the last
  // good tables either.
  claim if not pictures.is_empty()
      and every picture in pictures { must_go(picture, held, last_good) } {
    result is not none
  }

  // So it does if that's true of its old names, unless a new name may be shown.
  claim if not pictures.is_empty()
      and not old_names.is_empty()
      and (every picture in pictures { not held.allows(picture) and not last_good.allows(picture) })
      and every picture in old_names { must_go(picture, held, last_good) } {
    result is not none
  }

  claim if has_mistake
      and not pictures.is_empty()
      and every picture in pictures { not held.allows(picture) and not last_good.allows(picture) } {
    result is not none
  }

  if pictures.is_empty() { return none }
  if not pictures.all(picture => is_surely_refused(picture, held, last_good)) { return none }
  by_names = objection_to_names(pictures, held, last_good, has_mistake)
  if old_names.is_empty() { return by_names }

  refused_old_names = old_names.filter(picture => is_surely_refused(picture, held, last_good))
  if was_licensed_name_renamed(pictures, old_names, refused_old_names) {
    // But for the rename, that name would keep the photograph up, even beside one that had expired.
    is_renamed_to_expired_or_banned = count_expired_or_banned(pictures, held, last_good)
      > count_expired_or_banned(refused_old_names, held, last_good)
    return if is_renamed_to_expired_or_banned or has_mistake { by_names } else { none }
  }

  // Either list of names can take it out, and the reason is the one that it would have had with no
  // rename. That's an old name if any was renamed, and a remaining name if some were only deleted.
  by_old_names = objection_to_names(refused_old_names, held, last_good, has_mistake)
  is_renamed = not Set.of(old_names).has_all(Set.of(pictures))
  if is_renamed { by_old_names else by_names } else { by_names else by_old_names }
}

// Returns what goes from a market even though the run is held.
pub fn removals_from(
  pass: Pass,
  last_good_pass: Pass?,
  market: Str,
  files: [Found],
) -> List<Removal> {
  from files
  proved require every file in files { file.is_named_by(pass.index) }
  claim every removal in result {
    removal.file.pictures.is_empty() or pass.is_forbidden(market, removal.file)
  }

  no_rights = Catalog {}
  held = Reading { catalog: pass.catalog, market, day: pass.day_in(market) }
  last_good = if last_good_pass is some(other) {
    Reading { catalog: other.catalog, market, day: other.day_in(market) }
  } else {
    Reading { ..held, catalog: no_rights }
  }

  // A size chart may have a name for every product, and as many copies, so it's only judged once.
  var verdicts = Map<Fingerprint, Objection?>()
  var removals = List<Removal>(), staying = List<Found>()
  goes_by_last_good = pass.has_mistake and last_good_pass is not none
  for file in files {
    invariant every judged, verdict in verdicts {
      verdict is none or every picture in pass.index.identify(judged) { not held.allows(picture) }
    }

    if is_staged(file) { continue }
    if file.fingerprint is some(fingerprint)
        and verdicts.get_or_insert_by(
          fingerprint,
          () => objection(file.pictures, file.old_names, held, last_good, goes_by_last_good),
        ) is some(objection) {
      removals.push(Removal { file, reason: objection.wording() })
    } else {
      staying.push(file)
    }
  }

  // A converted view goes with its picture, whether that's a view by its new names or its old ones.
  var orphans = orphaned(copy files, staying)
  orphans.add_all(
    orphaned(files.map(file => file.by_old_names()), staying.map(file => file.by_old_names()))
  )
  for file in staying {
    if file.is_converted and orphans.has(file.path) {
      removals.push(Removal { file, reason: unrecognized })
    }
  }

  removals
}

// Returns the converted views whose pictures aren't staying. One that had none can wait.
fn orphaned(take files: List<Found>, take staying: List<Found>) -> Set<Text> {
  waiting = Set.of(decisions.stranded(files).map(file => file.path))
  Set.of(decisions.stranded(staying).map(file => file.path)).difference(waiting)
}
