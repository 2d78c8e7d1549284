// What's remembered of the names that photographs have lost. Say that the master
// coat/beach/front.jpg is renamed parka/beach/front.jpg. That leaves two things:
// - The *vacated path* coat/front.jpg, which stays a view's path in every market for good.
// - The *old name* coat/beach/front.jpg, by which held runs still judge the photograph. The first
//   run that isn't held forgets it.
import ./fingerprints { Fingerprint }
import ./history { History }
import ./pictures { Picture }

pub spec fn has_views(paths: Set<Text>, pictures: [Picture]) -> Bool {
  every picture in pictures { paths.has(picture.market_path()) }
}

// Returns the paths that were vacated before, and those of each photograph whose names have
// changed since. A picture may have some of them still, or again.
pub fn vacated_paths(remembered: History, known: Map<Fingerprint, List<Picture>>) -> Set<Text> {
  claim result.has_all(remembered.vacated_paths)
  claim every fingerprint, pictures in remembered.pictures {
    if known.get(fingerprint) is some(names) and names != pictures { has_views(result, pictures) }
  }

  var paths = remembered.vacated_paths
  for fingerprint, pictures in remembered.pictures {
    if known.get(fingerprint) is some(names) and names != pictures {
      paths.extend(pictures.map(picture => picture.market_path()))
    }
  }

  paths
}

// For each photograph that has lost a name since the last run that wasn't held, returns the names
// that it had then, and any that were added without one going.
pub fn old_names(
  remembered: History,
  known: Map<Fingerprint, List<Picture>>,
) -> Map<Fingerprint, List<Picture>> {
  var found = Map<Fingerprint, List<Picture>>()
  for fingerprint, latest in known {
    previous = remembered.pictures.get(fingerprint) else continue
    earlier = remembered.old_names.get(fingerprint) else previous
    if earlier == latest { continue }

    // A name that came while none went is no rename.
    (had, has) = (Set.of(previous), Set.of(latest))
    var names = Set.of(earlier)
    if has.has_all(had) { names.add_all(has.difference(had)) }
    if not has.has_all(names) { found[fingerprint] = names.keys() }
  }

  found
}
