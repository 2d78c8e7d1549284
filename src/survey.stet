// Finds out what's in a market's folder, without changing it or following any link.
import io
import ./cache { Cache }
import ./fingerprints { Fingerprint }
import ./index { Index }
import ./pictures { Picture }
import ./report { Report }

pub data Found {
  path: Text,  // below the market's folder
  stat: io.Stat,
  fingerprint: Fingerprint? = none,  // if it's recognized
  pictures: [Picture] = [],          // what it's a copy of
  retouched: [Picture] = [],         // those of them that have a newer master
  old_names: [Picture] = [],         // what they were called, if they've lost a name
  is_converted: Bool = false,        // It may have been made from a view, in another format.
} where not is_converted or pictures.is_empty()

// Returns the file as it would be recognized if no master had been renamed.
pub fn Found.by_old_names(self) -> Found {
  from self

  if @pictures.is_empty() or @old_names.is_empty() {
    self
  } else {
    Found { ..self, pictures: @old_names }
  }
}

pub spec fn Found.is_named_by(self, index: Index) -> Bool {
  if @fingerprint is some(fingerprint) { @pictures == index.identify(fingerprint) }
}

fn unrecognized(path: Str, stat: io.Stat, index: Index) -> Found {
  from index

  Found { path, stat, is_converted: stat.kind is not :folder and index.is_converted_path(path) }
}

fn examine(
  root: io.Folder,
  market: Str,
  path: Str,
  stat: io.Stat,
  index: Index,
  edit cache: Cache,
  edit report: Report,
) -> Found {
  from index
  claim result.is_named_by(index)

  if stat.kind is not :file or not index.has_size(stat.size) {
    return unrecognized(path, stat, index)
  }

  fingerprint = cache.fingerprint(root, "{market}/{path}") catch e {
    report.problem("can't read {e.unquoted()}")
    return unrecognized(path, stat, index)
  }

  pictures = index.identify(fingerprint)
  if pictures.is_empty() { return unrecognized(path, stat, index) }
  Found {
    path,
    stat,
    fingerprint,
    pictures,
    retouched: index.retouched_since(fingerprint),
    old_names: index.old_names_of(fingerprint),
  }
}

// Returns everything but the folders, at any depth.
pub fn of_market(
  root: io.Folder,
  market: Str,
  index: Index,
  edit cache: Cache,
  edit report: Report,
) -> List<Found> {
  from index
  claim if succeeds {
    every file in result { file.is_named_by(index) }
  }

  if root.stat(market) is none { return [] }
  entries = root.walk(
    market,
    enter: _ => true,
    on_failure: (_, e) => report.problem("can't list {e.unquoted()}"),
  )
  var files = List<Found>()
  for entry in entries {
    if entry.stat.kind is :folder { continue }
    if entry.stat.kind is :link {
      report.warning("{market}/{entry.name} is a link, and what it leads to isn't checked")
    }

    files.push(examine(root, market, entry.name, entry.stat, index, edit cache, edit report))
  }

  files
}

// Returns the files that make up a product's set. They're directly in its folder, and are either
// pictures of it or have the name of one of its views, in any format.
pub fn of_product(
  root: io.Folder,
  market: Str,
  product: Str,
  index: Index,
  edit cache: Cache,
  edit report: Report,
) -> List<Found> {
  from index

  entries = root.list("{market}/{product}") catch io.Error { reason: :missing, .. } { return [] }
  var files = List<Found>()
  for entry in entries {
    file =
      examine(root, market, "{product}/{entry.name}", entry.stat, index, edit cache, edit report)
    if index.is_view_path(file.path)
        or (file.stat.kind is not :folder and index.is_converted_path(file.path))
        or file.pictures.any(picture => picture.product == product) {
      files.push(file)
    }
  }

  files
}
