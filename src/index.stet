// Which bytes are which picture.
import ./contracts { Contracts }
import ./fingerprints { Fingerprint }
import ./history { History }
import ./master
import ./patterns { Gallery }
import ./pictures { Picture, without_extension }
import ./renames { has_views }

pub type Index {
  pub readonly current: Map<Picture, Fingerprint>,
  // One photograph may be filed under several names, as when it shows two products.
  pub readonly known: Map<Fingerprint, List<Picture>>,
  retouched: Map<Fingerprint, List<Picture>>,  // those of its names that now have a newer master
  old_names: Map<Fingerprint, List<Picture>>,  // its names before it lost any (renames.stet)
  sizes: Set<Int>,
  view_paths: Set<Text>,     // as PRODUCT/VIEW.EXTENSION
  vacated_paths: Set<Text>,  // those of them that pictures have left (renames.stet)
  views: Set<Text>,          // as PRODUCT/VIEW
}
  // An empty file is never copied in, or taken for a copy.
  claim every _, fingerprint in @current { fingerprint.size > 0 }
  claim every fingerprint, _ in @known { fingerprint.size > 0 }

spec fn is_known_as(
  known: Map<Fingerprint, List<Picture>>,
  fingerprint: Fingerprint,
  picture: Picture,
) -> Bool {
  known.get(fingerprint) is some(names) and names.has(picture)
}

fn market_paths(known: Map<Fingerprint, List<Picture>>) -> Set<Text> {
  claim every _, pictures in known { has_views(result, pictures) }

  var paths = Set<Text>()
  for _, pictures in known { paths.extend(pictures.map(picture => picture.market_path())) }
  paths
}

// Bytes that have left the master folder keep the names that they had last. Those that are still
// there lose the names that they're seen to have left, so a misfiled photograph doesn't keep
// another's rights.
pub fn Index.new(masters: master.Survey, remembered: History, contracts: Contracts) -> Index {
  // Every master is known by its name, and no bytes that were once a picture are forgotten.
  claim every picture, fingerprint in result.current {
    is_known_as(result.known, fingerprint, picture)
  }

  claim every fingerprint, _ in remembered.pictures {
    fingerprint.size <= 0 or result.known.has(fingerprint)
  }

  // A view stays a view, whatever becomes of its master.
  claim every fingerprint, pictures in remembered.pictures {
    every picture in pictures {
      fingerprint.size <= 0 or result.is_view_path(picture.market_path())
    }
  }

  claim every path in remembered.vacated_paths { result.is_view_path(path) }

  // A master may be emptied after it's listed, and an older history may have one that was.
  var current = masters.pictures
  current.retain((_, fingerprint) => fingerprint.size > 0)

  var known = Map<Fingerprint, List<Picture>>()
  for picture, fingerprint in current {
    invariant every done, latest in current { _rest.has(done) or is_known_as(known, latest, done) }

    known.get_or_insert(fingerprint, []).push(picture)
  }

  for fingerprint, pictures in remembered.pictures {
    invariant every picture, latest in current { is_known_as(known, latest, picture) }

    if fingerprint.size <= 0 { continue }
    if edit known.get(fingerprint) is some(names) {
      names.append(pictures.filter(picture => masters.has_missed(picture)))
    } else {
      known[fingerprint] = pictures
    }
  }

  var retouched = Map<Fingerprint, List<Picture>>()
  for fingerprint, pictures in known {
    for picture in pictures {
      if current.get(picture) is some(latest) and latest != fingerprint {
        retouched.get_or_insert(fingerprint, []).push(picture)
      }
    }
  }

  sizes = Set.of(known.keys().map(fingerprint => fingerprint.size))

  var view_paths = market_paths(known)
  vacated_paths = renames.vacated_paths(remembered, known).difference(view_paths)
  view_paths.add_all(vacated_paths)
  view_paths.extend(contracts.rights.filter_map(row => row.pattern.picture()?.market_path()))

  var views = Set<Text>()
  for path in view_paths { views.add(without_extension(path)) }
  for name, launches in contracts.launches {
    for _, launch in launches { views.extend(launch.views.map(view => "{name}/{view}")) }
  }

  Index {
    current,
    known,
    retouched,
    sizes,
    view_paths,
    views,
    vacated_paths,
    old_names: renames.old_names(remembered, known),
  }
}

// Returns what the next run has to remember.
pub fn Index.history(self, take markets: Set<Text>, is_held: Bool) -> History {
  old_names = if is_held { @old_names } else { Map() }
  History { pictures: @known, markets, vacated_paths: @vacated_paths, old_names }
}

// Returns the pictures that a `*` can stand for, including masters that couldn't be read.
pub fn Index.gallery(self, masters: master.Survey) -> Gallery {
  var pictures = Set.of(masters.failures.keys().filter_map(path => Picture.parse(path)))
  for _, names in @known { pictures.extend(names) }
  Gallery.new(pictures)
}

// In a held run, a `*` stands for the old names too.
pub fn Index.with_old_names(self, gallery: Gallery) -> Gallery {
  var pictures = Set.of(gallery.pictures)
  for _, names in @old_names { pictures.extend(names) }
  Gallery.new(pictures)
}

// Returns every product that has a view, even if the tables don't name it.
pub fn Index.products(self) -> List<Text> {
  Set.of(@views.map(view => copy view.cut('/').0)).keys().sorted()
}

// A file of any other size isn't a picture, and needn't be read.
pub fn Index.has_size(self, size: Int) -> Bool { @sizes.has(size) }

pub fn Index.identify(self, fingerprint: Fingerprint) -> [Picture] {
  from self

  // A size chart may have a name for every product, and as many copies in each market.
  claim never allocates

  @known.get(fingerprint) else []
}

// Returns the pictures that these bytes are an earlier version of.
pub fn Index.retouched_since(self, fingerprint: Fingerprint) -> [Picture] {
  from self
  claim never allocates

  @retouched.get(fingerprint) else []
}

// Returns the names that these bytes had at the last run that wasn't held, if they've lost any.
pub fn Index.old_names_of(self, fingerprint: Fingerprint) -> [Picture] {
  from self

  @old_names.get(fingerprint) else []
}

// Whether a shop would take the file at this path in a market for a view of a product.
pub fn Index.is_view_path(self, path: Str) -> Bool { @view_paths.has(path) }

const image_extensions: List<Text> = [
  "jpg", "jpeg", "png", "webp", "avif", "gif", "tif", "tiff", "heic",
]

// Whether this is a view's path but for its extension, which is another that images have.
pub fn Index.is_converted_path(self, path: Str) -> Bool {
  (view, some(extension)) = path.cut_last('.') else return false
  @views.has(view) and not @is_view_path(path) and image_extensions.has(extension.lower_ascii())
}
