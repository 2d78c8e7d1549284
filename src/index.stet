// Which bytes are which picture.
import ./fingerprints { Fingerprint }
import ./pictures { Picture }

pub type Index {
  pub readonly current: Map<Picture, Fingerprint>,
  // One photograph may be filed under several names, as when it shows two products.
  pub readonly known: Map<Fingerprint, List<Picture>>,
  sizes: Set<Int>,
}

pub fn Index.new(take current: Map<Picture, Fingerprint>) -> Index {
  var known = Map<Fingerprint, List<Picture>>()
  for picture, fingerprint in current { known.get_or_insert(fingerprint, []).push(picture) }
  sizes = Set.of(known.keys().map(fingerprint => fingerprint.size))
  Index { current, known, sizes }
}

// A file of any other size isn't a picture, and needn't be read.
pub fn Index.has_size(self, size: Int) -> Bool { @sizes.has(size) }

pub fn Index.identify(self, fingerprint: Fingerprint) -> List<Picture> {
  @known.get(fingerprint) else []
}
