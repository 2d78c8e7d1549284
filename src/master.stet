// The master folder, which is only ever read.
import io
import ./cache { Cache }
import ./fingerprints { Fingerprint }
import ./pictures { Picture, is_name }

fn is_product_or_shoot(path: Str) -> Bool {
  names = path.split('/').list()
  names.size <= 2 and names.all(is_name) and path != "lost+found"
}

// An empty file isn't a picture, or every empty file in a market would pass for a copy of it.
pub fn list_pictures(folder: io.Folder, on_failure: fn(io.Error)) -> List<Picture> {
  folder
    .walk(enter: is_product_or_shoot, on_failure: (_, e) => on_failure(e))
    .filter(entry => entry.stat.kind is :file and entry.stat.size > 0)
    .filter_map(entry => Picture.parse(entry.name))
}

pub data Survey { pictures: Map<Picture, Fingerprint> = Map(), failures: List<io.Error> = [] }

// Finds the fingerprint of every picture that can be read.
pub fn survey(top: Path, edit cache: Cache) -> Survey {
  folder = io.Folder.open_to_read(top)
  var found = Survey {}
  for picture in list_pictures(folder, e => found.failures.push(e)) {
    fingerprint = cache.fingerprint(folder, picture.master_path()) catch e {
      if e.reason is :canceled { fail e }
      found.failures.push(e)
      continue
    }

    found.pictures[picture] = fingerprint
  }

  found
}

// A picture that's still being uploaded would be copied with its end missing.
pub fn open_picture(top: Path, picture: Picture) -> io.File {
  folder = io.Folder.open_to_read(top)
  path = picture.master_path()
  if folder.is_open_for_writing(path) == true { fail folder.error(path, :busy) }
  folder.open(path)
}
