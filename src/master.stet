// The master folder, which is only ever read.
import cores
import io
import sha256
import system
import tasks
import ./cache { Cache }
import ./fingerprints { Fingerprint }
import ./pictures { Picture, is_name }

// How long removals wait for the master folder.
pub const patience = 1m

fn is_product_or_shoot(path: Str) -> Bool {
  names = path.split('/').list()
  names.size <= 2 and names.all(is_name) and path != "lost+found"
}

// An empty file isn't a picture, or every empty file in a market would pass for a copy of it.
pub fn list_pictures(folder: io.Folder, on_failure: fn(Str, io.Error)) -> List<Picture> {
  folder
    .walk(enter: is_product_or_shoot, on_failure: (path, e) => on_failure(path, e))
    .filter(entry => entry.stat.kind is :file and entry.stat.size > 0)
    .filter_map(entry => Picture.parse(entry.name))
}

pub data Survey {
  pictures: Map<Picture, Fingerprint> = Map(),
  failures: Map<Text, io.Error> = Map(),  // by their path in the master folder, which itself is ""
}

// Whether a failure kept the survey from seeing if this picture is still there.
pub fn Survey.has_missed(self, picture: Picture) -> Bool {
  paths: List<Text> = [
    "",
    picture.product,
    "{picture.product}/{picture.shoot}",
    picture.master_path(),
  ]
  paths.any(path => @failures.has(path))
}

// Finds the fingerprint of every picture that can be read.
pub fn survey(top: Path, edit cache: Cache) -> Survey {
  folder = io.Folder.open_to_read(top)
  var found = Survey {}
  for picture in list_pictures(folder, (path, e) => { found.failures[path] = e }) {
    fingerprint = cache.fingerprint(folder, picture.master_path()) catch e {
      if e.reason is :canceled { fail e }
      found.failures[picture.master_path()] = e
      continue
    }

    found.pictures[picture] = fingerprint
  }

  found
}

pub data Hung {}

pub Hung is Shown {
  fn text(self) -> LogLine {
    "the master folder has stopped answering, so copies were left undone"
  }
}

// Each piece has its own time limit, so a large picture on a slow disk isn't taken for a hang.
const max_piece_size = 4 * 1024 * 1024

// The file is opened for each piece, since even closing it could hang.
fn read_piece(top: Path, picture: Picture, at: Int, size: Int) -> List<u8> {
  tasks.limit_waits(patience, () => cores.without_blocking(() => {
    folder = io.Folder.open_to_read(top)
    path = picture.master_path()

    // A picture that's still being uploaded would be copied with its end missing.
    if folder.is_open_for_writing(path) == true { fail folder.error(path, :busy) }
    file = folder.open(path)
    if file.size() != size { fail file.error(:changed) }
    file.read_exact(at, min(size - at, max_piece_size)) else fail file.error(:changed)
  })) catch cores.Interrupted(_) {
    fail Hung {}
  }
}

pub fn failure(top: Path, picture: Picture, reason: system.FsError) -> io.Error {
  io.error("{top}/{picture.product}/{picture.shoot}/{picture.file_name()}", reason)
}

// Passes a picture on in pieces, and then fails unless they had the expected fingerprint.
pub fn read_picture(
  top: Path,
  picture: Picture,
  expected: Fingerprint,
  pass_on: fn([u8]) fails io.Error,
) {
  var hash = sha256.Sha256.new()
  for at in 0..expected.size by max_piece_size {
    piece = read_piece(top, picture, at, expected.size)
    hash.add(piece)
    pass_on(piece)
  }

  if hash.digest() != expected.digest { fail failure(top, picture, :changed) }
}
