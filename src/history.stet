// What earlier runs have seen. People tidy expired pictures out of the master folder and closed
// markets out of the tables, and the copies still have to be found.
import bytes { Bytes }
import io
import ./fingerprints { Fingerprint }
import ./pictures { Picture }

pub data History {
  pictures: Map<Fingerprint, List<Picture>> = Map(),
  markets: Set<Text> = Set(),
  // renames.stet explains these two.
  vacated_paths: Set<Text> = Set(),
  old_names: Map<Fingerprint, List<Picture>> = Map(),
}

History is Bytes {
  is_saved = true
  vacated_paths as "former_views"
}

pub const state_folder = ".seasons"
const path = ".seasons/history"

pub data Damaged { file: Text }

pub Damaged is Shown {
  fn text(self) -> LogLine { "{@file} is damaged, so restore it or remove it" }
}

pub fn load(root: io.Folder) -> History {
  saved = root.read(path) catch io.Error { reason: :missing, .. } { return History {} }
  bytes.try_decode<History>(saved) else fail Damaged { file: root.name_of(path) }
}

pub fn save(root: io.Folder, loaded: History, latest: History) {
  root.make_folders(state_folder)

  // The run that wrote it may have been killed before it could sync.
  if latest == loaded and root.exists(path) {
    root.sync(state_folder)
  } else {
    root.save(path, bytes.encode(latest))
  }
}
