// Saves reading every picture on every run. Losing the cache costs only time.
import bytes { Bytes }
import file_details
import io
import system { FileTime }
import ./checksum
import ./fingerprints { Fingerprint }

// `changed` is the kernel's own time of change, which `cp -p` and `touch` can't set back.
data Stamp { path: Text, inode: Int, size: Int, modified: FileTime, changed: FileTime }

data Entries { by_stamp: Map<Stamp, Fingerprint> = Map() }

Entries is Bytes { is_saved = true }

pub type Cache { loaded: Entries, used: Entries }

const cache_path = ".seasons/cache"

// The coarsest clock that a disk has. A second edit within one tick would leave the same stamp.
const disk_tick = 2s

// A damaged fingerprint would be believed for good.
fn encode(entries: Entries) -> List<u8> { checksum.add(bytes.encode(entries)) }
fn decode(saved: [u8]) -> Entries? { bytes.try_decode<Entries>(try checksum.verify(saved)) }

// A cache that can't be read, for whatever reason, is built again.
pub fn Cache.load(root: io.Folder) -> Cache {
  saved = root.read(cache_path) catch _ { [] }
  Cache { loaded: decode(saved) else Entries {}, used: Entries {} }
}

pub fn Cache.fingerprint(edit self, folder: io.Folder, path: Str) -> Fingerprint {
  now = Clock.now()
  file = folder.open(path)
  details = file_details.metadata_of(file)
  stamp = Stamp {
    path,
    inode: details.inode,
    size: details.size,
    modified: details.modified,
    changed: details.changed,
  }

  fingerprint =
    @used.by_stamp.get(stamp) else @loaded.by_stamp.get(stamp) else fingerprints.of_file(file)
  if details.changed.moment() < now - disk_tick { @used.by_stamp[stamp] = fingerprint }
  fingerprint
}

// Keeps only the files that this run has seen.
pub fn Cache.save(self, root: io.Folder) {
  if @used != @loaded { root.save(cache_path, encode(@used)) }
}
