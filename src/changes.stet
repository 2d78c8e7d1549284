// Every change to a market's folder is made here.
import io
import ./survey { Found }

// Fails if the file is no longer the one that was judged. It may have been renamed, or someone may
// have saved work of their own over it.
pub fn remove(root: io.Folder, market: Str, file: Found) {
  // Nothing but a copy of a master picture is ever destroyed.
  proved require not file.pictures.is_empty()

  path = "{market}/{file.path}"
  if root.stat(path) != file.stat { fail root.error(path, :changed) }
  root.remove(path)
}
