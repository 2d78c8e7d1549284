// Every change to a market's folder is made here.
import io
import ./fingerprints { Fingerprint }
import ./master
import ./pictures { Picture }
import ./survey { Found }

// Fails if the file is no longer the one that was judged. It may have been renamed, or someone may
// have saved work of their own over it.
fn remove_if_unchanged(root: io.Folder, path: Str, judged: io.Stat) {
  if root.stat(path) != judged { fail root.error(path, :changed) }
  root.remove(path)
}

// `true` is for a durable change, which a power cut won't undo.
spec fn was_removed(path: Str) -> Bool { io.Folder.remove(_, path, true) returned _ }

pub fn remove(root: io.Folder, market: Str, file: Found) {
  // Nothing but a copy of a master picture is ever destroyed.
  proved require not file.pictures.is_empty()
  claim if succeeds { was_removed("{market}/{file.path}") }
  claim before io.Folder.remove(_, removed, _) { removed == "{market}/{file.path}" }
  claim never uses files except [files.read, io.Folder.remove]

  remove_if_unchanged(root, "{market}/{file.path}", file.stat)
}

const set_aside_folder = ".seasons/set-aside"

// Moves a file out of the market without losing it, and returns its new path below the root.
pub fn set_aside(root: io.Folder, market: Str, file: Found) -> Text {
  spec source = "{market}/{file.path}"
  claim if succeeds {
    io.Folder.rename_new(from: source, durable: true) returned _ or was_removed(source)
  }

  claim before io.Folder.remove(_, removed, _) {
    io.Folder.copy_file(from: removed, durable: true) returned _
  }

  path = "{market}/{file.path}"
  first_choice = "{set_aside_folder}/{path}"
  root.make_folders(first_choice.cut_last('/').0)

  var destination = first_choice, copies = 1
  while root.stat(destination) is not none {
    copies += 1
    destination = "{first_choice}.{copies}"
  }

  root.rename_new(path, destination) catch io.Error { reason: :cross_device, .. } {
    root.copy_file(path, destination)
    remove_if_unchanged(root, path, file.stat)
  }

  destination
}

// Copies wait here until the whole set has arrived. It's inside the market's folder, which may be a
// disk of its own, so that a rename can put them in place.
pub const staging = ".seasons-incoming"

pub fn clear_staging(root: io.Folder, market: Str) {
  claim before io.Folder.remove_tree(_, removed, _) { removed == "{market}/{staging}" }
  claim never uses files except [io.Folder.remove_tree]

  root.remove_tree("{market}/{staging}")
}

// Fails unless the copy has the expected fingerprint, since a later hunt wouldn't recognize it.
pub fn stage(
  root: io.Folder,
  market: Str,
  picture: Picture,
  master_folder: Path,
  expected: Fingerprint,
) {
  root.make_folders(market)
  root.make_folders("{market}/{staging}", durable: false)
  draft = root.create_new("{market}/{staging}/{picture.file_name()}", replacing: none)
  master.read_picture(master_folder, picture, expected, piece => draft.add(piece))
  draft.sync()
}

// Moves staged pictures into the product's folder, and replaces nothing.
pub fn publish(root: io.Folder, market: Str, product: Str, pictures: [Picture]) {
  // A run may have been killed between a removal and its sync. A power cut could then bring that
  // picture back, beside these. A file that was set aside isn't safely gone until the folder that
  // it went to is synced too.
  claim before io.Folder.rename_new(_, _, _, _, _) {
    io.Folder.sync(_, "{market}/{product}") returned _
      and io.Folder.sync(_, "{set_aside_folder}/{market}/{product}") called
  }

  // Only these pictures appear, and only in this market.
  claim before io.Folder.rename_new(_, source, destination, _, _) {
    any picture in pictures {
      source == "{market}/{staging}/{picture.file_name()}"
        and destination == "{market}/{product}/{picture.file_name()}"
    }
  }

  claim never uses files except [io.Folder.make_folders, io.Folder.sync, io.Folder.rename_new]

  folder = "{market}/{product}"
  root.make_folders(folder)

  // Nothing can have been moved to a folder that can't be reached.
  root.sync("{set_aside_folder}/{folder}") catch e {
    if e.reason is not :not_folder | :link | :denied { fail e }
  }

  root.sync(folder)
  for picture in pictures {
    name = picture.file_name()
    root.rename_new("{market}/{staging}/{name}", "{folder}/{name}", durable: false)
  }

  root.sync(folder)
}
