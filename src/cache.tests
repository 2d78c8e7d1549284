import system { FakeDisk }
import tasks

with Fs, Disk, FileInfo, FileControl = FakeDisk.new()

fn cache_front(root: io.Folder, age: Duration) -> Fingerprint {
  root.make_folders(".seasons")
  root.save("front.jpg", "first")
  _ = tasks.sleep(age)
  var cache = Cache.load(root)
  fingerprint = cache.fingerprint(root, "front.jpg")
  cache.save(root)
  fingerprint
}

test "a later run doesn't read a file again, unless it was too new to trust" {
  root = io.Folder.open_or_create("markets")
  age = each(1s, 1m)
  first = cache_front(root, age)
  reads = Disk.read_at_yielding.calls.size

  var cache = Cache.load(root)
  expect cache.fingerprint(root, "front.jpg") == first
  expect (Disk.read_at_yielding.calls.size == reads) == (age == 1m)
}

test "an edit is noticed though it keeps the size and puts the time back" {
  root = io.Folder.open_or_create("markets")
  first = cache_front(root, 1m)
  file = root.open_to_write("front.jpg")
  modified = file.stat().modified
  file.write_at(0, "other")
  file_details.set_metadata(file, modified: modified)

  var cache = Cache.load(root)
  expect cache.fingerprint(root, "front.jpg") != first
}

test "a damaged cache is built again" {
  root = io.Folder.open_or_create("markets")
  first = cache_front(root, 1m)
  root.save(cache_path, "garbage")

  var cache = Cache.load(root)
  expect cache.fingerprint(root, "front.jpg") == first
}

test "whichever byte of the cache is damaged, a file keeps its fingerprint" {
  root = io.Folder.open_or_create("markets")
  first = cache_front(root, 1m)
  var saved = root.read(cache_path)
  saved[each(0..saved.size)] ^= 1
  root.save(cache_path, saved)

  var cache = Cache.load(root)
  expect cache.fingerprint(root, "front.jpg") == first
}
