import system { FakeDisk }
import ./samples { picture }

with Fs, Disk, FileInfo, FileControl = FakeDisk.new()

test "a file that was saved over since it was judged isn't removed" {
  Fs.files["markets/uk/hero.jpg"] = copy "expired".bytes
  root = io.Folder.open_to_edit("markets")
  stat = root.stat("uk/hero.jpg") else panic("it was just written")
  root.save("uk/hero.jpg", "new art")

  file = Found { path: "hero.jpg", stat, pictures: [picture("coat/beach/front.jpg")] }
  expect remove(root, "uk", file) fails io.Error { reason: :changed, .. }
  expect root.read_text("uk/hero.jpg") == "new art"
}

test "a master that was replaced since it was fingerprinted isn't staged" {
  root = io.Folder.open_or_create("markets")
  io.make_folders("master/coat/beach")
  path: Path = "master/coat/beach/front.jpg"
  io.save(path, "first")
  expected = fingerprints.of_file(io.open(path))
  io.save(path, each("other", "first and more", "fir"))

  front = picture("coat/beach/front.jpg")
  expect stage(root, "uk", front, "master", expected) fails io.Error { reason: :changed, .. }
}
