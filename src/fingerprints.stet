// A picture is recognized by its bytes, so renaming a copy doesn't hide it.
import io
import sha256

pub data Fingerprint { size: Int, digest: [u8; 32] }

pub fn of_file(file: io.File) -> Fingerprint {
  var hash = sha256.Sha256.new()
  file.fail_if_changed(() => file.read_with(piece => hash.add(piece)))
  Fingerprint { size: hash.size(), digest: hash.digest() }
}
