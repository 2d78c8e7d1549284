// A picture is recognized by its bytes, so renaming a copy doesn't hide it.
import io
import sha256

pub data Fingerprint { size: Int, digest: [u8; 32] }

// Reads a whole file, and passes each piece on as it goes.
pub fn read_through(file: io.File, pass_on: fn([u8]) fails io.Error) -> Fingerprint {
  var hash = sha256.Sha256.new()
  file.fail_if_changed(() => file.read_with(piece => {
    hash.add(piece)
    pass_on(piece)
  }))

  Fingerprint { size: hash.size(), digest: hash.digest() }
}
