// Begins a saved file with a checksum, so that damage isn't believed.
import crc

pub fn add(body: [u8]) -> List<u8> { concat([crc.crc32(0, body).be_bytes(), body]) }

// Returns what was saved, or none if it's damaged.
pub fn verify(saved: [u8]) -> [u8]? {
  checksum = try saved.be32(0)
  if crc.crc32(0, saved[4..]) != checksum { return none }
  saved[4..]
}
