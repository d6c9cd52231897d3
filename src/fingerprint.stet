// A file's SHA-256.
import codec
import io
import sha256

// A file is hashed in segments of this size, of which the last may be shorter.
pub const segment_size = 1 << 17

// `sha256` is in hex.
pub data Fingerprint { sha256: Text }

pub type Hasher { hash: sha256.Sha256 }

pub fn Hasher.new() -> Hasher { Hasher { hash: sha256.Sha256.new() } }
pub fn Hasher.add_segment(edit self, bytes: [u8]) { @hash.add(bytes) }
pub fn Hasher.finish(self) -> Fingerprint { Fingerprint { sha256: codec.hex(@hash.digest()) } }

pub fn matches(file: io.File, expected: Fingerprint) -> Bool {
  var hash = sha256.Sha256.new()
  file.read_with(chunk => hash.add(chunk))
  codec.hex(hash.digest()) == expected.sha256
}
