// A file's SHA-256, with checkpoints that let it be checked on all cores.
//
// A checkpoint is the hash's state after a whole segment of the file. If each segment leads from
// the checkpoint before it to its own, and the rest of the file leads from the last one to the
// digest, then that is the file's SHA-256. So no checkpoint is taken on trust.
import codec
import cores
import io
import sha256 { Sha256 }
import ./file_parts
import ./sha_lanes { State, block_size, lanes }

// Saved checkpoints are of no use if this changes.
pub const segment_size = 1 << 17
const checkpoint_size = 32

// How much of each segment is in memory at a time, as it's checked.
const step_size = 1 << 14

// Where `Sha256.save_state` has the state's words, and the number of bytes that have been added.
const saved_words_at = 2
const saved_size_at = 34

// `sha256` is in hex. A checkpoint is eight words, each with its high byte first.
pub data Fingerprint { sha256: Text, checkpoints: List<u8> = [] }

pub spec fn is_hex(text: [u8]) -> Bool {
  every byte in text { byte is '0'..='9' | 'a'..='f' }
}

pub type Hasher { hash: Sha256, checkpoints: List<u8> = [] }

pub fn Hasher.new() -> Hasher { Hasher { hash: Sha256.new() } }

// Only a file's last segment may be short.
pub fn Hasher.add_segment(edit self, bytes: [u8]) {
  @hash.add(bytes)
  if bytes.size < segment_size { return }
  saved = @hash.save_state()
  for i in 0..8 {
    @checkpoints.put_be32(saved.load_le32(saved_words_at + 4 * i))
  }
}

pub fn Hasher.finish(self) -> Fingerprint {
  claim is_hex(result.sha256)

  Fingerprint { sha256: codec.hex(@hash.digest()), checkpoints: @checkpoints }
}

// Whether the file has this SHA-256. Checkpoints that are missing or wrong only cost time. If the
// work is spread over the cores, one of them first runs `meanwhile`.
pub fn Fingerprint.matches(self, file: io.File, meanwhile: concurrent fn() fails io.Error) -> Bool {
  if @matches_by_checkpoints(file, meanwhile) { return true }
  var hash = Sha256.new()
  file.read_with(chunk => hash.add(chunk))
  codec.hex(hash.digest()) == @sha256
}

fn Fingerprint.matches_by_checkpoints(
  self,
  file: io.File,
  meanwhile: concurrent fn() fails io.Error,
) -> Bool {
  size = file.size()
  segments = size / segment_size
  if @checkpoints.size != segments * checkpoint_size { return false }

  if segments > 0 {
    verdicts = cores.map(List.filled_by(1 + segments.ceil_div(lanes), i => i - 1), group => {
      if group >= 0 {
        return @segments_match(file, group * lanes, min(lanes, segments - group * lanes))
      }

      meanwhile()
      true
    })

    if verdicts.has(false) { return false }
  }

  rest = file.read_exact(segments * segment_size, size % segment_size) else return false
  hash = resume(@state_before(segments), segments * segment_size) else return false
  codec.hex(hash.digest_with(rest)) == @sha256
}

// Whether each of `count` segments in a row leads from one checkpoint to the next.
fn Fingerprint.segments_match(self, file: io.File, first: Size, count: Size) -> Bool {
  require count <= lanes

  var states = [sha_lanes.first_state; lanes]
  for lane in 0..count { states[lane] = @state_before(first + lane) }

  // The spare block after each lane's part keeps them from competing for one set of the cache.
  var parts = List.filled(lanes * (step_size + block_size), u8(0))
  for at in 0..segment_size by step_size {
    for lane in 0..count {
      edit part = parts.chunk(lane, step_size + block_size)[..step_size]
      if not file_parts.read(file, (first + lane) * segment_size + at, edit part) { return false }
    }

    sha_lanes.add_blocks(edit states, parts, step_size / block_size)
  }

  for lane in 0..count {
    if states[lane] != @state_before(first + lane + 1) { return false }
  }

  true
}

fn Fingerprint.state_before(self, segment: Size) -> State {
  var state = sha_lanes.first_state
  if segment == 0 { return state }
  for i in 0..8 {
    state[i] = @checkpoints.load_be32((segment - 1) * checkpoint_size + 4 * i)
  }

  state
}

// Returns a hash that has reached this state after `size` bytes, which are whole blocks.
fn resume(state: State, size: Size) -> Sha256? {
  var saved = Sha256.new().save_state()
  for i in 0..8 { saved.store_le32(saved_words_at + 4 * i, state[i]) }
  saved.store_le64(saved_size_at, u64(size))
  Sha256.restore_state(saved)
}
