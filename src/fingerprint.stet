// A file's SHA-256, with checkpoints that let it be checked on all cores.
//
// A checkpoint is the hash's state after a whole segment of the file. If each segment leads from
// the checkpoint before it to its own, and the rest of the file leads from the last one to the
// digest, then that is the file's SHA-256. So no checkpoint is taken on trust.
part proofs/fingerprint

import codec
import cores
import io
import sha256 { Sha256 }
import ./file_parts
import ./sha_lanes { State, block_size, lanes }
import ./sha_standard

// Saved checkpoints are of no use if this changes.
pub const segment_size = 1 << 17
const checkpoint_size = 32

// How much of each segment is in memory at a time, as it's checked.
const step_size = 1 << 14
const step_blocks = step_size / block_size

// Where `Sha256.save_state` has the state's words, and the number of bytes that have been added.
const saved_words_at = 2
const saved_size_at = 34

// `sha256` is in hex. A checkpoint is eight words, each with its high byte first.
pub data Fingerprint { sha256: Text, checkpoints: List<u8> = [] }

pub spec fn is_hex(text: [u8]) -> Bool {
  every byte in text { byte is '0'..='9' | 'a'..='f' }
}

pub type Hasher { hash: Sha256, checkpoints: List<u8> = [] }

pub fn Hasher.new() -> Hasher { Hasher { hash: Sha256.new() } }

// Only a file's last segment may be short.
pub fn Hasher.add_segment(edit self, bytes: [u8]) {
  @hash.add(bytes)
  if bytes.size < segment_size { return }
  saved = @hash.save_state()
  for i in 0..8 {
    @checkpoints.put_be32(saved.load_le32(saved_words_at + 4 * i))
  }
}

pub fn Hasher.finish(self) -> Fingerprint {
  claim is_hex(result.sha256)

  Fingerprint { sha256: codec.hex(@hash.digest()), checkpoints: @checkpoints }
}

// The digest is std's SHA-256 of the contents, or is what std's hash ends with when it takes over
// from the standard's state after their whole segments. That the two agree is only tested.
pub spec fn is_digest_of(digest: Str, contents: [u8]) -> Bool {
  digest == codec.hex_of(sha256.sha256_of(contents)) or is_resumed_digest_of(digest, contents)
}

pub spec fn is_resumed_digest_of(digest: Str, contents: [u8]) -> Bool {
  whole = contents.size / segment_size * segment_size
  state = sha_standard.after_blocks(sha_lanes.first_state, contents, 0, whole / block_size)
  whole <= 1 << 56
    and resume(state, whole) is some(hash)
    and digest == codec.hex_of(hash.digest_after(contents[whole..]))
}

// Whether the file has this SHA-256. Checkpoints that are missing or wrong only cost time. If the
// work is spread over the cores, one of them first runs `meanwhile`.
pub fn Fingerprint.matches(self, file: io.File, meanwhile: concurrent fn() fails io.Error) -> Bool {
  claim never uses files except [files.read, meanwhile]

  // No checkpoints, however they were made, can get another file accepted.
  claim every contents: List<u8> {
    if succeeds and result and file_parts.holds(file.name, contents) {
      is_digest_of(@sha256, contents)
    }
  }

  @matches_by_checkpoints(file, meanwhile) or digest_in_order(file) == @sha256
}

fn digest_in_order(file: io.File) -> Text {
  claim every contents: List<u8> {
    if succeeds and io.holds(file.name, contents) {
      result == codec.hex_of(sha256.sha256_of(contents))
    }
  }

  var input = file.reader(), hash = Sha256.new()
  while input.fill(1) > 0 {
    invariant every contents: List<u8> {
      if io.holds(file.name, contents) {
        input.position() <= contents.size and hash.has_input(contents[..input.position()])
      }
    }

    hash.add(input.buffered())
    input.skip(input.buffered().size)
  }

  prove every contents: List<u8> {
    if io.holds(file.name, contents) { hash.digest_spec() == sha256.sha256_of(contents) }
  } by {
    hash.digest_matches_spec(contents)
  }

  codec.hex(hash.digest())
}

fn Fingerprint.matches_by_checkpoints(
  self,
  file: io.File,
  meanwhile: concurrent fn() fails io.Error,
) -> Bool {
  claim every contents: List<u8> {
    if succeeds and result and file_parts.holds(file.name, contents) {
      is_resumed_digest_of(@sha256, contents)
    }
  }

  size = file.size()
  segments = size / segment_size
  if @checkpoints.size != segments * checkpoint_size { return false }

  if segments > 0 and not @all_segments_match(file, segments, meanwhile) { return false }
  prove every contents: List<u8> {
    if file_parts.holds(file.name, contents) {
      @checkpoint(segments)
        == sha_standard.after_blocks(sha_lanes.first_state, contents, 0, segments * segment_blocks)
    }
  } by {
    groups_link_up(self, contents, segments)
  }

  rest = file.read_exact(segments * segment_size, size % segment_size) else return false
  hash = resume(@state_before(segments), segments * segment_size) else return false
  codec.hex(hash.digest_with(rest)) == @sha256
}

// What a core is given to do while a file is checked. A group has a segment for each lane.
type Role = run_meanwhile | check_group(Size)

fn Fingerprint.all_segments_match(
  self,
  file: io.File,
  segments: Size,
  meanwhile: concurrent fn() fails io.Error,
) -> Bool {
  claim every contents: List<u8> {
    if succeeds and result and file_parts.holds(file.name, contents) {
      every group in 0..segments.ceil_div(lanes) {
        @links_all(contents, group * lanes, min(lanes, segments - group * lanes))
      }
    }
  }

  checks = List.filled_by(segments.ceil_div(lanes), group => Role.check_group(group))
  roles = [Role.run_meanwhile] + checks
  verdicts = cores.map(roles, role => match role {
    :run_meanwhile => {
      meanwhile()
      true
    }
    :check_group(group) =>
      @segments_match(file, group * lanes, min(lanes, segments - group * lanes))
  })

  prove every contents: List<u8> {
    if file_parts.holds(file.name, contents) {
      every Fingerprint.segments_match(_, _, first, count) returned is_linked {
        not is_linked or @links_all(contents, first, count)
      }
    }
  }

  prove every i, role in roles {
    if role is :check_group(group) and verdicts[i] {
      Fingerprint.segments_match(
        first: group * lanes,
        count: min(lanes, segments - group * lanes),
      ) returned true
    }
  }

  prove every group in 0..segments.ceil_div(lanes) { roles[group + 1] == :check_group(group) }
  not verdicts.has(false)
}

// Whether each of `count` segments in a row leads from one checkpoint to the next.
fn Fingerprint.segments_match(self, file: io.File, first: Size, count: Size) -> Bool {
  require count <= lanes
  claim every contents: List<u8> {
    if succeeds and result and file_parts.holds(file.name, contents) {
      @links_all(contents, first, count)
    }
  }

  var states = [sha_lanes.first_state; lanes]
  for lane in 0..count { states[lane] = @state_before(first + lane) }

  // The spare block after each lane's part keeps them from competing for one set of the cache.
  var parts = List.filled(lanes * (step_size + block_size), u8(0))
  for step in 0..segment_size / step_size {
    invariant every contents: List<u8> {
      if file_parts.holds(file.name, contents) {
        every lane in 0..count {
          states[lane] == @state_within(contents, first + lane, step * step_blocks)
        }
      }
    }

    if not read_step(file, first * segment_size + step * step_size, count, edit parts) {
      return false
    }

    spec earlier = states
    sha_lanes.add_blocks(edit states, parts, step_blocks)
    prove every contents: List<u8> {
      if file_parts.holds(file.name, contents) {
        every lane in 0..count {
          states[lane] == @state_within(contents, first + lane, (step + 1) * step_blocks)
        }
      }
    } by {
      prove every lane in 0..count {
        states[lane] == @state_within(contents, first + lane, (step + 1) * step_blocks)
      } by {
        more_blocks(
          @checkpoint(first + lane),
          contents,
          (first + lane) * segment_size,
          step * step_blocks,
          parts,
          lane * (step_size + block_size),
          step_blocks,
        )
      }
    }
  }

  for lane in 0..count {
    if states[lane] != @state_before(first + lane + 1) { return false }
  }

  true
}

// Reads `step_size` bytes for each of the first lanes, a segment apart in the file.
fn read_step(file: io.File, at: Size, count: Size, edit parts: [u8]) -> Bool {
  claim every contents: List<u8> {
    if succeeds and result and file_parts.holds(file.name, contents) {
      every lane in 0..count {
        are_same_bytes(
          contents,
          at + lane * segment_size,
          parts,
          lane * (step_size + block_size),
          step_size,
        )
      }
    }
  }

  for lane in 0..count {
    edit part = parts.chunk(lane, step_size + block_size)[..step_size]
    if not file_parts.read(file, at + lane * segment_size, edit part) { return false }
  }

  true
}

fn Fingerprint.state_before(self, segment: Size) -> State {
  claim result == @checkpoint(segment)

  var state = sha_lanes.first_state
  if segment == 0 { return state }
  for i in 0..8 {
    state[i] = @checkpoints.load_be32((segment - 1) * checkpoint_size + 4 * i)
  }

  state
}

// Returns a hash that has reached this state after `size` bytes, which are whole blocks.
fn resume(state: State, size: Size) -> Sha256? {
  var saved = Sha256.new().save_state()
  for i in 0..8 { saved.store_le32(saved_words_at + 4 * i, state[i]) }
  saved.store_le64(saved_size_at, u64(size))
  Sha256.restore_state(saved)
}
