// If each segment leads from one checkpoint to the next, the last is the state after all of them.
part of fingerprint

const segment_blocks = segment_size / block_size

// The state that the checkpoints give for the start of a segment.
spec fn Fingerprint.checkpoint(self, segment: Int) -> State {
  opaque
  at = (segment - 1) * checkpoint_size
  if at < 0 or at + checkpoint_size > @checkpoints.size { return sha_lanes.first_state }
  b = @checkpoints
  [
    b.load_be32(at),
    b.load_be32(at + 4),
    b.load_be32(at + 8),
    b.load_be32(at + 12),
    b.load_be32(at + 16),
    b.load_be32(at + 20),
    b.load_be32(at + 24),
    b.load_be32(at + 28),
  ]
}

spec fn Fingerprint.state_within(self, contents: [u8], segment: Int, blocks: Int) -> State {
  sha_standard.after_blocks(@checkpoint(segment), contents, segment * segment_size, blocks)
}

spec fn Fingerprint.links_all(self, contents: [u8], first: Int, count: Int) -> Bool {
  opaque
  every segment in first..first + count {
    @state_within(contents, segment, segment_blocks) == @checkpoint(segment + 1)
  }
}

spec fn are_same_bytes(a: [u8], a_start: Int, b: [u8], b_start: Int, size: Int) -> Bool {
  0 <= size
    and 0 <= a_start
    and a_start + size <= a.size
    and 0 <= b_start
    and b_start + size <= b.size
    and a[a_start..a_start + size] == b[b_start..b_start + size]
}

// Hashing goes on in the same way from a copy of the next blocks.
proof fn more_blocks(
  state: State,
  bytes: [u8],
  start: Int,
  done: Int,
  copied: [u8],
  at: Int,
  count: Int,
) {
  require done >= 0,
    count >= 0,
    are_same_bytes(bytes, start + done * block_size, copied, at, count * block_size)
  claim sha_standard.after_blocks(state, bytes, start, done + count) == sha_standard.after_blocks(
    sha_standard.after_blocks(state, bytes, start, done),
    copied,
    at,
    count,
  )

  if count > 0 {
    more_blocks(state, bytes, start, done, copied, at, count - 1)
    prove sha_standard.block_at(bytes, start + (done + count - 1) * block_size)
      == sha_standard.block_at(copied, at + (count - 1) * block_size)
  }
}

proof fn groups_link_up(expected: Fingerprint, contents: [u8], segments: Int) {
  require 0 <= segments, segments * segment_size <= contents.size
  require every group in 0..segments.ceil_div(lanes) {
    expected.links_all(contents, group * lanes, min(lanes, segments - group * lanes))
  }

  claim expected.checkpoint(segments)
    == sha_standard.after_blocks(sha_lanes.first_state, contents, 0, segments * segment_blocks)

  prove every segment in 0..segments {
    expected.state_within(contents, segment, segment_blocks) == expected.checkpoint(segment + 1)
  } by {
    group = segment / lanes
    prove expected.links_all(contents, group * lanes, min(lanes, segments - group * lanes))
  }

  segments_link_up(expected, contents, segments)
}

proof fn segments_link_up(expected: Fingerprint, contents: [u8], segments: Int) {
  require 0 <= segments,
    segments * segment_size <= contents.size,
    expected.links_all(contents, 0, segments)
  claim expected.checkpoint(segments)
    == sha_standard.after_blocks(sha_lanes.first_state, contents, 0, segments * segment_blocks)

  if segments > 0 {
    last = segments - 1
    segments_link_up(expected, contents, last)
    more_blocks(
      sha_lanes.first_state,
      contents,
      0,
      last * segment_blocks,
      contents,
      last * segment_size,
      segment_blocks,
    )
  }
}
