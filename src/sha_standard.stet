// SHA-256's compression function as FIPS 180-4 (6.2.2) gives it, for claims about `sha_lanes`.
import ./sha_lanes { State, block_size, round_constants }

// The state after `count` blocks of the bytes, from `start` on.
pub spec fn after_blocks(state: State, bytes: [u8], start: Int, count: Int) -> State {
  if count <= 0 { return state }
  after_block(
    after_blocks(state, bytes, start, count - 1),
    block_at(bytes, start + (count - 1) * block_size),
  )
}

pub spec fn block_at(bytes: [u8], at: Int) -> [u8] {
  if 0 <= at and at + block_size <= bytes.size { bytes[at..at + block_size] } else { [] }
}

pub spec fn after_block(state: State, block: [u8]) -> State {
  opaque
  [a, b, c, d, e, f, g, h] = after_rounds(state, block, 64)
  [
    state[0] +% a,
    state[1] +% b,
    state[2] +% c,
    state[3] +% d,
    state[4] +% e,
    state[5] +% f,
    state[6] +% g,
    state[7] +% h,
  ]
}

pub spec fn after_rounds(state: State, block: [u8], count: Int) -> State {
  if count <= 0 or count > 64 { return state }
  after_round(
    after_rounds(state, block, count - 1),
    round_constants[count - 1],
    word(block, count - 1),
  )
}

pub spec fn after_round(state: State, constant: u32, scheduled: u32) -> State {
  opaque
  [a, b, c, d, e, f, g, h] = state
  big_sigma0 = a.rotate_right(2) ^ a.rotate_right(13) ^ a.rotate_right(22)
  big_sigma1 = e.rotate_right(6) ^ e.rotate_right(11) ^ e.rotate_right(25)
  t1 = h +% big_sigma1 +% ((e & f) ^ (~e & g)) +% constant +% scheduled
  t2 = big_sigma0 +% ((a & b) ^ (a & c) ^ (b & c))
  [t1 +% t2, a, b, c, d +% t1, e, f, g]
}

// Word t of the block's schedule.
pub spec fn word(block: [u8], t: Int) -> u32 {
  if t < 0 or block.size != block_size { return 0 }
  if t < 16 { return block.load_be32(4 * t) }
  next_word(word(block, t - 2), word(block, t - 7), word(block, t - 15), word(block, t - 16))
}

pub spec fn next_word(back2: u32, back7: u32, back15: u32, back16: u32) -> u32 {
  opaque
  sigma0 = back15.rotate_right(7) ^ back15.rotate_right(18) ^ (back15 >> 3)
  sigma1 = back2.rotate_right(17) ^ back2.rotate_right(19) ^ (back2 >> 10)
  sigma1 +% back7 +% sigma0 +% back16
}
