// SHA-256's compression function (FIPS 180-4), on 16 separate messages at once. With AVX-512 that's
// three times as fast as the processor's SHA instructions are on one.
import cpu/simd512
import ./sha_standard

pub const lanes = 16
pub const block_size = 64

// The eight words that a hash carries from one block to the next.
pub type State = [u32; 8]

pub const first_state: State = [
  0x6a09_e667, 0xbb67_ae85, 0x3c6e_f372, 0xa54f_f53a,
  0x510e_527f, 0x9b05_688c, 0x1f83_d9ab, 0x5be0_cd19,
]

pub const round_constants: [u32; 64] = [
  0x428a_2f98, 0x7137_4491, 0xb5c0_fbcf, 0xe9b5_dba5,
  0x3956_c25b, 0x59f1_11f1, 0x923f_82a4, 0xab1c_5ed5,
  0xd807_aa98, 0x1283_5b01, 0x2431_85be, 0x550c_7dc3,
  0x72be_5d74, 0x80de_b1fe, 0x9bdc_06a7, 0xc19b_f174,
  0xe49b_69c1, 0xefbe_4786, 0x0fc1_9dc6, 0x240c_a1cc,
  0x2de9_2c6f, 0x4a74_84aa, 0x5cb0_a9dc, 0x76f9_88da,
  0x983e_5152, 0xa831_c66d, 0xb003_27c8, 0xbf59_7fc7,
  0xc6e0_0bf3, 0xd5a7_9147, 0x06ca_6351, 0x1429_2967,
  0x27b7_0a85, 0x2e1b_2138, 0x4d2c_6dfc, 0x5338_0d13,
  0x650a_7354, 0x766a_0abb, 0x81c2_c92e, 0x9272_2c85,
  0xa2bf_e8a1, 0xa81a_664b, 0xc24b_8b70, 0xc76c_51a3,
  0xd192_e819, 0xd699_0624, 0xf40e_3585, 0x106a_a070,
  0x19a4_c116, 0x1e37_6c08, 0x2748_774c, 0x34b0_bcb5,
  0x391c_0cb3, 0x4ed8_aa4a, 0x5b9c_ca4f, 0x682e_6ff3,
  0x748f_82ee, 0x78a5_636f, 0x84c8_7814, 0x8cc7_0208,
  0x90be_fffa, 0xa450_6ceb, 0xbef9_a3f7, 0xc671_78f2,
]

type Row = [u32; lanes]

// `messages` has a part of equal size for each lane. This adds the first `blocks` blocks of each
// part to that lane's state.
pub simd fn add_blocks(edit states: [State; lanes], messages: [u8], blocks: Size) {
  require blocks * block_size <= messages.size / lanes
  claim every k in 0..lanes {
    states[k]
      == sha_standard.after_blocks((old states)[k], messages, k * (messages.size / lanes), blocks)
  }

  simd512.enable()
  var state = by_word(states)
  for number in 0..blocks {
    invariant every k in 0..lanes {
      lane_of(state, k, 0)
        == sha_standard.after_blocks(states[k], messages, k * (messages.size / lanes), number)
    }

    add_block(edit state, messages, number)
  }

  set_by_lane(edit states, state)
}

// Lane k's eight words, in the order of their names after this many rounds.
spec fn lane_of(rows: [Row; 8], k: Int, rounds: Int) -> State {
  if k < 0 or k >= lanes or rounds < 0 or rounds > 16 { return first_state }
  [
    rows[(16 - rounds) % 8][k],
    rows[(17 - rounds) % 8][k],
    rows[(18 - rounds) % 8][k],
    rows[(19 - rounds) % 8][k],
    rows[(20 - rounds) % 8][k],
    rows[(21 - rounds) % 8][k],
    rows[(22 - rounds) % 8][k],
    rows[(23 - rounds) % 8][k],
  ]
}

spec fn block_of(messages: [u8], k: Int, number: Int) -> [u8] {
  sha_standard.block_at(messages, k * (messages.size / lanes) + number * block_size)
}

inline fn by_word(states: [State; lanes]) -> [Row; 8] {
  claim every k in 0..lanes { lane_of(result, k, 0) == states[k] }

  var state = [[u32(0); lanes]; 8]
  for i in 0..8 {
    for k in 0..lanes { state[i][k] = states[k][i] }
  }

  state
}

inline fn set_by_lane(edit states: [State; lanes], state: [Row; 8]) {
  claim every k in 0..lanes { lane_of(state, k, 0) == states[k] }

  for i in 0..8 {
    for k in 0..lanes { states[k][i] = state[i][k] }
  }
}

inline fn add_block(edit state: [Row; 8], messages: [u8], number: Size) {
  claim every k in 0..lanes {
    lane_of(state, k, 0)
      == sha_standard.after_block(lane_of(old state, k, 0), block_of(messages, k, number))
  }

  var schedule = first_words(messages, number), working = copy state
  for quarter in 0..4 {
    invariant is_at_round(working, schedule, state, messages, number, quarter, 0)

    for i in 0..16 {
      invariant is_at_round(working, schedule, state, messages, number, quarter, i)

      spec (working_before, schedule_before) = (working, schedule)
      round(edit working, i, round_constants[quarter * 16 + i], schedule[i])
      if quarter < 3 { extend(edit schedule, i) }

      prove if quarter < 3 {
        every k in 0..lanes {
          schedule[i][k] == sha_standard.word(block_of(messages, k, number), quarter * 16 + i + 16)
        }
      }
    }
  }

  add_rows(edit state, working)
}

inline fn add_rows(edit state: [Row; 8], working: [Row; 8]) {
  claim every i in 0..8 {
    every k in 0..lanes { state[i][k] == (old state)[i][k] +% working[i][k] }
  }

  for i in 0..8 {
    for k in 0..lanes { state[i][k] = state[i][k] +% working[i][k] }
  }
}

// Round i of this quarter is next. The schedule's earlier words are already the next quarter's.
spec fn is_at_round(
  working: [Row; 8],
  schedule: [Row; 16],
  state: [Row; 8],
  messages: [u8],
  number: Int,
  quarter: Int,
  i: Int,
) -> Bool {
  every k in 0..lanes {
    block = block_of(messages, k, number)
    block.size == block_size
      and lane_of(working, k, i)
        == sha_standard.after_rounds(lane_of(state, k, 0), block, quarter * 16 + i)
      and every j in 0..16 {
        t = quarter * 16 + j + if j < i { 16 } else { 0 }
        t >= 64 or schedule[j][k] == sha_standard.word(block, t)
      }
  }
}

inline fn first_words(messages: [u8], number: Size) -> [Row; 16] {
  claim every k in 0..lanes {
    block_of(messages, k, number).size == block_size and every i in 0..16 {
      result[i][k] == sha_standard.word(block_of(messages, k, number), i)
    }
  }

  var words = [[u32(0); 16]; lanes], schedule = [[u32(0); lanes]; 16]
  for lane in 0..lanes {
    block = messages[lane * (messages.size / lanes) + number * block_size..][..block_size]
    for i in 0..16 { words[lane][i] = block.load_be32(4 * i) }
  }

  for i in 0..16 {
    for k in 0..lanes { schedule[i][k] = words[k][i] }
  }

  schedule
}

// The eight words stay where they are, and it's their names that move by one in each round.
inline fn round(edit working: [Row; 8], i: Size, constant: u32, word: Row) {
  require i < 16
  claim every k in 0..lanes {
    lane_of(working, k, i + 1)
      == sha_standard.after_round(lane_of(old working, k, i), constant, word[k])
  }

  for k in 0..lanes {
    invariant every j in 0..k {
      lane_of(working, j, i + 1)
        == sha_standard.after_round(lane_of(old working, j, i), constant, word[j])
    }

    invariant every j in k..lanes {
      every row in 0..8 { working[row][j] == (old working)[row][j] }
    }

    (a, b, c) = (working[(16 - i) % 8][k], working[(17 - i) % 8][k], working[(18 - i) % 8][k])
    (e, f, g) = (working[(20 - i) % 8][k], working[(21 - i) % 8][k], working[(22 - i) % 8][k])
    (d, h) = (working[(19 - i) % 8][k], working[(23 - i) % 8][k])
    (next_a, next_e) = mix([a, b, c, d, e, f, g, h], constant, word[k])
    working[(19 - i) % 8][k] = next_e
    working[(23 - i) % 8][k] = next_a
  }
}

// Returns the two words that a round changes.
inline fn mix(state: State, constant: u32, word: u32) -> (u32, u32) {
  claim sha_standard.after_round(state, constant, word)
    == [result.0, state[0], state[1], state[2], result.1, state[4], state[5], state[6]]

  [a, b, c, d, e, f, g, h] = state
  choice = g ^ (e & (f ^ g))
  majority = (a & b) | (c & (a | b))
  prove choice == (e & f) ^ (~e & g) and majority == (a & b) ^ (a & c) ^ (b & c) by bits
  sum = h +% constant +% word +% choice +% rotations(e, 6, 11, 25)
  (sum +% (rotations(a, 2, 13, 22) +% majority), d +% sum)
}

inline fn rotations(x: u32, first: Int, second: Int, third: Int) -> u32 {
  x.rotate_right(first) ^ x.rotate_right(second) ^ x.rotate_right(third)
}

// Replaces word i with the one for 16 rounds later.
inline fn extend(edit schedule: [Row; 16], i: Size) {
  require i < 16
  claim every j in 0..16 { j == i or schedule[j] == (old schedule)[j] }
  claim every k in 0..lanes {
    schedule[i][k] == sha_standard.next_word(
      schedule[(i + 14) % 16][k],
      schedule[(i + 9) % 16][k],
      schedule[(i + 1) % 16][k],
      (old schedule)[i][k],
    )
  }

  for k in 0..lanes {
    (x, y) = (schedule[(i + 1) % 16][k], schedule[(i + 14) % 16][k])
    schedule[i][k] = schedule[i][k]
      +% (x.rotate_right(7) ^ x.rotate_right(18) ^ (x >> 3))
      +% schedule[(i + 9) % 16][k]
      +% (y.rotate_right(17) ^ y.rotate_right(19) ^ (y >> 10))
  }
}
