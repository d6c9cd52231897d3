// The set of values that one color takes, with a bit for each of the 256.

pub data Levels { words: [u64; 4] = [0; 4] }

pub spec fn Levels.has(self, level: u8) -> Bool {
  has_bit(@words[Int(level) / 64], Int(level) % 64)
}

pub fn Levels.where_true(is_member: fn(u8) -> Bool) -> Levels {
  var levels = Levels {}
  for level in 0..256 {
    if is_member(u8(level)) { levels.words[level / 64] |= u64(1) << (level % 64) }
  }

  levels
}

pub fn Levels.count(self) -> Size { @words.sum(word => word.count_ones()) }

pub fn Levels.lowest(self) -> u8? {
  at = try @words.find_where(word => word != 0)
  u8(at * 64 + @words[at].trailing_zeros())
}

// Whether any two of the levels differ only in their lowest bit.
pub fn Levels.has_twins(self) -> Bool {
  @words.any(word => (word & (word >> 1) & 0x5555_5555_5555_5555) != 0)
}

pub spec fn Levels.is_within(self, other: Levels) -> Bool {
  every i in 0..4 { (@words[i] & ~other.words[i]) == 0 }
}

pub fn Levels.add_all(edit self, other: Levels) {
  claim every bound: Levels {
    @is_within(bound) == ((old self).is_within(bound) and other.is_within(bound))
  }

  for i in 0..4 { @words[i] |= other.words[i] }
}

// Returns how many of these levels aren't in `other`.
pub fn Levels.count_outside(self, other: Levels) -> Size {
  claim (result == 0) == @is_within(other)

  var count = 0
  for i in 0..4 { count += (@words[i] & ~other.words[i]).count_ones() }
  count
}

test "a set has the levels that it was made from" (some_levels: List<u8>, more: List<u8>) {
  var levels = Levels.where_true(level => some_levels.has(level))
  other = Levels.where_true(level => more.has(level))
  expect levels.count() == Set.of(some_levels).size
  expect levels.lowest() == some_levels.min()
  expect levels.has_twins() == some_levels.any(level => some_levels.has(level ^ 1))
  expect levels.count_outside(other) == Set.of(some_levels).count(level => not more.has(level))

  levels.add_all(other)
  expect levels.count() == Set.of(some_levels + more).size
}
