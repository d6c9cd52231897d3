// The set of values that one color takes, with a bit for each of the 256.
part proofs/levels

pub data Levels { words: [u64; 4] = [0; 4] }

pub spec fn Levels.has(self, level: u8) -> Bool {
  has_bit(@words[Int(level) / 64], Int(level) % 64)
}

pub fn Levels.contains(self, level: u8) -> Bool {
  claim result == @has(level)

  (@words[Int(level) / 64] >> (Int(level) % 64)) & 1 == 1
}

pub fn Levels.where_true(is_member: fn(u8) -> Bool) -> Levels {
  claim every level: u8 { result.has(level) == is_member(level) }

  var levels = Levels {}
  for level in 0..256 {
    invariant every done: u8 { levels.has(done) == (done < level and is_member(done)) }

    if is_member(u8(level)) { levels.add(u8(level)) }
  }

  levels
}

fn Levels.add(edit self, level: u8) {
  claim every other: u8 { @has(other) == ((old self).has(other) or other == level) }

  @words[Int(level) / 64] |= u64(1) << (Int(level) % 64)
}

// Adds the levels that are over `below` and under `above`.
pub fn Levels.add_between(edit self, below: u8, above: u8) {
  claim every level: u8 {
    @has(level) == ((old self).has(level) or below < level < above)
  }

  for next in Int(below) + 1..Int(above) { @add(u8(next)) }
}

pub fn Levels.count(self) -> Size {
  claim result == range_list(0, 256).count(level => @has(u8(level)))

  proof count_by_level(self)
  @words.sum(word => word.count_ones())
}

pub fn Levels.lowest(self) -> u8? {
  claim if result is some(level) { @has(level) }

  at = try @words.find_where(word => word != 0)
  u8(at * 64 + @words[at].trailing_zeros())
}

pub fn Levels.without_ends(self) -> Levels {
  claim every level: u8 { result.has(level) == (@has(level) and 0 < level < 255) }

  Levels { words: [@words[0] & ~u64(1), @words[1], @words[2], @words[3] & ~(u64(1) << 63)] }
}

// Whether any two of the levels differ only in their lowest bit.
pub fn Levels.has_twins(self) -> Bool {
  claim if result {
    any level: u8 { @has(level) and @has(level ^ 1) }
  }

  @words.any(word => (word & (word >> 1) & 0x5555_5555_5555_5555) != 0)
}

pub spec fn Levels.is_within(self, other: Levels) -> Bool {
  every i in 0..4 { (@words[i] & ~other.words[i]) == 0 }
}

pub fn Levels.add_all(edit self, other: Levels) {
  claim every level: u8 { @has(level) == ((old self).has(level) or other.has(level)) }
  claim every bound: Levels {
    @is_within(bound) == ((old self).is_within(bound) and other.is_within(bound))
  }

  for i in 0..4 { @words[i] |= other.words[i] }
}

pub fn Levels.shared_with(self, other: Levels) -> Levels {
  claim every level: u8 { result.has(level) == (@has(level) and other.has(level)) }

  var shared = Levels {}
  for i in 0..4 { shared.words[i] = @words[i] & other.words[i] }
  shared
}

// Returns how many of these levels aren't in `other`.
pub fn Levels.count_outside(self, other: Levels) -> Size {
  claim result == range_list(0, 256).count(i => @has(u8(i)) and not other.has(u8(i)))
  claim (result == 0) == @is_within(other)

  proof count_outside_by_level(self, other)
  proof none_outside(self, other)
  var count = 0
  for i in 0..4 { count += (@words[i] & ~other.words[i]).count_ones() }
  count
}

test "a set has the levels that it was made from" (some_levels: List<u8>, more: List<u8>) {
  var levels = Levels.where_true(level => some_levels.has(level))
  other = Levels.where_true(level => more.has(level))
  expect levels.count() == Set.of(some_levels).size
  expect more.all(level => levels.contains(level) == some_levels.has(level))
  expect levels.lowest() == some_levels.min()
  expect levels.without_ends().count() == Set.of(some_levels).count(level => 0 < level < 255)
  expect levels.has_twins() == some_levels.any(level => some_levels.has(level ^ 1))
  expect levels.count_outside(other) == Set.of(some_levels).count(level => not more.has(level))
  expect levels.shared_with(other).count() == Set.of(some_levels).count(level => more.has(level))

  levels.add_all(other)
  expect levels.count() == Set.of(some_levels + more).size
}
