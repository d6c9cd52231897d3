// The code works on words, and the claims are about levels.
part of levels

pub proof fn Levels.within_by_level(self, other: Levels) {
  claim @is_within(other) == every level: u8 {
    if @has(level) { other.has(level) }
  }
}

proof fn count_by_bit(word: u64) {
  claim word.count_ones() == range_list(0, 64).count(k => has_bit(word, k))
}

proof fn count_by_word(levels: Levels, i: Int) {
  require 0 <= i < 4
  claim levels.words[i].count_ones()
    == range_list(64 * i, 64 * i + 64).count(level => levels.has(u8(level)))

  count_by_bit(levels.words[i])
  prove every n in 0..=64 {
    range_list(0, n).count(k => has_bit(levels.words[i], k))
      == range_list(64 * i, 64 * i + n).count(level => levels.has(u8(level)))
  }
}

proof fn count_by_level(levels: Levels) {
  claim levels.words[0].count_ones()
      + levels.words[1].count_ones()
      + levels.words[2].count_ones()
      + levels.words[3].count_ones()
    == range_list(0, 256).count(level => levels.has(u8(level)))

  // Each word is counted by itself.
  count_by_word(levels, 0)
  count_by_word(levels, 1)
  count_by_word(levels, 2)
  count_by_word(levels, 3)
}

proof fn count_outside_by_level(levels: Levels, other: Levels) {
  claim (levels.words[0] & ~other.words[0]).count_ones()
      + (levels.words[1] & ~other.words[1]).count_ones()
      + (levels.words[2] & ~other.words[2]).count_ones()
      + (levels.words[3] & ~other.words[3]).count_ones()
    == range_list(0, 256).count(i => levels.has(u8(i)) and not other.has(u8(i)))

  (a, b) = (levels.words, other.words)
  outside = Levels { words: [a[0] & ~b[0], a[1] & ~b[1], a[2] & ~b[2], a[3] & ~b[3]] }
  count_by_level(outside)
  prove every level: u8 {
    outside.has(level) == (levels.has(level) and not other.has(level))
  }
}

proof fn none_outside(levels: Levels, other: Levels) {
  claim (range_list(0, 256).count(i => levels.has(u8(i)) and not other.has(u8(i))) == 0)
    == levels.is_within(other)

  levels.within_by_level(other)
  prove every level: u8 { range_list(0, 256)[Int(level)] == level }
}
