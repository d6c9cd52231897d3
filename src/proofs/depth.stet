// The code tests a level by its own high bits, and the claims ask whether any value makes it.
part of depth

// Every stretch leaves its value in the high bits.
proof fn only_one_value(stretch: Stretch, level: u8) {
  claim stretch.makes(level)
    == (level is 0 | 255
      or stretch.is_valid() and stretch.level_of(Int(level) >> stretch.low_bits()) == level)

  if stretch.is_valid() {
    prove every value in 0..1 << (8 - stretch.low_bits()) {
      stretch.level_of(value) >> stretch.low_bits() == value
    }
  }
}

proof fn makes_by_high_bits(stretch: Stretch, level: u8) {
  claim if stretch is :copied(bits) {
    stretch.makes(level) == (Int(level) % (1 << bits) == level >> (8 - bits))
  }

  claim if stretch is :constant(bits, fill) {
    stretch.makes(level) == (Int(level) % (1 << bits) == fill or level is 0 | 255)
  }

  claim if stretch is :rounded(bits) {
    stretch.makes(level) == (Int(level >> bits).mul_div(255, 255 >> bits, :half_up) == Int(level))
  }

  claim if stretch is :rounded_down(bits) {
    stretch.makes(level) == (Int(level >> bits).mul_div(255, 255 >> bits, :floor) == Int(level))
  }

  only_one_value(stretch, level)
  if stretch is :copied(bits) {
    prove (stretch.level_of(Int(level) >> bits) == level)
      == (Int(level) % (1 << bits) == level >> (8 - bits))
  }

  if stretch is :rounded(bits) {
    prove Int(level >> bits).mul_div(255, 255 >> bits, :half_up)
        == stretch.level_of(Int(level) >> bits) by {
      cases bits
    }
  }
}

proof fn twins_misfit(stretch: Stretch, levels: Levels) {
  require any level: u8 {
    1 < level < 254 and levels.has(level) and levels.has(level ^ 1)
  }

  claim not stretch.fits(levels)

  prove every level: u8 {
    not (1 < level < 254 and stretch.makes(level) and stretch.makes(level ^ 1))
  } by {
    only_one_value(stretch, level)
    only_one_value(stretch, level ^ 1)
    prove Int(level) >> stretch.low_bits() == Int(level ^ 1) >> stretch.low_bits()
  }
}
