// Recognizes a color that was stretched to eight bits from fewer, by the levels that it takes.
part proofs/depth

import ./levels { Levels }

const max_low_bits = 6

// How many of the eight bits carry nothing of their own. That leaves a depth of 2 to 7.
pub type LowBits = Int where 1 <= it <= max_low_bits

pub type Stretch =
  | copied(LowBits)  // The low bits are the same as the highest ones.
  | constant(LowBits, value: u8)  // They have one value in every pixel that isn't clipped.
  | rounded(LowBits)  // The high bits were scaled up to 255, and rounded to the nearest.
  | rounded_down(LowBits)  // The same, but rounded down.

// A tile can fit several kinds of stretch at once, since they agree over parts of the range.
pub type Reading = unclear | full_depth | stretched(List<Stretch>)

// Fewer levels than this are as likely to be a drawing or text, such as black on white.
const min_levels = 4

// A level fits a stretch of k bits by a chance of 1 in 2^k, so each level after the first is k bits
// of evidence. This asks for a fit that random levels would give about once in 4,096 tries.
const min_evidence = 12

pub spec fn Stretch.low_bits(self) -> Int {
  match self {
    :copied(bits) | :constant(bits, _) | :rounded(bits) | :rounded_down(bits) => bits
  }
}

// The level that this stretch turns a value into, which has the bits that aren't low.
pub spec fn Stretch.level_of(self, value: Int) -> Int {
  depth = 8 - @low_bits()
  largest = (1 << depth) - 1
  match self {
    // The value is written eight times in a row, and the first eight bits are kept.
    :copied(_) => (value * (((1 << (8 * depth)) - 1) / largest)) >> (8 * depth - 8)
    :constant(bits, fill) => (value << bits) + fill
    :rounded(_) => (2 * value * 255 + largest) / (2 * largest)
    :rounded_down(_) => value * 255 / largest
  }
}

// A constant that doesn't fit in the low bits is no stretch.
pub spec fn Stretch.is_valid(self) -> Bool {
  if self is :constant(bits, fill) { fill < 1 << bits }
}

// Any stretch can make 0 and 255, since levels that would go beyond those are clipped to them.
pub spec fn Stretch.makes(self, level: u8) -> Bool {
  opaque
  level is 0 | 255
    or @is_valid() and any value in 0..1 << (8 - @low_bits()) { @level_of(value) == level }
}

pub spec fn Stretch.fits(self, levels: Levels) -> Bool {
  every level: u8 {
    if levels.has(level) { @makes(level) }
  }
}

// A stretch from a smaller depth fits these levels.
pub spec fn Stretch.is_outdone(self, levels: Levels) -> Bool {
  any smaller: Stretch { smaller.low_bits() > @low_bits() and smaller.fits(levels) }
}

// Whether a tile with these levels shows the stretch. This has its own copy of NOTES.md's numbers.
pub spec fn shows(levels: Levels, stretch: Stretch) -> Bool {
  levels.count() >= 4
    and stretch.low_bits() * (levels.count() - 1) >= 12
    and stretch.fits(levels)
    and not stretch.is_outdone(levels)
}

pub spec fn has_full_depth(levels: Levels) -> Bool {
  levels.count() >= 4 and every stretch: Stretch { not stretch.fits(levels) }
}

pub fn Stretch.allows(self, level: u8) -> Bool {
  claim result == @makes(level)

  proof makes_by_high_bits(self, level)
  match self {
    :copied(bits) => low_part(level, bits) == level >> (8 - bits)
    :constant(bits, value) => low_part(level, bits) == value or level is 0 | 255
    :rounded(bits) => level == scaled(level, bits, :half_up)
    :rounded_down(bits) => level == scaled(level, bits, :floor)
  }
}

fn low_part(level: u8, bits: LowBits) -> u8 {
  claim result == Int(level) % (1 << bits)

  level & (u8(0xff) >> (8 - bits))
}

// Scaling a value up to 255 leaves it in the high bits. So this scales the only value that could
// have made the level.
fn scaled(level: u8, bits: LowBits, rounding: Round) -> Int {
  Int(level >> bits).mul_div(255, 255 >> bits, rounding) else panic("a level fits in an Int")
}

type LevelTable { by_stretch: Map<Stretch, Levels> }
  claim every stretch, levels in @by_stretch { stretch.makes_just(levels) }

const allowed_levels = LevelTable.new()

fn LevelTable.new() -> LevelTable {
  LevelTable { by_stretch: Map.of(all_stretches(), stretch => (stretch, stretch.levels())) }
}

fn Stretch.levels(self) -> Levels {
  claim @makes_just(result)

  Levels.where_true(level => @allows(level))
}

spec fn Stretch.makes_just(self, levels: Levels) -> Bool {
  every level: u8 { levels.has(level) == @makes(level) }
}

fn all_stretches() -> List<Stretch> {
  var stretches = List<Stretch>()
  for bits in 1..=max_low_bits {
    stretches.extend([:copied(bits), :rounded(bits), :rounded_down(bits)])
    for value in 0..1 << bits { stretches.push(:constant(bits, u8(value))) }
  }

  stretches
}

// Returns how many of the levels this stretch couldn't have made.
pub fn Stretch.misfits(self, levels: Levels) -> Size {
  claim (result == 0) == @fits(levels)
  claim result == range_list(0, 256).count(i => levels.has(u8(i)) and not @makes(u8(i)))

  allowed = allowed_levels.by_stretch.get(self) else panic("a constant fits in its bits")
  prove @makes_just(allowed)
  proof levels.within_by_level(allowed)
  levels.count_outside(allowed)
}

// Rule 12 of NOTES.md. Whether or not a tile has 0 and 255, a stretch has as many misfits there.
pub proof fn clipping_is_no_misfit(stretch: Stretch, levels: Levels, clipped: Levels) {
  require every level: u8 {
    if 0 < level < 255 { clipped.has(level) == levels.has(level) }
  }

  claim stretch.misfits(clipped) == stretch.misfits(levels)
}

// Whether this many levels could all fit this stretch by chance, if `maker` made them. Each level
// after the first is as many bits of evidence as this stretch has more low bits.
pub fn Stretch.could_fit_by_chance(self, level_count: Size, maker: Stretch) -> Bool {
  claim result == ((@low_bits() - maker.low_bits()) * (level_count - 1) < 12)

  (maker.depth() - @depth()) * (level_count - 1) < min_evidence
}

pub fn Stretch.depth(self) -> Int {
  match self {
    :copied(bits) | :constant(bits, _) | :rounded(bits) | :rounded_down(bits) => 8 - bits
  }
}

// Finds the smallest depth that fits all of a tile's levels, and every stretch from it that does.
pub fn read(levels: Levels) -> Reading {
  claim every stretch: Stretch {
    (result is :stretched(shown) and shown.has(stretch)) == shows(levels, stretch)
  }

  claim if result is :stretched(shown) { shown.size > 0 }
  claim (result is :full_depth) == has_full_depth(levels)

  count = levels.count()
  if count < min_levels { return :unclear }

  // In every stretch the high bits decide the lowest, unless a level is clipped. That settles most
  // tiles of a photograph.
  unclipped = levels.without_ends()
  if unclipped.has_twins() {
    prove every stretch: Stretch { not stretch.fits(levels) } by { twins_misfit(stretch, levels) }
    return :full_depth
  }

  sample = unclipped.lowest() else panic("only two levels can be clipped")
  for bits in reverse 1..=max_low_bits {
    invariant every stretch: Stretch {
      if stretch.low_bits() > bits { not stretch.fits(levels) }
    }

    candidates = [
      Stretch.copied(bits),
      :constant(bits, low_part(sample, bits)),
      :rounded(bits),
      :rounded_down(bits),
    ]

    fitting = candidates.filter(stretch => stretch.misfits(levels) == 0)
    prove every stretch: Stretch {
      fitting.has(stretch) == (stretch.low_bits() == bits and stretch.fits(levels))
    } by {
      only_one_value(stretch, sample)
      makes_by_high_bits(stretch, sample)
    }

    if fitting.is_empty() { continue }
    return if bits * (count - 1) >= min_evidence { :stretched(fitting) } else { :unclear }
  }

  :full_depth
}
