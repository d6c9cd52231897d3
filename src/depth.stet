// Recognizes a color that was stretched to eight bits from fewer, by the levels that it takes.
import ./levels { Levels }

// How many of the eight bits carry nothing of their own.
pub type LowBits = Int where 1 <= it <= 7

pub type Stretch =
  | copied(LowBits)  // The low bits are the same as the highest ones.
  | constant(LowBits, value: u8)  // They have one value in every pixel.
  | rounded(LowBits)  // The high bits were scaled up to 255, and rounded to the nearest.
  | rounded_down(LowBits)  // The same, but rounded down.

// A tile can fit several kinds of stretch at once, since they agree over parts of the range.
pub type Reading = unclear | full_depth | stretched(List<Stretch>)

// Fewer levels than this are as likely to be a drawing or text, such as black on white.
const min_levels = 4

// A level fits a stretch of k bits by a chance of 1 in 2^k, so each level after the first is k bits
// of evidence. This asks for a fit that random levels would give about once in 4,096 tries.
const min_evidence = 12

pub fn Stretch.allows(self, level: u8) -> Bool {
  match self {
    :copied(bits) => low_part(level, bits) == level >> (8 - bits)
    :constant(bits, value) => low_part(level, bits) == value
    :rounded(bits) => level == scaled(level, bits, :half_up)
    :rounded_down(bits) => level == scaled(level, bits, :floor)
  }
}

fn low_part(level: u8, bits: LowBits) -> u8 { level & (u8(0xff) >> (8 - bits)) }

// Scaling a value up to 255 leaves it in the high bits. So this scales the only value that could
// have made the level.
fn scaled(level: u8, bits: LowBits, rounding: Round) -> Int {
  Int(level >> bits).mul_div(255, 255 >> bits, rounding) else panic("a level fits in an Int")
}

const allowed_levels: Map<Stretch, Levels> = Map.of(all_stretches(), stretch => {
  (stretch, Levels.where_true(level => stretch.allows(level)))
})

fn all_stretches() -> List<Stretch> {
  var stretches = List<Stretch>()
  for bits in 1..8 {
    stretches.extend([:copied(bits), :rounded(bits), :rounded_down(bits)])
    for value in 0..1 << bits { stretches.push(:constant(bits, u8(value))) }
  }

  stretches
}

// Returns how many of the levels this stretch couldn't have made.
pub fn Stretch.misfits(self, levels: Levels) -> Size {
  levels.count_outside(allowed_levels.get(self) else panic("a constant fits in its bits"))
}

// Finds the smallest depth that fits all of a tile's levels, and every stretch from it that does.
pub fn read(levels: Levels) -> Reading {
  count = levels.count()
  if count < min_levels { return :unclear }

  // In every stretch the high bits decide the lowest. That settles most tiles of a photograph.
  if levels.has_twins() { return :full_depth }

  sample = levels.lowest() else panic("there are levels")
  for bits in reverse 1..8 {
    candidates = [
      Stretch.copied(bits),
      :constant(bits, low_part(sample, bits)),
      :rounded(bits),
      :rounded_down(bits),
    ]

    fitting = candidates.filter(stretch => stretch.misfits(levels) == 0)
    if fitting.is_empty() { continue }
    return if bits * (count - 1) >= min_evidence { :stretched(fitting) } else { :unclear }
  }

  :full_depth
}
