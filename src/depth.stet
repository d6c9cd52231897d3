// Recognizes a color that was stretched to eight bits from fewer, by the levels that it takes.
import ./levels { Levels }

// How many of the eight bits carry nothing of their own.
pub type LowBits = Int where 1 <= it <= 7

// The low bits are the same as the highest ones, or have one value in every pixel.
pub type Stretch = copied(LowBits) | constant(LowBits, value: u8)

// A tile can fit both kinds of stretch at once, since its high bits are often constant too.
pub type Reading = unclear | full_depth | stretched(List<Stretch>)

// Fewer levels than this are as likely to be a drawing or text, such as black on white.
const min_levels = 4

// A level fits a stretch of k bits by a chance of 1 in 2^k, so each level after the first is k bits
// of evidence. This asks for a fit that random levels would give about once in 4,096 tries.
const min_evidence = 12

pub fn Stretch.allows(self, level: u8) -> Bool {
  match self {
    :copied(bits) => low_part(level, bits) == level >> (8 - bits)
    :constant(bits, value) => low_part(level, bits) == value
  }
}

fn low_part(level: u8, bits: LowBits) -> u8 { level & (u8(0xff) >> (8 - bits)) }

const allowed_levels: Map<Stretch, Levels> = Map.of(all_stretches(), stretch => {
  (stretch, Levels.where_true(level => stretch.allows(level)))
})

fn all_stretches() -> List<Stretch> {
  var stretches = List<Stretch>()
  for bits in 1..8 {
    stretches.push(:copied(bits))
    for value in 0..1 << bits { stretches.push(:constant(bits, u8(value))) }
  }

  stretches
}

// Returns how many of the levels this stretch couldn't have made.
pub fn Stretch.misfits(self, levels: Levels) -> Size {
  levels.count_outside(allowed_levels.get(self) else panic("a constant fits in its bits"))
}

// Finds the most low bits that are constant or copied in every one of a tile's levels.
pub fn read(levels: Levels) -> Reading {
  count = levels.count()
  if count < min_levels { return :unclear }
  sample = levels.lowest() else panic("there are levels")

  for bits in reverse 1..8 {
    candidates = [Stretch.copied(bits), :constant(bits, low_part(sample, bits))]
    fitting = candidates.filter(stretch => stretch.misfits(levels) == 0)
    if fitting.is_empty() { continue }
    return if bits * (count - 1) >= min_evidence { :stretched(fitting) } else { :unclear }
  }

  :full_depth
}
