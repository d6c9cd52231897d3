// Makes pictures for the other modules' tests.
import random
import ./gaps
import ./levels { Levels }
import ./picture { Format, Picture, Shape }
import ./survey { Survey }
import ./tiles

// Wide enough for a whole block or two whole tiles, and part of the next.
pub type SmallSide = Int where 1 <= it <= 70

// `sample` is given x, y and the channel.
pub fn draw(width: Int, height: Int, format: Format, sample: fn(Int, Int, Int) -> u8) -> Picture {
  var pixels = List<u8>()
  for y in 0..height {
    for x in 0..width {
      for channel in 0..format.channels { pixels.push(sample(x, y, channel)) }
    }
  }

  Picture { shape: Shape { width, height, format }, pixels }
}

pub fn noise(width: Int, height: Int, format: Format, seed: u64) -> Picture {
  var rng = random.new(seed)
  draw(width, height, format, (_, _, _) => u8(rng.below(256)))
}

pub fn sample_at(picture: Picture, x: Int, y: Int, channel: Int) -> u8 {
  picture.pixels[(y * picture.shape.width + x) * picture.shape.format.channels + channel]
}

// The black-and-white RGB picture that has a gray one's levels.
pub fn in_rgb(levels: Picture) -> Picture {
  draw(levels.shape.width, levels.shape.height, :rgb, (x, y, _) => sample_at(levels, x, y, 0))
}

// The picture whose channels are these gray ones.
pub fn interleaved(format: Format, channels: [Picture]) -> Picture {
  shape = channels[0].shape
  draw(shape.width, shape.height, format, (x, y, channel) => sample_at(channels[channel], x, y, 0))
}

// The PGM or PPM file of a gray or RGB picture.
pub fn netpbm(picture: Picture) -> List<u8> {
  kind = if picture.shape.format is :gray { "P5" } else { "P6" }
  concat(["{kind} {picture.shape.width} {picture.shape.height} 255\n", picture.pixels])
}

// What was done to a part of a picture, which starts as noise.
pub table History | letter: u8 {
  untouched       | '.'
  blank           | ' '
  gradient        | '/'
  two_tone        | 'x'  // One edge, between black and white.
  copied_bits     | 'c'  // Five bits, with the high ones copied.
  zeroed_bits     | 'z'  // Four bits, and then zeros.
  doubled         | '2'
  tripled         | '3'
  doubled_rows    | '='
  zeroed_doubled  | 'b'
  dim             | '-'  // Forty levels in a row.
  raised          | '^'  // The same range, after its contrast was raised 1.5 times.
  raised_doubled  | 'w'  // Only the columns are doubled.
}

pub fn History.sample(self, x: Int, y: Int, channel: Int) -> u8 {
  match self {
    :untouched => speck(x, y, channel)
    :blank => 128
    :gradient => u8(x % 32 / 2 * 2 + y % 32 / 2 * 2)
    :two_tone => if x % 32 < 9 { 0 } else { 255 }
    :copied_bits => (speck(x, y, channel) & 0xf8) | (speck(x, y, channel) >> 5)
    :zeroed_bits => speck(x, y, channel) & 0xf0
    :doubled => speck(x / 2, y / 2, channel)
    :tripled => speck(x / 3, y / 3, channel)
    :doubled_rows => speck(x, y / 2, channel)
    :zeroed_doubled => speck(x / 2, y / 2, channel) & 0xf0
    :dim => 100 + speck(x, y, channel) % 40
    :raised => 100 + speck(x, y, channel) % 27 * 3 / 2
    :raised_doubled => History.raised.sample(x / 2, y, channel)
  }
}

// Noise that depends only on its place.
fn speck(x: Int, y: Int, channel: Int) -> u8 {
  mixed = u64((y << 24) + (x << 2) + channel) *% 0x9e37_79b9_7f4a_7c15
  u8(((mixed ^ (mixed >> 29)) *% 0xbf58_476d_1ce4_e5b9) >> 56)
}

// Draws a tile for each History's letter in the plan. A bar ends a row of tiles.
pub fn collage(plan: Str, format: Format = :gray) -> Picture {
  rows = plan.split('|').map(row => {
    row.bytes.map(
      letter => History.all.first_where(h => h.letter == letter) else panic("no letter")
    )
  })

  draw(32 * rows[0].size, 32 * rows.size, format, (x, y, channel) => {
    rows[y / 32][x / 32].sample(x, y, channel)
  })
}

// The plan of one row of tiles.
pub fn plan_of(histories: [History]) -> Text {
  histories.map(history => "{Char(history.letter)}").join("")
}

// Draws a gray picture one pixel high, with a tile that repeats each list of levels.
pub fn strip(tile_levels: [List<u8>]) -> Picture {
  draw(32 * tile_levels.size, 1, :gray, (x, _, _) => {
    levels = tile_levels[x / 32]
    levels[x % 32 % levels.size]
  })
}

pub fn all_levels() -> List<u8> { List.filled_by(256, level => u8(level)) }

pub fn listed(levels: Levels) -> List<u8> { all_levels().filter(level => levels.contains(level)) }

// How many bits a color had before it was stretched.
pub type Depth = Int where 1 <= it <= 7

// The ways to stretch a color to eight bits. `filling` sets the low bits to those of its byte.
pub type Way = copying | filling(u8) | rounding | rounding_down

// Returns every level that this way makes from a depth, lowest first. It shares nothing with the
// code that recognizes them.
pub fn Way.levels(self, depth: Depth) -> List<u8> {
  step = 1 << (8 - depth)
  List.filled_by(1 << depth, value => {
    scaled = F64(value * 255) / F64((1 << depth) - 1)
    level = match self {
      :copying => value.to_radix(2, depth).repeat(8)[..8].parse_digits(2).map(bits => Int(bits))
      :filling(fill) => value * step + Int(fill) % step
      :rounding => scaled.round().to_int()
      :rounding_down => scaled.floor().to_int()
    }

    u8(level else panic("a level is a number"))
  })
}

// Returns each way that can make all of these levels from a depth. Any of them can make 0 and 255.
pub fn ways_to_make(levels: [u8], depth: Depth) -> List<Way> {
  unclipped = levels.filter(level => level != 0 and level != 255)
  fill = u8(Int(unclipped.first() else 0) % (1 << (8 - depth)))
  [Way.copying, :filling(fill), :rounding, :rounding_down].filter(way => {
    made = way.levels(depth)
    unclipped.all(level => made.has(level))
  })
}

// Picks a tile's worth of levels. As in a photo, they're from one part of the range. They may skip
// some, which can make them fit a smaller depth too, and may be clipped at either end.
pub fn some_of(levels: [u8], edit rng: random.Rng) -> List<u8> {
  (first, stride) = (rng.below(levels.size), 1 << rng.below(3))
  var picked = List.filled_by(1 + rng.below(32), i => levels[(first + i * stride) % levels.size])
  if rng.below(4) == 0 { picked[0] = 0 }
  if rng.below(4) == 0 { picked[picked.size - 1] = 255 }
  picked
}

pub fn survey_of(picture: Picture, finds_gaps: Bool = false) -> Survey {
  usage = if finds_gaps { some(gaps.measure(picture)) } else { none }
  survey.of(picture.shape, tiles.measure(picture), usage)
}

// Draws a row of tiles, of which the last is cut. In each color, most tiles keep to one set of
// levels and the others to another. Some are flat, enlarged or show a smaller depth.
pub fn patchwork(format: Format, seed: u64) -> Picture {
  var rng = random.new(seed)
  sets = List.filled_by(2 * format.channels, _ => {
    (first, percent) = (60 + rng.below(6), [100, 100, 130, 150, 200, 250][rng.below(6)])
    List.filled_by(8 + rng.below(12), i => u8(first + i * percent / 100))
  })

  count = 2 + rng.below(9)
  choices = List.filled_by(count * format.channels, _ => Int(rng.below(5) == 0))
  kinds = List.filled_by(count, _ => rng.below(10))
  offset = rng.below(1000)
  draw(32 * count - rng.below(12), 8, format, (x, y, channel) => {
    levels = sets[2 * channel + choices[x / 32 * format.channels + channel]]
    match kinds[x / 32] {
      0 => u8(60 + 2 * (x % 32 + y))
      1 => levels[speck(x / 2, y + offset, channel) % levels.size]
      else => levels[speck(x, y + offset, channel) % levels.size]
    }
  })
}
