import random
import ./picture { Format }
import ./samples { SmallSide }

// `step` gives the difference between line i and the next, at one place along them.
fn plain_lines(count: Int, length: Int, colors: Int, step: fn(Int, Int, Int) -> Int) -> Lines {
  var lines = Lines { count, changes: 0, sharp_changes: 0 }
  for i in 0..count - 1 {
    for along in 0..length {
      for color in 0..colors {
        size = step(i, along, color).abs()
        if size > 0 { lines.changes |= u32(1) << i }
        if size > 2 { lines.sharp_changes |= u32(1) << i }
      }
    }
  }

  lines
}

fn plain_tile(picture: Picture, left: Int, top: Int) -> Tile {
  width = min(32, picture.shape.width - left)
  height = min(32, picture.shape.height - top)
  colors = if picture.shape.format is :gray { 1 } else { 3 }

  var levels = [Levels {}; 3]
  for color in 0..colors {
    var seen = Set<u8>()
    for y in top..top + height {
      for x in left..left + width { seen.add(samples.sample_at(picture, x, y, color)) }
    }

    levels[color] = Levels.where_true(level => seen.has(level))
  }

  columns = plain_lines(width, height, colors, (x, y, color) => {
    Int(samples.sample_at(picture, left + x + 1, top + y, color))
      - samples.sample_at(picture, left + x, top + y, color)
  })

  rows = plain_lines(height, width, colors, (y, x, color) => {
    Int(samples.sample_at(picture, left + x, top + y + 1, color))
      - samples.sample_at(picture, left + x, top + y, color)
  })

  Tile { columns, rows, levels }
}

// The specks are sparse, so that some lines change and others don't.
test "the vector code measures what a plain loop does" (
  width: SmallSide,
  height: SmallSide,
  format: Format,
  rarity: u8,
  is_faint: Bool,
  seed: u64,
) {
  var rng = random.new(seed)
  spread = if is_faint { 7 } else { 256 }
  picture = samples.draw(width, height, format, (_, _, _) => {
    if rng.below(Int(rarity) + 1) == 0 { u8(128 + rng.below(spread) - spread / 2) } else { 128 }
  })

  var expected = List<Tile>()
  for top in 0..height by 32 {
    for left in 0..width by 32 { expected.push(plain_tile(picture, left, top)) }
  }

  expect measure(picture) == expected
}

fn is_flat(format: Format, sample: fn(Int, Int, Int) -> Int) -> Bool {
  measure(samples.draw(32, 32, format, (x, y, channel) => u8(sample(x, y, channel))))[0].is_flat()
}

test "a tile is flat until a color steps by 3" {
  expect is_flat(:rgb, (_, _, channel) => channel * 100)
  expect is_flat(:gray, (x, y, _) => 2 * x + 2 * y)
  expect is_flat(:rgba, (x, y, channel) => if channel == 3 { x * y % 256 } else { 0 })
  expect not is_flat(:gray, (x, _, _) => 3 * x)
  expect not is_flat(:rgb, (_, y, channel) => if y == 31 and channel == 2 { 3 } else { 0 })
}
