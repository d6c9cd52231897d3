// Cuts a picture into tiles, and measures each one. Only colors are measured, and not alpha.
part proofs/tiles

import masks
import parallel
import ./levels { Levels }
import ./picture { Picture, Shape }

pub const side = 32
pub const max_colors = 3

// A step is sharp if it's larger than this, and a tile is flat if it has no sharp step.
const gentle_step = 2

// Tiles at the right and bottom edges may be smaller than `side`.
pub type LineCount = Int where 1 <= it <= side

// A tile's columns, or its rows. A step is the difference, in one color, between a pixel and the
// one beside it in the next line.
pub data Lines {
  count: LineCount,
  changes: u32 = 0,        // Bit i is set if line i + 1 differs from line i anywhere.
  sharp_changes: u32 = 0,  // The same, if it differs by a sharp step.
}

// A gray picture has only the first of the levels, and the others are empty.
pub data Tile { columns: Lines, rows: Lines, levels: [Levels; max_colors] }

pub fn Tile.is_flat(self) -> Bool { @columns.sharp_changes == 0 and @rows.sharp_changes == 0 }
pub fn Tile.pixel_count(self) -> Size { @columns.count * @rows.count }

pub spec fn Tile.has(self, color: Int, level: u8) -> Bool {
  @levels.get(color) is some(levels) and levels.has(level)
}

// A rectangle of pixels.
pub data Area { left: Size, top: Size, width: Size, height: Size }

pub spec fn Area.right(self) -> Int { @left + @width }
pub spec fn Area.bottom(self) -> Int { @top + @height }

pub spec fn Area.is_tile_of(self, shape: Shape) -> Bool {
  @left < shape.width
    and @width == min(side, shape.width - @left)
    and @top < shape.height
    and @height == min(side, shape.height - @top)
}

// Tiles are numbered in reading order.
pub data Grid { shape: Shape }

pub fn Grid.across(self) -> Size { @shape.width.ceil_div(side) }
pub fn Grid.down(self) -> Size { @shape.height.ceil_div(side) }

pub fn Grid.area(self, index: Size) -> Area {
  require index < @across() * @down()
  claim never panics
  claim result.is_tile_of(@shape)

  left = index % @across() * side
  top = index / @across() * side
  Area { left, top, width: min(side, @shape.width - left), height: min(side, @shape.height - top) }
}

// One color of a pixel, whose x and y count from the area's corner.
pub spec fn level_at(picture: Picture, area: Area, x: Int, y: Int, color: Int) -> u8 {
  opaque
  picture.sample(area.left + x, area.top + y, color)
}

pub spec fn step_between(a: u8, b: u8) -> Int { (Int(a) - Int(b)).abs() }

// No color of any pixel in column x differs from the one beside it by more than `limit`.
pub spec fn is_like_next_column(picture: Picture, area: Area, x: Int, limit: Int) -> Bool {
  every y in 0..area.height {
    every color in 0..picture.shape.format.colors {
      step_between(level_at(picture, area, x, y, color), level_at(picture, area, x + 1, y, color))
        <= limit
    }
  }
}

// The same, for row y and the pixels below it.
pub spec fn is_like_next_row(picture: Picture, area: Area, y: Int, limit: Int) -> Bool {
  every x in 0..area.width {
    every color in 0..picture.shape.format.colors {
      step_between(level_at(picture, area, x, y, color), level_at(picture, area, x, y + 1, color))
        <= limit
    }
  }
}

// The rule in README.md. It has its own 2, so that it doesn't change with `gentle_step`.
pub spec fn is_flat_in(picture: Picture, area: Area) -> Bool {
  (every x in 0..area.width - 1 { is_like_next_column(picture, area, x, 2) })
    and (every y in 0..area.height - 1 { is_like_next_row(picture, area, y, 2) })
}

pub spec fn has_level(picture: Picture, area: Area, color: Int, level: u8) -> Bool {
  color < picture.shape.format.colors and any y in 0..area.height {
    any x in 0..area.width { level_at(picture, area, x, y, color) == level }
  }
}

// All that the tile says is true of these pixels.
pub spec fn Tile.describes(self, picture: Picture, area: Area) -> Bool {
  opaque
  @columns.count == area.width
    and @rows.count == area.height
    and (every x in 0..side {
      has_bit(@columns.changes, x)
          == (x + 1 < area.width and not is_like_next_column(picture, area, x, 0))
        and has_bit(@columns.sharp_changes, x)
          == (x + 1 < area.width and not is_like_next_column(picture, area, x, 2))
    })
    and (every y in 0..side {
      has_bit(@rows.changes, y)
          == (y + 1 < area.height and not is_like_next_row(picture, area, y, 0))
        and has_bit(@rows.sharp_changes, y)
          == (y + 1 < area.height and not is_like_next_row(picture, area, y, 2))
    })
    and (every color in 0..max_colors {
      every level: u8 {
        @levels[color].has(level) == has_level(picture, area, color, level)
      }
    })
}

pub spec fn describe(measured: [Tile], picture: Picture) -> Bool {
  grid = Grid { shape: picture.shape }
  measured.size == grid.across() * grid.down()
    and every i, tile in measured { tile.describes(picture, grid.area(i)) }
}

pub proof fn flatness_is_the_pixels(tile: Tile, picture: Picture, area: Area) {
  require tile.describes(picture, area)
  claim tile.is_flat() == is_flat_in(picture, area)
}

// It takes this many tiles to measure them on all cores. A usual band has far fewer, and the other
// cores are busy with bands of their own.
const many_tiles = 4096

pub fn measure(picture: Picture) -> List<Tile> {
  claim describe(result, picture)

  grid = Grid { shape: picture.shape }
  count = grid.across() * grid.down()
  if count < many_tiles {
    return List.filled_by(count, index => measure_at(picture, grid.area(index)))
  }

  parallel.filled_by(count, index => measure_at(picture, grid.area(index)))
}

fn measure_at(picture: Picture, area: Area) -> Tile {
  proved require area.is_tile_of(picture.shape)
  claim result.describes(picture, area)

  match picture.shape.format {
    :gray => measure_tile<1>(picture, area)
    :rgb => measure_tile<3>(picture, area)
    :rgba => measure_tile<4>(picture, area)
  }
}

// Here and below, n is the number of channels.
fn measure_tile<n>(picture: Picture, area: Area) -> Tile {
  proved require area.is_tile_of(picture.shape) and n == picture.shape.format.channels
  claim result.describes(picture, area)

  stride = picture.shape.row_size()
  pixels = picture.pixels[area.top * stride + area.left * n..]
  if area.left + side < picture.shape.width {
    tile = measure_window<n>(pixels, stride, area)
    proof window_describes(tile, pixels, stride, n, picture, area)
    return tile
  }

  // A tile at the right edge is padded with copies of its last column, which add no level or step.
  var padded = [u8(0); side * (side + 1) * n]
  for y in 0..area.height {
    invariant every done in 0..y {
      is_row_of_window(padded, (side + 1) * n, n, picture, area, done)
    }

    pad_row<n>(pixels[y * stride..][..area.width * n], edit padded.chunk(y, (side + 1) * n))
  }

  tile = measure_window<n>(padded, (side + 1) * n, area)
  proof window_describes(tile, padded, (side + 1) * n, n, picture, area)
  tile
}

inline fn pad_row<n>(pixels: [u8], edit row: [u8]) {
  claim if pixels.size % n == 0 and pixels.size > 0 {
    every i in 0..row.size { row[i] == pixels[min(i, pixels.size - n + i % n)] }
  }

  row[..pixels.size].copy_from(pixels)
  for i in pixels.size..row.size { row[i] = row[i - n] }
}

// Measures a tile of the full width, whose rows begin `stride` bytes apart. Each row has to be
// followed by one more pixel, which is read so that the loops have a fixed length, but changes
// nothing.
simd fn measure_window<n>(pixels: [u8], stride: Size, area: Area) -> Tile {
  claim describes_window(result, pixels, stride, n, area)

  var lane_steps = [[u8(0); side]; n], rows = Lines { count: area.height }
  var is_seen = [[u8(0); 256]; max_colors]
  for y in 0..area.height {
    invariant marks_rows(rows.changes, pixels, stride, n, min(y, area.height - 1), 0)
    invariant marks_rows(rows.sharp_changes, pixels, stride, n, min(y, area.height - 1), 2)
    invariant every part in 0..n {
      every k in 0..side {
        lane_steps[part][k] == largest_step(pixels, stride, n, part * side + k, y)
      }
    }

    invariant every color in 0..max_colors {
      every level: u8 {
        (is_seen[color][Int(level)] != 0) == is_in_window(pixels, stride, n, y, color, level)
      }
    }

    row = pixels[y * stride..][..(side + 1) * n]
    below = pixels[min(y + 1, area.height - 1) * stride..][..side * n]
    prove every i in 0..(side + 1) * n { row[i] == byte_at(pixels, stride, i, y) }
    prove every i in 0..side * n {
      below[i] == byte_at(pixels, stride, i, min(y + 1, area.height - 1))
    }

    steps_down = add_steps<n>(row, below, edit lane_steps)
    prove are_close(row, below, n, 0)
      == (y + 1 == area.height or is_calm_row(pixels, stride, n, y, 0))
    prove are_close(row, below, n, 2)
      == (y + 1 == area.height or is_calm_row(pixels, stride, n, y, 2))
    rows.changes = with_bit(rows.changes, y, has_step_over<n>(0, steps_down))
    rows.sharp_changes = with_bit(rows.sharp_changes, y, has_step_over<n>(gentle_step, steps_down))
    add_levels<n>(row, edit is_seen)
  }

  column_steps = steps_by_column<n>(lane_steps)
  prove every x in 0..side {
    (column_steps[x] <= 0) == is_calm_column(pixels, stride, n, area.height, x, 0)
  }

  prove every x in 0..side {
    (column_steps[x] <= 2) == is_calm_column(pixels, stride, n, area.height, x, 2)
  }

  columns = Lines {
    count: area.width,
    changes: columns_over(0, column_steps),
    sharp_changes: columns_over(gentle_step, column_steps),
  }

  Tile {
    columns,
    rows,
    levels: [levels_of(is_seen[0]), levels_of(is_seen[1]), levels_of(is_seen[2])],
  }
}

// A row is n parts of `side` lanes. This keeps the largest step to the right of each byte, and
// returns the largest step down in each lane.
inline fn add_steps<n>(row: [u8], below: [u8], edit lane_steps: [[u8; side]; n]) -> [u8; side] {
  require row.size == (side + 1) * n, below.size == side * n
  claim every part in 0..n {
    every k in 0..side {
      lane_steps[part][k] == max(
        Int((old lane_steps)[part][k]),
        step_between(row[part * side + k], row[part * side + k + n]),
      )
    }
  }

  claim every limit: u8 {
    are_calm_lanes(result, n, limit) == are_close(row, below, n, limit)
  }

  var steps_down = [u8(0); side]
  for part in 0..n {
    invariant every k in 0..side { steps_down[k] == step_down(row, below, k, part) }

    for k in 0..side {
      invariant every p in 0..n {
        every j in 0..side {
          lane_steps[p][j]
            == if p < part or p == part and j < k {
              max(
                Int((old lane_steps)[p][j]),
                step_between(row[p * side + j], row[p * side + j + n]),
              )
            } else {
              Int((old lane_steps)[p][j])
            }
        }
      }

      i = part * side + k
      lane_steps[part][k] = max(lane_steps[part][k], distance(row[i], row[i + n]))
      steps_down[k] = max(steps_down[k], distance(row[i], below[i]))
    }
  }

  prove every limit: u8 {
    are_calm_lanes(steps_down, n, limit) == are_close(row, below, n, limit)
  } by {
    lanes_cover_row(row, below, steps_down, n, limit)
  }

  steps_down
}

inline fn has_step_over<n>(limit: u8, steps_down: [u8; side]) -> Bool {
  claim result == not are_calm_lanes(steps_down, n, limit)

  // Alpha is in the same lanes of each part, so it can be dropped now.
  color_lanes: u32 = if n > max_colors { 0x7777_7777 } else { 0xffff_ffff }
  (steps_over(limit, steps_down) & color_lanes) != 0
}

inline fn with_bit(mask: u32, bit: Size, is_set: Bool) -> u32 {
  require bit < side
  claim every k in 0..side {
    has_bit(result, k) == (has_bit(mask, k) or k == bit and is_set)
  }

  mask | (u32(is_set) << bit)
}

inline fn add_levels<n>(row: [u8], edit is_seen: [[u8; 256]; max_colors]) {
  require row.size == (side + 1) * n
  claim every color in 0..max_colors {
    every level: u8 {
      (is_seen[color][Int(level)] != 0)
        == ((old is_seen)[color][Int(level)] != 0 or is_in_row(row, n, side, color, level))
    }
  }

  for x in 0..side {
    invariant every color in 0..max_colors {
      every level: u8 {
        (is_seen[color][Int(level)] != 0)
          == ((old is_seen)[color][Int(level)] != 0 or is_in_row(row, n, x, color, level))
      }
    }

    for color in 0..min(n, max_colors) { is_seen[color][Int(row[x * n + color])] = 1 }
  }
}

inline fn steps_by_column<n>(lane_steps: [[u8; side]; n]) -> [u8; side] {
  claim every x in 0..side { result[x] == step_across(lane_steps, x, min(n, max_colors)) }

  var column_steps = [u8(0); side]
  for color in 0..min(n, max_colors) {
    // Each column has its largest step in the colors so far.
    invariant every x in 0..side { column_steps[x] == step_across(lane_steps, x, color) }

    for x in 0..side {
      invariant every j in 0..side {
        column_steps[j] == step_across(lane_steps, j, if j < x { color + 1 } else { color })
      }

      i = x * n + color
      column_steps[x] = max(column_steps[x], lane_steps[i / side][i % side])
    }
  }

  column_steps
}

// The last column's step leads out of the tile.
inline fn columns_over(limit: u8, steps: [u8; side]) -> u32 {
  claim every x in 0..side { has_bit(result, x) == (x + 1 < side and steps[x] > limit) }

  steps_over(limit, steps) & 0x7fff_ffff
}

inline fn distance(a: u8, b: u8) -> u8 { max(a, b) - min(a, b) }

inline fn steps_over(limit: u8, steps: [u8; side]) -> u32 {
  claim every k in 0..side { has_bit(result, k) == (steps[k] > limit) }

  masks.bitmask_x32(k => steps[k] > limit)
}

inline fn levels_of(is_seen: [u8; 256]) -> Levels {
  claim every level: u8 { result.has(level) == (is_seen[Int(level)] != 0) }

  var levels = Levels {}
  for i in 0..4 {
    levels.words[i] = masks.bitmask_x64(k => is_seen[i * 64 + k] != 0)
  }

  levels
}
