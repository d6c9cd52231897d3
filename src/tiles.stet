// Cuts a picture into tiles, and measures each one. Only colors are measured, and not alpha.
import masks
import parallel
import ./levels { Levels }
import ./picture { Picture, Shape }

pub const side = 32
const max_colors = 3

// A step is sharp if it's larger than this, and a tile is flat if it has no sharp step.
const gentle_step = 2

// Tiles at the right and bottom edges may be smaller than `side`.
pub type LineCount = Int where 1 <= it <= side

// A tile's columns, or its rows. A step is the difference, in one color, between a pixel and the
// one beside it in the next line.
pub data Lines {
  count: LineCount,
  changes: u32 = 0,        // Bit i is set if line i + 1 differs from line i anywhere.
  sharp_changes: u32 = 0,  // The same, if it differs by a sharp step.
}

// A gray picture has only the first of the levels, and the others are empty.
pub data Tile { columns: Lines, rows: Lines, levels: [Levels; max_colors] }

pub fn Tile.is_flat(self) -> Bool { @columns.sharp_changes == 0 and @rows.sharp_changes == 0 }

// A rectangle of pixels.
pub data Area { left: Size, top: Size, width: Size, height: Size }

// Tiles are numbered in reading order.
pub data Grid { shape: Shape }

pub fn Grid.across(self) -> Size { @shape.width.ceil_div(side) }
pub fn Grid.down(self) -> Size { @shape.height.ceil_div(side) }

pub fn Grid.area(self, index: Size) -> Area {
  left = index % @across() * side
  top = index / @across() * side
  Area { left, top, width: min(side, @shape.width - left), height: min(side, @shape.height - top) }
}

// A usual band has far fewer tiles than this, and the other cores are busy with bands of their own.
const many_tiles = 4096

pub fn measure(picture: Picture) -> List<Tile> {
  grid = Grid { shape: picture.shape }
  count = grid.across() * grid.down()
  if count < many_tiles {
    return List.filled_by(count, index => measure_at(picture, grid.area(index)))
  }

  parallel.filled_by(count, index => measure_at(picture, grid.area(index)))
}

fn measure_at(picture: Picture, area: Area) -> Tile {
  match picture.shape.format {
    :gray => measure_tile<1>(picture, area)
    :rgb => measure_tile<3>(picture, area)
    :rgba => measure_tile<4>(picture, area)
  }
}

// Here and below, n is the number of channels.
fn measure_tile<n>(picture: Picture, area: Area) -> Tile {
  stride = picture.shape.row_size()
  pixels = picture.pixels[area.top * stride + area.left * n..]
  if area.left + side < picture.shape.width { return measure_window<n>(pixels, stride, area) }

  // A tile at the right edge is padded with copies of its last column, which add no level or step.
  var padded = [u8(0); side * (side + 1) * n]
  for y in 0..area.height {
    edit row = padded.chunk(y, (side + 1) * n)
    row[..area.width * n].copy_from(pixels[y * stride..][..area.width * n])
    for i in area.width * n..row.size { row[i] = row[i - n] }
  }

  measure_window<n>(padded, (side + 1) * n, area)
}

// Measures a tile of the full width, whose rows begin `stride` bytes apart. Each row has to be
// followed by one more pixel, which is read so that the loops have a fixed length, but changes
// nothing.
simd fn measure_window<n>(pixels: [u8], stride: Size, area: Area) -> Tile {
  var lane_steps = [[u8(0); side]; n], rows = Lines { count: area.height }
  var is_seen = [[u8(0); 256]; max_colors]
  for y in 0..area.height {
    row = pixels[y * stride..][..(side + 1) * n]
    below = pixels[min(y + 1, area.height - 1) * stride..][..side * n]
    var steps_down = [u8(0); side]
    for part in 0..n {
      for k in 0..side {
        i = part * side + k
        lane_steps[part][k] = max(lane_steps[part][k], distance(row[i], row[i + n]))
        steps_down[k] = max(steps_down[k], distance(row[i], below[i]))
      }
    }

    // Alpha is in the same lanes of each part, so it can be dropped now.
    color_lanes: u32 = if n > max_colors { 0x7777_7777 } else { 0xffff_ffff }
    rows.changes |= u32((steps_over(0, steps_down) & color_lanes) != 0) << y
    rows.sharp_changes |= u32((steps_over(gentle_step, steps_down) & color_lanes) != 0) << y

    for x in 0..side {
      for color in 0..min(n, max_colors) { is_seen[color][Int(row[x * n + color])] = 1 }
    }
  }

  var column_steps = [u8(0); side]
  for color in 0..min(n, max_colors) {
    for x in 0..side {
      i = x * n + color
      column_steps[x] = max(column_steps[x], lane_steps[i / side][i % side])
    }
  }

  // The last column's step leads out of the tile.
  columns = Lines {
    count: area.width,
    changes: steps_over(0, column_steps) & 0x7fff_ffff,
    sharp_changes: steps_over(gentle_step, column_steps) & 0x7fff_ffff,
  }

  Tile {
    columns,
    rows,
    levels: [levels_of(is_seen[0]), levels_of(is_seen[1]), levels_of(is_seen[2])],
  }
}

inline fn distance(a: u8, b: u8) -> u8 { max(a, b) - min(a, b) }

inline fn steps_over(limit: u8, steps: [u8; side]) -> u32 {
  masks.bitmask_x32(k => steps[k] > limit)
}

inline fn levels_of(is_seen: [u8; 256]) -> Levels {
  var levels = Levels {}
  for i in 0..4 {
    levels.words[i] = masks.bitmask_x64(k => is_seen[i * 64 + k] != 0)
  }

  levels
}
