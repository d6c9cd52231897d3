// Cuts a picture into tiles, and measures each one. Only colors are measured, and not alpha.
import masks
import parallel
import ./levels { Levels }
import ./picture { Picture, Shape }

pub const side = 32
const max_colors = 3

// A step is sharp if it's larger than this, and a tile is flat if it has no sharp step.
const gentle_step = 2

// Tiles at the right and bottom edges may be smaller than `side`.
pub type LineCount = Int where 1 <= it <= side

// A tile's columns, or its rows. A step is the difference, in one color, between a pixel and the
// one beside it in the next line.
pub data Lines {
  count: LineCount,
  changes: u32,        // Bit i is set if line i + 1 differs from line i anywhere.
  sharp_changes: u32,  // The same, if it differs by a sharp step.
}

// A gray picture has only the first of the levels, and the others are empty.
pub data Tile { columns: Lines, rows: Lines, levels: [Levels; max_colors] }

pub fn Tile.is_flat(self) -> Bool { @columns.sharp_changes == 0 and @rows.sharp_changes == 0 }

// A rectangle of pixels.
pub data Area { left: Size, top: Size, width: Size, height: Size }

// Tiles are numbered in reading order.
pub data Grid { shape: Shape }

pub fn Grid.across(self) -> Size { @shape.width.ceil_div(side) }
pub fn Grid.down(self) -> Size { @shape.height.ceil_div(side) }

pub fn Grid.area(self, index: Size) -> Area {
  left = index % @across() * side
  top = index / @across() * side
  Area { left, top, width: min(side, @shape.width - left), height: min(side, @shape.height - top) }
}

pub fn measure(picture: Picture) -> List<Tile> {
  grid = Grid { shape: picture.shape }
  parallel.filled_by(grid.across() * grid.down(), index => match picture.shape.format {
    :gray => measure_tile<1>(picture, grid.area(index))
    :rgb => measure_tile<3>(picture, grid.area(index))
    :rgba => measure_tile<4>(picture, grid.area(index))
  })
}

// Here and below, n is the number of channels.
simd fn measure_tile<n>(picture: Picture, area: Area) -> Tile {
  // The tile is padded with copies of its last column and row, which add no level and no step. So
  // every pixel has a neighbor to its right and one below, and every loop has a fixed length.
  var padded = [[u8(0); (side + 1) * n]; side + 1]
  for y, edit row in padded {
    source = picture.row(area.top + min(y, area.height - 1))[area.left * n..]
    if area.width == side {
      row[..side * n].copy_from(source[..side * n])
    } else {
      for i in 0..side * n { row[i] = source[min(i / n, area.width - 1) * n + i % n] }
    }

    for channel in 0..n { row[side * n + channel] = row[(side - 1) * n + channel] }
  }

  var lane_steps = [u8(0); side * n], row_steps = [u8(0); side]
  var is_seen = [[u8(0); 256]; max_colors]
  for y in 0..side {
    var step_down = u8(0)
    for i in 0..side * n {
      color_mask: u8 = if i % n < max_colors { 0xff } else { 0 }
      lane_steps[i] = max(lane_steps[i], distance(padded[y][i], padded[y][i + n]) & color_mask)
      step_down = max(step_down, distance(padded[y][i], padded[y + 1][i]) & color_mask)
    }

    row_steps[y] = step_down
    for x in 0..side {
      for color in 0..min(n, max_colors) { is_seen[color][Int(padded[y][x * n + color])] = 1 }
    }
  }

  var column_steps = [u8(0); side]
  for channel in 0..n {
    for x in 0..side {
      column_steps[x] = max(column_steps[x], lane_steps[x * n + channel])
    }
  }

  Tile {
    columns: lines_of(area.width, column_steps),
    rows: lines_of(area.height, row_steps),
    levels: [levels_of(is_seen[0]), levels_of(is_seen[1]), levels_of(is_seen[2])],
  }
}

inline fn distance(a: u8, b: u8) -> u8 { max(a, b) - min(a, b) }

// `steps` has the largest step from each line to the next.
inline fn lines_of(count: LineCount, steps: [u8; side]) -> Lines {
  Lines {
    count,
    changes: masks.bitmask_x32(k => steps[k] != 0),
    sharp_changes: masks.bitmask_x32(k => steps[k] > gentle_step),
  }
}

inline fn levels_of(is_seen: [u8; 256]) -> Levels {
  var levels = Levels {}
  for i in 0..4 {
    levels.words[i] = masks.bitmask_x64(k => is_seen[i * 64 + k] != 0)
  }

  levels
}
