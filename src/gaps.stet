// Finds the levels that each tile uses, and those that it skips. Raising a part's contrast spreads
// its levels out, which leaves gaps between them.
part proofs/gaps

import ./levels { Levels }
import ./picture { Picture }
import ./tiles { Area, Grid, level_at, max_colors }

const min_pixels = 8
const max_gap_size = 15
const min_gaps = 4

// What a tile does with the levels of one color.
pub data Usage { used: Levels = Levels {}, skipped: Levels = Levels {} }

// A gray picture has only the first, and the others are empty.
pub type TileUsage = [Usage; max_colors]

// How many of a tile's counted pixels have each level.
type Histogram = [u16; 256]

// The spec functions are the rules in README.md, with their own copies of its numbers.
pub spec fn are_equal(picture: Picture, area: Area, x: Int, y: Int, x2: Int, y2: Int) -> Bool {
  every color in 0..picture.shape.format.colors {
    level_at(picture, area, x, y, color) == level_at(picture, area, x2, y2, color)
  }
}

pub spec fn is_counted(picture: Picture, area: Area, x: Int, y: Int) -> Bool {
  opaque
  not (x > 0 and are_equal(picture, area, x, y, x - 1, y))
    and not (y > 0 and are_equal(picture, area, x, y, x, y - 1))
}

// How many of the first pixels in row y are counted, and have this level.
pub spec fn in_row(picture: Picture, area: Area, color: Int, level: u8, y: Int, width: Int) -> Int {
  range_list(0, width)
    .count(x => is_counted(picture, area, x, y) and level_at(picture, area, x, y, color) == level)
}

// The same, for the whole of the first rows.
pub spec fn in_rows(picture: Picture, area: Area, color: Int, level: u8, height: Int) -> Int {
  range_list(0, height).sum(y => in_row(picture, area, color, level, y, area.width))
}

pub spec fn is_used(picture: Picture, area: Area, color: Int, level: u8) -> Bool {
  in_rows(picture, area, color, level, area.height) >= 8
}

// The levels between these two are a gap.
pub spec fn is_gap(used: Levels, present: Levels, below: Int, above: Int) -> Bool {
  0 <= below
    and above < 256
    and 1 <= above - below - 1 <= 15
    and used.has(u8(below))
    and used.has(u8(above))
    and every level in below + 1..above { not present.has(u8(level)) }
}

// How many gaps have their upper side under `end`.
pub spec fn gap_count(used: Levels, present: Levels, end: Int) -> Int {
  range_list(0, end).count(above => any below in 0..256 { is_gap(used, present, below, above) })
}

pub spec fn is_in_gap(used: Levels, present: Levels, level: u8, end: Int) -> Bool {
  any above in 0..end {
    any below in 0..256 {
      below < level < above and is_gap(used, present, below, above)
    }
  }
}

pub spec fn are_skipped(skipped: Levels, used: Levels, present: Levels) -> Bool {
  every level: u8 {
    skipped.has(level)
      == (gap_count(used, present, 256) >= 4 and is_in_gap(used, present, level, 256))
  }
}

// It has just the levels that these pixels use, and those that they skip.
pub spec fn Usage.describes(self, picture: Picture, area: Area, color: Int) -> Bool {
  opaque
  (every level: u8 { @used.has(level) == is_used(picture, area, color, level) })
    and any present: Levels {
      (every level: u8 {
        present.has(level) == tiles.has_level(picture, area, color, level)
      }) and are_skipped(@skipped, @used, present)
    }
}

// This goes by the pixels alone. It's the survey that leaves out tiles which are no evidence.
pub fn measure(picture: Picture) -> List<TileUsage> {
  spec tiling = Grid { shape: picture.shape }
  claim result.size == tiling.across() * tiling.down()
  claim every i, usage in result {
    every color in 0..picture.shape.format.colors {
      usage[color].describes(picture, tiling.area(i), color)
    }
  }

  grid = Grid { shape: picture.shape }
  List.filled_by(grid.across() * grid.down(), index => measure_at(picture, grid.area(index)))
}

fn measure_at(picture: Picture, area: Area) -> TileUsage {
  proved require area.is_tile_of(picture.shape)
  claim every color in 0..picture.shape.format.colors {
    result[color].describes(picture, area, color)
  }

  histograms = match picture.shape.format {
    :gray => count_pixels<1>(picture, area)
    :rgb => count_pixels<3>(picture, area)
    :rgba => count_pixels<4>(picture, area)
  }

  var usage = [Usage {}; max_colors]
  for color in 0..picture.shape.format.colors {
    used = Levels.where_true(level => histograms[color][Int(level)] >= min_pixels)

    // A pixel that isn't counted has the levels of one that is.
    present = Levels.where_true(level => histograms[color][Int(level)] > 0)
    prove every level: u8 {
      present.has(level) == tiles.has_level(picture, area, color, level)
    } by {
      counted_if_present(picture, area, color, level)
    }

    usage[color] = Usage { used, skipped: skipped_levels(used, present) }
  }

  usage
}

// Here and below, n is the number of channels.
fn count_pixels<n>(picture: Picture, area: Area) -> [Histogram; max_colors] {
  proved require area.is_tile_of(picture.shape) and n == picture.shape.format.channels
  claim every color in 0..picture.shape.format.colors {
    every level: u8 {
      result[color][Int(level)] == in_rows(picture, area, color, level, area.height)
    }
  }

  var histograms = [[u16(0); 256]; max_colors]
  for y in 0..area.height {
    invariant every color in 0..min(n, max_colors) {
      every level: u8 {
        histograms[color][Int(level)] == in_rows(picture, area, color, level, y)
      }
    }

    row = row_of<n>(picture, area, y)
    above = row_of<n>(picture, area, max(y - 1, 0))
    for x in 0..area.width {
      invariant every color in 0..min(n, max_colors) {
        every level: u8 {
          histograms[color][Int(level)]
            == in_rows(picture, area, color, level, y) + in_row(picture, area, color, level, y, x)
        }
      }

      is_repeat = x > 0 and have_same_colors<n>(row, x, row, x - 1)
        or y > 0 and have_same_colors<n>(row, x, above, x)
      prove is_repeat != is_counted(picture, area, x, y)
      if not is_repeat { add_pixel<n>(row, x, edit histograms) }
    }
  }

  histograms
}

inline fn row_of<n>(picture: Picture, area: Area, y: Size) -> [u8] {
  proved require area.is_tile_of(picture.shape), n == picture.shape.format.channels, y < area.height
  claim result.size == area.width * n
  claim every x in 0..area.width {
    every color in 0..n {
      result[x * n + color] == level_at(picture, area, x, y, color)
    }
  }

  picture.row(area.top + y)[area.left * n..][..area.width * n]
}

inline fn have_same_colors<n>(row: [u8], x: Size, other_row: [u8], other_x: Size) -> Bool {
  for color in 0..min(n, max_colors) {
    if row[x * n + color] != other_row[other_x * n + color] { return false }
  }

  true
}

inline fn add_pixel<n>(row: [u8], x: Size, edit histograms: [Histogram; max_colors]) {
  claim every color in 0..min(n, max_colors) {
    every level: u8 {
      histograms[color][Int(level)]
        == (old histograms)[color][Int(level)] + Int(row[x * n + color] == level)
    }
  }

  for color in 0..min(n, max_colors) { histograms[color][Int(row[x * n + color])] += 1 }
}

fn skipped_levels(used: Levels, present: Levels) -> Levels {
  proved require every level: u8 {
    if used.has(level) { present.has(level) }
  }

  claim are_skipped(result, used, present)

  var in_gaps = Levels {}, count = 0, previous: u8? = none
  for above in 0..256 {
    invariant if previous is some(below) { below < above and present.has(below) }
    invariant every level in 0..above {
      if present.has(u8(level)) { previous is some(below) and level <= below }
    }

    invariant count == gap_count(used, present, above)
    invariant every level: u8 { in_gaps.has(level) == is_in_gap(used, present, level, above) }

    if not present.contains(u8(above)) { continue }
    if previous is some(below)
        and 1 <= above - below - 1 <= max_gap_size
        and used.contains(below)
        and used.contains(u8(above)) {
      prove is_gap(used, present, below, above)
      in_gaps.add_between(below, u8(above))
      count += 1
    }

    previous = u8(above)
  }

  if count >= min_gaps { in_gaps } else { Levels {} }
}
