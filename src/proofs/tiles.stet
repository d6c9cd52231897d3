// `measure_window` sees a tile as rows of bytes, `stride` apart. This ties those to the picture.
part of tiles

spec fn byte_at(pixels: [u8], stride: Int, i: Int, y: Int) -> u8 {
  opaque
  pixels.get(y * stride + i) else 0
}

// The largest step from byte i of a row to the next pixel, in the first rows.
spec fn largest_step(pixels: [u8], stride: Int, n: Int, i: Int, rows: Int) -> Int {
  claim every limit: u8 {
    (result <= limit) == every y in 0..rows {
      step_between(byte_at(pixels, stride, i, y), byte_at(pixels, stride, i + n, y)) <= limit
    }
  }

  if rows <= 0 { return 0 }
  max(
    largest_step(pixels, stride, n, i, rows - 1),
    step_between(byte_at(pixels, stride, i, rows - 1), byte_at(pixels, stride, i + n, rows - 1)),
  )
}

spec fn is_calm_column(pixels: [u8], stride: Int, n: Int, rows: Int, x: Int, limit: Int) -> Bool {
  every color in 0..min(n, max_colors) {
    largest_step(pixels, stride, n, x * n + color, rows) <= limit
  }
}

spec fn is_calm_row(pixels: [u8], stride: Int, n: Int, y: Int, limit: Int) -> Bool {
  opaque
  every x in 0..side {
    every color in 0..min(n, max_colors) {
      step_between(
        byte_at(pixels, stride, x * n + color, y),
        byte_at(pixels, stride, x * n + color, y + 1),
      ) <= limit
    }
  }
}

spec fn is_in_window(pixels: [u8], stride: Int, n: Int, rows: Int, color: Int, level: u8) -> Bool {
  color < min(n, max_colors) and any y in 0..rows {
    any x in 0..side { byte_at(pixels, stride, x * n + color, y) == level }
  }
}

// The mask has a bit for each of the first rows that has a step down of more than `limit`.
spec fn marks_rows(mask: u32, pixels: [u8], stride: Int, n: Int, rows: Int, limit: Int) -> Bool {
  every y in 0..side {
    has_bit(mask, y) == (y < rows and not is_calm_row(pixels, stride, n, y, limit))
  }
}

spec fn marks_columns(mask: u32, pixels: [u8], stride: Int, n: Int, rows: Int, limit: Int) -> Bool {
  every x in 0..side {
    has_bit(mask, x) == (x + 1 < side and not is_calm_column(pixels, stride, n, rows, x, limit))
  }
}

spec fn describes_window(tile: Tile, pixels: [u8], stride: Int, n: Int, area: Area) -> Bool {
  tile.columns.count == area.width
    and tile.rows.count == area.height
    and marks_columns(tile.columns.changes, pixels, stride, n, area.height, 0)
    and marks_columns(tile.columns.sharp_changes, pixels, stride, n, area.height, 2)
    and marks_rows(tile.rows.changes, pixels, stride, n, area.height - 1, 0)
    and marks_rows(tile.rows.sharp_changes, pixels, stride, n, area.height - 1, 2)
    and (every color in 0..max_colors {
      every level: u8 {
        tile.levels[color].has(level) == is_in_window(pixels, stride, n, area.height, color, level)
      }
    })
}

spec fn are_close(row: [u8], below: [u8], n: Int, limit: Int) -> Bool {
  every x in 0..side {
    every color in 0..min(n, max_colors) {
      step_between(row.get(x * n + color) else 0, below.get(x * n + color) else 0) <= limit
    }
  }
}

spec fn is_in_row(row: [u8], n: Int, count: Int, color: Int, level: u8) -> Bool {
  color < min(n, max_colors) and any x in 0..count { row.get(x * n + color) == level }
}

// The largest step down in lane k of a row's first parts.
spec fn step_down(row: [u8], below: [u8], k: Int, parts: Int) -> Int {
  claim every limit: u8 {
    (result <= limit) == every part in 0..parts {
      step_between(row.get(part * side + k) else 0, below.get(part * side + k) else 0) <= limit
    }
  }

  if parts <= 0 { return 0 }
  i = (parts - 1) * side + k
  max(step_down(row, below, k, parts - 1), step_between(row.get(i) else 0, below.get(i) else 0))
}

// The largest step from column x to the next, in the first colors.
spec fn step_across(lane_steps: [[u8; side]], x: Int, colors: Int) -> Int {
  if colors <= 0 { return 0 }
  i = x * lane_steps.size + colors - 1
  step = if 0 <= i < lane_steps.size * side { Int(lane_steps[i / side][i % side]) } else { 0 }
  max(step_across(lane_steps, x, colors - 1), step)
}

spec fn are_calm_lanes(steps: [u8; side], n: Int, limit: Int) -> Bool {
  every k in 0..side { n > max_colors and k % 4 == 3 or steps[k] <= limit }
}

proof fn lanes_cover_row(row: [u8], below: [u8], steps: [u8; side], n: Int, limit: u8) {
  require n == 1 or n == 3 or n == 4
  require every k in 0..side { steps[k] == step_down(row, below, k, n) }
  claim are_calm_lanes(steps, n, limit) == are_close(row, below, n, limit)

  if are_calm_lanes(steps, n, limit) {
    prove every x in 0..side {
      every color in 0..min(n, max_colors) {
        step_between(row.get(x * n + color) else 0, below.get(x * n + color) else 0) <= limit
      }
    } by {
      i = x * n + color
      prove step_down(row, below, i % side, n) <= limit
    }
  }

  if are_close(row, below, n, limit) {
    prove every k in 0..side {
      every part in 0..n {
        n > max_colors and k % 4 == 3
          or step_between(row.get(part * side + k) else 0, below.get(part * side + k) else 0)
            <= limit
      }
    }
  }
}

// Row y of the window has the area's pixels, and then copies of its last column.
spec fn is_row_of_window(
  pixels: [u8],
  stride: Int,
  n: Int,
  picture: Picture,
  area: Area,
  y: Int,
) -> Bool {
  every x in 0..side {
    every color in 0..picture.shape.format.colors {
      byte_at(pixels, stride, x * n + color, y)
        == level_at(picture, area, min(x, area.width - 1), y, color)
    }
  }
}

spec fn is_window_on(pixels: [u8], stride: Int, n: Int, picture: Picture, area: Area) -> Bool {
  1 <= area.width <= side
    and 1 <= area.height <= side
    and min(n, max_colors) == picture.shape.format.colors
    and every y in 0..area.height { is_row_of_window(pixels, stride, n, picture, area, y) }
}

proof fn window_describes(
  tile: Tile,
  pixels: [u8],
  stride: Int,
  n: Int,
  picture: Picture,
  area: Area,
) {
  require is_window_on(pixels, stride, n, picture, area),
    describes_window(tile, pixels, stride, n, area)
  claim tile.describes(picture, area)

  prove every x in 0..side - 1 {
    every limit: u8 {
      is_calm_column(pixels, stride, n, area.height, x, limit)
        == (x + 1 >= area.width or is_like_next_column(picture, area, x, limit))
    }
  } by {
    same_column(pixels, stride, n, picture, area, x, limit)
  }

  prove every y in 0..area.height - 1 {
    every limit: u8 {
      is_calm_row(pixels, stride, n, y, limit) == is_like_next_row(picture, area, y, limit)
    }
  } by {
    same_row(pixels, stride, n, picture, area, y, limit)
  }

  prove every color in 0..max_colors {
    every level: u8 {
      is_in_window(pixels, stride, n, area.height, color, level)
        == has_level(picture, area, color, level)
    }
  } by {
    same_level(pixels, stride, n, picture, area, color, level)
  }
}

proof fn same_column(
  pixels: [u8],
  stride: Int,
  n: Int,
  picture: Picture,
  area: Area,
  x: Int,
  limit: u8,
) {
  require is_window_on(pixels, stride, n, picture, area), 0 <= x < side - 1
  claim is_calm_column(pixels, stride, n, area.height, x, limit)
    == (x + 1 >= area.width or is_like_next_column(picture, area, x, limit))

  prove every y in 0..area.height {
    every color in 0..picture.shape.format.colors {
      step_between(
        byte_at(pixels, stride, x * n + color, y),
        byte_at(pixels, stride, x * n + color + n, y),
      )
        == if x + 1 < area.width {
          step_between(
            level_at(picture, area, x, y, color),
            level_at(picture, area, x + 1, y, color),
          )
        } else {
          0
        }
    }
  }
}

proof fn same_row(
  pixels: [u8],
  stride: Int,
  n: Int,
  picture: Picture,
  area: Area,
  y: Int,
  limit: u8,
) {
  require is_window_on(pixels, stride, n, picture, area), 0 <= y < area.height - 1
  claim is_calm_row(pixels, stride, n, y, limit) == is_like_next_row(picture, area, y, limit)
}

proof fn same_level(
  pixels: [u8],
  stride: Int,
  n: Int,
  picture: Picture,
  area: Area,
  color: Int,
  level: u8,
) {
  require is_window_on(pixels, stride, n, picture, area), 0 <= color
  claim is_in_window(pixels, stride, n, area.height, color, level)
    == has_level(picture, area, color, level)
}
