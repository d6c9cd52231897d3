// The code only looks at the counted pixels, and a gap is about all of them.
part of gaps

proof fn counted_if_present(picture: Picture, area: Area, color: Int, level: u8) {
  require 0 <= color < picture.shape.format.colors
  claim (in_rows(picture, area, color, level, area.height) > 0)
    == tiles.has_level(picture, area, color, level)

  prove every y in 0..area.height {
    every x in 0..area.width {
      if level_at(picture, area, x, y, color) == level {
        in_rows(picture, area, color, level, area.height) > 0
      }
    }
  } by {
    level_is_counted(picture, area, color, x, y)
  }
}

proof fn some_row_has(picture: Picture, area: Area, color: Int, level: u8, height: Size) {
  claim in_rows(picture, area, color, level, height) >= 0
  claim (in_rows(picture, area, color, level, height) > 0)
    == any y in 0..height { in_row(picture, area, color, level, y, area.width) > 0 }

  if height > 0 { some_row_has(picture, area, color, level, height - 1) }
}

// Going left or up through equal pixels leads to one that's counted.
proof fn level_is_counted(picture: Picture, area: Area, color: Int, x: Int, y: Int) {
  require 0 <= color < picture.shape.format.colors, 0 <= x < area.width, 0 <= y < area.height
  decreases x + y
  claim in_rows(picture, area, color, level_at(picture, area, x, y, color), area.height) > 0

  if x > 0 and are_equal(picture, area, x, y, x - 1, y) {
    level_is_counted(picture, area, color, x - 1, y)
  } else if y > 0 and are_equal(picture, area, x, y, x, y - 1) {
    level_is_counted(picture, area, color, x, y - 1)
  } else {
    level = level_at(picture, area, x, y, color)
    prove is_counted(picture, area, x, y) and range_list(0, area.width)[x] == x
    prove in_row(picture, area, color, level, y, area.width) > 0
    some_row_has(picture, area, color, level, area.height)
  }
}
