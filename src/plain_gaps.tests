// A slow model of the rules for gaps, from README.md's words. It shares nothing with the code.
import ./picture { Picture }
import ./samples
import ./survey { Survey }

// `gaps` has the levels in each gap, and is empty if the tile skips nothing.
pub data PlainUsage { used: List<u8> = [], gaps: List<List<u8>> = [] }

pub fn PlainUsage.skipped(self) -> List<u8> { @gaps.flat_map(gap => copy gap) }

fn colors_at(picture: Picture, x: Int, y: Int) -> [u8; 3] {
  if picture.shape.format is :gray { return [samples.sample_at(picture, x, y, 0); 3] }
  [
    samples.sample_at(picture, x, y, 0),
    samples.sample_at(picture, x, y, 1),
    samples.sample_at(picture, x, y, 2),
  ]
}

fn usage_at(picture: Picture, left: Int, top: Int, color: Int) -> PlainUsage {
  var is_there = [false; 256], counted = [0; 256]
  for y in top..min(top + 32, picture.shape.height) {
    for x in left..min(left + 32, picture.shape.width) {
      pixel = colors_at(picture, x, y)
      is_there[Int(pixel[color])] = true
      if x > left and pixel == colors_at(picture, x - 1, y) { continue }
      if y > top and pixel == colors_at(picture, x, y - 1) { continue }
      counted[Int(pixel[color])] += 1
    }
  }

  used = samples.all_levels().filter(level => counted[Int(level)] >= 8)
  var gaps = List<List<u8>>()
  for below in used {
    for size in 1..=min(15, 254 - Int(below)) {
      run = List.filled_by(size, i => u8(Int(below) + 1 + i))
      if run.all(level => not is_there[Int(level)]) and used.has(u8(Int(below) + size + 1)) {
        gaps.push(run)
      }
    }
  }

  if gaps.size < 4 { gaps.clear() }
  PlainUsage { used, gaps }
}

// Returns each tile's usage of one color, in reading order.
pub fn usages(picture: Picture, color: Int) -> List<PlainUsage> {
  var all = List<PlainUsage>()
  for top in 0..picture.shape.height by 32 {
    for left in 0..picture.shape.width by 32 { all.push(usage_at(picture, left, top, color)) }
  }

  all
}

// One color's tiles, and the rest's levels.
pub data PlainColor {
  tiles: List<PlainUsage>,
  used: List<u8> = [],
  skipped: List<u8> = [],
  unsettled: List<u8> = [],
}

pub fn PlainColor.skips_used(self, index: Size) -> Bool {
  @tiles[index].gaps.count(gap => gap.any(level => @used.has(level))) >= 4
}

pub fn PlainColor.uses_skipped(self, index: Size) -> Bool {
  @tiles[index].used.count(level => @skipped.has(level)) >= 4
}

// It takes the flat tiles, and those that are flagged for depth, from a survey without gaps.
pub fn judge(picture: Picture, without: Survey) -> List<PlainColor> {
  List.filled_by(picture.shape.format.colors, color => {
    var plain = PlainColor { tiles: usages(picture, color) }
    for i, standing in without.standings {
      if standing is :flat or without.comparisons[color].differs(i) {
        plain.tiles[i] = PlainUsage {}
      }
    }

    uses = plain.tiles.flat_map(tile => copy tile.used)
    skips = plain.tiles.flat_map(tile => tile.skipped())
    for level in Set.of(uses + skips).keys().sorted() {
      (using, skipping) = (uses.count(each => each == level), skips.count(each => each == level))
      if using >= 3 * skipping {
        plain.used.push(level)
      } else if skipping >= 3 * using {
        plain.skipped.push(level)
      } else {
        plain.unsettled.push(level)
      }
    }

    plain
  })
}
