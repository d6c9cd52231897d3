// Draws the map: the picture in gray at its own size, with its regions tinted, outlined and
// numbered.
import cpu/simd512
import ./picture { Picture, Shape }
import ./regions { Region }
import ./survey { Standing, Survey }
import ./tiles { Area }

// The tints can be told apart with the common kinds of color blindness.
table Ink | rgb: [Int; 3] {
  gray    | [200, 200, 200]
  orange  | [255, 150, 0]
  blue    | [60, 170, 255]
  pink    | [255, 90, 200]
}

// The palette has this many shades of each ink, from dark to light, and then black and white.
const shades = 32
const black = u8(Ink.all.size * shades)
const white = black + 1

// The marks on tiles repeat at this distance. A flat tile has diagonal lines, and an unclear one
// has square dots, each this far from the corner of its cell.
const mark_spacing = 8
const mark_dot_size = 2
const mark_dot_offset = 4

const outline_width = 2

pub fn legend(survey: Survey) -> Text {
  orange = if survey.gap_votes.is_empty() { "depth" } else { "depth or gaps" }
  """
    In map.png, flat tiles are hatched, and those with too little detail are dotted. Tiles are orange
    if they differ in {orange}, blue if they differ in repeated pixels, and pink if they differ in both.

    """
}

// Gaps are tinted as depth is.
fn ink(standing: Standing) -> Ink {
  :odd(ways) = standing else return :gray
  if not ways.in_repeats { :orange } else if ways.in_depth or ways.in_gaps { :pink } else { :blue }
}

fn Ink.darkest(self) -> u8 { u8(Int(self) * shades) }
fn Ink.lightest(self) -> u8 { @darkest() + (shades - 1) }

// The darkest shade is this many steps above black. That gives it about a third of its ink, so
// that a tint shows on black.
const darkest_step = shades / 2
const lightest_step = darkest_step + shades - 1

pub fn palette() -> List<u8> {
  var colors = List<u8>()
  for each in Ink.all {
    for step in darkest_step..=lightest_step {
      for full in each.rgb { colors.push(u8(full * step / lightest_step)) }
    }
  }

  colors.extend([0, 0, 0, 255, 255, 255])
  colors
}

// Some rows of the map, from `top` down. Each pixel is a position in the palette.
pub data Canvas { shape: Shape, top: Size = 0, pixels: List<u8> }

fn Canvas.bottom(self) -> Size { @top + @pixels.size / @shape.width }

// y counts from the top of the canvas.
pub fn Canvas.row(self, y: Size) -> edit [u8] { @pixels.chunk(y, @shape.width) }

// Draws the part of the map that shows a band, which begins at the picture's row `top`.
pub fn draw(band: Picture, top: Size, survey: Survey, labels: [Label]) -> Canvas {
  require top % tiles.side == 0

  shape = survey.grid.shape
  var canvas = Canvas { shape, top, pixels: List.filled(shape.width * band.shape.height, u8(0)) }
  across = survey.grid.across()
  first_tile = top / tiles.side * across
  for y in 0..band.shape.height {
    standings = survey.standings[first_tile..].chunk(y / tiles.side, across)
    draw_row(band, standings, y, edit canvas.row(y))
  }

  for index in first_tile..canvas.bottom().ceil_div(tiles.side) * across {
    if survey.standings[index].is_flagged() { canvas.outline(survey, index) }
  }

  for label in labels {
    if (label.tile.top - top).abs() < band.shape.height + label_dots_high * label.dot_size {
      canvas.label(label.digits, label.tile, label.dot_size)
    }
  }

  canvas
}

// `standings` has those of the tiles that the row crosses.
fn draw_row(picture: Picture, standings: [Standing], y: Size, edit row: [u8]) {
  match picture.shape.format {
    :gray => shade_row<1>(picture.row(y), edit row)
    :rgb => shade_row<3>(picture.row(y), edit row)
    :rgba => shade_row<4>(picture.row(y), edit row)
  }

  for left in 0..row.size by tiles.side {
    edit part = row[left..min(left + tiles.side, row.size)]
    match standings[left / tiles.side] {
      :usual => {}
      :flat => hatch(y, edit part)
      :unclear => stipple(y, edit part)
      flagged => {
        tint = ink(flagged).darkest()
        for edit pixel in part { pixel += tint }
      }
    }
  }
}

// The lines rise to the right. Here and in `stipple`, `part` is one tile's part of row y.
fn hatch(y: Size, edit part: [u8]) {
  first = mark_spacing - 1 - y % mark_spacing
  for x in first..part.size by mark_spacing { part[x] = black }
}

fn stipple(y: Size, edit part: [u8]) {
  if not crosses_dots(y) { return }
  for x, edit pixel in part {
    if crosses_dots(x) { pixel = black }
  }
}

// `line` is the number of a row or a column.
fn crosses_dots(line: Size) -> Bool {
  mark_dot_offset <= line % mark_spacing < mark_dot_offset + mark_dot_size
}

// Sets each pixel to a shade of the first ink, by its brightness. n is the number of channels.
simd fn shade_row<n>(pixels: [u8], edit row: [u8]) {
  require pixels.size == row.size * n

  simd512.enable()
  for index in 0..row.size / 64 {
    block = pixels.chunk(index, 64 * n)
    var colors = [[u8(0); 64]; 3]
    for color in 0..3 {
      for k in 0..64 { colors[color][k] = block[k * n + color % n] }
    }

    edit out = row.chunk(index, 64)
    for k in 0..64 { out[k] = shade(colors[0][k], colors[1][k], colors[2][k]) }
  }

  for x in row.size.round_down(64)..row.size {
    row[x] = shade(pixels[x * n], pixels[x * n + 1 % n], pixels[x * n + 2 % n])
  }
}

// Green counts twice. A gray pixel gives its one sample for all three.
inline fn shade(red: u8, green: u8, blue: u8) -> u8 {
  claim result == (Int(red) + 2 * Int(green) + Int(blue)) / (4 * 256 / shades)

  mean(mean(red, blue), green) / (256 / shades)
}

// Rounds down, and needs no more than eight bits.
inline fn mean(a: u8, b: u8) -> u8 { (a & b) +% ((a ^ b) >> 1) }

// Paints the part of the area that's on the canvas.
fn Canvas.fill(edit self, area: Area, color: u8) {
  if area.left >= @shape.width { return }
  for y in max(area.top, @top)..min(area.top + area.height, @bottom()) {
    @row(y - @top)[area.left..min(area.left + area.width, @shape.width)].fill(color)
  }
}

// Draws a line inside each side of a flagged tile that has no flagged tile beyond it.
fn Canvas.outline(edit self, survey: Survey, index: Size) {
  area = survey.grid.area(index)
  (right, bottom) = (area.left + area.width, area.top + area.height)
  (width, height) = (min(outline_width, area.width), min(outline_width, area.height))
  across = survey.grid.across()
  color = ink(survey.standings[index]).lightest()

  if area.left == 0 or not survey.standings[index - 1].is_flagged() {
    @fill(Area { ..area, width }, color)
  }

  if right == @shape.width or not survey.standings[index + 1].is_flagged() {
    @fill(Area { ..area, left: right - width, width }, color)
  }

  if area.top == 0 or not survey.standings[index - across].is_flagged() {
    @fill(Area { ..area, height }, color)
  }

  if bottom == @shape.height or not survey.standings[index + across].is_flagged() {
    @fill(Area { ..area, top: bottom - height, height }, color)
  }
}

// Each digit is five rows of three dots.
const digit_dots: [u16; 10] = [
  0b111_101_101_101_111,
  0b010_110_010_010_111,
  0b111_001_111_100_111,
  0b111_001_111_001_111,
  0b101_101_111_001_001,
  0b111_100_111_001_111,
  0b111_100_111_101_111,
  0b111_001_001_001_001,
  0b111_101_111_101_111,
  0b111_101_111_001_111,
]

const label_dots_high = 7
const smallest_dot = 2

// A label's dots may be a pixel larger for each this many in the picture's shorter side.
const side_per_dot_pixel = 300

// A region's number, and the tile at whose corner it goes.
pub type Label { digits: Text, tile: Area, dot_size: Size }

pub fn labels(survey: Survey, found: [Region]) -> List<Label> {
  List.filled_by(found.size, i => label_for(survey, found[i], "{i + 1}"))
}

// Numbers grow with the picture, to be read when it's shown whole. But one only grows where its
// region is twice as wide and as high, so that it hides neither that region nor another.
fn label_for(survey: Survey, region: Region, digits: Str) -> Label {
  shape = survey.grid.shape
  largest_dot = min(shape.width, shape.height) / side_per_dot_pixel
  for dot_size in reverse smallest_dot + 1..=largest_dot {
    (width, height) = label_size(digits, dot_size)
    for index in region.members {
      tile = survey.grid.area(index)
      if is_all_flagged(survey, Area { ..tile, width: 2 * width, height: 2 * height }) {
        return Label { digits, tile, dot_size }
      }
    }
  }

  Label { digits, tile: survey.grid.area(region.members[0]), dot_size: smallest_dot }
}

fn label_size(digits: Str, dot_size: Size) -> (Size, Size) {
  ((4 * digits.size + 1) * dot_size, label_dots_high * dot_size)
}

fn is_all_flagged(survey: Survey, area: Area) -> Bool {
  (right, bottom) = (area.left + area.width, area.top + area.height)
  if right > survey.grid.shape.width or bottom > survey.grid.shape.height { return false }
  for row in area.top / tiles.side..bottom.ceil_div(tiles.side) {
    standings = survey.standings.chunk(row, survey.grid.across())
    covered = standings[area.left / tiles.side..right.ceil_div(tiles.side)]
    if not covered.all(standing => standing.is_flagged()) { return false }
  }

  true
}

// A label starts where its tile does, or ends there if the picture's edge would cut either of them.
fn label_start(tile_start: Size, size: Size, edge: Size) -> Size {
  if tile_start + max(size, tiles.side) <= edge { tile_start } else { max(0, tile_start - size) }
}

// Writes digits in white on black at a tile's corner.
fn Canvas.label(edit self, digits: Str, tile: Area, dot_size: Size) {
  (width, height) = label_size(digits, dot_size)
  left = label_start(tile.left, width, @shape.width)
  top = label_start(tile.top, height, @shape.height)
  @fill(Area { left, top, width, height }, black)

  for i, digit in digits.bytes {
    for dot in 0..15 {
      if (digit_dots[Int(digit - '0')] >> (14 - dot)) & 1 == 0 { continue }
      x = left + (1 + 4 * i + dot % 3) * dot_size
      y = top + (1 + dot / 3) * dot_size
      @fill(Area { left: x, top: y, width: dot_size, height: dot_size }, white)
    }
  }
}
