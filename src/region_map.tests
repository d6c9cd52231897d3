import random
import ./picture { Format }
import ./samples { History, SmallSide, survey_of }
import ./tiles { LineCount }

fn map_of(picture: Picture) -> Canvas {
  surveyed = survey_of(picture)
  draw(picture, 0, surveyed, labels(surveyed, regions.find(surveyed)))
}

fn black_pixels(canvas: Canvas, left: Int) -> Int {
  List.filled_by(32, y => canvas.row(y)[left..left + 32].count(pixel => pixel == black)).sum()
}

test "each tile has the ink and the marks for its standing" {
  canvas = map_of(samples.collage(".. x.z.2.b", each(Format.all)))
  inks = List.filled_by(10, i => Ink.all[Int(canvas.row(24)[32 * i + 24]) / shades])
  expect inks == [:gray, :gray, :gray, :gray, :gray, :orange, :gray, :blue, :gray, :pink]
  expect [0, 64, 96].map(left => black_pixels(canvas, left)) == [0, 128, 64]
}

test "a tile that's let off in one color is dotted" {
  // That color has 6 levels of four bits, except in the last tile, where it has five bits.
  color = each(0..3)
  canvas = map_of(samples.draw(96, 32, :rgb, (x, y, channel) => {
    level = History.untouched.sample(x, y, channel)
    if channel != color { level } else if x < 64 { 32 + level % 6 * 16 } else { 56 + level % 6 * 8 }
  }))

  expect [0, 32, 64].map(left => black_pixels(canvas, left)) == [0, 0, 64]
}

test "gaps are tinted as depth is" {
  picture = samples.collage("-^---w--2-")
  canvas = draw(picture, 0, samples.survey_of(picture, finds_gaps: true), [])
  inks = List.filled_by(10, i => Ink.all[Int(canvas.row(24)[32 * i + 24]) / shades])
  expect inks == [:gray, :orange, :gray, :gray, :gray, :pink, :gray, :gray, :blue, :gray]
  expect canvas.row(0)[32..64].all(pixel => pixel == Ink.orange.lightest())
}

test "a pasted part with more bits is tinted as differing in depth" {
  // The picture has five bits and then zeros, and 8 by 6 of its tiles have six.
  pasted = samples.draw(640, 480, :rgb, (x, y, channel) => {
    mask: u8 = if 128 <= x < 384 and 96 <= y < 288 { 0xfc } else { 0xf8 }
    History.untouched.sample(x, y, channel) & mask
  })

  canvas = map_of(pasted)
  for y in 0..15 {
    for x in 0..20 {
      expect Ink.all[Int(canvas.row(32 * y + 24)[32 * x + 24]) / shades]
        == if 4 <= x < 12 and 3 <= y < 9 { Ink.orange } else { :gray }
    }
  }
}

test "each ink has the color that the legend calls it" {
  colors = palette()
  shade = each(0..shades)
  for each_ink in Ink.all {
    [red, green, blue] = colors.chunk(each_ink.darkest() + shade, 3) else panic("three colors")
    expect match each_ink {
      :gray => red == green and green == blue
      :orange => red > green > blue
      :blue => blue > green > red
      :pink => red > blue > green
    }
  }
}

test "a region is outlined, but not between its tiles" {
  canvas = map_of(samples.collage("...zz."))
  outlined = List.filled_by(192, x => x).filter(x => {
    List.filled_by(16, y => canvas.row(16 + y)[x]).all(pixel => pixel == Ink.orange.lightest())
  })

  expect outlined == [96, 97, 158, 159]
  expect canvas.row(31)[96..160].all(pixel => pixel == Ink.orange.lightest())
}

test "each region has the number that the report gives it" {
  picture = samples.collage("..z..zz.")
  drawn = map_of(picture)
  var labeled = copy drawn
  labeled.label("1", Area { left: 160, top: 0, width: 32, height: 32 }, 2)
  labeled.label("2", Area { left: 64, top: 0, width: 32, height: 32 }, 2)
  expect labeled.pixels == drawn.pixels
}

test "a label goes beside a tile that the edge cuts" {
  var canvas = Canvas {
    shape: Shape { width: 12, height: 7, format: :gray },
    pixels: List.filled(84, u8(0)),
  }

  canvas.label("12", Area { left: 10, top: 4, width: 2, height: 3 }, 1)
  art = List.filled_by(7, y => {
    canvas.row(y)
      .map(pixel => if pixel == white { "#" } else if pixel == black { "." } else { " " })
      .join("")
  })

  expect art.join("\n")
    == " .........  \n ..#..###.  \n .##....#.  \n ..#..###.  \n ..#..#...  \n .###.###.  \n .........  "
}

test "any size can be drawn, and only with the palette" (
  width: SmallSide,
  height: SmallSide,
  histories: [History; 3],
) {
  canvas = map_of(samples.draw(width, height, :gray, (x, y, _) => {
    histories[(x / 32 + y / 32) % 3].sample(x, y, 0)
  }))

  colors = palette().size / 3
  expect canvas.pixels.all(pixel => pixel < colors)
}

test "a pixel's shade is its brightness" (width: SmallSide, format: Format, seed: u64) {
  picture = samples.noise(64 + width, 1, format, seed)
  var row = List.filled(64 + width, u8(0))
  match format {
    :gray => shade_row<1>(picture.pixels, edit row)
    :rgb => shade_row<3>(picture.pixels, edit row)
    :rgba => shade_row<4>(picture.pixels, edit row)
  }

  for x, pixel in row {
    colors = if format is :gray { [0, 0, 0, 0] } else { [0, 1, 1, 2] }
    expect pixel == colors.sum(color => Int(samples.sample_at(picture, x, 0, color))) / 32
  }
}

// A label in a short last band is moved up, and so crosses into the band above.
test "drawing a band at a time gives the same map" {
  plan = each(".z.|...|2.z", "...|. x|..b")
  picture = samples.collage(plan)
  shape = Shape { ..picture.shape, height: each(96, 67) }
  pixels = copy picture.pixels[..96 * shape.height]
  surveyed = survey_of(Picture { shape, pixels })
  found = regions.find(surveyed)
  parts = pixels.chunks(96 * 32).list().map(rows => {
    Picture { shape: Shape { ..shape, height: rows.size / 96 }, pixels: rows }
  })

  expect List
      .filled_by(3, i => draw(parts[i], 32 * i, surveyed, labels(surveyed, found)).pixels)
      .flatten()
    == map_of(Picture { shape, pixels }).pixels
}

// Draws the last 12 rows of tiles of a picture that has 125 by 125, in which those at these columns
// and rows are flagged. Measuring that many pixels would be slow, so its tiles are copies of two.
fn end_of_large_map(
  flagged: [(Int, Int)],
  last_width: LineCount = 32,
  last_height: LineCount = 32,
) -> (Canvas, List<Region>) {
  [usual, odd] = tiles.measure(samples.collage(".z")) else panic("there are two tiles")
  var measured = List.filled(125 * 125, usual)
  for (column, row) in flagged { measured[row * 125 + column] = odd }
  shape = Shape { width: 124 * 32 + last_width, height: 124 * 32 + last_height, format: :gray }
  surveyed = survey.of(shape, measured)
  found = regions.find(surveyed)
  end = Shape { ..shape, height: shape.height - 113 * 32 }
  band = Picture { shape: end, pixels: List.filled(end.width * end.height, u8(99)) }
  (draw(band, 113 * 32, surveyed, labels(surveyed, found)), found)
}

fn count_in(canvas: Canvas, area: Area, is_counted: fn(u8) -> Bool) -> Int {
  var count = 0
  for y in area.top..area.top + area.height {
    count += canvas.row(y - canvas.top)[area.left..][..area.width].count(is_counted)
  }

  count
}

fn is_orange(pixel: u8) -> Bool { Ink.orange.darkest() <= pixel <= Ink.orange.lightest() }

test "a small region in a large picture isn't hidden by its number" {
  (canvas, found) = end_of_large_map([(2, 115), (3, 115), (2, 116), (3, 116)])
  expect count_in(canvas, found[0].bounds, is_orange) >= 64 * 64 / 2
}

test "a large region has a large number, even if a single tile sticks out at its top" {
  square = List.filled_by(36, i => (2 + i % 6, 116 + i / 6))
  (canvas, found) = end_of_large_map(square + [(1, 115)])
  expect count_in(canvas, found[0].bounds, pixel => pixel >= black) == 5 * 13 * 7 * 13
}

// Flags some squares of tiles near the bottom right corner, where the last tiles may be slivers.
test "each region shows its tint, and has a number that stays near it" (
  seed: u64,
  last_width: LineCount,
  last_height: LineCount,
) {
  set_time_limit(120s)
  var rng = random.new(seed), flagged = List<(Int, Int)>()
  for _ in 0..1 + rng.below(12) {
    (column, row, side) = (109 + rng.below(16), 114 + rng.below(11), [1, 1, 2, 6][rng.below(4)])
    for y in row..min(row + side, 125) {
      for x in column..min(column + side, 125) { flagged.push((x, y)) }
    }
  }

  (canvas, found) = end_of_large_map(flagged, last_width, last_height)
  grid = tiles.Grid { shape: canvas.shape }
  for region in found {
    areas = region.members.map(index => grid.area(index))
    expect 2 * areas.sum(area => count_in(canvas, area, is_orange))
      >= areas.sum(area => area.width * area.height)
  }

  numbered = List
    .filled_by(12 * 125, i => 113 * 125 + i)
    .filter(index => count_in(canvas, grid.area(index), pixel => pixel >= black) > 0)
  expect numbered.all(index => found.any(region => is_near(region, index)))
  expect found.all(region => numbered.any(index => is_near(region, index)))
}

fn is_near(region: Region, index: Int) -> Bool {
  region.members.any(i => (i % 125 - index % 125).abs() <= 1 and (i / 125 - index / 125).abs() <= 1)
}
