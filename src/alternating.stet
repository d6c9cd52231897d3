// Separates a picture's even and odd rows and columns into four pictures of half the size. Where
// pixels were doubled, the four are the same.
import ./picture { Picture, Shape }

// The first row and column are number 0, and so are even.
pub table Parity | first: Size {
  even           | 0
  odd            | 1
}

pub data Phase { rows: Parity, columns: Parity }

pub fn all_phases() -> List<Phase> {
  Parity.all.flat_map(rows => Parity.all.map(columns => Phase { rows, columns }))
}

pub fn Phase.name(self) -> Text { "{@rows.name}-rows-{@columns.name}-columns" }

// Returns none if the picture has no such pixels, as when it's one row high and these are the odd.
pub fn Phase.shape_in(self, whole: Shape) -> Shape? {
  width = (whole.width - @columns.first).ceil_div(2)
  height = (whole.height - @rows.first).ceil_div(2)
  if width == 0 or height == 0 { return none }
  Shape { ..whole, width, height }
}

// Fills `out` with row y of this phase of the picture.
pub fn Phase.fill_row(self, picture: Picture, y: Size, edit out: [u8]) {
  format = picture.shape.format
  pixels = picture.row(2 * y + @rows.first)[@columns.first * format.channels..]
  match format {
    :gray => copy_every_other<1>(pixels, edit out)
    :rgb => copy_every_other<3>(pixels, edit out)
    :rgba => copy_every_other<4>(pixels, edit out)
  }
}

// n is the number of channels.
simd fn copy_every_other<n>(pixels: [u8], edit out: [u8]) {
  require 2 * out.size - n <= pixels.size

  // Each pass stores 16 bytes, but moves on only by the whole pixels among them.
  var at: Size = 0
  while at + 16 <= out.size and 2 * at + 32 <= pixels.size {
    var both = [u8(0); 32], kept = [u8(0); 16]
    for k in 0..32 { both[k] = pixels[2 * at + k] }
    for k in 0..16 { kept[k] = both[k / n * 2 * n + k % n] }
    for k in 0..16 { out[at + k] = kept[k] }
    at += 16 / n * n
  }

  for i in at..out.size { out[i] = pixels[i / n * 2 * n + i % n] }
}
