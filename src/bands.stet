// Cuts a picture into bands of rows. Each is read, worked on and written by itself, so the picture
// is never in memory as a whole, and its bands can go to different cores.
import ./file_parts
import ./picture { Picture, Shape }
import ./tiles

// About how many bytes of pixels a band has, so that it stays in a core's cache.
const usual_bytes = 1 << 19

// Every band but the last has `rows` rows. No tile is cut, and each band begins with an even row.
pub data Bands { shape: Shape, rows: Size } where rows > 0 and rows % tiles.side == 0

pub fn of(shape: Shape) -> Bands {
  // A narrow picture's planes and tiles take as much room as if it were 64 pixels wide.
  tile_row_size = tiles.side * max(shape.width, 64) * shape.format.channels
  Bands { shape, rows: tiles.side * max(1, usual_bytes / tile_row_size) }
}

pub fn Bands.count(self) -> Size { @shape.height.ceil_div(@rows) }

pub fn Bands.numbers(self) -> List<Size> {
  claim result == range_list(0, @count())

  List.filled_by(@count(), number => Size(number))
}

pub fn Bands.top(self, number: Size) -> Size { number * @rows }

pub fn Bands.shape_of(self, number: Size) -> Shape {
  Shape { ..@shape, height: min(@rows, @shape.height - @top(number)) }
}

// The band has just those rows of the whole picture that belong to this number.
pub spec fn Bands.is_band(self, band: Picture, number: Size, whole: Picture) -> Bool {
  whole.shape == @shape
    and band.shape.width == @shape.width
    and band.shape.format == @shape.format
    and band.shape.height == min(@rows, @shape.height - number * @rows)
    and file_parts.is_part(whole.pixels, number * @rows * @shape.row_size(), band.pixels)
}

// Each row of the picture is in one band, and in no other.
pub proof fn has_each_row_once(bands: Bands, y: Size) {
  require y < bands.shape.height
  claim y / bands.rows < bands.count()
  claim every number in 0..bands.count() {
    (bands.top(number) <= y < bands.top(number) + bands.shape_of(number).height)
      == (number == y / bands.rows)
  }
}

test "the bands have each row once" (shape: Shape) {
  bands = of(Shape { ..shape, height: 1 + shape.height % 20_000 })
  var top = 0
  for number in bands.numbers() {
    expect bands.top(number) == top
    top += bands.shape_of(number).height
  }

  expect top == bands.shape.height
}
