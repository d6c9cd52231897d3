// Cuts a picture into bands of rows. Each is read, worked on and written by itself, so the picture
// is never in memory as a whole, and its bands can go to different cores.
import ./picture { Shape }
import ./tiles

// About how many bytes of pixels a band has, so that it stays in a core's cache.
const usual_bytes = 1 << 19

// Every band but the last has `rows` rows. No tile is cut, and each band begins with an even row.
pub data Bands { shape: Shape, rows: Size } where rows > 0 and rows % tiles.side == 0

pub fn of(shape: Shape) -> Bands {
  // A narrow picture's planes and tiles take as much room as if it were 64 pixels wide.
  tile_row_size = tiles.side * max(shape.width, 64) * shape.format.channels
  Bands { shape, rows: tiles.side * max(1, usual_bytes / tile_row_size) }
}

pub fn Bands.numbers(self) -> List<Size> {
  List.filled_by(@shape.height.ceil_div(@rows), number => Size(number))
}

pub fn Bands.top(self, number: Size) -> Size { number * @rows }

pub fn Bands.shape_of(self, number: Size) -> Shape {
  Shape { ..@shape, height: min(@rows, @shape.height - @top(number)) }
}

test "the bands have each row once" (shape: Shape) {
  bands = of(Shape { ..shape, height: 1 + shape.height % 20_000 })
  var top = 0
  for number in bands.numbers() {
    expect bands.top(number) == top
    top += bands.shape_of(number).height
  }

  expect top == bands.shape.height
}
