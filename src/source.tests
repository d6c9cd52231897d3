import system { FakeDisk, FakeStdin }
import ./samples

with Fs, Disk, FileInfo, FileControl = FakeDisk.new(), Stdin = FakeStdin.new([])

fn pgm(comment_size: Size) -> List<u8> {
  concat([
    "P5 #{"x".repeat(comment_size)}\n300 300 255\n",
    List.filled_by(90_000, i => u8(i % 251)),
  ])
}

// The header ends well inside the first read, or at each place around its end.
test "a file on the disk or in a pipe reads as it does in memory, however long its header is" {
  file = pgm(if each(true, false) { 0 } else { first_read - each(3..20) })
  io.save("in.pgm", file)
  Stdin.input = file
  whole = picture.from_netpbm(file)
  for opened in [open("in.pgm", none), open(none, none), Source.of(whole)] {
    expect opened.shape == whole.shape and opened.header == whole.header
    expect opened.size() == file.size
    for at in [0, whole.header.size - 4, whole.header.size, file.size - 9] {
      var part = [u8(0); 9]
      opened.read(at, edit part)
      expect part[..] == file[at..at + 9]
    }
  }
}

test "a large file that changes while it's in use is an error" {
  io.save("in.pgm", pgm(0))
  opened = open("in.pgm", none)
  expect opened.while_unchanged(() => io.open_to_write("in.pgm").resize(70_000)) fails io.Error {
    reason: :changed,
    ..,
  }

  var part = [u8(0); 9]
  expect opened.read(80_000, edit part) fails io.Error { reason: :changed, .. }
}

// `inspect` may wait for its folder in between, for as long as another run has that.
test "so is one that changes after its header was read, and before it's used" {
  io.save("in.pgm", pgm(0))
  opened = open("in.pgm", none)
  io.open_to_write("in.pgm").add("more")
  expect opened.while_unchanged(() => 0) fails io.Error { reason: :changed, .. }
}

fn bytes_read() -> Int {
  Disk.read_at.calls.sum(call => if call.result is some(:ok(size)) { size } else { 0 })
    + Disk.read_at_yielding.calls.sum(call => if call.result is some(:ok(size)) { size } else { 0 })
}

test "a large file that isn't a picture is refused without being read whole" {
  Fs.files["film"] = List.filled(1_000_000, u8(7))
  expect open("film", none) fails picture.Unreadable.not_netpbm
  expect bytes_read() <= first_read
}

// Ways to spoil a file that's "P5 800 500 255\n" and 400,000 pixels, or to misdescribe it.
type Mistake =
  | no_mistake
  | changed_byte(at: u8, to: u8)
  | other_sides(width: u8, height: u16)
  | raw_sides(width: u8, height: u16)
  | extra_digit(at: u8)

fn with_mistake(mistake: Mistake) -> (List<u8>, Shape?) {
  var header = copy "P5 800 500 255\n".bytes, raw_shape: Shape? = none
  match mistake {
    :no_mistake => {}
    :changed_byte(at, to) => header[Int(at) % header.size] = to
    :other_sides(width, height) => header = concat(["P5 {width} {height} 255\n"])
    :raw_sides(width, height) => raw_shape = Shape {
      width: 1 + Int(width),
      height: 1 + Int(height),
      format: :gray,
    }
    :extra_digit(at) => header.insert(Int(at) % header.size, '9')
  }

  (header + List.filled(400_000, u8(7)), raw_shape)
}

// What's wrong with a file, going by all of it.
fn problem_with(file: [u8], raw_shape: Shape?) -> picture.Unreadable? {
  _ = (if raw_shape is some(shape) {
    picture.from_raw(file, shape)
  } else {
    picture.from_netpbm(file)
  }) catch problem {
    return problem
  }

  none
}

fn message_from_opening(path: Path?, raw_shape: Shape?) -> Text? {
  _ = open(path, raw_shape) catch picture.Unreadable(problem) { return problem.text() }
  none
}

test "whatever is wrong with a large file, its start is enough to say so" (mistake: Mistake) {
  (file, raw_shape) = with_mistake(mistake)
  Fs.files["in"] = file
  expect message_from_opening("in", raw_shape) == problem_with(file, raw_shape)?.text()
  expect bytes_read() <= first_read
}

// A pipe is read 64 KB at a time.
test "a pipe is read no further than the picture that it should have" (mistake: Mistake) {
  (file, raw_shape) = with_mistake(mistake)
  Stdin.input = file
  message = message_from_opening(none, raw_shape)
  taken = file.size - Stdin.input.size
  match problem_with(file, raw_shape) {
    none => expect message is none
    some(:wrong_size(shape, found)) if found > shape.byte_count() => {
      expect taken <= shape.byte_count() + 2 * first_read
      expect message
        == "{shape.description()} takes {shape.byte_count()} bytes of pixels, but there are more"
    }
    some(problem) => {
      expect message == problem.text()
      expect problem is :wrong_size(_, _) or taken <= 2 * first_read
    }
  }
}

test "a bad header gets the same message wherever the first read cuts it" {
  rest = each("300 300 2550\n", "300 300 255x", "300 0 255\n", "300 x", "300 299 255\n")
  file = concat(["P5 #{"x".repeat(first_read - each(3..20))}\n", rest, List.filled(90_000, u8(1))])
  Fs.files["in"] = file
  expect message_from_opening("in", none) == problem_with(file, none)?.text()
}

// It has more pixels than are searched for color at a time.
fn black_and_white_ppm() -> List<u8> {
  concat(["P6 300 300 255\n", List.filled_by(3 * 90_000, i => u8(i / 3 % 251))])
}

test "taken as gray, a file on the disk or in a pipe has the bands of its PGM copy" {
  file = black_and_white_ppm()
  io.save("in.ppm", file)
  Stdin.input = file
  var opened = if each(true, false) { open("in.ppm", none) } else { open(none, none) }
  opened.take_as_gray()
  expect opened.size() == file.size

  copied = Source.of(picture.from_netpbm(pgm(0)))
  expect opened.taken_shape() == copied.shape
  cut = Bands { shape: copied.shape, rows: 128 }
  for number in cut.numbers() { expect opened.band(cut, number) == copied.band(cut, number) }
}

test "a picture can't be taken as gray if one pixel is one level off" {
  var file = black_and_white_ppm()
  pixel = each(0, searched_pixels - 1, searched_pixels, 89_999)
  file[file.size - 3 * (90_000 - pixel) + each(0..3)] ^= 1
  io.save("in.ppm", file)
  var opened = open("in.ppm", none)
  expect opened.take_as_gray() fails picture.Unreadable.has_color(pixel % 300, pixel / 300)
}

test "color that came after a file was opened is reported as a change" {
  io.save("in.ppm", black_and_white_ppm())
  var opened = open("in.ppm", none)
  io.open_to_write("in.ppm").write_at(270_000, "color, and then more than the file had")
  expect opened.take_as_gray() fails io.Error { reason: :changed, .. }
}

test "a gray picture stays as it is" {
  var opened = Source.of(samples.noise(9, 3, :gray, 1))
  opened.take_as_gray()
  expect not opened.is_taken_as_gray and opened.taken_shape() == opened.shape
}
