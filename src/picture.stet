// Reads pixels that have no header, or that are in a binary PGM or PPM file.
import json { Json }

// A width or a height. The limit is that of PNG, in which the planes are written.
pub type Side = Int where 1 <= it < 1 << 31

// How a pixel's bytes are laid out. The colors come first, and any channel after them is alpha.
pub table Format | channels: Size | colors: Size {
  gray           | 1              | 1
  rgb            | 3              | 3
  rgba           | 4              | 3
}

const channel_names: List<Text> = ["red", "green", "blue", "alpha"]

pub data Shape { width: Side, height: Side, format: Format }

pub Shape is Json

// The file is `header` followed by `pixels`, which has the rows from the top down, with no padding.
pub data Picture { shape: Shape, header: List<u8> = [], pixels: List<u8> }
  where pixels.size == shape.byte_count()

pub type Unreadable =
  | not_netpbm
  | bad_header
  | not_eight_bits
  | wrong_size(Shape, found: Size)
  | too_long(Shape)  // A pipe may never end, so its extra bytes aren't counted.
  | has_color(x: Size, y: Size)

pub Unreadable is Shown {
  fn text(self) -> Text {
    match self {
      :not_netpbm => "this isn't a binary PGM or PPM file. For pixels with no header, give --size"
      :bad_header => "the header doesn't have a valid width, height and maximum value"
      :not_eight_bits => "the maximum value isn't 255, so the colors don't have eight bits"
      :wrong_size(shape, found) =>
        "{shape.description()} takes {shape.byte_count()} bytes of pixels, but there are {found}"
      :too_long(shape) =>
        "{shape.description()} takes {shape.byte_count()} bytes of pixels, but there are more"
      :has_color(x, y) =>
        "the pixel at x {x}, y {y} has color, which gray planes would lose. Leave out --gray"
    }
  }
}

pub fn Format.channel_name(self, channel: Size) -> Str {
  if self is :gray { "gray" } else { channel_names[channel] }
}

pub fn Shape.row_size(self) -> Size { @width * @format.channels }

// This is an i128 because a header can ask for more bytes than an Int holds.
pub fn Shape.byte_count(self) -> i128 { i128(@row_size()) * i128(@height) }

// One channel of one pixel, among pixels that have this shape.
pub spec fn Shape.sample(self, pixels: [u8], x: Int, y: Int, channel: Int) -> u8 {
  pixels.get(y * @row_size() + x * @format.channels + channel) else 0
}

pub fn Shape.description(self) -> Text { "{@width}x{@height} {@format.name}" }

pub fn Picture.row(self, y: Size) -> [u8] {
  @pixels[y * @shape.row_size()..(y + 1) * @shape.row_size()]
}

pub spec fn Picture.sample(self, x: Int, y: Int, channel: Int) -> u8 {
  @shape.sample(@pixels, x, y, channel)
}

pub fn from_raw(take pixels: List<u8>, shape: Shape) -> Picture {
  claim succeeds == ((old pixels).size == shape.byte_count())
  claim if succeeds {
    result.header + result.pixels == old pixels and result.shape == shape
  }

  if pixels.size != shape.byte_count() { fail Unreadable.wrong_size(shape, pixels.size) }
  Picture { shape, pixels }
}

pub fn from_netpbm(take file: List<u8>) -> Picture {
  claim never panics
  claim if succeeds { result.header + result.pixels == old file }

  (shape, header_size) = read_header(file)
  header = copy file[..header_size]
  file.remove_range(0, header_size)
  if file.size != shape.byte_count() { fail Unreadable.wrong_size(shape, file.size) }
  Picture { shape, header, pixels: file }
}

const whitespace = ascii_set(" \t\r\n")
const line_end = ascii_set("\r\n")
const digits = ascii_set("0123456789")

// Returns the picture's shape and the header's size.
pub fn read_header(file: [u8]) -> (Shape, Size) {
  claim never panics
  claim if succeeds { result.1 <= file.size }

  var at: Size = 0
  shape = read_shape(file, edit at)
  (shape, at)
}

// Whether more than these first bytes of a file are needed to read its header or to refuse it.
pub fn ends_in_header(start: [u8]) -> Bool {
  require start.size >= 2
  claim never panics

  var at: Size = 0
  _ = read_shape(start, edit at) catch _ { return at == start.size }
  false
}

// Leaves `at` after the header, or where it found something wrong.
fn read_shape(file: [u8], edit at: Size) -> Shape {
  claim if succeeds { at <= file.size }

  format: Format = match file {
    ['P', '5', ..] => :gray
    ['P', '6', ..] => :rgb
    else => fail Unreadable.not_netpbm
  }

  at = 2
  width = Side.of(read_number(file, edit at)) else fail Unreadable.bad_header
  height = Side.of(read_number(file, edit at)) else fail Unreadable.bad_header
  if read_number(file, edit at) != 255 { fail Unreadable.not_eight_bits }

  // Exactly one byte ends the header, since the first pixel may look like whitespace too.
  if at == file.size or not whitespace.has(file[at]) { fail Unreadable.bad_header }
  at += 1
  Shape { width, height, format }
}

// Reads a number, and the whitespace or comments that have to come before it.
fn read_number(file: [u8], edit at: Size) -> Int {
  require at <= file.size
  claim at <= file.size

  var start = file.skip(at, whitespace)
  while start < file.size and file[start] == '#' {
    start = file.skip(start + file[start..].find_in_or_end(line_end), whitespace)
  }

  if start == at { fail Unreadable.bad_header }
  at = file.skip(start, digits)
  file[start..at].parse_digits(10) else fail Unreadable.bad_header
}
