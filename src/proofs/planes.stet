// The vector code works on a plane's words, and the claims are about its bytes. This ties the two.
part of planes

spec fn word_at(plane_rows: [u8], stride: Int, plane: Int, index: Int) -> u64 {
  opaque
  at = plane * stride + index * word_size
  if 0 <= at and at + word_size <= plane_rows.size { plane_rows.load_le64(at) } else { 0 }
}

// The first `count` words of each plane are as they were.
spec fn keeps_words(before: [u8], after: [u8], stride: Int, planes: Int, count: Int) -> Bool {
  every plane in 0..planes {
    every i in 0..count {
      word_at(after, stride, plane, i) == word_at(before, stride, plane, i)
    }
  }
}

// A channel's planes have this sample for pixel k of the block at `index`.
spec fn holds_in_words(
  plane_rows: [u8],
  stride: Int,
  channel: Int,
  index: Int,
  k: Int,
  sample: u8,
) -> Bool {
  every bit in 0..8 {
    has_bit(word_at(plane_rows, stride, channel * 8 + bit, index), k ^ 7)
      == ((sample & (u8(1) << bit)) != 0)
  }
}

spec fn holds_block(plane_rows: [u8], stride: Int, n: Int, index: Int, block: [u8]) -> Bool {
  every channel in 0..n {
    every k in 0..block_pixels {
      block.get(k * n + channel) is some(sample)
        and holds_in_words(plane_rows, stride, channel, index, k, sample)
    }
  }
}

// The planes have the first `count` pixels of a row.
spec fn holds_pixels(plane_rows: [u8], stride: Int, n: Int, pixels: [u8], count: Int) -> Bool {
  opaque
  every channel in 0..n {
    every x in 0..count {
      pixels.get(x * n + channel) is some(sample)
        and holds_in_words(plane_rows, stride, channel, x / block_pixels, x % block_pixels, sample)
    }
  }
}

spec fn holds_row(shape: Shape, bytes: [u8], pixels: [u8], y: Int) -> Bool {
  (stride, size) = (row_stride(shape), shape.row_size())
  0 <= y
    and (y + 1) * stride <= bytes.size
    and (y + 1) * size <= pixels.size
    and holds_pixels(
      bytes[y * stride..(y + 1) * stride],
      plane_stride(shape),
      shape.format.channels,
      pixels[y * size..(y + 1) * size],
      shape.width,
    )
}

proof fn bit_of_word(bytes: [u8], at: Int, k: Int) {
  require 0 <= at, at + word_size <= bytes.size, 0 <= k < block_pixels
  claim has_bit(bytes.load_le64(at), k ^ 7) == has_bit(bytes[at + k / 8], 7 - k % 8)
}

proof fn bit_of_plane(plane_rows: [u8], stride: Stride, plane: Int, x: Int) {
  require 0 <= plane, (plane + 1) * stride <= plane_rows.size, 0 <= x < 8 * stride
  claim has_bit(word_at(plane_rows, stride, plane, x / block_pixels), (x % block_pixels) ^ 7)
    == has_bit(plane_rows[plane * stride + x / 8], 7 - x % 8)

  bit_of_word(plane_rows, plane * stride + x / block_pixels * word_size, x % block_pixels)
}

proof fn row_shows(planes: Planes, pixels: [u8], x: Int, y: Size, id: PlaneId) {
  require holds_row(planes.shape, planes.bytes, pixels, y)
  require 0 <= x < planes.shape.width,
    y < planes.shape.height,
    id.channel < planes.shape.format.channels
  claim is_white(planes.row(id, y), x)
    == has_bit(planes.shape.sample(pixels, x, y, id.channel), id.bit)

  size = row_stride(planes.shape)
  plane_rows = planes.bytes[y * size..(y + 1) * size]
  stride = plane_stride(planes.shape)
  bit_of_plane(plane_rows, stride, id.channel * 8 + id.bit, x)
  sample = planes.shape.sample(pixels, x, y, id.channel)
  prove holds_in_words(plane_rows, stride, id.channel, x / block_pixels, x % block_pixels, sample)
}

proof fn rows_show(planes: Planes, pixels: [u8]) {
  require pixels.size == planes.shape.byte_count()
  require every y in 0..planes.shape.height { holds_row(planes.shape, planes.bytes, pixels, y) }
  claim planes.show(pixels)

  prove every y in 0..planes.shape.height {
    every channel in 0..planes.shape.format.channels {
      every x in 0..planes.shape.width {
        every bit in 0..8 {
          is_white(planes.row(PlaneId { channel, bit }, y), x)
            == has_bit(planes.shape.sample(pixels, x, y, channel), bit)
        }
      }
    }
  } by {
    row_shows(planes, pixels, x, y, PlaneId { channel, bit })
  }
}

proof fn show_one_picture(planes: Planes, a: [u8], b: [u8]) {
  require planes.show(a), planes.show(b)
  claim a == b

  prove every i in 0..a.size { a[i] == b[i] } by { show_one_byte(planes, a, b, i) }
}

proof fn show_one_byte(planes: Planes, a: [u8], b: [u8], i: Int) {
  require planes.show(a), planes.show(b), 0 <= i < a.size
  claim a[i] == b[i]

  shape = planes.shape
  (y, within) = (i / shape.row_size(), i % shape.row_size())
  (x, channel) = (within / shape.format.channels, within % shape.format.channels)
  prove 0 <= y < shape.height and 0 <= x < shape.width
  prove shape.sample(a, x, y, channel) == a[i] and shape.sample(b, x, y, channel) == b[i]
  prove every bit in 0..8 {
    is_white(planes.row(PlaneId { channel, bit }, y), x) == has_bit(a[i], bit)
  }

  prove every bit in 0..8 { has_bit(a[i], bit) == has_bit(b[i], bit) }
}

proof fn copy_shows_row(planes: Planes, copies: Planes, pixels: [u8], y: Size) {
  require copies.shape == planes.shape, y < planes.shape.height
  require planes.show_row(pixels, y), have_same_rows(planes, copies, y)
  claim copies.show_row(pixels, y)
}
