// Splits each channel of a picture into eight planes, one for every bit, and joins them again.
part proofs/planes

import masks
import cpu/simd512
import ./picture { Picture, Shape }

// The vector code works on blocks of 64 pixels, which make one 64-bit word of each plane.
const block_pixels = 64
const word_size = 8

// The bytes in one row of one plane, which is a whole number of words.
type Stride = Int where 0 < it <= 1 << 28 and it % word_size == 0

// Bit 0 is the lowest.
pub type Bit = Int where 0 <= it < 8
pub data PlaneId { channel: Size, bit: Bit }

// For each row of the picture, `bytes` has that row of every plane, padded to whole words.
pub type Planes { pub readonly shape: Shape, bytes: List<u8> }
  claim @bytes.size == @shape.height * row_stride(@shape)

pub fn Planes.blank(shape: Shape) -> Planes {
  Planes { shape, bytes: List.filled(shape.height * row_stride(shape), u8(0)) }
}

pub fn all_ids(shape: Shape) -> List<PlaneId> {
  List.filled_by(shape.format.channels * 8, i => PlaneId { channel: i / 8, bit: i % 8 })
}

// One row of one plane. As in a PNG, a byte has eight pixels, with the leftmost in its highest bit.
pub fn Planes.row(self, id: PlaneId, y: Size) -> edit [u8] {
  require id.channel < @shape.format.channels

  start = y * row_stride(@shape) + (id.channel * 8 + id.bit) * plane_stride(@shape)
  @bytes[start..start + @shape.width.ceil_div(8)]
}

fn plane_stride(shape: Shape) -> Stride { shape.width.ceil_div(block_pixels) * word_size }
fn row_stride(shape: Shape) -> Size { shape.format.channels * 8 * plane_stride(shape) }

// Each plane has its bit of each of these pixels, in the place that `row` describes.
pub spec fn Planes.show(self, pixels: [u8]) -> Bool {
  pixels.size == @shape.byte_count() and every y in 0..@shape.height { @show_row(pixels, y) }
}

pub spec fn Planes.show_row(self, pixels: [u8], y: Size) -> Bool {
  every channel in 0..@shape.format.channels {
    every x in 0..@shape.width {
      every bit in 0..8 {
        is_white(@row(PlaneId { channel, bit }, y), x)
          == has_bit(@shape.sample(pixels, x, y, channel), bit)
      }
    }
  }
}

pub spec fn is_white(row: [u8], x: Int) -> Bool {
  row.get(x / 8) is some(byte) and has_bit(byte, 7 - x % 8)
}

pub fn split(picture: Picture) -> Planes {
  claim result.shape == picture.shape and result.show(picture.pixels)

  var planes = Planes.blank(picture.shape)
  stride = plane_stride(picture.shape)
  for y in 0..picture.shape.height {
    invariant every done in 0..y { holds_row(planes.shape, planes.bytes, picture.pixels, done) }

    edit plane_rows = planes.bytes.chunk(y, row_stride(picture.shape))
    match picture.shape.format {
      :gray => split_row<1>(picture.row(y), stride, edit plane_rows)
      :rgb => split_row<3>(picture.row(y), stride, edit plane_rows)
      :rgba => split_row<4>(picture.row(y), stride, edit plane_rows)
    }
  }

  proof rows_show(planes, picture.pixels)
  planes
}

// Returns the pixels that the planes were split from.
pub fn Planes.join(self) -> List<u8> {
  claim @show(result)

  row_size = @shape.row_size()
  stride = plane_stride(@shape)
  var pixels = List.filled(@shape.height * row_size, u8(0))
  for y in 0..@shape.height {
    invariant every done in 0..y { holds_row(@shape, @bytes, pixels, done) }

    plane_rows = @bytes.chunk(y, row_stride(@shape))
    edit row = pixels.chunk(y, row_size)
    match @shape.format {
      :gray => join_row<1>(plane_rows, stride, edit row)
      :rgb => join_row<3>(plane_rows, stride, edit row)
      :rgba => join_row<4>(plane_rows, stride, edit row)
    }
  }

  proof rows_show(self, pixels)
  pixels
}

// Planes join into exactly the picture that they were split from. A band is a picture too.
pub proof fn recombine(picture: Picture) {
  claim split(picture).join() == picture.pixels

  show_one_picture(split(picture), split(picture).join(), picture.pixels)
}

// So do copies of just their rows, which is all that the PNG files have.
pub proof fn copies_recombine(planes: Planes, copies: Planes, pixels: [u8]) {
  require planes.show(pixels), copies.shape == planes.shape
  require every y in 0..planes.shape.height { have_same_rows(planes, copies, y) }
  claim copies.join() == pixels

  prove every y in 0..copies.shape.height { copies.show_row(pixels, y) } by {
    copy_shows_row(planes, copies, pixels, y)
  }

  show_one_picture(copies, copies.join(), pixels)
}

pub spec fn have_same_rows(a: Planes, b: Planes, y: Size) -> Bool {
  every channel in 0..a.shape.format.channels {
    every bit in 0..8 {
      a.row(PlaneId { channel, bit }, y) == b.row(PlaneId { channel, bit }, y)
    }
  }
}

// Here and below, n is the number of channels. A row's last block may be short, and is padded.
simd fn split_row<n>(pixels: [u8], stride: Stride, edit plane_rows: [u8]) {
  require plane_rows.size == n * 8 * stride, pixels.size <= n * 8 * stride
  claim holds_pixels(plane_rows, stride, n, pixels, pixels.size / n)

  simd512.enable()
  whole_blocks = pixels.size / (block_pixels * n)
  for index in 0..whole_blocks {
    invariant holds_pixels(plane_rows, stride, n, pixels, index * block_pixels)

    split_pixels<n>(pixels.chunk(index, block_pixels * n), index, stride, edit plane_rows)
  }

  rest = pixels[whole_blocks * block_pixels * n..]
  if rest.is_empty() { return }
  var padded = [u8(0); block_pixels * n]
  padded[..rest.size].copy_from(rest)
  split_pixels<n>(padded, whole_blocks, stride, edit plane_rows)
}

simd fn join_row<n>(plane_rows: [u8], stride: Stride, edit pixels: [u8]) {
  require plane_rows.size == n * 8 * stride, pixels.size <= n * 8 * stride
  claim holds_pixels(plane_rows, stride, n, pixels, pixels.size / n)

  simd512.enable()
  whole_blocks = pixels.size / (block_pixels * n)
  for index in 0..whole_blocks {
    invariant holds_pixels(plane_rows, stride, n, pixels, index * block_pixels)

    join_pixels<n>(plane_rows, index, stride, edit pixels.chunk(index, block_pixels * n))
  }

  edit rest = pixels[whole_blocks * block_pixels * n..]
  if rest.is_empty() { return }
  var padded = [u8(0); block_pixels * n]
  join_pixels<n>(plane_rows, whole_blocks, stride, edit padded)
  rest.copy_from(padded[..rest.size])
}

// Sets the word at `index` in each plane's row.
inline fn split_pixels<n>(block: [u8], index: Size, stride: Stride, edit plane_rows: [u8]) {
  require block.size == block_pixels * n
  require plane_rows.size == n * 8 * stride, (index + 1) * word_size <= stride
  claim holds_block(plane_rows, stride, n, index, block)
  claim keeps_words(old plane_rows, plane_rows, stride, n * 8, index)

  for channel in 0..n {
    invariant every done in 0..channel {
      every k in 0..block_pixels {
        holds_in_words(plane_rows, stride, done, index, k, block[k * n + done])
      }
    }

    var samples = [u8(0); block_pixels]
    for k in 0..block_pixels { samples[k] = block[k * n + channel] }
    words = split_block(samples)
    spec earlier = plane_rows
    for bit in 0..8 {
      invariant every plane in 0..channel * 8 {
        word_at(plane_rows, stride, plane, index) == word_at(earlier, stride, plane, index)
      }

      invariant every done in 0..bit {
        word_at(plane_rows, stride, channel * 8 + done, index) == words[done]
      }

      set_word(edit plane_rows, stride, channel * 8 + bit, index, words[bit])
    }
  }
}

inline fn set_word(edit plane_rows: [u8], stride: Stride, plane: Size, index: Size, word: u64) {
  claim word_at(plane_rows, stride, plane, index) == word
  claim if (index + 1) * word_size <= stride {
    every other in 0..32 {
      every i in 0..stride / word_size {
        other == plane and i == index
          or word_at(plane_rows, stride, other, i) == word_at(old plane_rows, stride, other, i)
      }
    }
  }

  plane_rows.store_le64(plane * stride + index * word_size, word)
}

inline fn join_pixels<n>(plane_rows: [u8], index: Size, stride: Stride, edit block: [u8]) {
  require block.size == block_pixels * n
  require plane_rows.size == n * 8 * stride, (index + 1) * word_size <= stride
  claim holds_block(plane_rows, stride, n, index, block)

  var channels = [[u8(0); block_pixels]; n]
  for channel in 0..n {
    invariant every done in 0..channel {
      every k in 0..block_pixels {
        holds_in_words(plane_rows, stride, done, index, k, channels[done][k])
      }
    }

    var words = [u64(0); 8]
    for bit in 0..8 {
      invariant every done in 0..bit {
        word_at(plane_rows, stride, channel * 8 + done, index) == words[done]
      }

      words[bit] = plane_rows.load_le64((channel * 8 + bit) * stride + index * word_size)
    }

    channels[channel] = join_block(words)
  }

  weave<n>(channels, edit block)
}

// Puts each pixel's channels side by side.
inline fn weave<n>(channels: [[u8; block_pixels]; n], edit block: [u8]) {
  require block.size == block_pixels * n
  claim every channel in 0..n {
    every k in 0..block_pixels { block[k * n + channel] == channels[channel][k] }
  }

  var woven = [[u8(0); block_pixels]; n]
  for part in 0..n {
    for k in 0..block_pixels {
      woven[part][k] = channels[(part * block_pixels + k) % n][(part * block_pixels + k) / n]
    }
  }

  for part in 0..n {
    for k in 0..block_pixels { block[part * block_pixels + k] = woven[part][k] }
  }
}

// Returns a word for each bit. Sample k goes to bit `k ^ 7`, which is the order of `Planes.row`
// once the word is stored with its low byte first.
inline fn split_block(samples: [u8; block_pixels]) -> [u64; 8] {
  claim every k in 0..block_pixels { holds_sample(result, k, samples[k]) }

  var turned = [u8(0); block_pixels], words = [u64(0); 8]
  for k in 0..block_pixels { turned[k] = samples[k ^ 7] }
  prove every k in 0..block_pixels { turned[k ^ 7] == samples[k] }

  for bit in 0..8 {
    invariant every done in 0..bit {
      every k in 0..block_pixels {
        has_bit(words[done], k) == ((turned[k] & (u8(1) << done)) != 0)
      }
    }

    words[bit] = masks.bitmask_x64(k => (turned[k] & (u8(1) << bit)) != 0)
  }

  words
}

inline fn join_block(words: [u64; 8]) -> [u8; block_pixels] {
  claim every k in 0..block_pixels { holds_sample(words, k, result[k]) }

  var turned = [u8(0); block_pixels], samples = [u8(0); block_pixels]
  for bit in 0..8 {
    word = words[bit]
    for k in 0..block_pixels {
      turned[k] = if (word & (u64(1) << k)) != 0 { turned[k] | (u8(1) << bit) } else { turned[k] }
    }
  }

  for k in 0..block_pixels { samples[k] = turned[k ^ 7] }
  samples
}

spec fn holds_sample(words: [u64; 8], k: Int, sample: u8) -> Bool {
  every bit in 0..8 {
    has_bit(words[bit], k ^ 7) == ((sample & (u8(1) << bit)) != 0)
  }
}
