// Splits each channel of a picture into eight planes, one for every bit, and joins them again.
import masks
import ./picture { Picture, Shape }

// The vector code works on blocks of 32 pixels, which make one 32-bit word of each plane.
const block_pixels = 32
const word_size = 4

// Bit 0 is the lowest.
pub type Bit = Int where 0 <= it < 8
pub data PlaneId { channel: Size, bit: Bit }

// For each row of the picture, `bytes` has that row of every plane, padded to whole words. Keeping
// a row's planes together lets each core work on rows of its own.
pub type Planes { pub readonly shape: Shape, bytes: List<u8> }

pub fn Planes.blank(shape: Shape) -> Planes {
  Planes { shape, bytes: List.filled(shape.height * row_stride(shape), u8(0)) }
}

pub fn all_ids(shape: Shape) -> List<PlaneId> {
  List.filled_by(shape.format.channels * 8, i => PlaneId { channel: i / 8, bit: i % 8 })
}

// One row of one plane. As in a PNG, a byte has eight pixels, with the leftmost in its highest bit.
pub fn Planes.row(self, id: PlaneId, y: Size) -> edit [u8] {
  require id.channel < @shape.format.channels

  start = y * row_stride(@shape) + (id.channel * 8 + id.bit) * plane_stride(@shape)
  @bytes[start..start + @shape.width.ceil_div(8)]
}

fn plane_stride(shape: Shape) -> Size { shape.width.ceil_div(block_pixels) * word_size }
fn row_stride(shape: Shape) -> Size { shape.format.channels * 8 * plane_stride(shape) }

pub fn split(picture: Picture) -> Planes {
  var planes = Planes.blank(picture.shape)
  stride = row_stride(picture.shape)
  planes.bytes.parallel_chunks(stride, (start, edit plane_rows) => {
    pixels = picture.row(start / stride)
    match picture.shape.format {
      :gray => split_row<1>(pixels, edit plane_rows)
      :rgb => split_row<3>(pixels, edit plane_rows)
      :rgba => split_row<4>(pixels, edit plane_rows)
    }
  })

  planes
}

// Returns the pixels that the planes were split from.
pub fn Planes.join(self) -> List<u8> {
  row_size = @shape.row_size()
  stride = row_stride(@shape)
  var pixels = List.filled(@shape.height * row_size, u8(0))
  pixels.parallel_chunks(row_size, (start, edit row) => {
    y = start / row_size
    plane_rows = @bytes[y * stride..(y + 1) * stride]
    match @shape.format {
      :gray => join_row<1>(plane_rows, edit row)
      :rgb => join_row<3>(plane_rows, edit row)
      :rgba => join_row<4>(plane_rows, edit row)
    }
  })

  pixels
}

// Here and below, n is the number of channels.
simd fn split_row<n>(pixels: [u8], edit plane_rows: [u8]) {
  stride = plane_rows.size / (n * 8)
  var block = [u8(0); block_pixels * n]
  for index in 0..stride / word_size {
    rest = pixels[index * block.size..]
    if rest.size >= block.size {
      block.copy_from(rest[..block.size])
    } else {
      block.fill(0)
      block[..rest.size].copy_from(rest)
    }

    for channel in 0..n {
      var samples = [u8(0); block_pixels]
      for k in 0..block_pixels { samples[k] = block[k * n + channel] }
      words = split_block(samples)
      for bit in 0..8 {
        plane_rows.store_le32((channel * 8 + bit) * stride + index * word_size, words[bit])
      }
    }
  }
}

simd fn join_row<n>(plane_rows: [u8], edit pixels: [u8]) {
  stride = plane_rows.size / (n * 8)
  var block = [u8(0); block_pixels * n]
  for index in 0..stride / word_size {
    var channels = [[u8(0); block_pixels]; n]
    for channel in 0..n {
      var words = [u32(0); 8]
      for bit in 0..8 {
        words[bit] = plane_rows.load_le32((channel * 8 + bit) * stride + index * word_size)
      }

      channels[channel] = join_block(words)
    }

    for k in 0..block_pixels {
      for channel in 0..n { block[k * n + channel] = channels[channel][k] }
    }

    edit rest = pixels[index * block.size..]
    if rest.size >= block.size {
      rest[..block.size].copy_from(block)
    } else {
      rest.copy_from(block[..rest.size])
    }
  }
}

// Returns a word for each bit. Sample k goes to bit `k ^ 7`, which is the order of `Planes.row`
// once the word is stored with its low byte first.
inline fn split_block(samples: [u8; block_pixels]) -> [u32; 8] {
  claim every k in 0..block_pixels { holds_sample(result, k, samples[k]) }

  var turned = [u8(0); block_pixels], words = [u32(0); 8]
  for k in 0..block_pixels { turned[k] = samples[k ^ 7] }
  prove every k in 0..block_pixels { turned[k ^ 7] == samples[k] }

  for bit in 0..8 {
    invariant every done in 0..bit {
      every k in 0..block_pixels {
        has_bit32(words[done], k) == ((turned[k] & (u8(1) << done)) != 0)
      }
    }

    words[bit] = masks.bitmask_x32(k => (turned[k] & (u8(1) << bit)) != 0)
  }

  words
}

inline fn join_block(words: [u32; 8]) -> [u8; block_pixels] {
  claim every k in 0..block_pixels { holds_sample(words, k, result[k]) }

  var samples = [u8(0); block_pixels]
  for bit in 0..8 {
    bytes = words[bit].le_bytes()
    for k in 0..block_pixels {
      samples[k] |= if (bytes[k / 8] & (u8(128) >> (k % 8))) != 0 { u8(1) << bit } else { 0 }
    }
  }

  samples
}

spec fn holds_sample(words: [u32; 8], k: Int, sample: u8) -> Bool {
  every bit in 0..8 {
    has_bit32(words[bit], k ^ 7) == ((sample & (u8(1) << bit)) != 0)
  }
}

pub proof fn block_recombines(samples: [u8; block_pixels]) {
  claim every k in 0..block_pixels { join_block(split_block(samples))[k] == samples[k] }

  words = split_block(samples)
  joined = join_block(words)
  prove every k in 0..block_pixels { joined[k] == samples[k] } by {
    same_bits(joined[k], samples[k])
  }
}

proof fn same_bits(a: u8, b: u8) {
  require every bit in 0..8 { ((a & (u8(1) << bit)) != 0) == ((b & (u8(1) << bit)) != 0) }
  claim a == b by bits
}
