// Writes PNG files, and reads its own back. They aren't compressed, since low planes are mostly
// noise: the zlib stream has only stored blocks, and no row is filtered.
import crc
import ./picture { Side }

pub table Kind | depth: u8 | color_type: u8 | pixel_bits: Size {
  one_bit      | 1         | 0              | 1
  gray         | 8         | 0              | 8
  rgb          | 8         | 2              | 24
  indexed      | 8         | 3              | 8
  rgba         | 8         | 6              | 32
}

// An indexed picture's palette has three bytes for each color.
pub data Header { width: Side, height: Side, kind: Kind, palette: List<u8> = [] }

pub table Damage | message: Str {
  not_png        | "it isn't a PNG file"
  cut_short      | "it's cut short"
  bad_checksum   | "a checksum is wrong"
  wrong_shape    | "it has the wrong size or depth"
  resaved        | "another program has saved it again"
}

const signature: [u8; 8] = [0x89, 'P', 'N', 'G', '\r', '\n', 0x1a, '\n']
const zlib_header: [u8; 2] = [0x78, 0x01]
const max_block_size = 0xffff

pub fn Header.row_size(self) -> Size { (@width * @kind.pixel_bits).ceil_div(8) }

fn Header.fields(self) -> List<u8> {
  var fields = List<u8>()
  fields.put_be32(u32(@width))
  fields.put_be32(u32(@height))
  fields.extend([@kind.depth, @kind.color_type, 0, 0, 0])
  fields
}

// Passes the file to `add` in pieces. `fill_row` has to set every byte of row y.
pub fn write<E>(header: Header, fill_row: fn(Size, edit [u8]), add: fn([u8]) fails E) {
  add(signature)
  write_chunk("IHDR", header.fields(), [], add)
  if header.kind is :indexed { write_chunk("PLTE", header.palette, [], add) }
  write_chunk("IDAT", zlib_header, [], add)

  // Each line is a row after its filter's number, which stays 0.
  line_size = 1 + header.row_size()
  batch_rows = max(1, max_block_size / line_size)
  var lines = List.filled(batch_rows * line_size, u8(0)), checksum = u32(1)
  for top in 0..header.height by batch_rows {
    count = min(batch_rows, header.height - top)
    for i in 0..count {
      fill_row(top + i, edit lines[i * line_size + 1..(i + 1) * line_size])
    }

    for block in lines[..count * line_size].chunks(max_block_size) {
      checksum = adler32(checksum, block)
      write_chunk("IDAT", block_header(u16(block.size), is_last: false), block, add)
    }
  }

  write_chunk("IDAT", block_header(0, is_last: true), checksum.be_bytes(), add)
  write_chunk("IEND", [], [], add)
}

fn block_header(size: u16, is_last: Bool) -> [u8; 5] {
  [low, high] = size.le_bytes()
  [if is_last { 1 } else { 0 }, low, high, ~low, ~high]
}

// The chunk's contents are `head` and then `body`.
fn write_chunk<E>(name: [u8], head: [u8], body: [u8], add: fn([u8]) fails E) {
  add(u32(head.size + body.size).be_bytes())
  add(name)
  add(head)
  add(body)
  add(crc.crc32(crc.crc32(crc.crc32(0, name), head), body).be_bytes())
}

// Returns the rows, one after another, of a file that `write` made with the same header.
pub fn read(file: [u8], header: Header) -> List<u8> fails Damage {
  var lines = unpack(image_data(file, header))
  row_size = header.row_size()
  line_size = 1 + row_size
  if lines.size != header.height * line_size { fail :wrong_shape }
  for y in 0..header.height {
    if lines[y * line_size] != 0 { fail :resaved }
    lines.copy_items(y * line_size + 1, y * row_size, row_size)
  }

  lines.truncate(header.height * row_size)
  lines
}

// Checks every chunk, and returns the zlib stream that the IDAT chunks hold between them.
fn image_data(file: [u8], header: Header) -> List<u8> fails Damage {
  claim never panics

  if not file.starts_with(signature) { fail :not_png }
  var stream = List<u8>(), at: Size = signature.size
  loop {
    size = file.be32(at) else fail :cut_short
    end = at + 8 + size
    checksum = file.be32(end) else fail :cut_short
    if crc.crc32(0, file[at + 4..end]) != checksum { fail :bad_checksum }

    name = file[at + 4..at + 8]
    contents = file[at + 8..end]
    if at == signature.size and contents != header.fields() { fail :wrong_shape }
    if name == "IEND".bytes { return stream }
    if name == "IDAT".bytes { stream.extend(contents) }
    at = end + 4
  }
}

fn unpack(stream: [u8]) -> List<u8> fails Damage {
  if not stream.starts_with(zlib_header) { fail :resaved }
  var lines = List<u8>(), at: Size = zlib_header.size
  loop {
    size = stream.le16(at + 1) else fail :cut_short
    is_last = stream[at] == 1
    if not stream[at..].starts_with(block_header(size, is_last)) { fail :resaved }
    lines.extend(stream.slice(at + 5, at + 5 + size) else fail :cut_short)
    at += 5 + size
    if is_last { break }
  }

  if stream.be32(at) != adler32(1, lines) { fail :bad_checksum }
  lines
}

const adler_modulus = 65_521

// The checksum takes a run of 16 rows of 64 bytes at a time, so that its sums fit in 16-bit lanes.
const adler_lanes = 64
const adler_run = 16 * adler_lanes

// Continues zlib's checksum, which starts at 1. Its high half counts each byte once for every
// place from there to the end.
simd fn adler32(checksum: u32, bytes: [u8]) -> u32 {
  var low = Int(checksum & 0xffff), high = Int(checksum >> 16)
  for index in 0..bytes.size / adler_run {
    run = bytes.chunk(index, adler_run)
    var sums = [u16(0); adler_lanes], earlier_sums = [u16(0); adler_lanes]
    for row in 0..adler_run / adler_lanes {
      for k in 0..adler_lanes {
        earlier_sums[k] = earlier_sums[k] +% sums[k]
        sums[k] = sums[k] +% u16(run[row * adler_lanes + k])
      }
    }

    var sum = u32(0), weighted = u32(0)
    for k in 0..adler_lanes {
      sum = sum +% u32(sums[k])
      weighted =
        weighted +% (u32(earlier_sums[k]) * adler_lanes + u32(sums[k]) * u32(adler_lanes - k))
    }

    high = (high + low * adler_run + weighted) % adler_modulus
    low = (low + sum) % adler_modulus
  }

  rest = bytes[bytes.size.round_down(adler_run)..]
  var sum = u32(0), weighted = u32(0)
  for i in 0..rest.size {
    sum = sum +% u32(rest[i])
    weighted = weighted +% u32.wrap(rest.size - i) *% u32(rest[i])
  }

  high = (high + low * rest.size + weighted) % adler_modulus
  u32(high << 16) | u32((low + sum) % adler_modulus)
}
