// Writes PNG files, and reads its own back. They aren't compressed, since low planes are mostly
// noise: the zlib stream has only stored blocks, and no row is filtered.
import crc
import ./picture { Side }

pub table Kind | depth: u8 | color_type: u8 | pixel_bits: Size {
  one_bit      | 1         | 0              | 1
  gray         | 8         | 0              | 8
  rgb          | 8         | 2              | 24
  indexed      | 8         | 3              | 8
  rgba         | 8         | 6              | 32
}

// An indexed picture's palette has three bytes for each color.
pub data Header { width: Side, height: Side, kind: Kind, palette: List<u8> = [] }

pub table Damage | message: Str {
  not_png        | "it isn't a PNG file"
  cut_short      | "it's cut short"
  bad_checksum   | "a checksum is wrong"
  wrong_shape    | "it has the wrong size or depth"
  resaved        | "another program has saved it again"
}

const signature: [u8; 8] = [0x89, 'P', 'N', 'G', '\r', '\n', 0x1a, '\n']
const zlib_header: [u8; 2] = [0x78, 0x01]
const max_block_size = 0xffff

// A block's bytes come after its chunk's size and name and its own header, and before a CRC.
const frame_start = 13
const frame_size = frame_start + 4

pub fn Header.row_size(self) -> Size { (@width * @kind.pixel_bits).ceil_div(8) }

fn Header.fields(self) -> List<u8> {
  var fields = List<u8>()
  fields.put_be32(u32(@width))
  fields.put_be32(u32(@height))
  fields.extend([@kind.depth, @kind.color_type, 0, 0, 0])
  fields
}

// A file is a head, a piece for every `piece_rows` rows, and a tail. Each piece has whole chunks
// of its own, and its place follows from the layout, so it can be written or read by itself.
pub data Layout { header: Header, piece_rows: Size } where piece_rows > 0

pub fn Layout.head(self) -> List<u8> {
  var head = copy signature[..]
  add_chunk(edit head, "IHDR", @header.fields())
  if @header.kind is :indexed { add_chunk(edit head, "PLTE", @header.palette) }
  add_chunk(edit head, "IDAT", zlib_header)
  head
}

// Takes the checksums of all the pieces, in order.
pub fn Layout.tail(self, checksums: [u32]) -> List<u8> {
  var whole = u32(1), tail = List<u8>()
  for number, checksum in checksums {
    whole = join_adler32(whole, checksum, @rows_in(number) * @header.line_size())
  }

  add_chunk(edit tail, "IDAT", concat([block_header(0, is_last: true), whole.be_bytes()]))
  add_chunk(edit tail, "IEND", [])
  tail
}

// Where a piece begins. Any piece after the last is empty, and is where the tail begins.
pub fn Layout.offset(self, number: Size) -> Size {
  rows = min(number * @piece_rows, @header.height)
  @head().size
    + rows / @piece_rows * @header.size_of(@piece_rows)
    + @header.size_of(rows % @piece_rows)
}

fn Layout.rows_in(self, number: Size) -> Size {
  (@header.height - number * @piece_rows).clamp(0, @piece_rows)
}

// Each line is a row after its filter's number, which stays 0.
fn Header.line_size(self) -> Size { 1 + @row_size() }

// A batch is as many lines as fit in a block, or else one line that takes several blocks.
fn Header.batch_rows(self) -> Size { max(1, max_block_size / @line_size()) }

// The size of a piece that has this many rows.
fn Header.size_of(self, rows: Size) -> Size {
  rows / @batch_rows() * framed_size(@batch_rows() * @line_size())
    + framed_size(rows % @batch_rows() * @line_size())
}

fn framed_size(size: Size) -> Size { size + size.ceil_div(max_block_size) * frame_size }

// Returns a piece's bytes and its checksum. `fill_row` counts rows from the top of the piece.
pub fn Layout.piece(self, number: Size, fill_row: fn(Size, edit [u8])) -> (List<u8>, u32) {
  (rows, batch_rows, line_size) = (@rows_in(number), @header.batch_rows(), @header.line_size())
  var bytes = List.filled(@header.size_of(rows), u8(0)), checksum = u32(1)
  for top in 0..rows by batch_rows {
    count = min(batch_rows, rows - top)
    edit batch = bytes[@header.size_of(top)..@header.size_of(top + count)]
    edit lines = batch[frame_start..frame_start + count * line_size]
    for i in 0..count { fill_row(top + i, edit lines.chunk(i, line_size)[1..]) }
    checksum = adler32(checksum, lines)
    frame(edit batch, count * line_size)
  }

  (bytes, checksum)
}

// Turns the `size` bytes at `frame_start` into chunks, each of which has one block.
fn frame(edit batch: [u8], size: Size) {
  require batch.size == framed_size(size)

  for i in reverse 0..size.ceil_div(max_block_size) {
    edit rest = batch[i * max_block_size..]
    block_size = min(max_block_size, size - i * max_block_size)
    if i > 0 {
      rest.copy_items(frame_start, i * frame_size + frame_start, block_size)
    }

    edit chunk = rest[i * frame_size..(i + 1) * frame_size + block_size]
    chunk[..frame_start].copy_from(chunk_start(u16(block_size)))
    chunk.store_be32(chunk.size - 4, crc.crc32(0, chunk[4..chunk.size - 4]))
  }
}

// Passes each row of a piece to `use_row`, and returns the piece's checksum. Returns none unless
// the bytes are just what `piece` makes of those rows. It uses `bytes` as scratch space.
pub fn Layout.read_piece(self, number: Size, edit bytes: [u8], use_row: fn(Size, [u8])) -> u32? {
  (rows, batch_rows, line_size) = (@rows_in(number), @header.batch_rows(), @header.line_size())
  if bytes.size != @header.size_of(rows) { return none }
  var checksum = u32(1)
  for top in 0..rows by batch_rows {
    count = min(batch_rows, rows - top)
    edit batch = bytes[@header.size_of(top)..@header.size_of(top + count)]
    if not unframe(edit batch, count * line_size) { return none }
    lines = batch[frame_start..frame_start + count * line_size]
    checksum = adler32(checksum, lines)
    for i in 0..count {
      if lines[i * line_size] != 0 { return none }
      use_row(top + i, lines.chunk(i, line_size)[1..])
    }
  }

  checksum
}

// Undoes `frame`, or returns false if a chunk isn't as that leaves it.
fn unframe(edit batch: [u8], size: Size) -> Bool {
  require batch.size == framed_size(size)

  for i in 0..size.ceil_div(max_block_size) {
    edit rest = batch[i * max_block_size..]
    block_size = min(max_block_size, size - i * max_block_size)
    chunk = rest[i * frame_size..(i + 1) * frame_size + block_size]
    if not chunk.starts_with(chunk_start(u16(block_size))) { return false }
    if chunk.be32(chunk.size - 4) != crc.crc32(0, chunk[4..chunk.size - 4]) { return false }
    if i > 0 {
      rest.copy_items(i * frame_size + frame_start, frame_start, block_size)
    }
  }

  true
}

fn chunk_start(block_size: u16) -> List<u8> {
  concat([(u32(block_size) + 5).be_bytes(), "IDAT", block_header(block_size, is_last: false)])
}

fn block_header(size: u16, is_last: Bool) -> [u8; 5] {
  [low, high] = size.le_bytes()
  [if is_last { 1 } else { 0 }, low, high, ~low, ~high]
}

fn add_chunk(edit file: List<u8>, name: [u8], contents: [u8]) {
  file.put_be32(u32(contents.size))
  file.extend(name)
  file.extend(contents)
  file.put_be32(crc.crc32(crc.crc32(0, name), contents))
}

// Returns the rows, one after another, of a file with this header, however it was cut into pieces.
pub fn read(file: [u8], header: Header) -> List<u8> fails Damage {
  claim never panics
  claim if succeeds { result.size == header.height * header.row_size() }

  var lines = unpack(image_data(file, header))
  row_size = header.row_size()
  line_size = 1 + row_size
  if lines.size != i128(header.height) * i128(line_size) { fail :wrong_shape }
  for y in 0..header.height {
    if lines[y * line_size] != 0 { fail :resaved }
    lines.copy_items(y * line_size + 1, y * row_size, row_size)
  }

  lines.truncate(header.height * row_size)
  lines
}

// Checks every chunk, and returns the zlib stream that the IDAT chunks hold between them.
fn image_data(file: [u8], header: Header) -> List<u8> fails Damage {
  claim never panics

  if not file.starts_with(signature) { fail :not_png }
  var stream = List<u8>(), at: Size = signature.size
  loop {
    size = file.be32(at) else fail :cut_short
    end = at + 8 + size
    checksum = file.be32(end) else fail :cut_short
    if crc.crc32(0, file[at + 4..end]) != checksum { fail :bad_checksum }

    name = file[at + 4..at + 8]
    contents = file[at + 8..end]
    if at == signature.size and contents != header.fields() { fail :wrong_shape }
    if name == "IEND".bytes { return stream }
    if name == "IDAT".bytes { stream.extend(contents) }
    at = end + 4
  }
}

fn unpack(stream: [u8]) -> List<u8> fails Damage {
  if not stream.starts_with(zlib_header) { fail :resaved }
  var lines = List<u8>(), at: Size = zlib_header.size
  loop {
    size = stream.le16(at + 1) else fail :cut_short
    is_last = stream[at] == 1
    if not stream[at..].starts_with(block_header(size, is_last)) { fail :resaved }
    lines.extend(stream.slice(at + 5, at + 5 + size) else fail :cut_short)
    at += 5 + size
    if is_last { break }
  }

  if stream.be32(at) != adler32(1, lines) { fail :bad_checksum }
  lines
}

const adler_modulus = 65_521

// The checksum takes a run of 16 rows of 64 bytes at a time, so that its sums fit in 16-bit lanes.
const adler_lanes = 64
const adler_run = 16 * adler_lanes

// Continues zlib's checksum, which starts at 1. Its high half counts each byte once for every
// place from there to the end.
simd fn adler32(checksum: u32, bytes: [u8]) -> u32 {
  var low = Int(checksum & 0xffff), high = Int(checksum >> 16)
  for index in 0..bytes.size / adler_run {
    run = bytes.chunk(index, adler_run)
    var sums = [u16(0); adler_lanes], earlier_sums = [u16(0); adler_lanes]
    for row in 0..adler_run / adler_lanes {
      for k in 0..adler_lanes {
        earlier_sums[k] = earlier_sums[k] +% sums[k]
        sums[k] = sums[k] +% u16(run[row * adler_lanes + k])
      }
    }

    var sum = u32(0), weighted = u32(0)
    for k in 0..adler_lanes {
      sum = sum +% u32(sums[k])
      weighted =
        weighted +% (u32(earlier_sums[k]) * adler_lanes + u32(sums[k]) * u32(adler_lanes - k))
    }

    high = (high + low * adler_run + weighted) % adler_modulus
    low = (low + sum) % adler_modulus
  }

  rest = bytes[bytes.size.round_down(adler_run)..]
  var sum = u32(0), weighted = u32(0)
  for i in 0..rest.size {
    sum = sum +% u32(rest[i])
    weighted = weighted +% u32.wrap(rest.size - i) *% u32(rest[i])
  }

  high = (high + low * rest.size + weighted) % adler_modulus
  u32(high << 16) | u32((low + sum) % adler_modulus)
}

// Returns the checksum of two runs of bytes, one after the other, from that of each.
fn join_adler32(first: u32, second: u32, second_size: Size) -> u32 {
  carried = Int(first & 0xffff) - 1
  low = carried + (second & 0xffff)
  high = Int(first >> 16) + (second >> 16) + carried * (second_size % adler_modulus)
  u32(high.floor_mod(adler_modulus) << 16) | u32(low.floor_mod(adler_modulus))
}
