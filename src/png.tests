import codec
import ./samples { SmallSide }

fn encode(header: Header, rows: [u8], piece_rows: Size = 1 << 31) -> List<u8> {
  layout = Layout { header, piece_rows: min(piece_rows, header.height) }
  var file = layout.head(), checksums = List<u32>()
  for number in 0..=header.height / layout.piece_rows {
    expect layout.offset(number) == file.size
    (bytes, checksum) = layout.piece(number, (y, edit row) => {
      row.copy_from(rows.chunk(number * layout.piece_rows + y, header.row_size()))
    })

    file.extend(bytes)
    checksums.push(checksum)
  }

  expect layout.offset(checksums.size) == file.size
  file + layout.tail(checksums)
}

// Writes a file from its start to its end, as the program once did.
fn plain_encode(header: Header, rows: [u8]) -> List<u8> {
  var file = copy signature[..], lines = List<u8>()
  add_chunk(edit file, "IHDR", header.fields())
  if header.kind is :indexed { add_chunk(edit file, "PLTE", header.palette) }
  add_chunk(edit file, "IDAT", zlib_header)

  for row in rows.chunks(header.row_size()) { lines.extend(concat([[u8(0)], row])) }
  line_size = 1 + header.row_size()
  for batch in lines.chunks(max(1, 0xffff / line_size) * line_size) {
    for block in batch.chunks(0xffff) {
      add_chunk(edit file, "IDAT", concat([block_header(u16(block.size), is_last: false), block]))
    }
  }

  checksum = plain_adler32(lines).be_bytes()
  add_chunk(edit file, "IDAT", concat([block_header(0, is_last: true), checksum]))
  add_chunk(edit file, "IEND", [])
  file
}

fn plain_adler32(bytes: [u8]) -> u32 {
  var low = 1, high = 0
  for byte in bytes {
    low = (low + byte) % 65_521
    high = (high + low) % 65_521
  }

  u32(high * 65_536 + low)
}

const tiny = Header { width: 3, height: 2, kind: :one_bit }

test "the checksum is Adler-32, even where its sums are largest" {
  expect adler32(1, "Wikipedia") == 0x11e6_0398
  bytes = List.filled(each(0, 1, 1023, 1024, 1025, 5551, 5552, 5553, 12_000), u8(255))
  expect adler32(1, bytes) == plain_adler32(bytes)
}

test "the checksum weighs each byte of a long run by its place" (size: u16, seed: u64) {
  bytes = samples.noise(1 + size % 4096, 1, :gray, seed).pixels
  expect adler32(1, bytes) == plain_adler32(bytes)
}

test "the checksum can be continued" (first: List<u8>, second: List<u8>) {
  expect adler32(adler32(1, first), second) == plain_adler32(first + second)
  expect join_adler32(adler32(1, first), adler32(1, second), second.size)
    == plain_adler32(first + second)
}

test "what's written is read back" (width: SmallSide, height: SmallSide, kind: Kind, seed: u64) {
  header = Header { width, height, kind }
  rows = samples.noise(header.row_size(), height, :gray, seed).pixels
  expect read(encode(header, rows), header) == rows
  expect read(encode(header, rows, Size(1 + seed % 9)), header) == rows
  expect encode(header, rows) == plain_encode(header, rows)
}

test "rows may fill several blocks, and be longer than one" {
  (width, height) = each((65_534, 2), (65_535, 2), (140_000, 2), (300, 250))
  header = Header { width, height, kind: :gray }
  rows = List.filled_by(width * height, i => u8(i % 251))
  expect read(encode(header, rows), header) == rows
  expect read(encode(header, rows, height - 1), header) == rows
  expect encode(header, rows) == plain_encode(header, rows)
}

test "any changed byte or missing end is noticed" {
  var file = encode(tiny, [0xa0, 0x40])
  at = each(0..file.size)
  expect read(file[..at], tiny) fails _
  file[at] ^= 0x10
  expect read(file, tiny) fails _
}

test "a picture of another shape is refused" {
  file = encode(tiny, [0xa0, 0x40])
  expect read(file, Header { ..tiny, width: 4 }) fails :wrong_shape
  expect read(file, Header { ..tiny, kind: :gray }) fails :wrong_shape
}

test "a compressed stream is refused" {
  stream = codec.from_hex("78016358c0e00000022400e1") else panic("the text is hex")
  expect unpack(stream) fails :resaved
}

// Wraps a stream in valid chunks, so that only the stream can be at fault.
fn read_stream(stream: [u8]) -> List<u8> {
  var file = copy signature[..]
  add_chunk(edit file, "IHDR", tiny.fields())
  add_chunk(edit file, "IDAT", stream)
  add_chunk(edit file, "IEND", [])
  read(file, tiny)
}

fn stored(lines: [u8]) -> List<u8> {
  concat([
    zlib_header,
    block_header(u16(lines.size), is_last: true),
    lines,
    adler32(1, lines).be_bytes(),
  ])
}

test "a bad stream is refused even if its chunks are valid" {
  var stream = stored([0, 0xa0, 0, 0x40])
  expect read_stream(stream) == [0xa0, 0x40]
  expect read_stream(stored([0, 0xa0])) fails :wrong_shape
  expect read_stream(stored([0, 0xa0, 2, 0x40])) fails :resaved

  at = each(0..stream.size)
  expect read_stream(stream[..at]) fails _
  stream[at] ^= 0x01
  expect read_stream(stream) fails _
}

test "a piece is read back by itself" {
  width = each(1, 300, 65_534, 65_535, 140_000)
  layout = Layout { header: Header { width, height: 5, kind: :gray }, piece_rows: 3 }
  rows = List.filled_by(2 * width, i => u8(i % 251))
  (bytes, checksum) = layout.piece(1, (y, edit row) => row.copy_from(rows.chunk(y, width)))
  var piece = copy bytes, found = List<u8>()
  expect layout.read_piece(1, edit piece, (_, row) => found.extend(row)) == checksum
  expect found == rows
}

test "any changed byte of a piece is noticed, and so is a filter whose chunk is valid" {
  layout = Layout { header: tiny, piece_rows: 2 }
  bytes = layout.piece(0, (_, edit row) => row.fill(0xa0)).0
  var changed = copy bytes, filtered = List<u8>()
  changed[each(0..bytes.size)] ^= 0x10
  add_chunk(edit filtered, "IDAT", concat([block_header(4, is_last: false), [u8(0), 0xa0, 2, 0]]))
  expect filtered.size == bytes.size
  expect layout.read_piece(0, edit changed, (_, _) => {}) is none
  expect layout.read_piece(0, edit filtered, (_, _) => {}) is none
}
