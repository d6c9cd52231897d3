import system { FakeDisk }

with Fs, Disk, FileInfo, FileControl = FakeDisk.new()

fn some_bytes(size: Size) -> List<u8> { List.filled_by(size, i => u8((i + i / 1000) % 251)) }

fn fingerprint_of(bytes: [u8]) -> Fingerprint {
  var hasher = Hasher.new()
  for segment in bytes.chunks(segment_size) { hasher.add_segment(segment) }
  hasher.finish()
}

fn file_of(bytes: [u8]) -> io.File {
  io.save("file", bytes)
  io.open("file")
}

test "a file matches by its checkpoints, wherever it ends" {
  set_time_limit(120s)
  bytes = some_bytes(each(1, segment_size - 1, segment_size, (lanes + 1) * segment_size + 1))
  found = fingerprint_of(bytes)
  expect found.sha256 == codec.hex(sha256.sha256(bytes))
  expect found.matches_by_checkpoints(file_of(bytes), () => {})
}

test "a changed file doesn't match, even with checkpoints that were made to fit" {
  set_time_limit(120s)
  var bytes = some_bytes(2 * segment_size + 5)
  original = fingerprint_of(bytes)
  bytes[each(0, segment_size - 1, segment_size, 2 * segment_size + 4)] ^= 1
  changed = fingerprint_of(bytes)

  // The first checkpoints are the changed file's, and the others are the original's.
  cut = each(0..=2) * checkpoint_size
  checkpoints = concat([changed.checkpoints[..cut], original.checkpoints[cut..]])
  expect not Fingerprint { ..original, checkpoints }.matches(file_of(bytes), () => {})
}

test "a change is noticed in the last lane, and in the group after it" {
  set_time_limit(120s)
  var bytes = some_bytes((lanes + 1) * segment_size)
  original = fingerprint_of(bytes)
  bytes[each(lanes, lanes + 1) * segment_size - 1] ^= 1
  expect not original.matches(file_of(bytes), () => {})
}

test "the right file matches, though its checkpoints are missing or wrong" {
  bytes = some_bytes(segment_size + 5)
  checkpoints = List.filled(each(0, 31, 32, 64), u8(7))
  expect Fingerprint { ..fingerprint_of(bytes), checkpoints }.matches(file_of(bytes), () => {})
}
