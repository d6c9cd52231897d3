import system { FakeDisk }

with Fs, Disk, FileInfo, FileControl = FakeDisk.new()

fn pgm(comment_size: Size) -> List<u8> {
  concat([
    "P5 #{"x".repeat(comment_size)}\n300 300 255\n",
    List.filled_by(90_000, i => u8(i % 251)),
  ])
}

// The header ends well inside the first read, or at each place around its end.
test "a file on the disk reads as it does in memory, however long its header is" {
  file = pgm(if each(true, false) { 0 } else { first_read - each(3..20) })
  io.save("in.pgm", file)
  whole = picture.from_netpbm(file)
  for opened in [open("in.pgm", none), Source.of(whole)] {
    expect opened.shape == whole.shape and opened.header == whole.header
    expect opened.size() == file.size
    for at in [0, whole.header.size - 4, whole.header.size, file.size - 9] {
      var part = [u8(0); 9]
      opened.read(at, edit part)
      expect part[..] == file[at..at + 9]
    }
  }
}

test "a large file that changes while it's in use is an error" {
  io.save("in.pgm", pgm(0))
  opened = open("in.pgm", none)
  expect opened.while_unchanged(() => io.open_to_write("in.pgm").resize(70_000)) fails io.Error {
    reason: :changed,
    ..,
  }

  var part = [u8(0); 9]
  expect opened.read(80_000, edit part) fails io.Error { reason: :changed, .. }
}

// `inspect` may wait for its folder in between, for as long as another run has that.
test "so is one that changes after its header was read, and before it's used" {
  io.save("in.pgm", pgm(0))
  opened = open("in.pgm", none)
  io.open_to_write("in.pgm").add("more")
  expect opened.while_unchanged(() => 0) fails io.Error { reason: :changed, .. }
}

fn bytes_read() -> Int {
  Disk.read_at.calls.sum(call => if call.result is some(:ok(size)) { size } else { 0 })
    + Disk.read_at_yielding.calls.sum(call => if call.result is some(:ok(size)) { size } else { 0 })
}

test "a large file that isn't a picture is refused without being read whole" {
  Fs.files["film"] = List.filled(1_000_000, u8(7))
  expect open("film", none) fails picture.Unreadable.not_netpbm
  expect bytes_read() <= first_read
}
