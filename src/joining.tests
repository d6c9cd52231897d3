import codec
import sha256
import system { FakeDisk }
import ./inspection
import ./picture { Format }
import ./samples { SmallSide }
import ./source { Source }

with Fs, Disk, FileInfo, FileControl = FakeDisk.new()

// Bands of one row of tiles, so that a small picture has several.
fn thin_bands(picture: Picture) -> Bands { Bands { shape: picture.shape, rows: 32 } }

// Fills the folder "planes" as `inspect` does.
fn inspected(picture: Picture) -> io.Folder {
  out = io.Folder.open_or_create("planes")
  original = Source.of(picture)
  folder.save_manifest(out, original, inspection.run(original, thin_bands(picture), out).1)
  out
}

fn join_in_bands(from: io.Folder, cut: Bands) -> List<u8>? {
  joined = try draft_in_bands(from, folder.read_manifest(from), cut, "back")
  joined.publish()
  io.read("back")
}

test "joining in bands gives what joining in memory does" (
  width: SmallSide,
  height: SmallSide,
  format: Format,
  header: List<u8>,
  seed: u64,
) {
  picture = Picture { ..samples.noise(width, height, format, seed), header }
  from = inspected(picture)
  expect folder.read_manifest(from).sha256 == codec.hex(sha256.sha256(header + picture.pixels))
  expect join_in_bands(from, thin_bands(picture)) == header + picture.pixels
  expect join_in_memory(from, folder.read_manifest(from)) == picture
}

test "either way, gray planes give back an RGB file that was taken as gray" (
  width: SmallSide,
  height: SmallSide,
  header: List<u8>,
  seed: u64,
) {
  levels = samples.noise(width, height, :gray, seed)
  picture = Picture { ..samples.in_rgb(levels), header }
  var original = Source.of(picture)
  original.take_as_gray()
  from = io.Folder.open_or_create("planes")
  folder.save_manifest(from, original, inspection.run(original, thin_bands(levels), from).1)
  expect join_in_bands(from, thin_bands(levels)) == header + picture.pixels
  expect join_in_memory(from, folder.read_manifest(from)) == picture
}

test "planes that are cut another way are left to be joined in memory" {
  picture = samples.noise(9, 70, :gray, 1)
  from = inspected(picture)
  expect join_in_bands(from, Bands { shape: picture.shape, rows: 64 }) is none
  expect io.list_names(".") == ["planes"]
  expect join_in_memory(from, folder.read_manifest(from)) == picture
}

test "it gives up if any byte of a plane is changed or missing, and leaves no file" {
  picture = samples.noise(9, 33, :gray, 1)
  from = inspected(picture)
  var plane = from.read("planes/gray-3.png")
  at = each(0..plane.size)
  if each(true, false) { plane[at] ^= 0x10 } else { plane.truncate(at) }
  from.save("planes/gray-3.png", plane)
  expect join_in_bands(from, thin_bands(picture)) is none
  expect io.list_names(".") == ["planes"]
}

test "whatever fails, what's joined is the original" {
  picture = samples.noise(9, 70, :gray, 1)
  from = inspected(picture)
  simulate(() => {
    _ = join_in_bands(from, thin_bands(picture)) catch _ {}
  })

  if io.exists("back") { expect io.read("back") == picture.pixels }
}

test "a joined file survives a power cut" {
  picture = samples.noise(9, 70, :gray, 1)
  expect join_in_bands(inspected(picture), thin_bands(picture)) == picture.pixels
  io.sync_parent("back")
  Disk.restart(each(0..9))
  expect io.read("back") == picture.pixels
}

// If it gave up, joining in memory would hide the fault.
test "joining in bands doesn't give up on many of them" {
  picture = Picture { ..samples.noise(3, 60 * 32 + 1, :gray, 1), header: "head".bytes }
  expect join_in_bands(inspected(picture), thin_bands(picture)) == picture.header + picture.pixels
}
