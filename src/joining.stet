// Joins a folder's planes into the file that they were split from, in one of two ways. If they're
// laid out just as `inspect` writes them, it goes a band at a time, on all cores. That gives up on
// anything else, and the slower way, with the whole picture in memory, joins them or says why not.
import codec
import cores
import io
import sha256
import system
import ./bands { Bands }
import ./draft { Draft }
import ./file_parts
import ./fingerprint
import ./folder { Manifest }
import ./picture { Picture, Shape }
import ./planes { PlaneId, Planes }
import ./png

pub type Unjoinable = bad_plane(name: Text, png.Damage) | not_the_original

pub Unjoinable is Shown {
  fn text(self) -> Text {
    match self {
      :bad_plane(name, damage) => "planes/{name} can't be used: {damage.message}"
      :not_the_original => "the planes don't make the file that manifest.json describes"
    }
  }
}

type GaveUp {}

pub fn join(path: Path, out: Path) {
  // A draft gets its name only after it has matched the manifest's SHA-256, and isn't written to
  // once that check has begun.
  claim before Draft.publish(joined) {
    any folder.read_manifest(_) returned manifest {
      last fingerprint.Fingerprint.matches(expected, file, _) returned true
        and expected.sha256 == manifest.sha256
        and file.name == joined.file.name
    }
  }

  claim before io.File.write_at(_, _, _) { fingerprint.Fingerprint.matches never called }

  // That name is synced, as `save_new`'s is.
  claim if succeeds {
    after Draft.publish(_) returned _ { io.sync_parent returned _ }
  }

  // Bands that weren't cut as `inspect` cuts them would quietly leave every file to be joined in
  // memory.
  claim before draft_in_bands(_, manifest, cut, _) { cut == bands.of(manifest.plane_shape()) }

  // Bytes that were joined in memory are saved only if they have that SHA-256.
  claim before io.save_new(_, bytes, _) {
    any folder.read_manifest(_) returned manifest {
      codec.hex_of(sha256.sha256_of(bytes)) == manifest.sha256
    }
  }

  // It succeeds only by one of those two ways, and has no other way to make a file.
  claim if succeeds { Draft.publish returned _ or io.save_new returned _ }
  claim never uses files except [
    files.read,
    draft.create_at,
    Draft.reserve,
    Draft.publish,
    io.File.write_at,
    io.File.sync,
    io.save_new,
    io.sync_parent,
    system.Disk.unlink,
  ]

  from = io.Folder.open_to_read(path)
  manifest = folder.read_manifest(from)
  if draft_in_bands(from, manifest, bands.of(manifest.plane_shape()), out) is some(joined) {
    joined.publish()
    io.sync_parent(out)
  } else {
    original = join_in_memory(from, manifest)
    io.save_new(out, original.header + original.pixels)
  }
}

// Returns a draft of `out` that has the original file and is synced, or none if it gives up.
fn draft_in_bands(from: io.Folder, manifest: Manifest, cut: Bands, out: Path) -> Draft? {
  joined_draft(from, manifest, cut, out) catch _ { none }
}

fn joined_draft(from: io.Folder, manifest: Manifest, cut: Bands, out: Path) -> Draft {
  files = planes.all_ids(cut.shape).map(id => (id, open_plane(from, cut, id)))
  joined = draft.create_at(out)
  joined.reserve(manifest.header.size + manifest.shape.height * manifest.shape.row_size())
  joined.file.write_at(0, manifest.header)
  write_pixels(files, manifest, cut, joined.file)

  // The last bands go to the disk while the file is read back, which leaves little for the next
  // sync.
  if not manifest.fingerprint().matches(joined.file, () => joined.file.sync()) { fail GaveUp {} }
  joined.file.sync()
  joined
}

// The disk is about as slow as all the rest, so a core stops to sync after some of the bands. More
// often than this, or near the end, it would hold up the others.
const first_synced_band = 16
const bands_between_syncs = 48
const unsynced_last_bands = 32

fn is_time_to_sync(number: Size, count: Size) -> Bool {
  number % bands_between_syncs == first_synced_band and number + unsynced_last_bands < count
}

fn write_pixels(files: [(PlaneId, io.File)], manifest: Manifest, cut: Bands, out: io.File) {
  numbers = cut.numbers()
  checksums = cores.map(numbers, number => {
    (band, band_checksums) = read_band(files, cut, number)
    at = manifest.header.size + cut.top(number) * manifest.shape.row_size()
    out.write_at(at, manifest.pixels_from(band))
    if is_time_to_sync(number, numbers.size) { out.sync() }
    band_checksums
  })

  layout = folder.plane_layout(cut)
  for i, (_, file) in files {
    tail = layout.tail(checksums.map(band => band[i]))
    if file.read_exact(layout.offset(checksums.size), tail.size) != tail { fail GaveUp {} }
  }
}

fn open_plane(from: io.Folder, cut: Bands, id: PlaneId) -> io.File {
  file = from.open("planes/{folder.plane_name(cut.shape, id)}")
  layout = folder.plane_layout(cut)

  // The file has to show that the shape is real, before anything is allocated by it.
  if file.size() / cut.shape.height < layout.header.row_size() { fail GaveUp {} }
  head = layout.head()
  if file.read_exact(0, head.size) != head { fail GaveUp {} }
  file
}

// Returns a band's planes, and the checksum of each file's piece.
fn read_band(files: [(PlaneId, io.File)], cut: Bands, number: Size) -> (Planes, List<u32>) {
  layout = folder.plane_layout(cut)
  (start, end) = (layout.offset(number), layout.offset(number + 1))
  var band = Planes.blank(cut.shape_of(number)), checksums = List<u32>()
  var piece = List.filled(end - start, u8(0))
  for (id, file) in files {
    if not file_parts.read(file, start, edit piece) { fail GaveUp {} }
    checksum = layout.read_piece(number, edit piece, (y, row) => band.row(id, y).copy_from(row))
    checksums.push(checksum else fail GaveUp {})
  }

  (band, checksums)
}

// Returns the file that the folder's planes were split from. It takes planes however they're cut
// into chunks.
fn join_in_memory(from: io.Folder, manifest: Manifest) -> Picture {
  claim if succeeds {
    codec.hex_of(sha256.sha256_of(result.header + result.pixels)) == manifest.sha256
  }

  pixels = manifest.pixels_from(read_planes(from, manifest.plane_shape()))
  if sha256_of(manifest.header, pixels) != manifest.sha256 { fail Unjoinable.not_the_original }
  Picture { shape: manifest.shape, header: manifest.header, pixels }
}

fn read_planes(from: io.Folder, shape: Shape) -> Planes {
  header = folder.plane_header(shape)
  ids = planes.all_ids(shape)
  contents = cores.map(ids, id => {
    name = folder.plane_name(shape, id)
    file = from.read("planes/{name}")
    png.read(file, header) catch damage { fail Unjoinable.bad_plane(name, damage) }
  })

  // The files have shown that the shape is real, so it's now safe to allocate by it.
  var all = Planes.blank(shape)
  size = header.row_size()
  for y in 0..shape.height {
    for i, id in ids {
      all.row(id, y).copy_from(contents[i][y * size..(y + 1) * size])
    }
  }

  all
}

fn sha256_of(header: [u8], pixels: [u8]) -> Text {
  claim result == codec.hex_of(sha256.sha256_of(header + pixels))

  var hash = sha256.Sha256.new()
  hash.add(header)
  proof hash.digest_after_matches_spec(header, pixels)
  codec.hex(hash.digest_with(pixels))
}
