// Joins planes a band at a time, on all cores, if they're laid out just as `inspect` writes them.
// It gives up on anything else, which leaves it to `folder.recombine` to join them or say why not.
import cores
import io
import ./bands { Bands }
import ./draft { Draft }
import ./file_parts
import ./folder { Manifest }
import ./planes { PlaneId, Planes }

type GaveUp {}

// Returns a draft of `out` that has the original file and is synced, or none if it gives up.
pub fn draft_original(from: io.Folder, manifest: Manifest, cut: Bands, out: Path) -> Draft? {
  joined_draft(from, manifest, cut, out) catch _ { none }
}

fn joined_draft(from: io.Folder, manifest: Manifest, cut: Bands, out: Path) -> Draft {
  files = planes.all_ids(cut.shape).map(id => (id, open_plane(from, cut, id)))
  joined = draft.create_at(out)
  joined.reserve(manifest.header.size + manifest.shape.height * manifest.shape.row_size())
  joined.file.write_at(0, manifest.header)
  write_pixels(files, manifest, cut, joined.file)

  // The last bands go to the disk while the file is read back, which leaves little for the next
  // sync.
  if not manifest.fingerprint().matches(joined.file, () => joined.file.sync()) { fail GaveUp {} }
  joined.file.sync()
  joined
}

// The disk is about as slow as all the rest, so a core stops to sync after some of the bands. More
// often than this, or near the end, it would hold up the others.
fn is_time_to_sync(number: Size, count: Size) -> Bool { number % 48 == 16 and number + 32 < count }

fn write_pixels(files: [(PlaneId, io.File)], manifest: Manifest, cut: Bands, out: io.File) {
  numbers = cut.numbers()
  checksums = cores.map(numbers, number => {
    (band, band_checksums) = read_band(files, cut, number)
    at = manifest.header.size + cut.top(number) * manifest.shape.row_size()
    out.write_at(at, manifest.pixels_from(band))
    if is_time_to_sync(number, numbers.size) { out.sync() }
    band_checksums
  })

  layout = folder.plane_layout(cut)
  for i, (_, file) in files {
    tail = layout.tail(checksums.map(band => band[i]))
    if file.read_exact(layout.offset(checksums.size), tail.size) != tail { fail GaveUp {} }
  }
}

fn open_plane(from: io.Folder, cut: Bands, id: PlaneId) -> io.File {
  file = from.open("planes/{folder.plane_name(cut.shape, id)}")
  layout = folder.plane_layout(cut)

  // The file has to show that the shape is real, before anything is allocated by it.
  if file.size() / cut.shape.height < layout.header.row_size() { fail GaveUp {} }
  head = layout.head()
  if file.read_exact(0, head.size) != head { fail GaveUp {} }
  file
}

// Returns a band's planes, and the checksum of each file's piece.
fn read_band(files: [(PlaneId, io.File)], cut: Bands, number: Size) -> (Planes, List<u32>) {
  layout = folder.plane_layout(cut)
  (start, end) = (layout.offset(number), layout.offset(number + 1))
  var band = Planes.blank(cut.shape_of(number)), checksums = List<u32>()
  var piece = List.filled(end - start, u8(0))
  for (id, file) in files {
    if not file_parts.read(file, start, edit piece) { fail GaveUp {} }
    checksum = layout.read_piece(number, edit piece, (y, row) => band.row(id, y).copy_from(row))
    checksums.push(checksum else fail GaveUp {})
  }

  (band, checksums)
}
