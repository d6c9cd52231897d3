// The folder that `inspect` writes and `join` reads.
import codec
import cores
import io
import json { Json }
import sha256
import ./alternating
import ./picture { Picture, Shape }
import ./planes { PlaneId, Planes }
import ./png
import ./region_map { Canvas }

// What `join` needs besides the planes. `sha256` is of the whole original file, in hex.
data Manifest { shape: Shape, header: List<u8>, sha256: Text }

Manifest is Json { is_saved = true }

pub type Unjoinable = bad_manifest | bad_plane(name: Text, png.Damage) | not_the_original

pub Unjoinable is Shown {
  fn text(self) -> Text {
    match self {
      :bad_manifest => "manifest.json is damaged"
      :bad_plane(name, damage) => "planes/{name} can't be used: {damage.message}"
      :not_the_original => "the planes don't make the file that manifest.json describes"
    }
  }
}

// Keeps other runs out of an empty folder until the lock is dropped. Starting empty means that no
// file is overwritten, and that two pictures' files are never mixed.
pub fn reserve(folder: io.Folder) -> io.Lock {
  lock = folder.lock()
  if not folder.list_names("").is_empty() { fail folder.error("", :not_empty) }
  lock
}

pub fn fingerprint(header: [u8], pixels: [u8]) -> Text {
  var hash = sha256.Sha256.new()
  hash.add(header)
  codec.hex(hash.digest_with(pixels))
}

// Pictures aren't synced to the disk, since they're large and can be made again.
fn save_png(folder: io.Folder, name: Str, header: png.Header, fill_row: fn(Size, edit [u8])) {
  folder.save_with(name, durable: false, add => png.write(header, fill_row, add))
}

fn plane_name(shape: Shape, id: PlaneId) -> Text {
  "{shape.format.channel_name(id.channel)}-{id.bit}.png"
}

fn plane_header(shape: Shape) -> png.Header {
  png.Header { width: shape.width, height: shape.height, kind: :one_bit }
}

pub fn save_planes(folder: io.Folder, picture: Picture) {
  shape = picture.shape
  split = planes.split(picture)
  folder.make_folders("planes", durable: false)
  _ = cores.map(planes.all_ids(shape), id => {
    save_png(folder, "planes/{plane_name(shape, id)}", plane_header(shape), (y, edit row) => {
      row.copy_from(split.row(id, y))
    })
  })
}

pub fn save_alternating(folder: io.Folder, picture: Picture) {
  kind: png.Kind = match picture.shape.format {
    :gray => :gray
    :rgb => :rgb
    :rgba => :rgba
  }

  folder.make_folders("alternating", durable: false)
  _ = cores.map(alternating.all_phases(), phase => {
    if phase.shape_in(picture.shape) is some(shape) {
      header = png.Header { width: shape.width, height: shape.height, kind }
      save_png(folder, "alternating/{phase.name()}.png", header, (y, edit row) => {
        phase.fill_row(picture, y, edit row)
      })
    }
  })
}

pub fn save_map(folder: io.Folder, canvas: Canvas) {
  palette = region_map.palette()
  header = png.Header { width: canvas.width, height: canvas.height, kind: :indexed, palette }
  save_png(folder, "map.png", header, (y, edit row) => row.copy_from(canvas.row(y)))
}

pub fn save_report(folder: io.Folder, text: Str) { folder.save("report.txt", text) }

// Save this last, so that it's only there if the run finished.
pub fn save_manifest(folder: io.Folder, picture: Picture, digest: Str) {
  manifest = Manifest { shape: picture.shape, header: picture.header, sha256: digest }
  folder.save("manifest.json", json.encode(manifest) + "\n")
}

// Returns the file that the folder's planes were split from.
pub fn recombine(folder: io.Folder) -> Picture {
  manifest = json.decode<Manifest>(folder.read("manifest.json")) catch json.Error(_) {
    fail Unjoinable.bad_manifest
  }

  pixels = read_planes(folder, manifest.shape).join()
  if fingerprint(manifest.header, pixels) != manifest.sha256 { fail Unjoinable.not_the_original }
  Picture { shape: manifest.shape, header: manifest.header, pixels }
}

fn read_planes(folder: io.Folder, shape: Shape) -> Planes {
  header = plane_header(shape)
  ids = planes.all_ids(shape)
  contents = cores.map(ids, id => {
    name = plane_name(shape, id)
    file = folder.read("planes/{name}")
    png.read(file, header) catch damage { fail Unjoinable.bad_plane(name, damage) }
  })

  // The files have shown that the shape is real, so it's now safe to allocate by it.
  var all = Planes.blank(shape)
  size = header.row_size()
  for y in 0..shape.height {
    for i, id in ids {
      all.row(id, y).copy_from(contents[i][y * size..(y + 1) * size])
    }
  }

  all
}
