// The folder that `inspect` writes and `join` reads.
import codec
import cores
import io
import json { Json }
import sha256
import ./bands { Bands }
import ./fingerprint { Fingerprint }
import ./gray
import ./picture { Format, Picture, Shape }
import ./planes { PlaneId, Planes }
import ./png
import ./source { Source }

// What `join` needs besides the planes. `sha256` is of the whole original file, in hex. A small
// file has no checkpoints, and nor has any that an earlier version inspected. `taken_as` is the
// planes' format, if that isn't the file's.
pub data Manifest {
  shape: Shape,
  header: List<u8>,
  sha256: Text,
  checkpoints: List<u8>? = none,
  taken_as: Format? = none,
} where taken_as is none or (taken_as is some(:gray) and shape.format is :rgb)

Manifest is Json { is_saved = true }

pub fn Manifest.fingerprint(self) -> Fingerprint {
  Fingerprint { sha256: @sha256, checkpoints: @checkpoints else [] }
}

pub fn Manifest.plane_shape(self) -> Shape { gray.taken_shape(@shape, @taken_as is not none) }

// Returns the file's own pixels, for the whole picture's planes or a band's.
pub fn Manifest.pixels_from(self, planes: Planes) -> List<u8> {
  if @taken_as is none { planes.join() } else { gray.to_rgb(planes.join()) }
}

pub type Unjoinable = bad_manifest | bad_plane(name: Text, png.Damage) | not_the_original

pub Unjoinable is Shown {
  fn text(self) -> Text {
    match self {
      :bad_manifest => "manifest.json is damaged"
      :bad_plane(name, damage) => "planes/{name} can't be used: {damage.message}"
      :not_the_original => "the planes don't make the file that manifest.json describes"
    }
  }
}

// Keeps other runs out of an empty folder until the lock is dropped. Starting empty means that no
// file is overwritten, and that two pictures' files are never mixed.
pub fn reserve(folder: io.Folder) -> io.Lock {
  lock = folder.lock()
  if not folder.list_names("").is_empty() { fail folder.error("", :not_empty) }
  lock
}

fn sha256_of(header: [u8], pixels: [u8]) -> Text {
  claim result == codec.hex_of(sha256.sha256_of(header + pixels))

  var hash = sha256.Sha256.new()
  hash.add(header)
  proof hash.digest_after_matches_spec(header, pixels)
  codec.hex(hash.digest_with(pixels))
}

pub fn plane_name(shape: Shape, id: PlaneId) -> Text {
  "{shape.format.channel_name(id.channel)}-{id.bit}.png"
}

pub fn plane_layout(bands: Bands) -> png.Layout {
  png.Layout { header: plane_header(bands.shape), piece_rows: bands.rows }
}

fn plane_header(shape: Shape) -> png.Header {
  png.Header { width: shape.width, height: shape.height, kind: :one_bit }
}

pub fn save_report(folder: io.Folder, text: Str) { folder.save_new("report.txt", text) }

// Save this last, so that it's only there if the run finished.
pub fn save_manifest(folder: io.Folder, source: Source, digest: Fingerprint) {
  checkpoints = if digest.checkpoints.is_empty() { none } else { some(digest.checkpoints) }
  manifest = Manifest {
    shape: source.shape,
    header: source.header,
    sha256: digest.sha256,
    checkpoints,
    taken_as: if source.is_taken_as_gray { some(Format.gray) } else { none },
  }

  folder.save_new("manifest.json", json.encode(manifest) + "\n")
}

pub fn read_manifest(folder: io.Folder) -> Manifest {
  json.decode<Manifest>(folder.read("manifest.json")) catch json.Error(_) {
    fail Unjoinable.bad_manifest
  }
}

// Returns the file that the folder's planes were split from. This is the plain way, which has the
// whole picture in memory, and takes planes however they're cut into chunks.
pub fn recombine(folder: io.Folder, manifest: Manifest) -> Picture {
  claim if succeeds {
    codec.hex_of(sha256.sha256_of(result.header + result.pixels)) == manifest.sha256
  }

  pixels = manifest.pixels_from(read_planes(folder, manifest.plane_shape()))
  if sha256_of(manifest.header, pixels) != manifest.sha256 { fail Unjoinable.not_the_original }
  Picture { shape: manifest.shape, header: manifest.header, pixels }
}

fn read_planes(folder: io.Folder, shape: Shape) -> Planes {
  header = plane_header(shape)
  ids = planes.all_ids(shape)
  contents = cores.map(ids, id => {
    name = plane_name(shape, id)
    file = folder.read("planes/{name}")
    png.read(file, header) catch damage { fail Unjoinable.bad_plane(name, damage) }
  })

  // The files have shown that the shape is real, so it's now safe to allocate by it.
  var all = Planes.blank(shape)
  size = header.row_size()
  for y in 0..shape.height {
    for i, id in ids {
      all.row(id, y).copy_from(contents[i][y * size..(y + 1) * size])
    }
  }

  all
}
