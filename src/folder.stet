// The folder that `inspect` writes and `join` reads: its manifest, and how its planes are named
// and laid out.
import io
import json { Json }
import ./bands { Bands }
import ./fingerprint { Fingerprint }
import ./gray
import ./picture { Format, Shape }
import ./planes { PlaneId, Planes }
import ./png
import ./source { Source }

// What `join` needs besides the planes. `sha256` is of the whole original file, in hex. A small
// file has no checkpoints, and nor has any that an earlier version inspected. `taken_as` is the
// planes' format, if that isn't the file's.
pub data Manifest {
  shape: Shape,
  header: List<u8>,
  sha256: Text,
  checkpoints: List<u8>? = none,
  taken_as: Format? = none,
} where taken_as is none or (taken_as is some(:gray) and shape.format is :rgb)

Manifest is Json { is_saved = true }

pub fn Manifest.fingerprint(self) -> Fingerprint {
  Fingerprint { sha256: @sha256, checkpoints: @checkpoints else [] }
}

pub fn Manifest.plane_shape(self) -> Shape { gray.taken_shape(@shape, @taken_as is not none) }

// Returns the file's own pixels, for the whole picture's planes or a band's.
pub fn Manifest.pixels_from(self, planes: Planes) -> List<u8> {
  if @taken_as is none { planes.join() } else { gray.to_rgb(planes.join()) }
}

pub type DamagedManifest {}

pub DamagedManifest is Shown {
  fn text(self) -> Text { "manifest.json is damaged" }
}

// Keeps other runs out of an empty folder until the lock is dropped. Starting empty means that no
// file is overwritten, and that two pictures' files are never mixed.
pub fn reserve(folder: io.Folder) -> io.Lock {
  lock = folder.lock()
  if not folder.list_names("").is_empty() { fail folder.error("", :not_empty) }
  lock
}

pub fn plane_name(shape: Shape, id: PlaneId) -> Text {
  "{shape.format.channel_name(id.channel)}-{id.bit}.png"
}

pub fn plane_layout(bands: Bands) -> png.Layout {
  png.Layout { header: plane_header(bands.shape), piece_rows: bands.rows }
}

pub fn plane_header(shape: Shape) -> png.Header {
  png.Header { width: shape.width, height: shape.height, kind: :one_bit }
}

pub fn save_report(folder: io.Folder, text: Str) { folder.save_new("report.txt", text) }

// Save this last, so that it's only there if the run finished.
pub fn save_manifest(folder: io.Folder, source: Source, digest: Fingerprint) {
  checkpoints = if digest.checkpoints.is_empty() { none } else { some(digest.checkpoints) }
  manifest = Manifest {
    shape: source.shape,
    header: source.header,
    sha256: digest.sha256,
    checkpoints,
    taken_as: if source.is_taken_as_gray { some(Format.gray) } else { none },
  }

  folder.save_new("manifest.json", json.encode(manifest) + "\n")
}

pub fn read_manifest(folder: io.Folder) -> Manifest {
  json.decode<Manifest>(folder.read("manifest.json")) catch json.Error(_) {
    fail DamagedManifest {}
  }
}
