// Writes the PNG files of a picture that's being inspected. Each band makes one piece of each file.
import io
import ./alternating { Phase }
import ./bands { Bands }
import ./folder
import ./picture { Format, Picture }
import ./planes { PlaneId }
import ./png
import ./png_draft { PngDraft }
import ./region_map { Canvas }

pub type PngFiles {
  planes: List<(PlaneId, PngDraft)>,
  phases: List<(Phase, PngDraft)>,
  map: PngDraft,
  subfolders: List<io.Folder>,  // These have to stay open for as long as their drafts.
}

// The checksums of the pieces that one band makes, for the planes and then the phases.
pub type LayerChecksums = List<u32>

pub fn PngFiles.create(out: io.Folder, bands: Bands) -> PngFiles {
  shape = bands.shape
  (plane_folder, phase_folder) = (subfolder(out, "planes"), subfolder(out, "alternating"))
  plane_drafts = planes.all_ids(shape).map(id => {
    (id, png_draft.create(plane_folder, folder.plane_name(shape, id), folder.plane_layout(bands)))
  })

  phase_drafts = alternating.all_phases().filter_map(phase => {
    half = try phase.shape_in(shape)
    header = png.Header { width: half.width, height: half.height, kind: png_kind(shape.format) }
    layout = png.Layout { header, piece_rows: bands.rows / 2 }
    (phase, png_draft.create(phase_folder, "{phase.name()}.png", layout))
  })

  palette = region_map.palette()
  header = png.Header { width: shape.width, height: shape.height, kind: :indexed, palette }
  PngFiles {
    planes: plane_drafts,
    phases: phase_drafts,
    map: png_draft.create(out, "map.png", png.Layout { header, piece_rows: bands.rows }),
    subfolders: [plane_folder, phase_folder],
  }
}

fn subfolder(out: io.Folder, name: Str) -> io.Folder {
  out.make_folders(name, durable: false)
  out.subfolder(name)
}

table png_kind(format: Format) -> png.Kind {
  :gray => :gray
  :rgb  => :rgb
  :rgba => :rgba
}

// Writes to one file take turns, so each band begins this many files after the band before it.
const stagger = 5

// Writes a band's planes, and its alternating rows and columns.
pub fn PngFiles.write_layers(self, number: Size, band: Picture) -> LayerChecksums {
  var checksums = List.filled(@planes.size + @phases.size, u32(0))
  split = planes.split(band)
  for step in 0..checksums.size {
    i = (step + stagger * number) % checksums.size
    checksums[i] = if @planes.get(i) is some((id, file)) {
      file.write_piece(number, (y, edit row) => row.copy_from(split.row(id, y)))
    } else {
      (phase, file) = @phases[i - @planes.size]
      file.write_piece(number, (y, edit row) => phase.fill_row(band, y, edit row))
    }
  }

  checksums
}

// Returns the piece's checksum.
pub fn PngFiles.write_map(self, number: Size, canvas: Canvas) -> u32 {
  @map.write_piece(number, (y, edit row) => row.copy_from(canvas.row(y)))
}

// Takes what each band's writes returned, in order.
pub fn PngFiles.publish(self, layers: [LayerChecksums], map: [u32]) {
  for i, (_, file) in @planes { file.publish(layers.map(band => band[i])) }
  for i, (_, file) in @phases { file.publish(layers.map(band => band[@planes.size + i])) }
  @map.publish(map)
}
