// A PNG file whose pieces are written in any order. It isn't synced to the disk, since it's large
// and can be made again.
import io
import ./draft { Draft }
import ./png { Layout }

pub type PngDraft { draft: Draft, layout: Layout }

pub fn create(folder: io.Folder, name: Str, layout: Layout) -> PngDraft {
  PngDraft { draft: draft.create(folder, name), layout }
}

// Returns the piece's checksum. `fill_row` counts rows from the top of the piece.
pub fn PngDraft.write_piece(self, number: Size, fill_row: fn(Size, edit [u8])) -> u32 {
  (bytes, checksum) = @layout.piece(number, fill_row)
  @draft.file.write_at(@layout.offset(number), bytes)
  checksum
}

// Takes the checksums of all the pieces, in order.
pub fn PngDraft.publish(self, checksums: [u32]) {
  @draft.file.write_at(0, @layout.head())
  @draft.file.write_at(@layout.offset(checksums.size), @layout.tail(checksums))
  @draft.publish()
}
