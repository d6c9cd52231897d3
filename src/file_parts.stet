// Reads parts of a file into buffers that are used again.
import io
import system { Disk }

// Fills `part` with the bytes from `at` on, or returns false if the file ends first. This blocks
// its core. `File.read_at` doesn't, but on some disks it hands every read to another thread.
pub fn read(file: io.File, at: Size, edit part: [u8]) -> Bool {
  match Disk.read_at(file.handle, at, edit part) {
    :ok(size) => size == part.size
    :failed(reason) => fail file.error(reason)
  }
}
