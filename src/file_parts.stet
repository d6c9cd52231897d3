// Reads parts of a file into buffers that are used again.
import io
import system { Disk }

// Every read of the file with this name, so far, has agreed with `contents`.
pub spec fn holds(name: Str, contents: [u8]) -> Bool {
  io.holds(name, contents)
    and (every io.File.stat(file) returned stat { file.name != name or stat.size == contents.size })
    and every read(file, at, part) returned is_whole {
      file.name != name or not is_whole or is_part(contents, at, part)
    }
}

pub spec fn is_part(whole: [u8], at: Int, part: [u8]) -> Bool {
  0 <= at and at + part.size <= whole.size and whole[at..at + part.size] == part
}

// Fills `part` with the bytes from `at` on, or returns false if the file ends first. This blocks
// its core. `File.read_at` doesn't, but on some disks it hands every read to another thread.
pub fn read(file: io.File, at: Size, edit part: [u8]) -> Bool {
  claim if succeeds and result {
    any Disk.read_at(_, from, into) returned :ok(size) {
      from == at and size == part.size and into == part
    }
  }

  match Disk.read_at(file.handle, at, edit part) {
    :ok(size) => size == part.size
    :failed(reason) => fail file.error(reason)
  }
}
