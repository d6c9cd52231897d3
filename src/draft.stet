// A new file that any core can write to, in any order. As with `io.save_new`, it's hidden until
// it's whole, and never replaces a file.
import io
import system { Disk, FileId, OpenFile }

// A draft that's dropped before it's published is removed. After that, the cleanup does nothing.
pub unique type Draft { pub readonly file: io.File, id: FileId, parent: OpenFile? = none }
  cleanup Disk.unlink(id)

// Keep the folder open for as long as the draft.
pub fn create(folder: io.Folder, name: Str) -> Draft {
  claim never uses files except [files.read, Disk.draft, Disk.unlink]
  claim before Disk.draft(_, _, replaces, _) { replaces is :nothing }

  match Disk.draft(folder.handle, name, :nothing, none) {
    :ok(handle) => Draft { id: handle.id(), file: io.File.of(handle, folder.name_of(name)) }
    :failed(reason) => fail folder.error(name, reason)
  }
}

pub fn create_at(path: Path) -> Draft {
  claim never uses files except [files.read, Disk.open_to_change, Disk.draft, Disk.unlink]
  claim before Disk.draft(_, _, replaces, _) { replaces is :nothing }

  name = path.name() else fail io.error(path, :invalid)
  if path.display().ends_with("/") { fail io.error(path, :invalid) }
  match Disk.open_to_change(:path(path)) {
    :ok(parent) => match Disk.draft(parent, name.bytes, :nothing, none) {
      :ok(handle) => Draft { id: handle.id(), file: io.File.of(handle, path.display()), parent }
      :failed(reason) => fail io.error(path, reason)
    }
    :failed(reason) => fail io.error(path, reason)
  }
}

// Setting room aside makes the writes quicker. A failure is left for them to report.
pub fn Draft.reserve(self, size: Size) {
  require size > 0
  claim never uses files except [Disk.reserve]

  _ = Disk.reserve(@file.handle, 0, size)
}

// Gives the file its name. This syncs nothing.
pub fn Draft.publish(self) {
  claim never uses files except [Disk.publish]

  match Disk.publish(@file.handle, even_if_canceled: false, stays_open: false) {
    :done => {}
    :failed(reason) => fail @file.error(reason)
    else => fail @file.error(:other)
  }
}
