// The command line of bitplanes, the picture bit plane inspector.
import cli
import io
import system
import ./bands
import ./draft
import ./folder
import ./inspection
import ./joining
import ./picture { Format, Shape, Side }
import ./report
import ./source { Source }

// Rule 6 of NOTES.md. A file can only be made as a draft or by `save_new`, and neither replaces
// one. No other file can be opened for writing, so the writes and the unlink only reach drafts.
claim never uses files except [
  files.read,
  io.Folder.open_or_create,
  io.Folder.make_folders,
  io.Folder.subfolder,
  io.Folder.lock,
  draft.create,
  draft.create_at,
  draft.Draft.reserve,
  draft.Draft.publish,
  system.Disk.unlink,
  io.File.write_at,
  io.File.sync,
  io.sync_parent,
  io.save_new,
  io.Folder.save_new,
]

// Separates a picture into bit planes, and finds regions with stretched colors or repeated pixels.
type Command =
  | inspect(picture: cli.FileOrDash, Inspect)  // write a picture's planes, map and report
  | join(folder: cli.File, Join)               // recombine the planes into the original file

data Inspect {
  out: cli.File,      // the folder to write, which has to be new or empty
  size: Dimensions?,  // read pixels that have no header, and not a PGM or PPM file
  format: Format?,    // how those pixels are laid out, if it isn't rgb
  gaps: Bool,         // also find parts whose contrast was raised, by the gaps in their levels
  gray: Bool,         // take a black-and-white RGB picture as gray, and show it once
}

data Join {
  out: cli.File,  // the file to write, which has to be new
}

data Dimensions { width: Side, height: Side }

Command is cli.Cli

Inspect is cli.Cli {
  out as "-o --out FOLDER", size as "--size WIDTHxHEIGHT", format as "--format"
}

Join is cli.Cli { out as "-o --out FILE" }

Dimensions is Shown {
  fn text(self) -> Text { "{@width}x{@height}" }
}

Dimensions is FromText {
  misfit = "must be a width and a height, such as 640x480"

  fn read(text: Str) -> Dimensions? {
    (width, some(height)) = text.cut('x') else return none
    Dimensions {
      width: try Side.of(try width.parse_digits(10)),
      height: try Side.of(try height.parse_digits(10)),
    }
  }
}

fn Inspect.raw_shape(self) -> Shape? {
  size = try @size
  Shape { width: size.width, height: size.height, format: @format else :rgb }
}

fn Inspect.mistake(self) -> LogLine? {
  if @gray and @format is some(:rgba) { return "--gray can't be used with --format rgba" }
  if @format is not none and @size is none { return "--format needs --size" }
  none
}

fn inspect(original: Source, path: Path, finds_gaps: Bool) {
  // Nothing is saved until the folder has been locked and found to be empty.
  claim before io.Folder.save_new(_, _) { folder.reserve returned _ }
  claim before draft.create(_, _) { folder.reserve returned _ }

  // The manifest is saved last, and only if the input didn't change while its parts were read.
  claim before folder.save_manifest(_, _, _) { folder.save_report returned _ }
  claim before folder.save_report(_, _) { Source.while_unchanged returned _ }

  // Neither the report that's saved nor the one that's printed gives a verdict.
  claim before folder.save_report(_, text) { report.gives_no_verdict(text) }
  claim before io.write_stdout(text) { report.gives_no_verdict(text) }

  out = io.Folder.open_or_create(path)
  _lock = folder.reserve(out)
  (text, digest) = original.while_unchanged(() => {
    inspection.run(original, bands.of(original.taken_shape()), out, finds_gaps)
  })

  folder.save_report(out, text)
  folder.save_manifest(out, original, digest)
  io.write_stdout(text)
}

fn run(command: Command) {
  match command {
    :inspect(file, options) => {
      var original = source.open(file.path(), options.raw_shape())
      if options.gray { original.take_as_gray() }
      inspect(original, options.out.path(), options.gaps)
    }
    :join(from, options) => joining.join(from.path(), options.out.path())
  }
}

fn main() -> u8 {
  command = cli.read<Command>("bitplanes") catch e { return cli.report(e) }
  if command is :inspect(_, options) and options.mistake() is some(mistake) {
    return cli.report(cli.invalid("bitplanes", mistake))
  }

  run(command) catch e {
    return match e {
      picture.Unreadable(reason) => report_error(1, reason.text())
      folder.DamagedManifest(reason) => report_error(1, reason.text())
      joining.Unjoinable(reason) => report_error(1, reason.text())
      io.Error(reason) => report_error(2, "{reason}")
    }
  }

  0
}

fn report_error(exit_code: u8, message: Str) -> u8 {
  io.report(exit_code, "bitplanes: {system.unquoted_line(message)}")
}
