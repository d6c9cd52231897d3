// The command line of bitplanes, the picture bit plane inspector.
import cli
import io
import system
import ./picture { Format, Picture, Shape, Side }

// Separates a picture into bit planes, and finds regions with stretched colors or repeated pixels.
type Command =
  | inspect(picture: cli.FileOrDash, Inspect)  // write a picture's planes, map and report

data Inspect {
  size: Dimensions?,  // read pixels that have no header, and not a PGM or PPM file
  format: Format?,    // how those pixels are laid out, if it isn't rgb
} where format is none or size is not none, "--format needs --size"

data Dimensions { width: Side, height: Side }

Command is cli.Cli
Inspect is cli.Cli { size as "--size WIDTHxHEIGHT", format as "--format" }

Dimensions is Shown {
  fn text(self) -> Text { "{@width}x{@height}" }
}

Dimensions is FromText {
  misfit = "must be a width and a height, such as 640x480"

  fn read(text: Str) -> Dimensions? {
    (width, some(height)) = text.cut('x') else return none
    Dimensions {
      width: try Side.of(try width.parse_digits(10)),
      height: try Side.of(try height.parse_digits(10)),
    }
  }
}

fn read_picture(path: Path?, options: Inspect) -> Picture {
  file = io.reader_or_stdin(path).read_all()
  size = options.size else return picture.from_netpbm(file)
  shape = Shape { width: size.width, height: size.height, format: options.format else :rgb }
  picture.from_raw(file, shape)
}

fn run(command: Command) {
  match command {
    :inspect(file, options) => Console.print(read_picture(file.path(), options).shape.description())
  }
}

fn main() -> u8 {
  command = cli.read<Command>("bitplanes") catch e { return cli.report(e) }
  run(command) catch e {
    return match e {
      picture.Unreadable(reason) => report_error(1, reason.text())
      io.Error(reason) => report_error(2, "{reason}")
    }
  }

  0
}

fn report_error(exit_code: u8, message: Str) -> u8 {
  io.report(exit_code, "bitplanes: {system.unquoted_line(message)}")
}
