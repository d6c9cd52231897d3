// These tests run the real main on a simulated machine, and are about its files and exit codes.
// What it finds in a picture is tested in cases/, by subject.
import codec
import json
import sha256
import sim
import server/scenarios {
  CommandResult, check_all_or_nothing, check_concurrent, read_file, read_file_bytes, run_command,
  write_file,
}
import ./png
import ./region_map
import ./regions
import ./report
import ./samples

const small_ppm = "P6\n# from a camera\n2 2\n255\nabcdefghijkl"

pub fn with_tool(scene: fn()) {
  scenarios.run(main, autostart: false, files: [("in.ppm", small_ppm), ("in.raw", "abcdef")], scene)
}

pub fn refusal(exit_code: u8, message: Str) -> CommandResult {
  CommandResult { exit_code, stderr: "bitplanes: {message}\n" }
}

pub fn saved(path: Str) -> List<u8> { read_file_bytes(path) else panic("{path} wasn't written") }

test "a PPM file comes back whole, with its comment" with scenarios {
  with_tool(() => {
    expect run_command("inspect {each("in.ppm", "-")} -o out", input: small_ppm).exit_code == 0
    expect run_command("join out -o back") == CommandResult {}
    expect read_file("back") == small_ppm
  })
}

test "raw pixels come back whole" with scenarios {
  format = each(Format.all)
  pixels = samples.noise(37, 3, format, 1).pixels
  with_tool(() => {
    write_file("noise", pixels)
    expect run_command("inspect noise --size 37x3 --format {format.name} -o out").exit_code == 0
    expect run_command("join out -o back") == CommandResult {}
    expect saved("back") == pixels
  })
}

// This is read from the disk in parts, and has three bands, the last of them one row high.
fn large_pgm() -> List<u8> {
  concat(["P5 8200 65 255\n", List.filled_by(8200 * 65, i => u8((i * i / 7) % 251))])
}

test "a large file comes back whole, and is reported on as if it had been read whole"
    with scenarios {
  set_time_limit(120s)
  file = large_pgm()
  whole = picture.from_netpbm(file)
  surveyed = samples.survey_of(whole)
  found = regions.find(surveyed)
  body = report.word_body(surveyed, found)
  with_tool(() => {
    write_file("in.pgm", file)
    expect run_command("inspect in.pgm -o out").stdout
      == report.write(whole.shape, codec.hex(sha256.sha256(file)), body)
    header = png.Header { width: 8200, height: 65, kind: :indexed }
    expect png.read(saved("out/map.png"), header)
      == region_map.draw(whole, 0, surveyed, region_map.labels(surveyed, found)).pixels
    expect run_command("join out -o back") == CommandResult {}
    expect saved("back") == file
  })
}

// Another program writes the file again in place, before each of the run's file operations in turn.
test "whenever a large file changes, inspect fails or is about one whole version" with scenarios {
  set_time_limit(120s)
  before = concat(["P5 300 220 255\n", List.filled(66_000, u8(1))])
  after = concat([each("P5 220 300 255\n", "P5 #\n300 220 255\n"), List.filled(66_000, u8(2))])
  operation = each(1..=last_operation)
  with_tool(() => {
    write_file("in.pgm", before)
    (result, change) = sim.pause_at_file_operation(
      operation,
      1m,
      () => run_command("inspect in.pgm -o out"),
      _ => write_file("in.pgm", after),
    )

    if operation == last_operation { expect change is none }  // So no operation was left out.
    if result.exit_code == 0 {
      expect run_command("join out -o back") == CommandResult {}
      expect saved("back") == before or saved("back") == after
      expect result.stdout.contains(picture.from_netpbm(saved("back")).shape.description())
    } else {
      expect result == refusal(2, "\"in.pgm\": it has changed since it was read")
      expect read_file("out/report.txt") is none and read_file("out/manifest.json") is none
    }
  })
}

const last_operation = 140

test "a large file of the wrong size is refused" with scenarios {
  with_tool(() => {
    write_file("in.pgm", "P5 300 300 255\n" + "a".repeat(89_999))
    expect run_command("inspect in.pgm -o out")
      == refusal(1, "300x300 gray takes 90000 bytes of pixels, but there are 89999")
  })
}

test "alternating rows and columns are saved, where the picture has them" with scenarios {
  with_tool(() => {
    expect run_command("inspect in.raw --size 2x1 -o out").exit_code == 0
    header = png.Header { width: 1, height: 1, kind: :rgb }
    expect png.read(saved("out/alternating/even-rows-even-columns.png"), header) == "abc".bytes
    expect png.read(saved("out/alternating/even-rows-odd-columns.png"), header) == "def".bytes
    expect read_file_bytes("out/alternating/odd-rows-even-columns.png") is none
  })
}

test "the report is printed and saved, and its findings don't change the exit code" with scenarios {
  with_tool(() => {
    write_file("collage", samples.collage("..2").pixels)
    result = run_command("inspect collage --size 96x32 --format gray -o out")
    expect result.exit_code == 0 and read_file("out/report.txt") == result.stdout
    expect result.stdout.contains("Region 1: 1 tile within x 64 to 95, y 0 to 31\n")
  })
}

test "a bad picture exits with 1, and a bad command or a missing file with 2" with scenarios {
  with_tool(() => {
    expect run_command("inspect in.raw --size 2x2 -o out")
      == refusal(1, "2x2 rgb takes 12 bytes of pixels, but there are 6")
    expect run_command("inspect in.raw -o out")
      == refusal(1, "this isn't a binary PGM or PPM file. For pixels with no header, give --size")
    expect run_command("inspect x -o out") == refusal(2, "\"x\": no such file or folder")
    expect run_command("inspect in.raw --size 0x2 -o out").exit_code == 2
    expect run_command("inspect in.raw --size 6 -o out").exit_code == 2
    expect run_command("inspect in.ppm --format gray -o out").exit_code == 2
  })
}

test "planes that were damaged or swapped make no picture" with scenarios {
  with_tool(() => {
    expect run_command("inspect in.ppm -o out").exit_code == 0
    write_file("out/planes/red-0.png", saved("out/planes/red-7.png"))
    expect run_command("join out -o back")
      == refusal(1, "the planes don't make the file that manifest.json describes")

    write_file("out/planes/red-0.png", saved("out/planes/red-7.png")[..40])
    expect run_command("join out -o back")
      == refusal(1, "planes/red-0.png can't be used: it's cut short")

    huge = `{"width":2147483647,"height":2147483647,"format":"rgb"}`
    write_file("out/manifest.json", "\{\"shape\":{huge},\"header\":\"\",\"sha256\":\"\"}")
    expect run_command("join out -o back")
      == refusal(1, "planes/red-0.png can't be used: it has the wrong size or depth")

    write_file("out/manifest.json", "[")
    expect run_command("join out -o back") == refusal(1, "manifest.json is damaged")
    expect read_file("back") is none
  })
}

test "a manifest that's cut short is damaged" with scenarios {
  with_tool(() => {
    write_file("old/manifest.json", `{"shape":`)
    expect run_command("join old --out back") == refusal(1, "manifest.json is damaged")
  })
}

// Changes to a manifest that leave it valid JSON. The picture is 9 by 2, and gray.
type Tampering =
  | width(Side)
  | height(Side)
  | format(Format)
  | header(List<u8>)
  | sha256(Text)
  | checkpoints(List<u8>)

test "whatever a manifest says, join gives the original or a message" (change: Tampering)
    with scenarios {
  pixels = samples.noise(9, 2, :gray, 1).pixels
  with_tool(() => {
    write_file("noise", pixels)
    expect run_command("inspect noise --size 9x2 --format gray -o out").exit_code == 0
    written = json.decode<folder.Manifest>(saved("out/manifest.json"))
    var manifest = copy written
    match change {
      :width(width) => manifest.shape.width = width
      :height(height) => manifest.shape.height = height
      :format(format) => manifest.shape.format = format
      :header(header) => manifest.header = header
      :sha256(digest) => manifest.sha256 = digest
      :checkpoints(checkpoints) => manifest.checkpoints = checkpoints
    }

    write_file("out/manifest.json", json.encode(manifest))
    result = run_command("join out -o back")
    if manifest == written or change is :checkpoints(_) {
      expect result == CommandResult {} and saved("back") == pixels
    } else {
      // Another format's planes have other names, and so are missing.
      expect result.exit_code == if change is :format(_) { 2 } else { 1 }
      expect result.stderr.starts_with("bitplanes: ") and read_file_bytes("back") is none
    }
  })
}

test "no file is overwritten" with scenarios {
  with_tool(() => {
    expect run_command("inspect in.ppm -o out").exit_code == 0
    expect run_command("inspect in.raw --size 2x1 -o out")
      == refusal(2, "\"out\": the folder isn't empty")
    expect run_command("inspect in.ppm -o in.raw").exit_code == 2
    expect run_command("join out -o in.raw").exit_code == 2
    expect run_command("join out -o back/").exit_code == 2 and read_file("back") is none
    expect read_file("in.raw") == "abcdef"
  })
}

test "a second run is refused, and so is joining over the picture itself" with scenarios {
  with_tool(() => {
    expect run_command("inspect in.ppm -o out").exit_code == 0
    expect run_command("inspect in.ppm -o out") == refusal(2, "\"out\": the folder isn't empty")
    expect run_command("join out -o in.ppm") == refusal(2, "\"in.ppm\": it already exists")
  })
}

test "two runs that share a folder act as if one ran after the other" with scenarios {
  first = "inspect in.raw --size 2x3 --format gray -o out"
  second = each("inspect in.raw --size 3x2 --format gray -o out", "join out -o back")
  with_tool(() => check_concurrent(first, second))
}

// A power loss is left out because it may take the planes, which are not synced.
test "whatever fails, join leaves the whole picture or none" with scenarios {
  with_tool(() => {
    expect run_command("inspect in.raw --size 2x3 --format gray -o out").exit_code == 0
    check_all_or_nothing("join out -o back", except: [:power_loss])
  })
}
