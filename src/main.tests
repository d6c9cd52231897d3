// These tests run the real main on a simulated machine.
import server/scenarios {
  CommandResult, check_all_or_nothing, check_concurrent, read_file, read_file_bytes, run_command,
  write_file,
}
import ./png
import ./samples

const small_ppm = "P6\n# from a camera\n2 2\n255\nabcdefghijkl"

fn with_tool(scene: fn()) {
  scenarios.run(main, autostart: false, files: [("in.ppm", small_ppm), ("in.raw", "abcdef")], scene)
}

fn refusal(exit_code: u8, message: Str) -> CommandResult {
  CommandResult { exit_code, stderr: "bitplanes: {message}\n" }
}

fn saved(path: Str) -> List<u8> { read_file_bytes(path) else panic("{path} wasn't written") }

test "a PPM file comes back whole, with its comment" with scenarios {
  with_tool(() => {
    expect run_command("inspect {each("in.ppm", "-")} -o out", input: small_ppm).exit_code == 0
    expect run_command("join out -o back") == CommandResult {}
    expect read_file("back") == small_ppm
  })
}

test "raw pixels come back whole" with scenarios {
  format = each(Format.all)
  pixels = samples.noise(37, 3, format, 1).pixels
  with_tool(() => {
    write_file("noise", pixels)
    expect run_command("inspect noise --size 37x3 --format {format.name} -o out").exit_code == 0
    expect run_command("join out -o back") == CommandResult {}
    expect saved("back") == pixels
  })
}

test "alternating rows and columns are saved, where the picture has them" with scenarios {
  with_tool(() => {
    expect run_command("inspect in.raw --size 2x1 -o out").exit_code == 0
    header = png.Header { width: 1, height: 1, kind: :rgb }
    expect png.read(saved("out/alternating/even-rows-even-columns.png"), header) == "abc".bytes
    expect png.read(saved("out/alternating/even-rows-odd-columns.png"), header) == "def".bytes
    expect read_file_bytes("out/alternating/odd-rows-even-columns.png") is none
  })
}

test "the report is printed and saved, and its findings don't change the exit code" with scenarios {
  with_tool(() => {
    write_file("collage", samples.collage("..2").pixels)
    result = run_command("inspect collage --size 96x32 --format gray -o out")
    expect result.exit_code == 0 and read_file("out/report.txt") == result.stdout
    expect result.stdout.contains("Region 1: 1 tile within x 64 to 95, y 0 to 31\n")
  })
}

test "a bad picture exits with 1, and a bad command or a missing file with 2" with scenarios {
  with_tool(() => {
    expect run_command("inspect in.raw --size 2x2 -o out")
      == refusal(1, "2x2 rgb takes 12 bytes of pixels, but there are 6")
    expect run_command("inspect in.raw -o out")
      == refusal(1, "this isn't a binary PGM or PPM file. For pixels with no header, give --size")
    expect run_command("inspect x -o out") == refusal(2, "\"x\": no such file or folder")
    expect run_command("inspect in.raw --size 0x2 -o out").exit_code == 2
    expect run_command("inspect in.raw --size 6 -o out").exit_code == 2
    expect run_command("inspect in.ppm --format gray -o out").exit_code == 2
  })
}

test "planes that were damaged or swapped make no picture" with scenarios {
  with_tool(() => {
    expect run_command("inspect in.ppm -o out").exit_code == 0
    write_file("out/planes/red-0.png", saved("out/planes/red-7.png"))
    expect run_command("join out -o back")
      == refusal(1, "the planes don't make the file that manifest.json describes")

    write_file("out/planes/red-0.png", saved("out/planes/red-7.png")[..40])
    expect run_command("join out -o back")
      == refusal(1, "planes/red-0.png can't be used: it's cut short")

    huge = `{"width":2147483647,"height":2147483647,"format":"rgb"}`
    write_file("out/manifest.json", "\{\"shape\":{huge},\"header\":\"\",\"sha256\":\"\"}")
    expect run_command("join out -o back")
      == refusal(1, "planes/red-0.png can't be used: it has the wrong size or depth")

    write_file("out/manifest.json", "[")
    expect run_command("join out -o back") == refusal(1, "manifest.json is damaged")
    expect read_file("back") is none
  })
}

test "no file is overwritten" with scenarios {
  with_tool(() => {
    expect run_command("inspect in.ppm -o out").exit_code == 0
    expect run_command("inspect in.raw --size 2x1 -o out")
      == refusal(2, "\"out\": the folder isn't empty")
    expect run_command("inspect in.ppm -o in.raw").exit_code == 2
    expect run_command("join out -o in.raw").exit_code == 2
    expect read_file("in.raw") == "abcdef"
  })
}

test "two runs that share a folder act as if one ran after the other" with scenarios {
  first = "inspect in.raw --size 2x3 --format gray -o out"
  second = each("inspect in.raw --size 3x2 --format gray -o out", "join out -o back")
  with_tool(() => check_concurrent(first, second))
}

// A power loss is left out because it may take the planes, which are not synced.
test "whatever fails, join leaves the whole picture or none" with scenarios {
  with_tool(() => {
    expect run_command("inspect in.raw --size 2x3 --format gray -o out").exit_code == 0
    check_all_or_nothing("join out -o back", except: [:power_loss])
  })
}
