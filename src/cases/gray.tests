// Taking a black-and-white picture as gray, with `--gray`.
import codec
import sha256
import server/scenarios { CommandResult, read_file, read_file_bytes, run_command, write_file }
import ../alternating
import ../main { refusal, saved, with_tool }
import ../picture { Picture }
import ../samples
import ./reports { inspect_row, inspect_with }
import ./swatches {
  blank_higher, combed, doubled_letters, fourteen, fourteen_higher, row, six_bits,
}

// The names and contents of the PNG files that a gray picture has.
fn gray_pictures(out: Str) -> List<(Text, List<u8>?)> {
  names = List.filled_by(8, bit => "planes/gray-{bit}.png")
    + alternating.all_phases().map(phase => "alternating/{phase.name()}.png")
    + ["map.png"]
  names.map(name => (name, read_file_bytes(out + "/" + name)))
}

test "with --gray, a black-and-white photo is shown as its PGM copy is, and comes back whole"
    with scenarios {
  levels = samples.collage("--^|z-2")
  header = each("P6\n# scan\n96 64\n255\n", "")
  file = concat([header, samples.in_rgb(levels).pixels])
  layout = if header == "" { " --size 96x64" } else { "" }
  (path, gaps) = (each("photo", "-"), each("", " --gaps"))
  with_tool(() => {
    write_file("photo", file)
    write_file("copy.pgm", concat(["P5 96 64 255\n", levels.pixels]))
    expected = run_command("inspect copy.pgm{gaps} -o copy").stdout.cut_text("\n\n").1 else ""
    result = run_command("inspect {path}{layout}{gaps} --gray -o out", input: file)
    opening = "Picture: 96x64 rgb, taken as gray\nSHA-256: {codec.hex(sha256.sha256(file))}"
    expect result == CommandResult { stdout: "{opening}\n\n{expected}" }
    expect read_file("out/report.txt") == result.stdout and expected.contains("Region 1")
    expect gray_pictures("out") == gray_pictures("copy")
    expect read_file_bytes("out/planes/red-0.png") is none
    expect run_command("join out -o back") == CommandResult {} and saved("back") == file
  })
}

test "--gray changes nothing for a gray picture" with scenarios {
  arguments = each("in.pgm", "in.raw --size 3x2 --format gray")
  with_tool(() => {
    write_file("in.pgm", "P5 3 2 255\nabcdef")
    expected = run_command("inspect {arguments} -o without")
    expect run_command("inspect {arguments} --gray -o out") == expected and expected.exit_code == 0
    expect gray_pictures("out") == gray_pictures("without")
    expect saved("out/manifest.json") == saved("without/manifest.json")
  })
}

test "--gray refuses a picture with any color, and leaves the folder free" with scenarios {
  file = "P6 2 2 255\nAAABBB{each("DCC", "CDC", "CCD")}DDD"
  path = each("tinted.ppm", "-")
  with_tool(() => {
    write_file("tinted.ppm", file)
    expect run_command("inspect {path} --gray -o out", input: file) == refusal(
      1,
      "the pixel at x 0, y 1 has color, which gray planes would lose. Leave out --gray",
    )
    expect run_command("inspect {path} -o out", input: file).exit_code == 0
  })
}

test "--gray refuses a picture whose only color is in its last sample" with scenarios {
  with_tool(() => {
    write_file("in.ppm", "P6 2 2 255\nAAABBBCCCDDE")
    expect run_command("inspect in.ppm --gray --out out") == refusal(
      1,
      "the pixel at x 1, y 1 has color, which gray planes would lose. Leave out --gray",
    )
  })
}

test "--gray with rgba is a wrong command, and nothing is written" with scenarios {
  size = each(" --size 2x2", "")
  with_tool(() => {
    write_file("in.raw", "AAAzBBBzCCCzDDDz")
    result = run_command("inspect in.raw{size} --format rgba --gray --out out")
    expect result.exit_code == 2 and result.stdout == "" and result.stderr.contains("rgba")
    expect run_command("join out -o back") == refusal(2, "\"out\": no such file or folder")
  })
}

test "--gray refuses a picture that's cut short" with scenarios {
  with_tool(() => {
    write_file("in.ppm", "P6 2 2 255\nAAABBBCCC")
    expect run_command("inspect in.ppm --gray --out out")
      == refusal(1, "2x2 rgb takes 12 bytes of pixels, but there are 9")
  })
}

test "a finding on depth is given once with --gray, and three times for the joined file without"
    with scenarios {
  once = """
    Picture: 96x4 rgb, taken as gray
    SHA-256: c38e19845083ba0b627127367c88e8c5e160d8e2f662f1c70dfa7d8d4af89f4d

    3 tiles of up to 32x32 pixels:
      0 flat, uninformative and never counted
      0 with too little detail to tell
      2 like most of the picture
      1 unlike it

    Most of the picture:
      gray: no sign of stretched depth
        2 of 3 informative tiles, 256 pixels; 28 levels
      columns: no sign of repeated pixels
        3 of 3 informative tiles, 384 pixels; 0 of 93 neighboring pairs identical
      rows: no tile is informative

    Region 1: 1 tile within x 32 to 63, y 0 to 3
      gray: the low 2 bits are always 00, as if stretched from 6 bits
        1 tile, 128 pixels; 15 levels, 15 fit
    """

  three_times = """
    Picture: 96x4 rgb
    SHA-256: c38e19845083ba0b627127367c88e8c5e160d8e2f662f1c70dfa7d8d4af89f4d

    3 tiles of up to 32x32 pixels:
      0 flat, uninformative and never counted
      0 with too little detail to tell
      2 like most of the picture
      1 unlike it

    Most of the picture:
      red: no sign of stretched depth
        2 of 3 informative tiles, 256 pixels; 28 levels
      green: no sign of stretched depth
        2 of 3 informative tiles, 256 pixels; 28 levels
      blue: no sign of stretched depth
        2 of 3 informative tiles, 256 pixels; 28 levels
      columns: no sign of repeated pixels
        3 of 3 informative tiles, 384 pixels; 0 of 93 neighboring pairs identical
      rows: no tile is informative

    Region 1: 1 tile within x 32 to 63, y 0 to 3
      red: the low 2 bits are always 00, as if stretched from 6 bits
        1 tile, 128 pixels; 15 levels, 15 fit
      green: the low 2 bits are always 00, as if stretched from 6 bits
        1 tile, 128 pixels; 15 levels, 15 fit
      blue: the low 2 bits are always 00, as if stretched from 6 bits
        1 tile, 128 pixels; 15 levels, 15 fit
    """

  photo = samples.in_rgb(row([fourteen, six_bits, fourteen_higher]))
  with_tool(() => {
    write_file("in.ppm", concat(["P6\n# scan 14\n96 4\n255\n", photo.pixels]))
    expect inspect_with("in.ppm --gray --out out").up_to_legend() == once
    expect run_command("join out --out again.ppm") == CommandResult {}
    expect inspect_with("again.ppm --out out2").up_to_legend() == three_times
  })
}

test "gaps are found in piped pixels that are taken as gray" with scenarios {
  expected = """
    Picture: 128x4 rgb, taken as gray
    SHA-256: 598ad90fea8f8cf06c230e666c80f9c318d159cd1d6dff03b0d026a9e3bc201c

    4 tiles of up to 32x32 pixels:
      0 flat, uninformative and never counted
      0 with too little detail to tell
      3 like most of the picture
      1 unlike it

    Most of the picture:
      gray: no sign of stretched depth
        4 of 4 informative tiles, 512 pixels; 14 levels
      columns: no sign of repeated pixels
        4 of 4 informative tiles, 512 pixels; 0 of 124 neighboring pairs identical
      rows: no tile is informative
      gray gaps: levels used 14, skipped 0, unsettled 0

    Region 1: 1 tile within x 64 to 95, y 0 to 3
      gray gaps: skips levels that the rest uses
        1 tile, 128 pixels; 4 levels: 67 70 73 76
    """

  photo = samples.in_rgb(row([fourteen, fourteen, combed, fourteen]))
  with_tool(() => {
    expect inspect_with("- --size 128x4 --gray --gaps --out out", photo.pixels).up_to_legend()
      == expected
  })
}

test "flat tiles and repeated columns are found in a picture that's taken as gray" with scenarios {
  expected = """
    Picture: 128x4 rgb, taken as gray
    SHA-256: 2bee626e5be7d5a1def0876e9503ba7ef49aa985c618c9c344048655d79b101a

    4 tiles of up to 32x32 pixels:
      1 flat, uninformative and never counted
      0 with too little detail to tell
      2 like most of the picture
      1 unlike it

    Most of the picture:
      gray: no sign of stretched depth
        3 of 3 informative tiles, 384 pixels; 40 levels
      columns: no sign of repeated pixels
        2 of 3 informative tiles, 256 pixels; 0 of 62 neighboring pairs identical
      rows: no tile is informative

    Region 1: 1 tile within x 96 to 127, y 0 to 3
      columns: repeated regularly, as if enlarged about 2.0 times
        1 tile, 128 pixels; 16 of 31 neighboring pairs identical; 28 lines in 14 whole runs
    """

  photo = samples.in_rgb(row([blank_higher, fourteen, fourteen_higher, doubled_letters]))
  with_tool(() => {
    write_file("in.ppm", samples.netpbm(photo))
    expect inspect_with("in.ppm --gray --out out").up_to_legend() == expected
  })
}

test "a PGM file isn't said to be taken as gray" with scenarios {
  expected = """
    Picture: 96x4 gray
    SHA-256: ff5deade1316e0dea058c5b26e473be58350f344cfba49d45f4915fae0fbb526

    3 tiles of up to 32x32 pixels:
      0 flat, uninformative and never counted
      0 with too little detail to tell
      2 like most of the picture
      1 unlike it

    Most of the picture:
      gray: no sign of stretched depth
        2 of 3 informative tiles, 256 pixels; 28 levels
      columns: no sign of repeated pixels
        3 of 3 informative tiles, 384 pixels; 0 of 93 neighboring pairs identical
      rows: no tile is informative

    Region 1: 1 tile within x 0 to 31, y 0 to 3
      gray: the low 2 bits are always 00, as if stretched from 6 bits
        1 tile, 128 pixels; 15 levels, 15 fit
    """

  with_tool(() => {
    expect inspect_row([six_bits, fourteen, fourteen_higher], "--gray").up_to_legend() == expected
  })
}
