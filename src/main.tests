// These tests run the real main on a simulated machine.
import codec
import json
import sha256
import sim
import server/scenarios {
  CommandResult, check_all_or_nothing, check_concurrent, read_file, read_file_bytes, run_command,
  write_file,
}
import ./alternating
import ./picture { Picture }
import ./png
import ./region_map
import ./regions
import ./report
import ./samples { History }
import ./swatches {
  blank, blank_higher, blue_comb, blue_full, clipped_to_27, clipped_to_31, clipped_with_2, combed,
  combed_columns_doubled, combed_higher, combed_rows_doubled, doubled_from_40, doubled_letters,
  eights_from_32, eights_from_40, eights_from_48, eights_from_56, eleven, five_eights,
  five_sixteens, fourteen, fourteen_higher, gap_of_15, gap_of_16, green_comb, j_on_7, j_on_8,
  odd_from_33, odd_from_41, opaque_alpha, other_green_comb, repeating, row, seven_bits, six_bits,
  six_eights, six_sixteens, sixteen, sixteen_higher, slope, stray_i, twenty_from_60, twenty_from_62,
  twenty_from_70, uneven_from_40, uneven_from_43, uneven_from_46, varied_alpha,
}

const small_ppm = "P6\n# from a camera\n2 2\n255\nabcdefghijkl"

fn with_tool(scene: fn()) {
  scenarios.run(main, autostart: false, files: [("in.ppm", small_ppm), ("in.raw", "abcdef")], scene)
}

fn refusal(exit_code: u8, message: Str) -> CommandResult {
  CommandResult { exit_code, stderr: "bitplanes: {message}\n" }
}

fn saved(path: Str) -> List<u8> { read_file_bytes(path) else panic("{path} wasn't written") }

test "a PPM file comes back whole, with its comment" with scenarios {
  with_tool(() => {
    expect run_command("inspect {each("in.ppm", "-")} -o out", input: small_ppm).exit_code == 0
    expect run_command("join out -o back") == CommandResult {}
    expect read_file("back") == small_ppm
  })
}

test "raw pixels come back whole" with scenarios {
  format = each(Format.all)
  pixels = samples.noise(37, 3, format, 1).pixels
  with_tool(() => {
    write_file("noise", pixels)
    expect run_command("inspect noise --size 37x3 --format {format.name} -o out").exit_code == 0
    expect run_command("join out -o back") == CommandResult {}
    expect saved("back") == pixels
  })
}

// This is read from the disk in parts, and has three bands, the last of them one row high.
fn large_pgm() -> List<u8> {
  concat(["P5 8200 65 255\n", List.filled_by(8200 * 65, i => u8((i * i / 7) % 251))])
}

test "a large file comes back whole, and is reported on as if it had been read whole"
    with scenarios {
  set_time_limit(120s)
  file = large_pgm()
  whole = picture.from_netpbm(file)
  surveyed = samples.survey_of(whole)
  found = regions.find(surveyed)
  findings = report.word_findings(surveyed, found)
  with_tool(() => {
    write_file("in.pgm", file)
    expect run_command("inspect in.pgm -o out").stdout
      == report.write(whole.shape, codec.hex(sha256.sha256(file)), findings)
    header = png.Header { width: 8200, height: 65, kind: :indexed }
    expect png.read(saved("out/map.png"), header)
      == region_map.draw(whole, 0, surveyed, region_map.labels(surveyed, found)).pixels
    expect run_command("join out -o back") == CommandResult {}
    expect saved("back") == file
  })
}

// Another program writes the file again in place, before each of the run's file operations in turn.
test "whenever a large file changes, inspect fails or is about one whole version" with scenarios {
  set_time_limit(120s)
  before = concat(["P5 300 220 255\n", List.filled(66_000, u8(1))])
  after = concat([each("P5 220 300 255\n", "P5 #\n300 220 255\n"), List.filled(66_000, u8(2))])
  operation = each(1..=last_operation)
  with_tool(() => {
    write_file("in.pgm", before)
    (result, change) = sim.pause_at_file_operation(
      operation,
      1m,
      () => run_command("inspect in.pgm -o out"),
      _ => write_file("in.pgm", after),
    )

    if operation == last_operation { expect change is none }  // So no operation was left out.
    if result.exit_code == 0 {
      expect run_command("join out -o back") == CommandResult {}
      expect saved("back") == before or saved("back") == after
      expect result.stdout.contains(picture.from_netpbm(saved("back")).shape.description())
    } else {
      expect result == refusal(2, "\"in.pgm\": it has changed since it was read")
      expect read_file("out/report.txt") is none and read_file("out/manifest.json") is none
    }
  })
}

const last_operation = 140

test "a large file of the wrong size is refused" with scenarios {
  with_tool(() => {
    write_file("in.pgm", "P5 300 300 255\n" + "a".repeat(89_999))
    expect run_command("inspect in.pgm -o out")
      == refusal(1, "300x300 gray takes 90000 bytes of pixels, but there are 89999")
  })
}

test "alternating rows and columns are saved, where the picture has them" with scenarios {
  with_tool(() => {
    expect run_command("inspect in.raw --size 2x1 -o out").exit_code == 0
    header = png.Header { width: 1, height: 1, kind: :rgb }
    expect png.read(saved("out/alternating/even-rows-even-columns.png"), header) == "abc".bytes
    expect png.read(saved("out/alternating/even-rows-odd-columns.png"), header) == "def".bytes
    expect read_file_bytes("out/alternating/odd-rows-even-columns.png") is none
  })
}

test "the report is printed and saved, and its findings don't change the exit code" with scenarios {
  with_tool(() => {
    write_file("collage", samples.collage("..2").pixels)
    result = run_command("inspect collage --size 96x32 --format gray -o out")
    expect result.exit_code == 0 and read_file("out/report.txt") == result.stdout
    expect result.stdout.contains("Region 1: 1 tile within x 64 to 95, y 0 to 31\n")
  })
}

test "whatever the picture and the options, a report ends by warning both ways" (
  histories: [History; 4],
  finds_gaps: Bool,
  is_taken_as_gray: Bool,
) with scenarios {
  ending = """
    lossy compression or smooth resizing erases them.
    Lossy compression, smooth shading or more contrast can also make regions where nothing was pasted.

    """

  levels = samples.collage(samples.plan_of(histories))
  options =
    "{if finds_gaps { " --gaps" } else { "" }}{if is_taken_as_gray { " --gray" } else { "" }}"
  with_tool(() => {
    write_file("photo", samples.in_rgb(levels).pixels)
    printed = run_command("inspect photo --size 128x32{options} -o out").stdout
    expect printed.ends_with(ending) and read_file("out/report.txt") == printed
  })
}

test "only --gaps finds a raised contrast, and it changes no plane or joined file" with scenarios {
  pixels = samples.collage("---^").pixels
  with_tool(() => {
    write_file("collage", pixels)
    without = run_command("inspect collage --size 128x32 --format gray -o plain").stdout
    expect without.contains("No region was found") and not without.contains("gaps")

    result = run_command("inspect collage --size 128x32 --format gray --gaps -o out")
    expect result.exit_code == 0 and read_file("out/report.txt") == result.stdout
    expect result.stdout.contains("Region 1: 1 tile within x 96 to 127, y 0 to 31\n  gray gaps:")

    for name in List.filled_by(8, bit => "planes/gray-{bit}.png") + ["manifest.json"] {
      expect saved("out/" + name) == saved("plain/" + name)
    }

    expect run_command("join out -o back") == CommandResult {} and saved("back") == pixels
  })
}

// The names and contents of the PNG files that a gray picture has.
fn gray_pictures(out: Str) -> List<(Text, List<u8>?)> {
  names = List.filled_by(8, bit => "planes/gray-{bit}.png")
    + alternating.all_phases().map(phase => "alternating/{phase.name()}.png")
    + ["map.png"]
  names.map(name => (name, read_file_bytes(out + "/" + name)))
}

test "with --gray, a black-and-white photo is shown as its PGM copy is, and comes back whole"
    with scenarios {
  levels = samples.collage("--^|z-2")
  header = each("P6\n# scan\n96 64\n255\n", "")
  file = concat([header, samples.in_rgb(levels).pixels])
  layout = if header == "" { " --size 96x64" } else { "" }
  (path, gaps) = (each("photo", "-"), each("", " --gaps"))
  with_tool(() => {
    write_file("photo", file)
    write_file("copy.pgm", concat(["P5 96 64 255\n", levels.pixels]))
    expected = run_command("inspect copy.pgm{gaps} -o copy").stdout.cut_text("\n\n").1 else ""
    result = run_command("inspect {path}{layout}{gaps} --gray -o out", input: file)
    opening = "Picture: 96x64 rgb, taken as gray\nSHA-256: {codec.hex(sha256.sha256(file))}"
    expect result == CommandResult { stdout: "{opening}\n\n{expected}" }
    expect read_file("out/report.txt") == result.stdout and expected.contains("Region 1")
    expect gray_pictures("out") == gray_pictures("copy")
    expect read_file_bytes("out/planes/red-0.png") is none
    expect run_command("join out -o back") == CommandResult {} and saved("back") == file
  })
}

test "--gray changes nothing for a gray picture" with scenarios {
  arguments = each("in.pgm", "in.raw --size 3x2 --format gray")
  with_tool(() => {
    write_file("in.pgm", "P5 3 2 255\nabcdef")
    expected = run_command("inspect {arguments} -o plain")
    expect run_command("inspect {arguments} --gray -o out") == expected and expected.exit_code == 0
    expect gray_pictures("out") == gray_pictures("plain")
    expect saved("out/manifest.json") == saved("plain/manifest.json")
  })
}

test "--gray refuses a picture with any color, and leaves the folder free" with scenarios {
  file = "P6 2 2 255\nAAABBB{each("DCC", "CDC", "CCD")}DDD"
  path = each("tinted.ppm", "-")
  with_tool(() => {
    write_file("tinted.ppm", file)
    expect run_command("inspect {path} --gray -o out", input: file) == refusal(
      1,
      "the pixel at x 0, y 1 has color, which gray planes would lose. Leave out --gray",
    )
    expect run_command("inspect {path} -o out", input: file).exit_code == 0
  })
}

test "--gray with rgba is a wrong command, and nothing is written" with scenarios {
  size = each(" --size 2x2", "")
  with_tool(() => {
    write_file("in.raw", "AAAzBBBzCCCzDDDz")
    result = run_command("inspect in.raw{size} --format rgba --gray --out out")
    expect result.exit_code == 2 and result.stdout == "" and result.stderr.contains("rgba")
    expect run_command("join out -o back") == refusal(2, "\"out\": no such file or folder")
  })
}

test "--gray refuses a picture that's cut short" with scenarios {
  with_tool(() => {
    write_file("in.ppm", "P6 2 2 255\nAAABBBCCC")
    expect run_command("inspect in.ppm --gray --out out")
      == refusal(1, "2x2 rgb takes 12 bytes of pixels, but there are 9")
  })
}

test "a bad picture exits with 1, and a bad command or a missing file with 2" with scenarios {
  with_tool(() => {
    expect run_command("inspect in.raw --size 2x2 -o out")
      == refusal(1, "2x2 rgb takes 12 bytes of pixels, but there are 6")
    expect run_command("inspect in.raw -o out")
      == refusal(1, "this isn't a binary PGM or PPM file. For pixels with no header, give --size")
    expect run_command("inspect x -o out") == refusal(2, "\"x\": no such file or folder")
    expect run_command("inspect in.raw --size 0x2 -o out").exit_code == 2
    expect run_command("inspect in.raw --size 6 -o out").exit_code == 2
    expect run_command("inspect in.ppm --format gray -o out").exit_code == 2
  })
}

test "planes that were damaged or swapped make no picture" with scenarios {
  with_tool(() => {
    expect run_command("inspect in.ppm -o out").exit_code == 0
    write_file("out/planes/red-0.png", saved("out/planes/red-7.png"))
    expect run_command("join out -o back")
      == refusal(1, "the planes don't make the file that manifest.json describes")

    write_file("out/planes/red-0.png", saved("out/planes/red-7.png")[..40])
    expect run_command("join out -o back")
      == refusal(1, "planes/red-0.png can't be used: it's cut short")

    huge = `{"width":2147483647,"height":2147483647,"format":"rgb"}`
    write_file("out/manifest.json", "\{\"shape\":{huge},\"header\":\"\",\"sha256\":\"\"}")
    expect run_command("join out -o back")
      == refusal(1, "planes/red-0.png can't be used: it has the wrong size or depth")

    write_file("out/manifest.json", "[")
    expect run_command("join out -o back") == refusal(1, "manifest.json is damaged")
    expect read_file("back") is none
  })
}

// Changes to a manifest that leave it valid JSON. The picture is 9 by 2, and gray.
type Tampering =
  | width(Side)
  | height(Side)
  | format(Format)
  | header(List<u8>)
  | sha256(Text)
  | checkpoints(List<u8>)

test "whatever a manifest says, join gives the original or a message" (change: Tampering)
    with scenarios {
  pixels = samples.noise(9, 2, :gray, 1).pixels
  with_tool(() => {
    write_file("noise", pixels)
    expect run_command("inspect noise --size 9x2 --format gray -o out").exit_code == 0
    written = json.decode<folder.Manifest>(saved("out/manifest.json"))
    var manifest = copy written
    match change {
      :width(width) => manifest.shape.width = width
      :height(height) => manifest.shape.height = height
      :format(format) => manifest.shape.format = format
      :header(header) => manifest.header = header
      :sha256(digest) => manifest.sha256 = digest
      :checkpoints(checkpoints) => manifest.checkpoints = checkpoints
    }

    write_file("out/manifest.json", json.encode(manifest))
    result = run_command("join out -o back")
    if manifest == written or change is :checkpoints(_) {
      expect result == CommandResult {} and saved("back") == pixels
    } else {
      // Another format's planes have other names, and so are missing.
      expect result.exit_code == if change is :format(_) { 2 } else { 1 }
      expect result.stderr.starts_with("bitplanes: ") and read_file_bytes("back") is none
    }
  })
}

test "no file is overwritten" with scenarios {
  with_tool(() => {
    expect run_command("inspect in.ppm -o out").exit_code == 0
    expect run_command("inspect in.raw --size 2x1 -o out")
      == refusal(2, "\"out\": the folder isn't empty")
    expect run_command("inspect in.ppm -o in.raw").exit_code == 2
    expect run_command("join out -o in.raw").exit_code == 2
    expect run_command("join out -o back/").exit_code == 2 and read_file("back") is none
    expect read_file("in.raw") == "abcdef"
  })
}

test "two runs that share a folder act as if one ran after the other" with scenarios {
  first = "inspect in.raw --size 2x3 --format gray -o out"
  second = each("inspect in.raw --size 3x2 --format gray -o out", "join out -o back")
  with_tool(() => check_concurrent(first, second))
}

// A power loss is left out because it may take the planes, which are not synced.
test "whatever fails, join leaves the whole picture or none" with scenarios {
  with_tool(() => {
    expect run_command("inspect in.raw --size 2x3 --format gray -o out").exit_code == 0
    check_all_or_nothing("join out -o back", except: [:power_loss])
  })
}

// What `inspect` printed.
data Report { text: Text }

fn Report.up_to_legend(self) -> Str { @text.cut_text("\n\nIn map.png").0 }

// The part from the counts of tiles to the last region.
fn Report.findings(self) -> Str {
  @up_to_legend().cut_text("\n\n").1 else panic("a report has paragraphs")
}

// Runs `inspect`, which has to succeed.
fn inspect_with(arguments: Str, input: [u8] = []) -> Report {
  result = run_command("inspect {arguments}", input: input)
  expect result == CommandResult { stdout: result.stdout }
  Report { text: result.stdout }
}

// Inspects a PGM file that has these swatches side by side.
fn inspect_row(tiles: List<Picture>, options: Str = "") -> Report {
  write_file("in.pgm", samples.netpbm(row(tiles)))
  inspect_with("in.pgm --out out {options}")
}

test "tiles that were all scaled and rounded don't differ" with scenarios {
  expected = """
    3 tiles of up to 32x32 pixels:
      0 flat, uninformative and never counted
      0 with too little detail to tell
      3 like most of the picture
      0 unlike it

    Most of the picture:
      gray: the levels are scaled and rounded, as if stretched from 5 bits
        3 of 3 informative tiles, 96 pixels; 9 levels, 9 fit
      columns: no sign of repeated pixels
        3 of 3 informative tiles, 96 pixels; 0 of 93 neighboring pairs identical
      rows: no tile is informative

    No region was found to differ from the rest.
    """

  with_tool(() => {
    expect inspect_row([repeating("BJRZck"), repeating("BJRZck"), repeating(")1:BJR")]).findings()
      == expected
  })
}

test "tiles that were all scaled and rounded down don't differ" with scenarios {
  expected = """
    5 tiles of up to 32x32 pixels:
      0 flat, uninformative and never counted
      0 with too little detail to tell
      5 like most of the picture
      0 unlike it

    Most of the picture:
      gray: the levels are scaled and rounded down, as if stretched from 5 bits
        5 of 5 informative tiles, 160 pixels; 11 levels, 11 fit
      columns: no sign of repeated pixels
        5 of 5 informative tiles, 160 pixels; 0 of 155 neighboring pairs identical
      rows: no tile is informative

    No region was found to differ from the rest.
    """

  with_tool(() => {
    expect inspect_row([
      repeating("19AJR"),
      repeating("RZbjs"),
      repeating(")19AJRZb"),
      repeating(")1JRZs\{"),
      repeating(")1JRZs\{"),
    ]).findings() == expected
  })
}

test "a picture that was rounded from 6 bits has no region" with scenarios {
  expected = """
    3 tiles of up to 32x32 pixels:
      0 flat, uninformative and never counted
      0 with too little detail to tell
      3 like most of the picture
      0 unlike it

    Most of the picture:
      gray: the levels are scaled and rounded, as if stretched from 6 bits
        3 of 3 informative tiles, 96 pixels; 15 levels, 15 fit
      columns: no sign of repeated pixels
        3 of 3 informative tiles, 96 pixels; 0 of 93 neighboring pairs identical
      rows: no tile is informative

    No region was found to differ from the rest.
    """

  with_tool(() => {
    expect inspect_row([repeating("AEIMQUY]"), repeating("AEIMQUY]"), repeating("$(-159=A")])
        .findings()
      == expected
  })
}

test "a pasted part that was rounded down is found" with scenarios {
  expected = """
    3 tiles of up to 32x32 pixels:
      0 flat, uninformative and never counted
      0 with too little detail to tell
      2 like most of the picture
      1 unlike it

    Most of the picture:
      gray: no sign of stretched depth
        2 of 3 informative tiles, 64 pixels; 12 levels
      columns: no sign of repeated pixels
        3 of 3 informative tiles, 96 pixels; 0 of 93 neighboring pairs identical
      rows: no tile is informative

    Region 1: 1 tile within x 64 to 95, y 0 to 0
      gray: the levels are scaled and rounded down, as if stretched from 5 bits
        1 tile, 32 pixels; 6 levels, 6 fit
    """

  with_tool(() => {
    expect inspect_row([repeating("abcdefghijkl"), repeating("abcdefghijkl"), repeating("19AJRZ")])
        .findings()
      == expected
  })
}

test "an untouched part is counted against the rounding that the rest has" with scenarios {
  expected = """
    4 tiles of up to 32x32 pixels:
      0 flat, uninformative and never counted
      0 with too little detail to tell
      3 like most of the picture
      1 unlike it

    Most of the picture:
      gray: the levels are scaled and rounded, as if stretched from 5 bits
        3 of 4 informative tiles, 96 pixels; 9 levels, 9 fit
      columns: no sign of repeated pixels
        4 of 4 informative tiles, 128 pixels; 0 of 124 neighboring pairs identical
      rows: no tile is informative

    Region 1: 1 tile within x 96 to 127, y 0 to 0
      gray: no sign of stretched depth
        1 tile, 32 pixels; 12 levels; the rest of the picture's pattern can't make 10 of them
    """

  with_tool(() => {
    expect inspect_row([
      repeating("BJRZck"),
      repeating(")1:BJR"),
      repeating(")1:BJR"),
      repeating("ABCDEFGHIJKL"),
    ]).findings() == expected
  })
}

test "copied bits differ from a rounding that can't make their levels" with scenarios {
  expected = """
    3 tiles of up to 32x32 pixels:
      0 flat, uninformative and never counted
      0 with too little detail to tell
      2 like most of the picture
      1 unlike it

    Most of the picture:
      gray: the levels are scaled and rounded, as if stretched from 5 bits
        2 of 3 informative tiles, 64 pixels; 6 levels, 6 fit
      columns: no sign of repeated pixels
        3 of 3 informative tiles, 96 pixels; 0 of 93 neighboring pairs identical
      rows: no tile is informative

    Region 1: 1 tile within x 64 to 95, y 0 to 0
      gray: the low 3 bits copy the high bits, as if stretched from 5 bits
        1 tile, 32 pixels; 6 levels, 6 fit; the rest of the picture's pattern can't make 1 of them
    """

  with_tool(() => {
    expect inspect_row([repeating(")1:BJR"), repeating(")1:BJR"), repeating(")19BJR")]).findings()
      == expected
  })
}

test "levels that fit both copying and rounding are called copied" with scenarios {
  expected = """
    2 tiles of up to 32x32 pixels:
      0 flat, uninformative and never counted
      0 with too little detail to tell
      2 like most of the picture
      0 unlike it

    Most of the picture:
      gray: the low 3 bits copy the high bits, as if stretched from 5 bits
        2 of 2 informative tiles, 64 pixels; 6 levels, 6 fit
      columns: no sign of repeated pixels
        2 of 2 informative tiles, 64 pixels; 0 of 62 neighboring pairs identical
      rows: no tile is informative

    No region was found to differ from the rest.
    """

  with_tool(() => {
    expect inspect_row([repeating("BJRZck"), repeating("BJRZck")]).findings() == expected
  })
}

test "a rounded tile with too few levels says nothing" with scenarios {
  expected = """
    3 tiles of up to 32x32 pixels:
      0 flat, uninformative and never counted
      1 with too little detail to tell
      2 like most of the picture
      0 unlike it

    Most of the picture:
      gray: no sign of stretched depth
        2 of 2 informative tiles, 64 pixels; 12 levels
      columns: no sign of repeated pixels
        3 of 3 informative tiles, 96 pixels; 0 of 93 neighboring pairs identical
      rows: no tile is informative

    No region was found to differ from the rest.
    """

  with_tool(() => {
    expect inspect_row([repeating("abcdefghijkl"), repeating("abcdefghijkl"), repeating("9AJR")])
        .findings()
      == expected
  })
}

test "a pasted part with more bits is found" with scenarios {
  expected = """
    3 tiles of up to 32x32 pixels:
      0 flat, uninformative and never counted
      0 with too little detail to tell
      2 like most of the picture
      1 unlike it

    Most of the picture:
      gray: the low 4 bits are always 0000, as if stretched from 4 bits
        2 of 3 informative tiles, 64 pixels; 6 levels, 6 fit
      columns: no sign of repeated pixels
        3 of 3 informative tiles, 96 pixels; 0 of 93 neighboring pairs identical
      rows: no tile is informative

    Region 1: 1 tile within x 64 to 95, y 0 to 0
      gray: the lowest bit copies the highest, as if stretched from 7 bits
        1 tile, 32 pixels; 13 levels, 13 fit; the rest of the picture's pattern can't make 12 of them
    """

  with_tool(() => {
    expect inspect_row([repeating(" 0@P`p"), repeating(" 0@P`p"), repeating("BDFHJLNPRTVXZ")])
        .findings()
      == expected
  })
}

test "13 levels in the rest's tiles together flag a part with one more bit" with scenarios {
  expected = """
    3 tiles of up to 32x32 pixels:
      0 flat, uninformative and never counted
      0 with too little detail to tell
      2 like most of the picture
      1 unlike it

    Most of the picture:
      gray: the low 2 bits are always 00, as if stretched from 6 bits
        2 of 3 informative tiles, 64 pixels; 13 levels, 13 fit
      columns: no sign of repeated pixels
        3 of 3 informative tiles, 96 pixels; 0 of 93 neighboring pairs identical
      rows: no tile is informative

    Region 1: 1 tile within x 64 to 95, y 0 to 0
      gray: the lowest bit copies the highest, as if stretched from 7 bits
        1 tile, 32 pixels; 13 levels, 13 fit; the rest of the picture's pattern can't make 7 of them
    """

  with_tool(() => {
    expect inspect_row([repeating("(,048<@"), repeating("@DHLPTX"), repeating("BDFHJLNPRTVXZ")])
        .findings()
      == expected
  })
}

test "12 levels in the rest don't" with scenarios {
  expected = """
    3 tiles of up to 32x32 pixels:
      0 flat, uninformative and never counted
      1 with too little detail to tell
      2 like most of the picture
      0 unlike it

    Most of the picture:
      gray: the low 2 bits are always 00, as if stretched from 6 bits
        2 of 3 informative tiles, 64 pixels; 12 levels, 12 fit
      columns: no sign of repeated pixels
        3 of 3 informative tiles, 96 pixels; 0 of 93 neighboring pairs identical
      rows: no tile is informative

    No region was found to differ from the rest.
    """

  with_tool(() => {
    expect inspect_row([repeating("(,048<@"), repeating("<@DHLPT"), repeating("BDFHJLNPRTVXZ")])
        .findings()
      == expected
  })
}

test "a flat tile and an unclear one add no levels to the rest" with scenarios {
  expected = """
    5 tiles of up to 32x32 pixels:
      1 flat, uninformative and never counted
      2 with too little detail to tell
      2 like most of the picture
      0 unlike it

    Most of the picture:
      gray: the low 2 bits are always 00, as if stretched from 6 bits
        2 of 3 informative tiles, 64 pixels; 12 levels, 12 fit
      columns: no sign of repeated pixels
        4 of 4 informative tiles, 128 pixels; 0 of 124 neighboring pairs identical
      rows: no tile is informative

    No region was found to differ from the rest.
    """

  with_tool(() => {
    expect inspect_row([
      repeating("(,048<@"),
      repeating("<@DHLPT"),
      repeating("BDFHJLNPRTVXZ"),
      repeating("d"),
      repeating("hpl"),
    ]).findings() == expected
  })
}

test "a part with more bits is found where the low bits are ones" with scenarios {
  expected = """
    3 tiles of up to 32x32 pixels:
      0 flat, uninformative and never counted
      0 with too little detail to tell
      2 like most of the picture
      1 unlike it

    Most of the picture:
      gray: the low 3 bits are always 111, as if stretched from 5 bits
        2 of 3 informative tiles, 64 pixels; 7 levels, 7 fit
      columns: no sign of repeated pixels
        3 of 3 informative tiles, 96 pixels; 0 of 93 neighboring pairs identical
      rows: no tile is informative

    Region 1: 1 tile within x 32 to 63, y 0 to 0
      gray: the lowest bit is always 1, as if stretched from 7 bits
        1 tile, 32 pixels; 13 levels, 13 fit; the rest of the picture's pattern can't make 10 of them
    """

  with_tool(() => {
    expect inspect_row([repeating("'/7?GOW"), repeating("ACEGIKMOQSUWY"), repeating("'/7?GOW")])
        .findings()
      == expected
  })
}

test "each color's own levels decide whether more bits are flagged" with scenarios {
  expected = """
    3 tiles of up to 32x32 pixels:
      0 flat, uninformative and never counted
      0 with too little detail to tell
      2 like most of the picture
      1 unlike it

    Most of the picture:
      red: the low 4 bits are always 0000, as if stretched from 4 bits
        2 of 3 informative tiles, 64 pixels; 5 levels, 5 fit
      green: the low 4 bits are always 0000, as if stretched from 4 bits
        2 of 3 informative tiles, 64 pixels; 4 levels, 4 fit
      blue: no sign of stretched depth
        3 of 3 informative tiles, 96 pixels; 12 levels
      columns: no sign of repeated pixels
        3 of 3 informative tiles, 96 pixels; 0 of 93 neighboring pairs identical
      rows: no tile is informative

    Region 1: 1 tile within x 64 to 95, y 0 to 0
      red: the lowest bit copies the highest, as if stretched from 7 bits
        1 tile, 32 pixels; 13 levels, 13 fit; the rest of the picture's pattern can't make 12 of them
    """

  seven_bit = repeating("BDFHJLNPRTVXZ")
  colors = samples.interleaved(:rgb, [
    row([repeating("0@P`p"), repeating("0@P`p"), seven_bit]),
    row([repeating("0@P`"), repeating("0@P`"), seven_bit]),
    row(List.filled(3, repeating("abcdefghijkl"))),
  ])

  with_tool(() => {
    write_file("in.ppm", samples.netpbm(colors))
    expect inspect_with("in.ppm --out out").findings() == expected
  })
}

test "a tile with another pattern adds no levels to the rest" with scenarios {
  expected = """
    4 tiles of up to 32x32 pixels:
      0 flat, uninformative and never counted
      0 with too little detail to tell
      2 like most of the picture
      2 unlike it

    Most of the picture:
      gray: the low 4 bits are always 0000, as if stretched from 4 bits
        2 of 4 informative tiles, 64 pixels; 6 levels, 6 fit
      columns: no sign of repeated pixels
        4 of 4 informative tiles, 128 pixels; 0 of 124 neighboring pairs identical
      rows: no tile is informative

    Region 1: 2 tiles within x 64 to 127, y 0 to 0
      gray: the low 2 bits are always 00, as if stretched from 6 bits
        1 tile, 32 pixels; 7 levels, 7 fit; the rest of the picture's pattern can't make 5 of them
      gray: the lowest bit copies the highest, as if stretched from 7 bits
        1 tile, 32 pixels; 13 levels, 13 fit; the rest of the picture's pattern can't make 12 of them
    """

  with_tool(() => {
    expect inspect_row([
      repeating(" 0@P`p"),
      repeating(" 0@P`p"),
      repeating("@DHLPTX"),
      repeating("BDFHJLNPRTVXZ"),
    ]).findings() == expected
  })
}

test "a tile that skips levels which the rest uses is found" with scenarios {
  expected = """
    4 tiles of up to 32x32 pixels:
      0 flat, uninformative and never counted
      0 with too little detail to tell
      3 like most of the picture
      1 unlike it

    Most of the picture:
      gray: no sign of stretched depth
        4 of 4 informative tiles, 512 pixels; 16 levels
      columns: no sign of repeated pixels
        4 of 4 informative tiles, 512 pixels; 0 of 124 neighboring pairs identical
      rows: no tile is informative
      gray gaps: levels used 16, skipped 0, unsettled 0

    Region 1: 1 tile within x 64 to 95, y 0 to 3
      gray gaps: skips levels that the rest uses
        1 tile, 128 pixels; 4 levels: 67 70 73 76
    """

  with_tool(() => {
    expect inspect_row([sixteen, sixteen, combed, sixteen], "--gaps").findings() == expected
  })
}

test "a tile that uses 4 levels which the rest skips is found, but not one that uses 3"
    with scenarios {
  expected = """
    8 tiles of up to 32x32 pixels:
      0 flat, uninformative and never counted
      0 with too little detail to tell
      7 like most of the picture
      1 unlike it

    Most of the picture:
      gray: no sign of stretched depth
        8 of 8 informative tiles, 1024 pixels; 14 levels
      columns: no sign of repeated pixels
        8 of 8 informative tiles, 1024 pixels; 0 of 248 neighboring pairs identical
      rows: no tile is informative
      gray gaps: levels used 10, skipped 4, unsettled 0

    Region 1: 1 tile within x 96 to 127, y 0 to 3
      gray gaps: uses levels that the rest skips
        1 tile, 128 pixels; 4 levels: 67 70 73 76
    """

  with_tool(() => {
    expect inspect_row([combed, combed, combed, fourteen, combed, combed, combed, eleven], "--gaps")
        .findings()
      == expected
  })
}

test "a gap has at most 15 levels, no pixel in it, and 8 on each side" with scenarios {
  expected = """
    11 tiles of up to 32x32 pixels:
      0 flat, uninformative and never counted
      0 with too little detail to tell
      9 like most of the picture
      2 unlike it

    Most of the picture:
      gray: no sign of stretched depth
        11 of 11 informative tiles, 1408 pixels; 18 levels
      columns: no sign of repeated pixels
        11 of 11 informative tiles, 1408 pixels; 0 of 341 neighboring pairs identical
      rows: no tile is informative
      gray gaps: levels used 18, skipped 7, unsettled 0

    Region 1: 1 tile within x 0 to 31, y 0 to 3
      gray gaps: skips levels that the rest uses
        1 tile, 128 pixels; 11 levels: 67 69 71 73 74 75 76 77 ...

    Region 2: 1 tile within x 224 to 255, y 0 to 3
      gray gaps: skips levels that the rest uses
        1 tile, 128 pixels; 4 levels: 67 69 71 73
    """

  with_tool(() => {
    expect inspect_row(
      [
        gap_of_15,
        sixteen,
        sixteen,
        gap_of_16,
        sixteen,
        j_on_7,
        sixteen,
        j_on_8,
        sixteen,
        sixteen,
        stray_i,
      ],
      "--gaps",
    ).findings() == expected
  })
}

test "a flat tile doesn't settle the levels that two tiles use and one skips" with scenarios {
  expected = """
    4 tiles of up to 32x32 pixels:
      1 flat, uninformative and never counted
      0 with too little detail to tell
      3 like most of the picture
      0 unlike it

    Most of the picture:
      gray: no sign of stretched depth
        3 of 3 informative tiles, 384 pixels; 16 levels
      columns: no sign of repeated pixels
        3 of 3 informative tiles, 384 pixels; 0 of 93 neighboring pairs identical
      rows: no tile is informative
      gray gaps: levels used 12, skipped 0, unsettled 4

    No region was found to differ from the rest.
    """

  with_tool(() => {
    expect inspect_row([sixteen, sixteen, slope, combed], "--gaps").findings() == expected
  })
}

test "gaps in levels that no tile uses make no region" with scenarios {
  expected = """
    5 tiles of up to 32x32 pixels:
      0 flat, uninformative and never counted
      0 with too little detail to tell
      5 like most of the picture
      0 unlike it

    Most of the picture:
      gray: no sign of stretched depth
        5 of 5 informative tiles, 640 pixels; 32 levels
      columns: no sign of repeated pixels
        5 of 5 informative tiles, 640 pixels; 0 of 155 neighboring pairs identical
      rows: no tile is informative
      gray gaps: levels used 32, skipped 7, unsettled 0

    No region was found to differ from the rest.
    """

  with_tool(() => {
    expect inspect_row(
      [combed, combed_higher, sixteen_higher, sixteen_higher, sixteen_higher],
      "--gaps",
    ).findings() == expected
  })
}

test "repeated pixels aren't counted toward using a level" with scenarios {
  expected = """
    5 tiles of up to 32x32 pixels:
      0 flat, uninformative and never counted
      0 with too little detail to tell
      4 like most of the picture
      1 unlike it

    Most of the picture:
      gray: no sign of stretched depth
        5 of 5 informative tiles, 640 pixels; 16 levels
      columns: no sign of repeated pixels
        4 of 5 informative tiles, 512 pixels; 0 of 124 neighboring pairs identical
      rows: no tile is informative
      gray gaps: levels used 16, skipped 0, unsettled 0

    Region 1: 1 tile within x 128 to 159, y 0 to 3
      columns: repeated regularly, as if enlarged about 2.0 times
        1 tile, 128 pixels; 16 of 31 neighboring pairs identical; 28 lines in 14 whole runs
    """

  with_tool(() => {
    expect inspect_row(
      [sixteen, sixteen, sixteen, combed_rows_doubled, combed_columns_doubled],
      "--gaps",
    ).findings() == expected
  })
}

test "a tile that's flagged for depth isn't flagged for gaps too" with scenarios {
  expected = """
    5 tiles of up to 32x32 pixels:
      0 flat, uninformative and never counted
      0 with too little detail to tell
      3 like most of the picture
      2 unlike it

    Most of the picture:
      gray: no sign of stretched depth
        4 of 5 informative tiles, 512 pixels; 16 levels
      columns: no sign of repeated pixels
        5 of 5 informative tiles, 640 pixels; 0 of 155 neighboring pairs identical
      rows: no tile is informative
      gray gaps: levels used 16, skipped 0, unsettled 0

    Region 1: 2 tiles within x 96 to 159, y 0 to 3
      gray: the lowest bit copies the highest, as if stretched from 7 bits
        1 tile, 128 pixels; 13 levels, 13 fit
      gray gaps: skips levels that the rest uses
        1 tile, 128 pixels; 4 levels: 67 70 73 76
    """

  with_tool(() => {
    expect inspect_row([sixteen, sixteen, sixteen, seven_bits, combed], "--gaps").findings()
      == expected
  })
}

test "each color's gaps are judged alone, and alpha's aren't" with scenarios {
  expected = """
    4 tiles of up to 32x32 pixels:
      0 flat, uninformative and never counted
      0 with too little detail to tell
      3 like most of the picture
      1 unlike it

    Most of the picture:
      red: no sign of stretched depth
        4 of 4 informative tiles, 512 pixels; 16 levels
      green: no sign of stretched depth
        4 of 4 informative tiles, 512 pixels; 20 levels
      blue: no sign of stretched depth
        4 of 4 informative tiles, 512 pixels; 16 levels
      columns: no sign of repeated pixels
        4 of 4 informative tiles, 512 pixels; 0 of 124 neighboring pairs identical
      rows: no tile is informative
      red gaps: levels used 16, skipped 0, unsettled 0
      green gaps: levels used 14, skipped 6, unsettled 0
      blue gaps: levels used 16, skipped 0, unsettled 0

    Region 1: 1 tile within x 96 to 127, y 0 to 3
      green gaps: skips levels that the rest uses
        1 tile, 128 pixels; 5 levels: 69 72 75 78 81
      green gaps: uses levels that the rest skips
        1 tile, 128 pixels; 6 levels: 67 70 73 76 79 82
      blue gaps: skips levels that the rest uses
        1 tile, 128 pixels; 9 levels: 99 100 102 103 105 106 108 109 ...
    """

  channels = samples.interleaved(:rgba, [
    row([sixteen, sixteen, sixteen, sixteen]),
    row([green_comb, green_comb, green_comb, other_green_comb]),
    row([blue_full, blue_full, blue_full, blue_comb]),
    row([opaque_alpha, opaque_alpha, opaque_alpha, varied_alpha]),
  ])

  with_tool(() => {
    expect inspect_with("- --size 128x4 --format rgba --gaps --out out", channels.pixels).findings()
      == expected
  })
}

test "a finding on depth is given once with --gray, and three times for the joined file without"
    with scenarios {
  once = """
    Picture: 96x4 rgb, taken as gray
    SHA-256: c38e19845083ba0b627127367c88e8c5e160d8e2f662f1c70dfa7d8d4af89f4d

    3 tiles of up to 32x32 pixels:
      0 flat, uninformative and never counted
      0 with too little detail to tell
      2 like most of the picture
      1 unlike it

    Most of the picture:
      gray: no sign of stretched depth
        2 of 3 informative tiles, 256 pixels; 28 levels
      columns: no sign of repeated pixels
        3 of 3 informative tiles, 384 pixels; 0 of 93 neighboring pairs identical
      rows: no tile is informative

    Region 1: 1 tile within x 32 to 63, y 0 to 3
      gray: the low 2 bits are always 00, as if stretched from 6 bits
        1 tile, 128 pixels; 15 levels, 15 fit
    """

  three_times = """
    Picture: 96x4 rgb
    SHA-256: c38e19845083ba0b627127367c88e8c5e160d8e2f662f1c70dfa7d8d4af89f4d

    3 tiles of up to 32x32 pixels:
      0 flat, uninformative and never counted
      0 with too little detail to tell
      2 like most of the picture
      1 unlike it

    Most of the picture:
      red: no sign of stretched depth
        2 of 3 informative tiles, 256 pixels; 28 levels
      green: no sign of stretched depth
        2 of 3 informative tiles, 256 pixels; 28 levels
      blue: no sign of stretched depth
        2 of 3 informative tiles, 256 pixels; 28 levels
      columns: no sign of repeated pixels
        3 of 3 informative tiles, 384 pixels; 0 of 93 neighboring pairs identical
      rows: no tile is informative

    Region 1: 1 tile within x 32 to 63, y 0 to 3
      red: the low 2 bits are always 00, as if stretched from 6 bits
        1 tile, 128 pixels; 15 levels, 15 fit
      green: the low 2 bits are always 00, as if stretched from 6 bits
        1 tile, 128 pixels; 15 levels, 15 fit
      blue: the low 2 bits are always 00, as if stretched from 6 bits
        1 tile, 128 pixels; 15 levels, 15 fit
    """

  photo = samples.in_rgb(row([fourteen, six_bits, fourteen_higher]))
  with_tool(() => {
    write_file("in.ppm", concat(["P6\n# scan 14\n96 4\n255\n", photo.pixels]))
    expect inspect_with("in.ppm --gray --out out").up_to_legend() == once
    expect run_command("join out --out again.ppm") == CommandResult {}
    expect inspect_with("again.ppm --out out2").up_to_legend() == three_times
  })
}

test "gaps are found in piped pixels that are taken as gray" with scenarios {
  expected = """
    Picture: 128x4 rgb, taken as gray
    SHA-256: 598ad90fea8f8cf06c230e666c80f9c318d159cd1d6dff03b0d026a9e3bc201c

    4 tiles of up to 32x32 pixels:
      0 flat, uninformative and never counted
      0 with too little detail to tell
      3 like most of the picture
      1 unlike it

    Most of the picture:
      gray: no sign of stretched depth
        4 of 4 informative tiles, 512 pixels; 14 levels
      columns: no sign of repeated pixels
        4 of 4 informative tiles, 512 pixels; 0 of 124 neighboring pairs identical
      rows: no tile is informative
      gray gaps: levels used 14, skipped 0, unsettled 0

    Region 1: 1 tile within x 64 to 95, y 0 to 3
      gray gaps: skips levels that the rest uses
        1 tile, 128 pixels; 4 levels: 67 70 73 76
    """

  photo = samples.in_rgb(row([fourteen, fourteen, combed, fourteen]))
  with_tool(() => {
    expect inspect_with("- --size 128x4 --gray --gaps --out out", photo.pixels).up_to_legend()
      == expected
  })
}

test "flat tiles and repeated columns are found in a picture that's taken as gray" with scenarios {
  expected = """
    Picture: 128x4 rgb, taken as gray
    SHA-256: 2bee626e5be7d5a1def0876e9503ba7ef49aa985c618c9c344048655d79b101a

    4 tiles of up to 32x32 pixels:
      1 flat, uninformative and never counted
      0 with too little detail to tell
      2 like most of the picture
      1 unlike it

    Most of the picture:
      gray: no sign of stretched depth
        3 of 3 informative tiles, 384 pixels; 40 levels
      columns: no sign of repeated pixels
        2 of 3 informative tiles, 256 pixels; 0 of 62 neighboring pairs identical
      rows: no tile is informative

    Region 1: 1 tile within x 96 to 127, y 0 to 3
      columns: repeated regularly, as if enlarged about 2.0 times
        1 tile, 128 pixels; 16 of 31 neighboring pairs identical; 28 lines in 14 whole runs
    """

  photo = samples.in_rgb(row([blank_higher, fourteen, fourteen_higher, doubled_letters]))
  with_tool(() => {
    write_file("in.ppm", samples.netpbm(photo))
    expect inspect_with("in.ppm --gray --out out").up_to_legend() == expected
  })
}

test "a PGM file isn't said to be taken as gray" with scenarios {
  expected = """
    Picture: 96x4 gray
    SHA-256: ff5deade1316e0dea058c5b26e473be58350f344cfba49d45f4915fae0fbb526

    3 tiles of up to 32x32 pixels:
      0 flat, uninformative and never counted
      0 with too little detail to tell
      2 like most of the picture
      1 unlike it

    Most of the picture:
      gray: no sign of stretched depth
        2 of 3 informative tiles, 256 pixels; 28 levels
      columns: no sign of repeated pixels
        3 of 3 informative tiles, 384 pixels; 0 of 93 neighboring pairs identical
      rows: no tile is informative

    Region 1: 1 tile within x 0 to 31, y 0 to 3
      gray: the low 2 bits are always 00, as if stretched from 6 bits
        1 tile, 128 pixels; 15 levels, 15 fit
    """

  with_tool(() => {
    expect inspect_row([six_bits, fourteen, fourteen_higher], "--gray").up_to_legend() == expected
  })
}

test "a tile that's clipped at 0 fits the rest's constant bit" with scenarios {
  expected = """
    Picture: 96x4 gray
    SHA-256: 8c92886d5d417280b850e2782c0225a7f382d0a26d1fcc78f00651b0c37315fd

    3 tiles of up to 32x32 pixels:
      0 flat, uninformative and never counted
      0 with too little detail to tell
      3 like most of the picture
      0 unlike it

    Most of the picture:
      gray: the lowest bit is always 1, as if stretched from 7 bits
        3 of 3 informative tiles, 384 pixels; 37 levels, 37 fit
      columns: no sign of repeated pixels
        3 of 3 informative tiles, 384 pixels; 0 of 93 neighboring pairs identical
      rows: no tile is informative

    No region was found to differ from the rest.
    """

  with_tool(() => {
    expect inspect_row([odd_from_33, odd_from_41, clipped_to_31]).up_to_legend() == expected
  })
}

test "clipped tiles can be most of the picture" with scenarios {
  expected = """
    Picture: 96x4 gray
    SHA-256: f25c9cc12fa2dc063c170f5db6efbeae0b163516e70c6fd576cd42c67a8d0ecf

    3 tiles of up to 32x32 pixels:
      0 flat, uninformative and never counted
      0 with too little detail to tell
      3 like most of the picture
      0 unlike it

    Most of the picture:
      gray: the lowest bit is always 1, as if stretched from 7 bits
        3 of 3 informative tiles, 384 pixels; 33 levels, 33 fit
      columns: no sign of repeated pixels
        3 of 3 informative tiles, 384 pixels; 0 of 93 neighboring pairs identical
      rows: no tile is informative

    No region was found to differ from the rest.
    """

  with_tool(() => {
    expect inspect_row([clipped_to_31, clipped_to_27, odd_from_41]).up_to_legend() == expected
  })
}

test "a clipped tile with any other misfit is flagged" with scenarios {
  expected = """
    Picture: 128x4 gray
    SHA-256: 546ad01c50e86ab1166e1aa17eb121cc67e586edfe2ebcfa5de0cd88f8dd751a

    4 tiles of up to 32x32 pixels:
      0 flat, uninformative and never counted
      0 with too little detail to tell
      3 like most of the picture
      1 unlike it

    Most of the picture:
      gray: the lowest bit is always 1, as if stretched from 7 bits
        3 of 4 informative tiles, 384 pixels; 37 levels, 37 fit
      columns: no sign of repeated pixels
        4 of 4 informative tiles, 512 pixels; 0 of 124 neighboring pairs identical
      rows: no tile is informative

    Region 1: 1 tile within x 96 to 127, y 0 to 3
      gray: no sign of stretched depth
        1 tile, 128 pixels; 18 levels; the rest of the picture's pattern can't make 1 of them
    """

  with_tool(() => {
    expect inspect_row([odd_from_33, clipped_to_31, odd_from_41, clipped_with_2]).up_to_legend()
      == expected
  })
}

test "a pattern that rests on under half of the tiles gets a caution" with scenarios {
  expected = """
    Picture: 224x4 gray
    SHA-256: 5d023df3d9a9b3278bdad0a29c9f3ea47c3c2ed08c0a4a3a8ebcee6fcac794ae

    7 tiles of up to 32x32 pixels:
      0 flat, uninformative and never counted
      4 with too little detail to tell
      2 like most of the picture
      1 unlike it

    Most of the picture:
      gray: no sign of stretched depth
        2 of 3 informative tiles, 256 pixels; 30 levels
        caution: this rests on only 2 of the 7 tiles that aren't flat
      columns: no sign of repeated pixels
        7 of 7 informative tiles, 896 pixels; 0 of 217 neighboring pairs identical
      rows: no tile is informative

    Region 1: 1 tile within x 192 to 223, y 0 to 3
      gray: the low 3 bits are always 000, as if stretched from 5 bits
        1 tile, 128 pixels; 5 levels, 5 fit
    """

  with_tool(() => {
    expect inspect_row([
      eights_from_32,
      eights_from_40,
      twenty_from_60,
      twenty_from_70,
      eights_from_48,
      eights_from_56,
      five_eights,
    ]).up_to_legend() == expected
  })
}

test "one that rests on exactly half of those that aren't flat gets none" with scenarios {
  expected = """
    Picture: 192x4 gray
    SHA-256: 55e948a6a1f505b9b5a57438acaaeb06db9d38c6e9335aed8a86747f64221d95

    6 tiles of up to 32x32 pixels:
      2 flat, uninformative and never counted
      2 with too little detail to tell
      2 like most of the picture
      0 unlike it

    Most of the picture:
      gray: no sign of stretched depth
        2 of 2 informative tiles, 256 pixels; 30 levels
      columns: no sign of repeated pixels
        4 of 4 informative tiles, 512 pixels; 0 of 124 neighboring pairs identical
      rows: no tile is informative

    No region was found to differ from the rest.
    """

  with_tool(() => {
    expect inspect_row([
      blank,
      twenty_from_60,
      eights_from_32,
      eights_from_40,
      twenty_from_70,
      blank,
    ]).up_to_legend() == expected
  })
}

test "a tile that's let off has too little detail to tell" with scenarios {
  expected = """
    Picture: 128x4 gray
    SHA-256: ae580927b595495015648b87b678b8dec4fdae06ee824a5a60f5352a00e95f38

    4 tiles of up to 32x32 pixels:
      0 flat, uninformative and never counted
      1 with too little detail to tell
      3 like most of the picture
      0 unlike it

    Most of the picture:
      gray: the low 4 bits are always 0000, as if stretched from 4 bits
        3 of 4 informative tiles, 384 pixels; 6 levels, 6 fit
      columns: no sign of repeated pixels
        4 of 4 informative tiles, 512 pixels; 0 of 124 neighboring pairs identical
      rows: no tile is informative

    No region was found to differ from the rest.
    """

  with_tool(() => {
    expect inspect_row([six_sixteens, five_sixteens, six_sixteens, six_eights]).up_to_legend()
      == expected
  })
}

test "with --gaps, the legend names gaps too, and the line on gaps gets no caution" with scenarios {
  expected = """
    Picture: 192x4 gray
    SHA-256: cf3e33e6a0e0aad208ddae5f3d29bd5c44d928c9d529b9abb8b54d9836b99677

    6 tiles of up to 32x32 pixels:
      0 flat, uninformative and never counted
      3 with too little detail to tell
      2 like most of the picture
      1 unlike it

    Most of the picture:
      gray: no sign of stretched depth
        6 of 6 informative tiles, 768 pixels; 37 levels
      columns: no sign of repeated pixels
        2 of 3 informative tiles, 256 pixels; 0 of 62 neighboring pairs identical
        caution: this rests on only 2 of the 6 tiles that aren't flat
      rows: no tile is informative
      gray gaps: levels used 0, skipped 0, unsettled 0

    Region 1: 1 tile within x 128 to 159, y 0 to 3
      columns: repeated regularly, as if enlarged about 2.0 times
        1 tile, 128 pixels; 16 of 31 neighboring pairs identical; 28 lines in 14 whole runs

    In map.png, flat tiles are hatched, and those with too little detail are dotted. Tiles are orange
    if they differ in depth or gaps, blue if they differ in repeated pixels, and pink if they differ in both.

    These are signs of how pixels were processed, and not a verdict on the picture. Screenshots,
    drawings and ordinary editing leave them too, and lossy compression or smooth resizing erases them.
    Lossy compression, smooth shading or more contrast can also make regions where nothing was pasted.

    """

  with_tool(() => {
    expect inspect_row(
      [
        twenty_from_60,
        uneven_from_40,
        twenty_from_62,
        uneven_from_43,
        doubled_from_40,
        uneven_from_46,
      ],
      "--gaps",
    ).text == expected
  })
}
