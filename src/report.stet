// Words the report. It gives counts and says what differs, and draws no conclusion from them.
part proofs/report

import ./depth { Stretch }
import ./fingerprint { is_hex }
import ./gap_findings { GapFinding }
import ./gap_vote { Clash, Vote }
import ./levels { Levels }
import ./picture { Format, Shape }
import ./region_map
import ./regions { Finding, LineCounts, Region }
import ./signs { Aspect, Pattern }
import ./survey { Comparison, Standing, Survey }
import ./tiles

pub const caveat = """
  These are signs of how pixels were processed, and not a verdict on the picture. Screenshots,
  drawings and ordinary editing leave them too, and lossy compression or smooth resizing erases them.
  Lossy compression, smooth shading or more contrast can also make regions where nothing was pasted.

  """

const max_listed_levels = 8

// Whether any of the words that would give a verdict passes the test.
pub spec fn any_verdict(test: fn([u8]) -> Bool) -> Bool {
  test("genuine")
    or test("fake")
    or test("authentic")
    or test("forge")
    or test("tamper")
    or test("original")
    or test("real")
}

// Rule 5 of NOTES.md. None of those words is in the text, in capitals or as part of a longer one.
pub spec fn gives_no_verdict(text: [u8]) -> Bool {
  every at in 0..text.size {
    not any_verdict(word => at + word.size <= text.size and agrees_at(text, at, word))
  }
}

// If the word were put at `at`, it would agree with all of the text that it covers.
pub spec fn agrees_at(text: [u8], at: Int, word: [u8]) -> Bool {
  every k in max(0, -at)..min(word.size, text.size - at) { text[at + k].lower_ascii() == word[k] }
}

// The middle of a report, which needn't wait for the digest. `findings` goes from the counts of
// tiles to the last region, and `legend` explains the map.
pub type Body { pub readonly findings: Text, legend: Text }
  claim is_safe(@findings) and is_safe(@legend)

// `shape` and `digest` are the file's.
pub fn write(shape: Shape, digest: Str, body: Body, is_taken_as_gray: Bool = false) -> Text {
  claim result.ends_with(caveat) and result.contains(body.findings)
  claim if is_hex(digest) { gives_no_verdict(result) }

  opening = picture_line(shape, is_taken_as_gray) + digest_line(digest)
  text = "{opening}\n{body.findings}\n{body.legend}\n{caveat}"
  proof safe_gives_no_verdict(text)
  text
}

fn picture_line(shape: Shape, is_taken_as_gray: Bool) -> Text {
  claim is_safe(result)

  "Picture: {shape.description()}{if is_taken_as_gray { ", taken as gray" } else { "" }}\n"
}

fn digest_line(digest: Str) -> Text {
  claim if is_hex(digest) { is_safe(result) }

  "SHA-256: {digest}\n"
}

pub fn word_body(survey: Survey, found: [Region]) -> Body {
  // Rule 4 of NOTES.md: each region is there, with its number and its counts.
  claim every i, region in found { result.findings.contains(word_region(survey, i + 1, region)) }
  claim every comparison in survey.comparisons {
    result.findings.contains(word_usual(survey, comparison))
  }

  var text = word_tile_counts(survey.standings) + "\nMost of the picture:\n"
  for comparison in survey.comparisons { add_part(edit text, word_usual(survey, comparison)) }
  for color, vote in survey.gap_votes {
    add_part(edit text, word_vote(survey.grid.shape.format, color, vote))
  }

  if found.is_empty() {
    add_part(edit text, "\nNo region was found to differ from the rest.\n")
  }

  for i, region in found {
    invariant is_safe(text)

    add_part(edit text, word_region(survey, i + 1, region))
  }

  Body { findings: text, legend: region_map.legend(survey) }
}

// The proofs need to be told that adding to a text loses nothing from it.
fn add_part(edit text: Text, part: Str) {
  claim text == old text + part and text.contains(part)
  claim every earlier: Text {
    if (old text).contains(earlier) { text.contains(earlier) }
  }

  text.add(part)
}

fn word_tile_counts(standings: [Standing]) -> Text {
  claim is_safe(result)

  var text = "{counted(standings.size, "tile")} of up to {tiles.side}x{tiles.side} pixels:\n"
  add_tally(
    edit text,
    standings.count(each => each is :flat),
    "flat, uninformative and never counted\n",
  )
  add_tally(
    edit text,
    standings.count(each => each is :unclear),
    "with too little detail to tell\n",
  )
  add_tally(edit text, standings.count(each => each is :usual), "like most of the picture\n")
  add_tally(edit text, standings.count(each => each.is_flagged()), "unlike it\n")
  text
}

fn add_tally(edit text: Text, count: Size, kind: Str) {
  proved require is_safe(text), is_safe(kind)
  claim is_safe(text)

  text.add("  {count} {kind}")
}

fn word_usual(survey: Survey, comparison: Comparison) -> Text {
  claim is_safe(result)
  claim if regions.usual_finding(survey, comparison) is some(usual) {
    result.ends_with(word_caution(survey, usual.tiles))
  }

  name = aspect_name(survey.grid.shape.format, comparison.aspect)
  finding =
    regions.usual_finding(survey, comparison) else return "  {name}: no tile is informative\n"
  informative = counted(comparison.shown.informative_count(), "informative tile")
  var text = "  {name}: {heading(finding)}\n"
  prove is_safe(text)
  text.add("    {finding.tiles} of {informative}, ")
  prove is_safe(text)
  text.add("{counted(finding.pixels, "pixel")}; {details(finding, none)}\n")
  text + word_caution(survey, finding.tiles)
}

// Rule 13 of NOTES.md. `backing` is how many tiles the rest's pattern explains.
fn word_caution(survey: Survey, backing: Size) -> Text {
  claim is_safe(result)
  claim result.starts_with("    caution: ") or result.is_empty()
  claim result.is_empty() == (2 * backing >= survey.tiles.count(tile => not tile.is_flat()))

  not_flat = survey.standings.count(standing => standing is not :flat)
  if 2 * backing >= not_flat { return "" }
  "    caution: this rests on only {backing} of the {not_flat} tiles that aren't flat\n"
}

fn word_vote(format: Format, color: Size, vote: Vote) -> Text {
  claim is_safe(result)

  var text = "  {gaps_name(format, color)}: levels used {vote.used.count()}, "
  text.add("skipped {vote.skipped.count()}, unsettled {vote.unsettled.count()}\n")
  text
}

fn word_region(survey: Survey, number: Int, region: Region) -> Text {
  claim is_safe(result)
  claim every finding in region.findings { result.contains(word_finding(survey, finding)) }
  claim every finding in region.gaps { result.contains(word_gaps(survey, finding)) }

  area = region.bounds
  var text = "\nRegion {number}: {counted(region.members.size, "tile")}"
  text.add(" within x {span(area.left, area.width)}, y {span(area.top, area.height)}\n")
  for i, finding in region.findings {
    invariant is_safe(text)
    invariant every done in 0..i { text.contains(word_finding(survey, region.findings[done])) }

    add_part(edit text, word_finding(survey, finding))
  }

  for i, finding in region.gaps {
    invariant is_safe(text)
    invariant every done in region.findings { text.contains(word_finding(survey, done)) }
    invariant every done in 0..i { text.contains(word_gaps(survey, region.gaps[done])) }

    add_part(edit text, word_gaps(survey, finding))
  }

  text
}

fn span(first: Size, size: Size) -> Text {
  claim is_safe(result)

  "{first} to {first + size - 1}"
}

fn word_finding(survey: Survey, finding: Finding) -> Text {
  claim is_safe(result) and gives_counts(result, finding.tiles, finding.pixels)

  name = aspect_name(survey.grid.shape.format, finding.aspect)
  usual = survey.comparisons.first_where(each => each.aspect == finding.aspect)?.usual
  word_entry(name, heading(finding), finding.tiles, finding.pixels, details(finding, usual))
}

fn word_gaps(survey: Survey, finding: GapFinding) -> Text {
  claim is_safe(result) and gives_counts(result, finding.tiles, finding.pixels)

  name = gaps_name(survey.grid.shape.format, finding.color)
  levels = level_list(finding.levels)
  word_entry(name, clash_heading(finding.clash), finding.tiles, finding.pixels, levels)
}

// The two lines that a region has for a finding of either kind.
fn word_entry(name: Str, sign: Str, tile_count: Size, pixels: Size, evidence: Str) -> Text {
  proved require is_safe(name), is_safe(sign), is_safe(evidence)
  claim is_safe(result) and gives_counts(result, tile_count, pixels)

  var text = "  {name}: {sign}"
  add_part(edit text, "\n    {counted(tile_count, "tile")}, {counted(pixels, "pixel")}; ")
  add_part(edit text, "{evidence}\n")
  text
}

spec fn gives_counts(text: Str, tile_count: Size, pixels: Size) -> Bool {
  text.contains("\n    {counted(tile_count, "tile")}, {counted(pixels, "pixel")}; ")
}

table clash_heading(clash: Clash) -> Str {
  :skips_used   => "skips levels that the rest uses"
  :uses_skipped => "uses levels that the rest skips"
}

fn level_list(levels: Levels) -> Text {
  claim is_safe(result)

  var text = "{counted(levels.count(), "level")}:", listed = 0
  for level in 0..256 {
    if not levels.contains(u8(level)) { continue }
    if listed == max_listed_levels { return text + " ..." }
    text.add(" {level}")
    listed += 1
  }

  text
}

fn aspect_name(format: Format, aspect: Aspect) -> Str {
  claim is_safe(result)

  match aspect {
    :depth(color) => format.channel_name(color)
    :columns => "columns"
    :rows => "rows"
  }
}

fn gaps_name(format: Format, color: Size) -> Text {
  claim is_safe(result)

  "{format.channel_name(color)} gaps"
}

fn heading(finding: Finding) -> Text {
  claim is_safe(result)

  match finding.counts {
    :levels(_) => depth_heading(finding.pattern)
    :lines(lines) => repeat_heading(finding.pattern, lines)
  }
}

fn depth_heading(pattern: Pattern) -> Text {
  claim is_safe(result)

  :stretched(stretch) = pattern else return "no sign of stretched depth"
  "{stretch_sign(stretch)}, as if stretched from {stretch.depth()} bits"
}

fn stretch_sign(stretch: Stretch) -> Text {
  claim is_safe(result)

  match stretch {
    :copied(1) => "the lowest bit copies the highest"
    :copied(bits) => "the low {bits} bits copy the high bits"
    :constant(1, value) => "the lowest bit is always {value}"
    :constant(bits, value) => "the low {bits} bits are always {figure(value.to_radix(2, bits))}"
    :rounded(_) => "the levels are scaled and rounded"
    :rounded_down(_) => "the levels are scaled and rounded down"
  }
}

fn repeat_heading(pattern: Pattern, lines: LineCounts) -> Text {
  claim is_safe(result)

  if pattern is not :enlarged(_) { return "no sign of repeated pixels" }
  factor = F64(lines.lines_in_runs) / F64(lines.runs)
  "repeated regularly, as if enlarged about {figure(factor.to_fixed(1))} times"
}

// `usual` is the pattern that the finding differs from, if any.
fn details(finding: Finding, usual: Pattern?) -> Text {
  claim is_safe(result)

  match finding.counts {
    :levels(levels) => level_counts(levels, finding.pattern, usual)
    :lines(lines) => line_counts(lines)
  }
}

fn level_counts(levels: Levels, pattern: Pattern, usual: Pattern?) -> Text {
  claim is_safe(result)

  var text = counted(levels.count(), "level")
  if pattern is :stretched(stretch) { text.add(", {levels.count() - stretch.misfits(levels)} fit") }
  prove is_safe(text)
  if usual is some(:stretched(stretch)) { text.add(misfit_note(stretch.misfits(levels))) }
  text
}

fn misfit_note(count: Size) -> Text {
  claim is_safe(result)

  "; the rest of the picture's pattern can't make {count} of them"
}

fn line_counts(lines: LineCounts) -> Text {
  claim is_safe(result)

  var text = "{lines.identical} of {lines.pairs} neighboring pairs identical"
  if lines.runs > 0 {
    text.add("; {lines.lines_in_runs} lines in {lines.runs} whole runs")
  }

  text
}

// std's claims don't say what `to_radix` and `to_fixed` write, so it's checked as the program runs.
fn figure(digits: Str) -> Str {
  require every byte in digits.bytes { byte is '0'..='9' | '.' }
  claim result == digits and is_safe(result)

  digits
}

fn counted(count: Int, noun: Str) -> Text {
  claim result.starts_with("{count} {noun}")
  claim if is_safe(noun) { is_safe(result) }

  "{count} {noun}{if count == 1 { "" } else { "s" }}"
}
