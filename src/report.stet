// Words the report. It gives counts and says what differs, and draws no conclusion from them.
import ./levels { Levels }
import ./picture { Format, Shape }
import ./region_map
import ./regions { Finding, LineCounts, Region }
import ./signs { Aspect, Pattern }
import ./survey { Comparison, Standing, Survey }
import ./tiles

pub const caveat = """
  These are signs of how pixels were processed, and not a verdict on the picture. Screenshots,
  drawings and ordinary editing leave them too, and lossy compression or smooth resizing erases them.

  """

// `findings` is what `word_findings` returned, which needn't wait for the digest.
pub fn write(shape: Shape, digest: Str, findings: Str) -> Text {
  claim result.ends_with(caveat)

  "Picture: {shape.description()}\nSHA-256: {digest}\n\n{findings}\n{region_map.legend}\n{caveat}"
}

pub fn word_findings(survey: Survey, found: [Region]) -> Text {
  var out = ""
  add_tile_counts(edit out, survey.standings)
  add_usual(edit out, survey)
  if found.is_empty() { out.add("\nNo region was found to differ from the rest.\n") }
  for i, region in found { add_region(edit out, survey, i + 1, region) }
  out
}

fn add_tile_counts(edit out: Text, standings: [Standing]) {
  out.add("{counted(standings.size, "tile")} of up to {tiles.side}x{tiles.side} pixels:\n")
  out.add("  {standings.count(each => each is :flat)} flat, uninformative and never counted\n")
  out.add("  {standings.count(each => each is :unclear)} with too little detail to tell\n")
  out.add("  {standings.count(each => each is :usual)} like most of the picture\n")
  out.add("  {standings.count(each => each.is_flagged())} unlike it\n")
}

fn add_usual(edit out: Text, survey: Survey) {
  out.add("\nMost of the picture:\n")
  for comparison in survey.comparisons {
    out.add("  {aspect_name(survey.grid.shape.format, comparison.aspect)}: ")
    if regions.usual_finding(survey, comparison) is some(finding) {
      informative = counted(comparison.shown.informative_count(), "informative tile")
      out.add("{heading(finding)}\n    {finding.tiles} of {informative}, {counts(finding, none)}\n")
    } else {
      out.add("no tile is informative\n")
    }
  }
}

fn add_region(edit out: Text, survey: Survey, number: Int, region: Region) {
  area = region.bounds
  out.add("\nRegion {number}: {counted(region.members.size, "tile")}")
  out.add(" within x {area.left} to {area.left + area.width - 1}")
  out.add(", y {area.top} to {area.top + area.height - 1}\n")

  for finding in region.findings {
    usual = survey.comparisons.first_where(each => each.aspect == finding.aspect)?.usual
    out.add("  {aspect_name(survey.grid.shape.format, finding.aspect)}: {heading(finding)}\n")
    out.add("    {counted(finding.tiles, "tile")}, {counts(finding, usual)}\n")
  }
}

fn aspect_name(format: Format, aspect: Aspect) -> Str {
  match aspect {
    :depth(color) => format.channel_name(color)
    :columns => "columns"
    :rows => "rows"
  }
}

fn heading(finding: Finding) -> Text {
  match finding.counts {
    :levels(_) => depth_heading(finding.pattern)
    :lines(lines) => repeat_heading(finding.pattern, lines)
  }
}

fn depth_heading(pattern: Pattern) -> Text {
  :stretched(stretch) = pattern else return "no sign of stretched depth"
  match stretch {
    :copied(1) => "the lowest bit copies the highest, as if stretched from 7 bits"
    :copied(bits) => "the low {bits} bits copy the high bits, as if stretched from {8 - bits} bits"
    :constant(1, value) => "the lowest bit is always {value}, as if stretched from 7 bits"
    :constant(bits, value) => "the low {bits} bits are always {value.to_radix(2, bits)}, as if stretched from {8 - bits} bits"
    :rounded(bits) => "the levels are scaled and rounded, as if stretched from {8 - bits} bits"
    :rounded_down(bits) =>
      "the levels are scaled and rounded down, as if stretched from {8 - bits} bits"
  }
}

fn repeat_heading(pattern: Pattern, lines: LineCounts) -> Text {
  if pattern is not :enlarged(_) { return "no sign of repeated pixels" }
  factor = F64(lines.lines_in_runs) / F64(lines.runs)
  "repeated regularly, as if enlarged about {factor.to_fixed(1)} times"
}

// `usual` is the pattern that the finding differs from, if any.
fn counts(finding: Finding, usual: Pattern?) -> Text {
  details = match finding.counts {
    :levels(levels) => level_counts(levels, finding.pattern, usual)
    :lines(lines) => line_counts(lines)
  }

  "{counted(finding.pixels, "pixel")}; {details}"
}

fn level_counts(levels: Levels, pattern: Pattern, usual: Pattern?) -> Text {
  var text = counted(levels.count(), "level")
  if pattern is :stretched(stretch) { text.add(", {levels.count() - stretch.misfits(levels)} fit") }
  if usual is some(:stretched(stretch)) {
    text.add("; the rest of the picture's pattern can't make {stretch.misfits(levels)} of them")
  }

  text
}

fn line_counts(lines: LineCounts) -> Text {
  var text = "{lines.identical} of {lines.pairs} neighboring pairs identical"
  if lines.runs > 0 {
    text.add("; {lines.lines_in_runs} lines in {lines.runs} whole runs")
  }

  text
}

fn counted(count: Int, noun: Str) -> Text { "{count} {noun}{if count == 1 { "" } else { "s" }}" }
