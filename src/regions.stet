// Joins the tiles that differ into regions, and adds up the counts behind each.
part proofs/regions

import ./depth
import ./gap_findings { GapFinding }
import ./levels { Levels }
import ./signs { Aspect, Pattern }
import ./survey { Comparison, Survey, counts_levels_showing }
import ./tiles { Area, Grid, Lines }

// The counts for some tiles that one pattern explains. `counted` has those tiles' numbers.
pub data Finding {
  aspect: Aspect,
  pattern: Pattern,
  tiles: Size,
  pixels: Size,
  counts: Counts,
  counted: ProofOnly<List<Size>> = proof_only([]),
}

// `levels` has each level that any of the tiles has.
pub type Counts = levels(Levels) | lines(LineCounts)

// `pairs` counts neighboring lines in each tile, and `identical` those that are the same. The other
// two add up the tiles' Scales.
pub data LineCounts {
  pairs: Size = 0,
  identical: Size = 0,
  runs: Size = 0,
  lines_in_runs: Size = 0,
}

// `members` are tiles' numbers, starting with the first in reading order.
pub data Region {
  members: List<Size>,
  bounds: Area,
  findings: List<Finding>,
  gaps: List<GapFinding>,
}

// The finding's numbers are the totals of the tiles that it counted.
pub spec fn Finding.adds_up(self, survey: Survey, comparison: Comparison) -> Bool {
  opaque
  @aspect == comparison.aspect
    and @tiles == @counted.size
    and @pixels == @counted.sum(i => survey.pixels_in(i))
    and match @counts {
      :levels(levels) => @aspect is :depth(color) and are_levels_of(levels, survey, color, @counted)
      :lines(lines) => not @aspect.is_depth() and are_lines_of(lines, survey, comparison, @counted)
    }
}

pub spec fn are_levels_of(levels: Levels, survey: Survey, color: Size, counted: [Size]) -> Bool {
  every level: u8 {
    levels.has(level)
      == any i in counted { survey.tiles.get(i) is some(tile) and tile.has(color, level) }
  }
}

pub spec fn are_lines_of(
  lines: LineCounts,
  survey: Survey,
  comparison: Comparison,
  counted: [Size],
) -> Bool {
  lines.pairs == counted.sum(i => lines_of(survey, comparison, i).pairs)
    and lines.identical == counted.sum(i => lines_of(survey, comparison, i).identical)
    and lines.runs == counted.sum(i => lines_of(survey, comparison, i).runs)
    and lines.lines_in_runs == counted.sum(i => lines_of(survey, comparison, i).lines_in_runs)
}

pub spec data TileLines {
  pairs: Int = 0,
  identical: Int = 0,
  runs: Int = 0,
  lines_in_runs: Int = 0,
}

pub spec fn lines_of(survey: Survey, comparison: Comparison, index: Size) -> TileLines {
  opaque
  if index >= survey.tiles.size or index >= comparison.shown.size() { return TileLines {} }
  lines = if comparison.aspect is :columns {
    survey.tiles[index].columns
  } else {
    survey.tiles[index].rows
  }

  pairs = lines.count - 1
  identical = pairs - lines.changes.count_ones()
  [:enlarged(scale)] = comparison.shown.at(index) else return TileLines { pairs, identical }
  TileLines { pairs, identical, runs: scale.runs, lines_in_runs: scale.lines }
}

// The finding adds up some of the members, each once. They differ, and its pattern explains them.
pub spec fn Finding.is_about(
  self,
  members: [Size],
  survey: Survey,
  comparison: Comparison,
) -> Bool {
  @adds_up(survey, comparison)
    and @counted.size > 0
    and has_each_once(@counted)
    and every i in @counted {
      members.has(i) and comparison.finds_odd(i) and comparison.shown.is_explained(i, @pattern)
    }
}

pub spec fn has_each_once(numbers: [Size]) -> Bool {
  every j in 0..numbers.size {
    every i in 0..j { numbers[i] != numbers[j] }
  }
}

pub spec fn times_counted(findings: [Finding], aspect: Aspect, index: Size) -> Int {
  findings.count(finding => finding.aspect == aspect and finding.counted.has(index))
}

// Rule 4 of NOTES.md. The region has counts, they're those of its own tiles, and each way in which
// one of its tiles differs is counted once.
pub spec fn Region.has_its_counts(self, survey: Survey) -> Bool {
  opaque
  @findings.size + @gaps.size > 0
    and has_each_once(@members)
    and gap_findings.cover(@gaps, survey, @members)
    and (every finding in @findings {
      any comparison in survey.comparisons { finding.is_about(@members, survey, comparison) }
    })
    and every comparison in survey.comparisons {
      every i in @members {
        times_counted(@findings, comparison.aspect, i) == Int(comparison.finds_odd(i))
      }
    }
}

// Returns the regions, largest first.
pub fn find(survey: Survey) -> List<Region> {
  // Each flagged tile is in one region, and no other tile is in any.
  claim every i, standing in survey.standings {
    result.count(region => region.members.has(i)) == if standing.is_flagged() { 1 } else { 0 }
  }

  claim every i in 1..result.size { result[i - 1].members.size >= result[i].members.size }
  claim every region in result { region.has_its_counts(survey) }
  claim every region in result { are_bounds(region.bounds, survey.grid, region.members) }

  is_flagged = survey.standings.map(standing => standing.is_flagged())
  var groups = touching_groups(is_flagged, survey.grid.across())
  groups.sort_by_int(members => -members.size)
  var found = List<Region>()
  for done, members in groups {
    invariant every i in 0..is_flagged.size {
      found.count(region => region.members.has(i)) == groups[..done].count(group => group.has(i))
    }

    invariant found.size == done and every i in 0..done { found[i].members.size == groups[i].size }

    found.push(region_of(survey, members))
  }

  found
}

fn region_of(survey: Survey, members: [Size]) -> Region {
  claim result.members == members and are_bounds(result.bounds, survey.grid, members)
  claim if members.size > 0 and has_each_once(members) and every i in members {
    i < survey.standings.size and survey.standings[i].is_flagged()
  } {
    result.has_its_counts(survey)
  }

  var findings = List<Finding>()
  for done, comparison in survey.comparisons {
    invariant if has_each_once(members) {
      every finding in findings {
        any each in survey.comparisons { finding.is_about(members, survey, each) }
      }
    }

    invariant every k, each in survey.comparisons {
      every i in members {
        times_counted(findings, each.aspect, i) == Int(k < done and each.finds_odd(i))
      }
    }

    findings.append(differences(survey, comparison, members))
  }

  prove every i in members {
    every each in survey.comparisons {
      times_counted(findings, each.aspect, i) == Int(each.finds_odd(i))
    }
  }

  gaps = gap_findings.among(survey, members)
  Region { members, bounds: bounds(survey.grid, members), findings, gaps }
}

// Groups the flagged tiles that touch, at a side or a corner.
fn touching_groups(is_flagged: [Bool], across: Size) -> List<List<Size>> {
  claim every members in result {
    every i in members { i < is_flagged.size and is_flagged[i] }
  }

  claim every members in result { members.size > 0 and has_each_once(members) }
  claim every i in 0..is_flagged.size {
    result.count(members => members.has(i)) == if is_flagged[i] { 1 } else { 0 }
  }

  var groups = List<List<Size>>(), is_waiting = copy is_flagged
  for first in 0..is_flagged.size {
    invariant every i in 0..is_flagged.size {
      if is_waiting[i] { i >= first and is_flagged[i] }
    }

    invariant every i in 0..is_flagged.size {
      groups.count(members => members.has(i))
        == if is_flagged[i] and not is_waiting[i] { 1 } else { 0 }
    }

    if is_waiting[first] { groups.push(take_group(edit is_waiting, first, across)) }
  }

  groups
}

// The members are exactly the tiles that have stopped waiting.
spec fn has_moved(members: [Size], before: [Bool], after: [Bool]) -> Bool {
  after.size == before.size
    and (every i in members { i < before.size and before[i] })
    and (every i in 0..before.size { after[i] == (before[i] and not members.has(i)) })
}

// Returns the waiting tiles that can be reached from `first`, which then aren't waiting.
fn take_group(edit is_waiting: [Bool], first: Size, across: Size) -> List<Size> {
  require first < is_waiting.size, is_waiting[first]
  claim result.has(first) and has_moved(result, old is_waiting, is_waiting)
  claim has_each_once(result)

  var members: List<Size> = [first], visited: Size = 0
  is_waiting[first] = false
  while visited < members.size {
    for neighbor in around(members[visited], across, is_waiting.size) {
      if is_waiting[neighbor] {
        is_waiting[neighbor] = false
        members.push(neighbor)
      }
    }

    visited += 1
  }

  members
}

// Returns a tile and those that touch it.
fn around(index: Size, across: Size, tile_count: Size) -> List<Size> {
  (column, row) = (index % across, index / across)
  var near = List<Size>()
  for y in max(row - 1, 0)..min(row + 2, tile_count / across) {
    for x in max(column - 1, 0)..min(column + 2, across) { near.push(y * across + x) }
  }

  near
}

pub spec fn area_of(grid: Grid, index: Size) -> Area {
  if index < grid.across() * grid.down() {
    grid.area(index)
  } else {
    Area { left: 0, top: 0, width: 0, height: 0 }
  }
}

// The area is the smallest that has all of each member.
pub spec fn are_bounds(area: Area, grid: Grid, members: [Size]) -> Bool {
  (every i in members {
    area.left <= area_of(grid, i).left
      and area_of(grid, i).right() <= area.right()
      and area.top <= area_of(grid, i).top
      and area_of(grid, i).bottom() <= area.bottom()
  })
    and (any i in members { area_of(grid, i).left == area.left })
    and (any i in members { area_of(grid, i).right() == area.right() })
    and (any i in members { area_of(grid, i).top == area.top })
    and (any i in members { area_of(grid, i).bottom() == area.bottom() })
}

fn bounds(grid: Grid, members: [Size]) -> Area {
  claim are_bounds(result, grid, members)

  var left = grid.shape.width, top = grid.shape.height, right = 0, bottom = 0
  for done, index in members {
    invariant if done == 0 {
      left == grid.shape.width and top == grid.shape.height and right == 0 and bottom == 0
    }

    invariant done == 0 or any i in members { area_of(grid, i).left == left }
    invariant done == 0 or any i in members { area_of(grid, i).right() == right }
    invariant done == 0 or any i in members { area_of(grid, i).top == top }
    invariant done == 0 or any i in members { area_of(grid, i).bottom() == bottom }

    area = grid.area(index)
    (left, right) = (min(left, area.left), max(right, area.left + area.width))
    (top, bottom) = (min(top, area.top), max(bottom, area.top + area.height))
  }

  Area { left, top, width: right - left, height: bottom - top }
}

// Returns a finding for each way in which these tiles differ in one aspect, commonest first.
fn differences(survey: Survey, comparison: Comparison, members: [Size]) -> List<Finding> {
  claim every finding in result { finding.aspect == comparison.aspect }
  claim if has_each_once(members) {
    every finding in result { finding.is_about(members, survey, comparison) }
  }

  claim every i in members {
    times_counted(result, comparison.aspect, i) == Int(comparison.finds_odd(i))
  }

  var findings = List<Finding>(), left = members.filter(index => comparison.differs(index))
  while not left.is_empty() {
    invariant every i in left { members.has(i) and comparison.finds_odd(i) }
    invariant every finding in findings { finding.aspect == comparison.aspect }
    invariant if has_each_once(members) {
      has_each_once(left)
        and every finding in findings { finding.is_about(members, survey, comparison) }
    }

    invariant every i in members {
      times_counted(findings, comparison.aspect, i)
        == Int(comparison.finds_odd(i) and not left.has(i))
    }

    pattern = comparison.shown.commonest(left) else panic("a tile that differs shows a pattern")
    findings.push(count(survey, comparison, pattern, left))
    left.retain(index => not pattern.explains(comparison.shown.at(index)))
  }

  findings
}

// Returns the counts behind what most of the picture shows.
pub fn usual_finding(survey: Survey, comparison: Comparison) -> Finding? {
  claim (result is none) == (comparison.usual is none)
  claim if result is some(finding) {
    comparison.usual == finding.pattern
      and finding.adds_up(survey, comparison)
      and finding.tiles == range_list(0, survey.tiles.size)
        .count(i => comparison.shown.is_explained(i, finding.pattern))
      and every i in finding.counted { comparison.shown.is_explained(i, finding.pattern) }
  }

  // The levels that the report prints are the ones that decide whether a tile is let off.
  claim if comparison.is_of(survey.tiles)
      and result is some(finding)
      and finding.pattern is :stretched(_)
      and finding.counts is :levels(levels) {
    levels.count() == comparison.usual_level_count
  }

  pattern = try comparison.usual
  every_tile = List.filled_by(survey.tiles.size, i => Size(i))
  prove every_tile == range_list(0, survey.tiles.size)
  finding = count(survey, comparison, pattern, every_tile)
  proof usual_levels_agree(survey, comparison, finding)
  finding
}

// Adds up those of the candidates that the pattern explains.
fn count(survey: Survey, comparison: Comparison, pattern: Pattern, candidates: [Size]) -> Finding {
  claim result.aspect == comparison.aspect
    and result.pattern == pattern
    and result.adds_up(survey, comparison)
  claim result.counted == candidates.filter(i => comparison.shown.is_explained(i, pattern))

  var tile_count = 0, pixels = 0, levels = Levels {}, lines = LineCounts {}
  spec var counted = List<Size>()
  for done, index in candidates {
    invariant counted == candidates[..done].filter(i => comparison.shown.is_explained(i, pattern))
    invariant tile_count == counted.size and pixels == counted.sum(i => survey.pixels_in(i))
    invariant if comparison.aspect is :depth(color) {
      are_levels_of(levels, survey, color, counted)
    } else {
      are_lines_of(lines, survey, comparison, counted)
    }

    shown = comparison.shown.at(index)
    if not pattern.explains(shown) { continue }
    tile = survey.tiles[index]
    spec counted += [index]
    tile_count += 1
    pixels += tile.pixel_count()
    match comparison.aspect {
      :depth(color) => levels.add_all(tile.levels[color])
      :columns => lines.add(tile.columns, shown)
      :rows => lines.add(tile.rows, shown)
    }
  }

  counts: Counts = if comparison.aspect.is_depth() { :levels(levels) } else { :lines(lines) }
  Finding {
    aspect: comparison.aspect,
    pattern,
    tiles: tile_count,
    pixels,
    counts,
    counted: proof_only(counted),
  }
}

fn LineCounts.add(edit self, lines: Lines, shown: [Pattern]) {
  @pairs += lines.count - 1
  @identical += lines.count - 1 - lines.changes.count_ones()
  if shown is [:enlarged(scale)] {
    @runs += scale.runs
    @lines_in_runs += scale.lines
  }
}
