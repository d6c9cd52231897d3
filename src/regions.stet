// Joins the tiles that differ into regions, and adds up the counts behind each.
import ./levels { Levels }
import ./signs { Aspect, Pattern }
import ./survey { Comparison, Survey }
import ./tiles { Area, Grid, Lines }

// The counts for some tiles that one pattern explains.
pub data Finding { aspect: Aspect, pattern: Pattern, tiles: Size, pixels: Size, counts: Counts }

// `levels` has each level that any of the tiles has.
pub type Counts = levels(Levels) | lines(LineCounts)

// `pairs` counts neighboring lines in each tile, and `identical` those that are the same. The other
// two add up the tiles' Scales.
pub data LineCounts {
  pairs: Size = 0,
  identical: Size = 0,
  runs: Size = 0,
  lines_in_runs: Size = 0,
}

// `members` are tiles' numbers, starting with the first in reading order.
pub data Region { members: List<Size>, bounds: Area, findings: List<Finding> }

// Returns the regions, largest first.
pub fn find(survey: Survey) -> List<Region> {
  // Each flagged tile is in one region, and no other tile is in any.
  claim every i, standing in survey.standings {
    result.count(region => region.members.has(i)) == if standing.is_flagged() { 1 } else { 0 }
  }

  is_flagged = survey.standings.map(standing => standing.is_flagged())
  var groups = touching_groups(is_flagged, survey.grid.across())
  groups.sort_by_int(members => -members.size)
  groups.map(members => Region {
    members,
    bounds: bounds(survey.grid, members),
    findings: survey.comparisons.flat_map(comparison => differences(survey, comparison, members)),
  })
}

// Groups the flagged tiles that touch, at a side or a corner.
fn touching_groups(is_flagged: [Bool], across: Size) -> List<List<Size>> {
  claim every members in result {
    every i in members { i < is_flagged.size and is_flagged[i] }
  }

  claim every i in 0..is_flagged.size {
    result.count(members => members.has(i)) == if is_flagged[i] { 1 } else { 0 }
  }

  var groups = List<List<Size>>(), is_waiting = copy is_flagged
  for first in 0..is_flagged.size {
    invariant every i in 0..is_flagged.size {
      if is_waiting[i] { i >= first and is_flagged[i] }
    }

    invariant every i in 0..is_flagged.size {
      groups.count(members => members.has(i))
        == if is_flagged[i] and not is_waiting[i] { 1 } else { 0 }
    }

    if is_waiting[first] { groups.push(take_group(edit is_waiting, first, across)) }
  }

  groups
}

// The members are exactly the tiles that have stopped waiting.
spec fn has_moved(members: [Size], before: [Bool], after: [Bool]) -> Bool {
  after.size == before.size
    and (every i in members { i < before.size and before[i] })
    and (every i in 0..before.size { after[i] == (before[i] and not members.has(i)) })
}

// Returns the waiting tiles that can be reached from `first`, which then aren't waiting.
fn take_group(edit is_waiting: [Bool], first: Size, across: Size) -> List<Size> {
  require first < is_waiting.size, is_waiting[first]
  claim result.has(first) and has_moved(result, old is_waiting, is_waiting)

  var members: List<Size> = [first], visited: Size = 0
  is_waiting[first] = false
  while visited < members.size {
    for neighbor in around(members[visited], across, is_waiting.size) {
      if is_waiting[neighbor] {
        is_waiting[neighbor] = false
        members.push(neighbor)
      }
    }

    visited += 1
  }

  members
}

// Returns a tile and those that touch it.
fn around(index: Size, across: Size, tile_count: Size) -> List<Size> {
  (column, row) = (index % across, index / across)
  var near = List<Size>()
  for y in max(row - 1, 0)..min(row + 2, tile_count / across) {
    for x in max(column - 1, 0)..min(column + 2, across) { near.push(y * across + x) }
  }

  near
}

fn bounds(grid: Grid, members: [Size]) -> Area {
  var left = grid.shape.width, top = grid.shape.height, right = 0, bottom = 0
  for index in members {
    area = grid.area(index)
    (left, right) = (min(left, area.left), max(right, area.left + area.width))
    (top, bottom) = (min(top, area.top), max(bottom, area.top + area.height))
  }

  Area { left, top, width: right - left, height: bottom - top }
}

// Returns a finding for each way in which these tiles differ in one aspect, commonest first.
fn differences(survey: Survey, comparison: Comparison, members: [Size]) -> List<Finding> {
  var findings = List<Finding>(), left = members.filter(index => comparison.differs(index))
  while not left.is_empty() {
    pattern = comparison.shown.commonest(left) else panic("a tile that differs shows a pattern")
    findings.push(count(survey, comparison, pattern, left))
    left.retain(index => not pattern.explains(comparison.shown.at(index)))
  }

  findings
}

// Returns the counts behind what most of the picture shows.
pub fn usual_finding(survey: Survey, comparison: Comparison) -> Finding? {
  count(survey, comparison, try comparison.usual, List.filled_by(survey.tiles.size, i => Size(i)))
}

// Adds up those of the candidates that the pattern explains.
fn count(survey: Survey, comparison: Comparison, pattern: Pattern, candidates: [Size]) -> Finding {
  var tile_count = 0, pixels = 0, levels = Levels {}, lines = LineCounts {}
  for index in candidates {
    shown = comparison.shown.at(index)
    if not pattern.explains(shown) { continue }
    tile = survey.tiles[index]
    tile_count += 1
    pixels += tile.columns.count * tile.rows.count
    match comparison.aspect {
      :depth(color) => levels.add_all(tile.levels[color])
      :columns => lines.add(tile.columns, shown)
      :rows => lines.add(tile.rows, shown)
    }
  }

  counts: Counts = if comparison.aspect.is_depth() { :levels(levels) } else { :lines(lines) }
  Finding { aspect: comparison.aspect, pattern, tiles: tile_count, pixels, counts }
}

fn LineCounts.add(edit self, lines: Lines, shown: [Pattern]) {
  @pairs += lines.count - 1
  @identical += lines.count - 1 - lines.changes.count_ones()
  if shown is [:enlarged(scale)] {
    @runs += scale.runs
    @lines_in_runs += scale.lines
  }
}
