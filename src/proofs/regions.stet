// The report adds up the tiles that the usual stretch explains, and a comparison those that show
// it.
part of regions

proof fn usual_levels_agree(survey: Survey, comparison: Comparison, finding: Finding) {
  require comparison.usual == finding.pattern, finding.adds_up(survey, comparison)
  require every i in 0..survey.tiles.size {
    finding.counted.has(i) == comparison.shown.is_explained(i, finding.pattern)
  }

  claim if comparison.is_of(survey.tiles)
      and finding.pattern is :stretched(_)
      and finding.counts is :levels(levels) {
    levels.count() == comparison.usual_level_count
  }

  if not comparison.is_of(survey.tiles) { return }
  :stretched(rest) = finding.pattern else return
  :levels(levels) = finding.counts else return
  :depth(color) = comparison.aspect else return

  prove are_levels_of(levels, survey, color, finding.counted)
  prove every i, tile in survey.tiles {
    finding.counted.has(i)
      == (not tile.is_flat() and color < 3 and depth.shows(tile.levels[color], rest))
  }

  counts_levels_showing(levels, survey.tiles, color, rest)
}
