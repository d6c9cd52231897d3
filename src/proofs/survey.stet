// The steps from a picture's pixels to its tiles' levels and back, and from those to their count.
part of survey

proof fn fits_every_tile(measured: [Tile], picture: Picture, color: Size, stretch: Stretch) {
  require tiles.describe(measured, picture), color < 3, is_made_by(picture, color, stretch)
  claim every tile in measured { stretch.fits(tile.levels[color]) }

  prove every i, tile in measured { stretch.fits(tile.levels[color]) } by {
    fits_tile(tile, picture, Grid { shape: picture.shape }.area(i), color, stretch)
  }
}

proof fn fits_tile(tile: Tile, picture: Picture, area: Area, color: Size, stretch: Stretch) {
  require tile.describes(picture, area),
    area.is_tile_of(picture.shape),
    color < 3,
    is_made_by(picture, color, stretch)
  claim stretch.fits(tile.levels[color])
}

proof fn odd_tile_is_outdone(
  comparison: Comparison,
  measured: [Tile],
  color: Size,
  stretch: Stretch,
  index: Size,
) {
  require comparison.is_of(measured),
    comparison.aspect == :depth(color),
    color < 3,
    comparison.finds_odd(index)
  require every tile in measured { stretch.fits(tile.levels[color]) }
  claim stretch.is_outdone(measured[index].levels[color]) or comparison.rules_out(stretch)

  if comparison.rules_out(stretch) { return }
  levels = measured[index].levels[color]
  shown = comparison.shown.at(index)

  // The stretch fits every tile and isn't ruled out, so an odd tile doesn't show it.
  prove not shown.has(:stretched(stretch))

  // The tile shows some other stretch, and that can only be because its depth is smaller.
  if shown[0] is :stretched(other) {
    prove depth.shows(levels, other) and not depth.shows(levels, stretch)
  }
}

pub proof fn counts_levels_showing(
  levels: Levels,
  measured: [Tile],
  color: Size,
  stretch: Stretch,
) {
  require every level: u8 {
    levels.has(level) == is_level_showing(measured, color, stretch, level)
  }

  claim levels.count() == levels_showing(measured, color, stretch)
}
