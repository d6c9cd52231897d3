// A band's tiles are the picture's, from the band's first row of tiles on.
part of tile_list

spec fn first_of(bands: Bands, number: Int) -> Int {
  number * (bands.rows / tiles.side) * Grid { shape: bands.shape }.across()
}

proof fn band_fits_in(
  before: TileList,
  after: TileList,
  number: Size,
  measured: [Tile],
  band: Picture,
  whole: Picture,
) {
  require before.is_from(whole),
    before.bands.is_band(band, number, whole),
    tiles.describe(measured, band)
  require number < before.is_in.size,
    after.bands == before.bands,
    after.is_in == before.is_in.with_item_at(number, true)
  require after.tiles.size == before.tiles.size
  require every i, tile in after.tiles {
    at = i - first_of(before.bands, number)
    identical(tile, if 0 <= at < measured.size { measured[at] } else { before.tiles[i] })
  }

  claim after.is_from(whole)

  bands = before.bands
  grid = Grid { shape: bands.shape }
  prove every i, tile in after.tiles {
    if after.is_in.get(band_of(bands, i)) == true { tile.describes(whole, grid.area(i)) }
  } by {
    place_in_band(bands, number, band, whole, i)
    at = i - first_of(bands, number)
    if 0 <= at < measured.size {
      same_pixels(bands, number, band, whole, Grid { shape: band.shape }.area(at), grid.area(i))
      same_description(tile, band, Grid { shape: band.shape }.area(at), whole, grid.area(i))
    }
  }
}

proof fn place_in_band(bands: Bands, number: Size, band: Picture, whole: Picture, index: Size) {
  require bands.is_band(band, number, whole)
  require index < Grid { shape: bands.shape }.across() * Grid { shape: bands.shape }.down()

  spec at = index - first_of(bands, number)
  spec part = Grid { shape: band.shape }
  claim (band_of(bands, index) == number) == (0 <= at < part.across() * part.down())
  claim if band_of(bands, index) == number {
    is_moved(part.area(at), Grid { shape: bands.shape }.area(index), number * bands.rows)
  }

  (across, high) = (part.across(), bands.rows / tiles.side)
  row = index / across
  prove number * bands.rows == number * high * tiles.side
  prove row < Grid { shape: bands.shape }.down()
  prove (row / high == number) == (0 <= row - number * high < part.down())
  prove at == (row - number * high) * across + index % across
  prove if at >= 0 {
    at / across == row - number * high and at % across == index % across
  }
}

spec fn is_moved(from: Area, to: Area, down: Int) -> Bool {
  to.left == from.left
    and to.top == from.top + down
    and to.width == from.width
    and to.height == from.height
}

spec fn have_same_pixels(a: Picture, in_a: Area, b: Picture, in_b: Area) -> Bool {
  a.shape.format == b.shape.format
    and in_a.width == in_b.width
    and in_a.height == in_b.height
    and every y in 0..in_a.height {
      every x in 0..in_a.width {
        every color in 0..a.shape.format.colors {
          tiles.level_at(a, in_a, x, y, color) == tiles.level_at(b, in_b, x, y, color)
        }
      }
    }
}

proof fn same_pixels(
  bands: Bands,
  number: Size,
  band: Picture,
  whole: Picture,
  in_band: Area,
  in_whole: Area,
) {
  require bands.is_band(band, number, whole),
    in_band.is_tile_of(band.shape),
    is_moved(in_band, in_whole, number * bands.rows)
  claim have_same_pixels(band, in_band, whole, in_whole)

  prove every y in 0..in_band.height {
    every x in 0..in_band.width {
      every color in 0..band.shape.format.colors {
        tiles.level_at(band, in_band, x, y, color) == tiles.level_at(whole, in_whole, x, y, color)
      }
    }
  } by {
    same_sample(bands, number, band, whole, in_band.left + x, in_band.top + y, color)
  }
}

proof fn same_sample(
  bands: Bands,
  number: Size,
  band: Picture,
  whole: Picture,
  x: Int,
  y: Int,
  color: Int,
) {
  require bands.is_band(band, number, whole),
    0 <= x < band.shape.width,
    0 <= y < band.shape.height,
    0 <= color < band.shape.format.colors
  claim band.sample(x, y, color) == whole.sample(x, y + number * bands.rows, color)
}

proof fn same_description(tile: Tile, a: Picture, in_a: Area, b: Picture, in_b: Area) {
  require tile.describes(a, in_a), have_same_pixels(a, in_a, b, in_b)
  claim tile.describes(b, in_b)

  prove every x in 0..in_a.width - 1 {
    every limit: u8 {
      tiles.is_like_next_column(a, in_a, x, limit) == tiles.is_like_next_column(b, in_b, x, limit)
    }
  }

  prove every y in 0..in_a.height - 1 {
    every limit: u8 {
      tiles.is_like_next_row(a, in_a, y, limit) == tiles.is_like_next_row(b, in_b, y, limit)
    }
  }

  prove every color in 0..3 {
    every level: u8 {
      tiles.has_level(a, in_a, color, level) == tiles.has_level(b, in_b, color, level)
    }
  }
}
