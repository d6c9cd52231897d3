// A picture's tiles, which each band puts straight in their places, in any order.
part proofs/tile_list

import ./bands { Bands }
import ./levels { Levels }
import ./picture { Picture }
import ./tiles { Area, Grid, Lines, Tile }

// A band's places are blank until it `is_in`. A blank tile would pass for a flat one.
pub type TileList { bands: Bands, tiles: List<Tile>, is_in: List<Bool> }

// The tiles of each band that's in are those of this picture.
pub spec fn TileList.is_from(self, whole: Picture) -> Bool {
  opaque
  grid = Grid { shape: @bands.shape }
  whole.shape == @bands.shape
    and @tiles.size == grid.across() * grid.down()
    and @is_in.size == @bands.count()
    and every i, tile in @tiles {
      if @is_in.get(band_of(@bands, i)) == true { tile.describes(whole, grid.area(i)) }
    }
}

pub spec fn band_of(bands: Bands, index: Int) -> Int {
  index / Grid { shape: bands.shape }.across() / (bands.rows / tiles.side)
}

pub fn TileList.new(bands: Bands) -> TileList {
  claim result.bands == bands
  claim every whole: Picture {
    if whole.shape == bands.shape { result.is_from(whole) }
  }

  grid = Grid { shape: bands.shape }
  blank = Tile { columns: Lines { count: 1 }, rows: Lines { count: 1 }, levels: [Levels {}; 3] }
  TileList {
    bands,
    tiles: List.filled(grid.across() * grid.down(), blank),
    is_in: List.filled(bands.count(), false),
  }
}

// `band` is the picture that the tiles were measured in.
pub fn TileList.put(edit self, number: Size, measured: [Tile], band: ProofOnly<Picture>) {
  claim @bands == old @bands and @is_in == (old @is_in).with_item_at(number, true)
  claim every whole: Picture {
    if (old self).is_from(whole)
        and @bands.is_band(band, number, whole)
        and tiles.describe(measured, band) {
      @is_from(whole)
    }
  }

  first = @bands.top(number) / tiles.side * Grid { shape: @bands.shape }.across()
  spec earlier = self
  @tiles[first..first + measured.size].copy_from(measured)
  @is_in[number] = true
  prove every whole: Picture {
    if earlier.is_from(whole)
        and @bands.is_band(band, number, whole)
        and tiles.describe(measured, band) {
      @is_from(whole)
    }
  } by {
    band_fits_in(earlier, self, number, measured, band, whole)
  }
}

fn TileList.is_complete(self) -> Bool { not @is_in.has(false) }

pub fn TileList.take_all(edit self) -> List<Tile> {
  claim every whole: Picture {
    if (old self).is_from(whole) { tiles.describe(result, whole) }
  }

  if not @is_complete() { panic("every band has been measured") }
  replace(edit @tiles, [])
}
