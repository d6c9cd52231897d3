// Inspects a picture a band at a time, on all cores. It takes two passes, since the map can't be
// drawn until every tile has been measured.
import io
import ./bands { Bands }
import ./fingerprint { Fingerprint }
import ./folder { Pictures }
import ./hashing { Hashing }
import ./levels { Levels }
import ./region_map
import ./regions
import ./report
import ./source { Source }
import ./survey
import ./tiles { Grid, Lines, Tile }

// The picture's tiles, which each band puts straight in their places.
type TileList { tiles: List<Tile> }

locked port Measured = TileList { put, take_all }

fn TileList.put(edit self, first: Size, measured: [Tile]) {
  @tiles[first..first + measured.size].copy_from(measured)
}

fn TileList.take_all(edit self) -> List<Tile> { replace(edit @tiles, []) }

// Saves the PNG files in `out`, and returns the report. Every step goes through `hashing`, even one
// that's a single job, so that the hash never stands still.
pub fn run(original: Source, bands: Bands, out: io.Folder) -> (Text, Fingerprint) {
  claim if succeeds {
    report.gives_no_verdict(result.0) and result.0.ends_with(report.caveat)
  }

  grid = Grid { shape: original.shape }
  blank = Tile { columns: Lines { count: 1 }, rows: Lines { count: 1 }, levels: [Levels {}; 3] }
  with Hashing = hashing.start(original),
      Measured = TileList { tiles: List.filled(grid.across() * grid.down(), blank) } {
    pictures = Pictures.create(out, bands)
    layer_checksums = hashing.map(original, bands.numbers(), number => {
      band = original.band(bands, number)
      Measured.put(bands.top(number) / tiles.side * grid.across(), tiles.measure(band))
      pictures.write_layers(number, band)
    })

    (surveyed, found) = hashing.run(original, () => {
      surveyed = survey.of(original.shape, Measured.take_all())
      found = regions.find(surveyed)
      (surveyed, found)
    })

    map_checksums = hashing.map(original, bands.numbers(), number => {
      canvas = region_map.draw(original.band(bands, number), bands.top(number), surveyed, found)
      pictures.write_map(number, canvas)
    })

    findings = hashing.run(original, () => {
      pictures.publish(layer_checksums, map_checksums)
      report.word_findings(surveyed, found)
    })

    digest = hashing.finish(original)
    (report.write(original.shape, digest.sha256, findings), digest)
  }
}
