// Inspects a picture a band at a time, on all cores. It takes two passes, since the map can't be
// drawn until every tile has been measured. Looking for gaps takes a third, between those.
import io
import ./bands { Bands }
import ./fingerprint { Fingerprint }
import ./gaps { TileUsage }
import ./hashing { Hashing }
import ./png_files { LayerChecksums, PngFiles }
import ./region_map
import ./regions
import ./report
import ./source { Source }
import ./survey
import ./tile_list { TileList }
import ./tiles

locked port Measured = TileList { put, take_all }

// Saves the PNG files in `out`, and returns the report. Every step goes through `hashing`, even one
// that's a single job, so that the hash never stands still.
pub fn run(
  original: Source,
  bands: Bands,
  out: io.Folder,
  finds_gaps: Bool = false,
) -> (Text, Fingerprint) {
  claim if succeeds {
    report.gives_no_verdict(result.0) and result.0.ends_with(report.caveat)
  }

  with Hashing = hashing.start(original), Measured = TileList.new(bands) {
    pngs = PngFiles.create(out, bands)
    layer_checksums = inspect_bands(original, bands, pngs)
    usage = if finds_gaps { some(measure_usage(original, bands)) } else { none }
    (surveyed, found, labels) = hashing.run(original, () => {
      surveyed = survey.of(original.taken_shape(), Measured.take_all(), usage)
      found = regions.find(surveyed)
      labels = region_map.labels(surveyed, found)
      (surveyed, found, labels)
    })

    map_checksums = hashing.map(original, bands.numbers(), number => {
      canvas = region_map.draw(original.band(bands, number), bands.top(number), surveyed, labels)
      pngs.write_map(number, canvas)
    })

    body = hashing.run(original, () => {
      pngs.publish(layer_checksums, map_checksums)
      report.word_body(surveyed, found)
    })

    digest = hashing.finish(original)
    (report.write(original.shape, digest.sha256, body, original.is_taken_as_gray), digest)
  }
}

// No band cuts a tile, so the bands' tiles in order are the whole picture's.
fn measure_usage(original: Source, bands: Bands) -> List<TileUsage> {
  hashing
    .map(original, bands.numbers(), number => gaps.measure(original.band(bands, number)))
    .join([])
}

fn inspect_bands(original: Source, bands: Bands, pngs: PngFiles) -> List<LayerChecksums> {
  // No band is left out.
  claim if succeeds {
    every band in bands.numbers() { inspect_band(number: band) returned _ }
  }

  numbers = bands.numbers()
  checksums = hashing.map(original, numbers, number => inspect_band(original, bands, number, pngs))

  // This counts from 1, as the jobs do among the roles in `hashing.map`, where the hash is first.
  prove every k in 1..=numbers.size { inspect_band(number: numbers[k - 1]) returned _ }
  checksums
}

fn inspect_band(original: Source, bands: Bands, number: Size, pngs: PngFiles) -> LayerChecksums {
  // The tiles and the layers that go in a band's places are made from the pixels that were read for
  // it.
  claim before Measured.put(place, measured, band) {
    place == number and tiles.describe(measured, band) and Source.band(number: number) returned band
  }

  claim before PngFiles.write_layers(_, place, band) {
    place == number and Source.band(number: number) returned band
  }

  claim if succeeds { Measured.put called and PngFiles.write_layers returned _ }

  band = original.band(bands, number)
  Measured.put(number, tiles.measure(band), proof_only(band))
  pngs.write_layers(number, band)
}
