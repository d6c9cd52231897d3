// Inspects a picture a band at a time, on all cores. It takes two passes, since the map can't be
// drawn until every tile has been measured.
import codec
import cores
import io
import sha256
import ./bands { Bands }
import ./folder { Pictures }
import ./region_map
import ./regions
import ./report
import ./source { Source }
import ./survey
import ./tiles

// Saves the PNG files in `out`, and returns the report and the file's SHA-256.
pub fn run(original: Source, bands: Bands, out: io.Folder) -> (Text, Text) {
  pictures = Pictures.create(out, bands)
  parts = cores.map(bands.numbers(), number => {
    band = original.band(bands, number)
    (tiles.measure(band), pictures.write_layers(number, band))
  })

  layer_checksums = parts.map(part => part.1)
  surveyed = survey.of(original.shape, parts.flat_map(part => part.0))
  found = regions.find(surveyed)
  map_checksums = cores.map(bands.numbers(), number => {
    canvas = region_map.draw(original.band(bands, number), bands.top(number), surveyed, found)
    pictures.write_map(number, canvas)
  })

  pictures.publish(layer_checksums, map_checksums)

  var hash = sha256.Sha256.new()
  for at in 0..original.size() by 1 << 18 {
    hash.add(original.read(at, min(1 << 18, original.size() - at)))
  }

  digest = codec.hex(hash.digest())
  (report.write(surveyed, found, digest), digest)
}
