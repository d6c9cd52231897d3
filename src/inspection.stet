// Inspects a picture a band at a time, on all cores. It takes two passes, since the map can't be
// drawn until every tile has been measured.
import io
import ./bands { Bands }
import ./fingerprint { Fingerprint }
import ./folder { Pictures }
import ./hashing { Hashing }
import ./region_map
import ./regions
import ./report
import ./source { Source }
import ./survey
import ./tiles

// Saves the PNG files in `out`, and returns the report. Every step goes through `hashing.map`, even
// one that's a single job, so that the hash never stands still.
pub fn run(original: Source, bands: Bands, out: io.Folder) -> (Text, Fingerprint) {
  with Hashing = hashing.start(original) {
    pictures = Pictures.create(out, bands)
    parts = hashing.map(original, bands.numbers(), number => {
      band = original.band(bands, number)
      (tiles.measure(band), pictures.write_layers(number, band))
    })

    [(surveyed, found)] = hashing.map(original, [0], _ => {
      surveyed = survey.of(original.shape, parts.flat_map(part => part.0))
      found = regions.find(surveyed)
      (surveyed, found)
    }) else panic("one job has one result")

    map_checksums = hashing.map(original, bands.numbers(), number => {
      canvas = region_map.draw(original.band(bands, number), bands.top(number), surveyed, found)
      pictures.write_map(number, canvas)
    })

    [findings] = hashing.map(original, [0], _ => {
      pictures.publish(parts.map(part => part.1), map_checksums)
      report.word_findings(surveyed, found)
    }) else panic("one job has one result")

    digest = hashing.finish(original)
    (report.write(original.shape, digest.sha256, findings), digest)
  }
}
