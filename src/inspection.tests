import codec
import sha256
import system { FakeDisk }
import ./png
import ./samples

with Fs, Disk, FileInfo, FileControl = FakeDisk.new()

test "whatever fails, a PNG file that has its name is whole" {
  picture = samples.noise(9, 70, :gray, 1)
  out = io.Folder.open_or_create("out")
  simulate(() => {
    _ = run(Source.of(picture), Bands { shape: picture.shape, rows: 32 }, out) catch _ {}
  })

  names: List<(Text, png.Kind)> = [
    ("planes/gray-0.png", :one_bit),
    ("planes/gray-7.png", :one_bit),
    ("map.png", :indexed),
  ]
  for (name, kind) in names {
    if out.exists(name) {
      header = png.Header { width: 9, height: 70, kind }
      expect png.read(out.read(name), header).size == 70 * header.row_size()
    }
  }
}

test "the report is the whole picture's, however the cores take turns with its bands" {
  set_time_limit(120s)
  picture = samples.collage(".z|. |2.")
  surveyed = samples.survey_of(picture)
  body = report.word_body(surveyed, regions.find(surveyed))
  out = io.Folder.open_or_create("out")
  simulate(only: [], () => {
    (text, digest) = run(Source.of(picture), Bands { shape: picture.shape, rows: 32 }, out)
    expect text == report.write(picture.shape, digest.sha256, body)
  })
}

test "with gaps, the report and the map are the whole picture's too" {
  set_time_limit(120s)
  picture = samples.collage("-^|--|w-|--")
  surveyed = samples.survey_of(picture, finds_gaps: true)
  found = regions.find(surveyed)
  body = report.word_body(surveyed, found)
  map = region_map.draw(picture, 0, surveyed, region_map.labels(surveyed, found))
  expect found.map(region => region.gaps.size) == [1, 1]

  out = io.Folder.open_or_create("out")
  simulate(only: [], () => {
    (text, digest) = run(Source.of(picture), Bands { shape: picture.shape, rows: 32 }, out, true)
    expect text == report.write(picture.shape, digest.sha256, body)
  })

  expect png.read(out.read("map.png"), png.Header { width: 64, height: 128, kind: :indexed })
    == map.pixels
}

test "the saved map is the whole picture's, with each band's tints and numbers" {
  picture = samples.collage(".z.|.. |2..")
  surveyed = samples.survey_of(picture)
  labels = region_map.labels(surveyed, regions.find(surveyed))
  out = io.Folder.open_or_create("out")
  _ = run(Source.of(picture), Bands { shape: picture.shape, rows: 32 }, out)
  expect labels.size == 2
  expect png.read(out.read("map.png"), png.Header { width: 96, height: 96, kind: :indexed })
    == region_map.draw(picture, 0, surveyed, labels).pixels
}

test "each saved layer has its own pixels, in every band" {
  picture = samples.noise(5, 70, :rgba, 1)
  out = io.Folder.open_or_create("out")
  _ = run(Source.of(picture), Bands { shape: picture.shape, rows: 32 }, out)

  for channel, name in ["red", "green", "blue", "alpha"] {
    for bit in 0..8 {
      rows = png.read(out.read("planes/{name}-{bit}.png"), png.Header {
        width: 5,
        height: 70,
        kind: :one_bit,
      })

      for y in 0..70 {
        for x in 0..5 {
          expect (rows[y] >> (7 - x)) & 1 == (samples.sample_at(picture, x, y, channel) >> bit) & 1
        }
      }
    }
  }

  for top, rows in ["even", "odd"] {
    for left, columns in ["even", "odd"] {
      header = png.Header { width: 3 - left, height: 35, kind: :rgba }
      expected = samples.draw(
        3 - left,
        35,
        :rgba,
        (x, y, channel) => samples.sample_at(picture, 2 * x + left, 2 * y + top, channel),
      )
      expect png.read(out.read("alternating/{rows}-rows-{columns}-columns.png"), header)
        == expected.pixels
    }
  }
}

test "taken as gray, a picture has its gray copy's files and findings" {
  levels = samples.collage("-^|z-|w-| 2")
  (cut, finds_gaps) = (Bands { shape: levels.shape, rows: 32 }, each(false, true))
  (out, copied) = (io.Folder.open_or_create("out"), io.Folder.open_or_create("copy"))
  var original = Source.of(samples.in_rgb(levels))
  original.take_as_gray()
  (text, digest) = run(original, cut, out, finds_gaps)
  (expected, _) = run(Source.of(levels), cut, copied, finds_gaps)

  expect digest.sha256 == codec.hex(sha256.sha256(samples.in_rgb(levels).pixels))
  expect text.lines()[..2] == ["Picture: 64x128 rgb, taken as gray", "SHA-256: {digest.sha256}"]
  expect text.lines()[2..] == expected.lines()[2..] and text.contains("Region 1")
  expect out.read("map.png") == copied.read("map.png")
  for layers in ["planes", "alternating"] {
    expect out.list_names(layers) == copied.list_names(layers)
    for name in out.list_names(layers) {
      expect out.read("{layers}/{name}") == copied.read("{layers}/{name}")
    }
  }
}
