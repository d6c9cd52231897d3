import system { FakeDisk }
import ./png
import ./samples

with Fs, Disk, FileInfo, FileControl = FakeDisk.new()

test "whatever fails, a PNG file that has its name is whole" {
  picture = samples.noise(9, 70, :gray, 1)
  out = io.Folder.open_or_create("out")
  simulate(() => {
    _ = run(Source.of(picture), Bands { shape: picture.shape, rows: 32 }, out) catch _ {}
  })

  names: List<(Text, png.Kind)> = [
    ("planes/gray-0.png", :one_bit),
    ("planes/gray-7.png", :one_bit),
    ("map.png", :indexed),
  ]
  for (name, kind) in names {
    if out.exists(name) {
      header = png.Header { width: 9, height: 70, kind }
      expect png.read(out.read(name), header).size == 70 * header.row_size()
    }
  }
}

test "the report is the whole picture's, however the cores take turns with its bands" {
  set_time_limit(120s)
  picture = samples.collage(".z|. |2.")
  surveyed = samples.survey_of(picture)
  findings = report.word_findings(surveyed, regions.find(surveyed))
  out = io.Folder.open_or_create("out")
  simulate(only: [], () => {
    (text, digest) = run(Source.of(picture), Bands { shape: picture.shape, rows: 32 }, out)
    expect text == report.write(picture.shape, digest.sha256, findings)
  })
}
