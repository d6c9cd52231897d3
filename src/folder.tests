import system { FakeDisk }
import ./png_files { PngFiles }
import ./samples

with Fs, Disk, FileInfo, FileControl = FakeDisk.new()

// The lock only keeps out other runs of this program.
test "a file that another program saves during the run isn't overwritten" {
  picture = samples.noise(9, 3, :gray, 1)
  out = io.Folder.open_or_create("out")
  _lock = reserve(out)
  pngs = PngFiles.create(out, bands.of(picture.shape))
  for name in ["map.png", "report.txt", "manifest.json"] {
    io.open_to_write("out/{name}").add("mine")
  }

  expect pngs.publish([pngs.write_layers(0, picture)], [1]) fails io.Error { reason: :exists, .. }

  expect save_report(out, "text") fails io.Error { reason: :exists, .. }
  expect save_manifest(out, Source.of(picture), Fingerprint { sha256: "ab" }) fails io.Error {
    reason: :exists,
    ..,
  }

  for name in ["map.png", "report.txt", "manifest.json"] { expect out.read(name) == "mine".bytes }
}

test "a manifest keeps its checkpoints" (checkpoints: List<u8>) {
  out = io.Folder.open_or_create("out")
  digest = Fingerprint { sha256: "ab", checkpoints }
  save_manifest(out, Source.of(samples.noise(1, 1, :gray, 1)), digest)
  expect read_manifest(out).fingerprint() == digest
}

test "a manifest is as earlier versions wrote it, unless its picture was taken as gray" {
  var original = Source.of(samples.in_rgb(samples.noise(2, 1, :gray, 1)))
  (as_is, taken) = (io.Folder.open_or_create("as_is"), io.Folder.open_or_create("taken"))
  save_manifest(as_is, original, Fingerprint { sha256: "ab" })
  original.take_as_gray()
  save_manifest(taken, original, Fingerprint { sha256: "ab" })

  start = `{"shape":{"width":2,"height":1,"format":"rgb"},"header":"","sha256":"ab"`
  expect as_is.read_text("manifest.json") == start + "}\n"
  expect taken.read_text("manifest.json") == start + `,"taken_as":"gray"}` + "\n"
  expect read_manifest(as_is).plane_shape().format is :rgb
  expect read_manifest(taken).plane_shape().format is :gray
}

test "a manifest that takes anything but RGB as anything but gray is damaged" {
  (format, taken_as) = (each(Format.all), each(Format.all))
  if format is :rgb and taken_as is :gray { return }
  shape = json.encode(Shape { width: 2, height: 1, format })
  out = io.Folder.open_or_create("out")
  out.save(
    "manifest.json",
    "\{\"shape\":{shape},\"header\":\"\",\"sha256\":\"\",\"taken_as\":\"{taken_as.name}\"}",
  )

  expect read_manifest(out) fails DamagedManifest {}
}
