import system { FakeDisk }
import ./samples

with Fs, Disk, FileInfo, FileControl = FakeDisk.new()

// The lock only keeps out other runs of this program.
test "a file that another program saves during the run isn't overwritten" {
  picture = samples.noise(9, 3, :gray, 1)
  out = io.Folder.open_or_create("out")
  _lock = reserve(out)
  pictures = Pictures.create(out, bands.of(picture.shape))
  for name in ["map.png", "report.txt", "manifest.json"] {
    io.open_to_write("out/{name}").add("mine")
  }

  expect pictures.publish([pictures.write_layers(0, picture)], [1]) fails io.Error {
    reason: :exists,
    ..,
  }

  expect save_report(out, "text") fails io.Error { reason: :exists, .. }
  expect save_manifest(out, Source.of(picture), Fingerprint { sha256: "ab" }) fails io.Error {
    reason: :exists,
    ..,
  }

  for name in ["map.png", "report.txt", "manifest.json"] { expect out.read(name) == "mine".bytes }
}

test "a manifest keeps its checkpoints" (checkpoints: List<u8>) {
  out = io.Folder.open_or_create("out")
  digest = Fingerprint { sha256: "ab", checkpoints }
  save_manifest(out, Source.of(samples.noise(1, 1, :gray, 1)), digest)
  expect read_manifest(out).fingerprint() == digest
}
