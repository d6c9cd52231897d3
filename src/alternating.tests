import ./picture { Format }
import ./samples { SmallSide }

type Height = Int where 1 <= it <= 5

fn separate(picture: Picture, phase: Phase) -> Picture? {
  shape = try phase.shape_in(picture.shape)
  size = shape.row_size()
  var pixels = List.filled(shape.height * size, u8(0))
  for y in 0..shape.height {
    phase.fill_row(picture, y, edit pixels[y * size..(y + 1) * size])
  }

  Picture { shape, pixels }
}

test "the four phases, worked by hand" {
  picture = Picture {
    shape: Shape { width: 3, height: 3, format: :gray },
    pixels: "abcdefghi".bytes,
  }

  parts = all_phases().filter_map(phase => separate(picture, phase)?.pixels)
  expect parts.join("|") == "acgi|bh|df|e".bytes
}

test "the phases have every pixel once, in its place" (
  width: SmallSide,
  height: Height,
  format: Format,
  seed: u64,
) {
  picture = samples.noise(width, height, format, seed)
  parts = all_phases().map(phase => separate(picture, phase))
  expect parts.sum(part => part?.pixels.size else 0) == picture.pixels.size

  woven = samples.draw(width, height, format, (x, y, channel) => {
    part = parts[y % 2 * 2 + x % 2] else panic("a pixel has no phase")
    samples.sample_at(part, x / 2, y / 2, channel)
  })

  expect woven == picture
}
