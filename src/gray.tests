import ./samples { SmallSide }

test "a black-and-white picture has its gray copy's levels, and comes back from them" (
  width: SmallSide,
  height: SmallSide,
  seed: u64,
) {
  levels = samples.noise(width, height, :gray, seed)
  rgb = samples.in_rgb(levels)
  expect find_color(rgb.pixels) is none
  expect from_rgb(rgb) == levels
  expect to_rgb(levels.pixels) == rgb.pixels
}

test "the first pixel with any color is found, wherever it is" {
  var pixels = samples.in_rgb(samples.noise(70, 1, :gray, 1)).pixels
  at = each(0..pixels.size)
  pixels[at] ^= 1
  expect find_color(pixels) == at / 3

  pixels[pixels.size - 1] ^= 2
  expect find_color(pixels) == at / 3
}
