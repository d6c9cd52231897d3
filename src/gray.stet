// Goes between a black-and-white RGB picture, whose three colors are equal in every pixel, and the
// gray picture that has each of those levels once.
import ./picture { Picture, Shape }
import ./planes

pub spec fn is_gray_at(pixels: [u8], i: Int) -> Bool {
  pixels.get(3 * i + 1) == pixels.get(3 * i) and pixels.get(3 * i + 2) == pixels.get(3 * i)
}

pub spec fn is_black_and_white(pixels: [u8]) -> Bool {
  every i in 0..pixels.size / 3 { is_gray_at(pixels, i) }
}

// There's a level for each pixel, which is its red.
pub spec fn are_reds(levels: [u8], pixels: [u8]) -> Bool {
  pixels.size == 3 * levels.size and every i in 0..levels.size { levels[i] == pixels[3 * i] }
}

pub spec fn is_copy(pgm: Picture, rgb: Picture) -> Bool {
  pgm.shape == Shape { ..rgb.shape, format: :gray } and are_reds(pgm.pixels, rgb.pixels)
}

// The shape of the picture that a file is taken for.
pub fn taken_shape(file: Shape, is_taken_as_gray: Bool) -> Shape {
  if is_taken_as_gray { Shape { ..file, format: :gray } } else { file }
}

// Returns the number of the first pixel that has any color.
pub simd fn find_color(pixels: [u8]) -> Size? {
  claim match result {
    none => is_black_and_white(pixels)
    some(first) => first < pixels.size / 3
      and not is_gray_at(pixels, first)
      and every i in 0..first { is_gray_at(pixels, i) }
  }

  for i in 0..pixels.size / 3 {
    if ((pixels[3 * i] ^ pixels[3 * i + 1]) | (pixels[3 * i] ^ pixels[3 * i + 2])) != 0 { return i }
  }

  none
}

pub fn from_rgb(rgb: Picture) -> Picture {
  require rgb.shape.format is :rgb
  claim is_copy(result, rgb)

  Picture { shape: Shape { ..rgb.shape, format: :gray }, pixels: reds(rgb.pixels) }
}

simd fn reds(pixels: [u8]) -> List<u8> {
  require pixels.size % 3 == 0
  claim are_reds(result, pixels)

  var levels = List.filled(pixels.size / 3, u8(0))
  for i in 0..levels.size { levels[i] = pixels[3 * i] }
  levels
}

// Puts each level in all three colors.
pub simd fn to_rgb(levels: [u8]) -> List<u8> {
  claim are_reds(levels, result) and is_black_and_white(result)

  var pixels = List.filled(3 * levels.size, u8(0))
  for i, level in levels {
    pixels[3 * i] = level
    pixels[3 * i + 1] = level
    pixels[3 * i + 2] = level
  }

  pixels
}

// Rule 1 of NOTES.md. The gray planes of a black-and-white picture or band lose nothing.
pub proof fn recombine(rgb: Picture) {
  require rgb.shape.format is :rgb, is_black_and_white(rgb.pixels)
  claim to_rgb(planes.split(from_rgb(rgb)).join()) == rgb.pixels

  planes.recombine(from_rgb(rgb))
}
