// Makes pictures for the other modules' tests.
import random
import ./picture { Format, Picture, Shape }

// Wide enough for two whole blocks or tiles, and part of a third.
pub type SmallSide = Int where 1 <= it <= 70

// `sample` is given x, y and the channel.
pub fn draw(width: Int, height: Int, format: Format, sample: fn(Int, Int, Int) -> u8) -> Picture {
  var pixels = List<u8>()
  for y in 0..height {
    for x in 0..width {
      for channel in 0..format.channels { pixels.push(sample(x, y, channel)) }
    }
  }

  Picture { shape: Shape { width, height, format }, pixels }
}

pub fn noise(width: Int, height: Int, format: Format, seed: u64) -> Picture {
  var rng = random.new(seed)
  draw(width, height, format, (_, _, _) => u8(rng.below(256)))
}

pub fn sample_at(picture: Picture, x: Int, y: Int, channel: Int) -> u8 {
  picture.pixels[(y * picture.shape.width + x) * picture.shape.format.channels + channel]
}
