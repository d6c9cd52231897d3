import ./picture { Format }
import ./samples { SmallSide }

type Height = Int where 1 <= it <= 3

fn plain_row(picture: Picture, id: PlaneId, y: Int) -> List<u8> {
  var row = List.filled((picture.shape.width + 7) / 8, u8(0))
  for x in 0..picture.shape.width {
    bit = (samples.sample_at(picture, x, y, id.channel) >> id.bit) & 1
    row[x / 8] |= bit << (7 - x % 8)
  }

  row
}

test "the planes, worked by hand" {
  pixels: List<u8> = [0x80, 0x01, 0x81, 0, 0, 0, 0, 0, 0xff]
  planes = split(Picture { shape: Shape { width: 9, height: 1, format: :gray }, pixels })
  expect planes.row(PlaneId { channel: 0, bit: 7 }, 0) == [0b1010_0000, 0b1000_0000]
  expect planes.row(PlaneId { channel: 0, bit: 3 }, 0) == [0b0000_0000, 0b1000_0000]
  expect planes.row(PlaneId { channel: 0, bit: 0 }, 0) == [0b0110_0000, 0b1000_0000]
}

test "each plane has its bit of each pixel" (
  width: SmallSide,
  height: Height,
  format: Format,
  seed: u64,
) {
  picture = samples.noise(width, height, format, seed)
  planes = split(picture)
  for id in all_ids(picture.shape) {
    for y in 0..height { expect planes.row(id, y) == plain_row(picture, id, y) }
  }
}

test "the planes recombine at every width around a block's edges" {
  picture = samples.noise(each(1..140), 2, each(Format.all), 7)
  expect split(picture).join() == picture.pixels
}
