import codec
import sha256
import ./picture { Picture, Shape }

// This many whole segments, and part of another.
fn file_of(segments: Size) -> Picture {
  shape = Shape { width: segment_size + 1, height: segments, format: :gray }
  var pixels = List.filled(shape.width * shape.height, u8(0))
  for y in 0..shape.height { pixels[y * shape.width] = u8(y + 1) }
  Picture { shape, header: "P5 header".bytes, pixels }
}

test "the hash and the results are the same however the cores take turns" {
  set_time_limit(120s)
  check_in_any_order(file_of(1))
}

test "the same goes for more segments than are read ahead" {
  set_time_limit(120s)
  check_in_any_order(file_of(read_ahead + 2))
}

fn check_in_any_order(picture: Picture) {
  expected = codec.hex(sha256.sha256(picture.header + picture.pixels))
  file = source.Source.of(picture)
  simulate(() => {
    with Hashing = start(file) {
      expect map(file, [1, 2, 3, 4, 5], x => x * x) == [1, 4, 9, 16, 25]
      expect map(file, [7], x => x + 1) == [8]
      expect finish(file).sha256 == expected
    }
  })
}

// Plays the cores' parts by hand, in any order. `reading` has the segments that were claimed.
test "each segment reaches the hash once, in order, with its own bytes" (steps: List<u8>) {
  var progress = Progress { segments: 30 }, reading = List<Size>(), next = 0
  var buffer = List<u8>()
  _ = progress.resume(1)
  for step in steps {
    match step % 4 {
      0 | 1 => if progress.claim_segment() is some(number) { reading.push(number) }
      2 => if not reading.is_empty() {
        number = reading.remove(Int(step / 4) % reading.size)
        progress.hand_in(number, [u8(number)])
      }
      else => if progress.take_segment(edit buffer) is some((number, is_read)) {
        expect number == next and (not is_read or buffer == [u8(next)])
        next += 1
      } else {
        expect next == 30
      }
    }

    expect progress.ready.size <= read_ahead
  }
}
