import ./picture { Format }
import ./samples { SmallSide }
import ./source { Source }

fn put_band(edit list: TileList, whole: Picture, number: Size) {
  band = Source.of(whole).band(list.bands, number)
  list.put(number, tiles.measure(band), proof_only(band))
}

test "bands that come in any order make the whole picture's tiles" (
  width: SmallSide,
  format: Format,
  first: u8,
  is_tall: Bool,
) {
  whole = samples.noise(width, 130, format, 1)
  var list = TileList.new(Bands { shape: whole.shape, rows: if is_tall { 64 } else { 32 } })
  count = list.bands.count()
  for step in reverse 0..count { put_band(edit list, whole, (step + first) % count) }
  expect list.take_all() == tiles.measure(whole)
}

test "a band that's missing isn't taken for flat tiles" {
  whole = samples.noise(9, 70, :gray, 1)
  var list = TileList.new(Bands { shape: whole.shape, rows: 32 })
  missing = each(0..3)
  for number in 0..3 {
    if number != missing { put_band(edit list, whole, number) }
  }

  expect not list.is_complete()
}
