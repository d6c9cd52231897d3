fn parse(file: Str) -> Picture { from_netpbm(file.bytes) }

test "a PPM file's header is kept apart from its pixels" {
  picture = parse("P6 # a comment\r\n#\n2\t1 255\nabcdef")
  expect picture.shape == Shape { width: 2, height: 1, format: :rgb }
  expect picture.header == "P6 # a comment\r\n#\n2\t1 255\n".bytes
  expect picture.row(0) == "abcdef".bytes
}

test "pixels that look like whitespace or a comment are still pixels" {
  picture = parse("P5\n2 2\n255\n\n #\n")
  expect picture.row(0) == "\n ".bytes and picture.row(1) == "#\n".bytes
}

test "other files are refused" {
  expect parse(each("", "P", "P3 1 1 255\n0 0 0", "GIF89a")) fails :not_netpbm
  expect parse(each("P5 1 1 15\na", "P5 1 1 65535\naa")) fails :not_eight_bits
}

test "a bad header is refused" {
  file = each(
    "P5",
    "P51 1 255\na",
    "P5 0 1 255\n",
    "P5 1 0 255\n",
    "P5 1 -1 255\na",
    "P5 1 # 1 255 a",
    "P5 1 1 255",
    "P5 1 1 255aa",
    "P5 2147483648 1 255\na",
    "P5 99999999999999999999 1 255\na",
  )

  expect parse(file) fails :bad_header
}

test "missing or extra pixels are refused" {
  expect parse("P5 2 1 255\na") fails :wrong_size(_, 1)
  expect parse("P5 2 1 255\nabc") fails :wrong_size(_, 3)
  expect parse("P6 2147483647 2147483647 255\na") fails :wrong_size(_, 1)
  expect from_raw([1, 2, 3], Shape { width: 1, height: 1, format: :rgba }) fails :wrong_size(_, 3)
}
