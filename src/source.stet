// The file that's inspected. A large one stays on the disk, and is read a part at a time.
import io
import system
import ./bands { Bands }
import ./file_parts
import ./gray
import ./picture { Picture, Shape }

// A file of up to this size is read whole. That includes those in /proc and /sys, whose sizes are
// wrong. A larger one's header is looked for in this many bytes.
const first_read = 1 << 16

// How many pixels are in memory at a time, as a file is searched for color.
const searched_pixels = 1 << 16

// The file is `header` followed by the pixels. `shape` is the file's, even if it's taken as gray.
pub type Source {
  pub readonly shape: Shape,
  pub readonly header: List<u8>,
  pub readonly is_taken_as_gray: Bool = false,
  pixels: Pixels,
}
  claim if @is_taken_as_gray { @shape.format is :rgb }

// `opened` is from before the header was read.
type Pixels = in_memory(List<u8>) | on_disk(io.File, opened: io.Stat)

// The source is a file with these contents. For one on the disk, that's as far as its reads show.
pub spec fn Source.has(self, contents: [u8]) -> Bool { @fits(contents) and @has_read(contents) }

// The header and the shape account for every byte of the contents.
pub spec fn Source.fits(self, contents: [u8]) -> Bool {
  contents.size == @header.size + @shape.byte_count()
    and contents[..@header.size] == @header
    and if @pixels is :in_memory(pixels) { pixels == contents[@header.size..] }
}

pub spec fn Source.has_read(self, contents: [u8]) -> Bool {
  if @pixels is :on_disk(file, _) { file_parts.holds(file.name, contents) }
}

pub fn Source.of(take picture: Picture) -> Source {
  claim result.pixels is :in_memory(_) and result.fits((old picture).header + (old picture).pixels)

  Picture { shape, header, pixels } = take picture
  Source { shape, header, pixels: :in_memory(pixels) }
}

// Opens standard input if there's no path. `raw_shape` is for pixels that have no header.
pub fn open(path: Path?, raw_shape: Shape?) -> Source {
  claim never uses files except [files.read]

  // A file that's accepted keeps every byte, whether it's read whole or left on the disk.
  claim if succeeds and result.pixels is :in_memory(_) {
    any io.Reader.read_all(_, _) returned contents { result.fits(contents) }
  }

  claim every contents: List<u8> {
    if succeeds and result.pixels is :on_disk(_, _) and result.has_read(contents) {
      result.fits(contents)
    }
  }

  opened = if path is some(named) { io.open(named) } else { io.open_stdin() }
  some(file) = take opened else return read_whole(io.stdin(), raw_shape)
  stat = file.stat()
  (shape, header) =
    peek(file, stat, raw_shape) else return read_whole(file.into_reader(), raw_shape)
  Source { shape, header, pixels: :on_disk(file, stat) }
}

// Returns the shape and the header of a large file, or fails with what's wrong with it. Returns
// none if it has to be read whole.
fn peek(file: io.File, stat: io.Stat, raw_shape: Shape?) -> (Shape, List<u8>)? {
  claim every contents: List<u8> {
    if succeeds
        and result is some((shape, header))
        and file_parts.holds(file.name, contents)
        and stat.size == contents.size {
      contents.size == header.size + shape.byte_count()
        and contents[..header.size] == header
        and match raw_shape {
          some(given) => shape == given and header.size == 0
          none => contents.size > first_read
            and picture.read_header(contents[..first_read]) == (shape, header.size)
        }
    }
  }

  if stat.kind is not :file or stat.size <= first_read { return none }
  start = try file.read_exact(0, first_read)
  (shape, header_size) = try read_start(start, raw_shape)
  if stat.size - header_size != shape.byte_count() {
    check_unchanged(file, stat)  // The size may be an earlier version's.
    fail picture.Unreadable.wrong_size(shape, stat.size - header_size)
  }

  (shape, copy start[..header_size])
}

// Returns the shape and the header's size, or none if the header is longer than `start`.
inline fn read_start(start: [u8], raw_shape: Shape?) -> (Shape, Size)? {
  if raw_shape is some(shape) { return (shape, 0) }
  if picture.ends_in_header(start) { return none }
  picture.read_header(start)
}

fn read_whole(take reader: io.Reader, raw_shape: Shape?) -> Source {
  claim if succeeds {
    result.pixels is :in_memory(_)
      and any io.Reader.read_all(_, _) returned contents { result.fits(contents) }
  }

  file = read_enough(reader, raw_shape)
  shape = raw_shape else return Source.of(picture.from_netpbm(file))
  Source.of(picture.from_raw(file, shape))
}

// Returns all of the input, but fails as soon as a large one is seen not to be the picture.
fn read_enough(take reader: io.Reader, raw_shape: Shape?) -> List<u8> {
  claim if succeeds { io.Reader.read_all(_, _) returned result }

  if reader.fill(first_read + 1) <= first_read { return reader.read_all() }
  start = reader.buffered()[..first_read]
  (shape, header_size) = read_start(start, raw_shape) else return reader.read_all()
  size = Size.of(header_size + shape.byte_count()) else system.no_limit
  reader.read_all(size) catch io.Error { reason: :too_large, .. } {
    fail picture.Unreadable.too_long(shape)
  }
}

pub fn Source.size(self) -> Size { @header.size + @shape.height * @shape.row_size() }

// Fills `part` with the file's bytes from `at` on, which may include the header.
pub fn Source.read(self, at: Size, edit part: [u8]) {
  require at + part.size <= @size()
  claim never uses files except [files.read]
  claim every contents: List<u8> {
    if succeeds and @has(contents) { file_parts.is_part(contents, at, part) }
  }

  match @pixels {
    :on_disk(file, _) => if not file_parts.read(file, at, edit part) { fail file.error(:changed) }
    :in_memory(pixels) => {
      of_header = @header[min(at, @header.size)..min(at + part.size, @header.size)]
      part[..of_header.size].copy_from(of_header)
      edit rest = part[of_header.size..]
      rest.copy_from(pixels[max(at - @header.size, 0)..][..rest.size])
    }
  }
}

pub spec fn Source.is_picture(self, whole: Picture) -> Bool {
  whole.shape == @shape and whole.header == @header and @has(whole.header + whole.pixels)
}

// From here on, an RGB picture's bands are gray. One that has any color is refused, since its
// planes couldn't recombine (rule 1 of NOTES.md).
pub fn Source.take_as_gray(edit self) {
  require @shape.format is not :rgba
  claim never uses files except [files.read]
  claim identical(self, Source { ..old self, is_taken_as_gray: @is_taken_as_gray })
  claim if succeeds { @is_taken_as_gray == (@shape.format is :rgb) }
  claim every whole: Picture {
    if @shape.format is :rgb and @is_picture(whole) {
      if gray.is_black_and_white(whole.pixels) { never fails picture.Unreadable } else { fails }
    }
  }

  if @shape.format is :gray { return }
  if @while_unchanged(() => @find_color()) is some(first) {
    fail picture.Unreadable.has_color(first % @shape.width, first / @shape.width)
  }

  @is_taken_as_gray = true
}

// Returns the number of the first pixel that has any color.
fn Source.find_color(self) -> Size? {
  require @shape.format is :rgb
  claim every whole: Picture {
    if succeeds and @is_picture(whole) { (result is none) == gray.is_black_and_white(whole.pixels) }
  }

  count = @shape.width * @shape.height
  var buffer = List.filled(3 * min(searched_pixels, count), u8(0)), done: Size = 0
  while done < count {
    invariant every whole: Picture {
      if @is_picture(whole) {
        every i in 0..done { gray.is_gray_at(whole.pixels, i) }
      }
    }

    edit part = buffer[..3 * min(searched_pixels, count - done)]
    @read(@header.size + 3 * done, edit part)
    prove every whole: Picture {
      if @is_picture(whole) {
        every i in done..done + part.size / 3 {
          gray.is_gray_at(whole.pixels, i) == gray.is_gray_at(part, i - done)
        }
      }
    }

    if gray.find_color(part) is some(first) { return done + first }
    done += part.size / 3
  }

  none
}

// The shape of the picture that's inspected, and so of its bands and planes.
pub fn Source.taken_shape(self) -> Shape { gray.taken_shape(@shape, @is_taken_as_gray) }

pub fn Source.band(self, bands: Bands, number: Size) -> Picture {
  claim never uses files except [files.read]
  claim every whole: Picture {
    if succeeds and @is_picture(whole) and not @is_taken_as_gray and bands.shape == @shape {
      bands.is_band(result, number, whole)
    }
  }

  // Rule 11 of NOTES.md: the band is the one that a PGM copy has.
  claim every whole: Picture, pgm: Picture {
    if succeeds
        and @is_picture(whole)
        and @is_taken_as_gray
        and gray.is_copy(pgm, whole)
        and bands.shape == pgm.shape {
      bands.is_band(result, number, pgm)
    }
  }

  if not @is_taken_as_gray { return @read_band(bands, number) }
  gray.from_rgb(@read_band(Bands { ..bands, shape: @shape }, number))
}

fn Source.read_band(self, bands: Bands, number: Size) -> Picture {
  claim every whole: Picture {
    if succeeds and @is_picture(whole) and bands.shape == @shape {
      bands.is_band(result, number, whole)
    }
  }

  shape = bands.shape_of(number)
  var pixels = List.filled(shape.height * shape.row_size(), u8(0))
  @read(@header.size + bands.top(number) * shape.row_size(), edit pixels)
  Picture { shape, pixels }
}

// Each part is read more than once, so this fails if the file has changed between its opening and
// the end of `work`.
pub fn Source.while_unchanged<T: Owned, E>(self, work: fn() -> T fails E | io.Error) -> T {
  done = work()
  if @pixels is :on_disk(file, opened) { check_unchanged(file, opened) }
  done
}

fn check_unchanged(file: io.File, earlier: io.Stat) {
  now = file.stat()
  if now.size != earlier.size or now.modified != earlier.modified { fail file.error(:changed) }
}
