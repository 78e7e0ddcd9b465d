// Pictures, and the binary PPM files that they're sent as.
import ./grid { Side }

// Three bytes for each pixel, row by row.
pub data Bitmap { width: Size, height: Size, rgb: List<u8> } where rgb.size == width * height * 3

// Mid gray stands for what nobody has drawn.
pub fn Bitmap.blank(width: Size, height: Size) -> Bitmap {
  Bitmap { width, height, rgb: List.filled(width * height * 3, u8(128)) }
}

fn Bitmap.offset(self, x: Size, y: Size) -> Size { (y * @width + x) * 3 }

// Whether this is, byte for byte, the rectangle of `whole` whose corner is at `left` and `top`.
pub spec fn Bitmap.is_part_of(self, whole: Bitmap, left: Int, top: Int) -> Bool {
  0 <= left
    and left + @width <= whole.width
    and 0 <= top
    and top + @height <= whole.height
    and every y in 0..@height {
      every at in 0..@width * 3 {
        @rgb.get(y * @width * 3 + at) == whole.rgb.get(((top + y) * whole.width + left) * 3 + at)
      }
    }
}

pub fn Bitmap.crop(self, left: Size, top: Size, width: Size, height: Size) -> Bitmap {
  require left + width <= @width, top + height <= @height
  claim result.width == width and result.height == height and result.is_part_of(self, left, top)

  var rgb = List<u8>()
  for y in top..top + height {
    invariant rgb.size == (y - top) * width * 3

    rgb.extend(@rgb[@offset(left, y)..@offset(left + width, y)])
  }

  Bitmap { width, height, rgb }
}

pub fn Bitmap.paste(edit self, piece: Bitmap, left: Size, top: Size) {
  require left + piece.width <= @width, top + piece.height <= @height

  for y in 0..piece.height {
    start = @offset(left, top + y)
    for at, byte in piece.rgb[piece.offset(0, y)..piece.offset(0, y + 1)] {
      @rgb[start + at] = byte
    }
  }
}

// The pixels within `depth` of this side.
pub fn Bitmap.strip(self, side: Side, depth: Size) -> Bitmap {
  match side {
    :north => @crop(0, 0, @width, depth)
    :east => @crop(@width - depth, 0, depth, @height)
    :south => @crop(0, @height - depth, @width, depth)
    :west => @crop(0, 0, depth, @height)
  }
}

// A blank tile with a margin of `depth`, which has each strip on its side.
pub fn canvas(tile_size: Size, depth: Size, strips: [(Side, Bitmap)]) -> Bitmap {
  var sheet = Bitmap.blank(tile_size + 2 * depth, tile_size + 2 * depth)
  for (side, strip) in strips {
    match side {
      :north => sheet.paste(strip, depth, 0)
      :east => sheet.paste(strip, depth + tile_size, depth)
      :south => sheet.paste(strip, depth, depth + tile_size)
      :west => sheet.paste(strip, 0, depth)
    }
  }

  sheet
}

pub fn ppm_header(width: Int, height: Int) -> Text { "P6\n{width} {height}\n255\n" }

pub fn Bitmap.to_ppm(self) -> List<u8> { concat([ppm_header(@width, @height), @rgb]) }

// Returns none unless the file is one binary PPM picture, with samples from 0 to 255.
pub fn Bitmap.from_ppm(file: [u8]) -> Bitmap? {
  (width, after_width) = try header_number(try file.strip_prefix("P6"))
  (height, after_height) = try header_number(after_width)
  (brightest, rest) = try header_number(after_height)

  // Just one space ends the header, since the pixels may look like more of them.
  if brightest != 255 or not (try rest.first()).is_space() { return none }
  if rest.size - 1 != Int(width) * height * 3 { return none }
  Bitmap { width, height, rgb: copy rest[1..] }
}

const digits = ascii_set("0123456789")

// Skips spaces and comments, and returns the next number with the bytes that follow it.
fn header_number(bytes: [u8]) -> (u16, [u8])? {
  var rest = bytes.trim_start()
  while rest.starts_with("#") { rest = rest[rest.find_or_end('\n')..].trim_start() }
  end = rest.skip(0, digits)
  (try u16.of(try rest[..end].to_u64()), rest[end..])
}
