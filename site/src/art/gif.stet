// Writes a looping GIF with a palette of 16 colors.

pub const palette_size = 16

const color_bits = 4
const clear_code = palette_size
const end_code = palette_size + 1
const most_codes = 4096

pub type Gif { width: u16, height: u16, bytes: List<u8> }

// Each color is 0xRRGGBB.
pub fn Gif.new(width: u16, height: u16, palette: [u32]) -> Gif {
  require palette.size <= palette_size

  var bytes = concat(["GIF89a"])
  bytes.put_le16(width)
  bytes.put_le16(height)
  bytes.extend([0xF3, 0, 0])  // One palette of 16 colors follows, for all the frames.
  for i in 0..palette_size {
    color = palette.get(i) else 0
    bytes.extend([u8.wrap(color >> 16), u8.wrap(color >> 8), u8.wrap(color)])
  }

  // This block makes it repeat for ever.
  bytes.extend([0x21, 0xFF, 11])
  bytes.extend("NETSCAPE2.0")
  bytes.extend([3, 1, 0, 0, 0])
  Gif { width, height, bytes }
}

// Each pixel is a place in the palette, row by row.
pub fn Gif.add_frame(edit self, pixels: [u8], hundredths_of_a_second: u16) {
  require pixels.size == Int(@width) * @height and not pixels.is_empty()

  @bytes.extend([0x21, 0xF9, 4, 0])
  @bytes.put_le16(hundredths_of_a_second)
  @bytes.extend([0, 0])

  // The frame starts at the top left corner, and covers the whole picture.
  @bytes.extend([0x2C, 0, 0, 0, 0])
  @bytes.put_le16(@width)
  @bytes.put_le16(@height)
  @bytes.extend([0, color_bits])
  for block in compressed(pixels).chunks(255) {
    @bytes.push(u8(block.size))
    @bytes.extend(block)
  }

  @bytes.push(0)
}

pub fn Gif.finished(self) -> List<u8> { @bytes + [0x3B] }

// This is LZW, which gives a code to each run of pixels that it meets, for use when it meets it
// again.
fn compressed(pixels: [u8]) -> List<u8> {
  var out = CodeWriter {}

  // For each run and each color, this has the code of the run that's one pixel longer, or else 0.
  var longer = List.filled(most_codes * palette_size, u16(0))
  var next_code = end_code + 1, run = Int(pixels[0])
  out.put(clear_code, next_code)
  for pixel in pixels[1..] {
    slot = run * palette_size + pixel
    if longer[slot] != 0 {
      run = longer[slot]
      continue
    }

    out.put(run, next_code)
    run = pixel
    if next_code < most_codes {
      longer[slot] = u16(next_code)
      next_code += 1
    } else {
      out.put(clear_code, next_code)
      longer.fill(0)
      next_code = end_code + 1
    }
  }

  out.put(run, next_code)
  out.put(end_code, min(next_code + 1, most_codes))
  out.bytes + [u8(out.waiting)]
}

// It packs codes with their lowest bits first.
type CodeWriter { bytes: List<u8> = [], waiting: u32 = 0, waiting_bits: Int = 0 }

// A code takes just enough bits to tell apart all those that have been given out so far.
fn CodeWriter.put(edit self, code: Int, code_count: Int) {
  var width = color_bits + 1
  while (1 << width) < code_count { width += 1 }
  @waiting |= u32(code) << @waiting_bits
  @waiting_bits += width
  while @waiting_bits >= 8 {
    @bytes.push(u8.wrap(@waiting))
    @waiting >>= 8
    @waiting_bits -= 8
  }
}
