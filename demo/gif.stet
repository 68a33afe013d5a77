// Writes an animated GIF that loops, at 50 frames a second.

const clear_code = 256
const end_code = 257
const code_limit = 4096

pub type Gif { width: u16, height: u16, bytes: List<u8> }

// Each color is 0xRRGGBB.
pub fn Gif.new(width: u16, height: u16, colors: [u32; 256]) -> Gif {
  var bytes = copy "GIF89a".bytes
  bytes.put_le16(width)
  bytes.put_le16(height)
  bytes.extend([0xf7, 0, 0])  // A table of 256 colors follows.
  for color in colors { bytes.extend(color.be_bytes()[1..]) }

  bytes.extend(concat([[0x21, 0xff, 11], "NETSCAPE2.0", [3, 1, 0, 0, 0]]))  // Loop forever.
  Gif { width, height, bytes }
}

pub fn Gif.add_frame(edit self, pixels: [u8]) {
  require pixels.size == Int(@width) * @height

  @bytes.extend([0x21, 0xf9, 4, 0, 2, 0, 0, 0])  // Show it for two hundredths of a second.
  @bytes.extend([0x2c, 0, 0, 0, 0])              // It starts at the top left.
  @bytes.put_le16(@width)
  @bytes.put_le16(@height)
  @bytes.extend([0, 8])  // It uses the file's colors, and a pixel has 8 bits.
  for block in compress(pixels).chunks(255) {
    @bytes.push(u8(block.size))
    @bytes.extend(block)
  }

  @bytes.push(0)
}

pub fn Gif.finish(take self) -> List<u8> { @bytes + [0x3b] }

type CodeWriter { bytes: List<u8> = [], pending: Int = 0, pending_bits: Int = 0 }

// A code has as many bits as the highest one that's defined so far.
fn CodeWriter.put(edit self, code: Int, highest: Int) {
  @pending |= code << @pending_bits
  @pending_bits += highest.bit_width()
  while @pending_bits >= 8 {
    @bytes.push(u8.wrap(@pending))
    @pending >>= 8
    @pending_bits -= 8
  }
}

// LZW gives a new code to each run of pixels that's one longer than a run that it has a code for.
fn compress(pixels: [u8]) -> List<u8> {
  var out = CodeWriter {}, codes = Map<(Int, u8), Int>()
  var run = Int(pixels.first() else return [])
  out.put(clear_code, end_code)
  for pixel in pixels[1..] {
    if codes.get((run, pixel)) is some(longer) {
      run = longer
      continue
    }

    highest = end_code + codes.size
    out.put(run, highest)
    if highest + 1 < code_limit {
      codes[(run, pixel)] = highest + 1
    } else {
      out.put(clear_code, highest)
      codes.clear()
    }

    run = pixel
  }

  out.put(run, end_code + codes.size)
  out.put(end_code, min(end_code + codes.size + 1, code_limit - 1))
  if out.pending_bits > 0 { out.bytes.push(u8(out.pending)) }
  out.bytes
}
