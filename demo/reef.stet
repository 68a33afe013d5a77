// A scene of sixty objects. A school of fish spreads over the whole screen and then bunches up,
// while a submarine, which is essential, passes through it. So does a whale, whose six parts are a
// group, and blink together.
import math { tau }
import sprites { Id, Object, Palette, Shape, Timing }

pub const object_count = 60

// The scene repeats after this many frames.
pub const frame_count = 300

// There's time to load every slot in the vertical blank, and for two writes on each other line.
pub const timing = Timing.uniform(write_cycles: 8, line_cycles: 20, blank_cycles: 256)

// The whale is cut into two rows of three parts.
const whale_columns = 3
const whale_part_height = 11
const whale_part_count = 2 * whale_columns

// No other object has this palette.
pub const whale_palette = 6

type Art = fish | jellyfish | stern | bow | whale

// These are in the order of Art's cases, and the last has a shape for each of its parts.
pub const shapes = [fish_art, jellyfish_art, stern_art, bow_art].map(art => Shape.parse(art))
  + List.filled_by(whale_part_count, part => whale_shape(part))

pub fn is_whale(id: Id) -> Bool { id is 6..=11 }

// Returns the objects of one frame.
pub fn objects_at(frame: Int) -> List<Object> {
  phase = tau * F64(frame) / F64(frame_count)
  List.filled_by(object_count, id => match id {
    0 => submarine(0, :stern, frame, phase)
    1 => submarine(1, :bow, frame, phase)
    2..=5 => jellyfish(id, phase)
    6..=11 => whale(id, id - 6, frame, phase)
    else => fish(id, frame, phase)
  })
}

// It's too wide for one slot, so it's two objects.
fn submarine(half: Int, art: Art, frame: Int, phase: F64) -> Object {
  x = frame % frame_count - 38 + half * sprites.shape_width
  Object { ..object(half, art, x, 104.0 + 40.0 * phase.sin(), palette: 0), is_essential: true }
}

fn jellyfish(id: Int, phase: F64) -> Object {
  y = 106.0 + 95.0 * (phase + 1.7 * F64(id)).sin()
  object(id, :jellyfish, id * 60 - 85, y, palette: 1)
}

fn whale(id: Int, part: Int, frame: Int, phase: F64) -> Object {
  (left, top) = whale_corner(part)
  x = (frame + 30) % frame_count * 31 / 30 - 50 + left
  y = 100.0 - 50.0 * (phase + 0.8).sin() + F64(top)
  Object { ..object(id, :whale, x, y, whale_palette), shape: u8(Int(Art.whale) + part), group: 0 }
}

// Returns where a part begins, in the whale's art.
fn whale_corner(part: Int) -> (Int, Int) {
  (part % whale_columns * sprites.shape_width, part / whale_columns * whale_part_height)
}

fn whale_shape(part: Int) -> Shape {
  (left, top) = whale_corner(part)
  rows = whale_art.lines()[top..][..whale_part_height]
  Shape.parse(rows.map(row => row[left..][..sprites.shape_width]).join("\n"))
}

fn fish(id: Int, frame: Int, phase: F64) -> Object {
  spread = 0.6 + 0.4 * phase.cos()
  depth = spread * 4.4 * (F64(id) - 35.5) + 3.0 * (5.0 * phase + F64(id)).sin()
  x = (id * 113 + frame * (1 + id % 2)) % frame_count - 22
  object(id, :fish, x, 109.0 + depth, palette: 2 + id % 4)
}

fn object(id: Int, art: Art, x: Int, y: F64, palette: Int) -> Object {
  line = y.round().to_int() else panic("the scene's positions are finite")
  Object { id: Id(id), x: i16(x), y: i16(line), shape: u8(Int(art)), palette: Palette(palette) }
}

const fish_art = """
  .......22...
  2....211112.
  22..11211141
  .22111211111
  22..1333333.
  2.....3322..
  """

const jellyfish_art = """
  ...3333...
  .33111133.
  3113111111
  1111111111
  2222222222
  .1.3..3.1.
  .1.3..3.1.
  1..3.3..1.
  1.3..3.1..
  .1.3..3.1.
  ...3..3...
  """

const stern_art = """
  ................
  ................
  ..............22
  .............211
  .............211
  ......2222222111
  3...221111111111
  3.22111144111144
  3211111455411455
  3211111455411455
  3.22111144111144
  3...222111111111
  ......2222222222
  """

const bow_art = """
  .3333..........
  .3.............
  2222...........
  11112..........
  11112..........
  11111222222....
  1111111111122..
  11114411111552.
  411455411115552
  411455411115552
  11114411111552.
  1111111112222..
  22222222222....
  """

const whale_art = """
  ...........................2222222222222........
  ......................22222111111111111122222...
  22.................2221111111111111111111111122.
  2122............22211111111111111111111111111112
  .21122........2211111111111111111111111111111112
  .211112.....221111111111111111111111111111111112
  ..211112...2111111111111111111111111111111111112
  ..2111112221111111111111111111111111115411111112
  ...211111111111111111111111111111111114411111112
  ....21111111111111111111111111111111111111111112
  ....21111111111111111111111111111111111111111112
  ...211111111111111111111111111111111111111111112
  ..2111112211111111111111111111111111121111111112
  ..211112..21111111111111111111111111112222222222
  .211122....221111111111111211111211333333333332.
  .2122........2331111111111211111233333333333332.
  222...........22333333333321111233333333333322..
  ................2233333332111123333333333322....
  ..................222333321112333333332222......
  .....................2222111222222222...........
  ........................21122...................
  ........................222.....................
  """
