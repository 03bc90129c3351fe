// The photographs of one object. Together they may be larger than memory, so they're kept open and
// read a band at a time.
import cores
import io
import ./lamps { Lamp }
import ./netpbm { Channels, Dimensions }
import ./packed
import ./pixels { Extent, Planes, Samples, lanes, tile_pixels }

pub type Unusable { name: Text, problem: Text }

Unusable is Shown {
  fn text(self) -> Text { "{@name}: {@problem}" }
}

pub type Photograph { name: Text, file: io.File, header: netpbm.Header }

pub type Capture { pub readonly dimensions: Dimensions, pub readonly photographs: List<Photograph> }

pub fn path_of(lamp: Lamp, folder: Path) -> Path {
  folder.resolve_inside(lamp.photograph) catch _ {
    fail Unusable { name: lamp.photograph, problem: "it isn't a name inside the folder" }
  }
}

pub fn open(folder: Path, rig: [Lamp]) -> Capture {
  require rig.size > 0

  photographs = rig.map(lamp => open_photograph(lamp.photograph, path_of(lamp, folder)))
  refuse_repeats(photographs)
  dimensions = photographs[0].header.dimensions
  if photographs.first_where(other => other.header.dimensions != dimensions) is some(odd) {
    problem = "it's {odd.header.dimensions}, but {photographs[0].name} is {dimensions}"
    fail Unusable { name: odd.name, problem }
  }

  Capture { dimensions, photographs }
}

// One photograph can't have had two lamps. A file is the same one whatever name or link leads to
// it.
fn refuse_repeats(photographs: [Photograph]) {
  var names = Map<(Int, Int), Text>()
  for photograph in photographs {
    stat = photograph.file.stat()
    if names.get((stat.device, stat.inode)) is some(first) {
      fail Unusable {
        name: photograph.name,
        problem: "it's listed twice, the first time as {first}",
      }
    }

    names[(stat.device, stat.inode)] = photograph.name
  }
}

fn open_photograph(name: Str, path: Path) -> Photograph {
  file = io.open(path)
  header = read_header(file) catch netpbm.Invalid(invalid) {
    fail Unusable { name, problem: invalid.message }
  }

  Photograph { name, file, header }
}

// Also checks that the file has all the rows that its header promises.
fn read_header(file: io.File) -> netpbm.Header {
  file_size = file.size()
  var wanted = 256
  loop {
    start = file.read_exact(0, min(wanted, file_size)) else fail netpbm.Invalid.truncated
    header = netpbm.parse_header(start) catch invalid {
      // Comments can make a header any length.
      if invalid is not :truncated or wanted >= file_size { fail invalid }
      wanted *= 2
      continue
    }

    spare = file_size - header.size - header.dimensions.height * header.row_size()
    if spare < 0 { fail netpbm.Invalid.truncated }
    if spare > 0 and seems_to_go_on(file, header) { fail netpbm.Invalid.stray_ending }
    return header
  }
}

// Whether the header seems to go on where the samples should begin. The first sample may look like
// a blank or a comment too, so this only counts if the file has bytes to spare.
fn seems_to_go_on(file: io.File, header: netpbm.Header) -> Bool {
  file.read_exact(header.size, 1) is some([next]) and (next.is_space() or next == '#')
}

// Reads levels from a place that's counted in pixels. `raw` is scratch space.
fn Photograph.read(self, first_pixel: Int, edit levels: [u8], edit raw: List<u8>) {
  at = @header.size + first_pixel * @header.channels() * @header.sample_size()
  {
    if @header.white == 255 { return @read_bytes(at, edit levels) }

    // A piece at a time stays in the cache.
    for first in 0..levels.size by raw_samples {
      edit part = levels[first..min(first + raw_samples, levels.size)]
      size = part.size * @header.sample_size()
      raw.grow_to(size, 0)
      @read_bytes(at + first * @header.sample_size(), edit raw[..size])
      @header.to_levels(raw[..size], edit part)
    }
  } catch netpbm.Invalid(invalid) {
    fail Unusable { name: @name, problem: invalid.message }
  }
}

const raw_samples = 1 << 16

fn Photograph.read_bytes(self, at: Int, edit into: [u8]) {
  if @file.read_at(at, edit into) < into.size { fail netpbm.Invalid.truncated }
}

// Fails for the first photograph with a bad sample, in the first band that has one.
pub fn Capture.check_samples(self) {
  // A band that failed would cancel the others, which may come before it.
  problems = cores.map(packed.band_numbers(@dimensions), band => {
    @check_band(band) catch Unusable(unusable) { return some(unusable) }
    none
  })

  for problem in problems {
    if problem is some(unusable) { fail unusable }
  }
}

fn Capture.check_band(self, band: Int) {
  var levels = List<u8>(), raw = List<u8>()
  for photograph in @photographs {
    size = packed.rows_in(band, @dimensions) * @dimensions.width * photograph.header.channels()
    levels.grow_to(size, 0)
    photograph.read(band * lanes * @dimensions.width, edit levels[..size], edit raw)
  }
}

// Some neighboring tiles of every photograph, as rows of levels.
pub type Stretch {
  pub readonly max_width: Size,
  width: Size = 0,
  height: Size = 0,
  layouts: List<Layout>,
  is_gray: Bool,
  levels: List<u8>,
  raw: List<u8> = [],
}
  claim @max_width % lanes == 0

// Where a photograph's rows start among the levels, and how many of those each pixel has.
data Layout { start: Size, channels: Channels }

// A vector that's loaded from the last pixels reaches this far past them.
const overhang = 16

// The stretches of a band are of nearly equal widths, and take about `size` bytes at most.
pub fn Stretch.new(photos: Capture, size: Size) -> Stretch {
  channels = photos.photographs.map(photograph => photograph.header.channels())
  (columns, column_size) =
    (packed.tiles_along(photos.dimensions.width), tile_pixels * channels.sum(count => Int(count)))
  max_width = lanes * columns.ceil_div((columns * column_size).ceil_div(size))
  var layouts = List<Layout>(), start = 0
  for count in channels {
    layouts.push(Layout { start, channels: count })
    start += lanes * max_width * count
  }

  Stretch {
    max_width,
    layouts,
    is_gray: not channels.has(3),
    levels: List.filled(start + overhang, 0),
  }
}

pub fn Stretch.read(edit self, photos: Capture, band: Int, left: Int) {
  full_width = photos.dimensions.width
  (@width, @height) = (min(@max_width, full_width - left), packed.rows_in(band, photos.dimensions))
  first_pixel = band * lanes * full_width + left
  for i, photograph in photos.photographs {
    Layout { start, channels } = @layouts[i]
    row_size = @width * channels
    edit rows = @levels[start..start + @height * row_size]
    if @width == full_width {
      photograph.read(first_pixel, edit rows, edit @raw)
    } else {
      for y in 0..@height {
        photograph.read(first_pixel + y * full_width, edit rows.chunk(y, row_size), edit @raw)
      }
    }
  }
}

pub fn Stretch.tile_count(self) -> Int { @width.ceil_div(lanes) }

// Starts to bring a tile of one photograph into the cache. It shares its first bytes' cache lines
// with the tile before.
pub inline fn Stretch.prefetch(self, column: Int, photograph: Size) {
  Layout { start, channels } = @layouts[photograph]
  (last_byte, row_size) =
    (start + (column + 1) * lanes * channels + overhang - 1, @width * channels)
  for y in 0..lanes { @levels.prefetch(last_byte + y * row_size) }
}

// A tile that hangs over the picture's edge is filled with copies of the nearest pixels, which
// leaves its ranges as they are.
pub fn Stretch.gather(self, column: Int, edit samples: Samples) -> Extent {
  require samples.photographs.size == @layouts.size

  left = column * lanes
  extent = Extent { width: min(lanes, @width - left), height: @height }
  samples.is_gray = @is_gray
  for i, layout in @layouts {
    (rows, row_size) = (@levels[layout.start + left * layout.channels..], @width * layout.channels)
    edit planes = samples.photographs[i]
    if extent.width < lanes or extent.height < lanes {
      gather_edge(rows, row_size, layout.channels, extent, edit planes)
    } else if layout.channels == 3 {
      gather_color(rows, row_size, edit planes)
    } else {
      gather_gray(rows, row_size, edit planes[0])
      if not @is_gray { (planes[1], planes[2]) = (planes[0], planes[0]) }
    }
  }

  extent
}

inline fn gather_gray(rows: [u8], row_size: RowSize, edit plane: [u8; tile_pixels]) {
  require rows.size >= (lanes - 1) * row_size + lanes

  for y in 0..lanes {
    plane.chunk(y, lanes).copy_from(rows[y * row_size..y * row_size + lanes])
  }
}

type RowSize = Int where 0 <= it <= 3 * netpbm.max_side

simd fn gather_color(rows: [u8], row_size: RowSize, edit planes: Planes) {
  require rows.size >= (lanes - 1) * row_size + 64

  for y in 0..lanes by 4 {
    var strips = [[u8(0); 64]; 4]
    for row in 0..4 {
      at = (y + row) * row_size
      for x in 0..64 { strips[row][x] = rows[at + x] }
    }

    for color in 0..3 {
      var levels = [u8(0); 64]
      for x in 0..64 { levels[x] = strips[x / lanes][3 * (x % lanes) + color] }
      planes[color][y * lanes..y * lanes + 64].copy_from(levels)
    }
  }
}

fn gather_edge(rows: [u8], row_size: Size, channels: Size, extent: Extent, edit planes: Planes) {
  for y in 0..lanes {
    for x in 0..lanes {
      at = min(y, extent.height - 1) * row_size + min(x, extent.width - 1) * channels
      for color in 0..3 {
        planes[color][y * lanes + x] = rows[at + min(color, channels - 1)]
      }
    }
  }
}
