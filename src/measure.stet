// Compares a packed file with its photographs. It's given only the file's bytes, and draws them by
// the same code as `show`, so nothing that the fit knew and the file lost can flatter the result.
import cores
import printf
import ./capture { Capture }
import ./lamps { Lamp }
import ./netpbm { Dimensions }
import ./packed
import ./pixels { Tile, lanes }
import ./render
import ./shading { Light }

// How far a picture is from a photograph, over the red, green and blue of every pixel.
data Difference { squares: Int = 0, worst: u8 = 0 }

data Tally { differences: List<Difference>, poor: Int, plain: Int }

pub type Report { dimensions: Dimensions, file_size: Size, names: List<Text>, tally: Tally }

pub fn report(bytes: [u8], photos: Capture, rig: [Lamp]) -> Report {
  header = packed.decode_header(bytes, bytes.size) catch _ { panic("the file was just packed") }
  tallies = cores.map(packed.band_numbers(photos.dimensions), number => {
    tiles = bytes[header.band_offset(number)..header.band_offset(number + 1)]
    tally_band(header, tiles, number, photos, rig) catch packed.Unreadable(_) {
      panic("the file was just packed")
    }
  })

  var tally = Tally { differences: List.filled(rig.size, Difference {}), poor: 0, plain: 0 }
  for part in tallies { tally.add(part) }
  names = rig.map(lamp => lamp.photograph)
  Report { dimensions: photos.dimensions, file_size: bytes.size, names, tally }
}

fn tally_band(
  header: packed.Header,
  tiles: [u8],
  number: Int,
  photos: Capture,
  rig: [Lamp],
) -> Tally {
  band = header.band(number, tiles)
  var picture = List.filled(3 * band.width * band.height, u8(0)), differences = List<Difference>()
  for i, lamp in rig {
    render.draw(band, :lit(Light.new(header.weights(lamp.direction))), edit picture)
    differences.push(compare(picture, photos.photographs[i].read_band(number)))
  }

  var tally = Tally { differences, poor: 0, plain: 0 }, tile = Tile {}
  for left in 0..band.width by lanes {
    band.tile(left / lanes).unpack(edit tile)
    for y in 0..band.height {
      for flags in tile.flags[y * lanes..y * lanes + min(lanes, band.width - left)] {
        tally.poor += Int(flags == pixels.poor_flag)
        tally.plain += Int(flags == pixels.plain_flag)
      }
    }
  }

  tally
}

fn Tally.add(edit self, other: Tally) {
  for i, difference in other.differences { @differences[i].add(difference) }
  @poor += other.poor
  @plain += other.plain
}

fn Difference.add(edit self, other: Difference) {
  @squares += other.squares
  @worst = max(@worst, other.worst)
}

// The squares of this many bytes add up to less than 2^32.
const block_size = 1 << 16

simd fn compare(picture: [u8], photograph: [u8]) -> Difference {
  require picture.size == photograph.size

  var total = Difference {}
  for start in 0..picture.size by block_size {
    var squares = u32(0), worst = u8(0)
    for i in start..min(start + block_size, picture.size) {
      gap = max(picture[i], photograph[i]) - min(picture[i], photograph[i])
      squares += u32(gap) * u32(gap)
      worst = max(worst, gap)
    }

    total.add(Difference { squares, worst })
  }

  total
}

pub fn Report.text(self) -> Text {
  pixel_count = @dimensions.width * @dimensions.height
  var text = "   rms  worst  photograph\n"
  for i, difference in @tally.differences {
    rms = (F64(difference.squares) / F64(3 * pixel_count)).sqrt().to_fixed(2)
    worst = "{difference.worst}"
    text.add("{rms.pad_start(6)} {worst.pad_start(6)}  {printf.replace_control_chars(@names[i])}\n")
  }

  bytes_each = (F64(@file_size) / F64(pixel_count)).to_fixed(2)
  text.add("\n{@dimensions} pixels in {@file_size.with_commas()} bytes, {bytes_each} for each\n")
  for (label, count) in [("poor fits", @tally.poor), ("plain pixels", @tally.plain)] {
    percent = (100.0 * F64(count) / F64(pixel_count)).to_fixed(1)
    text.add("{label}: {count.with_commas()} ({percent}%)\n")
  }

  text
}

expect compare([10, 0, 7], [7, 4, 7]) == Difference { squares: 25, worst: 4 }

test "black against white, over more than one block" {
  size = 2 * block_size + 1
  expect compare(List.filled(size, u8(0)), List.filled(size, u8(255)))
    == Difference { squares: size * 255 * 255, worst: 255 }
}
