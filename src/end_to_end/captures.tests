// Writes captures into coin/ on the simulated machine.
import server/scenarios { write_file }
import /src/light { Direction }
import /src/rigs
import /src/slow_model { Rgb }

// How a photograph is stored. A gray one has its pixels' red.
pub data Format { is_gray: Bool = false, white: Int = 255 }

// Writes coin/lamps.lp and each photograph that it names, in each of the formats in turn. Takes the
// photographs' pixels by rows, and returns them as the program should read them.
pub fn write_capture(
  lamp_file: Str,
  width: Int,
  photographs: [List<Rgb>],
  formats: [Format] = [Format {}],
) -> List<List<Rgb>> {
  write_file("coin/lamps.lp", lamp_file)
  names = lamp_file.lines()[1..].map(line => line.cut(' ').0)
  List.filled_by(names.size, i => {
    write_photograph("coin/{names[i]}", width, photographs[i], formats[i % formats.size])
  })
}

// A deep sample gets low bits that differ from pixel to pixel.
fn write_photograph(path: Str, width: Int, shown: [Rgb], format: Format) -> List<Rgb> {
  Format { is_gray, white } = format
  var file = "P{if is_gray { 5 } else { 6 }}\n{width} {shown.size / width}\n{white}\n".into_bytes()
  var seen = copy shown
  for at, rgb in shown {
    for c in 0..(if is_gray { 1 } else { 3 }) {
      sample = min((Int(rgb[c]) * 256 + at * 37 % 256) * white / (255 * 256), white)
      if white > 255 { file.put_be16(u16(sample)) } else { file.push(u8(sample)) }
      seen[at][c..].fill(u8((sample * 255 + white / 2) / white))
    }
  }

  write_file(path, file)
  seen
}

pub fn grays(levels: [u8]) -> List<Rgb> { levels.map(level => [level; 3]) }

// A bronze dome of 19 x 18 pixels, so that it has four tiles and three of them are partial. The
// pixel at the bottom right is a pit that only the first lamp reaches.
pub fn coin_under(lamp: Direction, number: Int) -> List<Rgb> {
  List.filled_by(19 * 18, at => {
    (x, y) = (at % 19, at / 19)
    facing = 120 + 6 * ((x - 9) * lamp.u - (y - 9) * lamp.v) / light.unit
    level = if (x, y) == (18, 17) and number > 0 { 0 } else { facing }
    [u8(level * 5 / 4), u8(level), u8(level * 3 / 4)]
  })
}

pub fn write_coin(rig: [Direction]) {
  _ = write_capture(rigs.lamp_file(rig), 19, List.filled_by(rig.size, i => coin_under(rig[i], i)))
}
