// Reads a light position (.lp) file, as capture domes write it. Its first line is the number of
// photographs, and each of the others is a photograph's name and a vector toward its lamp:
//
//   2
//   coin 01.ppm  0.94 0.00 0.34
//   coin 02.ppm  0.00 0.77 0.64
import ./light { Direction }

pub data Lamp { photograph: Text, direction: Direction }

pub type Invalid =
  | no_count
  | wrong_count(promised: Int, found: Int)
  | bad_line(number: Int)
  | bad_direction(number: Int)

Invalid is Shown {
  fn text(self) -> Text {
    match self {
      :no_count => "the first line has to be the number of photographs"
      :wrong_count(promised, found) => "it promises {promised} photographs, but lists {found}"
      :bad_line(number) => "line {number}: expected a photograph's name, and then X Y Z"
      :bad_direction(number) => "line {number}: the lamp has no direction, or is behind the object"
    }
  }
}

pub fn parse(text: Str) -> List<Lamp> fails Invalid {
  lines = text.trim_prefix("\u{feff}").lines()
  promised = lines.first()?.trim().to_int() else fail :no_count

  var lamps = List<Lamp>()
  for index, line in lines {
    if index > 0 and not line.is_blank() { lamps.push(parse_line(line, index + 1)) }
  }

  if lamps.size != promised { fail :wrong_count(promised, lamps.size) }
  lamps
}

// The numbers are taken from the end, since a name may have spaces in it.
fn parse_line(line: Str, number: Int) -> Lamp fails Invalid {
  (before_z, z) = cut_last_number(line) else fail :bad_line(number)
  (before_y, y) = cut_last_number(before_z) else fail :bad_line(number)
  (name, x) = cut_last_number(before_y) else fail :bad_line(number)
  if name.is_blank() { fail :bad_line(number) }
  direction = light.from_vector(x, y, z) else fail :bad_direction(number)
  Lamp { photograph: name.trim(), direction }
}

fn cut_last_number(text: Str) -> (Str, F64)? {
  word = try text.words().last()
  (text.trim_end().trim_suffix(word), try word.to_float())
}
