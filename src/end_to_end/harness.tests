// The tests in this folder run the real main on a simulated machine. This is what they share.
import server/scenarios { CommandResult, read_file_bytes, run_command }
import /src/light { Direction }
import /src/main { with_tool }
import ./captures

pub const fit_coin = "fit coin --lamps coin/lamps.lp --out coin.rlt"

// These lack only --out.
pub const fit_command = "fit coin --lamps coin/lamps.lp"

pub const drawing_commands = [
  "show coin.rlt --light 135,20",
  "map coin.rlt",
  "relief coin.rlt --flatten 2",
]

pub fn with_coin(rig: [Direction], scene: fn()) {
  with_tool(() => {
    captures.write_coin(rig)
    scene()
  })
}

// The coin has been packed into coin.rlt when the scene starts.
pub fn with_packed_coin(rig: [Direction], scene: fn()) {
  with_coin(rig, () => {
    expect run_command(fit_coin).exit_code == 0
    scene()
  })
}

pub const few_lamps = "relight: warning: with so few lamps, a shadow or a glint can spoil a pixel: "
  + "use 16 or more\n"

// A weak rig's warnings come before whatever else `fit` has to say.
pub fn refusal(message: Str, warnings: Str = "") -> CommandResult {
  CommandResult { exit_code: 1, stderr: "{warnings}relight: {message}\n" }
}

pub fn bytes_of(path: Str) -> List<u8> { read_file_bytes(path) else panic("{path} wasn't written") }

// Checks that a picture has the program's mark, and returns it as a camera would have written it.
pub fn picture_in(path: Str) -> List<u8> {
  picture = bytes_of(path)
  concat(["P6\n", picture.strip_prefix("P6\n# drawn by relight\n") else panic("it has no mark")])
}

pub fn show(direction: Str) -> List<u8> {
  expect run_command("show coin.rlt --light {direction} --out lit.ppm") == CommandResult {}
  picture_in("lit.ppm")
}

// The report's line for a photograph, worked out from its pixels and a picture's.
pub fn error_line(lit: [u8], original: [u8], number: Int) -> Text {
  gaps = List.filled_by(lit.size, i => (Int(lit[i]) - original[i]).abs())
  rms = (F64(gaps.sum(gap => gap * gap)) / F64(lit.size)).sqrt()
  "{rms.to_fixed(2).pad_start(6)} {"{gaps.max() else 0}".pad_start(6)}  {number}.ppm"
}
