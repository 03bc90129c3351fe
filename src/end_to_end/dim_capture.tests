// Three gray pixels in photographs whose white is 85: an even one, one that only five lamps reach,
// and one that's exactly as dark as `--black 12`.
import server/scenarios { CommandResult, read_file_bytes, run_command, write_file }
import /src/main { with_tool }
import ./captures { Format, grays, write_capture }
import ./harness { bytes_of, fit_coin, fit_command, refusal }

const two_rings = [
  "0.8830 0.3214 0.3420",
  "0.6040 0.7198 0.3420",
  "0.1632 0.9254 0.3420",
  "-0.3214 0.8830 0.3420",
  "-0.7198 0.6040 0.3420",
  "-0.9254 0.1632 0.3420",
  "-0.8830 -0.3214 0.3420",
  "-0.6040 -0.7198 0.3420",
  "-0.1632 -0.9254 0.3420",
  "0.3214 -0.8830 0.3420",
  "0.7198 -0.6040 0.3420",
  "0.9254 -0.1632 0.3420",
  "0.3290 0.4698 0.8192",
  "-0.4698 0.3290 0.8192",
  "-0.3290 -0.4698 0.8192",
  "0.4698 -0.3290 0.8192",
]

const one_ring = [
  "0.5868 0.4924 0.6428",
  "0.3537 0.6795 0.6428",
  "0.0668 0.7631 0.6428",
  "-0.2304 0.7306 0.6428",
  "-0.4924 0.5868 0.6428",
  "-0.6795 0.3537 0.6428",
  "-0.7631 0.0668 0.6428",
  "-0.7306 -0.2304 0.6428",
  "-0.5868 -0.4924 0.6428",
  "-0.3537 -0.6795 0.6428",
  "-0.0668 -0.7631 0.6428",
  "0.2304 -0.7306 0.6428",
  "0.4924 -0.5868 0.6428",
  "0.6795 -0.3537 0.6428",
  "0.7631 -0.0668 0.6428",
  "0.7306 0.2304 0.6428",
]

fn with_dim_capture(positions: [Str], scene: fn()) {
  with_tool(() => {
    var lamp_file = "{positions.size}\n"
    for i, position in positions { lamp_file.add("{i}.pgm {position}\n") }

    // These are stored as 30, 64 and 4.
    photographs = List.filled_by(positions.size, i => grays([90, if i < 5 { 192 } else { 0 }, 12]))
    _ = write_capture(lamp_file, 3, photographs, [Format { is_gray: true, white: 85 }])
    scene()
  })
}

test "a dim capture's report and pictures have a fitted pixel, a plain one and a black one"
    with scenarios {
  var report = "   rms  worst  photograph\n"
  for i in 0..5 { report.add(" 76.52    132  {i}.pgm\n") }
  for i in 5..16 { report.add(" 35.33     60  {i}.pgm\n") }
  report.add("\n3 x 1 pixels in 1,969 bytes, 656.33 for each\n")
  report.add("poor fits: 0 (0.0%)\nplain pixels: 2 (66.7%)\n")
  with_dim_capture(two_rings, () => {
    expect run_command("{fit_coin} --bits 56 --black 12") == CommandResult { stdout: report }
    expect run_command("show coin.rlt --light -3,0,4 --out /dev/stdout")
      == CommandResult { stdout: "P6\n# drawn by relight\n3 1\n255\nZZZ<<<\0\0\0" }
    expect run_command("map coin.rlt --crop 0,0,1,1 --out /dev/stdout")
      == CommandResult { stdout: "P6\n# drawn by relight\n1 1\n255\nZZZ" }
  })
}

test "fit writes nothing if --out is the lamp file, or --bits is too large" with scenarios {
  with_dim_capture(two_rings, () => {
    lamp_file = bytes_of("coin/lamps.lp")
    expect run_command("{fit_command} --out coin/lamps.lp") == refusal("--out is one of the inputs")
    expect bytes_of("coin/lamps.lp") == lamp_file
    expect run_command("{fit_coin} --bits 57")
      == CommandResult { exit_code: 2, stderr: "relight: --bits must be 8 to 56 (see --help)\n" }
    expect read_file_bytes("coin.rlt") is none
  })
}

test "a photograph that's turned on its side is refused, and nothing is written" with scenarios {
  with_dim_capture(two_rings, () => {
    write_file("coin/9.pgm", "P5\n1 3\n85\n@@@")
    expect run_command(fit_coin) == refusal("9.pgm: it's 1 x 3, but 0.pgm is 3 x 1")
    expect read_file_bytes("coin.rlt") is none
  })
}

test "a ring whose positions are rounded is refused, and nothing is written" with scenarios {
  with_dim_capture(one_ring, () => {
    expect run_command(fit_coin) == refusal(
      "these lamps can't determine the polynomial: "
        + "spread them around the object, at two or more heights"
    )
    expect read_file_bytes("coin.rlt") is none
  })
}
