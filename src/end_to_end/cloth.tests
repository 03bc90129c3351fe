// Black cloth beside a coin's faint stroke.
import server/scenarios { CommandResult, run_command }
import /src/light { Direction }
import /src/main { with_tool }
import /src/rigs
import /src/slow_model { Rgb }
import ./captures { write_capture }
import ./harness { bytes_of, fit_coin }

// A matte surface that slopes to the right by some degrees.
fn matte(lamp: Direction, brightest: F64, slope: F64) -> u8 {
  (sine, cosine) = (slope.to_radians().sin(), slope.to_radians().cos())
  facing = (F64(lamp.u) * sine + F64(lamp.w) * cosine) / F64(light.unit)
  u8((brightest * facing).round().to_int_clamped(0, 255))
}

// Packs a row of three pixels of black cloth, and then a coin's rim, field, stroke and field.
// Returns the report.
fn fit_edge(noise: u8, slopes: [F64], coin: fn(Direction, F64) -> Rgb) -> Text {
  rig = rigs.aligned_dome([20.0, 35.0, 50.0, 70.0])
  photographs = List.filled_by(rig.size, i => {
    var row = List<Rgb>.filled(3, [0, 0, 0])
    if i == 0 {
      for x in 0..3 { row[x][x] = noise }
    }

    row + slopes.map(slope => coin(rig[i], slope))
  })

  _ = write_capture(rigs.lamp_file(rig), 7, photographs)
  run_command(fit_coin).stdout
}

fn relief_of_edge(boost: Int) -> List<u8> {
  command = "relief coin.rlt --light 180,30 --flatten 0 --boost {boost} --out gray.ppm"
  expect run_command(command) == CommandResult {}
  bytes_of("gray.ppm").last_items(21).chunks(3).map(rgb => rgb[0])
}

test "noise in black cloth doesn't erase a silver coin's faint stroke" with scenarios {
  noise = u8(each(0, 1))
  with_tool(() => {
    report = fit_edge(noise, [18.0, 2.0, 3.0, 2.0], (lamp, slope) => [matte(lamp, 120.0, slope); 3])
    expect relief_of_edge(2) == [0, 0, 0, 1, 112, 104, 112]
    expect report.contains("  2.85      4  1.ppm\n  2.27      3  2.ppm\n")
    expect report.ends_with("poor fits: 0 (0.0%)\nplain pixels: 3 (42.9%)\n")

    // The noise still counts in its photograph's error.
    expect report.contains("  2.30      3  0.ppm\n") == (noise == 1)
  })
}

test "pure black cloth doesn't fade a bronze coin's faint stroke" with scenarios {
  with_tool(() => {
    report = fit_edge(0, [22.0, 2.0, 3.0, 2.0], (lamp, slope) => {
      blue = matte(lamp, 42.0, slope)
      [3 * blue, 2 * blue, blue]
    })

    expect relief_of_edge(7) == [0, 0, 0, 1, 66, 42, 66]
    expect report.contains("  2.25      5  0.ppm\n  1.89      4  1.ppm\n")
    expect report.ends_with("poor fits: 0 (0.0%)\nplain pixels: 3 (42.9%)\n")
  })
}
