// These tests run the real main on a simulated machine.
import server/scenarios {
  CommandResult, check_all_or_nothing, main_host, read_file_bytes, run_command, write_file,
}
import random
import sim
import ./end_to_end/captures { Format, coin_under, grays, write_capture }
import ./end_to_end/harness {
  bytes_of, drawing_commands, error_line, few_lamps, fit_coin, fit_command, picture_in, refusal,
  show, with_coin, with_packed_coin,
}
import ./light { Direction }
import ./plain { Quality, Rgb }
import ./rigs
import ./scenes

pub fn with_tool(scene: fn()) { scenarios.run(main, autostart: false, scene) }

test "a packed file's size follows from --bits" with scenarios {
  with_coin(rigs.eight(), () => {
    for (option, bits) in [("", 32), (" --bits 8", 8), (" --bits 56", 56)] {
      expect run_command("{fit_coin}{option}").exit_code == 0
      expect bytes_of("coin.rlt").size == 137 + 4 * (256 * bits / 8 + 40)
    }

    for bits in [7, 57] {
      expect run_command("{fit_coin} --bits {bits}").exit_code == 2
    }
  })
}

test "separate files with equal contents are separate photographs" with scenarios {
  expect_relit(rigs.dome(), [100; 36], [100; 36])
}

test "a pit is flagged, and has its mean color under every light" with scenarios {
  with_packed_coin(rigs.eight(), () => {
    expect run_command("map coin.rlt --out map.ppm") == CommandResult {}
    flagged = picture_in("map.ppm")[13..].chunks(3).map(rgb => rgb[0] != rgb[2])
    expect flagged == List.filled(19 * 18 - 1, false) + [true]
    expect bytes_of("map.ppm").ends_with([0, 90, 255])

    // The one lamp that reaches it gives 173, 139, 104.
    for direction in ["0,90", "0,0", "225,10"] {
      expect show(direction).last_items(3) == [22, 17, 13]
    }
  })
}

test "a crop has to be four whole numbers, with an area" with scenarios {
  command = each(drawing_commands)
  with_tool(() => {
    for crop in ["1,1,1", "1,1,1,1,", "1,,1,1", "0,0,0,1", "0,0,1,00", "-1,0,1,1", "0,0,1.0,1"] {
      result = run_command("{command} --crop {crop} --out part.ppm")
      expect result.exit_code == 2 and result.stderr.contains("must be X,Y,W,H")
    }
  })
}

test "the help says how to get a PNG" with scenarios {
  command = each("--help", "show --help", "map --help", "relief --help")
  with_tool(() => {
    expect run_command(command).stdout.contains("a PNG if its name")
  })
}

test "relief takes its options within their ranges" with scenarios {
  with_packed_coin(rigs.six(), () => {
    for option in ["boost 0", "boost 33", "boost 1.5", "flatten -1", "flatten 257", "light 0,91"] {
      expect run_command("relief coin.rlt --{option} --out gray.ppm").exit_code == 2
      expect read_file_bytes("gray.ppm") is none
    }

    for option in ["boost 1", "boost 32", "flatten 0", "flatten 256", "light -1,0,1"] {
      expect run_command("relief coin.rlt --{option} --out gray.ppm") == CommandResult {}
    }
  })
}

test "a light has to be above the table" with scenarios {
  with_tool(() => {
    for direction in ["45", "0,-1", "0,91", "0,0,0", "1,1,-1", "1,2,3,4", "left,30", "1e999,30"] {
      result = run_command("show coin.rlt --light {direction} --out lit.ppm")
      expect result.exit_code == 2 and result.stderr.contains("not below the table")
    }
  })
}

test "each reported error is the one that show gives" with scenarios {
  (bits, size) = each((8, "1,321 bytes, 3.86"), (32, "4,393 bytes, 12.85"))
  with_coin(rigs.eight(), () => {
    report = run_command("{fit_coin} --bits {bits}")
    var lines: List<Text> = ["   rms  worst  photograph"]
    for i, lamp in rigs.eight() {
      lit = show(rigs.vector(lamp).join(","))
      lines.push(error_line(lit[13..], coin_under(lamp, i).flat_map(rgb => rgb), i))
    }

    lines += [
      "",
      "19 x 18 pixels in {size} for each",
      "poor fits: 0 (0.0%)",
      "plain pixels: 1 (0.3%)",
    ]
    expect report == CommandResult { stdout: "{lines.join("\n")}\n", stderr: few_lamps }
  })
}

// Gives each of a dome's 36 lamps the level of its ring.
fn by_ring(levels: [u8; 4]) -> List<u8> {
  List.filled_by(36, i => levels[Int(i >= 12) + Int(i >= 24) + Int(i >= 32)])
}

// Each ring starts at the right. It matters to a fit such as 194.49, which integer relighting takes
// to 195 from some other sides.
fn aligned_dome(heights: [F64; 4]) -> List<Direction> {
  var rig = List<Direction>()
  for ring, count in [12, 12, 8, 4] {
    for i in 0..count {
      rig.push(rigs.toward(360.0 * F64(i) / F64(count), heights[ring]))
    }
  }

  rig
}

// Fits a single gray pixel, and checks how it's relit from each lamp, and that it has no flag.
fn expect_relit(rig: [Direction], seen: [u8], right: [u8]) {
  with_tool(() => {
    photographs = seen.map(level => grays([level]))
    _ = write_capture(rigs.lamp_file(rig), 1, photographs, [Format { is_gray: true }])

    var report = "   rms  worst  photograph\n"
    for i, level in seen { report.add("{error_line([right[i]], [level], i)}\n") }
    report.add("\n1 x 1 pixels in 1,201 bytes, 1201.00 for each\n")
    report.add("poor fits: 0 (0.0%)\nplain pixels: 0 (0.0%)\n")
    expect run_command(fit_coin) == CommandResult { stdout: report }
    for i, lamp in rig {
      expect show(rigs.vector(lamp).join(",")).ends_with([right[i]; 3])
    }
  })
}

test "a flat matte surface under very low lamps gets the plain fit" with scenarios {
  (rig, seen, right) = each(
    (
      aligned_dome([10.0, 20.0, 40.0, 65.0]),
      by_ring([35, 68, 129, 181]),
      by_ring([45, 61, 117, 194]),
    ),
    (rigs.low_dome(), by_ring([26, 49, 90, 125]), by_ring([33, 44, 82, 134])),
    (
      aligned_dome([5.0, 15.0, 30.0, 60.0]),
      by_ring([73, 119, 161, 206]),
      by_ring([96, 106, 138, 224]),
    ),
    (rigs.lower_dome(), by_ring([36, 57, 75, 96]), by_ring([46, 51, 65, 104])),
  )

  expect_relit(rig, seen, right)
}

test "a flat matte surface with three black shadows gets the plain fit to its other samples"
    with scenarios {
  var seen = by_ring([24, 46, 87, 123])
  for i in [12, 16, 20] { seen[i] = 2 }
  expect_relit(rigs.low_dome(), seen, by_ring([30, 41, 79, 132]))
}

test "with the black level above every sample, every pixel is plain" with scenarios {
  with_coin(rigs.eight(), () => {
    expect run_command("{fit_coin} --black 255").stdout.ends_with("plain pixels: 342 (100.0%)\n")
    expect show("0,10") == show("180,10")
  })
}

// A matte surface that slopes to the right by some degrees.
fn matte(lamp: Direction, brightest: F64, slope: F64) -> u8 {
  (sine, cosine) = (slope.to_radians().sin(), slope.to_radians().cos())
  facing = (F64(lamp.u) * sine + F64(lamp.w) * cosine) / F64(light.unit)
  u8((brightest * facing).round().to_int_clamped(0, 255))
}

// Packs a row of three pixels of black cloth, and then a coin's rim, field, stroke and field.
// Returns the report.
fn fit_edge(noise: u8, slopes: [F64], coin: fn(Direction, F64) -> Rgb) -> Text {
  rig = aligned_dome([20.0, 35.0, 50.0, 70.0])
  photographs = List.filled_by(rig.size, i => {
    var row = List<Rgb>.filled(3, [0, 0, 0])
    if i == 0 {
      for x in 0..3 { row[x][x] = noise }
    }

    row + slopes.map(slope => coin(rig[i], slope))
  })

  _ = write_capture(rigs.lamp_file(rig), 7, photographs)
  run_command(fit_coin).stdout
}

fn relief_of_edge(boost: Int) -> List<u8> {
  command = "relief coin.rlt --light 180,30 --flatten 0 --boost {boost} --out gray.ppm"
  expect run_command(command) == CommandResult {}
  bytes_of("gray.ppm").last_items(21).chunks(3).map(rgb => rgb[0])
}

test "noise in black cloth doesn't erase a silver coin's faint stroke" with scenarios {
  noise = u8(each(0, 1))
  with_tool(() => {
    report = fit_edge(noise, [18.0, 2.0, 3.0, 2.0], (lamp, slope) => [matte(lamp, 120.0, slope); 3])
    expect relief_of_edge(2) == [0, 0, 0, 1, 112, 104, 112]
    expect report.contains("  2.85      4  1.ppm\n  2.27      3  2.ppm\n")
    expect report.ends_with("poor fits: 0 (0.0%)\nplain pixels: 3 (42.9%)\n")

    // The noise still counts in its photograph's error.
    expect report.contains("  2.30      3  0.ppm\n") == (noise == 1)
  })
}

test "pure black cloth doesn't fade a bronze coin's faint stroke" with scenarios {
  with_tool(() => {
    report = fit_edge(0, [22.0, 2.0, 3.0, 2.0], (lamp, slope) => {
      blue = matte(lamp, 42.0, slope)
      [3 * blue, 2 * blue, blue]
    })

    expect relief_of_edge(7) == [0, 0, 0, 1, 66, 42, 66]
    expect report.contains("  2.25      5  0.ppm\n  1.89      4  1.ppm\n")
    expect report.ends_with("poor fits: 0 (0.0%)\nplain pixels: 3 (42.9%)\n")
  })
}

test "a plain pixel is black unless its mean is above the black level in some channel"
    with scenarios {
  (channel, excess) = (each(0..3), each(0, 1))
  var samples = List<Rgb>.filled(12, [0, 0, 0]), expected: Rgb = [0, 0, 0]
  samples[5][channel] = u8(12 * 8 + excess)
  expected[channel] = u8(8 * excess)
  with_tool(() => {
    _ = pack_scene(Shoot { width: 1, height: 1, lamp_count: 12 }, [samples])
    expect show("0,45").ends_with(expected)
  })
}

data Shoot {
  width: Int,
  height: Int,
  lamp_count: Size,
  formats: List<Format> = [Format {}],
  bits: Int = 32,
  black: u8 = 8,
}

// `scene` has a list of samples for each pixel, by rows. Returns what `write_capture` does.
fn Shoot.write(self, scene: [List<Rgb>]) -> List<List<Rgb>> {
  photographs = List.filled_by(@lamp_count, i => scene.map(samples => samples[i]))
  write_capture(rigs.lamp_file(rigs.rings(@lamp_count)), @width, photographs, @formats)
}

fn Shoot.fit(self) -> CommandResult { run_command("{fit_coin} --bits {@bits} --black {@black}") }

fn compare_with_plain(shoot: Shoot, seed: u8) {
  (rig, width, size) = (rigs.rings(shoot.lamp_count), shoot.width, shoot.width * shoot.height)
  var rng = random.new(u64(seed))
  photographs = shoot.write(List.filled_by(size, _ => scenes.any_samples(rig, edit rng)))
  report = shoot.fit().stdout.lines().map(line => "{line}")

  (polynomials, weights) = (basis.determine(rig), rigs.weights(rig))
  as_read = lamps.parse(rigs.lamp_file(rig)).map(lamp => lamp.direction)  // w may differ by a step.
  fitted = List.filled_by(size, at => {
    plain.fit(as_read, weights, photographs.map(p => p[at]), shoot.black)
  })

  object: List<plain.Pixel?> = List.filled_by(size, at => {
    is_dark = plain.is_dark(photographs.map(p => p[at]), shoot.black)
    if fitted[at].quality == :plain and is_dark { none } else { some(fitted[at]) }
  })

  (file, unpacked) = plain.pack_file(object, width, shoot.bits, polynomials)
  expect bytes_of("coin.rlt") == file

  for i, seen in photographs {
    lit = unpacked.flat_map(pixel => plain.relight(pixel, weights[i]))
    expect report[1 + i] == error_line(lit, seen.flat_map(rgb => rgb), i)
  }

  for (line, quality) in [(rig.size + 3, Quality.poor), (rig.size + 4, Quality.plain)] {
    expect report[line].contains(
      ": {fitted.count(pixel => pixel.quality == quality).with_commas()} ("
    )
  }

  header = "P6\n{width} {shoot.height}\n255\n".into_bytes()
  raking = polynomials.weights(rigs.toward(100.0, 5.0)) else panic("a weight is too large")
  expect show("100,5") == header + unpacked.flat_map(pixel => plain.relight(pixel, raking))
  expect run_command("map coin.rlt --out map.ppm") == CommandResult {}
  expect picture_in("map.ppm") == header + unpacked.flat_map(pixel => plain.map(pixel))
}

test "the usual captures give the plain version's bytes" with scenarios {
  format = each(Format {}, Format { white: 65535 }, Format { is_gray: true })
  with_tool(
    () => compare_with_plain(Shoot { width: 21, height: 17, lamp_count: 48, formats: [format] }, 1)
  )
}

test "any capture gives the plain version's bytes" (seed: u8, bits: tiles.PixelBits)
    with scenarios {
  var rng = random.new(u64(seed))
  whites = [1, 100, 255, 255, 256, 4095, 65534, 65535]
  shoot = Shoot {
    width: 1 + rng.below(36),
    height: 1 + rng.below(18),
    lamp_count: 9 + rng.below(28),
    formats: List.filled_by(1 + rng.below(3), _ => {
      Format { is_gray: rng.below(2) == 0, white: whites[rng.below(8)] }
    }),
    bits,
    black: u8(rng.below(20)),
  }

  with_tool(() => compare_with_plain(shoot, seed))
}

// Returns the packed file.
fn pack_scene(shoot: Shoot, scene: [List<Rgb>]) -> List<u8> {
  _ = shoot.write(scene)
  expect shoot.fit().exit_code == 0
  bytes_of("coin.rlt")
}

fn any_shoot(longest_side: Size, bits: Int, edit rng: random.Rng) -> Shoot {
  Shoot {
    width: 1 + rng.below(longest_side),
    height: 1 + rng.below(longest_side),
    lamp_count: 9 + rng.below(28),
    formats: List.filled_by(1 + rng.below(2), _ => Format { is_gray: rng.below(3) == 0 }),
    bits,
    black: u8(rng.below(40)),
  }
}

// Every picture is drawn from the packed file alone.
test "the background's samples change nothing in the packed file" (seed: u8, bits: tiles.PixelBits)
    with scenarios {
  var rng = random.new(u64(seed))
  shoot = any_shoot(20, bits, edit rng)
  rig = rigs.rings(shoot.lamp_count)
  var clean = List<List<Rgb>>(), noisy = List<List<Rgb>>()
  for _ in 0..shoot.width * shoot.height {
    // A gray photograph has its red in every channel, which can lift another's mean above black.
    var cloth = scenes.any_background(rig.size, shoot.black, edit rng)
    for i, edit rgb in cloth {
      if shoot.formats[i % shoot.formats.size].is_gray { rgb = [rgb[0]; 3] }
    }

    if rng.below(2) == 0 and plain.is_dark(cloth, shoot.black) {
      clean.push(List.filled(rig.size, [0, 0, 0]))
      noisy.push(cloth)
    } else {
      object = scenes.any_samples(rig, edit rng)
      clean.push(object)
      noisy.push(object)
    }
  }

  with_tool(() => { expect pack_scene(shoot, noisy) == pack_scene(shoot, clean) })
}

test "an object of one color spends no bits on color, whatever the background" (
  seed: u8,
  bits: tiles.PixelBits,
) with scenarios {
  var rng = random.new(u64(seed))
  shoot = Shoot { ..any_shoot(16, bits, edit rng), formats: [Format {}] }
  color: Rgb = [u8(40 + rng.below(216)), u8(rng.below(256)), u8(rng.below(256))]
  scene = List.filled_by(shoot.width * shoot.height, _ => {
    if rng.below(2) == 0 { return List.filled(shoot.lamp_count, color) }
    scenes.any_background(shoot.lamp_count, shoot.black, edit rng)
  })

  with_tool(() => {
    // The file ends with the ranges of red and blue, each with its width last, and the checksum.
    file = pack_scene(shoot, scene)
    expect (file[file.size - 10], file[file.size - 5]) == (0, 0)
  })
}
