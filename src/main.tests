// These tests run the real main on a simulated machine.
import server/scenarios {
  CommandResult, check_all_or_nothing, main_host, read_file_bytes, run_command, write_file,
}
import random
import sim
import ./end_to_end/captures { Format, coin_under, grays, write_capture }
import ./end_to_end/harness {
  bytes_of, drawing_commands, error_line, few_lamps, fit_coin, fit_command, picture_in, refusal,
  show, with_coin, with_packed_coin,
}
import ./light { Direction }
import ./plain { Quality, Rgb }
import ./png_reader
import ./rigs
import ./scenes

pub fn with_tool(scene: fn()) { scenarios.run(main, autostart: false, scene) }

test "a packed file's size follows from --bits" with scenarios {
  with_coin(rigs.eight(), () => {
    for (option, bits) in [("", 32), (" --bits 8", 8), (" --bits 56", 56)] {
      expect run_command("{fit_coin}{option}").exit_code == 0
      expect bytes_of("coin.rlt").size == 137 + 4 * (256 * bits / 8 + 40)
    }

    for bits in [7, 57] {
      expect run_command("{fit_coin} --bits {bits}").exit_code == 2
    }
  })
}

test "separate files with equal contents are separate photographs" with scenarios {
  expect_relit(rigs.dome(), [100; 36], [100; 36])
}

test "a light that no lamp had gives the picture that it would have" with scenarios {
  with_packed_coin(rigs.eight(), () => {
    lit = show("180,45")
    expected =
      concat(["P6\n19 18\n255\n", coin_under(rigs.toward(180.0, 45.0), 0).flat_map(rgb => rgb)])
    expect lit.size == expected.size and lit.starts_with("P6\n19 18\n255\n")
    for i in 0..lit.size - 3 { expect (Int(lit[i]) - expected[i]).abs() <= 3 }
    expect show("-1,0,1") == lit
  })
}

test "a pit is flagged, and has its mean color under every light" with scenarios {
  with_packed_coin(rigs.eight(), () => {
    expect run_command("map coin.rlt --out map.ppm") == CommandResult {}
    flagged = picture_in("map.ppm")[13..].chunks(3).map(rgb => rgb[0] != rgb[2])
    expect flagged == List.filled(19 * 18 - 1, false) + [true]
    expect bytes_of("map.ppm").ends_with([0, 90, 255])

    // The one lamp that reaches it gives 173, 139, 104.
    for direction in ["0,90", "0,0", "225,10"] {
      expect show(direction).last_items(3) == [22, 17, 13]
    }
  })
}

test "show, map and relief refuse a damaged file, and won't write over a good one" with scenarios {
  command = each("show coin.rlt --light 0,90", "map coin.rlt", "relief coin.rlt")
  with_packed_coin(rigs.six(), () => {
    expect run_command("{command} --out coin.rlt") == refusal("--out is one of the inputs")
    write_file("coin.rlt", bytes_of("coin.rlt")[..1000])
    expect run_command("{command} --out lit.ppm")
      == refusal("coin.rlt: the file is damaged or cut short")
    expect read_file_bytes("lit.ppm") is none
  })
}

test "damage that's found after drawing leaves the old picture, and prints none" with scenarios {
  command = each("map coin.rlt", "map coin.rlt --crop 18,17,1,1", "relief coin.rlt")
  with_packed_coin(rigs.six(), () => {
    var damaged = bytes_of("coin.rlt")
    damaged[200] ^= 1
    write_file("coin.rlt", damaged)
    write_file("map.ppm", "{netpbm.mark}old")
    for out in ["map.ppm", "/dev/stdout", "missing/map.ppm", "map.png"] {
      expect run_command("{command} --out {out}")
        == refusal("coin.rlt: the file is damaged or cut short")
    }

    expect bytes_of("map.ppm") == "{netpbm.mark}old".bytes
    expect read_file_bytes("map.png") is none
  })
}

// Cuts a part out of a picture of the coin.
fn cut(whole: [u8], left: Int, top: Int, width: Int, height: Int) -> List<u8> {
  var part = "P6\n{width} {height}\n255\n".into_bytes()
  for y in top..top + height { part.extend(whole[13 + 3 * (19 * y + left)..][..3 * width]) }

  part
}

test "a crop is that part of the whole picture" (x: u8, y: u8, w: u8, h: u8) with scenarios {
  (left, top) = (Int(x) % 19, Int(y) % 18)
  (width, height) = (19 - left - Int(w) % (19 - left), 18 - top - Int(h) % (18 - top))
  with_packed_coin(rigs.eight(), () => {
    for command in drawing_commands {
      expect run_command("{command} --out whole.ppm") == CommandResult {}
      expect run_command("{command} --crop {left},{top},{width},{height} --out part.ppm")
        == CommandResult {}
      expect picture_in("part.ppm") == cut(picture_in("whole.ppm"), left, top, width, height)
    }
  })
}

test "a crop that isn't wholly inside the picture is refused, and nothing is written"
    with scenarios {
  (command, huge) = (each(drawing_commands), "9".repeat(30))
  with_packed_coin(rigs.six(), () => {
    for crop in [
      "0,0,20,18",
      "0,0,19,19",
      "19,0,1,1",
      "0,18,1,1",
      "18,17,2,1",
      "16777216,0,1,1",
      "1,1,9223372036854775807,1",
      "0,{huge},1,1",
      "0,0,1,{huge}",
    ] {
      expect run_command("{command} --crop {crop} --out part.ppm")
        == refusal("--crop reaches outside the picture, which is 19 x 18")
      expect read_file_bytes("part.ppm") is none
    }
  })
}

test "a crop has to be four whole numbers, with an area" with scenarios {
  command = each(drawing_commands)
  with_tool(() => {
    for crop in ["1,1,1", "1,1,1,1,", "1,,1,1", "0,0,0,1", "0,0,1,00", "-1,0,1,1", "0,0,1.0,1"] {
      result = run_command("{command} --crop {crop} --out part.ppm")
      expect result.exit_code == 2 and result.stderr.contains("must be X,Y,W,H")
    }
  })
}

test "a PNG has the size and the pixels of the PPM" with scenarios {
  (command, crop) = (each(drawing_commands), each("", " --crop 3,2,9,16", " --crop 18,17,1,1"))
  with_packed_coin(rigs.eight(), () => {
    for out in ["a.png.ppm", "a.png", "B.PnG"] {
      expect run_command("{command}{crop} --out {out}") == CommandResult {}
    }

    expect png_reader.to_ppm(bytes_of("a.png")) == bytes_of("a.png.ppm")
    expect bytes_of("B.PnG") == bytes_of("a.png")
  })
}

test "the help says how to get a PNG" with scenarios {
  command = each("--help", "show --help", "map --help", "relief --help")
  with_tool(() => {
    expect run_command(command).stdout.contains("a PNG if its name")
  })
}

// Each lamp's position, and its photograph of 4 x 2 pixels. The top row has one slope in two
// shades, a black pixel and a dark one.
const small_capture: List<(Text, [u8; 8])> = [
  ("0.8214 0.3830 0.4226", [78, 39, 0, 12, 101, 91, 74, 105]),
  ("0.3100 0.8517 0.4226", [88, 44, 0, 12, 93, 108, 61, 91]),
  ("-0.3830 0.8214 0.4226", [104, 52, 0, 12, 77, 114, 54, 74]),
  ("-0.8517 0.3100 0.4226", [114, 57, 0, 12, 63, 106, 56, 63]),
  ("-0.8214 -0.3830 0.4226", [114, 57, 0, 12, 59, 89, 66, 65]),
  ("-0.3100 -0.8517 0.4226", [104, 52, 0, 12, 67, 72, 79, 79]),
  ("0.3830 -0.8214 0.4226", [88, 44, 0, 12, 83, 66, 86, 96]),
  ("0.8517 -0.3100 0.4226", [78, 39, 0, 12, 97, 74, 84, 107]),
  ("0.5000 0.5000 0.7071", [84, 42, 0, 12, 95, 97, 68, 96]),
  ("0.0000 0.7071 0.7071", [96, 48, 0, 12, 85, 107, 60, 84]),
  ("-0.5000 0.5000 0.7071", [106, 53, 0, 12, 73, 107, 57, 71]),
  ("-0.7071 0.0000 0.7071", [112, 56, 0, 12, 64, 97, 62, 67]),
  ("-0.5000 -0.5000 0.7071", [108, 54, 0, 12, 65, 83, 72, 74]),
  ("-0.0000 -0.7071 0.7071", [96, 48, 0, 12, 75, 73, 80, 86]),
  ("0.5000 -0.5000 0.7071", [86, 43, 0, 12, 87, 73, 83, 99]),
  ("0.7071 -0.0000 0.7071", [80, 40, 0, 12, 96, 83, 78, 103]),
  ("0.1786 0.3830 0.9063", [92, 46, 0, 12, 87, 98, 66, 89]),
  ("-0.3830 0.1786 0.9063", [104, 52, 0, 12, 73, 98, 63, 75]),
  ("-0.1786 -0.3830 0.9063", [100, 50, 0, 12, 73, 82, 74, 81]),
  ("0.3830 -0.1786 0.9063", [88, 44, 0, 12, 87, 82, 77, 95]),
]

fn with_small_capture(scene: fn()) {
  with_tool(() => {
    var lamp_file = "{small_capture.size}\n"
    for i, (position, _) in small_capture { lamp_file.add("{i}.pgm {position}\n") }
    photographs = small_capture.map(((_, levels)) => grays(levels))
    _ = write_capture(lamp_file, 4, photographs, [Format { is_gray: true }])
    expect run_command("{fit_coin} --bits 56").stdout.ends_with("plain pixels: 1 (12.5%)\n")
    scene()
  })
}

test "a small capture's reliefs and crops have the levels that are listed for them" with scenarios {
  with_small_capture(() => {
    cases: List<(Text, Text, List<u8>)> = [
      ("relief --light 0,30 --flatten 0 --boost 2 --crop 0,0,4,1", "4 1", [78, 78, 0, 0]),
      ("relief --light 0,30 --flatten 1 --boost 3 --crop 1,0,1,2", "1 2", [61, 100]),
      ("relief --flatten 0 --boost 4", "4 2", [54, 54, 0, 0, 1, 1, 25, 1]),
      ("relief --light 90,30 --crop 0,0,2,1", "2 1", [103, 103]),
      ("show --light 0,30 --crop 1,1,3,1", "3 1", [81, 80, 107]),
    ]

    // Each replaces the picture that the last one drew.
    for (command, size, levels) in cases {
      expect run_command("{command} coin.rlt --out gray.ppm") == CommandResult {}
      expect picture_in("gray.ppm")
        == concat(["P6\n{size}\n255\n", levels.flat_map(level => [level; 3])])
    }

    expect run_command("map coin.rlt --crop 1,1,4,1 --out m.ppm")
      == refusal("--crop reaches outside the picture, which is 4 x 2")
    expect run_command("relief coin.rlt --out coin/0.pgm")
      == refusal("--out is a file that relight didn't write, so it won't be replaced")
  })
}

test "a small capture's PNGs match its PPMs, and aren't taken for photographs" with scenarios {
  with_small_capture(() => {
    write_file("old.png", "P6\n# drawn by relight\n1 1\n255\nAAA")
    for (command, out) in [
      ("show coin.rlt --light 0,30", "coin/lit.png"),
      ("relief coin.rlt --flatten 0 --boost 4", "coin/lit.png"),
      ("map coin.rlt --crop 1,0,2,2", "Map.PNG"),
      ("show coin.rlt --light 135,20", "old.png"),
    ] {
      expect run_command("{command} --out {out}") == CommandResult {}
      expect run_command("{command} --out same.ppm") == CommandResult {}
      expect png_reader.to_ppm(bytes_of(out)) == bytes_of("same.ppm")
    }

    write_file("coin/other.lp", bytes_of("coin/lamps.lp").replace("\n0.pgm", "\nlit.png"))
    expect run_command("fit coin --lamps coin/other.lp --out b.rlt")
      == refusal("lit.png: it isn't a binary PPM or PGM picture")
    expect run_command("relief coin.rlt --crop 3,1,2,1 --out detail.png")
      == refusal("--crop reaches outside the picture, which is 4 x 2")
    expect read_file_bytes("detail.png") is none
    expect run_command("show coin.rlt --light 0,30 --crop 2,1,2,1 --out /dev/stdout")
      == CommandResult { stdout: "P6\n# drawn by relight\n2 1\n255\nPPPkkk" }
  })
}

test "relief takes its options within their ranges" with scenarios {
  with_packed_coin(rigs.six(), () => {
    for option in ["boost 0", "boost 33", "boost 1.5", "flatten -1", "flatten 257", "light 0,91"] {
      expect run_command("relief coin.rlt --{option} --out gray.ppm").exit_code == 2
      expect read_file_bytes("gray.ppm") is none
    }

    for option in ["boost 1", "boost 32", "flatten 0", "flatten 256", "light -1,0,1"] {
      expect run_command("relief coin.rlt --{option} --out gray.ppm") == CommandResult {}
    }
  })
}

test "a light has to be above the table" with scenarios {
  with_tool(() => {
    for direction in ["45", "0,-1", "0,91", "0,0,0", "1,1,-1", "1,2,3,4", "left,30", "1e999,30"] {
      result = run_command("show coin.rlt --light {direction} --out lit.ppm")
      expect result.exit_code == 2 and result.stderr.contains("not below the table")
    }
  })
}

test "each reported error is the one that show gives" with scenarios {
  (bits, size) = each((8, "1,321 bytes, 3.86"), (32, "4,393 bytes, 12.85"))
  with_coin(rigs.eight(), () => {
    report = run_command("{fit_coin} --bits {bits}")
    var lines: List<Text> = ["   rms  worst  photograph"]
    for i, lamp in rigs.eight() {
      lit = show(rigs.vector(lamp).join(","))
      lines.push(error_line(lit[13..], coin_under(lamp, i).flat_map(rgb => rgb), i))
    }

    lines += [
      "",
      "19 x 18 pixels in {size} for each",
      "poor fits: 0 (0.0%)",
      "plain pixels: 1 (0.3%)",
    ]
    expect report == CommandResult { stdout: "{lines.join("\n")}\n", stderr: few_lamps }
  })
}

// Gives each of a dome's 36 lamps the level of its ring.
fn by_ring(levels: [u8; 4]) -> List<u8> {
  List.filled_by(36, i => levels[Int(i >= 12) + Int(i >= 24) + Int(i >= 32)])
}

// Each ring starts at the right. It matters to a fit such as 194.49, which integer relighting takes
// to 195 from some other sides.
fn aligned_dome(heights: [F64; 4]) -> List<Direction> {
  var rig = List<Direction>()
  for ring, count in [12, 12, 8, 4] {
    for i in 0..count {
      rig.push(rigs.toward(360.0 * F64(i) / F64(count), heights[ring]))
    }
  }

  rig
}

// Fits a single gray pixel, and checks how it's relit from each lamp, and that it has no flag.
fn expect_relit(rig: [Direction], seen: [u8], right: [u8]) {
  with_tool(() => {
    photographs = seen.map(level => grays([level]))
    _ = write_capture(rigs.lamp_file(rig), 1, photographs, [Format { is_gray: true }])

    var report = "   rms  worst  photograph\n"
    for i, level in seen { report.add("{error_line([right[i]], [level], i)}\n") }
    report.add("\n1 x 1 pixels in 1,201 bytes, 1201.00 for each\n")
    report.add("poor fits: 0 (0.0%)\nplain pixels: 0 (0.0%)\n")
    expect run_command(fit_coin) == CommandResult { stdout: report }
    for i, lamp in rig {
      expect show(rigs.vector(lamp).join(",")).ends_with([right[i]; 3])
    }
  })
}

test "a flat matte surface under very low lamps gets the plain fit" with scenarios {
  (rig, seen, right) = each(
    (
      aligned_dome([10.0, 20.0, 40.0, 65.0]),
      by_ring([35, 68, 129, 181]),
      by_ring([45, 61, 117, 194]),
    ),
    (rigs.low_dome(), by_ring([26, 49, 90, 125]), by_ring([33, 44, 82, 134])),
    (
      aligned_dome([5.0, 15.0, 30.0, 60.0]),
      by_ring([73, 119, 161, 206]),
      by_ring([96, 106, 138, 224]),
    ),
    (rigs.lower_dome(), by_ring([36, 57, 75, 96]), by_ring([46, 51, 65, 104])),
  )

  expect_relit(rig, seen, right)
}

test "a flat matte surface with three black shadows gets the plain fit to its other samples"
    with scenarios {
  var seen = by_ring([24, 46, 87, 123])
  for i in [12, 16, 20] { seen[i] = 2 }
  expect_relit(rigs.low_dome(), seen, by_ring([30, 41, 79, 132]))
}

test "with the black level above every sample, every pixel is plain" with scenarios {
  with_coin(rigs.eight(), () => {
    expect run_command("{fit_coin} --black 255").stdout.ends_with("plain pixels: 342 (100.0%)\n")
    expect show("0,10") == show("180,10")
  })
}

// A matte surface that slopes to the right by some degrees.
fn matte(lamp: Direction, brightest: F64, slope: F64) -> u8 {
  (sine, cosine) = (slope.to_radians().sin(), slope.to_radians().cos())
  facing = (F64(lamp.u) * sine + F64(lamp.w) * cosine) / F64(light.unit)
  u8((brightest * facing).round().to_int_clamped(0, 255))
}

// Packs a row of three pixels of black cloth, and then a coin's rim, field, stroke and field.
// Returns the report.
fn fit_edge(noise: u8, slopes: [F64], coin: fn(Direction, F64) -> Rgb) -> Text {
  rig = aligned_dome([20.0, 35.0, 50.0, 70.0])
  photographs = List.filled_by(rig.size, i => {
    var row = List<Rgb>.filled(3, [0, 0, 0])
    if i == 0 {
      for x in 0..3 { row[x][x] = noise }
    }

    row + slopes.map(slope => coin(rig[i], slope))
  })

  _ = write_capture(rigs.lamp_file(rig), 7, photographs)
  run_command(fit_coin).stdout
}

fn relief_of_edge(boost: Int) -> List<u8> {
  command = "relief coin.rlt --light 180,30 --flatten 0 --boost {boost} --out gray.ppm"
  expect run_command(command) == CommandResult {}
  bytes_of("gray.ppm").last_items(21).chunks(3).map(rgb => rgb[0])
}

test "noise in black cloth doesn't erase a silver coin's faint stroke" with scenarios {
  noise = u8(each(0, 1))
  with_tool(() => {
    report = fit_edge(noise, [18.0, 2.0, 3.0, 2.0], (lamp, slope) => [matte(lamp, 120.0, slope); 3])
    expect relief_of_edge(2) == [0, 0, 0, 1, 112, 104, 112]
    expect report.contains("  2.85      4  1.ppm\n  2.27      3  2.ppm\n")
    expect report.ends_with("poor fits: 0 (0.0%)\nplain pixels: 3 (42.9%)\n")

    // The noise still counts in its photograph's error.
    expect report.contains("  2.30      3  0.ppm\n") == (noise == 1)
  })
}

test "pure black cloth doesn't fade a bronze coin's faint stroke" with scenarios {
  with_tool(() => {
    report = fit_edge(0, [22.0, 2.0, 3.0, 2.0], (lamp, slope) => {
      blue = matte(lamp, 42.0, slope)
      [3 * blue, 2 * blue, blue]
    })

    expect relief_of_edge(7) == [0, 0, 0, 1, 66, 42, 66]
    expect report.contains("  2.25      5  0.ppm\n  1.89      4  1.ppm\n")
    expect report.ends_with("poor fits: 0 (0.0%)\nplain pixels: 3 (42.9%)\n")
  })
}

test "a plain pixel is black unless its mean is above the black level in some channel"
    with scenarios {
  (channel, excess) = (each(0..3), each(0, 1))
  var samples = List<Rgb>.filled(12, [0, 0, 0]), expected: Rgb = [0, 0, 0]
  samples[5][channel] = u8(12 * 8 + excess)
  expected[channel] = u8(8 * excess)
  with_tool(() => {
    _ = pack_scene(Shoot { width: 1, height: 1, lamp_count: 12 }, [samples])
    expect show("0,45").ends_with(expected)
  })
}

data Shoot {
  width: Int,
  height: Int,
  lamp_count: Size,
  formats: List<Format> = [Format {}],
  bits: Int = 32,
  black: u8 = 8,
}

// `scene` has a list of samples for each pixel, by rows. Returns what `write_capture` does.
fn Shoot.write(self, scene: [List<Rgb>]) -> List<List<Rgb>> {
  photographs = List.filled_by(@lamp_count, i => scene.map(samples => samples[i]))
  write_capture(rigs.lamp_file(rigs.rings(@lamp_count)), @width, photographs, @formats)
}

fn Shoot.fit(self) -> CommandResult { run_command("{fit_coin} --bits {@bits} --black {@black}") }

fn compare_with_plain(shoot: Shoot, seed: u8) {
  (rig, width, size) = (rigs.rings(shoot.lamp_count), shoot.width, shoot.width * shoot.height)
  var rng = random.new(u64(seed))
  photographs = shoot.write(List.filled_by(size, _ => scenes.any_samples(rig, edit rng)))
  report = shoot.fit().stdout.lines().map(line => "{line}")

  (polynomials, weights) = (basis.determine(rig), rigs.weights(rig))
  as_read = lamps.parse(rigs.lamp_file(rig)).map(lamp => lamp.direction)  // w may differ by a step.
  fitted = List.filled_by(size, at => {
    plain.fit(as_read, weights, photographs.map(p => p[at]), shoot.black)
  })

  object: List<plain.Pixel?> = List.filled_by(size, at => {
    is_dark = plain.is_dark(photographs.map(p => p[at]), shoot.black)
    if fitted[at].quality == :plain and is_dark { none } else { some(fitted[at]) }
  })

  (file, unpacked) = plain.pack_file(object, width, shoot.bits, polynomials)
  expect bytes_of("coin.rlt") == file

  for i, seen in photographs {
    lit = unpacked.flat_map(pixel => plain.relight(pixel, weights[i]))
    expect report[1 + i] == error_line(lit, seen.flat_map(rgb => rgb), i)
  }

  for (line, quality) in [(rig.size + 3, Quality.poor), (rig.size + 4, Quality.plain)] {
    expect report[line].contains(
      ": {fitted.count(pixel => pixel.quality == quality).with_commas()} ("
    )
  }

  header = "P6\n{width} {shoot.height}\n255\n".into_bytes()
  raking = polynomials.weights(rigs.toward(100.0, 5.0)) else panic("a weight is too large")
  expect show("100,5") == header + unpacked.flat_map(pixel => plain.relight(pixel, raking))
  expect run_command("map coin.rlt --out map.ppm") == CommandResult {}
  expect picture_in("map.ppm") == header + unpacked.flat_map(pixel => plain.map(pixel))
}

test "the usual captures give the plain version's bytes" with scenarios {
  format = each(Format {}, Format { white: 65535 }, Format { is_gray: true })
  with_tool(
    () => compare_with_plain(Shoot { width: 21, height: 17, lamp_count: 48, formats: [format] }, 1)
  )
}

test "any capture gives the plain version's bytes" (seed: u8, bits: tiles.PixelBits)
    with scenarios {
  var rng = random.new(u64(seed))
  whites = [1, 100, 255, 255, 256, 4095, 65534, 65535]
  shoot = Shoot {
    width: 1 + rng.below(36),
    height: 1 + rng.below(18),
    lamp_count: 9 + rng.below(28),
    formats: List.filled_by(1 + rng.below(3), _ => {
      Format { is_gray: rng.below(2) == 0, white: whites[rng.below(8)] }
    }),
    bits,
    black: u8(rng.below(20)),
  }

  with_tool(() => compare_with_plain(shoot, seed))
}

// Returns the packed file.
fn pack_scene(shoot: Shoot, scene: [List<Rgb>]) -> List<u8> {
  _ = shoot.write(scene)
  expect shoot.fit().exit_code == 0
  bytes_of("coin.rlt")
}

fn any_shoot(longest_side: Size, bits: Int, edit rng: random.Rng) -> Shoot {
  Shoot {
    width: 1 + rng.below(longest_side),
    height: 1 + rng.below(longest_side),
    lamp_count: 9 + rng.below(28),
    formats: List.filled_by(1 + rng.below(2), _ => Format { is_gray: rng.below(3) == 0 }),
    bits,
    black: u8(rng.below(40)),
  }
}

// Every picture is drawn from the packed file alone.
test "the background's samples change nothing in the packed file" (seed: u8, bits: tiles.PixelBits)
    with scenarios {
  var rng = random.new(u64(seed))
  shoot = any_shoot(20, bits, edit rng)
  rig = rigs.rings(shoot.lamp_count)
  var clean = List<List<Rgb>>(), noisy = List<List<Rgb>>()
  for _ in 0..shoot.width * shoot.height {
    // A gray photograph has its red in every channel, which can lift another's mean above black.
    var cloth = scenes.any_background(rig.size, shoot.black, edit rng)
    for i, edit rgb in cloth {
      if shoot.formats[i % shoot.formats.size].is_gray { rgb = [rgb[0]; 3] }
    }

    if rng.below(2) == 0 and plain.is_dark(cloth, shoot.black) {
      clean.push(List.filled(rig.size, [0, 0, 0]))
      noisy.push(cloth)
    } else {
      object = scenes.any_samples(rig, edit rng)
      clean.push(object)
      noisy.push(object)
    }
  }

  with_tool(() => { expect pack_scene(shoot, noisy) == pack_scene(shoot, clean) })
}

test "an object of one color spends no bits on color, whatever the background" (
  seed: u8,
  bits: tiles.PixelBits,
) with scenarios {
  var rng = random.new(u64(seed))
  shoot = Shoot { ..any_shoot(16, bits, edit rng), formats: [Format {}] }
  color: Rgb = [u8(40 + rng.below(216)), u8(rng.below(256)), u8(rng.below(256))]
  scene = List.filled_by(shoot.width * shoot.height, _ => {
    if rng.below(2) == 0 { return List.filled(shoot.lamp_count, color) }
    scenes.any_background(shoot.lamp_count, shoot.black, edit rng)
  })

  with_tool(() => {
    // The file ends with the ranges of red and blue, each with its width last, and the checksum.
    file = pack_scene(shoot, scene)
    expect (file[file.size - 10], file[file.size - 5]) == (0, 0)
  })
}
