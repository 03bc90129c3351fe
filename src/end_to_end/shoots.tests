// Captures of any size, depth and budget: against the slow model, and with any background.
import random
import server/scenarios { CommandResult, run_command }
import /src/basis
import /src/lamps
import /src/main { with_tool }
import /src/rigs
import /src/scenes
import /src/slow_model { Quality, Rgb }
import /src/tiles
import ./captures { Format, write_capture }
import ./harness { bytes_of, error_line, fit_coin, picture_in, show }

data Shoot {
  width: Int,
  height: Int,
  lamp_count: Size,
  formats: List<Format> = [Format {}],
  bits: Int = 32,
  black: u8 = 8,
}

fn any_shoot(longest_side: Size, bits: Int, edit rng: random.Rng) -> Shoot {
  Shoot {
    width: 1 + rng.below(longest_side),
    height: 1 + rng.below(longest_side),
    lamp_count: 9 + rng.below(28),
    formats: List.filled_by(1 + rng.below(2), _ => Format { is_gray: rng.below(3) == 0 }),
    bits,
    black: u8(rng.below(40)),
  }
}

// `scene` has a list of samples for each pixel, by rows. Returns what `write_capture` does.
fn Shoot.write(self, scene: [List<Rgb>]) -> List<List<Rgb>> {
  photographs = List.filled_by(@lamp_count, i => scene.map(samples => samples[i]))
  write_capture(rigs.lamp_file(rigs.rings(@lamp_count)), @width, photographs, @formats)
}

fn Shoot.fit(self) -> CommandResult { run_command("{fit_coin} --bits {@bits} --black {@black}") }

// Returns the packed file.
fn pack_scene(shoot: Shoot, scene: [List<Rgb>]) -> List<u8> {
  _ = shoot.write(scene)
  expect shoot.fit().exit_code == 0
  bytes_of("coin.rlt")
}

fn compare_with_slow_model(shoot: Shoot, seed: u8) {
  (rig, width, size) = (rigs.rings(shoot.lamp_count), shoot.width, shoot.width * shoot.height)
  var rng = random.new(u64(seed))
  photographs = shoot.write(List.filled_by(size, _ => scenes.any_samples(rig, edit rng)))
  report = shoot.fit().stdout.lines().map(line => "{line}")

  (polynomials, weights) = (basis.determine(rig), rigs.weights(rig))
  as_read = lamps.parse(rigs.lamp_file(rig)).map(lamp => lamp.direction)  // w may differ by a step.
  fitted = List.filled_by(size, at => {
    slow_model.fit(as_read, weights, photographs.map(p => p[at]), shoot.black)
  })

  object: List<slow_model.Pixel?> = List.filled_by(size, at => {
    is_dark = slow_model.is_dark(photographs.map(p => p[at]), shoot.black)
    if fitted[at].quality == :plain and is_dark { none } else { some(fitted[at]) }
  })

  (file, unpacked) = slow_model.pack_file(object, width, shoot.bits, polynomials)
  expect bytes_of("coin.rlt") == file

  for i, seen in photographs {
    lit = unpacked.flat_map(pixel => slow_model.relight(pixel, weights[i]))
    expect report[1 + i] == error_line(lit, seen.flat_map(rgb => rgb), i)
  }

  for (line, quality) in [(rig.size + 3, Quality.poor), (rig.size + 4, Quality.plain)] {
    expect report[line].contains(
      ": {fitted.count(pixel => pixel.quality == quality).with_commas()} ("
    )
  }

  header = "P6\n{width} {shoot.height}\n255\n".into_bytes()
  raking = polynomials.weights(rigs.toward(100.0, 5.0)) else panic("a weight is too large")
  expect show("100,5") == header + unpacked.flat_map(pixel => slow_model.relight(pixel, raking))
  expect run_command("map coin.rlt --out map.ppm") == CommandResult {}
  expect picture_in("map.ppm") == header + unpacked.flat_map(pixel => slow_model.map(pixel))
}

test "the usual captures give the slow model's bytes" with scenarios {
  format = each(Format {}, Format { white: 65535 }, Format { is_gray: true })
  with_tool(
    () => compare_with_slow_model(
      Shoot { width: 21, height: 17, lamp_count: 48, formats: [format] },
      1,
    )
  )
}

test "any capture gives the slow model's bytes" (seed: u8, bits: tiles.PixelBits) with scenarios {
  var rng = random.new(u64(seed))
  whites = [1, 100, 255, 255, 256, 4095, 65534, 65535]
  shoot = Shoot {
    width: 1 + rng.below(36),
    height: 1 + rng.below(18),
    lamp_count: 9 + rng.below(28),
    formats: List.filled_by(1 + rng.below(3), _ => {
      Format { is_gray: rng.below(2) == 0, white: whites[rng.below(8)] }
    }),
    bits,
    black: u8(rng.below(20)),
  }

  with_tool(() => compare_with_slow_model(shoot, seed))
}

test "a plain pixel is black unless its mean is above the black level in some channel"
    with scenarios {
  (channel, excess) = (each(0..3), each(0, 1))
  var samples = List<Rgb>.filled(12, [0, 0, 0]), expected: Rgb = [0, 0, 0]
  samples[5][channel] = u8(12 * 8 + excess)
  expected[channel] = u8(8 * excess)
  with_tool(() => {
    _ = pack_scene(Shoot { width: 1, height: 1, lamp_count: 12 }, [samples])
    expect show("0,45").ends_with(expected)
  })
}

// Every picture is drawn from the packed file alone.
test "the background's samples change nothing in the packed file" (seed: u8, bits: tiles.PixelBits)
    with scenarios {
  var rng = random.new(u64(seed))
  shoot = any_shoot(20, bits, edit rng)
  rig = rigs.rings(shoot.lamp_count)
  var clean = List<List<Rgb>>(), noisy = List<List<Rgb>>()
  for _ in 0..shoot.width * shoot.height {
    // A gray photograph has its red in every channel, which can lift another's mean above black.
    var cloth = scenes.any_background(rig.size, shoot.black, edit rng)
    for i, edit rgb in cloth {
      if shoot.formats[i % shoot.formats.size].is_gray { rgb = [rgb[0]; 3] }
    }

    if rng.below(2) == 0 and slow_model.is_dark(cloth, shoot.black) {
      clean.push(List.filled(rig.size, [0, 0, 0]))
      noisy.push(cloth)
    } else {
      object = scenes.any_samples(rig, edit rng)
      clean.push(object)
      noisy.push(object)
    }
  }

  with_tool(() => { expect pack_scene(shoot, noisy) == pack_scene(shoot, clean) })
}

test "an object of one color spends no bits on color, whatever the background" (
  seed: u8,
  bits: tiles.PixelBits,
) with scenarios {
  var rng = random.new(u64(seed))
  shoot = Shoot { ..any_shoot(16, bits, edit rng), formats: [Format {}] }
  color: Rgb = [u8(40 + rng.below(216)), u8(rng.below(256)), u8(rng.below(256))]
  scene = List.filled_by(shoot.width * shoot.height, _ => {
    if rng.below(2) == 0 { return List.filled(shoot.lamp_count, color) }
    scenes.any_background(shoot.lamp_count, shoot.black, edit rng)
  })

  with_tool(() => {
    // The file ends with the ranges of red and blue, each with its width last, and the checksum.
    file = pack_scene(shoot, scene)
    expect (file[file.size - 10], file[file.size - 5]) == (0, 0)
  })
}
