// What may be replaced at --out, and what a run that fails leaves there.
import codec
import server/scenarios { CommandResult, check_all_or_nothing, run_command, write_file }
import /src/netpbm
import /src/packed
import /src/png_reader
import /src/rigs
import ./harness {
  bytes_of, drawing_commands, few_lamps, fit_coin, fit_command, refusal, show, with_coin,
  with_packed_coin,
}

// Each command but for its --out, and the warnings that it gives under six lamps.
const commands: List<(Text, Text)> = [
  ("show coin.rlt --light 0,90", ""),
  ("map coin.rlt", ""),
  ("relief coin.rlt", ""),
  (fit_command, few_lamps),
]

fn expect_foreign_file_kept(command: Str, warnings: Str, out: Str, contents: [u8]) {
  write_file(out, contents)
  expect run_command("{command} --out {out}")
    == refusal("--out is a file that relight didn't write, so it won't be replaced", warnings)
  expect bytes_of(out) == contents
}

fn from_hex(hex: Str) -> List<u8> { codec.from_hex(hex) else panic("it's hex") }

test "fit won't write over an input" with scenarios {
  input = each("coin/lamps.lp", "coin/7.ppm", "./coin/0.ppm")
  with_coin(rigs.eight(), () => {
    expect run_command("{fit_command} --out {input}")
      == refusal("--out is one of the inputs", few_lamps)
  })
}

test "no command writes over a photograph in any format, or a lamp file, that it wasn't given"
    with scenarios {
  (command, warnings) = each(commands)
  with_packed_coin(rigs.six(), () => {
    files: List<(Text, List<u8>)> = [
      ("0.ppm", bytes_of("coin/0.ppm")),
      ("0.pgm", copy "P5 1 1 255\na".bytes),
      ("sketch.ppm", copy "P6\n# drawn by hand".bytes),
      ("0.jpg", from_hex("ffd8ffe1")),
      ("0.png", from_hex("89504e470d0a1a0a")),
      ("little_endian.tif", from_hex("49492a0008")),
      ("big_endian.tif", from_hex("4d4d002a00")),
      ("0.raf", copy "FUJIFILMCCD-RAW 0201".bytes),
      ("lamps.lp", bytes_of("coin/lamps.lp")),
    ]

    for (name, contents) in files {
      expect_foreign_file_kept(command, warnings, "tablet/{name}", contents)
    }
  })
}

test "no command writes over any file that the program didn't write" (first: u8, rest: List<u8>)
    with scenarios {
  contents = concat([[first], rest])
  if contents.starts_with("RLT\u{1}") or contents.starts_with("P6\n# drawn by relight\n") { return }
  with_packed_coin(rigs.six(), () => {
    for (command, warnings) in commands {
      expect_foreign_file_kept(command, warnings, "theirs", contents)
    }
  })
}

test "a PNG that another program saved is kept, even if it has this one's name in it"
    with scenarios {
  command = each(drawing_commands)
  head = "89504e470d0a1a0a0000000d4948445200000001000000010802000000907753de"
  name = each("", "0000001074455874536f6674776172650072656c696768743bf84d1f")
  tail = "0000000c49444154789c63484c4a0600024e0127c0619e190000000049454e44ae426082"
  with_packed_coin(rigs.six(), () => {
    expect_foreign_file_kept(command, "", "theirs.png", from_hex("{head}{name}{tail}"))
  })
}

test "each command replaces an empty file, and then what it wrote there" with scenarios {
  (command, _) = each(commands)
  with_packed_coin(rigs.six(), () => {
    write_file("mine", "")
    for _ in 0..2 { expect run_command("{command} --out mine").exit_code == 0 }
  })
}

test "a picture doesn't replace a packed file, nor a packed file a picture" with scenarios {
  (command, warnings) = each(commands)
  (out, message) = if command == fit_command {
    ("lit.ppm", "--out is a picture, so it won't be replaced by a packed file")
  } else {
    ("b.rlt", "--out is a packed file, so it won't be replaced by a picture")
  }

  with_packed_coin(rigs.six(), () => {
    write_file("b.rlt", bytes_of("coin.rlt"))
    _ = show("0,45")
    original = bytes_of(out)
    expect run_command("{command} --out {out}") == refusal(message, warnings)
    expect bytes_of(out) == original
  })
}

test "fit writes a packed file whatever its name, and no picture replaces it" with scenarios {
  with_packed_coin(rigs.six(), () => {
    expect run_command("{fit_command} --out coin.png").exit_code == 0
    expect run_command("map coin.rlt --out coin.png")
      == refusal("--out is a packed file, so it won't be replaced by a picture")
    expect bytes_of("coin.png") == bytes_of("coin.rlt")
  })
}

test "each command replaces the PNG that any of them drew" with scenarios {
  (first, second) = (each(drawing_commands), each(drawing_commands))
  with_packed_coin(rigs.six(), () => {
    expect run_command("{first} --out lit.png") == CommandResult {}
    for out in ["lit.png", "lit.ppm"] {
      expect run_command("{second} --crop 1,2,3,4 --out {out}") == CommandResult {}
    }

    expect png_reader.to_ppm(bytes_of("lit.png")) == bytes_of("lit.ppm")
  })
}

test "a picture in one format is replaced by the other, but not by a packed file" with scenarios {
  (one, other) = each(("a.ppm", "a.png"), ("a.png", "a.ppm"))
  with_packed_coin(rigs.six(), () => {
    for out in [one, other] {
      expect run_command("map coin.rlt --out {out}") == CommandResult {}
    }

    expected = bytes_of(one)
    write_file(one, bytes_of(other))
    expect run_command("{fit_command} --out {one}")
      == refusal("--out is a picture, so it won't be replaced by a packed file", few_lamps)
    expect bytes_of(one) == bytes_of(other)
    expect run_command("map coin.rlt --out {one}") == CommandResult {}
    expect bytes_of(one) == expected
  })
}

test "whatever fails, the packed file is the old one or the new one" with scenarios {
  with_coin(rigs.six(), () => {
    write_file("coin.rlt", "{packed.magic}old")
    check_all_or_nothing(fit_coin)
  })
}

test "whatever fails, the picture is the old one or the new one" with scenarios {
  set_time_limit(120s)
  command = each("map coin.rlt", "map coin.rlt --crop 3,2,9,16", "relief coin.rlt")
  out = each("map.ppm", "map.png")
  with_packed_coin(rigs.six(), () => {
    write_file(out, "{netpbm.mark}old")
    check_all_or_nothing("{command} --out {out}")
  })
}
