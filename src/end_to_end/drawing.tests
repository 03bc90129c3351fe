// The pictures that `show`, `map` and `relief` draw, whole or cropped, as a PPM or a PNG.
import server/scenarios { CommandResult, read_file_bytes, run_command, write_file }
import /src/main { with_tool }
import /src/netpbm
import /src/png_reader
import /src/rigs
import ./captures { coin_under }
import ./harness { bytes_of, drawing_commands, picture_in, refusal, show, with_packed_coin }

test "a light that no lamp had gives the picture that it would have" with scenarios {
  with_packed_coin(rigs.eight(), () => {
    lit = show("180,45")
    expected =
      concat(["P6\n19 18\n255\n", coin_under(rigs.toward(180.0, 45.0), 0).flat_map(rgb => rgb)])
    expect lit.size == expected.size and lit.starts_with("P6\n19 18\n255\n")
    for i in 0..lit.size - 3 { expect (Int(lit[i]) - expected[i]).abs() <= 3 }
    expect show("-1,0,1") == lit
  })
}

test "show, map and relief refuse a damaged file, and won't write over a good one" with scenarios {
  command = each("show coin.rlt --light 0,90", "map coin.rlt", "relief coin.rlt")
  with_packed_coin(rigs.six(), () => {
    expect run_command("{command} --out coin.rlt") == refusal("--out is one of the inputs")
    write_file("coin.rlt", bytes_of("coin.rlt")[..1000])
    expect run_command("{command} --out lit.ppm")
      == refusal("coin.rlt: the file is damaged or cut short")
    expect read_file_bytes("lit.ppm") is none
  })
}

test "a packed file that ends inside its header is refused, and nothing is printed" with scenarios {
  with_tool(() => {
    write_file("cut.rlt", "RLT\u{1}\u{3}\0\0\0\u{1}\0\0\0 ")
    expect run_command("relief cut.rlt --out /dev/stdout")
      == refusal("cut.rlt: the file is damaged or cut short")
  })
}

test "damage that's found after drawing leaves the old picture, and prints none" with scenarios {
  command = each("map coin.rlt", "map coin.rlt --crop 18,17,1,1", "relief coin.rlt")
  with_packed_coin(rigs.six(), () => {
    var damaged = bytes_of("coin.rlt")
    damaged[200] ^= 1
    write_file("coin.rlt", damaged)
    write_file("map.ppm", "{netpbm.mark}old")
    for out in ["map.ppm", "/dev/stdout", "missing/map.ppm", "map.png"] {
      expect run_command("{command} --out {out}")
        == refusal("coin.rlt: the file is damaged or cut short")
    }

    expect bytes_of("map.ppm") == "{netpbm.mark}old".bytes
    expect read_file_bytes("map.png") is none
  })
}

// Cuts a part out of a picture of the coin.
fn cut(whole: [u8], left: Int, top: Int, width: Int, height: Int) -> List<u8> {
  var part = "P6\n{width} {height}\n255\n".into_bytes()
  for y in top..top + height { part.extend(whole[13 + 3 * (19 * y + left)..][..3 * width]) }

  part
}

test "a crop is that part of the whole picture" (x: u8, y: u8, w: u8, h: u8) with scenarios {
  (left, top) = (Int(x) % 19, Int(y) % 18)
  (width, height) = (19 - left - Int(w) % (19 - left), 18 - top - Int(h) % (18 - top))
  with_packed_coin(rigs.eight(), () => {
    for command in drawing_commands {
      expect run_command("{command} --out whole.ppm") == CommandResult {}
      expect run_command("{command} --crop {left},{top},{width},{height} --out part.ppm")
        == CommandResult {}
      expect picture_in("part.ppm") == cut(picture_in("whole.ppm"), left, top, width, height)
    }
  })
}

test "a crop that isn't wholly inside the picture is refused, and nothing is written"
    with scenarios {
  (command, huge) = (each(drawing_commands), "9".repeat(30))
  with_packed_coin(rigs.six(), () => {
    for crop in [
      "0,0,20,18",
      "0,0,19,19",
      "19,0,1,1",
      "0,18,1,1",
      "18,17,2,1",
      "16777216,0,1,1",
      "1,1,9223372036854775807,1",
      "0,{huge},1,1",
      "0,0,1,{huge}",
    ] {
      expect run_command("{command} --crop {crop} --out part.ppm")
        == refusal("--crop reaches outside the picture, which is 19 x 18")
      expect read_file_bytes("part.ppm") is none
    }
  })
}

test "a PNG has the size and the pixels of the PPM" with scenarios {
  (command, crop) = (each(drawing_commands), each("", " --crop 3,2,9,16", " --crop 18,17,1,1"))
  with_packed_coin(rigs.eight(), () => {
    for out in ["a.png.ppm", "a.png", "B.PnG"] {
      expect run_command("{command}{crop} --out {out}") == CommandResult {}
    }

    expect png_reader.to_ppm(bytes_of("a.png")) == bytes_of("a.png.ppm")
    expect bytes_of("B.PnG") == bytes_of("a.png")
  })
}
