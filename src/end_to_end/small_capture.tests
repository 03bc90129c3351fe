// A capture of eight pixels, whose pictures are listed level by level.
import server/scenarios { CommandResult, read_file_bytes, run_command, write_file }
import /src/main { with_tool }
import /src/png_reader
import ./captures { Format, grays, write_capture }
import ./harness { bytes_of, fit_coin, picture_in, refusal }

// Each lamp's position, and its photograph of 4 x 2 pixels. The top row has one slope in two
// shades, a black pixel and a dark one.
const small_capture: List<(Text, [u8; 8])> = [
  ("0.8214 0.3830 0.4226", [78, 39, 0, 12, 101, 91, 74, 105]),
  ("0.3100 0.8517 0.4226", [88, 44, 0, 12, 93, 108, 61, 91]),
  ("-0.3830 0.8214 0.4226", [104, 52, 0, 12, 77, 114, 54, 74]),
  ("-0.8517 0.3100 0.4226", [114, 57, 0, 12, 63, 106, 56, 63]),
  ("-0.8214 -0.3830 0.4226", [114, 57, 0, 12, 59, 89, 66, 65]),
  ("-0.3100 -0.8517 0.4226", [104, 52, 0, 12, 67, 72, 79, 79]),
  ("0.3830 -0.8214 0.4226", [88, 44, 0, 12, 83, 66, 86, 96]),
  ("0.8517 -0.3100 0.4226", [78, 39, 0, 12, 97, 74, 84, 107]),
  ("0.5000 0.5000 0.7071", [84, 42, 0, 12, 95, 97, 68, 96]),
  ("0.0000 0.7071 0.7071", [96, 48, 0, 12, 85, 107, 60, 84]),
  ("-0.5000 0.5000 0.7071", [106, 53, 0, 12, 73, 107, 57, 71]),
  ("-0.7071 0.0000 0.7071", [112, 56, 0, 12, 64, 97, 62, 67]),
  ("-0.5000 -0.5000 0.7071", [108, 54, 0, 12, 65, 83, 72, 74]),
  ("-0.0000 -0.7071 0.7071", [96, 48, 0, 12, 75, 73, 80, 86]),
  ("0.5000 -0.5000 0.7071", [86, 43, 0, 12, 87, 73, 83, 99]),
  ("0.7071 -0.0000 0.7071", [80, 40, 0, 12, 96, 83, 78, 103]),
  ("0.1786 0.3830 0.9063", [92, 46, 0, 12, 87, 98, 66, 89]),
  ("-0.3830 0.1786 0.9063", [104, 52, 0, 12, 73, 98, 63, 75]),
  ("-0.1786 -0.3830 0.9063", [100, 50, 0, 12, 73, 82, 74, 81]),
  ("0.3830 -0.1786 0.9063", [88, 44, 0, 12, 87, 82, 77, 95]),
]

fn with_small_capture(scene: fn()) {
  with_tool(() => {
    var lamp_file = "{small_capture.size}\n"
    for i, (position, _) in small_capture { lamp_file.add("{i}.pgm {position}\n") }
    photographs = small_capture.map(((_, levels)) => grays(levels))
    _ = write_capture(lamp_file, 4, photographs, [Format { is_gray: true }])
    expect run_command("{fit_coin} --bits 56").stdout.ends_with("plain pixels: 1 (12.5%)\n")
    scene()
  })
}

test "a small capture's reliefs and crops have the levels that are listed for them" with scenarios {
  with_small_capture(() => {
    cases: List<(Text, Text, List<u8>)> = [
      ("relief --light 0,30 --flatten 0 --boost 2 --crop 0,0,4,1", "4 1", [78, 78, 0, 0]),
      ("relief --light 0,30 --flatten 1 --boost 3 --crop 1,0,1,2", "1 2", [61, 100]),
      ("relief --flatten 0 --boost 4", "4 2", [54, 54, 0, 0, 1, 1, 25, 1]),
      ("relief --light 90,30 --crop 0,0,2,1", "2 1", [103, 103]),
      ("show --light 0,30 --crop 1,1,3,1", "3 1", [81, 80, 107]),
    ]

    // Each replaces the picture that the last one drew.
    for (command, size, levels) in cases {
      expect run_command("{command} coin.rlt --out gray.ppm") == CommandResult {}
      expect picture_in("gray.ppm")
        == concat(["P6\n{size}\n255\n", levels.flat_map(level => [level; 3])])
    }

    expect run_command("map coin.rlt --crop 1,1,4,1 --out m.ppm")
      == refusal("--crop reaches outside the picture, which is 4 x 2")
    expect run_command("relief coin.rlt --out coin/0.pgm")
      == refusal("--out is a file that relight didn't write, so it won't be replaced")
  })
}

test "a small capture's PNGs match its PPMs, and aren't taken for photographs" with scenarios {
  with_small_capture(() => {
    write_file("old.png", "P6\n# drawn by relight\n1 1\n255\nAAA")
    for (command, out) in [
      ("show coin.rlt --light 0,30", "coin/lit.png"),
      ("relief coin.rlt --flatten 0 --boost 4", "coin/lit.png"),
      ("map coin.rlt --crop 1,0,2,2", "Map.PNG"),
      ("show coin.rlt --light 135,20", "old.png"),
    ] {
      expect run_command("{command} --out {out}") == CommandResult {}
      expect run_command("{command} --out same.ppm") == CommandResult {}
      expect png_reader.to_ppm(bytes_of(out)) == bytes_of("same.ppm")
    }

    write_file("coin/other.lp", bytes_of("coin/lamps.lp").replace("\n0.pgm", "\nlit.png"))
    expect run_command("fit coin --lamps coin/other.lp --out b.rlt")
      == refusal("lit.png: it isn't a binary PPM or PGM picture")
    expect run_command("relief coin.rlt --crop 3,1,2,1 --out detail.png")
      == refusal("--crop reaches outside the picture, which is 4 x 2")
    expect read_file_bytes("detail.png") is none
    expect run_command("show coin.rlt --light 0,30 --crop 2,1,2,1 --out /dev/stdout")
      == CommandResult { stdout: "P6\n# drawn by relight\n2 1\n255\nPPPkkk" }
  })
}
