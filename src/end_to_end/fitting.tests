// What `fit` makes of a pixel, and what it reports.
import server/scenarios { CommandResult, run_command }
import /src/light { Direction }
import /src/main { with_tool }
import /src/rigs
import ./captures { Format, coin_under, grays, write_capture }
import ./harness {
  bytes_of, error_line, few_lamps, fit_coin, picture_in, show, with_coin, with_packed_coin,
}

// Gives each of a dome's 36 lamps the level of its ring.
fn by_ring(levels: [u8; 4]) -> List<u8> {
  List.filled_by(36, i => levels[Int(i >= 12) + Int(i >= 24) + Int(i >= 32)])
}

// Fits a single gray pixel, and checks how it's relit from each lamp, and that it has no flag.
fn expect_relit(rig: [Direction], seen: [u8], right: [u8]) {
  with_tool(() => {
    photographs = seen.map(level => grays([level]))
    _ = write_capture(rigs.lamp_file(rig), 1, photographs, [Format { is_gray: true }])

    var report = "   rms  worst  photograph\n"
    for i, level in seen { report.add("{error_line([right[i]], [level], i)}\n") }
    report.add("\n1 x 1 pixels in 1,201 bytes, 1201.00 for each\n")
    report.add("poor fits: 0 (0.0%)\nplain pixels: 0 (0.0%)\n")
    expect run_command(fit_coin) == CommandResult { stdout: report }
    for i, lamp in rig {
      expect show(rigs.vector(lamp).join(",")).ends_with([right[i]; 3])
    }
  })
}

test "a packed file's size follows from --bits" with scenarios {
  with_coin(rigs.eight(), () => {
    for (option, bits) in [("", 32), (" --bits 8", 8), (" --bits 56", 56)] {
      expect run_command("{fit_coin}{option}").exit_code == 0
      expect bytes_of("coin.rlt").size == 137 + 4 * (256 * bits / 8 + 40)
    }

    for bits in [7, 57] {
      expect run_command("{fit_coin} --bits {bits}").exit_code == 2
    }
  })
}

test "each reported error is the one that show gives" with scenarios {
  (bits, size) = each((8, "1,321 bytes, 3.86"), (32, "4,393 bytes, 12.85"))
  with_coin(rigs.eight(), () => {
    report = run_command("{fit_coin} --bits {bits}")
    var lines: List<Text> = ["   rms  worst  photograph"]
    for i, lamp in rigs.eight() {
      lit = show(rigs.vector(lamp).join(","))
      lines.push(error_line(lit[13..], coin_under(lamp, i).flat_map(rgb => rgb), i))
    }

    lines += [
      "",
      "19 x 18 pixels in {size} for each",
      "poor fits: 0 (0.0%)",
      "plain pixels: 1 (0.3%)",
    ]
    expect report == CommandResult { stdout: "{lines.join("\n")}\n", stderr: few_lamps }
  })
}

test "a pit is flagged, and has its mean color under every light" with scenarios {
  with_packed_coin(rigs.eight(), () => {
    expect run_command("map coin.rlt --out map.ppm") == CommandResult {}
    flagged = picture_in("map.ppm")[13..].chunks(3).map(rgb => rgb[0] != rgb[2])
    expect flagged == List.filled(19 * 18 - 1, false) + [true]
    expect bytes_of("map.ppm").ends_with([0, 90, 255])

    // The one lamp that reaches it gives 173, 139, 104.
    for direction in ["0,90", "0,0", "225,10"] {
      expect show(direction).last_items(3) == [22, 17, 13]
    }
  })
}

test "with the black level above every sample, every pixel is plain" with scenarios {
  with_coin(rigs.eight(), () => {
    expect run_command("{fit_coin} --black 255").stdout.ends_with("plain pixels: 342 (100.0%)\n")
    expect show("0,10") == show("180,10")
  })
}

test "separate files with equal contents are separate photographs" with scenarios {
  expect_relit(rigs.dome(), [100; 36], [100; 36])
}

test "a flat matte surface under very low lamps gets the least-squares fit" with scenarios {
  (rig, seen, right) = each(
    (
      rigs.aligned_dome([10.0, 20.0, 40.0, 65.0]),
      by_ring([35, 68, 129, 181]),
      by_ring([45, 61, 117, 194]),
    ),
    (rigs.low_dome(), by_ring([26, 49, 90, 125]), by_ring([33, 44, 82, 134])),
    (
      rigs.aligned_dome([5.0, 15.0, 30.0, 60.0]),
      by_ring([73, 119, 161, 206]),
      by_ring([96, 106, 138, 224]),
    ),
    (rigs.lower_dome(), by_ring([36, 57, 75, 96]), by_ring([46, 51, 65, 104])),
  )

  expect_relit(rig, seen, right)
}

test "a flat matte surface with three black shadows gets the least-squares fit to its other samples"
    with scenarios {
  var seen = by_ring([24, 46, 87, 123])
  for i in [12, 16, 20] { seen[i] = 2 }
  expect_relit(rigs.low_dome(), seen, by_ring([30, 41, 79, 132]))
}
