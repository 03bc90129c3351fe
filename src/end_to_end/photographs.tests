// Which photographs `fit` takes, and by which names.
import server/scenarios { CommandResult, read_file_bytes, run_command, write_file }
import /src/rigs
import ./harness {
  bytes_of, few_lamps, fit_coin, fit_command, refusal, with_coin, with_packed_coin,
}

test "a photograph that can't be used is named, and nothing is written" with scenarios {
  (contents, problem) = each(
    ("GIF89a", "it isn't a binary PPM or PGM picture"),
    ("P6 19 18 255\nabc", "the picture is cut short"),
    ("P6 19 # {"long ".repeat(200)}", "the picture is cut short"),
    ("P5 # {"long ".repeat(200)}\n1 1 255\na", "it's 1 x 1, but 0.ppm is 19 x 18"),
    ("P5 19 18 9\n{"a".repeat(19 * 18)}", "it has a sample above its maximum value"),
  )

  with_coin(rigs.eight(), () => {
    write_file("coin/3.ppm", contents)
    expect run_command(fit_coin) == refusal("3.ppm: {problem}", few_lamps)
    expect read_file_bytes("coin.rlt") is none
  })
}

test "a photograph whose header ends with CR LF is refused" with scenarios {
  with_coin(rigs.eight(), () => {
    write_file("coin/3.ppm", concat(["P6\r\n19 18\r\n255\r\n", bytes_of("coin/3.ppm")[13..]]))
    expect run_command(fit_coin) == refusal(
      "3.ppm: its header seems to end with a comment or more than one blank, such as CR LF",
      few_lamps,
    )
  })
}

test "a photograph whose header ends with a blank line or a comment is refused" with scenarios {
  ending = each("\n\n", " # note\n", "\n# note\n", "# note\n")
  with_coin(rigs.dome(), () => {
    write_file("coin/2.ppm", concat([bytes_of("coin/2.ppm"), "\n"]))
    write_file("coin/5.ppm", concat(["P6\n19 18\n255", ending, bytes_of("coin/5.ppm")[13..]]))
    expect run_command(fit_coin) == refusal(
      "5.ppm: its header seems to end with a comment or more than one blank, such as CR LF"
    )
    expect read_file_bytes("coin.rlt") is none
  })
}

test "a lamp file can't name a photograph outside the folder" with scenarios {
  name = each("../coin/3.ppm", "/3.ppm")
  with_coin(rigs.eight(), () => {
    write_file("coin/lamps.lp", rigs.lamp_file(rigs.eight()).replace("3.ppm", name))
    expect run_command(fit_coin) == refusal("{name}: it isn't a name inside the folder", few_lamps)
  })
}

test "a photograph's name may have ./ or a doubled slash in it" with scenarios {
  name = each("./3.ppm", "more//3.ppm", "./more/./3.ppm")
  with_packed_coin(rigs.eight(), () => {
    expected = bytes_of("coin.rlt")
    write_file("coin/more/3.ppm", bytes_of("coin/3.ppm"))
    write_file("coin/lamps.lp", rigs.lamp_file(rigs.eight()).replace("3.ppm", name))
    expect run_command("{fit_command} --out again.rlt").stderr == few_lamps
    expect bytes_of("again.rlt") == expected
  })
}

test "a photograph that's listed twice is refused, and nothing is written" with scenarios {
  (name, place) = (each("3.ppm", "./3.ppm", ".//3.ppm"), each(4, 20, 35))
  with_coin(rigs.dome(), () => {
    write_file("coin/lamps.lp", rigs.lamp_file(rigs.dome()).replace("\n{place}.ppm", "\n{name}"))
    expect run_command(fit_coin) == refusal("{name}: it's listed twice, the first time as 3.ppm")
    expect read_file_bytes("coin.rlt") is none
    expect run_command("lamps coin/lamps.lp")
      == CommandResult { stdout: "These 36 lamps determine the polynomial.\n" }
  })
}
