// Tests of the command line. The other tests that run the real main are in end_to_end/, by subject.
import server/scenarios { CommandResult, read_file_bytes, run_command }
import ./end_to_end/harness { drawing_commands, with_packed_coin }
import ./rigs

// Runs a scene on a simulated machine that has the program installed.
pub fn with_tool(scene: fn()) { scenarios.run(main, autostart: false, scene) }

test "a crop has to be four whole numbers, with an area" with scenarios {
  command = each(drawing_commands)
  with_tool(() => {
    for crop in ["1,1,1", "1,1,1,1,", "1,,1,1", "0,0,0,1", "0,0,1,00", "-1,0,1,1", "0,0,1.0,1"] {
      result = run_command("{command} --crop {crop} --out part.ppm")
      expect result.exit_code == 2 and result.stderr.contains("must be X,Y,W,H")
    }
  })
}

test "the help says how to get a PNG" with scenarios {
  command = each("--help", "show --help", "map --help", "relief --help")
  with_tool(() => {
    expect run_command(command).stdout.contains("a PNG if its name")
  })
}

test "relief takes its options within their ranges" with scenarios {
  with_packed_coin(rigs.six(), () => {
    for option in ["boost 0", "boost 33", "boost 1.5", "flatten -1", "flatten 257", "light 0,91"] {
      expect run_command("relief coin.rlt --{option} --out gray.ppm").exit_code == 2
      expect read_file_bytes("gray.ppm") is none
    }

    for option in ["boost 1", "boost 32", "flatten 0", "flatten 256", "light -1,0,1"] {
      expect run_command("relief coin.rlt --{option} --out gray.ppm") == CommandResult {}
    }
  })
}

test "a light has to be above the table" with scenarios {
  with_tool(() => {
    for direction in ["45", "0,-1", "0,91", "0,0,0", "1,1,-1", "1,2,3,4", "left,30", "1e999,30"] {
      result = run_command("show coin.rlt --light {direction} --out lit.ppm")
      expect result.exit_code == 2 and result.stderr.contains("not below the table")
    }
  })
}
