// These tests run the real main on a simulated machine.
import server/scenarios { CommandResult, run_command, write_file }
import ./rigs

fn with_tool(scene: fn()) { scenarios.run(main, autostart: false, scene) }

fn refusal(message: Str) -> CommandResult {
  CommandResult { exit_code: 1, stderr: "relight: {message}\n" }
}

test "lamps says whether the positions will do" with scenarios {
  with_tool(() => {
    write_file("one.lp", "1\na.ppm 0 0 1\n")
    write_file("bad.lp", "1\na.ppm 0 0\n")
    write_file("dome.lp", rigs.lamp_file(rigs.dome()))
    expect run_command("lamps dome.lp")
      == CommandResult { stdout: "These 36 lamps determine the polynomial.\n" }
    expect run_command("lamps one.lp")
      == refusal("the polynomial needs at least 6 lamps, and not 1")
    expect run_command("lamps bad.lp")
      == refusal("bad.lp: line 2: expected a photograph's name, and then X Y Z")
    expect run_command("lamps none.lp") == refusal("none.lp: no such file or folder")
    expect run_command("lamps").exit_code == 2
  })
}
