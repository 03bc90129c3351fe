// Which rigs are refused, and which get a warning.
import random
import server/scenarios { CommandResult, read_file_bytes, run_command, write_file }
import /src/basis
import /src/light { Direction }
import /src/main { with_tool }
import /src/rigs
import ./harness { few_lamps, fit_coin, refusal, show, with_coin }

const noisy_lamps = "relight: warning: these lamps magnify noise: "
  + "spread them around the object, from low to high\n"

fn leaning_on(lamp: Int) -> Text {
  "relight: warning: the fit leans on {lamp}.ppm, so a shadow or a glint can spoil a pixel: "
    + "add lamps near that one\n"
}

// One ring, whose lamps are at 43 and 47 degrees in turn.
fn rough_ring(count: Size) -> List<Direction> {
  List.filled_by(count, i => rigs.toward(360.0 * F64(i) / F64(count), F64(43 + 4 * (i % 2))))
}

test "lamps says whether the positions will do" with scenarios {
  with_tool(() => {
    write_file("one.lp", "1\na.ppm 0 0 1\n")
    write_file("bad.lp", "1\na.ppm 0 0\n")
    write_file("dome.lp", rigs.lamp_file(rigs.dome()))
    expect run_command("lamps dome.lp")
      == CommandResult { stdout: "These 36 lamps determine the polynomial.\n" }
    expect run_command("lamps one.lp")
      == refusal("the polynomial needs at least 6 lamps, and not 1")
    expect run_command("lamps bad.lp")
      == refusal("bad.lp: line 2: expected a photograph's name, and then X Y Z")
    expect run_command("lamps none.lp") == refusal("none.lp: no such file or folder")
    expect run_command("lamps").exit_code == 2
  })
}

test "a ring of lamps is refused, and nothing is written" with scenarios {
  with_coin(rigs.ring(12, 40.0), () => {
    expect run_command(fit_coin) == refusal("{basis.Undetermined.badly_placed}")
    expect read_file_bytes("coin.rlt") is none
  })
}

test "a weak rig gets its warnings in order, and is still accepted" with scenarios {
  (rig, warnings) = each(
    (rigs.ring(12, 20.0) + rigs.ring(4, 55.0), ""),
    (rigs.ring(8, 20.0) + rigs.ring(8, 55.0), leaning_on(0)),
    (rigs.ring(15, 40.0) + rigs.ring(1, 50.0), "{noisy_lamps}{leaning_on(15)}"),
    (rigs.ring(8, 20.0) + rigs.ring(7, 55.0), "{few_lamps}"),
    (rough_ring(24), "{noisy_lamps}"),
    (rough_ring(12), "{few_lamps}{noisy_lamps}"),
    (rigs.lower_dome(), ""),
    (rigs.ring(24, 30.0) + rigs.ring(1, 90.0), leaning_on(24)),
    (rigs.ring(6, 15.0) + rigs.ring(6, 40.0) + rigs.ring(6, 65.0), leaning_on(0)),
  )

  with_coin(rig, () => {
    verdict = "These {rig.size} lamps determine the polynomial.\n"
    expect run_command("lamps coin/lamps.lp") == CommandResult { stdout: verdict, stderr: warnings }
    result = run_command(fit_coin)
    expect result.exit_code == 0 and result.stderr == warnings
    expect result.stdout.starts_with("   rms") and not result.stdout.contains("warning")
    _ = show("0,45")
  })
}

test "with 16 lamps or more, the last warning names the first whose share is over 0.45" (seed: u16)
    with scenarios {
  var rng = random.new(u64(seed))
  (count, spread) = (12 + rng.below(40), 10.0 + 60.0 * rng.float())
  rig = List.filled_by(count, _ => rigs.toward(360.0 * rng.float(), 15.0 + spread * rng.float()))
  _ = basis.determine(rig) catch _ { return }
  first = List.filled_by(count, i => rigs.lamp_share(rig, i)).find_where(share => share > 0.45)
  expected = if count >= 16 and first is some(lamp) { leaning_on(lamp) } else { "" }
  with_tool(() => {
    write_file("rig.lp", rigs.lamp_file(rig))
    result = run_command("lamps rig.lp")
    expect result.exit_code == 0
    expect result.stderr.trim_prefix(few_lamps).trim_prefix(noisy_lamps) == expected
  })
}
