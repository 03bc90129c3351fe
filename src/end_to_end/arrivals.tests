// A file that arrives at --out while a command is running.
import file_details
import io
import sim
import server/scenarios { CommandResult, main_host, run_command }
import /src/netpbm
import /src/packed
import /src/rigs
import ./harness { drawing_commands, few_lamps, fit_command, refusal, with_packed_coin }

// Files that a command refuses to replace.
type Arrival = photograph | other_kind | input | unreadable | read_only | folder

fn Arrival.put_at_out(self, command: Str) {
  is_fit = command.starts_with("fit")
  (own, other) = if is_fit { (packed.magic, netpbm.mark) } else { (netpbm.mark, packed.magic) }
  input: Path = if is_fit { "coin/5.ppm" } else { "coin.rlt" }
  main_host().run_function(() => {
    io.remove("out/new")
    match self {
      :photograph => io.save("out/new", "P5 1 1 255\na")
      :other_kind => io.save("out/new", other)
      :input => file_details.make_hard_link(input, "out/new")
      :unreadable | :read_only => {
        io.save("out/new", own)
        file_details.chmod("out/new", if self is :read_only { 0o444 } else { 0o200 })
      }
      :folder => io.make_folders("out/new")
    }
  })
}

// The name and the inode of each file in out/, drafts included.
fn files_at_out() -> List<(Text, Int)> {
  main_host().run_function(() => io.list("out").map(entry => (copy entry.name, entry.stat.inode)))
}

type Fate = refused | lost | later

test "a file that would be refused at the start is refused and kept whenever it arrives"
    with scenarios {
  (arrival, out) = (each(Arrival.all), each("out/new", "link.png"))
  command = each(fit_command, each(drawing_commands)[..]) + " --out {out}"
  with_packed_coin(rigs.six(), () => {
    main_host().run_function(() => {
      io.make_folders("out")
      file_details.make_symlink("out/new", "link.png")
    })

    arrival.put_at_out(command)
    var refusals: List<CommandResult> = [run_command(command)]

    // An input that arrives in the middle of a check is refused for its contents, as a copy is.
    if arrival is :input {
      main_host().run_function(() => io.save("out/new", io.read("out/new")))
      refusals.push(run_command(command))
    }

    expect refusals.all(result => result.exit_code == 1)

    // It arrives before each of the run's file operations in turn.
    var fates = List<Fate>()
    loop {
      main_host().run_function(() => io.remove("out/new"))
      (result, paused) = sim.pause_at_file_operation(
        fates.size + 1,
        1m,
        () => run_command(command),
        _ => {
          arrival.put_at_out(command)
          files_at_out().filter(((name, _)) => name == "new")
        },
      )

      arrived = paused else break
      is_kept = files_at_out() == arrived
      fates.push(if not is_kept { :lost } else if refusals.has(result) { :refused } else { :later })
      if fates.last() == :later { expect result.exit_code == 0 }
    }

    // Only a look at the permissions and the rename are left unguarded, and for a link, std's sync
    // of a draft that's already durable.
    expect fates.map(fate => Int(fate)).is_sorted()
    expect fates.count(fate => fate is :lost) <= if out == "link.png" { 3 } else { 2 }
  })
}

test "a link that arrives once the draft is open is kept, and the run is refused" with scenarios {
  (command, warnings) = each((fit_command, few_lamps), ("map coin.rlt", ""))
  refused = refusal("out/new: it has changed since it was read", warnings)
  with_packed_coin(rigs.six(), () => {
    main_host().run_function(() => io.make_folders("out"))

    // It arrives before each of the run's file operations in turn.
    var fates = List<Fate>(), step = 0
    loop {
      step += 1
      main_host().run_function(() => io.remove("out/new"))
      (result, paused) = sim.pause_at_file_operation(
        step,
        1m,
        () => run_command("{command} --out out/new"),
        _ => {
          if files_at_out().is_empty() { return none }  // There's no draft yet.
          main_host().run_function(() => {
            io.remove("out/new")
            file_details.make_symlink("elsewhere", "out/new")
          })

          some(files_at_out().filter(((name, _)) => name == "new"))
        },
      )

      link = paused else break
      arrived = link else continue
      is_kept = files_at_out() == arrived
      fates.push(if not is_kept { :lost } else if result == refused { :refused } else { :later })
      if fates.last() == :later { expect result.exit_code == 0 }
    }

    // Only the rename is left unguarded.
    expect fates.first() == :refused and fates.map(fate => Int(fate)).is_sorted()
    expect fates.count(fate => fate is :lost) <= 1
  })
}
