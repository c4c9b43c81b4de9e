// The command's options, and its report on the built-in scene.
import server/scenarios { CommandResult, run_command }
import ./command { with_tool }
import ./report

test "it draws a picture of the size that's asked for" with scenarios {
  with_tool(() => {
    result = run_command("--width 30 --height 5")
    expect result.exit_code == 0
    rows = result.stdout.lines().filter(line => line.starts_with("|"))
    expect rows.map(row => row.size) == [32, 32, 32, 32, 32]
    expect rows.any(row => row.contains("@"))
  })
}

test "without a shot, there are six nodes and the picture is 76 by 24" with scenarios {
  with_tool(() => {
    expect run_command("") == run_command("--nodes 6 --width 76 --height 24")
    expect run_command("--crash 6@0").exit_code == 2
  })
}

test "every option reaches the simulation" with scenarios {
  scene = Scene.built_in(width: 9, height: 4, slices: 5)
  crashes: List<Crash> = [Crash { node: 3, tick: 2 }, Crash { node: 0, tick: 7 }]
  outcome = simulation.run(Setup { scene, seed: 8, loss: 25, patience: 3, crashes })
  with_tool(() => {
    faults = "--seed 8 --loss 25 --patience 3 --crash 3@2 --crash 0@7"
    expect run_command("-n 5 --width 9 --height 4 {faults}")
      == CommandResult { stdout: report.full_text(scene, outcome, central.assemble(scene)) }
  })
}

test "wrong options are refused" with scenarios {
  arguments = each(
    "--nodes 0",
    "--width 0",
    "--height 65536",
    "--nodes many",
    "--loss 100",
    "--patience 0",
    "--crash 1",
    "--nodes 4 --crash 4@0",
  )
  with_tool(() => {
    result = run_command(arguments)
    expect result.exit_code == 2 and result.stdout == ""
  })
}

test "a run without faults has no recovery, and one node has no exchanges" with scenarios {
  with_tool(() => {
    expect not run_command("--nodes 7").stdout.contains("Recovery")
    expect run_command("--nodes 1").stdout.contains("One node has nothing to exchange.")
  })
}

const one_crash_report: [u8] = embed "../test/one_crash.out"

test "the whole report of a run with a crash" with scenarios {
  with_tool(() => {
    expect run_command("-n 3 --width 24 --height 6 --crash 1@4 --patience 2")
      == CommandResult { stdout: one_crash_report.utf8_lossy() }
  })
}

test "the report says when a live node was given up on" with scenarios {
  with_tool(() => {
    result = run_command("--nodes 4 --loss 60 --patience 1")
    expect result.exit_code == 0 and result.stdout.contains("which is in fact alive")
  })
}

const false_alarms_report: [u8] = embed "../test/false_alarms.out"

test "the whole report of a run in which live nodes are given up on" with scenarios {
  with_tool(() => {
    expect run_command("--nodes 3 --width 16 --height 4 --loss 20 --patience 1 --seed 8")
      == CommandResult { stdout: false_alarms_report.utf8_lossy() }
  })
}

test "if every node crashes, it says so and draws nothing" with scenarios {
  with_tool(() => {
    result = run_command("--nodes 2 --crash 0@1 --crash 1@2")
    expect result.exit_code == 1 and not result.stdout.contains("|")
    expect result.stderr == "layers: every node crashed, so there's no picture\n"
  })
}

const all_crashed_report: [u8] = embed "../test/all_crashed.out"

test "the rest of the report is still printed if every node crashes" with scenarios {
  with_tool(() => {
    expect run_command("--nodes 2 --width 8 --height 2 --crash 0@1 --crash 1@2") == CommandResult {
      exit_code: 1,
      stdout: all_crashed_report.utf8_lossy(),
      stderr: "layers: every node crashed, so there's no picture\n",
    }
  })
}
