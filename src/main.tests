// These tests run the real main on a simulated machine.
import server/scenarios {
  CommandResult, check_all_or_nothing, main_host, read_file, run_command, write_file,
}

fn with_tool(body: fn()) { scenarios.run(main, autostart: false, body) }

test "it draws a picture of the size that's asked for" with scenarios {
  with_tool(() => {
    result = run_command("--width 30 --height 5")
    expect result.exit_code == 0
    rows = result.stdout.lines().filter(line => line.starts_with("|"))
    expect rows.map(row => row.size) == [32, 32, 32, 32, 32]
    expect rows.any(row => row.contains("@"))
  })
}

test "wrong options are refused" with scenarios {
  arguments = each(
    "--nodes 0",
    "--width 0",
    "--height 65536",
    "--nodes many",
    "--loss 100",
    "--patience 0",
    "--crash 1",
    "--nodes 4 --crash 4@0",
  )
  with_tool(() => {
    result = run_command(arguments)
    expect result.exit_code == 2 and result.stdout == ""
  })
}

test "if every node crashes, it says so and draws nothing" with scenarios {
  with_tool(() => {
    result = run_command("--nodes 2 --crash 0@1 --crash 1@2")
    expect result.exit_code == 1 and not result.stdout.contains("|")
    expect result.stderr == "layers: every node crashed, so there's no picture\n"
  })
}

const one_crash_report: [u8] = embed "../test/one_crash.out"

test "the whole report of a run with a crash" with scenarios {
  with_tool(() => {
    expect run_command("-n 3 --width 24 --height 6 --crash 1@4 --patience 2")
      == CommandResult { stdout: one_crash_report.utf8_lossy() }
  })
}

test "every option reaches the simulation" with scenarios {
  frame = Scene { width: 9, height: 4, layers: 5 }
  crashes: List<Crash> = [Crash { node: 3, tick: 2 }, Crash { node: 0, tick: 7 }]
  outcome = simulation.run(Setup { frame, seed: 8, loss: 25, patience: 3, crashes })
  with_tool(() => {
    faults = "--seed 8 --loss 25 --patience 3 --crash 3@2 --crash 0@7"
    expect run_command("-n 5 --width 9 --height 4 {faults}")
      == CommandResult { stdout: report.full_text(frame, outcome, central.assemble(frame)) }
  })
}

test "a run without faults has no recovery, and one node has no exchanges" with scenarios {
  with_tool(() => {
    expect not run_command("--nodes 7").stdout.contains("Recovery")
    expect run_command("--nodes 1").stdout.contains("One node has nothing to exchange.")
  })
}

test "the report says when a live node was given up on" with scenarios {
  with_tool(() => {
    result = run_command("--nodes 4 --loss 60 --patience 1")
    expect result.exit_code == 0 and result.stdout.contains("which is in fact alive")
  })
}

const small_picture = """
  P2
  12 5
  255
  0 0 230 230 0 22 18 45 13 20 0 0
  0 0 200 131 121 97 108 255 121 132 135 100
  0 0 61 0 0 0 0 0 2 23 58 34
  0 0 175 0 0 0 0 0 0 0 0 0
  37 136 136 136 136 37 37 37 37 37 37 37

  """

fn without_drawing(text: Str) -> Text {
  text[text.find_bytes("Finished at") else panic("the picture was finished")..]
}

test "the picture can be printed in place of the report, or saved in place of the drawing"
    with scenarios {
  with_tool(() => {
    expect run_command("--width 12 --height 5 --output -")
      == CommandResult { stdout: small_picture }

    stdout = without_drawing(run_command("--width 12 --height 5").stdout)
    expect run_command("--width 12 --height 5 --output out.pgm") == CommandResult { stdout }
    expect read_file("out.pgm") == small_picture
  })
}

test "with no picture, the output file stays as it was" with scenarios {
  before: Text? = each(none, "older")
  with_tool(() => {
    if before is some(text) { write_file("out.pgm", text) }
    plain = run_command("-n 1 --crash 0@0")
    expect plain.exit_code == 1
    expect run_command("-n 1 --crash 0@0 --output out.pgm") == plain
    expect read_file("out.pgm") == before
    expect run_command("-n 1 --crash 0@0 --output -") == CommandResult { ..plain, stdout: "" }
  })
}

test "if the output file can't be written, it stays as it was and the report is still printed"
    with scenarios {
  file = each("out.pgm", "new.pgm", "nowhere/out.pgm")
  with_tool(() => {
    write_file("out.pgm", "older")
    before = read_file(file)
    main_host().edit_disk(disk => { disk.free_bytes = 20 })
    result = run_command("--width 12 --height 5 --output {file}")
    expect result.exit_code == 3 and result.stderr.contains(file)
    expect result.stdout == without_drawing(run_command("--width 12 --height 5").stdout)
    expect read_file(file) == before
  })
}

test "whatever fails, the output file is the old one or the whole picture" with scenarios {
  with_tool(() => {
    write_file("out.pgm", "older")
    check_all_or_nothing("-n 2 --width 12 --height 5 --output out.pgm")
  })
}
