// These tests run the real main on a simulated machine.
import server/scenarios {
  CommandResult, check_all_or_nothing, main_host, read_file, run_command, write_file,
}

fn with_tool(body: fn()) { scenarios.run(main, autostart: false, body) }

test "it draws a picture of the size that's asked for" with scenarios {
  with_tool(() => {
    result = run_command("--width 30 --height 5")
    expect result.exit_code == 0
    rows = result.stdout.lines().filter(line => line.starts_with("|"))
    expect rows.map(row => row.size) == [32, 32, 32, 32, 32]
    expect rows.any(row => row.contains("@"))
  })
}

test "wrong options are refused" with scenarios {
  arguments = each(
    "--nodes 0",
    "--width 0",
    "--height 65536",
    "--nodes many",
    "--loss 100",
    "--patience 0",
    "--crash 1",
    "--nodes 4 --crash 4@0",
  )
  with_tool(() => {
    result = run_command(arguments)
    expect result.exit_code == 2 and result.stdout == ""
  })
}

test "if every node crashes, it says so and draws nothing" with scenarios {
  with_tool(() => {
    result = run_command("--nodes 2 --crash 0@1 --crash 1@2")
    expect result.exit_code == 1 and not result.stdout.contains("|")
    expect result.stderr == "layers: every node crashed, so there's no picture\n"
  })
}

const one_crash_report: [u8] = embed "../test/one_crash.out"

test "the whole report of a run with a crash" with scenarios {
  with_tool(() => {
    expect run_command("-n 3 --width 24 --height 6 --crash 1@4 --patience 2")
      == CommandResult { stdout: one_crash_report.utf8_lossy() }
  })
}

test "every option reaches the simulation" with scenarios {
  frame = Scene { width: 9, height: 4, layers: 5 }
  crashes: List<Crash> = [Crash { node: 3, tick: 2 }, Crash { node: 0, tick: 7 }]
  outcome = simulation.run(Setup { frame, seed: 8, loss: 25, patience: 3, crashes })
  with_tool(() => {
    faults = "--seed 8 --loss 25 --patience 3 --crash 3@2 --crash 0@7"
    expect run_command("-n 5 --width 9 --height 4 {faults}")
      == CommandResult { stdout: report.full_text(frame, outcome, central.assemble(frame)) }
  })
}

test "a run without faults has no recovery, and one node has no exchanges" with scenarios {
  with_tool(() => {
    expect not run_command("--nodes 7").stdout.contains("Recovery")
    expect run_command("--nodes 1").stdout.contains("One node has nothing to exchange.")
  })
}

test "the report says when a live node was given up on" with scenarios {
  with_tool(() => {
    result = run_command("--nodes 4 --loss 60 --patience 1")
    expect result.exit_code == 0 and result.stdout.contains("which is in fact alive")
  })
}

const small_picture = """
  P2
  12 5
  255
  0 0 230 230 0 22 18 45 13 20 0 0
  0 0 200 131 121 97 108 255 121 132 135 100
  0 0 61 0 0 0 0 0 2 23 58 34
  0 0 175 0 0 0 0 0 0 0 0 0
  37 136 136 136 136 37 37 37 37 37 37 37

  """

fn without_drawing(text: Str) -> Text {
  text[text.find_bytes("Finished at") else panic("the picture was finished")..]
}

test "the picture can be printed in place of the report, or saved in place of the drawing"
    with scenarios {
  with_tool(() => {
    expect run_command("--width 12 --height 5 --output -")
      == CommandResult { stdout: small_picture }

    stdout = without_drawing(run_command("--width 12 --height 5").stdout)
    expect run_command("--width 12 --height 5 --output out.pgm") == CommandResult { stdout }
    expect read_file("out.pgm") == small_picture
  })
}

test "with no picture, the output file stays as it was" with scenarios {
  before: Text? = each(none, "older")
  with_tool(() => {
    if before is some(text) { write_file("out.pgm", text) }
    plain = run_command("-n 1 --crash 0@0")
    expect plain.exit_code == 1
    expect run_command("-n 1 --crash 0@0 --output out.pgm") == plain
    expect read_file("out.pgm") == before
    expect run_command("-n 1 --crash 0@0 --output -") == CommandResult { ..plain, stdout: "" }
  })
}

test "if the output file can't be written, it stays as it was and the report is still printed"
    with scenarios {
  file = each("out.pgm", "new.pgm", "nowhere/out.pgm")
  with_tool(() => {
    write_file("out.pgm", "older")
    before = read_file(file)
    main_host().edit_disk(disk => { disk.free_bytes = 20 })
    result = run_command("--width 12 --height 5 --output {file}")
    expect result.exit_code == 3 and result.stderr.contains(file)
    expect result.stdout == without_drawing(run_command("--width 12 --height 5").stdout)
    expect read_file(file) == before
  })
}

test "whatever fails, the output file is the old one or the whole picture" with scenarios {
  with_tool(() => {
    write_file("out.pgm", "older")
    check_all_or_nothing("-n 2 --width 12 --height 5 --output out.pgm")
  })
}

const yard = embed "../test/yard/"
const yard_crash_report: [u8] = embed "../test/yard_crash.out"
const yard_four_nodes_report: [u8] = embed "../test/yard_four_nodes.out"
const yard_saved_report: [u8] = embed "../test/yard_saved.out"

fn with_yard(body: fn()) {
  with_tool(() => {
    for (name, contents) in yard { write_file("yard/{name}", contents) }
    body()
  })
}

test "the whole report of a shot, with a crash or with an empty slice" with scenarios {
  with_yard(() => {
    expect run_command("--shot yard/yard.shot --crash 1@4")
      == CommandResult { stdout: yard_crash_report.utf8_lossy() }
    expect run_command("--shot yard/yard.shot --nodes 4")
      == CommandResult { stdout: yard_four_nodes_report.utf8_lossy() }
  })
}

test "a saved picture can be the fill of another shot" with scenarios {
  with_yard(() => {
    write_file("again.shot", "frame 6 3\nlayer 0 out.pgm solid.pgm\n")
    write_file(
      "solid.pgm",
      "P2\n6 3\n255\n255 255 255 255 255 255\n255 255 255 255 255 255\n255 255 255 255 255 255\n",
    )
    write_file("out.pgm", "an older picture\n")
    expect run_command("--shot yard/yard.shot --nodes 2 --output out.pgm")
      == CommandResult { stdout: yard_saved_report.utf8_lossy() }
    expect run_command("--shot again.shot --output -") == CommandResult {
      stdout: "P2\n6 3\n255\n30 0 185 240 0 0\n81 111 70 220 100 110\n120 130 210 200 160 0\n",
    }
  })
}

test "thin layers at close distances give exact grays, despite losses and a crash" with scenarios {
  lines = [
    "frame 4 1", "layer\t10.25\tthin.pgm\tthin_matte.pgm", "layer\t2\tthin.pgm\tthin_matte.pgm",
    "layer\t10.3\traw.pgm\traw_matte.pgm", "layer\t100\tthin.pgm\tthin_matte.pgm",
    "layer\t0.5\tthin.pgm\tthin_matte.pgm", "layer\t10.250000000000000001\traw.pgm\traw_matte.pgm",
    "layer\t7\tthin.pgm\tthin_matte.pgm",
  ]
  with_tool(() => {
    write_file("haze.shot", lines.join("\r\n") + "\r\n")
    write_file("thin.pgm", "P2 # thin haze\n4 1\n# its maximum\n255\n1 2\n3 7\n")
    write_file("thin_matte.pgm", "P2 4 1 255 40 25 90 13\n")
    write_file("raw.pgm", "P5\n# raw\n4 1\n255\n #0A")
    write_file("raw_matte.pgm", "P5 4 1 255\nAZdz")
    faults = each("--nodes 3 --loss 30 --crash 0@3", "--crash 6@0")
    expect run_command("--shot haze.shot {faults} --output -")
      == CommandResult { stdout: "P2\n4 1\n255\n32 46 21 108\n" }
  })
}

test "a shot that's at fault is refused, and so are options that don't fit it" with scenarios {
  (arguments, complaint) = each(
    ("tie.shot", "tie.shot: line 4: the distance is the same as on line 2"),
    ("bright.shot --output -", "line 3: glow.pgm is brighter than its matte m.pgm at x 1, y 0"),
    ("gone.shot --output out.pgm", "gone.shot: no such file or folder"),
    ("yard/yard.shot --width 76", "--width"),
    ("yard/yard.shot --height 3", "--height"),
    ("yard/yard.shot --crash 3@0", "--crash"),
    ("yard/yard.shot --nodes 2 --crash 2@0", "--crash"),
  )
  with_yard(() => {
    write_file("a.pgm", "P2 2 1 255 10 20\n")
    write_file("m.pgm", "P2 2 1 255 30 20\n")
    write_file(
      "tie.shot",
      "frame 2 1\nlayer 2.5 a.pgm m.pgm\n# the same distance again\nlayer 2.50 a.pgm m.pgm\n",
    )
    write_file("glow.pgm", "P2 2 1 255 10 21\n")
    write_file("bright.shot", "frame 1 1\nlayer 1 a.pgm m.pgm\nlayer 2 glow.pgm m.pgm\n")
    result = run_command("--shot {arguments}")
    expect result.exit_code == 2 and result.stdout == "" and result.stderr.contains(complaint)
    expect read_file("out.pgm") is none
  })
}

test "a shot may use the images of another folder" with scenarios {
  with_yard(() => {
    write_file("other/a.shot", "frame 2 1\nlayer 1 ../yard/wall.pgm ../yard/wall_matte.pgm\n")
    expect run_command("--shot other/a.shot --output -")
      == CommandResult { stdout: "P2\n2 1\n255\n60 70\n" }
  })
}

test "without a shot, there are six nodes and the picture is 76 by 24" with scenarios {
  with_tool(() => {
    expect run_command("") == run_command("--nodes 6 --width 76 --height 24")
    expect run_command("--crash 6@0").exit_code == 2
  })
}

fn with_paint(body: fn()) {
  with_tool(() => {
    write_file("paint.pgm", "P2\n6 1\n255\n200 255 100 90 78 0\n")
    write_file("paint_matte.pgm", "P2\n6 1\n255\n51 102 255 0 85 204\n")
    write_file("a.pgm", "P2\n2 1\n255\n50 100\n")
    write_file("m.pgm", "P2\n2 1\n255\n102 204\n")
    body()
  })
}

test "a straight layer adds its fill times its matte" with scenarios {
  with_paint(() => {
    write_file("paint.shot", "frame 6 1\nstraight 1 paint.pgm paint_matte.pgm\n")
    expect run_command("--shot paint.shot --output -")
      == CommandResult { stdout: "P2\n6 1\n255\n40 102 100 0 26 0\n" }
  })
}

test "each line has a node and is listed, whichever way it takes the same images" with scenarios {
  with_paint(() => {
    write_file(
      "both.shot",
      "frame 6 1\nlayer 1 a.pgm m.pgm\nstraight 2 a.pgm m.pgm 2 0\nlayer 3 a.pgm m.pgm 4 0\n",
    )
    expect run_command("--shot both.shot --crash 2@0 --output -")
      == CommandResult { stdout: "P2\n6 1\n255\n50 100 20 80 50 100\n" }
    expect run_command("--shot both.shot").stdout
      .contains("\nSlices\nnode 0: a.pgm\nnode 1: a.pgm\nnode 2: a.pgm\n\n")
  })
}

test "straight layers go among ordinary ones, despite losses and a crash" with scenarios {
  tidy = """
    # Painted smoke and a painted sign, around a rendered tower
    frame 5 3
    layer 10 tower.pgm tower_matte.pgm 1 0
    straight 12.5 sign.pgm sign_matte.pgm 0 1
    layer 40 wall.pgm wall_matte.pgm 0 1
    straight 9 smoke.pgm smoke_matte.pgm -1 -1

    """
  reordered = [
    "frame 5 3",
    "straight\t9\tsmoke.pgm\tsmoke_matte.pgm\t-1\t-1",
    "layer 40 wall.pgm wall_matte.pgm 0 1",
    "layer 10 tower.pgm tower_matte.pgm 1 0",
    "straight 12.5 sign.pgm sign_matte.pgm 0 1",
  ].join("\r\n") + "\r\n"
  (shot, faults) = each((tidy, ""), (reordered[..], "--nodes 3 --loss 30 --crash 2@3"))
  with_tool(() => {
    for (name, contents) in [
      ("tower.pgm", "P2\n1 3\n255\n250\n230\n210\n"),
      ("tower_matte.pgm", "P2\n1 3\n255\n255\n255\n255\n"),
      ("wall.pgm", "P2\n5 2\n255\n60 70 80 90 100\n120 130 140 150 160\n"),
      ("wall_matte.pgm", "P2\n5 2\n255\n255 255 255 255 255\n255 255 255 255 255\n"),
      ("smoke.pgm", "P2\n4 3\n255\n255 255 255 255\n255 200 180 90\n255 240 150 35\n"),
      ("smoke_matte.pgm", "P2\n4 3\n255\n51 51 51 51\n51 102 85 0\n51 153 170 204\n"),
      ("sign.pgm", "P2\n3 1\n255\n220 220 220\n"),
      ("sign_matte.pgm", "P2\n3 1\n255\n255 255 153\n"),
    ] {
      write_file("yard/{name}", contents)
    }

    write_file("yard/yard.shot", shot)
    expect run_command("--shot yard/yard.shot {faults} --output -") == CommandResult {
      stdout: "P2\n5 3\n255\n80 227 0 0 0\n232 177 61 90 100\n120 210 140 150 160\n",
    }
  })
}

test "a shot with straight lines is refused for the same faults" with scenarios {
  (shot, complaint) = each(
    (
      "frame 6 1\nstraight 1 paint.pgm paint_matte.pgm\nlayer 2 paint.pgm paint_matte.pgm\n",
      "line 3: paint.pgm is brighter than its matte",
    ),
    (
      "frame 2 1\nstraight 2.5 a.pgm m.pgm\n\nlayer 2.50 a.pgm m.pgm\n",
      "line 4: the distance is the same as on line 2",
    ),
    ("frame 6 1\nstraight 1 paint.pgm m.pgm\n", "line 2: paint.pgm is 6x1, but m.pgm is 2x1"),
  )
  with_paint(() => {
    write_file("faulty.shot", shot)
    result = run_command("--shot faulty.shot")
    expect result.exit_code == 2 and result.stdout == "" and result.stderr.contains(complaint)
  })
}

const take_shot = "frame 3 1\nlayer 1 a.pgm m.pgm\nstraight 2 m.pgm m.pgm 1 0\n"
const take_picture = "P2\n3 1\n255\n10 23 2\n"

fn with_take(body: fn()) {
  with_tool(() => {
    write_file("take/a.pgm", "P2\n2 1\n255\n10 20\n")
    write_file("take/m.pgm", "P2\n2 1\n255\n30 20\n")
    write_file("take/a.shot", take_shot)
    body()
  })
}

test "an output that is the shot's own file is refused" with scenarios {
  output = each("take/a.shot", "./take/../take/a.shot")
  with_take(() => {
    expect run_command("--shot take/a.shot --output {output}")
      == CommandResult { exit_code: 2, stderr: "layers: --output is the shot's own file\n" }
    expect read_file("take/a.shot") == take_shot
    expect run_command("--shot take/a.shot --output -") == CommandResult { stdout: take_picture }
  })
}

test "the output may be one of the shot's images, or a copy of the shot" with scenarios {
  output = each("take/a.pgm", "a.shot")
  with_take(() => {
    write_file("a.shot", take_shot)
    expect run_command("--shot take/a.shot --output {output}").exit_code == 0
    expect read_file(output) == take_picture
  })
}

test "a shot that was saved on Windows may begin with a byte order mark" with scenarios {
  with_take(() => {
    write_file(
      "take/w.shot",
      "\u{feff}frame 3 1\r\nlayer 1 a.pgm m.pgm\r\nlayer 2 a.pgm m.pgm 1 0\r\n",
    )
    expect run_command("--shot take/w.shot --output -")
      == CommandResult { stdout: "P2\n3 1\n255\n10 29 20\n" }

    write_file(
      "take/w.shot",
      "\u{feff}# Saved with a mark\r\nframe 3 1\r\n\u{feff}layer 1 a.pgm m.pgm\r\n",
    )
    result = run_command("--shot take/w.shot --output -")
    expect result.exit_code == 2 and result.stdout == "" and result.stderr.contains("line 3")
  })
}

const sparks_report: [u8] = embed "../test/sparks.out"
const dots_report: [u8] = embed "../test/dots.out"

test "a strip's black pixels aren't charged for" with scenarios {
  with_tool(() => {
    write_file("spark.pgm", "P2\n2 2\n255\n200 100\n50 0\n")
    write_file("spark_matte.pgm", "P2\n2 2\n255\n255 128\n64 255\n")
    write_file(
      "sparks.shot",
      "frame 20 4\nlayer 1 spark.pgm spark_matte.pgm 3 0\nlayer 2 spark.pgm spark_matte.pgm 12 0\n",
    )
    expect run_command("--shot sparks.shot") == CommandResult { stdout: sparks_report.utf8_lossy() }
  })
}

test "a strip is charged a byte for every pixel where that comes to less" with scenarios {
  with_tool(() => {
    write_file("dots.pgm", "P2\n12 1\n255\n90 0 90 0 90 0 90 0 90 0 90 0\n")
    write_file("bar.pgm", "P2\n4 1\n255\n60 60 60 60\n")
    write_file("dots.shot", "frame 12 2\nlayer 1 dots.pgm dots.pgm\nlayer 2 bar.pgm bar.pgm 8 1\n")
    expect run_command("--shot dots.shot --output dots.pgm")
      == CommandResult { stdout: dots_report.utf8_lossy() }
  })
}
