// The command's pictures and reports for shots, and the shots that it refuses.
import server/scenarios { CommandResult, read_file, run_command, write_file }
import ./command { with_tool, write_images, write_yard }

const yard_crash_report: [u8] = embed "../test/yard_crash.out"
const yard_four_nodes_report: [u8] = embed "../test/yard_four_nodes.out"
const yard_saved_report: [u8] = embed "../test/yard_saved.out"

test "the whole report of a shot, with a crash or with an empty slice" with scenarios {
  with_tool(() => {
    write_yard()
    expect run_command("--shot yard/yard.shot --crash 1@4")
      == CommandResult { stdout: yard_crash_report.utf8_lossy() }
    expect run_command("--shot yard/yard.shot --nodes 4")
      == CommandResult { stdout: yard_four_nodes_report.utf8_lossy() }
  })
}

test "a saved picture can be the fill of another shot" with scenarios {
  with_tool(() => {
    write_yard()
    write_file("again.shot", "frame 6 3\nlayer 0 out.pgm solid.pgm\n")
    write_file(
      "solid.pgm",
      "P2\n6 3\n255\n255 255 255 255 255 255\n255 255 255 255 255 255\n255 255 255 255 255 255\n",
    )
    write_file("out.pgm", "an older picture\n")
    expect run_command("--shot yard/yard.shot --nodes 2 --output out.pgm")
      == CommandResult { stdout: yard_saved_report.utf8_lossy() }
    expect run_command("--shot again.shot --output -") == CommandResult {
      stdout: "P2\n6 3\n255\n30 0 185 240 0 0\n81 111 70 220 100 110\n120 130 210 200 160 0\n",
    }
  })
}

test "a shot may use the images of another folder" with scenarios {
  with_tool(() => {
    write_yard()
    write_file("other/a.shot", "frame 2 1\nlayer 1 ../yard/wall.pgm ../yard/wall_matte.pgm\n")
    expect run_command("--shot other/a.shot --output -")
      == CommandResult { stdout: "P2\n2 1\n255\n60 70\n" }
  })
}

test "thin layers at close distances give exact grays, despite losses and a crash" with scenarios {
  lines = [
    "frame 4 1", "layer\t10.25\tthin.pgm\tthin_matte.pgm", "layer\t2\tthin.pgm\tthin_matte.pgm",
    "layer\t10.3\traw.pgm\traw_matte.pgm", "layer\t100\tthin.pgm\tthin_matte.pgm",
    "layer\t0.5\tthin.pgm\tthin_matte.pgm", "layer\t10.250000000000000001\traw.pgm\traw_matte.pgm",
    "layer\t7\tthin.pgm\tthin_matte.pgm",
  ]
  with_tool(() => {
    write_file("haze.shot", lines.join("\r\n") + "\r\n")
    write_file("thin.pgm", "P2 # thin haze\n4 1\n# its maximum\n255\n1 2\n3 7\n")
    write_file("thin_matte.pgm", "P2 4 1 255 40 25 90 13\n")
    write_file("raw.pgm", "P5\n# raw\n4 1\n255\n #0A")
    write_file("raw_matte.pgm", "P5 4 1 255\nAZdz")
    faults = each("--nodes 3 --loss 30 --crash 0@3", "--crash 6@0")
    expect run_command("--shot haze.shot {faults} --output -")
      == CommandResult { stdout: "P2\n4 1\n255\n32 46 21 108\n" }
  })
}

test "a straight layer adds its fill times its matte" with scenarios {
  with_tool(() => {
    write_images()
    write_file("paint.shot", "frame 6 1\nstraight 1 paint.pgm paint_matte.pgm\n")
    expect run_command("--shot paint.shot --output -")
      == CommandResult { stdout: "P2\n6 1\n255\n40 102 100 0 26 0\n" }
  })
}

test "each line has a node and is listed, whichever way it takes the same images" with scenarios {
  with_tool(() => {
    write_images()
    write_file(
      "both.shot",
      """
        frame 6 1
        layer 1 veil.pgm veil_matte.pgm
        straight 2 veil.pgm veil_matte.pgm 2 0
        layer 3 veil.pgm veil_matte.pgm 4 0

        """,
    )
    expect run_command("--shot both.shot --crash 2@0 --output -")
      == CommandResult { stdout: "P2\n6 1\n255\n50 100 20 80 50 100\n" }
    expect run_command("--shot both.shot").stdout
      .contains("\nSlices\nnode 0: veil.pgm\nnode 1: veil.pgm\nnode 2: veil.pgm\n\n")
  })
}

const sign = embed "../test/sign/"

test "straight layers go among ordinary ones, despite losses and a crash" with scenarios {
  reordered = [
    "frame 5 3",
    "straight\t9\tsmoke.pgm\tsmoke_matte.pgm\t-1\t-1",
    "layer 40 wall.pgm wall_matte.pgm 0 1",
    "layer 10 tower.pgm tower_matte.pgm 1 0",
    "straight 12.5 sign.pgm sign_matte.pgm 0 1",
  ].join("\r\n") + "\r\n"
  (shot, faults) = each(("sign.shot", ""), ("reordered.shot", "--nodes 3 --loss 30 --crash 2@3"))
  with_tool(() => {
    for (name, contents) in sign { write_file("sign/{name}", contents) }
    write_file("sign/reordered.shot", reordered)
    expect run_command("--shot sign/{shot} {faults} --output -") == CommandResult {
      stdout: "P2\n5 3\n255\n80 227 0 0 0\n232 177 61 90 100\n120 210 140 150 160\n",
    }
  })
}

const crowded_row_picture: [u8] = embed "../test/crowded_row.out"

test "one slice may have a deep stack and scattered layers in the same long row" with scenarios {
  var shot = "frame 130 1\n"
  for i in 0..300 {
    x = if i < 280 { i % 5 } else { 14 + 6 * (i - 280) }
    shot.add(if i % 4 == 3 { "straight {i} p q {x} 0\n" } else { "layer {i} f m {x} 0\n" })
  }

  with_tool(() => {
    write_file("f", "P2 3 1 255 9 0 4\n")
    write_file("m", "P2 3 1 255 20 7 4\n")
    write_file("p", "P2 2 1 255 250 90\n")
    write_file("q", "P2 2 1 255 30 3\n")
    write_file("wide.shot", shot)
    expect run_command("--shot wide.shot --nodes 1 --output -")
      == CommandResult { stdout: crowded_row_picture.utf8_lossy() }
  })
}

test "a lone carriage return doesn't end a comment, and no file need end its last line"
    with scenarios {
  lines = [
    "frame 3 1",
    "  # front\rlayer 0 ../art/m.pgm ../art/m.pgm",
    "layer 1 ../art/m.pgm ../art/m.pgm -{"9".repeat(30)} 0",
    "layer 2 ../art/a.pgm ../art/m.pgm",
    "layer 3 ../art/a.pgm ../art/m.pgm 1 0",
  ]
  with_tool(() => {
    write_file("art/a.pgm", "P2 2 1 255 10 20")
    write_file("art/m.pgm", "P2 2 1 255 30 20")
    write_file("shots/a.shot", lines.join("\n"))
    expect run_command("--shot shots/a.shot --output -")
      == CommandResult { stdout: "P2\n3 1\n255\n10 29 20\n" }
  })
}

test "a shot that was saved on Windows may begin with a byte order mark" with scenarios {
  with_tool(() => {
    write_images()
    write_file("w.shot", "\u{feff}frame 3 1\r\nlayer 1 a.pgm m.pgm\r\nlayer 2 a.pgm m.pgm 1 0\r\n")
    expect run_command("--shot w.shot --output -")
      == CommandResult { stdout: "P2\n3 1\n255\n10 29 20\n" }

    write_file(
      "w.shot",
      "\u{feff}# Saved with a mark\r\nframe 3 1\r\n\u{feff}layer 1 a.pgm m.pgm\r\n",
    )
    result = run_command("--shot w.shot --output -")
    expect result.exit_code == 2 and result.stdout == "" and result.stderr.contains("line 3")
  })
}

fn write_faulty_shots() {
  write_images()
  write_file("glow.pgm", "P2 2 1 255 10 21\n")
  write_file("deep.pgm", "P2\n2 1\n65535\n10 20\n")
  for (name, text) in [
    (
      "tie",
      "frame 2 1\nlayer 2.5 a.pgm m.pgm\n# the same distance again\nlayer 2.50 a.pgm m.pgm\n",
    ),
    ("mixed_tie", "frame 2 1\nstraight 2.5 a.pgm m.pgm\n\nlayer 2.50 a.pgm m.pgm\n"),
    ("bright", "frame 1 1\nlayer 1 a.pgm m.pgm\nlayer 2 glow.pgm m.pgm\n"),
    (
      "painted",
      "frame 6 1\nstraight 1 paint.pgm paint_matte.pgm\nlayer 2 paint.pgm paint_matte.pgm\n",
    ),
    (
      "two_faults",
      "frame 2 1\nlayer 1 a.pgm a.pgm\nlayer 3 a.pgm deep.pgm\nlayer 2 gone.pgm a.pgm\n",
    ),
    ("sizes", "frame 6 1\nstraight 1 paint.pgm m.pgm\n"),
  ] {
    write_file("{name}.shot", text)
  }
}

test "a shot that's at fault is refused, and so are options that don't fit it" with scenarios {
  (arguments, complaint) = each(
    ("tie.shot", "tie.shot: line 4: the distance is the same as on line 2"),
    ("mixed_tie.shot", "line 4: the distance is the same as on line 2"),
    ("bright.shot --output -", "line 3: glow.pgm is brighter than its matte m.pgm at x 1, y 0"),
    ("painted.shot", "line 3: paint.pgm is brighter than its matte"),
    ("sizes.shot", "line 2: paint.pgm is 6x1, but m.pgm is 2x1"),
    ("two_faults.shot --output -", "line 3: deep.pgm needs a maximum of 255"),
    ("gone.shot --output out.pgm", "gone.shot: no such file or folder"),
    ("pair.shot --height 1", "--height"),
    ("pair.shot --crash 2@0", "--crash"),
    ("yard/yard.shot --width 76", "--width"),
    ("yard/yard.shot --height 3", "--height"),
    ("yard/yard.shot --crash 3@0", "--crash"),
    ("yard/yard.shot --nodes 2 --crash 2@0", "--crash"),
  )
  with_tool(() => {
    write_yard()
    write_faulty_shots()
    write_file("pair.shot", "frame 2 1\nlayer 1 a.pgm a.pgm\nlayer 2 a.pgm a.pgm\n")
    result = run_command("--shot {arguments}")
    expect result.exit_code == 2 and result.stdout == "" and result.stderr.contains(complaint)
    expect read_file("out.pgm") is none
  })
}
