// Where the command puts its picture and its report, and which files it leaves alone.
import server/scenarios {
  CommandResult, check_all_or_nothing, main_host, read_file, run_command, write_file,
}
import ./command { with_tool, write_images }

const small_picture = """
  P2
  12 5
  255
  0 0 230 230 0 22 18 45 13 20 0 0
  0 0 200 131 121 97 108 255 121 132 135 100
  0 0 61 0 0 0 0 0 2 23 58 34
  0 0 175 0 0 0 0 0 0 0 0 0
  37 136 136 136 136 37 37 37 37 37 37 37

  """

fn without_drawing(text: Str) -> Text {
  text[text.find_bytes("Finished at") else panic("the picture was finished")..]
}

test "the picture can be printed in place of the report, or saved in place of the drawing"
    with scenarios {
  with_tool(() => {
    expect run_command("--width 12 --height 5 --output -")
      == CommandResult { stdout: small_picture }

    stdout = without_drawing(run_command("--width 12 --height 5").stdout)
    expect run_command("--width 12 --height 5 --output out.pgm") == CommandResult { stdout }
    expect read_file("out.pgm") == small_picture
  })
}

test "with no picture, the output file stays as it was" with scenarios {
  before: Text? = each(none, "older")
  with_tool(() => {
    if before is some(text) { write_file("out.pgm", text) }
    plain = run_command("-n 1 --crash 0@0")
    expect plain.exit_code == 1
    expect run_command("-n 1 --crash 0@0 --output out.pgm") == plain
    expect read_file("out.pgm") == before
    expect run_command("-n 1 --crash 0@0 --output -") == CommandResult { ..plain, stdout: "" }
  })
}

test "if the output file can't be written, it stays as it was and the report is still printed"
    with scenarios {
  file = each("out.pgm", "new.pgm", "nowhere/out.pgm")
  with_tool(() => {
    write_file("out.pgm", "older")
    before = read_file(file)
    main_host().edit_disk(disk => { disk.free_bytes = 20 })
    result = run_command("--width 12 --height 5 --output {file}")
    expect result.exit_code == 3 and result.stderr.contains(file)
    expect result.stdout == without_drawing(run_command("--width 12 --height 5").stdout)
    expect read_file(file) == before
  })
}

const unsaved_report: [u8] = embed "../test/unsaved.out"

test "the whole report of a shot whose picture can't be written" with scenarios {
  with_tool(() => {
    write_images()
    write_file("one.shot", "frame 8 1\nlayer 1 a.pgm m.pgm 3 0\n")
    result = run_command("--shot one.shot --output nowhere/out.pgm")
    expect result.exit_code == 3 and result.stderr.contains("nowhere/out.pgm")
    expect result.stdout == unsaved_report.utf8_lossy()
  })
}

test "whatever fails, the output file is the old one or the whole picture" with scenarios {
  with_tool(() => {
    write_file("out.pgm", "older")
    check_all_or_nothing("-n 2 --width 12 --height 5 --output out.pgm")
  })
}

const take_shot = "frame 3 1\nlayer 1 ../a.pgm ../m.pgm\nstraight 2 ../m.pgm ../m.pgm 1 0\n"
const take_picture = "P2\n3 1\n255\n10 23 2\n"

fn with_take(body: fn()) {
  with_tool(() => {
    write_images()
    write_file("take/a.shot", take_shot)
    body()
  })
}

test "an output that is the shot's own file is refused" with scenarios {
  output = each("take/a.shot", "./take/../take/a.shot")
  with_take(() => {
    expect run_command("--shot take/a.shot --output {output}")
      == CommandResult { exit_code: 2, stderr: "layers: --output is the shot's own file\n" }
    expect read_file("take/a.shot") == take_shot
    expect run_command("--shot take/a.shot --output -") == CommandResult { stdout: take_picture }
  })
}

test "the output may be one of the shot's images, or a copy of the shot" with scenarios {
  output = each("a.pgm", "a.shot")
  with_take(() => {
    write_file("a.shot", take_shot)
    expect run_command("--shot take/a.shot --output {output}").exit_code == 0
    expect read_file(output) == take_picture
  })
}
