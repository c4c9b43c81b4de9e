// README.md's examples run as they're shown.
import server/scenarios { run_command, write_file }
import ./command { with_tool }

const readme: [u8] = embed "../README.md"
const yard = embed "../test/yard/"
const sign = embed "../test/sign/"

fn is_shown(text: Str) -> Bool {
  indented = text.lines().map(line => if line.is_empty() { "\n" } else { "    {line}\n" }).join("")
  readme.contains("\n\n{indented}\n")
}

test "each example prints what README.md shows" with scenarios {
  arguments =
    each("--shot test/yard/yard.shot --crash 1@4", "--shot test/sign/sign.shot --output -")
  expect readme.contains("tmp/main {arguments}")
  with_tool(() => {
    for (name, contents) in yard { write_file("test/yard/{name}", contents) }
    for (name, contents) in sign { write_file("test/sign/{name}", contents) }
    result = run_command(arguments)
    expect result.exit_code == 0 and is_shown(result.stdout)
  })
}

const sign_shot: [u8] = embed "../test/sign/sign.shot"

expect is_shown(sign_shot.utf8_lossy())
