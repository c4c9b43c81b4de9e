// The command, which reads its options, runs the simulation and prints what happened.
import cli
import io
import system { unquoted_line }
import ./central
import ./count { Count }
import ./crash { Crash }
import ./network { LossPercent }
import ./report
import ./requests { Patience, default_patience }
import ./scene { Scene }
import ./shot_file
import ./simulation { Setup }
import ./strip { Strip }

// Simulates render nodes that combine translucent layers by swapping pieces of the picture.
data Options {
  shot: cli.File?,                        // composite this shot in place of the built-in scene
  nodes: Count?,                          // how many render nodes, if not 6 or one per layer
  width: Count?,                          // the built-in scene's width in pixels, if not 76
  height: Count?,                         // the built-in scene's height in pixels, if not 24
  loss: LossPercent = 0,                  // the percentage of messages that are lost
  crashes: List<Crash>,                   // crash a node at a tick
  patience: Patience = default_patience,  // give up on a node after this many unanswered requests
  seed: Int = 1,                          // chooses what the network does
  output: cli.FileOrDash?,                // write the picture as plain PGM
}
  where shot is none or (width is none and height is none),
    "--width and --height can't be used with --shot, which has its own size"

Options is cli.Cli {
  shot as "--shot FILE",
  nodes as "-n --nodes",
  loss as "--loss PERCENT",
  crashes as "--crash NODE@TICK",
  output as "--output FILE"
}

fn Options.prints_picture(self) -> Bool { @output is some(output) and output.file() is none }

fn load_scene(options: Options) -> Scene {
  if options.shot is some(file) {
    (frame, shot) = shot_file.read(file.path())
    nodes = options.nodes else Count(shot.layers.size)
    return Scene.of_shot(frame, shot, nodes)
  }

  Scene.built_in(
    width: options.width else 76,
    height: options.height else 24,
    slices: options.nodes else 6,
  )
}

// Names the output that leads to the shot's own file, if one does. A path that can't be looked at
// is left for `write_picture` to report.
fn output_onto_shot(options: Options) -> Str? {
  shot = (try options.shot).path()
  if options.output?.path() is some(path) and (io.is_same_file(shot, path) catch _ { false }) {
    return "--output"
  }

  if not (is_printed_to(shot) catch _ { false }) { return none }
  if options.prints_picture() { "--output" } else { "standard output" }
}

// A terminal doesn't count, since a shot may be typed at the one that shows its report.
fn is_printed_to(file: Path) -> Bool {
  io.stat(file)?.kind == :file and io.is_same_file(file, "/dev/stdout")
}

// A file is replaced all at once, or not at all.
fn write_picture(picture: Strip, output: cli.FileOrDash, shot: cli.File?) {
  claim never uses files except [files.read, io.save_or_print]

  // It only saves to a path that it has just found not to lead to the shot.
  claim before io.save_or_print(target, _) {
    if target is some(path) and shot is some(file) {
      io.is_same_file(file.path(), path) returned false
    }
  }

  // A link may have changed during the run, or the first look may have failed.
  if output.path() is some(path) and shot is some(file) and io.is_same_file(file.path(), path) {
    fail io.error(path, :changed)
  }

  io.save_or_print(output.path(), add => add(picture.image().plain_text()))
}

fn main() -> u8 {
  // No file is touched unless the run has finished a picture, and then that's the one that's saved.
  claim never uses files except [files.read, write_picture]
  claim before write_picture(picture, _, _) {
    any simulation.run(_) returned outcome { outcome.picture == picture }
  }

  // The save is told which shot the command line named.
  claim before write_picture(_, _, shot) {
    any cli.read<Options>(_, _, _, _, _) returned given { given.shot == shot }
  }

  options = cli.read<Options>("layers") catch e { return cli.report(e) }
  if output_onto_shot(options) is some(name) {
    return io.report(2, "layers: {unquoted_line(name)} is the shot's own file")
  }

  scene = load_scene(options) catch fault {
    return io.report(2, "layers: {unquoted_line(fault.message)}")
  }

  if options.crashes.any(crash => crash.node >= scene.slices) {
    return cli.report(
      cli.invalid("layers", "--crash names a node that doesn't exist (the first is 0)")
    )
  }

  setup = Setup {
    scene,
    seed: options.seed,
    loss: options.loss,
    patience: options.patience,
    crashes: options.crashes,
  }

  outcome = simulation.run(setup)
  baseline = central.assemble(scene)
  var exit_code: u8 = 0
  if outcome.picture is some(picture) {
    if picture != baseline.picture { panic("both pictures are the single machine's") }
    if options.output is some(output) {
      write_picture(picture, output, options.shot) catch e {
        exit_code = io.report(3, "layers: the picture couldn't be written: {e}")
      }
    }
  }

  if not options.prints_picture() {
    text = report.full_text(scene, outcome, baseline, with_drawing: options.output is none)
    io.write_stdout(text) catch e { return io.report(3, "layers: output was lost: {e}") }
  }

  if outcome.picture is none {
    return io.report(1, "layers: every node crashed, so there's no picture")
  }

  exit_code
}
