// The command, which reads its options, runs the simulation and prints what happened.
import cli
import io
import ./central
import ./crash { Crash }
import ./network { LossPercent }
import ./report
import ./requests { Patience, default_patience }
import ./scene { Count, Scene }
import ./simulation { Setup }
import ./strip { Strip }

// Simulates render nodes that combine translucent layers by swapping pieces of the picture.
data Options {
  nodes: Count = 6,  // how many render nodes there are, each with one layer
  width: Count = 76,  // the picture's width in characters
  height: Count = 24,  // the picture's height in lines
  loss: LossPercent = 0,  // the percentage of messages that are lost
  crashes: List<Crash>,  // crash a node at a tick
  patience: Patience = default_patience,  // give up on a node after this many unanswered requests
  seed: Int = 1,  // chooses what the network does
  output: cli.FileOrDash?,  // write the picture as PGM, or with -, print it in place of the report
}
  where crashes.all(crash => crash.node < nodes),
    "--crash names a node that doesn't exist (the first is 0)"

Options is cli.Cli {
  nodes as "-n --nodes",
  loss as "--loss PERCENT",
  crashes as "--crash NODE@TICK",
  output as "--output FILE"
}

// Prints the picture if there's no file. A file is replaced all at once, or not at all.
fn write_picture(picture: Strip, file: Path?) {
  io.save_or_print(file, add => add(picture.image().plain_text()))
}

fn main() -> u8 {
  options = cli.read<Options>("layers") catch e { return cli.report(e) }
  frame = Scene { width: options.width, height: options.height, layers: options.nodes }
  setup = Setup {
    frame,
    seed: options.seed,
    loss: options.loss,
    patience: options.patience,
    crashes: options.crashes,
  }

  outcome = simulation.run(setup)
  baseline = central.assemble(frame)
  var exit_code: u8 = 0
  if outcome.picture is some(picture) {
    if picture != baseline.picture { panic("both pictures are the single machine's") }
    if options.output is some(output) {
      write_picture(picture, output.path()) catch e {
        exit_code = io.report(3, "layers: the picture couldn't be written: {e}")
      }
    }
  }

  is_picture_printed = options.output is some(output) and output.file() is none
  if not is_picture_printed {
    text = report.full_text(frame, outcome, baseline, with_drawing: options.output is none)
    io.write_stdout(text) catch e { return io.report(3, "layers: output was lost: {e}") }
  }

  if outcome.picture is none {
    return io.report(1, "layers: every node crashed, so there's no picture")
  }

  exit_code
}
