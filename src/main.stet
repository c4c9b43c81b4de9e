// The command, which reads its options, runs the simulation and prints what happened.
import cli
import io
import ./central
import ./crash { Crash }
import ./network { LossPercent }
import ./report
import ./requests { Patience, default_patience }
import ./scene { Count, Scene }
import ./simulation { Setup }

// Simulates render nodes that combine translucent layers by swapping pieces of the picture.
data Options {
  nodes: Count = 6,                       // how many render nodes there are, each with one layer
  width: Count = 76,                      // the picture's width in characters
  height: Count = 24,                     // the picture's height in lines
  loss: LossPercent = 0,                  // the percentage of messages that are lost
  crashes: List<Crash>,                   // crash a node at a tick
  patience: Patience = default_patience,  // give up on a node after this many unanswered requests
  seed: Int = 1,                          // chooses what the network does
}
  where crashes.all(crash => crash.node < nodes),
    "--crash names a node that doesn't exist (the first is 0)"

Options is cli.Cli {
  nodes as "-n --nodes", loss as "--loss PERCENT", crashes as "--crash NODE@TICK"
}

fn main() -> u8 {
  options = cli.read<Options>("layers") catch e { return cli.report(e) }
  frame = Scene { width: options.width, height: options.height, layers: options.nodes }
  setup = Setup {
    frame,
    seed: options.seed,
    loss: options.loss,
    patience: options.patience,
    crashes: options.crashes,
  }

  outcome = simulation.run(setup)
  io.write_stdout(report.full_text(frame, outcome, central.assemble(frame))) catch e {
    return io.report(3, "layers: output was lost: {e}")
  }

  if outcome.picture is none {
    return io.report(1, "layers: every node crashed, so there's no picture")
  }

  0
}
