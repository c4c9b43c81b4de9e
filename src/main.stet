// The command, which reads its options, runs the simulation and hands over what came of it.
import cli
import io
import system { unquoted_line }
import ./central
import ./count { Count }
import ./crash { Crash }
import ./network { LossPercent }
import ./output { Output, Overwrite, Unwritten }
import ./requests { Patience, default_patience }
import ./scene { Scene }
import ./shot_file { Fault }
import ./simulation { Setup }

// Simulates render nodes that combine translucent layers by swapping pieces of the picture.
data Options {
  shot: cli.File?,                        // composite this shot in place of the built-in scene
  nodes: Count?,                          // how many render nodes, if not 6 or one per layer
  width: Count?,                          // the built-in scene's width in pixels, if not 76
  height: Count?,                         // the built-in scene's height in pixels, if not 24
  loss: LossPercent = 0,                  // the percentage of messages that are lost
  crashes: List<Crash>,                   // crash a node at a tick
  patience: Patience = default_patience,  // give up on a node after this many unanswered requests
  seed: Int = 1,                          // chooses what the network does
  output: cli.FileOrDash?,                // write the picture as plain PGM
}
  where shot is none or (width is none and height is none),
    "--width and --height can't be used with --shot, which has its own size"

Options is cli.Cli {
  shot as "--shot FILE",
  nodes as "-n --nodes",
  loss as "--loss PERCENT",
  crashes as "--crash NODE@TICK",
  output as "--output FILE"
}

fn load_scene(options: Options) -> Scene {
  if options.shot is some(file) {
    (frame, shot) = shot_file.read(file.path())
    nodes = options.nodes else Count(shot.layers.size)
    return Scene.of_shot(frame, shot, nodes)
  }

  Scene.built_in(
    width: options.width else 76,
    height: options.height else 24,
    slices: options.nodes else 6,
  )
}

fn load_setup(options: Options) -> Setup {
  scene = load_scene(options)
  if options.crashes.any(crash => crash.node >= scene.slices) {
    fail cli.invalid("layers", "--crash names a node that doesn't exist (the first is 0)")
  }

  Setup {
    scene,
    seed: options.seed,
    loss: options.loss,
    patience: options.patience,
    crashes: options.crashes,
  }
}

data AllCrashed {}

fn run(options: Options) {
  destination = Output { target: options.output, shot: options.shot }
  destination.refuse_overwrite()

  setup = load_setup(options)
  outcome = simulation.run(setup)
  baseline = central.assemble(setup.scene)
  if outcome.picture is some(picture) and picture != baseline.picture {
    panic("both pictures are the single machine's")
  }

  destination.deliver(setup.scene, outcome, baseline)
  if outcome.picture is none { fail AllCrashed {} }
}

fn main() -> u8 {
  // No file is touched unless the run has finished a picture, and then that's the one that's saved.
  claim never uses files except [files.read, output.write_picture]
  claim before output.write_picture(picture, _, _) {
    any simulation.run(_) returned outcome { outcome.picture == picture }
  }

  // The save is told which shot the command line named.
  claim before output.write_picture(_, _, shot) {
    any cli.read<Options>(_, _, _, _, _) returned given { given.shot == shot }
  }

  run(cli.read<Options>("layers")) catch e {
    return match e {
      AllCrashed(_) => io.report(1, "layers: every node crashed, so there's no picture")
      cli.Error(wrong_option) => cli.report(wrong_option)
      Fault(fault) => io.report(2, "layers: {unquoted_line(fault.message)}")
      Overwrite(overwrite) => io.report(2, "layers: {overwrite.message}")
      Unwritten(_) => 3
    }
  }

  0
}
