// Where a run's picture and its report go. None of it may reach the shot's own file.
import cli
import io
import ./central { Assembly }
import ./report
import ./scene { Scene }
import ./simulation { Outcome }
import ./strip { Strip }

// What the command line gave for --output and for --shot. With no target, the picture is drawn in
// the report. A file takes the place of that drawing, and a dash takes the place of the report.
pub data Output { target: cli.FileOrDash?, shot: cli.File? }

fn Output.prints_picture(self) -> Bool { @target is some(target) and target.file() is none }

pub table Overwrite | message: LogLine {
  by_picture        | "--output is the shot's own file"
  by_report         | "standard output is the shot's own file"
}

// Fails if the run would write to its shot. A path that can't be looked at is left for
// `write_picture` to report.
pub fn Output.refuse_overwrite(self) {
  shot = @shot?.path() else return
  if @target?.path() is some(path) and (io.is_same_file(shot, path) catch _ { false }) {
    fail Overwrite.by_picture
  }

  if is_printed_to(shot) catch _ { false } {
    fail if @prints_picture() { Overwrite.by_picture } else { Overwrite.by_report }
  }
}

// A terminal doesn't count, since a shot may be typed at the one that shows its report.
fn is_printed_to(file: Path) -> Bool {
  io.stat(file)?.kind == :file and io.is_same_file(file, "/dev/stdout")
}

// The picture or the report couldn't be written, and standard error has said why.
pub data Unwritten {}

// The report is still printed if there's no picture, or if that can't be written.
pub fn Output.deliver(self, scene: Scene, outcome: Outcome, baseline: Assembly) {
  var is_complete = true
  if outcome.picture is some(picture) and @target is some(target) {
    write_picture(picture, target, @shot) catch e {
      Log.line("layers: the picture couldn't be written: {e}")
      is_complete = false
    }
  }

  if not @prints_picture() {
    text = report.full_text(scene, outcome, baseline, with_drawing: @target is none)
    io.write_stdout(text) catch e {
      Log.line("layers: output was lost: {e}")
      is_complete = false
    }
  }

  if not is_complete { fail Unwritten {} }
}

// A file is replaced all at once, or not at all.
fn write_picture(picture: Strip, target: cli.FileOrDash, shot: cli.File?) {
  claim never uses files except [files.read, io.save_or_print]

  // It only saves to a path that it has just found not to lead to the shot.
  claim before io.save_or_print(saved, _) {
    if saved is some(path) and shot is some(file) {
      io.is_same_file(file.path(), path) returned false
    }
  }

  // A link may have changed during the run, or the first look may have failed.
  if target.path() is some(path) and shot is some(file) and io.is_same_file(file.path(), path) {
    fail io.error(path, :changed)
  }

  io.save_or_print(target.path(), add => add(picture.image().plain_text()))
}
