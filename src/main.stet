// squeeze SCENE FOLDER
//
// Reads a scene, animates it and saves the frames. Only this module touches files.
import cli
import io
import system
import ./film { Film }
import ./picture { Painter }
import ./rehearsal
import ./report { Report }
import ./scene
import ./story { Percent }

const preview_name = "preview.svg"
const notes_name = "breaths.json"

// Animates a soft character that's pulled through a cave, and saves the frames in FOLDER as SVG.
data Options {
  scene: cli.File,
  folder: cli.File,
  min_bulk: Percent = 60,  // never shrink below this percentage of the drawn area
  mesh: Bool,              // draw the character's triangles too
}

Options is cli.Cli {
  scene as "SCENE", folder as "FOLDER", min_bulk as "--min-bulk PERCENT"
}

// The ways that a run can fail. Each one holds the message for the user.
type Failure = bad_input(Text) | write_failed(Text)

fn run(options: Options) {
  // What's saved is the film of the scene that's painted, at the limit that was chosen.
  claim before publish(_, painter, reel) {
    any film.shoot(cave, limit) returned shot {
      limit == options.min_bulk and identical(shot, reel) and identical(painter.scene, cave)
    }
  }

  // No scene is shot until its creeps have been judged.
  claim before film.shoot(cave, _) {
    any rehearsal.judge_creeps(_) returned judged { identical(judged, cave) }
  }

  source = io.read(options.scene.path()) catch e { fail Failure.bad_input("{e}") }
  written = scene.read(source) catch e { fail Failure.bad_input(e.message) }
  is_in_the_way = would_replace(options.folder.path(), options.scene.path()) catch e {
    fail Failure.write_failed("{e}")
  }

  if is_in_the_way {
    fail Failure.bad_input("the output would replace the scene's own file")
  }

  cave = rehearsal.judge_creeps(written)
  reel = film.shoot(cave, options.min_bulk)
  publish(options.folder.path(), Painter(cave, options.mesh), reel) catch e {
    fail Failure.write_failed("{e}")
  }
}

fn would_replace(folder: Path, input: Path) -> Bool {
  names = io.list_names(folder) catch io.Error { reason: :missing, .. } { return false }
  names.any(name => {
    (name == preview_name or name == notes_name or frame_number(name) is not none)
      and io.is_same_file("{folder}/{name}", input)
  })
}

// The notes are removed first and saved last, so a folder that has them holds one whole film.
fn publish(folder: Path, painter: Painter, reel: Film) {
  // No frame is replaced or removed while an earlier film's notes or preview are there.
  claim before io.save(_, _, _) { has_cleared(folder) }
  claim before io.remove(path, _) {
    path == notes_path(folder)
      or (path == preview_path(folder) and io.remove(notes_path(folder), _) returned _)
      or has_cleared(folder)
  }

  // The notes aren't written until every frame and the preview have been saved.
  claim before Report.to_json(_) {
    io.save.calls.size == reel.frames.size + 1 and io.save never failed and io.remove never failed
  }

  io.make_folders(folder, durable: false)
  _lock = io.lock("{folder}/")  // Two runs at once would mix their frames.
  io.remove(notes_path(folder), durable: false)
  io.remove(preview_path(folder), durable: false)
  for name in io.list_names(folder) {
    if frame_number(name) is some(number) and number >= reel.frames.size {
      io.remove("{folder}/{name}", durable: false)
    }
  }

  for number, frame in reel.frames {
    io.save("{folder}/{frame_name(number)}", painter.still(frame), durable: false)
  }

  io.save(preview_path(folder), painter.flipbook(reel.frames), durable: false)

  notes = Report.of(reel, painter.scene.stops, painter.scene.body.radius())
  io.save(notes_path(folder), notes.to_json(), durable: false)
  io.write_stdout(notes.summary())
}

spec fn has_cleared(folder: Path) -> Bool {
  io.remove(notes_path(folder), _) returned _ and io.remove(preview_path(folder), _) returned _
}

fn preview_path(folder: Path) -> Path { "{folder}/{preview_name}" }

fn notes_path(folder: Path) -> Path { "{folder}/{notes_name}" }

fn frame_name(number: Int) -> Text { "frame-{number.zero_pad(5)}.svg" }

// Only a name that this program would have written counts, since old frames are removed.
fn frame_number(name: Str) -> Int? {
  number = try name.trim_prefix("frame-").trim_suffix(".svg").parse_digits(10)
  if name == frame_name(number) { number } else { none }
}

// Prints the message on standard error, with any control characters escaped, and returns the code.
fn report_error(exit_code: u8, message: Str) -> u8 {
  io.report(exit_code, "squeeze: {system.unquoted_line(message)}")
}

fn main() -> u8 {
  options = cli.read<Options>("squeeze") catch e { return cli.report(e) }
  run(options) catch failure {
    return match failure {
      :bad_input(message) => report_error(2, message)
      :write_failed(message) => report_error(3, message)
    }
  }

  0
}
