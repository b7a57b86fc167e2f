// knot COMMAND SKETCH
import cli
import io
import system
import ./captions
import ./diagram { Diagram }
import ./film
import ./lesson { Lesson }
import ./map
import ./sketch { Refusal, Sketch }

// Turns a sketch of a knot into a lesson on how to tie it.
data Options { command: Command }

type Command =
  | lesson(sketch: cli.FileOrDash, Output)  // make the lesson, as an animated SVG
  | steps(sketch: cli.FileOrDash)  // print the captions
  | map(sketch: cli.FileOrDash, Output)  // draw the sketch as an SVG, with its crossings numbered
  | crossings(sketch: cli.FileOrDash)  // list the crossings, in the order they're made

data Output {
  out: cli.File?,  // save the picture here, instead of printing it
}

Options is cli.Cli { command as "COMMAND" }
Output is cli.Cli { out as "-o --out FILE" }

fn read_text(file: cli.FileOrDash) -> Text {
  bytes = io.reader_or_stdin(file.path()).read_all()
  bytes.into_text() else fail Refusal { message: "the sketch isn't UTF-8 text" }
}

fn read_sketch(file: cli.FileOrDash) -> Sketch { sketch.parse(read_text(file)) }

fn holds(path: Path, text: Str) -> Bool {
  stat = io.stat(path) else return false
  stat.kind is :file and stat.size == text.size and io.read(path) == text.bytes
}

fn make_picture<E>(file: cli.FileOrDash, output: Output, render: fn(Sketch) -> Text fails E) {
  text = read_text(file)
  drawn = sketch.parse(text)

  // This goes by what the file holds, because a sketch on standard input has no path to compare.
  out = output.out?.path()
  if out is some(target) and holds(target, text) {
    fail Refusal { message: "the picture would overwrite the sketch" }
  }

  svg = render(drawn)
  io.save_or_print(out, add => add(svg))
}

fn run(options: Options) {
  match options.command {
    :lesson(file, output) => make_picture(file, output, drawn => film.render(Lesson.of(drawn)))
    :steps(file) => io.write_stdout(captions.numbered(Lesson.of(read_sketch(file)).captions))
    :map(file, output) =>
      make_picture(file, output, drawn => map.render(drawn.shown_title(), Diagram.of(drawn)))
    :crossings(file) => io.write_stdout(Diagram.of(read_sketch(file)).list_crossings())
  }
}

fn main() -> u8 {
  options = cli.read<Options>("knot") catch e { return cli.report(e) }
  run(options) catch failure {
    return match failure {
      Refusal(refusal) => io.report(1, "knot: {system.unquoted_line(refusal.message)}")
      io.Error(e) => io.report(2, "knot: {e}")
    }
  }

  0
}
