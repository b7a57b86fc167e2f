// knot COMMAND SKETCH
import cli
import io
import system
import ./captions
import ./diagram { Diagram }
import ./film
import ./lesson { Lesson }
import ./map
import ./sketch { Refusal }

// Turns a sketch of a knot into a lesson on how to tie it.
data Options { command: Command }

type Command =
  | lesson(sketch: cli.FileOrDash, Output)  // make the lesson, as an animated SVG
  | steps(sketch: cli.FileOrDash)  // print the captions
  | map(sketch: cli.FileOrDash, Output)  // draw the sketch as an SVG, with its crossings numbered
  | crossings(sketch: cli.FileOrDash)  // list the crossings, in the order they're made

data Output {
  out: cli.File?,  // save the picture here, instead of printing it
}

Options is cli.Cli { command as "COMMAND" }
Output is cli.Cli { out as "-o --out FILE" }

fn read_sketch(file: cli.FileOrDash) -> sketch.Sketch {
  bytes = io.reader_or_stdin(file.path()).read_all()
  sketch.parse(bytes.utf8() else fail Refusal { message: "the sketch isn't UTF-8 text" })
}

fn deliver(svg: Str, sketch_file: cli.FileOrDash, output: Output) {
  out = output.out?.path()
  if out is some(target)
      and sketch_file.path() is some(source)
      and io.is_same_file(source, target) {
    fail Refusal { message: "the picture would overwrite the sketch" }
  }

  io.save_or_print(out, add => add(svg))
}

fn run(options: Options) {
  match options.command {
    :lesson(file, output) => deliver(film.render(Lesson.of(read_sketch(file))), file, output)
    :steps(file) => io.write_stdout(captions.numbered(Lesson.of(read_sketch(file)).captions))
    :map(file, output) => {
      drawn = read_sketch(file)
      deliver(map.render(drawn.title, Diagram.of(drawn)), file, output)
    }
    :crossings(file) => io.write_stdout(Diagram.of(read_sketch(file)).list_crossings())
  }
}

fn main() -> u8 {
  options = cli.read<Options>("knot") catch e { return cli.report(e) }
  run(options) catch failure {
    return match failure {
      Refusal(refusal) => io.report(1, "knot: {system.unquoted_line(refusal.message)}")
      io.Error(e) => io.report(2, "knot: {e}")
    }
  }

  0
}
