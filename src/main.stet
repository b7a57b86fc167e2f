// knot COMMAND SKETCH
import cli
import io
import system
import ./captions
import ./diagram { Diagram }
import ./sketch { Refusal }
import ./steps
import ./weave

// Turns a sketch of a knot into a lesson on how to tie it.
data Options { command: Command }

type Command =
  | steps(sketch: cli.FileOrDash)      // print the captions
  | crossings(sketch: cli.FileOrDash)  // list the crossings, in the order they're made

Options is cli.Cli { command as "COMMAND" }

fn read_sketch(file: cli.FileOrDash) -> sketch.Sketch {
  bytes = io.reader_or_stdin(file.path()).read_all()
  sketch.parse(bytes.utf8() else fail Refusal { message: "the sketch isn't UTF-8 text" })
}

fn run(options: Options) {
  match options.command {
    :steps(file) => {
      drawn = read_sketch(file)
      page = Diagram.of(drawn)
      _ = weave.visits(page.crossings, drawn.levels)
      plan = steps.divide(page, drawn.levels)
      io.write_stdout(captions.numbered(captions.write(plan, page.posts.size)))
    }
    :crossings(file) => io.write_stdout(Diagram.of(read_sketch(file)).list_crossings())
  }
}

fn main() -> u8 {
  options = cli.read<Options>("knot") catch e { return cli.report(e) }
  run(options) catch failure {
    return match failure {
      Refusal(refusal) => io.report(1, "knot: {system.unquoted_line(refusal.message)}")
      io.Error(e) => io.report(2, "knot: {e}")
    }
  }

  0
}
