// knot COMMAND SKETCH
import cli
import io
import system
import ./sketch { Refusal }

// Turns a sketch of a knot into a lesson on how to tie it.
data Options { file: cli.FileOrDash }

Options is cli.Cli { file as "SKETCH" }

fn read_sketch(file: cli.FileOrDash) -> sketch.Sketch {
  bytes = io.reader_or_stdin(file.path()).read_all()
  sketch.parse(bytes.utf8() else fail Refusal { message: "the sketch isn't UTF-8 text" })
}

fn run(options: Options) {
  drawn = read_sketch(options.file)
  Console.print("{drawn.points.size.with_noun("point", "points")}")
}

fn main() -> u8 {
  options = cli.read<Options>("knot") catch e { return cli.report(e) }
  run(options) catch failure {
    return match failure {
      Refusal(refusal) => io.report(1, "knot: {system.unquoted_line(refusal.message)}")
      io.Error(e) => io.report(2, "knot: {e}")
    }
  }

  0
}
