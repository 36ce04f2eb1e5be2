// icache: predicts instruction cache misses in Lark images. Only this module touches files.
import cli
import io
import system
import ./assembler
import ./image { Image }
import ./image_file

// Predicts instruction cache misses in a Lark image.
data Options { command: Command }

type Command =
  | assemble(source: cli.File, Output)  // turn assembly into an image

data Output {
  out: cli.File,  // where to write the image
}

Options is cli.Cli { command as "COMMAND" }
Output is cli.Cli { out as "-o --out FILE" }

// The input, or what was asked about it, makes no sense. The exit code is 1.
data Refusal { message: Text }

fn check_distinct(input: Path, output: Path) {
  if io.is_same_file(input, output) { fail Refusal { message: "--out is the input file" } }
}

fn save_image(path: Path, program: Image) {
  io.save_or_print(path, add => add(image_file.encode(program)))
}

fn assemble(source: cli.File, out: Path) {
  check_distinct(source.path(), out)
  program = assembler.assemble(io.read_text(source.path())) catch assembler.Mistake(mistake) {
    fail Refusal { message: "{source.text()}: {mistake}" }
  }

  save_image(out, program)
}

fn run(command: Command) {
  match command {
    :assemble(source, output) => assemble(source, output.out.path())
  }
}

fn main() -> u8 {
  options = cli.read<Options>("icache") catch e { return cli.report(e) }
  run(options.command) catch e {
    return match e {
      Refusal(refusal) => io.report(1, "icache: {system.unquoted_line(refusal.message)}")
      io.Error(error) => io.report(2, "icache: {error}")
    }
  }

  0
}
