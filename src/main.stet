// The command line, and all reading and writing of files.
import cli
import io
import system
import ./binary
import ./chunks { Chunk }

// Builds, prints and edits files of nested, tagged chunks.
type Command =
  | save(file: cli.File, SaveOptions)  // check a file, and save it with no edits

data SaveOptions {
  out: cli.File,  // the new file, which mustn't exist yet
}

Command is cli.Cli
SaveOptions is cli.Cli { out as "-o --out NEW" }

// Why a run stopped. Each case holds the message for the user.
type Failure = bad_input(Text) | write_failed(Text)

fn load(file: cli.File) -> List<Chunk> {
  contents = io.read(file.path()) catch e { fail Failure.bad_input("{e.unquoted()}") }
  binary.decode(contents) catch e {
    fail Failure.bad_input("{file.text()}: byte {e.offset}: {e.damage.message}")
  }
}

fn save(out: Path, tree: [Chunk]) {
  io.save_new(out, binary.encode(tree)) catch e { fail Failure.write_failed("{e.unquoted()}") }
}

fn run(command: Command) {
  match command {
    :save(file, options) => save(options.out.path(), load(file))
  }
}

fn report_error(exit_code: u8, message: Str) -> u8 {
  io.report(exit_code, "chunks: {system.unquoted_line(message)}")
}

fn main() -> u8 {
  command = cli.read<Command>("chunks") catch e { return cli.report(e) }
  run(command) catch failure {
    return match failure {
      :bad_input(message) => report_error(2, message)
      :write_failed(message) => report_error(3, message)
    }
  }

  0
}
