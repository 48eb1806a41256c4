// eqcheck [--model NAME] [--brief] [--reduce] [--fold] FILE...
//
// Reads the files, has the checker judge them, and turns the outcome into an exit code.
import cli
import io
import printf
import unicode
import ./checker
import ./source { Mistake }

// Checks that a model has an equation for each unknown. It prints the order to solve them in, or
// the parts that have too many or too few equations.
data Arguments {
  files: Files,
  model: Text?,  // the model to check, if not the one that no other uses
  brief: Bool,   // don't list equations and unknowns
  reduce: Bool,  // differentiate equations where that's needed, to reduce the index
  fold: Bool,    // show a solving order's repeated lines once, with a count
}

type Files = List<cli.FileOrDash> where it.size > 0

Arguments is cli.Cli {
  files as "FILE", model as "-m --model NAME", brief as "-b --brief"
}

fn Arguments.options(self) -> checker.Options {
  checker.Options {
    // Names in the source are composed, so this one has to be too.
    model: @model.map(name => unicode.nfc(name)),
    is_brief: @brief,
    may_reduce: @reduce,
    is_folded: @fold,
  }
}

const exit_sound: u8 = 0
const exit_faulty: u8 = 1
const exit_bad_input: u8 = 2
const exit_lost_output: u8 = 3
const exit_closed_pipe: u8 = 141  // as a shell reports SIGPIPE

fn read_file(file: cli.FileOrDash) -> checker.File {
  name = if file.file() is none { "stdin" } else { printf.replace_control_chars(file.text()) }
  checker.File { name, bytes: io.reader_or_stdin(file.path()).read_all() }
}

fn report_mistake(mistake: Mistake, files: [checker.File]) -> u8 {
  origin = if mistake.place is some(place) {
    "{files[place.file].name}:{place.line}:{place.column}"
  } else {
    "eqcheck"
  }

  io.print_error("{origin}: {mistake.message}")
  exit_bad_input
}

fn main() -> u8 {
  arguments = cli.read<Arguments>("eqcheck") catch e { return cli.report(e) }
  files = arguments.files.map(file => read_file(file)) catch e {
    return io.report(exit_bad_input, "eqcheck: {e}")
  }

  outcome = checker.check(files, arguments.options()) catch e { return report_mistake(e, files) }

  io.write_stdout(outcome.report) catch e {
    if e.reason == :closed { return exit_closed_pipe }
    return io.report(exit_lost_output, "eqcheck: the report is incomplete: {e}")
  }

  if outcome.is_sound { exit_sound } else { exit_faulty }
}
