// usage-check HELP [EXAMPLES]
//
// Exits with 0 if every example matches, 1 if some don't, and 2 if they couldn't be checked.
import cli
import io
import system
import ./checker { Checker }
import ./examples { Example }
import ./help
import ./problem { Problem }
import ./report

// Tests example invocations against the usage lines of a help screen.
data Options {
  screen: cli.FileOrDash,     // the help screen, or - for standard input
  examples: cli.FileOrDash?,  // one invocation on each line (default: standard input)
}

Options is cli.Cli { screen as "HELP", examples as "EXAMPLES" }

data CannotCheck { message: Text }

fn name_of(file: cli.FileOrDash?) -> Text {
  if file?.file() is some(named) { named.text() } else { "standard input" }
}

fn read_text(file: cli.FileOrDash?) -> Text {
  bytes = io.reader_or_stdin(file?.path()).read_all() catch e {
    fail CannotCheck { message: e.unquoted() }
  }

  text = bytes.utf8() else fail CannotCheck { message: "{name_of(file)}: it isn't UTF-8" }
  text.trim_prefix("\u{feff}")
}

fn read_help(file: cli.FileOrDash) -> Checker {
  text = read_text(file)
  screen = help.parse(text) catch e {
    message = match e {
      Problem(problem) => "{name_of(file)}:{problem.line_number}: {problem.message}"
      help.NoUsageLines(_) => "{name_of(file)}: found no usage line after a \"Usage:\""
    }

    fail CannotCheck { message }
  }

  checker.new(screen)
}

// An empty list is refused, since it would pass without anything having been checked.
fn read_examples(file: cli.FileOrDash?) -> List<Example> {
  found = examples.read_all(read_text(file))
  if found.is_empty() {
    fail CannotCheck { message: "{name_of(file)}: found no examples" }
  }

  found
}

// Returns whether every example matched.
fn run(options: Options) -> Bool {
  if options.screen.file() is none and options.examples?.file() is none {
    fail CannotCheck { message: "HELP and EXAMPLES can't both be standard input" }
  }

  usage = read_help(options.screen)
  all = read_examples(options.examples)
  var failed = 0
  io.with_stdout(add => {
    for example in all {
      entry = report.entry_for(example, usage)
      if entry.outcome is :failed { failed += 1 }
      add(entry.text_for(example))
    }

    add(report.summary(all.size, failed))
  }) catch e {
    fail CannotCheck { message: "the output is incomplete: {e.unquoted()}" }
  }

  failed == 0
}

fn main() -> u8 {
  options = cli.read<Options>("usage-check") catch e { return cli.report(e) }
  all_match = run(options) catch e {
    return io.report(2, "usage-check: {system.unquoted_line(e.message)}")
  }

  if all_match { 0 } else { 1 }
}
