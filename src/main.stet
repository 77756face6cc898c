// usage-check HELP [EXAMPLES]
// usage-check --markdown HELP [PAGE...]
//
// Exits with 0 if every example that's checked matches, 1 if some don't, and 2 if they couldn't be
// checked.
import cli
import io
import system
import ./checker { Checker }
import ./examples { Example }
import ./help
import ./pages
import ./problem { Problem }
import ./report { Tally }

// Tests example invocations against the usage lines of a help screen.
data Options {
  screen: cli.FileOrDash,  // the help screen, or - for standard input
  // one file, with an invocation on each line (default: standard input)
  examples: List<cli.FileOrDash>,
  markdown: Bool,  // EXAMPLES is any number of Markdown pages
} where markdown or examples.size <= 1, "too many arguments: expected at most 2 without --markdown"

Options is cli.Cli { screen as "HELP", examples as "EXAMPLES" }

data CannotCheck { message: Text }

fn name_of(file: cli.FileOrDash?) -> Text {
  if file?.file() is some(named) { named.text() } else { "standard input" }
}

fn read_text(file: cli.FileOrDash?) -> Text {
  bytes = io.reader_or_stdin(file?.path()).read_all() catch e {
    fail CannotCheck { message: e.unquoted() }
  }

  text = bytes.utf8() else fail CannotCheck { message: "{name_of(file)}: it isn't UTF-8" }
  text.trim_prefix("\u{feff}")
}

fn read_help(file: cli.FileOrDash) -> Checker {
  text = read_text(file)
  screen = help.parse(text) catch e {
    message = match e {
      Problem(problem) => "{name_of(file)}:{problem.line_number}: {problem.message}"
      help.NoUsageLines(_) => "{name_of(file)}: found no usage line after a \"Usage:\""
    }

    fail CannotCheck { message }
  }

  checker.new(screen)
}

// The examples of one file. `page` is its name as it was given, or none if it's a list.
data Source { page: Text?, examples: List<Example> }

// An empty list is refused, since it would pass without anything having been checked.
fn read_list(file: cli.FileOrDash?) -> List<Source> {
  found = examples.read_all(read_text(file))
  if found.is_empty() {
    fail CannotCheck { message: "{name_of(file)}: found no examples" }
  }

  [Source { page: none, examples: found }]
}

fn read_page(file: cli.FileOrDash?, usage: Checker) -> Source {
  found = pages.read_all(read_text(file), usage.program_names())
  Source { page: file?.text() else "-", examples: found }
}

fn read_pages(files: [cli.FileOrDash], usage: Checker) -> List<Source> {
  var all = files.map(file => read_page(file, usage))
  if files.is_empty() { all.push(read_page(none, usage)) }
  if all.all(source => source.examples.is_empty()) {
    fail CannotCheck { message: "found no examples on any page" }
  }

  all
}

fn Options.uses_of_standard_input(self) -> Int {
  for_examples = if @examples.is_empty() { 1 } else { @examples.count(file => file.file() is none) }
  for_examples + if @screen.file() is none { 1 } else { 0 }
}

// Returns whether every example that was checked matched.
fn run(options: Options) -> Bool {
  if options.uses_of_standard_input() > 1 {
    if options.markdown {
      fail CannotCheck { message: "standard input can be used only once" }
    }

    fail CannotCheck { message: "HELP and EXAMPLES can't both be standard input" }
  }

  usage = read_help(options.screen)
  all = if options.markdown {
    read_pages(options.examples, usage)
  } else {
    read_list(options.examples.first())
  }

  var tally = Tally {}
  io.with_stdout(add => {
    for source in all {
      for example in source.examples {
        entry = report.entry_for(example, usage)
        tally.add(entry.outcome)
        add(entry.text_for(example, source.page))
      }
    }

    add(tally.summary())
  }) catch e {
    fail CannotCheck { message: "the output is incomplete: {e.unquoted()}" }
  }

  if tally.ok + tally.failed == 0 { fail CannotCheck { message: "every example was skipped" } }
  tally.failed == 0
}

fn main() -> u8 {
  options = cli.read<Options>("usage-check") catch e { return cli.report(e) }
  all_match = run(options) catch e {
    return io.report(2, "usage-check: {system.unquoted_line(e.message)}")
  }

  if all_match { 0 } else { 1 }
}
