import ./checker
import ./helpers { outcome, split_words }
import ./model { Item }

fn outcome_on(screen: Str, example: Str) -> Text {
  outcome(checker.new(help.parse(screen)), example, shows_line: true)
}

test "any name of the option will do, and it's reported by its first long one" {
  screen = "Usage: t go X\n\n-?, -h, --usage, --help\n-V, --version"
  expect outcome_on(screen, "t go {each("-?", "-h", "--us", "--h")}") == "help: go --usage"
  expect outcome_on(screen, "t {each("-V", "--v")}") == "version: --version"
}

test "only a description gives --help another name" {
  screen = "Usage: t go X\n       t (-h | --help)"
  expect outcome_on(screen, "t go --help") == "help: go --help"
  expect outcome_on(screen, "t go -h") == "fails"
}

test "a longer name isn't --help or --version" {
  screen = "Usage: t [--help-all] [--version-sort] X"
  expect outcome_on(screen, "t --help") == "help: --help"
  expect outcome_on(screen, "t {each("--hel", "--help-all", "--version")}") == "fails"
}

test "the option comes once, and last" {
  screen = "Usage: t [options] go X\n\n-h, --help\n-V, --version\n-v"
  example = each("-h go", "go -hh", "go -vh", "go -hv", "-Vh", "go -h --", "-- -h", "go -hz")
  expect outcome_on(screen, "t {example}") == "fails"
}

test "a --help that's another option's value asks for nothing" {
  expect outcome_on("Usage: t [-e TEXT] X", "t -e --help") == "fails"
}

test "the commands have to begin one line, of the example's own program" {
  screen = "Usage: t a b X\n       t c d X\n       u e X"
  expect outcome_on(screen, "./t c d --help") == "help: c d --help"
  expect outcome_on(screen, each("t a d --help", "t e --help", "u a --help", "v --help")) == "fails"
}

test "it takes a value only if the screen says so" {
  expect outcome_on("Usage: t go X", each("t --help=a", "t --help a")) == "fails"

  needed = each("Usage: t go X\n\n--help=TOPIC", "Usage: t [--help TOPIC] go X")
  expect outcome_on(needed, each("t go --help=a", "t go --help a")) == "help: go --help=a"
  expect outcome_on(needed, "t go --help") == "fails"
}

test "an optional value may be left out, and then gets no default" {
  screen = "Usage: t [options] X Y\n\n-h, --help[=TOPIC]  [default: all]\n--version [N]"
  expect outcome_on(screen, each("t -h", "t --help")) == "help: --help"
  expect outcome_on(screen, "t --help=a") == "help: --help=a"
  expect outcome_on(screen, "t --help a") == "fails"
  expect outcome_on(screen, "t --version 2") == "version: --version=2"
}

test "a --version that needs a value is just like any other option" {
  screen = each(
    "Usage: t go [--# N] X",
    "Usage: t go [--#=(1|2)] X",
    "Usage: t go [options] X\n\n-V, --# N",
    "Usage: t go [options] X\n\n-V[N], --#=N",
    "Usage: t go [options] X\n\n--# N [N ...]",
    "Usage: t go X\n       t --# N\n\n--# N",
  )
  for example in ["t --# 1", "t --#=1", "t --#", "t --vers 1", "t -V", "t -V1", "t go --# 1 x"] {
    [version, other] = ["version", "versatile"].map(name => {
      outcome_on(screen.replace("#", name), example.replace("#", name)).replace(name, "#")
    }) else panic("there are two names")

    expect version == other and not version.starts_with("#")
  }
}

test "a value is held to the screen's lists" {
  screen = each(
    "Usage: t go X\n\n--help=(a|b)",
    "Usage: t [--help=(a|b)] go X\n       t stop X",
    "Usage: t [--help=(a|b)] go X\n       t stop X\n\n--help=(c|d)",
  )
  expect outcome_on(screen, "t --help=a") == "help: --help=a"
  expect outcome_on(screen, each("t --help=c", "t go --help=c")) == "fails"
}

test "a line's list doesn't hold after another line's commands" {
  screen = "Usage: t go [--help=(a|b)] X\n       t stop X"
  expect outcome_on(screen, "t stop --help=c") == "help: stop --help=c"
}

// In the model's examples, -a stands for --help and -b for --version.
fn modeled(lines: [model.Written], example: [Item]) -> Text {
  if lines.first_where(line => not model.ways_to_match(line.meaning, example).is_empty())
      is some(line) {
    return "t {line.text}"
  }

  last = example.last() else return "fails"
  before = example[..example.size - 1]
  if not lines.any(line => model.begins_with_commands(line.meaning, before)) { return "fails" }
  if last is :a { "help" } else if last is :b and before.is_empty() { "version" } else { "fails" }
}

test "agrees with the model about which examples match, ask or fail" {
  set_time_limit(120s)

  // OPTION covers both options, or else another program's line names them so that it covers none.
  covered = each(split_words("-a -b"), [])
  other_line = if covered.is_empty() { "Usage: u -a -b" } else { "" }
  for seed in 0..200 {
    lines = [2 * seed, 2 * seed + 1].map(own => {
      model.write_with_bare_option(model.nested_pattern(u64(own)), covered)
    })

    screen = """
      Usage: t {lines[0].text}
      Usage: t {lines[1].text}
      {other_line}

      -a, --help
      -b, --version
      """
    usage = checker.new(help.parse(screen))
    for example in model.small_examples() {
      found = outcome(usage, "t {example.map(item => item.text).join(" ")}", shows_line: true)
      expect found.cut(':').0 == modeled(lines, example)
    }
  }
}
