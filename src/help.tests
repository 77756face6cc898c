import ./checker
import ./helpers { split_words }
import ./options

fn usage_lines(screen: Str) -> List<Text> { parse(screen).lines.map(line => line.text) }

test "the usual layouts" {
  screen = each(
    "A tool.\n\nUsage:\n  tool a\n  tool   <b>\n\n  tool c",
    "usage: tool a\n       tool <b>\nDoes things.",
    "Usage: tool a\n  or:  tool <b>\ntool does things.",
    "USAGE:\r\n\r\n\ttool a\r\n\ttool <b>\r\n",
    "Usage: tool a\ntool <b>",
    "Usage: tool a\n\nUsage: tool <b>\n  Does things.",
    "Usage:\n  tool a\n  tool <b>\n  Options:",
  )
  expect usage_lines(screen) == ["tool a", "tool <b>"]
}

test "a wrapped line is joined, and its options aren't descriptions" {
  screen = parse("usage: tool [-a]\n            -b FILE\n  [-c]\n       tool d")
  expect screen.lines.map(line => line.text) == ["tool [-a] -b FILE [-c]", "tool d"]
  expect screen.options.described == []
}

test "a usage line can be wrapped between any two parts, at any indentation" {
  parts: List<Text> = ["[-a]", "SRC", "--out=FILE", "(go | stop)", "-v", "NAME=VALUE...", "<to>"]
  heading = each("Usage: ", "Usage:\n  ")
  for cut in 0..parts.size {
    for indentation in 1..12 {
      first = (["tool"] + parts[..cut]).join(" ")
      second = " ".repeat(indentation) + parts[cut..].join(" ")
      expect usage_lines("{heading}{first}\n{second}\n  or: tool b")
        == ["tool {parts.join(" ")}", "tool b"]
    }
  }
}

test "a wrapped line can have an operand with a lower-case part" {
  expect usage_lines("Usage: tool [-v]\n  stash@\{N} FILE") == ["tool [-v] stash@\{N} FILE"]
}

test "a sentence or a description below a usage line isn't part of it" {
  below = each(
    "FILE is the input.",
    "OPTIONS:",
    "NOTE: SEE BELOW",
    "FILE  INPUT",
    "-o FILE",
    "-o FILE, --out FILE",
    "-q  QUIET",
    "-q be quiet",
  )
  expect usage_lines("Usage: tool [options] FILE\n  {below}") == ["tool [options] FILE"]
}

test "an option and several operands below a usage line are part of it" {
  expect usage_lines("Usage: tool [-v]\n  -o OUT FILE") == ["tool [-v] -o OUT FILE"]
}

test "programs can be named in capitals" {
  expect usage_lines("Usage: ZIP A\n       UNZIP B") == ["ZIP A", "UNZIP B"]
}

test "a usage line can follow the descriptions, or a command's name" {
  above = each("-a  All\n", "-a  All\n\n  ", "-----\n  ", "Commands:\n  add\n    ")
  expect usage_lines("{above}Usage: tool add") == ["tool add"]
}

test "descriptions can follow with no blank line" {
  screen = parse("usage: tool [options]\n  -a  All\n  -b  Brief")
  expect screen.lines[0].pattern == :some_of(["-a", "-b"])
}

// What the letter `-F` takes, on a screen with these descriptions.
fn takes_of(line: Str, described: Str) -> options.Takes? {
  parse("Usage: tool {line}\n\n{described}").options.find("-F")?.takes
}

test "a letter stays a flag unless the value in a usage line's word is its own" {
  line = each("[-Fa]", "[-FA]", "[-F WHEN]", "[-Fo<file>]", "[--classify[=WHEN]]")
  expect takes_of(line, "-F, --classify[=WHEN]\n-o FILE") == :nothing
}

test "a letter can share an optional value that another description gives its long name" {
  described = each(
    "--classify[=WHEN]\n-F, --classify[=WHEN]",
    "--classify[=WHEN]\n-F, --classify",
    "-F, --classify\n--classify=WHEN",
  )
  expect takes_of("[-F<when>]", described) == :optional_value
}

test "a letter that stands for one value of a long name takes none" {
  expect takes_of("[-F<when>]", "--classify[=WHEN]\n-F, --classify=always") fails Problem { .. }
}

test "a screen can be for several programs" {
  expect parse("usage: zip <a>\n       unzip <b>").lines.map(line => line.program)
    == ["zip", "unzip"]
}

test "a screen with no usage line is refused" {
  expect parse(each("", "tool <a>", "Usage:\n\n", "Usage:\n  -a  All")) fails NoUsageLines {}
}

test "a fault has the number of its line" {
  expect parse("A tool.\nUsage:\n  tool a\n  tool [b") fails Problem { line_number: 4, .. }
  expect parse("Usage: [-a] <b>") fails Problem { line_number: 1, .. }
}

table Piece   | text: Str {
  heading     | "Usage: tool "
  or_label    | "or:"
  program     | "tool"
  newline     | "\n"
  space       | " "
  tab         | "\t"
  dash        | "-"
  short       | "-a"
  long        | "--all"
  equals      | "="
  comma       | ","
  accent      | "é"
  operand     | "<x>"
  open_angle  | "<"
  open_square | "["
  end_square  | "]"
  open_round  | "("
  end_round   | ")"
  bar         | "|"
  dots        | "..."
  default     | "[default:"
  negatable   | "--[no-]all"
  placeholder | " N"
  spare       | " [N ...]"
  list        | " a|b"
  open_curly  | "\{"
  end_curly   | "}"
}

test "any screen is read or refused, without a panic" (pieces: List<Piece>) {
  text = pieces.map(piece => piece.text).join("")
  for screen in ["Usage: tool {text}", "Usage: tool [options]\n\n-{text}"] {
    parsed = parse(screen) catch _ { continue }
    expect parsed.lines[0].program == "tool"

    // However odd it is, a screen that's accepted can be used.
    built = checker.new(parsed)
    for example in ["tool", "tool -a x", "tool --al=x -é", "tool x -- -a", "tool -a a b c"] {
      expect built.check(split_words(example)) is not :wrong_program(_)
    }
  }
}
