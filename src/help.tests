import ./checker
import ./helpers { split_words }
import ./options

fn usage_lines(screen: Str) -> List<Text> { parse(screen).lines.map(line => line.text) }

test "the usual layouts" {
  screen = each(
    "A tool.\n\nUsage:\n  tool a\n  tool   <b>\n\n  tool c",
    "usage: tool a\n       tool <b>\nDoes things.",
    "Usage: tool a\n  or:  tool <b>\ntool does things.",
    "USAGE:\r\n\r\n\ttool a\r\n\ttool <b>\r\n",
    "Usage: tool a\ntool <b>",
    "Usage: tool a\n\nUsage: tool <b>\n  Does things.",
    "Usage:\n  tool a\n  tool <b>\n  Options:",
  )
  expect usage_lines(screen) == ["tool a", "tool <b>"]
}

test "a wrapped line is joined, and its options aren't descriptions" {
  screen = parse("usage: tool [-a]\n            -b FILE\n  [-c]\n       tool d")
  expect screen.lines.map(line => line.text) == ["tool [-a] -b FILE [-c]", "tool d"]
  expect screen.options.described == []
}

test "a usage line can be wrapped between any two parts, at any indentation" {
  parts: List<Text> = ["[-a]", "SRC", "--out=FILE", "(go | stop)", "-v", "NAME=VALUE...", "<to>"]
  heading = each("Usage: ", "Usage:\n  ")
  for cut in 0..parts.size {
    for indentation in 1..12 {
      first = (["tool"] + parts[..cut]).join(" ")
      second = " ".repeat(indentation) + parts[cut..].join(" ")
      expect usage_lines("{heading}{first}\n{second}\n  or: tool b")
        == ["tool {parts.join(" ")}", "tool b"]
    }
  }
}

test "a sentence or a description below a usage line isn't part of it" {
  below = each(
    "FILE is the input.",
    "OPTIONS:",
    "NOTE: SEE BELOW",
    "FILE  INPUT",
    "-o FILE",
    "-o FILE, --out FILE",
    "-q  QUIET",
    "-q be quiet",
  )
  expect usage_lines("Usage: tool [options] FILE\n  {below}") == ["tool [options] FILE"]
}

test "an option and several operands below a usage line are part of it" {
  expect usage_lines("Usage: tool [-v]\n  -o OUT FILE") == ["tool [-v] -o OUT FILE"]
}

test "programs can be named in capitals" {
  expect usage_lines("Usage: ZIP A\n       UNZIP B") == ["ZIP A", "UNZIP B"]
}

test "a usage line can follow the descriptions, or a command's name" {
  above = each("-a  All\n", "-a  All\n\n  ", "-----\n  ", "Commands:\n  add\n    ")
  expect usage_lines("{above}Usage: tool add") == ["tool add"]
}

test "descriptions can follow with no blank line" {
  screen = parse("usage: tool [options]\n  -a  All\n  -b  Brief")
  expect screen.lines[0].pattern == :some_of(["-a", "-b"])
}

// What the letter `-F` takes, on a screen with these descriptions.
fn takes_of(line: Str, described: Str) -> options.Takes? {
  parse("Usage: tool {line}\n\n{described}").options.find("-F")?.takes
}

test "a letter stays a flag unless the value in a usage line's word is its own" {
  line = each("[-Fa]", "[-FA]", "[-F WHEN]", "[-Fo<file>]", "[--classify[=WHEN]]")
  expect takes_of(line, "-F, --classify[=WHEN]\n-o FILE") == :nothing
}

test "a letter can share an optional value that another description gives its long name" {
  described = each(
    "--classify[=WHEN]\n-F, --classify[=WHEN]",
    "--classify[=WHEN]\n-F, --classify",
    "-F, --classify\n--classify=WHEN",
  )
  expect takes_of("[-F<when>]", described) == :optional_value
}

test "a letter that stands for one value of a long name takes none" {
  expect takes_of("[-F<when>]", "--classify[=WHEN]\n-F, --classify=always") fails Problem { .. }
}

test "a screen can be for several programs" {
  expect parse("usage: zip <a>\n       unzip <b>").lines.map(line => line.program)
    == ["zip", "unzip"]
}

test "a screen with no usage line is refused" {
  expect parse(each("", "tool <a>", "Usage:\n\n", "Usage:\n  -a  All")) fails NoUsageLines {}
}

test "a fault has the number of its line" {
  expect parse("A tool.\nUsage:\n  tool a\n  tool [b") fails Problem { line_number: 4, .. }
  expect parse("Usage: [-a] <b>") fails Problem { line_number: 1, .. }
}

table Piece   | text: Str {
  heading     | "Usage: tool "
  or_label    | "or:"
  program     | "tool"
  newline     | "\n"
  space       | " "
  tab         | "\t"
  dash        | "-"
  short       | "-a"
  long        | "--all"
  equals      | "="
  comma       | ","
  accent      | "é"
  operand     | "<x>"
  open_angle  | "<"
  open_square | "["
  end_square  | "]"
  open_round  | "("
  end_round   | ")"
  bar         | "|"
  dots        | "..."
  default     | "[default:"
  negatable   | "--[no-]all"
  placeholder | " N"
  spare       | " [N ...]"
  list        | " a|b"
  open_curly  | "\{"
  end_curly   | "}"
}

test "any screen is read or refused, without a panic" (pieces: List<Piece>) {
  text = pieces.map(piece => piece.text).join("")
  for screen in ["Usage: tool {text}", "Usage: tool [options]\n\n-{text}"] {
    parsed = parse(screen) catch _ { continue }
    expect parsed.lines[0].program == "tool"

    // However odd it is, a screen that's accepted can be used.
    built = checker.new(parsed)
    for example in ["tool", "tool -a x", "tool --al=x -é", "tool x -- -a", "tool -a a b c"] {
      expect built.check(split_words(example)) is not :wrong_program(_)
    }
  }
}

// What a screen's first usage line means, whichever way it's written.
fn meaning_of(line: Str, described: Str = "") -> (Pattern, Limits, List<options.Spelling>) {
  screen = parse("Usage: tool {line}\n\n{described}")
  (screen.lines[0].pattern, screen.lines[0].limits, screen.options.spellings)
}

// The ways to list some values in one word.
fn each_list() -> (Text, Text) {
  values = each("a|b", "a|b|c", "1|2", "a|N", "<x>|-", "k=v|é")
  word = each("{values}", "\{{values}}", "\{{values.replace("|", ",")}}", "({values})")

  // Parentheses would make this one's N a placeholder.
  (word, if word == "\{a,N}" { word } else { "({values})" })
}

test "one word after an option that needs a value is its list, wherever they stand" {
  (word, list) = each_list()
  described = "-t, --to=X\n-v"
  for name in ["--to", "-t", "-vt", "(-t | --to)", "-t|--to", "--[no-]to"] {
    for place in [
      "#", "[#]", "# FILE", "[-v | # | go]", "(# go)...", "[#...]", "[#][-v]", "[# -v]",
    ] {
      expect meaning_of(place.replace("#", "{name} {word}"), described)
        == meaning_of(place.replace("#", "{name} {list}"), described)
    }
  }

  expect meaning_of("[options]", "-t {word}, --to {word}  Text")
    == meaning_of("[options]", "-t, --to={list}")
}

test "one word that's alone in brackets with an undescribed option is its list" {
  (word, list) = each_list()
  for name in ["--to", "-t"] {
    for place in ["[#]", "(#) FILE", "[-v | #]", "[# | go]...", "go [[#] FILE]"] {
      expect meaning_of(place.replace("#", "{name} {word}"))
        == meaning_of(place.replace("#", "{name}={list}"))
    }
  }
}

test "any other bar is between alternatives, as if it had spaces around it" {
  described = "-o FILE\n-v\n--color[=WHEN]"
  for line in [
    "[-o a |b]",
    "[-o a| b]",
    "[-o a|b| c]",
    "[-o a|-v]",
    "[-o a|b|-v]",
    "[-o <a b>|c]",
    "[-o a|b[-v]]",
    "[-o FILE a|b]",
    "[-oFILE a|b]",
    "[--to=a|b]",
    "[-v a|b]",
    "[--color a|b]",
    "[-x a|b FILE]",
    "[go -x a|b]",
    "[-xy a|b]",
    "\{-o a,b}",
  ] {
    expect meaning_of(line, described)
      == meaning_of(line.replace("|", " | ").replace(",", " | "), described)
  }

  expect meaning_of("[-x \{a, b}]") == meaning_of("[-x (a | b)]")
  expect meaning_of("[-x \{a, b}]").2[0].takes is :nothing
}

test "one word in square brackets lists an option's optional values, as a group there does" {
  values = each("a|b", "a|b|c", "1|2", "A|B", "<x>|-", "k=v|é", "a|-a", "-1|0|1")
  shape = each("[#]", "W [#]", "[# ...]", "[# [# ...]]")
  (bare, grouped) = (shape.replace("#", values), shape.replace("#", "({values})"))
  for described in ["--to #", "-t, --to #  Text", "-t #, --to #\n    Text", "-t, --to\n--to #"] {
    for place in ["[options] FILE", "[--to #] FILE", "--to # [go]", "[-v | --to #]..."] {
      expect meaning_of(place.replace("#", bare), described.replace("#", bare))
        == meaning_of(place.replace("#", grouped), described.replace("#", grouped))
    }
  }
}

test "a usage line can have such a list in place of a described [N]" {
  for name in ["--to", "-t", "-vt"] {
    expect meaning_of("[{name} [a|b]] FILE", "-t, --to [N]")
      == meaning_of("[{name} [(a|b)]] FILE", "-t, --to [N]")
  }
}

test "after any other option, or with spaces or options in it, it's alternatives" {
  described = "-n [N]\n-o FILE\n-v\n--color[=WHEN]"
  line = each("-v [a|b]", "-o [a|b]", "--color [a|b]", "-x [a|b]", "-n [a |b]", "-n [-a|-b]")
  expect meaning_of(line, described) == meaning_of(line.replace("|", " | "), described)
  expect meaning_of(line, described).1.own == limits.Lists.new()
}

test "outside all brackets, a word with a bar in it means what it does in parentheses" {
  sides = ["go", "<x>", "-v", "-o", "--to=X", "[-v]", "[-o X]", "(a | b)", "A...", "<a b>"]
  word = "{each(sides)}|{each(sides)}{each("", "|c")}"
  described = "-v\n-o FILE\n-q"
  for place in [
    "[options] # NAME", "x # | y #", "x |#| y", "-o # Y", "-x #", "# ...", "-h, # , -q",
  ] {
    expect meaning_of(place.replace("#", word), described)
      == meaning_of(place.replace("#", "({word})"), described)
  }
}

test "a comma after an option isn't part of such a word" {
  expect meaning_of("x -a|-b, -c") == meaning_of("x (-a | -b) | -c")
}

test "a bar that's in brackets, or has a space beside it, splits all that's around it" {
  line = each("x a |b y", "x a| b y", "[x a|b y]", "(x a|b y)", "\{x a|b y}", "z[-v]([x a|b y])")
  expect meaning_of(line) == meaning_of(line.replace("|", " | "))
}

test "dots after a list of an option's values leave it a list" {
  expect meaning_of("-o a|b... X", "-o FILE") == meaning_of("-o (a|b)... X", "-o FILE")
}

test "a bracket that's out of place is still refused beside such a word" {
  expect meaning_of(each("a|b)(c", "a|b)", "a|[b", "a|")) fails Problem { .. }
}

test "a wrapped line can have an operand with a lower-case part" {
  expect usage_lines("Usage: tool [-v]\n  stash@\{N} FILE") == ["tool [-v] stash@\{N} FILE"]
}
