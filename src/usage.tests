import ./descriptions

const described = """
  -v, --verbose
  -q
  -o, --out=FILE
  """

// Parses some lines, and writes them out again with every group in parentheses.
fn reread(lines: Str) -> Text {
  var known = catalog.of_descriptions(descriptions.find_all(described.lines()))
  sources = lines.lines().map(line => Source.new(line, 1))
  parse_all(sources, edit known).map(line => show(line.pattern)).join("\n")
}

fn show(shown: Pattern) -> Text {
  match shown {
    :slot(:operand(name)) => "operand:{name}"
    :slot(slot) => slot.label()
    :option(name) => name
    :some_of(names) => "some_of({names.join(" ")})"
    :at_least_one_of(names) => "at_least_one_of({names.join(" ")})"
    :sequence(items) => "({items.map(show).join(" ")})"
    :choice(items) => "({items.map(show).join(" | ")})"
    :optional(inner) => "[{show(inner)}]"
    :repeated(inner) => "{show(inner)}..."
  }
}

fn refusal(line: Str) -> Text {
  reread(line) catch e { e.message }
}

test "dots bind tightest, and bars loosest" {
  expect reread("a b... | [c d]... (e | f)") == "((a b...) | ([(c d)]... (e | f)))"
  expect reread("\{a,b} ((c))... ...") == "((a | b) c...)"
}

test "operands are in angle brackets or capitals" {
  expect reread("add <x> FILE [user@]host - --")
    == "(add operand:<x> operand:FILE operand:[user@]host - --)"
}

test "a described option takes its placeholder with it" {
  expect reread(each("-o FILE", "-oFILE", "--out=<f>", "--out <f>", "-o")) == "--out"
  expect reread("-vo FILE") == "(--verbose --out)"
  expect reread("-v FILE") == "(--verbose operand:FILE)"
  expect reread("(-o | --out) (-v | -q)") == "((--out | --out) (--verbose | -q))"
}

test "a word after a group is a value just if it would be after each alternative by itself" {
  alternatives = ["-o", "--out", "-vo", "-q", "-o X", "--out=X", "-oX", "go"]
  (left, right) = (each(alternatives), each(alternatives))
  after = each("FILE", "<file>", "(a|b)")
  is_value = [left, right].all(one => reread("{one} {after}") == reread(one))
  for group in ["({left} | {right})", "\{{left}, {right}}"] {
    expect (reread("{group} {after}") == reread(group)) == is_value
  }

  // These can be left out, so what follows them isn't theirs.
  expect reread("[{left} | {right}] {after}") != reread("[{left} | {right}]")
}

test "an option with no description takes a value if it's written with one" {
  expect reread("--to X\n--to=X") == "--to\n--to"
  expect reread("[-t name] -t X") == "([-t] -t)"
  expect reread("(-a X | -b Y | -c Z)") == "(-a | -b | -c)"
  expect reread("-t X") == "(-t operand:X)"
}

test "a single dash is a command, and never names an option's value" {
  expect reread("[-t -] -o -") == "([(-t -)] --out -)"
}

test "a bundle in brackets is optional letter by letter" {
  expect reread("[-vqx]") == "[some_of(--verbose -q -x)]"
  expect reread("[a | -vq]") == "[(a | some_of(--verbose -q))]"
  expect reread("[-vq a]") == "[((--verbose -q) a)]"
}

test "[options] stands for the described options that no line names" {
  expect reread("[options]") == "some_of(--verbose -q --out)"
  expect reread("{each("[OPTION]...", "[options...]")}\n-v") == "some_of(-q --out)...\n--verbose"
  expect reread("[options a]") == "[(options a)]"
}

test "a bare OPTION stands for the same options, wherever it would be an operand" {
  expect reread(each("OPTION", "OPTIONS", "(OPTION)")) == "at_least_one_of(--verbose -q --out)"
  expect reread("[-v OPTION...]") == "[(--verbose at_least_one_of(-q --out)...)]"
}

test "words that only look like a bare OPTION" {
  expect reread("<option> options Option OPTION2")
    == "(operand:<option> options Option operand:OPTION2)"
  expect reread("-o OPTION [-t OPTION] --to=OPTION") == "(--out [-t] --to)"
  expect reread("-vq -o FILE OPTION") == "((--verbose -q) --out operand:OPTION)"
}

test "faults" {
  expect refusal(each("[a", "[a)")) == "a [ is never closed"
  expect refusal("a)") == "a ) closes nothing"
  expect refusal(each("[]", "a |", "(| a)")) == "a group or an alternative is empty"
  expect refusal("... a") == "there's nothing before the dots to repeat"
  expect refusal("--verbose=N") == "--verbose has a value here, but not in its description"
  expect refusal("--[de]code") == "can't read --[de]code as an option"
  expect refusal("[".repeat(2000)) == "the brackets are nested too deeply"
}

test "--[no-]name is either name, wherever it stands" {
  for name in ["edit", "verbose"] {
    for place in ["#", "[#]", "[-q | #] X", "#...", "(go # | stop)", "[# X]", "[options]\n#"] {
      expect reread(place.replace("#", "--[no-]{name}"))
        == reread(place.replace("#", "(--{name} | --no-{name})"))
    }
  }
}

test "a value that's written on --[no-]name is only for the plain name" {
  for written in ["out=FILE", "out FILE", "out (a|b)", "to=X", "to[=X]"] {
    name = written.cut('[').0.cut('=').0.cut(' ').0
    expect reread("--[no-]{written} Y\n--no-{name} Y")
      == "((--{name} | --no-{name}) operand:Y)\n(--no-{name} operand:Y)"
  }
}

// What an operand can be written with.
table Part | text: Str | is_operand: Bool {
  angled   | "<a b>"   | true
  capitals | "B"       | true
  optional | "[C]"     | true
  nested   | "[:[D]]"  | true
  more     | "[,E]"    | true
  braced   | "\{F}"    | true
  rounded  | "(<g>)"   | true
  listed   | "\{h,i}"  | false
  colon    | ":"       | false
  comma    | ","       | false
  dots     | "..."     | false
}

test "an operand that's written as one word is one operand, whatever its parts and its place" {
  parts = List.filled_by(each(2, 3), _ => each(Part.all))
  (first, last) = (parts[0], parts[parts.size - 1])
  if not parts.any(part => part.is_operand) or first is :comma or last is :comma | :dots { return }

  word = parts.map(part => part.text).join("")
  plain = if parts.all(part => part.text.starts_with("[")) { "[W]" } else { "W" }
  for place in [
    "# FILE...",
    "go [#]",
    "[-q #]",
    "(go | #) X",
    "[go|#]",
    "go #|-q X",
    "go # ...",
  ] {
    expect reread(place.replace("#", word)) == reread(place.replace("#", plain)).replace("W", word)
  }

  // Dots repeat it, unless they go on with a list.
  expect reread("go {word}...")
    == if last is :more {
      reread("go {plain}").replace("W", "{word}...")
    } else {
      reread("go {plain}...").replace("W", word)
    }

  // After an option that needs a value, all of it names that value.
  expect reread("[-o {word}] [-t {word}] [-o go|{word.replace(" ", "")}]")
    == "([--out] [-t] [--out])"
}

test "an operand can follow a group of several words with no space" {
  for group in ["[X Y]", "[-o X]..."] {
    expect reread("{group}[A]:B") == reread("{group} W").replace("W", "[A]:B")
  }
}

test "a word with an option or a bar in it, or with no operand, keeps its parts" {
  parts = each(
    "[-a] [-b]",
    "[-v] [FILE]",
    "[A] [B] [-v]",
    "[options] [FILE]",
    "[OPTION]... [FILE]...",
    "[--] [FILE]",
    "[a] [b]",
    "(a|b) <c>",
    "[A|B] [C]",
    "- \{A,B}",
    "[A] [B C]",
  )
  word = parts.replace("] [", "][").replace(". [", ".[").replace(") ", ")").replace("- ", "-")
  expect reread(word) == reread(parts)
}

test "a comma between whole operands is a bar in braces, or before a space" {
  expect reread(each("\{[A],<b>...<c>}", "[A], <b>...<c>")) == "([operand:A] | operand:<b>...<c>)"
}

test "a dash that's no option can be part of an operand" {
  word = each("[-]N", "<a>[-<b>]", "[A]-[B]")
  expect reread(word) == "operand:{word}"
}
