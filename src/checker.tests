import ./helpers { outcome, split_words }
import ./options { Takes }
import ./problem { Problem }

const screen = """
  Usage: t [options]... FIRST [MIDDLE...] LAST

    -v, --verbose
    -o, --out=FILE
  """

// The ways to write a part of an example. A `#` is replaced by something that's used only once.
table Part          | words: Str | verbose: Int | has_value: Bool | is_operand: Bool {
  operand           | "#"        | 0            | false           | true
  flag              | "--verb"   | 1            | false           | false
  bundle            | "-vv"      | 2            | false           | false
  joined            | "--o=#"    | 0            | true            | false
  separate          | "--out #"  | 0            | true            | false
  bundled_value     | "-vo#"     | 1            | true            | false
  bundle_then_value | "-vo #"    | 1            | true            | false
}

test "every word is bound once, to the right name" (before: List<Part>, after: List<Part>?) {
  var words: List<Text> = ["t"], operands = List<Text>(), values = List<Text>()
  for index, part in before {
    words.extend(part.words.words().map(word => word.replace("#", "{index}")))
    if part.is_operand { operands.push("{index}") }
    if part.has_value { values.push("{index}") }
  }

  if after is some(parts) {
    rest = parts.map(part => "{part.words}")
    words.extend(["--"] + rest)
    operands.extend(rest)
  }

  :matched(_, bindings) = new(help.parse(screen)).check(words) else {
    expect operands.size < 2
    return
  }

  expect values_of(bindings, "FIRST") == operands[..1]
  expect values_of(bindings, "MIDDLE") == operands[1..operands.size - 1]
  expect values_of(bindings, "LAST") == operands[operands.size - 1..]
  expect values_of(bindings, "--out") == values
  expect bindings.sum(binding => binding.times)
    == operands.size + values.size + before.sum(part => part.verbose)
}

fn values_of(bindings: [Binding], name: Str) -> List<Text> {
  bindings.filter(binding => binding.name == name).flat_map(binding => binding.values)
}

table Value | takes: Takes    | after_letter: Str | after_long: Str {
  no        | :nothing        | ""                | ""
  needed    | :value          | " N"              | "=N"
  optional  | :optional_value | "[N]"             | "[=N]"
}

// One of the names in a description, and the value that's written on it.
data Name { text: Text, value: Value }

fn Name.is_long(self) -> Bool { @text.starts_with("--") }

fn Name.written(self) -> Text {
  "{@text}{if @is_long() { @value.after_long } else { @value.after_letter }}"
}

// Every description of two letters and one or two long names, with either kind first.
fn each_description() -> List<Name> {
  letters = ["-a", "-b"].map(text => Name { text, value: each(Value.all) })
  longs = ["--long", "--more"][..each(1, 2)].map(text => Name { text, value: each(Value.all) })
  if each(false, true) { longs + letters } else { letters + longs }
}

fn checker_for(usage: Str, names: [Name]) -> Checker {
  new(help.parse("{usage}\n\n  {names.map(name => name.written()).join(", ")}  Text\n  -v"))
}

// Tries a name of the option `--long` before an operand, and with a `v` in the same word.
fn expect_takes(usage: Checker, name: Name, takes: Takes) {
  expect outcome(usage, "t {name.text} x")
    == if takes is :value { "--long=x" } else { "--long X=x" }

  joined = outcome(usage, if name.is_long() { "t {name.text}=v" } else { "t {name.text}v" })
  as_flag = if name.is_long() { "fails" } else { "--long -v" }
  expect joined == if takes is :nothing { as_flag } else { "--long=v" }
}

fn has_optional_long(names: [Name]) -> Bool {
  names.any(name => name.is_long() and name.value is :optional)
}

// What `name` takes if the usage lines write no value on it.
fn described_takes(name: Name, names: [Name]) -> Takes {
  is_shared = names.any(other => other.value is :needed) and not has_optional_long(names)
  if is_shared and name.value is :no { :value } else { name.value.takes }
}

test "a name takes only the value that its description gives it" {
  names = each_description()
  usage = checker_for("Usage: t [options] [X]", names)
  for name in names { expect_takes(usage, name, described_takes(name, names)) }
}

test "a value in a usage line is refused only if the description rules it out" {
  names = each_description()
  valued = names[each(0..names.size)]
  forms = if valued.is_long() { ["#=<v>", "#[=<v>]"].list() } else { ["#<v>", "#[<v>]", "#=<v>"] }
  for form in forms {
    word = form.replace("#", valued.text)
    plain = "Usage: t [-v] [-a | -b] [X]"
    for lines in [
      "Usage: t go [{word}]\n{plain}",
      "{plain}\nUsage: t go {word.replace("-a", "-va")}",
    ] {
      is_flag = described_takes(valued, names) is :nothing
      if is_flag and (valued.is_long() or not has_optional_long(names)) {
        expect checker_for(lines, names) fails Problem { .. }
        continue
      }

      // It holds on the other line too, and changes none of the other names.
      usage = checker_for(lines, names)
      for name in names {
        takes = if is_flag and name == valued {
          :optional_value
        } else {
          described_takes(name, names)
        }

        expect_takes(usage, name, takes)
      }
    }
  }
}

fn outcome_on(line: Str, described: Str, example: Str) -> Text {
  outcome(new(help.parse("Usage: t {line}\n\n{described}")), example)
}

test "words after a name that aren't all its placeholders give it one value at most" {
  several = each("W H the size", "W h", "W H...", "W [H] [D]", "W (OLD)", "W...")
  expect outcome_on("[options] [X]", "-s {several}", "t -s 1 2") == "-s=1 X=2"

  optional = each("[=N]", " [=N]", " [N] how many", " [n]", " [N]...")
  expect outcome_on("[options] [X]", "--num{optional}", "t --num 1") == "--num X=1"
}

test "a usage line can write an option's values in its own way" {
  expect outcome_on(each("-n [COUNT] X", "-n N X", "[-n COUNT] X", "-n X"), "-n [N]", "t -n 1 x")
    == "-n=1 X=x"
  files = each("-f A [A ...]", "-f F...", "-f F [F]...", "[-f]", "--files=F")
  expect outcome_on("{files} X", "-f, --files F [F ...]", "t x -f 1 2") == "X=x --files=1=2"
  expect outcome_on("[-s 1|2 3|4]", "-s W H", "t -s 2 3") == "-s=2=3"
  expect outcome_on("[-s 1|2 3|4]", "-s W H", each("t -s 3 3", "t -s 2 2", "t 4")) == "fails"
}

test "what follows an option's values in a usage line is left alone" {
  expect outcome_on("-f F [X]", "-f F [F ...]", "t x -f 1") == "X=x -f=1"
  expect outcome_on("-n [N] [X]", "-n [N]", "t -n 1 x") == "-n=1 X=x"
  expect outcome_on(each("-n [OPTIONS]", "-n [-v]"), "-n [N]\n-v", "t -n -v") == "-n -v"
}

test "a letter always shares the [N] of a long name beside it" {
  line = each("[-n [N]] [X]", "[options] [X]", "[-n] [X]", "[-n N] [X]", "[-n[N]] [X]")
  described = each("-n, --num [N]", "--num [N], -n", "-n, --num\n-n, --num [N]")
  expect outcome_on(line, described, each("t -n 1", "t -n1", "t --num 1")) == "--num=1"
  expect outcome_on(line, described, "t -n 1 x") == "--num=1 X=x"
  expect outcome_on(line, described, "t -n -- x") == "--num X=x"
}

test "a letter shares a [T ...] too, but keeps a value of its own" {
  expect outcome_on("[options] [X]", "-t, --tags [T ...]", "t -t a b") == "--tags=a=b"
  expect outcome_on("[options]", "-n, -N N, --num [N]", "t -N") == "fails"
  expect outcome_on("[options] [X]", "-n, --num[=N]", "t -n 1") == "--num X=1"
}

test "a letter shares another description's [N] only if a usage line writes that after it" {
  described = "-n, --num\n--num [N]"
  expect outcome_on("[-n [N]] [X]", described, "t -n 1") == "--num=1"
  expect outcome_on(each("[options] [X]", "-n [X]"), described, "t -n 1") == "--num X=1"
}

test "the first description that gives an option further values counts" {
  described = each("-s, --size S\n-s, --size W H", "-s, --size W H\n-s, --size A B C")
  expect outcome_on("[options] X", described, "t {each("-s", "--size")} 1 2 3") == "--size=1=2 X=3"
}

test "lists add up within one line, and among the descriptions" {
  lists = List.filled_by(3, _ => "{each("(a|b)", "(b|c)", "(d|N)")}")
  usage = new(
    help.parse(
      each(
        "Usage: t [--to={lists[0]}] [-t {lists[1]} | go --to {lists[2]}]\n\n-t, --to=(e|f)",
        "Usage: t [options]\n\n--to={lists[0]}\n--to={lists[1]}\n-t, --to={lists[2]}",
      )
    )
  )
  for value in ["a", "b", "c", "d", "e"] {
    is_allowed = lists.any(list => list.contains(value) or list.contains("N"))
    for example in ["t --to={value}", "t -t {value}"] {
      expect outcome(usage, example) == if is_allowed { "--to={value}" } else { "fails" }
    }
  }
}

// The ways to write a list with a word in capitals, and whether that word is just itself.
table Capitals | text: Str    | is_literal: Bool {
  argparse     | "\{A,B}"     | true
  mixed_case   | "\{A,b,B}"   | true
  mixed_marks  | "\{A|b,B}"   | true
  spaced       | "\{A, B}"    | true
  with_angles  | "\{A,B,<n>}" | false
  with_bars    | "\{A|B}"     | false
  rounded      | "(A|B)"      | false
  bare         | "A|B"        | false
}

test "capitals are the very values in a list with braces and commas, wherever it's written" {
  list = each(Capitals.all)
  for (line, described) in [
    ("[options]", "-t #, --to #  Text"),
    ("[options]", "-t, --to=#"),
    ("[options]", "--to[=#]"),
    ("[options]", "--to [#]"),
    ("[options]", "--to [# ...]"),
    ("[options]", "--to # how to do it"),
    ("[--to=#]", ""),
    ("[--to[=#]]", ""),
    ("[--to #]", "--to X"),
    ("--to #...", "--to X"),
    ("(-t | --to) #", "-t, --to X"),
    ("\{--to #, go}", "--to X"),
    ("[--to [#]]", "--to [X]"),
  ] {
    // A list with no brackets can't be in its option's word.
    if list is :bare and (line + described).contains("=#") { continue }
    for value in ["A", "B", "a", "C"] {
      is_allowed = value is "A" | "B" or not list.is_literal
      example = "t --to={value}"
      expect outcome_on(line.replace("#", list.text), described.replace("#", list.text), example)
        == if is_allowed { "--to={value}" } else { "fails" }
    }
  }

  // With no description, a list after a space has to be one word.
  if list is :spaced { return }
  expect outcome_on("[--to {list.text}]", "", "t --to A") == "--to=A"
  expect (outcome_on("[--to {list.text}]", "", "t --to C") == "fails") == list.is_literal
}

test "capitals in braces are still operands where they aren't an option's values" {
  expect outcome_on(each("\{FILE,DIR}", "[-v] \{FILE,DIR}"), "-v", "t x") == "FILE=x"
}
