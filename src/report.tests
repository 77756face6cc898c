// Draws a tool, writes its help screen in one of many layouts, and then writes examples by walking
// along its usage lines. So what each example should be bound to is known without reading anything.
import random { Rng }
import ./help
import ./helpers { split_words }
import ./model
import ./options { Spelling, Takes }

data Option { names: List<Text>, takes: Takes, choices: List<Text>, default: Text? }

// Some names begin alike, and one is the start of another.
const name_sets: List<List<Text>> = [
  ["-a"],
  ["-é"],
  ["--verb"],
  ["-v", "--verbose"],
  ["-c", "--color", "--colour"],
  ["--count", "-n"],
  ["-o", "-O", "--out-file"],
]

fn Option.label(self) -> Text {
  @names.first_where(name => name.starts_with("--")) else @names[0]
}

fn pick(edit rng: Rng, among: [Text]) -> Text { among[rng.below(among.size)] }

fn draw_options(edit rng: Rng) -> List<Option> {
  var all = List<Option>()
  for names in name_sets {
    takes = Takes.all[rng.below(3)]
    has_choices = takes is not :nothing and rng.below(3) == 0
    has_default = takes is not :nothing and rng.below(3) == 0
    all.push(Option {
      names,
      takes,
      choices: if has_choices { ["on", "off"] } else { [] },
      default: if has_default { "on" } else { none },
    })
  }

  rng.shuffle(edit all)
  all
}

// Writes one of the option's names with its placeholder.
fn Option.mention(self, name: Str, edit rng: Rng) -> Text {
  placeholder = if @choices.is_empty() {
    pick(edit rng, ["N", "<n>", "<file name>"])
  } else {
    pick(edit rng, ["(on|off)", "\{on,off}", "\{on|off}", "(on | off)", "\{on, off}"])
  }

  match @takes {
    :nothing => name
    :optional_value => if name.starts_with("--") {
      "{name}[={placeholder}]"
    } else {
      "{name}[{placeholder}]"
    }
    :value => if name.starts_with("--") and rng.below(2) == 0 {
      "{name}={placeholder}"
    } else {
      "{name} {placeholder}"
    }
  }
}

fn Option.description(self, margin: Str, edit rng: Rng) -> Text {
  is_only_on_last = @takes is :value and rng.below(2) == 0
  var mentions = List<Text>()
  for index, name in @names {
    is_bare = is_only_on_last and index < @names.size - 1
    mentions.push(if is_bare { name } else { @mention(name, edit rng) })
  }

  names = margin + mentions.join(pick(edit rng, [", ", " ", ",", ",  ", " | "]))
  wrap = "\n" + " ".repeat(100)
  gap = pick(edit rng, ["  ", "\t", "     ", wrap])
  text = pick(edit rng, [
    "Does it.",
    "LOUD",
    "As -z does",
    "Unless{wrap}--other is given",
    "See{wrap}-z",
    "Shows memory{wrap}{pick(edit rng, ["usage:", "Usage: -z", "USAGE: tool x", "or: tool x"])}",
    "(a|b) <c",
  ])
  default = if @default is some(value) {
    "{pick(edit rng, [" ", wrap])}[default: {value}]"
  } else {
    ""
  }

  "{names}{gap}{text}{default}{pick(edit rng, ["", "", "\n", "\n\nMore options:"])}"
}

// A part of a usage line, and the ways to fill it. No two ways could be taken for each other.
table Stretch  | text: Str                        | ways: Str {
  alternatives | "(add <name> | list)"            | "add <name>,list"
  bracketed    | "[from <old file> REV]"          | ",from <old_file> REV"
  pairs        | "\{set KEY VALUE, unset KEY}..." | "unset KEY,set KEY VALUE unset KEY set KEY VALUE"
}

// These end a line, and have only operands, so that a `--` can go anywhere among their words.
table Ending | text: Str          | ways: Str {
  copy_to    | "SOURCE... TARGET" | "SOURCE TARGET,SOURCE SOURCE SOURCE TARGET"
  middle     | "A [B...] C D"     | "A C D,A B C D,A B B C D"
  nested     | "[--] [A [B]] C"   | "C,A C,A B C"
  twice      | "A... B..."        | "A B,A A A B"
}

// `tool COMMAND [options]... STRETCH [OWN]... then ENDING`, where no other line has the option OWN.
data Line { command: Text, stretch: Stretch, ending: Ending, own: Option, halves: List<Text> }
data Tool { lines: List<Line>, options: List<Option>, screen: Text }

fn draw_tool(edit rng: Rng) -> Tool {
  all = draw_options(edit rng)
  var lines = List<Line>()
  for index, command in ["push", "pull"] {
    stretch = Stretch.all[rng.below(Stretch.all.size)]
    ending = Ending.all[rng.below(Ending.all.size)]
    own = all[index]
    name = pick(edit rng, own.names)
    halves: List<Text> = [
      "tool {command} [options]... {stretch.text}",
      "[{own.mention(name, edit rng)}]... then {ending.text}",
    ]
    lines.push(Line { command, stretch, ending, own, halves })
  }

  wrap = pick(edit rng, [" ", "   ", "\n            "])
  layout = pick(edit rng, [
    "Usage:\n  #1\n  #2",
    "usage: #1\n       #2",
    "Usage: #1\n  or:  #2",
    "USAGE:\n\n\t#1\n\t#2",
    "Usage: #1\n\nUsage: #2",
  ])
  usage = layout.replace("#1", lines[0].halves.join(wrap)).replace("#2", lines[1].halves.join(wrap))
  margin = pick(edit rng, ["", "  ", "\t"])
  described = all.map(option => option.description(margin, edit rng)).join("\n")
  screen = pick(edit rng, [
    "{usage}\n\n{described}",
    "A tool.\n\n{usage}\n\nOptions:\n{described}\n\n--verb is a word.",
    "{described}\n\n{usage}",
  ])
  Tool { lines, options: all, screen: screen.replace("\n", pick(edit rng, ["\n", "\r\n"])) }
}

// The words of an example so far, and the name and value that each argument should be bound to.
data Draft { words: List<Text> = ["tool"], bound: List<(Text, Text?)> = [] }

// Adds an option in any way that it can be written. A letter may come at the end of a bundle.
fn Draft.add_option(edit self, allowed: [Option], edit rng: Rng) {
  option = allowed[rng.below(allowed.size)]
  name = pick(edit rng, option.names)
  is_long = name.starts_with("--")
  word = if is_long {
    pick(edit rng, shortenings(name))
  } else {
    "-{@add_flags(allowed, edit rng)}{name[1..]}"
  }

  if option.takes is :nothing or (option.takes is :optional_value and rng.below(2) == 0) {
    @words.push(word)
    @bound.push((option.label(), none))
    return
  }

  free: List<Text> = ["v{@words.size}", "-a", "--verb", "=x", "then"]
  value = pick(edit rng, if option.choices.is_empty() { free } else { option.choices })
  if option.takes is :value and rng.below(2) == 0 {
    @words.extend([word, value])
  } else {
    @words.push(if is_long { "{word}={value}" } else { "{word}{value}" })
  }

  @bound.push((option.label(), value))
}

// Returns the letters of some flags, for the start of a bundle.
fn Draft.add_flags(edit self, allowed: [Option], edit rng: Rng) -> Text {
  var letters = ""
  for flag in allowed {
    letter = flag.names.first_where(name => not name.starts_with("--")) else continue
    if flag.takes is :nothing and rng.below(3) == 0 {
      letters.add(letter[1..])
      @bound.push((flag.label(), none))
    }
  }

  letters
}

fn is_start_of_another(start: Str, name: Text) -> Bool {
  name_sets.any(names => not names.has(name) and names.any(other => other.starts_with(start)))
}

fn starts_of(name: Str) -> List<Text> { List.filled_by(name.size - 2, n => "{name[..n + 3]}") }

fn shortenings(name: Text) -> List<Text> {
  starts_of(name).filter(start => start == name or not is_start_of_another(start, name))
}

fn draw_example(line: Line, allowed: [Option], edit rng: Rng) -> Draft {
  stretch = pick(edit rng, line.stretch.ways.split(',').map(way => "{way}"))
  ending = pick(edit rng, line.ending.ways.split(',').map(way => "{way}"))
  var draft = Draft {}, is_in_ending = false, is_past_dashes = false
  for written in "{line.command} {stretch} then {ending}".words() {
    while not is_past_dashes and rng.below(3) == 0 { draft.add_option(allowed, edit rng) }
    label = written.replace("_", " ")
    is_command = label[0] is 'a'..='z'
    odd: List<Text> = if is_past_dashes { ["--", "-a", "--co", "--verb=1"] } else { ["-", ""] }
    word = if is_command {
      label
    } else if rng.below(3) == 0 {
      pick(edit rng, odd)
    } else {
      "w{draft.words.size}"
    }

    draft.words.push(word)
    draft.bound.push((label, if is_command { none } else { word }))

    if label == "then" { is_in_ending = true }
    if is_in_ending and not is_past_dashes and rng.below(4) == 0 {
      draft.words.push("--")
      is_past_dashes = true
    }
  }

  while not is_past_dashes and rng.below(3) == 0 { draft.add_option(allowed, edit rng) }
  draft
}

// The report's lines about the names, as README.md and NOTES.md describe them.
fn Draft.details(self, allowed: [Option]) -> List<Text> {
  names = Set.of(@bound.map(pair => pair.0))
  var lines = List<Text>()
  for name in names {
    times = @bound.count(pair => pair.0 == name)
    values = @bound.filter(pair => pair.0 == name).filter_map(pair => pair.1)
    shown = if values.is_empty() { name } else { "{name} = {shlex.join(values)}" }
    lines.push(if times == 1 or times == values.size { shown } else { "{shown} ({times} times)" })
  }

  for option in allowed {
    if option.default is some(value) and not names.has(option.label()) {
      lines.push("{option.label()} = {value} (default)")
    }
  }

  lines
}

fn entry_of(words: [Text], usage: Checker) -> Entry {
  entry_for(examples.read_all(shlex.join(words))[0], usage)
}

test "a written help screen reads back, whatever its layout" {
  for seed in 0..500 {
    var rng = random.new(u64(seed))
    tool = draw_tool(edit rng)
    screen = help.parse(tool.screen)
    expect screen.lines.map(line => line.text) == tool.lines.map(line => line.halves.join(" "))
    expect screen.options.described == tool.options.map(option => option.label())
    expect screen.options.spellings.size == name_sets.sum(names => names.size) + 1
    expect screen.options.find("--help")
      == Spelling { text: "--help", option: "--help", takes: :nothing }
    for option in tool.options {
      expect screen.options.defaults.get(option.label()) == option.default
      expect screen.options.lists.values_at(option.label(), 0) == option.choices
      for text in option.names {
        expect screen.options.find(text)
          == Spelling { text, option: option.label(), takes: option.takes }
      }
    }
  }
}

test "an example that's written from a usage line is reported word for word" {
  for seed in 0..300 {
    var rng = random.new(u64(seed))
    tool = draw_tool(edit rng)
    usage = checker.new(help.parse(tool.screen))
    for round in 0..10 {
      line = tool.lines[round % 2]
      allowed = tool.options[2..] + [line.own]
      draft = draw_example(line, allowed, edit rng)
      details = ["usage: {line.halves.join(" ")}"] + draft.details(allowed)
      expect entry_of(draft.words, usage) == Entry { outcome: :ok, details }
    }
  }
}

test "one wrong word fails such an example, at that word" {
  for seed in 0..100 {
    var rng = random.new(u64(seed))
    tool = draw_tool(edit rng)
    usage = checker.new(help.parse(tool.screen))
    words = draw_example(tool.lines[0], tool.options[2..], edit rng).words
    for wrong in ["--v", "--ver", "--c", "--co", "--verbosely", "-z", "--other", "--", "w"] {
      entry = entry_of(words[..1] + ["{wrong}"] + words[1..], usage)
      expect entry.outcome is :failed and entry.details[2].starts_with("stopped at word 2:")
    }
  }
}

// An option that's miswritten, the ways to mend it, and the advice that leads to them.
table Slip  | written: Str | mended: Str      | advice: Str {
  next_word | "--alpha x"  | "--alpha=on"     | "on or off"
  same_word | "-ax"        | "-aon"           | "on or off"
  missing   | "-a"         | "-aon"           | "a value after -a"
  unwanted  | "--also=x"   | "--also"         | "--also by itself"
  ambiguous | "--al"       | "--alp=on,--als" | "enough of the name to fit just one option"
}

// The number of the word at which an example stops, if it's stuck at one.
fn Entry.stop(self) -> Int? {
  if @outcome is :ok { return none }
  (try @details[2].strip_prefix("stopped at word ")).cut(':').0.to_int()
}

test "a failure says how to mend an option only if the mended one could stand there" {
  for seed in 0..100 {
    line = model.write_with_bare_option(model.nested_pattern(u64(seed)), []).text
    screen = "Usage: t {line.replace("-a", "-aN")}\n\n-a, --alpha=(on|off)\n-b, --also"
    usage = checker.new(help.parse(screen))
    for start in ["t", "t go", "t 1", "t -aon", "t -b", "t 1 -b", "t -aon 1"] {
      if entry_of(split_words(start), usage).stop() is not none { continue }
      for slip in Slip.all {
        entry = entry_of(split_words("{start} {slip.written}"), usage)
        mended = slip.mended.split(',').map(word => entry_of(split_words("{start} {word}"), usage))
        if mended.any(one => one.stop() is none) {
          expect entry.details[3] == "expected: {slip.advice}"
        } else {
          expect entry.stop() == mended[0].stop()
          expect entry.details[3..] == mended[0].details[3..]
        }
      }
    }
  }
}

// What a usage line or a description can write for the value of `--as`.
table Offer   | text: Str | listed: Str {
  placeholder | "FMT"     | ""
  first       | "(a|b)"   | "a b"
  second      | "\{c,b}"  | "c b"
  open        | "(d|N)"   | "d N"
}

// The values that a line allows, by the words of README.md, or none if it allows any.
fn allowed_values(on_line: [Offer], described: Offer) -> List<Text>? {
  own = on_line.flat_map(offer => split_words(offer.listed))
  values = if own.is_empty() { split_words(described.listed) } else { own }
  if values.is_empty() or values.has("N") { none } else { values }
}

fn expect_value_checked(usage: Checker, example: Str, value: Text, by_line: [List<Text>?]) {
  entry = entry_of(split_words(example), usage)
  if by_line.any(allowed => allowed is none or allowed?.has(value) == true) {
    expect entry.outcome is :ok
    return
  }

  expected = Set.of(by_line.flat_map(allowed => allowed else [])).keys()
  expect entry.outcome is :failed and entry.details[2].ends_with("can't be {value}")
  expect entry.details[3] == "expected: {either(expected)}"
}

test "a value passes just if a line that fits allows it, and a failure lists those lines' values" {
  (one, two, three) = (each(Offer.all), each(Offer.all), each(Offer.all))
  described = each(Offer.all)
  screen = """
    Usage: t get [--as={one.text}] [-a {two.text}]
           t (get | put) --as {three.text}
           t list [--as]
           t stop

      -a, --as={described.text}
    """
  usage = checker.new(help.parse(screen))
  lines = [[one, two].list(), [three], []].map(offers => allowed_values(offers, described))
  for value in split_words("a b c d e") {
    expect_value_checked(usage, "t get --as={value}", value, lines[..2])
    expect_value_checked(usage, "t put -a {value}", value, lines[1..2])
    expect_value_checked(usage, "t list -a{value}", value, lines[2..])

    // A value that comes first rules out the lines that refuse it.
    expect entry_of(split_words("t --as {value} put"), usage).outcome
      == entry_of(split_words("t put --as {value}"), usage).outcome
  }
}

// The placeholders of an option, and how many words it needs and can take.
table Values   | text: Str      | least: Int | most: Int {
  one          | "W"            | 1          | 1
  two          | "W H"          | 2          | 2
  three        | "<w> <h> <d>"  | 3          | 3
  up_to_one    | "[N]"          | 0          | 1
  up_to_two    | "W [H]"        | 1          | 2
  any_number   | "[T ...]"      | 0          | 9
  older_python | "[T [T ...]]"  | 0          | 9
  one_or_more  | "F [F ...]"    | 1          | 9
  two_or_more  | "W H [<d>...]" | 2          | 9
}

// A plain account of how README.md shares out the words of an example, for the line
// `t [-v]... [-s VALUES]... OUT...`. It returns the lines of the report that tell.
fn sharing_of(words: [Text], shape: Values) -> List<Text> {
  end = words.find("--") else words.size
  var values = List<Text>(), operands = List<Text>(), among = "", at = 1
  while at < end {
    word = words[at]
    var own: List<Text> = if word == "-svalue" { ["value"] } else { [] }
    start = at
    at += 1
    while word == "-s" and at < end and own.size < shape.most {
      if own.size >= shape.least and words[at].starts_with("-") and words[at] != "-" { break }
      own.push(words[at])
      at += 1
    }

    if word.starts_with("-s") and own.size < shape.least {
      stopped = "stopped at word {start + 1}: -s"
      if shape.least == 1 {
        return ["{stopped} has no value", "expected: a value after -s"]
      }

      return ["{stopped} needs {shape.least} values", "expected: {shape.least} values after -s"]
    }

    if word == "-s" and at == words.size and own.size < shape.most {
      among = ", among the values of --size"
    }

    if word == "-" or not word.starts_with("-") { operands.push(word) }
    values.extend(own)
  }

  if end < words.size { operands.extend(words[end + 1..]) }
  if operands.is_empty() {
    return ["stopped after word {words.size}: the example ends too soon{among}", "expected: OUT"]
  }

  shown: List<Text> = ["OUT = {shlex.join(operands)}"]
  if values.is_empty() { shown } else { ["--size = {shlex.join(values)}"] + shown }
}

// The lines of a failure that say where and why, or else the bindings that have values, sorted.
fn Entry.gist(self) -> List<Text> {
  if @outcome is :failed { return @details[2..4].list() }
  @details[1..].filter(line => line.contains(" = ")).map(line => "{line.cut_text(" (").0}").sorted()
}

test "each word goes to the option or the operand that the rules give it to" {
  set_time_limit(120s)
  shape = each(Values.all)
  screen = "Usage: t [-v]... [-s {shape.text}]... OUT...\n\n-s {shape.text}, --size {shape.text}"
  usage = checker.new(help.parse(screen))
  var all: List<List<Text>> = [["t"]]
  while all.pop() is some(words) {
    expect entry_of(words, usage).gist() == sharing_of(words, shape)
    if words.size > 4 { continue }
    for word in split_words("w{words.size} - -v -- -s -svalue") { all.push(words + [word]) }
  }
}

test "an option's placeholders are never operands, wherever they're written" {
  shape = each(Values.all)
  values = split_words("1 2 3").first_items(shape.most).join(" ")
  for described in [
    "-s #, --size #",
    "-s #, --size #  Text",
    "-s, --size #\tText",
    "-s #,  --size #\n  Text",
  ] {
    for place in [
      "[-s #]",
      "-s #",
      "(-q | -s #)",
      "[(-s | --size) #]",
      "[-qs #]",
      "[-s # | --size #]...",
    ] {
      screen = "Usage: t {place} OUT\n\n{described}".replace("#", shape.text)
      usage = checker.new(help.parse(screen))
      flag = if place.contains("-qs") { "-q" } else { "" }
      for name in ["-s", "--size"] {
        expect entry_of(split_words("t out {flag} {name} {values}"), usage).gist()
          == ["--size = {values}", "OUT = out"]
        expect entry_of(split_words("t out more {flag} {name} {values}"), usage).outcome is :failed
      }
    }
  }
}

test "a list holds for the value that it stands for, and the last one for any after it" {
  (first, second) = (each(Offer.all), each(Offer.all))
  written = each("{first.text} {second.text}", "{first.text} [{second.text} ...]")
  plain = if written.contains("...") { "A [B ...]" } else { "A B" }
  screen = each(
    "Usage: t [--set {written}]\n\n--set {plain}",
    "Usage: t [--set {plain}]\n\n--set {written}",
    "Usage: t [options]\n\n--set {written}",
  )
  usage = checker.new(help.parse(screen))
  allowed = [first, second, second].map(offer => allowed_values([offer], :placeholder))
  for example in ["b b", "a c", "c a", "b e", "e b", "b b b", "b b a", "b b c"] {
    values = split_words(example)
    if values.size > 2 and plain == "A B" { continue }
    entry = entry_of(split_words("t --set {example}"), usage)
    at = List.filled_by(values.size, n => allowed[n]?.has(values[n]) == false).find(true) else {
      expect entry.gist() == ["--set = {example}"]
      continue
    }

    expect entry.gist() == [
      "stopped at word {at + 3}: --set can't be {values[at]}",
      "expected: {either(allowed[at] else [])}",
    ]
  }
}
