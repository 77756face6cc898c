import shlex
import ./helpers { mixes }

fn found_in(block: Str, programs: [Text] = ["t"]) -> List<Example> {
  read_all("```\n{block}", programs)
}

fn contents(block: Str, programs: [Text] = ["t"]) -> List<Content> {
  found_in(block, programs).map(example => example.content)
}

test "leading assignments and sudo are dropped" {
  prefix = each("", "sudo", "A=b", "A='b c' sudo B=/x/t", ">f sudo 2>&1 sudo")
  expect contents("{prefix} ./t A=b sudo") == [:words(["./t", "A=b", "sudo"])]
}

test "sudo is kept if it's the program" {
  expect contents("A=b sudo -u ann ls", ["sudo"]) == [:words(["sudo", "-u", "ann", "ls"])]
}

test "each of a screen's programs is found, however it's quoted" {
  expect contents("'g'zip a | gunzip; man gunzip", ["gzip", "gunzip"])
    == [:words(["gzip", "a"]), :words(["gunzip"]), :skipped(:not_first)]
}

test "any other command that mentions the program is skipped" {
  command = each(
    "xargs t",
    "sudo -u a t",
    "A=t",
    "A=/x/t ls",
    "> t",
    "ls 'a t'",
    "ls t/x",
    "t=1 a",
    "ls t >",
  )
  expect found_in("a; {command} | b")
    == [Example { line_number: 2, text: command, content: :skipped(:not_first) }]
}

test "a longer name, or a comment, is no mention" {
  word = each("at", "ta", "t2", "t-x", "_t", "t.yml", ".t", "ét", "té", "T", "# t")
  expect contents(each("ls {word}", "ls $(a) {word}", "ls >")) == []
  expect contents("ls tt a+a+a+", ["a+a"]) == [:skipped(:not_first)]
  expect contents("ls aa+a+a", ["a+a"]) == [:skipped(:not_first)]
}

test "a line that only a shell can split is skipped whole, even if it's unfinished" {
  expect found_in("  cd $(a) &&  \n  t; t  # why")
    == [Example { line_number: 2, text: "cd $(a) && t; t", content: :skipped(:needs_shell) }]
  expect contents("t $(a) 'b") == [:skipped(:needs_shell)]
}

test "an unfinished line fails whole, but only if it mentions the program" {
  expect found_in("t a; echo it's  \necho it's")
    == [Example { line_number: 2, text: "t a; echo it's", content: :unfinished }]
}

test "a redirection with no target spoils only its own command" {
  expect contents("t a > | t b") == [:operator('>'), :words(["t", "b"])]
}

test "a here-document's lines are read like any others" {
  expect contents("cat <<END\nt a\nEND") == [:words(["t", "a"])]
}

test "a line with no operator is read just as in a list" {
  for line in mixes(["a", " ", "\u{c}", "\\", "\\\n", "'", "\"", "$", "#", "é"], 5) {
    [listed] = examples.read_all("{line}\n") else continue
    [example] = found_in("$ {line}\n") else panic("{line} has one example")
    expect example.content == listed.content
    if example.content is :words(words) { expect shlex.split(example.text) == words }
  }
}

test "each mention is reported exactly once, whatever is around it" {
  for block in mixes([" t ", "2", "|", "&", ";", "<", ">", "(", "'", "\\", "\n"], 5) {
    expect found_in(block).sum(example => example.text.count("t")) == block.count("t")
  }
}

// The rest writes pages from their parts, and so knows what has to be found on them.
table Prefix | text: Str {
  plain      | ""
  sudo       | "sudo "
  both       | "A='b t' sudo C=/t "
  logged     | "2>log "
}

table Part    | text: Str   | word: Str? {
  flag        | "-v"        | "-v"
  number      | "2"         | "2"
  quoted      | "'a | #b'"  | "a | #b"
  escaped     | "\\;"       | ";"
  substituted | "\"$(a)\""  | "$(a)"
  placeholder | "--out=<f>" | "--out=<f>"
  touching    | "a>>f"      | "a"
  output      | "> 'a b'"   | none
  merged      | "2>&1"      | none
  input       | "<in"       | none
  both        | "&> <log>"  | none
}

table Link | text: Str | joins: Bool {
  pipe     | "|"       | true
  either   | "||"      | true
  both     | "&&"      | true
  then     | ";"       | false
  behind   | "&"       | false
}

type Runs = program | mentioning | other

data Planned { prefix: Prefix, runs: Runs, parts: List<(Part, Bool)>, link: Link, ends_line: Bool }
data PlannedBlock { commands: List<Planned>, has_prompts: Bool, leads: List<Lead>, is_shell: Bool }

// What can come before an opening fence. The block's other lines have spaces in its place.
table Lead | text: Str {
  spaces   | "   "
  dash     | "- "
  star     | "* "
  plus     | "+   "
  dotted   | "1. "
  closed   | "120) "
}

// Writes one command, and returns its example. A part that's marked goes on a new line.
fn Planned.write(self, edit page: Text, margin: Str) -> Example? {
  line_number = page.count("\n") + 1
  name = match @runs {
    :program => "./t"
    :mentioning => "xargs t"
    :other => "ls t.txt"
  }

  var text = "{@prefix.text}{name}", words: List<Text> = ["./t"]
  page.add(text)
  for (part, is_wrapped) in @parts {
    page.add(if is_wrapped { " \\\n{margin}    {part.text}" } else { " {part.text}" })
    text.add(" {part.text}")
    if part.word is some(word) { words.push(word) }
  }

  if @runs is :other and @prefix is not :both { return none }
  content: Content = if @runs is :program { :words(words) } else { :skipped(:not_first) }
  Example { line_number, text, content }
}

test "a page reads back as the commands that it was written from" (blocks: List<PlannedBlock>) {
  var page = "", expected = List<Example>()
  for block in blocks {
    lead = block.leads.map(one => one.text).join("")
    margin = " ".repeat(lead.size)
    page.add("t is `t`.\n{lead}```{if block.is_shell { "sh" } else { "text" }}\n")
    var starts_line = true
    for index, command in block.commands {
      if starts_line {
        page.add(if block.has_prompts { "{margin}$ " } else { margin })
      }

      if command.write(edit page, margin) is some(example) and block.is_shell {
        expected.push(example)
      }

      is_last = index == block.commands.size - 1
      starts_line = is_last or (command.ends_line and not command.link.joins)
      if not is_last { page.add(" {command.link.text} ") }
      if is_last or command.ends_line { page.add(" # t isn't (here)\n") }
      if starts_line and block.has_prompts { page.add("{margin}t isn't here |\n") }
    }

    page.add("{margin}```\n")
  }

  expect read_all(page, ["t"]) == expected
}
