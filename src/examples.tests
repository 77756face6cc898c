import ./helpers { mixes }

fn contents(list: Str) -> List<Content> { read_all(list).map(example => example.content) }

test "prompts, blank lines and comments are skipped" {
  list = "# It's a <list> \\\n\n  $ tool a\r\n$\ntool b#c # d | e"
  expect read_all(list).map(example => example.line_number) == [3, 5]
  expect contents(list) == [:words(["tool", "a"]), :words(["tool", "b#c"])]
}

test "a backslash joins two lines" {
  expect read_all("tool \\\n  -v\ntool \\\\\ntool").map(example => example.line_number) == [1, 3, 4]
  expect read_all("tool \\\n  -v")
    == [Example { line_number: 1, text: "tool -v", content: :words(["tool", "-v"]) }]
}

test "quoted operators are ordinary characters" {
  expect contents(`tool '|' "a;\"b" \> $'\'&' ''`)
    == [:words(["tool", "|", "a;\"b", ">", "'&", ""])]
}

test "an operator isn't taken for an operand" {
  expect contents(each("tool a >out", "tool 'a\\'>b | c")) == [:operator('>')]
  expect contents("tool $(date +%F)") == [:operator('(')]
}

test "a pipe after a joined line isn't hidden by a # inside a word" {
  expect contents("tool a\\\n#b | c") == [:operator('|')]
}

test "an example is quoted as it was written" {
  expect read_all("tool a\\\\\ntool a\\\nb").map(example => example.text) == [`tool a\\`, "tool ab"]
}

test "an open quote spoils only its own example" {
  expect contents("tool 'a\ntool\ntool \\") == [:unfinished, :words(["tool"]), :unfinished]
}

test "quoted words read back" (words: List<Text>) {
  if words.any(word => word.has_controls()) { return }  // An example has only one line.
  line = ["tool"] + words
  expect contents(shlex.join(line)) == [:words(line)]
}

fn words_in(command: Str) -> List<Text>? { shlex.split(command, skip_comments: true) }

test "an example's text has its words, and a bar is a pipe just where a space would split" {
  // Each of these is one example, unless it's broken.
  for command in mixes(["a", " ", "\u{c}", "\\", "\\\n", "'", "\"", "$", "#", "|"], 5) {
    [example] = read_all("{command}\n") else continue
    if example.content is :unfinished {
      // A quote can't go on into the next line, as it could for shlex.
      expect words_in(command) is none or words_in(command.cut_last('\n').0) is none
      continue
    }

    as_letter = words_in(command.replace("|", "Z")) else continue
    as_space = words_in(command.replace("|", " "))
    is_pipe = as_space != as_letter.map(word => word.replace("Z", " "))
    expect (example.content is :operator(_)) == is_pipe
    if example.content is :words(words) { expect words_in(example.text) == words }
  }
}
