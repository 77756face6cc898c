fn found_in(block: Str, programs: [Text] = ["t"]) -> List<Example> {
  read_all("```\n{block}", programs)
}

fn contents(block: Str, programs: [Text] = ["t"]) -> List<Content> {
  found_in(block, programs).map(example => example.content)
}

test "leading assignments and sudo are dropped" {
  prefix = each("", "sudo", "A=b", "A='b c' sudo B=/x/t", ">f sudo 2>&1 sudo")
  expect contents("{prefix} ./t A=b sudo") == [:words(["./t", "A=b", "sudo"])]
}

test "sudo is kept if it's the program" {
  expect contents("A=b sudo -u ann ls", ["sudo"]) == [:words(["sudo", "-u", "ann", "ls"])]
}

test "each of a screen's programs is found, however it's quoted" {
  expect contents("'g'zip a | gunzip; man gunzip", ["gzip", "gunzip"])
    == [:words(["gzip", "a"]), :words(["gunzip"]), :skipped(:not_first)]
}

test "any other command that mentions the program is skipped" {
  command = each(
    "xargs t",
    "sudo -u a t",
    "A=t",
    "A=/x/t ls",
    "> t",
    "ls 'a t'",
    "ls t/x",
    "t=1 a",
    "ls t >",
  )
  expect found_in("a; {command} | b")
    == [Example { line_number: 2, text: command, content: :skipped(:not_first) }]
}

test "a longer name, or a comment, is no mention" {
  word = each("at", "ta", "t2", "t-x", "_t", "t.yml", ".t", "ét", "té", "T", "# t")
  expect contents(each("ls {word}", "ls $(a) {word}", "ls >")) == []
  expect contents("ls tt a+a+a+", ["a+a"]) == [:skipped(:not_first)]
  expect contents("ls aa+a+a", ["a+a"]) == [:skipped(:not_first)]
}

test "a line that only a shell can split is skipped whole, even if it's unfinished" {
  expect found_in("  cd $(a) &&  \n  t; t  # why")
    == [Example { line_number: 2, text: "cd $(a) && t; t", content: :skipped(:needs_shell) }]
  expect contents("t $(a) 'b") == [:skipped(:needs_shell)]
}

test "an unfinished line fails whole, but only if it mentions the program" {
  expect found_in("t a; echo it's  \necho it's")
    == [Example { line_number: 2, text: "t a; echo it's", content: :unfinished }]
}

test "a redirection with no target spoils only its own command" {
  expect contents("t a > | t b") == [:operator('>'), :words(["t", "b"])]
}

test "a here-document's lines are read like any others" {
  expect contents("cat <<END\nt a\nEND") == [:words(["t", "a"])]
}
