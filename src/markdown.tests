// The lines of the blocks that are read, each after its number.
fn lines_read(page: Str) -> List<Text> {
  var found = List<Text>()
  for block in shell_blocks(page) {
    for index, line in block.lines { found.push("{block.line_number + index}:{line}") }
  }

  found
}

test "only a shell's blocks are read" {
  fence = each("```", "~~~", "`````")
  language = each("", "sh", "bash", "zsh", "shell", "console", " sh", "sh\ttitle=x")
  expect lines_read("a\n{fence}{language}\nb\n{fence}\nc") == ["3:b"]
  other = each("text", "python sh", "shell-session", "sh,x", "SH")
  expect lines_read("{fence}{other}\nb\n{fence}\nc\n{fence}\nd") == ["6:d"]
}

test "what opens no block" {
  line = each("``", "~~", "a ```", "```sh```", "``` `", "> ```", "`~~")
  expect lines_read("{line}\na") == []
}

test "tildes can have a backtick after them" { expect lines_read("~~~sh `x`\na") == ["2:a"] }

test "a block closes at a line of only its character, at least as many" {
  expect lines_read("````\na\n{each("````", "`````", "      ```` \t")}\nb") == ["2:a"]
  line = each("```", "~~~~", "````sh", "```` `", "")
  expect lines_read("````\n{line}\nb") == ["2:{line}", "3:b"]
}

test "a fence inside another block is only text" {
  expect lines_read("````markdown\n```sh\na\n```\n````\nb") == []
}

test "a block can be empty, or be left open" {
  expect lines_read(each("", "```", "```\n```", "```\n```\na")) == []
  expect lines_read("```sh\r\na\r\n") == ["2:a"]
}

test "lines lose their fence's indentation" {
  expect lines_read("     ```\n     a\n       b\n c\n```") == ["2:a", "3:  b", "4:c"]
}

test "a help screen is ignored, unless it's the output of a prompt" {
  heading = each("Usage: t", "  usage:", "USAGE:t")
  expect lines_read("```\nt -h\n{heading}") == []
  expect shell_blocks("```\n  $ t -h\n{heading}").map(block => block.has_prompts) == [true]
  expect lines_read("```\n# Usage: t") == ["2:# Usage: t"]
}

test "a prompt is a dollar and a space at the start of a line" {
  line = each("$", "$HOME/t", "t $ a")
  expect shell_blocks("```\n{line}").map(block => block.has_prompts) == [false]
}

test "a list item's marker before an opening fence counts as spaces" {
  lead = each("- ", "* ", "+ ", "1. ", "10) ", "  -   ", "- 2. ", "-\t")
  fence = each("```", "~~~")
  rest = "{fence}{each("", "sh", "text")}\n   a\n        b\n  {fence}\nc\n{fence}\nd"
  expect lines_read(lead + rest) == lines_read(" ".repeat(lead.size) + rest)
}

test "what's no list item's marker" {
  lead = each("-", "1.", "1 ", ". ", ") ", "a. ", "-- ", "1.2. ", "-1. ", "- a ", "- > ")
  expect lines_read("{lead}```sh\na") == []
}

test "a line with a marker never closes a block" {
  line = each("- ```", "1. ```")
  expect lines_read("{each("", "- ")}```\n{line}\nb") == ["2:{line}", "3:b"]
}
