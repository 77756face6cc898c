fn lines_in(block: Str) -> List<Line> { read_all(markdown.shell_blocks("```\n{block}")[0]) }

fn texts(block: Str) -> List<Text> { lines_in(block).map(line => "{line.text.trim()}") }

fn shape_of(line: Str) -> Text { lines_in(line)[0].shape.utf8_lossy() }

test "a block with no prompt is all commands" {
  expect texts("a\n\n  # it's b \\\n\tc # d |\ne#f") == ["a", "c", "e#f"]
}

test "a block with prompts has output, which joins nothing" {
  expect texts("a\n  $ b\nit's |\n$ c\nd \\\n$ e\n$\n$ # f") == ["b", "c", "e"]
}

test "a backslash joins lines as in a list" {
  expect texts("$ a \\\n    b\\\nc\\\n  d \\\n$ e\nf") == ["a bc  d $ e"]
  expect texts("a \"b \\\n  c\"\nd 'e \\\nf \\\\\ng") == ["a \"b   c\"", `d 'e \`, `f \\`, "g"]
}

test "an operator joins lines by one space" {
  operator = each("|", "||", "&&")
  gap = each("\n", "  \t\n   ", " # why\n", "\n\n# why\n", "\n$ ", " \\\n\n")
  expect texts("$ a{operator}{gap}b\nc") == ["a{operator} b"]
}

test "what joins nothing" {
  line = each("a &", "a;", `a \|`, "a '|", "a \"&&", "a >|", "a & &")
  expect texts("{line}\nb") == [line, "b"]
}

test "only a backslash is cut off by the end of the block" {
  expect lines_in("a \\\n```\nb").map(line => line.is_cut_off) == [true]
  expect lines_in(each("a |\n```\nb", "a \\\n\n")).map(line => line.is_cut_off) == [false]
}

test "a comment can follow an operator, but not a placeholder" {
  expect texts("a;# b\na <b>#c\na \\;#b\na $(b)#c") == ["a;", "a <b>#c", `a \;#b`, "a $(b)#c"]
}

test "each word knows its line" {
  [line] = lines_in("\\\n a |  \\\n\n# c\n b \\\n c") else panic("it's one line")
  expect line.text == "a | b c"
  expect [0, 2, 4, 6].map(at => line.number_at(at)) == [3, 3, 6, 7]
}

test "quotes and placeholders hide their operators" {
  expect shape_of(`a "|" \; <b-1/c_d.e>>f --g=<é>`) == "a ''' '' '''''''''''>f --g=''''"
  plain = each("<>", "<a b>", "<a=b>", "<<a>", "a>", "<→>", "<a")
  expect shape_of(plain) == plain
  expect shape_of(`\<a> <'a'> <a\>`) == "''a> <'''> <a''"
}
