import ./markdown

fn split_text(text: Str) -> Split {
  split(lines.read_all(markdown.shell_blocks("```\n{text}")[0])[0])
}

fn commands_in(text: Str) -> List<Command> {
  :commands(all) = split_text(text) else panic("it can be split")
  all
}

fn words_in(text: Str) -> List<Text> {
  commands_in(text).map(command => command.words.map(word => word.value).join(","))
}

test "a line is split at each separator" {
  separator = each("|", "||", "&&", ";", "&", "|&", ";;")
  gap = each("", " \t")
  all = commands_in("a  'b;' >f{gap}{separator}{gap}c\\ {gap};")
  expect all.map(command => command.text) == ["a  'b;' >f", "c\\ "]
  expect commands_in("a&&>f b").map(command => command.text) == ["a", ">f b"]
}

test "a command knows the line where it starts" {
  expect commands_in("a \\\n b |\n c; d \\\n; e").map(command => command.line_number)
    == [2, 4, 4, 5]
}

test "a redirection is dropped with its target, wherever it is" {
  operator = each(">", ">>", "<", "2>", "12>>", "0<", "2>&", "<&", "&>", "&>>", ">|", "<>")
  dropped = operator + each("f", " f", "'f g'", " <f>", " 1", "-")
  expect words_in(each("{dropped} a b", "a {dropped} b", "a b {dropped}")) == ["a,b"]
}

test "only a whole, bare number belongs to a redirection" {
  expect words_in("a 1>f 2 >f b3>f '4'>f 5&>f \\6>f 7<g>") == ["a,2,b3,4,5,6,7<g>"]
  expect words_in("a>f>g 2>&1>f b") == ["a,b"]
}

test "a placeholder is ordinary text" {
  expect words_in("a <b>... --c=<d>&e <f><g>|h <i j> k") == ["a,<b>...,--c=<d>", "e,<f><g>", "h,j"]
}

test "a redirection with no target is noted" {
  expect commands_in(
    each("a >", "a <f 2>&", "a > >f", "a > 2>f", "a <b> >>; c d")
  )[0].missing_target == '>'
  expect commands_in("a < | b &> ; c >''").map(command => command.missing_target)
    == ['<', '&', none]
}

test "an assignment begins with a bare name" {
  words = commands_in(`A=b _a1= A='b c' 'A'=b A\=b 1A=b =b A-B=c A`)[0].words
  expect words.find_last_where(word => word.is_assignment) == 2
  expect words[..3].all(word => word.is_assignment)
}

test "what only a shell can split" {
  expect split_text(each("a $(b)", "a)", "a `b`", "a <<E", "a <<<b", "a <<b>", "(a 'b", "a ( \\"))
    == :needs_shell
  expect words_in("a '(' \"$(b)\" \\` '<<' < <c> # (") == ["a,(,$(b),`,<<"]
}

test "an unfinished quote or escape spoils its whole line" {
  expect split_text(each("a; b 'c", "a \\", "a >\"f", `a $'\c' | b`, `a $'\'`)) == :unfinished
}
