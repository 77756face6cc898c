// Reads a list of example invocations, each written as it would be typed at a shell.
import shlex
import ./quoting { Quoting, blanks, unindented }

// `text` is the example as it was written, on one line and with no prompt.
pub data Example { line_number: Int, text: Text, content: Content }

pub type Content =
  | words(List<Text>)
  | unfinished      // A quote is left open, or an escape is broken.
  | operator(Char)  // A pipe, a redirection or the like, which mustn't pass for an operand.
  | skipped(Skip)   // It's on a page and mentions the program, but can't be checked.

pub type Skip = not_first | needs_shell

pub fn read_all(list: Str) -> List<Example> {
  lines = list.lines()
  var found = List<Example>(), next = 0
  while next < lines.size {
    line_number = next + 1
    var state = State {}, is_open = state.continues_after(without_prompt(lines[next]))
    next += 1
    while is_open and lines.get(next) is some(line) {
      is_open = state.continues_after(line)
      next += 1
    }

    text = trimmed(state.text)
    content = if is_open { Content.unfinished } else { state.content() }
    if content != :words([]) { found.push(Example { line_number, text, content }) }
  }

  found
}

fn without_prompt(line: Str) -> Str {
  text = unindented(line)
  if text == "$" or text.is_blank() { "" } else { text.trim_prefix("$ ") }
}

// Joins the lines of one example, and finds its first operator.
type State {
  quotes: Quoting = Quoting.new(),
  operator: Char? = none,
  text: Text = "",  // The lines so far, joined.
}

const operators = ascii_set("|&;<>()`")

// Reads a line, and returns whether it ends with a backslash that joins it to the next.
fn State.continues_after(edit self, whole: Str) -> Bool {
  line = if @quotes.is_between_words() { unindented(whole) } else { whole }
  for byte in line.bytes {
    if byte == '#' and @quotes.is_between_words() { break }
    if @quotes.read(byte) and operators.has(byte) { @operator = @operator else Char(byte) }
  }

  is_joined = @quotes.end_line()
  @text.add(if is_joined { line[..line.size - 1] } else { line })
  is_joined
}

// A space at the end is kept if it may be escaped.
pub fn trimmed(text: Str) -> Text {
  inner = text.trim_chars(blanks)
  if inner.ends_with("\\") { text } else { inner }
}

fn State.content(self) -> Content {
  if @operator is some(found) { return :operator(found) }
  :words(shlex.split(@text, skip_comments: true) else return :unfinished)
}
