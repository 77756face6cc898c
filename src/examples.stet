// Reads a list of example invocations, each written as it would be typed at a shell.
import shlex

// `text` is the example as it was written, on one line and with no prompt.
pub data Example { line_number: Int, text: Text, content: Content }

pub type Content =
  | words(List<Text>)
  | unfinished      // A quote is left open, or an escape is broken.
  | operator(Char)  // A pipe, a redirection or the like, which mustn't pass for an operand.

pub fn read_all(list: Str) -> List<Example> {
  lines = list.lines()
  var found = List<Example>(), next = 0
  while next < lines.size {
    line_number = next + 1
    var state = State {}, is_open = state.continues_after(without_prompt(lines[next]))
    next += 1
    while is_open and lines.get(next) is some(line) {
      is_open = state.continues_after(line)
      next += 1
    }

    text = state.whole_text()
    content = if is_open { Content.unfinished } else { state.content() }
    if content != :words([]) { found.push(Example { line_number, text, content }) }
  }

  found
}

fn without_prompt(line: Str) -> Str {
  text = unindented(line)
  if text == "$" or text.is_blank() { "" } else { text.trim_prefix("$ ") }
}

const blanks = ascii_set(" \t\r")  // What shlex splits words at.

fn unindented(line: Str) -> Str { line[line.skip(0, blanks)..] }

// `escaping` is bash's $'…'.
type Quote = outside | single | double | escaping

// Joins the lines of one example. shlex takes the quotes away, so this also finds what only counts
// when it isn't quoted.
type State {
  quote: Quote = :outside,
  operator: Char? = none,
  previous: u8 = ' ',  // It's a backslash after any escaped character.
  text: Text = "",     // The lines so far, joined.
}

fn State.is_between_words(self) -> Bool { @quote is :outside and blanks.has(@previous) }

const operators = ascii_set("|&;<>()`")

// Reads a line, and returns whether it ends with a backslash that joins it to the next.
fn State.continues_after(edit self, whole: Str) -> Bool {
  line = if @is_between_words() { unindented(whole) } else { whole }
  var is_escaped = false
  for byte in line.bytes {
    if is_escaped {
      is_escaped = false
      @previous = '\\'
      continue
    }

    match (@quote, byte) {
      (:single | :escaping, '\'') | (:double, '"') => @quote = :outside
      (:single, _) => {}
      (_, '\\') => {
        is_escaped = true
        continue
      }
      (:outside, '\'') => @quote = if @previous == '$' { :escaping } else { :single }
      (:outside, '"') => @quote = :double
      (:outside, '#') if @is_between_words() => break
      (:outside, _) if operators.has(byte) => @operator = @operator else Char(byte)
      else => {}
    }

    @previous = byte
  }

  @text.add(if is_escaped { line[..line.size - 1] } else { line })
  is_escaped
}

// A space at the end is kept if it may be escaped.
fn State.whole_text(self) -> Text {
  trimmed = @text.trim_chars(blanks)
  if trimmed.ends_with("\\") { @text } else { trimmed }
}

fn State.content(self) -> Content {
  if @operator is some(found) { return :operator(found) }
  :words(shlex.split(@text, skip_comments: true) else return :unfinished)
}
