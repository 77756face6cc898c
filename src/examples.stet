// Reads a list of example invocations, each written as it would be typed at a shell.
import shlex

// `text` is the example as it was written, on one line and with no prompt.
pub data Example { line_number: Int, text: Text, content: Content }

pub type Content =
  | words(List<Text>)
  | unfinished      // A quote is left open, or an escape is broken.
  | operator(Char)  // A pipe, a redirection or the like, which mustn't pass for an operand.

pub fn read_all(list: Str) -> List<Example> {
  lines = list.lines()
  var found = List<Example>(), next = 0
  while next < lines.size {
    line_number = next + 1
    var pieces = List<Str>(), state = State {}
    while lines.get(next) is some(line) {
      piece = if pieces.is_empty() { without_prompt(line) } else { line }
      pieces.push(piece)
      next += 1
      if not state.continues_after(piece) { break }
    }

    text = pieces.map(piece => "{piece.trim_suffix("\\").trim()}").join(" ")
    content = state.content_of(pieces.map(piece => "{piece}").join("\n"))
    if content != :words([]) { found.push(Example { line_number, text, content }) }
  }

  found
}

fn without_prompt(line: Str) -> Str {
  text = line.trim_start()
  if text == "$" { "" } else { text.trim_prefix("$ ") }
}

// `escaping` is bash's $'…'.
type Quote = outside | single | double | escaping

// shlex takes the quotes away, so this finds what only counts when it isn't quoted.
type State { quote: Quote = :outside, operator: Char? = none }

const operators = ascii_set("|&;<>()`")

// Reads a line, and returns whether it ends with a backslash that joins it to the next.
fn State.continues_after(edit self, line: [u8]) -> Bool {
  var is_escaped = false, previous: u8 = ' '
  for byte in line {
    if is_escaped {
      is_escaped = false
      previous = '\\'
      continue
    }

    match (@quote, byte) {
      (:single | :escaping, '\'') | (:double, '"') => @quote = :outside
      (:single, _) => {}
      (_, '\\') => is_escaped = true
      (:outside, '\'') => @quote = if previous == '$' { :escaping } else { :single }
      (:outside, '"') => @quote = :double
      (:outside, '#') if previous.is_space() => return false
      (:outside, _) if operators.has(byte) => @operator = @operator else Char(byte)
      else => {}
    }

    previous = byte
  }

  is_escaped
}

fn State.content_of(self, command: Str) -> Content {
  if @operator is some(found) { return :operator(found) }
  :words(shlex.split(command, skip_comments: true) else return :unfinished)
}
