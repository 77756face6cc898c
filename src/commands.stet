// Splits a line into commands, and each command into the words that a shell would pass on.
import shlex
import ./lines { Line }
import ./quoting { blanks, word_ends }

// `text` is the command as it was written, and `words` leaves out its redirections.
pub data Command {
  line_number: Int,
  text: Text,
  words: List<Word>,
  missing_target: Char?,  // The operator of the first redirection that has no target.
}

pub data Word { value: Text, is_assignment: Bool }

pub type Split =
  | commands(List<Command>)
  | needs_shell  // It has a parenthesis, a backtick or a `<<`.
  | unfinished   // A quote is left open, or an escape is broken.

const grouping = ascii_set("()`")

pub fn split(line: Line) -> Split {
  if line.shape.find_in(grouping) is not none or line.shape.contains("<<") { return :needs_shell }
  if line.is_cut_off { return :unfinished }

  var found = List<Command>()
  for run in tokens_of(line.shape).split_where(token => token.kind is :separator) {
    if not run.is_empty() { found.push(read_command(line, run) else return :unfinished) }
  }

  :commands(found)
}

// Returns none if a word is unfinished.
fn read_command(line: Line, tokens: [Token]) -> Command? {
  var words = List<Word>(), missing_target: Char? = none
  for index, token in tokens {
    written = line.text[token.start..token.end]
    if token.kind is :redirection {
      if tokens.get(index + 1)?.kind is not some(:word) {
        missing_target = missing_target else Char(written[written.skip(0, digits)])
      }

      continue
    }

    [value] = try shlex.split(written) else panic("a word has no bare blank")
    if tokens.get(index - 1)?.kind is not some(:redirection) {
      words.push(Word { value, is_assignment: is_assignment(written) })
    }
  }

  start = tokens[0].start
  text = line.text[start..tokens[tokens.size - 1].end]
  Command { line_number: line.number_at(start), text, words, missing_target }
}

const digits = ascii_set("0123456789")
const in_variable = ascii_set_where(c => c is 'a'..='z' | 'A'..='Z' | '0'..='9' | '_')

fn is_assignment(written: Str) -> Bool {
  size = written.skip(0, in_variable)
  size > 0 and not digits.has(written[0]) and written.get(size) == '='
}

type Kind = word | redirection | separator
data Token { kind: Kind, start: Size, end: Size }

fn tokens_of(shape: [u8]) -> List<Token> {
  // Nothing but blanks is left out, and nothing is in two tokens.
  claim every at, byte in shape {
    blanks.has(byte) or any token in result { token.start <= at < token.end }
  }

  claim every j in 0..result.size {
    every i in 0..j { result[i].end <= result[j].start }
  }

  var found = List<Token>(), at = shape.skip(0, blanks)
  while at < shape.size {
    token = token_at(shape, at, found.last())
    found.push(token)
    at = shape.skip(token.end, blanks)
  }

  found
}

// Each comes before any that it begins with.
const redirections: List<Text> = ["&>>", "&>", ">>", ">&", ">|", ">", "<&", "<>", "<"]

fn token_at(shape: [u8], start: Size, previous: Token?) -> Token {
  // A number belongs to the `<` or `>` that it touches, unless it's a target, as in `2>&1>f`.
  is_target = previous is some(token) and token.kind is :redirection and shape[token.end - 1] == '&'
  after_number = shape.skip(start, digits)
  at = if not is_target and shape.get(after_number) is some('<' | '>') {
    after_number
  } else {
    start
  }

  rest = shape[at..]
  if not word_ends.has(rest[0]) {
    return Token { kind: :word, start, end: at + rest.find_in_or_end(word_ends) }
  }

  if redirections.first_where(one => rest.starts_with(one)) is some(operator) {
    return Token { kind: :redirection, start, end: at + operator.size }
  }

  Token { kind: :separator, start, end: at + if rest.starts_with("&&") { 2 } else { 1 } }
}
