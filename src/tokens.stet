// Splits a usage line into words, brackets, bars and dots.
import scan
import ./options
import ./problem { Problem }

pub table Bracket | opener: Str | closer: Str {
  square          | "["         | "]"
  round           | "("         | ")"
  curly           | "\{"        | "}"
}

// How the mark between two alternatives is written: `a|b`, with a space beside it, or `{a,b}`.
pub type Bar = tight | spaced | comma

pub type Token = word(Text) | open(Bracket) | close(Bracket) | bar(Bar) | dots

// A token, and the bytes of its line that it spans.
pub data Located { token: Token, start: Size, end: Size }

pub fn split(line: Str, line_number: Int) -> List<Token> {
  locate(line, line_number).map(one => one.token)
}

pub fn locate(line: Str, line_number: Int) -> List<Located> {
  var input = scan.new(line), found = List<Located>(), open_braces = 0
  while input.skip_to_token() is not none {
    start = input.offset()
    if eat_mark(edit input, line) is some(mark) {
      if mark is :open(:curly) { open_braces += 1 }
      if mark is :close(:curly) { open_braces -= 1 }
      found.push(Located { token: mark, start, end: input.offset() })
      continue
    }

    size = word_size(input.rest, open_braces > 0) catch Unclosed(unclosed) {
      fail Problem { line_number, message: "a {unclosed.opener} is never closed" }
    }

    word = input.rest[..size]
    found.push(Located { token: :word(word), start, end: start + size })
    _ = input.eat(word)
  }

  found
}

// One word, or the words of a group such as `(a | b)`.
pub data Words {
  all: List<Text>,
  size: Size,                // How many tokens they span.
  is_literal: Bool = false,  // They have braces and commas, so a value in capitals is just itself.
}

// The words of a group such as `(a | b)` or `{a,b}`, if `line` begins with one.
pub fn listed_words(line: [Token]) -> Words? {
  [:open(bracket), ..] = line else return none
  if bracket is :square { return none }

  var all = List<Text>()
  for pair in line[1..].chunks(2) {
    [:word(word), mark] = pair else return none
    all.push(word)
    if mark == :close(bracket) {
      size = 2 * all.size + 1
      return Words { all, size, is_literal: bracket is :curly and line[..size].has(:bar(:comma)) }
    }

    if mark is not :bar(_) { return none }
  }

  none
}

pub fn leading_words(line: [Token]) -> Words? {
  if line is [:word(word), ..] { Words { all: [word], size: 1 } } else { listed_words(line) }
}

// Writes them as a group of one word, which means the same.
pub fn Words.text(self) -> Text {
  if @is_literal { "\{{@all.join(",")}}" } else { "({@all.join("|")})" }
}

// The words of a list with no brackets of its own, such as `a|b`, if `line` begins with one.
pub fn leading_bare_list(line: [Token]) -> Words? {
  size = line.find_where(token => token is not :word(_) | :bar(:tight)) else line.size
  all = try listed_words(in_parentheses(line[..size]))?.all
  if all.size < 2 { none } else { Words { all, size } }
}

// The `a|b` of `(a|b...)`, if `line` begins with that.
pub fn list_before_dots(line: [Token]) -> WordList? {
  [:open(:round), ..] = line else return none
  values = try leading_bare_list(line[1..])
  [:dots, :close(:round), ..] = line[1 + values.size..] else return none
  if has_option(values.all) { return none }
  WordList { values, tokens: line[1..1 + values.size].list() }
}

pub fn has_option(words: [Text]) -> Bool { words.any(word => options.is_written_as_option(word)) }

// A word that may list an option's values, as `auto|never` and `{a,b}` may.
pub data WordList { values: Words, tokens: List<Token> }

pub fn read_word_list(word: Str) -> WordList? {
  as_word_list(split(word, 0) catch _ { return none })
}

// `found` has the tokens of one word, which may go on to close the brackets that it's in.
fn as_word_list(found: [Token]) -> WordList? {
  values = try (leading_bare_list(found) else leading_words(found))
  is_whole = found.get(values.size) is none | some(:close(_) | :dots)
  if values.all.size < 2 or has_option(values.all) or not is_whole { return none }
  WordList { values, tokens: found[..values.size].list() }
}

fn in_parentheses(inside: [Token]) -> List<Token> {
  [Token.open(:round)].list() + inside + [Token.close(:round)]
}

// Its tokens, as a group.
pub fn WordList.group(self) -> List<Token> {
  if @tokens[0] is :open(_) { @tokens } else { in_parentheses(@tokens) }
}

// The lists that follow a space in `line`, by the index of their first token.
pub fn find_word_lists(line: Str, located: [Located]) -> Map<Size, WordList> {
  var found = Map<Size, WordList>()
  for index, first in located {
    if line.get(first.start - 1) != ' ' { continue }
    end = first.start + line[first.start..].find_or_end(' ')
    rest = located[index..]
    word = rest[..rest.partition_point(one => one.end <= end)].map(one => one.token)
    if as_word_list(word) is some(list) { found[index] = list }
  }

  found
}

pub fn has_space_beside(line: Str, at: Int) -> Bool {
  [at - 1, at + 1].any(side => line.get(side) is some(byte) and byte.is_space())
}

fn eat_mark(edit input: scan.Scanner, line: Str) -> Token? {
  if input.eat("...") or input.eat("…") or input.eat("[...]") { return :dots }
  if input.eat(",") { return :bar(:comma) }
  if input.eat("|") {
    return :bar(if has_space_beside(line, input.offset() - 1) { :spaced } else { :tight })
  }

  if starts_with_optional_part(input.rest) { return none }
  for bracket in Bracket.all {
    if input.eat(bracket.opener) { return :open(bracket) }
    if input.eat(bracket.closer) { return :close(bracket) }
  }

  none
}

// `[user@]host` is one word.
fn starts_with_optional_part(text: Str) -> Bool {
  if not opens_part_of_word(text) { return false }
  size = group_size(text, '[', ']') catch _ { return false }
  text.get(size) is some(next) and (next.is_letter() or next == '<') and not has_gap(text[..size])
}

// A space in angle brackets, as in `<user name>`, doesn't separate words.
fn has_gap(text: Str) -> Bool { text.split('>').any(piece => piece.cut('<').0.has(' ')) }

// A bracket that touches a word is part of it, as in `NAME[:TAG]`, unless it holds options or dots.
fn opens_part_of_word(text: [u8]) -> Bool {
  text.starts_with("[") and not text.starts_with("[-") and not text.starts_with("[...]")
}

data Unclosed { opener: Char }

fn word_size(text: [u8], is_in_braces: Bool) -> Size {
  var size = 0, is_in_list = false
  while text.get(size) is some(byte) {
    word = text[..size]
    rest = text[size..]
    if byte.is_space() { break }

    // The dots of `MODE[,MODE]...` and `TAG,...` make one word longer, and don't repeat it.
    if dots_size(rest) is some(dots) {
      return if is_in_list { size + dots } else { size }
    }

    is_in_list = rest.starts_with(",") or rest.starts_with("[,")
    size += match byte {
      '<' => group_size(rest, '<', '>')
      '[' if opens_part_of_word(rest) => group_size(rest, '[', ']')
      '(' if word.ends_with("=") => group_size(rest, '(', ')')
      '{' if word.ends_with("=") => group_size(rest, '{', '}')
      '[' | ']' | '(' | ')' | '{' | '}' | '|' => break
      ',' if is_in_braces or (word.starts_with("-") and not word.has('=')) => break
      else => 1
    }
  }

  size
}

fn dots_size(text: [u8]) -> Size? {
  if text.starts_with("...") { "...".size } else if text.starts_with("…") { "…".size } else { none }
}

// The size of the group that `text` begins with, up to and including its closer.
fn group_size(text: [u8], opener: Ascii, closer: Ascii) -> Size {
  var depth = 0
  for at, byte in text {
    if byte == opener { depth += 1 }
    if byte == closer { depth -= 1 }
    if depth == 0 { return at + 1 }
  }

  fail Unclosed { opener: Char(opener) }
}
