// The words, brackets, bars and dots that a usage line is made of.
import ./notation { Mention }
import ./options
import ./splitting

pub table Bracket | opener: Str | closer: Str {
  square          | "["         | "]"
  round           | "("         | ")"
  curly           | "\{"        | "}"
}

// How the mark between two alternatives is written: `a|b`, with a space beside it, or `{a,b}`.
pub type Bar = tight | spaced | comma

// Only a usage line has `option` and `joined`. In any other text, each piece is a `word`.
pub type Token =
  | word(Text)
  | option(Text, Frozen<Mention>)      // A word that names an option, or a bundle of them.
  | joined(Text, pieces: List<Token>)  // An operand of several pieces, such as `[HOST]:PORT`.
  | open(Bracket)
  | close(Bracket)
  | bar(Bar)
  | dots

// Returns none if it's a bracket, a bar or dots.
pub fn Token.text(self) -> Str? {
  match self {
    :word(text) | :option(text, _) | :joined(text, _) => text[..]
    :open(_) | :close(_) | :bar(_) | :dots => none
  }
}

pub fn Token.is_word(self) -> Bool { @text() is not none }

// One word, or the words of a group such as `(a | b)`.
pub data Words {
  all: List<Text>,
  size: Size,                // How many tokens they span.
  is_literal: Bool = false,  // They have braces and commas, so a value in capitals is just itself.
}

// The words of a group such as `(a | b)` or `{a,b}`, if `line` begins with one.
pub fn listed_words(line: [Token]) -> Words? {
  [:open(bracket), ..] = line else return none
  if bracket is :square { return none }

  var all = List<Text>()
  for pair in line[1..].chunks(2) {
    [word, mark] = pair else return none
    all.push(try word.text())
    if mark == :close(bracket) {
      size = 2 * all.size + 1
      return Words { all, size, is_literal: bracket is :curly and line[..size].has(:bar(:comma)) }
    }

    if mark is not :bar(_) { return none }
  }

  none
}

pub fn leading_words(line: [Token]) -> Words? {
  word = line.first()?.text() else return listed_words(line)
  Words { all: [word], size: 1 }
}

// Writes them as a group of one word, which means the same.
pub fn Words.text(self) -> Text {
  if @is_literal { "\{{@all.join(",")}}" } else { "({@all.join("|")})" }
}

// The words of a list with no brackets of its own, such as `a|b`, if `line` begins with one.
pub fn leading_bare_list(line: [Token]) -> Words? {
  size = line.find_where(token => not token.is_word() and token is not :bar(:tight)) else line.size
  all = try listed_words(in_parentheses(line[..size]))?.all
  if all.size < 2 { none } else { Words { all, size } }
}

// The `a|b` of `(a|b...)`, if `line` begins with that.
pub fn list_before_dots(line: [Token]) -> WordList? {
  [:open(:round), ..] = line else return none
  values = try leading_bare_list(line[1..])
  [:dots, :close(:round), ..] = line[1 + values.size..] else return none
  if has_option(values.all) { return none }
  WordList { values, tokens: line[1..1 + values.size].list() }
}

pub fn has_option(words: [Text]) -> Bool { words.any(word => options.is_written_as_option(word)) }

// A word that may list an option's values, as `auto|never` and `{a,b}` may.
pub data WordList { values: Words, tokens: List<Token> }

pub fn read_word_list(word: Str) -> WordList? {
  as_word_list(splitting.split(word, 0) catch _ { return none })
}

// `found` has the tokens of one word, which may go on to close the brackets that it's in.
pub fn as_word_list(found: [Token]) -> WordList? {
  values = try (leading_bare_list(found) else leading_words(found))
  is_whole = found.get(values.size) is none | some(:close(_) | :dots)
  if values.all.size < 2 or has_option(values.all) or not is_whole { return none }
  WordList { values, tokens: found[..values.size].list() }
}

fn in_parentheses(inside: [Token]) -> List<Token> {
  [Token.open(:round)].list() + inside + [Token.close(:round)]
}

// Its tokens, as a group.
pub fn WordList.group(self) -> List<Token> {
  if @tokens[0] is :open(_) { @tokens } else { in_parentheses(@tokens) }
}
