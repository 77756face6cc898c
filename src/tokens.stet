// The words, brackets, bars and dots that a usage line is made of.
import ./notation { Mention }

pub table Bracket | opener: Str | closer: Str {
  square          | "["         | "]"
  round           | "("         | ")"
  curly           | "\{"        | "}"
}

// How the mark between two alternatives is written: `a|b`, with a space beside it, or `{a,b}`.
pub type Bar = tight | spaced | comma

// Only a usage line has `option` and `joined`. In any other text, each piece is a `word`.
pub type Token =
  | word(Text)
  | option(Text, Frozen<Mention>)      // A word that names an option, or a bundle of them.
  | joined(Text, pieces: List<Token>)  // An operand of several pieces, such as `[HOST]:PORT`.
  | open(Bracket)
  | close(Bracket)
  | bar(Bar)
  | dots

// Returns none if it's a bracket, a bar or dots.
pub fn Token.text(self) -> Str? {
  match self {
    :word(text) | :option(text, _) | :joined(text, _) => text[..]
    :open(_) | :close(_) | :bar(_) | :dots => none
  }
}

pub fn Token.is_word(self) -> Bool { @text() is not none }

// The one word that `line` begins with, or else a group that has one word for each alternative, as
// `(a | b)` and `{a,b}` have. They may be the names of options, or of values.
pub fn leading_words(line: [Token]) -> [Token]? {
  first = try line.first()
  if first.is_word() { return line[..1] }

  :open(bracket) = first else return none
  if bracket is :square { return none }
  for at in 2..line.size by 2 {
    if not line[at - 1].is_word() { return none }
    if line[at] == :close(bracket) { return line[..=at] }
    if line[at] is not :bar(_) { return none }
  }

  none
}
