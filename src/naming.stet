// Finds the options that a usage line's words name, and the tokens after them that name their
// values. Rewriting and parsing both go by this, so they agree on where an option's values end.
import ./catalog { Catalog }
import ./notation { Mention }
import ./options { Spelling }
import ./placeholders { Found, leading_value }
import ./tokens { Token }

// The tokens of an option, or of a group such as `(-m | --message)`, that values may follow.
pub data Names { start: Size, end: Size, spelling: Spelling }

pub fn names_at(line: [Token], start: Size, known: Catalog) -> Names? {
  words = try tokens.leading_words(line[start..])
  spellings = words.filter_map(token => awaiting_values(token, known))
  if spellings.size < words.count(token => token.is_word()) { return none }
  Names { start, end: start + words.size, spelling: spellings[0] }
}

// The option that `token` ends with, if it can take the next word and this one names no value.
fn awaiting_values(token: Token, known: Catalog) -> Spelling? {
  :option(_, mention) = token else return none
  bundle = split_bundle(mention, known)
  last = try known.find(bundle.last())
  takes_words = last.takes is :value or last.further.spare is not none
  if takes_words and not bundle.has_placeholder { last } else { none }
}

// The placeholders that follow the names in `line`, and stand for their values.
pub fn Names.values_in(self, line: [Token]) -> List<Found> {
  var found = List<Found>(), at = @end
  while found.size < @spelling.least() and leading_value(line[at..]) is some(value) {
    at += value.size
    found.push(value)
  }

  // A line may leave out the brackets of `-n [N]`, but an operand may follow `-n` too.
  spare = @spelling.further.spare else return found
  if leading_value(line[at..]) is some(value)
      and (value.placeholder.is_like(spare.placeholder)
        or (at == @end and is_alone(line, @start, at + value.size))) {
    at += value.size
    found.push(value)
    if not spare.is_repeated { return found }
  }

  // It may call the value by another name.
  last = placeholders.leading_spare(line[at..]) else return found
  is_options = placeholders.looks_like_options(last, line[at..])
  if last.placeholder.is_like(spare.placeholder)
      or (last.is_repeated == spare.is_repeated and not is_options) {
    found.push(last)
  }

  found
}

// `has_placeholder` says that the word goes on to name the last option's value.
pub data Bundle { names: List<Text>, has_placeholder: Bool }

pub fn Bundle.last(self) -> Text { @names.last() else panic("a mention has a name") }

pub fn split_bundle(mention: Mention, known: Catalog) -> Bundle {
  has_placeholder = mention.takes is not :nothing
  if mention.is_long() { return Bundle { names: [mention.name], has_placeholder } }

  var names = List<Text>(), rest = mention.name[1..]
  while rest.next_char() is some(letter) {
    names.push("-{letter}")
    if known.find("-{letter}") is some(found) and found.takes is not :nothing { break }
  }

  Bundle { names, has_placeholder: has_placeholder or not rest.is_empty() }
}

pub fn spelling_of(name: Str, known: Catalog) -> Spelling {
  known.find(name) else panic("a usage line's options are declared before they're used")
}

// Whether the tokens from `start` to `end` are all of a group, or of one of its alternatives.
pub fn is_alone(line: [Token], start: Int, end: Int) -> Bool {
  line.get(start - 1) is some(:open(_) | :bar(_)) and line.get(end) is some(:close(_) | :bar(_))
}
