// What a help screen writes in place of an option's value: a name for it, or a list of the values
// that it can have. Every list is recognized here, and is kept as a `ValueList` from then on.
import ./notation
import ./options { Further, Spare, Takes }
import ./splitting { Source }
import ./tokens { Token }

// A list is shared, since a `Spelling` that holds one is copied for each option of an example.
pub type Placeholder = name(Text) | list(Frozen<ValueList>)

// It has two values or more.
pub data ValueList {
  values: List<Text>,
  is_literal: Bool,  // It has braces and commas, so a value in capitals is just itself.
}

// Whether it allows any value, as `(auto|N)` and `{auto,<n>}` do.
pub fn ValueList.is_open(self) -> Bool {
  @values.any(value => if @is_literal { value.has('<') } else { notation.is_placeholder(value) })
}

fn ValueList.has_option(self) -> Bool { @values.any(value => options.is_written_as_option(value)) }

// Whether they have the same name or the same values, however those are punctuated.
pub fn Placeholder.is_like(self, other: Placeholder) -> Bool {
  if self is :list(own) and other is :list(list) {
    own.values == list.values
  } else {
    self == other
  }
}

// Whether it could be just one value, as the `slash` of `--style=slash` is.
pub fn Placeholder.is_plain(self) -> Bool {
  self is :name(name) and not notation.is_placeholder(name)
}

// How a report shows it.
pub fn Placeholder.label(self) -> Text {
  match self {
    :name(name) => name
    :list(list) if list.is_literal => "\{{list.values.join(",")}}"
    :list(list) => "({list.values.join("|")})"
  }
}

// A placeholder that some tokens begin with.
pub data Found {
  placeholder: Placeholder,
  size: Size,                 // How many tokens it spans.
  is_repeated: Bool = false,  // Dots are among those, as in `[F ...]` and `(a|b...)`.
}

// `written` is one word, or several with the bars between them and any brackets around them.
fn found_in(written: [Token]) -> Found {
  var values = written.filter_map(token => token.text().map(text => "{text}"))
  if values.size == 1 {
    return Found { placeholder: :name(values.remove(0)), size: written.size }
  }

  is_literal = written[0] is :open(:curly) and written.has(:bar(:comma))
  Found { placeholder: :list(Frozen.of(ValueList { values, is_literal })), size: written.size }
}

// One word, or a list in brackets such as `(a | b)`.
fn leading_words(line: [Token]) -> Found? { found_in(try tokens.leading_words(line)) }

// A list with no brackets of its own, such as `a|b`.
fn leading_bare_list(line: [Token]) -> Found? {
  size = line.find_where(token => not token.is_word() and token is not :bar(:tight)) else line.size
  if size < 3 or size % 2 == 0 { return none }
  for at, token in line[..size] {
    if token.is_word() != (at % 2 == 0) { return none }
  }

  found_in(line[..size])
}

// The list that one word is, as `auto|never` and `{a,b}` are, if it has no option. The word may go
// on with dots, or close the brackets that it's in.
fn whole_word_list(word: [Token]) -> Found? {
  found = try (leading_bare_list(word) else leading_words(word))
  is_whole = word.get(found.size) is none | some(:close(_) | :dots)
  if is_whole and found.lists_no_option() { found } else { none }
}

// A list that has its dots inside its parentheses, as `(a|b...)` has.
fn leading_dotted_list(line: [Token]) -> Found? {
  [:open(:round), ..] = line else return none
  found = try leading_bare_list(line[1..])
  [:dots, :close(:round), ..] = line[1 + found.size..] else return none
  if not found.lists_no_option() { return none }
  Found { ..found, size: found.size + 3, is_repeated: true }
}

fn Found.lists_no_option(self) -> Bool { @placeholder is :list(list) and not list.has_option() }

// The list at `at` in a usage line, which would be alternatives if no option came before it.
pub fn list_at(source: Source, at: Size) -> Found? {
  whole_word_list(source.word_at(at)) else leading_dotted_list(source.tokens[at..])
}

// The first tokens of a usage line, if they could name a value: one word, or a list in brackets.
pub fn leading_value(line: [Token]) -> Found? {
  first = try line.first()
  if first.is_word() and not can_name_value(first) { none } else { leading_words(line) }
}

// A single `-` isn't an option, but it doesn't name a value either. In a usage line it stands for
// itself, so the `-` of `[-v -]` is a word that the example has to give.
pub fn can_name_value(token: Token) -> Bool {
  token.text() is some(word) and not word.starts_with("-")
}

// A list in brackets, or a name such as `N` or `<n>`. `=WHEN` is half of a word.
fn leading_placeholder(line: [Token]) -> Found? {
  found = try leading_words(line)
  :name(word) = found.placeholder else return found
  is_whole = found.size == 1 and not word.starts_with("-") and not word.starts_with("=")
  if is_whole and notation.is_placeholder(word) { found } else { none }
}

// The `[N]` or `[F ...]` that `line` begins with. Older Pythons write the second as `[F [F ...]]`,
// and Click writes a list of values as `[a|b]`.
pub fn leading_spare(line: [Token]) -> Found? {
  [:open(:square), ..] = line else return none
  first = try (leading_bare_list(line[1..]) else leading_placeholder(line[1..]))
  written = line[1..1 + first.size]
  close = [Token.close(:square)].list()
  nested = [Token.open(:square)].list() + written + [Token.dots] + close + close
  endings = [close, [Token.dots].list() + close, nested]
  ending = try endings.first_where(one => line[1 + first.size..].starts_with(one))
  Found { ..first, size: 1 + first.size + ending.size, is_repeated: ending.has(:dots) }
}

// Whether the spare that `line` begins with could be options too, as `[options]` and `[-a|-b]` can.
pub fn looks_like_options(spare: Found, line: [Token]) -> Bool {
  match spare.placeholder {
    :name(name) => notation.means_options(name)
    :list(list) => line[1].is_word() and list.has_option()
  }
}

// Reads the value in an option's own word. A list there needs brackets, as in `--as=(json|text)`.
pub fn read_attached(text: Str) -> Placeholder {
  if not text.has('(') and not text.has('{') { return :name(text) }
  pieces = splitting.split(text, 0) catch _ { return :name(text) }  // It's just an odd name, then.
  of_pieces(pieces) else :name(text)
}

// Returns none unless the pieces are just one word, or one list in brackets.
pub fn of_pieces(pieces: [Token]) -> Placeholder? {
  found = try leading_words(pieces)
  if found.size == pieces.size { found.placeholder } else { none }
}

// Reads the word after a name in a description, where a list needs no brackets.
pub fn read_apart(word: Str) -> Placeholder {
  pieces = splitting.split(word, 0) catch _ { return :name(word) }
  if whole_word_list(pieces) is some(found) and found.size == pieces.size {
    return found.placeholder
  }

  of_pieces(pieces) else :name(word)
}

// The placeholders after an option's name in a description, and the words that they have it take.
pub data Values { placeholders: List<Placeholder>, takes: Takes, further: Further }

// Reads the words after a name in a description, if they're all placeholders, as `W H [D ...]` are.
pub fn read_values(words: [Text]) -> Values? {
  // A bare list gets its parentheses before the words are split. As tokens they'd come too late for
  // `KEY=( a|b)`, where they're inside a piece and move its end.
  grouped = words.map(word => if is_bare_list(word) { "({word})" } else { word })
  line = splitting.split(grouped.join(" "), 0) catch _ { return none }
  var placeholders = List<Placeholder>(), at = 0
  while leading_placeholder(line[at..]) is some(needed) {
    placeholders.push(needed.placeholder)
    at += needed.size
  }

  takes: Takes = if placeholders.is_empty() { :optional_value } else { :value }
  var further = Further { needed: max(placeholders.size - 1, 0) }
  if leading_spare(line[at..]) is some(last) {
    further.spare = Spare { placeholder: last.placeholder, is_repeated: last.is_repeated }
    placeholders.push(last.placeholder)
    at += last.size
  }

  if placeholders.is_empty() or at < line.size { return none }
  Values { placeholders, takes, further }
}

fn is_bare_list(word: Str) -> Bool {
  if not word.has('|') { return false }
  pieces = splitting.split(word, 0) catch _ { return false }
  pieces is [:word(_), ..] and whole_word_list(pieces) is not none
}
