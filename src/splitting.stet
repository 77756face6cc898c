// Splits text into tokens. No other module decides where a usage line's word ends.
//
// Any text is first cut into pieces, which keep the brackets that are plainly part of a word, as in
// `NAME[:TAG]` and `[user@]host`. The value in an option's word and the values in a description are
// read from those. Only a usage line goes on to join pieces, as in `[HOST]:PORT`.
import scan
import ./notation
import ./problem { Problem }
import ./tokens { Bracket, Token }

// A usage line as it's written, after the program's name.
pub type Source {
  pub readonly line_number: Int,
  pub readonly tokens: List<Token>,
  word_sizes: Map<Size, Size>,  // How many tokens come before the next space, by the first's index.
}

pub fn Source.new(line: Str, line_number: Int) -> Source {
  words = locate_words(line, line_number)
  barred = barred_words(line, words)
  located = with_parentheses(words, barred)
  word_sizes = sizes_of_words(line, located)
  Source { line_number, tokens: tokens_of(located), word_sizes }
}

// The tokens from `index` to the next space. It's empty unless a space comes before them too.
pub fn Source.word_at(self, index: Size) -> [Token] {
  size = @word_sizes.get(index) else return []
  @tokens[index..index + size]
}

// The tokens of what may be a usage line, with no parentheses added to them.
pub fn split_words(line: Str) -> List<Token> { tokens_of(locate_words(line, 0)) }

// Splits text into pieces, and joins none of them.
pub fn split(line: Str, line_number: Int) -> List<Token> { tokens_of(locate(line, line_number)) }

// A token, and the bytes of its line that it spans.
data Located { token: Token, start: Size, end: Size }

fn tokens_of(take located: List<Located>) -> List<Token> {
  var found = List<Token>()
  for one in take located { found.push(take one.token) }
  found
}

fn locate_words(line: Str, line_number: Int) -> List<Located> {
  var located = locate(line, line_number)
  for edit one in located {
    if one.token is :word(word) and notation.read_mention(word) is some(mention) {
      one.token = :option(word, Frozen.of(mention))
    }
  }

  join_operands(line, located)
}

fn locate(line: Str, line_number: Int) -> List<Located> {
  var input = scan.new(line), found = List<Located>(), open_braces = 0
  while input.skip_to_token() is not none {
    start = input.offset()
    if eat_mark(edit input, line) is some(mark) {
      if mark is :open(:curly) { open_braces += 1 }
      if mark is :close(:curly) { open_braces -= 1 }
      found.push(Located { token: mark, start, end: input.offset() })
      continue
    }

    size = piece_size(input.rest, open_braces > 0) catch Unclosed(unclosed) {
      fail Problem { line_number, message: "a {unclosed.opener} is never closed" }
    }

    word = input.rest[..size]
    found.push(Located { token: :word(word), start, end: start + size })
    _ = input.eat(word)
  }

  found
}

fn has_space_beside(line: Str, at: Int) -> Bool {
  [at - 1, at + 1].any(side => line.get(side) is some(byte) and byte.is_space())
}

fn eat_mark(edit input: scan.Scanner, line: Str) -> Token? {
  if input.eat("...") or input.eat("…") or input.eat("[...]") { return :dots }
  if input.eat(",") { return :bar(:comma) }
  if input.eat("|") {
    return :bar(if has_space_beside(line, input.offset() - 1) { :spaced } else { :tight })
  }

  if starts_with_optional_part(input.rest) { return none }
  for bracket in Bracket.all {
    if input.eat(bracket.opener) { return :open(bracket) }
    if input.eat(bracket.closer) { return :close(bracket) }
  }

  none
}

// `[user@]host` is one word.
fn starts_with_optional_part(text: Str) -> Bool {
  if not opens_part_of_word(text) { return false }
  size = group_size(text, '[', ']') catch _ { return false }
  text.get(size) is some(next) and (next.is_letter() or next == '<') and not has_gap(text[..size])
}

// A space in angle brackets, as in `<user name>`, doesn't separate words.
fn has_gap(text: Str) -> Bool { text.split('>').any(piece => piece.cut('<').0.has(' ')) }

// A bracket that touches a word is part of it, as in `NAME[:TAG]`, unless it holds options or dots.
fn opens_part_of_word(text: [u8]) -> Bool {
  text.starts_with("[") and not text.starts_with("[-") and not text.starts_with("[...]")
}

data Unclosed { opener: Char }

// The size of the piece that `text` begins with, which is no bracket, bar or dots.
fn piece_size(text: [u8], is_in_braces: Bool) -> Size {
  var size = 0, is_in_list = false
  while text.get(size) is some(byte) {
    word = text[..size]
    rest = text[size..]
    if byte.is_space() { break }

    if dots_size(rest) is some(dots) {
      return if is_in_list { size + dots } else { size }
    }

    is_in_list = takes_in_dots(rest)
    size += match byte {
      '<' => group_size(rest, '<', '>')
      '[' if opens_part_of_word(rest) => group_size(rest, '[', ']')
      '(' if word.ends_with("=") => group_size(rest, '(', ')')
      '{' if word.ends_with("=") => group_size(rest, '{', '}')
      '[' | ']' | '(' | ')' | '{' | '}' | '|' => break
      ',' if is_in_braces or (word.starts_with("-") and not word.has('=')) => break
      else => 1
    }
  }

  size
}

// Whether dots after the part of a word that `text` begins with are part of the word too. Those of
// `TAG,...`, `MODE[,MODE]...` and `[A][,B]...` make one word longer, and don't repeat it.
fn takes_in_dots(text: [u8]) -> Bool { text.starts_with(",") or text.starts_with("[,") }

fn dots_size(text: [u8]) -> Size? {
  if text.starts_with("...") { "...".size } else if text.starts_with("…") { "…".size } else { none }
}

// The size of the group that `text` begins with, up to and including its closer.
fn group_size(text: [u8], opener: Ascii, closer: Ascii) -> Size {
  var depth = 0
  for at, byte in text {
    if byte == opener { depth += 1 }
    if byte == closer { depth -= 1 }
    if depth == 0 { return at + 1 }
  }

  fail Unclosed { opener: Char(opener) }
}

// Makes one token of each operand that's written in several parts, as `[HOST]:PORT` is.
fn join_operands(line: Str, located: [Located]) -> List<Located> {
  closers = closers_in_words(located)
  var joined = List<Located>(), kept_apart = Set<Size>(), at = 0, open_braces = 0
  while at < located.size {
    parts = if kept_apart.has(at) {
      []
    } else {
      parts_from(at, line, located, closers, open_braces > 0)
    }

    if parts.size > 1 and parts.last() is some(part) and is_one_operand(located[at..=part.last]) {
      (start, end) = (located[at].start, located[part.last].end)
      pieces = located[at..=part.last].map(one => one.token)
      joined.push(Located { token: :joined(line[start..end], pieces), start, end })
      at = part.last + 1
      continue
    }

    // The word stays as it is, but there may be an operand inside one of its groups.
    kept_apart.extend(parts.map(part => part.first))
    if located[at].token is :open(:curly) { open_braces += 1 }
    if located[at].token is :close(:curly) { open_braces -= 1 }
    joined.push(located[at])
    at += 1
  }

  joined
}

// The index of each closing bracket, by that of its opener, for the groups that have no space.
fn closers_in_words(located: [Located]) -> Map<Size, Size> {
  var closers = Map<Size, Size>(), openers = List<Size>()
  for index, one in located {
    if not touches_previous(located, index) { openers.clear() }
    if one.token is :open(_) { openers.push(index) }
    :close(bracket) = one.token else continue
    opener = openers.pop() else continue
    if located[opener].token == :open(bracket) { closers[opener] = index } else { openers.clear() }
  }

  closers
}

fn touches_previous(located: [Located], index: Size) -> Bool {
  index > 0 and located[index - 1].end == located[index].start
}

// One piece or one group of a word, by the indexes of its first and last tokens.
data Part { first: Size, last: Size }

// The parts of the word that begins at `start`. Dots and commas at its ends aren't among them if
// they could be marks of the line's.
fn parts_from(
  start: Size,
  line: Str,
  located: [Located],
  closers: Map<Size, Size>,
  is_in_braces: Bool,
) -> List<Part> {
  follows_group = touches_previous(located, start) and located[start - 1].token is :close(_)
  if located[start].token is :bar(_) or (located[start].token is :dots and follows_group) {
    return []
  }

  var parts = List<Part>(), at = start
  while at < located.size and (at == start or touches_previous(located, at)) {
    last = match located[at].token {
      :word(_) | :option(_, _) | :joined(_, _) | :dots => at
      :bar(:comma) if not is_in_braces => at
      :open(_) => closers.get(at) else break
      :bar(_) | :close(_) => break
    }

    parts.push(Part { first: at, last })
    at = last + 1
  }

  while parts.last() is some(part) and located[part.first].token is :dots | :bar(_) {
    if located[part.first].token is :dots and parts.get(parts.size - 2) is some(before) {
      // A piece that's a word has already taken in any dots of its own.
      first = located[before.first]
      if not first.token.is_word() and takes_in_dots(line[first.start..]) { break }
    }

    _ = parts.pop()
  }

  parts
}

// Whether a word has an operand in it, and no option or bar.
fn is_one_operand(word: [Located]) -> Bool {
  var has_operand = false
  for index, one in word {
    if one.token is :bar(:tight | :spaced) | :option(_, _) { return false }
    :word(text) = one.token else continue
    is_option = text == "--"
      or (index == 0 and text.starts_with("-"))
      or text is "OPTION" | "OPTIONS"
      or (notation.means_options(text) and word.get(index - 1)?.token is some(:open(:square)))
    if is_option { return false }
    has_operand = has_operand or notation.is_operand(text)
  }

  has_operand
}

data Span { start: Size, end: Size }

// The words that have a bar outside all brackets, as `start|stop` has. Each is a group of its own.
// A word goes on through the spaces in its brackets.
fn barred_words(line: Str, located: [Located]) -> List<Span> {
  var found = List<Span>(), start = 0, depth = 0, has_bar = false
  for index, one in located {
    if depth == 0 and (index == 0 or is_break(line, located[index - 1], one)) { start = one.start }
    match one.token {
      :open(_) => depth += 1
      :close(_) if depth == 0 => return []  // Parsing refuses it, but a `(` would hide the fault.
      :close(_) => depth -= 1
      :bar(:tight) if depth == 0 => has_bar = true
      else => {}
    }

    goes_on = depth > 0 or (located.get(index + 1) is some(next) and not is_break(line, one, next))
    if has_bar and not goes_on {
      found.push(Span { start, end: one.end })
      has_bar = false
    }
  }

  found
}

// A bar or a comma that has a space on either side belongs to no word.
fn is_break(line: Str, left: Located, right: Located) -> Bool {
  left.end < right.start or is_spaced_bar(line, left) or is_spaced_bar(line, right)
}

fn is_spaced_bar(line: Str, one: Located) -> Bool {
  one.token is :bar(_) and has_space_beside(line, one.start)
}

// Puts parentheses, which span no bytes, around the tokens of each of `spans`.
fn with_parentheses(take located: List<Located>, spans: [Span]) -> List<Located> {
  if spans.is_empty() { return located }

  (starts, ends) = (Set.of(spans.map(span => span.start)), Set.of(spans.map(span => span.end)))
  var grouped = List<Located>()
  for one in take located {
    (start, end) = (one.start, one.end)
    if starts.has(start) {
      grouped.push(Located { token: :open(:round), start, end: start })
    }

    grouped.push(one)
    if ends.has(end) {
      grouped.push(Located { token: :close(:round), start: end, end })
    }
  }

  grouped
}

fn sizes_of_words(line: Str, located: [Located]) -> Map<Size, Size> {
  var sizes = Map<Size, Size>()
  for index, first in located {
    if line.get(first.start - 1) != ' ' { continue }
    end = first.start + line[first.start..].find_or_end(' ')
    sizes[index] = located[index..].partition_point(one => one.end <= end)
  }

  sizes
}
