// What a usage line says by writing several tokens as one word, with no space between them.
import ./notation
import ./tokens { Located }

// Puts parentheses around each word that has a bar outside all brackets, as `start|stop` has. A
// word goes on through the spaces in its brackets.
pub fn group_barred_words(line: Str, line_number: Int) -> Text {
  located = tokens.locate(line, line_number)
  var grouped = "", copied = 0, start = 0, depth = 0, has_bar = false
  for index, one in located {
    if depth == 0 and (index == 0 or is_break(line, located[index - 1], one)) { start = one.start }
    match one.token {
      :open(_) => depth += 1
      :close(_) if depth == 0 => return line  // Parsing refuses it, but a `(` would hide the fault.
      :close(_) => depth -= 1
      :bar(:tight) if depth == 0 => has_bar = true
      else => {}
    }

    goes_on = depth > 0 or (located.get(index + 1) is some(next) and not is_break(line, one, next))
    if has_bar and not goes_on {
      grouped.add("{line[copied..start]}({line[start..one.end]})")
      copied = one.end
      has_bar = false
    }
  }

  grouped + line[copied..]
}

// A bar or a comma that has a space on either side belongs to no word.
fn is_break(line: Str, left: Located, right: Located) -> Bool {
  left.end < right.start
    or [left, right].any(one => one.token is :bar(_) and tokens.has_space_beside(line, one.start))
}

// Makes one token of each operand that's written in several parts, as `[HOST]:PORT` is.
pub fn join_operands(line: Str, located: [Located]) -> List<Located> {
  closers = closers_in_words(located)
  var joined = List<Located>(), kept_apart = Set<Size>(), at = 0, open_braces = 0
  while at < located.size {
    parts = if kept_apart.has(at) { [] } else { parts_from(at, located, closers, open_braces > 0) }
    if parts.size > 1 and parts.last() is some(part) and is_one_operand(located[at..=part.last]) {
      (start, end) = (located[at].start, located[part.last].end)
      joined.push(Located { token: :word(line[start..end]), start, end })
      at = part.last + 1
      continue
    }

    // The word stays as it is, but there may be an operand inside one of its groups.
    kept_apart.extend(parts.map(part => part.first))
    if located[at].token is :open(:curly) { open_braces += 1 }
    if located[at].token is :close(:curly) { open_braces -= 1 }
    joined.push(located[at])
    at += 1
  }

  joined
}

// The index of each closing bracket, by that of its opener, for the groups that have no space.
fn closers_in_words(located: [Located]) -> Map<Size, Size> {
  var closers = Map<Size, Size>(), openers = List<Size>()
  for index, one in located {
    if not touches_previous(located, index) { openers.clear() }
    if one.token is :open(_) { openers.push(index) }
    :close(bracket) = one.token else continue
    opener = openers.pop() else continue
    if located[opener].token == :open(bracket) { closers[opener] = index } else { openers.clear() }
  }

  closers
}

fn touches_previous(located: [Located], index: Size) -> Bool {
  index > 0 and located[index - 1].end == located[index].start
}

// One token or one group of a word, by the indexes of its first and last tokens.
data Part { first: Size, last: Size }

// The parts of the word that begins at `start`. Dots and commas at its ends aren't among them if
// they could be marks of the line's.
fn parts_from(
  start: Size,
  located: [Located],
  closers: Map<Size, Size>,
  is_in_braces: Bool,
) -> List<Part> {
  follows_group = touches_previous(located, start) and located[start - 1].token is :close(_)
  if located[start].token is :bar(_) or (located[start].token is :dots and follows_group) {
    return []
  }

  var parts = List<Part>(), at = start
  while at < located.size and (at == start or touches_previous(located, at)) {
    last = match located[at].token {
      :word(_) | :dots => at
      :bar(:comma) if not is_in_braces => at
      :open(_) => closers.get(at) else break
      :bar(_) | :close(_) => break
    }

    parts.push(Part { first: at, last })
    at = last + 1
  }

  while parts.last() is some(part) and located[part.first].token is :dots | :bar(_) {
    // The dots of `[A][,B]...` and `[A],...` make one word longer, as those of `A[,B]...` do.
    if located[part.first].token is :dots and parts.get(parts.size - 2) is some(before) {
      if begins_with_comma(located[before.first..=before.last]) { break }
    }

    _ = parts.pop()
  }

  parts
}

fn begins_with_comma(part: [Located]) -> Bool {
  part.first_items(2).map(one => one.token) is [:bar(:comma)] | [:open(:square), :bar(:comma)]
}

// Whether a word has an operand in it, and no option or bar.
fn is_one_operand(word: [Located]) -> Bool {
  var has_operand = false
  for index, one in word {
    if one.token is :bar(:tight | :spaced) { return false }
    :word(text) = one.token else continue
    is_option = text == "--"
      or notation.read_mention(text) is not none
      or (index == 0 and text.starts_with("-"))
      or text is "OPTION" | "OPTIONS"
      or (notation.means_options(text) and word.get(index - 1)?.token is some(:open(:square)))
    if is_option { return false }
    has_operand = has_operand or is_plain_operand(text)
  }

  has_operand
}

fn is_plain_operand(word: Str) -> Bool { notation.is_placeholder(word) or word.has('[') }

// Whether `word` was joined from several tokens, and so is an operand whatever its letters are.
pub fn is_joined(word: Str) -> Bool {
  (tokens.split(word, 0) catch _ { return false }).size > 1
}

pub fn is_operand(word: Str) -> Bool { is_plain_operand(word) or is_joined(word) }

// Whether all the parts of an operand are in square brackets, as in `[OWNER][:[GROUP]]`.
pub fn can_be_left_out(operand: Str) -> Bool {
  var depth = 0
  for byte in operand.trim_suffix("...").trim_suffix("…").bytes {
    if depth == 0 and byte != '[' { return false }
    if byte == '[' { depth += 1 } else if byte == ']' { depth -= 1 }
  }

  true
}
