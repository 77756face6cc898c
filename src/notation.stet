// How usage lines and option descriptions both write an option and its value.
import unicode
import ./options { Further, Spare, Takes }
import ./splitting
import ./tokens { Token, Words }

// An option as a help screen writes it.
pub data Mention {
  name: Text,
  takes: Takes = :nothing,
  value: Value = :unwritten,
  is_value_apart: Bool = false,  // A description writes it as `--out file`, with no `=`.
  is_negatable: Bool = false,    // It's written as `--[no-]color`.
}

// What's written for an option's value.
pub type Value =
  | unwritten
  | word(Text)   // The `<file>` of `--out=<file>`, or the `file` of `--out file`.
  | all(Values)  // A description has only these placeholders after the name.

// The placeholders after an option's name. Each is its one word, or the values that it lists.
pub data Values { placeholders: List<Words>, takes: Takes, further: Further }

const after_name = ascii_set("=[<")

// The name may be a bundle, such as "-abc". Returns none if `word` isn't written as an option.
pub fn read_mention(word: Str) -> Mention? {
  rest = word.strip_prefix("--[no-]") else return read_plain_mention(word)
  Mention { ..try read_plain_mention("--{rest}"), is_negatable: true }
}

fn read_plain_mention(word: Str) -> Mention? {
  name = word[..word.find_in(after_name) else word.size]
  if not name.starts_with("-") or name == "-" or name == "--" or name.starts_with("---") {
    return none
  }

  suffix = word[name.size..]
  if suffix.is_empty() { return Mention { name } }
  if suffix.strip_prefix("[") is some(inside) {
    placeholder = try inside.strip_suffix("]")
    return Mention { name, takes: :optional_value, value: :word(placeholder.trim_prefix("=")) }
  }

  Mention { name, takes: :value, value: :word(suffix.trim_prefix("=")) }
}

pub fn Mention.is_long(self) -> Bool { @name.starts_with("--") }

// The name of the flag that would turn this long option off.
pub fn Mention.negation(self) -> Text { "--no-{@name.trim_prefix("--")}" }

pub fn Mention.is_bundle(self) -> Bool { not @is_long() and @name.char_count() > 2 }

// The values that are listed in a placeholder, as in `--format=(json|text)`.
fn Mention.list(self) -> Words? {
  :word(placeholder) = @value else return none
  line = splitting.split(placeholder, 0) catch _ { return none }  // It's just an odd name, then.
  words = try tokens.listed_words(line)
  if line.size == words.size { words } else { none }
}

pub fn Mention.listed_values(self) -> List<Text> { @list()?.all else [] }

pub fn Mention.placeholders(self) -> List<Words> {
  if @value is :all(values) { return values.placeholders }
  if @list() is some(words) { [words] } else { [] }
}

pub fn Mention.further(self) -> Further {
  if @value is :all(values) { values.further } else { Further {} }
}

// Reads the words after a name in a description, if they're all placeholders, as `W H [D ...]` are.
pub fn read_values(words: [Text]) -> Values? {
  line = splitting.split(words.map(word => with_brackets(word)).join(" "), 0) catch _ {
    return none
  }

  var placeholders = List<Words>(), at = 0
  while leading_placeholder(line[at..]) is some(bare) {
    placeholders.push(bare)
    at += bare.size
  }

  takes: Takes = if placeholders.is_empty() { :optional_value } else { :value }
  var further = Further { needed: max(placeholders.size - 1, 0) }
  if leading_spare(line[at..]) is some((spare, last)) {
    further.spare = spare
    placeholders.push(last)
    at += last.size
  }

  if placeholders.is_empty() or at < line.size { return none }
  Values { placeholders, takes, further }
}

// The placeholder or the list of values that `line` begins with. `=WHEN` is half of a word.
fn leading_placeholder(line: [Token]) -> Words? {
  found = try tokens.leading_words(line)
  [word] = found.all else return found
  is_whole = found.size == 1 and not word.starts_with("-") and not word.starts_with("=")
  if is_whole and is_placeholder(word) { found } else { none }
}

// The `[N]` or `[F ...]` that `line` begins with. Older Pythons write the second as `[F [F ...]]`,
// and Click writes a list of values as `[a|b]`.
pub fn leading_spare(line: [Token]) -> (Spare, Words)? {
  [:open(:square), ..] = line else return none
  first = try (tokens.leading_bare_list(line[1..]) else leading_placeholder(line[1..]))
  written = line[1..1 + first.size]
  close = [Token.close(:square)].list()
  nested = [Token.open(:square)].list() + written + [Token.dots] + close + close
  endings = [close, [Token.dots].list() + close, nested]
  ending = try endings.first_where(one => line[1 + first.size..].starts_with(one))
  spare = Spare { placeholder: first.all.join("|"), is_repeated: ending.has(:dots) }
  (spare, Words { ..first, size: 1 + first.size + ending.size })
}

// Rewrites `auto|never`, as the word after an option's name, as `(auto|never)`.
pub fn with_brackets(word: Str) -> Text {
  if tokens.read_word_list(word)?.tokens is some([:word(_), ..]) { "({word})" } else { word }
}

// Whether `word` stands for whatever the user writes, as `<file>` and `FILE` do.
pub fn is_placeholder(word: Str) -> Bool {
  letters = word.char_list()
  word.has('<') or (letters.any(unicode.is_upper) and not letters.any(unicode.is_lower))
}

// Whether a piece of a usage line is an operand, as `FILE` and `name[:tag]` are, and not a command.
pub fn is_operand(word: Str) -> Bool { is_placeholder(word) or word.has('[') }

// Whether all the parts of an operand are in square brackets, as in `[OWNER][:[GROUP]]`.
pub fn can_be_left_out(operand: Str) -> Bool {
  var depth = 0
  for byte in operand.trim_suffix("...").trim_suffix("…").bytes {
    if depth == 0 and byte != '[' { return false }
    if byte == '[' { depth += 1 } else if byte == ']' { depth -= 1 }
  }

  true
}

// Whether a list of an option's values has a placeholder, as `(auto|N)` and `{auto,<n>}` have.
pub fn has_placeholder(list: Words) -> Bool {
  list.all.any(value => if list.is_literal { value.has('<') } else { is_placeholder(value) })
}

// Whether `word`, alone in square brackets, stands for the described options.
pub fn means_options(word: Str) -> Bool {
  word.lower_ascii()[..] is "options" | "option" | "<options>" | "flags"
}

test "mentions" {
  expect read_mention("--all") == Mention { name: "--all" }
  expect read_mention(each("-o=<f>", "-o<f>"))
    == Mention { name: "-o", takes: :value, value: :word("<f>") }
  expect read_mention("--color[=WHEN]")
    == Mention { name: "--color", takes: :optional_value, value: :word("WHEN") }
  expect read_mention("--[no-]color") == Mention { name: "--color", is_negatable: true }
  expect read_mention(each("-", "--", "-----", "--=x", "--[no-]", "--[de]code", "word")) is none
}

expect is_placeholder(each("<file>", "FILE", "FILE_2", "<a>=<b>", "ÉTÉ"))
expect not is_placeholder(each("add", "File", "-", "2"))
