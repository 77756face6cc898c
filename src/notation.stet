// How usage lines and option descriptions both write an option and its value.
import unicode
import ./options { Takes }
import ./tokens

// An option as a help screen writes it. `--out=<file>` has the placeholder "<file>".
pub data Mention {
  name: Text,
  takes: Takes = :nothing,
  placeholder: Text = "",
  is_value_apart: Bool = false,  // A description writes it as `--out file`, with no `=`.
  is_negatable: Bool = false,    // It's written as `--[no-]color`.
}

const after_name = ascii_set("=[<")

// The name may be a bundle, such as "-abc". Returns none if `word` isn't written as an option.
pub fn read_mention(word: Str) -> Mention? {
  rest = word.strip_prefix("--[no-]") else return read_plain_mention(word)
  Mention { ..try read_plain_mention("--{rest}"), is_negatable: true }
}

fn read_plain_mention(word: Str) -> Mention? {
  name = word[..word.find_in(after_name) else word.size]
  if not name.starts_with("-") or name == "-" or name == "--" or name.starts_with("---") {
    return none
  }

  suffix = word[name.size..]
  if suffix.is_empty() { return Mention { name } }
  if suffix.strip_prefix("[") is some(inside) {
    placeholder = try inside.strip_suffix("]")
    return Mention { name, takes: :optional_value, placeholder: placeholder.trim_prefix("=") }
  }

  Mention { name, takes: :value, placeholder: suffix.trim_prefix("=") }
}

pub fn Mention.is_long(self) -> Bool { @name.starts_with("--") }

// The name of the flag that would turn this long option off.
pub fn Mention.negation(self) -> Text { "--no-{@name.trim_prefix("--")}" }

pub fn Mention.is_bundle(self) -> Bool { not @is_long() and @name.char_count() > 2 }

// The values that are listed in a placeholder, as in `--format=(json|text)`.
pub fn Mention.listed_values(self) -> List<Text> {
  line = tokens.split(@placeholder, 0) catch _ { return [] }  // It's just an odd name, then.
  words = tokens.listed_words(line) else return []
  if line.size == 2 * words.size + 1 { words } else { [] }
}

// Rewrites `auto|never`, as the word after an option's name, as `(auto|never)`.
pub fn with_brackets(word: Str) -> Text {
  if tokens.read_word_list(word)?.tokens is some([:word(_), ..]) { "({word})" } else { word }
}

// Whether `word` stands for whatever the user writes, as `<file>` and `FILE` do.
pub fn is_placeholder(word: Str) -> Bool {
  letters = word.char_list()
  word.has('<') or (letters.any(unicode.is_upper) and not letters.any(unicode.is_lower))
}

// The width of `text` at the start of a line, with a tab stop at every eighth column.
pub fn width(text: Str) -> Int {
  var columns = 0
  for c in text.chars {
    columns += if c == '\t' { 8 - columns % 8 } else { 1 }
  }

  columns
}

pub fn indentation(line: Str) -> Int { width(line[..line.size - line.trim_start().size]) }

test "mentions" {
  expect read_mention("--all") == Mention { name: "--all" }
  expect read_mention(each("-o=<f>", "-o<f>"))
    == Mention { name: "-o", takes: :value, placeholder: "<f>" }
  expect read_mention("--color[=WHEN]")
    == Mention { name: "--color", takes: :optional_value, placeholder: "WHEN" }
  expect read_mention("--[no-]color") == Mention { name: "--color", is_negatable: true }
  expect read_mention(each("-", "--", "-----", "--=x", "--[no-]", "--[de]code", "word")) is none
}

expect is_placeholder(each("<file>", "FILE", "FILE_2", "<a>=<b>", "ÉTÉ"))
expect not is_placeholder(each("add", "File", "-", "2"))
expect indentation(" \t x") == 9
