// How usage lines and option descriptions both write an option and its value.
import unicode
import ./options { Further, Takes }
import ./placeholders { Placeholder, Values }

// An option as a help screen writes it.
pub data Mention {
  name: Text,
  takes: Takes = :nothing,
  value: Value = :unwritten,
  is_value_apart: Bool = false,  // A description writes it as `--out file`, with no `=`.
  is_negatable: Bool = false,    // It's written as `--[no-]color`.
}

// What's written for an option's value.
pub type Value =
  | unwritten
  | one(Placeholder)  // The `<file>` of `--out=<file>`, or the `file` of `--out file`.
  | all(Values)       // A description has only these placeholders after the name.

const after_name = ascii_set("=[<")

// The name may be a bundle, such as "-abc". Returns none if `word` isn't written as an option.
pub fn read_mention(word: Str) -> Mention? {
  rest = word.strip_prefix("--[no-]") else return read_plain_mention(word)
  Mention { ..try read_plain_mention("--{rest}"), is_negatable: true }
}

fn read_plain_mention(word: Str) -> Mention? {
  name = word[..word.find_in(after_name) else word.size]
  if not name.starts_with("-") or name == "-" or name == "--" or name.starts_with("---") {
    return none
  }

  suffix = word[name.size..]
  if suffix.is_empty() { return Mention { name } }
  if suffix.strip_prefix("[") is some(inside) {
    return Mention { name, takes: :optional_value, value: attached(try inside.strip_suffix("]")) }
  }

  Mention { name, takes: :value, value: attached(suffix) }
}

fn attached(text: Str) -> Value { :one(placeholders.read_attached(text.trim_prefix("="))) }

pub fn Mention.is_long(self) -> Bool { @name.starts_with("--") }

// The name of the flag that would turn this long option off.
pub fn Mention.negation(self) -> Text { "--no-{@name.trim_prefix("--")}" }

pub fn Mention.is_bundle(self) -> Bool { not @is_long() and @name.char_count() > 2 }

pub fn Mention.placeholders(self) -> List<Placeholder> {
  match @value {
    :unwritten => []
    :one(placeholder) => [placeholder]
    :all(values) => values.placeholders
  }
}

pub fn Mention.further(self) -> Further {
  if @value is :all(values) { values.further } else { Further {} }
}

// Whether `word` stands for whatever the user writes, as `<file>` and `FILE` do.
pub fn is_placeholder(word: Str) -> Bool {
  letters = word.char_list()
  word.has('<') or (letters.any(unicode.is_upper) and not letters.any(unicode.is_lower))
}

// Whether a piece of a usage line is an operand, as `FILE` and `name[:tag]` are, and not a command.
pub fn is_operand(word: Str) -> Bool { is_placeholder(word) or word.has('[') }

// Whether all the parts of an operand are in square brackets, as in `[OWNER][:[GROUP]]`.
pub fn can_be_left_out(operand: Str) -> Bool {
  var depth = 0
  for byte in operand.trim_suffix("...").trim_suffix("…").bytes {
    if depth == 0 and byte != '[' { return false }
    if byte == '[' { depth += 1 } else if byte == ']' { depth -= 1 }
  }

  true
}

// Whether `word`, alone in square brackets, stands for the described options.
pub fn means_options(word: Str) -> Bool {
  word.lower_ascii()[..] is "options" | "option" | "<options>" | "flags"
}

test "mentions" {
  expect read_mention("--all") == Mention { name: "--all" }
  expect read_mention(each("-o=<f>", "-o<f>"))
    == Mention { name: "-o", takes: :value, value: :one(:name("<f>")) }
  expect read_mention("--color[=WHEN]")
    == Mention { name: "--color", takes: :optional_value, value: :one(:name("WHEN")) }
  expect read_mention("--[no-]color") == Mention { name: "--color", is_negatable: true }
  expect read_mention(each("-", "--", "-----", "--=x", "--[no-]", "--[de]code", "word")) is none
}

expect is_placeholder(each("<file>", "FILE", "FILE_2", "<a>=<b>", "ÉTÉ"))
expect not is_placeholder(each("add", "File", "-", "2"))
