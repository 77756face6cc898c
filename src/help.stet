// Reads a whole help screen.
import ./catalog { Catalog }
import ./columns
import ./descriptions
import ./limits { Limits }
import ./notation
import ./pattern { Pattern }
import ./problem { Problem }
import ./splitting { Source }
import ./usage

// `text` is the whole usage line as it was written, with its spaces tidied.
pub data UsageLine { program: Text, text: Text, pattern: Pattern, limits: Limits }
pub data Help { lines: List<UsageLine>, options: Catalog }
pub data NoUsageLines {}

pub fn parse(screen: Str) -> Help {
  var lines = screen.lines()
  written = take_usage_lines(edit lines)
  if written.is_empty() { fail NoUsageLines {} }

  var options = catalog.of_descriptions(descriptions.find_all(lines))
  sources = written.map(line => line.source())
  meanings = usage.parse_all(sources, edit options)

  // Every tool has this. It comes last, so that the screen can give it a value or other names.
  options.declare("--help", :nothing)

  var parsed = List<UsageLine>()
  for index, line in written {
    text = line.words.join(" ")
    usage.Parsed { pattern, limits } = meanings[index]
    parsed.push(UsageLine { program: line.words[0], text, pattern, limits })
  }

  Help { lines: parsed, options }
}

// A usage line, which may have been wrapped. `column` is where the program's name begins.
data Written { line_number: Int, column: Int, words: List<Text> }

fn Written.source(self) -> Source {
  if @words[0].find_in(marks) == 0 {
    fail Problem { line_number: @line_number, message: "a usage line begins with a program's name" }
  }

  Source.new(@words[1..].join(" "), @line_number)
}

const marks = ascii_set("-[(\{<|")

// Returns the usage lines, and blanks them in `lines` so that they aren't read as descriptions.
fn take_usage_lines(edit lines: List<Str>) -> List<Written> {
  wrapped = Set.of(descriptions.find_all(lines).flat_map(description => description.wrapped))
  var found = List<Written>(), place = Place.outside
  for index in 0..lines.size {
    line = lines[index]
    text = line.trim_start()

    // A description's text may happen to be wrapped just before the word "usage:".
    if place is :outside and wrapped.has(index + 1) and not lines[index - 1].is_blank() { continue }

    heading = strip_label(text, "usage:")
    labeled = heading else if place is :outside { none } else { strip_label(text, "or:") }
    role = match place {
      _ if labeled is not none => Role.begins
      :outside => :other
      :after_heading => if text.starts_with("-") { :other } else { :begins }
      :in_section => role_in_section(line, found.last() else panic("a section has a line"))
    }

    rest = labeled else text
    words = rest.words().map(word => "{word}")
    match role {
      :other => {
        place = :outside
        continue
      }
      :begins if words.is_empty() => place = :after_heading
      :begins => {
        column = columns.width(line[..line.size - rest.size])
        found.push(Written { line_number: index + 1, column, words })
        place = :in_section
      }
      :continues => found[found.size - 1].words.append(words)
    }

    lines[index] = ""
  }

  found
}

type Place = outside | after_heading | in_section
type Role = begins | continues | other

fn role_in_section(line: Str, above: Written) -> Role {
  first_word = line.words().first() else return :other
  indentation = columns.indentation(line)
  if first_word == above.words[0] and (indentation > 0 or above.column == 0 or has_marks(line)) {
    return :begins
  }

  if indentation > above.column { return :continues }
  if indentation == 0 { return :other }
  if first_word.starts_with("-") {
    return if is_notation(line) and not descriptions.is_just_names(line) {
      :continues
    } else {
      :other
    }
  }

  if first_word.find_in(marks) == 0 { return :continues }

  // One help screen can be for several programs, such as gzip and gunzip.
  may_begin = indentation == above.column and not first_word.ends_with(":")
  if may_begin and notation.is_placeholder(above.words[0]) { return :begins }
  if is_notation(line) { :continues } else if may_begin { :begins } else { :other }
}

// Whether a line has only options and operands outside its brackets, and so isn't a sentence.
fn is_notation(line: Str) -> Bool {
  text = line.trim()
  if ["  ", "\t", ", -"].any(gap => text.contains(gap)) { return false }

  found = splitting.split_words(text) catch _ { return false }
  var depth = 0
  for token in found {
    if token.text() is some(word) and word.ends_with(":") { return false }
    match token {
      :open(_) => depth += 1
      :close(_) => depth -= 1
      :word(word) => {
        is_plain = not word.starts_with("-") and not notation.is_placeholder(word)
        if is_plain and depth == 0 { return false }
      }
      :option(_, _) | :joined(_, _) | :bar(_) | :dots => {}
    }
  }

  true
}

// Tells an unindented usage line from a sentence that begins with the program's name.
fn has_marks(line: Str) -> Bool { line.words().any(word => word.find_in(marks) == 0) }

fn strip_label(text: Str, label: Str) -> Str? {
  if not text.first_bytes(label.size).equals_no_case_ascii(label) { return none }
  text[label.size..].trim_start()
}
