// Finds the option descriptions in a help screen, such as
//
//     -o, --out=<file>  Where to write [default: a.out]
import ./columns
import ./notation { Mention, Value }
import ./options { Takes }
import ./placeholders

pub data Description {
  line_number: Int,
  wrapped: List<Int> = [],  // The numbers of the lines that its text goes on in.
  mentions: List<Mention>,
  text: Text,
  // The text follows the names after just one space, so this may be a sentence that happens to
  // begin with an option.
  is_loose: Bool,
}

pub fn Description.default(self) -> Text? {
  start = try @text.lower_ascii().find_bytes("[default:")
  rest = @text[start + "[default:".size..]
  var depth = 0
  for at, byte in rest.bytes {
    if byte == ']' and depth == 0 { return "{rest[..at].trim()}" }
    if byte == '[' { depth += 1 } else if byte == ']' { depth -= 1 }
  }

  none
}

// The `--no-color` of `--[no-]color` or of `--color, --no-color` is an option of its own.
fn Description.split_negations(self) -> List<Description> {
  opposites = @mentions.filter(mention => mention.is_long()).map(mention => mention.negation())
  plain = @mentions.filter(mention => not opposites.has(mention.name))
  written = @mentions.filter(mention => opposites.has(mention.name))
  implied = @mentions.filter(m => m.is_negatable).map(m => Mention { name: m.negation() })
  [Description { ..self, mentions: plain }]
    + (written + implied).map(mention => Description { ..self, mentions: [mention], text: "" })
}

// A description that later lines may add to. `text_column` is where its text is lined up.
data Open { description: Description, indentation: Int, text_column: Int? }

pub fn find_all(lines: [Str]) -> List<Description> {
  var found = List<Description>(), current: Open? = none
  for index, line in lines {
    if line.is_blank() { continue }
    next = read_line(line, index + 1)
    if edit current is some(open) and open.is_continued_by(line, next) {
      open.description.text.add(" {line.trim()}")
      open.description.wrapped.push(index + 1)
      open.text_column = open.text_column else columns.indentation(line)
      continue
    }

    if replace(edit current, next) is some(done) { found.push(done.description) }
  }

  if current is some(done) { found.push(done.description) }
  found.flat_map(description => description.split_negations())
}

// Wrapped text can begin with an option too. It's told from a new description by being lined up
// with the text above, and by having no column of text of its own.
fn Open.is_continued_by(self, line: Str, next: Open?) -> Bool {
  indentation = columns.indentation(line)
  is_lined_up = @text_column is some(column) and indentation >= column
  if next is some(candidate) { return is_lined_up and candidate.text_column is none }

  // A line such as `-NUM  Show that many` describes nothing, but isn't text either.
  if is_name(line.words().first() else "") and @text_column is not none { return is_lined_up }
  indentation > @indentation
}

fn read_line(line: Str, line_number: Int) -> Open? {
  var mentions = List<Mention>(), rest = line.trim_start()
  var is_loose = false, needs_name = true

  // The names may fill several columns, as in `-V,  --version   Show the version`.
  while not rest.is_empty() {
    (column, after) = cut_column(rest)
    names = read_names(column)
    if not names.fills_column {
      is_loose = needs_name and not names.mentions.is_empty()
      if is_loose { mentions.append(take names.mentions) }
      break
    }

    mentions.append(take names.mentions)
    needs_name = column.ends_with(",")
    rest = after
  }

  mentions = without_odd_names(mentions)
  if mentions.is_empty() { return none }
  before_text = line[..line.size - rest.size]
  Open {
    description: Description { line_number, mentions, text: rest.trim_end(), is_loose },
    indentation: columns.indentation(line),
    text_column: if is_loose or rest.is_empty() { none } else { columns.width(before_text) },
  }
}

// Whether `line` has the names of one option and nothing else, as `-o FILE, --out FILE` has.
// Below a usage line, `-o FILE TARGET` is more likely to be the rest of it.
pub fn is_just_names(line: Str) -> Bool {
  read_names(line).fills_column
    and split_words(separate_names(line)).last_items(2).any(word => is_name(word))
}

// Columns are separated by two spaces or a tab.
fn cut_column(text: Str) -> (Str, Str) {
  end = min(text.find_bytes("  ") else text.size, text.find_or_end('\t'))
  (text[..end], text[end..].trim_start())
}

// The names that a column begins with. They fill it if it has nothing else but their values.
data Names { mentions: List<Mention>, fills_column: Bool }

fn read_names(column: Str) -> Names {
  words = split_words(separate_names(column))
  last_comma = words.find_last_where(word => word.ends_with(",")) else -1
  var mentions = List<Mention>(), at = 0
  while words.get(at) is some(word) and is_name(without_ending(word)) {
    name = without_ending(word)
    var mention = notation.read_mention(name) else Mention { name }
    at += 1

    can_have_value = mention.takes is :nothing and not word.ends_with(",")
    if can_have_value and read_value_apart(words[at..]) is some(found) {
      mention = Mention { ..mention, takes: found.takes, value: found.value, is_value_apart: true }
      at += found.word_count
    }

    // Values of another form may come before the next name, as in `-f A [B] [C], --file A`.
    while mention.takes is :value and at <= last_comma and is_further_value(words[at]) { at += 1 }
    mentions.push(mention)
  }

  Names { mentions, fills_column: at == words.size }
}

fn without_ending(word: Str) -> Str { word.trim_suffix(",").trim_suffix("...") }

data ValueApart { takes: Takes, value: Value, word_count: Size }

// Reads the words after a name: all of them up to a comma if they're placeholders, and otherwise
// the first, if that could be a value.
fn read_value_apart(words: [Text]) -> ValueApart? {
  first = without_ending(try words.first())
  if is_name(first) { return none }

  run = up_to_comma(words)
  if placeholders.read_values(run) is some(values) {
    return ValueApart { takes: values.takes, value: :all(values), word_count: run.size }
  }

  ends_name = words.size == 1 or (words[0].ends_with(",") and words[1].starts_with("-"))
  if not is_value(first, ends_name) { return none }
  takes: Takes = if first.starts_with("[") { :optional_value } else { :value }
  ValueApart { takes, value: :one(placeholders.read_apart(first)), word_count: 1 }
}

fn is_further_value(written: Str) -> Bool {
  word = without_ending(written)
  not is_name(word) and (notation.is_placeholder(word) or word == "...]")
}

// It looks no further than another name, since the words aren't all placeholders then.
fn up_to_comma(words: [Text]) -> List<Text> {
  last = words.find_where(word => word.ends_with(",") or is_name(word)) else words.size - 1
  words[..=last].map(word => "{word.trim_suffix(",")}")
}

fn is_name(word: Str) -> Bool {
  word.starts_with("-") and not word.trim_chars("-").is_empty()
}

// No example could give `-NUM`, `-<signal>` or `-name` as one option. So such a name is left out,
// but a value that's written only on it goes to the others.
fn without_odd_names(mentions: [Mention]) -> List<Mention> {
  var kept = mentions.filter(mention => {
    notation.read_mention(mention.name)?.name == mention.name and not mention.is_bundle()
  })

  if kept.all(mention => mention.takes is :nothing)
      and mentions.first_where(mention => mention.takes is :value) is some(valued)
      and edit kept.first() is some(first) {
    first.takes = :value
    first.value = valued.value
  }

  kept
}

const after_value = ascii_set(" ,|")

// Puts a comma and a space between the names of `-a|--all` and `-a,--all`, but leaves the values of
// `(name|-name)` and `FILE|-` alone.
fn separate_names(column: Str) -> Text {
  var separated = "", rest = column, depth = 0
  while rest.next_char() is some(c) {
    if c is '(' | '[' | '{' | '<' { depth += 1 }
    if c is ')' | ']' | '}' | '>' { depth -= 1 }
    is_dash_listed = c == '|' and rest[..rest.find_in(after_value) else rest.size] == "-"
    if depth <= 0 and c is ',' | '|' and rest.trim_start().starts_with("-") and not is_dash_listed {
      separated.truncate(separated.trim_end().size)
      separated.add(", ")
    } else {
      separated.push_char(c)
    }
  }

  separated
}

// A plain word is a value in `--name string`, but not in `--all show everything`.
fn is_value(word: Str, ends_name: Bool) -> Bool {
  if word.starts_with("(") { return word.has('|') }
  notation.is_placeholder(word) or word.starts_with("\{") or (ends_name and not word.ends_with("."))
}

// Splits at spaces, apart from those in a placeholder such as `<file name>` or `(on | off)`.
fn split_words(text: Str) -> List<Text> {
  var words = List<Text>(), is_inside = false
  for piece in text.words() {
    if edit words.last() is some(last) and (is_inside or continues_list(last, piece)) {
      last.add(" {piece}")
    } else {
      words.push(piece)
    }

    is_inside = (is_inside or piece.has('<')) and not piece.has('>')
  }

  words
}

// A list of values may have spaces beside its bars and after its commas.
fn continues_list(start: Str, piece: Str) -> Bool {
  (start.ends_with("|") or start.ends_with(",") or piece.starts_with("|"))
    and start.count("(") + start.count("\{") > start.count(")") + start.count("}")
}
