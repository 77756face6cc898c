// Finds the option descriptions in a help screen, such as
//
//     -o, --out=<file>  Where to write [default: a.out]
import ./columns
import ./notation { Mention }

pub data Description {
  line_number: Int,
  wrapped: List<Int> = [],  // The numbers of the lines that its text goes on in.
  mentions: List<Mention>,
  text: Text,
  // The text follows the names after just one space, so this may be a sentence that happens to
  // begin with an option.
  is_loose: Bool,
}

pub fn Description.default(self) -> Text? {
  start = try @text.lower_ascii().find_bytes("[default:")
  rest = @text[start + "[default:".size..]
  var depth = 0
  for at, byte in rest.bytes {
    if byte == ']' and depth == 0 { return "{rest[..at].trim()}" }
    if byte == '[' { depth += 1 } else if byte == ']' { depth -= 1 }
  }

  none
}

// The `--no-color` of `--[no-]color` or of `--color, --no-color` is an option of its own.
fn Description.split_negations(self) -> List<Description> {
  opposites = @mentions.filter(mention => mention.is_long()).map(mention => mention.negation())
  plain = @mentions.filter(mention => not opposites.has(mention.name))
  written = @mentions.filter(mention => opposites.has(mention.name))
  implied = @mentions.filter(m => m.is_negatable).map(m => Mention { name: m.negation() })
  [Description { ..self, mentions: plain }]
    + (written + implied).map(mention => Description { ..self, mentions: [mention], text: "" })
}

// A description that later lines may add to. `text_column` is where its text is lined up.
data Open { description: Description, indentation: Int, text_column: Int? }

pub fn find_all(lines: [Str]) -> List<Description> {
  var found = List<Description>(), current: Open? = none
  for index, line in lines {
    if line.is_blank() { continue }
    next = read_line(line, index + 1)
    if edit current is some(open) and open.is_continued_by(line, next) {
      open.description.text.add(" {line.trim()}")
      open.description.wrapped.push(index + 1)
      open.text_column = open.text_column else columns.indentation(line)
      continue
    }

    if replace(edit current, next) is some(done) { found.push(done.description) }
  }

  if current is some(done) { found.push(done.description) }
  found.flat_map(description => description.split_negations())
}

// Wrapped text can begin with an option too. It's told from a new description by being lined up
// with the text above, and by having no column of text of its own.
fn Open.is_continued_by(self, line: Str, next: Open?) -> Bool {
  indentation = columns.indentation(line)
  is_lined_up = @text_column is some(column) and indentation >= column
  if next is some(candidate) { return is_lined_up and candidate.text_column is none }

  // A line such as `-NUM  Show that many` describes nothing, but isn't text either.
  if is_name(line.words().first() else "") and @text_column is not none { return is_lined_up }
  indentation > @indentation
}

fn read_line(line: Str, line_number: Int) -> Open? {
  var mentions = List<Mention>(), rest = line.trim_start()
  var is_loose = false, needs_name = true

  // The names may fill several columns, as in `-V,  --version   Show the version`.
  while not rest.is_empty() {
    (column, after) = cut_column(rest)
    (more, is_all_names) = read_names(column)
    if not is_all_names {
      is_loose = needs_name and not more.is_empty()
      if is_loose { mentions.append(more) }
      break
    }

    mentions.append(more)
    needs_name = column.ends_with(",")
    rest = after
  }

  mentions = without_odd_names(mentions)
  if mentions.is_empty() { return none }
  before_text = line[..line.size - rest.size]
  Open {
    description: Description { line_number, mentions, text: rest.trim_end(), is_loose },
    indentation: columns.indentation(line),
    text_column: if is_loose or rest.is_empty() { none } else { columns.width(before_text) },
  }
}

// Whether `line` has the names of one option and nothing else, as `-o FILE, --out FILE` has.
// Below a usage line, `-o FILE TARGET` is more likely to be the rest of it.
pub fn is_just_names(line: Str) -> Bool {
  read_names(line).1 and split_words(separate_names(line)).last_items(2).any(word => is_name(word))
}

// Columns are separated by two spaces or a tab.
fn cut_column(text: Str) -> (Str, Str) {
  end = min(text.find_bytes("  ") else text.size, text.find_or_end('\t'))
  (text[..end], text[end..].trim_start())
}

// Returns the names that `column` begins with, and whether it has nothing else.
fn read_names(column: Str) -> (List<Mention>, Bool) {
  words = split_words(separate_names(column))
  last_comma = words.find_last_where(word => word.ends_with(",")) else -1
  var mentions = List<Mention>(), takes_placeholder = false, values_end = 0
  for index, written in words {
    if index < values_end { continue }
    word = written.trim_suffix(",").trim_suffix("...")
    if is_name(word) {
      mention = notation.read_mention(word) else Mention { name: word }
      takes_placeholder = mention.takes is :nothing and not written.ends_with(",")
      mentions.push(mention)
      continue
    }

    if takes_placeholder {
      run = up_to_comma(words[index..])
      if notation.read_values(run) is some(values) {
        edit last = mentions.last() else panic("a name comes before its placeholder")
        last.takes = values.takes
        last.values = values
        last.is_value_apart = true
        takes_placeholder = false
        values_end = index + run.size
        continue
      }
    }

    ends_name =
      words.get(index + 1) is none or (written.ends_with(",") and words[index + 1].starts_with("-"))
    if takes_placeholder and is_value(word, ends_name) {
      edit last = mentions.last() else panic("a name comes before its placeholder")
      last.takes = if word.starts_with("[") { :optional_value } else { :value }
      last.placeholder = notation.with_brackets(word)
      last.is_value_apart = true
      takes_placeholder = false
      continue
    }

    // Values of another form may come before the next name, as in `-f A [B] [C], --file A`.
    is_further_value = index <= last_comma
      and mentions.last()?.takes is some(:value)
      and (notation.is_placeholder(word) or word == "...]")
    if not is_further_value { return (mentions, false) }
  }

  (mentions, true)
}

// It looks no further than another name, since the words aren't all placeholders then.
fn up_to_comma(words: [Text]) -> List<Text> {
  last = words.find_where(word => word.ends_with(",") or is_name(word)) else words.size - 1
  words[..=last].map(word => "{word.trim_suffix(",")}")
}

fn is_name(word: Str) -> Bool {
  word.starts_with("-") and not word.trim_chars("-").is_empty()
}

// No example could give `-NUM`, `-<signal>` or `-name` as one option. So such a name is left out,
// but a value that's written only on it goes to the others.
fn without_odd_names(mentions: [Mention]) -> List<Mention> {
  var kept = mentions.filter(mention => {
    notation.read_mention(mention.name)?.name == mention.name and not mention.is_bundle()
  })

  if kept.all(mention => mention.takes is :nothing)
      and mentions.first_where(mention => mention.takes is :value) is some(valued)
      and edit kept.first() is some(first) {
    first.takes = :value
    first.placeholder = valued.placeholder
    first.values = valued.values
  }

  kept
}

const after_value = ascii_set(" ,|")

// Puts a comma and a space between the names of `-a|--all` and `-a,--all`, but leaves the values of
// `(name|-name)` and `FILE|-` alone.
fn separate_names(column: Str) -> Text {
  var separated = "", rest = column, depth = 0
  while rest.next_char() is some(c) {
    if c is '(' | '[' | '{' | '<' { depth += 1 }
    if c is ')' | ']' | '}' | '>' { depth -= 1 }
    is_dash_listed = c == '|' and rest[..rest.find_in(after_value) else rest.size] == "-"
    if depth <= 0 and c is ',' | '|' and rest.trim_start().starts_with("-") and not is_dash_listed {
      separated.truncate(separated.trim_end().size)
      separated.add(", ")
    } else {
      separated.push_char(c)
    }
  }

  separated
}

// A plain word is a value in `--name string`, but not in `--all show everything`.
fn is_value(word: Str, ends_name: Bool) -> Bool {
  if word.starts_with("(") { return word.has('|') }
  notation.is_placeholder(word) or word.starts_with("\{") or (ends_name and not word.ends_with("."))
}

// Splits at spaces, apart from those in a placeholder such as `<file name>` or `(on | off)`.
fn split_words(text: Str) -> List<Text> {
  var words = List<Text>(), is_inside = false
  for piece in text.words() {
    if edit words.last() is some(last) and (is_inside or continues_list(last, piece)) {
      last.add(" {piece}")
    } else {
      words.push(piece)
    }

    is_inside = (is_inside or piece.has('<')) and not piece.has('>')
  }

  words
}

// A list of values may have spaces beside its bars and after its commas.
fn continues_list(start: Str, piece: Str) -> Bool {
  (start.ends_with("|") or start.ends_with(",") or piece.starts_with("|"))
    and start.count("(") + start.count("\{") > start.count(")") + start.count("}")
}
