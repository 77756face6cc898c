// Finds the option descriptions in a help screen, such as
//
//     -o, --out=<file>  Where to write [default: a.out]
import ./notation { Mention }

pub data Description {
  line_number: Int,
  mentions: List<Mention>,
  text: Text,
  // The text follows the names after just one space, so this may be a sentence that happens to
  // begin with an option.
  is_loose: Bool,
}

pub fn Description.default(self) -> Text? {
  start = try @text.lower_ascii().find_bytes("[default:")
  rest = @text[start + "[default:".size..]
  var depth = 0
  for at, byte in rest.bytes {
    if byte == ']' and depth == 0 { return "{rest[..at].trim()}" }
    if byte == '[' { depth += 1 } else if byte == ']' { depth -= 1 }
  }

  none
}

// A description that later lines may add to. `text_column` is where its text is lined up.
data Open { description: Description, indentation: Int, text_column: Int? }

pub fn find_all(lines: [Str]) -> List<Description> {
  var found = List<Description>(), current: Open? = none
  for index, line in lines {
    if line.is_blank() { continue }
    indentation = notation.indentation(line)
    next = read_line(line, index + 1)
    if edit current is some(open) and open.is_continued_by(indentation, next) {
      open.description.text.add(" {line.trim()}")
      open.text_column = open.text_column else indentation
      continue
    }

    if replace(edit current, next) is some(done) { found.push(done.description) }
  }

  if current is some(done) { found.push(done.description) }
  found
}

// Wrapped text can begin with an option too. It's told from a new description by being lined up
// with the text above, and by having no column of text of its own.
fn Open.is_continued_by(self, indentation: Int, next: Open?) -> Bool {
  some(candidate) = next else return indentation > @indentation
  @text_column is some(column) and indentation >= column and candidate.text_column is none
}

fn read_line(line: Str, line_number: Int) -> Open? {
  var mentions = List<Mention>(), rest = line.trim_start()
  var is_loose = false, needs_name = true

  // The names may fill several columns, as in `-V,  --version   Show the version`.
  while not rest.is_empty() {
    (column, after) = cut_column(rest)
    (more, is_all_names) = read_names(column)
    if not is_all_names {
      is_loose = needs_name and not more.is_empty()
      if is_loose { mentions.append(more) }
      break
    }

    mentions.append(more)
    needs_name = column.ends_with(",")
    rest = after
  }

  if mentions.is_empty() { return none }
  before_text = line[..line.size - rest.size]
  Open {
    description: Description { line_number, mentions, text: rest.trim_end(), is_loose },
    indentation: notation.indentation(line),
    text_column: if is_loose or rest.is_empty() { none } else { notation.width(before_text) },
  }
}

// Columns are separated by two spaces or a tab.
fn cut_column(text: Str) -> (Str, Str) {
  end = min(text.find_bytes("  ") else text.size, text.find_or_end('\t'))
  (text[..end], text[end..].trim_start())
}

// Returns the options that `column` begins with, and whether it has nothing else.
fn read_names(column: Str) -> (List<Mention>, Bool) {
  words = split_words(column.replace(",-", ", -").replace("|-", ", -").replace(" | -", ", -"))
  var mentions = List<Mention>(), takes_placeholder = false
  for index, written in words {
    word = written.trim_suffix(",").trim_suffix("...")
    if notation.read_mention(word) is some(mention) and not mention.is_bundle() {
      takes_placeholder = mention.takes is :nothing and not written.ends_with(",")
      mentions.push(mention)
      continue
    }

    ends_name =
      words.get(index + 1) is none or (written.ends_with(",") and words[index + 1].starts_with("-"))
    if not takes_placeholder or not is_value(word, ends_name) { return (mentions, false) }

    edit last = mentions.last() else panic("a name comes before its placeholder")
    last.takes = if word.starts_with("[") { :optional_value } else { :value }
    last.placeholder = word
    takes_placeholder = false
  }

  (mentions, true)
}

// A plain word is a value in `--name string`, but not in `--all show everything`.
fn is_value(word: Str, ends_name: Bool) -> Bool {
  if word.starts_with("(") { return word.has('|') }
  notation.is_placeholder(word) or word.starts_with("\{") or (ends_name and not word.ends_with("."))
}

// Splits at spaces, apart from those in a placeholder such as `<file name>` or `(on | off)`.
fn split_words(text: Str) -> List<Text> {
  var words = List<Text>(), is_inside = false
  for piece in text.words() {
    if edit words.last() is some(last) and (is_inside or continues_list(last, piece)) {
      last.add(" {piece}")
    } else {
      words.push(piece)
    }

    is_inside = (is_inside or piece.has('<')) and not piece.has('>')
  }

  words
}

// A list of values may have spaces beside its bars and after its commas.
fn continues_list(start: Str, piece: Str) -> Bool {
  (start.ends_with("|") or start.ends_with(",") or piece.starts_with("|"))
    and start.count("(") + start.count("\{") > start.count(")") + start.count("}")
}
