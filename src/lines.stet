// Joins the lines of a block as a shell would, and leaves out prompts, output and comments.
import unicode
import ./markdown { Block }
import ./quoting { Quoting, blanks, unindented, word_ends }

// One or more of a page's lines, joined. `shape` is `text` with a filler in place of each byte
// that's quoted, escaped or in a placeholder, so any blank or operator in it is one that a shell
// acts on.
pub type Line {
  pub readonly text: Text = "",
  pub readonly shape: List<u8> = [],
  pub readonly is_cut_off: Bool = false,  // The block ended just after a backslash.
  pieces: List<Piece> = [],
  quotes: Quoting = Quoting.new(),
}

const filler: u8 = '\''

// Where one of the page's lines begins in the joined text.
data Piece { start: Size, line_number: Int }

pub fn read_all(block: Block) -> List<Line> {
  var found = List<Line>(), line = Line {}, join: Join? = none
  for index, written in block.lines {
    prompted = markdown.after_prompt(written)
    if join is none and block.has_prompts and prompted is none { continue }

    piece = if join is some(:backslash) { written } else { prompted else written }
    join = line.add(piece, block.line_number + index)
    if join is none { found.push(replace(edit line, Line {})) }
  }

  line.is_cut_off = join is some(:backslash)
  found.push(line)
  found.retain(one => not one.pieces.is_empty())
  found
}

// The number of the page's line that has the byte at `at`, which isn't a blank.
pub fn Line.number_at(self, at: Size) -> Int {
  @pieces[@pieces.partition_point(piece => piece.start <= at) - 1].line_number
}

type Join = backslash | operator

// Adds one of the page's lines, and returns what joins it to the next.
fn Line.add(edit self, written: Str, line_number: Int) -> Join? {
  piece = if @quotes.is_between_words() { unindented(written) } else { written }
  start = @shape.size
  for byte in piece.bytes {
    if byte == '#' and (@shape.last() is not some(last) or word_ends.has(last)) { break }
    @add_to_shape(byte)
  }

  is_escaped = @quotes.end_line()
  if is_escaped { @shape.truncate(@shape.size - 1) }
  @text.add(piece[..@shape.size - start])
  if @shape.skip(start, blanks) < @shape.size { @pieces.push(Piece { start, line_number }) }
  if is_escaped { return :backslash }

  trimmed = @shape.trim_end_chars(blanks)
  is_pipe = trimmed.ends_with("|") and not trimmed.ends_with(">|")
  if not is_pipe and not trimmed.ends_with("&&") { return none }

  size = trimmed.size
  @shape.truncate(size)
  @text.truncate(size)
  @add_to_shape(' ')
  @text.push(' ')
  :operator
}

fn Line.add_to_shape(edit self, byte: u8) {
  is_bare = @quotes.read(byte)
  opened = if is_bare and byte == '>' { placeholder_start(@shape) } else { none }
  @shape.push(if is_bare { byte } else { filler })
  if opened is some(start) { @shape[start..].fill(filler) }
}

// Where the placeholder such as `<ship>` begins that a `>` after `shape` would close.
fn placeholder_start(shape: [u8]) -> Size? {
  start = try shape.find_last_where(byte => word_ends.has(byte))
  inside = try shape[start + 1..].utf8()
  is_opened = shape[start] == '<' and not shape[..start].ends_with("<")
  is_name = not inside.is_empty() and inside.char_list().all(c => c == '/' or is_name_char(c))
  if is_opened and is_name { start } else { none }
}

pub fn is_name_char(c: Char) -> Bool {
  unicode.is_letter(c) or unicode.is_digit(c) or c is '-' | '_' | '.'
}
