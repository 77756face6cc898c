// Follows a shell's quotes and escapes, a byte at a time. shlex takes those away, so this finds
// what only counts when it isn't quoted.

pub const blanks = ascii_set(" \t\r")  // What shlex splits words at.

// The blanks and the operators, each of which ends a word unless it's quoted.
pub const word_ends = ascii_set(" \t\r|&;<>")

pub fn unindented(line: Str) -> Str { line[line.skip(0, blanks)..] }

// `escaping` is bash's $'…'.
type Quote = outside | single | double | escaping

pub type Quoting {
  quote: Quote = :outside,
  is_escaping: Bool = false,  // A backslash is waiting for its character.
  previous: u8 = ' ',         // It's a backslash after any escaped character.
}

pub fn Quoting.new() -> Quoting { Quoting {} }

pub fn Quoting.is_between_words(self) -> Bool {
  @quote is :outside and not @is_escaping and blanks.has(@previous)
}

// Returns whether `byte` is bare: it isn't quoted or escaped, and isn't a quote or an escape
// itself.
pub fn Quoting.read(edit self, byte: u8) -> Bool {
  if @is_escaping {
    @is_escaping = false
    @previous = '\\'
    return false
  }

  var is_bare = false
  match (@quote, byte) {
    (:single | :escaping, '\'') | (:double, '"') => @quote = :outside
    (:single, _) => {}
    (_, '\\') => {
      @is_escaping = true
      return false
    }
    (:outside, '\'') => @quote = if @previous == '$' { :escaping } else { :single }
    (:outside, '"') => @quote = :double
    (:outside, _) => is_bare = true
    else => {}
  }

  @previous = byte
  is_bare
}

// Returns whether the line ended with a backslash that joins it to the next.
pub fn Quoting.end_line(edit self) -> Bool { replace(edit @is_escaping, false) }
