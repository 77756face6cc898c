// Measures a help screen's lines in columns, with a tab stop at every eighth.

// The width of `text` at the start of a line.
pub fn width(text: Str) -> Int {
  var columns = 0
  for c in text.chars {
    columns += if c == '\t' { 8 - columns % 8 } else { 1 }
  }

  columns
}

pub fn indentation(line: Str) -> Int { width(line[..line.size - line.trim_start().size]) }

expect indentation(" \t x") == 9
