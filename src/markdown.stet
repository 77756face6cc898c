// Finds the fenced blocks of a Markdown page that hold a shell's commands.
import ./quoting { blanks, unindented }

// `line_number` is that of the first of `lines`, which have lost their fence's indentation.
pub data Block { line_number: Int, lines: List<Str>, has_prompts: Bool }

pub fn shell_blocks(page: Str) -> List<Block> {
  lines = page.lines()
  var found = List<Block>(), next = 0
  while next < lines.size {
    opening = opening_fence(lines[next])
    next += 1
    fence = opening else continue

    size = lines[next..].find_where(line => fence.is_closed_by(line)) else lines.size - next
    inside =
      lines[next..next + size].map(line => line[min(margin_bytes(line), fence.margin_bytes)..])
    has_prompts = inside.any(line => after_prompt(line) is not none)
    if fence.is_for_shell() and (has_prompts or not inside.any(is_usage_heading)) {
      found.push(Block { line_number: next + 1, lines: inside, has_prompts })
    }

    next += size + 1
  }

  found
}

// Returns none if the line has no prompt.
pub fn after_prompt(line: Str) -> Str? { unindented(line).strip_prefix("$ ") }

fn is_usage_heading(line: Str) -> Bool { unindented(line).starts_with_no_case_ascii("usage:") }

fn margin_bytes(line: Str) -> Size { line.skip(0, blanks) }

// `marks` is its run of backticks or tildes, and `margin_bytes` is the size of all before that.
data Fence { margin_bytes: Size, marks: Str, language: Str }

// The markers of list items count as indentation, but only here: none can close a block.
fn opening_fence(line: Str) -> Fence? {
  var text = unindented(line)
  while after_list_marker(text) is some(rest) { text = unindented(rest) }
  is_backticks = text.starts_with("```")
  if not is_backticks and not text.starts_with("~~~") { return none }

  size = if is_backticks { text.skip(0, "`") } else { text.skip(0, "~") }
  rest = text[size..]
  if is_backticks and rest.has('`') { return none }
  Fence {
    margin_bytes: line.size - text.size,
    marks: text[..size],
    language: rest.words().first() else "",
  }
}

const digits = ascii_set("0123456789")

// What follows the `-`, `*`, `+`, `1.` or `1)` that `text` begins with, if a space does.
fn after_list_marker(text: Str) -> Str? {
  size = text.skip(0, digits)
  mark = try text.get(size)
  is_marker = if size == 0 { mark is '-' | '*' | '+' } else { mark is '.' | ')' }
  if is_marker and text.get(size + 1) is some(' ' | '\t') { text[size + 1..] } else { none }
}

fn Fence.is_closed_by(self, line: Str) -> Bool {
  text = line.trim_chars(blanks)
  text.starts_with(@marks) and text.bytes.all(byte => byte == @marks[0])
}

fn Fence.is_for_shell(self) -> Bool {
  @language is "" | "sh" | "bash" | "zsh" | "shell" | "console"
}
