// What a usage line says by writing several tokens as one word, with no space between them.
import ./tokens { Located }

// Puts parentheses around each word that has a bar outside all brackets, as `start|stop` has. A
// word goes on through the spaces in its brackets.
pub fn group_barred_words(line: Str, line_number: Int) -> Text {
  located = tokens.locate(line, line_number)
  var grouped = "", copied = 0, start = 0, depth = 0, has_bar = false
  for index, one in located {
    if depth == 0 and (index == 0 or is_break(line, located[index - 1], one)) { start = one.start }
    match one.token {
      :open(_) => depth += 1
      :close(_) if depth == 0 => return line  // Parsing refuses it, but a `(` would hide the fault.
      :close(_) => depth -= 1
      :bar(:tight) if depth == 0 => has_bar = true
      else => {}
    }

    goes_on = depth > 0 or (located.get(index + 1) is some(next) and not is_break(line, one, next))
    if has_bar and not goes_on {
      grouped.add("{line[copied..start]}({line[start..one.end]})")
      copied = one.end
      has_bar = false
    }
  }

  grouped + line[copied..]
}

// A bar or a comma that has a space on either side belongs to no word.
fn is_break(line: Str, left: Located, right: Located) -> Bool {
  left.end < right.start
    or [left, right].any(one => one.token is :bar(_) and tokens.has_space_beside(line, one.start))
}
