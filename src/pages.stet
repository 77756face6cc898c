// Picks out the examples of a Markdown page: the commands that run the program, or mention it.
import ./checker
import ./commands { Command }
import ./examples { Content, Example }
import ./lines { Line }
import ./markdown
import ./quoting { blanks }

// `programs` has the names of the help screen's programs, without their folders.
pub fn read_all(page: Str, programs: [Text]) -> List<Example> {
  markdown.shell_blocks(page)
    .flat_map(block => lines.read_all(block))
    .flat_map(line => examples_on(line, programs))
}

fn examples_on(line: Line, programs: [Text]) -> List<Example> {
  // Each command that mentions the program is reported, and there's at most one entry for each.
  claim if commands.split(line) is :commands(all) {
    result.size <= all.size and every command in all {
      if mentions(command.text, programs) {
        any example in result {
          example.text == command.text and example.line_number == command.line_number
        }
      }
    }
  }

  // A line that can't be split is reported once if it mentions the program, and can't pass.
  claim if commands.split(line) is not :commands(_) {
    result.size == (if mentions(line.text, programs) { 1 } else { 0 })
      and every example in result { example.content is :unfinished | :skipped(:needs_shell) }
  }

  content: Content = match commands.split(line) {
    :commands(all) => return all.filter_map(command => example_of(command, programs))
    :needs_shell => :skipped(:needs_shell)
    :unfinished => :unfinished
  }

  if not mentions(line.text, programs) { return [] }
  line_number = line.number_at(line.shape.skip(0, blanks))
  [Example { line_number, text: examples.trimmed(line.text), content }]
}

fn example_of(command: Command, programs: [Text]) -> Example? {
  // The words that are checked run from the program's name to the end of the command, unchanged.
  // Only assignments and `sudo` are left out, and no redirection lacks its target.
  claim if result?.content is some(:words(words)) {
    command.missing_target is none
      and 0 < words.size <= command.words.size
      and programs.has(checker.file_name(words[0]))
      and every at, word in command.words {
        dropped = command.words.size - words.size
        if at < dropped {
          word.is_assignment or word.value == "sudo"
        } else {
          word.value == words[at - dropped]
        }
      }
  }

  // A command that begins with the program's name is never skipped or passed over.
  claim if command.words.first() is some(first)
      and not first.is_assignment
      and programs.has(first.value)
      and not first.value.has('/') {
    result?.content is some(:words(_) | :operator(_))
  }

  words = without_prefixes(command, programs)
  content: Content = if words.first() is some(first) and programs.has(checker.file_name(first)) {
    if command.missing_target is some(found) { :operator(found) } else { :words(words) }
  } else if mentions(command.text, programs) {
    :skipped(:not_first)
  } else {
    return none
  }

  Example { line_number: command.line_number, text: command.text, content }
}

// Drops the leading `NAME=value` words, and `sudo` unless that's the program.
fn without_prefixes(command: Command, programs: [Text]) -> List<Text> {
  drops_sudo = not programs.has("sudo")
  start = command.words.find_where(
    word => not (word.is_assignment or (drops_sudo and word.value == "sudo"))
  )
  command.words[start else command.words.size..].map(word => word.value)
}

fn mentions(text: Str, programs: [Text]) -> Bool {
  for name in programs {
    for at in 0..=text.size - name.size {
      if text.slice(at, at + name.size) != name { continue }
      var before = text[..at], after = text[at + name.size..]
      if not extends_name(before.next_back()) and not extends_name(after.next_char()) {
        return true
      }
    }
  }

  false
}

fn extends_name(beside: Char?) -> Bool { beside is some(c) and lines.is_name_char(c) }
