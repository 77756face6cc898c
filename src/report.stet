// Checks each example, and words the result.
import printf
import shlex
import ./checker { Binding, Checker }
import ./examples { Example }

pub data Entry { is_match: Bool, details: List<Text> }

pub fn entry_for(example: Example, usage: Checker) -> Entry {
  match example.content {
    :unfinished => failure(["it has an unfinished quote or escape"])
    :operator(found) => failure(["a shell would act on its {found}: quote that, or leave it out"])
    :words(words) => match usage.check(words) {
      :matched(line, bindings) => {
        Entry { is_match: true, details: ["usage: {line}"] + bindings.map(show_binding) }
      }
      :failed => failure(["no usage line fits"])
    }
  }
}

fn failure(take details: List<Text>) -> Entry { Entry { is_match: false, details } }

pub fn Entry.text_for(self, example: Example) -> Text {
  verdict = if @is_match { "ok" } else { "FAIL" }
  var text = printable("{verdict} line {example.line_number}: {example.text}")
  for detail in @details { text.add(printable("  {detail}")) }
  text + "\n"
}

fn printable(line: Str) -> Text { printf.replace_control_chars(line.replace("\t", " ")) + "\n" }

// Values are quoted as for a shell, so a remark in parentheses can't be taken for one.
fn show_binding(binding: Binding) -> Text {
  var text = copy binding.name
  if not binding.values.is_empty() {
    text.add(" = {binding.values.map(value => shlex.quote(value)).join(" ")}")
  }

  if binding.times == 0 { text.add(" (default)") }
  if binding.times > max(binding.values.size, 1) { text.add(" ({binding.times} times)") }
  text
}

pub fn summary(total: Int, failed: Int) -> Text {
  "{total.with_noun("example", "examples")}: {total - failed} ok, {failed} failed\n"
}
