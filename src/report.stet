// Checks each example, and words the result.
import printf
import shlex
import unicode
import ./arguments { Argument, Meaning }
import ./checker { Binding, Checker }
import ./diagnosis { Diagnosis }
import ./examples { Example, Skip }
import ./requests { Topic }

pub table Outcome | label: Str {
  ok              | "ok"
  failed          | "FAIL"
  skipped         | "skip"
}

pub data Entry { outcome: Outcome, details: List<Text> }

pub fn entry_for(example: Example, usage: Checker) -> Entry {
  match example.content {
    :unfinished => failure(["it has an unfinished quote or escape"])
    :operator(found) => failure(["a shell would act on its {found}: quote that, or leave it out"])
    :skipped(skip) => Entry { outcome: :skipped, details: [reason_for(skip)] }
    :words(words) => match usage.check(words) {
      :matched(line, bindings) => success("usage: {line}", bindings)
      :asked(topic, bindings) => success(heading_for(topic), bindings)
      :wrong_program(names) => {
        failure(point_at(words, 0, "this isn't the program's name") + ["expected: {either(names)}"])
      }
      :failed(found, closest) => failure(explain(words, found, closest))
    }
  }
}

fn success(heading: Text, bindings: [Binding]) -> Entry {
  Entry { outcome: :ok, details: [heading] + bindings.map(show_binding) }
}

fn failure(take details: List<Text>) -> Entry { Entry { outcome: :failed, details } }

table heading_for(topic: Topic) -> Str {
  :help    => "asks for help"
  :version => "asks for the version"
}

table reason_for(skip: Skip) -> Str {
  :not_first   => "the program isn't the first word"
  :needs_shell => "only a shell can work out its words"
}

fn explain(words: [Text], found: Diagnosis, closest: [Text]) -> List<Text> {
  var details = match found.stuck {
    some(stuck) => point_at(words, word_at_fault(stuck), complaint(stuck.meaning))
    none => point_past_end(words, found.among)
  }

  details.push("expected: {expectation(found)}")
  if not found.also_allowed.is_empty() {
    details.push("also allowed: {either(found.also_allowed)}")
  }

  if closest is [line] { details.push("closest usage: {line}") }
  details
}

// An index into the example's words, which begin with the program's name.
fn word_at_fault(stuck: Argument) -> Size {
  distance = if stuck.meaning is :mistake(:wrong_value(_, _, _, words)) { words } else { 0 }
  stuck.position + 1 + distance
}

fn complaint(meaning: Meaning) -> Text {
  match meaning {
    :word(word) | :operand(word) => "{shlex.quote(word)} doesn't fit here"
    :dashes => "only operands can follow --, and something else is still needed"
    :option(name, _) => "{name} doesn't fit with the words before it"
    :mistake(:unknown(typed)) => "there's no option {typed}"
    :mistake(:ambiguous(typed, fitting)) => "{typed} could be {either(fitting)}"
    :mistake(:missing_value(option, 1)) => "{option} has no value"
    :mistake(:missing_value(option, needed)) => "{option} needs {needed} values"
    :mistake(:unwanted_value(option)) => "{option} takes no value"
    :mistake(:wrong_value(option, value, _, _)) => "{option} can't be {shlex.quote(value)}"
  }
}

fn expectation(found: Diagnosis) -> Text {
  match found.stuck?.meaning {
    some(:mistake(:ambiguous(_, _))) if found.can_mend =>
      "enough of the name to fit just one option"
    some(:mistake(:missing_value(option, 1))) => "a value after {option}"
    some(:mistake(:missing_value(option, needed))) => "{needed} values after {option}"
    some(:mistake(:unwanted_value(option))) => "{option} by itself"
    some(:mistake(:wrong_value(_, _, choices, _))) => either(choices)
    _ if found.can_end => either(found.expected + ["the end of the example"])
    _ if found.expected.is_empty() => "nothing, since no example can match these usage lines"
    else => either(found.expected)
  }
}

// Words are counted from 1, starting with the program's name.
fn point_at(words: [Text], index: Size, message: Str) -> List<Text> {
  underline = "^".repeat(max(width(words[index..=index]), 1))
  margin = if index == 0 { 0 } else { width(words[..index]) + 1 }
  [show_words(words), " ".repeat(margin) + underline, "stopped at word {index + 1}: {message}"]
}

fn point_past_end(words: [Text], among: Text?) -> List<Text> {
  pointer = " ".repeat(width(words) + 1) + "^"
  place = if among is some(option) { ", among the values of {option}" } else { "" }
  [show_words(words), pointer, "stopped after word {words.size}: the example ends too soon{place}"]
}

fn show_words(words: [Text]) -> Text { printable(shlex.join(words)) }

fn width(words: [Text]) -> Int { unicode.display_width(show_words(words)) }

fn either(names: [Text]) -> Text {
  if names.size < 2 { return names.join("") }
  "{names[..names.size - 1].join(", ")} or {names[names.size - 1]}"
}

// `page` is none for an example from a list.
pub fn Entry.text_for(self, example: Example, page: Text?) -> Text {
  place = if page is some(name) { "{name}:" } else { "line " }
  var text = printable("{@outcome.label} {place}{example.line_number}: {example.text}")
  for detail in @details { text.add("\n  {printable(detail)}") }
  text + "\n\n"
}

fn printable(line: Str) -> Text { printf.replace_control_chars(line.replace("\t", " ")) }

// Values are quoted as for a shell, so a remark in parentheses can't be taken for one.
fn show_binding(binding: Binding) -> Text {
  var text = copy binding.name
  if not binding.values.is_empty() { text.add(" = {show_words(binding.values)}") }
  if binding.times == 0 { text.add(" (default)") }
  if binding.times > max(binding.values.size, 1) { text.add(" ({binding.times} times)") }
  text
}

pub data Tally { ok: Int = 0, failed: Int = 0, skipped: Int = 0 }

pub fn Tally.add(edit self, outcome: Outcome) {
  match outcome {
    :ok => @ok += 1
    :failed => @failed += 1
    :skipped => @skipped += 1
  }
}

pub fn Tally.summary(self) -> Text {
  var counts = "{@ok.with_commas()} ok, {@failed.with_commas()} failed"
  if @skipped > 0 { counts.add(", {@skipped.with_commas()} skipped") }
  "{(@ok + @failed + @skipped).with_noun("example", "examples")}: {counts}\n"
}
