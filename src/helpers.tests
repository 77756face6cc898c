// Helpers that several test files share.
import ./checker { Checker }
import ./help
import ./limits { Limits }
import ./options { Spelling }
import ./pattern { Pattern }

// Splits at spaces, with no regard for quotes.
pub fn split_words(text: Str) -> List<Text> { text.words().map(word => "{word}") }

// Every way to put `count` of the pieces after the program's name.
pub fn mixes(pieces: [Text], count: Int) -> List<Text> {
  var all: List<Text> = ["t "]
  for _ in 0..count {
    all = all.flat_map(start => pieces.map(piece => start + piece))
  }

  all
}

// The bindings of an example that passes, as in `-v --out=a`, or else "fails". They follow `help: `
// or `version: ` if it asks for that, and with `shows_line` they follow the line that it matches.
pub fn outcome(usage: Checker, example: Str, shows_line: Bool = false) -> Text {
  (heading, bindings) = match usage.check(split_words(example)) {
    :matched(line, bindings) => (if shows_line { "{line}: " } else { "" }, bindings)
    :asked(topic, bindings) => ("{topic.name}: ", bindings)
    :wrong_program(_) | :failed(_, _) => return "fails"
  }

  heading + bindings.map(binding => ([binding.name] + binding.values).join("=")).join(" ")
}

// What a screen's first usage line means, whichever way it's written.
pub fn meaning_of(line: Str, described: Str = "") -> (Pattern, Limits, List<Spelling>) {
  screen = help.parse("Usage: tool {line}\n\n{described}")
  (screen.lines[0].pattern, screen.lines[0].limits, screen.options.spellings)
}
