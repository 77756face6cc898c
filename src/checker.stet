// Tries an example against the usage lines, and says what its words were bound to.
import ./arguments { Argument }
import ./catalog { Catalog }
import ./help { Help, UsageLine }
import ./machine { Machine }
import ./matcher
import ./pattern { Slot }

// A command or a flag has no values. An option that was left to its default was given 0 times.
pub data Binding { name: Text, values: List<Text> = [], times: Int = 0 }

pub type Verdict = matched(usage: Text, bindings: List<Binding>) | failed

data Compiled { usage: UsageLine, machine: Machine }

pub type Checker { lines: List<Compiled>, options: Catalog }

pub fn new(screen: Help) -> Checker {
  lines = screen.lines.map(usage => Compiled { usage, machine: machine.compile(usage.pattern) })
  Checker { lines, options: screen.options }
}

// `words` begins with the program's name. The first usage line that fits is used.
pub fn Checker.check(self, words: [Text]) -> Verdict {
  require not words.is_empty()

  given = arguments.read_all(@options.spellings, words[1..])
  for line in @lines {
    if not is_same_program(line.usage.program, words[0]) { continue }
    slots = matcher.match_all(line.machine, given) else continue
    return :matched(line.usage.text, @bind(line.machine, given, slots))
  }

  :failed
}

// Either name may have a folder before it, as in `./tool`.
fn is_same_program(a: Str, b: Str) -> Bool { a.split('/').last() == b.split('/').last() }

// The names come in the order of the example's words, and then those that have defaults.
fn Checker.bind(self, line: Machine, given: [Argument], slots: [Slot]) -> List<Binding> {
  var bound = Map<Text, Binding>(), filled = 0
  for argument in given {
    match argument.meaning {
      :word(word) | :operand(word) => {
        slot = slots[filled]
        filled += 1
        record(edit bound, slot.label(), if slot is :operand(_) { word } else { none })
      }
      :option(name, value) => record(edit bound, name, value)
      :dashes => {}
      :mistake(_) => panic("an example with a mistake matches nothing")
    }
  }

  for name in line.options() {
    if not bound.has(name) and @options.defaults.get(name) is some(value) {
      bound[name] = Binding { name, values: [value] }
    }
  }

  bound.values()
}

fn record(edit bound: Map<Text, Binding>, name: Str, take value: Text?) {
  edit binding = bound.get_or_insert(name, Binding { name })
  binding.times += 1
  if value is some(text) { binding.values.push(text) }
}
