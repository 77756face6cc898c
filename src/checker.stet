// Tries an example against the usage lines, and says what its words were bound to.
import ./arguments { Argument }
import ./catalog { Catalog }
import ./diagnosis { Diagnosis }
import ./help { Help }
import ./machine { Machine }
import ./matcher
import ./pattern { Slot }

// A command or a flag has no values. An option that was left to its default was given 0 times.
pub data Binding { name: Text, values: List<Text> = [], times: Int = 0 }

pub type Verdict =
  | matched(usage: Text, bindings: List<Binding>)
  | wrong_program(expected: List<Text>)
  | failed(Diagnosis, closest: List<Text>)  // Its positions count from the word after the program.

// The usage lines of one program, with a machine for each.
data Program { name: Text, lines: List<Text> = [], machines: List<Machine> = [] }

pub type Checker { programs: Map<Text, Program>, options: Catalog }

pub fn new(screen: Help) -> Checker {
  var programs = Map<Text, Program>()
  for line in screen.lines {
    edit program = programs.get_or_insert(file_name(line.program), Program { name: line.program })
    program.lines.push(line.text)
    program.machines.push(machine.compile(line.pattern))
  }

  Checker { programs, options: screen.options }
}

// `words` begins with the program's name. The first usage line that fits is used.
pub fn Checker.check(self, words: [Text]) -> Verdict {
  require not words.is_empty()

  program = @programs.get(file_name(words[0]))
    else return :wrong_program(@programs.map((_, known) => known.name))

  given = arguments.read_all(@options.spellings, words[1..])
  for index, line in program.machines {
    slots = matcher.match_all(line, given) else continue
    return :matched(program.lines[index], @bind(line, given, slots))
  }

  found = diagnosis.diagnose(program.machines, given)
  closest = found.closest.map(index => program.lines[index])
  :failed(found, closest)
}

// A program's name may have a folder before it, as in `./tool`.
fn file_name(path: Str) -> Str { path.cut_last('/').1 else path }

// The names come in the order of the example's words, and then those that have defaults.
fn Checker.bind(self, line: Machine, given: [Argument], slots: [Slot]) -> List<Binding> {
  var bound = Map<Text, Binding>(), filled = 0
  for argument in given {
    match argument.meaning {
      :word(word) | :operand(word) => {
        slot = slots[filled]
        filled += 1
        record(edit bound, slot.label(), if slot is :operand(_) { word } else { none })
      }
      :option(name, value) => record(edit bound, name, value)
      :dashes => {}
      :mistake(_) => panic("an example with a mistake matches nothing")
    }
  }

  for name in line.options() {
    if not bound.has(name) and @options.defaults.get(name) is some(value) {
      bound[name] = Binding { name, values: [value] }
    }
  }

  bound.values()
}

fn record(edit bound: Map<Text, Binding>, name: Str, take value: Text?) {
  edit binding = bound.get_or_insert(name, Binding { name })
  binding.times += 1
  if value is some(text) { binding.values.push(text) }
}
