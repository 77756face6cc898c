// Tries an example against the usage lines, and says what its words were bound to.
part proofs/checker

import ./arguments { Argument }
import ./catalog { Catalog }
import ./diagnosis { Diagnosis }
import ./help { Help, UsageLine }
import ./machine { Machine }
import ./matcher
import ./options
import ./pattern { Slot }
import ./requests { Request, Topic }

// A command or a flag has no values. An option that was left to its default was given 0 times.
pub data Binding { name: Text, values: List<Text> = [], times: Int = 0 }

pub type Verdict =
  | matched(usage: Text, bindings: List<Binding>)
  | asked(Topic, bindings: List<Binding>)  // It matches no line, but asks for help or the version.
  | wrong_program(expected: List<Text>)
  | failed(Diagnosis, closest: List<Text>)  // Its positions count from the word after the program.

// The usage lines of one program, with a machine for each.
type Program { name: Text, lines: List<UsageLine> = [], machines: List<Machine> = [] }
  claim @lines.size == @machines.size
  claim every index in 0..@lines.size { keeps_required(@machines[index], @lines[index]) }
  claim every index in 0..@lines.size { keeps_ways(@machines[index], @lines[index]) }

spec fn keeps_required(compiled: Machine, line: UsageLine) -> Bool {
  every name: Text {
    if line.pattern.requires(name) { machine.must_fill(compiled.steps, 0, name) }
  }
}

spec fn keeps_ways(compiled: Machine, line: UsageLine) -> Bool {
  every words: List<arguments.Meaning> {
    if line.pattern.takes(words) { machine.accepts(compiled.steps, 0, words) }
  }
}

fn Program.add(edit self, line: UsageLine) {
  @machines.push(machine.compile(line.pattern))
  @lines.push(line)
}

pub type Checker { programs: Map<Text, Program>, options: Catalog }

spec fn has_line(programs: Map<Text, Program>, line: UsageLine) -> Bool {
  programs.get(file_name(line.program)) is some(program) and program.lines.has(line)
}

pub fn new(screen: Help) -> Checker {
  // It has the screen's options, and just the screen's usage lines.
  claim result.options.spellings == screen.options.spellings
  claim every _, program in result.programs {
    every line in program.lines { screen.lines.has(line) }
  }

  claim every line in screen.lines { has_line(result.programs, line) }

  var programs = Map<Text, Program>()
  for index, line in screen.lines {
    invariant every i in 0..index { has_line(programs, screen.lines[i]) }

    edit program = programs.get_or_insert(file_name(line.program), Program { name: line.program })
    program.add(line)
  }

  Checker { programs, options: screen.options }
}

// Without their folders.
pub fn Checker.program_names(self) -> List<Text> { @programs.keys() }

// What one argument gives to one name.
data Use { name: Text, values: List<Text> }

// What each argument gives, if the words go to `slots` in order. A `--` gives nothing.
spec fn uses_of(given: [Argument], slots: [Slot]) -> [Use] {
  last = given.last() else return []
  earlier = given[..given.size - 1]
  uses_of(earlier, slots) + use_of(last.meaning, slots.get(matcher.words_of(earlier).size))
}

spec fn use_of(meaning: arguments.Meaning, slot: Slot?) -> [Use] {
  match meaning {
    :option(name, values) => [Use { name, values }]
    :word(word) | :operand(word) if slot is some(:operand(name)) => [Use { name, values: [word] }]
    :word(word) => [Use { name: word, values: [] }]
    else => []
  }
}

spec fn values_for(all: [Use], name: Text) -> [Text] {
  last = all.last() else return []
  before = values_for(all[..all.size - 1], name)
  if last.name == name { before + last.values } else { before }
}

spec fn times_for(all: [Use], name: Text) -> Int { all.count(one => one.name == name) }

// A binding that was given no times holds a default.
spec fn is_tally(binding: Binding, all: [Use]) -> Bool {
  binding.times == times_for(all, binding.name)
    and (binding.times == 0 or binding.values == values_for(all, binding.name))
}

// Whether each name that's used has one binding, which has just what that name was given.
spec fn tallies(bindings: [Binding], all: [Use]) -> Bool {
  (every binding in bindings { is_tally(binding, all) })
    and (every one in all {
      any binding in bindings { binding.name == one.name }
    })
    and every j in 0..bindings.size {
      every i in 0..j { bindings[i].name != bindings[j].name }
    }
}

spec fn binds_once(bindings: [Binding], given: [Argument]) -> Bool {
  any slots: List<Slot> {
    matcher.all_fit(slots, matcher.words_of(given)) and tallies(bindings, uses_of(given, slots))
  }
}

spec fn has_value(bindings: [Binding], word: Text) -> Bool {
  any binding in bindings { binding.times > 0 and binding.values.has(word) }
}

spec fn binds_long_word(bindings: [Binding], spellings: [options.Spelling], word: Text) -> Bool {
  any binding in bindings {
    binding.times > 0
      and (options.stands_for(spellings, arguments.name_in(word), binding.name)
        or (arguments.needs_value(spellings, binding.name) and binding.values.has(word)))
  }
}

spec fn has_word(bindings: [Binding], name: Text) -> Bool {
  any binding in bindings {
    binding.name == name and binding.times > 0 and not binding.values.is_empty()
  }
}

spec fn fills_required(bindings: [Binding], line: UsageLine) -> Bool {
  every name: Text {
    if line.pattern.requires(name) { has_word(bindings, name) }
  }
}

spec fn can_share_out(lines: [UsageLine], given: [Argument]) -> Bool {
  matcher.has_no_option(given) and any line in lines { line.pattern.takes(matcher.words_of(given)) }
}

// `words` begins with the program's name. The first usage line that fits is used.
pub fn Checker.check(self, words: [Text]) -> Verdict {
  require not words.is_empty()

  spec rest = words[1..]
  spec spellings = @options.spellings

  // No argument is lost, bound twice or made up, and each name's values keep their order.
  claim if result is :matched(_, bindings) | :asked(_, bindings) {
    binds_once(bindings, arguments.read_all(spellings, rest))
  }

  // Every word after the first `--` is bound as a value, and so isn't a command or a flag.
  claim if result is :matched(_, bindings) | :asked(_, bindings)
      and rest.find("--") is some(dashes) {
    every at in dashes + 1..rest.size { has_value(bindings, rest[at]) }
  }

  // A long option, shortened or not, is bound to the one option that it stands for, unless the word
  // is itself a value of an option that needs one.
  claim if result is :matched(_, bindings) | :asked(_, bindings) {
    every at in 0..rest.size {
      if arguments.is_long_word(rest, at) { binds_long_word(bindings, spellings, rest[at]) }
    }
  }

  // Each required operand of the line that's reported has a word, whatever repeats before it.
  claim if result is :matched(usage, bindings) {
    @programs.get(file_name(words[0])) is some(known)
      and any line in known.lines { line.text == usage and fills_required(bindings, line) }
  }

  // The line that's reported doesn't rule out any of the values that were given.
  claim if result is :matched(usage, _) {
    @programs.get(file_name(words[0])) is some(known) and any line in known.lines {
      line.text == usage and every argument in arguments.read_all(spellings, rest) {
        not line.limits.rules_out(argument.meaning)
      }
    }
  }

  // An example with no options passes if there's any way to share out its words along some line. So
  // it never fails because a repeated operand took too many.
  claim if @programs.get(file_name(words[0])) is some(known)
      and can_share_out(known.lines, arguments.read_all(spellings, rest)) {
    result is :matched(_, _)
  }

  // An example that matches a line is reported as a match, and never as asking for something.
  claim if result is not :matched(_, _) and @programs.get(file_name(words[0])) is some(known) {
    every i in 0..known.lines.size {
      matcher.match_all(known.machines[i], arguments.read_all(spellings, rest)) is none
        or known.lines[i].limits.find_refused(arguments.read_all(spellings, rest)) is not none
    }
  }

  // Asking hides no wrong command: there's nothing before the option but commands that begin a
  // line.
  claim if result is :asked(topic, _) {
    @programs.get(file_name(words[0])) is some(known) and any request: Request {
      request.topic == topic
        and requests.is_written(request, arguments.read_all(spellings, rest), spellings)
        and requests.is_allowed(
          request,
          arguments.read_all(spellings, rest),
          known.lines,
          known.machines,
        )
    }
  }

  program = @programs.get(file_name(words[0]))
    else return :wrong_program(@programs.map((_, known) => known.name))

  given = arguments.read_all(@options.spellings, words[1..])
  for index, line in program.machines {
    invariant not can_share_out(program.lines[..index], given)
    invariant every i in 0..index {
      matcher.match_all(program.machines[i], given) is none
        or program.lines[i].limits.find_refused(given) is not none
    }

    slots = matcher.match_all(line, given) else continue
    if program.lines[index].limits.find_refused(given) is not none { continue }
    bindings = @bind(given, slots, line.options())
    proof arguments_are_bound(bindings, given, slots)

    return :matched(program.lines[index].text, bindings)
  }

  if requests.find(program.lines, program.machines, given, @options.spellings) is some(request) {
    slots = request.commands.map(command => Slot.command(command))
    proof commands_fit(request.commands, given[..given.size - 1])
    bindings = @bind(given, slots, defaulted: [])
    proof arguments_are_bound(bindings, given, slots)

    return :asked(request.topic, bindings)
  }

  found = diagnosis.diagnose(program.lines, program.machines, given, @options.spellings)
  closest = found.closest.map(index => program.lines[index].text)
  :failed(found, closest)
}

// A program's name may have a folder before it, as in `./tool`.
pub fn file_name(path: Str) -> Str { path.cut_last('/').1 else path }

// The names come in the order of the example's words, and then any of `defaulted` that were left
// to their defaults.
fn Checker.bind(self, given: [Argument], slots: [Slot], defaulted: [Text]) -> List<Binding> {
  proved require matcher.all_fit(slots, matcher.words_of(given))
  spec all = uses_of(given, slots)
  claim tallies(result, all)

  var bound = Map<Text, Binding>(), filled = 0
  for index, argument in given {
    invariant filled == matcher.words_of(given[..index]).size
    invariant every name: Text { holds_tally(bound, uses_of(given[..index], slots), name) }

    proof word_of_argument(given, index)
    prove given[..index + 1][..index] == given[..index]
    prove uses_of(given[..index + 1], slots)
      == uses_of(given[..index], slots) + use_of(argument.meaning, slots.get(filled))
    match argument.meaning {
      :word(word) | :operand(word) => {
        slot = slots[filled]
        prove pattern.may_fill(slot, argument.meaning)
        filled += 1
        record(edit bound, slot.label(), if slot is :operand(_) { [word].list() } else { [] })
      }
      :option(name, values) => record(edit bound, name, values)
      :dashes => {}
      :mistake(_) => panic("an example with a mistake matches nothing")
    }
  }

  prove every name, binding in bound { binding.name == name and is_tally(binding, all) } by {
    prove holds_tally(bound, all, name)
  }

  prove every one in all { bound.has(one.name) } by { prove holds_tally(bound, all, one.name) }
  for name in defaulted {
    invariant every key, binding in bound { binding.name == key and is_tally(binding, all) }
    invariant every one in all { bound.has(one.name) }

    if not bound.has(name) and @options.defaults.get(name) is some(value) {
      bound[name] = Binding { name, values: [value] }
    }
  }

  proof values_tally(bound, all)
  bound.values()
}

fn record(edit bound: Map<Text, Binding>, name: Str, values: [Text]) {
  edit binding = bound.get_or_insert(name, Binding { name })
  binding.times += 1
  binding.values.extend(values)
}
