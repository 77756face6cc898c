// Finds how far a failing example gets, and what the usage lines expected there.
import ./arguments { Argument, Meaning, Mistake }
import ./help { UsageLine }
import ./limits { Limits }
import ./machine { Machine }
import ./matcher
import ./options { Spelling }

pub data Diagnosis {
  // The first argument that leaves no way to match, whatever follows it. It's none if the example
  // just ends too soon.
  stuck: Argument?,
  among: Text? = none,     // It ends too soon, while this option could still take a word.
  can_mend: Bool = false,  // It's a miswritten option, and one that it may mean could stand there.
  // The commands and operands that could stand there, and the options that a line may need.
  expected: List<Text> = [],
  // The options that could stand there too. They're only listed if it's stuck at an option.
  also_allowed: List<Text> = [],
  can_end: Bool = false,
  closest: List<Size> = [],  // The indexes of the lines that got that far.
}

// A usage line, and how many of the arguments come before the first value that it refuses.
data Candidate { index: Size, machine: read Machine, allowed: Size }

fn Candidate.can_begin_with(self, start: [Argument]) -> Bool {
  start.size <= @allowed and matcher.can_begin_with(@machine, start)
}

// `machines` has the machine of each of `lines`.
pub fn diagnose(
  lines: [UsageLine],
  machines: [Machine],
  given: [Argument],
  spellings: [Spelling],
) -> Diagnosis {
  var candidates = List<Candidate>()
  for index, line in lines {
    allowed = line.limits.find_refused(given) else given.size
    candidates.push(Candidate { index, machine: machines[index], allowed })
  }

  reached = given[..reach(candidates, given)]
  closest = candidates.filter(line => line.can_begin_with(reached)).map(line => line.index)
  stuck: read Argument? = given.get(reached.size)
  meant = if stuck is some(argument) { options_meant(argument.meaning, spellings) } else { [] }
  fitting = closest.filter(index => {
    meant.any(name => matcher.can_go_on_with(machines[index], reached, Meaning.option(name, [])))
  })

  can_mend = not fitting.is_empty()
  lists_options = not can_mend and stuck?.meaning is some(:option(_, _) | :mistake(_))
  var words = Set<Text>(), needed = Set<Text>(), allowed = Set<Text>()
  var can_end = false
  for index in closest {
    line = machines[index]
    if matcher.match_all(line, reached) is not none { can_end = true }
    words.extend(matcher.next_slots(line, reached).map(slot => slot.label()))

    if reached.any(argument => argument.meaning is :dashes) { continue }
    needs = line.needed_options()
    for name in if lists_options { line.options() } else { needs } {
      if not matcher.can_go_on_with(line, reached, Meaning.option(name, [])) { continue }
      if needs.has(name) { needed.add(name) } else { allowed.add(name) }
    }
  }

  also_allowed = allowed.keys().filter(name => not needed.has(name))
  expected = words.keys() + needed.keys()
  var found = Diagnosis { stuck, can_mend, expected, also_allowed, can_end, closest }

  if stuck is none
      and given.last() is some(last)
      and last.has_room
      and last.meaning is :option(name, _) {
    found.among = name
  }

  if edit found.stuck is some(argument) and meant is [name] {
    if not can_mend {
      // A bad value is beside the point if its option doesn't fit either.
      argument.meaning = :option(name, [])
    } else if argument.meaning is :option(_, values) {
      argument.meaning =
        :mistake(wrong_value(argument, name, values, fitting.map(index => lines[index].limits)))
    }
  }

  found
}

// Finds the first of an option's values that leaves no line, among lines that each refuse one.
fn wrong_value(argument: Argument, name: Text, values: [Text], lines: [Limits]) -> Mistake {
  place =
    lines.map(line => line.count_allowed(name, values)).max() else panic("a line could take it")
  furthest = lines.filter(line => line.count_allowed(name, values) == place)
  choices = Set.of(furthest.flat_map(line => line.listed(name, place))).keys()
  distance = if argument.words_taken == 0 { 0 } else { place + 1 }
  :wrong_value(argument.spelling, values[place], choices, distance)
}

// The options that an argument may have been meant for, if it's miswritten or its value is wrong.
fn options_meant(meaning: Meaning, spellings: [Spelling]) -> List<Text> {
  match meaning {
    :option(name, values) if not values.is_empty() => [name]
    :mistake(made) => made.names().map(name => {
      found = options.find_exact(spellings, name) else panic("a mistake names known options")
      found.option
    })
    else => []
  }
}

// The most arguments that a matching example could begin with. If some can't begin one then neither
// can more, so this is a binary search.
fn reach(lines: [Candidate], given: [Argument]) -> Size {
  var low = 0, high = given.size
  while low < high {
    middle = high - (high - low) / 2
    if lines.any(line => line.can_begin_with(given[..middle])) {
      low = middle
    } else {
      high = middle - 1
    }
  }

  low
}
