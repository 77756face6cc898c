// Finds how far a failing example gets, and what the usage lines expected there.
import ./arguments { Argument, Meaning, Mistake }
import ./machine { Machine }
import ./matcher
import ./options { Spelling }

pub data Diagnosis {
  // The first argument that leaves no way to match, whatever follows it. It's none if the example
  // just ends too soon.
  stuck: Argument?,
  can_mend: Bool = false,  // It's a miswritten option, and one that it may mean could stand there.
  // The commands and operands that could stand there, and the options that a line may need.
  expected: List<Text> = [],
  // The options that could stand there too. They're only listed if it's stuck at an option.
  also_allowed: List<Text> = [],
  can_end: Bool = false,
  closest: List<Size> = [],  // The indexes of the lines that got that far.
}

pub fn diagnose(lines: [Machine], given: [Argument], spellings: [Spelling]) -> Diagnosis {
  reached = given[..reach(lines, given)]
  stuck: read Argument? = given.get(reached.size)
  meant = if stuck?.meaning is some(:mistake(made)) { options_meant(made, spellings) } else { [] }
  can_mend = meant.any(name => {
    lines.any(line => matcher.can_go_on_with(line, reached, Meaning.option(name, none)))
  })

  lists_options = not can_mend and stuck?.meaning is some(:option(_, _) | :mistake(_))
  var words = Set<Text>(), needed = Set<Text>(), allowed = Set<Text>()
  var closest = List<Size>(), can_end = false
  for index, line in lines {
    if not matcher.can_begin_with(line, reached) { continue }
    closest.push(index)
    if matcher.match_all(line, reached) is not none { can_end = true }
    words.extend(matcher.next_slots(line, reached).map(slot => slot.label()))

    if reached.any(argument => argument.meaning is :dashes) { continue }
    needs = line.needed_options()
    for name in if lists_options { line.options() } else { needs } {
      if not matcher.can_go_on_with(line, reached, Meaning.option(name, none)) { continue }
      if needs.has(name) { needed.add(name) } else { allowed.add(name) }
    }
  }

  also_allowed = allowed.keys().filter(name => not needed.has(name))
  expected = words.keys() + needed.keys()
  var found = Diagnosis { stuck, can_mend, expected, also_allowed, can_end, closest }

  // A bad value is beside the point if its option doesn't fit either.
  if not can_mend and meant is [name] and edit found.stuck is some(argument) {
    argument.meaning = :option(name, none)
  }

  found
}

fn options_meant(mistake: Mistake, spellings: [Spelling]) -> List<Text> {
  mistake.names().map(name => {
    found = options.find_exact(spellings, name) else panic("a mistake names known options")
    found.option
  })
}

// The most arguments that a matching example could begin with. If some can't begin one then neither
// can more, so this is a binary search.
fn reach(lines: [Machine], given: [Argument]) -> Size {
  var low = 0, high = given.size
  while low < high {
    middle = high - (high - low) / 2
    if lines.any(line => matcher.can_begin_with(line, given[..middle])) {
      low = middle
    } else {
      high = middle - 1
    }
  }

  low
}
