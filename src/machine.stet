// Compiles a pattern to a list of steps, as is done for a regular expression.
part proofs/machine

import ./arguments { Meaning }
import ./pattern { Pattern, Slot }

// An optional option isn't a branch. It's a step that makes room for the option, whether or not
// it was given, so that `[-a] [-b] [-c]` has one path through it and not eight.
pub type Step =
  | slot(Slot)
  | need(List<Text>)   // As `allow`, and one of them has to be among those given.
  | allow(List<Text>)  // Each of these may be given once more.
  | allow_any_number(List<Text>)
  | fork(preferred: Size, other: Size)
  | jump(Size)
  | done

pub type Machine {
  pub readonly steps: List<Step> = [],
  // For each option, the last step from which a place for it may be reached.
  last_chance: Map<Text, Size> = Map(),
}

// Whether a path that's at `step` has to go on, and can't leap past step `end`.
pub spec fn stays_within(step: Step, end: Int) -> Bool {
  match step {
    :fork(preferred, other) => preferred <= end and other <= end
    :jump(target) => target <= end
    :done => false
    else => true
  }
}

// Whether step `at` is the operand `name`, and no path gets round it from step `start` on.
pub spec fn is_unavoidable(steps: [Step], start: Int, at: Int, name: Text) -> Bool {
  0 <= start <= at < steps.size
    and steps[at] is :slot(:operand(own))
    and own == name
    and every i in start..at { stays_within(steps[i], at) }
}

pub spec fn must_fill(steps: [Step], start: Int, name: Text) -> Bool {
  any at in start..steps.size { is_unavoidable(steps, start, at, name) }
}

// Whether a path of `length` steps, which needs no option, goes from `from` to `to` and takes
// `words`.
pub spec fn walks(steps: [Step], from: Int, to: Int, words: [Meaning], length: Int) -> Bool {
  decreases max(length, 0)

  if length <= 0 { return length == 0 and from == to and words.is_empty() }
  if from < 0 or from >= steps.size { return false }
  match steps[from] {
    :slot(slot) => words.size > 0
      and pattern.may_fill(slot, words[0])
      and walks(steps, from + 1, to, words[1..], length - 1)
    :allow(_) | :allow_any_number(_) => walks(steps, from + 1, to, words, length - 1)
    :fork(preferred, other) =>
      walks(steps, preferred, to, words, length - 1) or walks(steps, other, to, words, length - 1)
    :jump(target) => walks(steps, target, to, words, length - 1)
    :need(_) | :done => false
  }
}

pub spec data Length { steps: Int }

pub spec fn leads(steps: [Step], from: Int, to: Int, words: [Meaning]) -> Bool {
  any length: Length { walks(steps, from, to, words, length.steps) }
}

// Whether some path from step `from` takes `words` and ends the line.
pub spec fn accepts(steps: [Step], from: Int, words: [Meaning]) -> Bool {
  steps.last() is some(:done) and leads(steps, from, steps.size - 1, words)
}

// Whether step `to` can come straight after step `from`, with no word. Any option may be given.
pub spec fn hops(steps: [Step], from: Int, to: Int) -> Bool {
  match steps.get(from) {
    some(:need(_) | :allow(_) | :allow_any_number(_)) => to == from + 1
    some(:fork(preferred, other)) => to == preferred or to == other
    some(:jump(target)) => to == target
    some(:slot(_) | :done) | none => false
  }
}

pub spec fn drifts_for(steps: [Step], from: Int, to: Int, length: Int) -> Bool {
  decreases max(length, 0)

  if length <= 0 { return from == to }
  any last in 0..steps.size {
    hops(steps, last, to) and drifts_for(steps, from, last, length - 1)
  }
}

// Whether a path goes from `from` to `to` and passes no slot.
pub spec fn drifts(steps: [Step], from: Int, to: Int) -> Bool {
  any length: Length { drifts_for(steps, from, to, length.steps) }
}

// Whether a path from the line's start gets to step `to`, and its slots are just these commands.
pub spec fn reaches(steps: [Step], commands: [Text], to: Int) -> Bool {
  last = commands.last() else return drifts(steps, 0, to)
  any at in 0..steps.size {
    steps[at] is :slot(:command(name))
      and name == last
      and reaches(steps, commands[..commands.size - 1], at)
      and drifts(steps, at + 1, to)
  }
}

pub spec fn opens_with(steps: [Step], commands: [Text]) -> Bool {
  any to in 0..steps.size { reaches(steps, commands, to) }
}

pub fn compile(whole: Pattern) -> Machine {
  // No path gets round a required operand.
  claim every name: Text {
    if whole.requires(name) { must_fill(result.steps, 0, name) }
  }

  // Words that can be shared out among the pattern's slots have a path.
  claim every words: List<Meaning> {
    if whole.takes(words) { accepts(result.steps, 0, words) }
  }

  var machine = Machine {}
  machine.add(whole)
  spec body = machine.steps
  machine.steps.push(:done)
  proof still_covers(body, machine.steps, 0, body.size, whole)

  machine
}

// Every option that the line has a place for, in the line's order.
pub fn Machine.options(self) -> List<Text> { @last_chance.keys() }

// The options that some path through the line can't do without, or needs one of.
pub fn Machine.needed_options(self) -> List<Text> {
  Set.of(@steps.filter(step => step is :need(_)).flat_map(options_of)).keys()
}

// If this is false, no path from step `at` has a place for the option.
pub fn Machine.may_place(self, option: Str, at: Size) -> Bool {
  @last_chance.get(option) is some(last) and at <= last
}

fn options_of(step: Step) -> List<Text> {
  match step {
    :need(names) | :allow(names) | :allow_any_number(names) => names
    :slot(_) | :fork(_, _) | :jump(_) | :done => []
  }
}

fn Machine.add(edit self, part: Pattern) {
  claim covers(@steps, old @steps.size, @steps.size, part)
  claim adds_part(old @steps, @steps)
  claim every name: Text {
    if part.requires(name) { must_fill(@steps, old @steps.size, name) }
  }

  spec start = @steps.size
  match part {
    :slot(slot) => @steps.push(:slot(slot))
    :option(name) => @add_option_step(:need([name]))
    :at_least_one_of(names) => @add_option_step(:need(names))
    :some_of(names) => @add_option_step(:allow(names))
    :sequence(items) => @add_sequence(items)
    :choice(alternatives) => @add_choice(alternatives)
    :optional(inner) => @add_choice(with_empty_alternative(alternatives_of(inner)))
    :repeated(inner) => @add_repeated(inner)
  }

  proof one_step(@steps, start)
}

fn Machine.add_sequence(edit self, items: [Pattern]) {
  claim covers_in_turn(@steps, old @steps.size, @steps.size, items)
  claim adds_part(old @steps, @steps)
  claim every name: Text {
    every item in items {
      if item.requires(name) { must_fill(@steps, old @steps.size, name) }
    }
  }

  spec start = @steps.size
  for index, item in items {
    // Whatever the items so far can take has a path to here.
    invariant covers_in_turn(@steps, start, @steps.size, items[..index])

    spec before = @steps
    @add(item)
    proof one_more_item(before, @steps, start, items[..index + 1])
  }
}

// Going round `(-a | -b | FILE)...` for each option would try the options in every order. So that's
// compiled as room for any number of both options, followed by `FILE... | -a | -b`.
fn Machine.add_repeated(edit self, inner: Pattern) {
  claim covers(@steps, old @steps.size, @steps.size, :repeated(inner))
  claim adds_part(old @steps, @steps)
  claim if inner is :slot(:operand(name)) { must_fill(@steps, old @steps.size, name) }

  lone = inner.lone_options()
  if not lone.is_empty() { @add_option_step(:allow_any_number(lone)) }
  spec middle = @steps.size

  alternatives = alternatives_of(inner)
  options = alternatives.filter(part => part is :option(_) | :at_least_one_of(_))
  others = alternatives.filter(part => part is not :option(_) | :at_least_one_of(_))
  proof rounds_within(inner, others)
  if options.is_empty() {
    @add_loop(inner)
  } else if others.is_empty() {
    @add_choice(options)
  } else {
    @add_choice([Pattern.repeated(:choice(others))] + options)
  }

  proof after_allowance(@steps, old @steps.size, middle, :repeated(inner))
}

fn Machine.add_loop(edit self, body: Pattern) {
  claim covers(@steps, old @steps.size, @steps.size, :repeated(body))
  claim adds_part(old @steps, @steps)
  claim if body is :slot(:operand(name)) { must_fill(@steps, old @steps.size, name) }

  start = @steps.size
  @add(body)
  for _, edit last in @last_chance {
    if last >= start { last = @steps.size }
  }

  spec round = @steps
  @steps.push(:fork(start, @steps.size + 1))
  proof still_covers(round, @steps, start, round.size, body)
  prove every words: List<Meaning> {
    if Pattern.repeated(body).takes(words) { leads(@steps, start, @steps.size, words) }
  } by {
    going_round(@steps, start, body, words)
  }
}

fn Machine.add_option_step(edit self, take step: Step) {
  for name in options_of(step) { @last_chance[name] = @steps.size }
  @steps.push(step)
}

fn alternatives_of(part: Pattern) -> List<Pattern> {
  claim is_within(part, result)
  claim if part is :slot(_) { result.size == 1 and result[0] is :slot(_) }

  if part is :choice(alternatives) { alternatives.flat_map(alternatives_of) } else { [part] }
}

// What can be empty goes last, so that a word is taken if it can be.
fn with_empty_alternative(alternatives: [Pattern]) -> List<Pattern> {
  claim every words: List<Meaning> {
    if words.is_empty() or any_takes(alternatives, words) { any_takes(result, words) }
  }

  allowances = alternatives.filter_map(as_allowance)
  others = alternatives.filter(part => as_allowance(part) is none)
  others + if allowances.is_empty() { [Pattern.sequence([])].list() } else { allowances }
}

fn as_allowance(part: Pattern) -> Pattern? {
  match part {
    :option(name) => :some_of([name])
    :some_of(names) | :at_least_one_of(names) => :some_of(names)
    else => none
  }
}

fn Machine.add_choice(edit self, alternatives: [Pattern]) {
  claim every part in alternatives { covers(@steps, old @steps.size, @steps.size, part) }
  claim adds_part(old @steps, @steps)

  spec start = @steps.size
  var exits = List<Size>()
  for alternative in alternatives[..alternatives.size - 1] {
    invariant start <= @steps.size and every i in 0..start { @steps[i] == (old @steps)[i] }
    invariant every exit in exits { start <= exit }
    invariant every i in start..@steps.size { stays_within(@steps[i], @steps.size) or exits.has(i) }

    spec before = @steps
    spec earlier = exits
    fork = @reserve_step()
    @add(alternative)
    spec added = @steps
    exits.push(@reserve_step())
    @steps[fork] = :fork(fork + 1, @steps.size)
    proof still_covers(added, @steps, fork + 1, added.size, alternative)
    proof one_more_alternative(before, @steps, start, alternatives, earlier, added.size)
  }

  spec forks = @steps
  @add(alternatives[alternatives.size - 1])
  spec unjoined = @steps
  for exit in exits {
    invariant @steps.size == unjoined.size and fills_in(unjoined, @steps)

    @steps[exit] = :jump(@steps.size)
  }

  proof exits_join(forks, @steps, start, alternatives, exits)
}

// Adds a step that's filled in once its target is known.
fn Machine.reserve_step(edit self) -> Size {
  @steps.push(:done)
  @steps.size - 1
}
