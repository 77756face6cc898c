// Runs an example's arguments through the machine of one usage line.
//
// It follows every path at once, a word at a time, and keeps the paths in order of preference. So
// a repeated operand takes as many words as it can, but the path on which it stopped early is still
// there if the operands after it need them.
import ./arguments { Argument, Meaning }
import ./bag { Bag }
import ./machine { Machine }
import ./pattern { Slot }

// Returns the slot of each command and operand in order, or none if the example doesn't match.
pub fn match_all(line: Machine, given: [Argument]) -> List<Slot>? {
  for reading in readings(given) {
    var run = Run { line }
    threads = run.follow(reading)
    if threads.first_where(thread => run.is_finished(thread.state)) is some(finished) {
      return run.slots_taken(finished)
    }
  }

  none
}

pub fn fits(slot: Slot, meaning: Meaning) -> Bool {
  // A word after `--` fits any operand, and is never taken for a command.
  claim if meaning is :operand(_) { result == (slot is :operand(_)) }

  match slot {
    :command(name) => meaning is :word(word) and word == name
    :operand(_) => meaning is :word(_) | :operand(_)
    :dashes => meaning is :dashes
  }
}

// `words` are the arguments that have to fill slots, in order.
data Reading { words: List<Meaning>, options: List<Text> }

// A `--` goes where the usage line has one if it can, and otherwise only ends the options.
fn readings(given: [Argument]) -> List<Reading> {
  var words = List<Meaning>(), options = List<Text>()
  for argument in given {
    if argument.meaning is :option(name, _) {
      options.push(name)
    } else {
      words.push(argument.meaning)
    }
  }

  if not words.has(:dashes) { return [Reading { words, options }] }
  [
    Reading { words, options },
    Reading { words: words.filter(word => word is not :dashes), options },
  ]
}

// All that decides how a path can go on.
data State {
  at: Size,
  unplaced: Bag,   // The given options that the path hasn't made room for.
  unclaimed: Bag,  // Those that are left for steps that need one.
}

// `last_taken` is an index into the run's `trail`.
data Thread { state: State, last_taken: Size? }
data Taken { step: Size, previous: Size? }

type Run { line: read Machine, trail: List<Taken> = [] }

// Returns the paths that take all of the words, each at a slot or at the end.
fn Run.follow(edit self, reading: Reading) -> List<Thread> {
  options = bag.of(reading.options)
  start = State { at: 0, unplaced: options, unclaimed: options }
  var threads = @settle([Thread { state: start, last_taken: none }])
  for word in reading.words {
    var moved = List<Thread>()
    for thread in take threads {
      at = thread.state.at
      if @line.steps[at] is :slot(slot) and fits(slot, word) {
        @trail.push(Taken { step: at, previous: thread.last_taken })
        moved.push(Thread {
          state: State { ..thread.state, at: at + 1 },
          last_taken: @trail.size - 1,
        })
      }
    }

    threads = @settle(moved)
    if threads.is_empty() { break }
  }

  threads
}

// Takes each thread through the steps that use no word. Of two that reach the same state, only the
// preferred one is kept.
fn Run.settle(self, take pending: List<Thread>) -> List<Thread> {
  var settled = List<Thread>(), seen = Set<State>()
  pending.reverse()
  while pending.pop() is some(popped) {
    if seen.has(popped.state) { continue }
    seen.add(popped.state)

    var thread = popped
    edit state = thread.state
    match @line.steps[state.at] {
      :slot(_) | :done => {
        settled.push(thread)
        continue
      }
      :need(name) => {
        if not state.unclaimed.remove_one(name) { continue }
        state.unplaced.remove_one(name)
        state.at += 1
      }
      :allow(names) => {
        for name in names { state.unplaced.remove_one(name) }
        state.at += 1
      }
      :fork(preferred, other) => {
        state.at = other
        pending.push(thread)
        thread.state.at = preferred
      }
      :jump(target) => state.at = target
    }

    pending.push(thread)
  }

  settled
}

fn Run.is_finished(self, state: State) -> Bool {
  @line.steps[state.at] is :done and state.unplaced.is_empty()
}

fn Run.slots_taken(self, thread: Thread) -> List<Slot> {
  var slots = List<Slot>(), link = thread.last_taken
  while link is some(index) {
    taken = @trail[index]
    :slot(slot) = @line.steps[taken.step] else panic("only a slot takes a word")
    if slot is not :dashes { slots.push(slot) }
    link = taken.previous
  }

  slots.reversed()
}
