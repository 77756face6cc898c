// Runs an example's arguments through the machine of one usage line.
//
// It follows every path at once, a word at a time, and keeps the paths in order of preference. So
// a repeated operand takes as many words as it can, but the path on which it stopped early is still
// there if the operands after it need them.
part proofs/matcher

import ./arguments { Argument, Meaning }
import ./bag { Bag }
import ./machine { Machine, Step }
import ./pattern { Slot, may_fill }

// The arguments that need a command or an operand to go to, in order. A mistake fits neither.
pub spec fn words_of(given: [Argument]) -> [Meaning] {
  claim result.size <= given.size

  last = given.last() else return []
  before = words_of(given[..given.size - 1])
  if last.meaning is :option(_, _) | :dashes { before } else { before + [last.meaning] }
}

pub spec fn has_no_option(given: [Argument]) -> Bool {
  every argument in given { argument.meaning is not :option(_, _) }
}

pub spec fn all_fit(slots: [Slot], words: [Meaning]) -> Bool {
  slots.size == words.size and every i in 0..slots.size { may_fill(slots[i], words[i]) }
}

// Returns the slot of each command and operand in order, or none if the example doesn't match.
pub fn match_all(line: Machine, given: [Argument]) -> List<Slot>? {
  // Each word gets one slot, which it fits.
  claim if result is some(slots) { all_fit(slots, words_of(given)) }

  // However many words the others take, an operand that no path gets round has one.
  claim if result is some(slots) {
    every name: Text {
      if machine.must_fill(line.steps, 0, name) { slots.has(:operand(name)) }
    }
  }

  // No path is given up too soon, so one that leaves enough words for the rest is found.
  claim if has_no_option(given) and machine.accepts(line.steps, 0, words_of(given)) {
    result is not none
  }

  all = readings(given)
  for index, reading in all {
    invariant every i in 0..index { not has_path(line.steps, all[i]) }

    var run = Run { line }
    threads = run.follow(reading)
    if threads.first_where(thread => run.is_finished(thread.state)) is some(finished) {
      return run.slots_taken(finished)
    }
  }

  none
}

// Whether some example that begins with `given` would match.
pub fn can_begin_with(line: Machine, given: [Argument]) -> Bool {
  readings(given).any(reading => {
    var run = Run { line, may_add_options: not reading.has_dashes }
    threads = run.follow(reading)
    run.can_finish(threads, reading.has_dashes)
  })
}

// Whether some example that would match begins with these words, as commands and not as operands.
pub fn can_begin_with_commands(line: Machine, commands: [Text]) -> Bool {
  claim if result { machine.opens_with(line.steps, commands) }

  run = Run { line, may_add_options: true }
  start = State { at: 0, unplaced: bag.of([]), unclaimed: bag.of([]) }
  var threads = run.settle([Thread { state: start, last_taken: none }])
  for index, command in commands {
    invariant all_wait(line.steps, threads)
    invariant every thread in threads {
      machine.reaches(line.steps, commands[..index], thread.state.at)
    }

    threads.retain(
      thread => line.steps[thread.state.at] is :slot(:command(name)) and name == command
    )
    for edit thread in threads { thread.state.at += 1 }
    threads = run.settle(threads)
  }

  run.can_finish(threads, has_dashes: false)
}

// The slots that the word after `given` could fill, in an example that goes on to match.
pub fn next_slots(line: Machine, given: [Argument]) -> List<Slot> {
  var found = Set<Slot>()
  for reading in readings(given) {
    var run = Run { line, may_add_options: not reading.has_dashes }
    for thread in run.follow(reading) {
      :slot(slot) = line.steps[thread.state.at] else continue
      if not found.has(slot) and run.can_finish([thread], reading.has_dashes) { found.add(slot) }
    }
  }

  // No option can follow a `--`, so it has to wait for those that are needed.
  has_early_dashes = found.has(:dashes) and not can_go_on_with(line, given, :dashes)
  found.keys().filter(slot => not (has_early_dashes and slot is :dashes))
}

pub fn can_go_on_with(line: Machine, given: [Argument], take meaning: Meaning) -> Bool {
  can_begin_with(line, given + [Argument { position: given.size, meaning }])
}

pub fn fits(slot: Slot, meaning: Meaning) -> Bool {
  // A word after `--` fits any operand, and is never taken for a command.
  claim if meaning is :operand(_) { result == (slot is :operand(_)) }

  match slot {
    :command(name) => meaning is :word(word) and word == name
    :operand(_) => meaning is :word(_) | :operand(_)
    :dashes => meaning is :dashes
  }
}

// `words` are the arguments that have to fill slots, in order.
data Reading { words: List<Meaning>, options: List<Text>, has_dashes: Bool }

// A `--` goes where the usage line has one if it can, and otherwise only ends the options.
fn readings(given: [Argument]) -> List<Reading> {
  claim result.last() is some(last)
    and last.words == words_of(given)
    and (if has_no_option(given) { last.options.is_empty() })
  claim every reading in result { without_dashes(reading.words) == words_of(given) }

  var words = List<Meaning>(), options = List<Text>()
  for index, argument in given {
    invariant without_dashes(words) == words_of(given[..index])

    if argument.meaning is :option(name, _) {
      options.push(name)
    } else {
      words.push(argument.meaning)
    }
  }

  whole = Reading { words, options, has_dashes: words.has(:dashes) }
  if not whole.has_dashes { return [whole] }
  [whole, Reading { ..whole, words: words.filter(word => word is not :dashes) }]
}

// All that decides how a path can go on.
data State {
  at: Size,
  unplaced: Bag,                 // The given options that the path hasn't made room for.
  unclaimed: Bag,                // Those that are left for steps that need one.
  is_past_dashes: Bool = false,  // Only kept up while words are being made up.
}

// `last_taken` is an index into the run's `trail`.
data Thread { state: State, last_taken: Size? }
data Taken { step: Size, previous: Size? }

type Run {
  line: read Machine,
  may_add_options: Bool = false,  // A needed option that wasn't given could still come later.
  trail: List<Taken> = [],
}

// Returns the paths that take all of the words, each at a slot or at the end.
fn Run.follow(edit self, reading: Reading) -> List<Thread> {
  proved require links_back(@trail)
  claim links_back(@trail) and @line.steps == old @line.steps
  claim every thread in result {
    is_sound(@line.steps, @trail, thread, without_dashes(reading.words))
  }

  spec is_possible = has_path((old @line).steps, reading)
  claim if is_possible {
    any thread in result {
      @line.steps.get(thread.state.at) is some(:done) and thread.state.unplaced.is_empty()
    }
  }

  options = bag.of(reading.options)
  unclaimed = if @may_add_options { bag.of([]) } else { options }
  start = State { at: 0, unplaced: options, unclaimed }
  first = Thread { state: start, last_taken: none }
  var threads = @settle([first])
  for index, word in reading.words {
    invariant if is_possible {
      all_placed(threads) and any_accepts(@line.steps, threads, reading.words[index..])
    }

    // Each path has given the words so far a slot, and has gone round no required operand.
    invariant every thread in threads {
      is_sound(@line.steps, @trail, thread, without_dashes(reading.words[..index]))
    }

    spec earlier = without_dashes(reading.words[..index])
    spec waiting = threads
    moved = @take_word(threads, word, proof_only(earlier))
    spec starts = moved
    proof word_keeps_path(@line.steps, waiting, starts, reading.words, index)
    threads = @settle(moved)
    if threads.is_empty() { break }
  }

  threads
}

// Moves on the threads whose slot `word` fits, and drops the rest.
fn Run.take_word(
  edit self,
  take threads: List<Thread>,
  word: Meaning,
  earlier: ProofOnly<List<Meaning>>,
) -> List<Thread> {
  proved require links_back(@trail)
  proved require every thread in threads { is_sound(@line.steps, @trail, thread, earlier) }
  spec words = if word is :dashes { earlier } else { earlier + [word] }
  claim links_back(@trail) and @line.steps == old @line.steps
  claim every thread in result { is_sound(@line.steps, @trail, thread, words) }

  claim if all_placed(old threads) { all_placed(result) }
  claim all_move(@line.steps, old threads, result, word)

  var moved = List<Thread>()
  for index, thread in take threads {
    invariant all_move(@line.steps, (old threads)[..index], moved, word)

    at = thread.state.at
    if @line.steps[at] is :slot(slot) and fits(slot, word) {
      spec from = thread
      taken = Taken { step: at, previous: thread.last_taken }
      next = Thread { state: State { ..thread.state, at: at + 1 }, last_taken: @trail.size }
      proof taking_a_word(@line.steps, @trail, taken, from, next, earlier, word)
      @trail.push(taken)
      moved.push(next)
    }
  }

  moved
}

// Whether more words could bring one of these threads to a match.
fn Run.can_finish(self, threads: [Thread], has_dashes: Bool) -> Bool {
  claim if result { not threads.is_empty() }

  var starts = threads.list()
  for edit thread in starts { thread.state.is_past_dashes = has_dashes }
  @settle(starts, makes_up_words: true).any(thread => @is_finished(thread.state))
}

// Takes each thread through the steps that use no word. Of two that reach the same state, only the
// preferred one is kept.
fn Run.settle(self, take pending: List<Thread>, makes_up_words: Bool = false) -> List<Thread> {
  claim if (old pending).is_empty() { result.is_empty() }
  claim makes_up_words or every thread in result {
    comes_from(@line.steps, old pending, thread.last_taken, thread.state.at)
  }

  spec is_plain = not makes_up_words and all_placed(old pending)
  claim makes_up_words or all_wait(@line.steps, result)
  claim if is_plain {
    all_placed(result) and keeps_paths(@line.steps, old pending, result)
  }

  spec starts = pending
  spec var visited = List<Size>()
  var settled = List<Thread>(), seen = Set<State>()
  pending.reverse()
  while pending.pop() is some(popped) {
    invariant every known in seen { visited.has(known.at) }
    invariant if is_plain { all_placed(pending) and all_placed(settled) }
    invariant if is_plain { is_explored(@line.steps, starts, visited, pending, settled) }
    invariant makes_up_words or every one in pending {
      comes_from(@line.steps, starts, one.last_taken, one.state.at)
    }

    if seen.has(popped.state) { continue }
    seen.add(popped.state)
    spec visited = visited + [popped.state.at]

    proof next_step(@line.steps, starts, popped.last_taken, popped.state.at)
    var thread = popped
    edit state = thread.state
    match @line.steps[state.at] {
      :slot(slot) if makes_up_words => {
        if state.is_past_dashes and slot is not :operand(_) { continue }
        if slot is :dashes { state.is_past_dashes = true }
        state.at += 1
      }
      :slot(_) | :done => {
        settled.push(thread)
        continue
      }
      :need(names) => {
        // Any will do, since two such steps either have the same options or share none.
        if not @may_add_options and not state.unclaimed.remove_first_of(names) { continue }
        for name in names { state.unplaced.remove_one(name) }
        state.at += 1
      }
      :allow(names) => {
        for name in names { state.unplaced.remove_one(name) }
        state.at += 1
      }
      :allow_any_number(names) => {
        for name in names { state.unplaced.remove_all(name) }
        state.at += 1
      }
      :fork(preferred, other) => {
        // Without this, each group of options that was given would double the number of paths.
        if not state.unplaced.all(name => @line.may_place(name, state.at)) { continue }
        state.at = other
        pending.push(thread)
        thread.state.at = preferred
      }
      :jump(target) => state.at = target
    }

    pending.push(thread)
  }

  proof exploring_keeps_paths(@line.steps, starts, visited, pending, settled)
  settled
}

fn Run.is_finished(self, state: State) -> Bool {
  @line.steps[state.at] is :done and state.unplaced.is_empty()
}

fn Run.slots_taken(self, thread: Thread) -> List<Slot> {
  proved require links_back(@trail)
  claim result == filled(@line.steps, @trail, thread.last_taken)

  var slots = List<Slot>(), link = thread.last_taken
  while link is some(index) {
    invariant filled(@line.steps, @trail, link) + slots.reversed()
      == filled(@line.steps, @trail, thread.last_taken)

    taken = @trail[index]
    :slot(slot) = @line.steps[taken.step] else panic("only a slot takes a word")
    if slot is not :dashes { slots.push(slot) }
    link = taken.previous
  }

  slots.reversed()
}
