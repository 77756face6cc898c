// Why a match gives each word a slot that it fits, and each required operand a word, and why no
// path is lost.
part of matcher

spec fn without_dashes(words: [Meaning]) -> [Meaning] { words.filter(word => word is not :dashes) }

// The slots that a path has filled, apart from a `--`.
spec fn filled(steps: [Step], trail: [Taken], link: Size?) -> [Slot] {
  decreases if link is some(index) { index + 1 } else { 0 }

  index = link else return []
  taken = trail.get(index) else return []
  if taken.previous is some(previous) and previous >= index { return [] }
  before = filled(steps, trail, taken.previous)
  if steps.get(taken.step) is some(:slot(slot)) and slot is not :dashes {
    before + [slot]
  } else {
    before
  }
}

spec fn is_below(link: Size?, end: Int) -> Bool {
  if link is some(index) { index < end } else { true }
}

spec fn links_back(trail: [Taken]) -> Bool {
  every index in 0..trail.size { is_below(trail[index].previous, index) }
}

// Whether a path has given each of `words` a slot, and has gone round no required operand.
spec fn is_sound(steps: [Step], trail: [Taken], thread: Thread, words: [Meaning]) -> Bool {
  slots = filled(steps, trail, thread.last_taken)
  is_below(thread.last_taken, trail.size)
    and all_fit(slots, words)
    and has_required(steps, thread.state.at, slots)
}

spec fn has_required(steps: [Step], end: Int, slots: [Slot]) -> Bool {
  every at in 0..end {
    every name: Text {
      if machine.is_unavoidable(steps, 0, at, name) { slots.has(:operand(name)) }
    }
  }
}

proof fn taking_a_word(
  steps: [Step],
  trail: [Taken],
  taken: Taken,
  from: Thread,
  to: Thread,
  words: [Meaning],
  word: Meaning,
) {
  require is_sound(steps, trail, from, words)
  require taken.step == from.state.at, taken.previous == from.last_taken
  require to.state.at == from.state.at + 1, to.last_taken is some(link) and link == trail.size
  require steps.get(taken.step) is some(:slot(slot)) and fits(slot, word)
  claim is_sound(steps, trail + [taken], to, if word is :dashes { words } else { words + [word] })
}

spec fn skips_nothing(steps: [Step], from: Int, to: Int) -> Bool {
  every at in from..to {
    every name: Text { not machine.is_unavoidable(steps, 0, at, name) }
  }
}

// Whether one of `starts` gets to step `at` with no word, and passes no required operand.
spec fn comes_from(steps: [Step], starts: [Thread], link: Size?, at: Int) -> Bool {
  any start in starts {
    start.last_taken == link
      and skips_nothing(steps, start.state.at, at)
      and machine.drifts(steps, start.state.at, at)
  }
}

proof fn next_step(steps: [Step], starts: [Thread], link: Size?, at: Int) {
  claim if comes_from(steps, starts, link, at) and steps.get(at) is some(step) {
    match step {
      :slot(_) | :done => true
      :fork(preferred, other) =>
        comes_from(steps, starts, link, preferred) and comes_from(steps, starts, link, other)
      :jump(target) => comes_from(steps, starts, link, target)
      else => comes_from(steps, starts, link, at + 1)
    }
  }

  prove every from: Int {
    every to: Int {
      if machine.drifts(steps, from, at) and machine.hops(steps, at, to) {
        machine.drifts(steps, from, to)
      }
    }
  } by {
    one_more_hop(steps, from, at, to)
  }
}

proof fn one_more_hop(steps: [Step], from: Int, last: Int, to: Int) {
  claim if machine.drifts(steps, from, last) and machine.hops(steps, last, to) {
    machine.drifts(steps, from, to)
  }

  prove every length: machine.Length {
    if machine.drifts_for(steps, from, last, length.steps) and machine.hops(steps, last, to) {
      machine.drifts(steps, from, to)
    }
  } by {
    longer = machine.Length { steps: max(length.steps, 0) + 1 }
    prove machine.drifts_for(steps, from, to, longer.steps)
  }
}

spec fn has_path(steps: [Step], reading: Reading) -> Bool {
  reading.options.is_empty() and machine.accepts(steps, 0, reading.words)
}

spec fn all_placed(threads: [Thread]) -> Bool {
  every thread in threads { thread.state.unplaced.is_empty() }
}

spec fn all_wait(steps: [Step], threads: [Thread]) -> Bool {
  every thread in threads { steps.get(thread.state.at) is some(:slot(_) | :done) }
}

spec fn any_is_at(threads: [Thread], at: Int) -> Bool {
  any thread in threads { thread.state.at == at }
}

spec fn any_accepts(steps: [Step], threads: [Thread], words: [Meaning]) -> Bool {
  any thread in threads { machine.accepts(steps, thread.state.at, words) }
}

spec fn keeps_paths(steps: [Step], starts: [Thread], ends: [Thread]) -> Bool {
  every words: List<Meaning> {
    if any_accepts(steps, starts, words) { any_accepts(steps, ends, words) }
  }
}

spec fn all_move(steps: [Step], threads: [Thread], moved: [Thread], word: Meaning) -> Bool {
  every thread in threads {
    if steps.get(thread.state.at) is some(:slot(slot)) and may_fill(slot, word) {
      any_is_at(moved, thread.state.at + 1)
    }
  }
}

proof fn word_keeps_path(
  steps: [Step],
  threads: [Thread],
  moved: [Thread],
  words: [Meaning],
  index: Int,
) {
  require 0 <= index < words.size,
    all_wait(steps, threads),
    all_move(steps, threads, moved, words[index])
  claim if any_accepts(steps, threads, words[index..]) {
    any_accepts(steps, moved, words[index + 1..])
  }
}

spec fn is_noted(visited: [Size], pending: [Thread], at: Int) -> Bool {
  (any one in visited { one == at }) or any_is_at(pending, at)
}

// Whether a thread waits at step `at`, or else all that follows it has been visited or is pending.
spec fn is_followed(
  steps: [Step],
  visited: [Size],
  pending: [Thread],
  settled: [Thread],
  at: Int,
) -> Bool {
  match steps.get(at) {
    some(:slot(_) | :done) => any_is_at(settled, at)
    some(:allow(_) | :allow_any_number(_)) => is_noted(visited, pending, at + 1)
    some(:fork(preferred, other)) =>
      is_noted(visited, pending, preferred) and is_noted(visited, pending, other)
    some(:jump(target)) => is_noted(visited, pending, target)
    some(:need(_)) | none => true
  }
}

spec fn is_explored(
  steps: [Step],
  starts: [Thread],
  visited: [Size],
  pending: [Thread],
  settled: [Thread],
) -> Bool {
  (every start in starts { is_noted(visited, pending, start.state.at) })
    and every at in visited { is_followed(steps, visited, pending, settled, at) }
}

proof fn path_is_kept(
  steps: [Step],
  visited: [Size],
  pending: [Thread],
  settled: [Thread],
  at: Int,
  words: [Meaning],
  length: Int,
) {
  require pending.is_empty(), steps.last() is some(:done)
  require every one in visited { is_followed(steps, visited, pending, settled, one) }
  require is_noted(visited, pending, at)
  decreases max(length, 0)
  claim if machine.walks(steps, at, steps.size - 1, words, length) {
    any_accepts(steps, settled, words)
  }

  if length <= 0 { return }
  match steps.get(at) {
    some(:allow(_) | :allow_any_number(_)) =>
      path_is_kept(steps, visited, pending, settled, at + 1, words, length - 1)
    some(:fork(preferred, other)) => {
      path_is_kept(steps, visited, pending, settled, preferred, words, length - 1)
      path_is_kept(steps, visited, pending, settled, other, words, length - 1)
    }
    some(:jump(target)) => path_is_kept(steps, visited, pending, settled, target, words, length - 1)
    else => {}
  }
}

proof fn exploring_keeps_paths(
  steps: [Step],
  starts: [Thread],
  visited: [Size],
  pending: [Thread],
  settled: [Thread],
) {
  require pending.is_empty()
  claim if is_explored(steps, starts, visited, pending, settled) {
    keeps_paths(steps, starts, settled)
  }

  if not is_explored(steps, starts, visited, pending, settled) { return }
  prove every words: List<Meaning> {
    if any_accepts(steps, starts, words) { any_accepts(steps, settled, words) }
  } by {
    if starts.first_where(one => machine.accepts(steps, one.state.at, words)) is some(start) {
      prove every length: machine.Length {
        if machine.walks(steps, start.state.at, steps.size - 1, words, length.steps) {
          any_accepts(steps, settled, words)
        }
      } by {
        path_is_kept(steps, visited, pending, settled, start.state.at, words, length.steps)
      }
    }
  }
}
