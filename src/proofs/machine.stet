// Why no path through a machine gets round a required operand, and every way to share out words
// has a path.
part of machine

// Whether `steps` is `before` and then a part that's left only at its end.
spec fn adds_part(before: [Step], steps: [Step]) -> Bool {
  before.size <= steps.size
    and (every i in 0..before.size { steps[i] == before[i] })
    and every i in before.size..steps.size { stays_within(steps[i], steps.size) }
}

// Whether all the words that `part` takes have a path from `from` to `to`.
spec fn covers(steps: [Step], from: Int, to: Int, part: Pattern) -> Bool {
  every words: List<Meaning> {
    if part.takes(words) { leads(steps, from, to, words) }
  }
}

spec fn covers_in_turn(steps: [Step], from: Int, to: Int, items: [Pattern]) -> Bool {
  every words: List<Meaning> {
    if pattern.take_in_turn(items, words) { leads(steps, from, to, words) }
  }
}

spec fn any_takes(parts: [Pattern], words: [Meaning]) -> Bool {
  any part in parts { part.takes(words) }
}

spec fn is_within(part: Pattern, alternatives: [Pattern]) -> Bool {
  every words: List<Meaning> {
    if part.takes(words) { any_takes(alternatives, words) }
  }
}

// Whether `steps` only adds to `before`, and fills in its reserved steps. No path goes through one.
spec fn fills_in(before: [Step], steps: [Step]) -> Bool {
  before.size <= steps.size
    and every i in 0..before.size { before[i] is :done or steps[i] == before[i] }
}

// Whether each alternative so far has its paths from `start` to its own exit, which is reserved.
spec fn reach_exits(steps: [Step], start: Int, alternatives: [Pattern], exits: [Size]) -> Bool {
  exits.size <= alternatives.size and every i in 0..exits.size {
    steps.get(exits[i]) is some(:done) and covers(steps, start, exits[i], alternatives[i])
  }
}

pub proof fn walk_leads(steps: [Step], from: Int, to: Int, words: [Meaning], length: Length) {
  claim if walks(steps, from, to, words, length.steps) { leads(steps, from, to, words) }
}

proof fn walks_join(
  before: [Step],
  steps: [Step],
  from: Int,
  middle: Int,
  to: Int,
  first: [Meaning],
  second: [Meaning],
  length: Int,
  more: Int,
) {
  require fills_in(before, steps), walks(steps, middle, to, second, more)
  decreases max(length, 0)
  claim if walks(before, from, middle, first, length) {
    walks(steps, from, to, first + second, length + more)
  }

  if length <= 0 or from < 0 or from >= before.size { return }
  match before[from] {
    :slot(_) => if first.size > 0 {
      walks_join(before, steps, from + 1, middle, to, first[1..], second, length - 1, more)
      prove (first + second)[1..] == first[1..] + second
    }
    :fork(preferred, other) => {
      walks_join(before, steps, preferred, middle, to, first, second, length - 1, more)
      walks_join(before, steps, other, middle, to, first, second, length - 1, more)
    }
    :jump(target) => walks_join(before, steps, target, middle, to, first, second, length - 1, more)
    else => walks_join(before, steps, from + 1, middle, to, first, second, length - 1, more)
  }
}

proof fn join(
  before: [Step],
  steps: [Step],
  from: Int,
  middle: Int,
  to: Int,
  first: [Meaning],
  second: [Meaning],
) {
  require fills_in(before, steps)
  claim if leads(before, from, middle, first) and leads(steps, middle, to, second) {
    leads(steps, from, to, first + second)
  }

  prove every one: Length {
    every two: Length {
      if walks(before, from, middle, first, one.steps)
          and walks(steps, middle, to, second, two.steps) {
        leads(steps, from, to, first + second)
      }
    }
  } by {
    walks_join(before, steps, from, middle, to, first, second, one.steps, two.steps)
  }
}

spec fn goes_to(steps: [Step], from: Int, to: Int) -> Bool { walks(steps, from, to, [], 1) }

proof fn free_step(steps: [Step], from: Int, to: Int) {
  require goes_to(steps, from, to)
  claim leads(steps, from, to, [])
}

proof fn one_step(steps: [Step], at: Int) {
  claim if steps.get(at) is some(:slot(slot)) { covers(steps, at, at + 1, :slot(slot)) }
  claim if steps.get(at) is some(:allow(names)) { covers(steps, at, at + 1, :some_of(names)) }

  if steps.get(at) is some(:allow(_)) { free_step(steps, at, at + 1) }
  if steps.get(at) is some(:slot(slot)) {
    prove every words: List<Meaning> {
      if Pattern.slot(slot).takes(words) { leads(steps, at, at + 1, words) }
    } by {
      walk_leads(steps, at, at + 1, words, Length { steps: 1 })
    }
  }
}

proof fn lead_in(before: [Step], steps: [Step], from: Int, middle: Int, to: Int, part: Pattern) {
  require fills_in(before, steps), leads(before, from, middle, []), covers(steps, middle, to, part)
  claim covers(steps, from, to, part)

  prove every words: List<Meaning> {
    if part.takes(words) { leads(steps, from, to, words) }
  } by {
    join(before, steps, from, middle, to, [], words)
  }
}

proof fn lead_out(before: [Step], steps: [Step], from: Int, middle: Int, to: Int, part: Pattern) {
  require fills_in(before, steps), covers(before, from, middle, part), leads(steps, middle, to, [])
  claim covers(steps, from, to, part)

  prove every words: List<Meaning> {
    if part.takes(words) { leads(steps, from, to, words) }
  } by {
    join(before, steps, from, middle, to, words, [])
  }
}

proof fn still_covers(before: [Step], steps: [Step], from: Int, to: Int, part: Pattern) {
  require fills_in(before, steps), covers(before, from, to, part)
  claim covers(steps, from, to, part)

  lead_out(before, steps, from, to, to, part)
}

proof fn after_allowance(steps: [Step], start: Int, middle: Int, part: Pattern) {
  require covers(steps, middle, steps.size, part), middle == start or goes_to(steps, start, middle)
  claim covers(steps, start, steps.size, part)

  if middle == start { return }
  lead_in(steps, steps, start, middle, steps.size, part)
}

proof fn one_more_item(before: [Step], steps: [Step], start: Int, items: [Pattern]) {
  require items.size > 0, fills_in(before, steps)
  require covers_in_turn(before, start, before.size, items[..items.size - 1])
  require covers(steps, before.size, steps.size, items[items.size - 1])
  claim covers_in_turn(steps, start, steps.size, items)

  prove every words: List<Meaning> {
    if pattern.take_in_turn(items, words) { leads(steps, start, steps.size, words) }
  } by {
    prove every cut in 0..words.size + 1 {
      if pattern.take_in_turn(items[..items.size - 1], words[..cut])
          and items[items.size - 1].takes(words[cut..]) {
        leads(steps, start, steps.size, words)
      }
    } by {
      join(before, steps, start, before.size, steps.size, words[..cut], words[cut..])
    }
  }
}

proof fn going_round(steps: [Step], start: Int, body: Pattern, words: [Meaning]) {
  require covers(steps, start, steps.size - 1, body), words.size <= 1 << 48
  require goes_to(steps, steps.size - 1, start), goes_to(steps, steps.size - 1, steps.size)
  decreases words.size
  claim if Pattern.repeated(body).takes(words) { leads(steps, start, steps.size, words) }

  fork = steps.size - 1
  lead_out(steps, steps, start, fork, steps.size, body)
  prove every cut in 1..words.size {
    if body.takes(words[..cut]) and Pattern.repeated(body).takes(words[cut..]) {
      leads(steps, start, steps.size, words)
    }
  } by {
    going_round(steps, start, body, words[cut..])
    join(steps, steps, fork, start, steps.size, [], words[cut..])
    join(steps, steps, start, fork, steps.size, words[..cut], words[cut..])
  }
}

proof fn round_by_round(inner: Pattern, wider: Pattern, words: [Meaning]) {
  require words.size <= 1 << 48
  require every round: List<Meaning> {
    if inner.takes(round) { wider.takes(round) }
  }

  decreases words.size
  claim if Pattern.repeated(inner).takes(words) { Pattern.repeated(wider).takes(words) }

  prove every cut in 1..words.size {
    if inner.takes(words[..cut]) and Pattern.repeated(inner).takes(words[cut..]) {
      wider.takes(words[..cut]) and Pattern.repeated(wider).takes(words[cut..])
    }
  } by {
    round_by_round(inner, wider, words[cut..])
  }
}

proof fn rounds_within(inner: Pattern, others: List<Pattern>) {
  require is_within(inner, others), others.size <= 1 << 48
  claim every words: List<Meaning> {
    if Pattern.repeated(inner).takes(words) {
      others.size > 0 and Pattern.repeated(:choice(others)).takes(words)
    }
  } by {
    round_by_round(inner, :choice(others), words)
  }
}

proof fn one_more_alternative(
  before: [Step],
  steps: [Step],
  start: Int,
  alternatives: [Pattern],
  exits: [Size],
  exit: Size,
) {
  require exits.size < alternatives.size, reach_exits(before, start, alternatives, exits)
  require before.size <= steps.size, every i in 0..before.size { steps[i] == before[i] }
  require leads(before, start, before.size, []), steps.get(exit) is some(:done)
  require goes_to(steps, before.size, before.size + 1), goes_to(steps, before.size, steps.size)
  require covers(steps, before.size + 1, exit, alternatives[exits.size])
  claim reach_exits(steps, start, alternatives, exits + [exit])
    and leads(steps, start, steps.size, [])

  fork = before.size
  join(before, steps, start, fork, steps.size, [], [])
  lead_in(steps, steps, fork, fork + 1, exit, alternatives[exits.size])
  lead_in(before, steps, start, fork, exit, alternatives[exits.size])
  prove every i in 0..exits.size { covers(steps, start, exits[i], alternatives[i]) } by {
    still_covers(before, steps, start, exits[i], alternatives[i])
  }
}

proof fn exits_join(
  before: [Step],
  steps: [Step],
  start: Int,
  alternatives: [Pattern],
  exits: [Size],
) {
  require exits.size == alternatives.size - 1, reach_exits(before, start, alternatives, exits)
  require fills_in(before, steps), leads(before, start, before.size, [])
  require every i in 0..exits.size {
    steps.get(exits[i]) is some(:jump(end)) and end == steps.size
  }

  require covers(steps, before.size, steps.size, alternatives[exits.size])
  claim every part in alternatives { covers(steps, start, steps.size, part) }

  lead_in(before, steps, start, before.size, steps.size, alternatives[exits.size])
  prove every i in 0..exits.size { covers(steps, start, steps.size, alternatives[i]) } by {
    free_step(steps, exits[i], steps.size)
    lead_out(before, steps, start, exits[i], steps.size, alternatives[i])
  }
}
