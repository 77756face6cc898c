// Why no path through a machine gets round a required operand.
part of machine

// Whether `steps` is `before` and then a part that's left only at its end.
spec fn adds_part(before: [Step], steps: [Step]) -> Bool {
  before.size <= steps.size
    and (every i in 0..before.size { steps[i] == before[i] })
    and every i in before.size..steps.size { stays_within(steps[i], steps.size) }
}

proof fn later_steps_keep(before: [Step], steps: [Step], start: Int, name: Text) {
  require before.size <= steps.size, every i in 0..before.size { steps[i] == before[i] }
  claim if must_fill(before, start, name) { must_fill(steps, start, name) }

  prove every at in start..before.size {
    if is_unavoidable(before, start, at, name) { is_unavoidable(steps, start, at, name) }
  }
}

proof fn earlier_part_keeps(steps: [Step], start: Int, middle: Int, name: Text) {
  require 0 <= start <= middle <= steps.size
  require every i in start..middle { stays_within(steps[i], middle) }
  claim if must_fill(steps, middle, name) { must_fill(steps, start, name) }

  prove every at in middle..steps.size {
    if is_unavoidable(steps, middle, at, name) { is_unavoidable(steps, start, at, name) }
  }
}
