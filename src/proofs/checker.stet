// Why the bindings of a match account for every argument.
part of checker

spec fn shows(bindings: [Binding], name: Text, values: [Text]) -> Bool {
  any binding in bindings {
    binding.name == name
      and binding.times > 0
      and every value in values { binding.values.has(value) }
  }
}

proof fn value_is_kept(all: [Use], at: Int) {
  require 0 <= at < all.size
  claim every value in all[at].values { values_for(all, all[at].name).has(value) }

  if at < all.size - 1 { value_is_kept(all[..all.size - 1], at) }
}

proof fn uses_are_shown(bindings: [Binding], all: [Use]) {
  require tallies(bindings, all)
  claim every at in 0..all.size { shows(bindings, all[at].name, all[at].values) } by {
    value_is_kept(all, at)
  }
}

spec fn is_bound(bindings: [Binding], meaning: arguments.Meaning) -> Bool {
  match meaning {
    :option(name, values) => shows(bindings, name, values)
    :operand(word) => has_value(bindings, word)
    :mistake(_) => false
    else => true
  }
}

proof fn first_arguments_are_bound(bindings: [Binding], given: [Argument], slots: [Slot]) {
  spec words = matcher.words_of(given)

  require words.size <= slots.size,
    every i in 0..words.size { pattern.may_fill(slots[i], words[i]) }
  require every one in uses_of(given, slots) { shows(bindings, one.name, one.values) }

  claim every argument in given { is_bound(bindings, argument.meaning) }
  claim every i in 0..words.size {
    if slots[i] is :operand(name) { has_word(bindings, name) }
  }

  last = given.last() else return
  earlier = given[..given.size - 1]
  first_arguments_are_bound(bindings, earlier, slots)
  at = matcher.words_of(earlier).size
  latest = use_of(last.meaning, slots.get(at))
  prove if latest.size > 0 { shows(bindings, latest[0].name, latest[0].values) }
  prove if at < words.size { pattern.may_fill(slots[at], last.meaning) }
  prove is_bound(bindings, last.meaning)
  prove if at < words.size and slots[at] is :operand(name) { has_word(bindings, name) }
}

proof fn arguments_are_bound(bindings: [Binding], given: [Argument], slots: [Slot]) {
  require matcher.all_fit(slots, matcher.words_of(given)), tallies(bindings, uses_of(given, slots))
  claim every argument in given { is_bound(bindings, argument.meaning) }
  claim every name: Text {
    if slots.has(:operand(name)) { has_word(bindings, name) }
  }

  uses_are_shown(bindings, uses_of(given, slots))
  first_arguments_are_bound(bindings, given, slots)
}

// Whether `bound` has just what `all` gives to `name`.
spec fn holds_tally(bound: Map<Text, Binding>, all: [Use], name: Text) -> Bool {
  binding =
    bound.get(name) else return times_for(all, name) == 0 and values_for(all, name).is_empty()
  binding.name == name
    and binding.times == times_for(all, name)
    and binding.values == values_for(all, name)
}

proof fn values_tally(bound: Map<Text, Binding>, all: [Use]) {
  require every name, binding in bound { binding.name == name and is_tally(binding, all) }
  require every one in all { bound.has(one.name) }
  claim tallies(bound.values(), all)
}

proof fn word_of_argument(given: [Argument], at: Int) {
  require 0 <= at < given.size
  claim if given[at].meaning is not :option(_, _) | :dashes {
    matcher.words_of(given).get(matcher.words_of(given[..at]).size) == given[at].meaning
  }

  if at < given.size - 1 { word_of_argument(given[..given.size - 1], at) }
}

proof fn commands_fit(commands: [Text], given: [Argument]) {
  require given.size == commands.size
  require every i in 0..given.size { given[i].meaning is :word(word) and word == commands[i] }
  claim matcher.words_of(given).size == commands.size
  claim every i in 0..commands.size { matcher.words_of(given)[i] == given[i].meaning }

  if given.size > 0 {
    commands_fit(commands[..commands.size - 1], given[..given.size - 1])
  }
}
