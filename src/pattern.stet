// What a usage line means, once it has been parsed.
import ./arguments { Meaning }

// A place for one word that isn't an option.
pub type Slot = command(Text) | operand(Text) | dashes

// Slots have to be filled in order, but an option may be given anywhere.
pub type Pattern =
  | slot(Slot)
  | option(Text)
  | some_of(List<Text>)          // Any of these options, or none, as in `[options]` and `[-abc]`.
  | at_least_one_of(List<Text>)  // A bare OPTION. It holds the options that no usage line names.
  | sequence(List<Pattern>)
  | choice(List<Pattern>)
  | optional(Pattern)
  | repeated(Pattern)  // Once or more.

pub fn Slot.label(self) -> Text {
  match self {
    :command(label) | :operand(label) => label
    :dashes => "--"
  }
}

pub spec fn may_fill(slot: Slot, meaning: Meaning) -> Bool {
  match meaning {
    :word(word) => slot is :operand(_) or (slot is :command(name) and name == word)
    :operand(_) => slot is :operand(_)
    else => false
  }
}

// Whether there's some way to share out `words` among the pattern's slots that needs no option.
pub spec fn Pattern.takes(self, words: [Meaning]) -> Bool {
  decreases (words.size, weight(self))

  match self {
    :slot(slot) => words.size == 1 and may_fill(slot, words[0])
    :option(_) | :at_least_one_of(_) => false
    :some_of(_) => words.is_empty()
    :sequence(items) => take_in_turn(items, words)
    :choice(items) => any item in items { item.takes(words) }
    :optional(inner) => words.is_empty() or inner.takes(words)
    :repeated(inner) => inner.takes(words)
      or any cut in 1..words.size { inner.takes(words[..cut]) and @takes(words[cut..]) }
  }
}

pub spec fn take_in_turn(items: [Pattern], words: [Meaning]) -> Bool {
  decreases (words.size, items.sum(item => weight(item) + 1))

  last = items.last() else return words.is_empty()
  any cut in 0..words.size + 1 {
    take_in_turn(items[..items.size - 1], words[..cut]) and last.takes(words[cut..])
  }
}

// The spec's own case: `A... B C` takes any operands, if there's at least one for each name.
pub proof fn enough_words_can_be_shared(items: [Pattern], words: [Meaning]) {
  require 1 <= items.size <= words.size, items[0] is :repeated(:slot(:operand(_)))
  require every i in 1..items.size { items[i] is :slot(:operand(_)) }
  require every word in words { word is :word(_) | :operand(_) }
  decreases words.size
  claim take_in_turn(items, words)

  if items.size > 1 {
    cut = words.size - 1
    enough_words_can_be_shared(items[..items.size - 1], words[..cut])
    prove items[items.size - 1].takes(words[cut..])
  } else if items[0] is :repeated(inner) {
    dots_take_all(inner, words)
  }
}

proof fn dots_take_all(inner: Pattern, words: [Meaning]) {
  require inner is :slot(:operand(_)), words.size > 0
  require every word in words { word is :word(_) | :operand(_) }
  decreases words.size
  claim Pattern.repeated(inner).takes(words)

  if words.size > 1 { dots_take_all(inner, words[1..]) }
}

// This only shows that the two definitions above come to an end.
spec fn weight(part: Pattern) -> Int {
  claim result > 0

  match part {
    :sequence(items) | :choice(items) => 1 + items.sum(item => weight(item) + 1)
    :optional(inner) | :repeated(inner) => 1 + weight(inner)
    else => 1
  }
}

// Whether the pattern has the operand `name`, with or without dots of its own, outside all
// brackets, alternatives and repeated groups.
pub spec fn Pattern.requires(self, name: Text) -> Bool {
  match self {
    :slot(:operand(own)) | :repeated(:slot(:operand(own))) => own == name
    :sequence(items) => any item in items { item.requires(name) }
    else => false
  }
}

// The options that are a whole match for this pattern, each by itself.
pub fn Pattern.lone_options(self) -> List<Text> {
  claim if self is :slot(_) { result.is_empty() }

  match self {
    :slot(_) => []
    :option(name) => [name]
    :some_of(names) | :at_least_one_of(names) => names
    :optional(inner) | :repeated(inner) => inner.lone_options()
    :choice(items) => items.flat_map(item => item.lone_options())
    :sequence(items) => {
      first = items.find_where(item => not item.can_be_empty())
        else return items.flat_map(item => item.lone_options())

      if items[first + 1..].all(item => item.can_be_empty()) {
        items[first].lone_options()
      } else {
        []
      }
    }
  }
}

fn Pattern.can_be_empty(self) -> Bool {
  match self {
    :slot(_) | :option(_) | :at_least_one_of(_) => false
    :some_of(_) | :optional(_) => true
    :repeated(inner) => inner.can_be_empty()
    :choice(items) => items.any(item => item.can_be_empty())
    :sequence(items) => items.all(item => item.can_be_empty())
  }
}
