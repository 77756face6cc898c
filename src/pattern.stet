// What a usage line means, once it has been parsed.

// A place for one word that isn't an option.
pub type Slot = command(Text) | operand(Text) | dashes

// Slots have to be filled in order, but an option may be given anywhere.
pub type Pattern =
  | slot(Slot)
  | option(Text)
  | some_of(List<Text>)          // Any of these options, or none, as in `[options]` and `[-abc]`.
  | at_least_one_of(List<Text>)  // A bare OPTION. It holds the options that no usage line names.
  | sequence(List<Pattern>)
  | choice(List<Pattern>)
  | optional(Pattern)
  | repeated(Pattern)  // Once or more.

pub fn Slot.label(self) -> Text {
  match self {
    :command(label) | :operand(label) => label
    :dashes => "--"
  }
}

// Whether the pattern has the operand `name`, with or without dots of its own, outside all
// brackets, alternatives and repeated groups.
pub spec fn Pattern.requires(self, name: Text) -> Bool {
  match self {
    :slot(:operand(own)) | :repeated(:slot(:operand(own))) => own == name
    :sequence(items) => any item in items { item.requires(name) }
    else => false
  }
}

// The options that are a whole match for this pattern, each by itself.
pub fn Pattern.lone_options(self) -> List<Text> {
  claim if self is :slot(_) { result.is_empty() }

  match self {
    :slot(_) => []
    :option(name) => [name]
    :some_of(names) | :at_least_one_of(names) => names
    :optional(inner) | :repeated(inner) => inner.lone_options()
    :choice(items) => items.flat_map(item => item.lone_options())
    :sequence(items) => {
      first = items.find_where(item => not item.can_be_empty())
        else return items.flat_map(item => item.lone_options())

      if items[first + 1..].all(item => item.can_be_empty()) {
        items[first].lone_options()
      } else {
        []
      }
    }
  }
}

fn Pattern.can_be_empty(self) -> Bool {
  match self {
    :slot(_) | :option(_) | :at_least_one_of(_) => false
    :some_of(_) | :optional(_) => true
    :repeated(inner) => inner.can_be_empty()
    :choice(items) => items.any(item => item.can_be_empty())
    :sequence(items) => items.all(item => item.can_be_empty())
  }
}
