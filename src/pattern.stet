// What a usage line means, once it has been parsed.

// A place for one word that isn't an option.
pub type Slot = command(Text) | operand(Text) | dashes

// Slots have to be filled in order, but an option may be given anywhere.
pub type Pattern =
  | slot(Slot)
  | option(Text)
  | some_of(List<Text>)  // Any of these options, or none, as in `[options]` and `[-abc]`.
  | sequence(List<Pattern>)
  | choice(List<Pattern>)
  | optional(Pattern)
  | repeated(Pattern)  // Once or more.

pub fn Slot.label(self) -> Text {
  match self {
    :command(label) | :operand(label) => label
    :dashes => "--"
  }
}
