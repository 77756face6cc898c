// The options that a help screen knows, and the rule for shortening their names.
import ./placeholders { Placeholder }

// An optional value has to be in the same word as its option, as in `--color=always`, unless the
// option has a `Spare`.
pub type Takes = nothing | value | optional_value

// A final `[N]` or `[F ...]`, which takes one word, or any number, if it can.
pub data Spare { placeholder: Placeholder, is_repeated: Bool }

// The words that an option takes, beyond the one that `Takes.value` needs.
pub data Further { needed: Size = 0, spare: Spare? = none }

// One way to write an option. `-o` and `--out` are two spellings whose `option` is "--out".
pub data Spelling { text: Text, option: Text, takes: Takes, further: Further = Further {} }

// How many values it needs.
pub fn Spelling.least(self) -> Int {
  if @takes is :value { 1 + @further.needed } else { 0 }
}

// A single `-` is an ordinary word, which often stands for standard input.
pub fn is_written_as_option(word: Str) -> Bool { word.starts_with("-") and word != "-" }

pub type Lookup =
  | found(Spelling)
  | unknown
  | ambiguous(List<Text>)  // Holds the spellings that fit.

pub fn find_exact(spellings: [Spelling], text: Str) -> Spelling? {
  spellings.first_where(spelling => spelling.text == text)
}

// Whether `typed` is a whole name of `option`, or begins a name of it and of no other option.
pub spec fn stands_for(spellings: [Spelling], typed: [u8], option: Text) -> Bool {
  any spelling in spellings {
    spelling.option == option
      and spelling.text.bytes.starts_with(typed)
      and (spelling.text.bytes == typed or every other in spellings {
        if other.text.bytes.starts_with(typed) { other.option == option }
      })
  }
}

// Finds the long option that `typed` names, in full or by the start of its name.
pub fn find_long(spellings: [Spelling], typed: Str) -> Lookup {
  // What's found is a known spelling that begins with what was typed.
  claim if result is :found(found) { spellings.has(found) and found.text.starts_with(typed) }

  // A shortened name is never taken for one option when it fits another too.
  claim if result is :found(found) and found.text != typed {
    every other in spellings {
      if other.text.starts_with(typed) { other.option == found.option }
    }
  }

  // The two claims above, in the form that callers pass on.
  claim if result is :found(found) { stands_for(spellings, typed, found.option) }

  // A full name always means itself, even if it's the start of a longer one.
  claim if spellings.any(spelling => spelling.text == typed) {
    result is :found(found) and found.text == typed
  }

  // A name is refused only if no option fits it, or two do.
  claim (result is :unknown) == every spelling in spellings { not spelling.text.starts_with(typed) }
  claim if result is :ambiguous(_) {
    any a in spellings {
      any b in spellings {
        a.text.starts_with(typed) and b.text.starts_with(typed) and a.option != b.option
      }
    }
  }

  if find_exact(spellings, typed) is some(exact) { return :found(exact) }

  fitting = spellings.filter(spelling => spelling.text.starts_with(typed))
  first = fitting.first() else return :unknown
  if fitting.all(spelling => spelling.option == first.option) { return :found(first) }

  :ambiguous(fitting.map(spelling => spelling.text))
}
