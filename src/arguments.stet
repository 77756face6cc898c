// Sorts the words of an example into options and operands, before any usage line is tried.
import ./options { Spelling }

pub type Meaning =
  | word(Text)     // Before any `--`, where it may be a command or an operand.
  | dashes         // The first bare `--`.
  | operand(Text)  // After that `--`.
  | option(name: Text, value: Text?)
  | mistake(Mistake)

pub type Mistake =
  | unknown(typed: Text)
  | ambiguous(typed: Text, fitting: List<Text>)
  | missing_value(option: Text)
  | unwanted_value(option: Text)
  | wrong_value(option: Text, value: Text, choices: List<Text>)

// `position` is the index of the word that it starts in. The options of a bundle share one.
pub data Argument { position: Size, meaning: Meaning }

pub fn read_all(spellings: [Spelling], words: [Text]) -> List<Argument> {
  // Every word after the first `--` is an operand, as it was written and in its order.
  claim if words.find("--") is some(dashes) {
    every i in dashes + 1..words.size {
      result.size >= words.size - i
        and result[result.size - (words.size - i)]
          == Argument { position: i, meaning: :operand(words[i]) }
    }
  }

  // None of those words is also read as anything else, such as an option's value.
  claim if words.find("--") is some(dashes) {
    result.starts_with(read_before_dashes(spellings, words[..dashes]))
      and result.size == read_before_dashes(spellings, words[..dashes]).size + words.size - dashes
  }

  dashes = words.find("--") else return read_before_dashes(spellings, words)
  var arguments = read_before_dashes(spellings, words[..dashes])
  arguments.push(Argument { position: dashes, meaning: :dashes })
  for position in dashes + 1..words.size {
    arguments.push(Argument { position, meaning: :operand(words[position]) })
  }

  arguments
}

// What one word holds. If it ends with an option that still needs a value, that is `waiting`.
data Contents { meanings: List<Meaning> = [], waiting: Spelling? = none }

fn read_before_dashes(spellings: [Spelling], words: [Text]) -> List<Argument> {
  var arguments = List<Argument>(), next = 0
  while next < words.size {
    position = next
    next += 1
    contents = read_word(spellings, words[position])
    for meaning in contents.meanings { arguments.push(Argument { position, meaning }) }

    waiting = contents.waiting else continue
    if words.get(next) is some(value) {
      meaning = with_value(waiting, value)
      arguments.push(Argument {
        position: if meaning is :mistake(_) { next } else { position },
        meaning,
      })

      next += 1
    } else {
      arguments.push(Argument { position, meaning: :mistake(:missing_value(waiting.text)) })
    }
  }

  arguments
}

fn read_word(spellings: [Spelling], word: Str) -> Contents {
  if word.starts_with("--") { return read_long(spellings, word) }
  if word.strip_prefix("-") is some(letters) and not letters.is_empty() {
    return read_bundle(spellings, letters)
  }

  only(:word(word))
}

fn only(take meaning: Meaning) -> Contents { Contents { meanings: [meaning] } }

fn with_value(spelling: Spelling, value: Str) -> Meaning {
  if spelling.choices.is_empty() or spelling.choices.any(choice => choice == value) {
    return :option(spelling.option, value)
  }

  :mistake(:wrong_value(spelling.text, value, spelling.choices))
}

fn read_long(spellings: [Spelling], word: Str) -> Contents {
  (typed, value) = word.cut('=')
  if typed == "--" { return only(:mistake(:unknown(word))) }  // No name is shortened to nothing.

  match options.find_long(spellings, typed) {
    :unknown => only(:mistake(:unknown(typed)))
    :ambiguous(fitting) => only(:mistake(:ambiguous(typed, fitting)))
    :found(found) if found.takes is :value and value is none => Contents { waiting: found }
    :found(found) if found.takes is :nothing and value is not none => {
      only(:mistake(:unwanted_value(found.text)))
    }
    :found(found) if value is some(text) => only(with_value(found, text))
    :found(found) => only(:option(found.option, none))
  }
}

// The first letter that can take a value takes the rest of the word, as in `-vofile`.
fn read_bundle(spellings: [Spelling], letters: Str) -> Contents {
  var meanings = List<Meaning>(), rest = letters
  while rest.next_char() is some(letter) {
    found = options.find_exact(spellings, "-{letter}") else {
      meanings.push(:mistake(:unknown("-{letter}")))
      break
    }

    if found.takes is not :nothing and not rest.is_empty() {
      meanings.push(with_value(found, rest))
      break
    }

    if found.takes is :value { return Contents { meanings, waiting: found } }
    meanings.push(:option(found.option, none))
  }

  Contents { meanings }
}
