// Sorts the words of an example into options and operands, before any usage line is tried.
import ./options { Spelling }

pub type Meaning =
  | word(Text)     // Before any `--`, where it may be a command or an operand.
  | dashes         // The first bare `--`.
  | operand(Text)  // After that `--`.
  | option(name: Text, values: List<Text>)
  | mistake(Mistake)

pub type Mistake =
  | unknown(typed: Text)
  | ambiguous(typed: Text, fitting: List<Text>)
  | missing_value(option: Text, needed: Int)
  | unwanted_value(option: Text)
  // Only a diagnosis finds this, since it depends on the usage lines. `distance` is how many words
  // the value comes after the option's own.
  | wrong_value(option: Text, value: Text, choices: List<Text>, distance: Size)

// The names of the options that may have been meant.
pub fn Mistake.names(self) -> List<Text> {
  match self {
    :unknown(_) => []
    :ambiguous(_, fitting) => fitting
    :missing_value(name, _) | :unwanted_value(name) | :wrong_value(name, _, _, _) => [name]
  }
}

pub data Argument {
  position: Size,  // The index of the word that it starts in. The options of a bundle share one.
  meaning: Meaning,
  spelling: Text = "",     // The name by which an option that can take a value was given.
  words_taken: Size = 0,   // How many of the words after its own are its values.
  has_room: Bool = false,  // It could take one more word as a value.
}

// Whether word `at` is written as a long option, before any `--`.
pub spec fn is_long_word(words: [Text], at: Int) -> Bool {
  0 <= at < (words.find("--") else words.size) and words[at].starts_with("--")
}

pub spec fn name_in(word: Str) -> [u8] { word.cut('=').0 }

// Whether `argument` reads the long word at `at` as the one option that it stands for, or as a
// value of an option before it, or else is a mistake, which fails the example.
pub spec fn accounts_for(spellings: [Spelling], argument: Argument, word: Text, at: Int) -> Bool {
  match argument.meaning {
    :mistake(_) => true
    :option(option, _) if argument.position == at =>
      options.stands_for(spellings, name_in(word), option)
    :option(option, values) =>
      values.get(at - argument.position - 1) == word and needs_value(spellings, option)
    else => false
  }
}

pub spec fn needs_value(spellings: [Spelling], option: Text) -> Bool {
  any spelling in spellings { spelling.option == option and spelling.takes is :value }
}

pub spec fn is_accounted_for(
  spellings: [Spelling],
  given: [Argument],
  word: Text,
  at: Int,
) -> Bool {
  any argument in given { accounts_for(spellings, argument, word, at) }
}

// Whether an option has as many values as one of its names can take.
spec fn has_allowed_value(spellings: [Spelling], meaning: Meaning) -> Bool {
  :option(option, values) = meaning else return true
  any spelling in spellings {
    spelling.option == option and can_have(spelling, values.size)
  }
}

spec fn can_have(spelling: Spelling, count: Int) -> Bool {
  bare = 1 + spelling.further.needed
  match (spelling.takes, spelling.further.spare) {
    (:nothing, _) => count == 0
    (:value, none) => count == bare
    (:value, some(spare)) => count >= bare and (spare.is_repeated or count <= bare + 1)
    (:optional_value, spare) => count <= 1 or spare?.is_repeated == true
  }
}

spec fn is_plain(word: Str) -> Bool { word == "-" or not word.starts_with("-") }

// If none of `words` is written as an option, whether each is read as itself, and nothing else is.
spec fn keeps_plain_words(given: [Argument], words: [Text]) -> Bool {
  if every word in words { is_plain(word) } {
    given.size == words.size and every i in 0..words.size {
      given[i] == Argument { position: i, meaning: :word(words[i]) }
    }
  }
}

// The index of the word after an argument and its values.
spec fn end_of(argument: Argument) -> Int { argument.position + 1 + argument.words_taken }

// Whether `next` starts just after `previous` ends, or is in the same bundle.
spec fn follows(previous: Argument, next: Argument) -> Bool {
  next.position == end_of(previous)
    or (next.position == previous.position
      and previous.words_taken == 0
      and previous.meaning is :option(_, _) | :mistake(_)
      and next.meaning is :option(_, _) | :mistake(_))
}

// Whether the arguments go through the first `count` words, with no gap and no overlap.
spec fn spans(given: [Argument], count: Int) -> Bool {
  last = given.last() else return count == 0
  given[0].position == 0
    and end_of(last) == count
    and every i in 1..given.size { follows(given[i - 1], given[i]) }
}

// Whether an argument has the very words that it spans, and takes no value from word `limit` on.
spec fn holds_its_words(argument: Argument, words: [Text], limit: Int) -> Bool {
  match argument.meaning {
    :word(word) | :operand(word) =>
      argument.words_taken == 0 and words.get(argument.position) == word
    :dashes => argument.words_taken == 0 and argument.position == limit
    :option(_, values) => end_of(argument) <= limit <= words.size
      and (argument.words_taken == 0 or values == words[argument.position + 1..end_of(argument)])
    :mistake(_) => true
  }
}

pub fn read_all(spellings: [Spelling], words: [Text]) -> List<Argument> {
  // No word is skipped or read twice, and no option takes the `--` or a word after it.
  claim spans(result, words.size)
  claim every argument in result {
    holds_its_words(argument, words, words.find("--") else words.size)
  }

  // Every word after the first `--` is an operand, as it was written and in its order.
  claim if words.find("--") is some(dashes) {
    every i in dashes + 1..words.size {
      result.size >= words.size - i
        and result[result.size - (words.size - i)]
          == Argument { position: i, meaning: :operand(words[i]) }
    }
  }

  // None of those words is also read as anything else, such as an option's value.
  claim if words.find("--") is some(dashes) {
    result.starts_with(read_before_dashes(spellings, words[..dashes]))
      and result.size == read_before_dashes(spellings, words[..dashes]).size + words.size - dashes
  }

  // An example that gives no option is read word for word, and so isn't refused for a mistake.
  claim if words.find("--") is some(dashes) {
    if every word in words[..dashes] { is_plain(word) } {
      result.size == words.size
        and keeps_plain_words(result[..dashes], words[..dashes])
        and result[dashes].meaning is :dashes
    }
  } else {
    keeps_plain_words(result, words)
  }

  // A flag is never given a value, and no option has too few or too many.
  claim every argument in result { has_allowed_value(spellings, argument.meaning) }

  // No long word is skipped, or read as an option that it doesn't stand for.
  claim every at in 0..words.size {
    if is_long_word(words, at) { is_accounted_for(spellings, result, words[at], at) }
  }

  dashes = words.find("--") else return read_before_dashes(spellings, words)
  var arguments = read_before_dashes(spellings, words[..dashes])
  arguments.push(Argument { position: dashes, meaning: :dashes })
  for position in dashes + 1..words.size {
    invariant spans(arguments, position)

    arguments.push(Argument { position, meaning: :operand(words[position]) })
  }

  arguments
}

// What one word holds. If it ends with an option that can take a value, that is `valued`, and
// `joined` is any value that it has in this word.
data Contents { meanings: List<Meaning> = [], valued: Spelling? = none, joined: Text? = none }

spec fn is_just_options(contents: Contents) -> Bool {
  (contents.valued is not none or not contents.meanings.is_empty())
    and every meaning in contents.meanings { meaning is :option(_, _) | :mistake(_) }
}

fn read_before_dashes(spellings: [Spelling], words: [Text]) -> List<Argument> {
  claim every argument in result { has_allowed_value(spellings, argument.meaning) }
  claim spans(result, words.size)
  claim every argument in result {
    argument.meaning is not :dashes and holds_its_words(argument, words, words.size)
  }

  claim keeps_plain_words(result, words)
  claim every at in 0..words.size {
    if words[at].starts_with("--") { is_accounted_for(spellings, result, words[at], at) }
  }

  var arguments = List<Argument>(), next = 0
  while next < words.size {
    // Until a word is written as an option, each word so far has been read as itself.
    invariant keeps_plain_words(arguments, words[..next])
    invariant next <= words.size and spans(arguments, next)

    position = next
    next += 1
    contents = read_word(spellings, words[position])
    for index, meaning in contents.meanings {
      invariant if every word in words[..next] { is_plain(word) } {
        keeps_plain_words(arguments, words[..position + index])
      }

      invariant every at in 0..position + min(index, 1) {
        if words[at].starts_with("--") { is_accounted_for(spellings, arguments, words[at], at) }
      }

      invariant spans(arguments, position + min(index, 1))
      invariant index == 0
        or arguments.last() == Argument { position, meaning: contents.meanings[index - 1] }

      arguments.push(Argument { position, meaning })
    }

    valued = contents.valued else continue
    argument = with_values(valued, contents.joined, words, position)
    next += argument.words_taken
    arguments.push(argument)
  }

  arguments
}

// Reads the option that ends the word at `position`. A value in that word is its only one.
fn with_values(spelling: Spelling, joined: Text?, words: [Text], position: Size) -> Argument {
  proved require position < words.size, spelling.takes is not :nothing
  claim result.position == position and position + result.words_taken < words.size
  claim match result.meaning {
    :option(option, values) => option == spelling.option
      and can_have(spelling, values.size)
      and (result.words_taken == 0 or values == words[position + 1..=position + result.words_taken])
    :mistake(_) => true
    else => false
  }

  // The optional value of `--color[=WHEN]` is never the next word.
  claim result.words_taken == 0 or spelling.takes is :value or spelling.further.spare is not none

  // Only a name that needs a value takes a word that's written as an option.
  claim every at in position + 1..position + 1 + result.words_taken {
    is_plain(words[at]) or spelling.takes is :value
  }

  following = words[position + 1..]
  words_taken = if joined is none { count_values(spelling, following) } else { 0 }
  values = if joined is some(value) { [value].list() } else { following[..words_taken].list() }
  meaning: Meaning = if values.size < spelling.least() {
    :mistake(:missing_value(spelling.text, spelling.least()))
  } else {
    :option(spelling.option, values)
  }

  has_room = joined is none and has_room_after(spelling, words_taken)
  Argument { position, meaning, spelling: spelling.text, words_taken, has_room }
}

// How many of the words after an option it takes. One that it needs may begin with a dash.
fn count_values(spelling: Spelling, following: [Text]) -> Size {
  claim result <= following.size
  claim result == 0 or has_room_after(spelling, result - 1)
  claim every at in 0..result { at < spelling.least() or is_plain(following[at]) }

  var count = 0
  while following.get(count) is some(word) and has_room_after(spelling, count) {
    if count >= spelling.least() and options.is_written_as_option(word) { break }
    count += 1
  }

  count
}

fn has_room_after(spelling: Spelling, count: Size) -> Bool {
  spare = spelling.further.spare else return count < spelling.least()
  spare.is_repeated or count <= spelling.least()
}

fn read_word(spellings: [Spelling], word: Str) -> Contents {
  claim every meaning in result.meanings { has_allowed_value(spellings, meaning) }

  claim if is_plain(word) {
    result.meanings == [Meaning.word(word)] and result.valued is none
  }

  // A word that's written as an option holds one, or a mistake, and nothing else.
  claim if not is_plain(word) { is_just_options(result) }

  // A flag is never offered a value.
  claim if result.valued is some(found) { found.takes is not :nothing and spellings.has(found) }

  // A name that stands for an option isn't called unknown or ambiguous.
  claim every option: Text {
    if word.starts_with("--")
        and name_in(word).size > 2
        and options.stands_for(spellings, name_in(word), option) {
      every meaning in result.meanings { meaning is not :mistake(:unknown(_) | :ambiguous(_, _)) }
    }
  }

  // A long word is one option, which it stands for, or else a mistake.
  claim if word.starts_with("--") {
    if result.valued is some(found) {
      result.meanings.is_empty() and options.stands_for(spellings, name_in(word), found.option)
    } else {
      result.meanings.size == 1 and match result.meanings[0] {
        :option(option, _) => options.stands_for(spellings, name_in(word), option)
        :mistake(_) => true
        else => false
      }
    }
  }

  if word.starts_with("--") { return read_long(spellings, word) }
  if word.strip_prefix("-") is some(letters) and not letters.is_empty() {
    return read_bundle(spellings, letters)
  }

  only(:word(word))
}

fn only(take meaning: Meaning) -> Contents { Contents { meanings: [meaning] } }

fn read_long(spellings: [Spelling], word: Str) -> Contents {
  (typed, value) = word.cut('=')
  if typed == "--" { return only(:mistake(:unknown(word))) }  // No name is shortened to nothing.

  match options.find_long(spellings, typed) {
    :unknown => only(:mistake(:unknown(typed)))
    :ambiguous(fitting) => only(:mistake(:ambiguous(typed, fitting)))
    :found(found) if found.takes is not :nothing => Contents { valued: found, joined: value }
    :found(found) if value is not none => only(:mistake(:unwanted_value(found.text)))
    :found(found) => only(:option(found.option, []))
  }
}

// The first letter that can take a value takes the rest of the word, as in `-vofile`.
fn read_bundle(spellings: [Spelling], letters: Str) -> Contents {
  var meanings = List<Meaning>(), rest = letters
  while rest.next_char() is some(letter) {
    found = options.find_exact(spellings, "-{letter}") else {
      meanings.push(:mistake(:unknown("-{letter}")))
      break
    }

    if found.takes is not :nothing {
      return Contents { meanings, valued: found, joined: if rest.is_empty() { none } else { rest } }
    }

    meanings.push(:option(found.option, []))
  }

  Contents { meanings }
}
