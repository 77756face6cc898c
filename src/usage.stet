// Parses what follows the program's name in a usage line.
import ./catalog { Catalog }
import ./limits { Limits, Listing }
import ./notation { Mention }
import ./options { Spelling }
import ./pattern { Pattern }
import ./problem { Problem }
import ./tokens { Bracket, Token, WordList }

pub type Source { line_number: Int, tokens: List<Token>, word_lists: Map<Size, WordList> }
pub data Parsed { pattern: Pattern, limits: Limits }

pub fn Source.new(text: Str, line_number: Int) -> Source {
  Source {
    line_number,
    tokens: tokens.split(text, line_number),
    word_lists: tokens.find_word_lists(text, line_number),
  }
}

fn Source.rewritten(self, take line: List<Token>) -> Source {
  Source { line_number: @line_number, tokens: line, word_lists: Map() }
}

// Parses all the lines together, since an option that one of them names is known to the others.
pub fn parse_all(written: [Source], edit known: Catalog) -> List<Parsed> {
  // These come first, since a letter that takes a value changes how any line's bundles are split.
  joined = written.flat_map(source => names_with_joined_values(source.tokens, known))
  for name in joined { known.note_joined_value(name) }
  listed = written.map(source => source.rewritten(settle_word_lists(source, known)))
  for source in listed { declare_options_with_values(source.tokens, edit known) }
  sources = listed.map(source => source.rewritten(spread_values(source.tokens, known)))

  var named = Set<Text>()
  for source in sources {
    for token in source.tokens {
      :word(word) = token else continue
      mention = notation.read_mention(word) else continue
      bundle = split_bundle(mention, known)
      negation: List<Text> = if mention.is_negatable { [mention.negation()] } else { [] }
      for name in bundle.names + negation {
        known.declare(name, :nothing)
        named.add(spelling_of(name, known).option)
      }
    }
  }

  others = known.described.filter(option => not named.has(option))
  described = Frozen.of(known.listings)
  sources.map(source => {
    var parser = Parser { source, known, others }
    whole = parser.line()
    Parsed { pattern: whole, limits: Limits { own: parser.listings, described } }
  })
}

// The options that have a value in the same word, as in `-S[<keyid>]` and `-vu<mode>`.
fn names_with_joined_values(line: [Token], known: Catalog) -> List<Text> {
  line.filter_map(token => {
    :word(word) = token else return none
    mention = try notation.read_mention(word)
    if mention.takes is :nothing { none } else { split_bundle(mention, known).last() }
  })
}

// An option with no description takes a value if it's written as `--out=FILE` or `[-o FILE]`.
fn declare_options_with_values(line: [Token], edit known: Catalog) {
  for at, token in line {
    :word(word) = token else continue
    mention = notation.read_mention(word) else continue
    name = split_bundle(mention, known).last()
    if mention.takes is not :nothing {
      known.declare(name, mention.takes)
    } else if is_bare_name(word) and is_alone(line, at, at + 2) and is_plain_word(line[at + 1]) {
      known.declare(name, :value)
    }
  }
}

// Whether the tokens from `start` to `end` are all of a group, or of one of its alternatives.
fn is_alone(line: [Token], start: Int, end: Int) -> Bool {
  line.get(start - 1) is some(:open(_) | :bar) and line.get(end) is some(:close(_) | :bar)
}

// Whether `word` is the name of one option, and says nothing else about it.
fn is_bare_name(word: Str) -> Bool {
  notation.read_mention(word) is some(mention)
    and mention == Mention { name: word }
    and not mention.is_bundle()
}

fn is_plain_word(token: Token) -> Bool { token is :word(word) and not word.starts_with("-") }

// Rewrites `--to a|b` as `--to (a | b)` if `--to` is described as needing a value, and `[--to a|b]`
// as `[--to=(a|b)]` if it isn't described. So far, `known` has only the described options.
fn settle_word_lists(source: Source, known: Catalog) -> List<Token> {
  line = source.tokens
  var settled = List<Token>(), value_starts = Set<Size>(), at = 0
  while at < line.size {
    if end_of_names(line, at, known) is some(end) { value_starts.add(end) }
    if source.word_lists.get(at) is some(list) and value_starts.has(at) {
      settled.extend(list.group())
      at += list.tokens.size
    } else if line[at] is :word(name)
        and is_bare_name(name)
        and known.find(name) is none
        and source.word_lists.get(at + 1) is some(list)
        and is_alone(line, at, at + 1 + list.tokens.size) {
      settled.push(:word("{name}=({list.values.join("|")})"))
      at += 1 + list.tokens.size
    } else {
      settled.push(line[at])
      at += 1
    }
  }

  settled
}

// If an option or a group of them begins at `at`, and its value would follow, returns where.
fn end_of_names(line: [Token], at: Size, known: Catalog) -> Size? {
  if line[at] is :word(word) and lacks_placeholder(word, known) { return at + 1 }
  names = try tokens.listed_words(line[at..])
  if names.all(name => lacks_placeholder(name, known)) { at + 2 * names.size + 1 } else { none }
}

// Rewrites `(-m | --message) <text>` as `(-m <text> | --message <text>)`.
fn spread_values(line: [Token], known: Catalog) -> List<Token> {
  var spread = List<Token>(), at = 0
  while at < line.size {
    if line[at] is :open(_) and end_of_names(line, at, known) is some(end) {
      value = line[end..end + placeholder_size(line[end..])]
      if value.any(is_plain_word) {
        for token in line[at..end] {
          spread.push(token)
          if token is :word(_) { spread.extend(value) }
        }

        at = end + value.size
        continue
      }
    }

    spread.push(line[at])
    at += 1
  }

  spread
}

// Whether `word` ends with an option that needs a value, and doesn't name that value.
fn lacks_placeholder(word: Str, known: Catalog) -> Bool {
  mention = notation.read_mention(word) else return false
  bundle = split_bundle(mention, known)
  not bundle.has_placeholder and known.find(bundle.last())?.takes is some(:value)
}

// How many of the first tokens would name a value: one word, or a list such as `(a | b)`.
fn placeholder_size(rest: [Token]) -> Size {
  if rest.first() is some(next) and is_plain_word(next) { return 1 }
  if tokens.listed_words(rest) is some(values) { 2 * values.size + 1 } else { 0 }
}

// `has_placeholder` says that the word goes on to name the last option's value.
data Bundle { names: List<Text>, has_placeholder: Bool }

fn Bundle.last(self) -> Text { @names.last() else panic("a mention has a name") }

fn split_bundle(mention: Mention, known: Catalog) -> Bundle {
  has_placeholder = mention.takes is not :nothing
  if mention.is_long() { return Bundle { names: [mention.name], has_placeholder } }

  var names = List<Text>(), rest = mention.name[1..]
  while rest.next_char() is some(letter) {
    names.push("-{letter}")
    if known.find("-{letter}") is some(found) and found.takes is not :nothing { break }
  }

  Bundle { names, has_placeholder: has_placeholder or not rest.is_empty() }
}

fn spelling_of(name: Str, known: Catalog) -> Spelling {
  known.find(name) else panic("a usage line's options are declared before they're used")
}

type Parser {
  source: read Source,
  known: read Catalog,
  others: [Text],  // What `[options]` and a bare OPTION stand for.
  at: Size = 0,
  innermost: Bracket? = none,
  listings: List<Listing> = [],
}

fn Parser.line(edit self) -> Pattern {
  if @source.tokens.is_empty() { return :sequence([]) }

  whole = @choice() catch TooDeep(_) { fail @problem("the brackets are nested too deeply") }
  if @rest() is [:close(bracket), ..] { fail @problem("a {bracket.closer} closes nothing") }
  whole
}

fn Parser.rest(self) -> [Token] { @source.tokens[@at..] }

fn Parser.problem(self, message: Str) -> Problem {
  Problem { line_number: @source.line_number, message }
}

fn Parser.eat(edit self, token: Token) -> Bool {
  if @rest().first() != token { return false }
  @at += 1
  true
}

fn Parser.choice(edit self) -> Pattern {
  max_depth 1000  // This only keeps a damaged file from overflowing the stack.

  var alternatives = [@sequence()].list()
  while @eat(:bar) { alternatives.push(@sequence()) }
  if alternatives.size == 1 { alternatives.remove(0) } else { :choice(alternatives) }
}

fn Parser.sequence(edit self) -> Pattern {
  var items = List<Pattern>()
  while @source.tokens.get(@at) is some(token) and token is not :bar | :close(_) {
    @at += 1
    match token {
      :word(word) => items.push(@word(word))
      :open(bracket) => items.push(@group(bracket))
      else => {
        last = items.pop() else fail @problem("there's nothing before the dots to repeat")
        items.push(if last is :repeated(_) { last } else { :repeated(last) })
      }
    }
  }

  if items.is_empty() { fail @problem("a group or an alternative is empty") }
  if items.size == 1 { items.remove(0) } else { :sequence(items) }
}

fn Parser.group(edit self, bracket: Bracket) -> Pattern {
  if bracket is :square and @rest() is [:word(word), ..] and means_options(word) {
    start = @at
    @at += 1
    is_repeated = @eat(:dots)
    if @eat(:close(:square)) {
      return if is_repeated { :repeated(:some_of(@others)) } else { :some_of(@others) }
    }

    @at = start
  }

  outer = replace(edit @innermost, bracket)
  inner = @choice()
  @innermost = outer
  if not @eat(:close(bracket)) { fail @problem("a {bracket.opener} is never closed") }
  if bracket is :square { :optional(inner) } else { inner }
}

fn means_options(word: Str) -> Bool {
  word.lower_ascii()[..] is "options" | "option" | "<options>" | "flags"
}

fn Parser.word(edit self, word: Str) -> Pattern {
  if word == "--" { return :slot(:dashes) }
  if word.starts_with("-") and word != "-" { return @options(word) }
  if word is "OPTION" | "OPTIONS" and not @others.is_empty() { return :at_least_one_of(@others) }
  is_operand = notation.is_placeholder(word) or word.has('[')
  :slot(if is_operand { :operand(word) } else { :command(word) })
}

fn Parser.options(edit self, word: Str) -> Pattern {
  mention = notation.read_mention(word) else fail @problem("can't read {word} as an option")
  is_first_in_brackets = @innermost is some(:square) and @source.tokens[@at - 2] is :open(_) | :bar
  bundle = split_bundle(mention, @known)
  spellings = bundle.names.map(name => spelling_of(name, @known))
  last = spelling_of(bundle.last(), @known)
  if bundle.has_placeholder and last.takes is :nothing {
    fail @problem("{last.text} has a value here, but not in its description")
  }

  var listed = mention.listed_values()
  if lacks_placeholder(word, @known) {
    listed = tokens.listed_words(@rest()) else []
    @at += placeholder_size(@rest())
  }

  if limits.listing_of(last.option, listed) is some(list) { @listings.push(list) }
  if mention.is_negatable {
    return :choice([:option(last.option), :option(spelling_of(mention.negation(), @known).option)])
  }

  if spellings.size == 1 { return :option(last.option) }

  // `[-abc]` is the usual way to write `[-a] [-b] [-c]`.
  if is_first_in_brackets and @rest().first() is some(:close(_) | :bar | :dots) {
    return :some_of(spellings.map(spelling => spelling.option))
  }

  :sequence(spellings.map(spelling => Pattern.option(spelling.option)))
}
