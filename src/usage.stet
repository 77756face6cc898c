// Parses what follows the program's name in a usage line.
import ./catalog { Catalog }
import ./limits { Limits, Lists }
import ./notation { Mention }
import ./options { Spelling }
import ./pattern { Pattern }
import ./problem { Problem }
import ./spacing
import ./tokens { Bracket, Token, WordList, Words }

pub type Source { line_number: Int, tokens: List<Token>, word_lists: Map<Size, WordList> }
pub data Parsed { pattern: Pattern, limits: Limits }

pub fn Source.new(text: Str, line_number: Int) -> Source {
  grouped = spacing.group_barred_words(text, line_number)
  located = spacing.join_operands(grouped, tokens.locate(grouped, line_number))
  Source {
    line_number,
    tokens: located.map(one => one.token),
    word_lists: tokens.find_word_lists(grouped, located),
  }
}

fn Source.rewritten(self, take line: List<Token>) -> Source {
  Source { line_number: @line_number, tokens: line, word_lists: Map() }
}

// Parses all the lines together, since an option that one of them names is known to the others.
pub fn parse_all(written: [Source], edit known: Catalog) -> List<Parsed> {
  // These come first, since a letter that takes a value changes how any line's bundles are split.
  joined = written.flat_map(source => names_with_joined_values(source.tokens, known))
  for name in joined { known.note_joined_value(name) }
  for source in written { note_values_apart(source.tokens, edit known) }
  listed = written.map(source => source.rewritten(settle_word_lists(source, known)))
  for source in listed { declare_options_with_values(source.tokens, edit known) }
  sources = listed.map(source => source.rewritten(spread_values(source.tokens, known)))

  var named = Set<Text>()
  for source in sources {
    for token in source.tokens {
      :word(word) = token else continue
      mention = notation.read_mention(word) else continue
      bundle = split_bundle(mention, known)
      negation: List<Text> = if mention.is_negatable { [mention.negation()] } else { [] }
      for name in bundle.names + negation {
        known.declare(name, :nothing)
        named.add(spelling_of(name, known).option)
      }
    }
  }

  others = known.described.filter(option => not named.has(option))
  described = Frozen.of(known.lists)
  sources.map(source => {
    var parser = Parser { source, known, others }
    whole = parser.line()
    Parsed { pattern: whole, limits: Limits { own: parser.lists, described } }
  })
}

// The options that have a value in the same word, as in `-S[<keyid>]` and `-vu<mode>`.
fn names_with_joined_values(line: [Token], known: Catalog) -> List<Text> {
  line.filter_map(token => {
    :word(word) = token else return none
    mention = try notation.read_mention(word)
    if mention.takes is :nothing { none } else { split_bundle(mention, known).last() }
  })
}

// Tells the catalog which placeholder follows each option, or each group of them.
fn note_values_apart(line: [Token], edit known: Catalog) {
  for at in 0..line.size {
    names = tokens.leading_words(line[at..]) else continue
    rest = line[at + names.size..]
    value = notation.leading_spare(rest)?.1 else leading_value(rest) else continue
    for word in names.all {
      mention = notation.read_mention(word) else continue
      known.note_value_apart(split_bundle(mention, known).last(), value.all.join("|"))
    }
  }
}

// An option with no description takes a value if it's written as `--out=FILE` or `[-o FILE]`.
fn declare_options_with_values(line: [Token], edit known: Catalog) {
  for at, token in line {
    :word(word) = token else continue
    mention = notation.read_mention(word) else continue
    name = split_bundle(mention, known).last()
    if mention.takes is not :nothing {
      known.declare(name, mention.takes)
    } else if is_bare_name(word) and is_alone(line, at, at + 2) and can_name_value(line[at + 1]) {
      known.declare(name, :value)
    }
  }
}

// Whether the tokens from `start` to `end` are all of a group, or of one of its alternatives.
fn is_alone(line: [Token], start: Int, end: Int) -> Bool {
  line.get(start - 1) is some(:open(_) | :bar(_)) and line.get(end) is some(:close(_) | :bar(_))
}

// Whether `word` is the name of one option, and says nothing else about it.
fn is_bare_name(word: Str) -> Bool {
  notation.read_mention(word) is some(mention)
    and mention == Mention { name: word }
    and not mention.is_bundle()
}

// A single `-` isn't an option, but it doesn't name a value either. In a usage line it stands for
// itself, so the `-` of `[-v -]` is a word that the example has to give.
fn can_name_value(token: Token) -> Bool { token is :word(word) and not word.starts_with("-") }

// Rewrites `--to a|b` as `--to (a | b)` if `--to` is described as needing a value, and `[--to a|b]`
// as `[--to=(a|b)]` if it isn't described. So far, `known` has only the described options.
fn settle_word_lists(source: Source, known: Catalog) -> List<Token> {
  line = source.tokens
  var settled = List<Token>(), value_starts = Set<Size>(), at = 0
  while at < line.size {
    value_starts.extend(starts_of_needed_values(source, at, known))
    if source.word_lists.get(at) is some(list) and value_starts.has(at) {
      settled.extend(list.group())
      at += list.tokens.size
    } else if value_starts.has(at) and tokens.list_before_dots(line[at..]) is some(list) {
      // `--to a|b...` has been put in parentheses with its dots, but it's still a list.
      repeated = list.group() + [Token.dots]
      settled.extend(repeated)
      at += repeated.size
    } else if line[at] is :word(name)
        and is_bare_name(name)
        and known.find(name) is none
        and source.word_lists.get(at + 1) is some(list)
        and is_alone(line, at, at + 1 + list.tokens.size) {
      settled.push(:word("{name}={list.values.text()}"))
      at += 1 + list.tokens.size
    } else {
      settled.push(line[at])
      at += 1
    }
  }

  settled
}

// If names begin at `at`, returns where the line would write each of the values that they need.
fn starts_of_needed_values(source: Source, at: Size, known: Catalog) -> List<Size> {
  line = source.tokens
  names = names_at(line, at, known) else return []
  var starts = List<Size>(), next = names.end
  while starts.size < names.spelling.least() {
    starts.push(next)
    next += source.word_lists.get(next)?.tokens.size
      else leading_value(line[next..])?.size
      else break
  }

  starts
}

// Rewrites `(-m | --message) <text>` as `(-m <text> | --message <text>)`.
fn spread_values(line: [Token], known: Catalog) -> List<Token> {
  var spread = List<Token>(), at = 0
  while at < line.size {
    if line[at] is :open(_) and names_at(line, at, known) is some(names) {
      value = line[names.end..names.end + names.values_in(line).sum(one => one.size)]
      if value.any(can_name_value) {
        for token in line[at..names.end] {
          spread.push(token)
          if token is :word(_) { spread.extend(value) }
        }

        at = names.end + value.size
        continue
      }
    }

    spread.push(line[at])
    at += 1
  }

  spread
}

// The tokens of an option, or of a group such as `(-m | --message)`, that values may follow.
data Names { start: Size, end: Size, spelling: Spelling }

fn names_at(line: [Token], start: Size, known: Catalog) -> Names? {
  words = try tokens.leading_words(line[start..])
  spellings = words.all.filter_map(word => awaiting_values(word, known))
  if spellings.size < words.all.size { return none }
  Names { start, end: start + words.size, spelling: spellings[0] }
}

// The option that `word` ends with, if it can take the next word and this one names no value.
fn awaiting_values(word: Str, known: Catalog) -> Spelling? {
  bundle = split_bundle(try notation.read_mention(word), known)
  last = try known.find(bundle.last())
  takes_words = last.takes is :value or last.further.spare is not none
  if takes_words and not bundle.has_placeholder { last } else { none }
}

// The placeholders that follow the names in `line`, and stand for their values.
fn Names.values_in(self, line: [Token]) -> List<Words> {
  var found = List<Words>(), at = @end
  while found.size < @spelling.least() and leading_value(line[at..]) is some(value) {
    at += value.size
    found.push(value)
  }

  // A line may leave out the brackets of `-n [N]`, but an operand may follow `-n` too.
  spare = @spelling.further.spare else return found
  if leading_value(line[at..]) is some(value)
      and (value.all.join("|") == spare.placeholder
        or (at == @end and is_alone(line, @start, at + value.size))) {
    at += value.size
    found.push(value)
    if not spare.is_repeated { return found }
  }

  // It may call the value by another name, but `[options]` and `[-a|-b]` are options.
  (written, last) = notation.leading_spare(line[at..]) else return found
  is_options = notation.means_options(written.placeholder)
    or (line[at + 1] is :word(_) and tokens.has_option(last.all))
  if written.placeholder == spare.placeholder
      or (written.is_repeated == spare.is_repeated and not is_options) {
    found.push(last)
  }

  found
}

// The first tokens, if they could name a value: one word, or a list such as `(a | b)`.
fn leading_value(rest: [Token]) -> Words? {
  if rest is [:word(_), ..] and not can_name_value(rest[0]) {
    none
  } else {
    tokens.leading_words(rest)
  }
}

// `has_placeholder` says that the word goes on to name the last option's value.
data Bundle { names: List<Text>, has_placeholder: Bool }

fn Bundle.last(self) -> Text { @names.last() else panic("a mention has a name") }

fn split_bundle(mention: Mention, known: Catalog) -> Bundle {
  has_placeholder = mention.takes is not :nothing
  if mention.is_long() { return Bundle { names: [mention.name], has_placeholder } }

  var names = List<Text>(), rest = mention.name[1..]
  while rest.next_char() is some(letter) {
    names.push("-{letter}")
    if known.find("-{letter}") is some(found) and found.takes is not :nothing { break }
  }

  Bundle { names, has_placeholder: has_placeholder or not rest.is_empty() }
}

fn spelling_of(name: Str, known: Catalog) -> Spelling {
  known.find(name) else panic("a usage line's options are declared before they're used")
}

type Parser {
  source: read Source,
  known: read Catalog,
  others: [Text],  // What `[options]` and a bare OPTION stand for.
  at: Size = 0,
  innermost: Bracket? = none,
  lists: Lists = Lists.new(),
}

fn Parser.line(edit self) -> Pattern {
  if @source.tokens.is_empty() { return :sequence([]) }

  whole = @choice() catch TooDeep(_) { fail @problem("the brackets are nested too deeply") }
  if @rest() is [:close(bracket), ..] { fail @problem("a {bracket.closer} closes nothing") }
  whole
}

fn Parser.rest(self) -> [Token] { @source.tokens[@at..] }

fn Parser.problem(self, message: Str) -> Problem {
  Problem { line_number: @source.line_number, message }
}

fn Parser.eat(edit self, token: Token) -> Bool {
  if @rest().first() != token { return false }
  @at += 1
  true
}

fn Parser.choice(edit self) -> Pattern {
  max_depth 1000  // This only keeps a damaged file from overflowing the stack.

  var alternatives = [@sequence()].list()
  while @rest() is [:bar(_), ..] {
    @at += 1
    alternatives.push(@sequence())
  }

  if alternatives.size == 1 { alternatives.remove(0) } else { :choice(alternatives) }
}

fn Parser.sequence(edit self) -> Pattern {
  var items = List<Pattern>()
  while @source.tokens.get(@at) is some(token) and token is not :bar(_) | :close(_) {
    @at += 1
    match token {
      :word(word) => items.push(@word(word))
      :open(bracket) => items.push(@group(bracket))
      else => {
        last = items.pop() else fail @problem("there's nothing before the dots to repeat")
        items.push(if last is :repeated(_) { last } else { :repeated(last) })
      }
    }
  }

  if items.is_empty() { fail @problem("a group or an alternative is empty") }
  if items.size == 1 { items.remove(0) } else { :sequence(items) }
}

fn Parser.group(edit self, bracket: Bracket) -> Pattern {
  if bracket is :square and @rest() is [:word(word), ..] and notation.means_options(word) {
    start = @at
    @at += 1
    is_repeated = @eat(:dots)
    if @eat(:close(:square)) {
      return if is_repeated { :repeated(:some_of(@others)) } else { :some_of(@others) }
    }

    @at = start
  }

  outer = replace(edit @innermost, bracket)
  inner = @choice()
  @innermost = outer
  if not @eat(:close(bracket)) { fail @problem("a {bracket.opener} is never closed") }
  if bracket is :square { :optional(inner) } else { inner }
}

fn Parser.word(edit self, word: Str) -> Pattern {
  if word == "--" { return :slot(:dashes) }
  if options.is_written_as_option(word) { return @options(word) }
  if word is "OPTION" | "OPTIONS" and not @others.is_empty() { return :at_least_one_of(@others) }
  if not spacing.is_operand(word) { return :slot(:command(word)) }
  operand = Pattern.slot(:operand(word))
  if spacing.can_be_left_out(word) { :optional(operand) } else { operand }
}

fn Parser.options(edit self, word: Str) -> Pattern {
  mention = notation.read_mention(word) else fail @problem("can't read {word} as an option")
  is_first_in_brackets =
    @innermost is some(:square) and @source.tokens[@at - 2] is :open(_) | :bar(_)
  bundle = split_bundle(mention, @known)
  spellings = bundle.names.map(name => spelling_of(name, @known))
  last = spelling_of(bundle.last(), @known)
  if bundle.has_placeholder and last.takes is :nothing {
    fail @problem("{last.text} has a value here, but not in its description")
  }

  var placeholders = mention.placeholders()
  if names_at(@source.tokens, @at - 1, @known) is some(names) {
    placeholders = names.values_in(@source.tokens)
    @at += placeholders.sum(value => value.size)
  }

  @lists.add(last.option, placeholders)
  if mention.is_negatable {
    return :choice([:option(last.option), :option(spelling_of(mention.negation(), @known).option)])
  }

  if spellings.size == 1 { return :option(last.option) }

  // `[-abc]` is the usual way to write `[-a] [-b] [-c]`.
  if is_first_in_brackets and @rest().first() is some(:close(_) | :bar(_) | :dots) {
    return :some_of(spellings.map(spelling => spelling.option))
  }

  :sequence(spellings.map(spelling => Pattern.option(spelling.option)))
}
