// Parses what follows the program's name in a usage line.
import ./catalog { Catalog }
import ./limits { Limits, Lists }
import ./naming { names_at, spelling_of, split_bundle }
import ./notation { Mention }
import ./options
import ./pattern { Pattern }
import ./problem { Problem }
import ./rewriting
import ./splitting { Source }
import ./tokens { Bracket, Token }

pub data Parsed { pattern: Pattern, limits: Limits }

// Parses all the lines together, since an option that one of them names is known to the others.
pub fn parse_all(sources: [Source], edit known: Catalog) -> List<Parsed> {
  rewritten = rewriting.rewrite_all(sources, edit known)
  others = known.described.filter(option => not rewritten.named.has(option))
  described = Frozen.of(known.lists)
  var all = List<Parsed>()
  for index, line in rewritten.lines {
    var parser = Parser { tokens: line, line_number: sources[index].line_number, known, others }
    whole = parser.line()
    all.push(Parsed { pattern: whole, limits: Limits { own: parser.lists, described } })
  }

  all
}

type Parser {
  tokens: [Token],
  line_number: Int,
  known: read Catalog,
  others: [Text],  // What `[options]` and a bare OPTION stand for.
  at: Size = 0,
  innermost: Bracket? = none,
  lists: Lists = Lists.new(),
}

fn Parser.line(edit self) -> Pattern {
  if @tokens.is_empty() { return :sequence([]) }

  whole = @choice() catch TooDeep(_) { fail @problem("the brackets are nested too deeply") }
  if @rest() is [:close(bracket), ..] { fail @problem("a {bracket.closer} closes nothing") }
  whole
}

fn Parser.rest(self) -> [Token] { @tokens[@at..] }

fn Parser.problem(self, message: Str) -> Problem { Problem { line_number: @line_number, message } }

fn Parser.eat(edit self, token: Token) -> Bool {
  if @rest().first() != token { return false }
  @at += 1
  true
}

fn Parser.choice(edit self) -> Pattern {
  max_depth 1000  // This only keeps a damaged file from overflowing the stack.

  var alternatives = [@sequence()].list()
  while @rest() is [:bar(_), ..] {
    @at += 1
    alternatives.push(@sequence())
  }

  if alternatives.size == 1 { alternatives.remove(0) } else { :choice(alternatives) }
}

fn Parser.sequence(edit self) -> Pattern {
  var items = List<Pattern>()
  while @tokens.get(@at) is some(token) and token is not :bar(_) | :close(_) {
    @at += 1
    match token {
      :word(word) => items.push(@word(word))
      :option(_, mention) => items.push(@options(mention))
      :joined(word, _) => items.push(operand(word))
      :open(bracket) => items.push(@group(bracket))
      else => {
        last = items.pop() else fail @problem("there's nothing before the dots to repeat")
        items.push(if last is :repeated(_) { last } else { :repeated(last) })
      }
    }
  }

  if items.is_empty() { fail @problem("a group or an alternative is empty") }
  if items.size == 1 { items.remove(0) } else { :sequence(items) }
}

fn Parser.group(edit self, bracket: Bracket) -> Pattern {
  if bracket is :square and @rest() is [:word(word), ..] and notation.means_options(word) {
    start = @at
    @at += 1
    is_repeated = @eat(:dots)
    if @eat(:close(:square)) {
      return if is_repeated { :repeated(:some_of(@others)) } else { :some_of(@others) }
    }

    @at = start
  }

  outer = replace(edit @innermost, bracket)
  inner = @choice()
  @innermost = outer
  if not @eat(:close(bracket)) { fail @problem("a {bracket.opener} is never closed") }
  if bracket is :square { :optional(inner) } else { inner }
}

fn Parser.word(self, word: Str) -> Pattern {
  if word == "--" { return :slot(:dashes) }
  if options.is_written_as_option(word) { fail @problem("can't read {word} as an option") }
  if word is "OPTION" | "OPTIONS" and not @others.is_empty() { return :at_least_one_of(@others) }
  if notation.is_operand(word) { operand(word) } else { :slot(:command(word)) }
}

fn operand(word: Str) -> Pattern {
  slot = Pattern.slot(:operand(word))
  if notation.can_be_left_out(word) { :optional(slot) } else { slot }
}

fn Parser.options(edit self, mention: Mention) -> Pattern {
  is_first_in_brackets = @innermost is some(:square) and @tokens[@at - 2] is :open(_) | :bar(_)
  bundle = split_bundle(mention, @known)
  spellings = bundle.names.map(name => spelling_of(name, @known))
  last = spelling_of(bundle.last(), @known)
  if bundle.has_placeholder and last.takes is :nothing {
    fail @problem("{last.text} has a value here, but not in its description")
  }

  var written = mention.placeholders()
  if names_at(@tokens, @at - 1, @known) is some(names) {
    values = names.values_in(@tokens)
    @at += values.sum(value => value.size)
    written = values.map(value => value.placeholder)
  }

  @lists.add(last.option, written)
  if mention.is_negatable {
    return :choice([:option(last.option), :option(spelling_of(mention.negation(), @known).option)])
  }

  if spellings.size == 1 { return :option(last.option) }

  // `[-abc]` is the usual way to write `[-a] [-b] [-c]`.
  if is_first_in_brackets and @rest().first() is some(:close(_) | :bar(_) | :dots) {
    return :some_of(spellings.map(spelling => spelling.option))
  }

  :sequence(spellings.map(spelling => Pattern.option(spelling.option)))
}
