// Prepares the usage lines for parsing. It tells the catalog what they say about options, and
// rewrites their tokens so that each value comes straight after its option, as a word or a group.
import ./catalog { Catalog }
import ./naming { is_alone, names_at, spelling_of, split_bundle }
import ./notation { Mention }
import ./placeholders { Found, can_name_value, leading_value, list_at }
import ./splitting { Source }
import ./tokens { Token }

// The tokens of each line, and the options that any of them names.
pub data Rewritten { lines: List<List<Token>>, named: Set<Text> }

// Each pass goes over all the lines before the next begins, since what one line says of an option
// holds on the others too.
pub fn rewrite_all(sources: [Source], edit known: Catalog) -> Rewritten {
  // This comes first, since a letter that takes a value changes how any line's bundles are split.
  note_joined_values(sources, edit known)

  // So does this. It's second because a letter keeps the first value that it's given, and one in
  // the letter's own word counts for more.
  for source in sources { note_values_apart(source.tokens, edit known) }

  // This tells described options from the rest, so it comes before any of the rest is declared.
  settled = sources.map(source => settle_word_lists(source, known))

  // Only now is `[--to a|b]` written with a value.
  for line in settled { declare_options_with_values(line, edit known) }

  // This has to know every option that takes a value, whether or not it's described.
  lines = settled.map(line => spread_values(line, known))

  // An option's first declaration counts, so none is a flag until no line has given it a value.
  named = declare_flags(lines, edit known)
  Rewritten { lines, named }
}

// Tells the catalog which options have a value in the same word, as in `-S[<keyid>]` and
// `-vu<mode>`. They're all found first, so that the order of the lines doesn't matter.
fn note_joined_values(sources: [Source], edit known: Catalog) {
  joined = sources.flat_map(source => names_with_joined_values(source.tokens, known))
  for name in joined { known.note_joined_value(name) }
}

fn names_with_joined_values(line: [Token], known: Catalog) -> List<Text> {
  line.filter_map(token => {
    :option(_, mention) = token else return none
    if mention.takes is :nothing { none } else { split_bundle(mention, known).last() }
  })
}

// Tells the catalog which placeholder follows each option, or each group of them.
fn note_values_apart(line: [Token], edit known: Catalog) {
  for at in 0..line.size {
    names = tokens.leading_words(line[at..]) else continue
    rest = line[at + names.size..]
    value = placeholders.leading_spare(rest) else leading_value(rest) else continue
    for token in names {
      :option(_, mention) = token else continue
      known.note_value_apart(split_bundle(mention, known).last(), value.placeholder)
    }
  }
}

// Rewrites `--to a|b` as `--to (a | b)` if `--to` is described as needing a value, and `[--to a|b]`
// as `[--to=(a|b)]` if it isn't described.
fn settle_word_lists(source: Source, known: Catalog) -> List<Token> {
  line = source.tokens
  var settled = List<Token>(), value_starts = Set<Size>(), at = 0
  while at < line.size {
    value_starts.extend(starts_of_needed_values(source, at, known))
    if value_starts.has(at) and list_at(source, at) is some(list) {
      settled.append(as_group(line[at..at + list.size]))
      at += list.size
    } else if line[at] is :option(name, _)
        and list_of_undescribed(source, at, known) is some(list) {
      settled.push(with_list(name, list, line[at + 1..=at + list.size]))
      at += 1 + list.size
    } else {
      settled.push(line[at])
      at += 1
    }
  }

  settled
}

// Puts a list's values in brackets of their own, and any dots after those.
fn as_group(list: [Token]) -> List<Token> {
  match list {
    [.., :dots, close] => list[..list.size - 2] + [close, Token.dots]
    [:open(_), ..] => list.list()
    else => [Token.open(:round)].list() + list + [Token.close(:round)]
  }
}

// The list after the name at `at`, if that has no description and the two are alone in brackets.
fn list_of_undescribed(source: Source, at: Size, known: Catalog) -> Found? {
  line = source.tokens
  :option(name, _) = line[at] else return none
  list = try list_at(source, at + 1)
  is_paired = not list.is_repeated and is_alone(line, at, at + 1 + list.size)
  if is_paired and is_bare_name(line[at]) and known.find(name) is none { list } else { none }
}

// The token that `--to=(a|b)` would be. As in any option's word, the pieces of a value aren't
// joined, so `[HOST]:PORT|all` lists nothing.
fn with_list(name: Text, list: Found, written: [Token]) -> Token {
  label = list.placeholder.label()
  pieces = as_group(written).flat_map(token => if token is :joined(_, own) { own } else { [token] })
  value = placeholders.of_pieces(pieces) else :name(label)
  :option("{name}={label}", Frozen.of(Mention { name, takes: :value, value: :one(value) }))
}

// If names begin at `at`, returns where the line would write each of the values that they need.
fn starts_of_needed_values(source: Source, at: Size, known: Catalog) -> List<Size> {
  line = source.tokens
  names = names_at(line, at, known) else return []
  var starts = List<Size>(), next = names.end
  while starts.size < names.spelling.least() {
    starts.push(next)
    value = list_at(source, next) else leading_value(line[next..]) else break
    if value.is_repeated { break }
    next += value.size
  }

  starts
}

// An option with no description takes a value if it's written as `--out=FILE` or `[-o FILE]`.
fn declare_options_with_values(line: [Token], edit known: Catalog) {
  for at, token in line {
    :option(_, mention) = token else continue
    name = split_bundle(mention, known).last()
    if mention.takes is not :nothing {
      known.declare(name, mention.takes)
    } else if is_bare_name(token) and is_alone(line, at, at + 2) and can_name_value(line[at + 1]) {
      known.declare(name, :value)
    }
  }
}

// Whether `token` is the name of one option, and says nothing else about it.
fn is_bare_name(token: Token) -> Bool {
  token is :option(word, mention) and mention.name == word and not mention.is_bundle()
}

// Rewrites `(-m | --message) <text>` as `(-m <text> | --message <text>)`.
fn spread_values(line: [Token], known: Catalog) -> List<Token> {
  var spread = List<Token>(), at = 0
  while at < line.size {
    if line[at] is :open(_) and names_at(line, at, known) is some(names) {
      value = line[names.end..names.end + names.values_in(line).sum(one => one.size)]
      if value.any(can_name_value) {
        for token in line[at..names.end] {
          spread.push(token)
          if token is :option(_, _) { spread.extend(value) }
        }

        at = names.end + value.size
        continue
      }
    }

    spread.push(line[at])
    at += 1
  }

  spread
}

// Declares each option that's still unknown as a flag. Returns all the options that `lines` name.
fn declare_flags(lines: [List<Token>], edit known: Catalog) -> Set<Text> {
  var named = Set<Text>()
  for line in lines {
    for token in line {
      :option(_, mention) = token else continue
      bundle = split_bundle(mention, known)
      negation: List<Text> = if mention.is_negatable { [mention.negation()] } else { [] }
      for name in bundle.names + negation {
        known.declare(name, :nothing)
        named.add(spelling_of(name, known).option)
      }
    }
  }

  named
}
