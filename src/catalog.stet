// Gathers the options of a help screen, from its descriptions and then from its usage lines.
import ./descriptions { Description }
import ./limits { Lists }
import ./notation { Mention }
import ./options { Further, Spelling, Takes }
import ./placeholders { Placeholder }
import ./problem { Problem }

pub type Catalog {
  pub readonly spellings: List<Spelling> = [],
  pub readonly described: List<Text> = [],  // The options that have a description, in its order.
  first_lines: Map<Text, Int> = Map(),      // Where each of those is described.
  pub readonly defaults: Map<Text, Text> = Map(),
  // Those that each letter may share an optional value with.
  long_names: Map<Text, List<Text>> = Map(),
  pub readonly lists: Lists = Lists.new(),  // The lists of values in the descriptions.
}

pub fn of_descriptions(all: [Description]) -> Catalog {
  var catalog = Catalog {}
  for description in all {
    if not description.is_loose { catalog.describe(description) }
  }

  // A loose description of a known option is just a sentence about it.
  for description in all {
    if description.is_loose and description.mentions.all(m => catalog.find(m.name) is none) {
      catalog.describe(description)
    }
  }

  catalog.described = catalog.described.sorted_by(option => catalog.first_lines[option])
  catalog
}

pub fn Catalog.find(self, name: Str) -> Spelling? { options.find_exact(@spellings, name) }

// Adds an option with no description, unless it's known already.
pub fn Catalog.declare(edit self, name: Str, takes: Takes) {
  if @find(name) is none {
    @spellings.push(Spelling { text: name, option: name, takes })
  }
}

// Notes that a usage line has a value in the same word as `name`. That tells the `-S` of
// `-S, --gpg-sign[=KEY]`, which shares the value, from the flag `-F` of `-F, --classify[=WHEN]`.
pub fn Catalog.note_joined_value(edit self, name: Str) {
  beside = @long_names.get(name) else return
  if not beside.any(long => @find(long)?.takes is some(:optional_value)) { return }

  edit letter = @spellings.first_where(known => known.text == name) else panic("it's described")
  if letter.takes is :nothing { letter.takes = :optional_value }
}

// Notes that a usage line has `placeholder` after `name`. So if `-n, --lines` and `--lines [N]` are
// described apart, `-n` shares the value if a line says `-n [N]`.
pub fn Catalog.note_value_apart(edit self, name: Str, placeholder: Placeholder) {
  beside = @long_names.get(name) else return
  shared = beside
      .filter_map(long => @find(long)?.further)
      .first_where(
        further => further.spare is some(spare) and spare.placeholder.is_like(placeholder)
      )
    else return

  @share_spare(name, shared)
}

// Gives a long name's `[N]` or `[F ...]` to a letter, unless that has a value of its own.
fn Catalog.share_spare(edit self, name: Str, shared: Further) {
  edit letter = @spellings.first_where(known => known.text == name) else panic("it's described")
  if letter.takes is :nothing {
    letter = Spelling { ..letter, takes: :optional_value, further: shared }
  }
}

fn Catalog.describe(edit self, description: Description) {
  mentions = description.mentions
  again = @described_again(mentions)
  @refuse_clash(description, again)

  // There's none if it only repeats letters or presets, and so has no option to call its own.
  option = again?.option else @new_option_name(mentions)
  @add_spellings(mentions, option)
  @share_with_letters(mentions)
  @add_lists(mentions)

  some(name) = option else return
  if again is none {
    @described.push(name)
    @first_lines[name] = description.line_number
  }

  if description.default() is some(value) and not @defaults.has(name) { @defaults[name] = value }
}

// Fails if a letter that's been described is given to a new long option, or to another one.
fn Catalog.refuse_clash(self, description: Description, again: Spelling?) {
  mentions = description.mentions
  letter = mentions.first_where(m => not m.is_long() and @find(m.name) is not none) else return
  other = @new_long_name(mentions) else @clash(letter.name, again) else return
  message = "{letter.name} already stands for another option, so it can't mean {other}"
  fail Problem { line_number: description.line_number, message }
}

// A new option goes by its first long name, if it has one.
fn Catalog.new_option_name(self, mentions: [Mention]) -> Text? {
  @new_long_name(mentions) else mentions.first_where(m => @find(m.name) is none)?.name
}

fn Catalog.new_long_name(self, mentions: [Mention]) -> Text? {
  mentions.first_where(m => m.is_long() and @find(m.name) is none)?.name
}

// Adds the new names to `option`, and brings the known ones up to date.
fn Catalog.add_spellings(edit self, mentions: [Mention], option: Text?) {
  shared = @find_shared(mentions)
  for mention in mentions {
    valued = if mention.takes is :nothing and shared is some(index) {
      mentions[index]
    } else {
      mention
    }

    (takes, further) = (valued.takes, valued.further())
    if edit @spellings.first_where(known => known.text == mention.name) is some(known) {
      // It's described both with a value and without, as `--time` and `--time=WORD`.
      if mention.is_long() and known.takes != takes { known.takes = :optional_value }
      if known.further == Further {} and (mention.is_long() or known.takes == takes) {
        known.further = further
      }
    } else {
      @spellings.push(Spelling {
        text: mention.name,
        option: option else panic("a new name has an option"),
        takes,
        further,
      })
    }
  }
}

// Gives the letters a long name's `[N]`, and notes the names whose optional value a usage line may
// yet give them.
fn Catalog.share_with_letters(edit self, mentions: [Mention]) {
  beside = mentions.filter(m => m.is_long() and m.takes is not :value).map(m => m.name)
  with_spare = mentions.first_where(m => {
    m.is_long() and m.takes is :optional_value and m.further().spare is not none
  })

  for mention in mentions {
    if mention.is_long() { continue }
    @long_names.get_or_insert(mention.name, []).extend(beside)
    if with_spare is some(owner) { @share_spare(mention.name, owner.further()) }
  }
}

fn Catalog.add_lists(edit self, mentions: [Mention]) {
  for mention in mentions {
    named = @find(mention.name) else panic("its spelling has been added")
    @lists.add(named.option, mention.placeholders())
  }
}

// The first long name that's known already, and isn't a preset. The other names join its option.
fn Catalog.described_again(self, mentions: [Mention]) -> Spelling? {
  for index, mention in mentions {
    if not mention.is_long() or (mention.takes is :value and @is_preset(mentions, index)) {
      continue
    }

    if @find(mention.name) is some(known) { return known }
  }

  none
}

// Returns the name `long` if `letter` already stands for another long option.
fn Catalog.clash(self, letter: Str, long: Spelling?) -> Text? {
  other = try long
  taken = try @find(letter)
  if taken.option.starts_with("--") and taken.option != other.option { other.text } else { none }
}

// The index of the name whose values go for the others too, as in `-o, --out=FILE`. In `-u, -U NUM,
// --unified[=NUM]`, where the long name's is optional, each name takes just what's written on it.
fn Catalog.find_shared(self, mentions: [Mention]) -> Size? {
  if mentions.any(m => m.is_long() and m.takes is :optional_value) { return none }

  for index, mention in mentions {
    if mention.takes is :value and not @is_preset(mentions, index) { return index }
  }

  none
}

// `-p, --style=slash` only says what `-p` is short for, if `--style` has come up before.
fn Catalog.is_preset(self, mentions: [Mention], index: Int) -> Bool {
  mention = mentions[index]
  is_known = @find(mention.name) is not none or mentions[..index].any(m => m.name == mention.name)
  is_one_value =
    not mention.is_value_apart and (mention.value is not :one(written) or written.is_plain())
  is_known and mention.is_long() and is_one_value
}
