// A slow, plain account of what a pattern means, and small patterns and examples to try it on. It
// hands out the example's options one by one, and tries every way of doing so.
import random
import ./arguments { Argument, Meaning }
import ./pattern { Pattern, Slot }

// Instructions for a stack, which build any pattern.
pub type Shape = go | x | y | dashes | a | b | some_of | sequence | choice | optional | repeated

pub fn pattern_of(shapes: [Shape]) -> Pattern {
  var stack = List<Pattern>()
  for shape in shapes.first_items(12) {
    built: Pattern = match shape {
      :go => :slot(:command("go"))
      :x => :slot(:operand("X"))
      :y => :slot(:operand("Y"))
      :dashes => :slot(:dashes)
      :a => :option("-a")
      :b => :option("-b")
      :some_of => :some_of(["-a", "-b"])
      :sequence => :sequence(stack.split_off(max(stack.size - 2, 0)))
      :choice if stack.size < 2 => continue
      :choice => :choice(stack.split_off(stack.size - 2))
      :optional => :optional(stack.pop() else continue)
      :repeated => :repeated(stack.pop() else continue)
    }

    stack.push(built)
  }

  :sequence(stack)
}

// Generated lists of shapes seldom nest, so this draws a tree that does.
pub fn nested_pattern(seed: u64) -> Pattern {
  var rng = random.new(seed)
  draw(edit rng, 4)
}

fn draw(edit rng: random.Rng, depth: Int) -> Pattern {
  leaves = [Shape.go, :x, :y, :dashes, :a, :a, :b, :b, :some_of]
  match if depth == 0 { 0 } else { rng.below(6) } {
    0 | 1 => {
      :sequence([leaf]) = pattern_of([leaves[rng.below(leaves.size)]]) else panic("it's one shape")
      leaf
    }
    2 => :sequence([draw(edit rng, depth - 1), draw(edit rng, depth - 1)])
    3 => :choice([draw(edit rng, depth - 1), draw(edit rng, depth - 1)])
    4 => :optional(draw(edit rng, depth - 1))
    else => :repeated(draw(edit rng, depth - 1))
  }
}

// Part of a usage line, and what it ought to mean.
pub data Written { text: Text, meaning: Pattern }

// Writes a pattern as a usage line that doesn't name the `covered` options, but has a bare OPTION
// or OPTIONS wherever the pattern has one of them.
pub fn write_with_bare_option(part: Pattern, covered: [Text]) -> Written {
  match part {
    :slot(slot) => Written { text: slot.label(), meaning: part }
    :option(name) if not covered.has(name) => Written { text: name, meaning: part }
    :option(_) | :at_least_one_of(_) => Written {
      text: if part is :option("-a") { "OPTIONS" } else { "OPTION" },
      meaning: :at_least_one_of(covered),
    }
    :some_of(_) => Written { text: "[OPTION]", meaning: :some_of(covered) }
    :sequence(items) | :choice(items) => {
      parts = items.map(item => write_with_bare_option(item, covered))
      meanings = parts.map(written => written.meaning)
      is_choice = part is :choice(_)
      inside = parts.map(written => written.text).join(if is_choice { " | " } else { " " })
      Written {
        text: "({inside})",
        meaning: if is_choice { :choice(meanings) } else { :sequence(meanings) },
      }
    }
    :optional(inner) => {
      written = write_with_bare_option(inner, covered)
      Written { text: "[{written.text}]", meaning: :optional(written.meaning) }
    }
    :repeated(inner) => {
      written = write_with_bare_option(inner, covered)
      Written { text: "{written.text}...", meaning: :repeated(written.meaning) }
    }
  }
}

pub table Item | text: Str {
  go           | "go"
  other        | "1"
  dashes       | "--"
  a            | "-a"
  b            | "-b"
}

// Every example of up to four words, apart from those with an option or a `--` after a `--`.
pub fn small_examples() -> List<List<Item>> {
  var all: List<List<Item>> = [[]], next = 0
  while all[next].size < 4 {
    example = copy all[next]
    for item in Item.all {
      if item is :go | :other or not example.has(:dashes) { all.push(example + [item]) }
    }

    next += 1
  }

  all
}

pub fn arguments_of(example: [Item]) -> List<Argument> {
  var given = List<Argument>()
  for position, item in example {
    meaning: Meaning = match item {
      _ if example[..position].has(:dashes) => :operand(item.text)
      :go | :other => :word(item.text)
      :dashes => :dashes
      :a | :b => :option(item.text, [])
    }

    given.push(Argument { position, meaning })
  }

  given
}

data Progress {
  left: List<Item>,
  labels: List<Text> = [],  // The slots that the example's words have filled.
  is_past_dashes: Bool = false,
  may_add_words: Bool = false,
  may_add_options: Bool = false,
  first_added: Text? = none,  // The slot that the first added word filled.
  rank: Rank? = none,         // Only kept up while the preferred way is being sought.
}

// The choices that a way has made, from left to right. A lower number is a better choice.
data Rank { has_placed_dashes: Bool = false, choices: List<Int> = [] }

fn Progress.choosing(self, choice: Int) -> Progress {
  var next = copy self
  if edit next.rank is some(rank) { rank.choices.push(choice) }
  next
}

fn Progress.order(self) -> (Bool, List<Int>) {
  rank = @rank else panic("only ranked ways are compared")
  (not rank.has_placed_dashes, rank.choices)
}

// Returns the way that NOTES.md prefers, or none if the example doesn't match.
pub fn preferred_way(whole: Pattern, example: [Item]) -> List<Text>? {
  ends = after(whole, Progress { left: example.list(), rank: Rank {} })
  matches = ends.filter(end => end.left.all(item => item is :dashes))
  best = try matches.min_by(end => end.order())
  best.labels
}

// Returns each list of slots that the example's words could fill.
pub fn ways_to_match(whole: Pattern, example: [Item]) -> List<List<Text>> {
  ends = after(whole, Progress { left: example.list() })
  ends.filter(end => end.left.all(item => item is :dashes)).map(end => end.labels)
}

// Returns, for each way to add to the example so that it matches, the first slot that's added.
pub fn ways_to_complete(whole: Pattern, example: [Item]) -> List<Text?> {
  may_add_options = not example.has(:dashes)
  ends = after(whole, Progress { left: example.list(), may_add_words: true, may_add_options })
  ends.filter(end => end.left.all(item => item is :dashes)).map(end => end.first_added)
}

// Whether some example that matches begins with `example`, and has each of its words as a command.
pub fn begins_with_commands(whole: Pattern, example: [Item]) -> Bool {
  ends = after(whole, Progress { left: example.list(), may_add_words: true, may_add_options: true })
  ends.any(end => end.labels == example.map(item => "{item.text}"))
}

fn after(part: Pattern, from: Progress) -> List<Progress> {
  // Which options go to `[options]` or OPTION isn't a choice that counts.
  if from.rank is not none and part is :some_of(_) | :at_least_one_of(_) {
    return after(part, Progress { ..from, rank: none })
      .map(end => Progress { ..end, rank: from.rank })
  }

  match part {
    :slot(slot) => fill(slot, from)
    :option(name) => {
      at = from.left.find_where(item => item.text == name) else {
        return if from.may_add_options { [from] } else { [] }
      }

      [Progress { ..from, left: from.left[..at] + from.left[at + 1..] }]
    }
    :some_of(names) => after(:sequence(names.map(name => Pattern.optional(:option(name)))), from)
    :at_least_one_of(names) => names.flat_map(name => {
      after(:sequence([:option(name), :some_of(names.filter(other => other != name))]), from)
    })
    :sequence(items) => {
      var reached = [from].list()
      for item in items {
        reached = Set.of(reached.flat_map(one => after(item, one))).keys()
      }

      reached
    }
    :choice(items) => after_one_of(items, from)
    :optional(inner) => {
      ranked = alternatives(inner).filter(one => not is_just_options(one))
      skipped = from.choosing(ranked.size)
      unranked = alternatives(inner).filter(is_just_options).flat_map(one => after(one, skipped))
      after_one_of(ranked, from) + unranked + [skipped]
    }
    :repeated(inner) => {
      var reached = after_round(inner, from), next = 0

      // If no round takes a word, the choices of the first one count after all.
      if from.rank is not none { reached.append(after(inner, from.choosing(1))) }
      while next < reached.size {
        for further in after_round(inner, copy reached[next]) { reached.push_unique(further) }
        next += 1
      }

      best_of_each(reached.map(end => end.choosing(2)))
    }
  }
}

// Of ways that can go on alike, keeps the best. Dots within dots would otherwise have too many.
fn best_of_each(ways: [Progress]) -> List<Progress> {
  if ways.all(way => way.rank is none) { return ways.list() }
  var best = Map<(List<Item>, Bool), Progress>()
  for way in ways.sorted_by(way => way.order()) {
    _ = best.get_or_insert((way.left, way.order().0), way)
  }

  best.values()
}

fn after_one_of(items: [Pattern], from: Progress) -> List<Progress> {
  var ends = List<Progress>()
  for index, item in items { ends.append(after(item, from.choosing(index))) }
  ends
}

// A round of dots is better than stopping only if it takes a word.
fn after_round(inner: Pattern, from: Progress) -> List<Progress> {
  after(inner, from.choosing(0)).map(end => {
    took_word = end.labels != from.labels or end.is_past_dashes != from.is_past_dashes
    if took_word { end } else { Progress { ..end, rank: from.rank } }
  })
}

fn alternatives(part: Pattern) -> List<Pattern> {
  if part is :choice(items) { items.flat_map(alternatives) } else { [part] }
}

fn is_just_options(part: Pattern) -> Bool { part is :option(_) | :some_of(_) | :at_least_one_of(_) }

// The pattern, and every part of it.
fn parts(part: Pattern) -> List<Pattern> {
  match part {
    :sequence(items) | :choice(items) => [part] + items.flat_map(parts)
    :optional(inner) | :repeated(inner) => [part] + parts(inner)
    else => [part]
  }
}

fn has_slot(part: Pattern) -> Bool { parts(part).any(one => one is :slot(_)) }

fn needs_word(part: Pattern) -> Bool {
  match part {
    :slot(_) => true
    :sequence(items) => items.any(needs_word)
    :choice(items) => items.all(needs_word)
    :repeated(inner) => needs_word(inner)
    else => false
  }
}

// Whether the pattern has either of the shapes that NOTES.md gives answers of their own.
pub fn has_open_preference(whole: Pattern) -> Bool {
  has_idle_round(whole) or has_contested_option(whole)
}

// Alternatives name an option that a group of options could take too, as in `[-a | -b] (-a | X)`.
fn has_contested_option(whole: Pattern) -> Bool {
  groups = parts(whole).filter(part => {
    part is :optional(inner) | :repeated(inner)
      and not has_slot(inner)
      and not is_just_options(inner)
  })

  grouped = groups.flat_map(parts).filter(part => part is :option(_))
  choices = parts(whole).filter(part => part is :choice(_) and has_slot(part))
  choices.flat_map(parts).any(part => grouped.has(part))
}

// Dots could go round with no word by preferring a left alternative, as in `([-a] | X)...`.
fn has_idle_round(whole: Pattern) -> Bool {
  parts(whole).any(part => {
    :repeated(inner) = part else return false
    round =
      Pattern.choice(alternatives(inner).filter(one => one is not :option(_) | :at_least_one_of(_)))
    not needs_word(round) and parts(round).any(prefers_no_word)
  })
}

fn prefers_no_word(part: Pattern) -> Bool {
  :choice(items) = part else return false
  items.find_where(item => not needs_word(item)) is some(at) and items[at + 1..].any(has_slot)
}

fn fill(slot: Slot, from: Progress) -> List<Progress> {
  at = from.left.find_where(item => item is not :a | :b) else return add_word(slot, from)
  var next = copy from
  item = next.left.remove(at)
  if item is :dashes {
    next.is_past_dashes = true
    if edit next.rank is some(rank) { rank.has_placed_dashes = slot is :dashes }
    return if slot is :dashes { [next] } else { fill(slot, next) }
  }

  is_fit = slot is :operand(_) or (slot is :command(_) and item is :go and not next.is_past_dashes)
  next.labels.push(slot.label())
  if is_fit { [next] } else { [] }
}

fn add_word(slot: Slot, from: Progress) -> List<Progress> {
  if not from.may_add_words or (from.is_past_dashes and slot is not :operand(_)) { return [] }
  var next = copy from
  next.is_past_dashes = from.is_past_dashes or slot is :dashes
  next.first_added = from.first_added else slot.label()
  [next]
}
