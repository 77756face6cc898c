// A slow, plain account of what a pattern means, and small patterns and examples to try it on. It
// hands out the example's options one by one, and tries every way of doing so.
import random
import ./arguments { Argument, Meaning }
import ./pattern { Pattern, Slot }

// Instructions for a stack, which build any pattern.
pub type Shape = go | x | y | dashes | a | b | some_of | sequence | choice | optional | repeated

pub fn pattern_of(shapes: [Shape]) -> Pattern {
  var stack = List<Pattern>()
  for shape in shapes.first_items(12) {
    built: Pattern = match shape {
      :go => :slot(:command("go"))
      :x => :slot(:operand("X"))
      :y => :slot(:operand("Y"))
      :dashes => :slot(:dashes)
      :a => :option("-a")
      :b => :option("-b")
      :some_of => :some_of(["-a", "-b"])
      :sequence => :sequence(stack.split_off(max(stack.size - 2, 0)))
      :choice if stack.size < 2 => continue
      :choice => :choice(stack.split_off(stack.size - 2))
      :optional => :optional(stack.pop() else continue)
      :repeated => :repeated(stack.pop() else continue)
    }

    stack.push(built)
  }

  :sequence(stack)
}

// Generated lists of shapes seldom nest, so this draws a tree that does.
pub fn nested_pattern(seed: u64) -> Pattern {
  var rng = random.new(seed)
  draw(edit rng, 4)
}

fn draw(edit rng: random.Rng, depth: Int) -> Pattern {
  leaves = [Shape.go, :x, :y, :dashes, :a, :a, :b, :b, :some_of]
  match if depth == 0 { 0 } else { rng.below(6) } {
    0 | 1 => {
      :sequence([leaf]) = pattern_of([leaves[rng.below(leaves.size)]]) else panic("it's one shape")
      leaf
    }
    2 => :sequence([draw(edit rng, depth - 1), draw(edit rng, depth - 1)])
    3 => :choice([draw(edit rng, depth - 1), draw(edit rng, depth - 1)])
    4 => :optional(draw(edit rng, depth - 1))
    else => :repeated(draw(edit rng, depth - 1))
  }
}

// Part of a usage line, and what it ought to mean.
pub data Written { text: Text, meaning: Pattern }

// Writes a pattern as a usage line that doesn't name the `covered` options, but has a bare OPTION
// or OPTIONS wherever the pattern has one of them.
pub fn write_with_bare_option(part: Pattern, covered: [Text]) -> Written {
  match part {
    :slot(slot) => Written { text: slot.label(), meaning: part }
    :option(name) if not covered.has(name) => Written { text: name, meaning: part }
    :option(_) | :at_least_one_of(_) => Written {
      text: if part is :option("-a") { "OPTIONS" } else { "OPTION" },
      meaning: :at_least_one_of(covered),
    }
    :some_of(_) => Written { text: "[OPTION]", meaning: :some_of(covered) }
    :sequence(items) | :choice(items) => {
      parts = items.map(item => write_with_bare_option(item, covered))
      meanings = parts.map(written => written.meaning)
      is_choice = part is :choice(_)
      inside = parts.map(written => written.text).join(if is_choice { " | " } else { " " })
      Written {
        text: "({inside})",
        meaning: if is_choice { :choice(meanings) } else { :sequence(meanings) },
      }
    }
    :optional(inner) => {
      written = write_with_bare_option(inner, covered)
      Written { text: "[{written.text}]", meaning: :optional(written.meaning) }
    }
    :repeated(inner) => {
      written = write_with_bare_option(inner, covered)
      Written { text: "{written.text}...", meaning: :repeated(written.meaning) }
    }
  }
}

pub table Item | text: Str {
  go           | "go"
  other        | "1"
  dashes       | "--"
  a            | "-a"
  b            | "-b"
}

// Every example of up to four words, apart from those with an option or a `--` after a `--`.
pub fn small_examples() -> List<List<Item>> {
  var all: List<List<Item>> = [[]], next = 0
  while all[next].size < 4 {
    example = copy all[next]
    for item in Item.all {
      if item is :go | :other or not example.has(:dashes) { all.push(example + [item]) }
    }

    next += 1
  }

  all
}

pub fn arguments_of(example: [Item]) -> List<Argument> {
  var given = List<Argument>()
  for position, item in example {
    meaning: Meaning = match item {
      _ if example[..position].has(:dashes) => :operand(item.text)
      :go | :other => :word(item.text)
      :dashes => :dashes
      :a | :b => :option(item.text, none)
    }

    given.push(Argument { position, meaning })
  }

  given
}

data Progress {
  left: List<Item>,
  labels: List<Text> = [],  // The slots that the example's words have filled.
  is_past_dashes: Bool = false,
  may_add_words: Bool = false,
  may_add_options: Bool = false,
  first_added: Text? = none,  // The slot that the first added word filled.
}

// Returns each list of slots that the example's words could fill.
pub fn ways_to_match(whole: Pattern, example: [Item]) -> List<List<Text>> {
  ends = after(whole, Progress { left: example.list() })
  ends.filter(end => end.left.all(item => item is :dashes)).map(end => end.labels)
}

// Returns, for each way to add to the example so that it matches, the first slot that's added.
pub fn ways_to_complete(whole: Pattern, example: [Item]) -> List<Text?> {
  may_add_options = not example.has(:dashes)
  ends = after(whole, Progress { left: example.list(), may_add_words: true, may_add_options })
  ends.filter(end => end.left.all(item => item is :dashes)).map(end => end.first_added)
}

fn after(part: Pattern, from: Progress) -> List<Progress> {
  match part {
    :slot(slot) => fill(slot, from)
    :option(name) => {
      at = from.left.find_where(item => item.text == name) else {
        return if from.may_add_options { [from] } else { [] }
      }

      [Progress { ..from, left: from.left[..at] + from.left[at + 1..] }]
    }
    :some_of(names) => after(:sequence(names.map(name => Pattern.optional(:option(name)))), from)
    :at_least_one_of(names) => names.flat_map(name => {
      after(:sequence([:option(name), :some_of(names.filter(other => other != name))]), from)
    })
    :sequence(items) => {
      var reached = [from].list()
      for item in items {
        reached = Set.of(reached.flat_map(one => after(item, one))).keys()
      }

      reached
    }
    :choice(items) => items.flat_map(item => after(item, from))
    :optional(inner) => after(inner, from) + [from]
    :repeated(inner) => {
      var reached = after(inner, from), next = 0
      while next < reached.size {
        for further in after(inner, copy reached[next]) { reached.push_unique(further) }
        next += 1
      }

      reached
    }
  }
}

fn fill(slot: Slot, from: Progress) -> List<Progress> {
  at = from.left.find_where(item => item is not :a | :b) else return add_word(slot, from)
  var next = copy from
  item = next.left.remove(at)
  if item is :dashes {
    next.is_past_dashes = true
    return if slot is :dashes { [next] } else { fill(slot, next) }
  }

  is_fit = slot is :operand(_) or (slot is :command(_) and item is :go and not next.is_past_dashes)
  next.labels.push(slot.label())
  if is_fit { [next] } else { [] }
}

fn add_word(slot: Slot, from: Progress) -> List<Progress> {
  if not from.may_add_words or (from.is_past_dashes and slot is not :operand(_)) { return [] }
  var next = copy from
  next.is_past_dashes = from.is_past_dashes or slot is :dashes
  next.first_added = from.first_added else slot.label()
  [next]
}
