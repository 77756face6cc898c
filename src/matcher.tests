import ./help
import ./helpers { split_words }
import ./model { Item, Shape }
import ./pattern { Pattern }

// Matches an example against one usage line, and names the slot that each word went to.
fn slots(line: Str, example: Str) -> Text? {
  screen = help.parse("Usage: tool {line}\n\n  -v  A flag")
  given = arguments.read_all(screen.options.spellings, split_words(example))
  found = try match_all(machine.compile(screen.lines[0].pattern), given)
  found.map(slot => slot.label()).join(" ")
}

test "a repeated operand leaves words for the required ones after it" {
  expect slots("A... B C", "1 2 3 4") == "A A B C"
  expect slots("A... B C", "1 2") is none
  expect slots("[A...] B", "1") == "B"
  expect slots("A... [B]", "1 2") == "A A"
  expect slots("A... to B...", "1 to 2 to 3") == "A A A to B"
  expect slots("(K [V])...", "1 2 3") == "K V K"
}

test "an operand takes several words only if its dots aren't part of a list with commas" {
  name = each("A", "<a>", "<a b>", "A=B")
  dots = each("...", "…")
  for list in [
    "#[,#]{dots}",
    "#[,#{dots}]",
    "#[,{dots}]",
    "#,{dots}",
    "#,#,{dots}",
    "#[, #]{dots}",
  ] {
    operand = list.replace("#", name)
    expect slots("{operand} B...", "1 2 3") == "{operand} B B"
    expect slots("({operand})... B", "1 2 3") == "{operand} {operand} B"
    expect slots("--to={operand}", "--to=1 --to=2") is none
  }

  for form in ["#", "#[:#]", "#,#", "[#@]#"] {
    operand = form.replace("#", name)
    expect slots("{operand}{dots} B", "1 2 3") == "{operand} {operand} B"
  }
}

test "brackets are all or nothing" {
  expect slots("[A B]", each("", "1 2")) is not none
  expect slots("[A B]", "1") is none
  expect slots("[-a -b]", "-a") is none
}

test "options go anywhere, as often as the line says" {
  expect slots("-a go [-b] X", "go -b 1 -a") == "go X"
  expect slots("[-a | -b]", "-ab") is none
  expect slots("[-v]", "-vv") is none
  expect slots("[-v]... -v", each("-v", "-vvv")) == ""
  expect slots("(-v X)...", "-vv 1 2") == "X X"
  expect slots("(-v X)...", "-v 1 2") is none
}

test "a double dash goes where the line has one, if it can" {
  expect slots("[TREE] [--] PATH...", "-- a b") == "PATH PATH"
  expect slots("[--] FILE...", "a -- -b") == "FILE FILE"
  expect slots("A -- B", "a b") is none
  expect slots("(add | FILE)", "-- add") == "FILE"
}

test "an earlier choice counts for more than the number of words that are taken" {
  expect slots("[A | A B] [C]", "1 2") == "A C"
  expect slots("([-v] | B) [C]", "1") == "C"
}

test "in brackets, an alternative that's only options is tried last" {
  expect slots("[([options] | go | B)] [<a>] [--]...", "3 --") == "B"
  expect slots("[-v | B] [-v] [C]", "-v 1") == "B"
}

test "the two rare shapes that have answers of their own" {
  expect slots("([-v] | X)... [Y]", "1") == "Y"
  expect slots("[-a | -b] (-a | X) [Y]", "-a 1") == "Y"
  expect slots("[-b | -a] (X | -a) [Y]", "-a 1") == "Y"
}

test "uses the way that the model prefers" {
  set_time_limit(120s)
  for seed in 0..1500 {
    // REST takes whatever is left, so that most examples can match in several ways.
    rest = Pattern.optional(:repeated(:slot(:operand("REST"))))
    whole = Pattern.sequence([model.nested_pattern(u64(seed)), rest])
    if model.has_open_preference(whole) { continue }

    line = machine.compile(whole)
    for example in model.small_examples() {
      found = match_all(line, model.arguments_of(example)) else continue
      expect model.preferred_way(whole, example) == found.map(slot => slot.label())
    }
  }
}

test "agrees with the model on generated patterns" (shapes: List<Shape>) {
  whole = model.pattern_of(shapes)
  expect_agreement(machine.compile(whole), whole)
}

test "agrees with the model on nested patterns" {
  set_time_limit(120s)
  for seed in 0..1000 {
    whole = model.nested_pattern(u64(seed))
    expect_agreement(machine.compile(whole), whole)
  }
}

test "agrees with the model wherever a usage line has a bare OPTION" {
  set_time_limit(120s)
  is_a_named = each(false, true)
  other_line = if is_a_named { "Usage: tool -a" } else { "" }
  covered: List<Text> = if is_a_named { ["-b"] } else { ["-a", "-b"] }
  for seed in 0..300 {
    written = model.write_with_bare_option(model.nested_pattern(u64(seed)), covered)
    screen = help.parse("Usage: tool {written.text}\n{other_line}\n\n-a\n-b")
    expect_agreement(machine.compile(screen.lines[0].pattern), written.meaning)
  }
}

fn expect_agreement(line: Machine, whole: Pattern) {
  expect_same_matches(line, whole)
  expect_same_continuations(line, whole)
  expect_same_commands(line, whole)
}

// It matches just what the model does, and in one of the model's ways.
fn expect_same_matches(line: Machine, whole: Pattern) {
  for example in model.small_examples() {
    ways = model.ways_to_match(whole, example)
    match match_all(line, model.arguments_of(example)) {
      some(found) => expect ways.has(found.map(slot => slot.label()))
      none => expect ways.is_empty()
    }
  }
}

fn expect_same_continuations(line: Machine, whole: Pattern) {
  for example in model.small_examples() {
    given = model.arguments_of(example)
    ways = model.ways_to_complete(whole, example)
    expect can_begin_with(line, given) == not ways.is_empty()

    var expected = Set.of(ways.filter_map(label => label))
    if expected.has("--") and model.ways_to_complete(whole, example + [Item.dashes]).is_empty() {
      expected.swap_remove("--")
    }

    expect Set.of(next_slots(line, given).map(slot => slot.label())) == expected
  }
}

fn expect_same_commands(line: Machine, whole: Pattern) {
  for example in model.small_examples() {
    if example.any(item => item is not :go | :other) { continue }
    expect can_begin_with_commands(line, example.map(item => "{item.text}"))
      == model.begins_with_commands(whole, example)
  }
}

fn begins(line: Str, commands: Str) -> Bool {
  whole = help.parse("Usage: tool {line}").lines[0].pattern
  can_begin_with_commands(machine.compile(whole), split_words(commands))
}

test "commands begin a line only in its order, and never as its operands" {
  expect begins("-f a (b | c) X d", each("", "a", "a b", "a c"))
  expect not begins("-f a (b | c) X d", each("b", "a a", "a b c", "a b X", "a b d", "a b d d"))
  expect begins(each("[X] a Y", "(X | a) Y", "(X Y | a Y)", "[--] a", "a -- X"), "a")
  expect not begins(each("X a", "-- a", "a -- b"), "a")
}

table Kind    | brackets: Bool | dots: Bool {
  required    | false          | false
  optional    | true           | false
  one_or_more | false          | true
  any_number  | true           | true
}

test "each operand takes all it can, after leaving one for each required one" (
  kinds: List<Kind>,
  count: u8,
) {
  var line = "", expected = List<Text>(), left = Int(count) % (2 * kinds.size + 2)
  example = "x ".repeat(left)
  is_enough = left >= kinds.count(kind => not kind.brackets)
  for index, kind in kinds {
    name = "<{index}>{if kind.dots { "..." } else { "" }}"
    line.add(if kind.brackets { " [{name}]" } else { " {name}" })
    spare = max(left - kinds[index + 1..].count(later => not later.brackets), 0)
    taken = if kind.dots { spare } else { min(spare, 1) }
    expected.grow_by(taken, "<{index}>")
    left -= taken
  }

  expect slots(line, example)
    == if is_enough and left == 0 { some(expected.join(" ")) } else { none }
}

// The proof that enough words are left stops at examples that give options.
test "options among the operands don't change how the words are shared out" {
  operands =
    each("A... B C", "[A...] B", "A [B]... C D", "[A] B... [C] D", "(A B)... C", "A... B...")
  parts = split_words(operands)
  for place in ["[-v]", "-v", "[-v]...", "[options]", "(-q | -v)", "[-q | -v]...", "OPTION..."] {
    for at in 0..=parts.size {
      if parts.get(at) == "B)..." { continue }  // Inside the group, each round would need a -v.
      line = (parts[..at] + ["{place}"] + parts[at..]).join(" ")
      for count in 0..=7 {
        example = "x ".repeat(count / 2) + "-v" + " x".repeat(count - count / 2)
        expect slots(line, example) == slots(operands, "x ".repeat(count))
      }
    }
  }
}

fn for_each_number(count: Int, template: Str) -> Text {
  List.filled_by(count, n => template.replace("#", "{n}")).join(" ")
}

test "many groups of options don't multiply the work" {
  line = for_each_number(60, each("[--a#x | --b#x] [--c#x]", "[--a#x --c#x]"))
  example = for_each_number(60, "--a#x --c#x")
  expect slots("{line} X", "{example} 1") == "X"
  expect slots("{line} X", example) is none
}

test "repeated options aren't tried in every order" {
  alternatives = for_each_number(40, "--a#x |")
  line = each("({alternatives} X)...", "[{alternatives} X]...", for_each_number(40, "[--a#x]..."))
  example = for_each_number(40, "--a#x --a#x --a#x")
  expect slots("{line} Y", "{example} 1") == "Y"
  expect slots("{line} Y", example) is none
}
