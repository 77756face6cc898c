const screen = """
  Usage: t [options]... FIRST [MIDDLE...] LAST

    -v, --verbose
    -o, --out=FILE
  """

// The ways to write a part of an example. A `#` is replaced by something that's used only once.
table Part          | words: Str | verbose: Int | has_value: Bool | is_operand: Bool {
  operand           | "#"        | 0            | false           | true
  flag              | "--verb"   | 1            | false           | false
  bundle            | "-vv"      | 2            | false           | false
  joined            | "--o=#"    | 0            | true            | false
  separate          | "--out #"  | 0            | true            | false
  bundled_value     | "-vo#"     | 1            | true            | false
  bundle_then_value | "-vo #"    | 1            | true            | false
}

test "every word is bound once, to the right name" (before: List<Part>, after: List<Part>?) {
  var words: List<Text> = ["t"], operands = List<Text>(), values = List<Text>()
  for index, part in before {
    words.extend(part.words.words().map(word => word.replace("#", "{index}")))
    if part.is_operand { operands.push("{index}") }
    if part.has_value { values.push("{index}") }
  }

  if after is some(parts) {
    rest = parts.map(part => "{part.words}")
    words.extend(["--"] + rest)
    operands.extend(rest)
  }

  :matched(_, bindings) = new(help.parse(screen)).check(words) else {
    expect operands.size < 2
    return
  }

  expect values_of(bindings, "FIRST") == operands[..1]
  expect values_of(bindings, "MIDDLE") == operands[1..operands.size - 1]
  expect values_of(bindings, "LAST") == operands[operands.size - 1..]
  expect values_of(bindings, "--out") == values
  expect bindings.sum(binding => binding.times)
    == operands.size + values.size + before.sum(part => part.verbose)
}

fn values_of(bindings: [Binding], name: Str) -> List<Text> {
  bindings.filter(binding => binding.name == name).flat_map(binding => binding.values)
}
