fn flag(text: Str, option: Str) -> Spelling { Spelling { text, option, takes: :nothing } }

fn look_up(typed: Str) -> Lookup {
  spellings = [
    flag("-v", "--verbose"),
    flag("--verbose", "--verbose"),
    flag("--version", "--version"),
    flag("--verb", "--verb"),
    flag("--color", "--color"),
    flag("--colour", "--color"),
  ]
  find_long(spellings, typed)
}

test "a shortened name is accepted when one option fits" {
  expect look_up("--vers") == :found(flag("--version", "--version"))
  expect look_up("--verbo") == :found(flag("--verbose", "--verbose"))
}

test "a shortened name is refused when several options fit, or none" {
  expect look_up("--ver") == :ambiguous(["--verbose", "--version", "--verb"])
  expect look_up(each("--x", "--versions", "--VERB")) == :unknown
}

test "a full name wins over a longer one that it starts" {
  expect look_up("--verb") == :found(flag("--verb", "--verb"))
}

test "two spellings of one option count as one" {
  expect look_up("--col") == :found(flag("--color", "--color"))
}
