fn catalog_of(help: Str) -> Catalog { of_descriptions(descriptions.find_all(help.lines())) }

fn summary(help: Str) -> List<Text> {
  catalog_of(help).spellings.map(known => "{known.text} {known.option} {known.takes.name}")
}

test "an option goes by its first long name, and its names share a value" {
  expect summary("-o, --out=F, --output\n-q")
    == ["-o --out value", "--out --out value", "--output --out value", "-q -q nothing"]
}

test "an optional value is only for the name that has it" {
  expect summary("-c, --color[=WHEN]") == ["-c --color nothing", "--color --color optional_value"]
}

test "a description can be repeated, as under two commands" {
  expect summary("-o, --out=F\n-o, --out=F") == summary("-o, --out=F")
  expect summary("-o, --out file\n-o, --out file") == summary("-o, --out file")
}

test "an option that's described twice is one option, whichever comes first" {
  brief = each("--out=F", "--out=(a|b)")
  full = "-o, --out=F, --output  [default: a]"
  known = catalog_of(each("{brief}\n{full}", "{full}\n{brief}"))
  expect known.described == ["--out"]
  expect known.defaults == Map.of_pairs([("--out", "a")])
  choices: List<Text> = if brief == "--out=F" { [] } else { ["a", "b"] }
  expect known.lists.values_at("--out", 0) == choices
  for text in ["-o", "--out", "--output"] {
    expect known.find(text) == Spelling { text, option: "--out", takes: :value }
  }
}

test "a letter joins a known option unless it's short for one value of it" {
  value = each("=F", "=<f>", "=(a|b)", "=\{a,b}", " file")
  expect summary("--out=F\n-o, --out{value}") == ["--out --out value", "-o --out value"]
}

test "options keep the order of their descriptions, however the text is spaced" {
  names: List<Text> = ["-c", "--all", "-b"]
  lines = names.map(name => "{name}{each(" ", "  ")}does a thing")
  expect catalog_of("-b is below\n{lines.join("\n")}\n-c is above").described
    == if lines[2].contains("  ") { names } else { ["-b", "-c", "--all"] }
}

test "a sentence about an option doesn't describe it" {
  expect summary("--out is required\n-o, --out=F  Where") == summary("-o, --out=F")
}

test "GNU's ways of describing one option twice" {
  expect summary("--time\n--time=WORD") == ["--time --time optional_value"]
  expect summary("--style=WORD\n-p, --style=slash") == ["--style --style value", "-p -p nothing"]
  expect summary("-c, --check, --check=first")
    == ["-c --check nothing", "--check --check optional_value"]
}

test "one letter can't stand for two options" {
  expect catalog_of("-v, --verbose\n-v, --version") fails Problem { line_number: 2, .. }
  expect catalog_of("--version\n-v, --verbose\n-v, --version") fails Problem { line_number: 3, .. }
}

test "a default belongs to the option, whichever name is used" {
  expect catalog_of("-s, --speed=N  [default: 10]").defaults == Map.of_pairs([("--speed", "10")])
}

test "a name that no example could give changes nothing about the others" {
  odd = each("-NUM", "-<n>", "-nv", "-out", "--[de]code")
  separator = each(", ", " ", ",", ",  ", " | ", "|")
  for value in ["", " N", " <a b>", " (a|-a)", " \{a,-a}"] {
    expected = catalog_of("-o, --out{value}  Text [default: a]")
    expect expected.find("-o")?.takes == if value.is_empty() { :nothing } else { :value }
    expect expected.lists.values_at("--out", 0) == if value.has('-') { ["a", "-a"] } else { [] }
    for at in 0..3 {
      for valued in 0..3 {
        var names: List<Text> = ["-o", "--out"]
        names.insert(at, odd)
        names[valued].add(value)
        found = catalog_of("{names.join(separator)}  Text [default: a]")
        expect found.spellings == expected.spellings and found.defaults == expected.defaults
        expect found.lists == expected.lists
      }
    }

    // By itself it describes nothing, and its default isn't the option's above it.
    expect catalog_of("-a N       All\n    {odd}{value}  Text [default: a]").defaults.is_empty()
  }
}

test "an option's further values don't hide its other names" {
  values = each("A B", "<a> <b>", "A [A ...]", "<a> [<b> ...]")
  expect summary("-o {values}, --out {values}") == summary("-o A, --out A")
}

test "--[no-]name is the option, and a flag that turns it off" {
  value = each("", " <x>", "=X", "[=X]")
  expect summary("-o, --[no-]out{value}  Text") == summary("-o, --out{value}\n--no-out")
}

test "a name and its opposite are never one option, however they're described together" {
  separator = each(", ", " ", ",", ",  ", " | ")
  value = each("", "=X", " <x>", "[=X]")
  for others in ["--out#", "-o,--out#", "-o#,--out#,--output#", "--output,--out#"] {
    names = others.split(',').map(name => name.replace("#", value))
    apart = catalog_of("{names.join(", ")}  Text [default: a]\n--no-out")
    for at in 0..=names.size {
      together = names[..at] + ["--no-out"] + names[at..]
      found = catalog_of("{together.join(separator)}  Text [default: a]")
      expect found.spellings == apart.spellings
      expect found.described == apart.described and found.defaults == apart.defaults
    }
  }
}

test "a --no- name stays with the names that aren't its opposite" {
  expect summary("-n, --no-commit") == ["-n --no-commit nothing", "--no-commit --no-commit nothing"]
  expect catalog_of("--quiet, --no-verbose\n--verbose").find("--no-verbose")?.option == "--quiet"
}

test "a --no- name keeps a value of its own" {
  expect summary("--proxy URL, --no-proxy HOSTS") == summary("--proxy URL\n--no-proxy HOSTS")
}
