import ./helpers { split_words }

const known: List<Spelling> = [
  Spelling { text: "-v", option: "--verbose", takes: :nothing },
  Spelling { text: "--verbose", option: "--verbose", takes: :nothing },
  Spelling { text: "--version", option: "--version", takes: :nothing },
  Spelling { text: "-o", option: "--out", takes: :value },
  Spelling { text: "--out", option: "--out", takes: :value },
  Spelling { text: "-c", option: "--color", takes: :optional_value },
  Spelling { text: "--color", option: "--color", takes: :optional_value },
]

fn read_line(line: Str) -> List<Argument> { read_all(known, split_words(line)) }

fn meanings(line: Str) -> List<Meaning> { read_line(line).map(argument => argument.meaning) }

test "a value is attached to its option, or is the next word" {
  line = each("-o x", "-ox", "--out x", "--out=x", "--o x", "--ou=x")
  expect meanings(line) == [:option("--out", ["x"])]
}

test "a value may be empty, or look like an option" {
  expect meanings("--out= a") == [:option("--out", [""]), :word("a")]
  expect meanings("--out=a=b") == [:option("--out", ["a=b"])]
  expect meanings("-o -v") == [:option("--out", ["-v"])]
}

test "an optional value is never the next word" {
  expect meanings(each("--color x", "-c x")) == [:option("--color", []), :word("x")]
  expect meanings(each("--color=x", "-cx")) == [:option("--color", ["x"])]
}

test "a bundle ends at the first option that takes a value" {
  expect meanings("-vvov")
    == [:option("--verbose", []), :option("--verbose", []), :option("--out", ["v"])]
  expect read_line("-vo x y").map(argument => argument.position) == [0, 0, 2]
}

test "a single dash is a word" { expect meanings("-") == [:word("-")] }

test "everything after a double dash is an operand" {
  expect meanings("a -- -v -- --out=x")
    == [:word("a"), :dashes, :operand("-v"), :operand("--"), :operand("--out=x")]
  expect meanings("-o -- x") == [:mistake(:missing_value("-o", 1)), :dashes, :operand("x")]
}

test "mistakes" {
  expect meanings("-vév") == [:option("--verbose", []), :mistake(:unknown("-é"))]
  expect meanings("--nope=1") == [:mistake(:unknown("--nope"))]
  expect meanings("--=1") == [:mistake(:unknown("--=1"))]
  expect meanings("--ver") == [:mistake(:ambiguous("--ver", ["--verbose", "--version"]))]
  expect meanings("--verb=1") == [:mistake(:unwanted_value("--verbose"))]
  expect meanings("--ou") == [:mistake(:missing_value("--out", 1))]
}
