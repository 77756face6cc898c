import ./helpers { meaning_of }

// Puts a slash between the tokens.
fn summary(line: Str) -> Text { split(line, 1).map(show).join("/") }

fn show(token: Token) -> Text {
  match token {
    :word(word) | :option(word, _) | :joined(word, _) => word
    :open(bracket) => bracket.opener
    :close(bracket) => bracket.closer
    :bar(_) => "|"
    :dots => "..."
  }
}

test "marks need no spaces around them" {
  expect summary("(a|b)[-c][-d]<e>...") == "(/a/|/b/)/[/-c/]/[/-d/]/<e>/..."
  expect summary("add[--force]") == "add/[/--force/]"
}

test "ways to write dots" {
  expect summary(each("FILE...", "FILE ...", "FILE…", "FILE [...]", "FILE[...]")) == "FILE/..."
}

test "a comma is a bar in braces and after an option" {
  expect summary("\{a,b} -h, --help <x>,<y>") == "\{/a/|/b/}/-h/|/--help/<x>,<y>"
}

test "words that have marks in them" {
  word = each("<file name>", "<a|b>", "--color[=WHEN]", "--as=(a|b)", "NAME[:TAG]", "[user@]host")
  expect split(word, 1) == [:word(word)]
}

test "an open angle bracket is refused" {
  expect split("<file", 7) fails Problem { line_number: 7, message: "a < is never closed" }
}

test "any text is split or refused, and never loops" (line: Text) {
  found = split(line, 1) catch _ { return }
  expect not found.has(:word(""))
}

test "outside all brackets, a word with a bar in it means what it does in parentheses" {
  sides = ["go", "<x>", "-v", "-o", "--to=X", "[-v]", "[-o X]", "(a | b)", "A...", "<a b>"]
  word = "{each(sides)}|{each(sides)}{each("", "|c")}"
  described = "-v\n-o FILE\n-q"
  for place in [
    "[options] # NAME", "x # | y #", "x |#| y", "-o # Y", "-x #", "# ...", "-h, # , -q",
  ] {
    expect meaning_of(place.replace("#", word), described)
      == meaning_of(place.replace("#", "({word})"), described)
  }
}

test "a comma after an option isn't part of such a word" {
  expect meaning_of("x -a|-b, -c") == meaning_of("x (-a | -b) | -c")
}

test "a bar that's in brackets, or has a space beside it, splits all that's around it" {
  line = each("x a |b y", "x a| b y", "[x a|b y]", "(x a|b y)", "\{x a|b y}", "z[-v]([x a|b y])")
  expect meaning_of(line) == meaning_of(line.replace("|", " | "))
}

test "a bracket that's out of place is still refused beside such a word" {
  expect meaning_of(each("a|b)(c", "a|b)", "a|[b", "a|")) fails Problem { .. }
}
