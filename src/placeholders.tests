import ./helpers { meaning_of }
import ./limits

// The ways to list some values in one word.
fn each_list() -> (Text, Text) {
  values = each("a|b", "a|b|c", "1|2", "a|N", "<x>|-", "k=v|é")
  word = each("{values}", "\{{values}}", "\{{values.replace("|", ",")}}", "({values})")

  // Parentheses would make this one's N a placeholder.
  (word, if word == "\{a,N}" { word } else { "({values})" })
}

test "one word after an option that needs a value is its list, wherever they stand" {
  (word, list) = each_list()
  described = "-t, --to=X\n-v"
  for name in ["--to", "-t", "-vt", "(-t | --to)", "-t|--to", "--[no-]to"] {
    for place in [
      "#", "[#]", "# FILE", "[-v | # | go]", "(# go)...", "[#...]", "[#][-v]", "[# -v]",
    ] {
      expect meaning_of(place.replace("#", "{name} {word}"), described)
        == meaning_of(place.replace("#", "{name} {list}"), described)
    }
  }

  expect meaning_of("[options]", "-t {word}, --to {word}  Text")
    == meaning_of("[options]", "-t, --to={list}")
}

test "one word that's alone in brackets with an undescribed option is its list" {
  (word, list) = each_list()
  for name in ["--to", "-t"] {
    for place in ["[#]", "(#) FILE", "[-v | #]", "[# | go]...", "go [[#] FILE]"] {
      expect meaning_of(place.replace("#", "{name} {word}"))
        == meaning_of(place.replace("#", "{name}={list}"))
    }
  }
}

test "any other bar is between alternatives, as if it had spaces around it" {
  described = "-o FILE\n-v\n--color[=WHEN]"
  for line in [
    "[-o a |b]",
    "[-o a| b]",
    "[-o a|b| c]",
    "[-o a|-v]",
    "[-o a|b|-v]",
    "[-o <a b>|c]",
    "[-o a|b[-v]]",
    "[-o FILE a|b]",
    "[-oFILE a|b]",
    "[--to=a|b]",
    "[-v a|b]",
    "[--color a|b]",
    "[-x a|b FILE]",
    "[go -x a|b]",
    "[-xy a|b]",
    "\{-o a,b}",
  ] {
    expect meaning_of(line, described)
      == meaning_of(line.replace("|", " | ").replace(",", " | "), described)
  }

  expect meaning_of("[-x \{a, b}]") == meaning_of("[-x (a | b)]")
  expect meaning_of("[-x \{a, b}]").2[0].takes is :nothing
}

test "one word in square brackets lists an option's optional values, as a group there does" {
  values = each("a|b", "a|b|c", "1|2", "A|B", "<x>|-", "k=v|é", "a|-a", "-1|0|1")
  shape = each("[#]", "W [#]", "[# ...]", "[# [# ...]]")
  (bare, grouped) = (shape.replace("#", values), shape.replace("#", "({values})"))
  for described in ["--to #", "-t, --to #  Text", "-t #, --to #\n    Text", "-t, --to\n--to #"] {
    for place in ["[options] FILE", "[--to #] FILE", "--to # [go]", "[-v | --to #]..."] {
      expect meaning_of(place.replace("#", bare), described.replace("#", bare))
        == meaning_of(place.replace("#", grouped), described.replace("#", grouped))
    }
  }
}

test "a usage line can have such a list in place of a described [N]" {
  for name in ["--to", "-t", "-vt"] {
    expect meaning_of("[{name} [a|b]] FILE", "-t, --to [N]")
      == meaning_of("[{name} [(a|b)]] FILE", "-t, --to [N]")
  }
}

test "after any other option, or with spaces or options in it, it's alternatives" {
  described = "-n [N]\n-o FILE\n-v\n--color[=WHEN]"
  line = each("-v [a|b]", "-o [a|b]", "--color [a|b]", "-x [a|b]", "-n [a |b]", "-n [-a|-b]")
  expect meaning_of(line, described) == meaning_of(line.replace("|", " | "), described)
  expect meaning_of(line, described).1.own == limits.Lists.new()
}

test "dots after a list of an option's values leave it a list" {
  expect meaning_of("-o a|b... X", "-o FILE") == meaning_of("-o (a|b)... X", "-o FILE")
}
