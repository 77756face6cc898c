// Writes each description as its names, with `=` for a value and `?` for an optional one.
fn summary(help: Str) -> Text {
  find_all(help.lines()).map(description => description.mentions.map(show).join(" ")).join("; ")
}

fn show(mention: Mention) -> Text {
  match mention.takes {
    :nothing => mention.name
    :value => "{mention.name}="
    :optional_value => "{mention.name}?"
  }
}

fn defaults(help: Str) -> List<Text?> { find_all(help.lines()).map(found => found.default()) }

test "names are separated in any of the usual ways" {
  names = each("-a, --all", "-a --all", "-a,--all", "-a,  --all", "-a|--all", "-a | --all")
  expect summary("  {names}{each("", "  Show all", "\tShow all", " show all")}") == "-a --all"
}

test "values" {
  expect summary("-o FILE, --out=FILE  Where") == "-o= --out="
  expect summary("-o file, --out file  Where") == "-o= --out="
  expect summary("-o, --out <file name>  Where") == "-o --out="
  expect summary("-o FILE where to write") == "-o="
  expect summary("--mode \{a,b}  How") == "--mode="
  expect summary("-i[SUFFIX], --in-place[=SUFFIX]") == "-i? --in-place?"
}

test "a list of values can have spaces in it, as in a usage line" {
  list = each("(on | off)", "\{on, off}")
  expect summary("--mode {list}, -m {list}  How") == "--mode= -m="
  expect summary("--mode[={list}]  How") == "--mode?"
  expect find_all(["--mode={list}  How"])[0].mentions[0].placeholders() is [:list(listed)]
    and listed.values == ["on", "off"]
  expect summary("-q (old, unused)") == "-q"
}

test "a bare list inside a placeholder's parentheses is part of that placeholder" {
  [found] = find_all(["--set KEY=( A|B) VALUE  How"]) else panic("it's one description")
  expect found.mentions[0].further().needed == 1 and found.text == "How"
}

test "the text isn't taken for a value" {
  expect summary(each("-q  QUIET", "-q be quiet", "-q Quiet.", "-q (old)", "-q...  More")) == "-q"
}

test "other lines that begin with a dash are skipped" {
  expect summary("- a point\n-----\n--  ends the options\n-NUM  lines\nsee -a") == ""
}

test "wrapped text that begins with an option isn't a description" {
  help = """
    Options:
      -a, --all  Show all, unless
                 --hide
                 is given
      -b  Be brief
          --long  Be long
      -c
          Count, as
          --total does
    """
  expect summary(help) == "-a --all; -b; --long; -c"
}

test "a default is found anywhere in the text" {
  help = """
    --speed=<kn>  Speed [Default: 10] in knots [sic]
    --match=<re>  What to
                  find [default:
                  [a-z]+]
    --name=<n>    Who
    Notes [default: not mine]
    """
  expect defaults(help) == ["10", "[a-z]+", none]
}
