# Notes

## Rules that must always hold
1. An example passes if it agrees with a usage line or asks for help or the version, and only then.
2. A shortened option is accepted only when exactly one option fits it.
3. Everything after a bare `--` is an operand. No option takes the `--`, or a word after it.
4. A repeated operand leaves enough words for the required operands that follow it.
5. No word of a passing example is lost, or bound twice.
6. A failure points at the first word that no usage line can take, and whatever it says was
   expected could really stand there. If the example ends among an option's values, or a wrong
   option comes among them, that's what could follow those values.
7. An example that gives no option never matches a line that requires `OPTION`.
8. An option that takes no value never takes the next word, or the rest of its bundle, as one.
9. An example never passes with a value that its matched line rules out.
10. Every command in the lines that are read from a page, if it mentions the program, is reported
    exactly once, alone or with its whole line.
11. Words that are checked on a page get the same verdict and bindings as they would in a list.
12. Asking for help never hides a wrong command: such an example passes only if its commands could
    begin an example of one usage line.
13. An example that matches one of the screen's own lines is reported with that line, and never as
    asking for help or the version.
14. An operand that's written as one word, with no option or bar in it, is never split into parts
    that each take a word of the example.
15. Putting a list item's marker in place of the spaces before an opening fence never changes a
    page's report.

## Other rules
- A full name isn't shortened, so `--verb` isn't ambiguous when `--verbose` exists too.
- No command can come after `--`, and `--out --` leaves `--out` without a value.
- Brackets are all or nothing, so `[-a -b]` doesn't allow `-a` alone. `[-ab]` allows either.
- `[options]` doesn't cover an option that some usage line names. Otherwise `tool [options] <file>`
  would swallow the `--version` of a line `tool --version`.
- `[<options>]` and `[flags]` mean `[options]` too, in either case, even if there's none to cover.
- A bare `OPTION` or `OPTIONS` that names an option's value, as in `-o OPTION`, covers no options.
  Elsewhere, a failure lists what it covers as options that the line needs, in the order of their
  descriptions. A default doesn't count as giving one.
- A lower-case word is a command, even the `file` of `gcc [options] file...`. Such a screen has to
  say `<file>` or `FILE`.
- The first usage line that fits is used. Within it, choices are made from left to right, and each
  is the first that lets the rest match: the left alternative before the right, brackets used before
  left out, and another round of dots before stopping. So `[A | A B] [C]` binds two words to `A` and
  `C`. But in brackets, an alternative that's just an option, a bundle, `[options]` or `OPTION` is
  tried last, so `[[options] | B] [C]` binds one word to `B`. Placing a `--` comes before all that.
- Two rare shapes have answers of their own. Dots around a left alternative that needs no word:
  `([-v] | X)... [Y]` binds a lone word to `Y`. And an option that both an alternative and a group of
  options could take: `[-b | -a] (X | -a) [Y]` binds the `1` of `-a 1` to `Y`.
- A shortened option is looked up among all the options of the screen, and not just one line's. Two
  names for one option, such as `--color, --colour`, count as one.
- An option is reported by its first long name. Names that got no word aren't listed, apart from the
  matched line's options that have a default.
- An option's value can begin with a dash. The optional value of `--color[=WHEN]` has to be in the
  same word as its option, and `-o=x` has the value `=x`.
- The placeholders that give an option several words are in capitals or angle brackets, or are lists
  of values. Older Pythons' `[T [T ...]]` means `[T ...]`. Any other form, such as `-f file [file ...]`,
  `-I DIR...` or `-x A [B] [C]`, gives one value at most.
- A usage line can call those values by other names. But after `-n [N]` is described, a bare word
  that follows `-n` is its value only if it's `N`, or is alone with `-n` in brackets.
- A list holds for the value that it stands for, so `--set {a,b} VALUE` limits only the first. If it's
  the last placeholder that's written, it holds for any later values too.
- An option that runs short is named as it was given, so `-s 3` gets `-s needs 2 values`.
- A word such as `-3` is an option unless it follows `--`. A single `-` is an ordinary word.
- A `--` is allowed in any example. It goes where the usage line has one if it can, and one that
  isn't in brackets there is required.
- An option with no description takes a value if it's written `--out=FILE`, or is alone with one
  word in a group or an alternative of one, as in `[-o file]` and `[--mode {a,b} | -q]`.
- One word such as `auto|never` lists values in a description too, and after a group of names. In
  `--color=auto|never` the word has an option in it, so it lists none.
- `[fast|slow]` is a list wherever an option's `[N]` could be, as in `W [a|b]` and `[a|b ...]`, but not
  with a space beside a bar. In a usage line, `-n [-a|-b]` has options, unless `-n` is described so.
- Lists of an option's values add up within one usage line, and so do those of its descriptions. A
  list with a placeholder in it, such as `(auto|N)`, lets any value through those that it adds to.
- One comma is enough to make capitals in braces the very values, as in `{A|B,C}`. `{A|B}` has none.
- A value rules out the lines that refuse it, so with `get --as=(a|b)` and `put --as=(c|d)`, the
  failure of `--as=c get` is at `get`. A value that's refused by every line that could take its option
  there fails, and those lines' values are expected, in their order.
- Two descriptions that share a long name describe one option, and its first default counts. But the
  `-p` of `-p, --style=slash`, after a `--style=WORD`, is a flag of its own.
- A `--no-` name is split off only from a description that has its very opposite, so `--quiet,
  --no-verbose` is one option. It keeps a value that's written on it. The letters and the default
  stay with the other names.
- Options that have been described apart stay apart, even if a later description names them together.
- A long name that's described both with a value and without has an optional value. For a letter,
  the first description counts. A screen is refused if a letter that's been described is then given
  to a new or another long option, or if a usage line gives a described flag a value.
  The one exception is a letter beside a long name whose value is optional, as README.md says.
- If an option is described twice, the first description that has several values or a `[N]` counts.
- A usage line gives the letter of `-S, --sign[=KEY]` a value by `-S<x>`, `-S[x]` or `-S=x`, also at
  the end of a bundle. `-SKEY` alone doesn't, since nothing tells it from a bundle of four flags.
- The `-n` of `-n, --lines [N]` ends a bundle in a usage line too, so `[-nv]` there doesn't name `-v`.
  If `-n, --lines` and `--lines [N]` are described apart, it shares the value only if a usage line
  writes `-n [N]`. All that goes for the `-t` of `-t, --tags [T ...]` too.
- In a usage line, a value that's written on `--[no-]out` is only for `--out`. A word after it is
  that value only if `--out` is known to take one, so `[--[no-]edit FILE]` has an operand.
- Long options with one dash, such as `-name`, are read as bundles.
- `[user@]host` is one operand. So are `MODE[,MODE]...` and `TAG,...`, whose dots don't allow a second
  word.
- An operand's word can be inside brackets or be one side of a bar, as in `[go|[HOST]:PORT]`. Commas
  and dots in the middle of it are just text, so `FILE.{c,h}` and `[A]...[B]` each need one word. But
  `[options]`, `OPTION` and `--` count as options, so `[OPTION]...[FILE]` keeps its parts.
- The parentheses around a word with a bar take in its dots, and its brackets with any spaces in them.
  So `-a|FILE...` is `(-a | FILE...)`, and `[-a X]|[-b Y]` is one word. After an option that needs a
  value, `a|b...` and `(a|b...)` list its values, and so does `FILE|--stdin` outside all brackets.
- Program names are compared without their folders, so `./tool` is `tool`.
- A failure counts words from the program's name. Its `expected` lists commands, operands and the
  options that a line may need. Optional ones are listed only in place of a wrong option. If the
  word is an ambiguous option or has a bad value, it says how to mend that word, provided that the
  mended option could stand there.
- A quote in an example ends with its line, unless a `\` in double quotes joins the next one.
- The report shows a tab as a space, and any other control character as `�`.
- All inputs have to be UTF-8. A list with no examples is refused, and so are brackets nested about
  1,000 deep.

On asking for help or the version:
- `--he` is ambiguous beside `--height`, even on a screen that doesn't mention `--help`.
- What the name `--version` takes decides whether its other names ask. With an optional value, as in
  `--version [N]`, they still do.
- Each word before `--help` has to stand where the line has that command, and not an operand.
  An option that the line needs doesn't get in the way, since it could come later.
- Only a description gives `--help` another name. In `[-h | --help]` alone, `-h` is another option.
- The option's value has to be allowed by one of the lines that the commands could begin. If some of
  those have the option, only they count.
- A failure is explained by the usage lines alone. So if no line has `--help`, both `tool --help x`
  and `tool --help=x` stop at `--help`, which "doesn't fit", and neither expects it.

On Markdown pages:
- The word after a fence has to be in lower case. A `$` with nothing after it isn't a prompt.
- A fence can follow several list markers, as in `- 1. `, and a tab after a marker does for a space.
- A block's lines lose as much indentation as its fence has. So a `\` in the middle of a word joins
  it in a list item just as it does at the margin.
- A line that's joined by `|`, `||` or `&&` may have a prompt of its own. As in a shell, a comment may
  follow that operator, and the join goes on past blank lines. If the block ends first, the commands
  are checked as they are.
- A `#` also begins a comment straight after an operator, as in `a;# b`.
- `>|`, `<>`, `>&`, `<&` and `&>>` are redirections too. One with no target fails only in a command
  of the program's, and is named by its first character after any number.
- `sudo` and `NAME=value` words can come in any order. The `NAME=` can't be quoted.
- `sudo` isn't dropped if the help screen is sudo's own.
- Letters and digits can be of any script, in a placeholder and beside the program's name.
- If a screen is for several programs, each is "the program".
