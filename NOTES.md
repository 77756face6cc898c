# Notes

## Rules that must always hold
1. An example passes if it agrees with a usage line or asks for help or the version, and only then.
2. A shortened option is accepted only when exactly one option fits it.
3. Everything after a bare `--` is an operand. No option takes the `--`, or a word after it.
4. A repeated operand leaves enough words for the required operands that follow it.
5. No word of a passing example is lost, or bound twice.
6. A failure points at the first word that no usage line can take, and whatever it says was
   expected could really stand there. If the example ends among an option's values, or a wrong
   option comes among them, that's what could follow those values.
7. An example that gives no option never matches a line that requires `OPTION`.
8. An option that takes no value never takes the next word, or the rest of its bundle, as one.
9. An example never passes with a value that its matched line rules out.
10. Every command in the lines that are read from a page, if it mentions the program, is reported
    exactly once, alone or with its whole line.
11. Words that are checked on a page get the same verdict and bindings as they would in a list.
12. Asking for help never hides a wrong command: such an example passes only if its commands could
    begin an example of one usage line.
13. An example that matches one of the screen's own lines is reported with that line, and never as
    asking for help or the version.
14. An operand that's written as one word, with no option or bar in it, is never split into parts
    that each take a word of the example.
15. Putting a list item's marker in place of the spaces before an opening fence never changes a
    page's report.

## Finding the usage lines
- A usage line can be wrapped onto lines that are indented past the start of the program's name. A
  line that's indented less is joined too if it begins with a bracket, or has only options and operands
  outside its brackets. But one that could describe an option with one placeholder or none, as
  `-o FILE` could, ends the usage lines, and so does a sentence.
- Program names are compared without their folders, so `./tool` is `tool`. If a screen is for several
  programs, each is "the program".

## Words of a usage line
- A word with an operand in it, and no option or bar, is one operand, as `[user@]host`,
  `<old>...<new>` and `FILE.{c,h}` are. It can be inside brackets or be one side of a bar, as in
  `[go|[HOST]:PORT]`. It can be left out only if all its parts are in square brackets, as in
  `[OWNER][:[GROUP]]`, so `[A]...[B]` needs a word. `[options]`, `OPTION` and `--` count as options
  here, so `[OPTION]...[FILE]` keeps its parts.
- The dots of `MODE[,MODE]...` and `TAG,...` are part of the word, and don't allow a second one.
- Outside all brackets, a word with a bar in it is read as if it were in parentheses, with its dots and
  its brackets. So `-a|FILE...` is `(-a | FILE...)`, and `[-a X]|[-b Y]` is one word. A bar in
  brackets, or with a space beside it, splits all of its group or line, as in `[-n|-w SECONDS]`.
- `[<options>]` and `[flags]` mean `[options]` too, in either case, even if there's none to cover.
- A bare `OPTION` or `OPTIONS` is an operand only if there's no option for it to cover, so otherwise
  such an operand has to be written `<option>`. One that names an option's value, as in `-o OPTION`,
  covers no options. A default doesn't count as giving one of those that it covers.

## The names of an option
- A name such as the first of `-COLUMN, --columns=COLUMN` or `-nv, --no-verbose` is left out, and the
  others count.
- In a description of `--[no-]color` or of `--color, --no-color`, `--no-color` is a separate option,
  which keeps a value that's written on it. The letters and the default stay with the other names. It
  has to be the very opposite, so `--quiet, --no-verbose` is one option.
- Two descriptions that share a long name describe one option, and its first default counts. But the
  `-p` of `-p, --style=slash`, after a `--style=WORD`, is a flag of its own. Options that have been
  described apart stay apart, even if a later description names them together.
- A screen is refused if a letter that's been described is then given to a new or another long option.
- A shortened name is looked up among all the options of the screen, and not just one line's. Two
  names for one option, such as `--color, --colour`, count as one.

## Which options take values
- If a described name is followed by a space, and then only by placeholders up to a comma, two spaces
  or the end of the line, those are all its values, in the usage lines too. They're in capitals or angle
  brackets, or are lists of values, and older Pythons' `[T [T ...]]` means `[T ...]`. Any other form,
  such as `-f file [file ...]`, `-I DIR...` or `-x A [B] [C]`, gives one value at most.
- A usage line can call those values by other names. But after `-n [N]` is described, a bare word
  that follows `-n` is its value only if it's `N`, or is alone with `-n` in brackets.
- A description's value goes for all of its names, unless a long name's value is optional. Then each
  name takes just what's written on it: in `-u, -U NUM, --unified[=NUM]`, `-u` takes none and `-U`
  needs one. Such a letter has an optional value throughout the screen if a usage line writes `-u<x>`,
  `-u[x]` or `-u=x`, also at the end of a bundle. `-uKEY` doesn't count, since it looks like a bundle.
  A screen whose usage line gives any other described flag a value is refused.
- The letter of `-n, --lines [N]` or `-t, --tags [T ...]` always shares the value. It ends a bundle in
  a usage line too, so `[-nv]` there doesn't name `-v`. If `-n, --lines` and `--lines [N]` are described
  apart, it shares the value only if a usage line writes `-n [N]`.
- If an option is described twice, the first description with several values or a `[N]` counts. A long
  name that's described both with a value and without has an optional one, but for a letter the first
  description counts.
- An option with no description takes a value if it's written `--out=FILE`, or is alone with one
  word in a group or an alternative of one, as in `[-o file]` and `[--mode {a,b} | -q]`.
- In `(-m | --message) <text>`, the value goes with either name, if each is described as needing one.
- In a usage line, a value that's written on `--[no-]out` is only for `--out`. A word after it is
  that value only if `--out` is known to take one, so `[--[no-]edit FILE]` has an operand.

## Lists of values
- A list in brackets can be in its option's word, as in `--as={json,text}`. `--color=auto|never` has
  no brackets, and lists nothing.
- One word with no option in it, such as `auto|never` or `{a,b}`, lists the values of the option or the
  group of names before it. That holds in a description, and in a usage line if the option is
  described as needing a value, or is undescribed and alone with the list in brackets. After an option
  that needs a value, `a|b...` and `(a|b...)` are lists too.
- `[fast|slow]` and `[(fast|slow)]` are lists wherever an option's `[N]` could be, as in `W [a|b]` and
  `[a|b ...]`, but the first can't have a space beside a bar. In a usage line, `-n [-a|-b]` has options,
  unless `-n` is described so.
- A list holds for the value that it stands for, so `--set {a,b} VALUE` limits only the first. If it's
  the last placeholder that's written, it holds for any later values too.
- A list on a usage line holds for that line alone. The lists of one line add up, and so do those of
  an option's descriptions. With no list in either, any value will do.
- A list with a placeholder in it, such as `(auto|N)` or `{A|B}`, lets any value through, even with
  others that it adds to. But with braces and at least one comma, as in `{DEBUG,INFO}` and `{A|B,C}`, a
  word in capitals is that very value, and a placeholder needs angle brackets, as in `{auto,<n>}`.

## Reading an example
- A quote ends with its line, unless a `\` in double quotes joins the next one.
- A word such as `-3` is an option unless it follows `--`. A single `-` is an ordinary word.
- A `--` is allowed in any example, and no command can come after it. It goes where the usage line has
  one if it can, and one that isn't in brackets there is required.
- A value that an option needs can begin with a dash. The values in brackets, as in `[F ...]`, stop at
  a word that's an option. They give nothing back to operands, so in `plot -f a b out.png` all three
  words are files.
- A value in the option's own word, as in `-fa` or `--files=a`, is its only one, and `-o=x` has the
  value `=x`. The optional value of `--color[=WHEN]` has to be in that word.
- A list with no examples is refused.

## Choosing a match
- The first usage line that fits is used. Within it, choices are made from left to right, and each
  is the first that lets the rest match: the left alternative before the right, brackets used before
  left out, and another round of dots before stopping. So `[A | A B] [C]` binds two words to `A` and
  `C`. But in brackets, an alternative that's just an option, a bundle, `[options]` or `OPTION` is
  tried last, so `[[options] | B] [C]` binds one word to `B`. Within a line, placing a `--` comes
  before all that.
- Two rare shapes have answers of their own. Dots around a left alternative that needs no word:
  `([-v] | X)... [Y]` binds a lone word to `Y`. And an option that both an alternative and a group of
  options could take: `[-b | -a] (X | -a) [Y]` binds the `1` of `-a 1` to `Y`.

## The report
- An option is reported by its first long name. Names that got no word aren't listed, apart from the
  matched line's options that have a default.
- A failure counts words from the program's name. Its `expected` lists commands, operands and the
  options that a line may need, with those of an `OPTION` in the order of their descriptions. Optional
  ones are listed only in place of a wrong option.
- If the word is an ambiguous option or has a bad value, a failure says how to mend that word, provided
  that the mended option could stand there. An option that runs short is named as it was given, so
  `-s 3` gets `-s needs 2 values`.
- A value rules out the lines that refuse it, so with `get --as=(a|b)` and `put --as=(c|d)`, the
  failure of `--as=c get` is at `get`. A value that's refused by every line that could take its option
  there fails, and those lines' values are expected, in their order.
- A tab is shown as a space, and any other control character as `�`.

## Asking for help or the version
- Every tool is taken to have `--help`. It can be shortened, and takes a value only if the screen says
  so. Only a description gives it another name.
- An example that matches no line asks for help if it's just the program's name, some commands and then
  `--help`. Each command has to stand where one line has that command, and not an operand. An option
  that the line needs doesn't get in the way. The report says `asks for help`, and has no defaults.
- `--version` passes in the same way, with `asks for the version`, but only if the screen has it, and
  only with no commands. If the name `--version` needs a value, none of that option's names asks. With
  an optional value, as in `--version [N]`, they still do.
- The option's value has to be allowed by one of the lines that the commands could begin. If some of
  those have the option, only they count.
- Among other options or operands, these two pass only where a line allows them, and `[options]`
  doesn't cover a `--help` that isn't described.
- A failure is explained by the usage lines alone. So if no line has `--help`, both `tool --help x`
  and `tool --help=x` stop at `--help`, which "doesn't fit", and neither expects it.

## Markdown pages
- Pages are read in order. `-`, or no page, is standard input, which can be used only once.
- The exit code is 2 if everything is skipped. If a page can't be read, or nothing is found on any
  page, it's 2 and there's no report.
- A block is fenced by backticks or tildes. It's read if the first word after the fence is `sh`, `bash`,
  `zsh`, `shell` or `console`, in lower case, or if there's none.
- An opening fence can follow any number of list markers, which are `-`, `*`, `+`, `1.` or `1)` and a
  space or a tab. A line with a marker never closes a block.
- A block's lines lose as much indentation as its fence has. So a `\` in the middle of a word joins
  it in a list item just as it does at the margin.
- In a block with `$ ` prompts, the other lines are output. A `$` with nothing after it isn't a prompt.
  A block with none is all commands, but is ignored if a line begins with `Usage:`, in any case.
- Quotes, comments and `\` work as in a list, and a `#` also begins a comment straight after an
  operator, as in `a;# b`.
- A line that ends in `|`, `||` or `&&` is joined to the next, which may have a prompt of its own. As in
  a shell, a comment may follow that operator, and the join goes on past blank lines. No join leaves
  its block, and if the block ends after such an operator, the commands are checked as they are.
- Lines are split into commands at `|`, `||`, `&&`, `;` and `&`.
- `>|`, `<>`, `>&`, `<&` and `&>>` are redirections too. One with no target fails only in a command
  of the program's, and is named by its first character after any number. A placeholder such as
  `<ship>`, with only letters, digits and `-_./` inside, is ordinary text.
- The leading `sudo` and `NAME=value` words can come in any order. The `NAME=` can't be quoted, and
  `sudo` isn't dropped if the help screen is sudo's own.
- A command is checked if the program is then its first word. Anything else is reported only if it
  mentions the program: outside a comment, it has the name with no letter, digit, `-`, `_` or `.`
  beside it. Letters and digits can be of any script, there and in a placeholder.
- Of those that mention it, a command with another first word is skipped, and a line with an unquoted
  parenthesis, backtick or `<<` is skipped whole. Any other line with an unfinished quote or escape
  fails whole.
