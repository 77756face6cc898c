# Reviews

## 2027-01-07, at 5119655
What I tried, on the built program:
- About 240 real help screens, with each long option that they describe, and everyday examples for
  twenty of them.
- About 1,500 generated argparse screens, against argparse's own verdicts, and a screen from Click.
- 90,000 examples of up to 13 words on 3,000 random screens, against a model of my own for matching
  and for asking for help. They all agreed.
- `--help` and `--version` with values, other names and wrong commands.
- Pages with nested and stray fences, CR LF, placeholders, joins and prompts, and a full disk.
- Large inputs: 500 usage lines, 300 options, 100,000 words or examples. The slowest took 10 seconds,
  for 1,000 failures on a line of 300 options. Nothing panicked.

Every bug that I found is in reading the descriptions of options.

### Bugs, worst first
**1. The value of `--mode [fast|slow]` is bound as an operand.** Click writes every choice this way.

    Usage: t [OPTIONS] [FILES]...

    Options:
      --mode [fast|slow]  How to run.

`t --mode fast a` should bind `--mode = fast` and `FILES = a`, and `t --mode=bogus a` should fail.
README.md has `-n [N]` take the next word, and by NOTES.md `fast|slow` is a list of values that can
stand for a placeholder. The program passes both, and reports the first as `--mode` with no value and
`FILES = fast a`. With `[(fast|slow)]` or `[{fast,slow}]` it binds `fast` rightly.

**2. A wrapped example on the screen is taken for a description, and changes an option.**

    Usage: t [--force] SRC [DEST]

    Example:
      t a.txt \
        --force \
        b.txt

`t a.txt --force b.txt` is the screen's own example, and should bind `DEST = b.txt`, since nothing
gives `--force` a value. The program passes it with `--force = b.txt`, and fails the correct
`t a --force` with "--force has no value". If `--force` is described as a flag too, the wrong
`t --force=yes a` passes. And if `-v, --verbose` and `-o, --out FILE` are described, an example
whose last line is `-v --out a.txt` gets the whole screen refused: "-v already stands for another
option". README.md does say that any line which begins with an option describes it, but a `\` is
nobody's placeholder.

**3. A short text that begins with another option is read as more names.**

    Usage: t [options] FILE

      --level N  How hard to try.
      --fast     --level 1

`t --fast f` should pass, since `--fast` has no value and, as README.md asks, two spaces come before
its text. It fails with "ends too soon". The wrong `t --fast 3 f` passes, as `--level = 3`. In the same
way, `-n  --dry-run alias` makes `-n` take a value.

**4. Text that's wrapped just before an option is taken for a new description.**

    Usage: t [options] FILE

      -q, --quiet  Say less.
      -o FILE      Where to write.  It implies
                   --quiet.  Use it with care.

Only one option fits `t --qui f`, so it should pass. It fails with "--qui could be --quiet or
--quiet.". A default can be lost too. If the `-o` is instead

      --out FILE
            --quiet is implied [default: a.out]

then `t f` should report `--out = a.out (default)`, as it does if that text begins with a plain word.
It reports no default.

**5. Two real screens' names are misread.**
- grep's screen has `--color[=WHEN],` on one line and `--colour[=WHEN]` on the next. By NOTES.md two
  names for one option count as one, so `grep --colo=always a` should pass, as it does in grep. It
  fails with "--colo could be --color or --colour".
- ld's screen has `-(, --start-group  Start a group`. `--start-group` should be known, as the
  `--end-group` of `-), --end-group` is. The program says "there's no option --start-group".

### For the owner to decide
Each of these follows README.md, NOTES.md or a ticket. I tried each, and it could hurt a user.

A wrong example passes, or words are bound wrongly, with no warning:
- **A list in capitals limits nothing.** With `[--log {DEBUG,INFO}]`, `--log BOGUS` passes, since
  those are read as placeholders. argparse's screens often have such lists.
- **A fence after a list item's `-` hides later blocks too.** Its closing fence opens a block. So if
  the next block has no language, its wrong `harbor dokc a b` is never read, and the exit code can be 0.
  README.md only warns that the first block isn't seen.
- **A word that's dropped as a redirection's target can be a wrong option.** On a page,
  `harbor dock a b <host:port> --bogus` passes. So does `$ harbor dock a b \` followed by `> --bogus`.
- **Undescribed names don't share a value.** On git stash's screen, with `[(-m | --message) <message>]`,
  `git stash push f.c -m wip` passes with `<message> = f.c` and `<pathspec> = wip`.
- **Lists add up within a line.** `t (get --as=(a|b) | put --as=(c|d))` passes `t get --as=c`.
- **Click's `--count INTEGER RANGE` takes two words,** so `t --count 3 a` passes with `--count = 3 a`.

A correct example fails:
- Click's `--shout / --no-shout` gives no `--no-shout`.
- argparse's subcommands, `t [-h] {add,rm} ...`, are read as repeated commands. So `t add f.txt` fails,
  and the wrong `t add rm` passes.
- `git -h` fails, since its screen has only `[-h | --help]`, with no description.
- `--he` for `--height` is ambiguous on a screen that never mentions `--help`. NOTES.md asks about this.

## 2027-01-07, a second review, at a041aae
The code hasn't changed since the review above, whose bugs are all in descriptions. So I looked at
usage lines, at quoting and at pages. What I tried, on the built program:
- About 140 real screens, 60 of them git's, with everyday examples for 40 of them, reading what each
  word was bound to. About 70 small screens with other notations and layouts.
- About 40 pages and lists with shell syntax, comments, stray fences and text that resembles a command.
- 24,000 runs on random or damaged screens, lists and pages, with odd spaces and control characters.
  Nothing panicked or hung.
- A folder, a link, a missing page, the same page twice, and the program's own help screen.
- 3,000 options, a line of 20 MB, 200,000 fences, and nested or repeated groups. Only one shape was
  slow, a variant of README.md's third: 20 `[--[no-]x]` both before and after a command, all given,
  took 32 seconds.

### Bugs, worst first
**1. A word of a usage line is split in two, so a file is bound to half of it.** This is chown's line:

    Usage: chown [OPTION]... [OWNER][:[GROUP]] FILE...

`chown root a b` should bind `FILE = a b`, since `[OWNER][:[GROUP]]` is one word, as NOTES.md has
`NAME[:TAG]` and `[user@]host` be. It passes with `OWNER = root`, `:[GROUP] = a` and `FILE = b`, and no
warning. So does any such example with two files or more. In the same way:
- With `t [HOST]:PORT FILE...`, `t h:80 a b` passes with `:PORT = a`.
- With `t <ref>@{<n>}`, as on git reflog's screen, the correct `t HEAD@{1}` "ends too soon", and the
  wrong `t a b` passes.

**2. A bar inside one word cuts the whole line in two.**

    Usage: t [options] start|stop NAME

      -v  Say more.

`t start web` and `t -v stop web` should pass, and `t start` should fail, since the alternatives are
the two halves of the word. The program gives the opposite verdict for all three. apt-get's screen is
written this way, and so is flock's, with `<file>|<directory> <command> [<argument>...]`. There the
correct `flock -x lock echo hi` fails at `echo`, and `flock lock`, which flock refuses, passes. A test
in src/help.tests has a bar mean the same with or without spaces, but no document says so.

**3. Quotes inside `"$(…)"` split a word.** With sample/help.txt, in a list or on a page:

    harbor move "$(date "+%F %T")" 3 4
    harbor move "$(date "+%F %T")" 3

README.md has examples "quoted as for a shell", and to a shell that's one word. So the first should
pass and the second fail, or a page could skip both. The first fails at `4`. The second, which lacks
`<y>`, passes with `<ship> = '$(date +%F'` and `<x> = '%T)'`. On a page, `"$(jq -r ".a|.b" f)"` is cut
at its bar. Less seriously, `harbor move $'\0' 3 4` fails with "an unfinished quote or escape", though
both are finished.

**4. A usage line after an `or` with no colon is dropped in silence.** This is the layout of xxd's screen:

    Usage: t FILE
        or
           t -r A B

`t -r a b` should pass, since by README.md the usage lines go on up to a blank line, a description or
a sentence. It fails with "there's no option -r". So it does if the second line is `   or  t -r A B`.

**5. The `\` that wraps a usage line is taken for a command.**

    Usage: t [-a] \
             FILE

`t -a f` should pass. It fails with "expected: \", as does every correct example of the line.

**6. `[-v/--verbose]` makes up options.** With `Usage: t [-v/--verbose] X`, the wrong `t -rose x` passes
with the flags `-r`, `-o`, `-s` and `-e`, even if `-v, --verbose` is described. If it isn't,
`t --verbose x` gets "there's no option --verbose", and `-/` and `--` are listed as allowed options.
The word should be read as two names, or the screen refused.

### For the owner to decide
Each of these follows README.md, NOTES.md or a ticket, or could fairly be wanted. I tried each, and it
could hurt a user.

A wrong example passes, or words are bound wrongly, with no warning:
- **An earlier line wins over the line that has the `--`.** On git's screens, `git checkout -- f.c`
  binds `<branch> = f.c`, though the next line ends in `-- <file>...`. `git reset --hard -- f.c`, which
  git refuses, passes with `<commit> = f.c`. NOTES.md's "Placing a `--` comes before all that" can be
  read as ruling this out, but seems to be about one line.
- **A bar with spaces, outside brackets, leaves the command behind.** On git rebase's screen, with
  `git rebase --continue | --abort`, `git rebase --abort` fails and `git --abort` passes.
- **Dots between two names repeat the first.** With git range-diff's `<old-tip>...<new-tip>`,
  `git range-diff a...b` fails, and `git range-diff a b c d e` passes.
- **clap's `<--json|--yaml> <FILE>` is two operands.** `t --json f` fails, and `t a f` passes.
- **An undescribed option outside brackets is a flag.** With `t -o OUT FILE`, `t f -o out` binds `OUT = f`.
- **The `-m` of `python -m tool` can be the tool's own.** If `-m MODE` is described, `python -m other f` passes.
- **A default can contradict the example.** With `--[no-]color  Color [default: on]`, `t --no-color f`
  reports both `--no-color` and `--color = on (default)`.

A page's wrong command goes unread, and the exit code can be 0:
- **A space after a `\`.** `harbor dock a b \ ` passes with `<berth> = ' '`, and a `--bogus` on the next
  line is passed over.
- **A quote of several lines, in a block with prompts.** After `$ echo '{`, the line
  `}' | harbor dokc a b` is taken for output.
- **A block that's commented out,** if `<!--` and `-->` are on its fences' lines. Its closing fence opens
  a block, which hides the next real one.

Every correct example of a line fails:
- Descriptions that follow `Usage: t [options] FILE` with no blank line, and are indented by a tab, are
  joined to that line. So is a remark, as in `t add <x>    Add a thing`. Their words become commands.
- A redirection in a usage line, as in `t FILE > OUT`, needs a command `>`, which a page then drops
  from `t a > b`. `t < FILE` gets the screen refused.
- A placeholder with a lower-case letter, such as `if=FILE` or `KEY=value`, is a command.
