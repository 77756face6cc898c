# Reviews

## 2027-01-07, at 5119655
What I tried, on the built program:
- About 240 real help screens, with each long option that they describe, and everyday examples for
  twenty of them.
- About 1,500 generated argparse screens, against argparse's own verdicts, and a screen from Click.
- 90,000 examples of up to 13 words on 3,000 random screens, against a model of my own for matching
  and for asking for help. They all agreed.
- `--help` and `--version` with values, other names and wrong commands.
- Pages with nested and stray fences, CR LF, placeholders, joins and prompts, and a full disk.
- Large inputs: 500 usage lines, 300 options, 100,000 words or examples. The slowest took 10 seconds,
  for 1,000 failures on a line of 300 options. Nothing panicked.

Every bug that I found is in reading the descriptions of options.

### Bugs, worst first
**1. The value of `--mode [fast|slow]` is bound as an operand.** Click writes every choice this way.

    Usage: t [OPTIONS] [FILES]...

    Options:
      --mode [fast|slow]  How to run.

`t --mode fast a` should bind `--mode = fast` and `FILES = a`, and `t --mode=bogus a` should fail.
README.md has `-n [N]` take the next word, and by NOTES.md `fast|slow` is a list of values that can
stand for a placeholder. The program passes both, and reports the first as `--mode` with no value and
`FILES = fast a`. With `[(fast|slow)]` or `[{fast,slow}]` it binds `fast` rightly.

**2. A wrapped example on the screen is taken for a description, and changes an option.**

    Usage: t [--force] SRC [DEST]

    Example:
      t a.txt \
        --force \
        b.txt

`t a.txt --force b.txt` is the screen's own example, and should bind `DEST = b.txt`, since nothing
gives `--force` a value. The program passes it with `--force = b.txt`, and fails the correct
`t a --force` with "--force has no value". If `--force` is described as a flag too, the wrong
`t --force=yes a` passes. And if `-v, --verbose` and `-o, --out FILE` are described, an example
whose last line is `-v --out a.txt` gets the whole screen refused: "-v already stands for another
option". README.md does say that any line which begins with an option describes it, but a `\` is
nobody's placeholder.

**3. A short text that begins with another option is read as more names.**

    Usage: t [options] FILE

      --level N  How hard to try.
      --fast     --level 1

`t --fast f` should pass, since `--fast` has no value and, as README.md asks, two spaces come before
its text. It fails with "ends too soon". The wrong `t --fast 3 f` passes, as `--level = 3`. In the same
way, `-n  --dry-run alias` makes `-n` take a value.

**4. Text that's wrapped just before an option is taken for a new description.**

    Usage: t [options] FILE

      -q, --quiet  Say less.
      -o FILE      Where to write.  It implies
                   --quiet.  Use it with care.

Only one option fits `t --qui f`, so it should pass. It fails with "--qui could be --quiet or
--quiet.". A default can be lost too. If the `-o` is instead

      --out FILE
            --quiet is implied [default: a.out]

then `t f` should report `--out = a.out (default)`, as it does if that text begins with a plain word.
It reports no default.

**5. Two real screens' names are misread.**
- grep's screen has `--color[=WHEN],` on one line and `--colour[=WHEN]` on the next. By NOTES.md two
  names for one option count as one, so `grep --colo=always a` should pass, as it does in grep. It
  fails with "--colo could be --color or --colour".
- ld's screen has `-(, --start-group  Start a group`. `--start-group` should be known, as the
  `--end-group` of `-), --end-group` is. The program says "there's no option --start-group".

### For the owner to decide
Each of these follows README.md, NOTES.md or a ticket. I tried each, and it could hurt a user.

A wrong example passes, or words are bound wrongly, with no warning:
- **A list in capitals limits nothing.** With `[--log {DEBUG,INFO}]`, `--log BOGUS` passes, since
  those are read as placeholders. argparse's screens often have such lists.
- **A fence after a list item's `-` hides later blocks too.** Its closing fence opens a block. So if
  the next block has no language, its wrong `harbor dokc a b` is never read, and the exit code can be 0.
  README.md only warns that the first block isn't seen.
- **A word that's dropped as a redirection's target can be a wrong option.** On a page,
  `harbor dock a b <host:port> --bogus` passes. So does `$ harbor dock a b \` followed by `> --bogus`.
- **Undescribed names don't share a value.** On git stash's screen, with `[(-m | --message) <message>]`,
  `git stash push f.c -m wip` passes with `<message> = f.c` and `<pathspec> = wip`.
- **Lists add up within a line.** `t (get --as=(a|b) | put --as=(c|d))` passes `t get --as=c`.
- **Click's `--count INTEGER RANGE` takes two words,** so `t --count 3 a` passes with `--count = 3 a`.

A correct example fails:
- Click's `--shout / --no-shout` gives no `--no-shout`.
- argparse's subcommands, `t [-h] {add,rm} ...`, are read as repeated commands. So `t add f.txt` fails,
  and the wrong `t add rm` passes.
- `git -h` fails, since its screen has only `[-h | --help]`, with no description.
- `--he` for `--height` is ambiguous on a screen that never mentions `--help`. NOTES.md asks about this.
