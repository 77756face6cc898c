// These tests run the real main on a simulated machine. Those here are about the command line and
// its files. The rest are in cases/, with a file for each subject, and use the helpers below.
import server/scenarios { CommandResult, run_command, start_command, write_file }

pub const harbor: [u8] = embed "../sample/help.txt"

pub fn with_tool(scene: fn()) {
  scenarios.run(main, autostart: false, () => {
    write_file("harbor", harbor)
    write_file("one", "harbor --version")
    scene()
  })
}

// The lines that are printed about one example, between its heading and the summary.
pub fn details(example: Str, screen: [u8] = harbor) -> List<Text> {
  write_file("help", screen)
  lines = run_command("help", input: example).stdout.lines().map(line => "{line.trim_prefix("  ")}")
  lines[1..lines.size - 2].list()
}

pub fn expect_report(screen: Str, input: Str, expected: CommandResult) {
  with_tool(() => {
    write_file("help", screen)
    expect run_command("help", input) == expected
  })
}

pub fn refusal(message: Str) -> CommandResult {
  CommandResult { exit_code: 2, stderr: "usage-check: {message}\n" }
}

test "a whole report" with scenarios {
  expected = """
    ok line 1: harbor dock -vflday.log Ada 'Mary Rose' -- -7
      usage: harbor dock [options] <ship>... <berth>
      dock
      --verbose
      --force
      --log = day.log
      <ship> = Ada 'Mary Rose'
      <berth> = -7

    FAIL line 3: harbor --version > out
      a shell would act on its >: quote that, or leave it out

    2 examples: 1 ok, 1 failed

    """
  input = "$ harbor dock -vflday.log Ada 'Mary Rose' -- -7\n\nharbor --version > out\n"
  with_tool(() => {
    expect run_command("harbor", input) == CommandResult { exit_code: 1, stdout: expected }
  })
}

test "a default is shown only if its option is left out, and the line has it" with scenarios {
  with_tool(() => {
    expect details("harbor move Ada 1 2").last() == "--speed = 10 (default)"
    expect details("harbor --sp 20 move Ada 1 2")[1..]
      == ["--speed = 20", "move", "<ship> = Ada", "<x> = 1", "<y> = 2"]
    expect details("./harbor --vers") == ["usage: harbor --version", "--version"]
  })
}

test "repeats are counted or listed" with scenarios {
  with_tool(() => {
    expect details("cc -vv -Ia -v -I ''", "Usage: cc [-v]... [-I DIR]...")[1..]
      == ["-v (3 times)", "-I = a ''"]
  })
}

test "the first line that fits is used" with scenarios {
  with_tool(() => {
    screen = "Usage: t init\n       t <file>"
    expect details("t init", screen) == ["usage: t init", "init"]
    expect details("t -- init", screen) == ["usage: t <file>", "<file> = init"]
  })
}

test "a failure points at the furthest word, and says what was expected" with scenarios {
  with_tool(() => {
    expect details("harbor buoy set '浮 1' --moored --drift") == [
      "harbor buoy set '浮 1' --moored --drift",
      "                                ^^^^^^^",
      "stopped at word 6: --drifting doesn't fit with the words before it",
      "expected: the end of the example",
      "closest usage: harbor buoy (set | remove) <name> [--moored | --drifting]",
    ]
    expect details("harbor") == [
      "harbor",
      "       ^",
      "stopped after word 1: the example ends too soon",
      "expected: dock, move, buoy or --version",
    ]
  })
}

table Failing | example: Str           | stopped: Str                                       | expected: Str {
  program     | "ship dock a b"        | "at word 1: this isn't the program's name"         | "harbor"
  command     | "harbor buoy sink x"   | "at word 3: sink doesn't fit here"                 | "set or remove"
  too_few     | "harbor dock Ada"      | "after word 3: the example ends too soon"          | "<ship> or <berth>"
  too_many    | "harbor move a 1 2 3"  | "at word 6: 3 doesn't fit here"                    | "the end of the example"
  unknown     | "harbor move -s 1 -z"  | "at word 5: there's no option -z"                  | "<ship>"
  earlier     | "harbor sail -z"       | "at word 2: sail doesn't fit here"                 | "dock, move, buoy or --version"
  no_value    | "harbor dock a b -vl"  | "at word 5: -l has no value"                       | "a value after -l"
  value       | "harbor dock --fo=1"   | "at word 3: --force takes no value"                | "--force by itself"
  ambiguous   | "harbor --ver"         | "at word 2: --ver could be --verbose or --version" | "enough of the name to fit just one option"
  dashes      | "harbor buoy -- set x" | "at word 3: only operands can follow --, and something else is still needed" | "set or remove"
}

test "each kind of failure" with scenarios {
  with_tool(() => {
    for case in Failing.all {
      expect details(case.example)[2..4] == ["stopped {case.stopped}", "expected: {case.expected}"]
    }
  })
}

test "a value has to be one of those that are listed" with scenarios {
  screen = each(
    "Usage: t [--as=(json|text)]\n\n-a, --as=FORMAT",
    "Usage: t [-a (json | text)]\n\n-a, --as=FORMAT",
    "Usage: t [(-a | --as) (json | text)]\n\n-a, --as=FORMAT",
    "Usage: t [-a \{json,text}]\n\n-a \{json,text}, --as \{json,text}  How",
    "Usage: t [options]\n\n-a, --as=\{json|text}",
  )
  with_tool(() => {
    expect details("t -ajson", screen)[1..] == ["--as = json"]
    expect details("t -axml", screen)[2..4]
      == ["stopped at word 2: -a can't be xml", "expected: json or text"]
    expect details("t --as xml", screen)[2] == "stopped at word 3: --as can't be xml"
  })
}

test "a list with a placeholder in it allows any value" with scenarios {
  with_tool(() => {
    expect details("t --jobs=4", "Usage: t --jobs=(auto|N)")[1] == "--jobs = 4"
  })
}

test "a list with a placeholder allows any value, even if another list has none" with scenarios {
  with_tool(() => {
    screen = "Usage: t check --jobs=(1|2)\n       t build --jobs=(auto|N)"
    expect details("t build --jobs=auto", screen)[1..] == ["build", "--jobs = auto"]
  })
}

test "optional options are listed only in place of a wrong option" with scenarios {
  with_tool(() => {
    screen = "Usage: t [-a] [-b] [-c] --out=F X"
    expect details("t x", screen)[3..] == ["expected: --out", "closest usage: {screen[7..]}"]
    expect details("t -aa", screen)[3..5] == ["expected: X or --out", "also allowed: -b or -c"]
  })
}

test "a bare OPTION... needs at least one of the described options" with scenarios {
  screen = """
    Usage: cut OPTION... [FILE]...

      -d, --delimiter=DELIM  Split at DELIM.
      -f, --fields=LIST      Keep these fields.
      -s, --only-delimited   Skip other lines.
    """
  expected = """
    ok line 1: cut -d: -f1 /etc/passwd
      usage: cut OPTION... [FILE]...
      --delimiter = :
      --fields = 1
      FILE = /etc/passwd

    ok line 2: cut a -f 1 --fi 3 b
      usage: cut OPTION... [FILE]...
      FILE = a b
      --fields = 1 3

    FAIL line 3: cut a
      cut a
            ^
      stopped after word 2: the example ends too soon
      expected: FILE, --delimiter, --fields or --only-delimited
      closest usage: cut OPTION... [FILE]...

    3 examples: 2 ok, 1 failed

    """
  input = "cut -d: -f1 /etc/passwd\ncut a -f 1 --fi 3 b\ncut a\n"
  expect_report(screen, input, CommandResult { exit_code: 1, stdout: expected })
}

test "a bare OPTION with no dots allows each option once" with scenarios {
  screen = """
    Usage: sleep NUMBER...
      or:  sleep OPTION

          --help     Show this.
          --version  Show the version.
    """
  expected = """
    ok line 1: sleep --vers
      usage: sleep OPTION
      --version

    ok line 2: sleep --help --version
      usage: sleep OPTION
      --help
      --version

    ok line 3: sleep 5
      usage: sleep NUMBER...
      NUMBER = 5

    FAIL line 4: sleep --help --help
      sleep --help --help
                   ^^^^^^
      stopped at word 3: --help doesn't fit with the words before it
      expected: --version or the end of the example
      closest usage: sleep OPTION

    4 examples: 3 ok, 1 failed

    """
  input = "sleep --vers\nsleep --help --version\nsleep 5\nsleep --help --help\n"
  expect_report(screen, input, CommandResult { exit_code: 1, stdout: expected })
}

test "OPTION is an operand if it has no option to cover" with scenarios {
  screen = """
    Usage:
      conf get OPTION
      conf set <option> [-o OPTION]
      conf options

      -o OPTION  Pass it on.
    """
  expected = """
    ok line 1: conf get colour
      usage: conf get OPTION
      get
      OPTION = colour

    ok line 2: conf set width -o quiet
      usage: conf set <option> [-o OPTION]
      set
      <option> = width
      -o = quiet

    ok line 3: conf options
      usage: conf options
      options

    3 examples: 3 ok, 0 failed

    """
  input = "conf get colour\nconf set width -o quiet\nconf options\n"
  expect_report(screen, input, CommandResult { exit_code: 0, stdout: expected })
}

test "a missing OPTION is asked for in the order of the descriptions" with scenarios {
  screen = "Usage: t OPTION X\n       t --help\n\n-z  Last [default: 1]\n--help\n-a, --all"
  with_tool(() => {
    expect details(each("t x", "t x --", "t x -q"), screen)[3] == "expected: -z or --all"
    expect details("t", "Usage: t OPTION\n\n-z be last\n-a  All")[3] == "expected: -z or -a"
  })
}

test "beside an optional value, each name takes just what's written on it" with scenarios {
  screen = """
    Usage: diff [OPTION]... FILE1 FILE2

      -u, -U NUM, --unified[=NUM]  Show lines of context.
      -q, --brief                  Say only whether they differ.
      -o, --out=FILE               Write there.
    """
  expected = """
    ok line 1: diff -u a b
      usage: diff [OPTION]... FILE1 FILE2
      --unified
      FILE1 = a
      FILE2 = b

    ok line 2: diff -uq a b
      usage: diff [OPTION]... FILE1 FILE2
      --unified
      --brief
      FILE1 = a
      FILE2 = b

    ok line 3: diff -U 3 a b
      usage: diff [OPTION]... FILE1 FILE2
      --unified = 3
      FILE1 = a
      FILE2 = b

    ok line 4: diff --uni=5 -o c a b
      usage: diff [OPTION]... FILE1 FILE2
      --unified = 5
      --out = c
      FILE1 = a
      FILE2 = b

    4 examples: 4 ok, 0 failed

    """
  input = "diff -u a b\ndiff -uq a b\ndiff -U 3 a b\ndiff --uni=5 -o c a b\n"
  expect_report(screen, input, CommandResult { exit_code: 0, stdout: expected })
}

test "diff's -u leaves a file name alone, and its -U needs a value" with scenarios {
  screen = """
    Usage: diff [OPTION]... FILE1 FILE2

      -u, -U NUM, --unified[=NUM]  Show lines of context.
      -q, --brief                  Say only whether they differ.
      -o, --out=FILE               Write there.
    """
  expected = """
    FAIL line 1: diff -u a
      diff -u a
                ^
      stopped after word 3: the example ends too soon
      expected: FILE2
      closest usage: diff [OPTION]... FILE1 FILE2

    FAIL line 2: diff a b -U
      diff a b -U
               ^^
      stopped at word 4: -U has no value
      expected: a value after -U
      closest usage: diff [OPTION]... FILE1 FILE2

    2 examples: 0 ok, 2 failed

    """
  input = "diff -u a\ndiff a b -U\n"
  expect_report(screen, input, CommandResult { exit_code: 1, stdout: expected })
}

test "a usage line can give a letter its long name's optional value" with scenarios {
  screen = """
    usage: git cherry-pick [-x] [-S[<keyid>]] [-u<mode>] [-F] <commit>...

        -x                    append commit name
        -S, --gpg-sign[=<key-id>]
                              GPG sign commit
        -u, --untracked-files[=<mode>]
                              show untracked files
        -F, --classify[=<when>]
                              mark each kind
    """
  expected = """
    ok line 1: git cherry-pick -xS1A2B abc
      usage: git cherry-pick [-x] [-S[<keyid>]] [-u<mode>] [-F] <commit>...
      cherry-pick
      -x
      --gpg-sign = 1A2B
      <commit> = abc

    ok line 2: git cherry-pick -S abc def
      usage: git cherry-pick [-x] [-S[<keyid>]] [-u<mode>] [-F] <commit>...
      cherry-pick
      --gpg-sign
      <commit> = abc def

    ok line 3: git cherry-pick -uno -Fx abc
      usage: git cherry-pick [-x] [-S[<keyid>]] [-u<mode>] [-F] <commit>...
      cherry-pick
      --untracked-files = no
      --classify
      -x
      <commit> = abc

    ok line 4: git cherry-pick -u abc
      usage: git cherry-pick [-x] [-S[<keyid>]] [-u<mode>] [-F] <commit>...
      cherry-pick
      --untracked-files
      <commit> = abc

    4 examples: 4 ok, 0 failed

    """
  input = "git cherry-pick -xS1A2B abc\ngit cherry-pick -S abc def\ngit cherry-pick -uno -Fx abc\ngit cherry-pick -u abc\n"
  expect_report(screen, input, CommandResult { exit_code: 0, stdout: expected })
}

test "a usage line can't give a value to any other flag" with scenarios {
  screen =
    "usage: git cherry-pick [-S[<keyid>]] <commit>...\n\n    -S, --gpg-sign        GPG sign commit"
  expected = refusal("help:1: -S has a value here, but not in its description")
  expect_report(screen, "git cherry-pick abc\n", expected)
}

test "chmod's list of modes is one word, and leaves the files alone" with scenarios {
  screen = "Usage: chmod [OPTION]... MODE[,MODE]... FILE..."
  with_tool(() => {
    expect details("chmod u+x,g-w a b", screen)[1..] == ["MODE[,MODE]... = u+x,g-w", "FILE = a b"]
  })
}

test "git's way to write one value after several names" with scenarios {
  screen = "usage: git stash [(-m | --message) <message>] [<path>]\n\n  -m, --message <message>"
  with_tool(() => {
    expect details("git stash -m hi", screen)[1..] == ["stash", "--message = hi"]
    expect details("git stash -m hi f", screen)[1..] == ["stash", "--message = hi", "<path> = f"]
  })
}

test "a bad value isn't blamed when its option doesn't fit either" with scenarios {
  screen = "Usage: t go [--as=(json|text)]\n       t stop"
  with_tool(() => {
    expect details("t stop --as xml", screen)[2..4] == [
      "stopped at word 3: --as doesn't fit with the words before it",
      "expected: the end of the example",
    ]
  })
}

test "a name that can't be read doesn't hide the rest of its description" with scenarios {
  screen = """
    Usage: t [options] [FILE]...

      -COLUMN, --columns=COLUMN     Write that many columns.
      --color                       Use color.
      -m, --[no-]message <message>  Say this.
      --sort (name|-name)           Sort up or down.
    """
  with_tool(() => {
    expect details("t --col", screen)[2] == "stopped at word 2: --col could be --columns or --color"
    expect details("t -m hi a", screen)[1..] == ["--message = hi", "FILE = a"]
    expect details("t --sort -name a", screen)[1..] == ["--sort = -name", "FILE = a"]
  })
}

test "a wrapped line counts even if it isn't indented past the program's name" with scenarios {
  screen = "Usage: copy [-r]\n    SOURCE TARGET\n       copy --help"
  with_tool(() => {
    expect details("copy a b", screen)[1..] == ["SOURCE = a", "TARGET = b"]
    expect details("copy --help", screen) == ["usage: copy --help", "--help"]
    expect details("copy", screen).has("stopped after word 1: the example ends too soon")
  })
}

test "the word Usage in a description doesn't begin a usage line" with scenarios {
  screen = """
    Usage: t [options]

      --filter=PAIR  What to show.
                     Usage: --filter key=value [default: all]
    """
  with_tool(() => {
    expect details("t", screen)[1..] == ["--filter = all (default)"]
  })
}

test "a usage line that nothing can match is called that" with scenarios {
  with_tool(() => {
    expect details("t -- go", "Usage: t -- go")[3]
      == "expected: nothing, since no example can match these usage lines"
  })
}

test "an example with an open quote fails" with scenarios {
  expected =
    "FAIL line 1: t 'a\n  it has an unfinished quote or escape\n\n1 example: 0 ok, 1 failed\n"
  expect_report("Usage: t [X]", "t 'a", CommandResult { exit_code: 1, stdout: expected })
}

test "control characters don't reach the terminal" with scenarios {
  with_tool(() => {
    expect details(`t $'\x1b[2J'`, "\u{feff}Usage: t X").last() == "X = '\u{fffd}[2J'"
  })
}

test "either input can be standard input" with scenarios {
  with_tool(() => {
    from_files = run_command("harbor one")
    expect from_files.exit_code == 0
    expect run_command("- one", input: harbor) == from_files
    expect run_command("harbor -", input: "harbor --version") == from_files
    expect run_command("-") == refusal("HELP and EXAMPLES can't both be standard input")
  })
}

test "inputs that can't be used" with scenarios {
  with_tool(() => {
    expect run_command("x one") == refusal("x: no such file or folder")
    expect run_command("one one") == refusal("one: found no usage line after a \"Usage:\"")
    expect run_command("- one", input: "\nUsage: t [a")
      == refusal("standard input:2: a [ is never closed")
    expect run_command("harbor", input: "# none") == refusal("standard input: found no examples")
    expect run_command("harbor", input: [0xff]) == refusal("standard input: it isn't UTF-8")
  })
}

test "a reader that goes away ends the tool with 141" with scenarios {
  with_tool(() => {
    process = start_command("harbor one")
    process.close_output()
    expect process.wait_for_exit(1m) == 141
  })
}

test "git's --[no-]edit in a usage line" with scenarios {
  screen = """
    usage: git revert [--[no-]edit] [-n] <commit>...

        -n, --no-commit       don't automatically commit
        -e, --edit            edit the commit message
    """
  input = """
    git revert --no-edit HEAD
    git revert -ne a b
    git revert --edit --no-edit a
    """
  expected = """
    ok line 1: git revert --no-edit HEAD
      usage: git revert [--[no-]edit] [-n] <commit>...
      revert
      --no-edit
      <commit> = HEAD

    ok line 2: git revert -ne a b
      usage: git revert [--[no-]edit] [-n] <commit>...
      revert
      --no-commit
      --edit
      <commit> = a b

    FAIL line 3: git revert --edit --no-edit a
      git revert --edit --no-edit a
                        ^^^^^^^^^
      stopped at word 4: --no-edit doesn't fit with the words before it
      expected: <commit>
      also allowed: --no-commit
      closest usage: git revert [--[no-]edit] [-n] <commit>...

    3 examples: 2 ok, 1 failed

    """
  expect_report(screen, input, CommandResult { exit_code: 1, stdout: expected })
}

test "a --no- name that's described beside its opposite" with scenarios {
  screen = """
    usage: paint [--color | --no-color] [-q] OUT

    options:
      --color, --no-color  Whether to use color.
      -q                   Say less.
    """
  input = """
    paint --no-color a
    paint --col a
    paint a --color --no-color
    """
  expected = """
    ok line 1: paint --no-color a
      usage: paint [--color | --no-color] [-q] OUT
      --no-color
      OUT = a

    ok line 2: paint --col a
      usage: paint [--color | --no-color] [-q] OUT
      --color
      OUT = a

    FAIL line 3: paint a --color --no-color
      paint a --color --no-color
                      ^^^^^^^^^^
      stopped at word 4: --no-color doesn't fit with the words before it
      expected: the end of the example
      also allowed: -q
      closest usage: paint [--color | --no-color] [-q] OUT

    3 examples: 2 ok, 1 failed

    """
  expect_report(screen, input, CommandResult { exit_code: 1, stdout: expected })
}

test "one line's listed values don't go for another" with scenarios {
  screen = """
    Usage:
      t get --as=(json|text)
      t put --as=(xml|csv)
    """
  input = """
    t put --as xml
    t get --as=xml
    t --as=xml get
    t --as pdf get
    """
  expected = """
    ok line 1: t put --as xml
      usage: t put --as=(xml|csv)
      put
      --as = xml

    FAIL line 2: t get --as=xml
      t get '--as=xml'
            ^^^^^^^^^^
      stopped at word 3: --as can't be xml
      expected: json or text
      closest usage: t get --as=(json|text)

    FAIL line 3: t --as=xml get
      t '--as=xml' get
                   ^^^
      stopped at word 3: get doesn't fit here
      expected: put
      closest usage: t put --as=(xml|csv)

    FAIL line 4: t --as pdf get
      t --as pdf get
             ^^^
      stopped at word 3: --as can't be pdf
      expected: json, text, xml or csv

    4 examples: 1 ok, 3 failed

    """
  expect_report(screen, input, CommandResult { exit_code: 1, stdout: expected })
}

test "a line with no list has the description's, or allows any value" with scenarios {
  screen = """
    Usage:
      t get --as=(json|text) [--to=(a|b)]
      t put --as=FMT
      t send --to=PLACE

      --to=(a|b|c)  Where it goes.
    """
  input = """
    t put --as=xml
    t send --to c
    t send --to d
    t get --as json --to c
    """
  expected = """
    ok line 1: t put --as=xml
      usage: t put --as=FMT
      put
      --as = xml

    ok line 2: t send --to c
      usage: t send --to=PLACE
      send
      --to = c

    FAIL line 3: t send --to d
      t send --to d
                  ^
      stopped at word 4: --to can't be d
      expected: a, b or c
      closest usage: t send --to=PLACE

    FAIL line 4: t get --as json --to c
      t get --as json --to c
                           ^
      stopped at word 6: --to can't be c
      expected: a or b
      closest usage: t get --as=(json|text) [--to=(a|b)]

    4 examples: 2 ok, 2 failed

    """
  expect_report(screen, input, CommandResult { exit_code: 1, stdout: expected })
}

test "one word lists the values of the option before it" with scenarios {
  screen = """
    Usage: t [--color auto|never] [--mode \{a,b}] [--log on|off] FILE

      --log STATE  Whether to log.
    """
  input = """
    t x --mode=a --color never --log off
    t never x
    t --color bogus x
    t x --log 1
    """
  expected = """
    ok line 1: t x --mode=a --color never --log off
      usage: t [--color auto|never] [--mode \{a,b}] [--log on|off] FILE
      FILE = x
      --mode = a
      --color = never
      --log = off

    FAIL line 2: t never x
      t never x
              ^
      stopped at word 3: x doesn't fit here
      expected: the end of the example
      closest usage: t [--color auto|never] [--mode \{a,b}] [--log on|off] FILE

    FAIL line 3: t --color bogus x
      t --color bogus x
                ^^^^^
      stopped at word 3: --color can't be bogus
      expected: auto or never
      closest usage: t [--color auto|never] [--mode \{a,b}] [--log on|off] FILE

    FAIL line 4: t x --log 1
      t x --log 1
                ^
      stopped at word 4: --log can't be 1
      expected: on or off
      closest usage: t [--color auto|never] [--mode \{a,b}] [--log on|off] FILE

    4 examples: 1 ok, 3 failed

    """
  expect_report(screen, input, CommandResult { exit_code: 1, stdout: expected })
}

test "words that only look like an option's values" with scenarios {
  screen = """
    Usage: t [-t dsa | rsa] [--point X Y] [--color[=WHEN]] [FILE]

      --color[=WHEN]  When to use color.
    """
  input = """
    t -t ed --point 1 2
    t --color x
    """
  expected = """
    ok line 1: t -t ed --point 1 2
      usage: t [-t dsa | rsa] [--point X Y] [--color[=WHEN]] [FILE]
      -t = ed
      --point
      X = 1
      Y = 2

    ok line 2: t --color x
      usage: t [-t dsa | rsa] [--point X Y] [--color[=WHEN]] [FILE]
      --color
      FILE = x

    2 examples: 2 ok, 0 failed

    """
  expect_report(screen, input, CommandResult { exit_code: 0, stdout: expected })
}

test "an option takes all the words that its description gives it" with scenarios {
  screen = """
    usage: plot [-h] [--size W H] [-f F [F ...]] [--tags [T ...]] [-n [N]] OUT

    positional arguments:
      OUT

    options:
      -h, --help            show this help message and exit
      --size W H            The size.
      -f F [F ...], --files F [F ...]
                            What to read.
      --tags [T ...]        Labels.
      -n [N]                How many.
    """
  input = """
    plot out.png --size 3 -4
    plot out.png -f a - b --tags -n
    plot --tags x y -n 5 out.png
    plot -f a b -- -o.png
    plot --files=a out.png
    plot -hfa out.png
    """
  expected = """
    ok line 1: plot out.png --size 3 -4
      usage: plot [-h] [--size W H] [-f F [F ...]] [--tags [T ...]] [-n [N]] OUT
      OUT = out.png
      --size = 3 -4

    ok line 2: plot out.png -f a - b --tags -n
      usage: plot [-h] [--size W H] [-f F [F ...]] [--tags [T ...]] [-n [N]] OUT
      OUT = out.png
      --files = a - b
      --tags
      -n

    ok line 3: plot --tags x y -n 5 out.png
      usage: plot [-h] [--size W H] [-f F [F ...]] [--tags [T ...]] [-n [N]] OUT
      --tags = x y
      -n = 5
      OUT = out.png

    ok line 4: plot -f a b -- -o.png
      usage: plot [-h] [--size W H] [-f F [F ...]] [--tags [T ...]] [-n [N]] OUT
      --files = a b
      OUT = -o.png

    ok line 5: plot --files=a out.png
      usage: plot [-h] [--size W H] [-f F [F ...]] [--tags [T ...]] [-n [N]] OUT
      --files = a
      OUT = out.png

    ok line 6: plot -hfa out.png
      usage: plot [-h] [--size W H] [-f F [F ...]] [--tags [T ...]] [-n [N]] OUT
      --help
      --files = a
      OUT = out.png

    6 examples: 6 ok, 0 failed

    """
  expect_report(screen, input, CommandResult { exit_code: 0, stdout: expected })
}

test "an option's values aren't given back, and can run short" with scenarios {
  screen = """
    usage: plot [-h] [--size W H] [-f F [F ...]] [--tags [T ...]] [-n [N]] OUT

    positional arguments:
      OUT

    options:
      -h, --help            show this help message and exit
      --size W H            The size.
      -f F [F ...], --files F [F ...]
                            What to read.
      --tags [T ...]        Labels.
      -n [N]                How many.
    """
  input = """
    plot -f a b out.png
    plot -n 5
    plot out.png --size 3
    plot --size 3 -- 4 out.png
    plot --size=3 4 out.png
    plot out.png -f
    """
  expected = """
    FAIL line 1: plot -f a b out.png
      plot -f a b out.png
                          ^
      stopped after word 5: the example ends too soon, among the values of --files
      expected: OUT
      closest usage: plot [-h] [--size W H] [-f F [F ...]] [--tags [T ...]] [-n [N]] OUT

    FAIL line 2: plot -n 5
      plot -n 5
                ^
      stopped after word 3: the example ends too soon
      expected: OUT
      closest usage: plot [-h] [--size W H] [-f F [F ...]] [--tags [T ...]] [-n [N]] OUT

    FAIL line 3: plot out.png --size 3
      plot out.png --size 3
                   ^^^^^^
      stopped at word 3: --size needs 2 values
      expected: 2 values after --size
      closest usage: plot [-h] [--size W H] [-f F [F ...]] [--tags [T ...]] [-n [N]] OUT

    FAIL line 4: plot --size 3 -- 4 out.png
      plot --size 3 -- 4 out.png
           ^^^^^^
      stopped at word 2: --size needs 2 values
      expected: 2 values after --size
      closest usage: plot [-h] [--size W H] [-f F [F ...]] [--tags [T ...]] [-n [N]] OUT

    FAIL line 5: plot --size=3 4 out.png
      plot '--size=3' 4 out.png
           ^^^^^^^^^^
      stopped at word 2: --size needs 2 values
      expected: 2 values after --size
      closest usage: plot [-h] [--size W H] [-f F [F ...]] [--tags [T ...]] [-n [N]] OUT

    FAIL line 6: plot out.png -f
      plot out.png -f
                   ^^
      stopped at word 3: -f has no value
      expected: a value after -f
      closest usage: plot [-h] [--size W H] [-f F [F ...]] [--tags [T ...]] [-n [N]] OUT

    6 examples: 0 ok, 6 failed

    """
  expect_report(screen, input, CommandResult { exit_code: 1, stdout: expected })
}

test "the -n of -n, --lines [N] shares its value" with scenarios {
  screen = "Usage: show [options] FILE\n\n  -n, --lines [N]  How many lines.\n"
  expected = """
    ok line 1: show -n 5 notes.txt
      usage: show [options] FILE
      --lines = 5
      FILE = notes.txt

    ok line 2: show notes.txt -n
      usage: show [options] FILE
      FILE = notes.txt
      --lines

    ok line 3: show -n5 notes.txt
      usage: show [options] FILE
      --lines = 5
      FILE = notes.txt

    3 examples: 3 ok, 0 failed

    """
  input = "show -n 5 notes.txt\nshow notes.txt -n\nshow -n5 notes.txt\n"
  expect_report(screen, input, CommandResult { exit_code: 0, stdout: expected })
}

test "only --markdown takes several files" with scenarios {
  with_tool(() => {
    expect run_command("harbor one one")
      == refusal("too many arguments: expected at most 2 without --markdown (see --help)")
  })
}

test "Click's [fast|slow] lists an option's values" with scenarios {
  screen = """
    Usage: pack [OPTIONS] [FILES]...

    Options:
      -m, --mode [fast|slow]  How to run.  [default: fast]
      --log [DEBUG|INFO]      What to log.
      --help                  Show this message and exit.
    """
  input = """
    pack --mode slow a
    pack -m slow --log INFO a b
    pack --mode=bogus a
    pack --mode bogus a
    """
  expected = """
    ok line 1: pack --mode slow a
      usage: pack [OPTIONS] [FILES]...
      --mode = slow
      FILES = a

    ok line 2: pack -m slow --log INFO a b
      usage: pack [OPTIONS] [FILES]...
      --mode = slow
      --log = INFO
      FILES = a b

    FAIL line 3: pack --mode=bogus a
      pack '--mode=bogus' a
           ^^^^^^^^^^^^^^
      stopped at word 2: --mode can't be bogus
      expected: fast or slow
      closest usage: pack [OPTIONS] [FILES]...

    FAIL line 4: pack --mode bogus a
      pack --mode bogus a
                  ^^^^^
      stopped at word 3: --mode can't be bogus
      expected: fast or slow
      closest usage: pack [OPTIONS] [FILES]...

    4 examples: 2 ok, 2 failed

    """
  expect_report(screen, input, CommandResult { exit_code: 1, stdout: expected })
}

test "a bar inside a word leaves the rest of its line whole" with scenarios {
  screen = """
    Usage: svc [options] start|stop NAME

    Options:
      -v, --verbose  Say more.
    """
  input = """
    svc start web
    svc -v stop web
    svc start
    """
  expected = """
    ok line 1: svc start web
      usage: svc [options] start|stop NAME
      start
      NAME = web

    ok line 2: svc -v stop web
      usage: svc [options] start|stop NAME
      --verbose
      stop
      NAME = web

    FAIL line 3: svc start
      svc start
                ^
      stopped after word 2: the example ends too soon
      expected: NAME
      closest usage: svc [options] start|stop NAME

    3 examples: 2 ok, 1 failed

    """
  expect_report(screen, input, CommandResult { exit_code: 1, stdout: expected })
}

test "flock's <file>|<directory> is one choice, and its [-n|-w SECONDS] is as it looks"
    with scenarios {
  screen = "Usage: lock [-n|-w SECONDS] <file>|<directory> <command> [<argument>...]"
  input = """
    lock -n my.lock echo hi
    lock -w 5 my.lock ls
    lock my.lock
    """
  expected = """
    ok line 1: lock -n my.lock echo hi
      usage: lock [-n|-w SECONDS] <file>|<directory> <command> [<argument>...]
      -n
      <file> = my.lock
      <command> = echo
      <argument> = hi

    ok line 2: lock -w 5 my.lock ls
      usage: lock [-n|-w SECONDS] <file>|<directory> <command> [<argument>...]
      -w = 5
      <file> = my.lock
      <command> = ls

    FAIL line 3: lock my.lock
      lock my.lock
                   ^
      stopped after word 2: the example ends too soon
      expected: <command>
      closest usage: lock [-n|-w SECONDS] <file>|<directory> <command> [<argument>...]

    3 examples: 2 ok, 1 failed

    """
  expect_report(screen, input, CommandResult { exit_code: 1, stdout: expected })
}

test "chown's [OWNER][:[GROUP]] takes one word" with scenarios {
  screen = """
    Usage: chown [OPTION]... [OWNER][:[GROUP]] FILE...

      -R, --recursive  Go into folders.
    """
  input = """
    chown root a b
    chown -R root:staff a
    """
  expected = """
    ok line 1: chown root a b
      usage: chown [OPTION]... [OWNER][:[GROUP]] FILE...
      [OWNER][:[GROUP]] = root
      FILE = a b

    ok line 2: chown -R root:staff a
      usage: chown [OPTION]... [OWNER][:[GROUP]] FILE...
      --recursive
      [OWNER][:[GROUP]] = root:staff
      FILE = a

    2 examples: 2 ok, 0 failed

    """
  expect_report(screen, input, CommandResult { stdout: expected })
}

test "an operand can have brackets, braces and dots in the middle of it" with scenarios {
  screen = """
    Usage: t serve [-a][-b] [HOST]:PORT FILE...
           t show <ref>@\{<n>}
           t diff <old>...<new>
    """
  input = """
    t serve -b h:80 a b
    t show HEAD@\{1}
    t diff a...b
    t show a b
    t serve
    """
  expected = """
    ok line 1: t serve -b h:80 a b
      usage: t serve [-a][-b] [HOST]:PORT FILE...
      serve
      -b
      [HOST]:PORT = h:80
      FILE = a b

    ok line 2: t show HEAD@\{1}
      usage: t show <ref>@\{<n>}
      show
      <ref>@\{<n>} = 'HEAD@\{1}'

    ok line 3: t diff a...b
      usage: t diff <old>...<new>
      diff
      <old>...<new> = a...b

    FAIL line 4: t show a b
      t show a b
               ^
      stopped at word 4: b doesn't fit here
      expected: the end of the example
      closest usage: t show <ref>@\{<n>}

    FAIL line 5: t serve
      t serve
              ^
      stopped after word 2: the example ends too soon
      expected: [HOST]:PORT
      closest usage: t serve [-a][-b] [HOST]:PORT FILE...

    5 examples: 3 ok, 2 failed

    """
  expect_report(screen, input, CommandResult { exit_code: 1, stdout: expected })
}

test "argparse's \{DEBUG,INFO} allows just those values" with scenarios {
  screen = """
    usage: app [--log \{DEBUG,INFO}] [--jobs (auto|N)] FILE

    options:
      --log \{DEBUG,INFO}  what to log
      --jobs (auto|N)     how many at once
    """
  input = """
    app --log INFO --jobs 3 a
    app --log BOGUS a
    app --log=info a
    """
  expected = """
    ok line 1: app --log INFO --jobs 3 a
      usage: app [--log \{DEBUG,INFO}] [--jobs (auto|N)] FILE
      --log = INFO
      --jobs = 3
      FILE = a

    FAIL line 2: app --log BOGUS a
      app --log BOGUS a
                ^^^^^
      stopped at word 3: --log can't be BOGUS
      expected: DEBUG or INFO
      closest usage: app [--log \{DEBUG,INFO}] [--jobs (auto|N)] FILE

    FAIL line 3: app --log=info a
      app '--log=info' a
          ^^^^^^^^^^^^
      stopped at word 2: --log can't be info
      expected: DEBUG or INFO
      closest usage: app [--log \{DEBUG,INFO}] [--jobs (auto|N)] FILE

    3 examples: 1 ok, 2 failed

    """
  expect_report(screen, input, CommandResult { exit_code: 1, stdout: expected })
}
