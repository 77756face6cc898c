// These tests run the real main on a simulated machine. Those here are about the command line and
// its files. The rest are in cases/, with a file for each subject, and use the helpers below.
import server/scenarios { CommandResult, run_command, start_command, write_file }

pub const harbor: [u8] = embed "../sample/help.txt"

pub fn with_tool(scene: fn()) {
  scenarios.run(main, autostart: false, () => {
    write_file("harbor", harbor)
    write_file("one", "harbor --version")
    scene()
  })
}

// The lines that are printed about one example, between its heading and the summary.
pub fn details(example: Str, screen: [u8] = harbor) -> List<Text> {
  write_file("help", screen)
  lines = run_command("help", input: example).stdout.lines().map(line => "{line.trim_prefix("  ")}")
  lines[1..lines.size - 2].list()
}

pub fn expect_report(screen: Str, input: Str, expected: CommandResult) {
  with_tool(() => {
    write_file("help", screen)
    expect run_command("help", input) == expected
  })
}

pub fn refusal(message: Str) -> CommandResult {
  CommandResult { exit_code: 2, stderr: "usage-check: {message}\n" }
}

test "a whole report" with scenarios {
  expected = """
    ok line 1: harbor dock -vflday.log Ada 'Mary Rose' -- -7
      usage: harbor dock [options] <ship>... <berth>
      dock
      --verbose
      --force
      --log = day.log
      <ship> = Ada 'Mary Rose'
      <berth> = -7

    FAIL line 3: harbor --version > out
      a shell would act on its >: quote that, or leave it out

    2 examples: 1 ok, 1 failed

    """
  input = "$ harbor dock -vflday.log Ada 'Mary Rose' -- -7\n\nharbor --version > out\n"
  with_tool(() => {
    expect run_command("harbor", input) == CommandResult { exit_code: 1, stdout: expected }
  })
}

test "a default is shown only if its option is left out, and the line has it" with scenarios {
  with_tool(() => {
    expect details("harbor move Ada 1 2").last() == "--speed = 10 (default)"
    expect details("harbor --sp 20 move Ada 1 2")[1..]
      == ["--speed = 20", "move", "<ship> = Ada", "<x> = 1", "<y> = 2"]
    expect details("./harbor --vers") == ["usage: harbor --version", "--version"]
  })
}

test "repeats are counted or listed" with scenarios {
  with_tool(() => {
    expect details("cc -vv -Ia -v -I ''", "Usage: cc [-v]... [-I DIR]...")[1..]
      == ["-v (3 times)", "-I = a ''"]
  })
}

test "the first line that fits is used" with scenarios {
  with_tool(() => {
    screen = "Usage: t init\n       t <file>"
    expect details("t init", screen) == ["usage: t init", "init"]
    expect details("t -- init", screen) == ["usage: t <file>", "<file> = init"]
  })
}

test "a failure points at the furthest word, and says what was expected" with scenarios {
  with_tool(() => {
    expect details("harbor buoy set '浮 1' --moored --drift") == [
      "harbor buoy set '浮 1' --moored --drift",
      "                                ^^^^^^^",
      "stopped at word 6: --drifting doesn't fit with the words before it",
      "expected: the end of the example",
      "closest usage: harbor buoy (set | remove) <name> [--moored | --drifting]",
    ]
    expect details("harbor") == [
      "harbor",
      "       ^",
      "stopped after word 1: the example ends too soon",
      "expected: dock, move, buoy or --version",
    ]
  })
}

table Failing | example: Str           | stopped: Str                                       | expected: Str {
  program     | "ship dock a b"        | "at word 1: this isn't the program's name"         | "harbor"
  command     | "harbor buoy sink x"   | "at word 3: sink doesn't fit here"                 | "set or remove"
  too_few     | "harbor dock Ada"      | "after word 3: the example ends too soon"          | "<ship> or <berth>"
  too_many    | "harbor move a 1 2 3"  | "at word 6: 3 doesn't fit here"                    | "the end of the example"
  unknown     | "harbor move -s 1 -z"  | "at word 5: there's no option -z"                  | "<ship>"
  earlier     | "harbor sail -z"       | "at word 2: sail doesn't fit here"                 | "dock, move, buoy or --version"
  no_value    | "harbor dock a b -vl"  | "at word 5: -l has no value"                       | "a value after -l"
  value       | "harbor dock --fo=1"   | "at word 3: --force takes no value"                | "--force by itself"
  ambiguous   | "harbor --ver"         | "at word 2: --ver could be --verbose or --version" | "enough of the name to fit just one option"
  dashes      | "harbor buoy -- set x" | "at word 3: only operands can follow --, and something else is still needed" | "set or remove"
}

test "each kind of failure" with scenarios {
  with_tool(() => {
    for case in Failing.all {
      expect details(case.example)[2..4] == ["stopped {case.stopped}", "expected: {case.expected}"]
    }
  })
}

test "optional options are listed only in place of a wrong option" with scenarios {
  with_tool(() => {
    screen = "Usage: t [-a] [-b] [-c] --out=F X"
    expect details("t x", screen)[3..] == ["expected: --out", "closest usage: {screen[7..]}"]
    expect details("t -aa", screen)[3..5] == ["expected: X or --out", "also allowed: -b or -c"]
  })
}

test "a bare OPTION... needs at least one of the described options" with scenarios {
  screen = """
    Usage: cut OPTION... [FILE]...

      -d, --delimiter=DELIM  Split at DELIM.
      -f, --fields=LIST      Keep these fields.
      -s, --only-delimited   Skip other lines.
    """
  expected = """
    ok line 1: cut -d: -f1 /etc/passwd
      usage: cut OPTION... [FILE]...
      --delimiter = :
      --fields = 1
      FILE = /etc/passwd

    ok line 2: cut a -f 1 --fi 3 b
      usage: cut OPTION... [FILE]...
      FILE = a b
      --fields = 1 3

    FAIL line 3: cut a
      cut a
            ^
      stopped after word 2: the example ends too soon
      expected: FILE, --delimiter, --fields or --only-delimited
      closest usage: cut OPTION... [FILE]...

    3 examples: 2 ok, 1 failed

    """
  input = "cut -d: -f1 /etc/passwd\ncut a -f 1 --fi 3 b\ncut a\n"
  expect_report(screen, input, CommandResult { exit_code: 1, stdout: expected })
}

test "a bare OPTION with no dots allows each option once" with scenarios {
  screen = """
    Usage: sleep NUMBER...
      or:  sleep OPTION

          --help     Show this.
          --version  Show the version.
    """
  expected = """
    ok line 1: sleep --vers
      usage: sleep OPTION
      --version

    ok line 2: sleep --help --version
      usage: sleep OPTION
      --help
      --version

    ok line 3: sleep 5
      usage: sleep NUMBER...
      NUMBER = 5

    FAIL line 4: sleep --help --help
      sleep --help --help
                   ^^^^^^
      stopped at word 3: --help doesn't fit with the words before it
      expected: --version or the end of the example
      closest usage: sleep OPTION

    4 examples: 3 ok, 1 failed

    """
  input = "sleep --vers\nsleep --help --version\nsleep 5\nsleep --help --help\n"
  expect_report(screen, input, CommandResult { exit_code: 1, stdout: expected })
}

test "OPTION is an operand if it has no option to cover" with scenarios {
  screen = """
    Usage:
      conf get OPTION
      conf set <option> [-o OPTION]
      conf options

      -o OPTION  Pass it on.
    """
  expected = """
    ok line 1: conf get colour
      usage: conf get OPTION
      get
      OPTION = colour

    ok line 2: conf set width -o quiet
      usage: conf set <option> [-o OPTION]
      set
      <option> = width
      -o = quiet

    ok line 3: conf options
      usage: conf options
      options

    3 examples: 3 ok, 0 failed

    """
  input = "conf get colour\nconf set width -o quiet\nconf options\n"
  expect_report(screen, input, CommandResult { exit_code: 0, stdout: expected })
}

test "a missing OPTION is asked for in the order of the descriptions" with scenarios {
  screen = "Usage: t OPTION X\n       t --help\n\n-z  Last [default: 1]\n--help\n-a, --all"
  with_tool(() => {
    expect details(each("t x", "t x --", "t x -q"), screen)[3] == "expected: -z or --all"
    expect details("t", "Usage: t OPTION\n\n-z be last\n-a  All")[3] == "expected: -z or -a"
  })
}

test "chmod's list of modes is one word, and leaves the files alone" with scenarios {
  screen = "Usage: chmod [OPTION]... MODE[,MODE]... FILE..."
  with_tool(() => {
    expect details("chmod u+x,g-w a b", screen)[1..] == ["MODE[,MODE]... = u+x,g-w", "FILE = a b"]
  })
}

test "a bad value isn't blamed when its option doesn't fit either" with scenarios {
  screen = "Usage: t go [--as=(json|text)]\n       t stop"
  with_tool(() => {
    expect details("t stop --as xml", screen)[2..4] == [
      "stopped at word 3: --as doesn't fit with the words before it",
      "expected: the end of the example",
    ]
  })
}

test "a wrapped line counts even if it isn't indented past the program's name" with scenarios {
  screen = "Usage: copy [-r]\n    SOURCE TARGET\n       copy --help"
  with_tool(() => {
    expect details("copy a b", screen)[1..] == ["SOURCE = a", "TARGET = b"]
    expect details("copy --help", screen) == ["usage: copy --help", "--help"]
    expect details("copy", screen).has("stopped after word 1: the example ends too soon")
  })
}

test "the word Usage in a description doesn't begin a usage line" with scenarios {
  screen = """
    Usage: t [options]

      --filter=PAIR  What to show.
                     Usage: --filter key=value [default: all]
    """
  with_tool(() => {
    expect details("t", screen)[1..] == ["--filter = all (default)"]
  })
}

test "a usage line that nothing can match is called that" with scenarios {
  with_tool(() => {
    expect details("t -- go", "Usage: t -- go")[3]
      == "expected: nothing, since no example can match these usage lines"
  })
}

test "an example with an open quote fails" with scenarios {
  expected =
    "FAIL line 1: t 'a\n  it has an unfinished quote or escape\n\n1 example: 0 ok, 1 failed\n"
  expect_report("Usage: t [X]", "t 'a", CommandResult { exit_code: 1, stdout: expected })
}

test "control characters don't reach the terminal" with scenarios {
  with_tool(() => {
    expect details(`t $'\x1b[2J'`, "\u{feff}Usage: t X").last() == "X = '\u{fffd}[2J'"
  })
}

test "either input can be standard input" with scenarios {
  with_tool(() => {
    from_files = run_command("harbor one")
    expect from_files.exit_code == 0
    expect run_command("- one", input: harbor) == from_files
    expect run_command("harbor -", input: "harbor --version") == from_files
    expect run_command("-") == refusal("HELP and EXAMPLES can't both be standard input")
  })
}

test "inputs that can't be used" with scenarios {
  with_tool(() => {
    expect run_command("x one") == refusal("x: no such file or folder")
    expect run_command("one one") == refusal("one: found no usage line after a \"Usage:\"")
    expect run_command("- one", input: "\nUsage: t [a")
      == refusal("standard input:2: a [ is never closed")
    expect run_command("harbor", input: "# none") == refusal("standard input: found no examples")
    expect run_command("harbor", input: [0xff]) == refusal("standard input: it isn't UTF-8")
  })
}

test "a reader that goes away ends the tool with 141" with scenarios {
  with_tool(() => {
    process = start_command("harbor one")
    process.close_output()
    expect process.wait_for_exit(1m) == 141
  })
}

test "only --markdown takes several files" with scenarios {
  with_tool(() => {
    expect run_command("harbor one one")
      == refusal("too many arguments: expected at most 2 without --markdown (see --help)")
  })
}

test "a bar inside a word leaves the rest of its line whole" with scenarios {
  screen = """
    Usage: svc [options] start|stop NAME

    Options:
      -v, --verbose  Say more.
    """
  input = """
    svc start web
    svc -v stop web
    svc start
    """
  expected = """
    ok line 1: svc start web
      usage: svc [options] start|stop NAME
      start
      NAME = web

    ok line 2: svc -v stop web
      usage: svc [options] start|stop NAME
      --verbose
      stop
      NAME = web

    FAIL line 3: svc start
      svc start
                ^
      stopped after word 2: the example ends too soon
      expected: NAME
      closest usage: svc [options] start|stop NAME

    3 examples: 2 ok, 1 failed

    """
  expect_report(screen, input, CommandResult { exit_code: 1, stdout: expected })
}

test "flock's <file>|<directory> is one choice, and its [-n|-w SECONDS] is as it looks"
    with scenarios {
  screen = "Usage: lock [-n|-w SECONDS] <file>|<directory> <command> [<argument>...]"
  input = """
    lock -n my.lock echo hi
    lock -w 5 my.lock ls
    lock my.lock
    """
  expected = """
    ok line 1: lock -n my.lock echo hi
      usage: lock [-n|-w SECONDS] <file>|<directory> <command> [<argument>...]
      -n
      <file> = my.lock
      <command> = echo
      <argument> = hi

    ok line 2: lock -w 5 my.lock ls
      usage: lock [-n|-w SECONDS] <file>|<directory> <command> [<argument>...]
      -w = 5
      <file> = my.lock
      <command> = ls

    FAIL line 3: lock my.lock
      lock my.lock
                   ^
      stopped after word 2: the example ends too soon
      expected: <command>
      closest usage: lock [-n|-w SECONDS] <file>|<directory> <command> [<argument>...]

    3 examples: 2 ok, 1 failed

    """
  expect_report(screen, input, CommandResult { exit_code: 1, stdout: expected })
}

test "chown's [OWNER][:[GROUP]] takes one word" with scenarios {
  screen = """
    Usage: chown [OPTION]... [OWNER][:[GROUP]] FILE...

      -R, --recursive  Go into folders.
    """
  input = """
    chown root a b
    chown -R root:staff a
    """
  expected = """
    ok line 1: chown root a b
      usage: chown [OPTION]... [OWNER][:[GROUP]] FILE...
      [OWNER][:[GROUP]] = root
      FILE = a b

    ok line 2: chown -R root:staff a
      usage: chown [OPTION]... [OWNER][:[GROUP]] FILE...
      --recursive
      [OWNER][:[GROUP]] = root:staff
      FILE = a

    2 examples: 2 ok, 0 failed

    """
  expect_report(screen, input, CommandResult { stdout: expected })
}

test "an operand can have brackets, braces and dots in the middle of it" with scenarios {
  screen = """
    Usage: t serve [-a][-b] [HOST]:PORT FILE...
           t show <ref>@\{<n>}
           t diff <old>...<new>
    """
  input = """
    t serve -b h:80 a b
    t show HEAD@\{1}
    t diff a...b
    t show a b
    t serve
    """
  expected = """
    ok line 1: t serve -b h:80 a b
      usage: t serve [-a][-b] [HOST]:PORT FILE...
      serve
      -b
      [HOST]:PORT = h:80
      FILE = a b

    ok line 2: t show HEAD@\{1}
      usage: t show <ref>@\{<n>}
      show
      <ref>@\{<n>} = 'HEAD@\{1}'

    ok line 3: t diff a...b
      usage: t diff <old>...<new>
      diff
      <old>...<new> = a...b

    FAIL line 4: t show a b
      t show a b
               ^
      stopped at word 4: b doesn't fit here
      expected: the end of the example
      closest usage: t show <ref>@\{<n>}

    FAIL line 5: t serve
      t serve
              ^
      stopped after word 2: the example ends too soon
      expected: [HOST]:PORT
      closest usage: t serve [-a][-b] [HOST]:PORT FILE...

    5 examples: 3 ok, 2 failed

    """
  expect_report(screen, input, CommandResult { exit_code: 1, stdout: expected })
}
