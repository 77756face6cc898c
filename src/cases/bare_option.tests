// A bare OPTION in a usage line, which needs one of the described options.
import server/scenarios { CommandResult }
import /src/main { details, expect_report, with_tool }

test "a bare OPTION... needs at least one of the described options" with scenarios {
  screen = """
    Usage: cut OPTION... [FILE]...

      -d, --delimiter=DELIM  Split at DELIM.
      -f, --fields=LIST      Keep these fields.
      -s, --only-delimited   Skip other lines.
    """
  expected = """
    ok line 1: cut -d: -f1 /etc/passwd
      usage: cut OPTION... [FILE]...
      --delimiter = :
      --fields = 1
      FILE = /etc/passwd

    ok line 2: cut a -f 1 --fi 3 b
      usage: cut OPTION... [FILE]...
      FILE = a b
      --fields = 1 3

    FAIL line 3: cut a
      cut a
            ^
      stopped after word 2: the example ends too soon
      expected: FILE, --delimiter, --fields or --only-delimited
      closest usage: cut OPTION... [FILE]...

    3 examples: 2 ok, 1 failed

    """
  input = "cut -d: -f1 /etc/passwd\ncut a -f 1 --fi 3 b\ncut a\n"
  expect_report(screen, input, CommandResult { exit_code: 1, stdout: expected })
}

test "a bare OPTION with no dots allows each option once" with scenarios {
  screen = """
    Usage: sleep NUMBER...
      or:  sleep OPTION

          --help     Show this.
          --version  Show the version.
    """
  expected = """
    ok line 1: sleep --vers
      usage: sleep OPTION
      --version

    ok line 2: sleep --help --version
      usage: sleep OPTION
      --help
      --version

    ok line 3: sleep 5
      usage: sleep NUMBER...
      NUMBER = 5

    FAIL line 4: sleep --help --help
      sleep --help --help
                   ^^^^^^
      stopped at word 3: --help doesn't fit with the words before it
      expected: --version or the end of the example
      closest usage: sleep OPTION

    4 examples: 3 ok, 1 failed

    """
  input = "sleep --vers\nsleep --help --version\nsleep 5\nsleep --help --help\n"
  expect_report(screen, input, CommandResult { exit_code: 1, stdout: expected })
}

test "OPTION is an operand if it has no option to cover" with scenarios {
  screen = """
    Usage:
      conf get OPTION
      conf set <option> [-o OPTION]
      conf options

      -o OPTION  Pass it on.
    """
  expected = """
    ok line 1: conf get colour
      usage: conf get OPTION
      get
      OPTION = colour

    ok line 2: conf set width -o quiet
      usage: conf set <option> [-o OPTION]
      set
      <option> = width
      -o = quiet

    ok line 3: conf options
      usage: conf options
      options

    3 examples: 3 ok, 0 failed

    """
  input = "conf get colour\nconf set width -o quiet\nconf options\n"
  expect_report(screen, input, CommandResult { exit_code: 0, stdout: expected })
}

test "a missing OPTION is asked for in the order of the descriptions" with scenarios {
  screen = "Usage: t OPTION X\n       t --help\n\n-z  Last [default: 1]\n--help\n-a, --all"
  with_tool(() => {
    expect details(each("t x", "t x --", "t x -q"), screen)[3] == "expected: -z or --all"
    expect details("t", "Usage: t OPTION\n\n-z be last\n-a  All")[3] == "expected: -z or -a"
  })
}
