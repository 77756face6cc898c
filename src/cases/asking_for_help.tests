// Examples that only ask for help or the version.
import server/scenarios { CommandResult, run_command, write_file }
import /src/main { details, expect_report, with_tool }

test "help can be asked for after any commands that begin a line" with scenarios {
  input = """
    harbor --help
    harbor dock --help
    harbor buoy --hel
    harbor buoy set --help
    harbor move --help
    harbor --version
    """
  expected = """
    ok line 1: harbor --help
      asks for help
      --help

    ok line 2: harbor dock --help
      asks for help
      dock
      --help

    ok line 3: harbor buoy --hel
      asks for help
      buoy
      --help

    ok line 4: harbor buoy set --help
      asks for help
      buoy
      set
      --help

    ok line 5: harbor move --help
      asks for help
      move
      --help

    ok line 6: harbor --version
      usage: harbor --version
      --version

    6 examples: 6 ok, 0 failed

    """
  with_tool(() => {
    expect run_command("harbor", input) == CommandResult { stdout: expected }
  })
}

test "asking for help hides no wrong command, and the version follows none" with scenarios {
  input = """
    harbor dokc --help
    harbor set --help
    harbor buoy north --help
    harbor dock --version
    harbor dock
    """
  expected = """
    FAIL line 1: harbor dokc --help
      harbor dokc --help
             ^^^^
      stopped at word 2: dokc doesn't fit here
      expected: dock, move, buoy or --version

    FAIL line 2: harbor set --help
      harbor set --help
             ^^^
      stopped at word 2: set doesn't fit here
      expected: dock, move, buoy or --version

    FAIL line 3: harbor buoy north --help
      harbor buoy north --help
                  ^^^^^
      stopped at word 3: north doesn't fit here
      expected: set or remove
      closest usage: harbor buoy (set | remove) <name> [--moored | --drifting]

    FAIL line 4: harbor dock --version
      harbor dock --version
                  ^^^^^^^^^
      stopped at word 3: --version doesn't fit with the words before it
      expected: <ship>
      also allowed: --verbose, --force or --log
      closest usage: harbor dock [options] <ship>... <berth>

    FAIL line 5: harbor dock
      harbor dock
                  ^
      stopped after word 2: the example ends too soon
      expected: <ship>
      closest usage: harbor dock [options] <ship>... <berth>

    5 examples: 0 ok, 5 failed

    """
  with_tool(() => {
    expect run_command("harbor", input) == CommandResult { exit_code: 1, stdout: expected }
  })
}

test "a letter that's described with --help or --version asks too" with scenarios {
  screen = """
    usage: plot [-h] [-V] [--dpi N] FILE

    options:
      -h, --help     show this help message and exit
      -V, --version  show program's version number and exit
      --dpi N        dots per inch [default: 96]
    """
  input = """
    plot -h
    plot -V
    plot -h a.csv
    plot
    """
  expected = """
    ok line 1: plot -h
      asks for help
      --help

    ok line 2: plot -V
      asks for the version
      --version

    ok line 3: plot -h a.csv
      usage: plot [-h] [-V] [--dpi N] FILE
      --help
      FILE = a.csv
      --dpi = 96 (default)

    FAIL line 4: plot
      plot
           ^
      stopped after word 1: the example ends too soon
      expected: FILE
      closest usage: plot [-h] [-V] [--dpi N] FILE

    4 examples: 3 ok, 1 failed

    """
  expect_report(screen, input, CommandResult { exit_code: 1, stdout: expected })
}

test "-h and --version ask for nothing unless the screen says so" with scenarios {
  screen = """
    Usage: size [options] <folder> show

    Options:
      -h, --readable  Use units such as MB.
    """
  input = """
    size --help
    size -h
    size --version
    """
  expected = """
    ok line 1: size --help
      asks for help
      --help

    FAIL line 2: size -h
      size -h
              ^
      stopped after word 2: the example ends too soon
      expected: <folder>
      closest usage: size [options] <folder> show

    FAIL line 3: size --version
      size --version
           ^^^^^^^^^
      stopped at word 2: there's no option --version
      expected: <folder>
      also allowed: --readable
      closest usage: size [options] <folder> show

    3 examples: 1 ok, 2 failed

    """
  expect_report(screen, input, CommandResult { exit_code: 1, stdout: expected })
}

test "an example that matches a line isn't reported as asking for help" with scenarios {
  screen = """
    Usage:
      vm [options] disk add <name>
      vm [options] net [list]

    Options:
      -q, --quiet  Say less.
      -h, --help   Show this.
    """
  input = """
    vm disk -h
    vm disk add --help
    vm net --help
    vm disk list --help
    vm disk add d1 -h
    """
  expected = """
    ok line 1: vm disk -h
      asks for help
      disk
      --help

    ok line 2: vm disk add --help
      asks for help
      disk
      add
      --help

    ok line 3: vm net --help
      usage: vm [options] net [list]
      net
      --help

    FAIL line 4: vm disk list --help
      vm disk list --help
              ^^^^
      stopped at word 3: list doesn't fit here
      expected: add
      closest usage: vm [options] disk add <name>

    ok line 5: vm disk add d1 -h
      usage: vm [options] disk add <name>
      disk
      add
      <name> = d1
      --help

    5 examples: 4 ok, 1 failed

    """
  expect_report(screen, input, CommandResult { exit_code: 1, stdout: expected })
}

test "among other options or operands, --help passes only if a line allows it" with scenarios {
  screen = """
    Usage: cp [OPTION]... SOURCE DEST
      or:  cp [OPTION]... SOURCE... DIRECTORY
    Copy SOURCE to DEST, or multiple SOURCE(s) to DIRECTORY.

      -f, --force      remove a destination that can't be opened
          --help       display this help and exit
          --version    output version information and exit
    """
  input = """
    cp --help
    cp --vers
    cp --help a b
    cp a --help
    cp -f --help
    """
  expected = """
    ok line 1: cp --help
      asks for help
      --help

    ok line 2: cp --vers
      asks for the version
      --version

    ok line 3: cp --help a b
      usage: cp [OPTION]... SOURCE DEST
      --help
      SOURCE = a
      DEST = b

    FAIL line 4: cp a --help
      cp a --help
                  ^
      stopped after word 3: the example ends too soon
      expected: DEST, SOURCE or DIRECTORY

    FAIL line 5: cp -f --help
      cp -f --help
                   ^
      stopped after word 3: the example ends too soon
      expected: SOURCE

    5 examples: 3 ok, 2 failed

    """
  expect_report(screen, input, CommandResult { exit_code: 1, stdout: expected })
}

test "[options] and OPTION don't cover a --help that isn't described" with scenarios {
  screen = "Usage: t {each("[options]", "OPTION...")} X\n\n-a"
  with_tool(() => {
    found = details("t -a x --help", screen)
    expect found[2] == "stopped at word 4: --help doesn't fit with the words before it"
    expect not found[3..].any(line => line.contains("--help"))
  })
}

test "a --help that the screen doesn't mention still counts when a name is shortened"
    with scenarios {
  screen = "Usage: t [--height=N] [--help-all] X"
  with_tool(() => {
    expect details("t --he 3 x", screen)[2..4] == [
      "stopped at word 2: --he could be --height, --help-all or --help",
      "expected: enough of the name to fit just one option",
    ]
    expect details("t --hei 3 --help- x", screen)[1..] == ["--height = 3", "--help-all", "X = x"]
    expect details("t x --help", screen)[2]
      == "stopped at word 3: --help doesn't fit with the words before it"
  })
}

test "a --version that needs a value fails as any other option would" with scenarios {
  screen = """
    Usage: pkg install [--version N] <name>

    Options:
      --version N  The version to install.
    """
  input = """
    pkg install --version 1.2 left-pad
    pkg --version 1.2
    """
  expected = """
    ok line 1: pkg install --version 1.2 left-pad
      usage: pkg install [--version N] <name>
      install
      --version = 1.2
      <name> = left-pad

    FAIL line 2: pkg --version 1.2
      pkg --version 1.2
                        ^
      stopped after word 3: the example ends too soon
      expected: install
      closest usage: pkg install [--version N] <name>

    2 examples: 1 ok, 1 failed

    """
  expect_report(screen, input, CommandResult { exit_code: 1, stdout: expected })
}

test "a page's examples can ask for help" with scenarios {
  page = """
    # Getting help

    ```console
    $ harbor --help > help.txt
    $ sudo harbor buoy remove --help | less
    ```

    """
  expected = """
    ok guide.md:4: harbor --help > help.txt
      asks for help
      --help

    ok guide.md:5: sudo harbor buoy remove --help
      asks for help
      buoy
      remove
      --help

    2 examples: 2 ok, 0 failed

    """
  with_tool(() => {
    write_file("guide.md", page)
    expect run_command("--markdown harbor guide.md") == CommandResult { stdout: expected }
  })
}
