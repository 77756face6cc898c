// Finding the usage lines, and where each of their words ends.
import server/scenarios { CommandResult }
import /src/main { details, expect_report, with_tool }

test "the first line that fits is used" with scenarios {
  with_tool(() => {
    screen = "Usage: t init\n       t <file>"
    expect details("t init", screen) == ["usage: t init", "init"]
    expect details("t -- init", screen) == ["usage: t <file>", "<file> = init"]
  })
}

test "each of a screen's programs has its own lines" with scenarios {
  screen = """
    Usage: save [(-m | --message) <text>] FILE
           load FILE

      -m, --message <text>  What to record.
    """
  input = """
    ./save f -m wip
    load f
    keep f
    """
  expected = """
    ok line 1: ./save f -m wip
      usage: save [(-m | --message) <text>] FILE
      FILE = f
      --message = wip

    ok line 2: load f
      usage: load FILE
      FILE = f

    FAIL line 3: keep f
      keep f
      ^^^^
      stopped at word 1: this isn't the program's name
      expected: save or load

    3 examples: 2 ok, 1 failed

    """
  expect_report(screen, input, CommandResult { exit_code: 1, stdout: expected })
}

test "a wrapped line counts even if it isn't indented past the program's name" with scenarios {
  screen = "Usage: copy [-r]\n    SOURCE TARGET\n       copy --help"
  with_tool(() => {
    expect details("copy a b", screen)[1..] == ["SOURCE = a", "TARGET = b"]
    expect details("copy --help", screen) == ["usage: copy --help", "--help"]
    expect details("copy", screen).has("stopped after word 1: the example ends too soon")
  })
}

test "the word Usage in a description doesn't begin a usage line" with scenarios {
  screen = """
    Usage: t [options]

      --filter=PAIR  What to show.
                     Usage: --filter key=value [default: all]
    """
  with_tool(() => {
    expect details("t", screen)[1..] == ["--filter = all (default)"]
  })
}

test "chmod's list of modes is one word, and leaves the files alone" with scenarios {
  screen = "Usage: chmod [OPTION]... MODE[,MODE]... FILE..."
  with_tool(() => {
    expect details("chmod u+x,g-w a b", screen)[1..] == ["MODE[,MODE]... = u+x,g-w", "FILE = a b"]
  })
}

test "dots after a comma make an operand's word longer, and don't repeat it" with scenarios {
  screen = """
    Usage: t mode MODE[,MODE]... FILE...
           t login [user@]host FILE.\{c,h}
           t tag [A][,B]... NAME
    """
  input = """
    t mode u+x,g-w a b
    t login me@there x.c
    t tag one
    t tag one two three
    """
  expected = """
    ok line 1: t mode u+x,g-w a b
      usage: t mode MODE[,MODE]... FILE...
      mode
      MODE[,MODE]... = u+x,g-w
      FILE = a b

    ok line 2: t login me@there x.c
      usage: t login [user@]host FILE.\{c,h}
      login
      [user@]host = me@there
      FILE.\{c,h} = x.c

    ok line 3: t tag one
      usage: t tag [A][,B]... NAME
      tag
      NAME = one

    FAIL line 4: t tag one two three
      t tag one two three
                    ^^^^^
      stopped at word 5: three doesn't fit here
      expected: the end of the example
      closest usage: t tag [A][,B]... NAME

    4 examples: 3 ok, 1 failed

    """
  expect_report(screen, input, CommandResult { exit_code: 1, stdout: expected })
}

test "chown's [OWNER][:[GROUP]] takes one word" with scenarios {
  screen = """
    Usage: chown [OPTION]... [OWNER][:[GROUP]] FILE...

      -R, --recursive  Go into folders.
    """
  input = """
    chown root a b
    chown -R root:staff a
    """
  expected = """
    ok line 1: chown root a b
      usage: chown [OPTION]... [OWNER][:[GROUP]] FILE...
      [OWNER][:[GROUP]] = root
      FILE = a b

    ok line 2: chown -R root:staff a
      usage: chown [OPTION]... [OWNER][:[GROUP]] FILE...
      --recursive
      [OWNER][:[GROUP]] = root:staff
      FILE = a

    2 examples: 2 ok, 0 failed

    """
  expect_report(screen, input, CommandResult { stdout: expected })
}

test "an operand can have brackets, braces and dots in the middle of it" with scenarios {
  screen = """
    Usage: t serve [-a][-b] [HOST]:PORT FILE...
           t show <ref>@\{<n>}
           t diff <old>...<new>
    """
  input = """
    t serve -b h:80 a b
    t show HEAD@\{1}
    t diff a...b
    t show a b
    t serve
    """
  expected = """
    ok line 1: t serve -b h:80 a b
      usage: t serve [-a][-b] [HOST]:PORT FILE...
      serve
      -b
      [HOST]:PORT = h:80
      FILE = a b

    ok line 2: t show HEAD@\{1}
      usage: t show <ref>@\{<n>}
      show
      <ref>@\{<n>} = 'HEAD@\{1}'

    ok line 3: t diff a...b
      usage: t diff <old>...<new>
      diff
      <old>...<new> = a...b

    FAIL line 4: t show a b
      t show a b
               ^
      stopped at word 4: b doesn't fit here
      expected: the end of the example
      closest usage: t show <ref>@\{<n>}

    FAIL line 5: t serve
      t serve
              ^
      stopped after word 2: the example ends too soon
      expected: [HOST]:PORT
      closest usage: t serve [-a][-b] [HOST]:PORT FILE...

    5 examples: 3 ok, 2 failed

    """
  expect_report(screen, input, CommandResult { exit_code: 1, stdout: expected })
}

test "a bar inside a word leaves the rest of its line whole" with scenarios {
  screen = """
    Usage: svc [options] start|stop NAME

    Options:
      -v, --verbose  Say more.
    """
  input = """
    svc start web
    svc -v stop web
    svc start
    """
  expected = """
    ok line 1: svc start web
      usage: svc [options] start|stop NAME
      start
      NAME = web

    ok line 2: svc -v stop web
      usage: svc [options] start|stop NAME
      --verbose
      stop
      NAME = web

    FAIL line 3: svc start
      svc start
                ^
      stopped after word 2: the example ends too soon
      expected: NAME
      closest usage: svc [options] start|stop NAME

    3 examples: 2 ok, 1 failed

    """
  expect_report(screen, input, CommandResult { exit_code: 1, stdout: expected })
}

test "flock's <file>|<directory> is one choice, and its [-n|-w SECONDS] is as it looks"
    with scenarios {
  screen = "Usage: lock [-n|-w SECONDS] <file>|<directory> <command> [<argument>...]"
  input = """
    lock -n my.lock echo hi
    lock -w 5 my.lock ls
    lock my.lock
    """
  expected = """
    ok line 1: lock -n my.lock echo hi
      usage: lock [-n|-w SECONDS] <file>|<directory> <command> [<argument>...]
      -n
      <file> = my.lock
      <command> = echo
      <argument> = hi

    ok line 2: lock -w 5 my.lock ls
      usage: lock [-n|-w SECONDS] <file>|<directory> <command> [<argument>...]
      -w = 5
      <file> = my.lock
      <command> = ls

    FAIL line 3: lock my.lock
      lock my.lock
                   ^
      stopped after word 2: the example ends too soon
      expected: <command>
      closest usage: lock [-n|-w SECONDS] <file>|<directory> <command> [<argument>...]

    3 examples: 2 ok, 1 failed

    """
  expect_report(screen, input, CommandResult { exit_code: 1, stdout: expected })
}
