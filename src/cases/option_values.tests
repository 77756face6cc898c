// Which options take values, and which words those are.
import server/scenarios { CommandResult }
import /src/main { details, expect_report, refusal, with_tool }

test "beside an optional value, each name takes just what's written on it" with scenarios {
  screen = """
    Usage: diff [OPTION]... FILE1 FILE2

      -u, -U NUM, --unified[=NUM]  Show lines of context.
      -q, --brief                  Say only whether they differ.
      -o, --out=FILE               Write there.
    """
  expected = """
    ok line 1: diff -u a b
      usage: diff [OPTION]... FILE1 FILE2
      --unified
      FILE1 = a
      FILE2 = b

    ok line 2: diff -uq a b
      usage: diff [OPTION]... FILE1 FILE2
      --unified
      --brief
      FILE1 = a
      FILE2 = b

    ok line 3: diff -U 3 a b
      usage: diff [OPTION]... FILE1 FILE2
      --unified = 3
      FILE1 = a
      FILE2 = b

    ok line 4: diff --uni=5 -o c a b
      usage: diff [OPTION]... FILE1 FILE2
      --unified = 5
      --out = c
      FILE1 = a
      FILE2 = b

    4 examples: 4 ok, 0 failed

    """
  input = "diff -u a b\ndiff -uq a b\ndiff -U 3 a b\ndiff --uni=5 -o c a b\n"
  expect_report(screen, input, CommandResult { exit_code: 0, stdout: expected })
}

test "diff's -u leaves a file name alone, and its -U needs a value" with scenarios {
  screen = """
    Usage: diff [OPTION]... FILE1 FILE2

      -u, -U NUM, --unified[=NUM]  Show lines of context.
      -q, --brief                  Say only whether they differ.
      -o, --out=FILE               Write there.
    """
  expected = """
    FAIL line 1: diff -u a
      diff -u a
                ^
      stopped after word 3: the example ends too soon
      expected: FILE2
      closest usage: diff [OPTION]... FILE1 FILE2

    FAIL line 2: diff a b -U
      diff a b -U
               ^^
      stopped at word 4: -U has no value
      expected: a value after -U
      closest usage: diff [OPTION]... FILE1 FILE2

    2 examples: 0 ok, 2 failed

    """
  input = "diff -u a\ndiff a b -U\n"
  expect_report(screen, input, CommandResult { exit_code: 1, stdout: expected })
}

test "a usage line can give a letter its long name's optional value" with scenarios {
  screen = """
    usage: git cherry-pick [-x] [-S[<keyid>]] [-u<mode>] [-F] <commit>...

        -x                    append commit name
        -S, --gpg-sign[=<key-id>]
                              GPG sign commit
        -u, --untracked-files[=<mode>]
                              show untracked files
        -F, --classify[=<when>]
                              mark each kind
    """
  expected = """
    ok line 1: git cherry-pick -xS1A2B abc
      usage: git cherry-pick [-x] [-S[<keyid>]] [-u<mode>] [-F] <commit>...
      cherry-pick
      -x
      --gpg-sign = 1A2B
      <commit> = abc

    ok line 2: git cherry-pick -S abc def
      usage: git cherry-pick [-x] [-S[<keyid>]] [-u<mode>] [-F] <commit>...
      cherry-pick
      --gpg-sign
      <commit> = abc def

    ok line 3: git cherry-pick -uno -Fx abc
      usage: git cherry-pick [-x] [-S[<keyid>]] [-u<mode>] [-F] <commit>...
      cherry-pick
      --untracked-files = no
      --classify
      -x
      <commit> = abc

    ok line 4: git cherry-pick -u abc
      usage: git cherry-pick [-x] [-S[<keyid>]] [-u<mode>] [-F] <commit>...
      cherry-pick
      --untracked-files
      <commit> = abc

    4 examples: 4 ok, 0 failed

    """
  input = "git cherry-pick -xS1A2B abc\ngit cherry-pick -S abc def\ngit cherry-pick -uno -Fx abc\ngit cherry-pick -u abc\n"
  expect_report(screen, input, CommandResult { exit_code: 0, stdout: expected })
}

test "a usage line can't give a value to any other flag" with scenarios {
  screen =
    "usage: git cherry-pick [-S[<keyid>]] <commit>...\n\n    -S, --gpg-sign        GPG sign commit"
  expected = refusal("help:1: -S has a value here, but not in its description")
  expect_report(screen, "git cherry-pick abc\n", expected)
}

test "the -n of -n, --lines [N] shares its value" with scenarios {
  screen = "Usage: show [options] FILE\n\n  -n, --lines [N]  How many lines.\n"
  expected = """
    ok line 1: show -n 5 notes.txt
      usage: show [options] FILE
      --lines = 5
      FILE = notes.txt

    ok line 2: show notes.txt -n
      usage: show [options] FILE
      FILE = notes.txt
      --lines

    ok line 3: show -n5 notes.txt
      usage: show [options] FILE
      --lines = 5
      FILE = notes.txt

    3 examples: 3 ok, 0 failed

    """
  input = "show -n 5 notes.txt\nshow notes.txt -n\nshow -n5 notes.txt\n"
  expect_report(screen, input, CommandResult { exit_code: 0, stdout: expected })
}

test "git's way to write one value after several names" with scenarios {
  screen = "usage: git stash [(-m | --message) <message>] [<path>]\n\n  -m, --message <message>"
  with_tool(() => {
    expect details("git stash -m hi", screen)[1..] == ["stash", "--message = hi"]
    expect details("git stash -m hi f", screen)[1..] == ["stash", "--message = hi", "<path> = f"]
  })
}

test "an option takes all the words that its description gives it" with scenarios {
  screen = """
    usage: plot [-h] [--size W H] [-f F [F ...]] [--tags [T ...]] [-n [N]] OUT

    positional arguments:
      OUT

    options:
      -h, --help            show this help message and exit
      --size W H            The size.
      -f F [F ...], --files F [F ...]
                            What to read.
      --tags [T ...]        Labels.
      -n [N]                How many.
    """
  input = """
    plot out.png --size 3 -4
    plot out.png -f a - b --tags -n
    plot --tags x y -n 5 out.png
    plot -f a b -- -o.png
    plot --files=a out.png
    plot -hfa out.png
    """
  expected = """
    ok line 1: plot out.png --size 3 -4
      usage: plot [-h] [--size W H] [-f F [F ...]] [--tags [T ...]] [-n [N]] OUT
      OUT = out.png
      --size = 3 -4

    ok line 2: plot out.png -f a - b --tags -n
      usage: plot [-h] [--size W H] [-f F [F ...]] [--tags [T ...]] [-n [N]] OUT
      OUT = out.png
      --files = a - b
      --tags
      -n

    ok line 3: plot --tags x y -n 5 out.png
      usage: plot [-h] [--size W H] [-f F [F ...]] [--tags [T ...]] [-n [N]] OUT
      --tags = x y
      -n = 5
      OUT = out.png

    ok line 4: plot -f a b -- -o.png
      usage: plot [-h] [--size W H] [-f F [F ...]] [--tags [T ...]] [-n [N]] OUT
      --files = a b
      OUT = -o.png

    ok line 5: plot --files=a out.png
      usage: plot [-h] [--size W H] [-f F [F ...]] [--tags [T ...]] [-n [N]] OUT
      --files = a
      OUT = out.png

    ok line 6: plot -hfa out.png
      usage: plot [-h] [--size W H] [-f F [F ...]] [--tags [T ...]] [-n [N]] OUT
      --help
      --files = a
      OUT = out.png

    6 examples: 6 ok, 0 failed

    """
  expect_report(screen, input, CommandResult { exit_code: 0, stdout: expected })
}

test "an option's values aren't given back, and can run short" with scenarios {
  screen = """
    usage: plot [-h] [--size W H] [-f F [F ...]] [--tags [T ...]] [-n [N]] OUT

    positional arguments:
      OUT

    options:
      -h, --help            show this help message and exit
      --size W H            The size.
      -f F [F ...], --files F [F ...]
                            What to read.
      --tags [T ...]        Labels.
      -n [N]                How many.
    """
  input = """
    plot -f a b out.png
    plot -n 5
    plot out.png --size 3
    plot --size 3 -- 4 out.png
    plot --size=3 4 out.png
    plot out.png -f
    """
  expected = """
    FAIL line 1: plot -f a b out.png
      plot -f a b out.png
                          ^
      stopped after word 5: the example ends too soon, among the values of --files
      expected: OUT
      closest usage: plot [-h] [--size W H] [-f F [F ...]] [--tags [T ...]] [-n [N]] OUT

    FAIL line 2: plot -n 5
      plot -n 5
                ^
      stopped after word 3: the example ends too soon
      expected: OUT
      closest usage: plot [-h] [--size W H] [-f F [F ...]] [--tags [T ...]] [-n [N]] OUT

    FAIL line 3: plot out.png --size 3
      plot out.png --size 3
                   ^^^^^^
      stopped at word 3: --size needs 2 values
      expected: 2 values after --size
      closest usage: plot [-h] [--size W H] [-f F [F ...]] [--tags [T ...]] [-n [N]] OUT

    FAIL line 4: plot --size 3 -- 4 out.png
      plot --size 3 -- 4 out.png
           ^^^^^^
      stopped at word 2: --size needs 2 values
      expected: 2 values after --size
      closest usage: plot [-h] [--size W H] [-f F [F ...]] [--tags [T ...]] [-n [N]] OUT

    FAIL line 5: plot --size=3 4 out.png
      plot '--size=3' 4 out.png
           ^^^^^^^^^^
      stopped at word 2: --size needs 2 values
      expected: 2 values after --size
      closest usage: plot [-h] [--size W H] [-f F [F ...]] [--tags [T ...]] [-n [N]] OUT

    FAIL line 6: plot out.png -f
      plot out.png -f
                   ^^
      stopped at word 3: -f has no value
      expected: a value after -f
      closest usage: plot [-h] [--size W H] [-f F [F ...]] [--tags [T ...]] [-n [N]] OUT

    6 examples: 0 ok, 6 failed

    """
  expect_report(screen, input, CommandResult { exit_code: 1, stdout: expected })
}

test "a single dash can be a value, a command or an operand" with scenarios {
  screen = """
    Usage: t [--tags [T ...]] [-q] [-] [FILE]

      --tags [T ...]  Labels.
      -q  Say less.
    """
  input = """
    t --tags a - b -q f
    t - f
    t - -
    """
  expected = """
    ok line 1: t --tags a - b -q f
      usage: t [--tags [T ...]] [-q] [-] [FILE]
      --tags = a - b
      -q
      FILE = f

    ok line 2: t - f
      usage: t [--tags [T ...]] [-q] [-] [FILE]
      -
      FILE = f

    ok line 3: t - -
      usage: t [--tags [T ...]] [-q] [-] [FILE]
      -
      FILE = -

    3 examples: 3 ok, 0 failed

    """
  expect_report(screen, input, CommandResult { stdout: expected })
}
