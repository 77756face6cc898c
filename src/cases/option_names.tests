// Which names a screen gives an option.
import server/scenarios { CommandResult }
import /src/main { details, expect_report, refusal, with_tool }

test "a name that can't be read doesn't hide the rest of its description" with scenarios {
  screen = """
    Usage: t [options] [FILE]...

      -COLUMN, --columns=COLUMN     Write that many columns.
      --color                       Use color.
      -m, --[no-]message <message>  Say this.
      --sort (name|-name)           Sort up or down.
    """
  with_tool(() => {
    expect details("t --col", screen)[2] == "stopped at word 2: --col could be --columns or --color"
    expect details("t -m hi a", screen)[1..] == ["--message = hi", "FILE = a"]
    expect details("t --sort -name a", screen)[1..] == ["--sort = -name", "FILE = a"]
  })
}

test "an option can be described twice, and a letter can stand for one value" with scenarios {
  screen = """
    Usage: ls [OPTION]... [FILE]...

      --style=WORD  How to mark names.
      -p, --style=slash  Mark folders.
      --time  Show the time.
      --time=WORD  Show that time.
      -COLUMN, --columns=COLUMN  How many.
    """
  input = """
    ls -p a
    ls --time a --style none
    ls --time=birth --col 2
    """
  expected = """
    ok line 1: ls -p a
      usage: ls [OPTION]... [FILE]...
      -p
      FILE = a

    ok line 2: ls --time a --style none
      usage: ls [OPTION]... [FILE]...
      --time
      FILE = a
      --style = none

    ok line 3: ls --time=birth --col 2
      usage: ls [OPTION]... [FILE]...
      --time = birth
      --columns = 2

    3 examples: 3 ok, 0 failed

    """
  expect_report(screen, input, CommandResult { stdout: expected })
}

test "a screen is refused if one letter stands for two options" with scenarios {
  screen = "Usage: t [options] FILE\n\n  -v, --verbose  Say more.\n  -v, --verify   Check it.\n"
  expected = refusal("help:4: -v already stands for another option, so it can't mean --verify")
  expect_report(screen, "t f\n", expected)
}

test "git's --[no-]edit in a usage line" with scenarios {
  screen = """
    usage: git revert [--[no-]edit] [-n] <commit>...

        -n, --no-commit       don't automatically commit
        -e, --edit            edit the commit message
    """
  input = """
    git revert --no-edit HEAD
    git revert -ne a b
    git revert --edit --no-edit a
    """
  expected = """
    ok line 1: git revert --no-edit HEAD
      usage: git revert [--[no-]edit] [-n] <commit>...
      revert
      --no-edit
      <commit> = HEAD

    ok line 2: git revert -ne a b
      usage: git revert [--[no-]edit] [-n] <commit>...
      revert
      --no-commit
      --edit
      <commit> = a b

    FAIL line 3: git revert --edit --no-edit a
      git revert --edit --no-edit a
                        ^^^^^^^^^
      stopped at word 4: --no-edit doesn't fit with the words before it
      expected: <commit>
      also allowed: --no-commit
      closest usage: git revert [--[no-]edit] [-n] <commit>...

    3 examples: 2 ok, 1 failed

    """
  expect_report(screen, input, CommandResult { exit_code: 1, stdout: expected })
}

test "a --no- name that's described beside its opposite" with scenarios {
  screen = """
    usage: paint [--color | --no-color] [-q] OUT

    options:
      --color, --no-color  Whether to use color.
      -q                   Say less.
    """
  input = """
    paint --no-color a
    paint --col a
    paint a --color --no-color
    """
  expected = """
    ok line 1: paint --no-color a
      usage: paint [--color | --no-color] [-q] OUT
      --no-color
      OUT = a

    ok line 2: paint --col a
      usage: paint [--color | --no-color] [-q] OUT
      --color
      OUT = a

    FAIL line 3: paint a --color --no-color
      paint a --color --no-color
                      ^^^^^^^^^^
      stopped at word 4: --no-color doesn't fit with the words before it
      expected: the end of the example
      also allowed: -q
      closest usage: paint [--color | --no-color] [-q] OUT

    3 examples: 2 ok, 1 failed

    """
  expect_report(screen, input, CommandResult { exit_code: 1, stdout: expected })
}
