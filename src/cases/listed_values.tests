// Lists of an option's values, such as `--as=(json|text)`.
import server/scenarios { CommandResult }
import /src/main { details, expect_report, with_tool }

test "a value has to be one of those that are listed" with scenarios {
  screen = each(
    "Usage: t [--as=(json|text)]\n\n-a, --as=FORMAT",
    "Usage: t [-a (json | text)]\n\n-a, --as=FORMAT",
    "Usage: t [(-a | --as) (json | text)]\n\n-a, --as=FORMAT",
    "Usage: t [-a \{json,text}]\n\n-a \{json,text}, --as \{json,text}  How",
    "Usage: t [options]\n\n-a, --as=\{json|text}",
  )
  with_tool(() => {
    expect details("t -ajson", screen)[1..] == ["--as = json"]
    expect details("t -axml", screen)[2..4]
      == ["stopped at word 2: -a can't be xml", "expected: json or text"]
    expect details("t --as xml", screen)[2] == "stopped at word 3: --as can't be xml"
  })
}

test "one word lists the values of the option before it" with scenarios {
  screen = """
    Usage: t [--color auto|never] [--mode \{a,b}] [--log on|off] FILE

      --log STATE  Whether to log.
    """
  input = """
    t x --mode=a --color never --log off
    t never x
    t --color bogus x
    t x --log 1
    """
  expected = """
    ok line 1: t x --mode=a --color never --log off
      usage: t [--color auto|never] [--mode \{a,b}] [--log on|off] FILE
      FILE = x
      --mode = a
      --color = never
      --log = off

    FAIL line 2: t never x
      t never x
              ^
      stopped at word 3: x doesn't fit here
      expected: the end of the example
      closest usage: t [--color auto|never] [--mode \{a,b}] [--log on|off] FILE

    FAIL line 3: t --color bogus x
      t --color bogus x
                ^^^^^
      stopped at word 3: --color can't be bogus
      expected: auto or never
      closest usage: t [--color auto|never] [--mode \{a,b}] [--log on|off] FILE

    FAIL line 4: t x --log 1
      t x --log 1
                ^
      stopped at word 4: --log can't be 1
      expected: on or off
      closest usage: t [--color auto|never] [--mode \{a,b}] [--log on|off] FILE

    4 examples: 1 ok, 3 failed

    """
  expect_report(screen, input, CommandResult { exit_code: 1, stdout: expected })
}

test "a list can have dots after it, or be for the first of two values" with scenarios {
  screen = """
    Usage: t -o a|b... [--set \{x,Y} VALUE] FILE

      -o FORMAT  What to write.
      --set KEY VALUE  A setting.
    """
  input = """
    t -o a -o b --set Y 1 f
    t -o c f
    t -o a --set y 1 f
    """
  expected = """
    ok line 1: t -o a -o b --set Y 1 f
      usage: t -o a|b... [--set \{x,Y} VALUE] FILE
      -o = a b
      --set = Y 1
      FILE = f

    FAIL line 2: t -o c f
      t -o c f
           ^
      stopped at word 3: -o can't be c
      expected: a or b
      closest usage: t -o a|b... [--set \{x,Y} VALUE] FILE

    FAIL line 3: t -o a --set y 1 f
      t -o a --set y 1 f
                   ^
      stopped at word 5: --set can't be y
      expected: x or Y
      closest usage: t -o a|b... [--set \{x,Y} VALUE] FILE

    3 examples: 1 ok, 2 failed

    """
  expect_report(screen, input, CommandResult { exit_code: 1, stdout: expected })
}

test "Click's [fast|slow] lists an option's values" with scenarios {
  screen = """
    Usage: pack [OPTIONS] [FILES]...

    Options:
      -m, --mode [fast|slow]  How to run.  [default: fast]
      --log [DEBUG|INFO]      What to log.
      --help                  Show this message and exit.
    """
  input = """
    pack --mode slow a
    pack -m slow --log INFO a b
    pack --mode=bogus a
    pack --mode bogus a
    """
  expected = """
    ok line 1: pack --mode slow a
      usage: pack [OPTIONS] [FILES]...
      --mode = slow
      FILES = a

    ok line 2: pack -m slow --log INFO a b
      usage: pack [OPTIONS] [FILES]...
      --mode = slow
      --log = INFO
      FILES = a b

    FAIL line 3: pack --mode=bogus a
      pack '--mode=bogus' a
           ^^^^^^^^^^^^^^
      stopped at word 2: --mode can't be bogus
      expected: fast or slow
      closest usage: pack [OPTIONS] [FILES]...

    FAIL line 4: pack --mode bogus a
      pack --mode bogus a
                  ^^^^^
      stopped at word 3: --mode can't be bogus
      expected: fast or slow
      closest usage: pack [OPTIONS] [FILES]...

    4 examples: 2 ok, 2 failed

    """
  expect_report(screen, input, CommandResult { exit_code: 1, stdout: expected })
}

test "argparse's \{DEBUG,INFO} allows just those values" with scenarios {
  screen = """
    usage: app [--log \{DEBUG,INFO}] [--jobs (auto|N)] FILE

    options:
      --log \{DEBUG,INFO}  what to log
      --jobs (auto|N)     how many at once
    """
  input = """
    app --log INFO --jobs 3 a
    app --log BOGUS a
    app --log=info a
    """
  expected = """
    ok line 1: app --log INFO --jobs 3 a
      usage: app [--log \{DEBUG,INFO}] [--jobs (auto|N)] FILE
      --log = INFO
      --jobs = 3
      FILE = a

    FAIL line 2: app --log BOGUS a
      app --log BOGUS a
                ^^^^^
      stopped at word 3: --log can't be BOGUS
      expected: DEBUG or INFO
      closest usage: app [--log \{DEBUG,INFO}] [--jobs (auto|N)] FILE

    FAIL line 3: app --log=info a
      app '--log=info' a
          ^^^^^^^^^^^^
      stopped at word 2: --log can't be info
      expected: DEBUG or INFO
      closest usage: app [--log \{DEBUG,INFO}] [--jobs (auto|N)] FILE

    3 examples: 1 ok, 2 failed

    """
  expect_report(screen, input, CommandResult { exit_code: 1, stdout: expected })
}

test "a list with a placeholder in it allows any value" with scenarios {
  with_tool(() => {
    expect details("t --jobs=4", "Usage: t --jobs=(auto|N)")[1] == "--jobs = 4"
  })
}

test "a list with a placeholder allows any value, even if another list has none" with scenarios {
  with_tool(() => {
    screen = "Usage: t check --jobs=(1|2)\n       t build --jobs=(auto|N)"
    expect details("t build --jobs=auto", screen)[1..] == ["build", "--jobs = auto"]
  })
}

test "one line's listed values don't go for another" with scenarios {
  screen = """
    Usage:
      t get --as=(json|text)
      t put --as=(xml|csv)
    """
  input = """
    t put --as xml
    t get --as=xml
    t --as=xml get
    t --as pdf get
    """
  expected = """
    ok line 1: t put --as xml
      usage: t put --as=(xml|csv)
      put
      --as = xml

    FAIL line 2: t get --as=xml
      t get '--as=xml'
            ^^^^^^^^^^
      stopped at word 3: --as can't be xml
      expected: json or text
      closest usage: t get --as=(json|text)

    FAIL line 3: t --as=xml get
      t '--as=xml' get
                   ^^^
      stopped at word 3: get doesn't fit here
      expected: put
      closest usage: t put --as=(xml|csv)

    FAIL line 4: t --as pdf get
      t --as pdf get
             ^^^
      stopped at word 3: --as can't be pdf
      expected: json, text, xml or csv

    4 examples: 1 ok, 3 failed

    """
  expect_report(screen, input, CommandResult { exit_code: 1, stdout: expected })
}

test "a line with no list has the description's, or allows any value" with scenarios {
  screen = """
    Usage:
      t get --as=(json|text) [--to=(a|b)]
      t put --as=FMT
      t send --to=PLACE

      --to=(a|b|c)  Where it goes.
    """
  input = """
    t put --as=xml
    t send --to c
    t send --to d
    t get --as json --to c
    """
  expected = """
    ok line 1: t put --as=xml
      usage: t put --as=FMT
      put
      --as = xml

    ok line 2: t send --to c
      usage: t send --to=PLACE
      send
      --to = c

    FAIL line 3: t send --to d
      t send --to d
                  ^
      stopped at word 4: --to can't be d
      expected: a, b or c
      closest usage: t send --to=PLACE

    FAIL line 4: t get --as json --to c
      t get --as json --to c
                           ^
      stopped at word 6: --to can't be c
      expected: a or b
      closest usage: t get --as=(json|text) [--to=(a|b)]

    4 examples: 2 ok, 2 failed

    """
  expect_report(screen, input, CommandResult { exit_code: 1, stdout: expected })
}

test "words that only look like an option's values" with scenarios {
  screen = """
    Usage: t [-t dsa | rsa] [--point X Y] [--color[=WHEN]] [FILE]

      --color[=WHEN]  When to use color.
    """
  input = """
    t -t ed --point 1 2
    t --color x
    """
  expected = """
    ok line 1: t -t ed --point 1 2
      usage: t [-t dsa | rsa] [--point X Y] [--color[=WHEN]] [FILE]
      -t = ed
      --point
      X = 1
      Y = 2

    ok line 2: t --color x
      usage: t [-t dsa | rsa] [--point X Y] [--color[=WHEN]] [FILE]
      --color
      FILE = x

    2 examples: 2 ok, 0 failed

    """
  expect_report(screen, input, CommandResult { exit_code: 0, stdout: expected })
}
