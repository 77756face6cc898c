// What's printed about an example that passes, and about one that fails.
import server/scenarios { CommandResult, run_command }
import /src/main { details, expect_report, with_tool }

test "a whole report" with scenarios {
  expected = """
    ok line 1: harbor dock -vflday.log Ada 'Mary Rose' -- -7
      usage: harbor dock [options] <ship>... <berth>
      dock
      --verbose
      --force
      --log = day.log
      <ship> = Ada 'Mary Rose'
      <berth> = -7

    FAIL line 3: harbor --version > out
      a shell would act on its >: quote that, or leave it out

    2 examples: 1 ok, 1 failed

    """
  input = "$ harbor dock -vflday.log Ada 'Mary Rose' -- -7\n\nharbor --version > out\n"
  with_tool(() => {
    expect run_command("harbor", input) == CommandResult { exit_code: 1, stdout: expected }
  })
}

test "a default is shown only if its option is left out, and the line has it" with scenarios {
  with_tool(() => {
    expect details("harbor move Ada 1 2").last() == "--speed = 10 (default)"
    expect details("harbor --sp 20 move Ada 1 2")[1..]
      == ["--speed = 20", "move", "<ship> = Ada", "<x> = 1", "<y> = 2"]
    expect details("./harbor --vers") == ["usage: harbor --version", "--version"]
  })
}

test "repeats are counted or listed" with scenarios {
  with_tool(() => {
    expect details("cc -vv -Ia -v -I ''", "Usage: cc [-v]... [-I DIR]...")[1..]
      == ["-v (3 times)", "-I = a ''"]
  })
}

test "control characters don't reach the terminal" with scenarios {
  with_tool(() => {
    expect details(`t $'\x1b[2J'`, "\u{feff}Usage: t X").last() == "X = '\u{fffd}[2J'"
  })
}

test "a failure points at the furthest word, and says what was expected" with scenarios {
  with_tool(() => {
    expect details("harbor buoy set '浮 1' --moored --drift") == [
      "harbor buoy set '浮 1' --moored --drift",
      "                                ^^^^^^^",
      "stopped at word 6: --drifting doesn't fit with the words before it",
      "expected: the end of the example",
      "closest usage: harbor buoy (set | remove) <name> [--moored | --drifting]",
    ]
    expect details("harbor") == [
      "harbor",
      "       ^",
      "stopped after word 1: the example ends too soon",
      "expected: dock, move, buoy or --version",
    ]
  })
}

table Failing | example: Str           | stopped: Str                                       | expected: Str {
  program     | "ship dock a b"        | "at word 1: this isn't the program's name"         | "harbor"
  command     | "harbor buoy sink x"   | "at word 3: sink doesn't fit here"                 | "set or remove"
  too_few     | "harbor dock Ada"      | "after word 3: the example ends too soon"          | "<ship> or <berth>"
  too_many    | "harbor move a 1 2 3"  | "at word 6: 3 doesn't fit here"                    | "the end of the example"
  unknown     | "harbor move -s 1 -z"  | "at word 5: there's no option -z"                  | "<ship>"
  earlier     | "harbor sail -z"       | "at word 2: sail doesn't fit here"                 | "dock, move, buoy or --version"
  no_value    | "harbor dock a b -vl"  | "at word 5: -l has no value"                       | "a value after -l"
  value       | "harbor dock --fo=1"   | "at word 3: --force takes no value"                | "--force by itself"
  ambiguous   | "harbor --ver"         | "at word 2: --ver could be --verbose or --version" | "enough of the name to fit just one option"
  dashes      | "harbor buoy -- set x" | "at word 3: only operands can follow --, and something else is still needed" | "set or remove"
}

test "each kind of failure" with scenarios {
  with_tool(() => {
    for case in Failing.all {
      expect details(case.example)[2..4] == ["stopped {case.stopped}", "expected: {case.expected}"]
    }
  })
}

test "optional options are listed only in place of a wrong option" with scenarios {
  with_tool(() => {
    screen = "Usage: t [-a] [-b] [-c] --out=F X"
    expect details("t x", screen)[3..] == ["expected: --out", "closest usage: {screen[7..]}"]
    expect details("t -aa", screen)[3..5] == ["expected: X or --out", "also allowed: -b or -c"]
  })
}

test "a bad value isn't blamed when its option doesn't fit either" with scenarios {
  screen = "Usage: t go [--as=(json|text)]\n       t stop"
  with_tool(() => {
    expect details("t stop --as xml", screen)[2..4] == [
      "stopped at word 3: --as doesn't fit with the words before it",
      "expected: the end of the example",
    ]
  })
}

test "a usage line that nothing can match is called that" with scenarios {
  with_tool(() => {
    expect details("t -- go", "Usage: t -- go")[3]
      == "expected: nothing, since no example can match these usage lines"
  })
}

test "an example with an open quote fails" with scenarios {
  expected =
    "FAIL line 1: t 'a\n  it has an unfinished quote or escape\n\n1 example: 0 ok, 1 failed\n"
  expect_report("Usage: t [X]", "t 'a", CommandResult { exit_code: 1, stdout: expected })
}
