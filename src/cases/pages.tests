// Examples on Markdown pages, from finding them to the exit code.
import server/scenarios { CommandResult, run_command, write_file }
import /src/main { harbor, refusal, with_tool }

test "a page's examples are found among its prose and output" with scenarios {
  page = """
    # Docking

    harbor dock is the main command. Try `harbor dock` with a ship.

    ```
    Usage:
      harbor dock [options] <ship>... <berth>
    ```

    1. Dock a ship:

       ```console
       $ harbor dock -vf Ada pier-4   # quickly
       harbor docked Ada at pier-4
       $ ls
       $ harbor move Ada 3 \\
           4 --sp 20
       ```

    ```python
    harbor = connect()
    ```

    ~~~sh title="Buoys"
    # harbor buoy is for buoys
    harbor buoy set north --moored --drifting
    ~~~

    """
  expected = """
    ok guide.md:13: harbor dock -vf Ada pier-4
      usage: harbor dock [options] <ship>... <berth>
      dock
      --verbose
      --force
      <ship> = Ada
      <berth> = pier-4

    ok guide.md:16: harbor move Ada 3 4 --sp 20
      usage: harbor move <ship> <x> <y> [--speed=<knots>]
      move
      <ship> = Ada
      <x> = 3
      <y> = 4
      --speed = 20

    FAIL guide.md:26: harbor buoy set north --moored --drifting
      harbor buoy set north --moored --drifting
                                     ^^^^^^^^^^
      stopped at word 6: --drifting doesn't fit with the words before it
      expected: the end of the example
      closest usage: harbor buoy (set | remove) <name> [--moored | --drifting]

    3 examples: 2 ok, 1 failed

    """
  with_tool(() => {
    write_file("guide.md", page)
    expect run_command("--markdown harbor guide.md")
      == CommandResult { exit_code: 1, stdout: expected }
  })
}

test "a block can open on a list item's first line" with scenarios {
  page = """
    # Docking

    - ```sh
      harbor dock Ada pier-4
      ```
    - ```text
      harbor is not run here
      ```

    1. ```console
       $ harbor move Ada 3 4
       harbor moved it
       ```

    ```
    harbor dokc Ada pier-4
    ```

    """
  expected = """
    ok guide.md:4: harbor dock Ada pier-4
      usage: harbor dock [options] <ship>... <berth>
      dock
      <ship> = Ada
      <berth> = pier-4

    ok guide.md:11: harbor move Ada 3 4
      usage: harbor move <ship> <x> <y> [--speed=<knots>]
      move
      <ship> = Ada
      <x> = 3
      <y> = 4
      --speed = 10 (default)

    FAIL guide.md:16: harbor dokc Ada pier-4
      harbor dokc Ada pier-4
             ^^^^
      stopped at word 2: dokc doesn't fit here
      expected: dock, move, buoy or --version

    3 examples: 2 ok, 1 failed

    """
  with_tool(() => {
    write_file("guide.md", page)
    expect run_command("--markdown harbor guide.md")
      == CommandResult { exit_code: 1, stdout: expected }
  })
}

test "a block in a nested list item, whose operators touch" with scenarios {
  page = """
    - 1. ```sh
         t a >| log;# t b c
         t b 2>&1>log &&
           t c
         ```

    """
  expected = """
    ok page.md:2: t a >| log
      usage: t FILE
      FILE = a

    ok page.md:3: t b 2>&1>log
      usage: t FILE
      FILE = b

    ok page.md:4: t c
      usage: t FILE
      FILE = c

    3 examples: 3 ok, 0 failed

    """
  with_tool(() => {
    write_file("help", "Usage: t FILE\n")
    write_file("page.md", page)
    expect run_command("--markdown help page.md") == CommandResult { stdout: expected }
  })
}

test "no join leaves its block" with scenarios {
  page = """
    ```sh
    harbor dock Ada \\
    ```
    pier-4

    ```harbor sink``` is not a block.

    ```sh
    harbor dock 'Mary Rose pier-4
    harbor buoy remove north
    ```

    """
  expected = """
    FAIL joins.md:2: harbor dock Ada
      it has an unfinished quote or escape

    FAIL joins.md:9: harbor dock 'Mary Rose pier-4
      it has an unfinished quote or escape

    ok joins.md:10: harbor buoy remove north
      usage: harbor buoy (set | remove) <name> [--moored | --drifting]
      buoy
      remove
      <name> = north

    3 examples: 1 ok, 2 failed

    """
  with_tool(() => {
    write_file("joins.md", page)
    expect run_command("--markdown harbor joins.md")
      == CommandResult { exit_code: 1, stdout: expected }
  })
}

test "a page's lines are split into commands, without their redirections" with scenarios {
  page = """
    ```bash
    cd /srv && LANG=C sudo ./harbor dock Ada pier-4 >> dock.log 2>&1
    harbor --version | head -1; harbor move Ada 3 4 &
    harbor dock 'A|B' "x > y" <in.txt 2> err.txt pier-1
    sudo harbor move Ada >log 3 4 5
    harbor move Ada 3 4>log
    ```

    """
  expected = """
    ok shell.md:2: LANG=C sudo ./harbor dock Ada pier-4 >> dock.log 2>&1
      usage: harbor dock [options] <ship>... <berth>
      dock
      <ship> = Ada
      <berth> = pier-4

    ok shell.md:3: harbor --version
      usage: harbor --version
      --version

    ok shell.md:3: harbor move Ada 3 4
      usage: harbor move <ship> <x> <y> [--speed=<knots>]
      move
      <ship> = Ada
      <x> = 3
      <y> = 4
      --speed = 10 (default)

    ok shell.md:4: harbor dock 'A|B' "x > y" <in.txt 2> err.txt pier-1
      usage: harbor dock [options] <ship>... <berth>
      dock
      <ship> = 'A|B' 'x > y'
      <berth> = pier-1

    FAIL shell.md:5: sudo harbor move Ada >log 3 4 5
      harbor move Ada 3 4 5
                          ^
      stopped at word 6: 5 doesn't fit here
      expected: the end of the example
      closest usage: harbor move <ship> <x> <y> [--speed=<knots>]

    FAIL shell.md:6: harbor move Ada 3 4>log
      harbor move Ada 3
                        ^
      stopped after word 4: the example ends too soon
      expected: <y>
      closest usage: harbor move <ship> <x> <y> [--speed=<knots>]

    6 examples: 4 ok, 2 failed

    """
  with_tool(() => {
    write_file("shell.md", page)
    expect run_command("--markdown harbor shell.md")
      == CommandResult { exit_code: 1, stdout: expected }
  })
}

test "a page on standard input, with joined lines and placeholders" with scenarios {
  input = """
    ```console
    $ cat ships.txt |
        harbor dock - pier-4 &&
        echo done
    done
    $ harbor dock --log=<log-file> <ship> <berth>
    $ harbor move Ada 3 4 >
    ```

    """
  expected = """
    ok -:3: harbor dock - pier-4
      usage: harbor dock [options] <ship>... <berth>
      dock
      <ship> = -
      <berth> = pier-4

    ok -:6: harbor dock --log=<log-file> <ship> <berth>
      usage: harbor dock [options] <ship>... <berth>
      dock
      --log = '<log-file>'
      <ship> = '<ship>'
      <berth> = '<berth>'

    FAIL -:7: harbor move Ada 3 4 >
      a shell would act on its >: quote that, or leave it out

    3 examples: 2 ok, 1 failed

    """
  with_tool(() => {
    expect run_command("--markdown harbor", input)
      == CommandResult { exit_code: 1, stdout: expected }
  })
}

test "pages are read in order, and skips aren't failures" with scenarios {
  page_a = """
    ```sh
    cat harbor.yml | xargs harbor dock
    harbor dock $(cat ships.txt) pier-4 && harbor --version  # all of them
    echo $(date) it's late
    pip install harbor-cli
    ```

    """
  page_empty = """
    Nothing here.

    """
  page_b = """
    ````markdown
    ```sh
    harbor sink Ada
    ```
    ````

    ```
    harbor --version

    """
  expected = """
    skip docs/a.md:2: xargs harbor dock
      the program isn't the first word

    skip docs/a.md:3: harbor dock $(cat ships.txt) pier-4 && harbor --version
      only a shell can work out its words

    ok docs/b.md:8: harbor --version
      usage: harbor --version
      --version

    3 examples: 1 ok, 0 failed, 2 skipped

    """
  with_tool(() => {
    write_file("docs/a.md", page_a)
    write_file("docs/empty.md", page_empty)
    write_file("docs/b.md", page_b)
    expect run_command("--markdown harbor docs/a.md docs/empty.md docs/b.md")
      == CommandResult { exit_code: 0, stdout: expected }
  })
}

test "a failure beside skips exits with 1" with scenarios {
  with_tool(() => {
    result = run_command("--markdown harbor", input: "```\nman harbor; harbor")
    expect result.exit_code == 1
    expect result.stdout.ends_with("\n2 examples: 0 ok, 1 failed, 1 skipped\n")
  })
}

test "if everything is skipped, the report is followed by exit code 2" with scenarios {
  page = """
    ```sh
    sudo -u ann harbor --version
    ```

    """
  expected = """
    skip only.md:2: sudo -u ann harbor --version
      the program isn't the first word

    1 example: 0 ok, 0 failed, 1 skipped

    """
  with_tool(() => {
    write_file("only.md", page)
    expect run_command("--markdown harbor only.md")
      == CommandResult { ..refusal("every example was skipped"), stdout: expected }
  })
}

test "pages with no examples get no report" with scenarios {
  page = """
    Run `harbor --version`.

        harbor --version

    ```text
    harbor --version
    ```

    """
  with_tool(() => {
    write_file("none.md", page)
    expect run_command("--markdown harbor none.md") == refusal("found no examples on any page")
  })
}

test "a page can be standard input, but only once" with scenarios {
  page = "```\nharbor --version"
  entry = "2: harbor --version\n  usage: harbor --version\n  --version\n\n"
  with_tool(() => {
    write_file("a.md", page)
    expect run_command("--markdown harbor a.md - a.md", input: page).stdout
      == "ok a.md:{entry}ok -:{entry}ok a.md:{entry}3 examples: 3 ok, 0 failed\n"
    expect run_command("--markdown - a.md", input: harbor) == run_command("harbor a.md --markdown")
    for operands in ["-", "- -", "- a.md -", "harbor - a.md -"] {
      expect run_command("--markdown {operands}") == refusal("standard input can be used only once")
    }
  })
}

test "there's no report if any page can't be read" with scenarios {
  with_tool(() => {
    write_file("a.md", "\u{feff}```\r\nharbor --version\r\n```\r\n")
    expect run_command("--markdown harbor a.md").exit_code == 0
    expect run_command("--markdown harbor a.md x") == refusal("x: no such file or folder")
    expect run_command("--markdown harbor a.md -", input: [0xff])
      == refusal("standard input: it isn't UTF-8")
  })
}
