// These tests run the real main on a simulated machine. Those here are about the command line and
// its files. The rest are in cases/, with a file for each subject, and use the helpers below.
import server/scenarios { CommandResult, run_command, start_command, write_file }

pub const harbor: [u8] = embed "../sample/help.txt"

pub fn with_tool(scene: fn()) {
  scenarios.run(main, autostart: false, () => {
    write_file("harbor", harbor)
    write_file("one", "harbor --version")
    scene()
  })
}

// The lines that are printed about one example, between its heading and the summary.
pub fn details(example: Str, screen: [u8] = harbor) -> List<Text> {
  write_file("help", screen)
  lines = run_command("help", input: example).stdout.lines().map(line => "{line.trim_prefix("  ")}")
  lines[1..lines.size - 2].list()
}

pub fn expect_report(screen: Str, input: Str, expected: CommandResult) {
  with_tool(() => {
    write_file("help", screen)
    expect run_command("help", input) == expected
  })
}

pub fn refusal(message: Str) -> CommandResult {
  CommandResult { exit_code: 2, stderr: "usage-check: {message}\n" }
}

test "either input can be standard input" with scenarios {
  with_tool(() => {
    from_files = run_command("harbor one")
    expect from_files.exit_code == 0
    expect run_command("- one", input: harbor) == from_files
    expect run_command("harbor -", input: "harbor --version") == from_files
    expect run_command("-") == refusal("HELP and EXAMPLES can't both be standard input")
  })
}

test "inputs that can't be used" with scenarios {
  with_tool(() => {
    expect run_command("x one") == refusal("x: no such file or folder")
    expect run_command("one one") == refusal("one: found no usage line after a \"Usage:\"")
    expect run_command("- one", input: "\nUsage: t [a")
      == refusal("standard input:2: a [ is never closed")
    expect run_command("harbor", input: "# none") == refusal("standard input: found no examples")
    expect run_command("harbor", input: [0xff]) == refusal("standard input: it isn't UTF-8")
  })
}

test "a reader that goes away ends the tool with 141" with scenarios {
  with_tool(() => {
    process = start_command("harbor one")
    process.close_output()
    expect process.wait_for_exit(1m) == 141
  })
}

test "only --markdown takes several files" with scenarios {
  with_tool(() => {
    expect run_command("harbor one one")
      == refusal("too many arguments: expected at most 2 without --markdown (see --help)")
  })
}
