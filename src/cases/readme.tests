// The examples in README.md, which have to run as they're shown there.
import server/scenarios { run_command, write_file }
import /src/main { harbor, with_tool }

const readme: [u8] = embed "../../README.md"
const list: [u8] = embed "../../sample/examples.txt"
const page: [u8] = embed "../../sample/guide.md"

// Runs a command that the README shows, and says of each part of its output whether that's shown.
fn parts_shown(arguments: Str) -> List<Bool> {
  expect readme.contains("    tmp/usage-check {arguments}\n")
  write_file("sample/help.txt", harbor)
  write_file("sample/examples.txt", list)
  write_file("sample/guide.md", page)
  run_command(arguments).stdout.split_text("\n\n").map(part => {
    readme.contains(part.lines().map(line => "    {line}\n").join(""))
  })
}

test "the README shows the first and third results for a list, and all for a page" with scenarios {
  with_tool(() => {
    expect parts_shown("sample/help.txt sample/examples.txt") == [true, false, true, false, false]
    expect parts_shown("--markdown sample/help.txt sample/guide.md") == [true, true, true]
  })
}
