// Recognizes an example that only asks for help or the version, and so needn't match a usage line.
import ./arguments { Argument }
import ./help { UsageLine }
import ./machine { Machine }
import ./matcher
import ./options { Spelling }

pub table Topic | option: Str | may_follow_commands: Bool {
  help          | "--help"    | true
  version       | "--version" | false
}

pub data Request { topic: Topic, commands: List<Text> }

// `machines` has the machine of each of `lines`.
pub fn find(
  lines: [UsageLine],
  machines: [Machine],
  given: [Argument],
  spellings: [Spelling],
) -> Request? {
  some(:option(name, _)) = given.last()?.meaning else return none
  topic =
    try Topic.all.first_where(one => options.find_exact(spellings, one.option)?.option == name)

  var commands = List<Text>()
  for argument in given[..given.size - 1] {
    :word(command) = argument.meaning else return none
    commands.push(command)
  }

  if not commands.is_empty() and not topic.may_follow_commands { return none }

  // A line that doesn't have the option can't excuse a value that those which have it refuse.
  begun = List
    .filled_by(lines.size, index => index)
    .filter(index => matcher.can_begin_with_commands(machines[index], commands))
  with_option = begun.filter(index => machines[index].options().has(name))
  judges = if with_option.is_empty() { begun } else { with_option }
  if judges.all(index => lines[index].limits.find_refused(given) is not none) { return none }

  Request { topic, commands }
}
