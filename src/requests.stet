// Recognizes an example that only asks for help or the version, and so needn't match a usage line.
import ./arguments { Argument }
import ./help { UsageLine }
import ./machine { Machine }
import ./matcher
import ./options { Spelling }

pub table Topic | option: Str | may_follow_commands: Bool | may_need_value: Bool {
  help          | "--help"    | true                      | true
  version       | "--version" | false                     | false
}

pub data Request { topic: Topic, commands: List<Text> }

// Whether the arguments are just the request's commands, as plain words, and then its option. A
// `--version` that needs a value is about some other version than the tool's.
pub spec fn is_written(request: Request, given: [Argument], spellings: [Spelling]) -> Bool {
  full_name = if request.topic is :help { "--help" } else { "--version" }
  given.size == request.commands.size + 1
    and (request.topic is :help or request.commands.is_empty())
    and (every i in 0..request.commands.size {
      given[i].meaning is :word(word) and word == request.commands[i]
    })
    and given[given.size - 1].meaning is :option(name, _)
    and any spelling in spellings {
      spelling.text == full_name
        and spelling.option == name
        and (request.topic is :help or spelling.takes is not :value)
    }
}

// Whether one line can begin with the request's commands, and doesn't rule out the option's values.
pub spec fn is_allowed(
  request: Request,
  given: [Argument],
  lines: [UsageLine],
  machines: [Machine],
) -> Bool {
  any i in 0..min(lines.size, machines.size) {
    machine.opens_with(machines[i].steps, request.commands)
      and every argument in given { not lines[i].limits.rules_out(argument.meaning) }
  }
}

// `machines` has the machine of each of `lines`.
pub fn find(
  lines: [UsageLine],
  machines: [Machine],
  given: [Argument],
  spellings: [Spelling],
) -> Request? {
  claim if result is some(request) { is_written(request, given, spellings) }
  claim if result is some(request) { is_allowed(request, given, lines, machines) }

  some(:option(name, _)) = given.last()?.meaning else return none
  topic = try Topic.all.first_where(one => {
    options.find_exact(spellings, one.option) is some(found)
      and found.option == name
      and (one.may_need_value or found.takes is not :value)
  })

  var commands = List<Text>()
  for argument in given[..given.size - 1] {
    :word(command) = argument.meaning else return none
    commands.push(command)
  }

  if not commands.is_empty() and not topic.may_follow_commands { return none }

  // A line that doesn't have the option can't excuse a value that those which have it refuse.
  begun = List
    .filled_by(lines.size, index => index)
    .filter(index => matcher.can_begin_with_commands(machines[index], commands))
  with_option = begun.filter(index => machines[index].options().has(name))
  judges = if with_option.is_empty() { begun } else { with_option }
  if judges.all(index => lines[index].limits.find_refused(given) is not none) { return none }

  Request { topic, commands }
}
