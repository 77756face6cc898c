# Notes

## Open questions
The spec is silent on these. Each has the answer that the program gives today.

- Is `--verb` ambiguous when both `--verb` and `--verbose` exist? No: a full name isn't shortened.
- Can a command come after `--`? No: the spec says that everything there is an operand. For the
  same reason, `--out --` leaves `--out` without a value.
- Does `[-a -b]` allow `-a` alone? No: brackets are all or nothing. `[-ab]` allows either.
- Does `[options]` cover an option that some usage line names? No, as in docopt. Otherwise
  `tool [options] <file>` would swallow the `--version` of a line `tool --version`.

## Rules that must always hold
1. An example passes if it agrees with a usage line, and only then.
2. A shortened option is accepted only when exactly one option fits it.
3. Everything after a bare `--` is an operand.
4. A repeated operand leaves enough words for the required operands that follow it.
5. No word of a passing example is lost, or bound twice.
6. A failure points at the first word that no usage line can take, and whatever it says was
   expected could really stand there.
