fn bare_part(line: Str) -> Text {
  var state = Quoting.new(), bare = ""
  for byte in line.bytes {
    if state.read(byte) { bare.push_char(Char(byte)) }
  }

  if state.end_line() { bare + " (joined)" } else { bare }
}

expect bare_part(`a'b\'c"d\"e"f\gh$'i\'j'k`) == "acfh$k"
expect bare_part(each(`a\`, `a"b\`)) == "a (joined)"
expect bare_part(each(`a\\`, `a'b\`)) == "a"
