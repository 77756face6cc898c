// Holds an option to the values that a help screen lists for it, as in `--as=(json|text)`.
import ./arguments { Argument, Meaning }
import ./notation

// One list. If it has a placeholder in it, as `(auto|N)` has, it's open to any value.
pub data Listing {
  option: Text,
  place: Size,    // Which of the option's values it's for, from 0.
  is_last: Bool,  // No placeholder follows it, so it's for any later values too.
  values: List<Text>,
  is_open: Bool,
}

// The lists among an option's placeholders, each of which is its one word or its values.
pub fn listings_of(option: Str, placeholders: [List<Text>]) -> List<Listing> {
  var found = List<Listing>()
  for place, values in placeholders {
    if values.size < 2 { continue }
    is_open = values.any(value => notation.is_placeholder(value))
    found.push(Listing { option, place, is_last: place == placeholders.size - 1, values, is_open })
  }

  found
}

// The lists that bear on one usage line.
pub data Limits { own: List<Listing>, described: Frozen<List<Listing>> }

spec fn is_about(list: Listing, option: Text, place: Int) -> Bool {
  list.option == option and if list.is_last { list.place <= place } else { list.place == place }
}

spec fn has_list(lists: [Listing], option: Text, place: Int) -> Bool {
  any list in lists { is_about(list, option, place) }
}

spec fn has_value(lists: [Listing], option: Text, place: Int, value: Text) -> Bool {
  any list in lists {
    is_about(list, option, place) and (list.is_open or list.values.has(value))
  }
}

// Whether the line's own lists leave a value out, or it has none and the descriptions' lists do.
spec fn Limits.leaves_out(self, option: Text, place: Int, value: Text) -> Bool {
  if has_list(@own, option, place) { return not has_value(@own, option, place, value) }
  has_list(@described, option, place) and not has_value(@described, option, place, value)
}

pub spec fn Limits.rules_out(self, meaning: Meaning) -> Bool {
  :option(option, values) = meaning else return false
  any place in 0..values.size { @leaves_out(option, place, values[place]) }
}

// The index of the first argument that has a value which the line doesn't allow.
pub fn Limits.find_refused(self, given: [Argument]) -> Size? {
  claim (result is none) == every argument in given { not @rules_out(argument.meaning) }

  given.find_where(argument => {
    argument.meaning is :option(option, values) and @count_allowed(option, values) < values.size
  })
}

// How many of an option's values come before the first that the line doesn't allow.
pub fn Limits.count_allowed(self, option: Text, values: [Text]) -> Size {
  claim result <= values.size
  claim every place in 0..result { not @leaves_out(option, place, values[place]) }
  claim result == values.size or @leaves_out(option, result, values[result])

  for place, value in values {
    if not @allows(option, place, value) { return place }
  }

  values.size
}

fn Limits.allows(self, option: Text, place: Size, value: Text) -> Bool {
  lists = @lists_for(option, place)
  not lists.any(list => list.covers(option, place))
    or lists.any(list => list.covers(option, place) and (list.is_open or list.values.has(value)))
}

pub fn Limits.listed(self, option: Text, place: Size) -> List<Text> {
  @lists_for(option, place).filter(list => list.covers(option, place)).flat_map(list => list.values)
}

// The line's own lists if any of them covers this value, and otherwise the descriptions'.
fn Limits.lists_for(self, option: Text, place: Size) -> [Listing] {
  if @own.any(list => list.covers(option, place)) { @own } else { @described }
}

fn Listing.covers(self, option: Text, place: Size) -> Bool {
  @option == option and (@place == place or (@is_last and @place < place))
}
