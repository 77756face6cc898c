// Holds an option to the values that a help screen lists for it, as in `--as=(json|text)`.
import ./arguments { Argument, Meaning }
import ./notation

// One list. If it has a placeholder in it, as `(auto|N)` has, it's open to any value.
pub data Listing { option: Text, values: List<Text>, is_open: Bool }

// Returns none if `words` is just a name for the value.
pub fn listing_of(option: Str, words: [Text]) -> Listing? {
  if words.size < 2 { return none }
  Listing {
    option,
    values: words.list(),
    is_open: words.any(word => notation.is_placeholder(word)),
  }
}

// The lists that bear on one usage line.
pub data Limits { own: List<Listing>, described: Frozen<List<Listing>> }

spec fn has_list(lists: [Listing], option: Text) -> Bool {
  any list in lists { list.option == option }
}

spec fn has_value(lists: [Listing], option: Text, value: Text) -> Bool {
  any list in lists {
    list.option == option and (list.is_open or list.values.has(value))
  }
}

// Whether the line's own lists leave a value out, or it has none and the descriptions' lists do.
pub spec fn Limits.rules_out(self, meaning: Meaning) -> Bool {
  :option(option, some(value)) = meaning else return false
  if has_list(@own, option) { return not has_value(@own, option, value) }
  has_list(@described, option) and not has_value(@described, option, value)
}

// The index of the first argument that has a value which the line doesn't allow.
pub fn Limits.find_refused(self, given: [Argument]) -> Size? {
  claim (result is none) == every argument in given { not @rules_out(argument.meaning) }

  given.find_where(argument => {
    argument.meaning is :option(option, some(value)) and not @allows(option, value)
  })
}

fn Limits.allows(self, option: Text, value: Text) -> Bool {
  lists = @lists_for(option)
  lists.is_empty() or lists.any(list => list.is_open or list.values.has(value))
}

pub fn Limits.listed(self, option: Text) -> List<Text> {
  @lists_for(option).flat_map(list => list.values)
}

fn Limits.lists_for(self, option: Text) -> List<Listing> {
  own = @own.filter(list => list.option == option)
  if own.is_empty() { @described.filter(list => list.option == option) } else { own }
}
