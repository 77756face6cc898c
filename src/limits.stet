// Holds an option to the values that a help screen lists for it, as in `--as=(json|text)`.
import ./arguments { Argument, Meaning }
import ./placeholders { Placeholder }

// A list in its place among an option's values. If it has a placeholder in it, as `(auto|N)` has,
// it's open to any value.
data Listing {
  place: Size,    // Which of the option's values it's for, from 0.
  is_last: Bool,  // No placeholder follows it, so it's for any later values too.
  values: List<Text>,
  is_open: Bool,
}

// The lists of one usage line, or of all the descriptions.
pub type Lists { by_option: Map<Text, List<Listing>> }

pub fn Lists.new() -> Lists { Lists { by_option: Map() } }

// Adds the lists among an option's placeholders.
pub fn Lists.add(edit self, option: Str, written: [Placeholder]) {
  for place, placeholder in written {
    :list(listed) = placeholder else continue
    is_last = place == written.size - 1
    list = Listing { place, is_last, values: listed.values, is_open: listed.is_open() }
    @by_option.get_or_insert(option, []).push_unique(list)
  }
}

// The values that are listed for one of an option's places, in their order.
pub fn Lists.values_at(self, option: Str, place: Size) -> List<Text> {
  Set.of(@of(option).filter(list => list.covers(place)).flat_map(list => list.values)).keys()
}

fn Lists.of(self, option: Str) -> [Listing] {
  if @by_option.get(option) is some(lists) { lists } else { [] }
}

fn Listing.covers(self, place: Size) -> Bool { @place == place or (@is_last and @place < place) }

// The lists that bear on one usage line.
pub data Limits { own: Lists, described: Frozen<Lists> }

spec fn is_about(list: Listing, place: Int) -> Bool {
  if list.is_last { list.place <= place } else { list.place == place }
}

spec fn has_list(lists: Lists, option: Text, place: Int) -> Bool {
  lists.by_option.get(option) is some(all) and any list in all { is_about(list, place) }
}

spec fn has_value(lists: Lists, option: Text, place: Int, value: Text) -> Bool {
  lists.by_option.get(option) is some(all) and any list in all {
    is_about(list, place) and (list.is_open or list.values.has(value))
  }
}

// Whether the line's own lists leave a value out, or it has none and the descriptions' lists do.
spec fn Limits.leaves_out(self, option: Text, place: Int, value: Text) -> Bool {
  if has_list(@own, option, place) { return not has_value(@own, option, place, value) }
  has_list(@described, option, place) and not has_value(@described, option, place, value)
}

pub spec fn Limits.rules_out(self, meaning: Meaning) -> Bool {
  :option(option, values) = meaning else return false
  any place in 0..values.size { @leaves_out(option, place, values[place]) }
}

// The index of the first argument that has a value which the line doesn't allow.
pub fn Limits.find_refused(self, given: [Argument]) -> Size? {
  claim (result is none) == every argument in given { not @rules_out(argument.meaning) }

  given.find_where(argument => {
    argument.meaning is :option(option, values) and @count_allowed(option, values) < values.size
  })
}

// How many of an option's values come before the first that the line doesn't allow.
pub fn Limits.count_allowed(self, option: Text, values: [Text]) -> Size {
  claim result <= values.size
  claim every place in 0..result { not @leaves_out(option, place, values[place]) }
  claim result == values.size or @leaves_out(option, result, values[result])

  for place, value in values {
    if not @allows(option, place, value) { return place }
  }

  values.size
}

fn Limits.allows(self, option: Text, place: Size, value: Text) -> Bool {
  lists = @lists_for(option, place).of(option)
  not lists.any(list => list.covers(place))
    or lists.any(list => list.covers(place) and (list.is_open or list.values.has(value)))
}

pub fn Limits.listed(self, option: Text, place: Size) -> List<Text> {
  @lists_for(option, place).values_at(option, place)
}

// The line's own lists if any of them covers this value, and otherwise the descriptions'.
fn Limits.lists_for(self, option: Text, place: Size) -> read Lists {
  if @own.of(option).any(list => list.covers(place)) { @own } else { @described }
}
