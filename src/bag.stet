// How many times each option occurs. Unlike a Map, a Bag can be part of a Set's key.

data Entry { name: Text, count: Int }

pub type Bag { entries: List<Entry> }

pub fn of(names: [Text]) -> Bag {
  var counts = Map<Text, Int>()
  for name in names { counts.increment(name) }
  Bag { entries: counts.map((name, count) => Entry { name, count }) }
}

pub fn Bag.is_empty(self) -> Bool { @entries.is_empty() }

pub fn Bag.all(self, accepts: fn(Str) -> Bool) -> Bool {
  @entries.all(entry => accepts(entry.name))
}

// Returns false if there was none to remove.
pub fn Bag.remove_one(edit self, name: Str) -> ignorable Bool {
  at = @entries.find_where(entry => entry.name == name) else return false
  @entries[at].count -= 1
  if @entries[at].count == 0 { @entries.remove(at) }
  true
}

// Removes one of the first of `names` that it has, or returns false if it has none of them.
pub fn Bag.remove_first_of(edit self, names: [Text]) -> Bool {
  for name in names {
    if @remove_one(name) { return true }
  }

  false
}

pub fn Bag.remove_all(edit self, name: Str) {
  if @entries.find_where(entry => entry.name == name) is some(at) { @entries.remove(at) }
}
