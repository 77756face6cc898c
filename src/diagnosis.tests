import ./limits { Lists }
import ./model { Item, Shape }
import ./pattern

test "stops where the model does, and expects only what the model allows" (
  first: List<Shape>,
  second: List<Shape>,
) {
  patterns = [model.pattern_of(first), model.pattern_of(second)]
  unlimited = Limits { own: Lists.new(), described: Frozen.of(Lists.new()) }
  lines =
    patterns.map(whole => UsageLine { program: "t", text: "", pattern: whole, limits: unlimited })
  machines = patterns.map(whole => machine.compile(whole))
  for example in model.small_examples() {
    if patterns.any(whole => not model.ways_to_match(whole, example).is_empty()) { continue }

    var count = 0
    while count < example.size and can_begin(patterns, example[..count + 1]) { count += 1 }
    reached = example[..count]

    found = diagnose(lines, machines, model.arguments_of(example), [])
    expect (found.stuck?.position else example.size) == count
    expect found.can_end
      == patterns.any(whole => not model.ways_to_match(whole, reached).is_empty())
    for label in found.expected + found.also_allowed {
      item = Item.all.first_where(each_item => each_item.text == label) else Item.other
      expect item is :go | :other or not reached.has(:dashes)
      expect can_begin(patterns, reached + [item])
    }

    // It always has something to suggest, unless no example at all can match.
    expect (found.can_end or not found.expected.is_empty()) == can_begin(patterns, [])
  }
}

fn can_begin(patterns: [pattern.Pattern], example: [Item]) -> Bool {
  patterns.any(whole => not model.ways_to_complete(whole, example).is_empty())
}
