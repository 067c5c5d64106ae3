import rangecuts { Classifier, Options, Range, Rule }

// A thousand rules with gaps between them, so that each is the only answer for some input.
fn fence() -> List<Rule> {
  List.filled_by(1000, id => Rule { id, ranges: [Range(10 * id, 10 * id + 5)] })
}

test "no budget is exceeded, and none loses a rule" {
  memory_budget = each(0, 127, 128, 129, 1000, 5000, Int.max_value())
  classifier = Classifier.new(1, fence(), Options { memory_budget, leaf_size: 4 })
  expect classifier.memory_used() <= memory_budget
  expect (classifier.memory_used() > 0) == (memory_budget >= 128)
  for id in 0..1000 {
    expect classifier.lookup([10 * id + 5]) == id and classifier.lookup([10 * id + 6]) is none
  }
}
