import random
import rangecuts { Classifier, Options, Range, Rule }
import ./model { World, WorldFields, expect_promises }

// A thousand rules with gaps between them, so that each is the only answer for some input.
fn fence() -> List<Rule> {
  List.filled_by(1000, id => Rule { id, ranges: [Range(10 * id, 10 * id + 5)] })
}

test "no budget is exceeded, and none loses a rule" {
  memory_budget = each(0, 127, 128, 129, 1000, 5000, Int.max_value())
  classifier = Classifier.new(1, fence(), Options { memory_budget, leaf_size: 4 })
  expect classifier.memory_used() <= memory_budget
  expect (classifier.memory_used() > 0) == (memory_budget >= 128)
  for id in 0..1000 {
    expect classifier.lookup([10 * id + 5]) == id and classifier.lookup([10 * id + 6]) is none
  }
}

test "less memory gives longer leaves and a higher worst case" {
  classifiers = [0, 200, 2000, 100_000].map(memory_budget => {
    Classifier.new(1, fence(), Options { memory_budget, leaf_size: 4 })
  })

  expect classifiers[0].longest_leaf() == 1000 and classifiers[3].longest_leaf() <= 4
  for at in 1..classifiers.size {
    expect classifiers[at].longest_leaf() < classifiers[at - 1].longest_leaf()
    expect classifiers[at].worst_case() < classifiers[at - 1].worst_case()
  }
}

test "a plain scan tests each block of sketches" {
  classifier = Classifier.new(1, fence(), Options { memory_budget: 0 })
  usual = 8 + 15 + 4 * 160
  first_pass = usual + 28 * (16 + 160)
  expect classifier.worst_case() == first_pass + 16 + (8 + 32 * 161 + 17 * 1000)
  expect classifier.lookup_counted([9990]).comparisons == first_pass + 16
  expect classifier.lookup_counted([10]).comparisons == usual + 16 + 16
}

// The far rules stretch the scale until sketches can't tell the others apart, so a miss tries every
// rule of its leaf. Only the largest budget has room for sketches.
test "the worst case of a single tree isn't overstated" {
  memory_budget = each(200, 2000, 100_000)
  rules =
    fence() + List.filled_by(50, n => Rule { id: -1 - n, ranges: [Range.only((1 << 62) + n)] })
  classifier = Classifier.new(1, rules, Options { memory_budget, leaf_size: 4 })
  counts = List.filled_by(10_000, value => classifier.lookup_counted([value]).comparisons)
  expect counts.max() == classifier.worst_case()
}

// These ends take a whole Int each, so packing them makes no room for sketches.
test "sketches are paid for if packing made no room for them, and left out if they don't fit" {
  rules = List.filled_by(1000, id => Rule { id, ranges: [Range.only((1 << 62) + 2 * id)] })
  inputs = List.filled_by(2001, n => [(1 << 62) + n - 1] + List<Int>())

  sketched = Classifier.new(1, rules, Options { memory_budget: 24_000, leaf_size: 1000 })
  expect sketched.memory_used() == 12 * 1000
  expect_promises(sketched, rules, inputs)

  bare = Classifier.new(1, rules, Options { memory_budget: 0 })
  expect bare.memory_used() == 0 and bare.worst_case() == 8 + 17 * 1000
  expect bare.lookup_counted([0]).comparisons == bare.worst_case()
  expect_promises(bare, rules, inputs)

  cut = Classifier.new(1, rules, Options { memory_budget: 10_000 })
  expect cut.longest_leaf() <= 8
  expect_promises(cut, rules, inputs)
}

test "a rule that widens every end doesn't push the sketches over the budget" {
  var classifier = Classifier.new(1, fence(), Options { memory_budget: each(0, 5000, 30_000) })
  far = Rule { id: -1, ranges: [Range.only(1 << 62)] }
  classifier.insert(far)
  expect_promises(classifier, fence() + [far], [[0], [6], [9995], [1 << 62]])
}

test "with enough memory, every leaf is short" (fields: WorldFields, count: u8, seed: Int) {
  var rng = random.new(seed)
  options = Options { memory_budget: Int.max_value(), leaf_size: rng.between(1, 8) }
  classifier = Classifier.new(fields, World(fields).rules(edit rng, count), options)
  expect classifier.longest_leaf() <= options.leaf_size
}

test "hidden rules cost no memory and no comparisons" {
  cover = Rule { id: -1, priority: 1, ranges: [Range(0, 10_000)] }

  // These are broad too, so that they share the cover's tree.
  under = List.filled_by(1000, id => Rule { id, ranges: [Range(id, 5000 + id)] })
  classifier = Classifier.new(1, under + [cover])
  expect classifier.memory_used() == 0 and classifier.longest_leaf() == 1
  expect classifier.rule_count() == 1001
}
