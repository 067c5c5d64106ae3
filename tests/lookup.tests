import random
import rangecuts { Classifier, CountedLookup, FieldCount, Options, Problem, Range, Rule }
import ./model { World, WorldFields, expect_promises, random_options }

test "a range includes both of its ends" {
  classifier = Classifier.new(2, [Rule { id: 7, ranges: [Range(10, 20), Range.only(-3)] }])
  expect classifier.lookup([10, -3]) == 7 and classifier.lookup([20, -3]) == 7
  expect classifier.lookup([9, -3]) is none and classifier.lookup([21, -3]) is none
  expect classifier.lookup([15, -2]) is none
}

test "the higher priority wins, and on a tie, the rule that came first" {
  classifier = Classifier.new(1, [
    Rule { id: 3, priority: 1, ranges: [Range(0, 9)] },
    Rule { id: 1, priority: 1, ranges: [Range.any()] },
    Rule { id: 2, priority: 2, ranges: [Range.only(5)] },
  ])

  expect classifier.lookup([5]) == 2 and classifier.lookup([6]) == 3
  expect classifier.lookup([10]) == 1
  expect classifier.rules().map(rule => rule.id) == [2, 3, 1]
}

test "with no rules, nothing matches" { expect Classifier.new(1, []).lookup([0]) is none }

test "with no rules, there's one empty tree, which costs nothing" {
  var classifier = Classifier.new(3, [])
  for is_rebuilt in [false, true] {
    if is_rebuilt {
      classifier.rebuild(Options { memory_budget: 0, leaf_size: 1 })
    }

    expect classifier.remove(1) is none
    expect classifier.change_field(1, 0, :range(Range.any())) is none
    expect classifier.worst_case() == 0 and classifier.memory_used() == 0
    expect classifier.longest_leaf() == 0 and classifier.tree_count() == 1
    expect classifier.lookup([0, 0, 0]) is none
    expect classifier.lookup_counted([0, 0, 0]) == CountedLookup { id: none, comparisons: 0 }
  }
}

test "a bad rule is refused by its id" {
  good = Rule { id: 1, ranges: [Range.any(), Range.any()] }
  short = Rule { id: 2, ranges: [Range.any()] }
  backward = Rule { id: 3, ranges: [Range.any(), Range(5, 4)] }
  expect Classifier.new(2, [good, short]) fails Problem.wrong_field_count(2)
  expect Classifier.new(1, [good]) fails Problem.wrong_field_count(1)
  expect Classifier.new(2, [good, backward]) fails Problem.empty_range(3, 1)
  expect Classifier.new(2, [good, good]) fails Problem.duplicate_id(1)
}

test "the first bad rule is refused, and for its fields before its id" {
  good = Rule { id: 1, ranges: [Range(0, 5), Range(0, 5)] }
  backward = Rule { id: 2, ranges: [Range(0, 5), Range(9, 8)] }
  short = Rule { id: 1, ranges: [Range(0, 5)] }
  expect Classifier.new(2, [good, backward, short]) fails Problem.empty_range(2, 1)
  expect Classifier.new(2, [good, short, backward]) fails Problem.wrong_field_count(1)

  var classifier = Classifier.new(2, [good])
  all_backward = Rule { id: 1, ranges: [Range(9, 8), Range(9, 8)] }
  expect classifier.insert(short) fails Problem.wrong_field_count(1)
  expect classifier.insert(all_backward) fails Problem.empty_range(1, 0)
}

test "every lookup in a small world agrees with a scan" (
  fields: WorldFields,
  count: u8,
  seed: Int,
) {
  world = World(fields)
  var rng = random.new(seed)
  rules = world.rules(edit rng, count)
  expect_promises(Classifier.new(fields, rules, random_options(edit rng)), rules, world.inputs())
}

test "a refusal says what was wrong" {
  problems = [Problem.wrong_field_count(4), :empty_range(4, 2), :duplicate_id(4)]
  expect problems.all(problem => "{problem}".contains("rule 4"))
  expect "{Problem.too_many_rules}" == "a classifier holds at most 1000000000 rules"
}

test "rules may have many fields, and care about only a few" {
  var rng = random.new(2)
  rules = List.filled_by(200, id => {
    var ranges = List.filled(20, Range.any())
    for _ in 0..3 { ranges[rng.below(20)] = Range.only(rng.below(8)) }
    Rule { id, ranges }
  })

  inputs = List.filled_by(500, _ => List.filled_by(20, _ => rng.below(8)))
  expect_promises(Classifier.new(20, rules, Options { memory_budget: 50_000 }), rules, inputs)
}

// A budget of 128 bytes has room for a cut, but not for a grid's table.
test "a lookup counts its digest, its cuts, its sketches and the rule that it tries" {
  (memory_budget, cut) = each((128, 32), (384, 0))
  rules = List.filled_by(2, id => Rule { id, ranges: [Range.only(10 * id), Range.any()] })
  classifier = Classifier.new(2, rules, Options { memory_budget, leaf_size: 1 })
  pass = 8 + cut + 160 + 15
  expect classifier.memory_used() == memory_budget
  expect classifier.worst_case() == pass + 16 + (8 + cut + 161 + 17)
  expect classifier.lookup_counted([10, 0]).comparisons == pass + 16
  expect classifier.lookup_counted([5, 0]).comparisons == pass
}

// A digest is made in a different way for 1 to 3 fields, 4, 5 to 8, 9 to 16, and more.
test "lookups agree with a scan for any number of fields, and values of any size" (seed: Int) {
  var rng = random.new(seed)
  fields = rng.between(1, 20)
  worlds = List.filled_by(fields, _ => World.scattered(edit rng))
  rules = List.filled_by(rng.below(120), id => {
    ranges =
      worlds.map(world => if rng.below(fields) < 3 { world.range(edit rng) } else { Range.any() })
    Rule { id, priority: rng.below(4), ranges }
  })

  // Half of the rules come later, and so may be outside the scale.
  var classifier = Classifier.new(fields, rules[..rules.size / 2], Options {
    memory_budget: rng.below(20_000),
    leaf_size: rng.between(1, 80),
  })

  for rule in rules[rules.size / 2..] { classifier.insert(rule) }
  inputs = rules.flat_map(rule => List.filled_by(3, _ => input_at_edges(edit rng, rule)))
  expect_promises(classifier, rules, inputs)
}

// Each value is at one end of the rule's range, and now and then just past it.
fn input_at_edges(edit rng: random.Rng, rule: Rule) -> List<Int> {
  rule.ranges.map(range => {
    past = Int(rng.below(2 * rule.ranges.size) == 0)
    if rng.chance(0.5) { range.low -% past } else { range.high +% past }
  })
}

test "the largest options, and rules that all tie, keep the promises" {
  options = Options { memory_budget: each(0, Int.max_value()), leaf_size: each(1, Int.max_value()) }
  world = World(2)
  var rng = random.new(4)
  rules = world.rules(edit rng, 150)
    .map(rule => Rule { ..rule, id: Int.max_value() - rule.id, priority: Int.min_value() })
  expect_promises(Classifier.new(2, rules, options), rules, world.inputs())
}

test "a field count is from 1 to 2^24" {
  expect FieldCount.of(0) is none and FieldCount.of((1 << 24) + 1) is none
  expect FieldCount.of(1) is not none and FieldCount.of(1 << 24) is not none
}

// Their roots take more than one row of the forest.
test "rules on many fields may need many trees" {
  rules = List.filled_by(800, id => {
    var ranges = List.filled(20, Range.any())
    ranges[id % 20] = Range.only(id)
    Rule { id, ranges }
  })

  var classifier = Classifier.new(20, rules, Options { leaf_size: 8 })
  expect classifier.tree_count() > 16
  _ = classifier.remove(0)
  inputs = List.filled_by(101, n => List.filled(20, 8 * n - n % 2))
  expect_promises(classifier, rules[1..], inputs)
}
