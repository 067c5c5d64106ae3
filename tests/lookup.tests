import random
import rangecuts { Classifier, Options, Problem, Range, Rule }
import ./model { World, WorldFields, expect_promises, random_options }

test "a range includes both of its ends" {
  classifier = Classifier.new(2, [Rule { id: 7, ranges: [Range(10, 20), Range.only(-3)] }])
  expect classifier.lookup([10, -3]) == 7 and classifier.lookup([20, -3]) == 7
  expect classifier.lookup([9, -3]) is none and classifier.lookup([21, -3]) is none
  expect classifier.lookup([15, -2]) is none
}

test "the higher priority wins, and on a tie, the rule that came first" {
  classifier = Classifier.new(1, [
    Rule { id: 3, priority: 1, ranges: [Range(0, 9)] },
    Rule { id: 1, priority: 1, ranges: [Range.any()] },
    Rule { id: 2, priority: 2, ranges: [Range.only(5)] },
  ])

  expect classifier.lookup([5]) == 2 and classifier.lookup([6]) == 3
  expect classifier.lookup([10]) == 1
  expect classifier.rules().map(rule => rule.id) == [2, 3, 1]
}

test "with no rules, nothing matches" { expect Classifier.new(1, []).lookup([0]) is none }

test "a bad rule is refused by its id" {
  good = Rule { id: 1, ranges: [Range.any(), Range.any()] }
  short = Rule { id: 2, ranges: [Range.any()] }
  backward = Rule { id: 3, ranges: [Range.any(), Range(5, 4)] }
  expect Classifier.new(2, [good, short]) fails Problem.wrong_field_count(2)
  expect Classifier.new(1, [good]) fails Problem.wrong_field_count(1)
  expect Classifier.new(2, [good, backward]) fails Problem.empty_range(3, 1)
  expect Classifier.new(2, [good, good]) fails Problem.duplicate_id(1)
}

test "every lookup in a small world agrees with a scan" (
  fields: WorldFields,
  count: u8,
  seed: Int,
) {
  world = World(fields)
  var rng = random.new(seed)
  rules = world.rules(edit rng, count)
  expect_promises(Classifier.new(fields, rules, random_options(edit rng)), rules, world.inputs())
}

test "a refusal says what was wrong" {
  problems = [Problem.wrong_field_count(4), :empty_range(4, 2), :duplicate_id(4)]
  expect problems.all(problem => "{problem}".contains("rule 4"))
  expect "{Problem.too_many_rules}" == "a classifier holds at most 1000000000 rules"
}

test "rules may have many fields, and care about only a few" {
  var rng = random.new(2)
  rules = List.filled_by(200, id => {
    var ranges = List.filled(20, Range.any())
    for _ in 0..3 { ranges[rng.below(20)] = Range.only(rng.below(8)) }
    Rule { id, ranges }
  })

  inputs = List.filled_by(500, _ => List.filled_by(20, _ => rng.below(8)))
  expect_promises(Classifier.new(20, rules, Options { memory_budget: 50_000 }), rules, inputs)
}

test "a lookup counts 32 for a cut, and one and two for each field for a rule" {
  rules = List.filled_by(2, id => Rule { id, ranges: [Range.only(10 * id), Range.any()] })
  classifier = Classifier.new(2, rules, Options { leaf_size: 1 })
  expect classifier.memory_used() == 128 and classifier.worst_case() == 32 + 5
  expect classifier.lookup_counted([10, 0]).comparisons == 32 + 5
  expect classifier.lookup_counted([5, 0]).comparisons == 32 + 5
}
