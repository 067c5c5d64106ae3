import random
import rangecuts { Classifier, Options, Problem, Range, Rule }
import ./model { World, WorldFields, expect_promises, random_options }

test "a hidden rule comes back when the rule that hid it is removed" {
  cover = Rule { id: 1, priority: 9, ranges: [Range(0, 100)] }
  var classifier = Classifier.new(1, [cover, Rule { id: 2, ranges: [Range(10, 20)] }])
  expect classifier.longest_leaf() == 1 and classifier.lookup([15]) == 1
  expect classifier.remove(1) == cover
  expect classifier.lookup([15]) == 2 and classifier.lookup([50]) is none
  expect classifier.remove(1) is none and classifier.get(1) is none
}

test "an inserted rule loses a tie, even if it was there first before" {
  first = Rule { id: 1, ranges: [Range.any()] }
  var classifier = Classifier.new(1, [first, Rule { id: 2, ranges: [Range.any()] }])
  _ = classifier.remove(1)
  classifier.insert(first)
  expect classifier.lookup([0]) == 2 and classifier.get(1) == first
}

test "a refused rule changes nothing" {
  rules = [Rule { id: 1, ranges: [Range(0, 5)] }]
  var classifier = Classifier.new(1, rules)
  expect classifier.insert(Rule { id: 1, ranges: [Range.any()] }) fails Problem.duplicate_id(1)
  expect classifier.insert(Rule { id: 2, ranges: [] }) fails Problem.wrong_field_count(2)
  expect classifier.insert(Rule { id: 3, ranges: [Range(9, 6)] }) fails Problem.empty_range(3, 0)
  expect_promises(classifier, rules, [[0], [7]])
}

test "a rebuild follows a new budget" {
  rules = List.filled_by(200, id => Rule { id, ranges: [Range.only(id)] })
  var classifier = Classifier.new(1, rules)
  classifier.rebuild(Options { memory_budget: 0 })
  expect classifier.memory_used() == 0 and classifier.longest_leaf() == 200
  classifier.rebuild(Options { leaf_size: 2 })
  expect classifier.longest_leaf() <= 2 and classifier.lookup([77]) == 77
}

// The first rule in priority order is the likeliest to be hiding others.
type Step = insert | remove(u8) | remove_first | rebuild
type Steps = List<Step> where it.size <= 24

test "edits in a small world keep the promises" (
  fields: WorldFields,
  count: u8,
  steps: Steps,
  seed: Int,
) {
  world = World(fields)
  inputs = world.inputs()
  var rng = random.new(seed)
  var rules = world.rules(edit rng, count / 2)
  var classifier = Classifier.new(fields, rules, random_options(edit rng))
  for number, step in steps {
    match step {
      :insert => {
        rule = world.rule(edit rng, 1000 + number)
        classifier.insert(rule)
        rules.push(rule)
      }
      :remove(pick) => if not rules.is_empty() {
        rule = rules.remove(Int(pick) % rules.size)
        expect classifier.remove(rule.id) == rule
      }
      :remove_first => if rules.find_max_by(rule => rule.priority) is some(at) {
        rule = rules.remove(at)
        expect classifier.remove(rule.id) == rule
      }
      :rebuild => classifier.rebuild(random_options(edit rng))
    }

    expect_promises(classifier, rules, inputs)
  }
}
