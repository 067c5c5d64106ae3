import random
import rangecuts { Classifier, Options, Problem, Range, Rule }
import ../bench/workloads { Workload, reinsert }
import ./helpers { separate_inputs_near }
import ./model { World, WorldFields, expect_promises, random_options }

test "a hidden rule comes back when the rule that hid it is removed" {
  cover = Rule { id: 1, priority: 9, ranges: [Range(0, 100)] }
  var classifier = Classifier.new(1, [cover, Rule { id: 2, ranges: [Range(10, 20)] }])
  expect classifier.longest_leaf() == 1 and classifier.lookup([15]) == 1
  expect classifier.remove(1) == cover
  expect classifier.lookup([15]) == 2 and classifier.lookup([50]) is none
  expect classifier.remove(1) is none and classifier.get(1) is none
}

test "an inserted rule loses a tie, even if it was there first before" {
  first = Rule { id: 1, ranges: [Range.any()] }
  var classifier = Classifier.new(1, [first, Rule { id: 2, ranges: [Range.any()] }])
  reinsert(edit classifier, first)
  expect classifier.lookup([0]) == 2 and classifier.get(1) == first
}

test "a refused rule changes nothing" {
  rules = [Rule { id: 1, ranges: [Range(0, 5)] }]
  var classifier = Classifier.new(1, rules)
  expect classifier.insert(Rule { id: 1, ranges: [Range.any()] }) fails Problem.duplicate_id(1)
  expect classifier.insert(Rule { id: 2, ranges: [] }) fails Problem.wrong_field_count(2)
  expect classifier.insert(Rule { id: 3, ranges: [Range(9, 6)] }) fails Problem.empty_range(3, 0)
  expect_promises(classifier, rules, [[0], [7]])
}

test "a rebuild follows a new budget" {
  rules = List.filled_by(200, id => Rule { id, ranges: [Range.only(id)] })
  var classifier = Classifier.new(1, rules)
  classifier.rebuild(Options { memory_budget: 0 })
  expect classifier.memory_used() == 0 and classifier.longest_leaf() == 200
  classifier.rebuild(Options { leaf_size: 2 })
  expect classifier.longest_leaf() <= 2 and classifier.lookup([77]) == 77
}

test "a rule with a huge end costs nothing once it's removed and the rest are rebuilt" {
  rules = List.filled_by(1000, id => Rule { id, ranges: [Range.only(id)] })
  var classifier = Classifier.new(1, rules)
  before = classifier.memory_used()
  classifier.insert(Rule { id: -1, ranges: [Range.only(1 << 62)] })
  _ = classifier.remove(-1)
  classifier.rebuild(Options {})
  expect classifier.memory_used() == before
}

// The first rule in priority order is the likeliest to be hiding others.
type Step = insert | remove(u8) | remove_first | rebuild
type Steps = List<Step> where it.size <= 24

test "edits in a small world keep the promises" (
  fields: WorldFields,
  count: u8,
  steps: Steps,
  seed: Int,
) {
  world = World(fields)
  inputs = world.inputs()
  var rng = random.new(seed)
  var rules = world.rules(edit rng, count / 2)
  var classifier = Classifier.new(fields, rules, random_options(edit rng))
  for number, step in steps {
    match step {
      :insert => {
        rule = world.rule(edit rng, 1000 + number)
        classifier.insert(rule)
        rules.push(rule)
      }
      :remove(pick) => if not rules.is_empty() {
        rule = rules.remove(Int(pick) % rules.size)
        expect classifier.remove(rule.id) == rule
      }
      :remove_first => if rules.find_max_by(rule => rule.priority) is some(at) {
        rule = rules.remove(at)
        expect classifier.remove(rule.id) == rule
      }
      :rebuild => classifier.rebuild(random_options(edit rng))
    }

    expect_promises(classifier, rules, inputs)
  }
}

// A small world's ends take a whole Int, so it has no sketches on a tight budget. These do.
test "edits to every shape of rules keep the promises" (workload: Workload, seed: Int) {
  var rng = random.new(seed)
  var rules = workload.rules(edit rng, 160)
  inputs = separate_inputs_near(edit rng, rules, 60)
  spares = rules.split_off(150)
  options = Options {
    memory_budget: rng.below(1 << rng.between(8, 15)),
    leaf_size: rng.between(2, 70),
  }

  var classifier = Classifier.new(workload.field_count, rules, options)
  for spare in spares {
    // The early rules are the likeliest to be hiding or burying others.
    removed = rules.remove(rng.below(rng.between(1, rules.size)))
    expect classifier.remove(removed.id) == removed
    rules.push(Rule { ..spare, priority: -rng.below(150) })
    classifier.insert(rules[rules.size - 1])
    expect_promises(classifier, rules, inputs)
  }
}

test "rules that arrive in order don't make a deep tree" {
  rules = List.filled_by(1500, id => Rule { id, ranges: [Range.only(id)] })
  var classifier = Classifier.new(1, [])
  for rule in rules { classifier.insert(rule) }
  expect classifier.worst_case() <= 2 * Classifier.new(1, rules).worst_case()
  expect_promises(classifier, rules, List.filled_by(1502, n => [n - 1]))
}

test "a long run of edits keeps the promises, and removing every rule frees all the memory" {
  world = World(2)
  inputs = world.inputs()
  var rng = random.new(11), rules = List<Rule>()
  options = Options { memory_budget: each(0, 600, 3000, 1_000_000), leaf_size: 2 }
  var classifier = Classifier.new(2, [], options)
  for id in 0..150 {
    rule = world.rule(edit rng, id)
    classifier.insert(rule)
    rules.push(rule)
    expect_promises(classifier, rules, inputs)
  }

  while not rules.is_empty() {
    rule = rules.remove(rng.below(rules.size))
    expect classifier.remove(rule.id) == rule
    expect_promises(classifier, rules, inputs)
  }

  expect classifier.memory_used() == 0 and classifier.worst_case() == 0
}

test "a removal that uncovers more than the budget can hold loses nothing" {
  var rng = random.new(3)
  rules = Workload.nested_boxes.rules(edit rng, 300)
  inputs = separate_inputs_near(edit rng, rules, 300)
  cover = Rule { id: -1, priority: -250, ranges: [Range.any(), Range.any(), Range.any()] }
  var classifier = Classifier.new(3, rules + [cover], Options { memory_budget: 5000 })
  expect classifier.remove(-1) == cover
  expect_promises(classifier, rules, inputs)
}

test "taking rules out and putting them back leaks no memory" {
  rules = List.filled_by(1000, id => Rule { id, ranges: [Range.only(id)] })
  var classifier = Classifier.new(1, rules)
  before = classifier.memory_used()
  for rule in rules[..50] { reinsert(edit classifier, rule) }

  expect classifier.memory_used() == before
}
