import random
import rangecuts { Classifier, Options, Range, Rule }
import ../bench/workloads { Workload }
import ./helpers { separate_inputs_near }
import ./model { expect_promises }

// In one tree, these would need a leaf for every few of their 250,000 crossings.
test "rules that cross are kept apart, and hardly copied" {
  var rules = List<Rule>()
  for n in 0..500 {
    rules.push(Rule { id: 2 * n, ranges: [Range.only(n), Range.any()] })
    rules.push(Rule { id: 2 * n + 1, ranges: [Range.any(), Range.only(n)] })
  }

  classifier = Classifier.new(2, rules, Options { leaf_size: 8 })
  expect classifier.longest_leaf() <= 8 and classifier.memory_used() < 20 * rules.size
  expect classifier.lookup([3, 400]) == 6 and classifier.lookup([400, 3]) == 7
}

test "a few rules that match nearly everything aren't copied to every leaf" {
  points = List.filled_by(1000, id => Rule { id, priority: 1, ranges: [Range.only(id)] })
  wide = List.filled_by(5, n => Rule { id: -1 - n, ranges: [Range(-n, 1000)] })
  classifier = Classifier.new(1, points + wide)
  expect classifier.tree_count() == 2
  expect classifier.memory_used() == Classifier.new(1, points).memory_used()
}

// Most of the firewall's rules have one of two protocols, so they cross no edge in that field.
test "a tree for a field with few values doesn't take rules that others part better" {
  var rng = random.new(1)
  services = List.filled_by(200, n => {
    var ranges = List.filled(5, Range.any())
    ranges[if n < 30 { 3 } else { 4 }] = Range.only(20 + n)
    Rule { id: -1 - n, ranges }
  })

  classifier = Classifier.new(5, Workload.firewall.rules(edit rng, 4000) + services)
  expect classifier.memory_used() < 8 * classifier.rule_count()
}

test "every shape of rules keeps the promises" {
  workload = each(Workload.all)
  var rng = random.new(5)
  rules = workload.rules(edit rng, 400)
  inputs = separate_inputs_near(edit rng, rules, 500)
  options = Options { memory_budget: each(1000, 100_000) }
  classifier = Classifier.new(workload.field_count, rules, options)
  expect classifier.tree_count() <= workload.field_count + 1
  expect_promises(classifier, rules, inputs)
}

test "a broad rule that's inserted later isn't copied to every leaf" {
  points = List.filled_by(1000, id => Rule { id, priority: 1, ranges: [Range.only(id)] })
  var classifier = Classifier.new(1, points)
  before = classifier.memory_used()
  classifier.insert(Rule { id: -1, ranges: [Range.any()] })
  expect classifier.memory_used() == before
  expect classifier.lookup([999]) == 999 and classifier.lookup([1000]) == -1
}

test "rules that a broad one buries cost nothing, and come back when it's removed" {
  count = each(3, 40, 500)
  points = List.filled_by(count, id => Rule { id, ranges: [Range.only(id)] })
  covers = List.filled_by(2, n => Rule { id: -1 - n, priority: 1, ranges: [Range(-n, count - n)] })
  later = Rule { id: count, ranges: [Range(count - 1, count)] }
  inputs = List.filled_by(count + 4, n => [n - 2] + List<Int>())
  var classifier = Classifier.new(1, covers + points, Options { leaf_size: 4 })
  classifier.insert(later)
  expect classifier.memory_used() == 0 and classifier.longest_leaf() == 2
  expect_promises(classifier, covers + points + [later], inputs)

  _ = classifier.remove(-1)
  expect_promises(classifier, [covers[1]] + points + [later], inputs)
  _ = classifier.remove(-2)
  expect_promises(classifier, points + [later], inputs)
}
