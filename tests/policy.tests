// Many rules whose ranges are narrow and lie far apart, so that the box around each is broad.
import rangecuts { Classifier, Field, Options, Range, Rule }
import ../bench/workloads { hundreds, policy, ranked_policy }
import ./helpers { winners_at }
import ./model { expect_promises, plain_list }

fn expect_policy(classifier: Classifier) {
  expect classifier.lookup([1_662_976, 6_451_200, 340]) == 1
  expect classifier.lookup([32_915_711, 36_892_927, 989]) == 1
  expect classifier.lookup([40_599_807, 38_375_679, 981]) == 1000
  expect classifier.lookup([184_320, 2_932_736, 75]) == 2000
  expect classifier.lookup([1_663_232, 6_451_200, 340]) is none
}

test "cuts help with a policy of lists" {
  classifier = Classifier.new(3, policy(2000))
  uncut = Classifier.new(3, policy(2000), Options { memory_budget: 0 })
  expect classifier.get(1)?.fields[2] == :one_of([340, 347, 483, 989].map(port => Range.only(port)))
  expect plain_list(classifier) == 879_344
  expect 4 * classifier.worst_case() <= uncut.worst_case() and classifier.longest_leaf() <= 64
  expect_policy(classifier)
  expect_policy(uncut)
}

test "a rule of the policy takes other ports" {
  var classifier = Classifier.new(3, ranked_policy(2000))
  to_port = [1_662_976, 6_451_200] + List<Int>()
  expect [340, 1001].map(port => classifier.lookup(to_port + [port])) == [1, none]
  _ = classifier.change_field(1, 2, :one_of([Range.only(1001), Range.only(1003)]))
  expect [1001, 340, 1002].map(port => classifier.lookup(to_port + [port])) == [1, none, none]
  expect classifier.lookup([40_599_807, 38_375_679, 981]) == 1000
}

test "lists in a dozen fields aren't multiplied out" {
  options = each(Options {}, Options { memory_budget: 0 })
  classifier = Classifier.new(12, hundreds(), options)
  expect classifier.memory_used() <= min(options.memory_budget, 1 << 20)
  expect winners_at(classifier, [150, 1001, 1900, 1901]) == [150, 901, 1000, none]
  expect classifier.lookup([1001] + List.filled(11, 101)) == 101
  expect classifier.lookup([1001] + List.filled(11, 1)) is none
}

// In one tree, each of these would be copied by every cut of the other field.
test "a rule with a few narrow ranges is kept apart from those that cross it, as a narrow one is" {
  rules = List.filled_by(2000, id => {
    var fields = List.filled(2, Field.range(Range.any()))
    fields[id % 2] = :one_of([Range.only(id), Range.only(10_000 + id), Range.only(20_000 + id)])
    Rule { id, fields }
  })

  is_inserted = each(false, true)
  var classifier = Classifier.new(2, rules[..if is_inserted { 1900 } else { 2000 }])
  for rule in rules[classifier.rule_count()..] { classifier.insert(rule) }
  expect classifier.longest_leaf() <= 64 and classifier.memory_used() <= 3 * 20 * rules.size
  expect classifier.lookup([10_008, 20_003]) == 3 and classifier.lookup([10_008, 20_004]) == 8
}

test "rules inside a rule's lists cost nothing, and come back when it's removed" {
  tens = List.filled_by(200, at => Range(10 * at, 10 * at + 5))
  cover = Rule { id: -1, priority: 1, fields: [:one_of(tens), :one_of(tens)] }
  under = List.filled_by(100, id => Rule { id, fields: [:one_of(tens[id..]), :range(tens[id])] })
  inputs = List.filled_by(300, n => [7 * n, 3 * n] + List<Int>())
  var classifier = Classifier.new(2, under + [cover], Options { leaf_size: 4 })
  expect classifier.memory_used() == 0 and classifier.longest_leaf() == 1
  expect_promises(classifier, under + [cover], inputs)
  _ = classifier.remove(-1)
  expect_promises(classifier, under, inputs)
}
