// Changes to one field of a rule.
import bytes
import random
import rangecuts { Classifier, Field, NoSuchField, Options, Problem, Range, Rule }
import ../bench/workloads { Workload, reinsert }
import ./helpers { least, most, separate_inputs_near, values, winners, winners_at }
import ./model { World, WorldFields, changed, expect_promises, random_options, read_back }

// The fields are a port and a protocol. The last rule accepts whatever the others leave.
fn services_with_default() -> List<Rule> {
  [
    Rule { id: 1, priority: 10, fields: [values([80, 443]), :range(Range.only(6))] },
    Rule { id: 2, priority: 5, fields: [:range(Range(0, 1023)), values([6, 17])] },
    Rule { id: 3, ranges: [Range.any(), Range.any()] },
  ]
}

fn expect_unchanged(classifier: Classifier, before: Classifier) {
  expect classifier.rules() == before.rules() and classifier.worst_case() == before.worst_case()
  expect bytes.memory_size(classifier) == bytes.memory_size(before)
}

test "a field takes new values, and the rule comes back as it was" {
  options = each(Options {}, Options { memory_budget: 0 }, Options { leaf_size: 1 })
  var classifier = Classifier.new(2, services_with_default(), options)

  // A list gains a port.
  expect classifier.lookup([8443, 6]) == 3
  expect classifier.change_field(1, 0, values([8443, 443, 80])) == services_with_default()[0]
  expect winners(classifier, [[8443, 6], [80, 6], [80, 17], [8443, 17]]) == [1, 1, 2, 3]
  web = Rule { id: 1, priority: 10, fields: [values([80, 443, 8443]), :range(Range.only(6))] }
  expect classifier.get(1) == web and classifier.rule_count() == 3

  // A rule loses its last list.
  expect classifier.change_field(1, 0, :one_of([Range(8081, 8090), Range(8000, 8080)])) == web
  expect classifier.get(1)
    == Rule { id: 1, priority: 10, ranges: [Range(8000, 8090), Range.only(6)] }
  expect winners(classifier, [[8090, 6], [8091, 6], [8443, 6]]) == [1, 3, 3]

  // An ordinary rule gains one.
  expect classifier.change_field(3, 1, :all_but([Range.only(1), Range.only(58)]))
    == services_with_default()[2]
  protocols = Field.one_of([Range(least, 0), Range(2, 57), Range(59, most)])
  expect classifier.get(3) == Rule { id: 3, fields: [:range(Range.any()), protocols] }
  expect winners(classifier, [[5000, 2], [5000, 1], [5000, 58]]) == [3, none, none]

  // There's no rule 9, and that comes before any refusal.
  before = copy classifier
  expect classifier.change_field(9, 0, :range(Range(1, 5))) is none
  expect classifier.change_field(9, 7, :one_of([])) is none
  expect classifier.rule_count() == 3

  expect classifier.change_field(2, 1, :one_of([])) fails Problem.empty_range(2, 1)
  expect classifier.change_field(2, 0, :range(Range(9, 8))) fails Problem.empty_range(2, 0)
  expect classifier.change_field(2, 2, :range(Range(1, 5))) fails NoSuchField { id: 2, field: 2 }
  expect classifier.change_field(2, -1, :range(Range(1, 5))) fails NoSuchField { id: 2, field: -1 }
  expect_unchanged(classifier, before)
  expect winners(classifier, [[80, 6], [80, 17], [8000, 6], [80, 1]]) == [2, 2, 1, none]
}

test "a change is refused for the values that an insert is" {
  bad = each(
    Field.one_of([Range(1, 20), Range(9, 8)]),
    Field.all_but([Range(9, 8)]),
    Field.all_but([Range(least, 0), Range(1, most)]),
  )
  var classifier = Classifier.new(2, services_with_default())
  before = copy classifier
  expect classifier.change_field(3, 1, bad) fails Problem.empty_range(3, 1)
  expect_unchanged(classifier, before)
}

test "a missing field is refused as that, whatever its values" {
  field = each(least, 2, most)
  var classifier = Classifier.new(2, services_with_default())
  message = {
    _ = classifier.change_field(1, field, :one_of([]))
    "accepted"
  } catch e {
    "{e}"
  }

  expect message == "rule 1 has no field {field}"
}

test "a changed rule keeps its place among its ties" {
  options = each(Options {}, Options { memory_budget: 0 }, Options { leaf_size: 1 })
  rules = List.filled_by(3, id => Rule { id, ranges: [Range(0, 10 * id)] })
  var classifier = Classifier.new(1, rules, options)
  _ = classifier.change_field(1, 0, values([0, 15]))
  expect classifier.rules().map(rule => rule.id) == [0, 1, 2]
  expect winners_at(classifier, [0, 15, 10]) == [0, 1, 2]
}

test "the order that edits leave among ties outlasts a rebuild" {
  rules = [3, 1, 2].map(id => Rule { id, ranges: [Range(0, 9)] })
  var classifier = Classifier.new(1, rules)
  reinsert(edit classifier, rules[0])
  _ = classifier.change_field(1, 0, :all_but([Range.only(5)]))

  rebuilds = [Options { memory_budget: 0, leaf_size: 1 }, Options { leaf_size: 1 }]
  for options in rebuilds[..each(0..=2)] { classifier.rebuild(options) }
  expect classifier.rules().map(rule => rule.id) == [1, 2, 3]
  expect winners_at(classifier, [4, 5, 10]) == [1, 2, 1]
}

test "a rule that was hidden comes back, and one that's changed can be hidden or come out" {
  cover = Rule { id: 1, priority: 9, ranges: [Range(0, 1000)] }

  // So many that they're placed one by one, or that the trees are cut afresh.
  under = List.filled_by(each(10, 200), at => Rule { id: 100 + at, ranges: [Range.only(at)] })
  var classifier = Classifier.new(1, under + [cover])
  _ = classifier.change_field(103, 0, values([3, 2000]))
  _ = classifier.change_field(104, 0, values([5, 7]))
  expect winners_at(classifier, [3, 4, 5, 2000]) == [1, 1, 1, 103]
  _ = classifier.change_field(1, 0, :one_of([Range(0, 2), Range(1000, 3000)]))
  expect winners_at(classifier, [2, 3, 4, 5, 8, 2000]) == [1, 103, none, 104, 108, 1]
}

test "changes in a small world keep the promises, among other edits" (
  fields: WorldFields,
  count: u8,
  seed: Int,
) {
  world = World(fields)
  inputs = world.inputs()
  var rng = random.new(seed)
  var rules = List.filled_by(1 + Int(count) / 4, id => world.rule_with_lists(edit rng, id))
  var classifier = Classifier.new(fields, rules, random_options(edit rng))
  for number in 0..8 {
    // The first rule in priority order is the likeliest to be hiding others.
    first = rules.find_max_by(rule => rule.priority) else panic("there are rules")
    at = if rng.chance(0.5) { first } else { rng.below(rules.size) }
    if rng.chance(0.25) {
      _ = classifier.remove(rules.remove(at).id)
      rules.push(world.rule_with_lists(edit rng, 1000 + number))
      classifier.insert(rules[rules.size - 1])
    } else {
      (field, accepted) = (rng.below(fields), world.field(edit rng))
      expect classifier.change_field(rules[at].id, field, accepted) == read_back(rules[at])
      rules[at] = changed(rules[at], field, accepted)
    }

    expect_promises(classifier, rules, inputs)
  }
}

// A small world's ends take a whole Int, so it has no sketches on a tight budget. These do.
test "changes to every shape of rules keep the promises" (workload: Workload, seed: Int) {
  var rng = random.new(seed)
  given = workload.rules(edit rng, 150).map(rule => Rule { ..rule, priority: rule.priority / 10 })
  inputs = separate_inputs_near(edit rng, given, 60)
  options = Options {
    memory_budget: rng.below(1 << rng.between(8, 15)),
    leaf_size: rng.between(2, 70),
  }

  var rules = copy given
  var classifier = Classifier.new(workload.field_count, rules, options)
  for _ in 0..6 {
    // The early rules are the likeliest to be hiding or burying others.
    at = rng.below(rng.between(1, rules.size))
    field = rng.below(workload.field_count)
    accepted = Field.one_of(rng.sample(given, rng.between(1, 3)).map(rule => rule.ranges[field]))
    _ = classifier.change_field(rules[at].id, field, accepted)
    rules[at] = changed(rules[at], field, accepted)
    expect_promises(classifier, rules, inputs)
  }
}
