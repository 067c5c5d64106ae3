// Fields that take a list of ranges, or all but one.
import random
import rangecuts { Classifier, Field, Options, Problem, Range, Rule }
import ./helpers { least, most, values, winners, winners_at }
import ./model { World, WorldFields, expect_promises, random_options, read_back }

// The fields are a port and a protocol. Some inputs fall between the ranges of every rule.
fn services_with_gaps() -> List<Rule> {
  web = Field.one_of([Range.only(443), Range.only(80), Range(8000, 8080)])
  [
    Rule { id: 1, priority: 10, fields: [web, :range(Range.only(6))] },
    Rule { id: 2, priority: 5, ranges: [Range(100, 200), Range.only(6)] },
    Rule { id: 3, fields: [:all_but([Range.only(22), Range.only(23)]), values([6, 17])] },
  ]
}

fn expect_services(classifier: Classifier) {
  expect classifier.rule_count() == 3
  expect winners(classifier, [[80, 6], [8080, 6], [150, 6]]) == [1, 1, 2]
  expect winners(classifier, [[81, 6], [8081, 6], [443, 17]]) == [3, 3, 3]
  expect winners(classifier, [[22, 6], [80, 7]]) == [none, none]
}

test "an input that falls between a rule's ranges goes to the next rule" {
  options = each(Options {}, Options { memory_budget: 0 }, Options { leaf_size: 1 })
  expect_services(Classifier.new(2, services_with_gaps(), options))
}

test "a rule with a list is removed and inserted as one rule" {
  options = each(Options {}, Options { memory_budget: 0 }, Options { leaf_size: 1 })
  var classifier = Classifier.new(2, services_with_gaps(), options)
  classifier.insert(Rule { id: 4, priority: 10, fields: [values([80, 82]), values([6])] })
  classifier.insert(Rule { id: 5, priority: 1, ranges: [Range(8010, 8020), Range.only(6)] })
  expect winners(classifier, [[80, 6], [8015, 6], [82, 6]]) == [1, 1, 4]

  removed = classifier.remove(1) else panic("it's there")
  ports = Field.one_of([Range.only(80), Range.only(443), Range(8000, 8080)])
  expect removed == Rule { id: 1, priority: 10, fields: [ports, :range(Range.only(6))] }
  expect winners(classifier, [[80, 6], [443, 6], [8015, 6]]) == [4, 3, 5]

  classifier.insert(removed)
  expect winners(classifier, [[443, 6], [8015, 6], [150, 6], [80, 6]]) == [1, 1, 2, 4]
}

fn kept(field: Field) -> Rule? { Classifier.new(1, [Rule { id: 1, fields: [field] }]).get(1) }

test "a list reads back in rising order, and as an ordinary field if it's one range" {
  untidy = Field.one_of([Range(20, 30), Range(5, 9), Range.only(10), Range(25, 40), Range(5, 9)])
  expect kept(untidy) == Rule { id: 1, fields: [:one_of([Range(5, 10), Range(20, 40)])] }
  expect kept(:one_of([Range(6, 9), Range(1, 5)])) == Rule { id: 1, ranges: [Range(1, 9)] }
  expect kept(:all_but([Range.only(most), Range.only(0), Range.only(least)]))
    == Rule { id: 1, fields: [:one_of([Range(least + 1, -1), Range(1, most - 1)])] }
  expect kept(:all_but([])) == Rule { id: 1, ranges: [Range.any()] }
}

test "a list may have just the smallest and the largest integers" {
  classifier = Classifier.new(1, [Rule { id: 1, fields: [values([least, most])] }])
  expect winners_at(classifier, [least, most, 0]) == [1, 1, none]
}

test "a backward range, or a field with no value, is refused and changes nothing" {
  protocols = each(
    Field.one_of([]),
    Field.one_of([Range(1, 20), Range(9, 8)]),
    Field.all_but([Range(9, 8)]),
    Field.all_but([Range(least, 0), Range(1, most)]),
    Field.range(Range(9, 8)),
  )
  bad = Rule { id: 9, fields: [:range(Range.any()), protocols] }
  var classifier = Classifier.new(2, services_with_gaps())
  before = copy classifier
  expect classifier.insert(bad) fails Problem.empty_range(9, 1)
  expect classifier.rules() == before.rules() and classifier.worst_case() == before.worst_case()
  expect classifier.memory_used() == before.memory_used()
  expect_services(classifier)
  expect Classifier.new(2, services_with_gaps() + [bad]) fails Problem.empty_range(9, 1)
  expect "{Problem.empty_range(9, 1)}"
    == "rule 9 has a range that ends before it starts, in field 1, or accepts no value there"
}

test "a rule gives either a range for every field, or a Field for every one" {
  (range_count, field_count) = each((0, 0), (0, 1), (0, 3), (1, 1), (2, 1), (2, 2))
  ranges = List.filled(range_count, Range.any())
  rule = Rule { id: 9, ranges, fields: List.filled(field_count, values([1, 3])) }
  expect Classifier.new(2, [rule]) fails Problem.wrong_field_count(9)
}

test "one long list is searched by halves, on any budget" {
  tens = values(List.filled_by(100_000, at => 1_000_000 - 10 * at))
  rules = [Rule { id: 1, priority: 1, fields: [tens] }, Rule { id: 2, ranges: [Range.any()] }]
  classifier = Classifier.new(1, rules, each(Options {}, Options { memory_budget: 0 }))
  expect classifier.worst_case() <= 5000
  for (value, id) in [(10, 1), (500_000, 1), (1_000_000, 1), (0, 2), (500_001, 2), (1_000_010, 2)] {
    counted = classifier.lookup_counted([value])
    expect classifier.lookup([value]) == id and counted.id == id
    expect counted.comparisons <= classifier.worst_case()
  }
}

// These ends leave no room for sketches. Finding the rule's lists takes 3, and the search of eight
// ranges takes 4, with one before it and one after.
test "a lookup counts the comparisons that it makes in lists" {
  far = 1 << 62
  eight = values(List.filled_by(8, at => far + 2 * at))
  rules = [Rule { id: 1, fields: [eight] }, Rule { id: 2, fields: [values([0, far])] }]
  classifier = Classifier.new(1, rules, Options { memory_budget: 0 })
  expect classifier.worst_case() == 8 + 2 * (17 + 3 + 6)
  expect classifier.lookup_counted([far]).comparisons == 8 + (17 + 3 + 6)
  expect classifier.lookup_counted([1]).comparisons == 8 + 17 + (17 + 2 + 4)
}

test "a long list's price outlasts its rule, until a rebuild" {
  pairs = List.filled_by(20, at => {
    id = at + 1
    Rule { id, fields: [values([10_000 + 10 * id, 10_005 + 10 * id])] }
  })

  long = Rule { id: 21, fields: [values(List.filled_by(1024, at => 2 * at))] }
  var classifier = Classifier.new(1, pairs + [long])
  expect classifier.worst_case() == 1165
  _ = classifier.remove(21)
  expect classifier.worst_case() == 1128
  classifier.rebuild(Options {})
  expect classifier.worst_case() == 939
  expect winners_at(classifier, [10_010, 10_205, 2]) == [1, 20, none]
}

test "lists in a small world keep the promises, through any edits" (
  fields: WorldFields,
  count: u8,
  seed: Int,
) {
  world = World(fields)
  inputs = world.inputs()
  var rng = random.new(seed)
  var rules = List.filled_by(count / 4, id => world.rule_with_lists(edit rng, id))
  var classifier = Classifier.new(fields, rules, random_options(edit rng))
  for number in 0..8 {
    if rules.is_empty() or rng.chance(0.5) {
      rules.push(world.rule_with_lists(edit rng, 1000 + number))
      classifier.insert(rules[rules.size - 1])
    } else {
      // The first rule in priority order is the likeliest to be hiding others.
      first = rules.find_max_by(rule => rule.priority) else panic("there are rules")
      rule = rules.remove(if rng.chance(0.5) { first } else { rng.below(rules.size) })
      expect classifier.remove(rule.id) == read_back(rule)
    }

    expect_promises(classifier, rules, inputs)
  }
}

// No rule here comes to so many pieces that the cutting has to stop.
test "with enough memory, short lists end in short leaves" (is_flat: Bool, count: u8, seed: Int) {
  var rng = random.new(seed)
  world = World(if is_flat { 1 } else { 2 })
  rules = List.filled_by(count / 2, id => world.rule_with_lists(edit rng, id))
  options = Options { memory_budget: Int.max_value(), leaf_size: rng.between(1, 8) }
  expect Classifier.new(world.field_count, rules, options).longest_leaf() <= options.leaf_size
}
