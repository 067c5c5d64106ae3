import bytes
import random
import rangecuts { Classifier, Field, Options, Range, Rule }
import ../bench/workloads { Workload, nested_boxes, policy }
import ./model { World, allowance, pays, plain_list }

// The measure leaves out a list's spare room, but rounds each list up as the allocator does. Seven
// of them can be large, and each of those may gain up to a page.
const rounding = 7 * 4096

// What the whole classifier takes, beyond all that README.md says it does.
fn uncounted_bytes(classifier: Classifier) -> Int {
  own = 4096 + 320 * classifier.tree_count()
  measured = bytes.memory_size(classifier) else panic("a classifier holds only lists")
  measured - (plain_list(classifier) + classifier.memory_used() + own)
}

// Moves a rule out to where its ends take a whole Int, so that packing saves nothing that could
// hide a leak.
fn far_out(rule: Rule) -> Rule {
  Rule {
    ..rule,
    ranges: rule.ranges.map(range => Range(range.low + (1 << 62), range.high + (1 << 62))),
  }
}

test "the memory that's stated is what's measured, also after many edits" {
  (workload, memory_budget) =
    each((Workload.nested_boxes, 200_000), (Workload.boxes, 5000), (Workload.boxes, 100_000))
  var rng = random.new(7)
  var rules = workload.rules(edit rng, 640).map(far_out)
  spares = rules.split_off(600)
  var classifier =
    Classifier.new(workload.field_count, rules, Options { memory_budget, leaf_size: 16 })
  for spare in spares {
    _ = classifier.remove(rules.remove(rng.below(rules.size)).id)
    classifier.insert(Rule { ..spare, priority: -rng.below(600) })
    expect uncounted_bytes(classifier).abs() <= rounding
  }
}

fn expect_rebuilt_as_new(edit rng: random.Rng, take classifier: Classifier) {
  options = Options { memory_budget: rng.below(20_000), leaf_size: rng.between(2, 70) }
  classifier.rebuild(options)
  fresh = Classifier.new(classifier.field_count(), classifier.rules(), options)
  expect classifier.memory_used() == fresh.memory_used()
  expect classifier.worst_case() == fresh.worst_case()
  expect bytes.memory_size(classifier) == bytes.memory_size(fresh)
}

test "a rebuild leaves no trace of the rules that came and went" (workload: Workload, seed: Int) {
  var rng = random.new(seed)
  fields = workload.field_count
  var classifier = Classifier.new(fields, workload.rules(edit rng, 100))
  world = World { ..World.scattered(edit rng), field_count: fields }
  for id in 100..105 { classifier.insert(world.rule(edit rng, id)) }
  for id in rng.between(1, 100)..rng.between(104, 105) { _ = classifier.remove(id) }
  expect_rebuilt_as_new(edit rng, classifier)
}

test "a rebuild leaves no trace of the lists that came and went" (seed: Int) {
  var rng = random.new(seed)
  world = World(2)
  var classifier = Classifier.new(2, List.filled_by(30, id => world.rule_with_lists(edit rng, id)))
  classifier.insert(Rule { id: -1, fields: [evens(100), evens(3)] })
  for id in -1..rng.between(0, 8) { _ = classifier.remove(id) }
  expect_rebuilt_as_new(edit rng, classifier)
}

fn evens(count: Size) -> Field { :one_of(List.filled_by(count, at => Range.only(2 * at))) }

// One end takes a whole Int, so that packing saves nothing. Lists add three that can be large.
test "lists take no more than their plain list, also after edits" {
  far = Rule { id: -1, ranges: List.filled(3, Range.only(1 << 62)) }
  rules = policy(2000)
  var classifier = Classifier.new(3, rules + [far], Options { memory_budget: each(0, 1 << 20) })
  expect uncounted_bytes(classifier).abs() <= rounding + 3 * 4096
  classifier.insert(Rule { id: -2, fields: [evens(50_000), evens(2), evens(1)] })
  expect uncounted_bytes(classifier).abs() <= rounding + 3 * 4096
  for id in -2..50 {
    if id != far.id { _ = classifier.remove(id) }
  }

  expect uncounted_bytes(classifier).abs() <= rounding + 3 * 4096
}

// The nested boxes would use up any budget without paying, and the list adds 1.6 MB to the
// allowance.
test "the allowance goes by the plain list, with its lists" {
  long = Rule { id: -1, fields: [evens(100_000)] + List.filled(2, Field.range(Range.only(-1))) }
  var classifier =
    Classifier.new(3, nested_boxes(25_000) + [long], Options { memory_budget: 4 << 20 })
  expect allowance(classifier) == 25_001 * (24 + 16 * 3) + 16 * 99_999 + 32 and not pays(classifier)
  expect allowance(classifier) - 1000 < classifier.memory_used() <= allowance(classifier)
  _ = classifier.remove(-1)
  expect classifier.memory_used() <= 2 * allowance(classifier)
}
