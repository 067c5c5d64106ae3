import bytes
import random
import rangecuts { Classifier, Options, Range, Rule }
import ../bench/workloads { Workload }
import ./model { World }

// The measure leaves out a list's spare room, but rounds each list up as the allocator does. Seven
// of them can be large, and each of those may gain up to a page.
const rounding = 7 * 4096

// What the whole classifier takes, beyond all that README.md says it does.
fn uncounted_bytes(classifier: Classifier) -> Int {
  plain_list = classifier.rule_count() * (24 + 16 * classifier.field_count())
  own = 4096 + 320 * classifier.tree_count()
  measured = bytes.memory_size(classifier) else panic("a classifier holds only lists")
  measured - (plain_list + classifier.memory_used() + own)
}

// Moves a rule out to where its ends take a whole Int, so that packing saves nothing that could
// hide a leak.
fn far_out(rule: Rule) -> Rule {
  Rule {
    ..rule,
    ranges: rule.ranges.map(range => Range(range.low + (1 << 62), range.high + (1 << 62))),
  }
}

test "the memory that's stated is what's measured, also after many edits" {
  (workload, memory_budget) =
    each((Workload.nested, 200_000), (Workload.boxes, 5000), (Workload.boxes, 100_000))
  var rng = random.new(7)
  var rules = workload.rules(edit rng, 640).map(far_out)
  spares = rules.split_off(600)
  var classifier =
    Classifier.new(workload.field_count, rules, Options { memory_budget, leaf_size: 16 })
  for spare in spares {
    _ = classifier.remove(rules.remove(rng.below(rules.size)).id)
    classifier.insert(Rule { ..spare, priority: -rng.below(600) })
    expect uncounted_bytes(classifier).abs() <= rounding
  }
}

test "a rebuild leaves no trace of the rules that came and went" (workload: Workload, seed: Int) {
  var rng = random.new(seed)
  fields = workload.field_count
  var classifier = Classifier.new(fields, workload.rules(edit rng, 100))
  world = World { ..World.scattered(edit rng), field_count: fields }
  for id in 100..105 { classifier.insert(world.rule(edit rng, id)) }
  for id in rng.between(1, 100)..rng.between(104, 105) { _ = classifier.remove(id) }

  options = Options { memory_budget: rng.below(20_000), leaf_size: rng.between(2, 70) }
  classifier.rebuild(options)
  fresh = Classifier.new(fields, classifier.rules(), options)
  expect classifier.memory_used() == fresh.memory_used()
  expect classifier.worst_case() == fresh.worst_case()
  expect bytes.memory_size(classifier) == bytes.memory_size(fresh)
}
