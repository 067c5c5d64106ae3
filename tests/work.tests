// A test can't time a build, so these go by what it allocates, which every cut that it makes does.
import random
import rangecuts { Classifier, Options, Rule }
import sim
import ../bench/workloads { Workload }

// The bytes that a build asks for, for each that it may keep.
fn effort(field_count: Int, rules: [Rule], options: Options) -> Int {
  allocated = sim.bytes_allocated(() => { _ = Classifier.new(field_count, rules, options) })
  allocated / (options.memory_budget + rules.size * (24 + 16 * field_count))
}

test "a build that runs out of memory doesn't go on making cuts that can't fit" {
  var rng = random.new(1)
  rules = Workload.nested.rules(edit rng, 1000)
  expect effort(3, rules, Options { memory_budget: 300_000 }) <= 30
}
