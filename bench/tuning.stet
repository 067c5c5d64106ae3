// The load that the package was tuned on: 10 million lookups in each of five classifiers, with one
// rule removed and another inserted after every 50,000. The checksums show that two builds agree.
import random
import rangecuts { Classifier, Options, Range, Rule }
import ./workloads { Workload, inputs_near }

const rounds = 200
const lookups_per_round = 50_000

fn main() {
  run(:firewall, 10_000, Options {})
  run(:tariff, 10_000, Options {})
  run(:boxes, 10_000, Options {})
  run(:eligibility, 2000, Options {})
  run(:firewall, 10_000, Options { memory_budget: 64 << 10 })
}

fn run(workload: Workload, rule_count: Size, options: Options) {
  width = workload.field_count
  var rng = random.new(1)
  var rules = workload.rules(edit rng, rule_count + rounds)
  spares = rules.split_off(rule_count)
  if workload is :firewall { rules[rule_count - 1].ranges.fill(Range.any()) }

  start = Clock.monotonic()
  var classifier = Classifier.new(width, rules, options)
  building = Clock.monotonic() - start

  var looking = 0s, editing = 0s, checksum = 0
  for spare in spares {
    inputs = inputs_near(edit rng, rules, lookups_per_round)
    lookup_start = Clock.monotonic()
    for input in inputs.chunks(width) {
      checksum = checksum *% 31 +% (classifier.lookup(input) else -1)
    }

    // The last rule stays, since it's the firewall's default.
    edit_start = Clock.monotonic()
    edit replaced = rules[rng.below(rule_count - 1)]
    _ = classifier.remove(replaced.id)
    replaced = Rule { ..spare, priority: -rng.below(rule_count - 1) }
    classifier.insert(replaced)
    looking += edit_start - lookup_start
    editing += Clock.monotonic() - edit_start
  }

  Console.print("{workload.name} in {options.memory_budget} bytes: checksum {checksum}")
  Log.line(
    "  build {building.ms()} ms, lookups {looking.ms()} ms, edits {editing.ms()} ms, {classifier.memory_used()} bytes in {classifier.tree_count()} trees, longest leaf {classifier.longest_leaf()}, worst case {classifier.worst_case()}"
  )
}
