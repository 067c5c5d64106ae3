// Times the classifier on each workload against a plain scan.
// Its arguments are the number of rules, the number of lookups and the budget in bytes.
import random
import rangecuts { Classifier, Options, Rule }
import ./scanning { scan }
import ./timing { timed }
import ./workloads { Workload, inputs_near, take_out_and_put_back }

const scanned_inputs = 5000
const edited_rules = 50

data Usage {}

Usage is Shown {
  fn text(self) -> Text { "usage: bench RULES LOOKUPS BUDGET" }
}

fn main() {
  [some(rule_count), some(lookup_count), some(memory_budget)] = Env.args().map(arg => arg.to_int())
    else fail Usage {}
  if rule_count < 1 or lookup_count < 1 or memory_budget < 0 { fail Usage {} }

  for workload in Workload.all {
    var rng = random.new(1)
    rules = workload.rules(edit rng, rule_count)
    inputs = inputs_near(edit rng, rules, lookup_count)

    start = Clock.monotonic()
    var classifier = Classifier.new(workload.field_count, rules, Options { memory_budget })
    Console.print("{workload.name}: built in {(Clock.monotonic() - start).ms()} ms")
    report(classifier, rules, inputs)

    edited = rng.sample(rules, min(edited_rules, rules.size))
    edit_start = Clock.monotonic()
    take_out_and_put_back(edit classifier, edited)
    edit_us = (Clock.monotonic() - edit_start).micros() / (2 * edited.size)
    Console.print("{workload.name}: after {2 * edited.size} edits of {edit_us} us each")
    report(classifier, rules, inputs)
  }
}

fn report(classifier: Classifier, rules: [Rule], inputs: [Int]) {
  width = classifier.field_count()
  sample = inputs.first_items(scanned_inputs * width)
  scans = timed(sample, width, rounds: 1, classify: input => scan(rules, input))
  lookups = timed(inputs, width, rounds: 1, classify: input => classifier.lookup(input))
  Console.print("  {lookups.ns} ns a lookup, against {scans.ns} ns for a scan")

  var most = 0, total = 0
  for input in inputs.chunks(width) {
    comparisons = classifier.lookup_counted(input).comparisons
    most = max(most, comparisons)
    total += comparisons
  }

  Console.print(
    "  comparisons: {total / lookups.answers.size} on average, {most} at most, {classifier.worst_case()} stated"
  )
  Console.print(
    "  {classifier.memory_used()} bytes in {classifier.tree_count()} trees, longest leaf {classifier.longest_leaf()}"
  )
}
