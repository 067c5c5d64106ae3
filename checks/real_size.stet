// Checks the answers, the worst case and the budget on each workload, before and after some edits.
// Its arguments are the number of rules, the number of lookups and the budget in bytes.
import random
import rangecuts { Classifier, Options, Rule }
import ../bench/scanning { scan }
import ../bench/workloads { Workload, inputs_near, take_out_and_put_back }
import ./promises { check }

const scanned_inputs = 5000
const edited_rules = 50

data Usage {}

Usage is Shown {
  fn text(self) -> Text { "usage: real_size RULES LOOKUPS BUDGET" }
}

fn main() {
  [some(rule_count), some(lookup_count), some(memory_budget)] = Env.args().map(arg => arg.to_int())
    else fail Usage {}
  if rule_count < 1 or lookup_count < 1 or memory_budget < 0 { fail Usage {} }

  for workload in Workload.all {
    var rng = random.new(1)
    rules = workload.rules(edit rng, rule_count)
    inputs = inputs_near(edit rng, rules, lookup_count)
    var classifier = Classifier.new(workload.field_count, rules, Options { memory_budget })
    check_classifier(workload.name, classifier, rules, inputs)

    // Every rule has its own priority, so putting one back leaves the order as it was.
    take_out_and_put_back(edit classifier, rng.sample(rules, min(edited_rules, rules.size)))
    check_classifier("{workload.name} after edits", classifier, rules, inputs)
  }
}

fn check_classifier(subject: Str, classifier: Classifier, rules: [Rule], inputs: [Int]) {
  check(subject, "budget", classifier.memory_used() <= classifier.options().memory_budget)
  for number, input in inputs.chunks(classifier.field_count()) {
    counted = classifier.lookup_counted(input)
    expected = if number < scanned_inputs { scan(rules, input) } else { counted.id }
    check(subject, "same rule", classifier.lookup(input) == expected)
    check(subject, "worst case", counted.comparisons <= classifier.worst_case())
  }
}
