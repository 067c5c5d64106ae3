// Times the classifier on a policy of lists, and checks its answers against a plain scan. Its
// argument is the number of rules. It fails if the speeds that are promised for 2,000 aren't met.
import random { Rng }
import rangecuts { Classifier, Field, Options, Range, Rule }
import ./scanning { ranges_of, scan }
import ./timing { timed }
import ./workloads { hundreds, policy, ranked_policy }

const lookup_count = 200_000
const scan_count = 2000
const edited_rules = 200

data BrokenPromise { promise: Text }

data Usage {}

Usage is Shown {
  fn text(self) -> Text { "usage: lists RULES" }
}

fn main() {
  [some(rule_count)] = Env.args().map(arg => arg.to_int()) else fail Usage {}
  if rule_count < 1 { fail Usage {} }

  var rng = random.new(1)
  rules = policy(rule_count)
  inputs = List
    .filled_by(lookup_count, _ => input_in(edit rng, rules[rng.below(rules.size)]))
    .flat_map(input => input)

  start = Clock.monotonic()
  var classifier = Classifier.new(3, rules)
  Console.print("built in {(Clock.monotonic() - start).ms()} ms")
  Console.print(
    "{classifier.memory_used()} bytes in {classifier.tree_count()} trees, longest leaf {classifier.longest_leaf()}, worst case {classifier.worst_case()}"
  )

  scans = timed(inputs[..3 * scan_count], 3, rounds: 5, classify: input => scan(rules, input))
  lookups = timed(inputs, 3, rounds: 5, classify: input => classifier.lookup(input))
  Console.print("{lookups.ns} ns a lookup, against {scans.ns} ns for a scan")

  edited = rng.sample(rules, min(edited_rules, rules.size))
  edit_start = Clock.monotonic()
  for rule in edited {
    _ = classifier.remove(rule.id)
    classifier.insert(rule)
  }

  edit_us = (Clock.monotonic() - edit_start).micros() / edited.size
  Console.print("{edit_us} us to remove a rule and insert it again")
  change_us = time_changes(rule_count)
  Console.print("{change_us} us to change a rule's ports")

  if not lookups.answers.starts_with(scans.answers) { fail BrokenPromise { promise: "same rule" } }
  if rule_count != 2000 { return }
  if 10 * lookups.ns > scans.ns { fail BrokenPromise { promise: "ten times a scan's speed" } }
  if edit_us >= 20_000 {
    fail BrokenPromise { promise: "20 ms for a removal and an insert" }
  }

  if change_us >= 20_000 { fail BrokenPromise { promise: "20 ms for a change" } }

  for options in [Options {}, Options { memory_budget: 0 }] {
    build_start = Clock.monotonic()
    _ = Classifier.new(12, hundreds(), options)
    if Clock.monotonic() - build_start > 5s {
      fail BrokenPromise { promise: "5 s for 12 lists a rule" }
    }
  }
}

// Returns the microseconds that it takes to give every twentieth rule other ports, on average.
fn time_changes(rule_count: Size) -> Int {
  var classifier = Classifier.new(3, ranked_policy(rule_count))
  ports = Field.one_of([Range.only(1001), Range.only(1003)])
  start = Clock.monotonic()
  for id in 1..=rule_count by 20 { _ = classifier.change_field(id, 2, ports) }
  (Clock.monotonic() - start).micros() / rule_count.ceil_div(20)
}

fn input_in(edit rng: Rng, rule: Rule) -> List<Int> {
  rule.fields.map(field => {
    ranges = ranges_of(field)
    range = ranges[rng.below(ranges.size)]
    rng.between(range.low, range.high)
  })
}
