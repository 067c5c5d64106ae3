// Times the classifier on a policy of lists, and checks its answers against a plain scan. Its
// argument is the number of rules. It fails if the speeds that are promised for 2,000 aren't met.
import random { Rng }
import rangecuts { Classifier, Field, Options, Range, Rule }
import ./workloads { hundreds, policy, ranked_policy }

const lookup_count = 200_000
const scan_count = 2000
const edited_rules = 200

data BrokenPromise { promise: Text }

data Usage {}

Usage is Shown {
  fn text(self) -> Text { "usage: lists RULES" }
}

fn main() {
  [some(rule_count)] = Env.args().map(arg => arg.to_int()) else fail Usage {}
  if rule_count < 1 { fail Usage {} }

  var rng = random.new(1)
  rules = policy(rule_count)
  inputs = List.filled_by(lookup_count, _ => input_in(edit rng, rules[rng.below(rules.size)]))

  start = Clock.monotonic()
  var classifier = Classifier.new(3, rules)
  Console.print("built in {(Clock.monotonic() - start).ms()} ms")
  Console.print(
    "{classifier.memory_used()} bytes in {classifier.tree_count()} trees, longest leaf {classifier.longest_leaf()}, worst case {classifier.worst_case()}"
  )

  (scan_ns, expected) = timed(inputs[..scan_count], input => scan(rules, input))
  (lookup_ns, found) = timed(inputs, input => classifier.lookup(input))
  Console.print("{lookup_ns} ns a lookup, against {scan_ns} ns for a scan")

  edited = rng.sample(rules, min(edited_rules, rules.size))
  edit_start = Clock.monotonic()
  for rule in edited {
    _ = classifier.remove(rule.id)
    classifier.insert(rule)
  }

  edit_us = (Clock.monotonic() - edit_start).micros() / edited.size
  Console.print("{edit_us} us to remove a rule and insert it again")
  change_us = time_changes(rule_count)
  Console.print("{change_us} us to change a rule's ports")

  if not found.starts_with(expected) { fail BrokenPromise { promise: "same rule" } }
  if rule_count != 2000 { return }
  if 10 * lookup_ns > scan_ns { fail BrokenPromise { promise: "ten times a scan's speed" } }
  if edit_us >= 20_000 {
    fail BrokenPromise { promise: "20 ms for a removal and an insert" }
  }

  if change_us >= 20_000 { fail BrokenPromise { promise: "20 ms for a change" } }

  for options in [Options {}, Options { memory_budget: 0 }] {
    build_start = Clock.monotonic()
    _ = Classifier.new(12, hundreds(), options)
    if Clock.monotonic() - build_start > 5s {
      fail BrokenPromise { promise: "5 s for 12 lists a rule" }
    }
  }
}

// Returns the microseconds that it takes to give every twentieth rule other ports, on average.
fn time_changes(rule_count: Size) -> Int {
  var classifier = Classifier.new(3, ranked_policy(rule_count))
  ports = Field.one_of([Range.only(1001), Range.only(1003)])
  start = Clock.monotonic()
  for id in 1..=rule_count by 20 { _ = classifier.change_field(id, 2, ports) }
  (Clock.monotonic() - start).micros() / rule_count.ceil_div(20)
}

fn ranges_of(field: Field) -> [Range] {
  :one_of(ranges) = field else panic("the policy only has lists")
  ranges
}

fn input_in(edit rng: Rng, rule: Rule) -> List<Int> {
  rule.fields.map(field => {
    ranges = ranges_of(field)
    range = ranges[rng.below(ranges.size)]
    rng.between(range.low, range.high)
  })
}

// Returns the nanoseconds that an input takes, and all the answers. It goes by the best of five
// rounds, since the machine may be busy.
fn timed(inputs: [List<Int>], classify: fn([Int]) -> Int?) -> (Int, List<Int?>) {
  var best = Int.max_value(), answers = List<Int?>()
  for _ in 0..5 {
    start = Clock.monotonic()
    answers = inputs.map(input => classify(input))
    best = min(best, (Clock.monotonic() - start).micros() * 1000 / inputs.size)
  }

  (best, answers)
}

fn scan(rules: [Rule], input: [Int]) -> Int? { rules.first_where(rule => accepts(rule, input))?.id }

fn accepts(rule: Rule, input: [Int]) -> Bool {
  for at, field in rule.fields {
    if not ranges_of(field).any(range => range.has(input[at])) { return false }
  }

  true
}
