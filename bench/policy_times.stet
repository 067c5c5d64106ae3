// Times a build, lookups and edits on a policy of lists.
import random { Rng }
import rangecuts { Classifier, Field, Range, Rule }
import ./scanning { ranges_of, scan }
import ./timing { Timing, timed }
import ./workloads { policy, ranked_policy, reinsert }

const field_count = 3
const lookup_count = 200_000
const scan_count = 2000
const edited_rules = 200

// The scans are of the first of the inputs that were looked up.
pub data PolicyTimes {
  build: Duration,
  figures: Text,
  scans: Timing,
  lookups: Timing,
  reinsert: Duration,
  change: Duration,
}

pub fn PolicyTimes.measure(rule_count: Size) -> PolicyTimes {
  var rng = random.new(1), inputs = List<Int>()
  rules = policy(rule_count)
  for _ in 0..lookup_count {
    inputs.extend(input_in(edit rng, rules[rng.below(rules.size)]))
  }

  start = Clock.monotonic()
  var classifier = Classifier.new(field_count, rules)
  build = Clock.monotonic() - start
  figures = figures_of(classifier)

  scanned = inputs[..scan_count * field_count]
  scans = timed(scanned, field_count, rounds: 5, classify: input => scan(rules, input))
  lookups = timed(inputs, field_count, rounds: 5, classify: input => classifier.lookup(input))

  edited = rng.sample(rules, min(edited_rules, rules.size))
  edit_start = Clock.monotonic()
  for rule in edited { reinsert(edit classifier, rule) }
  editing = (Clock.monotonic() - edit_start) / edited.size
  PolicyTimes { build, figures, scans, lookups, reinsert: editing, change: time_change(rule_count) }
}

pub PolicyTimes is Shown {
  fn text(self) -> Text {
    """
      built in {@build.ms()} ms
      {@figures}
      {@lookups.ns} ns a lookup, against {@scans.ns} ns for a scan
      {@reinsert.micros()} us to remove a rule and insert it again
      {@change.micros()} us to change a rule's ports
      """
  }
}

fn figures_of(classifier: Classifier) -> Text {
  "{classifier.memory_used()} bytes in {classifier.tree_count()} trees, longest leaf {classifier.longest_leaf()}, worst case {classifier.worst_case()}"
}

// Returns the time that it takes to give every twentieth rule other ports, on average.
fn time_change(rule_count: Size) -> Duration {
  var classifier = Classifier.new(field_count, ranked_policy(rule_count))
  ports = Field.one_of([Range.only(1001), Range.only(1003)])
  start = Clock.monotonic()
  for id in 1..=rule_count by 20 { _ = classifier.change_field(id, 2, ports) }
  (Clock.monotonic() - start) / rule_count.ceil_div(20)
}

fn input_in(edit rng: Rng, rule: Rule) -> List<Int> {
  rule.fields.map(field => {
    ranges = ranges_of(field)
    range = ranges[rng.below(ranges.size)]
    rng.between(range.low, range.high)
  })
}
