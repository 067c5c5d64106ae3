// Edits mustn't stall. As in work.tests, their work is measured by what they allocate.
import random { Rng }
import rangecuts { Classifier, Field, Options, Range, Rule }
import sim
import ../bench/workloads { Workload, policy, reinsert, thresholds }
import ./model { allowance, changed, pays }

// The work of removing a rule and inserting it again. It's the median for a few rules, since an
// edit may cut all the trees afresh now and then.
fn usual_work(take classifier: Classifier, rules: [Rule]) -> Int {
  var works = List<Int>()
  for rule in rules {
    works.push(sim.bytes_allocated(() => reinsert(edit classifier, rule)))
  }

  works.sorted()[works.size / 2]
}

// Each field of a rule is spread over the whole space, as a list or a long range, so any cut copies
// most of the rules.
fn spread_rules(edit rng: Rng, count: Size, field_count: Size) -> List<Rule> {
  lengths = List.filled_by(field_count, field => rng.between(if field == 0 { 8 } else { 1 }, 20))
  List.filled_by(count, id => {
    fields = lengths.map(length => Field.one_of(List.filled_by(length, _ => {
      low = rng.below(100_000)
      Range(low, if length == 1 { low + 100_000 } else { low })
    })))

    Rule { id, fields }
  })
}

type Fields = Int where 1 <= it <= 4

// These budgets have room for a cut's own bytes, and for no more than one more copy of each rule.
test "a budget that leaves long leaves adds little to an edit's work" (fields: Fields, seed: Int) {
  var rng = random.new(seed)
  rules = spread_rules(edit rng, rng.between(200, 400), fields)
  options = Options {
    memory_budget: rng.between(256, 16 * rules.size),
    leaf_size: rng.between(1, 64),
  }

  edited = rng.sample(rules, 5)
  uncut = Classifier.new(fields, rules, Options { ..options, memory_budget: 0 })
  tight = Classifier.new(fields, rules, options)
  expect usual_work(tight, edited) <= 5 * usual_work(uncut, edited)
}

// What a broad rule does in a field that it limits.
type Limit = all_but | threshold | alike

// Each rule is broad even in the fields that it limits, so it's copied by nearly every cut.
fn rules_limiting_four_fields(
  edit rng: Rng,
  count: Size,
  field_count: Size,
  limit: Limit,
) -> List<Rule> {
  List.filled_by(count, id => {
    var fields = List.filled(field_count, Field.range(Range.any()))
    for field in rng.sample(List.filled_by(field_count, field => field), 4) {
      fields[field] = match limit {
        :all_but => :all_but(List.filled_by(2, _ => Range.only(rng.below(1000))))
        :threshold => :range(Range(rng.below(1000), Int.max_value()))
        :alike => :one_of([Range(0, 400), Range(500, 900), Range.only(1000 + id)])
      }
    }

    Rule { id, fields }
  })
}

fn comparisons(classifier: Classifier, inputs: [List<Int>]) -> Int {
  inputs.sum(input => classifier.lookup_counted(input).comparisons)
}

type ManyFields = Int where 4 <= it <= 24

test "cuts that buy next to nothing add little to an edit's work" (
  fields: ManyFields,
  limit: Limit,
  is_inserted: Bool,
  seed: Int,
) {
  var rng = random.new(seed)
  rules = rules_limiting_four_fields(edit rng, rng.between(150, 250), fields, limit)
  options = Options { memory_budget: rng.between(20_000, 100_000), leaf_size: rng.between(4, 64) }
  given = if is_inserted { rules.size - 20 } else { rules.size }
  var classifier = Classifier.new(fields, rules[..given], options)
  for rule in rules[given..] { classifier.insert(rule) }

  uncut = Classifier.new(fields, rules, Options { ..options, memory_budget: 0 })
  inputs = List.filled_by(100, _ => List.filled_by(fields, _ => rng.below(1000)))
  if classifier.longest_leaf() <= options.leaf_size
      or 10 * classifier.worst_case() < 9 * uncut.worst_case()
      or 10 * comparisons(classifier, inputs) < 9 * comparisons(uncut, inputs) {
    return
  }

  edited = rng.sample(rules, 5)
  expect usual_work(classifier, edited) <= 5 * usual_work(uncut, edited)
}

test "nor do they where the cuts of other rules pay" {
  var rng = random.new(1)
  broad = rules_limiting_four_fields(edit rng, 300, 4, :all_but)
  rules = Workload.tariff.rules(edit rng, 4000)
      .map(rule => Rule { ..rule, id: -1 - rule.id, priority: 1 })
    + broad
  classifier = Classifier.new(4, rules, Options { memory_budget: each(500_000, 2_000_000) })
  uncut = Classifier.new(4, rules, Options { memory_budget: 0 })
  expect pays(classifier)
  expect usual_work(classifier, broad[..5]) <= 5 * usual_work(uncut, broad[..5])
}

test "cuts that only served to reach the leaf size go once inserts leave them short of it" {
  var rng = random.new(256)
  rules = rules_limiting_four_fields(edit rng, rng.between(150, 250), 7, :threshold)
  var classifier = Classifier.new(7, rules[..165], Options { memory_budget: 52_151, leaf_size: 58 })
  expect classifier.longest_leaf() == 58 and classifier.memory_used() > 0
  for rule in rules[165..] { classifier.insert(rule) }
  uncut = Classifier.new(7, rules, Options { memory_budget: 0, leaf_size: 58 })
  expect classifier.longest_leaf() <= 58
    or usual_work(classifier, rules[..5]) <= 5 * usual_work(uncut, rules[..5])
}

// Without the top rule, the first two take over their allowance and pay, and the third doesn't need
// to. A narrow gap in it uncovers too few rules for that memory to pay, and a wide one uncovers
// many.
test "changes to a top rule are at most twice the work of removals and inserts" {
  set_time_limit(120s)
  var rng = random.new(1)
  (rules, width, leaf_size) = match each(0..3) {
    0 => (policy(1000), 3, 1)
    1 => (thresholds(1000, 4), 4, 16)
    else => (Workload.firewall.rules(edit rng, 1000), 5, 64)
  }

  (field, gap) = (each(0, width - 1), each(1, 300))
  var top = Rule { id: -1, priority: 1_000_000, ranges: List.filled(width, Range.any()) }
  var by_changes = Classifier.new(width, rules + [top], Options { leaf_size })
  var by_pairs = copy by_changes, changing = 0, pairing = 0, has_paid = false
  for _ in 0..6 {
    low = rng.below(1000)
    values = Field.all_but([Range(low, low + gap - 1)])
    top = changed(top, field, values)
    changing += sim.bytes_allocated(() => { _ = by_changes.change_field(-1, field, values) })
    pairing += sim.bytes_allocated(() => reinsert(edit by_pairs, top))

    has_paid = has_paid or pays(by_changes)
    expect has_paid or by_changes.memory_used() <= 2 * allowance(by_changes)
  }

  expect changing <= 2 * pairing and by_changes.rules() == by_pairs.rules()
}
