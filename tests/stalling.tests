// Edits mustn't stall. As in work.tests, their work is measured by what they allocate.
import random { Rng }
import rangecuts { Classifier, Field, Options, Range, Rule }
import sim
import ../bench/workloads { Workload, policy, tiers }
import ./model { allowance, changed, pays }

// The work of removing a rule and inserting it again. It's the median for a few rules, since an
// edit may cut all the trees afresh now and then.
fn usual_work(take classifier: Classifier, rules: [Rule]) -> Int {
  var works = List<Int>()
  for rule in rules {
    works.push(sim.bytes_allocated(() => {
      _ = classifier.remove(rule.id)
      classifier.insert(rule)
    }))
  }

  works.sorted()[works.size / 2]
}

// Each field of a rule is spread over the whole space, as a list or a long range, so any cut copies
// most of the rules.
fn spread_rules(edit rng: Rng, count: Size, field_count: Size) -> List<Rule> {
  lengths = List.filled_by(field_count, field => rng.between(if field == 0 { 8 } else { 1 }, 20))
  List.filled_by(count, id => {
    fields = lengths.map(length => Field.one_of(List.filled_by(length, _ => {
      low = rng.below(100_000)
      Range(low, if length == 1 { low + 100_000 } else { low })
    })))

    Rule { id, fields }
  })
}

type Fields = Int where 1 <= it <= 4

// These budgets have room for a cut's own bytes, and for no more than one more copy of each rule.
test "a budget that leaves long leaves adds little to an edit's work" (fields: Fields, seed: Int) {
  var rng = random.new(seed)
  rules = spread_rules(edit rng, rng.between(200, 400), fields)
  options = Options {
    memory_budget: rng.between(256, 16 * rules.size),
    leaf_size: rng.between(1, 64),
  }

  edited = rng.sample(rules, 5)
  uncut = Classifier.new(fields, rules, Options { ..options, memory_budget: 0 })
  tight = Classifier.new(fields, rules, options)
  expect usual_work(tight, edited) <= 5 * usual_work(uncut, edited)
}

// Without the top rule, the first two take over their allowance and pay, and the third doesn't need
// to. A narrow gap in it uncovers too few rules for that memory to pay, and a wide one uncovers
// many.
test "changes to a top rule are at most twice the work of removals and inserts" {
  set_time_limit(120s)
  var rng = random.new(1)
  (rules, width, leaf_size) = match each(0..3) {
    0 => (policy(1000), 3, 1)
    1 => (tiers(1000, 4), 4, 16)
    else => (Workload.firewall.rules(edit rng, 1000), 5, 64)
  }

  (field, gap) = (each(0, width - 1), each(1, 300))
  var top = Rule { id: -1, priority: 1_000_000, ranges: List.filled(width, Range.any()) }
  var by_changes = Classifier.new(width, rules + [top], Options { leaf_size })
  var by_pairs = copy by_changes, changing = 0, pairing = 0, has_paid = false
  for _ in 0..6 {
    low = rng.below(1000)
    values = Field.all_but([Range(low, low + gap - 1)])
    top = changed(top, field, values)
    changing += sim.bytes_allocated(() => { _ = by_changes.change_field(-1, field, values) })
    pairing += sim.bytes_allocated(() => {
      _ = by_pairs.remove(-1)
      by_pairs.insert(top)
    })

    has_paid = has_paid or pays(by_changes)
    expect has_paid or by_changes.memory_used() <= 2 * allowance(by_changes)
  }

  expect changing <= 2 * pairing and by_changes.rules() == by_pairs.rules()
}
