// Rules that are broad in every field can use up any budget. Memory over the allowance has to pay.
import random { Rng }
import rangecuts { Classifier, Options, Range, Rule }
import ../bench/workloads { addresses, all_but_rules, nested_boxes, reinsert, thresholds }
import ./helpers { winners_at }
import ./model { allowance, expect_promises, pays }

const mebibyte = 1_048_576

test "the thresholds are the owner's" {
  first = thresholds(1, 4)[0]
  expect first.ranges == [189, 865, 652, 443].map(low => Range(low, Int.max_value()))
  expect first.id == 1 and first.priority == 2149
}

test "thresholds on many fields keep within the allowance, whether new or rebuilt" {
  is_rebuilt = each(false, true)
  options = if is_rebuilt { Options { memory_budget: 0 } } else { Options {} }
  var classifier = Classifier.new(12, thresholds(2000, 12), options)
  if is_rebuilt {
    expect classifier.worst_case() == 120_628
    classifier.rebuild(Options {})
  }

  expect classifier.memory_used() <= mebibyte and classifier.options().memory_budget == 16_777_216
  expect winners_at(classifier, [999, 800, 700, 0]) == [1710, 173, 484, none]
}

test "a budget below the allowance still binds" {
  classifier = Classifier.new(12, thresholds(2000, 12), Options { memory_budget: 500_000 })
  expect classifier.memory_used() <= 500_000
  expect winners_at(classifier, [999, 800, 700, 0]) == [1710, 173, 484, none]
}

test "memory is held back even where it would reach the leaf size" {
  classifier = Classifier.new(12, thresholds(600, 12))
  expect classifier.memory_used() <= mebibyte and classifier.longest_leaf() > 64
}

test "nested boxes keep within the allowance" {
  classifier = Classifier.new(3, nested_boxes(10_000))
  expect classifier.memory_used() <= mebibyte
  expect classifier.lookup([0, 0, 0]) == 1 and classifier.lookup([25, 0, 0]) == 3
  expect classifier.lookup([0, 0, 100_003]) == 10_000 and classifier.lookup([100_002, 0, 0]) is none
}

test "cuts are left out if they speed up no lookup, and kept if they do" {
  expect Classifier.new(12, thresholds(2000, 12)).memory_used() == 0

  // These take nothing off the worst case, but an input skips the boxes that it's outside of.
  cut = Classifier.new(3, nested_boxes(10_000))
  uncut = Classifier.new(3, nested_boxes(10_000), Options { memory_budget: 0 })
  expect cut.worst_case() >= uncut.worst_case()
  expect 4 * cut.lookup_counted([90_000, 0, 0]).comparisons
    <= 3 * uncut.lookup_counted([90_000, 0, 0]).comparisons
}

test "the cuts of long lists are dropped on one budget, and stay on a larger one" {
  (memory_budget, bytes, longest_leaf, worst_case) = each(
    (0, 0, 5000, 210_008),
    (2_097_152, 10_000, 5000, 262_917),
    (3_000_000, 3_000_000, 4841, 254_682),
  )
  classifier = Classifier.new(1, addresses(5000), Options { memory_budget })
  expect classifier.memory_used() == bytes and classifier.longest_leaf() == longest_leaf
  expect classifier.worst_case() == worst_case and winners_at(classifier, [1800, 1801]) == [1, none]
}

// Any cut copies every rule to nearly every part, where the first rule or two then hide the rest.
test "cuts that reach the leaf size only by hiding rules are kept" {
  expect Classifier.new(1, all_but_rules(2000, 1)).longest_leaf() <= 64
}

test "the allowance for many rules is the size of their plain list" {
  classifier = Classifier.new(3, nested_boxes(20_000), Options { memory_budget: 2 * mebibyte })
  expect mebibyte < classifier.memory_used() <= 20_000 * (24 + 16 * 3)
}

test "memory that pays is spent" {
  classifier = Classifier.new(4, thresholds(2000, 4))
  expect classifier.memory_used() == 6_181_056 and classifier.longest_leaf() == 64
  expect classifier.worst_case() == 9448 and winners_at(classifier, [999, 500]) == [1021, 616]
}

test "memory that paid outlasts a rule that hides the rest, until a rebuild" {
  var classifier = Classifier.new(4, thresholds(2000, 4))
  classifier.insert(Rule { id: -1, priority: 5000, ranges: List.filled(4, Range.any()) })
  expect classifier.memory_used() == 1_421_296 and winners_at(classifier, [500]) == [-1]
  classifier.rebuild(Options {})
  expect classifier.memory_used() == 0 and classifier.worst_case() == 385
  _ = classifier.remove(-1)
  expect classifier.memory_used() == 6_181_056 and classifier.worst_case() == 9448
  expect winners_at(classifier, [500]) == [616]
}

test "memory within the allowance needn't pay" {
  classifier = Classifier.new(6, thresholds(300, 6))
  expect classifier.memory_used() == 20_528 and classifier.longest_leaf() == 64
  expect classifier.worst_case() == 13_792 and winners_at(classifier, [800]) == [173]
}

// Each rule holds the origin, and reaches out on one side or both. Ends that take a whole Int leave
// no room for sketches on a budget of 0.
fn rules_around_origin(edit rng: Rng, count: Size, field_count: Size) -> List<Rule> {
  is_two_sided = rng.chance(0.5)
  unit = [1, 1 << 50][rng.below(2)]
  List.filled_by(count, id => {
    ranges = List.filled_by(field_count, _ => {
      high = if is_two_sided { rng.below(1000) * unit } else { Int.max_value() }
      Range(-rng.below(1000) * unit, high)
    })

    Rule { id, priority: ranges.sum(range => range.low / unit) / 10, ranges }
  })
}

// Returns the lowest corners of a few of the rules.
fn corners(edit rng: Rng, rules: [Rule]) -> List<List<Int>> {
  rng.sample(rules, 20).map(rule => rule.ranges.map(range => range.low))
}

type Fields = Int where 3 <= it <= 12

test "broad rules of any kind take over the allowance only if it pays" (
  fields: Fields,
  is_rebuilt: Bool,
  seed: Int,
) {
  var rng = random.new(seed)
  rules = rules_around_origin(edit rng, rng.between(200, 1000), fields)
  options = Options {
    memory_budget: rng.between(mebibyte, 2 * mebibyte),
    leaf_size: rng.between(16, 64),
  }

  first_options = if is_rebuilt { Options { memory_budget: 0 } } else { options }
  var classifier = Classifier.new(fields, rules, first_options)
  if is_rebuilt { classifier.rebuild(options) }
  expect classifier.memory_used() <= allowance(classifier) or pays(classifier)
  expect classifier.options() == options
  expect_promises(classifier, rules, corners(edit rng, rules))
}

test "taking thresholds out and putting them back keeps within twice the allowance" {
  rules = thresholds(2000, 12)
  var classifier = Classifier.new(12, rules)
  for rule in rules[..50] {
    expect classifier.remove(rule.id) == rule and classifier.memory_used() <= 2 * mebibyte
    classifier.insert(rule)
    expect classifier.memory_used() <= 2 * mebibyte
  }

  expect winners_at(classifier, [800]) == [173]
  _ = classifier.remove(173)
  expect winners_at(classifier, [800]) == [1030]
}

test "thresholds that are inserted one by one keep within twice the allowance" {
  set_time_limit(120s)
  var classifier = Classifier.new(12, [])
  for rule in thresholds(2000, 12) {
    classifier.insert(rule)
    expect classifier.memory_used() <= 2 * mebibyte
  }

  expect winners_at(classifier, [999, 800, 700, 0]) == [1710, 173, 484, none]
}

// Nothing shows when the trees were cut afresh, so any edit whose memory pays may have done that.
test "edits to broad rules take over twice the allowance only once memory has paid" (
  fields: Fields,
  seed: Int,
) {
  var rng = random.new(seed)
  var rules = rules_around_origin(edit rng, rng.between(100, 400), fields)
  spares = rules.split_off(rules.size - 4)
  options = Options { memory_budget: 3 * mebibyte, leaf_size: rng.between(16, 48) }
  var classifier = Classifier.new(fields, rules, options)
  var has_paid = classifier.memory_used() > allowance(classifier)
  for step in 0..2 * spares.size {
    if step % 2 == 0 {
      // The early rules are the likeliest to be hiding others.
      id = classifier.rules()[rng.below(rng.between(1, rules.size))].id
      _ = classifier.remove(id)
      rules.retain(rule => rule.id != id)
    } else {
      classifier.insert(spares[step / 2])
      rules.push(spares[step / 2])
    }

    has_paid = has_paid or (classifier.memory_used() > allowance(classifier) and pays(classifier))
    expect has_paid or classifier.memory_used() <= 2 * allowance(classifier)
  }

  expect_promises(classifier, rules, corners(edit rng, rules))
}

// Cutting afresh, or holding any memory back, would change these sizes.
test "edits go on cutting to the leaf size where memory paid, or didn't have to" {
  (count, fields, bytes) = each((2000, 4, 6_209_136), (300, 6, 43_888))
  rules = thresholds(count, fields)
  var classifier = Classifier.new(fields, rules)
  for rule in rules[..50] { reinsert(edit classifier, rule) }

  expect classifier.memory_used() == bytes and classifier.longest_leaf() == 64
}

// Without the cover, the thresholds take megabytes of cuts, which pay. With it, none of them can
// win.
test "a change keeps no memory that only paid while its rule was out" {
  cover = Rule { id: -1, priority: 5000, ranges: List.filled(4, Range(0, Int.max_value())) }
  var classifier = Classifier.new(4, thresholds(2000, 4) + [cover], Options { leaf_size: 8 })
  expect classifier.memory_used() <= allowance(classifier)
  _ = classifier.change_field(-1, 0, :range(Range.any()))
  expect classifier.memory_used() <= 2 * allowance(classifier)
  expect winners_at(classifier, [999, 500, -1]) == [-1, -1, none]
}
