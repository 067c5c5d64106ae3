// A test can't time a build, so these go by what it allocates, which every cut that it makes does.
import random
import rangecuts { Classifier, Field, Options, Range, Rule }
import sim
import ../bench/workloads { Workload, policy, reinsert, thresholds }

// The bytes that a build asks for, for each that it may keep.
fn effort(field_count: Int, rules: [Rule], options: Options) -> Int {
  allocated = sim.bytes_allocated(() => { _ = Classifier.new(field_count, rules, options) })
  allocated / (options.memory_budget + rules.size * (24 + 16 * field_count))
}

test "a build that runs out of memory doesn't go on making cuts that can't fit" {
  var rng = random.new(1)
  rules = Workload.nested_boxes.rules(edit rng, 1000)
  expect effort(3, rules, Options { memory_budget: 300_000 }) <= 30
}

type Fields = Int where 3 <= it <= 6

// Rules that all hold the origin are too broad to part, so these budgets always run out.
test "a build's work is in proportion to its budget and its rules" (fields: Fields, seed: Int) {
  var rng = random.new(seed)
  growth = rng.between(1, 10)
  rules = List.filled_by(rng.between(300, 600), id => {
    ranges = List.filled_by(fields, _ => {
      Range(-growth * id - rng.below(100), growth * id + rng.below(100))
    })

    Rule { id, ranges }
  })

  options = Options { memory_budget: rng.between(200_000, 300_000), leaf_size: rng.between(8, 64) }
  expect effort(fields, rules, options) <= 12 * fields
}

// Cutting afresh tries the whole budget first, so edits that often did that would be very slow.
test "many edits to rules that were held back take less work than two builds" {
  rules = thresholds(600, 12)
  var classifier = Classifier.new(12, [])
  building = sim.bytes_allocated(() => { classifier = Classifier.new(12, rules) })
  editing = sim.bytes_allocated(() => {
    for rule in rules[..25] { reinsert(edit classifier, rule) }
  })

  expect editing < 2 * building
}

test "an edit to a policy of lists takes a small part of a build's work" {
  rules = policy(2000)
  var classifier = Classifier.new(3, [])
  building = sim.bytes_allocated(() => { classifier = Classifier.new(3, rules) })
  editing = sim.bytes_allocated(() => {
    for rule in rules[..20] { reinsert(edit classifier, rule) }
  })

  expect editing / 40 < building / 4
}

// Each rule has the same ten values in every field, and one of its own. Parting them would take a
// leaf for each way to pick a shared value from every field.
fn lookalikes(count: Size, field_count: Size) -> List<Rule> {
  List.filled_by(count, id => {
    shared = List.filled_by(10, at => Range.only(2 * at))
    Rule { id, fields: List.filled(field_count, Field.one_of(shared + [Range.only(100 + 2 * id)])) }
  })
}

// The cutting stops at four pieces for each range, but the last cut may have made 32 times as many.
// A cell takes under a kilobyte of work for each field.
test "a build's work goes by the sum of the lists' lengths, whatever the budget" {
  fields = each(6, 12, 24)
  options = Options { memory_budget: Int.max_value(), leaf_size: 1 }
  work = sim.bytes_allocated(() => { _ = Classifier.new(fields, lookalikes(3, fields), options) })
  expect work <= 4 * 32 * (11 * fields) * (1000 * fields)
}
