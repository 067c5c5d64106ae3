// A plain version of the classifier, written from the spec, and small worlds to compare it in.
import random
import rangecuts { Classifier, Field, Options, Range, Rule }

// Takes the rules in the order that they were added.
pub fn scan(rules: [Rule], input: [Int]) -> Int? {
  var best: Int? = none, best_priority = 0
  for rule in rules {
    if best is not none and rule.priority <= best_priority { continue }
    if accepts(rule, input) {
      best = rule.id
      best_priority = rule.priority
    }
  }

  best
}

fn accepts(rule: Rule, input: [Int]) -> Bool {
  for field, value in input {
    if rule.fields.is_empty() {
      if not has(rule.ranges[field], value) { return false }
    } else if not admits(rule.fields[field], value) {
      return false
    }
  }

  true
}

fn has(range: Range, value: Int) -> Bool { range.low <= value <= range.high }

fn admits(field: Field, value: Int) -> Bool {
  match field {
    :range(range) => has(range, value)
    :one_of(ranges) => ranges.any(range => has(range, value))
    :all_but(ranges) => not ranges.any(range => has(range, value))
  }
}

// The runs of values that a field accepts. A run can only start or end at the end of a range, next
// to one, or at the end of the Ints.
fn runs_of(field: Field) -> List<Range> {
  given: List<Range> = match field {
    :range(range) => [range]
    :one_of(ranges) | :all_but(ranges) => ranges
  }

  var ends: List<Int> = [Int.min_value(), Int.max_value()]
  for range in given {
    ends.extend([range.low -% 1, range.low, range.high, range.high +% 1])
  }

  ends.sort()
  ends.dedup()
  ends.retain(end => admits(field, end))
  lows = ends.filter(end => end == Int.min_value() or not admits(field, end - 1))
  highs = ends.filter(end => end == Int.max_value() or not admits(field, end + 1))
  List.filled_by(lows.size, at => Range(lows[at], highs[at]))
}

// The rule that should come back for one that was given.
pub fn read_back(rule: Rule) -> Rule {
  if rule.fields.is_empty() { return rule }
  runs = rule.fields.map(runs_of)
  if runs.all(list => list.size == 1) {
    return Rule { ..rule, ranges: runs.map(list => list[0]), fields: [] }
  }

  fields = runs.map(list => if list.size == 1 { Field.range(list[0]) } else { Field.one_of(list) })
  Rule { ..rule, fields }
}

// The rule with other values in one field.
pub fn changed(rule: Rule, field: Int, values: Field) -> Rule {
  given = rule.fields + rule.ranges.map(range => Field.range(range))
  fields = List.filled_by(given.size, at => if at == field { values } else { given[at] })
  Rule { ..rule, ranges: [], fields }
}

// Checks the classifier's promises against the rules that it should hold, in the order they were
// added.
pub fn expect_promises(classifier: Classifier, rules: [Rule], inputs: [List<Int>]) {
  expect classifier.rules().sorted_by(rule => rule.id)
    == rules.map(read_back).sorted_by(rule => rule.id)
  expect classifier.memory_used() <= classifier.options().memory_budget
  for input in inputs {
    id = scan(rules, input)
    counted = classifier.lookup_counted(input)
    expect classifier.lookup(input) == id and counted.id == id
    expect counted.comparisons <= classifier.worst_case()
  }
}

// What a classifier may take without its memory having to pay.
pub fn allowance(classifier: Classifier) -> Int { max(1_048_576, plain_list(classifier)) }

pub fn plain_list(classifier: Classifier) -> Int {
  classifier.rules().sum(rule => {
    in_fields =
      rule.fields.sum(field => if field is :one_of(list) { 16 * list.size + 32 } else { 16 })
    24 + 16 * rule.ranges.size + in_fields
  })
}

// Whether the worst case is at most three quarters of a new classifier's on a budget of 0.
pub fn pays(classifier: Classifier) -> Bool {
  options = Options { ..classifier.options(), memory_budget: 0 }
  uncut = Classifier.new(classifier.field_count(), classifier.rules(), options)
  4 * classifier.worst_case() <= 3 * uncut.worst_case()
}

// In a small world, every range ends at one of `values`, so that rules often touch, tie and hide
// each other, and every input that's made of those values can be tried.
pub data World { field_count: Int, values: List<Int> }

pub type WorldFields = Int where 1 <= it <= 3

pub fn World.new(field_count: WorldFields) -> World {
  reach = [60, 6, 1][field_count - 1]
  lowest = Int.min_value()
  highest = Int.max_value()
  var values: List<Int> = [lowest, lowest + 1]
  for value in -reach..=reach { values.push(value) }
  World { field_count, values: values + [highest - 1, highest] }
}

// A world of one field, whose values are in clumps of any size, anywhere among the Ints.
pub fn World.scattered(edit rng: random.Rng) -> World {
  var values = List<Int>()
  for _ in 0..rng.between(1, 3) {
    start = Int.wrap(rng.next()) >> rng.below(64)
    spread = rng.below(64)
    for _ in 0..20 { values.push(start +% (Int.wrap(rng.next()) >> spread)) }
  }

  World { field_count: 1, values: values.sorted() }
}

pub fn World.inputs(self) -> List<List<Int>> {
  var inputs: List<List<Int>> = [[]]
  for _ in 0..@field_count {
    inputs = inputs.flat_map(start => @values.map(value => start + [value]))
  }

  inputs
}

pub fn World.rule(self, edit rng: random.Rng, id: Int) -> Rule {
  priority = [Int.min_value(), -1, 0, 0, 1, 2, Int.max_value()][rng.below(7)]
  Rule { id, priority, ranges: List.filled_by(@field_count, _ => @range(edit rng)) }
}

pub fn World.rules(self, edit rng: random.Rng, count: Size) -> List<Rule> {
  List.filled_by(count, id => @rule(edit rng, id))
}

// Three rules in four give `fields`, and some of those come to ordinary ranges.
pub fn World.rule_with_lists(self, edit rng: random.Rng, id: Int) -> Rule {
  rule = @rule(edit rng, id)
  if rng.below(4) == 0 { return rule }
  Rule { ..rule, ranges: [], fields: List.filled_by(@field_count, _ => @field(edit rng)) }
}

pub fn World.field(self, edit rng: random.Rng) -> Field {
  loop {
    field: Field = match rng.below(8) {
      0..=1 => :range(@range(edit rng))
      2 => :all_but(List.filled_by(rng.below(5), _ => @range(edit rng)))
      else => :one_of(List.filled_by(rng.between(1, 5), _ => @range(edit rng)))
    }

    if not runs_of(field).is_empty() { return field }
  }
}

// Most ranges are short, or else the first few rules would hide all the others.
pub fn World.range(self, edit rng: random.Rng) -> Range {
  if rng.below(16) == 0 { return Range.any() }
  start = rng.below(@values.size)
  room = @values.size - start
  length = rng.below(if rng.below(8) == 0 { room } else { min(room, 3) })
  Range(@values[start], @values[start + length])
}

// These go from no room for a cut, through running out partway, to more than a small world needs.
pub fn random_options(edit rng: random.Rng) -> Options {
  most = [128, 1000, 8000, 50_000, Int.max_value()][rng.below(5)]
  Options { memory_budget: rng.below(most), leaf_size: [1, 2, 4, 8, 32, 70][rng.below(6)] }
}
