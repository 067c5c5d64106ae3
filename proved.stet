// What must never happen to a caller, said of the rules as they gave them. The classifier's own
// claims go by its list in priority order, and these don't rely on that being the right order.
import ./engine/rules as rule_table { is_changed, is_sorting_by }
import ./rangecuts { Classifier, Field, FieldCount, Options, Rule }

spec fn holds(rule: Rule, input: [Int]) -> Bool {
  opaque

  claim if rule.ranges.size == 0 or rule.fields.size == 0 { result == rule.holds(input) }

  max(rule.ranges.size, rule.fields.size) == input.size
    and (every at, range in rule.ranges { range.low <= input[at] <= range.high })
    and every at, field in rule.fields { admits(field, input[at]) }
}

spec fn admits(field: Field, value: Int) -> Bool {
  match field {
    :range(range) => range.low <= value <= range.high
    :one_of(ranges) => any range in ranges { range.low <= value <= range.high }
    :all_but(ranges) => every range in ranges { value < range.low or range.high < value }
  }
}

// Whether a rule holds the input, and no other that does has a higher priority, or the same one
// and an earlier position.
spec fn wins(rules: [Rule], at: Int, input: [Int]) -> Bool {
  0 <= at < rules.size and holds(rules[at], input) and every other, rule in rules {
    if holds(rule, input) {
      rule.priority < rules[at].priority or (rule.priority == rules[at].priority and at <= other)
    }
  }
}

// A match is never missed, and never loses to a worse one, whatever the budget and the leaf size.
pub fn look_up_in_new(
  field_count: FieldCount,
  rules: [Rule],
  options: Options,
  input: [Int],
) -> Int? {
  require input.size == field_count
  claim if succeeds {
    if result is some(id) {
      any at, rule in rules { rule.id == id and wins(rules, at, input) }
    } else {
      every rule in rules { not holds(rule, input) }
    }
  }

  classifier = Classifier.new(field_count, rules, options)
  spec listed = classifier.listed()
  proof if listed.find_where(rule => rule.holds(input)) is some(rank) {
    prove every order: List<Int> {
      if is_sorting_by(order, listed, rules) {
        listed[rank].id == rules[order[rank]].id and wins(rules, order[rank], input)
      }
    } by {
      first_in_order_wins(order, listed, rules, rank, input)
    }
  }

  classifier.lookup(input)
}

proof fn first_in_order_wins(order: [Int], listed: [Rule], rules: [Rule], rank: Int, input: [Int]) {
  require is_sorting_by(order, listed, rules), every rule in rules { rule.is_valid(input.size) }
  require listed.find_where(rule => rule.holds(input)) == some(rank)
  claim wins(rules, order[rank], input)
}

// An insert never takes an input from a rule of the same priority or a higher one, and never fails
// to take one from the rest.
pub fn look_up_around_insert(
  edit classifier: Classifier,
  rule: Rule,
  input: [Int],
) -> (Int?, Int?) {
  require input.size == classifier.field_count()
  spec rules = (old classifier).listed()
  spec is_beaten = any other in rules { holds(other, input) and other.priority >= rule.priority }
  claim if succeeds {
    result.1 == if holds(rule, input) and not is_beaten { some(rule.id) } else { result.0 }
  }

  before = classifier.lookup(input)
  classifier.insert(rule)

  (before, classifier.lookup(input))
}

// A removed rule never wins again, no other rule loses an input, and the rules that it hid aren't
// lost with it.
pub fn look_up_around_removal(edit classifier: Classifier, id: Int, input: [Int]) -> (Int?, Int?) {
  require input.size == classifier.field_count()
  claim result.1 != some(id) and (result.0 == some(id) or result.1 == result.0)
  claim (result.1 is not none)
    == any rule in (old classifier).listed() { rule.id != id and holds(rule, input) }

  before = classifier.lookup(input)
  _ = classifier.remove(id)
  (before, classifier.lookup(input))
}

// Whether a rule would hold the input, if one of its fields took other values.
spec fn holds_with(rule: Rule, field: Int, values: Field, input: [Int]) -> Bool {
  rule.width() == input.size and every at, value in input {
    admits(if at == field { values } else { rule.field(at) }, value)
  }
}

// The very next lookup goes by the new values in that field, and by the old ones everywhere else.
pub fn look_up_after_change(
  edit classifier: Classifier,
  id: Int,
  field: Int,
  values: Field,
  input: [Int],
) -> Int? {
  require input.size == classifier.field_count()
  spec rules = (old classifier).listed()
  spec first = rules.find_where(rule => {
    if rule.id == id { holds_with(rule, field, values, input) } else { holds(rule, input) }
  })

  claim if succeeds { result == first.map(rank => rules[rank].id) }

  _ = classifier.change_field(id, field, values)
  proof if rules.find_where(rule => rule.id == id) is some(rank) {
    changed_holds(classifier.listed()[rank], rules[rank], field, values, input)
  }

  prove every rank, rule in rules {
    classifier.listed()[rank].id == rule.id
      and classifier.listed()[rank].holds(input)
        == if rule.id == id { holds_with(rule, field, values, input) } else { holds(rule, input) }
  }

  classifier.lookup(input)
}

proof fn changed_holds(after: Rule, before: Rule, field: Int, values: Field, input: [Int]) {
  require before.is_tidy(input.size), is_changed(after, before, field, values)
  claim after.holds(input) == holds_with(before, field, values, input)
}

// An input never goes to another rule, even one that ties, unless the field gained or lost its
// value.
pub fn look_up_around_change(
  edit classifier: Classifier,
  id: Int,
  field: Int,
  values: Field,
  input: [Int],
) -> (Int?, Int?) {
  require input.size == classifier.field_count() and 0 <= field < input.size
  spec rules = (old classifier).listed()
  spec is_unaffected = every rule in rules {
    rule.id != id or admits(rule.field(field), input[field]) == admits(values, input[field])
  }

  claim if succeeds and is_unaffected { result.1 == result.0 }

  before = classifier.lookup(input)
  _ = classifier.change_field(id, field, values)
  proof if rules.find_where(rule => rule.id == id) is some(rank) {
    changed_holds(classifier.listed()[rank], rules[rank], field, values, input)
    prove if is_unaffected {
      holds_with(rules[rank], field, values, input) == rules[rank].holds(input)
    }
  }

  (before, classifier.lookup(input))
}

// No budget changes an answer, and nor does counting.
pub fn is_same_after_rebuild(edit classifier: Classifier, options: Options, input: [Int]) -> Bool {
  require input.size == classifier.field_count()
  claim result

  before = classifier.lookup(input)
  classifier.rebuild(options)
  classifier.lookup(input) == before and classifier.lookup_counted(input).id == before
}

// Whether a classifier keeps within its allowance, or takes a quarter off an uncut one's worst
// case.
spec fn is_thrifty(classifier: Classifier, uncut: Classifier) -> Bool {
  plain_list = rule_table.exact_plain_bytes(classifier.listed())
  classifier.memory_used() <= max(1_048_576, plain_list)
    or 4 * classifier.worst_case() <= 3 * uncut.worst_case()
}

// Memory is never spent on copies that buy next to nothing, whatever the budget.
pub fn new_with_and_without_budget(
  field_count: FieldCount,
  rules: [Rule],
  options: Options,
) -> (Classifier, Classifier) {
  claim if succeeds { is_thrifty(result.0, result.1) }

  uncut = Classifier.new(field_count, rules, Options { ..options, memory_budget: 0 })
  (Classifier.new(field_count, rules, options), uncut)
}

pub fn rebuild_with_and_without_budget(
  edit classifier: Classifier,
  options: Options,
) -> Classifier {
  claim is_thrifty(classifier, result)

  var uncut = copy classifier
  uncut.rebuild(Options { ..options, memory_budget: 0 })
  classifier.rebuild(options)
  uncut
}
