// How the table's lists hold the rules that it was given.
part of rules

spec fn are_tidy(rules: [Rule], field_count: Int) -> Bool {
  opaque
  every rule in rules { rule.is_tidy(field_count) }
}

spec fn is_falling(priorities: [Int]) -> Bool {
  opaque
  every later in 0..priorities.size {
    every earlier in 0..later { priorities[earlier] >= priorities[later] }
  }
}

spec fn are_labeled(rules: [Rule], ids: [Int], priorities: [Int]) -> Bool {
  opaque
  ids.size == rules.size
    and priorities.size == rules.size
    and every rank, rule in rules { ids[rank] == rule.id and priorities[rank] == rule.priority }
}

spec fn has_box(plain: [Range], start: Int, box: [Range]) -> Bool {
  0 <= start <= plain.size - box.size
    and every field, range in box { plain[start + field] == range }
}

spec fn are_laid_out(rules: [Rule], field_count: Int, plain: [Range]) -> Bool {
  opaque
  plain.size == rules.size * field_count and every rank, rule in rules {
    rule.box().size == field_count and has_box(plain, rank * field_count, rule.box())
  }
}

proof fn laid_out_after_removal(rules: [Rule], field_count: Int, plain: [Range], at: Int) {
  spec start = at * field_count

  require are_laid_out(rules, field_count, plain), 0 <= at < rules.size

  claim 0 <= start <= start + field_count <= plain.size
  claim are_laid_out(rules.without(at), field_count, plain[..start] + plain[start + field_count..])
}

spec fn has_lists_at(plain: [List<Range>], start: Int, lists: [List<Range>]) -> Bool {
  0 <= start <= plain.size - lists.size
    and every field, list in lists { plain[start + field] == list }
}

spec fn are_in_slots(rules: [Rule], field_count: Int, plain: [List<Range>]) -> Bool {
  opaque
  plain.size == rules.size * field_count and every rank, rule in rules {
    rule.lists().size == field_count and has_lists_at(plain, rank * field_count, rule.lists())
  }
}

spec fn are_priced(rules: [Rule], most: Int) -> Bool {
  opaque
  every rule in rules { rule.lists().sum(list => cost_of_list(list)) <= most }
}

proof fn lists_are_in_slots(rules: [Rule], field_count: Int, plain: [List<Range>], rank: Int) {
  spec start = rank * field_count

  require are_in_slots(rules, field_count, plain), 0 <= rank < rules.size

  claim 0 <= start <= start + field_count <= plain.size
  claim plain[start..start + field_count] == rules[rank].lists()
}

proof fn plain_bytes_add_up(rules: [Rule], field_count: Int, plain: [List<Range>]) {
  require are_in_slots(rules, field_count, plain), field_count >= 0
  decreases rules.size

  claim exact_plain_bytes(rules)
    == rules.size * (24 + 16 * field_count) + plain.sum(list => bytes_for_list(list))

  if rules.size > 0 {
    last = rules.size - 1
    lists = rules[last].lists()
    prove lists.sum(list => plain_bytes_of(list))
      == 16 * lists.size + lists.sum(list => bytes_for_list(list))
    plain_bytes_add_up(rules[..last], field_count, plain[..last * field_count])
  }
}

// A tidy rule's values are all inside its box, so the box adds nothing to its lists.
pub proof fn held_is_taken(table: RuleTable, input: [Int]) {
  claim every rule in table.rules { rule.holds(input) == rule.takes(input) } by {
    tidy_is_taken(rule, table.field_count, input)
  }
}

proof fn tidy_is_taken(rule: Rule, field_count: Int, input: [Int]) {
  require rule.is_tidy(field_count)
  claim rule.holds(input) == rule.takes(input)
}

pub proof fn range_has_value(rule: Rule, field: Int, extent: Range, input: [Int]) {
  spec range = rule.range_in(field, extent)

  require rule.takes(input), 0 <= field < input.size, extent.low <= input[field] <= extent.high
  require fields.are_spaced(rule.lists()[field])

  claim range.low <= input[field] <= range.high
}
