// How the table's lists hold the rules that it was given.
part of rules

spec fn are_valid(rules: [Rule], field_count: Int) -> Bool {
  opaque
  every rule in rules { is_well_formed(rule.ranges, field_count) }
}

spec fn is_falling(priorities: [Int]) -> Bool {
  opaque
  every later in 0..priorities.size {
    every earlier in 0..later { priorities[earlier] >= priorities[later] }
  }
}

spec fn are_labeled(rules: [Rule], ids: [Int], priorities: [Int]) -> Bool {
  opaque
  ids.size == rules.size
    and priorities.size == rules.size
    and every rank, rule in rules { ids[rank] == rule.id and priorities[rank] == rule.priority }
}

spec fn has_box(plain: [Range], start: Int, box: [Range]) -> Bool {
  0 <= start <= plain.size - box.size
    and every field, range in box { plain[start + field] == range }
}

spec fn are_laid_out(rules: [Rule], field_count: Int, plain: [Range]) -> Bool {
  opaque
  plain.size == rules.size * field_count and every rank, rule in rules {
    rule.ranges.size == field_count and has_box(plain, rank * field_count, rule.ranges)
  }
}

proof fn rule_is_laid_out(rules: [Rule], field_count: Int, plain: [Range], rank: Int) {
  require are_laid_out(rules, field_count, plain), 0 <= rank < rules.size
  claim plain.size == rules.size * field_count and rules[rank].ranges.size == field_count
  claim has_box(plain, rank * field_count, rules[rank].ranges)
}

proof fn range_is_laid_out(rules: [Rule], field_count: Int, plain: [Range], rank: Int, field: Int) {
  require are_valid(rules, field_count), are_laid_out(rules, field_count, plain)
  require 0 <= rank < rules.size, 0 <= field < field_count
  claim 0 <= rank * field_count + field < plain.size and rules[rank].ranges.size == field_count
  claim plain[rank * field_count + field] == rules[rank].ranges[field]
  claim rules[rank].ranges[field].low <= rules[rank].ranges[field].high

  rule_is_laid_out(rules, field_count, plain, rank)
}

proof fn laid_out_after_insert(
  rules: [Rule],
  field_count: Int,
  plain: [Range],
  at: Int,
  rule: Rule,
) {
  spec start = at * field_count

  require are_laid_out(rules, field_count, plain), 0 <= at <= rules.size
  require rule.ranges.size == field_count

  claim plain.size == rules.size * field_count and 0 <= start <= plain.size
  claim are_laid_out(
    rules[..at] + [rule] + rules[at..],
    field_count,
    plain[..start] + rule.ranges + plain[start..],
  )

  all = rules[..at] + [rule] + rules[at..]
  longer = plain[..start] + rule.ranges + plain[start..]
  prove every rank in 0..all.size {
    all[rank].ranges.size == field_count and has_box(longer, rank * field_count, all[rank].ranges)
  } by {
    if rank < at { rule_is_laid_out(rules, field_count, plain, rank) }
    if rank > at { rule_is_laid_out(rules, field_count, plain, rank - 1) }
  }
}

proof fn laid_out_after_removal(rules: [Rule], field_count: Int, plain: [Range], at: Int) {
  spec start = at * field_count

  require are_laid_out(rules, field_count, plain), 0 <= at < rules.size

  claim 0 <= start <= start + field_count <= plain.size
  claim are_laid_out(rules.without(at), field_count, plain[..start] + plain[start + field_count..])

  rule_is_laid_out(rules, field_count, plain, at)
  rest = rules.without(at)
  shorter = plain[..start] + plain[start + field_count..]
  prove every rank in 0..rest.size {
    rest[rank].ranges.size == field_count
      and has_box(shorter, rank * field_count, rest[rank].ranges)
  } by {
    rule_is_laid_out(rules, field_count, plain, if rank < at { rank } else { rank + 1 })
  }
}
