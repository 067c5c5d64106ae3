// How the table's lists hold the rules that it was given.
part of rules

spec fn are_tidy(rules: [Rule], field_count: Int) -> Bool {
  opaque
  every rule in rules { rule.is_tidy(field_count) }
}

spec fn is_falling(priorities: [Int]) -> Bool {
  opaque
  every later in 0..priorities.size {
    every earlier in 0..later { priorities[earlier] >= priorities[later] }
  }
}

spec fn are_labeled(rules: [Rule], ids: [Int], priorities: [Int]) -> Bool {
  opaque
  ids.size == rules.size
    and priorities.size == rules.size
    and every rank, rule in rules { ids[rank] == rule.id and priorities[rank] == rule.priority }
}

spec fn has_box(plain: [Range], start: Int, box: [Range]) -> Bool {
  0 <= start <= plain.size - box.size
    and every field, range in box { plain[start + field] == range }
}

spec fn are_laid_out(rules: [Rule], field_count: Int, plain: [Range]) -> Bool {
  opaque
  plain.size == rules.size * field_count and every rank, rule in rules {
    rule.box().size == field_count and has_box(plain, rank * field_count, rule.box())
  }
}

proof fn laid_out_after_removal(rules: [Rule], field_count: Int, plain: [Range], at: Int) {
  spec start = at * field_count

  require are_laid_out(rules, field_count, plain), 0 <= at < rules.size

  claim 0 <= start <= start + field_count <= plain.size
  claim are_laid_out(rules.without(at), field_count, plain[..start] + plain[start + field_count..])
}

spec fn has_lists_at(plain: [List<Range>], start: Int, lists: [List<Range>]) -> Bool {
  0 <= start <= plain.size - lists.size
    and every field, list in lists { plain[start + field] == list }
}

spec fn are_in_slots(rules: [Rule], field_count: Int, plain: [List<Range>]) -> Bool {
  opaque
  plain.size == rules.size * field_count and every rank, rule in rules {
    rule.lists().size == field_count and has_lists_at(plain, rank * field_count, rule.lists())
  }
}

spec fn are_priced(rules: [Rule], most: Int) -> Bool {
  opaque
  every rule in rules { rule.lists().sum(list => cost_of_list(list)) <= most }
}
