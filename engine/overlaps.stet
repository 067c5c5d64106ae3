// Finds the rules that overlap one, since its removal may bring them back into sight.
import ./boxes { boxes_meet, ranges_overlap }
import ./fields { overlapping }
import ./grouping { Groups }
import ./rules { Range, Rank, RuleTable, accepts, is_rising, share_an_input }

// Returns the later rules of a rule's tree that overlap it, which are the ones that it could hide.
pub fn beneath(table: RuleTable, groups: Groups, rank: Rank) -> List<Rank> {
  proved require groups.is_for(table) and rank < table.size()
  claim is_rising(result) and every other in result {
    rank < other < groups.homes.size and groups.homes[other] == groups.homes[rank]
  }

  claim every other in Int(rank) + 1..groups.homes.size {
    if groups.homes[other] == groups.homes[rank]
        and share_an_input(table.rules[other], table.rules[rank]) {
      result.has(u32(other))
    }
  }

  tree = groups.homes[rank]
  region = table.ranges_of(rank)

  // The tree's own field rules out nearly all of them, so there's seldom a jump to mispredict.
  field = if tree < groups.fields.size { groups.fields[tree] } else { 0 }
  extent = region[field]
  var found = List<Rank>()
  for other in Int(rank) + 1..groups.homes.size {
    is_near = (groups.homes[other] == tree) & ranges_overlap(table.range(u32(other), field), extent)
    if is_near
        and boxes_meet(table.ranges_of(u32(other)), region)
        and lists_meet(table, u32(other), rank) {
      found.push(u32(other))
    }
  }

  found
}

// The boxes around lists overlap far more often than the lists do.
fn lists_meet(table: RuleTable, rank: Rank, other: Rank) -> Bool {
  proved require rank < table.size() and other < table.size()
  claim result or not share_an_input(table.rules[rank], table.rules[other])

  if not table.has_lists(rank) and not table.has_lists(other) { return true }
  for field in 0..table.field_count {
    list = table.list(rank, field)
    is_met = if list.is_empty() {
      has_some(table, other, field, table.range(rank, field))
    } else {
      list.any(range => has_some(table, other, field, range))
    }

    if not is_met { return false }
  }

  true
}

// Whether a rule accepts any value of a range, in one field.
fn has_some(table: RuleTable, rank: Rank, field: Size, range: Range) -> Bool {
  proved require rank < table.size() and field < table.field_count
  claim every input: [Int] {
    if accepts(table.rules, rank, input) and range.has(input[field]) { result }
  }

  list = table.list(rank, field)
  if list.is_empty() {
    ranges_overlap(table.range(rank, field), range)
  } else {
    not overlapping(list, range).is_empty()
  }
}
