// How the flat lists hold each slot's list.
part of lists

spec fn has_list(ranges: [Range], start: Int, end: Int, list: [Range]) -> Bool {
  0 <= start < end <= ranges.size
    and end == start + list.size
    and every at, range in list { ranges[start + at] == range }
}

spec fn are_packed(slots: [Int], starts: [Int], ranges: [Range], plain: [List<Range>]) -> Bool {
  starts.size == slots.size + 1
    and starts[0] == 0
    and starts[slots.size] == ranges.size
    and (every later in 0..slots.size {
      every earlier in 0..later { slots[earlier] < slots[later] }
    })
    and (every later in 0..starts.size {
      every earlier in 0..later { starts[earlier] < starts[later] }
    })
    and (every at, slot in slots {
      0 <= slot < plain.size and has_list(ranges, starts[at], starts[at + 1], plain[slot])
    })
    and every slot, list in plain { are_spaced(list) and (list.size == 0 or slots.has(slot)) }
}

spec fn is_position(slots: [Int], slot: Int, position: Int) -> Bool {
  0 <= position <= slots.size and every at, other in slots { (at < position) == (other < slot) }
}

proof fn bytes_add_up(lists: PackedLists, slot: Int, position: Int) {
  require 0 <= slot <= lists.size, is_position(lists.slots, slot, position)
  decreases slot

  claim lists.plain[..slot].sum(list => bytes_for_list(list))
    == 16 * (lists.starts[position] + position)

  if slot > 0 {
    bytes_add_up(lists, slot - 1, position - Int(lists.plain[slot - 1].size > 0))
  }
}

proof fn cost_grows(lists: [List<Range>], done: Int, at: Int) {
  spec after = lists[..at + 1].sum(list => cost_of_list(list))

  require 0 <= done <= at < lists.size

  claim lists[..done].sum(list => cost_of_list(list)) + cost_of_list(lists[at]) <= after
  claim after <= lists.sum(list => cost_of_list(list))
}
