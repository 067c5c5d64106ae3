// The lists of ranges that some fields have. Each field of each rule has a slot, and one with no
// list takes no memory. So a list is found by a binary search of the slots that have one.
part proofs/lists

import ./fields { are_spaced, has_value }
import ./rules { FieldCount, Range }

pub type PackedLists {
  pub readonly size: Size = 0,
  // The slots that have a list, and where each list starts. One more start follows the last list.
  slots: List<Int> = [],
  starts: List<Int> = [0],
  ranges: List<Range> = [],
  // The list in each slot, or else an empty one.
  pub readonly plain: ProofOnly<List<List<Range>>> = proof_only([]),
}
  claim @size == @plain.size and @starts.size == @slots.size + 1
  claim are_packed(@slots, @starts, @ranges, @plain)

pub fn PackedLists.empty() -> PackedLists { PackedLists {} }

pub inline fn PackedLists.is_empty(self) -> Bool {
  claim result == every list in @plain { list.size == 0 }

  @slots.is_empty()
}

// A range takes 16 bytes, and so do a list's slot and its start.
pub fn PackedLists.bytes(self) -> Int {
  claim result == @plain.sum(list => bytes_for_list(list)) and 0 <= result <= 1 << 61

  proof bytes_add_up(self, @size, @slots.size)
  16 * (@ranges.size + @slots.size)
}

pub spec fn PackedLists.held_bytes(self) -> Int {
  claim result == @bytes() + 8

  8 * @slots.size + 8 * @starts.size + 16 * @ranges.size
}

// Adds a slot that has a list.
pub fn PackedLists.push(edit self, list: [Range]) {
  proved require are_spaced(list) and list.size > 0 and @size < 1 << 56
  claim @plain == old @plain + [list]

  @slots.push(@size)
  @ranges.extend(list)
  @starts.push(@ranges.size)
  @size += 1
  @plain = proof_only(@plain + [list])
}

// Adds slots that have none.
pub fn PackedLists.skip(edit self, count: Size) {
  proved require @size + count <= 1 << 56
  claim @plain == old @plain + no_lists(count)

  @size += count
  @plain = proof_only(@plain + no_lists(count))
}

// Puts other slots in place of those from `start` up to `end`.
pub fn PackedLists.replace(edit self, start: Size, end: Size, others: PackedLists) {
  proved require start <= end <= @size and @size + others.size <= 1 << 56
  claim @plain == (old @plain)[..start] + others.plain + (old @plain)[end..]

  (first, last) = (@position(start), @position(end))
  (from, to) = (@starts[first], @starts[last])
  slots_added = others.size - (end - start)
  ranges_added = others.ranges.size - (to - from)
  @slots = @slots[..first] + moved(others.slots, start) + moved(@slots[last..], slots_added)
  @starts = @starts[..first] + moved(others.starts, from) + moved(@starts[last + 1..], ranges_added)
  @ranges.replace_range(from, to, others.ranges)
  @size += slots_added
  @plain = proof_only(@plain[..start] + others.plain + @plain[end..])

  // One list may be larger than all the other rules, so its room can't wait for the next rebuild.
  @trim()
}

fn moved(places: [Int], step: Int) -> List<Int> {
  proved require every place in places { 0 <= place + step <= 1 << 57 }
  claim result.size == places.size and every at, place in result { place == places[at] + step }

  places.map(place => place + step)
}

pub fn PackedLists.trim(edit self) {
  claim @plain == old @plain

  @slots.shrink_to_fit()
  @starts.shrink_to_fit()
  @ranges.shrink_to_fit()
}

// How many lists are in earlier slots than this one.
fn PackedLists.position(self, slot: Int) -> Size {
  claim is_position(@slots, slot, result)

  search(@slots, slot, each => each).0
}

fn PackedLists.list_at(self, position: Size) -> [Range] {
  proved require position < @slots.size
  claim 0 <= @slots[position] < @size and result == @plain[@slots[position]]

  @ranges[@starts[position]..@starts[position + 1]]
}

// Returns an empty list for a slot that has none.
pub inline fn PackedLists.get(self, slot: Int) -> [Range] {
  proved require 0 <= slot < @size
  claim result == @plain[slot] and are_spaced(result)

  if @is_empty() { return [] }
  position = @position(slot)
  if @slots.get(position) == slot { @list_at(position) } else { [] }
}

// Whether any slot from `start` up to `end` has a list.
pub inline fn PackedLists.has_any(self, start: Size, end: Size) -> Bool {
  proved require start <= end <= @size
  claim result == any slot in start..end { @plain[slot].size > 0 }

  not @is_empty() and @slots.get(@position(start)) is some(slot) and slot < end
}

// Whether each value is in its list, if it has one, of those from a slot on. It also returns the
// comparisons that it took.
pub fn PackedLists.hold(self, first: Size, values: [Int]) -> (Bool, Int) {
  spec lists = @plain[first..first + values.size]
  proved require first + values.size <= @size and values.size <= rules.max_fields
  claim result.0 == is_in_lists(values, lists)
  claim result.1 == is_less.calls.size
  claim 0 <= result.1 <= @comparisons_to_find() + lists.sum(list => cost_of_list(list))

  (start, finding) = search(@slots, first, slot => slot)
  var comparisons = finding
  spec var done = 0
  for position in start..@slots.size {
    invariant 0 <= done <= values.size and is_position(@slots, first + done, position)
    invariant every at, list in lists[..done] { list.size == 0 or has_value(list, values[at]) }
    invariant comparisons == is_less.calls.size and comparisons <= 57 + 59 * done
    invariant 0 <= comparisons <= finding + lists[..done].sum(list => cost_of_list(list))

    comparisons += 1
    if not is_less(@slots[position], first + values.size) { break }
    proof cost_grows(lists, done, @slots[position] - first)
    spec done = @slots[position] - first + 1
    value = values[@slots[position] - first]
    list = @list_at(position)
    (at, searching) = search(list, value, range => range.high)
    comparisons += searching
    if at == list.size { return (false, comparisons) }
    comparisons += 1
    if is_less(value, list[at].low) { return (false, comparisons) }
  }

  (true, comparisons)
}

// Finding a rule's first list takes a search, and one more to see that it has no others.
pub fn PackedLists.comparisons_to_find(self) -> Int {
  claim result == search_cost(@slots.size) + 1 and 1 <= result <= 58

  comparisons_to_search(@slots.size) + 1
}

// The most that the lists in some slots take. Each takes one to see that it's the rule's, a search,
// and one against the range that's found.
pub fn PackedLists.comparisons_for(self, first: Size, count: FieldCount) -> Int {
  proved require first + count <= @size
  claim result == @plain[first..first + count].sum(list => cost_of_list(list))
  claim 0 <= result <= 59 * count

  var total = 0
  for at in 0..count {
    list = @get(first + at)
    if not list.is_empty() { total += comparisons_to_search(list.size) + 2 }
  }

  total
}

fn comparisons_to_search(size: Size) -> Int {
  claim result == search_cost(size) and 0 <= result <= 57

  if size == 0 { return 0 }
  var left = size, count = 1
  while left > 1 {
    left -= left / 2
    count += 1
  }

  count
}

// Returns how many items have a key below the value, and the comparisons that it took. It has no
// jumps for the processor to mispredict.
inline fn search<T: Plain>(items: [T], value: Int, key: pure fn(T) -> Int) -> (Size, Int) {
  proved require every later in 0..items.size {
    every earlier in 0..later { key(items[earlier]) <= key(items[later]) }
  }

  claim result.0 <= items.size
    and every at, item in items { (at < result.0) == (key(item) < value) }
  claim result.1 == is_less.calls.size and result.1 == search_cost(items.size) <= 57

  prove comparisons_to_search(items.size) <= 57
  if items.is_empty() { return (0, 0) }
  var start = 0, size = items.size, comparisons = 0
  while size > 1 {
    // What's left to search is never empty, and stays inside the list.
    invariant start >= 0 and size >= 1 and start + size <= items.size
    invariant start == 0 or key(items[start - 1]) < value
    invariant start + size == items.size or key(items[start + size - 1]) >= value
    invariant comparisons + search_cost(size) == search_cost(items.size)

    half = size / 2
    start += half * Int(is_less(key(items[start + half - 1]), value))
    size -= half
    comparisons += 1
  }

  (start + Int(is_less(key(items[start]), value)), comparisons + 1)
}

// A lookup's comparisons in lists are only made here, so that the claims on the counts can see
// them.
pub inline fn is_less(a: Int, b: Int) -> Bool { a < b }

// The claims above are written in terms of these definitions, which are never compiled.

pub spec fn is_in_lists(values: [Int], lists: [List<Range>]) -> Bool {
  values.size == lists.size
    and every at, list in lists { list.size == 0 or has_value(list, values[at]) }
}

pub spec fn no_lists(count: Int) -> [List<Range>] { range_list(0, count).map(_ => List<Range>()) }

pub spec fn bytes_for_list(list: [Range]) -> Int {
  if list.size == 0 { 0 } else { 16 * list.size + 16 }
}

pub spec fn cost_of_list(list: [Range]) -> Int {
  if list.size == 0 { 0 } else { search_cost(list.size) + 2 }
}

// One for each time that the items are halved, and one for the last.
spec fn search_cost(size: Int) -> Int {
  claim result >= 0

  if size <= 1 { max(size, 0) } else { 1 + search_cost(size - size / 2) }
}
