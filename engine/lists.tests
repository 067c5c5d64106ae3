import random

// Half of the slots have no list.
fn any_lists(edit rng: random.Rng, count: Size) -> List<List<Range>> {
  List.filled_by(count, _ => List.filled_by(max(rng.between(-6, 6), 0), at => {
    Range(4 * at + rng.below(2), 4 * at + rng.between(1, 2))
  }))
}

fn packed(lists: [List<Range>]) -> PackedLists {
  var all = PackedLists.empty()
  for list in lists {
    if list.is_empty() { all.skip(1) } else { all.push(list) }
  }

  all
}

test "packed lists are edited, read and tested as plain ones are" (seed: Int) {
  var rng = random.new(seed), all = PackedLists.empty(), plain = List<List<Range>>()
  for _ in 0..12 {
    start = rng.between(0, plain.size)
    end = min(start + rng.below(3), plain.size)
    added = any_lists(edit rng, rng.below(5))
    all.replace(start, end, packed(added))
    plain.replace_range(start, end, added)

    expect List.filled_by(all.size, slot => all.get(slot).list()) == plain
    for first in 0..plain.size {
      lists = plain[first..].first_items(rng.between(1, 3))
      values = lists.map(_ => rng.between(-1, 12))
      (is_held, comparisons) = all.hold(first, values)
      expect comparisons <= all.comparisons_to_find() + all.comparisons_for(first, lists.size)
      expect is_held
        == List
          .filled_by(lists.size, at => {
            lists[at].is_empty() or lists[at].any(range => range.has(values[at]))
          })
          .all(is_in => is_in)
    }
  }
}

test "a long list is halved, and not walked" {
  list = List.filled_by(1024, at => Range.only(2 * at))
  expect packed([list]).hold(0, [2046]) == (true, 1 + 1 + 11 + 1)
}
