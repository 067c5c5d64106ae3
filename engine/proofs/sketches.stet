// Why a sketch never turns away an input that its rule matches.
part of sketches

import ../fields

// Whether a probe's bytes are those of all the levels from `least` to `most`, in one window.
spec fn is_span(low: u8, width: u8, least: Int, most: Int, shift: digests.KeyShift) -> Bool {
  low == u8.wrap(least >> Int(shift)) and width == (most >> Int(shift)) - (least >> Int(shift))
}

// Whether a probe lets everything through, or is a window on the part of the rule that's in the
// cell.
spec fn admits(scale: Scale, cell: [Range], rule: Rule, pick: u8, low: u8, width: u8) -> Bool {
  opaque
  if width == 255 { return true }
  if pick >= 64 { return false }
  lane = Int(pick) / 4
  field = scale.fields[lane]
  scale.lanes.has(lane)
    and field < cell.size
    and field < rule.box().size
    and fields.are_spaced(rule.lists()[field])
    and is_span(
      low,
      width,
      max(
        scale.level(lane, rule.range_in(field, cell[field]).low),
        scale.level(lane, cell[field].low),
      ),
      min(
        scale.level(lane, rule.range_in(field, cell[field]).high),
        scale.level(lane, cell[field].high),
      ),
      scale.shifts[Int(pick) % 4][lane],
    )
}

spec fn Probe.admits(self, scale: Scale, cell: [Range], rule: Rule) -> Bool {
  admits(scale, cell, rule, @pick, @low, @width)
}

spec fn Block.lets_through(self, digest: Digest, entry: Int) -> Bool {
  passes_sketch(digest, @bytes, @stride, entry)
}

proof fn levels_overlap(scale: Scale, lane: Lane, a: Range, b: Range) {
  require max(a.low, b.low) <= min(a.high, b.high)
  claim max(scale.level(lane, a.low), scale.level(lane, b.low))
    <= min(scale.level(lane, a.high), scale.level(lane, b.high))
}

proof fn probe_lets_through(
  scale: Scale,
  cell: [Range],
  rule: Rule,
  pick: u8,
  low: u8,
  width: u8,
  digest: Digest,
  input: [Int],
) {
  require admits(scale, cell, rule, pick, low, width), scale.is_digest(digest, input)
  require is_inside(input, cell), rule.takes(input)
  claim passes_probe(digest, pick, low, width)

  if width < 255 {
    lane = Int(pick) / 4
    field = scale.fields[lane]
    value = input[field]

    // The value is in one of the rule's ranges that overlap the cell, and so in their hull.
    rules.range_has_value(rule, field, cell[field], input)
    level_keeps_order(scale, lane, rule.range_in(field, cell[field]).low, value)
    level_keeps_order(scale, lane, cell[field].low, value)
    prove digest[4 * lane + Int(pick) % 4] == scale.byte(lane, Int(pick) % 4, value)
  }
}

// A sketch never turns away an input of its cell that its rule matches.
pub proof fn sketch_lets_through(
  bytes: [u8],
  scale: Scale,
  rules: [Rule],
  cell: [Range],
  ranks: [Rank],
  entry: Int,
  digest: Digest,
  input: [Int],
) {
  spec stride = 4 * ranks.size

  require are_sketches(bytes, scale, rules, cell, ranks), 0 <= entry < ranks.size
  require scale.is_digest(digest, input), is_inside(input, cell)
  require accepts(rules, ranks[entry], input)

  claim passes_sketch(digest, bytes, stride, entry)

  rule = rules[ranks[entry]]
  prove every at in 4 * entry..4 * entry + 4 {
    passes_probe(digest, bytes[at], bytes[stride + at], bytes[2 * stride + at])
  } by {
    probe_lets_through(
      scale,
      cell,
      rule,
      bytes[at],
      bytes[stride + at],
      bytes[2 * stride + at],
      digest,
      input,
    )
  }
}

// A sketch depends on its rule's ranges, and not on its rank.
pub proof fn sketches_outlast_ranks(
  bytes: [u8],
  scale: Scale,
  cell: [Range],
  rules: [Rule],
  ranks: [Rank],
  new_rules: [Rule],
  new_ranks: [Rank],
) {
  require are_sketches(bytes, scale, rules, cell, ranks), new_ranks.size == ranks.size
  require every at, rank in new_ranks {
    rank < new_rules.size and rules.get(ranks[at]) == some(new_rules[rank])
  }

  claim are_sketches(bytes, scale, new_rules, cell, new_ranks)
}
