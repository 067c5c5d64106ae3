// Made-up rules in the shapes that are easy and hard for a tree of cuts, with inputs and edits
// for them. The benchmarks, the checks and the tests all use these.
import random { Rng }
import rangecuts { Classifier, Field, Range, Rule }

pub table Workload | field_count: Int {
  firewall         | 5  // Two addresses, two ports and a protocol, with wildcards in any of them.
  stripes          | 2  // Each rule is narrow one way and spans the other, so every pair of kinds crosses.
  boxes            | 4  // Boxes of every size, which overlap at random.
  nested_boxes     | 3  // Boxes around one center, the smallest first.
  tariff           | 4  // Rows that don't overlap: a zone, a weight band, a size band and a service.
  eligibility      | 12  // Each rule limits three fields to a short range, and accepts anything in the rest.
}

// Rules are in priority order, and their ids count from 0.
pub fn Workload.rules(self, edit rng: Rng, count: Size) -> List<Rule> {
  List.filled_by(count, id => Rule { id, priority: -id, ranges: @ranges(edit rng, id) })
}

const side = 1 << 30

fn Workload.ranges(self, edit rng: Rng, id: Int) -> List<Range> {
  match self {
    :firewall => firewall_ranges(edit rng)
    :stripes => {
      stripe = stretch(edit rng, 1000)
      if rng.chance(0.5) { [stripe, Range(0, side)] } else { [Range(0, side), stripe] }
    }
    :boxes => List.filled_by(4, _ => stretch(edit rng, side >> rng.below(12)))
    :nested_boxes => nested_box(id, _ => rng.below(10))
    :tariff => [
      Range.only(id / 400),
      band(id / 20 % 20, 75),
      band(id / 4 % 5, 12),
      Range.only(id % 4),
    ]
    :eligibility => eligibility_ranges(edit rng)
  }
}

// Each band starts where the last one ended, and is wider.
fn band(number: Int, unit: Int) -> Range {
  Range(unit * number * number + 1, unit * (number + 1) * (number + 1))
}

const scores = Range(0, 999)

fn eligibility_ranges(edit rng: Rng) -> List<Range> {
  var ranges = List.filled(12, Range.any())
  for field in rng.sample(List.filled_by(12, field => field), 3) {
    length = rng.between(10, 100)
    low = rng.between(scores.low, scores.high - length)
    ranges[field] = Range(low, low + length)
  }

  ranges
}

fn stretch(edit rng: Rng, longest: Int) -> Range {
  length = rng.below(longest)
  low = rng.below(side - length)
  Range(low, low + length)
}

fn firewall_ranges(edit rng: Rng) -> List<Range> {
  kind = rng.below(100)
  source = if kind < 25 or kind == 99 { Range(0, 0xffff_ffff) } else { network(edit rng) }
  target = if kind >= 80 { Range(0, 0xffff_ffff) } else { network(edit rng) }
  source_port = if rng.chance(0.8) { Range(0, 65_535) } else { ports(edit rng) }
  target_port = if kind == 99 { Range.only(rng.below(65_536)) } else { ports(edit rng) }
  protocol = [Range.only(6), Range.only(6), Range.only(17), Range(0, 255)][rng.below(4)]
  [source, target, source_port, target_port, protocol]
}

// Addresses cluster in a few hundred sites, as real ones do.
fn network(edit rng: Rng) -> Range {
  site = rng.below(300) * 211
  size = 1 << [0, 0, 0, 0, 4, 8, 8, 12, 16][rng.below(9)]
  low = ((site << 16) + rng.below(1 << 16)) / size * size
  Range(low, low + size - 1)
}

fn ports(edit rng: Rng) -> Range {
  match rng.below(10) {
    0..=1 => Range(0, 65_535)
    2 => Range(1024, 65_535)
    3..=6 => Range.only([22, 25, 53, 80, 443][rng.below(5)])
    else => Range.only(rng.below(65_536))
  }
}

// Returns inputs end to end in one list. Each is inside some rule, and one in four then has a value
// moved just outside it.
pub fn inputs_near(edit rng: Rng, rules: [Rule], count: Size) -> List<Int> {
  var values = List<Int>()
  for _ in 0..count {
    ranges = rules[rng.below(rules.size)].ranges
    moved = rng.below(4 * ranges.size)
    for field, given in ranges {
      range = if given == Range.any() { scores } else { given }
      values.push(if field == moved { range.high + 1 } else { rng.between(range.low, range.high) })
    }
  }

  values
}

// Removes a rule and inserts it again, which puts it after its ties.
pub fn reinsert(edit classifier: Classifier, rule: Rule) {
  _ = classifier.remove(rule.id)
  classifier.insert(rule)
}

// Removes all of some rules, and only then inserts them again.
pub fn take_out_and_put_back(edit classifier: Classifier, rules: [Rule]) {
  for rule in rules { _ = classifier.remove(rule.id) }
  for rule in rules { classifier.insert(rule) }
}

// Thresholds on every field, where a rule that asks for more wins. The ids count from 1.
pub fn thresholds(count: Size, field_count: Size) -> List<Rule> {
  List.filled_by(count, at => {
    id = at + 1
    starts = List.filled_by(field_count, field => scrambled(13 * id + field + 1) % 1000)
    Rule { id, priority: starts.sum(), ranges: starts.map(low => Range(low, Int.max_value())) }
  })
}

fn scrambled(number: Int) -> Int {
  var power = 1
  for _ in 0..7 { power = power * number % 1_000_003 }
  power
}

// The workload's nested boxes, with fixed margins in place of random ones. The ids count from 1.
pub fn nested_boxes(count: Size) -> List<Rule> {
  List.filled_by(count, at => {
    id = at + 1
    Rule { id, priority: -id, ranges: nested_box(id, field => field + 1) }
  })
}

// A box around the origin in three fields. A margin is under 10, so each box is inside the next.
fn nested_box(id: Int, margin_in: fn(Int) -> Int) -> List<Range> {
  List.filled_by(3, field => Range(-10 * id - margin_in(field), 10 * id + margin_in(field)))
}

// Each rule lists eight blocks of sources, eight of destinations and four ports. The ids count
// from 1.
pub fn policy(count: Size) -> List<Rule> {
  List.filled_by(count, at => {
    id = at + 1
    picks = List.filled_by(20, k => scrambled(20 * id + k + 1))
    (sources, targets) = (picks[..8].map(block), picks[8..16].map(block))
    services = picks[16..].map(pick => Range.only(pick % 1000))
    Rule { id, fields: [:one_of(sources), :one_of(targets), :one_of(services)] }
  })
}

// The same policy, where each rule's priority is its id.
pub fn ranked_policy(count: Size) -> List<Rule> {
  policy(count).map(rule => Rule { ..rule, priority: rule.id })
}

fn block(pick: Int) -> Range {
  low = 4096 * (pick % 10_000)
  Range(low, low + 255)
}

// Each rule lists ten values, a hundred apart, in each of 12 fields. Multiplied out, it would be a
// trillion rules.
pub fn hundreds() -> List<Rule> {
  List.filled_by(1000, at => {
    id = at + 1
    values = Field.one_of(List.filled_by(10, step => Range.only(id + 100 * step)))
    Rule { id, priority: id, fields: List.filled(12, values) }
  })
}

// Each rule lists 100 addresses in its one field. The ids count from 1.
pub fn addresses(count: Size) -> List<Rule> {
  List.filled_by(count, at => {
    id = at + 1
    Rule {
      id,
      fields: [:one_of(List.filled_by(100, k => Range.only(2 * scrambled(100 * id + k))))],
    }
  })
}

// Each rule accepts all but two values in each of its fields. The ids count from 1.
pub fn all_but_rules(count: Size, field_count: Size) -> List<Rule> {
  List.filled_by(count, at => {
    id = at + 1
    fields = List.filled_by(field_count, field => {
      Field.all_but(
        List.filled_by(2, k => Range.only(scrambled(20 * id + 2 * field + k + 1) % 1000))
      )
    })

    Rule { id, fields }
  })
}

// Each rule has thresholds on three of the fields, and accepts anything in the rest.
pub fn sparse_thresholds(count: Size, field_count: Size) -> List<Rule> {
  sparse(count, field_count, limits: 3, range_for: pick => Range(pick % 1000, Int.max_value()))
}

// Each rule asks for a yes or a no in five of the fields, and accepts anything in the rest.
pub fn flags(count: Size, field_count: Size) -> List<Rule> {
  sparse(count, field_count, limits: 5, range_for: pick => Range.only(pick % 2))
}

// The ids count from 1.
fn sparse(count: Size, field_count: Size, limits: Size, range_for: fn(Int) -> Range) -> List<Rule> {
  List.filled_by(count, at => {
    id = at + 1
    var ranges = List.filled(field_count, Range.any())
    for limit in 0..limits {
      number = 2 * (limits * id + limit)
      ranges[scrambled(number) % field_count] = range_for(scrambled(number + 1))
    }

    Rule { id, ranges }
  })
}
