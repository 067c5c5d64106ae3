// Rules that each limit just one field, as a blocklist's do. A cut of any other field copies them.
import random { Rng }
import rangecuts { Classifier, Options, Range, Rule }

const ports = Range(0, 65_535)

// This is ample, yet soon spent if the copies multiply.
const options = Options { memory_budget: 1 << 20 }

// Returns so many rules for each field, in a random order.
fn blocklist(edit rng: Rng, counts: [Int], wildcard: Range) -> List<Rule> {
  var rules = List<Rule>()
  for field, count in counts {
    for _ in 0..count {
      var ranges = List.filled(counts.size, wildcard)
      ranges[field] = Range.only(rng.between(ports.low, ports.high))
      rules.push(Rule { id: rules.size, ranges })
    }
  }

  rng.shuffle(edit rules)
  rules
}

fn default_rule(field_count: Size) -> Rule {
  Rule { id: -1, priority: -1, ranges: List.filled(field_count, Range.any()) }
}

// That's room for each rule to have a few copies, and a cut of its own.
fn expect_few_copies(classifier: Classifier) {
  expect classifier.memory_used() <= 200 * classifier.rule_count()
  expect classifier.longest_leaf() <= classifier.options().leaf_size
}

test "a dozen rules on each of a dozen fields are hardly copied" {
  var rng = random.new(1)
  expect_few_copies(Classifier.new(12, blocklist(edit rng, [12; 12], Range.any()), options))
}

test "a default rule doesn't make shorter wildcards pass for narrow" {
  var rng = random.new(1)
  rules = blocklist(edit rng, [60; 8], ports) + [default_rule(8)]
  expect_few_copies(Classifier.new(8, rules, options))
}

test "the rules on seldom used fields are hardly copied" {
  var rng = random.new(1)
  counts = List.filled_by(12, field => if field == 0 { 16_000 } else { 18 })
  rules = blocklist(edit rng, counts, ports)
  expect Classifier.new(12, rules, options).memory_used() <= 8 * rules.size
}

test "rules that are inserted on fields which had none are hardly copied" {
  var rng = random.new(1)
  counts = List.filled_by(12, field => if field == 0 { 500 } else { 12 })
  rules = blocklist(edit rng, counts, ports)
  var classifier = Classifier.new(12, rules.filter(rule => rule.ranges[0] != ports), options)
  for rule in rules.filter(rule => rule.ranges[0] == ports) {
    classifier.insert(rule)
    expect_few_copies(classifier)
  }
}

type Fields = Int where 2 <= it <= 20
type Leaves = Int where 8 <= it <= 80

test "however a blocklist is spread over the fields or edited, it's hardly copied" (
  fields: Fields,
  leaf_size: Leaves,
  is_bounded: Bool,
  has_default: Bool,
  seed: Int,
) {
  var rng = random.new(seed)
  counts = List.filled_by(fields, _ => rng.below([3, 12, 24, 100][rng.below(4)]))
  var rules = blocklist(edit rng, counts, if is_bounded { ports } else { Range.any() })
  later = rules.split_off(rng.between(max(rules.size - 100, 0), rules.size))
  if has_default { rules.push(default_rule(fields)) }

  var classifier = Classifier.new(fields, rules, Options { ..options, leaf_size })
  expect_few_copies(classifier)
  for rule in later {
    classifier.insert(rule)
    expect_few_copies(classifier)
  }

  for rule in rules.first_items(50) {
    _ = classifier.remove(rule.id)
    expect_few_copies(classifier)
  }
}
