// The plain scan that lookups are timed and checked against.
import rangecuts { Field, Range, Rule }

// The rules have to be in priority order.
pub fn scan(rules: [Rule], input: [Int]) -> Int? {
  rules.first_where(rule => accepts(rule, input))?.id
}

fn accepts(rule: Rule, input: [Int]) -> Bool {
  for at, range in rule.ranges {
    if not range.low <= input[at] <= range.high { return false }
  }

  for at, field in rule.fields {
    if not ranges_of(field).any(range => range.has(input[at])) { return false }
  }

  true
}

pub fn ranges_of(field: Field) -> [Range] {
  :one_of(ranges) = field else panic("the rules that are scanned have only ranges, or only lists")
  ranges
}
