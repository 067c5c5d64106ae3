# rangecuts
A Stet package that classifies inputs against thousands of prioritized rules, each a range on several
integer fields. It compiles the rules into a few shallow trees of cuts, within a memory budget that
you set. The classifier accepts later edits, and states the most comparisons that a lookup can take.

Add it with `stet add PATH/TO/THIS/FOLDER local/rangecuts`, and then:

```stet
import local/rangecuts { Classifier, Options, Range, Rule }

fn main() {
  // The fields are a port and a protocol. A range includes both of its ends.
  rules = [
    Rule { id: 1, priority: 10, ranges: [Range.only(443), Range.only(6)] },
    Rule { id: 2, priority: 5, ranges: [Range(0, 1023), Range.any()] },
  ]

  var classifier = Classifier.new(2, rules, Options { memory_budget: 1 << 20, leaf_size: 8 })
  if classifier.lookup([443, 6]) is some(id) { Console.print("rule {id}") }  // rule 1

  classifier.insert(Rule { id: 3, priority: 7, ranges: [Range.any(), Range.only(6)] })
  _ = classifier.remove(1)
  if classifier.lookup([443, 6]) is some(id) { Console.print("rule {id}") }  // rule 3
  Console.print("at most {classifier.worst_case()} comparisons")
}
```

The higher priority wins, and on a tie, the rule that came first. demo/main.stet is a longer example:
`stet build demo/main.stet -o tmp/demo && tmp/demo`.

| Call | What it does |
|-|-|
| `Classifier.new(field_count, rules, options)` | Compiles the rules. It fails with a `Problem` for a repeated id, the wrong number of ranges, a range that ends before it starts, or over a billion rules. |
| `lookup(input)` | Returns the winning rule's id, or none. It panics unless the input has one value for each field. |
| `lookup_counted(input)` | The same, with the number of comparisons that it took. |
| `insert(rule)` | Adds a rule, or fails as `new` does. |
| `remove(id)` | Removes a rule and returns it, or returns none. |
| `rebuild(options)` | Cuts the rules afresh, as for a new budget. |
| `worst_case()` | The most comparisons that a lookup can take, until the next edit. |
| `memory_used()`, `longest_leaf()`, `tree_count()` | What the trees came to. |
| `get(id)`, `rules()`, `rule_count()`, `field_count()`, `options()` | What it holds. |

**Memory.** Cutting stops at leaves of `leaf_size` rules (8 by default), or when `memory_budget` bytes
are spent (16 MiB by default, and at most 4 GiB is used). The budget pays for cuts, at 128 bytes each,
and for extra copies of rules in leaves, at 4 bytes each. The rules themselves are outside it, at 24
bytes each and 16 for each field. So any rules fit any budget, and 0 gives a plain scan. A build or an
edit also needs working memory while it runs.

**Comparisons.** A cut has up to eight parts, and passing it takes three comparisons. Trying a rule
takes one for its priority and two for each field.

## Speed
These are rough times for 10,000 made-up rules and the default options, on one core of a server.

| Rules | Build | Lookup | Plain scan | Edit | Memory | Worst case |
|-|-:|-:|-:|-:|-:|-:|
| A firewall's, 5 fields | 20 ms | 230 ns | 50 µs | 80 µs | 122 KB | 225 |
| Crossing stripes, 2 fields | 10 ms | 160 ns | 50 µs | 100 µs | 113 KB | 98 |
| Random boxes, 4 fields | 40 ms | 400 ns | 35 µs | 250 µs | 660 KB | 369 |
| Nested boxes, 3 fields | 1.5 s | 1 µs | 6 µs | 30 ms | all 16 MiB | 1,441 |

Thousands of boxes around one center are the hard case. On a budget of 2 MB, those took about three
times as long as the plain scan. An edit takes time in proportion to the classifier's size, and now
and then one cuts all the trees afresh, so give a large batch of rules to `new`.

To measure: `stet build bench/main.stet -o tmp/bench && tmp/bench 10000 1000000 16777216`.

## What's proved
These hold for calls that return. It isn't proved that no call panics, or that every call ends.
- The comparisons that `lookup_counted` reports never exceed `worst_case()`, whatever edits were made.
  `lookup` runs the same search. That the count misses no comparison is only tested.
- The trees' cuts and copies of rules, at 128 and 4 bytes each, never come to more than the budget
  between calls.
- `insert` accepts exactly the valid rules, and adds just that rule, in its place in priority order.
  `remove` takes out just the one rule, and `rebuild` changes none. A refused edit changes nothing.
- `new` keeps every rule's id, and as many rules as it was given. That each keeps its own ranges and
  priority there is only tested.
- A rule that `lookup` returns does match the input.
- When a cell's hidden rules are discarded, any input of the cell that one of them matched is matched
  by an earlier rule that's kept.

## What's only tested
- **That a lookup returns the same rule as a scan in priority order,** and so that the trees lose no
  rule. The tests compare it with a plain scan across a whole grid of inputs in small worlds, after
  each of a series of edits, and under budgets from none to ample. test/real-size.sh does so for a
  sample of a million lookups against 5,000 rules.
- That leaves reach the leaf size when memory allows, that broad rules aren't copied everywhere, and
  that a hidden rule comes back when the rule that hid it is removed.
