# rangecuts
A Stet package that classifies inputs against thousands of prioritized rules, each a range on several
integer fields. It compiles the rules into a few shallow trees of cuts, within a memory budget that
you set. The classifier accepts later edits, and states the most comparisons that a lookup can take.

Add it with `stet add PATH/TO/THIS/FOLDER local/rangecuts`, and then:

```stet
import local/rangecuts { Classifier, Options, Range, Rule }

fn main() {
  // The fields are a port and a protocol. A range includes both of its ends.
  rules = [
    Rule { id: 1, priority: 10, ranges: [Range.only(443), Range.only(6)] },
    Rule { id: 2, priority: 5, ranges: [Range(0, 1023), Range.any()] },
  ]

  var classifier = Classifier.new(2, rules, Options { memory_budget: 1 << 20, leaf_size: 64 })
  if classifier.lookup([443, 6]) is some(id) { Console.print("rule {id}") }  // rule 1

  classifier.insert(Rule { id: 3, priority: 7, ranges: [Range.any(), Range.only(6)] })
  _ = classifier.remove(1)
  if classifier.lookup([443, 6]) is some(id) { Console.print("rule {id}") }  // rule 3
  Console.print("at most {classifier.worst_case()} comparisons")
}
```

The higher priority wins, and on a tie, the rule that came first. demo/main.stet is a longer example:
`stet build demo/main.stet -o tmp/demo && tmp/demo`.

| Call | What it does |
|-|-|
| `Classifier.new(field_count, rules, options)` | Compiles the rules. It fails with a `Problem` for a repeated id, the wrong number of ranges, a range that ends before it starts, or over a billion rules. |
| `lookup(input)` | Returns the winning rule's id, or none. It panics unless the input has one value for each field. |
| `lookup_counted(input)` | The same, with the number of comparisons that it took. |
| `insert(rule)` | Adds a rule, or fails as `new` does. |
| `remove(id)` | Removes a rule and returns it, or returns none. |
| `rebuild(options)` | Cuts the rules afresh, as for a new budget. |
| `worst_case()` | The most comparisons that a lookup can take, until the next edit. |
| `memory_used()`, `longest_leaf()`, `tree_count()` | What the trees came to. |
| `get(id)`, `rules()`, `rule_count()`, `field_count()`, `options()` | What it holds. |

**How it works.** A rule goes in the tree for the field where it's narrowest, or in a last tree for
broad ones. A lookup goes down each tree to a leaf. Each rule there has a *sketch*, a rough 12-byte
version of its ranges, and the lookup tests 32 of those at once. It then tries just the best rule that
passed. If that one doesn't match, a second pass tries each.

**Memory.** Cutting stops at leaves of `leaf_size` rules (64 by default), or when `memory_budget` bytes
are spent (16 MiB by default, and at most 4 GiB is used). The budget pays for whatever the trees add to
a plain list of the rules, which takes 24 bytes a rule and 16 for each field:
- A cut takes 128 bytes for every eight parts, and 256 more if it's a root that's passed by a table.
- An extra copy of a rule in a leaf takes 16 bytes.
- Each rule's first sketch takes 12 bytes, less what was saved by storing its ranges in fewer bytes.
  That's usually all 12, unless some range ends at a number that needs most of an Int. `Range.any()`
  doesn't. If these would take over half of the budget, there are no sketches, and a copy takes 4 bytes.

So any rules fit any budget, and 0 gives a scan with no cuts. A classifier also has about 2 KB of its
own and 300 bytes for each tree, and a build or an edit needs working memory while it runs.

**Comparisons.** Each lane of a vector counts as one, so the counts are high for the time that they
take. Passing a cut takes 32, or none by a table. A block of 32 sketches takes 160. Trying a rule takes
one for its priority and 16 for every four fields. Each pass takes up to 47 more to start and finish.
The worst case allows for both passes, and for a try of every rule in the leaves.

## Speed
These are rough times for made-up rules and the default options, on one core of a server with AVX-512.
With only AVX2, lookups take two or three times as long.

| Rules | Build | Lookup | Plain scan | Edit | Memory | Worst case |
|-|-:|-:|-:|-:|-:|-:|
| A firewall's 10,000, 5 fields | 12 ms | 80 ns | 50 µs | 70 µs | 7 KB | 5,224 |
| A tariff's 10,000, 4 fields | 11 ms | 45 ns | 8 µs | 50 µs | 10 KB | 772 |
| 10,000 crossing stripes, 2 fields | 5 ms | 55 ns | 50 µs | 50 µs | 9 KB | 2,148 |
| 10,000 random boxes, 4 fields | 11 ms | 90 ns | 35 µs | 90 µs | 54 KB | 4,165 |
| 2,000 that each limit 3 of 12 fields | 5 ms | 90 ns | | 90 µs | 24 KB | 17,067 |
| 10,000 nested boxes, 3 fields | 0.7 s | 1 µs | 6 µs | 50 ms | all 16 MiB | 243,553 |

Thousands of boxes around one center are the hard case. Sketches look at no more than 16 fields, so
rules that limit many more are slow too: about 2.5 µs a lookup for 2,000 rules on 40 fields. An edit
takes time in proportion to the classifier's size, and now and then one cuts all the trees afresh, so
give a large batch of rules to `new`.

To measure: `stet build bench/main.stet -o tmp/bench && tmp/bench 10000 1000000 16777216`.
bench/ticket.stet is the load that it was tuned on, and has the 2,000 rules on 12 fields.

## What's proved
These hold for calls that return. It isn't proved that no call panics, or that every call ends.
- The cuts, copies and sketches that the trees have counted, at the prices above, never come to more
  than the budget between calls.
- `insert` accepts exactly the valid rules, and adds just that rule's id and priority, in its place in
  priority order. `remove` takes out just the one rule's, and `rebuild` changes no rule. A refused edit
  changes nothing.
- `new` keeps every rule's id, and as many rules as it was given.
- A rule that `lookup` returns has passed the full test of its ranges, and not just its sketch.
- When a cell's hidden rules are discarded, any input of the cell that one of them matched is matched
  by an earlier rule that's kept.

## What's only tested
- **That a lookup returns the same rule as a scan in priority order,** and so that the trees and their
  sketches lose no rule. The tests compare it with a plain scan across a whole grid of inputs in small
  worlds, for 1 to 20 fields, after each of a series of edits, and under budgets from none to ample.
  test/real-size.sh does so for a sample of a million lookups against 5,000 rules.
- **That no lookup takes more comparisons than `worst_case()`,** which is checked on all of those
  lookups, and that the count misses none.
- That each rule keeps its own ranges through `new` and every edit, and its own priority through `new`.
  Also that the full test of a rule's ranges is right, and that the trees' counts of their cuts and
  copies are.
- That leaves reach the leaf size when memory allows, that broad rules aren't copied everywhere, and
  that a hidden rule comes back when the rule that hid it is removed.
