# rangecuts
A Stet package that classifies inputs against thousands of prioritized rules, each a range on several
integer fields. It compiles the rules into a few shallow trees of cuts, within a memory budget that
you set. The classifier accepts later edits, and states the most comparisons that a lookup can take.

Add it with `stet add PATH/TO/THIS/FOLDER local/rangecuts`, and then:

```stet
import local/rangecuts { Classifier, Options, Range, Rule }

fn main() {
  // The fields are a port and a protocol. A range includes both of its ends.
  rules = [
    Rule { id: 1, priority: 10, ranges: [Range.only(443), Range.only(6)] },
    Rule { id: 2, priority: 5, ranges: [Range(0, 1023), Range.any()] },
  ]

  var classifier = Classifier.new(2, rules, Options { memory_budget: 1 << 20, leaf_size: 8 })
  if classifier.lookup([443, 6]) is some(id) { Console.print("rule {id}") }  // rule 1

  classifier.insert(Rule { id: 3, priority: 7, ranges: [Range.any(), Range.only(6)] })
  _ = classifier.remove(1)
  if classifier.lookup([443, 6]) is some(id) { Console.print("rule {id}") }  // rule 3
  Console.print("at most {classifier.worst_case()} comparisons")
}
```

The higher priority wins, and on a tie, the rule that came first. demo/main.stet is a longer example:
`stet build demo/main.stet -o tmp/demo && tmp/demo`.

| Call | What it does |
|-|-|
| `Classifier.new(field_count, rules, options)` | Compiles the rules. It fails with a `Problem` for a repeated id, the wrong number of ranges, a range that ends before it starts, or over a billion rules. |
| `lookup(input)` | Returns the winning rule's id, or none. It panics unless the input has one value for each field. |
| `lookup_counted(input)` | The same, with the number of comparisons that it took. |
| `insert(rule)` | Adds a rule, or fails as `new` does. |
| `remove(id)` | Removes a rule and returns it, or returns none. |
| `rebuild(options)` | Cuts the rules afresh, as for a new budget. |
| `worst_case()` | The most comparisons that a lookup can take, until the next edit. |
| `memory_used()`, `longest_leaf()`, `tree_count()` | What the trees came to. |
| `get(id)`, `rules()`, `rule_count()`, `field_count()`, `options()` | What it holds. |

**Memory.** Cutting stops at leaves of `leaf_size` rules (8 by default), or when `memory_budget` bytes
are spent (16 MiB by default, and at most 4 GiB is used). The budget pays for cuts, at 128 bytes each,
and for extra copies of rules in leaves, at 4 bytes each. The rules themselves are outside it, at 24
bytes each and 16 for each field. So any rules fit any budget, and 0 gives a plain scan. A build or an
edit also needs working memory while it runs.

**Comparisons.** A cut has up to eight parts, and passing it takes three comparisons. Trying a rule
takes one for its priority and two for each field.
