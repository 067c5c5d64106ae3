# rangecuts
A Stet package that classifies inputs against thousands of prioritized rules, each a range or a list
of ranges on several integer fields. It compiles the rules into a few shallow trees of cuts, within a
memory budget that you set. The classifier accepts later edits, and states the most comparisons that a
lookup can take.

Add it with `stet add PATH/TO/THIS/FOLDER local/rangecuts`, and then:

```stet
import local/rangecuts { Classifier, Options, Range, Rule }

fn main() {
  // The fields are a port and a protocol. A range includes both of its ends.
  rules = [
    Rule { id: 1, priority: 10, ranges: [Range.only(443), Range.only(6)] },
    Rule { id: 2, priority: 5, ranges: [Range(0, 1023), Range.any()] },
  ]

  var classifier = Classifier.new(2, rules, Options { memory_budget: 1 << 20, leaf_size: 64 })
  if classifier.lookup([443, 6]) is some(id) { Console.print("rule {id}") }  // rule 1

  classifier.insert(Rule { id: 3, priority: 7, ranges: [Range.any(), Range.only(6)] })
  _ = classifier.remove(1)
  if classifier.lookup([443, 6]) is some(id) { Console.print("rule {id}") }  // rule 3
  Console.print("at most {classifier.worst_case()} comparisons")
}
```

The higher priority wins, and on a tie, the rule that came first. demo/main.stet is a longer example:
`stet build demo/main.stet -o tmp/demo && tmp/demo`.

**Lists.** A rule that needs a list gives `fields` in place of `ranges`. Each `Field` is a `:range`,
`:one_of` a list, or `:all_but` a list. A list's ranges may come in any order, and may overlap, touch or
repeat.

```stet
web = Rule {
  id: 4,
  priority: 8,
  fields: [:one_of([Range.only(443), Range.only(80), Range(8000, 8080)]), :range(Range.only(6))],
}

not_remote_login = Rule {
  id: 5,
  fields: [:all_but([Range(22, 23)]), :one_of([Range.only(6), Range.only(17)])],
}
```

It's still one rule, and mixes freely with others. It comes back with the same values, and can be
inserted as it is. Each field is then a `:range`, or `:one_of` two or more ranges that rise and neither
overlap nor touch. If every field comes to one range, the rule comes back with `ranges` and no `fields`.

**Changing a field.** `change_field` takes a rule's id, a field's number counted from 0, and a `Field`,
whose values take the place of the old ones. It returns the rule as it was. The rule keeps its other
fields, its priority and its place among its ties, and comes back in the form above.

```stet
// Rule 2 had the ports 0 to 1023, and gains 8443.
before = classifier.change_field(2, 0, :one_of([Range(0, 1023), Range.only(8443)]))
if classifier.lookup([8443, 17]) is some(id) { Console.print("rule {id}") }  // rule 2
```

| Call | What it does |
|-|-|
| `Classifier.new(field_count, rules, options)` | Compiles the rules. It fails with a `Problem` for a repeated id, the wrong number of fields, a range that ends before it starts, a field that accepts no value (also an `empty_range`), or over a billion rules. A `FieldCount` is from 1 to 2^24. |
| `lookup(input)` | Returns the winning rule's id, or none. It panics unless the input has one value for each field. |
| `lookup_counted(input)` | The same, with the number of comparisons that it took. |
| `insert(rule)` | Adds a rule, or fails as `new` does. |
| `remove(id)` | Removes a rule and returns it, or returns none. |
| `change_field(id, field, values)` | Changes one field and returns the rule as it was, or returns none if no rule has that id. Otherwise it fails with `NoSuchField { id, field }` if there's no such field, or with `Problem.empty_range(id, field)` for values that `insert` would refuse. |
| `rebuild(options)` | Cuts the rules afresh, as for a new budget. |
| `worst_case()` | The most comparisons that a lookup can take, until the next edit. |
| `memory_used()`, `longest_leaf()`, `tree_count()` | What the trees came to. |
| `get(id)`, `rules()`, `rule_count()`, `field_count()`, `options()` | What it holds. |

**How it works.** A rule goes in the tree for the field where it's narrowest, or in a last tree for
broad ones. A lookup goes down each tree to a leaf. Each rule there has a *sketch*, a rough 12-byte
version of its ranges, and the lookup tests 32 of those at once. It then tries just the best rule that
passed. If that one doesn't match, a second pass tries each. A rule with lists is only copied to the
leaves that its ranges reach, and a try searches each list by halves.

**Memory.** Cutting stops at leaves of `leaf_size` rules (64 by default), or when `memory_budget` bytes
are spent (16 MiB by default, and at most 4 GiB is used). The budget pays for whatever the trees add to
a plain list of the rules, which takes 24 bytes a rule, 16 for each range as it's read back, and 32 more
for each field that has two or more:
- A cut takes 128 bytes for every eight parts, and 256 more if it's a root that's passed by a table.
- An extra copy of a rule in a leaf takes 16 bytes.
- Each rule's first sketch takes 12 bytes, less what was saved by storing its ranges in fewer bytes.
  That's usually all 12, unless there's only one field, or some range ends at a number that needs most
  of an Int. `Range.any()` doesn't. If these would take over half of the budget, there are no sketches,
  and a copy takes 4 bytes.

So any rules fit any budget, and 0 gives a scan with no cuts. A classifier also has 2 to 4 KB of its
own and 320 bytes for each tree.

The budget doesn't cover working memory. A build or an edit that tries all 16 MiB needs 30 to 65 MB more
while it runs than one on a budget of 0, however many fields there are, and even if it then keeps
nothing. **A huge budget may be tried in full,** so don't give one to mean "no limit". With the largest
Int, 2,000 thresholds on 12 fields take over three minutes and 8 GB to build, and keep none of it.

**Memory has to pay.** A budget is the most that you can spare, and it isn't spent on copies that buy
next to nothing. A classifier's *allowance* is 1 MiB, or the size of a plain list of its rules if that's
larger. After `new` or `rebuild`, `memory_used()` is over the allowance only if the memory *pays*:
`worst_case()` is then at most three quarters of what it would be on a budget of 0, with the same leaf
size. Trees that wouldn't pay are *held back*, which means that they're cut again within the allowance.
That's no failure, `options()` still returns what you gave, and a budget below the allowance still
binds.

The same test is made whenever an edit cuts all the trees afresh. Between those times, edits never take
a classifier that was within its allowance to more than twice the allowance for the rules that it then
holds. One whose memory paid is bound only by its budget. A change is judged with its rule in.

Copies also slow down edits. So even within the allowance, a tree's cuts are *dropped* if they don't
reach the leaf size, and do little for the worst case or for the usual lookup. That tree is then one
long leaf, as on a budget of 0, and about as quick to edit.

So a `longest_leaf()` over the leaf size means that the budget ran out, that memory was held back, that
cuts were dropped, or that more cuts would have multiplied lists out. In the last three cases most of
the budget may be unspent, even if it could have reached the leaf size.

**Comparisons.** Each lane of a vector counts as one, so the counts are high for the time that they
take. Passing a cut takes 32, or none by a table. A block of 32 sketches takes 160, and up to 16 to
see whether it's needed. Trying a rule takes one for its priority and 16 for every four fields. Each
pass takes up to 47 more to start and finish. The worst case allows for both passes, and for a try of
every rule in the leaves.

While a classifier holds any list, a try takes more if the input is between the rule's lowest and
highest values in every field. Finding the rule's lists takes a search of all the classifier's lists,
and one more. Each list that it has then takes a search of its ranges, and two more. A search of n
things takes 1 + log2(n), rounded up, which is 18 for 100,000. The worst case prices every try as if it
were of the rule whose lists take the most.

## Speed
These are rough times for made-up rules and the default options, on one core of a server with AVX-512.
With only AVX2, lookups take two or three times as long.

| Rules | Build | Lookup | Plain scan | Edit | Memory | Worst case |
|-|-:|-:|-:|-:|-:|-:|
| A firewall's 10,000, 5 fields | 12 ms | 80 ns | 50 µs | 70 µs | 7 KB | 5,290 |
| A tariff's 10,000, 4 fields | 11 ms | 45 ns | 8 µs | 50 µs | 10 KB | 772 |
| 10,000 crossing stripes, 2 fields | 5 ms | 55 ns | 50 µs | 50 µs | 9 KB | 2,148 |
| 10,000 random boxes, 4 fields | 11 ms | 90 ns | 35 µs | 90 µs | 49 KB | 3,641 |
| 2,000 that each limit 3 of 12 fields | 5 ms | 90 ns | | 90 µs | 22 KB | 17,214 |
| A policy's 2,000, with lists of 8, 8 and 4 | 15 ms | 0.3 µs | 8 µs | 0.3 ms | 100 KB | 3,220 |
| 10,000 nested boxes, 3 fields | 0.2 s | 1.2 µs | 6 µs | 5 ms | 1 MiB, held back | 275,592 |
| 2,000 thresholds on 12 fields | 0.6 s | 0.7 µs | | 80 µs | 0, cuts dropped | 120,628 |
| 2,000 thresholds on 4 fields | 0.25 s | 0.2 µs | | 10 ms | 6.2 MB, which pays | 9,448 |

Three kinds of rules are hard:
- **Rules that are broad in every field,** such as boxes around one center, or thresholds on many
  fields. Their copies multiply, so they're often held back, or lose their cuts. Finding that out
  takes a build on the whole budget, each time that the trees are cut afresh. So a smaller budget still
  builds them sooner: the thresholds on 12 fields take 6 ms on a budget of 0.
- **Rules that limit more than 16 fields between them.** Sketches look at only 16, so a lookup may be
  no faster than a scan: 15 µs for 2,000 rules that each limit one of 40 fields. A leaf size of 8 helps.
- **Rules whose lists are much alike.** Cuts can't part rules at the values that they share, so the
  cutting stops before there's a leaf for each way to pick one from every list. A rule with an "all but"
  in every field is broad in every field: 2,000 of those on 4 fields take about 2 s to build, and
  2 ms to edit.

An edit takes time in proportion to the classifier's size, and now and then one cuts all the trees
afresh, so give a large batch of rules to `new`. The table's edit is a removal or an insert, and a change
takes about as long as the two together. A tight budget makes leaves longer, and edits with them: one to
5,000 lists of 100 addresses takes 12 ms on 64 KiB, and 9 ms on a budget of 0. Where cuts are kept that
copy each rule many times, an edit goes through all its rule's copies, and may take 0.1 s.

**Each edit of a rule that hides many others may cost a whole build,** whether it's a change, or a
removal and an insert. Over 5,000 thresholds on 4 fields, removing and inserting a broad top rule takes
about a second, every time. A top rule that hides nearly all of a policy's 20,000 takes 1.5 s for its
first edit, and then 20 ms for each change, against 7 ms for a removal and an insert.

To measure: `stet build bench/main.stet -o tmp/bench && tmp/bench 10000 1000000 16777216`.
bench/tuning.stet is the load that it was tuned on, and has the 2,000 that each limit 3 of 12 fields.
The thresholds are `thresholds` in bench/workloads.stet. For the policy, build bench/lists.stet and give it
2000. test/edit-times.sh times the edits that are likeliest to stall, and test/working-memory.sh
measures builds.

## What's proved
These hold for a new classifier and after any series of edits, for every budget and leaf size.
- **A lookup returns the same rule as a scan in priority order,** by the values that you gave, in ranges
  or in lists, and none only if no rule matches. `lookup_counted` returns that rule too. So no budget
  loses a rule, and a hidden rule comes back when the one that hid it is removed.
- **No lookup takes more comparisons than `worst_case()`,** counting those in lists, and
  `lookup_counted` reports just those that it made. Both go by the prices under Comparisons, above.
- **`memory_used()` is never more than the budget.** All the data that a classifier stores comes to no
  more than `memory_used()`, a plain list of the rules, 2 KB, and 320 bytes for each tree. That leaves
  out spare room and working memory, as below.
- **Memory over the allowance pays when it's taken.** After `new` or `rebuild`, a classifier is within
  its allowance, or its worst case is at most three quarters of what the same call gives on a budget of
  0. Edits take it past twice its allowance only if its memory paid then, or after some edit since. It
  may keep that memory after later edits have stopped it paying.
- **Each rule keeps just the values that it was given.** One with `ranges` is kept as it is, and one
  with `fields` in the form under Lists, above. `get` and `rules` return what's held.
- **Each call does just what you asked.** `new` and `insert` refuse rules for the reasons in the table
  of calls, and no others. `new` puts the rules in priority order, with ties as they came. `insert` adds
  just that rule, after its ties. `remove` takes out and returns just that rule. `rebuild` changes no
  rule, and a refused edit changes nothing.
- **After a change, that field accepts just the new values, and the very next lookup goes by them.** The
  rule's other fields accept what they did, it keeps its priority and its place, and no other rule
  changes. `change_field` returns the rule as it was, or none for an unknown id. Otherwise it refuses a
  missing field and values that `insert` would refuse, and nothing else.
- **No call panics or runs forever,** as long as the budget is at least 0, the leaf size is at least 1,
  the number of fields is from 1 to 2^24, and an input has one value for each field. Anything else
  panics.

The claims are in rangecuts.stet, and proved.stet says the main ones again from a caller's side. They
cost nothing at run time: no answer is checked then, and the code that's only there for the proofs isn't
compiled. That's the engine's `ProofOnly` fields, its `spec`, `proof` and `invariant` lines,
engine/proofs/, engine/shapes.stet and engine/answers.stet.

**Where the proofs stop.**
- **Time and working memory.** Nothing is proved about how long a call takes, or the memory that it
  needs while it runs. A build or an edit may need several times the budget, and may run out of memory.
- **Prices and sizes were read from the code by hand.** The proofs count a lookup's steps, and trust
  that a cut takes 32 comparisons, a block 160 and so on. They could miss a comparison that's added to
  the code later. The claim on memory likewise trusts a count, made by hand, of what a classifier
  stores and how large each item is.
- **Spare room isn't counted,** and nor is the allocator's rounding. The trees and the fields' lists of
  ranges give theirs back after every build and edit. For the trees, it's proved that the call which
  does so is made. The rest of the rules' storage may take twice the room after an insert, as a plain
  list would, until the trees are next cut afresh. `rebuild` gives that back.

## What's only tested
- That memory which pays, or is within the allowance, isn't held back, and that edits to rules which
  were held back seldom cut them afresh.
- Which cuts are dropped. That on a tight budget, or where cuts buy next to nothing, edits take at most
  five times as long as on a budget of 0, apart from those that cut afresh. That a short series of
  changes to a top rule takes at most twice as long as removals and inserts.
- That a build on 16 MiB needs at most 150 MB more than one on a budget of 0, on up to 1,000 fields.
- That leaves reach the leaf size when memory allows and isn't held back, that a rule which is narrow in
  some field is hardly copied, that hidden rules are discarded, and that sketches rule out most of the
  others.
- That cuts help with lists, and that a build's work goes by the sum of their lengths.
- That a build's work is in proportion to its budget and its rules, going by what it allocates, and
  that `rebuild` leaves a classifier just like a new one. So for a rebuilt or edited one, it's only
  tested that the worst case on a budget of 0 is the one that `new` would state.
- That `worst_case()` and `memory_used()` aren't overstated, and that the memory which is measured
  through a series of edits is what's stated, apart from spare room and rounding.
- Which failure a refusal gives, the rule and the field that it names, and its message.

The tests also compare lookups with a plain scan: across a whole grid of inputs in small worlds, for 1
to 20 fields, after each of a series of edits, and under budgets from none to ample. test/real-size.sh
does so for the optimized build, on a sample of a million lookups against 5,000 rules. It also checks
that the policy's lookups are ten times as fast as a scan, that a removal and an insert take under 20
ms, as a change does, and that rules with lists in 12 fields build within 5 seconds.
