# rangecuts
This Stet package finds which of thousands of rules an input matches, as a firewall or a table of
tariffs has to. An input is a few integers, called *fields*. A rule gives a range, or a list of ranges,
for each field, and the matching rule with the highest priority wins.

The package compiles your rules into a *classifier*, which gives the same answers as a scan of them,
often hundreds of times sooner. It keeps within a memory budget that you set, accepts later edits, and
states the most comparisons that a lookup can take.

## How to use it
Add it with `stet add PATH/TO/THIS/FOLDER local/rangecuts`, and then run this program.

```stet
import local/rangecuts { Classifier, Range, Rule }

fn show(classifier: Classifier, port: Int, protocol: Int) {
  winner = if classifier.lookup([port, protocol]) is some(id) { "rule {id}" } else { "no rule" }
  Console.print("port {port}, protocol {protocol}: {winner}")
}

fn main() {
  // The two fields are a port and a protocol. A range includes both of its ends.
  var classifier = Classifier.new(2, [
    Rule { id: 1, priority: 10, ranges: [Range.only(443), Range.only(6)] },
    Rule { id: 2, priority: 5, ranges: [Range(0, 1023), Range.any()] },
  ])

  show(classifier, 443, 6)
  _ = classifier.remove(1)
  show(classifier, 443, 6)

  // A rule that needs a list gives `fields` in place of `ranges`.
  classifier.insert(Rule { id: 3, fields: [:all_but([Range(22, 23)]), :range(Range.only(6))] })
  show(classifier, 8443, 6)
  show(classifier, 8443, 17)

  // Rule 2 gains the port 8443. Fields count from 0.
  _ = classifier.change_field(2, 0, :one_of([Range(0, 1023), Range.only(8443)]))
  show(classifier, 8443, 17)
}
```

```text
port 443, protocol 6: rule 1
port 443, protocol 6: rule 2
port 8443, protocol 6: rule 3
port 8443, protocol 17: no rule
port 8443, protocol 17: rule 2
```

If two rules have the same priority, the one that was given or inserted first wins. demo/main.stet is
a longer example, which `stet run demo/main.stet` runs.

| Call | What it does |
|-|-|
| `Classifier.new(field_count, rules, options)` | Compiles the rules. The options may be left out. It fails with a `Problem` for a repeated id, the wrong number of fields, a range that ends before it starts, a field that accepts no value (also an `empty_range`), or over a billion rules. |
| `lookup(input)` | Returns the winning rule's id, or none. It panics unless the input has one value for each field. |
| `lookup_counted(input)` | Also returns the number of comparisons that it took. |
| `insert(rule)` | Adds a rule after its ties, or fails as `new` does. |
| `remove(id)` | Removes a rule and returns it, or returns none. |
| `change_field(id, field, values)` | Replaces one field's values, and keeps the rule's place among its ties. It returns the rule as it was, or none for an unknown id. It fails with `NoSuchField` for a missing field, or with `Problem.empty_range` for values that `insert` would refuse. |
| `rebuild(options)` | Compiles the same rules again, as for a new budget. |
| `worst_case()` | Returns the most comparisons that a lookup can take, until the next edit. |
| `get(id)`, `rules()`, `rule_count()`, `field_count()`, `options()` | Return what it holds. |
| `memory_used()`, `longest_leaf()`, `tree_count()` | Describe the trees that are explained below. |

A `Field` is a `:range`, `:one_of` a list, or `:all_but` a list. A list's ranges may come in any order,
and may overlap, touch or repeat. Such a rule mixes freely with others. It comes back with the same
values in a *tidy* form, which can be inserted as it is. Each field is then a `:range`, or `:one_of` two
or more rising ranges that neither overlap nor touch. If every field comes to one range, the rule has
`ranges` and no `fields`.

## How it works
A *cut* divides the possible inputs into parts along one field, and those parts are cut again to make a
*tree*. A part that isn't cut is a *leaf*, and lists the rules that reach it. So a rule that crosses a
cut is copied, and one that's *hidden* behind a better rule is left out. To save copies, each rule goes
in the tree for the field where it's narrowest, or in a last tree for broad rules.

A lookup goes down each tree to a leaf, and tests a rough *sketch* of each rule there, 32 at once. It
then *tries* the best rule that passed, by testing it exactly. If that one doesn't match, a second pass
tries each.

`Options { memory_budget, leaf_size }` says when to stop cutting. The leaf size is the most rules that a
leaf should have, and is 64 by default. The budget is the most bytes that the trees may add to a plain
list of the rules. It's 16 MiB by default, and at most 4 GiB is used. Any rules fit any budget, and 0
gives a scan with no cuts.

Leaves stay longer than the leaf size if the budget runs out. They also do in three cases that may
leave most of it unspent:
- **Memory is held back.** A classifier's *allowance* is 1 MiB, or the size of a plain list of its rules
  if that's larger. Memory beyond it has to *pay*, by taking a quarter off the worst case that a budget
  of 0 gives with the same leaf size. Otherwise the trees are cut within the allowance, or your budget
  if that's less. That's no failure, and `options()` is unchanged.
- **Cuts are dropped.** Copies slow down edits, so a tree loses its cuts if they don't reach the leaf
  size and do little for lookups. It's then one long leaf, about as quick to edit as on a budget of 0.
- **Lists would multiply.** Cuts can't part rules at the values that their lists share, so the cutting
  stops before there's a leaf for each way to pick one from every list.

Most edits patch a few leaves. Now and then one cuts all the trees *afresh*, and judges their memory and
cuts again. For a change, they're judged with the changed rule in place.

## Speed
These are rough times for made-up rules and the default options, on one core of a server with AVX-512.
With only AVX2, lookups take two or three times as long. An edit here is a removal or an insert, and a
change takes about as long as both.

| Rules | Build | Lookup | Plain scan | Edit | Memory | Worst case |
|-|-:|-:|-:|-:|-:|-:|
| A firewall's 10,000, 5 fields | 12 ms | 80 ns | 50 µs | 70 µs | 7 KB | 5,290 |
| A tariff's 10,000, 4 fields | 11 ms | 45 ns | 8 µs | 50 µs | 10 KB | 772 |
| 10,000 crossing stripes, 2 fields | 5 ms | 55 ns | 50 µs | 50 µs | 9 KB | 2,148 |
| 10,000 random boxes, 4 fields | 11 ms | 90 ns | 35 µs | 90 µs | 49 KB | 3,641 |
| 2,000 that each limit 3 of 12 fields | 5 ms | 90 ns | | 90 µs | 22 KB | 17,214 |
| A policy's 2,000, with lists of 8, 8 and 4 | 15 ms | 0.3 µs | 8 µs | 0.3 ms | 100 KB | 3,220 |
| 10,000 nested boxes, 3 fields | 0.2 s | 1.2 µs | 6 µs | 5 ms | 1 MiB, held back | 275,592 |
| 2,000 thresholds on 12 fields | 0.6 s | 0.7 µs | | 80 µs | 0, cuts dropped | 120,628 |
| 2,000 thresholds on 4 fields | 0.25 s | 0.2 µs | | 10 ms | 6.2 MB, which pays | 9,448 |

## What to watch for
- **Don't give a huge budget to mean "no limit".** It may be tried in full. With the largest Int, 2,000
  thresholds on 12 fields take over three minutes and 8 GB to build, and keep none of it.
- **The budget doesn't cover working memory.** A build or an edit that tries all 16 MiB needs 30 to 65 MB
  more than on a budget of 0, however many fields there are, and even if it keeps nothing.
- **With many fields, a lookup can be much slower than a scan.** Sketches look at only 16 of the fields
  that your rules limit. For 2,000 thresholds spread over 200 fields, a lookup took 15 µs and a scan took
  1 µs. A leaf size of 8 can help.
- **Rules that are broad in every field are slow to build,** as nested boxes and thresholds are. The whole
  budget is tried each time that they're cut afresh, so a smaller one is quicker. The thresholds on 12
  fields take 6 ms on a budget of 0. 2,000 rules with an "all but" in each of 4 fields take about 2 s to
  build, and 2 ms to edit.
- **Give a large batch of rules to `new`.** An edit takes time in proportion to the classifier's size,
  and now and then as long as a build.
- **A tight budget slows edits, and so do cuts that make many copies,** since an edit goes through all
  of its rule's copies. One to 5,000 lists of 100 addresses takes 9 ms on a budget of 0, and 12 ms on
  64 KiB. On 3,000,000 bytes their cuts stay, and it takes about 0.1 s, or ten times as long as on 0.
- **Each edit of a rule that hides many others may cost a whole build.** Over 5,000 thresholds on 4
  fields, removing and inserting a broad top rule takes about a second, every time. One that hides
  nearly all of a policy's 20,000 takes 1.5 s for its first edit. Each later change takes 20 ms, against
  7 ms for a removal and an insert.

## What's proved
These hold for a new classifier and after any series of edits, for every budget and leaf size.
- **A lookup returns the same rule as a scan in priority order,** counted or not, and none only if no
  rule matches. So no budget loses a rule, and a hidden rule comes back when the one that hid it is
  removed.
- **No lookup takes more comparisons than `worst_case()`,** counting those in lists, and
  `lookup_counted` reports just those that it made. Both go by the prices in the last section.
- **`memory_used()` is never more than the budget.** All the data that a classifier stores comes to no
  more than that figure, a plain list of the rules, 2 KB, and 320 bytes for each tree.
- **Memory over the allowance pays when it's taken.** After `new` or `rebuild`, a classifier is within
  its allowance, or its memory pays. Edits take it past twice the allowance for the rules that it then
  holds only if its memory paid then, or after some edit since. It's then bound only by its budget, and
  may keep that memory after later edits have stopped it paying.
- **Each rule keeps just the values that it was given.** One with `ranges` is kept as it is, and one
  with `fields` in the tidy form. `get` and `rules` return what's held.
- **Each call does just what you asked.** `new`, `insert` and `change_field` refuse for the reasons in
  the table of calls, and no others, and a refused edit changes nothing. `new` puts the rules in priority
  order, with ties as they came. `insert` adds just that rule, after its ties. `remove` takes out and
  returns just that rule, and `rebuild` changes no rule.
- **After a change, that field accepts just the new values, and the very next lookup goes by them.** The
  rule keeps its other fields' values, its priority and its place, and no other rule changes.
  `change_field` returns the rule as it was, or none for an unknown id.
- **No call panics or runs forever,** as long as the budget is at least 0, the leaf size is at least 1,
  the number of fields is from 1 to 2^24, and an input has one value for each field. Anything else
  panics.

The claims are in rangecuts.stet, and proved.stet says the main ones again from a caller's side. They
cost nothing at run time. The proofs have three limits:
- Nothing is proved about time or working memory. A build or an edit may need several times the budget,
  and may run out of memory.
- They trust prices and sizes that were read from the code by hand, so they could miss a comparison or
  a stored item that's added later.
- They leave out spare room in lists, and the allocator's rounding. The trees and the fields' lists give
  theirs back after every build and edit, and for the trees it's proved that this call is made. The rest
  of the rules' storage may take twice the room after an insert, until the trees are next cut afresh, as
  they are by `rebuild`.

## What's only tested
- A refusal gives the right failure and message, and names the right rule and field.
- Leaves reach the leaf size when memory allows and isn't held back. A rule that's narrow in some field
  is hardly copied, hidden rules are left out, and sketches rule out most of the others.
- Memory that pays, or is within the allowance, isn't held back, and the right cuts are dropped. Edits to
  rules that were held back seldom cut them afresh.
- `worst_case()` and `memory_used()` aren't overstated, and the memory that's measured is what's stated,
  apart from spare room and rounding.
- `rebuild` leaves a classifier just like a new one. So for a rebuilt or edited one, it's only tested
  that memory is judged against the worst case that `new` would state on a budget of 0.
- A build's work is in proportion to its budget and its rules, and goes by the sum of their lists'
  lengths. On 16 MiB and up to 1,000 fields, it needs at most 150 MB more than on a budget of 0.
- Where a budget has room for hardly any copies, or cuts buy next to nothing, edits that don't cut
  afresh take at most five times as long as on a budget of 0. That isn't so of every tight budget, as
  the addresses above show. A short series of changes to a top rule takes at most twice as long as
  removals and inserts.
- Cuts help with lists. The policy's lookups are ten times as fast as a scan, and a change, or a removal
  and an insert, takes under 20 ms. Rules with lists in 12 fields build within 5 seconds.

The tests also compare lookups with a plain scan, for 1 to 20 fields, through edits and on budgets from
none to ample. The scripts in test/ do so for the optimized build, and run the example above. AGENTS.md
says how the code is laid out, and how to measure it.

## How bytes and comparisons are counted
A plain list takes 24 bytes a rule, 16 for each range as it's read back, and 32 more for each field that
has two or more. A classifier also has 2 to 4 KB of its own, and 320 bytes for each tree. The budget
pays for the rest:
- A cut takes 128 bytes for every eight parts, and 256 more if it's a tree's first and is passed by a
  table.
- An extra copy of a rule takes 16 bytes. A rule with lists is only copied where its ranges reach.
- Each rule's first sketch takes 12 bytes, less what was saved by storing its ranges in fewer bytes.
  That's usually all 12, unless there's only one field, or some range other than `Range.any()` ends at a
  number that needs most of an Int. If these would take over half of the budget, there are no sketches,
  and a copy takes 4 bytes.

A comparison is one test of two numbers. Each lane of a vector counts, even if its result is thrown
away, so the counts are high for the time that they take.
- Passing a cut takes 32, or none by a table.
- A block of 32 sketches takes 160, and up to 16 to see whether it's needed.
- Each pass takes up to 47 to start and finish.
- A try takes one for the rule's priority, and 16 for every four fields.
- While a classifier holds any list, a try takes more if the input is between the rule's lowest and
  highest values in every field. Finding the rule's lists takes a search of all the classifier's lists,
  and one more. Each of them then takes a search of its ranges, and two more. A search of n things takes
  1 + log2(n), rounded up.

The worst case allows for both passes, and for a try of every rule in the leaves at the highest price.
