# Reviews

## 2027-01-09, at 082181d
I found no wrong answer, lost rule or panic on valid input. I found two bugs, both in how long edits take.

**What I tried,** from a separate program that imports the package, in an optimized build:
- 18,000 random changes, removals and inserts on 600 classifiers, against a model of my own, with a million
  lookups. They had 1 to 17 fields, many ties, the smallest and largest Ints, ends near each byte boundary,
  budgets from 0 to 2 MB, and leaf sizes from 1 to the largest. Every answer, count of comparisons and
  budget held, and each of 4,841 refused changes gave the right failure, rule and field.
- Times for builds, and for a change against a removal and an insert, on about 20 shapes of rules. Those
  included a list of a million addresses over 10,000 subnets, shared address groups, "all but" lists,
  100,000 duplicates, 1,000 fields, a million nested boxes, and a top rule that covers the rest.

### Bugs
**1. Changing a broad top rule can take over 100 times as long as removing and inserting it, every time.**
- *Input.* Take `policy(20000)` from bench/workloads.stet, and one more rule, with id -1, priority
  1,000,000 and `Range.any()` in all three fields. Build them with the default options. For k from 1 to
  20, call `change_field(-1, 2, :all_but([Range.only(k)]))`. On a copy of the classifier, make the same
  20 edits by `remove` and `insert`. Both end with the same `rules()`.
- *Right.* About the same time. The ticket says "A change should take no longer than about what a removal
  and an insert take today", and README.md says that it "takes about as long as the two together".
- *Seen.* Each change takes 1.5 s. The first removal and insert take 1.5 s too, but each later pair takes
  8 ms. The same happens with the same top rule over other rules, changing its last field:

  | Rules under it | Leaf size | Edits | By `change_field` | By `remove` and `insert` |
  |-|-:|-:|-:|-:|
  | `policy(20000)` | 64 | 20 | 29.8 s | 1.7 s |
  | `policy(10000)` | 8 | 100 | 74 s | 1.3 s |
  | `policy(2000)` | 4 | 100 | 13.6 s | 0.35 s |
  | 20,000 of `Workload.eligibility`, seed 1 | 64 | 20 | 5.6 s | 0.27 s |

  `policy(2000)` with a leaf size of 8 doesn't show it, and nor does `policy(12000)` with the default.

**2. Edits to rules with an "all but" in every field take minutes on the default budget, and seconds on 0.**
- *Input.* 2,000 rules on 4 fields, all of priority 0, with ids from 1. Let h(n) be
  (n^7 mod 1,000,003) mod 1,000. In field f, counted from 0, rule i accepts all but h(20i + 2f + 1) and
  h(20i + 2f + 2). Insert them in order in an empty classifier. Separately, give them all to `new`, and
  change field 0 of every twentieth rule i, from 1, to all but 22 and i mod 1,000.
- *Right.* Seconds, as on a budget of 0, since the trees come out no better. README.md warns that these
  rules take about 3 s to build, and advises `new` for a large batch. It doesn't warn of such edits: the
  slowest in its table is 12 ms.
- *Seen.* 1,000 such rules with just one value left out of each field also take 89 s to insert.

  | Budget | 2,000 inserts | 100 changes | Longest leaf | Worst case after the inserts |
  |-|-:|-:|-:|-:|
  | Default | 226 s | 29 s | 2,000 | 125,377 |
  | 0 | 2.3 s | 0.7 s | 2,000 | 125,249 |

### For the owner to decide
README.md or NOTES.md allows each of these, but they could hurt a user.
- **A budget that means "no limit" costs minutes and gigabytes on broad rules.** `tiers(2000, 12)` with
  `memory_budget: Int.max_value()` took 144 s and 8.2 GB to build, and then kept 1 MiB. A budget of
  256 MiB took 17 s and 0.5 GB on similar rules. A smaller machine would run out of memory.
- **Each edit of a broad top rule can cost a whole build, by either kind of call.** Over `tiers(5000, 4)`,
  a rule that accepts 100 and up in every field took 1.3 s an edit, 20 times running. `new` took 0.14 s.
- **Memory that once paid is kept after an edit makes it useless.** Insert a top rule that accepts
  everything over `policy(20000)`, and it still keeps 10 MB. A `rebuild` brings that to 0.
- **With many fields, a lookup is hardly faster than a scan.** 2,000 rules that each limit one of 200
  fields took 180 µs a lookup, against 218 µs.
- **A budget below 0 panics** when the `Options` is made, and isn't a failure that can be caught. A caller
  that works out a budget, or reads it from a setting, has to check it first.
