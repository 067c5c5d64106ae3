# Reviews

## 2027-01-09, at 082181d
I found no wrong answer, lost rule or panic on valid input. I found two bugs, both in how long edits take.

**What I tried,** from a separate program that imports the package, in an optimized build:
- 18,000 random changes, removals and inserts on 600 classifiers, against a model of my own, with a million
  lookups. They had 1 to 17 fields, many ties, the smallest and largest Ints, ends near each byte boundary,
  budgets from 0 to 2 MB, and leaf sizes from 1 to the largest. Every answer, count of comparisons and
  budget held, and each of 4,841 refused changes gave the right failure, rule and field.
- Times for builds, and for a change against a removal and an insert, on about 20 shapes of rules. Those
  included a list of a million addresses over 10,000 subnets, shared address groups, "all but" lists,
  100,000 duplicates, 1,000 fields, a million nested boxes, and a top rule that covers the rest.

### Bugs
**1. Changing a broad top rule can take over 100 times as long as removing and inserting it, every time.**
- *Input.* Take `policy(20000)` from bench/workloads.stet, and one more rule, with id -1, priority
  1,000,000 and `Range.any()` in all three fields. Build them with the default options. For k from 1 to
  20, call `change_field(-1, 2, :all_but([Range.only(k)]))`. On a copy of the classifier, make the same
  20 edits by `remove` and `insert`. Both end with the same `rules()`.
- *Right.* About the same time. The ticket says "A change should take no longer than about what a removal
  and an insert take today", and README.md says that it "takes about as long as the two together".
- *Seen.* Each change takes 1.5 s. The first removal and insert take 1.5 s too, but each later pair takes
  8 ms. The same happens with the same top rule over other rules, changing its last field:

  | Rules under it | Leaf size | Edits | By `change_field` | By `remove` and `insert` |
  |-|-:|-:|-:|-:|
  | `policy(20000)` | 64 | 20 | 29.8 s | 1.7 s |
  | `policy(10000)` | 8 | 100 | 74 s | 1.3 s |
  | `policy(2000)` | 4 | 100 | 13.6 s | 0.35 s |
  | 20,000 of `Workload.eligibility`, seed 1 | 64 | 20 | 5.6 s | 0.27 s |

  `policy(2000)` with a leaf size of 8 doesn't show it, and nor does `policy(12000)` with the default.

**2. Edits to rules with an "all but" in every field take minutes on the default budget, and seconds on 0.**
- *Input.* 2,000 rules on 4 fields, all of priority 0, with ids from 1. Let h(n) be
  (n^7 mod 1,000,003) mod 1,000. In field f, counted from 0, rule i accepts all but h(20i + 2f + 1) and
  h(20i + 2f + 2). Insert them in order in an empty classifier. Separately, give them all to `new`, and
  change field 0 of every twentieth rule i, from 1, to all but 22 and i mod 1,000.
- *Right.* Seconds, as on a budget of 0, since the trees come out no better. README.md warns that these
  rules take about 3 s to build, and advises `new` for a large batch. It doesn't warn of such edits: the
  slowest in its table is 12 ms.
- *Seen.* 1,000 such rules with just one value left out of each field also take 89 s to insert.

  | Budget | 2,000 inserts | 100 changes | Longest leaf | Worst case after the inserts |
  |-|-:|-:|-:|-:|
  | Default | 226 s | 29 s | 2,000 | 125,377 |
  | 0 | 2.3 s | 0.7 s | 2,000 | 125,249 |

### For the owner to decide
README.md or NOTES.md allows each of these, but they could hurt a user.
- **A budget that means "no limit" costs minutes and gigabytes on broad rules.** `tiers(2000, 12)` with
  `memory_budget: Int.max_value()` took 144 s and 8.2 GB to build, and then kept 1 MiB. A budget of
  256 MiB took 17 s and 0.5 GB on similar rules. A smaller machine would run out of memory.
- **Each edit of a broad top rule can cost a whole build, by either kind of call.** Over `tiers(5000, 4)`,
  a rule that accepts 100 and up in every field took 1.3 s an edit, 20 times running. `new` took 0.14 s.
- **Memory that once paid is kept after an edit makes it useless.** Insert a top rule that accepts
  everything over `policy(20000)`, and it still keeps 10 MB. A `rebuild` brings that to 0.
- **With many fields, a lookup is hardly faster than a scan.** 2,000 rules that each limit one of 200
  fields took 180 µs a lookup, against 218 µs.
- **A budget below 0 panics** when the `Options` is made, and isn't a failure that can be caught. A caller
  that works out a budget, or reads it from a setting, has to check it first.

## 2027-01-09, again, at 196d2dc
I found no wrong answer, lost rule or panic. I found three bugs, two in the time that edits take and one in
working memory. The first two resemble bug 2 above, but need no "all but", so check a cure against all three.

**What I tried,** from a separate program that imports the package:
- 530,000 random edits and rebuilds on 21,000 classifiers of 1 to 70 fields, with 31 million lookups against a
  scan of my own. They ran in an optimized build, one with `--no-avx512` and a `--dev` one, and 60 of the
  classifiers ran as JavaScript and as Wasm too. Every answer, budget and count of comparisons held. Each of
  51,000 rebuilds to other options gave the same rules and figures as `new`, and no edit changed a copy.
- Time and peak memory on 33 shapes of rules: building, editing, filling from empty, removing from the top
  down, and 13 budgets from 0 to 16 MiB. Also rules that each limit a few of up to 1,000 fields.
- README.md's samples, as they're written, after `stet add`. They print what they say.

### Bugs
Below, h(n) is n^7 mod 1,000,003. Ids count from 1, priorities are 0, and fields count from 0. An *edit pair*
removes a rule and inserts it unchanged, and the pairs are for rules 1, 21, 41 and so on. In *sparse(F, k)*,
there are 2,000 rules on F fields, which start as `Range.any()`. For j from 0 to k - 1, with m = 2(ki + j),
rule i then limits field h(m) mod F, by the number v = h(m + 1).

**1. On the default options, edits to plain thresholds on many fields take minutes, and under a second on 0.**
- *Input.* sparse(200, 3), where each limit is `Range(v mod 1000, Int.max_value())`. No rule has a list. Give
  them to `new`, and make 100 edit pairs.
- *Right.* Seconds at most, since the trees are no better than on a budget of 0. README.md warns of such
  rules' builds and lookups, but not of their edits. The slowest edit in its table is 12 ms.
- *Seen.* 1.7 s a pair. `change_field` is about as slow.

  | Rules | Pairs | Default budget | Budget of 0 | Worst case, default | Worst case on 0 |
  |-|-:|-:|-:|-:|-:|
  | sparse(40, 3) | 100 | 7.9 s | 0.13 s | 337,730 | 339,953 |
  | sparse(200, 3) | 100 | 168 s | 0.56 s | 1,674,351 | 1,674,384 |
  | sparse(1000, 5) | 5 | 153 s | 0.07 s | 8,271,905 | 8,269,506 |

**2. On a tight budget, every edit to rules with lists takes about as long as a whole build.**
- *Input.* 5,000 rules on one field, like a table of addresses by owner. Rule i is `:one_of` the 100 values
  2h(100i + j), for j from 0 to 99. Build them with a budget of 65,536, and make 100 edit pairs.
- *Right.* About 2 s, as both a budget of 0 and the default take. SPEC.md says that tight memory makes leaves
  longer, and README.md that only "now and then" does an edit cost a build.
- *Seen.* 89 s, or 0.45 s an edit, where `new` takes 0.48 s. The longest leaf still has all 5,000 rules.
  README.md's own policy, from bench/workloads.stet, shows it too:

  | Rules | Tight budget | 100 pairs on it | On 0 | Worst case on it | On 0 |
  |-|-:|-:|-:|-:|-:|
  | The 5,000 above | 65,536 | 89 s | 1.7 s | 262,917 | 210,008 |
  | `policy(20000)` | 65,536 | 27 s | 3.0 s | 1,205,617 | 1,250,916 |
  | `policy(2000)` | 16,384 | 2.6 s | 0.27 s | 119,246 | 119,246 |

**3. With many fields, a build on the default 16 MiB needs over a gigabyte.**
- *Input.* sparse(1000, 5), where each limit is `Range.only(v mod 2)`, as for yes-or-no features. Give them to
  `new` with the default budget and a leaf size of 8, which README.md advises for many fields.
- *Right.* README.md says that a build which tries all 16 MiB "needs 50 to 90 MB while it runs", and elsewhere
  "several times the budget". On a budget of 0, the whole program peaks at 46 MB, counting the rules.
- *Seen.* It peaks at 1,250 MB, over 70 times the budget, and takes 25 s. sparse(500, 3) peaks at 470 MB, and
  sparse(200, 3) at 180 MB. With a leaf size of 64, sparse(1000, 5) takes 45 MB.

### For the owner to decide
README.md or NOTES.md allows each of these, or nearly, but they could hurt a user.
- **Memory within the allowance can make the worst case a quarter worse.** The 5,000 rules of bug 2 spend all
  of a 2 MiB budget and state 263,045, against 210,008 on 0. NOTES.md calls that "a little above".
- **A smaller leaf size can give longer leaves.** On the default budget, `tiers(5000, 4)` has a longest leaf of
  64 and a worst case of 9,417 with a leaf size of 64, but 125 and 17,791 with a leaf size of 4.
- **A lookup can be far slower than a scan,** where README.md says "no faster". On random values from 0 to 999,
  the thresholds of bug 1 on 200 fields took 15 µs a lookup, and a plain scan of `rules()` took 1 µs.
- **Fewer rules can mean slower edits.** An edit of `shells(5000)`, whose memory pays, takes 60 ms, against
  README.md's 12 ms for 10,000 nested boxes. Inserting just the first 470 in an empty classifier took 8 s.
