# Notes

## Open questions about the spec
- How much must cuts speed up lookups to be worth slower edits, if they don't lower the worst case? For
  now, those that make many copies are dropped unless they halve a lookup's comparisons. So 5,000 lists
  of addresses on 2 MiB lose cuts that took a third off. On 3 MB they keep cuts that take off more than
  half, and their edits take about ten times as long as on a budget of 0.

## Rules that must always hold
1. A lookup gives me the same rule as a scan in priority order would, by the values that I listed, on
   any budget, and before and after any edits.
2. No lookup takes more comparisons than the worst case that the classifier states at the time,
   counting those in lists.
3. The trees never keep more memory than my budget.
4. None of my rules is lost. A tight budget only makes leaves longer, and a hidden rule comes back
   when I remove the one that hid it.
5. An edit that's refused changes nothing.
6. Each rule keeps the values that I last gave it, and its priority and its place among its ties.
7. No call on valid input panics or runs forever.
8. A new or rebuilt classifier keeps more than its allowance only if that takes at least a quarter off
   my worst case. README.md says what the allowance is. The same goes whenever an edit cuts the trees
   afresh, and a change is judged with its rule in.
9. Holding memory back changes no answer and loses no rule, and the stated worst case and my budget
   still hold.
10. Lists never multiply: a classifier keeps no more than a plain list of the rules, my budget, and
    the small amounts of its own that README.md gives.
11. After I change a field, it accepts just the new values, and the rule's other fields accept what they
    did before.
12. The very next lookup after a change goes by the new values, on any budget.
13. My programs that use the package still work without an edit.

## Other rules that a user would notice
- The higher priority wins, and on a tie, the rule that was given or inserted first. Changing a field
  doesn't move a rule behind its ties, as removing and inserting it would.
- A change looks at the id, then the field's number, and then the values. So an unknown id gives none
  whatever else is wrong, and bad values for a missing field are refused for the field.
- `Problem` gains no case, since that would stop a caller's complete `match` from compiling. A change to
  a missing field has a failure of its own.
- A rule gives either `ranges` or `fields`. One that gives both is refused as a `wrong_field_count`.
- The time and working memory of a build or an edit go by the sum of a rule's list lengths, and never
  by their product. So a cell isn't cut, whatever the budget, if most of its rules still have gaps in
  it and are already in over four pieces for each range of their lists.
- The budget covers what the trees add to a plain list of the rules. It leaves out the rules
  themselves, the spare room in their lists, and working memory. So a budget of 0 gives a scan with no
  cuts, a build may need several times the budget while it runs, and an insert may double those lists.
- A comparison is one test of two numbers: an input's value against a cut or against one end of a
  range, or one rule's place in priority order against another's, as in finding its lists. Each lane of
  a vector counts, even one whose result is thrown away. The prices and the sizes of items are read
  from the code by hand.
- The leaf size is the most that a leaf should hold, so a shorter leaf is fine. A cell that has to be
  cut is cut into parts of about 28 rules or fewer, where it can be.
- A rule may have up to 2^24 fields, which keeps the worst case within an Int. There's no lower limit,
  though one rule of that many takes 256 MiB, and 10 GB to build.
- A rule is only discarded as hidden when a single earlier rule covers it: within a cell, one of the
  same tree, or everywhere, one of the 64 broadest before it. At most 256 rules get to hide others
  everywhere. One that's covered by several rules together may still take up room. Within a cell,
  a rule is only compared with the first four whose boxes are around it, and a list that has over 64
  ranges there is only hidden if the values between them are too.
- A field gets a tree for even one rule, if the last tree would otherwise have to be cut along many
  fields. That saves memory, but every lookup visits every tree.
- Once the budget has left some leaf too long, another is only cut if a cut in two would fit even
  with no rule hidden. So a little of the budget may go unspent. The same goes for an edit that reaches
  a leaf which was too long already.
- With no room for sketches, leaves are cut to 8 rules or fewer, whatever the leaf size.
- A leaf that an edit brings to 33 rules is cut if that copies few rules, even within the leaf size.
- An edit regrows only the leaves that its rule reaches. All the trees are cut afresh, within that
  call, if the edit doesn't fit the budget, or twice the allowance where that's the bound, if the worst
  case has grown by more than half since they were cut (or has doubled, if cuts were dropped), if the leaves hold over twice as many entries
  as then and over two for each rule, if the edits since then outnumber half the rules, or if a removal
  uncovers more than 64 rules that were in no tree.
- For all of that, a change counts as a removal and an insert. If memory comes to pay while the rule is
  out, it's judged again with the rule in, and the trees are cut afresh once more if it doesn't pay
  then. Later changes that call for new trees cut them just once, with the rule in, until that memory
  would pay or another kind of edit cuts afresh.
- A rule with a huge end makes every rule's ends take more bytes, which can put the sketches on the
  budget. Once it's removed, that lasts until the trees are next cut afresh.
- The worst case prices every try by the rule whose lists cost the most. Once that rule is removed, its
  price lasts until the trees are next cut afresh, or no list is left.
- A new classifier, or a `rebuild`, may spend the whole budget on cuts if that pays. An edit leaves an
  eighth of it for the copies that later edits make.
- Whether memory pays is judged by the trees that the budget gives, and no size in between is tried. If
  they don't pay, the rules are cut as for a budget of their allowance. That can state a worst case a
  little above a budget of 0's, as any small budget can.
- That verdict stands until the trees are next cut afresh, whatever edits do to their size or their
  worst case. Meanwhile, edits cut trees that were held back only up to seven eighths of the allowance.
  Trees that needed no more than the allowance are still cut to the leaf size.
- Cuts are judged each time that the trees are cut afresh, and a tree that reaches the leaf size always
  keeps its own. If the trees don't take a quarter off the worst case, all the others lose theirs.
  If they do, just those lose them whose longest leaf still has over seven eighths of their rules.
- But no cuts are dropped if that would slow the usual lookup, going by the comparisons for one input in
  each of 128 rules. They have to take an eighth off those, or half if they multiply the leaves' entries
  by more than eight. Nor are they if the other trees' memory would then stop paying.
- Once cuts have been dropped, edits don't cut any tree that has none, until all are next cut afresh.
- The first edit that leaves a leaf too long, where none was, cuts all the trees afresh if some cuts
  might then be dropped.
