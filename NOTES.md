# Notes
README.md explains most of the terms here. A *cell* is one of the parts that cuts make, and an *entry*
is one copy of a rule in a leaf.

## Rules that must always hold
1. A lookup gives me the same rule as a scan in priority order would, by the values that I last gave.
   That holds on any budget, whether or not memory was held back, and from the very next lookup after
   an edit.
2. No lookup takes more comparisons than the worst case that the classifier states at the time,
   counting those in lists.
3. The trees never keep more memory than my budget, and lists never multiply. A classifier keeps no
   more than a plain list of the rules, my budget, and the small amounts of its own that README.md gives.
4. None of my rules is lost. A tight budget, or memory that's held back, only makes leaves longer, and
   a hidden rule comes back when I remove the one that hid it.
5. An edit that's refused changes nothing.
6. Each field of a rule accepts just the values that I last gave it, so a change leaves the rule's other
   fields alone. The rule keeps its priority and its place among its ties.
7. No call on valid input panics or runs forever.
8. A new or rebuilt classifier keeps more than its allowance only if that takes at least a quarter off
   my worst case. The same goes whenever an edit cuts the trees afresh, and a change is judged with its
   rule in.

## Other rules that a user would notice
### Refusals and limits
- `new` refuses the first bad rule in the order given. A rule is checked for its number of fields, then
  for an empty range from field 0 up, and last for a repeated id. One that gives both `ranges` and
  `fields` is refused as a `wrong_field_count`.
- A change looks at the id, then the field's number, and then the values. So an unknown id gives none
  whatever else is wrong, and bad values for a missing field are refused for the field.
- A rule may have all of 2^24 fields, though one such rule takes 256 MiB, and 10 GB to build.

### Trees and leaves
- A field gets a tree for even one rule, if the last tree would otherwise have to be cut along many
  fields. That saves memory, but every lookup visits every tree.
- A leaf may be shorter than the leaf size. A cell that has to be cut is cut into parts of about 28
  rules or fewer, where it can be. With no room for sketches, leaves are cut to 8 rules or fewer. A leaf
  that an edit brings to 33 rules is cut if that copies few rules.
- A rule is only discarded as hidden when a single earlier rule covers it: within a cell, one of the
  same tree, or everywhere, one of the 64 broadest before it. At most 256 rules get to hide others
  everywhere. One that's covered by several rules together may still take up room. Within a cell,
  a rule is only compared with the first four whose boxes are around it, and a list that has over 64
  ranges there is only hidden if the values between them are too.
- The time and working memory of a build or an edit go by the sum of a rule's list lengths, and never
  by their product. So a cell isn't cut, whatever the budget, if most of its rules still have gaps in
  it and are already in over four pieces for each range of their lists.

### Memory
- A new classifier, or a `rebuild`, may spend the whole budget on cuts if that pays. An edit leaves an
  eighth of it for the copies that later edits make.
- Once the budget has left some leaf too long, another is only cut if a cut in two would fit even
  with no rule hidden. So a little of the budget may go unspent. The same goes for an edit that reaches
  a leaf which was too long already.
- Whether memory pays is judged by the trees that the budget gives, and no size in between is tried.
  That verdict stands until the trees are next cut afresh. Meanwhile, edits cut trees that were held
  back only up to seven eighths of the allowance, and still cut to the leaf size those that needed no
  more than the allowance.
- A small budget, or memory that's held back, can give a higher worst case than a budget of 0 does. It's
  a quarter above for 5,000 lists of 100 addresses on 2 MiB.
- A removed rule's costs can last until the trees are next cut afresh. One with a huge end makes every
  rule's ends take more bytes, which can put the sketches on the budget. One whose lists cost the most
  still sets the price of a try in the worst case, unless no list is left.

### Dropped cuts
- Cuts are judged each time that the trees are cut afresh, and a tree that reaches the leaf size always
  keeps its own. If the trees don't take a quarter off the worst case, all the others lose theirs.
  If they do, just those lose them whose longest leaf still has over seven eighths of their rules.
- But no cuts are dropped if that would slow the usual lookup, going by the comparisons for one input in
  each of 128 rules. They have to take an eighth off those, or half if they multiply the leaves' entries
  by more than eight. Nor are they if the other trees' memory would then stop paying.
- Once cuts have been dropped, edits don't cut any tree that has none, so its leaf may grow until all
  are next cut afresh.

### When an edit cuts all the trees afresh
- An edit regrows only the leaves that its rule reaches, unless one of these is so:
  - It doesn't fit the budget, or twice the allowance where that's the bound.
  - It's a removal that uncovers more than 64 rules that were in no tree.
  - The worst case has grown by more than half since the trees were cut, or has more than doubled if
    cuts were dropped.
  - The leaves hold over twice as many entries as then, and over two for each rule.
  - The edits since then outnumber half the rules.
  - It's the first to leave a leaf too long, where none was, and some cuts might then be dropped.
- For all of that, a change counts as a removal and an insert. If memory comes to pay while the rule is
  out, it's judged again with the rule in, and the trees are cut afresh once more if it doesn't pay
  then. Later changes that call for new trees cut them just once, with the rule in, until that memory
  would pay or another kind of edit cuts afresh.
