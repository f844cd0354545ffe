# Notes

## Open questions about the spec
None.

## Rules that must always hold
1. Nothing is kept or summarized unless its parent is kept.
2. A summary never appears along with anything that it replaces.
3. What I get never costs more than my budget, and its stated cost and value are its real ones.
4. What I get meets every mark, and no other trimming that meets them and rule 11 within my budget is worth more.
5. A larger budget never gives me a lower value.
6. The budgets that are listed are the least budget, and then exactly those at which a better result becomes possible.
7. If I list the parts in order and indent each by its depth, every node is under its own parent, and siblings are in the order that I gave.
8. Planning never holds a table for each node. It holds about log2(nodes) of them at most, whatever the tree's shape and marks, and whatever is withheld.
9. A plan keeps about two bits at most for each node and each unit of budget that's to spare for it, however often the best choices change.
10. I'm told that a budget is too small only when nothing within it meets the marks and rule 11, and the least budget that I'm given is enough.
11. No result has a withheld node, anything below it, or a summary that stands in for it, which is its own or an ancestor's.
12. Budget that has to go on a node's ancestors, or on meeting marks elsewhere in the tree, adds nothing to the time or memory that planning spends on that node, whatever the order of siblings.

## Other rules
- Between results of the same value and cost, keeping beats summarizing, which beats dropping, at the first node where they differ. For this, nodes count in the order of an outline, but with the largest branch among siblings last.
- The largest branch is the one with the most nodes, or the last of those if several have as many. Withheld nodes, and those below them, count too.
- A node that costs nothing and is worth nothing is never dropped if its parent is kept and it isn't withheld, though it may be summarized.
- A summary that isn't cheaper than its branch is accepted, and only used where it gives the best result.
- A result doesn't depend on the plan's `max_budget`, and is the same from one step until the next.
- Trimming stays fast, even at a price in memory.
- If a tree has several faults, the error is for the first that's met, going through the nodes in order. If that node has several, it may be any of them. Refusals that come from marks are only given for a tree with no such fault: first the one for negative values, then the one for a mark in a withheld branch, and then those for the least budget.
