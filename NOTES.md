# Notes

## Open questions about the spec
None.

## Rules that must always hold
A trimming is *acceptable* if it keeps the first three rules.

1. Nothing is kept or summarized unless its parent is kept, so a summary never appears along with anything that it replaces.
2. What I get meets every mark.
3. What I get has no withheld node, nothing below one, and no summary that stands in for one, which is its own or an ancestor's.
4. What I get never costs more than my budget, and its stated cost and value are its real ones.
5. No acceptable trimming within my budget is worth more than what I get, so a larger budget never gives me a lower value.
6. I'm told that a budget is too small only when nothing within it is acceptable, and the least budget that I'm given is enough.
7. The budgets that are listed are the least budget, and then exactly those at which a better result becomes possible.
8. If I list the parts in order and indent each by its depth, every node is under its own parent, and siblings are in the order that I gave.
9. Planning holds about log2(nodes) tables at most, whatever the tree's shape and marks, and whatever is withheld.
10. The time and memory that planning spends on a node are bounded by the budget that's to spare for it. Budget that has to go on its ancestors, or on marks elsewhere, adds nothing, whatever the order of siblings. A plan keeps about two bits at most for each node and each unit to spare, however often the best choices change.

## Other rules
- Between results of the same value and cost, keeping beats summarizing, which beats dropping, at the first node where they differ. For this, nodes count in the order of an outline, but with the largest branch among siblings last. That's the one with the most nodes, counting those in withheld branches, or the last of them if several have as many.
- A node that costs nothing and is worth nothing is never dropped if its parent is kept and it isn't withheld, though it may be summarized.
- A summary that isn't cheaper than its branch is accepted, and only used where it gives the best result.
- Trimming has to be fast, even at a price in memory.
- If a tree has several faults, the error is for the first that's met, going through the nodes in order. If that node has several, it may be any of them.
