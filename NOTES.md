# Notes

## Open questions about the spec
- Should `Plan` refuse a tree that's too costly to plan exactly? It doesn't, so the caller can run out of memory. With costs and values of up to a billion and no `max_budget`, 24 nodes take 700 MB, and each further one can double that. It could instead require `max_budget`, or take a limit on steps and fail above it.
- Must `trim` stay fast at any price in memory? It does, as a plan stores every node's choices. If they flip at every step and costs are multiples of 32 or more, 10,000 nodes with 10,000 steps take 900 MB. Working them out again would save most of that, but make each `trim` about as slow as planning.
- Does a summary replace its own node, or only what's below it? "Entire branches" is read as the node and all of its descendants.
- Should a summary that isn't cheaper than its branch be refused? It's accepted, since it does no harm: it's only used where it gives the best result.
- May a value be negative? It may, as for a prerequisite with a drawback. A cost or a budget may not.
- Must the root be kept? No. If nothing worth having fits, the trimmed tree is empty.

## Rules that must always hold
1. Nothing is kept or summarized unless its parent is kept.
2. A summary never appears along with anything that it replaces.
3. What I get never costs more than my budget, and its stated cost and value are its real ones.
4. No other way of trimming the tree within my budget is worth more.
5. A larger budget never gives me a lower value.
6. The budgets that are listed are exactly those at which a better result becomes possible.
7. If I list the parts in order and indent each by its depth, every node is under its own parent, and siblings are in the order that I gave.
8. Planning never holds a table for each node. It holds about log2(nodes) of them at most, whatever the tree's shape.
9. A plan keeps about two bits at most for each node and budget, however often the best choices change.

## Other rules
- Between results of the same value and cost, keeping beats summarizing, which beats dropping, at the first node where they differ. For this, nodes count in the order of an outline, but with the largest branch among siblings last.
- The largest branch is the one with the most nodes, or the last of those if several have as many.
- A node that costs nothing and is worth nothing is never dropped if its parent is kept, though it may be summarized.
- A result doesn't depend on the plan's `max_budget`, and is the same from one step until the next.
- If a tree has several faults, the error is for the first that's met, going through the nodes in order. If that node has several, it may be any of them.
