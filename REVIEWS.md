# Reviews

## 2027-01-07, at commit 2e56f18
I found no wrong answer, and one bug in speed.

### What I tried
- About a million random trees of up to 8 nodes, from Python, against a separate model that tries every trimming. They mixed marks, withheld nodes, many ties and numbers at an Int's limits. Steps, choices, parts and the kind of refusal all agreed.
- 300 marked trees of 200 nodes, against the same tree reordered, with costs 1,000 times as large and the withheld branches taken out by hand. The steps agreed.
- Odd arguments from Python and JavaScript, eight threads on one plan, a million-node chain from JavaScript, and README.md's withholding example from Rust and C.
- README.md's three Stet examples in a new project, and its table of times and memory. Both are right.
- Changing only the order of siblings, and comparing times.

### Bug: planning takes minutes if the required nodes come before the optional ones
**Input.** A report has 20,000 sections that must be kept, and then 20,000 optional ones. The budget leaves 100 to spare.
```python
from stet_subtree import Mark, Node, Plan

def sections(mark):
    return [Node(parent=0, cost=1 + i * 37 % 100, value=1 + i * 7919 % 1000, mark=mark)
            for i in range(20_000)]

root, required, optional = [Node(cost=1, value=1)], sections(Mark.must_be_kept), sections(None)
Plan(root + optional + required, 1_010_101)  # 0.03 s, 30 MB
Plan(root + required + optional, 1_010_101)  # 121 s, 341 MB
```
**Right answer.** 101 steps, from the least budget of 1,010,001 to 1,010,101, in well under a second for either order. It's the same tree with its siblings swapped, and required parts often come first. The comment on `Plan.new` says that time grows with the nodes times the steps, and the caller has already given a tight `max_budget`, as README.md advises.

**What it did.** Both orders gave the same steps, but the second took over 4,000 times as long. With 5,000 sections of each kind and 100 to spare, it's 7.7 s against 0.007 s. That's within README.md's worst case of `max_budget + 1` entries in a table, but nothing warns that the order matters.

Memory can go the same way. Take one root of cost 10^9 that must be kept, 26 roots whose cost and value are 1, 2, 4 and so on, and a `max_budget` of 10^9 + 100. The plan has 101 steps. It takes 2,270 MB if the marked root is first, and 15 MB if it's last.

### For the owner to decide
- **JavaScript ignores a misspelled field, so a secret can be shown.** `new Plan([{ cost: 1, value: 1, withheld: true }]).trim(1)` keeps the node, and so does `iswithheld`. `is_withheld` is refused, and Python refuses `withheld`. Stet's JavaScript binding ignores extra properties by design.
- **JavaScript can't be given a number of 2^53 or more.** With roots of (cost, value) (2^53 - 1, 1) and (2, 2), planning succeeds and `steps()` throws `AnswerLost`. A caller who uses `Number.MAX_SAFE_INTEGER` as a huge cost, with no `maxBudget`, can meet this.
- **A reader can sometimes tell that something is withheld.** Of two roots of cost 1 and value 1, a budget of 1 keeps the first. Give the first a withheld child, and it keeps the second. The ticket asks for this (case 6). `choices` also has an entry for each withheld node.
- **A mark in a withheld branch refuses the whole tree,** as NOTES.md's open question says. So a reader who mustn't see one required section gets no report until the caller clears that mark.
- **Planning has no limit on memory,** which an earlier ticket settled. README.md's tree of 10,000 nodes whose choices flip took 911 MB, as it says.
