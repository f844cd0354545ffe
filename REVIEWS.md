# Reviews

## 2027-01-07, at commit 2e56f18
I found no wrong answer, and one bug in speed.

### What I tried
- About a million random trees of up to 8 nodes, from Python, against a separate model that tries every trimming. They mixed marks, withheld nodes, many ties and numbers at an Int's limits. Steps, choices, parts and the kind of refusal all agreed.
- 300 marked trees of 200 nodes, against the same tree reordered, with costs 1,000 times as large and the withheld branches taken out by hand. The steps agreed.
- Odd arguments from Python and JavaScript, eight threads on one plan, a million-node chain from JavaScript, and README.md's withholding example from Rust and C.
- README.md's three Stet examples in a new project, and its table of times and memory. Both are right.
- Changing only the order of siblings, and comparing times.

### Bug: planning takes minutes if the required nodes come before the optional ones
**Input.** A report has 20,000 sections that must be kept, and then 20,000 optional ones. The budget leaves 100 to spare.
```python
from stet_subtree import Mark, Node, Plan

def sections(mark):
    return [Node(parent=0, cost=1 + i * 37 % 100, value=1 + i * 7919 % 1000, mark=mark)
            for i in range(20_000)]

root, required, optional = [Node(cost=1, value=1)], sections(Mark.must_be_kept), sections(None)
Plan(root + optional + required, 1_010_101)  # 0.03 s, 30 MB
Plan(root + required + optional, 1_010_101)  # 121 s, 341 MB
```
**Right answer.** 101 steps, from the least budget of 1,010,001 to 1,010,101, in well under a second for either order. It's the same tree with its siblings swapped, and required parts often come first. The comment on `Plan.new` says that time grows with the nodes times the steps, and the caller has already given a tight `max_budget`, as README.md advises.

**What it did.** Both orders gave the same steps, but the second took over 4,000 times as long. With 5,000 sections of each kind and 100 to spare, it's 7.7 s against 0.007 s. That's within README.md's worst case of `max_budget + 1` entries in a table, but nothing warns that the order matters.

Memory can go the same way. Take one root of cost 10^9 that must be kept, 26 roots whose cost and value are 1, 2, 4 and so on, and a `max_budget` of 10^9 + 100. The plan has 101 steps. It takes 2,270 MB if the marked root is first, and 15 MB if it's last.

### For the owner to decide
- **JavaScript ignores a misspelled field, so a secret can be shown.** `new Plan([{ cost: 1, value: 1, withheld: true }]).trim(1)` keeps the node, and so does `iswithheld`. `is_withheld` is refused, and Python refuses `withheld`. Stet's JavaScript binding ignores extra properties by design.
- **JavaScript can't be given a number of 2^53 or more.** With roots of (cost, value) (2^53 - 1, 1) and (2, 2), planning succeeds and `steps()` throws `AnswerLost`. A caller who uses `Number.MAX_SAFE_INTEGER` as a huge cost, with no `maxBudget`, can meet this.
- **A reader can sometimes tell that something is withheld.** Of two roots of cost 1 and value 1, a budget of 1 keeps the first. Give the first a withheld child, and it keeps the second. The ticket asks for this (case 6). `choices` also has an entry for each withheld node.
- **A mark in a withheld branch refuses the whole tree,** as NOTES.md's open question says. So a reader who mustn't see one required section gets no report until the caller clears that mark.
- **Planning has no limit on memory,** which an earlier ticket settled. README.md's tree of 10,000 nodes whose choices flip took 911 MB, as it says.

## 2027-01-07, at commit 0ed3be9
The code is the same as in the review above, so I looked where that didn't. I found no wrong answer, and one more bug in speed.

### What I tried
- 4,000 random trees of 9 to 120 nodes, from Python, against a separate model that also settles ties. They mixed marks, withheld nodes, and units of cost from 1 to 2^48. I trimmed at each step and just below the next, 1.6 million times in all. Steps, choices, parts, `next_step` and refusals all agreed.
- The same trees from Go, and the 2,840 with small enough numbers from JavaScript and Wasm, at up to six budgets each. All agreed.
- Changing the nodes and the returned steps after planning, in Go and JavaScript. The plan's answers didn't change.
- Stopping a plan by a limit on memory (Stet, Python and Wasm), on time (Stet and Python) and by Ctrl-C (Python). Each stopped promptly, and later calls worked. Memory didn't build up over 200 such stops in Python.
- From Python: forking, pickling each failure, a generator of nodes that fails partway, and closing a plan while another thread trims it.
- Changing only a parent's cost or `max_budget`, and comparing times.

### Bug: planning takes minutes over a branch that can't fit in the budget
**Input.** A chapter costs more than `max_budget`, so only its summary can appear, and none of its 40,000 sections can. Nothing is marked or withheld.
```python
from stet_subtree import Node, Plan, Summary

top = [Node(cost=1, value=1), Node(parent=0, cost=2_000_000, value=1, summary=Summary(50, 5))]
sections = [Node(parent=1, cost=1 + i * 37 % 100, value=1 + i * 7919 % 1000) for i in range(40_000)]
Plan(top + sections, 100)        # 0.04 s, 29 MB
Plan(top + sections, 100_000)    # 24 s, 93 MB
Plan(top + sections, 1_000_000)  # 183 s, 832 MB
```
**Right answer.** The three steps 0:0, 1:1 and 51:6, in well under a second for each call. The comment on `Plan.new` says that time grows with the nodes times the steps, and all three plans have the same nodes and steps. A user could have this tree: TICKET.md mentions giving a node a huge cost to keep it out, and that's the way to allow only its summary, which withholding rules out.

**What it did.** It gave the right steps, in the times above. With 26 children whose cost and value are 1, 2, 4 and so on, under a root of cost 10^10, a `max_budget` of 10^9 takes 2,270 MB to give the one step 0:0.

A parent that only just fits is as slow. With the first 20,000 of those sections under a root of cost 999,900, a `max_budget` of 1,000,000 takes 59 s. With 999,900 taken off both numbers, it takes 0.02 s.

Like the first review's bug, this is within README.md's worst case of `max_budget + 1` entries in a table. But it needs no marks, so try a cure on both.

### For the owner to decide
- **In Wasm, a long loop of plans runs out of memory unless each is freed.** Calling `new Plan(nodes, 10).trim(10)` again and again on a chain of 10,000 nodes throws `Aborted` after 2,084 plans, at 3,900 MB. If each is disposed of, 5,000 plans take 62 MB. The loop also finishes if it waits on a timer between plans, or uses the plain JavaScript build. README.md doesn't mention freeing a plan.
- **Python can't catch three refusals by their names.** `except TreeError.values_too_large:` raises a `TypeError`, since that isn't a class, as `TreeError.negative_cost` is. `values_too_negative` and `least_budget_too_large` are declared the same way. README.md's way works, which is to catch `TreeError` and read its `name`.
- **A misspelled field can show a secret to a Stet caller too.** `json.decode` skips names that it doesn't know, so a node with JavaScript's spelling, `{"cost":1,"value":1,"isWithheld":true}`, is kept. That happens in the caller's code, but README.md could advise `json.decode_strict`.
- **README.md's times don't hold in every language.** For a random tree of a million nodes and a `max_budget` of 1,000, where it says 9 s, I measured about 15 s in Wasm, 18 s in Go and 70 s in JavaScript. A `trim` that keeps a million nodes takes 0.7 s from Python, where it says 20 ms.
