# subtree
This package chooses which parts of a tree to keep, summarize or drop, for the greatest value within a budget. A child needs its parent, and a summary stands in for a whole branch. Use it to fit an outline on a page, a nested report in a prompt, or a skill tree to a player's points. The answer is exact, and comes with the budgets at which a better one becomes possible. It's written in Stet, and other languages can call it too, such as [Python](#from-python) and [JavaScript](#from-javascript).

## Trimming a tree
Make a program, and add the package to it:

```sh
stet new report tool empty
cd report
stet add PATH/TO/THIS/FOLDER local/subtree
```

You plan once for a tree, and can then trim it to any budget that the plan covers. This example fits a report into a budget of 10. Save it as src/main.stet, and run it with `stet run src/main.stet`.

```stet
import local/subtree { Node, Plan, Summary }

fn main() {
  titles = ["Report", "Findings", "Methods"]
  nodes = [
    Node { cost: 4, value: 1, summary: Summary { cost: 2, value: 3 } },
    Node { parent: 0, cost: 3, value: 6 },
    Node { parent: 0, cost: 5, value: 7, summary: Summary { cost: 1, value: 2 } },
  ]

  plan = Plan(nodes, max_budget: 20)
  for part in plan.trim(10).parts {
    note = if part.is_summary { " (summary)" } else { "" }
    Console.print("{"  ".repeat(part.depth)}{titles[part.index]}{note}")
  }

  Console.print("Budgets that matter: {plan.steps().map(step => step.budget)}")
}
```
```text
Report
  Findings
  Methods (summary)
Budgets that matter: [0, 2, 7, 8, 12]
```
For a longer example, run `stet run demo/main.stet` in this package's folder.

## The tree
A tree is a list of nodes. Your own data stays with you, and results refer to it by index.
- `parent` is the index of an earlier node. Leave it out for a root. There may be several roots, and a root may be dropped like any other node, unless a mark needs it.
- `cost` and `value` are the node's own, without its children's. A value may be negative, but a cost may not.
- `summary` is optional. It replaces the node and everything below it, and still needs the node's parent.
- `mark` is optional. It says that the node can't be cut: see [Marks](#marks).
- `is_withheld` is optional. It says that the node mustn't be seen: see [Withholding](#withholding).

## The calls
- `Plan(nodes, max_budget)` works out the answers for every budget up to `max_budget`, or for all budgets if that's left out.
- `plan.trim(budget)` gives the best trimmed tree that meets every mark and gives away nothing withheld. That has a `cost`, a `value`, its `parts` in the order of an outline, and `choices`, which says whether each node was `:kept`, `:summarized` or `:dropped`.
- `plan.least_budget()` gives the smallest cost of any such trimmed tree, which is 0 if there are no marks.
- `plan.steps()` lists the least budget, and then each budget up to `max_budget` at which the best value rises. Each comes with its value.
- `plan.next_step(budget)` gives the first of those steps above a budget, or none.

Only `Plan` and `trim` can fail, and [Refusals](#refusals) says when.

To draw the trimmed tree, list `parts` in order and indent each by its `depth`, as the example does. Siblings are in the order that they have in your list.

## Marks
A node may carry one mark, with or without a summary, and whatever its value. Every result meets every mark, even if that makes its value negative. A mark asks nothing of the node's children.

| `mark` | What every result has |
|-|-|
| `:must_be_kept` | The node itself |
| `:must_be_shown` | The node, or its own summary |
| `:must_be_covered` | The node, its own summary, or the summary of one of its ancestors |

This player has already bought Archery. Without the mark, 7 points would trade it for Magic.

```stet
import local/subtree { BudgetTooSmall, Node, Plan }

fn main() {
  skills = ["Basics", "Archery", "Magic"]
  plan = Plan([
    Node { cost: 2, value: 1 },
    Node { parent: 0, cost: 3, value: 4, mark: :must_be_kept },
    Node { parent: 0, cost: 5, value: 9 },
  ])

  for points in [4, 7, 10] {
    trimmed = plan.trim(points) catch BudgetTooSmall(error) {
      Console.print("{points} points: you need at least {error.least_budget}")
      continue
    }

    Console.print("{points} points: {trimmed.parts.map(part => skills[part.index]).join(", ")}")
  }
}
```
```text
4 points: you need at least 5
7 points: Basics, Archery
10 points: Basics, Archery, Magic
```

## Withholding
Set `is_withheld` on a node that this reader mustn't see. At every budget it's dropped, along with everything below it. Its ancestors may be kept, but are never summarized, since a summary could give it away. Every node keeps its index. Other languages have the same field, which JavaScript spells `isWithheld`.

```stet
import local/subtree { Node, Plan, Summary }

fn main() {
  plan = Plan([
    Node { cost: 2, value: 2, summary: Summary { cost: 1, value: 4 } },  // Staff
    Node { parent: 0, cost: 3, value: 9, is_withheld: true },  // Salaries
    Node { parent: 0, cost: 4, value: 5 },  // Hiring
  ])

  for budget in [1, 9] { Console.print("{budget}: {plan.trim(budget).choices}") }
}
```
```text
1: [dropped, dropped, dropped]
9: [kept, dropped, kept]
```

No mark in a withheld branch can be met, so clear the mark if this reader can do without the node. Marks elsewhere are met as usual, but `:must_be_covered` may need a larger budget, with fewer summaries to choose from.

### A misspelled field can show a secret
JavaScript and `json.decode` ignore a field that they don't know, since it may be your own data. A node whose field is misspelled is then **not withheld, and nothing tells you.** Python refuses an unknown field.

**In JavaScript and Wasm,** only `isWithheld` works, and a node with `withheld: true` is kept. TypeScript only catches that in a literal, so check the names before you plan:

```js
import { Plan } from "stet-subtree";

// Add the names of any fields of your own.
const fields = new Set(["cost", "value", "parent", "summary", "mark", "isWithheld"]);

const nodes = [{ cost: 1, value: 1, withheld: true }];
const unknown = nodes.flatMap(Object.keys).find(name => !fields.has(name));
if (unknown !== undefined) {
  console.log(`Refused: a node has no field called ${unknown}`);
} else {
  const plan = new Plan(nodes);
  try {
    console.log(plan.trim(1).choices);
  } finally {
    plan.free();
  }
}
```
```text
Refused: a node has no field called withheld
```

**In JSON that Stet reads,** only `is_withheld` works. `json.decode` skips JavaScript's `isWithheld`, and the node is kept. Read with `json.decode_strict`, which refuses any name that the type doesn't have, so put data of your own beside the nodes:

```stet
import json { Json }
import local/subtree { Node, Plan }

data Report is Json { nodes: List<Node> }

fn main() {
  text = `{"nodes":[{"cost":1,"value":1,"isWithheld":true}]}`
  report = json.decode_strict<Report>(text) catch error {
    Console.print("Refused: {error}")
    return
  }

  Console.print("{Plan(report.nodes).trim(1).choices}")
}
```
```text
Refused: "nodes[0]": line 1: isWithheld isn't allowed here. Did you mean is_withheld?
```

## Refusals
`Plan` fails with a `TreeError`. It first goes through the nodes in order, including any that are withheld or can't be afforded, and stops at the first of these *faults* that it meets:
- `:bad_parent(index)` means that the node's parent isn't an earlier node.
- `:negative_cost(index)` means that the node or its summary has a negative cost.
- `:values_too_large` means that the positive values add up to more than an Int holds. Each node counts once, at the greater of its own value and its summary's.

A tree with no fault can still be refused because of its marks, with the first of these that applies:
1. `:values_too_negative` means that the negative values of the marked nodes and their ancestors add up to less than an Int holds. Each node counts once, at the lesser of its own value and its summary's.
2. `:marked_but_withheld(index)` names the first marked node that's withheld, or is below one that is.
3. `:least_budget_too_large` means that the least budget is more than an Int holds.
4. `:max_budget_too_small(max_budget, least_budget)` means that the least budget is above `max_budget`.

`trim` fails with `BeyondPlan` for a budget above `max_budget`, and with `BudgetTooSmall` for one below the least budget.

A budget can't be negative. That's checked at run time as a mistake of the caller's, so test one that comes from outside with `Budget.of(number)`.

## From Python
`stet build --lib python -o dist/python` writes a wheel to install.
```python
from stet_subtree import Mark, Node, Plan

plan = Plan([Node(cost=4, value=1), Node(parent=0, cost=3, value=6)])
print(plan.trim(10).value)  # 7

plan = Plan([Node(cost=4, value=1), Node(parent=0, cost=2, value=-3, mark=Mark.must_be_kept)])
print(plan.least_budget())  # 6

plan = Plan([Node(cost=4, value=1), Node(parent=0, cost=3, value=6, is_withheld=True)])
print(plan.trim(10).value)  # 1
```
A failure is raised as a `TreeError`, whose `name` says which it is, a `BeyondPlan` or a `BudgetTooSmall`. Budgets are its attributes, as in `error.least_budget`.

## From JavaScript
`stet build --lib wasm -o dist/wasm` writes a package to install with `npm install ./dist/wasm`. `--lib js` gives the same calls in plain JavaScript, which is slower. Names are in camelCase.

**In Wasm, free each plan when you're done with it.** Its memory is never collected while a loop is running, so without `free`, this one aborts at about 4,000 MB. With it, it takes about 60 MB. The plain build doesn't need `free`, but accepts it.

```js
import { Plan } from "stet-subtree";

const chain = Array.from({ length: 10_000 }, (_, index) => (
  { parent: index === 0 ? null : index - 1, cost: 1, value: 1 }
));

let total = 0;
for (let round = 0; round < 5000; round++) {
  const plan = new Plan(chain, 10);
  try {
    total += plan.trim(10).value;
  } finally {
    plan.free();
  }
}

console.log(total);
```
```text
50000
```

A plan has to be freed in C too, and so in Go, by `subtree_drop_Plan`. So does each trimmed tree there, by `subtree_drop_Trimmed`. Stet, Python and Rust free both for you.

## Time and memory
Planning does nearly all of the work, so that trimming is fast. It makes a table for each node, from the leaves upward, with a step for each budget at which the best value rises. A tree may be of any depth.

A node's table only covers the budget that's *to spare* for it, which is what's left of `max_budget` once its ancestors are kept and the marks are met as cheaply as they can be. So at worst, planning takes time in proportion to the number of nodes times the budget to spare. Budget that has to go on ancestors or marks adds no time or memory, whatever the order of siblings.

Few tables are held at once, but a plan keeps every node's best choices. Those take 9 bytes for each budget at which the choice changes, or about 2 bits for each unit of budget to spare if that's less.

### Keeping a plan cheap
- **Give the smallest `max_budget` that you need.** With large, irregular costs and values and no `max_budget`, a table can double with each node, so that 24 nodes take 700 MB. Even a plan with few steps can be slow, since a table may be large and never be the best choice. With a `max_budget` of 100,000, 10,000 sections take 5 s even if their root's summary beats them all.
- **Count costs in the coarsest unit that you can.** With a `max_budget` of 10,000, a tree of 10,000 nodes whose choices all flip at every step takes 32 MB. With its costs and `max_budget` 1,000 times as large, it takes 900 MB.
- **Set limits if the tree or the budget comes from outside,** since planning has none of its own on time or memory. Cap `max_budget`, or plan inside `tasks.isolated` with limits. In Python, `with stet_subtree.limits(memory=64 << 20):` makes a call that needs more raise `TooLarge`.

### Measured times
Unless another language is named, times and memory on this page are for a native Stet program, made by `stet build` and run on one core of an AMD EPYC server. Each row here is for the slowest of the five shapes of random tree that bench/main.stet times.

| Nodes | `max_budget` | Planning | Memory |
|-:|-:|-:|-:|
| 1,000 | 10,000 | 0.1 s | 2 MB |
| 10,000 | 10,000 | 1.1 s | 6 MB |
| 10,000 | 100,000 | 10 s | 31 MB |
| 1,000,000 | 1,000 | 11 s | 240 MB |

**Other languages can be much slower.** Plain JavaScript plans about 7 times as slowly, and a large `trim` can take 70 times as long where its result has to be copied out. These times are for planning a million nodes with a `max_budget` of 1,000, and for a `trim` that keeps a million nodes, on the same machine.

| Called from | Planning | `trim` |
|-|-:|-:|
| Stet or C | 11 s | 10 to 40 ms |
| Python 3 | 12 s | 0.7 s |
| Wasm, in Node 20 | 37 s | 0.1 to 0.7 s |
| Plain JavaScript, in Node 20 | 71 s | 0.5 s |

Planning a million nodes took about twice the memory from Python and Wasm, and five times in plain JavaScript, counting the caller's nodes. Machines and engines differ, so time your own trees.

## What's proved
These hold for every tree, and every budget that a plan covers. A trimming is called *acceptable* here if it keeps the first four rules.
- Every result meets every mark.
- A withheld node is dropped, and so is everything below it. None of its ancestors is summarized.
- A node is only kept or summarized if its parent is kept.
- A summary never appears along with anything that it replaces.
- The cost never exceeds the budget, and the stated cost and value are the real totals.
- No other acceptable trimming within the budget is worth more, and no cheaper one is worth as much. Exact ties are settled as NOTES.md says.
- A larger budget never gives a lower value.
- The least budget is the cost of the cheapest acceptable trimming. Without marks, it's 0.
- The steps start at the least budget. The rest are exactly the budgets up to `max_budget` at which the value rises, and trimming to one gives its value. `next_step` gives the first step above a budget.
- A result is the same from one step until the next, and doesn't depend on `max_budget`.
- `parts` has each kept or summarized node once, and nothing else.
- A part's `depth` is the number of its node's ancestors. Listed in order and indented by `depth`, every part is under its own parent. Siblings stay in their given order, and so do roots.
- `Plan` and `trim` fail in just the cases listed in [Refusals](#refusals). A budget is only called too small if nothing within it is acceptable.
- A `TreeError` names the tree's first fault or, if it has none, the first of the other four refusals that applies. Each budget that a failure gives is right.
- All five calls always end, and never panic or overflow, given enough memory.

Three bounds on memory are proved too. They count tables and entries, and not bytes:
- From one node to the next, planning holds at most log2(nodes + 1) + 1 tables, which is 20 for a million nodes.
- A node's table has at most `spare + 1` steps, where `spare` is `max_budget` less the cost of the cheapest acceptable trimming that keeps the node's ancestors, or 0 if none fits.
- A plan keeps each node's choices in at most `spare / 32 + 1` entries, however often they change.

The claims are in subtree.stet and proved.stet, in the terms of core/rules.stet and core/trimming.stet. The bounds on memory are invariants of `solve`, in core/search.stet.

## What's only tested
- Time, and memory in bytes, are only tested. Large trees of many shapes are planned under limits on both.
- Passing values to and from another language is tested for Python. For JavaScript and Wasm only this page's examples are tested, and for Rust and C nothing is.
- The wording of errors is only tested, and so is the rule that a plan with no `max_budget` covers every budget.

As a check on the claims themselves, the tests also compare results with a slow model that tries every way to trim a small tree. To run the proofs and then the tests, use `stet prove --thorough` and `stet test --thorough --scripts`.

## What isn't promised
- Nothing in the package catches [a misspelled field](#a-misspelled-field-can-show-a-secret).
- Withholding keeps a branch out of a result, but doesn't hide that it's there. `choices` has an entry for each of its nodes, and its size can decide a tie.
- JavaScript throws `AnswerLost` for an answer with a number of 2^53 or more.
