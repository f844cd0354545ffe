import random
import unittest

from stet_subtree import (
    BeyondPlan, BudgetTooSmall, Choice, Mark, Node, Plan, Step, Summary, TreeError,
)

LARGEST, SMALLEST = 2**63 - 1, -(2**63)

SKILLS = [
    Node(cost=2, value=1),
    Node(parent=0, cost=3, value=4, mark=Mark.must_be_kept),
    Node(parent=0, cost=5, value=9),
]


def extreme_node(rng, index):
    costs = [0, 1, 2, LARGEST // 2, LARGEST - 1, LARGEST]
    values = [-2, -1, 0, 1, 2, SMALLEST, SMALLEST + 1, SMALLEST // 2, LARGEST // 5]
    return Node(
        cost=rng.choice(costs),
        value=rng.choice(values),
        parent=rng.choice([None, *range(index)]),
        summary=rng.choice([None, Summary(cost=rng.choice(costs), value=rng.choice(values))]),
        mark=rng.choice([None, None, None, *Mark]),
    )


def children(nodes, parent):
    return [index for index, node in enumerate(nodes) if node.parent == parent]


def marks_below(nodes, parent):
    found = set()
    for index in children(nodes, parent):
        found |= {nodes[index].mark} | marks_below(nodes, index)
    return found - {None}


def totals(nodes, parent=None):
    """The cost and value of each way to trim what's below a kept node, and meet its marks."""
    found = {(0, 0)}
    for index in children(nodes, parent):
        node, below = nodes[index], marks_below(nodes, index)
        ways = {(node.cost + cost, node.value + value) for cost, value in totals(nodes, index)}
        if node.summary and node.mark != Mark.must_be_kept and below <= {Mark.must_be_covered}:
            ways.add((node.summary.cost, node.summary.value))
        if node.mark is None and not below:
            ways.add((0, 0))
        found = {(a[0] + b[0], a[1] + b[1]) for a in found for b in ways}
    return found


def exact_answer(nodes):
    """A tree's steps, or its refusal. Python's numbers have no limit, so nothing overflows."""
    negative = sum(
        min(0, node.value, node.summary.value if node.summary else 0)
        for index, node in enumerate(nodes)
        if node.mark is not None or marks_below(nodes, index)
    )
    if negative < SMALLEST:
        return "values_too_negative"

    steps = []
    for cost, value in sorted(totals(nodes), key=lambda way: (way[0], -way[1])):
        if cost <= LARGEST and (not steps or value > steps[-1].value):
            steps.append(Step(budget=cost, value=value))
    return steps or "least_budget_too_large"


class MarksTest(unittest.TestCase):
    def test_a_mark_is_met(self):
        plan = Plan(SKILLS)
        self.assertEqual(plan.least_budget(), 5)
        self.assertEqual(plan.trim(7).choices, [Choice.kept, Choice.kept, Choice.dropped])

    def test_the_failures_about_budgets_differ_and_have_their_numbers(self):
        plan = Plan(SKILLS, 7)
        with self.assertRaises(BudgetTooSmall) as caught:
            plan.trim(4)
        self.assertEqual((caught.exception.budget, caught.exception.least_budget), (4, 5))
        self.assertNotIsInstance(caught.exception, BeyondPlan)
        self.assertRaises(BeyondPlan, plan.trim, 8)

        with self.assertRaises(TreeError.max_budget_too_small) as caught:
            Plan(SKILLS, 3)
        self.assertEqual((caught.exception.max_budget, caught.exception.least_budget), (3, 5))

    def test_marked_trees_with_extreme_numbers_match_exact_arithmetic(self):
        for seed in range(10_000):
            rng = random.Random(seed)
            nodes = [extreme_node(rng, index) for index in range(rng.randrange(1, 6))]
            try:
                answer = Plan(nodes).steps()
            except TreeError as error:
                answer = error.name
            self.assertEqual(answer, exact_answer(nodes), f"seed {seed}")
