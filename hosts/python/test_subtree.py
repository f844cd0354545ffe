import random
import unittest

from stet_subtree import (
    BeyondPlan, Choice, InvalidArgument, Node, Plan, Step, Summary, TooLarge, TreeError, limits,
)


def textbook_table(nodes, index, max_budget):
    """A branch's best value at each budget, by trying every split among the node's children."""
    node, budgets = nodes[index], range(max_budget + 1)
    below = [0] * len(budgets)
    for child in range(len(nodes)):
        if nodes[child].parent == index:
            table = textbook_table(nodes, child, max_budget)
            below = [max(below[b - share] + table[share] for share in range(b + 1)) for b in budgets]

    def values(budget):
        yield 0
        if node.cost <= budget:
            yield node.value + below[budget - node.cost]
        if node.summary is not None and node.summary.cost <= budget:
            yield node.summary.value

    return [max(values(budget)) for budget in budgets]


def random_node(rng, index):
    return Node(
        cost=rng.randrange(8),
        value=rng.randrange(-10, 50),
        parent=rng.randrange(index) if index else None,
        summary=rng.choice([None, Summary(cost=rng.randrange(5), value=rng.randrange(30))]),
    )


class SubtreeTest(unittest.TestCase):
    def test_a_tree_is_trimmed(self):
        plan = Plan([
            Node(cost=4, value=1, summary=Summary(cost=2, value=3)),
            Node(parent=0, cost=3, value=6),
        ])
        self.assertEqual(plan.trim(6).choices, [Choice.summarized, Choice.dropped])
        self.assertEqual([step.budget for step in plan.steps()], [0, 2, 7])
        self.assertEqual(plan.next_step(6), Step(budget=7, value=7))

    def test_parts_arrive_in_order_with_their_depths(self):
        plan = Plan([
            Node(cost=1, value=1),
            Node(cost=1, value=1),
            Node(parent=0, cost=9, value=1, summary=Summary(cost=1, value=1)),
        ])
        parts = [(part.index, part.depth, part.is_summary) for part in plan.trim(3).parts]
        self.assertEqual(parts, [(0, 0, False), (2, 1, True), (1, 0, False)])

    def test_bad_input_raises(self):
        self.assertRaises(TreeError.negative_cost, Plan, [Node(cost=-1, value=1)])
        self.assertRaises(BeyondPlan, Plan([], 3).trim, 4)
        self.assertRaises(InvalidArgument, Plan([]).trim, -1)

    def test_tables_that_double_are_stopped_by_a_limit_or_a_budget(self):
        nodes = [Node(cost=2**bit, value=2**bit) for bit in range(24)]
        with limits(memory=64 << 20):
            self.assertRaises(TooLarge, Plan, nodes)
            self.assertEqual(Plan(nodes, 100_000).trim(100_000).value, 100_000)

    def test_trees_too_large_for_the_model_match_the_textbook_method(self):
        for seed in range(10):
            rng = random.Random(seed)
            nodes = [random_node(rng, index) for index in range(150)]
            plan = Plan(nodes, 120)
            values = [plan.trim(budget).value for budget in range(121)]
            self.assertEqual(values, textbook_table(nodes, 0, 120), f"seed {seed}")
