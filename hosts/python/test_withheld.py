import unittest

from stet_subtree import Choice, Mark, Node, Plan, Summary, TreeError


class WithheldTest(unittest.TestCase):
    def test_a_withheld_node_and_the_summary_above_it_are_left_out(self):
        plan = Plan([
            Node(cost=4, value=1, summary=Summary(cost=2, value=3)),
            Node(parent=0, cost=0, value=9, is_withheld=True),
        ])
        self.assertEqual(plan.trim(3).choices, [Choice.dropped, Choice.dropped])
        self.assertEqual(plan.trim(9).choices, [Choice.kept, Choice.dropped])

    def test_a_mark_in_a_withheld_branch_raises(self):
        self.assertRaises(TreeError.marked_but_withheld, Plan, [
            Node(cost=1, value=1, is_withheld=True),
            Node(parent=0, cost=1, value=1, mark=Mark.must_be_covered),
        ])
