// Plans trees under limits on memory and time, since no answer would show a waste of either.

import subtree { Node, Plan, Step }
import tasks

// The plan's steps are checked too, if they're given.
pub data Trial { name: Text, nodes: List<Node>, max_budget: Int, steps: List<Step>? = none }

// Runs every trial, reports each one that fails, and returns the script's exit code.
pub fn run(trials: [Trial], limits: tasks.Limits) -> u8 {
  var failed = 0
  for trial in trials {
    if trial.problem(limits) is some(problem) {
      Console.print("{trial.name}: {problem}")
      failed += 1
    }
  }

  if failed == 0 { 0 } else { 1 }
}

fn Trial.problem(self, limits: tasks.Limits) -> Text? {
  plan = tasks.isolated(limits, () => @plan_and_trim()) catch error { return "{error}" }
  if @steps is some(steps) and plan.steps() != steps { "wrong steps" } else { none }
}

fn Trial.plan_and_trim(self) -> Plan {
  plan = Plan(@nodes, @max_budget)
  _ = plan.trim(@max_budget)
  plan
}
