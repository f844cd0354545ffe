// A slow model, written from the spec's words. It tries every way to trim a tree, and calls none of
// the package's code.

import subtree { Node, Step }
import ../core/samples { ancestors }
import ../core/tree { Choice }

pub data Way { choices: List<Choice>, cost: Int, value: Int }

// They're listed with an earlier node's fuller choices first.
pub fn all_ways(nodes: [Node]) -> List<Way> {
  var ways: List<Way> = [Way { choices: [], cost: 0, value: 0 }]
  for index, node in nodes {
    above = ancestors(nodes, index)
    var longer = List<Way>()
    for way in ways {
      if above.all(ancestor => way.choices[ancestor] == :kept) {
        longer.push(way.then(:kept, node.cost, node.value))
        if node.summary is some(summary) {
          longer.push(way.then(:summarized, summary.cost, summary.value))
        }
      }

      longer.push(way.then(:dropped, 0, 0))
    }

    ways = longer
  }

  ways
}

fn Way.then(self, choice: Choice, cost: Int, value: Int) -> Way {
  Way { choices: @choices + [choice], cost: @cost + cost, value: @value + value }
}

pub fn best_value(ways: [Way], budget: Int) -> Int {
  var best = 0
  for way in ways {
    if way.cost <= budget { best = max(best, way.value) }
  }

  best
}

pub fn steps(ways: [Way], max_budget: Int) -> List<Step> {
  List
    .filled_by(max_budget + 1, budget => Step { budget, value: best_value(ways, budget) })
    .filter(step => step.budget == 0 or step.value > best_value(ways, step.budget - 1))
}
