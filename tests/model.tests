// A slow model, written from the spec's words. It tries every way to trim a tree, and calls none of
// the package's code.

import subtree { Choice, Node, Part, Step }
import ../core/samples { ancestors }

pub data Way { choices: List<Choice>, cost: Int, value: Int }

pub fn all_ways(nodes: [Node]) -> List<Way> {
  var ways: List<Way> = [Way { choices: [], cost: 0, value: 0 }]
  for index, node in nodes {
    above = ancestors(nodes, index)
    var longer = List<Way>()
    for way in ways {
      if above.all(ancestor => way.choices[ancestor] == :kept) {
        longer.push(way.then(:kept, node.cost, node.value))
        if node.summary is some(summary) {
          longer.push(way.then(:summarized, summary.cost, summary.value))
        }
      }

      longer.push(way.then(:dropped, 0, 0))
    }

    ways = longer
  }

  ways
}

fn Way.then(self, choice: Choice, cost: Int, value: Int) -> Way {
  Way { choices: @choices + [choice], cost: @cost + cost, value: @value + value }
}

pub fn best_value(ways: [Way], budget: Int) -> Int {
  var best = 0
  for way in ways {
    if way.cost <= budget { best = max(best, way.value) }
  }

  best
}

pub fn steps(ways: [Way], max_budget: Int) -> List<Step> {
  List
    .filled_by(max_budget + 1, budget => Step { budget, value: best_value(ways, budget) })
    .filter(step => step.budget == 0 or step.value > best_value(ways, step.budget - 1))
}

// The nodes below `parent`, with each one followed by its descendants.
pub fn reading_order(nodes: [Node], parent: Int? = none) -> List<Int> {
  var order = List<Int>()
  for index, node in nodes {
    if node.parent == parent { order += [index] + reading_order(nodes, index) }
  }

  order
}

// The order that settles ties. It's the same, but the largest branch among siblings comes last.
fn tie_order(nodes: [Node], parent: Int? = none) -> List<Int> {
  var branches = List<List<Int>>()
  for index, node in nodes {
    if node.parent == parent { branches.push([index] + tie_order(nodes, index)) }
  }

  most = branches.map(branch => branch.size).max()
  if branches.find_last_where(branch => branch.size == most) is some(at) {
    largest = branches.remove(at)
    branches.push(largest)
  }

  branches.flat_map(branch => branch)
}

// The most valuable way, then the cheapest, and then the fullest at the first node where they
// differ.
pub fn best_way(nodes: [Node], budget: Int) -> Way {
  order = tie_order(nodes)
  affordable = all_ways(nodes).filter(way => way.cost <= budget)
  affordable.min_by(way => (-way.value, way.cost, order.map(index => rank(way.choices[index]))))
    else panic("dropping everything is free")
}

table rank(choice: Choice) -> Int {
  :kept       => 0
  :summarized => 1
  :dropped    => 2
}

pub fn parts(nodes: [Node], choices: [Choice]) -> List<Part> {
  reading_order(nodes).filter(index => choices[index] != :dropped).map(index => Part {
    index,
    depth: ancestors(nodes, index).size,
    is_summary: choices[index] == :summarized,
  })
}
