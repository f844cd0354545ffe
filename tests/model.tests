// A slow model, written from the spec's words. It tries every way to trim a tree, and calls none of
// the package's code.

import subtree { Choice, Node, Part, Step, Trimmed }
import ../core/samples { ancestors }

pub data Way { choices: List<Choice>, cost: Int, value: Int }

// Each way to trim the tree that meets every mark, and gives away nothing that's withheld.
pub fn all_ways(nodes: [Node]) -> List<Way> {
  var ways: List<Way> = [Way { choices: [], cost: 0, value: 0 }]
  for index, node in nodes {
    above = ancestors(nodes, index)
    var longer = List<Way>()
    for way in ways {
      if above.all(ancestor => way.choices[ancestor] == :kept) {
        longer.push(way.then(:kept, node.cost, node.value))
        if node.summary is some(summary) {
          longer.push(way.then(:summarized, summary.cost, summary.value))
        }
      }

      longer.push(way.then(:dropped, 0, 0))
    }

    ways = longer
  }

  for index in 0..nodes.size { ways.retain(way => meets_mark(nodes, way.choices, index)) }
  ways.retain(way => not gives_away(nodes, way.choices))
  ways
}

// It has a withheld node, something below one, or a summary that stands in for one.
pub fn gives_away(nodes: [Node], choices: [Choice]) -> Bool {
  for index, node in nodes {
    above = ancestors(nodes, index)
    is_secret = node.is_withheld or above.any(other => nodes[other].is_withheld)
    if is_secret and choices[index] != :dropped { return true }
    if node.is_withheld and above.any(other => choices[other] == :summarized) { return true }
  }

  false
}

pub fn meets_mark(nodes: [Node], choices: [Choice], index: Int) -> Bool {
  mark = nodes[index].mark else return true
  stand_ins: List<Int> = match mark {
    :must_be_kept => []
    :must_be_shown => [index]
    :must_be_covered => [index] + ancestors(nodes, index)
  }

  choices[index] == :kept or stand_ins.any(other => choices[other] == :summarized)
}

pub fn least_budget(ways: [Way]) -> Int {
  ways.map(way => way.cost).min() else panic("no way meets every mark")
}

fn Way.then(self, choice: Choice, cost: Int, value: Int) -> Way {
  Way { choices: @choices + [choice], cost: @cost + cost, value: @value + value }
}

fn best_value(ways: [Way], budget: Int) -> Int? {
  ways.filter_map(way => if way.cost <= budget { way.value } else { none }).max()
}

pub fn steps(ways: [Way], max_budget: Int) -> List<Step> {
  var found = List<Step>()
  for budget in 0..=max_budget {
    if best_value(ways, budget) is some(value) and value != best_value(ways, budget - 1) {
      found.push(Step { budget, value })
    }
  }

  found
}

// The nodes below `parent`, with each one followed by its descendants.
pub fn reading_order(nodes: [Node], parent: Int? = none) -> List<Int> {
  var order = List<Int>()
  for index, node in nodes {
    if node.parent == parent { order += [index] + reading_order(nodes, index) }
  }

  order
}

// The order that settles ties. It's the same, but the largest branch among siblings comes last.
fn tie_order(nodes: [Node], parent: Int? = none) -> List<Int> {
  var branches = List<List<Int>>()
  for index, node in nodes {
    if node.parent == parent { branches.push([index] + tie_order(nodes, index)) }
  }

  most = branches.map(branch => branch.size).max()
  if branches.find_last_where(branch => branch.size == most) is some(at) {
    largest = branches.remove(at)
    branches.push(largest)
  }

  branches.flat_map(branch => branch)
}

pub fn trim(nodes: [Node], budget: Int) -> Trimmed {
  Way { choices, cost, value } = best_way(nodes, budget)
  Trimmed { cost, value, choices, parts: parts(nodes, choices) }
}

// The most valuable way, then the cheapest, and then the fullest at the first node where they
// differ.
fn best_way(nodes: [Node], budget: Int) -> Way {
  order = tie_order(nodes)
  affordable = all_ways(nodes).filter(way => way.cost <= budget)
  affordable.min_by(way => (-way.value, way.cost, order.map(index => rank(way.choices[index]))))
    else panic("the budget is below the least")
}

table rank(choice: Choice) -> Int {
  :kept       => 0
  :summarized => 1
  :dropped    => 2
}

pub fn parts(nodes: [Node], choices: [Choice]) -> List<Part> {
  reading_order(nodes).filter(index => choices[index] != :dropped).map(index => Part {
    index,
    depth: ancestors(nodes, index).size,
    is_summary: choices[index] == :summarized,
  })
}
