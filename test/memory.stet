// Checks that planning lets go of the tables that it's done with. No answer would show it if they
// were kept, so this measures the process's peak memory.

import subtree { Plan }
import unix
import ../bench/shapes { Shape, random_tree }

const size = 10_000
const max_budget = 10_000

// These trees take about 25 MB. Keeping a table for each node takes over 2,000 MB.
const limit_mb = 100

data TooMuchMemory { shape: Shape, peak_mb: Int, limit_mb: Int }

fn peak_memory_mb() -> Int {
  :ok(_, _, bytes) = Process.resource_usage() else panic("a process can read its own usage")
  bytes / 1_000_000
}

fn main() {
  for shape in Shape.all {
    trimmed = Plan(random_tree(shape, size), max_budget).trim(max_budget)
    peak_mb = peak_memory_mb()
    Console.print("{shape}: worth {trimmed.value}, with a peak of {peak_mb} MB so far")
    if peak_mb > limit_mb { fail TooMuchMemory { shape, peak_mb, limit_mb } }
  }
}
