// Builds each module's tree and code in two regions that link to each other, and keeps a few
// results from them.

import random
import regions { Ref, Region, RegionHeap, Variable }

type Numbers = RegionHeap<Int>

pub data Report { copied: Size = 0, checksum: Int = 0 }

pub fn run(modules: Size, tree_size: Size = 1_000_000) -> Report {
  var heap = Numbers.new(), rng = random.new(2), report = Report {}
  symbols = List.filled_by(50_000, n => heap.allocate(heap.root(), n))
  for _ in 0..modules {
    syntax = heap.open(heap.root())
    code = heap.open(heap.root())
    total = generate(edit heap, parse(edit heap, syntax, tree_size, symbols, edit rng), code)
    results = List.filled_by(500, n => {
      hold_result(edit heap, code, total + n, symbols[rng.below(symbols.size)])
    })

    :copied(count) = heap.close_together([syntax, code], budget: 10_000) else {
      panic("the results fit the budget")
    }

    report.copied += count
    for result in results {
      report.checksum += value_of(heap, heap.target(result))
      heap.release(result)
    }
  }

  report
}

// Builds a balanced tree from the top down, and returns its top.
fn parse(
  edit heap: Numbers,
  region: Region,
  size: Size,
  symbols: [Ref],
  edit rng: random.Rng,
) -> Ref {
  top = heap.allocate(region, 0, links: 3)
  var unfinished: List<(Ref, Int)> = [(top, size - 1)], count = 1
  while unfinished.pop() is some((parent, below)) {
    for side in 0..2 {
      share = (below + side) / 2
      if share == 0 { continue }
      node = heap.allocate(region, count, links: 3)
      heap.link(parent, side, node)
      if count % 10 == 0 { heap.link(node, 2, symbols[rng.below(symbols.size)]) }
      if share > 1 { unfinished.push((node, share - 1)) }
      count += 1
    }
  }

  top
}

// Adds an instruction to a chain for each node of a tree, and returns the sum of their values.
fn generate(edit heap: Numbers, top: Ref, region: Region) -> Int {
  var unvisited: List<Ref> = [top], previous: Ref? = none, total = 0
  while unvisited.pop() is some(node) {
    value = value_of(heap, node)
    total += value
    instruction = heap.allocate(region, value * 2, links: 2)
    if previous is some(last) { heap.link(last, 0, instruction) }
    if value % 2 == 0 { heap.link(instruction, 1, node) }
    if value % 10 == 5 { heap.link(node, 2, instruction) }
    previous = instruction
    for side in 0..2 {
      if heap.follow(node, side) is some(child) { unvisited.push(child) }
    }
  }

  total
}

// A result is a list of four objects that ends at a symbol.
fn hold_result(edit heap: Numbers, region: Region, value: Int, symbol: Ref) -> Variable {
  var list = symbol
  for _ in 0..4 {
    item = heap.allocate(region, value, links: 1)
    heap.link(item, 0, list)
    list = item
  }

  heap.hold(list)
}

fn value_of(heap: Numbers, object: Ref) -> Int { heap.get(object) else panic("{object} is gone") }
