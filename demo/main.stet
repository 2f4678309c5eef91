// A toy compiler gives each job a region, and closes the region when the job is done. Each job ends
// in a different way.

import regions { Outcome, Ref, Region, RegionHeap }

type Nodes = RegionHeap<Text>

fn main() {
  var heap = Nodes.new()
  nothing_escapes(edit heap)
  a_little_escapes(edit heap)
  too_much_escapes(edit heap)
  modules_import_each_other(edit heap)
}

fn nothing_escapes(edit heap: Nodes) {
  scratch = heap.open(heap.root())
  _ = parse(edit heap, scratch, "1 2 + 3 *")
  report("A tree that nobody kept", heap.close(scratch))
}

fn a_little_escapes(edit heap: Nodes) {
  scratch = heap.open(heap.root())
  tree = parse(edit heap, scratch, "a b + c d - *")

  // A Ref stops working once its object is freed, copied out or moved by compacting. A variable is
  // counted, and follows its object.
  kept = heap.hold(heap.follow(tree, 0) else panic("a product has operands"))
  report("A tree with one branch kept", heap.close(scratch, budget: 4))
  branch = heap.target(kept)
  Console.print("  {show(heap, branch)} now lives in {branch.region}")
  heap.release(kept)
}

fn too_much_escapes(edit heap: Nodes) {
  cache = heap.allocate(heap.root(), "cache", links: 1)
  scratch = heap.open(heap.root())
  heap.link(cache, 0, parse(edit heap, scratch, "a b + c d - *"))
  report("A tree that a cache forgot to drop", heap.close(scratch, budget: 4))
  for visit in heap.visits(scratch) {
    :link(visitor, link) = visit.from else continue
    Console.print("  \"{name(heap, visitor)}\" still points at {show(heap, visit.to)}")
    heap.unlink(visitor, link)
  }

  Console.print("  with that link cleared, the region is {heap.state(scratch).name}")
}

fn modules_import_each_other(edit heap: Nodes) {
  lexer = heap.allocate(heap.open(heap.root()), "lexer", links: 1)
  parser = heap.allocate(heap.open(heap.root()), "parser", links: 1)
  heap.link(lexer, 0, parser)
  heap.link(parser, 0, lexer)
  report("Two modules that import each other", heap.close_together([lexer.region, parser.region]))
}

// Builds a tree from an expression in postfix order, and returns its top.
fn parse(edit heap: Nodes, region: Region, postfix: Str) -> Ref {
  var stack = List<Ref>()
  for word in postfix.words() {
    operands = if "+-*".contains(word) { 2 } else { 0 }
    node = heap.allocate(region, word, links: operands)
    for link, operand in stack.split_off(stack.size - operands) { heap.link(node, link, operand) }
    stack.push(node)
  }

  stack[0]
}

fn name(heap: Nodes, node: Ref) -> Text { heap.get(node) else panic("{node} is gone") }

// allow(may-not-terminate): `parse` only links a node to older ones, and the samples are short.
fn show(heap: Nodes, node: Ref) -> Text {
  if heap.link_count(node) == 0 { return name(heap, node) }
  sides =
    [0, 1].map(link => show(heap, heap.follow(node, link) else panic("an operand is missing")))
  "({sides[0]} {name(heap, node)} {sides[1]})"
}

fn report(job: Str, outcome: Outcome) {
  match outcome {
    :freed => Console.print("{job}: freed")
    :copied(count) => Console.print("{job}: freed after copying {count} objects out")
    :waiting(refusal) => Console.print("{job}:\n  {refusal}")
  }
}
