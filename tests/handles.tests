// Comparing handles, and the answers that hold them. A package can always compare its own types, so
// these only show that a user can when test/importer.sh runs them.

import regions { Ref, Refusal, RegionHeap, Visit }

// Follows first links until it comes to an object for the second time, and returns those it met.
fn walk(heap: RegionHeap<Text>, start: Ref) -> Set<Ref> {
  var met = Set<Ref>(), at = start
  while not met.has(at) {
    met.add(at)
    at = heap.follow(at, 0) else panic("each object of a ring has a link")
  }

  met
}

test "handles are compared, kept in sets and used as keys, before and after a copy" {
  var heap = RegionHeap<Text>.new()
  region = heap.open(heap.root())
  a = heap.allocate(region, "x", links: 1)
  b = heap.allocate(region, "x", links: 1)
  heap.link(a, 0, b)
  expect heap.follow(a, 0) == b and a != b
  expect a.region == region and heap.parent(region) == heap.root()

  c = heap.allocate(region, "x", links: 1)
  heap.link(b, 0, c)
  heap.link(c, 0, a)
  expect walk(heap, a).size == 3

  kept = heap.hold(a)
  released = heap.hold(a)
  expect kept != released and heap.target(kept) == heap.target(released)
  variable_names = Map.of_pairs([(kept, "kept")])
  region_names = Map.of_pairs([(region, "first")])

  heap.release(released)
  expect heap.visits(region) == [Visit { from: :variable(kept), to: a }]
  expect heap.hold(a) != released

  expect heap.close(region, budget: 3) == :copied(3)
  expect heap.target(kept) != a and heap.target(kept).region == heap.root()
  expect variable_names.get(kept) == "kept"
  expect walk(heap, heap.target(kept)).size == 3

  successor = heap.open(heap.root())
  expect successor != region and heap.allocate(successor, "x", links: 1) != a
  expect region_names.has(region) and not region_names.has(successor)

  _ = heap.open(region) catch problem {
    expect problem == :region_gone(region) and problem != :region_gone(successor)
    return
  }

  panic("a freed region takes no children")
}

test "a refusal blames one variable, and is compared part by part" {
  var heap = RegionHeap<Text>.new()
  region = heap.open(heap.root())
  object = heap.allocate(region, "x")
  neighbor = heap.allocate(region, "x")
  bystander = heap.hold(heap.allocate(heap.root(), "x"))
  visit = Visit { from: :variable(heap.hold(object)), to: object }
  refusal = Refusal { reason: :over_budget(0), visit_count: 1, visit }
  outcome = heap.close(region)
  expect outcome == :waiting(refusal)

  different = each(
    Refusal { ..refusal, reason: :over_budget(1) },
    Refusal { ..refusal, reason: :parent_full(heap.root()) },
    Refusal { ..refusal, visit_count: 2 },
    Refusal { ..refusal, visit: Visit { ..visit, from: :variable(bystander) } },
    Refusal { ..refusal, visit: Visit { ..visit, to: neighbor } },
  )

  expect outcome != :waiting(different)
}
