import regions { Ref, RegionHeap }

// Opens a region under the root, with one object that has two links.
fn lone_object(edit heap: RegionHeap<Text>, name: Str) -> Ref {
  heap.allocate(heap.open(heap.root()), name, links: 2)
}

test "an unvisited region is freed with its children, whatever they point at" {
  var heap = RegionHeap<Text>.new()
  kept = lone_object(edit heap, "kept")
  outer = lone_object(edit heap, "outer")
  inner = heap.allocate(heap.open(outer.region), "inner", links: 2)
  heap.link(outer, 0, inner)
  heap.link(inner, 0, outer)
  heap.link(inner, 1, kept)
  expect heap.close(outer.region) is :freed
  expect heap.state(inner.region) == :freed and not heap.has(inner) and not heap.has(outer)
  expect heap.get(kept) == "kept" and heap.visit_count(kept.region) == 0
}

test "a visited region waits for the last outside link" {
  var heap = RegionHeap<Text>.new()
  visitor = lone_object(edit heap, "visitor")
  host = lone_object(edit heap, "host")
  heap.link(visitor, 0, host)
  heap.link(visitor, 1, host)
  variable = heap.hold(host)
  expect heap.close(host.region) is :waiting(_)
  heap.unlink(visitor, 0)
  heap.release(variable)
  expect heap.state(host.region) == :waiting and heap.get(host) == "host"
  heap.link(visitor, 1, visitor)
  expect heap.state(host.region) == :freed
}

test "freeing a region frees those that were waiting only for it" {
  var heap = RegionHeap<Text>.new()
  chain = ["a", "b", "c"].map(name => lone_object(edit heap, name))
  heap.link(chain[0], 0, chain[1])
  heap.link(chain[1], 0, chain[2])
  expect heap.close(chain[2].region) is :waiting(_) and heap.close(chain[1].region) is :waiting(_)
  expect heap.close(chain[0].region) is :freed
  expect chain.all(object => not heap.has(object))
}

test "a visited child keeps its parent, but not its unvisited sibling" {
  var heap = RegionHeap<Text>.new()
  parent = heap.open(heap.root())
  sibling = heap.open(parent)
  variable = heap.hold(heap.allocate(heap.open(parent), "child"))
  expect heap.close(parent) is :waiting(_)
  expect heap.state(parent) == :waiting and heap.state(sibling) == :freed
  heap.release(variable)
  expect heap.state(parent) == :freed
}

test "waiting regions that point at one another go with their last visitor" {
  var heap = RegionHeap<Text>.new()
  a = lone_object(edit heap, "a")
  b = lone_object(edit heap, "b")
  heap.link(a, 0, b)
  heap.link(b, 0, a)
  variable = heap.hold(a)
  expect heap.close(a.region) is :waiting(_) and heap.close(b.region) is :waiting(_)
  heap.assign(variable, b)
  expect heap.has(a) and heap.has(b)
  heap.release(variable)
  expect not heap.has(a) and not heap.has(b)
}

test "a waiting region takes no new objects or children" {
  var heap = RegionHeap<Text>.new()
  host = lone_object(edit heap, "host")
  _ = heap.hold(host)
  expect heap.close(host.region) is :waiting(_)
  expect heap.allocate(host.region, "late") fails :region_waiting(_)
  expect heap.open(host.region) fails :region_waiting(_)
}

test "the root can't be closed" {
  var heap = RegionHeap<Text>.new()
  expect heap.close(heap.root()) fails :root_stays_open
}

test "a freed region's handles don't find the region that takes its place" {
  var heap = RegionHeap<Text>.new()
  gone = lone_object(edit heap, "gone")
  expect heap.close(gone.region) is :freed
  successor = lone_object(edit heap, "successor")
  expect heap.get(gone) is none and heap.state(gone.region) == :freed
  expect heap.hold(gone) fails :object_gone(_)
  expect heap.assign(heap.hold(successor), gone) fails :object_gone(_)
  expect heap.link(successor, 0, gone) fails :object_gone(_)
  expect heap.link(gone, 0, successor) fails :object_gone(_)
  expect heap.allocate(gone.region, "late") fails :region_gone(_)
  expect heap.close(gone.region) fails :region_gone(_)
  expect heap.get(successor) == "successor"
}

test "regions that point only at one another are closed together" {
  var heap = RegionHeap<Text>.new()
  ring = ["a", "b", "c"].map(name => lone_object(edit heap, name))
  for i, object in ring { heap.link(object, 0, ring[(i + 1) % 3]) }
  expect heap.close_together(ring.map(object => object.region)) is :freed
  expect ring.all(object => not heap.has(object))
}

test "a group may be empty, repeat a region, or name a child as well as its parent" {
  var heap = RegionHeap<Text>.new()
  parent = heap.open(heap.root())
  child = heap.open(parent)
  expect heap.close_together([]) is :freed and heap.state(parent) == :open
  expect heap.close_together([child, parent, child]) is :freed
  expect heap.state(parent) == :freed and heap.state(child) == :freed
}

test "a group with a region that can't be closed changes nothing" {
  var heap = RegionHeap<Text>.new()
  region = heap.open(heap.root())
  gone = heap.open(heap.root())
  expect heap.close(gone) is :freed
  expect heap.close_together([region, heap.root()]) fails :root_stays_open
  expect heap.close_together([region, gone]) fails :region_gone(_)
  expect heap.state(region) == :open
}
