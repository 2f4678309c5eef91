import regions { Ref, Region, RegionHeap }
import ./helpers { Names, Ticket, add, next }

// Adds objects that each link to the next, and returns them.
fn chain(edit heap: Names, region: Region, names: [Str]) -> List<Ref> {
  objects = names.map(name => add(edit heap, region, name))
  for i in 1..objects.size { heap.link(objects[i - 1], 0, objects[i]) }
  objects
}

test "what a visitor reaches is copied to the parent if it just fits the budget" {
  var heap = Names.new()
  parent = heap.open(heap.root())
  region = heap.open(parent)
  objects = chain(edit heap, region, ["unreached", "a", "b"])
  variable = heap.hold(objects[1])
  expect heap.close(region, budget: 2) == :copied(2)
  a = heap.target(variable)
  expect a.region == parent and heap.get(a) == "a" and heap.get(next(heap, a)) == "b"
  expect heap.state(region) == :freed and objects.all(object => not heap.has(object))
}

test "one object over the budget moves nothing, and a larger budget can be tried" {
  var heap = Names.new()
  region = heap.open(heap.root())
  objects = chain(edit heap, region, ["a", "b", "c"])
  last = heap.hold(objects[2])
  first = heap.hold(objects[0])
  :waiting(refusal) = heap.close(region, budget: 2) else panic("it should wait")
  expect "{refusal}"
    == "waiting for 2 visits, since more than the budget of 2 objects is reached: "
      + "variable 1 points at object 0 of region 2"
  expect heap.target(first) == objects[0] and heap.target(last) == objects[2]
  expect heap.close(region, budget: 3) == :copied(3)
  expect next(heap, next(heap, heap.target(first))) == heap.target(last)
}

test "a cycle with several visitors is copied once, and stays a cycle" {
  var heap = Names.new()
  region = heap.open(heap.root())
  ring = chain(edit heap, region, ["a", "b"])
  heap.link(ring[1], 0, ring[0])
  visitor = heap.allocate(heap.open(heap.root()), "visitor", links: 1)
  heap.link(visitor, 0, ring[0])
  variable = heap.hold(ring[0])
  expect heap.close(region, budget: 2) == :copied(2)
  a = heap.target(variable)
  expect next(heap, visitor) == a and next(heap, next(heap, a)) == a
}

test "what a copy points at outside costs nothing, and is still kept alive" {
  var heap = Names.new()
  region = heap.open(heap.root())
  outside = chain(edit heap, heap.open(heap.root()), ["x", "y"])[0]
  object = heap.allocate(region, "a", links: 1)
  heap.link(object, 0, outside)
  variable = heap.hold(object)
  expect heap.close(outside.region) is :waiting(_)
  expect heap.close(region, budget: 1) == :copied(1)
  expect next(heap, heap.target(variable)) == outside and heap.has(outside)
}

test "a group shares one budget, and each object goes to its own surviving ancestor" {
  var heap = Names.new()
  homes = [heap.open(heap.root()), heap.open(heap.root())]
  group = homes.map(home => heap.open(home))
  a = heap.allocate(group[0], "a", links: 1)
  heap.link(a, 0, heap.allocate(heap.open(group[1]), "b"))
  variable = heap.hold(a)
  expect heap.close_together(group, budget: 1) is :waiting(_)
  expect heap.close_together(group, budget: 2) == :copied(2)
  copied = heap.target(variable)
  expect copied.region == homes[0] and next(heap, copied).region == homes[1]
}

test "a copy into a waiting parent is freed with that parent" {
  var heap = Names.new()
  parent = heap.open(heap.root())
  child = heap.open(parent)
  variable = heap.hold(heap.allocate(child, "a"))
  expect heap.close(parent) is :waiting(_) and heap.close(child, budget: 1) == :copied(1)
  expect heap.target(variable).region == parent
  heap.release(variable)
  expect heap.state(parent) == :freed
}

test "a value that can't be duplicated is moved" {
  var heap = RegionHeap<Ticket>.new()
  region = heap.open(heap.root())
  variable = heap.hold(heap.allocate(region, Ticket { number: 7 }))
  expect heap.close(region, budget: 1) == :copied(1)
  expect heap.get(heap.target(variable))?.number == 7
}

test "each of 200 variables follows its own object when they are all copied" {
  var heap = RegionHeap<Int>.new()
  region = heap.open(heap.root())
  variables = List.filled_by(200, n => heap.hold(heap.allocate(region, n)))
  expect heap.close(region, budget: 200) == :copied(200)
  for n, variable in variables { expect heap.get(heap.target(variable)) == n }
}

test "a waiting region that only the closing one keeps is a visitor, unless it's named too" {
  var heap = Names.new()
  region = heap.open(heap.root())
  inner = heap.allocate(region, "inner", links: 1)
  neighbor = heap.allocate(heap.open(heap.root()), "neighbor", links: 1)
  heap.link(inner, 0, neighbor)
  heap.link(neighbor, 0, heap.allocate(region, "visited"))
  _ = heap.hold(heap.allocate(region, "held"))
  expect heap.close(neighbor.region) is :waiting(_)
  (named, copies) = each((1, 2), (2, 1))
  group = [region, neighbor.region]
  expect heap.close_together(group[..named], budget: 2) == :copied(copies)
  expect heap.objects(heap.root()).size == copies and not heap.has(neighbor)
}
