import regions { Overrun, Ref, Region, RegionHeap, Tally, Variable, Visit }
import ./helpers { Names, Ticket, add, next }

fn names_in(heap: Names, region: Region) -> List<Text> {
  heap.objects(region).map(object => heap.get(object) else panic("what's listed is there"))
}

fn expect_compacted(edit heap: Names, region: Region, budget: Size, kept: Size, dropped: Size) {
  expect heap.compact(region, budget) == :compacted(Tally { kept, dropped })
}

// Adds c, a, d and b, where a and b link to each other and c links to a, and holds b.
fn add_four(edit heap: Names, region: Region) -> (List<Ref>, Variable) {
  objects = ["c", "a", "d", "b"].map(name => add(edit heap, region, name))
  for (from, to) in [(1, 3), (3, 1), (0, 1)] { heap.link(objects[from], 0, objects[to]) }
  (objects, heap.hold(objects[3]))
}

test "compacting keeps what a variable reaches, in order, under new Refs" {
  var heap = Names.new()
  region = if each(true, false) { heap.root() } else { heap.open(heap.root()) }
  (earlier, variable) = add_four(edit heap, region)
  expect_compacted(edit heap, region, budget: 2, kept: 2, dropped: 2)
  expect heap.state(region) == :open and heap.object_count(region) == 2
  expect names_in(heap, region) == ["a", "b"]
  b = heap.target(variable)
  expect heap.objects(region) == [next(heap, b), b] and next(heap, next(heap, b)) == b

  for _ in 0..4 { _ = add(edit heap, region, "later") }
  current = heap.objects(region)
  expect current.size == 6 and current.all(object => object.region == region)
  expect earlier.all(object => not heap.has(object) and not current.has(object))
}

test "no call takes a Ref from before a compaction, even if nothing was dropped" {
  var heap = Names.new()
  region = if each(true, false) { heap.root() } else { heap.open(heap.root()) }
  stale = add(edit heap, region, "a")
  variable = heap.hold(stale)
  outside = add(edit heap, heap.open(heap.root()), "outside")
  expect_compacted(edit heap, region, budget: 1, kept: 1, dropped: 0)
  fresh = heap.target(variable)
  expect "{stale}" != "{fresh}" and heap.get(stale) is none
  expect heap.link_count(stale) fails :object_gone(_)
  expect heap.follow(stale, 0) fails :object_gone(_)
  expect heap.unlink(stale, 0) fails :object_gone(_)
  expect heap.hold(stale) fails :object_gone(_)
  expect heap.assign(variable, stale) fails :object_gone(_)
  for other in [fresh, outside, add(edit heap, heap.root(), "in the root")] {
    expect heap.link(stale, 0, other) fails :object_gone(_)
    expect heap.link(other, 0, stale) fails :object_gone(_)
  }
}

test "a budget that's too small is refused, and changes nothing" {
  var heap = Names.new()
  region = heap.open(heap.root())
  (objects, variable) = add_four(edit heap, region)
  overrun = Overrun { budget: 1, visit: Visit { from: :variable(variable), to: objects[3] } }
  expect heap.compact(region, budget: 1) == :refused(overrun)
  expect "{overrun}"
    == "not compacted, since more than the budget of 1 object is in use: "
      + "variable 0 points at object 3 of region 2"
  expect heap.state(region) == :open and heap.object_count(region) == 4
  expect heap.objects(region) == objects and objects.all(object => heap.has(object))

  heap.release(variable)
  expect_compacted(edit heap, region, budget: 0, kept: 0, dropped: 4)
  expect heap.state(region) == :open
}

test "kept objects print with numbers that their region hasn't used before" {
  var heap = Names.new()
  region = heap.open(heap.root())
  objects = ["a", "b", "c", "d"].map(name => add(edit heap, region, name))
  heap.link(objects[3], 0, objects[1])
  heap.release(heap.hold(objects[0]))
  variable = heap.hold(objects[3])
  :refused(overrun) = heap.compact(region) else panic("it should be refused")
  expect "{overrun}"
    == "not compacted, since more than the budget of 0 objects is in use: "
      + "variable 0.1 points at object 3 of region 2"

  expect_compacted(edit heap, region, budget: 2, kept: 2, dropped: 2)
  d = heap.target(variable)
  expect names_in(heap, region) == ["b", "d"]
  expect "{next(heap, d)}" == "object 4 of region 2" and "{d}" == "object 5 of region 2"
  later = add(edit heap, region, "later")
  expect "{later}" == "object 6 of region 2"
}

test "links from a nested region and from the root keep objects, and follow them" {
  var heap = Names.new()
  connection = heap.open(heap.root())
  own = ["x", "y", "z"].map(name => add(edit heap, connection, name))
  p = add(edit heap, heap.open(connection), "p")
  r = add(edit heap, heap.root(), "r")
  heap.link(p, 0, own[0])
  heap.link(r, 0, own[1])
  expect_compacted(edit heap, connection, budget: 2, kept: 2, dropped: 1)
  (x, y) = (next(heap, p), next(heap, r))
  expect heap.get(x) == "x" and heap.get(y) == "y" and heap.parent(p.region) == connection

  expect_compacted(edit heap, connection, budget: 2, kept: 2, dropped: 0)
  expect not heap.has(x) and not heap.has(y)
  expect heap.get(next(heap, p)) == "x" and heap.get(next(heap, r)) == "y"
}

test "a kept object's links to other regions stay, and a dropped one's go" {
  var heap = Names.new()
  parent = heap.open(heap.root())
  region = heap.open(parent)
  homes = [heap.root(), parent, heap.open(region), heap.open(heap.root())]
  targets = homes.map(home => add(edit heap, home, "target"))
  sources = ["dropped", "kept"].map(name => heap.allocate(region, name, links: 4))
  for link, target in targets {
    for source in sources { heap.link(source, link, target) }
  }

  variable = heap.hold(sources[1])
  expect_compacted(edit heap, region, budget: 1, kept: 1, dropped: 1)
  kept = heap.target(variable)
  for link, target in targets { expect heap.follow(kept, link) == target }
  expect heap.visits(homes[3]) == [Visit { from: :link(kept, 3), to: targets[3] }]
  expect heap.parent(region) == parent
}

// A connection holds s and t, and a variable holds t. Two waiting regions that are nested in it
// hold v and w, and the links are s to v, v to w and w to s.
fn add_cycle(edit heap: Names) -> [Ref; 4] {
  connection = heap.open(heap.root())
  (s, t) = (add(edit heap, connection, "s"), add(edit heap, connection, "t"))
  (v, w) = (add(edit heap, heap.open(connection), "v"), add(edit heap, heap.open(connection), "w"))
  _ = heap.hold(t)
  for (from, to) in [(s, v), (v, w), (w, s)] { heap.link(from, 0, to) }
  expect heap.close(v.region) is :waiting(_) and heap.close(w.region) is :waiting(_)
  [s, t, v, w]
}

test "a stale object and the waiting regions that keep only one another go together" {
  var heap = Names.new()
  [s, _, v, w] = add_cycle(edit heap)
  expect_compacted(edit heap, s.region, budget: 1, kept: 1, dropped: 1)
  expect names_in(heap, s.region) == ["t"]
  expect heap.state(v.region) == :freed and heap.state(w.region) == :freed
}

test "a cycle through waiting regions stays if a kept object or a variable leads into it" {
  var heap = Names.new()
  [s, t, v, w] = add_cycle(edit heap)
  if each(true, false) { heap.link(t, 0, w) } else { _ = heap.hold(v) }
  expect heap.compact(s.region, budget: 1)
    == :refused(Overrun { budget: 1, visit: Visit { from: :link(w, 0), to: s } })
  expect_compacted(edit heap, s.region, budget: 2, kept: 2, dropped: 0)
  expect heap.state(v.region) == :waiting and heap.state(w.region) == :waiting
  expect heap.get(next(heap, w)) == "s" and next(heap, next(heap, w)) == v
}

test "compacting the root finds the links from open regions and from waiting ones that survive" {
  var heap = Names.new()
  root = heap.root()
  own = ["a", "b", "c", "d"].map(name => add(edit heap, root, name))
  outside = ["open", "held", "e"].map(name => add(edit heap, heap.open(root), name))
  for n, object in outside { heap.link(object, 0, own[n]) }
  heap.link(own[2], 0, outside[2])
  _ = heap.hold(outside[1])
  for object in outside[1..] { expect heap.close(object.region) is :waiting(_) }

  expect heap.compact(root, budget: 1) is :refused(_)
  expect_compacted(edit heap, root, budget: 2, kept: 2, dropped: 2)
  expect heap.state(outside[2].region) == :freed and heap.root() == root
  expect heap.get(next(heap, outside[0])) == "a" and heap.get(next(heap, outside[1])) == "b"
}

test "a waiting region that only its child keeps is a visitor just while that child survives" {
  var heap = Names.new()
  region = heap.open(heap.root())
  (source, target) = (add(edit heap, region, "source"), add(edit heap, region, "target"))
  in_parent = add(edit heap, heap.open(heap.root()), "in the parent")
  heap.link(source, 0, add(edit heap, heap.open(in_parent.region), "in the child"))
  heap.link(in_parent, 0, target)
  variable = heap.hold(source)
  expect heap.close(in_parent.region) is :waiting(_)
  expect_compacted(edit heap, region, budget: 2, kept: 2, dropped: 0)

  heap.release(variable)
  expect_compacted(edit heap, region, budget: 0, kept: 0, dropped: 2)
  expect not heap.has(in_parent)
}

test "a waiting or a freed region can't be compacted" {
  var heap = Names.new()
  region = heap.open(heap.root())
  objects = ["a", "b", "c"].map(name => add(edit heap, region, name))
  variable = heap.hold(objects[0])
  expect heap.close(region) is :waiting(_)
  expect heap.compact(region, budget: 3) fails :region_waiting(_)
  expect heap.object_count(region) == 3

  heap.release(variable)
  expect heap.compact(region, budget: 3) fails :region_gone(_)
  expect heap.object_count(region) fails :region_gone(_)
}

test "compacting moves a value that can't be duplicated" {
  var heap = RegionHeap<Ticket>.new()
  _ = heap.allocate(heap.root(), Ticket { number: 6 })
  variable = heap.hold(heap.allocate(heap.root(), Ticket { number: 7 }))
  expect heap.compact(heap.root(), budget: 1) == :compacted(Tally { kept: 1, dropped: 1 })
  expect heap.get(heap.target(variable))?.number == 7
}
