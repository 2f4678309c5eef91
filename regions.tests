import random

test "an object keeps its value, which can be changed in place" {
  var heap = RegionHeap<Text>.new()
  object = heap.allocate(heap.root(), "draft")
  if edit heap.get(object) is some(value) { value.add(" two") }
  expect heap.get(object) == "draft two"
}

test "each link starts empty, and is set and cleared on its own" {
  var heap = RegionHeap<Text>.new()
  a = heap.allocate(heap.root(), "a", links: 2)
  b = heap.allocate(heap.root(), "b", links: 1)
  heap.link(a, 1, b)
  expect heap.link_count(a) == 2
  expect heap.follow(a, 0) is none and heap.follow(a, 1) == b and heap.follow(b, 0) is none
  heap.unlink(a, 1)
  expect heap.follow(a, 1) is none
}

test "a link that an object doesn't have is refused" {
  var heap = RegionHeap<Text>.new()
  a = heap.allocate(heap.root(), "a", links: 2)
  _ = heap.allocate(heap.root(), "b", links: 2)
  link = each(-1, 2, Int.min_value(), Int.max_value())
  expect heap.follow(a, link) fails :no_such_link(_, _)
  expect heap.link(a, link, a) fails :no_such_link(_, _)
  expect heap.unlink(a, link) fails :no_such_link(_, _)
}

test "more links than a region can number are refused" {
  var heap = RegionHeap<Text>.new()
  expect heap.allocate(heap.root(), "huge", links: 1 << 32) fails :region_full(_)
}

test "regions nest under the root" {
  var heap = RegionHeap<Text>.new()
  outer = heap.open(heap.root())
  inner = heap.open(outer)
  expect heap.parent(inner) == outer and heap.parent(outer) == heap.root()
  expect heap.parent(heap.root()) is none
  expect heap.allocate(inner, "a").region == inner
}

test "a region counts its own objects until it's freed" {
  var heap = RegionHeap<Int>.new()
  region = heap.open(heap.root())
  for n in 0..3 { _ = heap.allocate(region, n) }
  variable = heap.hold(heap.allocate(heap.open(region), 3))
  expect heap.object_count(region) == 3 and heap.object_count(heap.root()) == 0
  expect heap.close(region) is :waiting(_) and heap.object_count(region) == 3
  heap.release(variable)
  expect heap.object_count(region) fails :region_gone(_)
}

test "only links from outside a region and its children are visits" {
  var heap = RegionHeap<Text>.new()
  outer = heap.open(heap.root())
  inner = heap.open(outer)
  in_root = heap.allocate(heap.root(), "root", links: 1)
  in_outer = heap.allocate(outer, "outer", links: 2)
  in_inner = heap.allocate(inner, "inner", links: 1)
  heap.link(in_outer, 0, in_outer)
  heap.link(in_inner, 0, in_outer)
  heap.link(in_outer, 1, in_inner)
  expect heap.visit_count(outer) == 0 and heap.visit_count(inner) == 1
  heap.link(in_root, 0, in_inner)
  expect heap.visit_count(outer) == 1 and heap.visit_count(inner) == 2
  heap.link(in_root, 0, in_root)
  expect heap.visit_count(outer) == 0 and heap.visit_count(inner) == 1
}

test "clearing one of several links across a border leaves the others" {
  var heap = RegionHeap<Int>.new()
  region = heap.open(heap.root())
  source = heap.allocate(heap.root(), 0, links: 3)
  targets = List.filled_by(3, n => heap.allocate(region, n))
  for link, target in targets { heap.link(source, link, target) }
  cleared = each(0..3)
  heap.unlink(source, cleared)
  expect heap.visit_count(region) == 2
  for link, target in targets {
    expect heap.follow(source, link) == if link == cleared { none } else { some(target) }
  }
}

test "a variable visits the region that it points into" {
  var heap = RegionHeap<Text>.new()
  first = heap.open(heap.root())
  second = heap.open(heap.root())
  a = heap.allocate(first, "a")
  b = heap.allocate(second, "b")
  variable = heap.hold(a)
  expect heap.target(variable) == a and heap.visit_count(first) == 1
  heap.assign(variable, b)
  expect heap.target(variable) == b
  expect heap.visit_count(first) == 0 and heap.visit_count(second) == 1
  heap.release(variable)
  expect heap.visit_count(second) == 0
}

test "a released variable isn't mistaken for the one that takes its place" {
  var heap = RegionHeap<Text>.new()
  object = heap.allocate(heap.root(), "a")
  released = heap.hold(object)
  heap.release(released)
  successor = heap.hold(object)
  expect successor.number == released.number
  expect heap.target(released) fails :variable_gone(_)
  expect heap.assign(released, object) fails :variable_gone(_)
  expect heap.release(released) fails :variable_gone(_)
  expect heap.target(successor) == object
}

// No generated test would get this far, so it starts just short of the limit.
test "a variable's place is retired before its generation can wrap around" {
  var heap = RegionHeap<Text>.new()
  object = heap.allocate(heap.root(), "a")
  heap.release(heap.hold(object))
  heap.core.variable_generations[0] = last_generation - 1
  heap.release(heap.hold(object))
  expect heap.hold(object).number == 1
}

test "a region's slot is reused, and retired before its generation can wrap around" {
  var heap = RegionHeap<Text>.new()
  first = heap.open(heap.root())
  expect heap.close(first) is :freed
  heap.core.arenas[first.slot].generation = last_generation - 1
  second = heap.open(heap.root())
  expect heap.close(second) is :freed
  expect second.slot == first.slot and heap.open(heap.root()).slot != first.slot
}

test "nothing moves if the parent has no room for it all" {
  var heap = RegionHeap<Text>.new()
  heap.core.region_limit = 4
  (objects, links, fits) = each((2, 0, true), (3, 0, false), (1, 2, true), (1, 3, false))
  for _ in 0..objects { _ = heap.allocate(heap.root(), "resident", links) }
  region = heap.open(heap.root())
  first = heap.allocate(region, "first", links: 2)
  heap.link(first, 0, heap.allocate(region, "second"))
  variable = heap.hold(first)
  outcome = heap.close(region, budget: 9)
  if fits {
    expect outcome == :copied(2)
  } else {
    expect outcome is :waiting(refusal)
      and refusal.reason == :parent_full(heap.root())
      and "{refusal}".contains("the root has no room")
    expect heap.target(variable) == first and heap.core.arenas[root_slot].values.size == objects
  }
}

test "another heap's handles can't reach a vacant place, or one past the end" {
  var heap = RegionHeap<Text>.new()
  heap.release(heap.hold(heap.allocate(heap.root(), "a")))
  expect heap.close(heap.open(heap.root())) is :freed
  var other = copy heap
  for _ in 0..2 {
    object = other.allocate(other.open(other.root()), "b")
    expect heap.release(other.hold(object)) fails :variable_gone(_)
    expect heap.allocate(object.region, "c") fails :region_gone(_)
    expect heap.link_count(object) fails :object_gone(_)
  }
}

test "a steady turnover of regions, borders and variables needs no more memory" {
  var heap = RegionHeap<Int>.new()
  for n in 0..200 {
    a = heap.allocate(heap.open(heap.root()), n, links: 100)
    b = heap.allocate(heap.open(heap.root()), n, links: 1)
    for link in 0..100 { heap.link(a, link, b) }
    heap.link(b, 0, a)
    variable = heap.hold(a)
    expect heap.close_together([a.region, b.region]) is :waiting(_)
    heap.release(variable)
  }

  expect heap.core.arenas.size == 4 and heap.core.graph.borders.size == 2
  expect heap.core.variable_generations.size == 1
  expect heap.core.arenas.all(each => each.values.is_empty())
}

test "a small region that follows a large one doesn't stay oversized" {
  var heap = RegionHeap<Int>.new()
  large = heap.open(heap.root())
  for n in 0..500 { _ = heap.allocate(large, n, links: 2) }
  small = heap.allocate(heap.open(heap.root()), 0, links: 2).region
  expect heap.core.arenas[small.slot].cells.size() == 1000
  _ = heap.allocate(heap.open(heap.root()), 0)
  expect heap.core.arenas[small.slot].cells.size() == 2
}

test "a region takes objects up to its limit and no further" {
  var heap = RegionHeap<Int>.new()
  heap.core.region_limit = 50
  (links, fits) = each((0, 50), (1, 50), (3, 16))
  for n in 0..fits { _ = heap.allocate(heap.root(), n, links) }
  expect heap.allocate(heap.root(), 0, links) fails :region_full(_)
}

test "a region that's compacted regularly never fills up" {
  var heap = RegionHeap<Int>.new()
  heap.core.region_limit = 4
  variable = heap.hold(heap.allocate(heap.root(), 0, links: 1))
  for n in 1..10 {
    for _ in 0..3 {
      heap.assign(variable, heap.allocate(heap.root(), n, links: 1))
    }

    expect heap.allocate(heap.root(), n) fails :region_full(_)
    expect heap.compact(heap.root(), budget: 1) == :compacted(Tally { kept: 1, dropped: 3 })
  }
}

// A server gets this far in a day or so, which no generated test would.
test "an old Ref stays dead after its region has had more objects than a u32 counts" {
  var heap = RegionHeap<Text>.new()
  first = heap.allocate(heap.root(), "first")
  expect heap.compact(heap.root()) is :compacted(_)
  heap.core.arenas[root_slot].first_serial = (1 << 32) - 1
  variable = heap.hold(heap.allocate(heap.root(), "later", links: 1))
  heap.link(heap.target(variable), 0, heap.allocate(heap.root(), "last"))
  expect not heap.has(first)
  expect heap.compact(heap.root(), budget: 2) is :compacted(_)
  expect heap.follow(heap.target(variable), 0) is some(last) and heap.get(last) == "last"
}

test "a region takes an object exactly when it's open and has room" (seed: u32) {
  var heap = RegionHeap<Int>.new(), rng = random.new(seed), regions: List<Region> = [heap.root()]
  limit = 1 + rng.below(30)
  heap.core.region_limit = limit
  var links: Size = 0
  for _ in 0..200 {
    region = regions[rng.below(regions.size)]
    state = heap.state(region)
    objects = if state == :freed { List<Ref>() } else { heap.objects(region) }
    match rng.below(16) {
      0 => if state == :open { regions.push(heap.open(region)) }
      1 => if objects.last() is some(object) { _ = heap.hold(object) }
      2 => if state != :freed and region != heap.root() { _ = heap.close(region, rng.below(2)) }
      3..=6 => links = rng.below(4)
      else => if state == :freed {
        expect heap.allocate(region, 0, links) fails :region_gone(_)
      } else if state == :waiting {
        expect heap.allocate(region, 0, links) fails :region_waiting(_)
      } else if objects.size == limit
          or objects.sum(each => heap.link_count(each)) + links > limit {
        expect heap.allocate(region, 0, links) fails :region_full(_)
      } else {
        expect heap.link_count(heap.allocate(region, 0, links)) == links
      }
    }
  }
}

// Two children of different parents are closed together. Some of their objects aren't held, so the
// quick estimate of what has to fit is often too high.
test "a copy is refused exactly when one of its homes has no room" (seed: u32) {
  var heap = RegionHeap<Int>.new(), rng = random.new(seed)
  limit = 4 + rng.below(8)
  heap.core.region_limit = limit
  homes = [heap.root(), heap.open(heap.root())]
  children = homes.map(home => heap.open(home))
  var held = List<(Variable, Ref)>(), overfull = List<Region>()
  for side, home in homes {
    residents = add_some(edit heap, home, edit rng)
    visited = add_some(edit heap, children[side], edit rng).filter(_ => rng.below(3) > 0)
    for object in visited { held.push((heap.hold(object), object)) }
    needed = residents + visited
    if needed.size > limit or needed.sum(object => heap.link_count(object)) > limit {
      overfull.push(home)
    }
  }

  outcome = heap.close_together(children, budget: 100)
  if overfull.is_empty() {
    expect outcome == if held.is_empty() { :freed } else { :copied(held.size) }
  } else {
    expect outcome is :waiting(Refusal { reason: :parent_full(home), .. }) and overfull.has(home)
    expect held.all(((variable, object)) => heap.target(variable) == object)
  }
}

// The copies come from two regions, whose parent is sometimes too full for them itself.
test "a copy is refused exactly when its destination has no room for it all" (seed: u32) {
  var heap = RegionHeap<Int>.new(), rng = random.new(seed)
  limit = 4 + rng.below(12)
  heap.core.region_limit = limit
  parent = heap.open(heap.root())
  _ = add_some(edit heap, parent, edit rng)
  destination = if rng.below(2) == 0 { heap.root() } else { heap.open(heap.root()) }
  residents = add_some(edit heap, destination, edit rng)
  children = [heap.open(parent), heap.open(parent)]
  visited =
    children.flat_map(child => add_some(edit heap, child, edit rng)).filter(_ => rng.below(3) > 0)
  variables = visited.map(object => heap.hold(object))
  needed = residents + visited
  fits = needed.size <= limit and needed.sum(object => heap.link_count(object)) <= limit

  outcome = heap.close_together(children, budget: 100, destination)
  targets = variables.map(variable => heap.target(variable))
  if fits {
    expect outcome == if visited.is_empty() { :freed } else { :copied(visited.size) }
    expect targets.all(target => target.region == destination)
  } else {
    expect outcome is :waiting(refusal) and refusal.reason == :parent_full(destination)
    expect targets == visited and heap.objects(destination) == residents
  }
}

// Tries to add a few objects to a region, and returns those that fitted.
fn add_some(edit heap: RegionHeap<Int>, region: Region, edit rng: random.Rng) -> List<Ref> {
  for _ in 0..rng.below(8) {
    _ = heap.allocate(region, 0, rng.below(3)) catch :region_full(_) { continue }
  }

  heap.objects(region)
}

// The objects in the layout's tail are those that take no room in its table.
test "a long run of one link count is noticed, whatever came before it" (seed: u32) {
  set_time_limit(120s)
  var heap = RegionHeap<Int>.new(), rng = random.new(seed)
  (mixed, links) = (rng.below(3 * large_size), rng.below(4))
  for n in 0..mixed { _ = heap.allocate(heap.root(), n, rng.below(4)) }
  for n in 0..2 * large_size { _ = heap.allocate(heap.root(), n, links) }
  expect heap.core.arenas[root_slot].layout.tail.first_object <= mixed + large_size
}
