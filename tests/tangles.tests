// Rewires more waiting regions than the plain model could, and checks that just those that a
// variable leads to survive. A wrong choice of keeper only shows in a tangle of some size.

import random
import regions { Ref, RegionHeap, Variable }

const link_count = 3

// Each region has one object, whose value is its position in `objects`.
type Tangle {
  heap: RegionHeap<Int> = RegionHeap.new(),
  objects: List<Ref> = [],
  links: List<List<Int?>> = [],
  variables: List<Variable> = [],
  held: List<Int> = [],
}

fn Tangle.add(edit self) -> Int {
  id = @objects.size
  @objects.push(@heap.allocate(@heap.open(@heap.root()), id, link_count))
  @links.push(List<Int?>.filled(link_count, none))
  id
}

fn Tangle.link(edit self, from: Int, link: Int, to: Int) {
  @heap.link(@objects[from], link, @objects[to])
  @links[from][link] = to
}

fn Tangle.survivors(self) -> Set<Int> {
  var found = Set.of(@held), next = 0
  while next < found.size {
    found.extend(@links[found.key_at(next)].filter_map(link => link))
    next += 1
  }

  found
}

// Puts a new waiting region in the middle of one of a region's links.
fn Tangle.insert(edit self, from: Int, link: Int, other: Int) {
  added = @add()
  if @links[from][link] is some(after) { @link(added, 0, after) }
  @link(added, 1, other)
  @link(from, link, added)
  expect @heap.close(@objects[added].region) is :waiting(_)
}

fn rewire(seed: u32, size: Size, steps: Size) {
  var tangle = Tangle {}, rng = random.new(seed)
  first = tangle.add()
  tangle.variables = List.filled_by(1 + rng.below(2), _ => tangle.heap.hold(tangle.objects[first]))
  tangle.held = tangle.variables.map(_ => first)
  _ = tangle.heap.close(tangle.objects[first].region)

  var alive = tangle.survivors()
  for _ in 0..steps {
    (a, b) = (alive.key_at(rng.below(alive.size)), alive.key_at(rng.below(alive.size)))
    if alive.size < size {
      tangle.insert(a, rng.below(link_count), b)
    } else if rng.below(2) == 0 {
      tangle.link(a, rng.below(link_count), b)
    } else {
      variable = rng.below(tangle.variables.size)
      tangle.heap.assign(tangle.variables[variable], tangle.objects[a])
      tangle.held[variable] = a
    }

    alive = tangle.survivors()
    for id, object in tangle.objects { expect tangle.heap.has(object) == alive.has(id) }
  }
}

test "just the regions that a variable leads to survive in a large tangle" (seed: u32) {
  set_time_limit(120s)
  rewire(seed, size: 25, steps: 300)
}

// Here the searches are long enough to call for surveys, whose signposts then go out of date.
test "just those survive in a tangle that the heap has had to learn" (seed: u32) {
  set_time_limit(120s)
  rewire(seed, size: 120, steps: 700)
}

test "a syntax tree survives when its only holder is a new waiting request each time" (seed: u32) {
  set_time_limit(120s)
  var heap = RegionHeap<Int>.new(), rng = random.new(seed)
  nodes = List.filled_by(255, n => heap.allocate(heap.open(heap.root()), n, links: 3))
  for i in 1..nodes.size {
    parent = nodes[(i - 1) / 2]
    heap.link(nodes[i], 0, parent)
    if i % 2 == 1 { heap.link(parent, 1, nodes[i]) } else { heap.link(nodes[i - 1], 2, nodes[i]) }
  }

  cursor = heap.hold(nodes[0])
  expect heap.close_together(nodes.map(node => node.region)) is :waiting(_)
  for _ in 0..1000 { heap.assign(cursor, nodes[rng.below(nodes.size)]) }

  var previous: Ref? = none
  for _ in 0..200 {
    request = heap.allocate(heap.open(heap.root()), 0, links: 1)
    heap.link(request, 0, nodes[rng.below(nodes.size)])
    if previous is some(holder) { expect heap.state(holder.region) == :waiting }
    heap.assign(cursor, request)
    if previous is some(holder) { expect heap.state(holder.region) == :freed }
    expect heap.close(request.region) is :waiting(_)
    expect nodes.all(node => heap.has(node))
    previous = request
  }

  last = heap.target(cursor)
  heap.release(cursor)
  expect not heap.has(last) and nodes.all(node => heap.state(node.region) == :freed)
}
