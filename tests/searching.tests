// A waiting region that loses what kept it has to search for something else, and so does a region
// that's compacted. A close has to find out whether it covers its destination. These tests count
// the steps of the same work in a small heap and a larger one, to catch a search of the whole heap.

import random
import regions { Problem, Ref, Region, RegionHeap, Variable }
import runtime

type Numbers = RegionHeap<Int>

fn steps_so_far() -> Int {
  runtime.read(:test_steps) else panic("a test counts its steps")
}

fn steps_for_each(count: Size, work: fn() fails Problem) -> Int {
  before = steps_so_far()
  work()
  (steps_so_far() - before) / count
}

// The work is given a number of regions, and returns how many steps each of its calls took.
fn expect_to_scale(work: fn(Size) -> Int fails Problem) { expect work(1000) < 4 * work(50) }

// Opens a region with some children, and links it to an object in each.
fn add_family(edit heap: Numbers, size: Size) -> (Ref, List<Ref>) {
  parent = heap.allocate(heap.open(heap.root()), 0, links: size)
  children = List.filled_by(size, n => heap.allocate(heap.open(parent.region), n))
  for n, child in children { heap.link(parent, n, child) }
  (parent, children)
}

test "the only variable moves among a waiting region's children in a few steps" {
  set_time_limit(120s)
  expect_to_scale(size => {
    var heap = Numbers.new()
    (parent, children) = add_family(edit heap, size)
    cursor = heap.hold(children[0])
    expect heap.close(parent.region) is :waiting(_)
    steps_for_each(size, () => {
      for child in children { heap.assign(cursor, child) }
    })
  })
}

// The ways that a program can move its only hold from one object to another.
type Move = assign | hold_and_release | relink

// If the move is `relink`, the variable stays on the holder, whose link is what moves.
type Cursor { move: Move, holder: Ref, variable: Variable }

fn Cursor.new(edit heap: Numbers, move: Move, start: Ref) -> Cursor {
  holder = heap.allocate(heap.root(), 0, links: 1)
  if move == :relink { heap.link(holder, 0, start) }
  Cursor { move, holder, variable: heap.hold(if move == :relink { holder } else { start }) }
}

fn Cursor.move_to(edit self, edit heap: Numbers, next: Ref) {
  match @move {
    :assign => heap.assign(@variable, next)
    :hold_and_release => heap.release(replace(edit @variable, heap.hold(next)))
    :relink => heap.link(@holder, 0, next)
  }
}

// Returns the steps that each jump takes.
fn Cursor.jump(
  edit self,
  edit heap: Numbers,
  stops: [Ref],
  times: Size,
  edit rng: random.Rng,
) -> Int {
  steps_for_each(times, () => {
    for _ in 0..times { @move_to(edit heap, stops[rng.below(stops.size)]) }
  })
}

// How a region in a tree leads back to the one above it.
type WayUp = nested | linked | either

test "the only hold on a tree of waiting regions jumps anywhere in a few steps" (seed: u32) {
  set_time_limit(120s)
  var rng = random.new(seed)
  (way_up, width) = (WayUp.all[rng.below(WayUp.all.size)], 2 << rng.below(10))
  for move in Move.all {
    expect_to_scale(size => {
      var heap = Numbers.new()
      tree = add_tree(edit heap, size, width, way_up, edit rng)
      jump_around(edit heap, tree, move, edit rng)
    })
  }
}

// Returns an object in each region of a balanced tree. Each links to those below it.
fn add_tree(
  edit heap: Numbers,
  size: Size,
  width: Size,
  way_up: WayUp,
  edit rng: random.Rng,
) -> List<Ref> {
  var tree: List<Ref> = [heap.allocate(heap.open(heap.root()), 0, links: width + 1)]
  for n in 0..size - 1 {
    above = tree[n / width]
    is_nested = way_up == :nested or (way_up == :either and rng.below(2) == 0)
    region = heap.open(if is_nested { above.region } else { heap.root() })
    tree.push(heap.allocate(region, 0, links: width + 1))
    heap.link(above, n % width, tree[n + 1])
  }

  for n, object in tree[1..] {
    if heap.parent(object.region) == heap.root() { heap.link(object, width, tree[n / width]) }
  }

  tree
}

// Closes some objects' regions, and returns the steps that it takes to move a hold among them.
fn jump_around(edit heap: Numbers, objects: [Ref], move: Move, edit rng: random.Rng) -> Int {
  var cursor = Cursor.new(edit heap, move, objects[0])
  expect heap.close_together(objects.map(object => object.region)) is :waiting(_)
  steps = cursor.jump(edit heap, objects, 50, edit rng)
  expect objects.all(object => heap.has(object))
  steps
}

// How a tree's regions are led to from above, how they lead back, and what other links they have.
type Down = to_each_child | along_siblings
type Back = to_parent | to_top | from_last_child | from_leaves_to_top
type Across = nowhere | along_levels | at_random

// Returns the links of a balanced tree, by the numbers of its nodes. Each leads to every other.
fn draw_tree(size: Size, seed: u32) -> List<(Int, Int)> {
  var rng = random.new(seed), links = List<(Int, Int)>()
  (width, down) = (2 + rng.below(2), Down.all[rng.below(Down.all.size)])
  (back, across) = (Back.all[rng.below(Back.all.size)], Across.all[rng.below(Across.all.size)])
  for n in 1..size {
    (parent, is_first) = ((n - 1) / width, (n - 1) % width == 0)
    links.push((if down == :to_each_child or is_first { parent } else { n - 1 }, n))
    is_last = n % width == 0 or n == size - 1
    match back {
      :to_parent => links.push((n, parent))
      :to_top => links.push((n, 0))
      :from_last_child => links.push((n, if is_last { parent } else { n + 1 }))
      :from_leaves_to_top => if n * width + 1 >= size { links.push((n, 0)) }
    }

    match across {
      :nowhere => {}
      :along_levels => links.extend([(n, n - 1), (n - 1, n)])
      :at_random => links.push((n, rng.below(size)))
    }
  }

  links
}

// Links some objects and closes their regions, in any order. Any that's closed first is held until
// the links have been made.
fn link_and_close(edit heap: Numbers, objects: [Ref], links: [(Int, Int)], edit rng: random.Rng) {
  var regions = objects.map(object => object.region)
  arrange(edit regions, Order.all[rng.below(Order.all.size)], edit rng)
  early = if rng.below(3) == 0 { regions.split_off(rng.below(regions.size)) } else { [] }
  variables = early.map(region => heap.hold(heap.objects(region)[0]))
  for region in early { expect heap.close(region) is :waiting(_) }
  link_in_any_order(edit heap, links.map(((from, to)) => (objects[from], objects[to])), edit rng)
  for variable in variables { heap.release(variable) }
  if rng.below(2) == 0 {
    _ = heap.close_together(regions)
  } else {
    for region in regions { _ = heap.close(region) }
  }
}

fn lone_objects(edit heap: Numbers, count: Size) -> List<Ref> {
  List.filled_by(count, n => heap.allocate(heap.open(heap.root()), n, links: 8))
}

// Some jumps may be slow until the heap knows its way about, so this takes the average of many.
test "the only hold comes to jump about any balanced tree in a few steps" (seed: u32, move: Move) {
  set_time_limit(120s)
  expect_to_scale(size => {
    var heap = Numbers.new(), rng = random.new(seed)
    nodes = lone_objects(edit heap, 2 * size)
    var cursor = Cursor.new(edit heap, move, nodes[rng.below(nodes.size)])
    link_and_close(edit heap, nodes, draw_tree(nodes.size, seed), edit rng)
    steps = cursor.jump(edit heap, nodes, 4 * nodes.size, edit rng)
    expect nodes.all(node => heap.state(node.region) == :waiting)
    steps
  })
}

type Shape = list | list_with_shortcuts | chain_of_rings | tree

// Returns the links among some numbered regions, of which the first leads to all the others.
fn draw_shape(shape: Shape, size: Size, seed: u32) -> List<(Int, Int)> {
  if shape == :tree { return draw_tree(size, seed) }
  var rng = random.new(seed), links = List<(Int, Int)>()
  for n in 1..size {
    links.push((n - 1, n))
    if shape != :chain_of_rings {
      links.push((n, n - 1))
    } else if n % 4 == 0 {
      links.push((n, n - 4))
    }

    if shape == :list_with_shortcuts and n % 10 == 0 { links.push((n, rng.below(size))) }
  }

  links
}

// When the hold that stays put is made.
type Timing = first | before_closing | after_closing | after_jumping

// The hold is on the first region, or on a waiting one that links to it. A jump may take as long as
// a short search, which is about a hundred times as long as one among open regions.
test "beside a hold that stays put, cursors come to jump anywhere in a few steps" (
  seed: u32,
  shape: Shape,
  timing: Timing,
  stay: Move,
  moves: [Move; 3],
) {
  set_time_limit(120s)
  var heap = Numbers.new(), rng = random.new(seed)
  (size, count, is_outside) = (3000, 1 + rng.below(moves.size), rng.below(2) == 0)
  nodes = lone_objects(edit heap, size + 1)
  (stops, held) = (nodes[rng.below(size / 2)..size], nodes[if is_outside { size } else { 0 }])
  if timing == :first { _ = Cursor.new(edit heap, stay, held) }
  var cursors = moves[..count].map(move => Cursor.new(edit heap, move, nodes[size - 1]))
  among_open = cursors[0].jump(edit heap, stops, 50, edit rng)

  // If the cursors don't lead to its region, the hold has to be there by the time that that closes.
  is_early = timing == :before_closing or is_outside or shape == :chain_of_rings
  if timing != :first and is_early { _ = Cursor.new(edit heap, stay, held) }
  link_and_close(edit heap, nodes, draw_shape(shape, size, seed) + [(size, 0)], edit rng)
  if timing == :after_jumping {
    for edit cursor in cursors { _ = cursor.jump(edit heap, stops, 10, edit rng) }
  }

  if timing != :first and not is_early { _ = Cursor.new(edit heap, stay, held) }
  for _ in 0..size {
    for edit cursor in cursors { _ = cursor.jump(edit heap, stops, 1, edit rng) }
  }

  expect cursors[0].jump(edit heap, stops, size, edit rng) < 100 * among_open
}

test "the variables in a waiting region's children are released in a few steps each" {
  set_time_limit(120s)
  expect_to_scale(size => {
    var heap = Numbers.new()
    (parent, children) = add_family(edit heap, size)
    variables = children.map(child => heap.hold(child))
    expect heap.close(parent.region) is :waiting(_)
    steps_for_each(size, () => {
      for variable in variables { heap.release(variable) }
    })
  })
}

type Order = oldest_first | newest_first | shuffled

fn arrange<T: Owned>(edit items: List<T>, order: Order, edit rng: random.Rng) {
  match order {
    :oldest_first => {}
    :newest_first => items.reverse()
    :shuffled => rng.shuffle(edit items)
  }
}

// A visitor is the hub's child or links to it. The hub links back to some, which then outlast their
// variables, and those that have no variable only last that way.
test "a waiting region's visitors are released in any order in a few steps each" (
  seed: u32,
  closing: Order,
  releasing: Order,
) {
  set_time_limit(120s)
  var rng = random.new(seed)
  (nested, held, linked_back) = (rng.below(3), 1 + rng.below(2), rng.below(3))
  expect_to_scale(size => {
    var heap = Numbers.new(), variables = List<Variable>()
    hub = heap.allocate(heap.open(heap.root()), 0, links: size)
    var regions: List<Region> = [hub.region]
    for n in 0..size {
      is_nested = rng.below(2) < nested
      visitor = heap.allocate(heap.open(if is_nested { hub.region } else { heap.root() }), n, 1)
      if not is_nested { heap.link(visitor, 0, hub) }
      is_held = n == 0 or rng.below(2) < held
      if is_held { variables.push(heap.hold(visitor)) }
      if not is_held or rng.below(2) < linked_back { heap.link(hub, n, visitor) }
      regions.push(visitor.region)
    }

    arrange(edit regions, closing, edit rng)
    arrange(edit variables, releasing, edit rng)
    expect heap.close_together(regions) is :waiting(_)
    steps = steps_for_each(size, () => {
      for variable in variables { heap.release(variable) }
    })

    expect regions.all(region => heap.state(region) == :freed)
    steps
  })
}

// Each of a request's regions is held, or is led to by one that was added before it, perhaps by way
// of a waiting region that the request doesn't cover. Some have been closed already.
test "a close goes over the regions that it covers, and not over the tables that they link to" (
  seed: u32,
) {
  set_time_limit(120s)
  expect_to_scale(size => {
    var heap = Numbers.new(), rng = random.new(seed), links = List<(Ref, Ref)>()
    tables = List.filled_by(2, _ => add_family(edit heap, size).0)
    variables = tables.map(table => heap.hold(table))
    request = add_request(edit heap, edit rng)
    var early = tables.map(table => table.region)
    for n, object in request {
      if n == 0 or rng.below(6) == 0 {
        _ = heap.hold(object)
      } else if rng.below(4) == 0 {
        between = heap.allocate(heap.open(heap.root()), 0, links: 1)
        links.extend([(request[rng.below(n)], between), (between, object)])
        early.push(between.region)
      } else {
        links.push((request[rng.below(n)], object))
      }

      links.push((object, request[rng.below(request.size)]))
      if n > 0 and rng.below(4) == 0 { early.push(object.region) }
    }

    for table in tables { links.push((request[rng.below(request.size)], table)) }
    link_in_any_order(edit heap, links, edit rng)
    rng.shuffle(edit early)
    for region in early { expect heap.close(region) is :waiting(_) }
    for variable in variables { heap.release(variable) }

    var regions = request.map(object => object.region)
    rng.shuffle(edit regions)
    steps_for_each(1, () => { expect heap.close_together(regions) is :waiting(_) })
  })
}

// Returns an object in each of a few new regions, some of which are nested in others.
fn add_request(edit heap: Numbers, edit rng: random.Rng) -> List<Ref> {
  var request = List<Ref>()
  for _ in 0..1 + rng.below(8) {
    parent = request.get(rng.below(request.size + 1))?.region else heap.root()
    request.push(heap.allocate(heap.open(parent), 0, links: 10))
  }

  rng.shuffle(edit request)
  request
}

// Makes each link in the first of its object's links that's empty.
fn link_in_any_order(edit heap: Numbers, take links: List<(Ref, Ref)>, edit rng: random.Rng) {
  rng.shuffle(edit links)
  for (from, to) in links {
    var link = 0
    while heap.follow(from, link) is not none { link += 1 }
    heap.link(from, link, to)
  }
}

// What a heap may have any number of, without slowing a region's compaction.
type Clutter = dropped_objects | open_children | waiting_children | visitors_of_a_neighbor

test "compacting a region goes over neither what it drops nor the rest of the heap" {
  set_time_limit(120s)
  (clutter, budget) = (each(Clutter.all), each(0, 1))
  expect_to_scale(size => {
    var heap = Numbers.new()
    region = heap.open(heap.root())
    neighbor = heap.allocate(heap.open(heap.root()), 0)
    kept = heap.allocate(region, 0, links: 1)
    heap.link(kept, 0, neighbor)
    heap.link(heap.allocate(heap.open(region), 0, links: 1), 0, kept)
    for _ in 0..size { add_clutter(edit heap, clutter, kept, neighbor) }
    expect heap.close(neighbor.region) is :waiting(_)
    steps_for_each(1, () => {
      expect (heap.compact(region, budget) is :compacted(_)) == (budget == 1)
    })
  })
}

fn add_clutter(edit heap: Numbers, clutter: Clutter, kept: Ref, neighbor: Ref) {
  match clutter {
    :dropped_objects => heap.link(heap.allocate(kept.region, 0, links: 1), 0, neighbor)
    :open_children | :waiting_children => {
      // The child has been a visitor, but isn't one now.
      child = heap.allocate(heap.open(kept.region), 0, links: 1)
      heap.link(child, 0, kept)
      heap.unlink(child, 0)
      _ = heap.hold(child)
      if clutter == :waiting_children { expect heap.close(child.region) is :waiting(_) }
    }
    :visitors_of_a_neighbor =>
      heap.link(heap.allocate(heap.open(heap.root()), 0, links: 1), 0, neighbor)
  }
}

test "a close goes over none of its destination's ancestors, children or visitors" {
  set_time_limit(120s)
  budget = each(0, 1)
  expect_to_scale(size => {
    var heap = Numbers.new(), destination = heap.root()
    for _ in 0..size { destination = heap.open(destination) }
    resident = heap.allocate(destination, 0)
    for n in 0..size {
      heap.link(heap.allocate(heap.open(destination), n, links: 1), 0, resident)
    }

    result = heap.allocate(heap.open(heap.root()), 0, links: 1)
    heap.link(result, 0, resident)
    _ = heap.hold(result)
    steps_for_each(1, () => {
      expect (heap.close(result.region, budget, destination) == :copied(1)) == (budget == 1)
    })
  })
}
