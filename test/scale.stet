// Runs the heap at full size, checks the outcomes, and prints how long each part takes. Work that
// was quadratic in any of these shapes would take hours.

import random
import regions { Ref, RegionHeap }
import ./helpers { Numbers, add_chain, ensure, ensure_compacted, lone_object, lone_objects }

const many_objects = 10_000_000
const many_regions = 1_000_000

fn main() {
  one_large_region()
  past_a_billion()
  large_copy()
  distant_cache()
  large_compaction()
  root_compaction()
  long_stale_cycle()
  short_requests()
  crossing_links()
  waiting_ring()
  waiting_queue()
  waiting_list()
  waiting_history()
  waiting_hub()
  waiting_family()
  deep_nesting()
}

fn timed<E>(name: Str, count: Size, work: fn() fails E) fails E {
  start = Clock.monotonic()
  work()
  elapsed = Clock.monotonic() - start
  each = F64(elapsed.micros()) * 1000.0 / F64(count)
  Console.print(
    "{name.pad_end(52)}{"{elapsed}".pad_start(12)}{each.to_fixed(1).pad_start(9)} ns each"
  )
}

fn chain_size(heap: Numbers, first: Ref) -> Size {
  var at = first
  for size in 1..Int.max_value() { at = heap.follow(at, 0) else return size }
  panic("the chain never ends")
}

fn one_large_region() {
  var heap = Numbers.new()
  region = heap.open(heap.root())
  variable = heap.hold(heap.allocate(region, 0))
  timed("allocate and link an object", many_objects, () => {
    heap.assign(variable, add_chain(edit heap, region, many_objects))
  })

  timed("follow a link", many_objects, () => {
    ensure(chain_size(heap, heap.target(variable)) == many_objects, "the chain is whole")
  })

  timed("refuse a budget of 10 in that region", 100_000, () => {
    for _ in 0..100_000 {
      ensure(heap.close(region, budget: 10) is :waiting(_), "it waits")
    }
  })

  timed("free that region, for each object", many_objects, () => heap.release(variable))
  ensure(heap.state(region) == :freed, "the large region is freed")
}

data Blank {}

// A cell can't hold an index this high, so these links are kept elsewhere.
fn past_a_billion() {
  var heap = RegionHeap<Blank>.new()
  places = [heap.root(), heap.open(heap.root())]
  timed("allocate an object with no value or links", 2 << 30, () => {
    for region in places {
      for _ in 0..1 << 30 { _ = heap.allocate(region, Blank {}) }
    }
  })

  [in_root, first, second] = [0, 1, 1].map(n => heap.allocate(places[n], Blank {}, links: 2)) else {
    panic("there are three")
  }

  heap.link(first, 0, second)
  heap.link(second, 1, in_root)
  heap.link(in_root, 0, first)
  ensure(heap.follow(first, 0) == second and heap.follow(second, 1) == in_root, "they're linked")
  ensure(heap.close(places[1], budget: 2) == :copied(2), "both are copied")
  copied = heap.follow(in_root, 0) else panic("the link follows the copy")
  next = heap.follow(copied, 0) else panic("the copy keeps its link")
  ensure(next.region == heap.root() and heap.follow(next, 1) == in_root, "the copy is whole")

  variable = heap.hold(copied)
  ensure_compacted(edit heap, heap.root(), kept: 3, dropped: 1 << 30)
  ensure(heap.follow(heap.target(variable), 0) is some(kept) and heap.has(kept), "the link is kept")
}

fn large_copy() {
  var heap = Numbers.new()
  region = heap.open(heap.root())
  variable = heap.hold(add_chain(edit heap, region, 1_000_000))
  timed("copy an object out", 1_000_000, () => {
    ensure(heap.close(region, budget: 1_000_000) == :copied(1_000_000), "all are copied")
  })

  ensure(chain_size(heap, heap.target(variable)) == 1_000_000, "the copy is whole")
}

// The cache is nested a million deep, and all the requests' results pile up in it.
fn distant_cache() {
  var heap = Numbers.new(), cache = heap.root()
  for _ in 0..many_regions { cache = heap.open(cache) }
  connection = heap.open(heap.root())
  newest = heap.hold(heap.allocate(cache, 0, links: 1))
  timed("copy a request's result to a deeply nested cache", many_regions, () => {
    for n in 0..many_regions {
      result = heap.allocate(heap.open(connection), n, links: 1)
      heap.link(result, 0, heap.target(newest))
      heap.assign(newest, result)
      ensure(heap.close(result.region, budget: 1, destination: cache) == :copied(1), "it's copied")
    }
  })

  ensure(chain_size(heap, heap.target(newest)) == many_regions + 1, "the results are whole")
  top = heap.open(heap.root())
  var deepest = top
  for _ in 1..many_regions { deepest = heap.open(deepest) }
  heap.assign(newest, add_chain(edit heap, deepest, 1_000_000))
  timed("copy to it from as deep a region, for each object", 1_000_000, () => {
    outcome = heap.close_together([top, connection], budget: 1_000_000, destination: cache)
    ensure(outcome == :copied(1_000_000), "all are copied")
  })

  ensure(heap.object_count(cache) == many_regions + 1_000_001, "the cache has them all")
}

fn large_compaction() {
  var heap = Numbers.new()
  region = heap.open(heap.root())
  variable = heap.hold(add_chain(edit heap, region, 10))
  var last = heap.target(variable)
  for n in 10..many_objects {
    object = heap.allocate(region, n, links: 2)
    heap.link(object, 0, replace(edit last, object))
  }

  timed("refuse to compact a large region to 9 objects", 100_000, () => {
    for _ in 0..100_000 {
      ensure(heap.compact(region, budget: 9) is :refused(_), "it's refused")
    }
  })

  timed("compact it to 10, for each dropped object", many_objects, () => {
    ensure_compacted(edit heap, region, kept: 10, dropped: many_objects - 10)
  })

  timed("compact those 10 again", 100_000, () => {
    for _ in 0..100_000 { ensure_compacted(edit heap, region, kept: 10, dropped: 0) }
  })

  heap.assign(variable, add_chain(edit heap, region, 1_000_000))
  timed("keep an object, as one of a million", 1_000_000, () => {
    ensure_compacted(edit heap, region, kept: 1_000_000, dropped: 10)
  })

  ensure(chain_size(heap, heap.target(variable)) == 1_000_000, "the chain is whole")
}

fn root_compaction() {
  var heap = Numbers.new()
  _ = heap.allocate(heap.root(), 0)
  settings = heap.allocate(heap.root(), 1)
  last = add_chain(edit heap, heap.open(heap.root()), many_objects)
  heap.link(last, 1, settings)
  timed("compact the root, for each link elsewhere", 2 * many_objects, () => {
    ensure_compacted(edit heap, heap.root(), kept: 1, dropped: 1)
  })

  ensure(heap.follow(last, 1) is some(moved) and heap.get(moved) == 1, "the link follows")
}

// The cycle goes back and forth between the open region and the waiting ones, so each object is
// only found to be in use once the waiting region before it is.
fn long_stale_cycle() {
  var heap = Numbers.new()
  region = heap.open(heap.root())
  objects = List.filled_by(many_regions, n => heap.allocate(region, n, links: 1))
  for i, object in objects {
    between = lone_object(edit heap)
    heap.link(between, 0, object)
    heap.link(objects[(i + 1) % objects.size], 0, between)
    ensure(heap.close(between.region) is :waiting(_), "the region waits")
  }

  variable = heap.hold(objects[0])
  timed("keep a cycle through waiting regions, for each", objects.size, () => {
    ensure_compacted(edit heap, region, kept: objects.size, dropped: 0)
  })

  between = heap.follow(heap.target(variable), 0) else panic("the cycle is whole")
  heap.release(variable)
  timed("drop that cycle, for each region", objects.size, () => {
    ensure_compacted(edit heap, region, kept: 0, dropped: objects.size)
  })

  ensure(not heap.has(between), "the waiting regions are freed")
}

fn short_requests() {
  var heap = Numbers.new()
  settings = heap.allocate(heap.root(), 0)
  timed("open and close an empty region", many_regions, () => {
    for _ in 0..many_regions {
      ensure(heap.close(heap.open(heap.root())) is :freed, "it's freed")
    }
  })

  timed("the same with 20 objects and a link out", many_regions, () => {
    for _ in 0..many_regions {
      region = heap.open(heap.root())
      heap.link(add_chain(edit heap, region, 20), 1, settings)
      ensure(heap.close(region) is :freed, "it's freed")
    }
  })
}

fn crossing_links() {
  var heap = Numbers.new()
  objects = lone_objects(edit heap, 1000)
  timed("point a link at another region", many_objects, () => {
    for n in 0..many_objects { heap.link(objects[n % 1000], 0, objects[n % 997]) }
  })

  pair = [objects[0], heap.allocate(objects[0].region, 0)]
  variable = heap.hold(pair[0])
  timed("move a variable within a region", many_objects, () => {
    for n in 0..many_objects { heap.assign(variable, pair[n % 2]) }
  })
}

fn waiting_ring() {
  var heap = Numbers.new()
  ring = lone_objects(edit heap, many_regions)
  for i, object in ring { heap.link(object, 0, ring[(i + 1) % ring.size]) }
  anchor = heap.hold(ring[0])
  group = ring.map(object => object.region)
  timed("close a visited ring, for each region", ring.size, () => {
    ensure(heap.close_together(group) is :waiting(_), "the ring waits")
  })

  cursor = heap.hold(ring[0])
  timed("move a variable around it", ring.size, () => {
    for object in ring { heap.assign(cursor, object) }
  })

  heap.release(cursor)
  timed("free it, for each region", ring.size, () => heap.release(anchor))
  ensure(ring.all(object => not heap.has(object)), "the ring is freed")
}

// Each message has its own region, which is closed as soon as it's in the doubly linked queue.
fn waiting_queue() {
  var heap = Numbers.new(), last = lone_object(edit heap)
  front = heap.hold(last)
  timed("add a waiting region to a queue", many_regions, () => {
    for _ in 0..many_regions {
      message = lone_object(edit heap)
      heap.link(last, 0, message)
      heap.link(message, 1, last)
      ensure(heap.close(last.region) is :waiting(_), "the message waits")
      last = message
    }
  })

  timed("take one from it", many_regions, () => {
    while heap.follow(heap.target(front), 0) is some(next) {
      done = heap.target(front)
      heap.assign(front, next)
      heap.unlink(next, 1)
      ensure(not heap.has(done), "the message is freed")
    }
  })
}

// Each insertion takes away the link that was keeping all the rest of the list.
fn waiting_list() {
  var heap = Numbers.new(), rng = random.new(1)
  var list: List<Ref> = [lone_object(edit heap)]
  head = heap.hold(list[0])
  timed("insert a waiting region anywhere in a list", 200_000, () => {
    for _ in 0..200_000 {
      before = list[rng.below(list.size)]
      item = lone_object(edit heap)
      if heap.follow(before, 0) is some(after) { heap.link(item, 0, after) }
      heap.link(before, 0, item)
      ensure(heap.close(item.region) is :waiting(_), "the item waits")
      list.push(item)
    }
  })

  ensure(chain_size(heap, heap.target(head)) == list.size, "the list is whole")
}

// A cursor is all that keeps a doubly linked list, so each move takes away what kept all of it.
fn waiting_history() {
  var heap = Numbers.new()
  steps = lone_objects(edit heap, many_regions)
  for i in 1..steps.size {
    heap.link(steps[i], 0, steps[i - 1])
    heap.link(steps[i - 1], 1, steps[i])
  }

  cursor = heap.hold(steps[0])
  ensure(heap.close_together(steps.map(step => step.region)) is :waiting(_), "the history waits")
  timed("move the only cursor to the next waiting region", steps.size, () => {
    for step in steps { heap.assign(cursor, step) }
  })

  timed("move it back five at a time", steps.size / 5, () => {
    for i in 1..=steps.size / 5 { heap.assign(cursor, steps[steps.size - 5 * i]) }
  })

  ensure(steps.all(step => heap.has(step)), "the history is whole")
}

// Many waiting regions point at one more, and each that goes is the one that was keeping it.
fn waiting_hub() {
  var heap = Numbers.new()
  hub = lone_object(edit heap)
  for _ in 0..many_regions {
    spoke = lone_object(edit heap)
    heap.link(spoke, 0, hub)
    _ = heap.hold(spoke)
    ensure(heap.close(spoke.region) is :waiting(_), "the spoke waits")
  }

  ensure(heap.close(hub.region) is :waiting(_), "the hub waits")
  timed("free one of a waiting region's visitors", many_regions, () => {
    while heap.has(hub) {
      :variable(keeper) = heap.why_waiting(hub.region)[0].from else panic("a variable keeps it")
      heap.release(keeper)
    }
  })
}

// A waiting parent links to all its children, so it keeps each of the regions that could keep it.
fn waiting_family() {
  var heap = Numbers.new()
  parent = heap.allocate(heap.open(heap.root()), 0, links: many_regions)
  children = List.filled_by(many_regions, n => heap.allocate(heap.open(parent.region), n))
  for n, child in children { heap.link(parent, n, child) }
  cursor = heap.hold(parent)
  ensure(heap.close(parent.region) is :waiting(_), "the family waits")
  timed("move the only cursor to a waiting sibling", children.size, () => {
    for child in children { heap.assign(cursor, child) }
  })

  ensure(children.all(child => heap.has(child)), "the family is whole")
  variables = children.map(child => heap.hold(child))
  heap.release(cursor)
  timed("release each sibling, from the oldest on", children.size, () => {
    for variable in variables { heap.release(variable) }
  })

  ensure(not heap.has(parent), "the family is freed")
}

fn deep_nesting() {
  var heap = Numbers.new()
  top = heap.open(heap.root())
  var deepest = top
  for _ in 1..many_regions { deepest = heap.open(deepest) }
  variable = heap.hold(heap.allocate(deepest, 0))
  timed("close deeply nested regions, for each", many_regions, () => {
    ensure(heap.close(top, budget: 1) == :copied(1), "the deepest object is copied")
  })

  ensure(heap.target(variable).region == heap.root(), "it's in the root")
}
