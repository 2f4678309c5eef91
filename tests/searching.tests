// A waiting region that loses what kept it has to search for something else. These tests count the
// steps of the same work in a small heap and a larger one, to catch a search that covers it all.

import regions { Problem, Ref, RegionHeap }
import runtime

type Numbers = RegionHeap<Int>

fn steps_so_far() -> Int {
  runtime.read(:test_steps) else panic("a test counts its steps")
}

fn steps_for_each(count: Size, work: fn() fails Problem) -> Int {
  before = steps_so_far()
  work()
  (steps_so_far() - before) / count
}

// The work is given a number of regions, and returns how many steps each of its calls took.
fn expect_to_scale(work: fn(Size) -> Int fails Problem) { expect work(1000) < 4 * work(50) }

// Opens a region with some children, and links it to an object in each.
fn add_family(edit heap: Numbers, size: Size) -> (Ref, List<Ref>) {
  parent = heap.allocate(heap.open(heap.root()), 0, links: size)
  children = List.filled_by(size, n => heap.allocate(heap.open(parent.region), n))
  for n, child in children { heap.link(parent, n, child) }
  (parent, children)
}

test "the only variable moves among a waiting region's children in a few steps" {
  set_time_limit(120s)
  expect_to_scale(size => {
    var heap = Numbers.new()
    (parent, children) = add_family(edit heap, size)
    cursor = heap.hold(children[0])
    expect heap.close(parent.region) is :waiting(_)
    steps_for_each(size, () => {
      for child in children { heap.assign(cursor, child) }
    })
  })
}
