// The heap guesses each region's size from those before it, and prepares for objects in batches.
// These regions are large and varied enough to make every kind of guess wrong.

import bytes
import random
import regions { Ref, RegionHeap }

// An object's value is its position here, and its link n points n objects back, if there is one.
type Filled { objects: List<Ref>, link_counts: List<Size> }

fn fill(edit heap: RegionHeap<Int>, size: Size, run_size: Size, edit rng: random.Rng) -> Filled {
  region = heap.open(heap.root())
  var filled = Filled { objects: [], link_counts: [] }, links: Size = 0
  for n in 0..size {
    if n % run_size == 0 { links = rng.below(4) }
    filled.objects.push(heap.allocate(region, n, links))
    filled.link_counts.push(links)
    for link in 0..min(links, n + 1) {
      heap.link(filled.objects[n], link, filled.objects[n - link])
    }
  }

  filled
}

fn Filled.expect_whole(self, heap: RegionHeap<Int>) {
  expect heap.objects(@objects[0].region) == @objects
  for n, object in @objects {
    expect heap.get(object) == n and heap.link_count(object) == @link_counts[n]
    for link in 0..@link_counts[n] { expect heap.follow(object, link) == @objects.get(n - link) }
  }
}

test "a region keeps its objects and links, whatever the sizes of those before it" {
  set_time_limit(120s)
  run_size = each(1, 7, 10_000)
  var heap = RegionHeap<Int>.new(), rng = random.new(run_size), kept = List<Filled>()
  for n, size in [300, 2, 300, 300, 5000, 1, 4097, 6000, 4096, 4095, 3, 4200] {
    filled = fill(edit heap, size, run_size, edit rng)
    filled.expect_whole(heap)
    if n % 3 == 1 and size > 2 {
      expect heap.close(filled.objects[0].region) == :freed
    } else {
      kept.push(filled)
    }
  }

  for filled in kept { filled.expect_whole(heap) }
}

test "a region takes objects between the copies that come into it" {
  var heap = RegionHeap<Int>.new(), all = List<Ref>()
  parent = heap.open(heap.root())
  for n in 0..100 {
    all.push(heap.allocate(parent, 2 * n, links: 1))
    child = heap.open(parent)
    heap.link(all[2 * n], 0, heap.allocate(child, 2 * n + 1, links: 1 + n / 50))
    expect heap.close(child, budget: 1) == :copied(1)
    all.push(heap.follow(all[2 * n], 0) else panic("the link follows the copy"))
  }

  expect heap.objects(parent) == all
  for n, object in all { expect heap.get(object) == n }
}

test "a region that's handed the last one's lists has none of its values or links" {
  var heap = RegionHeap<Text>.new()
  outside = heap.allocate(heap.open(heap.root()), "outside")
  for size in [5, 5, 3, 8] {
    region = heap.open(heap.root())
    objects = List.filled_by(size, n => heap.allocate(region, "{n} of {size}", links: 2))
    expect heap.objects(region) == objects
    for n, object in objects {
      expect heap.get(object) == "{n} of {size}"
      expect heap.follow(object, 0) is none and heap.follow(object, 1) is none
      heap.link(object, 0, object)
      heap.link(object, 1, outside)
    }

    expect heap.close(region) == :freed and heap.visit_count(outside.region) == 0
  }
}

data Blank {}

fn memory_of(heap: RegionHeap<Blank>) -> Int {
  bytes.memory_size(heap) else panic("a heap of plain values can be measured")
}

test "objects with no links take just their values, even after mixed link counts" {
  set_time_limit(120s)
  var heap = RegionHeap<Blank>.new()
  for n in 0..5000 { _ = heap.allocate(heap.root(), Blank {}, links: n % 3) }
  for _ in 0..5000 { _ = heap.allocate(heap.root(), Blank {}) }
  before = memory_of(heap)
  for _ in 0..20_000 { _ = heap.allocate(heap.root(), Blank {}) }

  // Each value counts as a byte, and the total is rounded up. A row in the table would be 4 more.
  expect memory_of(heap) - before < 2 * 20_000
}
