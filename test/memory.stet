// Checks how much memory a heap holds. A list's spare capacity counts, since the allocator may hand
// out pages that are already resident, and no claim can see it.

import bytes
import random
import regions { Problem, Region, Variable }
import runtime
import tasks
import ./helpers { Numbers, add_chain, draw_size, ensure_compacted }

const megabyte = 1 << 20

fn main() {
  compacted_connections()
  results_between_scratch_regions()
  for seed in 0..10 { any_mix_of_regions(seed) }
  small_parent_of_a_large_copy()
  for seed in 0..40 { any_life_of_a_family(seed) }
  compacted_large_region()
}

// The runtime's figure comes from a sample, so this waits for a fresh one.
fn bytes_in_use() -> Int {
  _ = tasks.sleep(30ms)
  runtime.read(:memory) else panic("a native program knows its memory")
}

// Runs some work on a new heap, which then mustn't hold more bytes than the work returned. That's
// measured by dropping it, since the allocator keeps a few megabytes of what the work has freed.
// It lets go of those on a timer, which can spoil one measurement, but not three in a row.
fn ensure_fits(name: Str, work: fn(edit Numbers) -> Int fails Problem) {
  for _ in 0..3 {
    var heap = Numbers.new()
    allowed = work(edit heap)
    with_heap = bytes_in_use()
    _ = replace(edit heap, Numbers.new())
    held = with_heap - bytes_in_use()
    Console.print("{name}: {held / 1024} KB held, and {allowed / 1024} KB allowed")
    if held <= allowed { return }
  }

  panic("the heap holds too much")
}

fn filled(edit heap: Numbers, objects: Size, links: Size) -> Region {
  region = heap.open(heap.root())
  for n in 0..objects { _ = heap.allocate(region, n, links) }
  region
}

// The results come to 4 MB, and each scratch region to 8 MB.
fn results_between_scratch_regions() {
  ensure_fits("results between scratch regions", (edit heap) => {
    for _ in 0..50 {
      _ = heap.close(filled(edit heap, 500_000, links: 2))
      _ = filled(edit heap, 5000, links: 2)
    }

    24 * megabyte
  })
}

// Whatever came before them, the regions that are left take at most twice what their objects need,
// apart from the latest, which may have room to be as large as any was.
fn any_mix_of_regions(seed: Int) {
  ensure_fits("mix {seed}", (edit heap) => {
    var rng = random.new(seed), kept = 0, largest = 0
    for _ in 0..1000 {
      (objects, links) = (draw_size(edit rng, 19), rng.below(4))
      region = filled(edit heap, objects, links)
      needed = objects * (8 + 4 * links)
      largest = max(largest, needed)

      // Most programs only keep their smaller regions, which is when waste shows.
      if objects > 20_000 or rng.below(3) == 0 {
        _ = heap.close(region)
        continue
      }

      kept += needed
      if rng.below(2) == 0 {
        _ = heap.hold(heap.allocate(region, 0))
        _ = heap.close(region)
      }
    }

    2 * kept + 2 * largest + megabyte
  })
}

// The parent is small when it's closed, and takes 20 MB of copies while it waits.
fn small_parent_of_a_large_copy() {
  ensure_fits("small parent of a large copy", (edit heap) => {
    parent = heap.open(heap.root())
    child = heap.open(parent)
    variable = heap.hold(add_chain(edit heap, child, 500_000, links: 8))
    _ = heap.allocate(parent, 0)
    _ = heap.close(parent)
    _ = heap.close(child, budget: 500_000)
    heap.release(variable)
    megabyte
  })
}

// However some nested regions were filled, closed and copied, their memory goes when they do.
fn any_life_of_a_family(seed: Int) {
  ensure_fits("family {seed}", (edit heap) => {
    var rng = random.new(seed), family: List<Region> = [heap.open(heap.root())]
    for n in 0..2 { family.push(heap.open(family[rng.below(n + 1)])) }
    rng.shuffle(edit family)
    variables = family.map(region => {
      objects = if rng.below(2) == 0 { 1 + rng.below(20) } else { 100_000 }
      heap.hold(add_chain(edit heap, region, objects, links: 1 + rng.below(8)))
    })

    // Nothing is copied to the root, where it would stay.
    for _ in 0..8 {
      region = family[rng.below(family.size)]
      if heap.state(region) == :freed { continue }
      can_copy = heap.parent(region) != heap.root() and rng.below(2) == 0
      _ = heap.close(region, budget: if can_copy { 1_000_000 } else { 0 })
    }

    for variable in variables { heap.release(variable) }
    _ = heap.close_together(family.filter(region => heap.state(region) != :freed))
    megabyte
  })
}

// This heap is too small to measure by dropping it, so its contents are added up. That leaves out
// spare capacity, so the whole program also mustn't grow by more than the allocator may keep.
fn compacted_connections() {
  var heap = Numbers.new(), rng = random.new(1)
  connections =
    List.filled_by(1000, n => heap.hold(heap.allocate(heap.open(heap.root()), n, links: 1)))
  for _ in 0..500_000 { serve(edit heap, connections[rng.below(connections.size)]) }
  (size, in_use) = (size_of(heap), bytes_in_use())
  for _ in 500_000..5_000_000 { serve(edit heap, connections[rng.below(connections.size)]) }
  Console.print("compacted connections: {size / 1024} KB, and then {size_of(heap) / 1024} KB")
  if size_of(heap) > 2 * size { panic("the heap keeps growing") }
  if bytes_in_use() > in_use + 4 * megabyte { panic("the heap's spare capacity keeps growing") }
}

fn size_of(heap: Numbers) -> Int {
  bytes.memory_size(heap) else panic("a heap of plain values can be measured")
}

// A request leaves 7 objects in its connection, in place of the last 7.
fn serve(edit heap: Numbers, variable: Variable) {
  connection = heap.target(variable)
  request = heap.open(connection.region)
  heap.link(connection, 0, add_chain(edit heap, request, 7, links: 1))
  if heap.close(request, budget: 7) != :copied(7) { panic("the result isn't copied") }
  if heap.object_count(connection.region) > 64 {
    ensure_compacted(edit heap, connection.region, kept: 8, dropped: 63)
  }
}

// The region's objects come to 120 MB.
fn compacted_large_region() {
  ensure_fits("compacted large region", (edit heap) => {
    region = heap.open(heap.root())
    _ = heap.hold(add_chain(edit heap, region, 10, links: 1))
    _ = add_chain(edit heap, region, 9_999_990, links: 1)
    ensure_compacted(edit heap, region, kept: 10, dropped: 9_999_990)
    megabyte
  })
}
