// This file is only here for its proofs. A generic function's claims are proved for the types that
// it's called with, so this makes every call on heaps of three very different kinds of value.

import ./regions { Region, RegionHeap, Tally }

pub unique type Ticket { number: Int, notes: List<Text> }

pub fn use_heaps() {
  make_every_call(7, 8)
  make_every_call<Text>("seven", "eight")
  make_every_call(Ticket { number: 7, notes: [] }, Ticket { number: 8, notes: [] })
  edit_in_place(7, (edit number) => number += 1)
  edit_in_place<Text>("seven", (edit text) => text.add("!"))
  edit_in_place(Ticket { number: 7, notes: [] }, (edit ticket) => ticket.notes.push("seen"))
}

fn make_every_call<T: Owned>(take value: T, take other: T) {
  var heap = RegionHeap<T>.new()
  region = heap.open(heap.root())
  object = heap.allocate(region, value, links: 1)
  if edit heap.get(object) is some(stored) { stored = other }
  variable = heap.hold(object)
  heap.link(object, 0, heap.target(variable))
  heap.unlink(object, 0)
  heap.assign(variable, object)
  _ = (heap.state(region), heap.parent(region), heap.objects(region), heap.object_count(region))
  _ = (heap.link_count(object), heap.follow(object, 0))
  _ = (heap.visit_count(region), heap.visits(region), heap.why_waiting(region))
  _ = compacting_again_does_nothing(edit heap, region, budget: 1, other: heap.root())
  _ = heap.close(region)

  // This has the lemma proved for the same types.
  proof if heap.state(region) == :waiting { regions.waiting_regions_are_needed(heap, [region]) }
  heap.release(variable)
}

// Whoever writes through `get` has to prove the heap's own claim, and a user has no way to help. So
// this has to be proved as it stands, with no invariant or step.
fn edit_in_place<T: Owned>(take value: T, change: fn(edit T)) {
  var heap = RegionHeap<T>.new()
  region = heap.open(heap.root())
  variable = heap.hold(heap.allocate(region, value, links: 1))
  for object in heap.objects(region) {
    heap.link(object, 0, object)
    for _ in 0..3 {
      if edit heap.get(object) is some(stored) { change(edit stored) }
    }
  }

  _ = heap.close(region, budget: 1)
  _ = heap.compact(heap.root(), budget: 1)
  for _ in 0..3 {
    if edit heap.get(heap.target(variable)) is some(stored) { change(edit stored) }
  }

  heap.release(variable)
}

// Compacting again at once keeps every object, and doesn't free any other region.
fn compacting_again_does_nothing<T: Owned>(
  edit heap: RegionHeap<T>,
  region: Region,
  budget: Size,
  other: Region,
) -> Bool {
  claim if succeeds { result }

  :compacted(Tally { kept, .. }) = heap.compact(region, budget) else return true
  state = heap.state(other)
  again = heap.compact(region, budget) catch _ { return false }
  again == :compacted(Tally { kept, dropped: 0 }) and heap.state(other) == state
}
