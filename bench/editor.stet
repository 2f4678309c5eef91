// Keeps an undo history in closed regions, which all wait on one cursor.

import random
import regions { Ref, RegionHeap, Variable }

type Numbers = RegionHeap<Int>

// The links of a step's first object.
const before = 0
const after = 1
const changes = 2

pub data Report { moves: Size = 0, checksum: Int = 0 }

pub fn run(sessions: Size, steps: Size = 20_000) -> Report {
  var heap = Numbers.new(), rng = random.new(3), report = Report {}
  for _ in 0..sessions {
    first = add_step(edit heap, 0)
    cursor = heap.hold(first)
    close_step(edit heap, first)
    for number in 1..steps {
      (last, step) = (heap.target(cursor), add_step(edit heap, number))
      heap.link(step, before, last)
      heap.link(last, after, step)
      heap.assign(cursor, step)
      close_step(edit heap, step)
    }

    for way in [before, after] { travel(edit heap, cursor, way, steps, edit report) }
    for _ in 0..steps / 4 {
      for way in [before, after] {
        travel(edit heap, cursor, way, 1 + rng.below(8), edit report)
      }
    }

    heap.release(cursor)
    if heap.has(first) { panic("the history outlived its cursor") }
  }

  report
}

// Opens a region with a list of 20 objects, and returns the first.
fn add_step(edit heap: Numbers, number: Int) -> Ref {
  region = heap.open(heap.root())
  step = heap.allocate(region, number, links: 3)
  var last = step, link = changes
  for n in 1..20 {
    change = heap.allocate(region, n, links: 1)
    heap.link(last, link, change)
    (last, link) = (change, 0)
  }

  step
}

fn close_step(edit heap: Numbers, step: Ref) {
  if heap.close(step.region, budget: 0) is not :waiting(_) { panic("the cursor visits each step") }
}

// Moves the cursor a step at a time, and stops early at an end of the history.
fn travel(edit heap: Numbers, cursor: Variable, way: Int, distance: Int, edit report: Report) {
  for _ in 0..distance {
    step = heap.follow(heap.target(cursor), way) else return
    heap.assign(cursor, step)
    report.moves += 1
    report.checksum += heap.get(step) else panic("a link never dangles")
  }
}
