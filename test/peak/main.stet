// Builds one heap, and checks the process's peak memory against the figures in README.md.

import io
import random
import regions { Ref, RegionHeap }

// These are README.md's figures, in bytes. Change them together.
const region_bytes = 300
const object_bytes = 8
const link_bytes = 4
const crossing_bytes = 10

// Where each region's links lead.
type Spread = own | next | random

type Plan { regions: Size, links: Size, spread: Spread }

fn main() {
  [name] = Env.args() else panic("name a spread")
  spread = Spread.from_name(name.utf8() else "") else panic("there's no such spread")
  expected = build(Plan { regions: 100_000, links: 100, spread })
  peak = peak_bytes()
  Console.print("{spread}: a peak of {peak / 1000} KB, and the figures give {expected / 1000} KB")
  if peak > expected { panic("the figures are too low") }
  if 2 * peak < expected { panic("the figures are over twice the peak") }
}

fn peak_bytes() -> Int {
  status = io.read("/proc/self/status").utf8_lossy()
  line =
    status.lines().first_where(each => each.starts_with("VmHWM:")) else panic("there's no peak")
  1024 * (line.words().get(1)?.to_int() else panic("the peak is a number"))
}

// Returns what the figures add up to.
fn build(plan: Plan) -> Int {
  var heap = RegionHeap<Int>.new(), rng = random.new(1)
  objects = List.filled_by(plan.regions, n => heap.allocate(heap.open(heap.root()), n, plan.links))
  var bytes = plan.regions * (region_bytes + object_bytes + plan.links * link_bytes)
  for n, object in objects {
    for link in 0..plan.links {
      target = match plan.spread {
        :own => n
        :next => (n + 1) % plan.regions
        :random => rng.below(plan.regions)
      }

      heap.link(object, link, objects[target])
      if target != n { bytes += crossing_bytes }
    }
  }

  bytes
}
