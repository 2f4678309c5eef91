// Builds one heap, and checks the process's peak memory against the figures in README.md.

import io
import random
import regions { Ref }
import ../helpers { Numbers, draw_size, lone_objects }

// Where each region's links lead: to itself, to each of so many of the next in turn, or anywhere.
type Spread = own | next(Size) | random

// What's done once the links have been made. Each of the last three holds every object first.
type Ending = nothing | jump | hold | copy_out | compact

type Plan {
  regions: Size,
  objects: Size = 1,
  links: Size,
  spread: Spread,
  ending: Ending = :nothing,
}

type Counts {
  regions: Size,
  objects: Size,
  links: Size,
  borders: Size = 0,
  further_eights: Size = 0,
  variables: Size = 0,
  waiting: Size = 0,
  is_all_moved: Bool = false,
}

// These are README.md's figures, in bytes. Change them together.
fn Counts.bytes(self) -> Int {
  contents = 18 * @objects + 9 * @links
  crossings = 140 * @borders + 120 * @further_eights
  moving = if @is_all_moved { contents + 100 * (@objects + @variables) + 40 * @links } else { 0 }
  300 * @regions + contents + crossings + 70 * @variables + 200 * @waiting + moving + 2_000_000
}

// For these, the figures also mustn't come to more than twice the peak.
const examples: List<Plan> = [
  Plan { regions: 100_000, links: 100, spread: :own },
  Plan { regions: 100_000, links: 100, spread: :next(1) },
  Plan { regions: 100_000, links: 100, spread: :random },
]

fn main() {
  [argument] = Env.args() else panic("give the number of a run")
  run = argument.to_int() else panic("that isn't a number")
  plan = examples.get(run) else draw_plan(run)
  expected = build(plan).bytes()
  peak = peak_bytes()
  Console.print("run {run}: a peak of {peak / 1000} KB, and the figures give {expected / 1000} KB")
  if peak > expected { panic("the figures are too low") }
  if run < examples.size and 2 * peak < expected { panic("the figures are over twice the peak") }
}

fn peak_bytes() -> Int {
  status = io.read("/proc/self/status").utf8_lossy()
  line =
    status.lines().first_where(each => each.starts_with("VmHWM:")) else panic("there's no peak")
  1024 * (line.words().get(1)?.to_int() else panic("the peak is a number"))
}

// A heap has from half a million to a million links, and its lists are anywhere between doublings.
fn draw_plan(seed: Int) -> Plan {
  var rng = random.new(seed)
  (objects, links) = (draw_size(edit rng, 6), draw_size(edit rng, 7))
  spreads: [Spread; 4] = [
    :own,
    :next(draw_size(edit rng, 3)),
    :next(draw_size(edit rng, 9)),
    :random,
  ]
  Plan {
    regions: (500_000 + rng.below(500_000)) / (objects * links),
    objects,
    links,
    spread: spreads[rng.below(spreads.size)],
    ending: Ending.all[seed % Ending.all.size],
  }
}

fn build(plan: Plan) -> Counts {
  var heap = Numbers.new(), rng = random.new(1)
  firsts = lone_objects(edit heap, plan.regions, plan.links)
  for _ in 1..plan.objects {
    for first in firsts { _ = heap.allocate(first.region, 0, plan.links) }
  }

  objects = plan.regions * plan.objects
  var counts = Counts { regions: plan.regions, objects, links: objects * plan.links }
  for n, first in firsts {
    var borders = Map<Int, Int>()
    for index, object in heap.objects(first.region) {
      for link in 0..plan.links {
        target = match plan.spread {
          :own => n
          :next(count) => (n + 1 + (index * plan.links + link) % count) % plan.regions
          :random => rng.below(plan.regions)
        }

        heap.link(object, link, firsts[target])
        if target != n { borders.increment(target) }
      }
    }

    counts.borders += borders.size
    for _, links in borders { counts.further_eights += (links - 1).ceil_div(8) }
  }

  end(edit heap, firsts, plan.ending, edit rng)
  if plan.ending is :hold | :copy_out | :compact { counts.variables = objects }
  if plan.ending is :jump | :copy_out | :compact { counts.waiting = plan.regions }
  counts.is_all_moved = plan.ending is :copy_out | :compact
  counts
}

fn end(edit heap: Numbers, firsts: [Ref], ending: Ending, edit rng: random.Rng) {
  if ending == :nothing { return }
  regions = firsts.map(first => first.region)
  if ending == :jump {
    cursor = heap.hold(firsts[0])
    _ = heap.close_together(regions)
    for _ in 0..5 {
      stop = firsts[rng.below(firsts.size)]
      if heap.has(stop) { heap.assign(cursor, stop) }
    }

    return heap.release(cursor)
  }

  for region in regions {
    for object in heap.objects(region) { _ = heap.hold(object) }
  }

  if ending == :hold { return }
  _ = heap.close_together(regions, budget: 1 << 40)
  if ending == :compact { _ = heap.compact(heap.root(), budget: 1 << 40) }
}
