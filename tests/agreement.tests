// Takes the same steps in a RegionHeap and in the plain model, and compares them after each.

import random
import regions { Problem, Ref, Region, RegionHeap, State, Tally, Variable, Visit }
import ./model { Area, Model, Thing }

// A step's numbers pick among the regions, objects or variables that still exist.
type Step =
  | open(u8)
  | allocate(u8, LinkCount)
  | link(u8, Bool, u8)
  | unlink(u8, Bool)
  | hold(u8)
  | assign(u8, u8)
  | release(u8)
  | close(List<u8>, Budget)
  | close_into(List<u8>, Budget, u8)
  | compact(u8, Budget)

type LinkCount = Int where 0 <= it <= 3
type Budget = Int where 0 <= it <= 6

// The lists give the heap's handle for each of the model's numbers. An object's value is its
// number.
type Pair {
  heap: RegionHeap<Int>,
  model: Model = Model {},
  regions: List<Region>,
  objects: List<Ref> = [],
  variables: List<Variable> = [],
  // The handles that objects had before they were copied out or compacted.
  replaced: List<Ref> = [],
}

fn Pair.new() -> Pair {
  heap = RegionHeap<Int>.new()
  Pair { regions: [heap.root()], heap }
}

fn pick(count: Size, choice: u8, exists: fn(Int) -> Bool) -> Int? {
  ids = List.filled_by(count, id => id).filter(id => exists(id))
  if ids.is_empty() { none } else { ids[Int(choice) % ids.size] }
}

fn Pair.open_region(self, choice: u8) -> Int {
  pick(@regions.size, choice, id => not @model.regions[id].is_closed) else panic("the root is open")
}

fn Pair.closable_region(self, choice: u8) -> Int? {
  pick(@regions.size, choice, id => id != 0 and not @model.regions[id].is_freed)
}

fn Pair.object(self, choice: u8) -> Int? { pick(@objects.size, choice, id => @model.has(id)) }

fn Pair.variable(self, choice: u8) -> Int? {
  pick(@variables.size, choice, id => @model.variables[id] is not none)
}

fn Pair.allocate(edit self, region: Int, links: LinkCount) {
  @objects.push(@heap.allocate(@regions[region], @objects.size, links))
  @model.objects.push(Thing { region, links: List<Int?>.filled(links, none) })
}

// Picks an object that has links, and its first link or its last.
fn Pair.link(self, choice: u8, is_last: Bool) -> (Int, Int)? {
  object = try pick(
    @objects.size,
    choice,
    id => @model.has(id) and not @model.objects[id].links.is_empty(),
  )
  (object, if is_last { @model.objects[object].links.size - 1 } else { 0 })
}

fn Pair.apply(edit self, step: Step) {
  match step {
    :open(choice) => {
      parent = @open_region(choice)
      @regions.push(@heap.open(@regions[parent]))
      @model.regions.push(Area { parent })
      if choice % 4 != 3 { @allocate(@regions.size - 1, 2) }
    }
    :allocate(choice, links) => @allocate(@open_region(choice), links)
    :link(from, which, to) => if @link(from, which) is some((source, link))
        and @object(to) is some(target) {
      @heap.link(@objects[source], link, @objects[target])
      @model.objects[source].links[link] = target
    }
    :unlink(from, which) => if @link(from, which) is some((source, link)) {
      @heap.unlink(@objects[source], link)
      @model.objects[source].links[link] = none
    }
    :hold(to) => if @object(to) is some(target) {
      @variables.push(@heap.hold(@objects[target]))
      @model.variables.push(target)
    }
    :assign(choice, to) => if @variable(choice) is some(variable) and @object(to) is some(target) {
      @heap.assign(@variables[variable], @objects[target])
      @model.variables[variable] = target
    }
    :release(choice) => if @variable(choice) is some(variable) {
      @heap.release(@variables[variable])
      @model.variables[variable] = none
    }
    :close(choices, budget) => @close(choices.filter_map(each => @closable_region(each)), budget)
    // The destination may be any region that there's ever been.
    :close_into(choices, budget, choice) => @close(
      choices.filter_map(each => @closable_region(each)),
      budget,
      Int(choice) % @regions.size,
    )
    :compact(choice, budget) => @compact(@open_region(choice), budget)
  }

  @model.free_unneeded()
  @expect_agreement()
  @expect_distinct_handles()
}

fn Pair.close(edit self, tops: [Int], budget: Budget, destination: Int? = none) {
  home = destination.map(id => @regions[id])
  expected = if destination is some(id) { @problem_with(id, tops) } else { none }
  residents = @objects.filter(object => object.region == home and @heap.has(object))
  outcome = @heap.close_together(tops.map(id => @regions[id]), budget, home) catch problem {
    expect problem == expected
    return
  }

  expect expected is none
  @model.close(tops)
  reached = @model.reached(tops)
  if reached.is_empty() {
    expect outcome == :freed
  } else if reached.size <= budget {
    expect outcome == :copied(reached.size)
    expect reached.all(id => not @heap.has(@objects[id]))
    @model.copy_out(tops, destination)
    @find_copies(reached)
  } else {
    :waiting(refusal) = outcome else panic("a close that's over budget has to wait")
    expect refusal.reason == :over_budget(budget)
    expect refusal.visit_count == @model.visited(tops).size
    @expect_real_visit(refusal.visit, tops)
  }

  // The destination's own objects keep their Refs, and are listed first.
  if home is some(region) {
    expect Set.of(@heap.objects(region).first_items(residents.size)) == Set.of(residents)
  }
}

fn Pair.problem_with(self, destination: Int, tops: [Int]) -> Problem? {
  (area, region) = (@model.regions[destination], @regions[destination])
  if area.is_freed { return :region_gone(region) }
  if area.is_closed { return :region_waiting(region) }
  if @model.is_within(destination, tops) { :destination_closing(region) } else { none }
}

fn Pair.compact(edit self, id: Int, budget: Size) {
  region = @regions[id]
  earlier = @numbers_in(region)
  after = @model.compacted(id)
  kept = earlier.filter(number => after.has(number))
  compaction = @heap.compact(region, budget)
  if kept.size > budget {
    :refused(overrun) = compaction else panic("a compaction that's over budget is refused")
    expect overrun.budget == budget and kept.has(@number_of(overrun.visit.to))
    if @expect_real_link(overrun.visit, [id]) is some(source) {
      expect source != id and not after.regions[source].is_freed
    }

    return
  }

  expect compaction == :compacted(Tally { kept: kept.size, dropped: earlier.size - kept.size })
  expect @numbers_in(region) == kept
  expect earlier.all(number => not @heap.has(@objects[number]))
  @model = after
  @find_copies(Set.of(kept))

  // Whatever the model thinks, nothing may be left that a second try would drop or free.
  var again = copy @heap
  expect again.compact(region, budget) == :compacted(Tally { kept: kept.size, dropped: 0 })
  expect @regions.all(each => again.state(each) == @heap.state(each))
}

fn Pair.numbers_in(self, region: Region) -> List<Int> {
  @heap.objects(region).map(object => @number_of(object))
}

// Following links wouldn't find them all, since a copy's only visitor can be freed by the same
// close.
fn Pair.find_copies(edit self, copied: Set<Int>) {
  for id, area in @model.regions {
    if area.is_freed { continue }
    for object in @heap.objects(@regions[id]) {
      number = @number_of(object)
      if copied.has(number) { @replaced.push(replace(edit @objects[number], object)) }
    }
  }
}

// The model never reuses a number, so no two of these name the same thing, even if it's gone.
fn Pair.expect_distinct_handles(self) {
  expect are_distinct(@regions) and are_distinct(@variables) and are_distinct(@objects + @replaced)
  expect @replaced.all(object => not @heap.has(object))
}

fn are_distinct<Handle: Key + Copy + Owned>(handles: [Handle]) -> Bool {
  Set.of(handles).size == handles.size
}

fn Pair.expect_agreement(self) {
  for id, area in @model.regions {
    state: State = if area.is_freed { :freed } else if area.is_closed { :waiting } else { :open }
    expect @heap.state(@regions[id]) == state
    if area.is_freed {
      expect @heap.object_count(@regions[id]) fails :region_gone(_)
      continue
    }

    expect @heap.parent(@regions[id]) == area.parent.map(parent => @regions[parent])
    listed = @heap.objects(@regions[id])
    expect listed.size == @model.count_in(id)
    expect @heap.object_count(@regions[id]) == listed.size
    expect listed.all(object => object == @objects[@number_of(object)])
    @expect_explanations(id)
  }

  for id, thing in @model.objects {
    expect @heap.get(@objects[id]) == if @model.has(id) { some(id) } else { none }
    if not @model.has(id) { continue }
    expect @objects[id].region == @regions[thing.region]
    expect @heap.link_count(@objects[id]) == thing.links.size
    expect @heap.follow(@objects[id], thing.links.size) fails :no_such_link(_, _)
    for link, target in thing.links { @expect_target(@heap.follow(@objects[id], link), target) }
  }

  for id, target in @model.variables {
    if target is none {
      expect @heap.target(@variables[id]) fails :variable_gone(_)
    } else {
      @expect_target(@heap.target(@variables[id]), target)
    }
  }
}

fn Pair.expect_explanations(self, region: Int) {
  visits = @heap.visits(@regions[region])
  expect visits.size == @model.visited([region]).size and Set.of(visits).size == visits.size
  expect @heap.visit_count(@regions[region]) == visits.size
  for visit in visits { @expect_real_visit(visit, [region]) }

  // The chain is walked backward, and has to end at a variable or in an open region.
  var waiting = if @model.regions[region].is_closed { some(region) } else { none }
  for visit in reverse @heap.why_waiting(@regions[region]) {
    host = waiting else panic("the chain goes on past an open region")
    waiting = none
    if @expect_real_link(visit, [host]) is some(source) and @model.regions[source].is_closed {
      waiting = source
    }
  }

  expect waiting is none
}

fn Pair.expect_real_visit(self, visit: Visit, tops: [Int]) {
  if @expect_real_link(visit, tops) is some(source) { expect not @model.is_within(source, tops) }
}

// Returns the region that the link is in, or none for a variable.
fn Pair.expect_real_link(self, visit: Visit, tops: [Int]) -> Int? {
  target = @number_of(visit.to)
  expect visit.to == @objects[target] and @model.is_inside(target, tops)
  match visit.from {
    :variable(variable) => {
      expect @variables.find(variable) is some(id) and @model.variables[id] == target
      none
    }
    :link(object, link) => {
      number = @number_of(object)
      source = @model.objects[number]
      expect object == @objects[number] and source.links[link] == target
      source.region
    }
  }
}

fn Pair.number_of(self, object: Ref) -> Int { @heap.get(object) else panic("{object} is gone") }

fn Pair.expect_target(self, found: Ref?, expected: Int?) {
  expect found == expected.map(id => @objects[id])

  // Whatever the model thinks, nothing that survives may dangle.
  if found is some(object) { expect @heap.has(object) }
}

// Whatever has happened, the heap has to empty once nothing outside points into its regions.
fn Pair.expect_no_leak(edit self) {
  while @variable(0) is not none { @apply(:release(0)) }
  for id in 0..@objects.size {
    if @objects[id].region != @regions[0] or not @model.has(id) { continue }
    for link in 0..@model.objects[id].links.size { @heap.unlink(@objects[id], link) }
  }

  left = @regions[1..].filter(region => @heap.state(region) != :freed)
  expect @heap.close_together(left) is :freed
  expect left.all(region => @heap.state(region) == :freed)
}

test "the heap agrees with the plain model" (steps: List<Step>) {
  var pair = Pair.new()
  for step in steps { pair.apply(step) }
  pair.expect_no_leak()
}

// Generated lists are too short to tangle many waiting regions, so these runs are longer.
test "the heap agrees with the plain model over a long run" (seed: u32) {
  set_time_limit(120s)
  long_run(seed, rounds: 120, take_any_step)
}

test "a long run in which a copy outlives its only visitor" {
  long_run(2050717174, rounds: 120, take_any_step)
}

test "the heap agrees with the plain model over a long run with compactions" (seed: u32) {
  set_time_limit(120s)
  long_run(seed, rounds: 100, (edit pair, edit rng) => {
    take_any_step(edit pair, edit rng)
    if rng.below(6) == 0 { pair.apply(:compact(u8(rng.below(256)), rng.below(7))) }
  })
}

test "the heap agrees with the plain model over a long run with destinations" (seed: u32) {
  set_time_limit(120s)
  long_run(seed, rounds: 100, (edit pair, edit rng) => {
    // Most destinations are open, since the others only fail.
    choice = u8(rng.below(256))
    destination = if rng.below(5) > 0 { u8(pair.open_region(choice)) } else { choice }
    pair.apply(match random_step(edit rng) {
      :close(choices, _) if rng.below(4) > 0 => :close_into(choices, rng.below(7), destination)
      step => step
    })

    if rng.below(20) == 0 { pair.apply(:compact(destination, rng.below(7))) }
  })
}

// Starts with a new heap, and has each round take some steps that it draws.
fn long_run(seed: u32, rounds: Size, take_steps: fn(edit Pair, edit random.Rng) fails Problem) {
  var pair = Pair.new(), rng = random.new(seed)
  for _ in 0..rounds { take_steps(edit pair, edit rng) }
  pair.expect_no_leak()
}

fn take_any_step(edit pair: Pair, edit rng: random.Rng) { pair.apply(random_step(edit rng)) }

fn random_step(edit rng: random.Rng) -> Step {
  (a, b, which) = (u8(rng.below(256)), u8(rng.below(256)), rng.below(2) == 0)
  match rng.below(20) {
    0..=2 => :open(a)
    3..=4 => :allocate(a, rng.below(4))
    5..=11 => :link(a, which, b)
    12 => :unlink(a, which)
    13 => :hold(a)
    14..=15 => :assign(a, b)
    16 => :release(a)
    17 => :close([a], 0)
    18 => :close([a], rng.below(7))
    else => :close([a, b], rng.below(7))
  }
}

// With one object in each region and nothing copied, nearly every link is between waiting regions,
// so keepers are lost and found all the time.
test "the heap agrees with the plain model in a tangle of waiting regions" (seed: u32) {
  set_time_limit(120s)
  var pair = Pair.new(), rng = random.new(seed)
  for _ in 0..10 { pair.apply(:open(u8(rng.below(2) * 4))) }
  for n in 0..10 {
    pair.apply(:link(u8(n), false, u8(n + 1)))
    pair.apply(:link(u8(n), true, u8(rng.below(10))))
  }

  for _ in 0..2 { pair.apply(:hold(u8(rng.below(10)))) }
  for n in 0..10 { pair.apply(:close([u8(n * 3)], 0)) }
  for _ in 0..60 {
    (a, b) = (u8(rng.below(256)), u8(rng.below(256)))
    pair.apply(if rng.below(3) == 0 { :assign(a, b) } else { :link(a, rng.below(2) == 0, b) })
  }

  pair.expect_no_leak()
}

// The links go back and forth between one open region, which may be the root, and waiting ones that
// it's all that keeps. Some of those are nested in it, and some in one another.
test "the heap agrees with the plain model when a region in a tangle is compacted" (seed: u32) {
  set_time_limit(120s)
  var pair = Pair.new(), rng = random.new(seed)
  for _ in 0..7 { pair.apply(:open(u8(rng.below(64) * 4))) }
  host = rng.below(2)
  for _ in 0..6 { pair.allocate(host, 1 + rng.below(3)) }
  for _ in 0..10 + rng.below(25) {
    pair.apply(:link(u8(rng.below(13)), rng.below(2) == 0, u8(rng.below(13))))
  }

  for _ in 0..rng.below(3) { pair.apply(:hold(u8(rng.below(13)))) }
  for id in reverse 2..8 {
    if not pair.model.regions[id].is_freed and rng.below(8) > 0 { pair.close([id], 0) }
  }

  for _ in 0..4 {
    pair.apply(:compact(u8(host), rng.below(7)))
    pair.apply(:unlink(u8(rng.below(256)), rng.below(2) == 0))
  }

  pair.expect_no_leak()
}

test "the heap agrees with the plain model for every way to link three regions" {
  set_time_limit(120s)
  for links in 0..64 {
    for nesting in [(0, 0), (0, 1), (1, 1), (1, 2)] {
      for budget in 0..=3 { close_small_world(links, nesting, budget) }
    }
  }
}

// Each bit of `links` says whether one of the six links between the regions is there.
fn close_small_world(links: Int, parents: (Int, Int), budget: Budget) {
  var pair = Pair.new()
  for parent in [0, parents.0, parents.1] { pair.apply(:open(u8(parent))) }
  for bit in 0..6 {
    (from, which) = (bit / 2, bit % 2)
    if (links >> bit) % 2 == 1 {
      pair.apply(:link(u8(from), which == 1, u8(from + which + 1)))
    }
  }

  pair.apply(:hold(2))
  pair.apply(:close([2], 0))
  pair.apply(:close([0, 1], budget))
  pair.apply(:assign(0, 0))
  pair.expect_no_leak()
}
