// Copies the visited objects out of regions that are closing. All that can refuse is in
// `plan_copy`, which can only read the heap, so a refusal moves nothing.

part of regions

type CopyPlan {
  // The borders by which visits come in.
  entrances: List<BorderId>,
  // The objects that the visits reach without leaving the closing regions.
  reached: Set<Ref>,
  // For each closing region, its nearest ancestor that isn't one of them.
  homes: Map<Slot, Slot>,
}

fn RegionHeap.plan_copy(self, tops: [Slot], budget: Size) -> CopyPlan fails Refusal {
  tested claim if succeeds { result.reached.size <= budget }

  group = @graph.families(tops)
  entrances = @graph.entrances(group)
  var reached = Set<Ref>()
  for border in entrances {
    for at in 0..@graph.borders[border].crossings.size {
      if not @trace(@crossing_target(border, at), group, budget, edit reached) {
        fail @refusal(:over_budget(budget), entrances, @visit_at(border, at))
      }
    }
  }

  homes = @graph.homes(group)
  if @overfull_home(reached, homes) is some(home) {
    fail @refusal(:parent_full(@region_at(home)), entrances, @visit_at(entrances[0], 0))
  }

  CopyPlan { entrances, reached, homes }
}

// Adds an object and all that it reaches in the group. Returns false as soon as that's more than
// the budget, so a refusal reads no more objects than a copy could have.
fn RegionHeap.trace(
  self,
  start: Ref,
  group: Set<Slot>,
  budget: Size,
  edit reached: Set<Ref>,
) -> Bool {
  tested claim result == (reached.size <= budget)

  var next = reached.size
  reached.add(start)
  while next < reached.size <= budget {
    Ref { region, index } = reached.key_at(next)
    object = @arenas[region.slot].objects[index]
    for link in 0..object.link_count {
      target = @target_of(region, object.first_cell + link) else continue
      if target.region == region or group.has(target.region.slot) { reached.add(target) }
      if reached.size > budget { return false }
    }

    next += 1
  }

  reached.size <= budget
}

type Arrivals { objects: Size = 0, links: Size = 0 }

fn RegionHeap.overfull_home(self, reached: Set<Ref>, homes: Map<Slot, Slot>) -> Slot? {
  var arrivals = Map<Slot, Arrivals>()
  for object in reached {
    home = homes[object.region.slot]
    edit total = arrivals.get_or_insert(home, Arrivals {})
    total.objects += 1
    total.links += @arenas[object.region.slot].objects[object.index].link_count
    if not @arenas[home].has_room(total.objects, total.links, @region_limit) { return home }
  }

  none
}

fn RegionHeap.refusal(self, reason: Reason, entrances: [BorderId], visit: Visit) -> Refusal {
  Refusal { reason, visit_count: @graph.crossing_count(entrances), visit }
}

// Where an object went, and where its old links still are.
type Move { to: Ref, first_cell: u32 }

// This leaves the group with no visits, so it's then freed by the same rule as any other region.
fn RegionHeap.copy_out(edit self, plan: CopyPlan) {
  moves = @move_values(plan)
  for from, move in moves {
    Object { first_cell, link_count, .. } = @arenas[move.to.region.slot].objects[move.to.index]
    for link in 0..link_count {
      target = @target_of(from.region, move.first_cell + link) else continue
      @point(move.to.region.slot, first_cell + link, moves.get(target)?.to else target)
    }
  }

  for border in plan.entrances {
    source = @graph.borders[border].source
    for at in reverse 0..@graph.borders[border].crossings.size {
      cell = @graph.borders[border].crossings[at].cell
      @point(source, cell, moves[@crossing_target(border, at)].to)
    }
  }
}

// Values are moved and not duplicated, so T needn't be Copy. Taking the highest index first means
// that `remove` never disturbs an object that's still to be taken.
fn RegionHeap.move_values(edit self, plan: CopyPlan) -> Map<Ref, Move> {
  var order = plan.reached.keys(), moves = Map<Ref, Move>()
  order.sort_by_int(object => object.index)
  for from in reverse order {
    original = @arenas[from.region.slot].remove(from.index)
    home = plan.homes[from.region.slot]
    index = @arenas[home].add(take original.value, original.link_count)
    to = Ref { region: @region_at(home), index }
    moves[from] = Move { to, first_cell: original.first_cell }
  }

  moves
}
