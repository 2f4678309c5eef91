// Drops the objects that an open region no longer needs. All that can refuse is in `find_kept`,
// which can only read the heap, so a refusal changes nothing.

part of regions

// How a request to compact ended.
pub type Compaction =
  // The kept objects have new Refs, and every variable and link has followed them.
  | compacted(Tally)
  // Nothing changed.
  | refused(Overrun)

pub data Tally { kept: Size, dropped: Size }

// More objects are in use than the budget allows. `visit` is the one that took them over it.
pub data Overrun { budget: Size, visit: Visit }

// Drops the objects of an open region that nothing leads to, and gives their memory back, unless
// that would keep more than `budget`. Waiting regions that only the dropped objects led to are
// freed with them, and no earlier Ref into the region finds anything. Those nested in it aren't
// compacted.
pub fn RegionHeap.compact(edit self, region: Region, budget: Size = 0) -> Compaction fails Problem {
  @core.compact(@core.open_slot_of(region), budget)
}

fn Core.compact(edit self, slot: Slot, budget: Size) -> Compaction {
  arrivals = @arrivals_at(slot)
  kept = @find_kept(slot, arrivals, budget) catch overrun { return :refused(overrun) }
  dropped = @arenas[slot].values.size - kept.size
  wires = @wires_of(slot, kept)
  @renumber_visits(slot, arrivals, kept)
  @keep_only(slot, kept)
  @connect(slot, wires)
  @free_unreachable()
  :compacted(Tally { kept: kept.size, dropped })
}

// Lists the variables, and the links of all other regions, that point into a region.
fn Core.arrivals_at(self, slot: Slot) -> List<Arrival> {
  var arrivals = @graph.arrivals(@graph.entrances_to(slot))
  if slot == root_slot {
    for source in root_slot + 1..@arenas.size { @add_links_to_root(edit arrivals, u32(source)) }
  }

  arrivals
}

// Nothing records these links, so they have to be looked for.
inline fn Core.add_links_to_root(self, edit arrivals: List<Arrival>, source: Slot) {
  for cell in 0..u32(@arenas[source].cell_count()) {
    if @arenas[source].cells.link_at(cell) is :root(index) {
      arrivals.push(Arrival { from: :cell(source, cell), to: Place { slot: root_slot, index } })
    }
  }
}

// What's been found to be in use: the indexes of a region's objects, and the slots of waiting
// regions that it leads to.
type Marks { objects: Numbering, regions: Numbering }

// Returns the indexes of the objects that are in use, in order. A waiting region that this one
// leads to may be kept only by objects that are dropped, so its visits don't count until it's
// marked.
fn Core.find_kept(self, slot: Slot, arrivals: [Arrival], budget: Size) -> List<u32> fails Overrun {
  beyond = @graph.waiting_beyond(slot)
  var marks = Marks { objects: Numbering.new(), regions: @held_elsewhere(slot, beyond) }
  var postponed = Map<Slot, List<Arrival>>()
  for arrival in arrivals {
    if arrival.from is :cell(source, _) and beyond.has(source) {
      postponed.get_or_insert(source, []).push(arrival)
    } else {
      @mark_from(arrival, budget, edit marks)
    }
  }

  @mark_from_regions(postponed, budget, edit marks)
  var kept = marks.objects.keys.map(index => u32(index))
  kept.sort()
  kept
}

// Returns those of the waiting regions beyond one that survive whatever it drops.
inline fn Core.held_elsewhere(self, slot: Slot, beyond: Numbering) -> Numbering {
  var held = Numbering.new()
  for host in beyond.keys {
    if @graph.is_held_apart_from(u32(host), slot, beyond) { held.add(host) }
  }

  held
}

// Marks all that the marked regions lead to.
fn Core.mark_from_regions(
  self,
  postponed: Map<Slot, List<Arrival>>,
  budget: Size,
  edit marks: Marks,
) fails Overrun {
  var next = 0
  while next < marks.regions.size() {
    source = u32(marks.regions.keys[next])
    @graph.add_waiting_targets(edit marks.regions, source)
    if postponed.get(source) is some(arrivals) {
      for arrival in arrivals { @mark_from(arrival, budget, edit marks) }
    }

    next += 1
  }
}

// Marks a visited object, all that it reaches in its region, and the waiting regions that those
// link to. It stops as soon as the objects are over budget.
fn Core.mark_from(self, arrival: Arrival, budget: Size, edit marks: Marks) fails Overrun {
  var next = marks.objects.size()
  marks.objects.add(arrival.to.index)
  while next < marks.objects.size() <= budget {
    object = Place { slot: arrival.to.slot, index: u32(marks.objects.keys[next]) }
    @mark_targets(object, budget, edit marks)
    next += 1
  }

  if marks.objects.size() > budget { fail Overrun { budget, visit: @visit_of(arrival) } }
}

inline fn Core.mark_targets(self, object: Place, budget: Size, edit marks: Marks) {
  row = @arenas[object.slot].layout.row(object.index)
  for link in 0..row.size {
    target = @target_of(object.slot, u32(row.start + link)) else continue
    if target.slot == object.slot {
      marks.objects.add(target.index)
      if marks.objects.size() > budget { return }
    } else if @graph.state(target.slot) == :waiting {
      marks.regions.add(target.slot)
    }
  }
}

// Returns where an object will be once a region has been compacted, or none if it's dropped.
inline fn renumbered(place: Place, slot: Slot, kept: [u32]) -> Place? {
  if place.slot != slot { return place }
  at = kept.partition_point(index => index < place.index)
  if kept.get(at) == place.index { Place { slot, index: u32(at) } } else { none }
}

// A link that a kept object is to have, with the indexes that objects will have by then.
type Wire { object: u32, link: u32, target: Place }

fn Core.wires_of(self, slot: Slot, kept: [u32]) -> List<Wire> {
  var wires = List<Wire>()
  for object, index in kept {
    row = @arenas[slot].layout.row(index)
    for link in 0..row.size {
      was = @target_of(slot, u32(row.start + link)) else continue
      target = renumbered(was, slot, kept) else panic("what a kept object points at is kept")
      wires.push(Wire { object: u32(object), link, target })
    }
  }

  wires
}

// Points each visitor at the index that its object is about to have. A link to an object that's
// dropped is emptied, so that nothing dangles even though its region is about to be freed.
fn Core.renumber_visits(edit self, slot: Slot, arrivals: [Arrival], kept: [u32]) {
  for arrival in arrivals {
    target = renumbered(arrival.to, slot, kept)
    match arrival.from {
      :variable(number) => @move_hold(number, target else panic("what's held is kept"))
      :cell(source, cell) => match target {
        some(place) => @point(source, cell, place)
        none => @overwrite(source, cell, :empty)
      }
    }
  }
}

// Leaves a region with just the kept objects, and their links empty.
fn Core.keep_only(edit self, slot: Slot, kept: [u32]) {
  @graph.remove_links_from(slot)
  @arenas[slot].keep_only(kept, proof_only(@region_limit))
}

fn Core.connect(edit self, slot: Slot, wires: [Wire]) {
  for wire in wires {
    @point(slot, u32(@arenas[slot].layout.row(wire.object).start + wire.link), wire.target)
  }
}
