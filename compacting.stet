// Drops the objects that an open region no longer needs. All that can refuse is in `find_kept`,
// which can only read the heap, so a refusal changes nothing.

part of regions

// How a request to compact ended.
pub type Compaction =
  // The kept objects have new Refs, and every variable and link has followed them.
  | compacted(Tally)
  // Nothing changed.
  | refused(Overrun)

pub data Tally { kept: Size, dropped: Size }

// More objects are in use than the budget allows. `visit` is the one that took them over it.
pub data Overrun { budget: Size, visit: Visit }

// Drops the objects of an open region that nothing leads to, and gives their memory back, unless
// that would keep more than `budget`. Waiting regions that only the dropped objects led to are
// freed with them, and no earlier Ref into the region finds anything. Those nested in it aren't
// compacted.
pub fn RegionHeap.compact(edit self, region: Region, budget: Size = 0) -> Compaction fails Problem {
  spec used = (old self).use_count(region)

  claim succeeds == ((old self).state_of(region) == :open)
  claim if fails or result is :refused(_) { identical(self, old self) }
  claim if succeeds and result is :refused(overrun) {
    used > budget and overrun.budget == budget and @keeps_in_use(overrun.visit, region)
  }

  claim if succeeds and result is :compacted(Tally { kept, dropped }) {
    kept == used <= budget
      and kept == @count_in(region)
      and kept + dropped == (old self).count_in(region)
  }

  claim if succeeds and result is :compacted(_) {
    @keeps_what_was_used(old self, region) and @has_same_shape(old self, region)
  }

  claim if succeeds and result is :compacted(_) { @has_no_waste(region) }

  compaction = @core.compact(@core.open_slot_of(region), budget)
  proof if compaction is :compacted(_) {
    compaction_is_exact(old @core, @core, region.slot)
    old_handles_expire(old self, self, region)
    handles_keep_what_was_used(old self, self, region)
    handles_follow_the_compaction(old self, self, region)
  }

  compaction
}

fn Core.compact(edit self, slot: Slot, budget: Size) -> Compaction {
  proved require @is_sound() and @graph.state_of(slot) == :open
  claim match result {
    :refused(overrun) => identical(self, old self) and @is_fair_overrun(overrun, slot, budget)
    :compacted(Tally { kept, dropped }) => @is_sound()
      and @is_compaction_of(old self, slot)
      and kept == (old self).used_in(slot).size <= budget
      and kept + dropped == (old self).count_in(slot)
  }

  arrivals = @list_arrivals_into(slot)
  kept = @find_kept(slot, arrivals, budget) catch overrun { return :refused(overrun) }
  dropped = @arenas[slot].values.size - kept.size
  @rewire(slot, arrivals, kept)
  spec rewired = self
  @free_unreachable()
  proof settling_ends_the_compaction(old self, rewired, self, slot)
  :compacted(Tally { kept: kept.size, dropped })
}

// Lists the variables, and the links of all other regions, that point into a region.
fn Core.list_arrivals_into(self, slot: Slot) -> List<Arrival> {
  proved require @is_sound()
  claim @are_arrivals(result, slot)

  proof arrivals_are_recorded(self, slot)
  var arrivals = @graph.arrivals(@graph.entrances_to_region_alone(slot))
  prove every arrival in arrivals { @is_arrival(arrival, slot) }
  prove every arrival: Arrival {
    if @is_arrival(arrival, slot) {
      arrivals.has(arrival) or (slot == root_slot and arrival.from is :cell(_, _))
    }
  }

  if slot == root_slot {
    for source in root_slot + 1..@arenas.size {
      invariant every arrival in arrivals { @is_arrival(arrival, slot) }
      invariant every arrival: Arrival {
        if @is_arrival(arrival, slot) {
          arrivals.has(arrival) or (arrival.from is :cell(later, _) and later >= source)
        }
      }

      @add_links_to_root(edit arrivals, u32(source))
    }
  }

  arrivals
}

// Nothing records these links, so they have to be looked for.
inline fn Core.add_links_to_root(self, edit arrivals: List<Arrival>, source: Slot) {
  proved require @is_sound() and source != root_slot
  claim every arrival: Arrival {
    is_found = arrival.from is :cell(from, _) and from == source and @is_arrival(arrival, root_slot)
    arrivals.has(arrival) == ((old arrivals).has(arrival) or is_found)
  }

  proof {
    arrivals_are_recorded(self, root_slot)
    links_lead_to_objects(self)
  }

  for cell in 0..u32(@arenas[source].cell_count()) {
    invariant every arrival: Arrival {
      is_passed = arrival.from is :cell(from, at) and from == source and at < cell
      arrivals.has(arrival)
        == ((old arrivals).has(arrival) or (is_passed and @is_arrival(arrival, root_slot)))
    }

    if @arenas[source].cells.link_at(cell) is :root(index) {
      arrivals.push(Arrival { from: :cell(source, cell), to: Place { slot: root_slot, index } })
    }
  }
}

// What's been found to be in use: the indexes of a region's objects, and the slots of waiting
// regions that it leads to.
type Marks { objects: Numbering, regions: Numbering }

// Returns the indexes of the objects that are in use, in order. A waiting region that this one
// leads to may be kept only by objects that are dropped, so its visits don't count until it's
// marked.
fn Core.find_kept(self, slot: Slot, arrivals: [Arrival], budget: Size) -> List<u32> fails Overrun {
  proved require @is_sound() and @graph.state_of(slot) == :open and @are_arrivals(arrivals, slot)
  claim if succeeds { result == @used_in(slot) and result.size <= budget }
  claim if fails overrun { @is_fair_overrun(overrun, slot, budget) }

  beyond = @graph.waiting_beyond(slot)
  proof the_rest_survive(self, slot, beyond.keys)
  var marks = Marks { objects: Numbering.new(), regions: @held_elsewhere(slot, beyond) }
  var postponed = Map<Slot, List<Arrival>>()
  spec held = marks.regions.keys
  for done, arrival in arrivals {
    invariant @can_mark(marks, slot, budget) and held.is_prefix_of(marks.regions.keys)
    invariant @are_postponed(postponed, slot)
    invariant every each in arrivals[..done] {
      if each.from is :cell(source, _) and beyond.keys.has(source) {
        is_postponed(postponed, source, each)
      } else {
        marks.objects.keys.has(each.to.index)
      }
    }

    if arrival.from is :cell(source, _) and beyond.has(source) {
      postponed.get_or_insert(source, []).push(arrival)
    } else {
      @mark_from(arrival, budget, edit marks)
    }
  }

  @mark_from_regions(proof_only(slot), postponed, budget, edit marks)
  proof unmarked_are_waste(self, slot, beyond.keys, marks)
  kept = in_order(marks.objects)
  prove every index: u32 { kept.has(index) == @used_in(slot).has(index) }
  proof same_members_sorted(kept, @used_in(slot), (a, b) => a < b)
  kept
}

inline fn in_order(marked: Numbering) -> List<u32> {
  claim are_indexes(result, 1 << 32) and result.size == marked.keys.size
  claim every index: u32 { result.has(index) == marked.keys.has(index) }

  var indexes = marked.keys.map(key => u32(key))
  indexes.sort()
  indexes
}

// Returns those of the waiting regions beyond one that survive whatever it drops.
inline fn Core.held_elsewhere(self, slot: Slot, beyond: Numbering) -> Numbering {
  proved require @is_sound() and @graph.state_of(slot) == :open and @graph.are_waiting(beyond.keys)
  proved require every other: Slot { beyond.keys.has(other) or @survives(other, slot) }
  claim @are_survivors(result.keys, slot)
  claim every host: Slot {
    if beyond.keys.has(host) and @graph.is_needed_apart_from(host, slot, beyond.keys) {
      result.keys.has(host)
    }
  }

  proof use_spreads(self, slot)
  prove every number: u32 { @is_wanted(@graph.place_of(number), slot) } by {
    prove @target_from(:variable(number)) == @graph.place_of(number)
  }

  var held = Numbering.new()
  for done, host in beyond.keys {
    invariant @are_survivors(held.keys, slot)
    invariant every other: Slot {
      if beyond.keys[..done].has(other) and @graph.is_needed_apart_from(other, slot, beyond.keys) {
        held.keys.has(other)
      }
    }

    if @graph.is_held_apart_from(u32(host), slot, beyond) { held.add(host) }
  }

  held
}

// Marks all that the marked regions lead to.
fn Core.mark_from_regions(
  self,
  slot: ProofOnly<Slot>,
  postponed: Map<Slot, List<Arrival>>,
  budget: Size,
  edit marks: Marks,
) fails Overrun {
  proved require @can_mark(marks, slot, budget) and @are_postponed(postponed, slot)
  claim if fails overrun { @is_fair_overrun(overrun, slot, budget) }
  claim if succeeds {
    @can_mark(marks, slot, budget) and marks.has_grown_from(old marks)
  }

  claim if succeeds {
    every source: Slot {
      if marks.regions.keys.has(source) { @has_marked_from(marks, source, postponed) }
    }
  }

  proof use_spreads(self, slot)
  var next = 0
  while next < marks.regions.size() {
    invariant 0 <= next <= marks.regions.size()
    invariant @can_mark(marks, slot, budget) and marks.has_grown_from(old marks)
    invariant every number, key in marks.regions.keys {
      if number < next and key <= u32.max_value() { @has_marked_from(marks, u32(key), postponed) }
    }

    source = u32(marks.regions.keys[next])
    @graph.add_waiting_targets(edit marks.regions, source)
    if postponed.get(source) is some(arrivals) {
      spec before = marks
      for done, arrival in arrivals {
        invariant @can_mark(marks, slot, budget) and marks.has_grown_from(before)
        invariant every each in arrivals[..done] { marks.objects.keys.has(each.to.index) }

        prove is_postponed(postponed, source, arrival)
        @mark_from(arrival, budget, edit marks)
      }
    }

    next += 1
  }
}

// Marks a visited object, all that it reaches in its region, and the waiting regions that those
// link to. It stops as soon as the objects are over budget.
fn Core.mark_from(self, arrival: Arrival, budget: Size, edit marks: Marks) fails Overrun {
  spec slot = arrival.to.slot

  proved require @can_mark(marks, slot, budget)
  proved require @is_arrival(arrival, slot) and @is_live_origin(arrival.from, slot)
  claim if fails overrun { @is_fair_overrun(overrun, slot, budget) }
  claim if succeeds {
    @can_mark(marks, slot, budget) and marks.has_grown_from(old marks)
  }

  claim if succeeds { marks.objects.keys.has(arrival.to.index) }

  prove @contains(arrival.to) and @is_in_use(slot, arrival.to.index) by {
    use_spreads(self, slot)
    links_lead_to_objects(self)
  }

  var next = marks.objects.size()
  marks.objects.add(arrival.to.index)
  while next < marks.objects.size() <= budget {
    invariant 0 <= next and @are_right(marks, slot) and marks.has_grown_from(old marks)
    invariant marks.objects.keys.has(arrival.to.index)
    invariant marks.objects.keys.size > budget or @has_marked_up_to(marks, next, slot)

    object = Place { slot: arrival.to.slot, index: u32(marks.objects.keys[next]) }
    @mark_targets(object, budget, edit marks)
    next += 1
  }

  proof marks_are_no_more_than_used(self, marks.objects, slot)
  if marks.objects.size() > budget { fail Overrun { budget, visit: @visit_of(arrival) } }
}

inline fn Core.mark_targets(self, object: Place, budget: Size, edit marks: Marks) {
  proved require @is_sound() and @graph.state_of(object.slot) == :open
  proved require @are_right(marks, object.slot) and marks.objects.keys.has(object.index)
  claim @are_right(marks, object.slot) and marks.has_grown_from(old marks)
  claim marks.objects.keys.size > budget or @has_marked_links(marks, object, @width_of(object))

  proof {
    links_lead_to_objects(self)
    use_spreads(self, object.slot)
  }

  row = @arenas[object.slot].layout.row(object.index)
  for link in 0..row.size {
    invariant @are_right(marks, object.slot) and marks.has_grown_from(old marks)
    invariant @has_marked_links(marks, object, link)

    target = @target_of(object.slot, u32(row.start + link)) else continue
    prove @is_link(object, link)
      and @link_of(object, link) == target
      and @is_wanted(target, object.slot)
    if target.slot == object.slot {
      marks.objects.add(target.index)
      if marks.objects.size() > budget { return }
    } else if @graph.state(target.slot) == :waiting {
      marks.regions.add(target.slot)
    }
  }
}

// Leaves a region with just the kept objects, and has every variable and link follow them.
inline fn Core.rewire(edit self, slot: Slot, arrivals: [Arrival], kept: [u32]) {
  proved require @is_sound() and @graph.state_of(slot) == :open and @are_arrivals(arrivals, slot)
  proved require are_indexes(kept, @count_in(slot))
  claim @is_rewired(old self, slot, kept)

  wires = @wires_of(slot, kept)
  @renumber_visits(slot, arrivals, kept)
  @keep_only(slot, kept)
  spec emptied = self
  prove @has_kept(old self, slot, kept) and @has_renumbered(old self, slot, kept)
  proof wires_fit(old self, self, slot, kept)
  @connect(slot, wires)
  proof wires_restore_the_links(old self, emptied, self, slot, kept, wires)
}

// Returns where an object will be once a region has been compacted, or none if it's dropped.
inline fn renumbered(place: Place, slot: Slot, kept: [u32]) -> Place? {
  proved require are_indexes(kept, 1 << 32)
  claim result == moved(place, slot, kept)

  if place.slot != slot { return place }
  at = kept.partition_point(index => index < place.index)
  if kept.get(at) == place.index { Place { slot, index: u32(at) } } else { none }
}

// A link that a kept object is to have, with the indexes that objects will have by then.
type Wire { object: u32, link: u32, target: Place }

fn Core.wires_of(self, slot: Slot, kept: [u32]) -> List<Wire> {
  proved require @is_sound() and are_indexes(kept, @count_in(slot))
  claim every wire: Wire { result.has(wire) == @is_wire(wire, slot, kept) }

  proof links_lead_to_objects(self)
  var wires = List<Wire>()
  for object, index in kept {
    invariant every wire: Wire {
      wires.has(wire) == (wire.object < object and @is_wire(wire, slot, kept))
    }

    row = @arenas[slot].layout.row(index)
    for link in 0..row.size {
      invariant every wire: Wire {
        is_passed = wire.object < object or (wire.object == object and wire.link < link)
        wires.has(wire) == (is_passed and @is_wire(wire, slot, kept))
      }

      was = @target_of(slot, u32(row.start + link)) else continue
      target = renumbered(was, slot, kept) else panic("what a kept object points at is kept")
      wires.push(Wire { object: u32(object), link, target })
    }
  }

  wires
}

// Points each visitor at the index that its object is about to have. A link to an object that's
// dropped is emptied, so that nothing dangles even though its region is about to be freed.
fn Core.renumber_visits(edit self, slot: Slot, arrivals: [Arrival], kept: [u32]) {
  proved require @is_consistent() and @are_arrivals(arrivals, slot)
  proved require are_indexes(kept, @count_in(slot))
  claim @is_consistent() and @same_objects(old self) and @has_renumbered(old self, slot, kept)
  claim @is_unvisited_from(slot, kept.size)

  proof {
    links_lead_to_objects(self)
    indexes_rise(kept, @count_in(slot))
  }

  for done, arrival in arrivals {
    invariant @is_consistent() and @same_objects(old self)
    invariant @variable_generations == old @variable_generations
    invariant every from: Origin {
      was = (old self).target_from(from)
      is_done = was is some(to) and arrivals[..done].has(Arrival { from, to })
      @target_from(from) == if is_done { moved(was, slot, kept) } else { was }
    }

    target = renumbered(arrival.to, slot, kept)
    match arrival.from {
      :variable(number) => @move_hold(number, target else panic("what's held is kept"))
      :cell(source, cell) => match target {
        some(place) => @point(source, cell, place)
        none => @overwrite(source, cell, :empty)
      }
    }
  }

  proof visits_are_renumbered(old self, self, slot, kept)
}

// Leaves a region with just the kept objects, and their links empty.
fn Core.keep_only(edit self, slot: Slot, kept: [u32]) {
  proved require @is_consistent() and @is_whole() and @graph.state_of(slot) == :open
  proved require are_indexes(kept, @count_in(slot)) and @is_unvisited_from(slot, kept.size)
  claim @is_consistent() and @is_whole() and @has_kept(old self, slot, kept)
  claim @same_variables(old self) and @same_pointees_outside(old self, slot)
  claim every cell: u32 { @pointee(slot, cell) is none }

  @graph.remove_links_from(slot)
  @arenas[slot].keep_only(kept, proof_only(@region_limit))
  prove every other: Slot {
    every cell: u32 {
      @stored(other, cell) == if other == slot { :empty } else { (old self).stored(other, cell) }
    }
  }

  prove every other: Slot {
    @count_in(other) == if other == slot { kept.size } else { (old self).count_in(other) }
  }

  prove @same_pointees_outside(old self, slot)
  prove @arenas_agree()
  prove @cells_agree()
  prove @records_agree(none)
}

fn Core.connect(edit self, slot: Slot, wires: [Wire]) {
  proved require @is_consistent() and @has_wires(slot, [])
  proved require every wire in wires { @fits(wire, slot) }
  claim @is_consistent() and @same_objects(old self) and @same_variables(old self)
  claim @same_pointees_outside(old self, slot) and @has_wires(slot, wires)

  for done, wire in wires {
    invariant @is_consistent() and @same_objects(old self) and @same_variables(old self)
    invariant @same_pointees_outside(old self, slot) and @has_wires(slot, wires[..done])

    spec before = self
    prove @fits(wire, slot)
    proof links_have_their_own_cells(self, Place { slot, index: wire.object }, wire.link)
    @point(slot, u32(@arenas[slot].layout.row(wire.object).start + wire.link), wire.target)
    proof one_more_wire_is_connected(before, self, slot, wires, done)
  }
}
