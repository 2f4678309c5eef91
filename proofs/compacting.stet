// Why compacting keeps just what's in use, with its values and its shape.

part of regions

// The link or variable is outside a region, and points into it.
spec fn Core.is_arrival(self, arrival: Arrival, slot: Slot) -> Bool {
  @target_from(arrival.from) == arrival.to
    and arrival.to.slot == slot
    and not (arrival.from is :cell(source, _) and source == slot)
}

spec fn Core.are_arrivals(self, arrivals: [Arrival], slot: Slot) -> Bool {
  every arrival: Arrival { arrivals.has(arrival) == @is_arrival(arrival, slot) }
}

// The graph has a record of every visit, apart from links into the root.
proof fn arrivals_are_recorded<T: Owned>(core: Core<T>, slot: Slot) {
  require core.is_consistent()
  claim every entry: Entry {
    if core.graph.arrival_in(entry) is some(arrival) {
      core.is_arrival(arrival, arrival.to.slot) and core.graph.entrance_of(entry) is not none
    }
  }

  claim every arrival: Arrival {
    if core.is_arrival(arrival, slot) {
      if slot == root_slot and arrival.from is :cell(source, cell) {
        core.stored(source, cell) == :root(arrival.to.index)
      } else {
        core.entry_of(arrival.from) is some(entry) and core.graph.arrival_in(entry) == arrival
      }
    }
  }

  graph.nothing_dangles(core.graph)
}

proof fn borders_follow_cells<T: Owned>(core: Core<T>) {
  require core.is_consistent()
  claim every source: Slot {
    every cell: u32 {
      if core.pointee(source, cell) is some(Place { slot, .. })
          and slot != source
          and slot != root_slot {
        core.graph.borders_on(source, slot)
      }
    }
  }

  claim every child: Slot {
    parent = core.graph.parent_of(child)
    parent == root_slot or core.graph.borders_on(child, parent)
  }

  claim every spot: Spot {
    if core.graph.link_in(spot) is some(link) {
      core.pointee(link.source, link.cell) == link.target
    }
  }

  graph.borders_are_links_or_nesting(core.graph)
}

// Only the open region, and the waste's own waiting ones, border on those.
proof fn waste_is_closed<T: Owned>(core: Core<T>, waste: Waste) {
  require core.is_consistent() and core.is_waste(waste) and core.graph.state_of(waste.slot) == :open
  claim every source: Slot {
    every target: Slot {
      if core.graph.borders_on(source, target) and waste.regions.has(target) {
        source == waste.slot or waste.regions.has(source)
      }
    }
  }

  graph.borders_are_links_or_nesting(core.graph)
  borders_follow_cells(core)
}

spec fn Core.is_live_origin(self, from: Origin, slot: Slot) -> Bool {
  if from is :cell(source, _) { source != slot and @survives(source, slot) } else { true }
}

// An object of the open region is in use, or any other is in a region that survives.
spec fn Core.is_wanted(self, place: Place?, slot: Slot) -> Bool {
  found = place else return true
  if found.slot == slot { @is_in_use(slot, found.index) } else { @survives(found.slot, slot) }
}

// Whatever a variable, a surviving region or an object that's in use points at is wanted too.
proof fn use_spreads<T: Owned>(core: Core<T>, slot: Slot) {
  require core.is_consistent() and core.graph.state_of(slot) == :open
  claim every from: Origin {
    if core.is_live_origin(from, slot) { core.is_wanted(core.target_from(from), slot) }
  }

  claim every object: Place {
    every link: Int {
      if object.slot == slot and core.is_in_use(slot, object.index) and core.is_link(object, link) {
        core.is_wanted(core.link_of(object, link), slot)
      }
    }
  }

  claim every source: Slot {
    every target: Slot {
      if source != slot and core.survives(source, slot) and core.graph.borders_on(source, target) {
        core.survives(target, slot)
      }
    }
  }

  claim every other: Slot {
    core.graph.state_of(other) == :waiting or core.survives(other, slot)
  }

  prove every waste: Waste {
    if waste.slot == slot and core.is_waste(waste) {
      every source: Slot {
        every target: Slot {
          if core.graph.borders_on(source, target) and waste.regions.has(target) {
            source == slot or waste.regions.has(source)
          }
        }
      }
    }
  } by {
    waste_is_closed(core, waste)
  }
}

// The part of any waste that the open region didn't lead to would have been freed already.
proof fn the_rest_survive<T: Owned>(core: Core<T>, slot: Slot, beyond: [u64]) {
  require core.is_sound() and core.graph.state_of(slot) == :open
  require core.graph.is_all_beyond(beyond, slot)
  claim every other: Slot { beyond.has(other) or core.survives(other, slot) }

  prove every waste: Waste {
    if waste.slot == slot and core.is_waste(waste) {
      every other: Slot { beyond.has(other) or not waste.regions.has(other) }
    }
  } by {
    rest = without_any(waste.regions, beyond)
    waste_is_closed(core, waste)
    graph.borders_are_links_or_nesting(core.graph)

    // Whatever led to the rest would be `slot` or beyond it, and then the rest would be beyond it
    // too.
    prove core.graph.is_unvisited(rest)
    graph.unvisited_are_freed(core.graph, rest)
  }
}

spec fn without_any(keys: [u64], others: [u64]) -> List<u64> {
  opaque

  claim every key: u64 { result.has(key) == (keys.has(key) and not others.has(key)) }

  keys.filter(key => not others.has(key))
}

spec fn keys_below(count: Int) -> List<u64> {
  opaque

  require count <= 1 << 32
  decreases count
  claim every key: u64 { result.has(key) == (key < count) }

  if count <= 0 { [] } else { keys_below(count - 1) + [u64(count - 1)] }
}

// Every marked object is in use, and every marked region is waiting and survives.
spec fn Core.are_right(self, marks: Marks, slot: Slot) -> Bool {
  @are_used(marks.objects.keys, slot) and @are_survivors(marks.regions.keys, slot)
}

spec fn Core.are_used(self, indexes: [u64], slot: Slot) -> Bool {
  every key in indexes {
    key < @count_in(slot) and key <= arena.max_size and @is_in_use(slot, u32(key))
  }
}

spec fn Core.are_survivors(self, slots: [u64], slot: Slot) -> Bool {
  every key in slots {
    key <= u32.max_value() and @graph.state_of(u32(key)) == :waiting and @survives(u32(key), slot)
  }
}

spec fn Marks.has_grown_from(self, before: Marks) -> Bool {
  before.objects.keys.is_prefix_of(@objects.keys)
    and before.regions.keys.is_prefix_of(@regions.keys)
}

spec fn Core.has_marked_links(self, marks: Marks, object: Place, links: Int) -> Bool {
  every link in 0..links {
    if @link_of(object, link) is some(target) {
      if target.slot == object.slot {
        marks.objects.keys.has(target.index)
      } else {
        @graph.state_of(target.slot) != :waiting or marks.regions.keys.has(target.slot)
      }
    }
  }
}

// Whatever the first marked objects point at has been marked too.
spec fn Core.has_marked_up_to(self, marks: Marks, count: Int, slot: Slot) -> Bool {
  every number, key in marks.objects.keys {
    if number < count and key <= arena.max_size {
      object = Place { slot, index: u32(key) }
      @has_marked_links(marks, object, @width_of(object))
    }
  }
}

// Marking can go on from here.
spec fn Core.can_mark(self, marks: Marks, slot: Slot, budget: Int) -> Bool {
  @is_sound()
    and @graph.state_of(slot) == :open
    and marks.objects.keys.size <= budget
    and @are_right(marks, slot)
    and @has_marked_up_to(marks, marks.objects.keys.size, slot)
}

spec fn Core.is_fair_overrun(self, overrun: Overrun, slot: Slot, budget: Int) -> Bool {
  opaque

  arrival = @arrival_of(overrun.visit)
  overrun.budget == budget
    and @used_in(slot).size > budget
    and @is_true(overrun.visit)
    and arrival.to.slot == slot
    and @is_live_origin(arrival.from, slot)
    and @is_in_use(slot, arrival.to.index)
}

proof fn marks_are_no_more_than_used<T: Owned>(core: Core<T>, marked: Numbering, slot: Slot) {
  require core.are_used(marked.keys, slot)
  claim marked.keys.size <= core.used_in(slot).size

  pigeonhole(
    marked.keys,
    key => if key <= arena.max_size { u32(key) } else { u32(0) },
    core.used_in(slot),
  )
}

spec fn is_postponed(postponed: Map<Slot, List<Arrival>>, source: Slot, arrival: Arrival) -> Bool {
  postponed.get(source) is some(arrivals) and arrivals.has(arrival)
}

// Each visit is listed under the region that it comes from.
spec fn Core.are_postponed(self, postponed: Map<Slot, List<Arrival>>, slot: Slot) -> Bool {
  every source: Slot {
    every arrival: Arrival {
      if is_postponed(postponed, source, arrival) {
        @is_arrival(arrival, slot) and arrival.from is :cell(from, _) and from == source
      }
    }
  }
}

spec fn Core.has_marked_from(
  self,
  marks: Marks,
  source: Slot,
  postponed: Map<Slot, List<Arrival>>,
) -> Bool {
  @graph.has_waiting_targets(marks.regions.keys, source) and every arrival: Arrival {
    if is_postponed(postponed, source, arrival) { marks.objects.keys.has(arrival.to.index) }
  }
}

// Once nothing more can be marked, the rest of the objects and of the regions beyond are waste.
proof fn unmarked_are_waste<T: Owned>(core: Core<T>, slot: Slot, beyond: [u64], marks: Marks) {
  require core.is_sound() and core.graph.state_of(slot) == :open and core.graph.are_waiting(beyond)
  require core.has_marked_up_to(marks, marks.objects.keys.size, slot)
  require every host: Slot {
    if marks.regions.keys.has(host) {
      core.graph.has_waiting_targets(marks.regions.keys, host)
    } else {
      not (beyond.has(host) and core.graph.is_needed_apart_from(host, slot, beyond))
    }
  }

  require every arrival: Arrival {
    if core.is_arrival(arrival, slot) and not marks.objects.keys.has(arrival.to.index) {
      arrival.from is :cell(source, _) and beyond.has(source) and not marks.regions.keys.has(source)
    }
  }

  claim every index: u32 {
    if index < core.count_in(slot) and core.is_in_use(slot, index) { marks.objects.keys.has(index) }
  }

  borders_follow_cells(core)
  graph.nothing_dangles(core.graph)
  objects = without_any(keys_below(core.count_in(slot)), marks.objects.keys)
  waste = Waste { slot, objects, regions: without_any(beyond, marks.regions.keys) }
  prove every from: Origin {
    if core.target_from(from) is some(to) and waste.has(to) {
      from is :cell(source, _) and (source == slot or waste.regions.has(source))
    }
  } by {
    if core.target_from(from) is some(to) and to.slot == slot {
      prove core.is_arrival(Arrival { from, to }, slot)
        or (from is :cell(source, _) and source == slot)
    }
  }

  prove every number: u32 { not waste.has(core.graph.place_of(number)) } by {
    prove core.target_from(:variable(number)) == core.graph.place_of(number)
  }

  prove every source: Slot {
    every cell: u32 {
      if waste.has(core.pointee(source, cell)) { source == slot or waste.regions.has(source) }
    }
  } by {
    prove core.target_from(:cell(source, cell)) == core.pointee(source, cell)
  }

  prove core.is_waste(waste)
}

// Returns where an object is once a region has just the kept ones, or none if it's dropped.
spec fn moved(place: Place?, slot: Slot, kept: [u32]) -> Place? {
  found = place else return none
  if found.slot != slot { return found }
  at = kept.find(found.index) else return none
  if at <= arena.max_size { Place { slot, index: u32(at) } } else { none }
}

// Says that a kept object had this link.
spec fn Core.is_wire(self, wire: Wire, slot: Slot, kept: [u32]) -> Bool {
  if wire.object >= kept.size { return false }
  object = Place { slot, index: kept[wire.object] }
  @is_link(object, wire.link) and moved(@link_of(object, wire.link), slot, kept) == wire.target
}

// Every variable, and every link from another region, has followed its object.
spec fn Core.has_renumbered(self, before: Core<T>, slot: Slot, kept: [u32]) -> Bool {
  variables = every number: u32 {
    @graph.place_of(number) == moved(before.graph.place_of(number), slot, kept)
  }

  links = every source: Slot {
    every cell: u32 {
      if source != slot and @graph.state_of(source) != :freed {
        @pointee(source, cell) == moved(before.pointee(source, cell), slot, kept)
      }
    }
  }

  variables and links and @variable_generations == before.variable_generations
}

// One arena has just the kept objects, and no other region's objects have changed.
spec fn Core.has_kept(self, before: Core<T>, slot: Slot, kept: [u32]) -> Bool {
  @graph.same_regions(before.graph)
    and slot < @arenas.size == before.arenas.size
    and @arenas[slot].has_kept(before.arenas[slot], kept)
    and every other, each in @arenas {
      was = before.arenas[other]
      other == slot
        or (each.same_handles(was)
          and each.count == was.count
          and identical(each.values, was.values)
          and identical(each.layout, was.layout))
    }
}

spec fn Core.same_pointees_outside(self, before: Core<T>, slot: Slot) -> Bool {
  every other: Slot {
    every cell: u32 {
      other == slot or @pointee(other, cell) == before.pointee(other, cell)
    }
  }
}

// No variable or other region points at a region's objects from an index on.
spec fn Core.is_unvisited_from(self, slot: Slot, count: Int) -> Bool {
  variables = every number: u32 {
    if @graph.place_of(number) is some(to) and to.slot == slot { to.index < count }
  }

  links = every source: Slot {
    every cell: u32 {
      if source != slot and @pointee(source, cell) is some(to) and to.slot == slot {
        to.index < count
      }
    }
  }

  variables and links
}

proof fn visits_are_renumbered<T: Owned>(before: Core<T>, after: Core<T>, slot: Slot, kept: [u32]) {
  require after.variable_generations == before.variable_generations
  require every from: Origin {
    (from is :cell(source, _) and source == slot)
      or after.target_from(from) == moved(before.target_from(from), slot, kept)
  }

  claim after.has_renumbered(before, slot, kept) and after.is_unvisited_from(slot, kept.size)

  prove every number: u32 {
    after.graph.place_of(number) == moved(before.graph.place_of(number), slot, kept)
  } by {
    prove after.target_from(:variable(number)) == after.graph.place_of(number)
  }

  prove every source: Slot {
    every cell: u32 {
      source == slot
        or after.pointee(source, cell) == moved(before.pointee(source, cell), slot, kept)
    }
  } by {
    prove after.target_from(:cell(source, cell)) == after.pointee(source, cell)
  }
}

spec fn Core.fits(self, wire: Wire, slot: Slot) -> Bool {
  @is_link(Place { slot, index: wire.object }, wire.link) and @contains(wire.target)
}

proof fn wires_fit<T: Owned>(before: Core<T>, after: Core<T>, slot: Slot, kept: [u32]) {
  require before.is_consistent() and after.is_consistent() and after.has_kept(before, slot, kept)
  require every cell: u32 { after.pointee(slot, cell) is none }
  claim after.has_wires(slot, [])
  claim every wire: Wire {
    if before.is_wire(wire, slot, kept) { after.fits(wire, slot) }
  }

  links_lead_to_objects(before)
  links_lead_to_objects(after)
}

proof fn one_more_wire_is_connected<T: Owned>(
  before: Core<T>,
  after: Core<T>,
  slot: Slot,
  wires: [Wire],
  done: Int,
) {
  require before.is_consistent()
    and 0 <= done < wires.size
    and before.has_wires(slot, wires[..done])
  require every wire in wires { before.fits(wire, slot) }
  require after.has_pointed(
    before,
    slot,
    before.cell_at(Place { slot, index: wires[done].object }, wires[done].link),
    wires[done].target,
  )

  claim after.has_wires(slot, wires[..done + 1])

  added = wires[done]
  changed = Place { slot, index: added.object }
  links_lead_to_objects(before)
  links_have_their_own_cells(before, changed, added.link)
}

proof fn wires_restore_the_links<T: Owned>(
  before: Core<T>,
  emptied: Core<T>,
  after: Core<T>,
  slot: Slot,
  kept: [u32],
  wires: [Wire],
) {
  require before.is_sound() and emptied.is_whole() and after.is_consistent()
  require emptied.has_kept(before, slot, kept) and emptied.has_renumbered(before, slot, kept)
  require after.same_objects(emptied) and after.same_variables(emptied)
  require after.same_pointees_outside(emptied, slot) and after.has_wires(slot, wires)
  require every wire: Wire { wires.has(wire) == before.is_wire(wire, slot, kept) }
  claim after.is_rewired(before, slot, kept)

  prove after.has_kept(before, slot, kept)
  prove every object: Place {
    every link: Int {
      if object.slot == slot and object.index < kept.size and after.is_link(object, link) {
        was = Place { slot, index: kept[object.index] }
        before.is_link(was, link)
          and after.link_of(object, link) == moved(before.link_of(was, link), slot, kept)
      }
    }
  } by {
    was = Place { slot, index: kept[object.index] }
    if moved(before.link_of(was, link), slot, kept) is some(target) {
      prove wires.has(Wire { object: object.index, link: u32(link), target })
    }
  }
}

// A region's links are those of some wires.
spec fn Core.has_wires(self, slot: Slot, wires: [Wire]) -> Bool {
  are_set = every wire in wires {
    @link_of(Place { slot, index: wire.object }, wire.link) is not none
  }

  are_listed = every object: Place {
    every link: u32 {
      if object.slot == slot and @is_link(object, link) and @link_of(object, link) is some(target) {
        wires.has(Wire { object: object.index, link, target })
      }
    }
  }

  are_set and are_listed
}

// Each kept object has the links that it had.
spec fn Core.has_links_of(self, before: Core<T>, slot: Slot, kept: [u32]) -> Bool {
  every object: Place {
    every link: Int {
      if object.slot == slot and object.index < kept.size and @is_link(object, link) {
        was = Place { slot, index: kept[object.index] }
        before.is_link(was, link)
          and @link_of(object, link) == moved(before.link_of(was, link), slot, kept)
      }
    }
  }
}

// All that's left of a compaction is to free what nothing leads to.
spec fn Core.is_rewired(self, before: Core<T>, slot: Slot, kept: [u32]) -> Bool {
  @is_consistent()
    and @is_whole()
    and @has_kept(before, slot, kept)
    and @has_renumbered(before, slot, kept)
    and @has_links_of(before, slot, kept)
}

// Each of the other regions is marked as gone, or has just the parent and the objects that it had.
spec fn Core.keeps_others_of(self, before: Core<T>, slot: Slot) -> Bool {
  @arenas.size == before.arenas.size and every other: Slot {
    if other < @arenas.size and other != slot {
      (was, now) = (before.arenas[other], @arenas[other])
      if before.graph.state_of(other) == :freed {
        @graph.state_of(other) == :freed and now.same_handles(was)
      } else if @graph.state_of(other) == :freed {
        now.generation > was.generation
      } else {
        now.has_grown_from(was) and now.count == was.count
      }
    }
  }
}

spec fn Core.is_compaction_of(self, before: Core<T>, slot: Slot) -> Bool {
  kept = before.used_in(slot)
  @graph.state_of(slot) == :open
    and @keeps_open_regions_of(before)
    and (every other: Slot {
      @graph.state_of(other) == :freed or @graph.same_region(before.graph, other)
    })
    and @keeps_others_of(before, slot)
    and slot < @arenas.size
    and @arenas[slot].has_kept(before.arenas[slot], kept)
    and @has_renumbered(before, slot, kept)
    and @has_links_of(before, slot, kept)
}

proof fn settling_ends_the_compaction<T: Owned>(
  before: Core<T>,
  rewired: Core<T>,
  after: Core<T>,
  slot: Slot,
) {
  require before.is_sound() and before.graph.state_of(slot) == :open
  require rewired.is_rewired(before, slot, before.used_in(slot))
    and after.has_settled_since(rewired)
  claim after.is_sound() and after.is_compaction_of(before, slot)

  links_lead_to_objects(rewired)
  prove after.is_whole()
  prove after.keeps_others_of(before, slot)
  prove after.arenas[slot].has_kept(before.arenas[slot], before.used_in(slot))
  prove every object: Place {
    every link: Int {
      if object.slot == slot and after.is_link(object, link) {
        rewired.is_link(object, link)
          and after.link_of(object, link) == rewired.link_of(object, link)
      }
    }
  }
}

// Each cell that's in use is one of an object's links.
proof fn cells_are_links<T: Owned>(core: Core<T>, slot: Slot, cell: u32) {
  require core.is_consistent() and core.pointee(slot, cell) is not none
  claim any object: Place {
    any link: Int {
      object.slot == slot and core.is_link(object, link) and core.cell_at(object, link) == cell
    }
  }

  layout = core.arenas[slot].layout
  index = layout.owner_among(core.count_in(slot), cell)
  (object, link) = (Place { slot, index: u32(index) }, cell - layout.start_of(index))
  prove core.is_link(object, link) and core.cell_at(object, link) == cell
}

// No kept object leads into any waste, so its regions were left unvisited.
proof fn waste_is_freed<T: Owned>(before: Core<T>, after: Core<T>, waste: Waste) {
  spec slot = waste.slot

  require before.is_sound() and before.is_waste(waste) and before.graph.state_of(slot) == :open
  require after.is_sound() and after.is_compaction_of(before, slot)

  claim every other: Slot {
    if waste.regions.has(other) { after.graph.state_of(other) == :freed }
  }

  borders_follow_cells(after)
  graph.nothing_dangles(after.graph)
  prove every index in before.used_in(slot) { not waste.objects.has(index) }
  prove every object: Place {
    every link: Int {
      if object.slot == slot
          and after.is_link(object, link)
          and after.link_of(object, link) is some(to) {
        not waste.regions.has(to.slot)
      }
    }
  }

  prove every spot: Spot {
    if after.graph.link_in(spot) is some(link) and waste.regions.has(link.target.slot) {
      waste.regions.has(link.source)
    }
  } by {
    if after.graph.link_in(spot) is some(link) { cells_are_links(after, link.source, link.cell) }
  }

  graph.unvisited_are_freed(after.graph, waste.regions)
}

// Any waste that's left was waste before, together with all that was dropped or freed.
proof fn waste_was_waste_before<T: Owned>(before: Core<T>, after: Core<T>, left: Waste) {
  spec slot = left.slot
  spec kept = before.used_in(slot)

  require before.is_sound() and before.graph.state_of(slot) == :open
  require after.is_sound() and after.is_compaction_of(before, slot) and after.is_waste(left)
  require every other: Slot {
    before.survives(other, slot) or after.graph.state_of(other) == :freed
  }

  claim every at: u32 { at >= kept.size or not left.objects.has(at) }
  claim every other: Slot {
    if left.regions.has(other) or after.graph.state_of(other) != before.graph.state_of(other) {
      not before.survives(other, slot)
    }
  }

  links_lead_to_objects(before)
  links_lead_to_objects(after)
  graph.nothing_dangles(before.graph)
  graph.nothing_dangles(after.graph)
  use_spreads(before, slot)
  waste = after.widened(left, before)
  prove every place: Place {
    if before.contains(place) and waste.has(place) {
      if moved(place, slot, kept) is some(now) {
        left.has(now) or not after.contains(now)
      } else {
        true
      }
    }
  }

  prove every number: u32 { not waste.has(before.graph.place_of(number)) } by {
    prove before.target_from(:variable(number)) == before.graph.place_of(number)
  }

  prove every source: Slot {
    every cell: u32 {
      if waste.has(before.pointee(source, cell)) { source == slot or waste.regions.has(source) }
    }
  } by {
    prove before.target_from(:cell(source, cell)) == before.pointee(source, cell)
  }

  prove every object: Place {
    every link: Int {
      if object.slot == slot
          and before.is_link(object, link)
          and waste.has(before.link_of(object, link)) {
        waste.objects.has(object.index)
      }
    }
  } by {
    if moved(object, slot, kept) is some(now) {
      prove after.is_link(now, link)
      prove after.link_of(now, link) == moved(before.link_of(object, link), slot, kept)
    }
  }

  prove before.is_waste(waste)
  prove every at, index in kept { at > arena.max_size or not left.objects.has(u64(at)) } by {
    prove before.is_in_use(slot, index) and kept.find(index) == at
  }
}

// Adds all that a compaction dropped or freed to some waste, and gives its objects their old
// indexes.
spec fn Core.widened(self, left: Waste, before: Core<T>) -> Waste {
  opaque

  spec slot = left.slot

  claim result.slot == slot
  claim every index: u32 {
    result.objects.has(index)
      == (moved(Place { slot, index }, slot, before.used_in(slot)) is none
        or left.has(moved(Place { slot, index }, slot, before.used_in(slot))))
  }

  claim every other: Slot {
    result.regions.has(other)
      == (left.regions.has(other) or @graph.state_of(other) != before.graph.state_of(other))
  }

  all = keys_below(1 << 32)
  objects = all.filter(key => {
    now = moved(
      Place { slot: left.slot, index: u32.wrap(key) },
      left.slot,
      before.used_in(left.slot),
    )
    now is none or left.has(now)
  })

  regions = all.filter(key => {
    other = u32.wrap(key)
    left.regions.has(key) or @graph.state_of(other) != before.graph.state_of(other)
  })

  Waste { slot: left.slot, objects, regions }
}

// A compaction frees just the regions that don't survive, and leaves no waste.
proof fn compaction_is_exact<T: Owned>(before: Core<T>, after: Core<T>, slot: Slot) {
  require before.is_sound() and before.graph.state_of(slot) == :open
  require after.is_sound() and after.is_compaction_of(before, slot)
  claim every other: Slot {
    before.survives(other, slot) == (after.graph.state_of(other) == before.graph.state_of(other))
  }

  claim every other: Slot { after.survives(other, slot) }
  claim after.used_in(slot).size == after.count_in(slot)

  prove every waste: Waste {
    if waste.slot == slot and before.is_waste(waste) {
      every other: Slot {
        if waste.regions.has(other) {
          before.graph.state_of(other) == :waiting and after.graph.state_of(other) == :freed
        }
      }
    }
  } by {
    waste_is_freed(before, after, waste)
  }

  waste_was_waste_before(before, after, Waste { slot, objects: [], regions: [] })
  prove every left: Waste {
    if left.slot == slot and after.is_waste(left) {
      (every index: u32 { index >= after.count_in(slot) or not left.objects.has(index) })
        and every other: Slot { not left.regions.has(other) }
    }
  } by {
    waste_was_waste_before(before, after, left)
  }
}
