// Turns what's known of slots and cells into the claims about handles.

part of regions

proof fn survivors_are_unchanged<T: Owned>(before: RegionHeap<T>, after: RegionHeap<T>) {
  require after.core.keeps_objects_of(before.core)
  claim after.same_survivors(before)
  claim every slot, each in before.core.arenas { after.core.arenas[slot].is_no_earlier_than(each) }

  claim every region: Region {
    if before.state_of(region) != :freed and after.state_of(region) == :freed {
      after.region_expired(region)
    }
  }

  claim every object: Ref {
    if before.has(object) and not after.has(object) { after.object_expired(object) }
  }

  claim if after.core.keeps_open_regions_of(before.core) { after.keeps_open_regions_of(before) }
  claim every number: u32 {
    place = after.core.graph.place_of(number)
    if place == before.core.graph.place_of(number) {
      after.core.ref_to(place) == before.core.ref_to(place)
    }
  }

  graph.nothing_dangles(after.core.graph)
}

proof fn links_are_unchanged<T: Owned>(
  before: RegionHeap<T>,
  after: RegionHeap<T>,
  changed: (Slot, Int)?,
) {
  require after.core.keeps_objects_of(before.core)
  require every slot: Slot {
    every cell: u32 {
      if after.core.graph.state_of(slot) != :freed and changed != (slot, Int(cell)) {
        after.core.pointee(slot, cell) == before.core.pointee(slot, cell)
      }
    }
  }

  claim every object: Ref {
    every link: Int {
      if before.has_link(object, link)
          and after.has(object)
          and not (changed is some((slot, cell))
            and slot == object.region.slot
            and cell == before.core.cell_at(before.core.place(object), link)) {
        after.leads_to(object, link) == before.leads_to(object, link)
      }
    }
  }

  links_lead_to_objects(after.core)
}

// A new object's row starts after every cell that was in use.
proof fn new_links_are_empty<T: Owned>(before: RegionHeap<T>, after: RegionHeap<T>, object: Ref) {
  spec place = after.core.place(object)

  require after.core.same_pointees(before.core) and after.core.contains(place)
  require after.core.cell_at(place, 0) == before.core.cells_in(place.slot)

  claim every link in 0..after.links_in(object) { after.leads_to(object, link) is none }

  links_lead_to_objects(before.core)
  links_lead_to_objects(after.core)
}

proof fn one_link_is_changed<T: Owned>(
  before: RegionHeap<T>,
  after: RegionHeap<T>,
  object: Ref,
  link: Int,
  target: Ref?,
) {
  require after.core.has_linked(
    before.core,
    object,
    link,
    target.map(found => before.core.place(found)),
  )
  require if target is some(found) { before.has(found) }
  claim after.same_links(before, (object, link))
  claim if after.has(object) { after.leads_to(object, link) == target }

  links_lead_to_objects(after.core)
  links_have_their_own_cells(before.core, before.core.place(object), link)
  links_are_unchanged(
    before,
    after,
    (object.region.slot, before.core.cell_at(before.core.place(object), link)),
  )
}

proof fn only_named_regions_close<T: Owned>(
  before: RegionHeap<T>,
  after: RegionHeap<T>,
  regions: [Region],
) {
  require after.core.keeps_objects_of(before.core) and after.core.has_closed(before.core, regions)
  require every region in regions { before.core.is_live(region) }
  claim after.has_only_closed(before, regions)
  claim every region in regions {
    after.state_of(region) == after.core.graph.state_of(region.slot)
  }
}

proof fn nothing_has_moved<T: Owned>(before: RegionHeap<T>, after: RegionHeap<T>) {
  require after.core.has_only_closed_since(before.core)
  claim after.has_only_freed(before)

  links_lead_to_objects(after.core)
}

proof fn handles_follow_the_copy<T: Owned>(before: RegionHeap<T>, after: RegionHeap<T>) {
  spec moves = after.core.moves

  require after.core.is_copy_of(before.core) and after.core.keeps_objects_of(before.core)

  claim after.is_copy_of(before, moves.from.size)

  links_lead_to_objects(before.core)
  links_lead_to_objects(after.core)
  prove every place: Place {
    if before.core.contains(place)
        and moves.after(place) is some(now)
        and after.core.contains(now) {
      after.after_copy(before, before.core.ref_to(place)) == after.core.ref_to(now)
    }
  }

  prove every object: Ref {
    if before.has(object) and after.after_copy(before, object) is some(now) and after.has(now) {
      identical(after.get(now), before.get(object))
        and after.links_in(now) == before.links_in(object)
        and every link in 0..after.links_in(now) {
          after.leads_to(now, link) == after.after_copy(before, before.leads_to(object, link))
        }
    }
  } by {
    if after.after_copy(before, object) is some(now) {
      prove moves.after(before.core.place(object)) == after.core.place(now)
        and after.core.is_like(before.core, before.core.place(object), after.core.place(now))
    }
  }
}

proof fn copies_reach_the_destination<T: Owned>(
  before: RegionHeap<T>,
  after: RegionHeap<T>,
  destination: Region,
  outcome: Outcome,
) {
  require before.state_of(destination) == :open and after.core.keeps_objects_of(before.core)
  require after.core.has_copied_to(destination.slot, outcome)
  require if outcome is :copied(_) { after.core.is_copy_of(before.core) }
  claim after.has_copied_to(before, destination, outcome)
}

proof fn unneeded_are_freed<T: Owned>(heap: RegionHeap<T>, regions: [Region]) {
  require not heap.is_needed(regions)
    and every region in regions { heap.state_of(region) == :waiting }
  claim regions.is_empty()

  unneeded_are_unvisited(heap, regions)
  graph.unvisited_are_freed(heap.core.graph, slots_of(regions))
}

proof fn visitors_are_real<T: Owned>(before: RegionHeap<T>, after: RegionHeap<T>, named: [Region]) {
  require after.core.was_visited(before.core, named) and after.core.keeps_objects_of(before.core)
  claim after.was_visited(before, named)

  prove every closed: List<Region> {
    if (every region in named { closed.has(region) }) and every region in closed {
      before.state_of(region) != :freed and after.state_of(region) != :open
    } {
      before.is_needed(closed)
    }
  } by {
    unneeded_are_unvisited(before, closed)
  }
}

spec fn slots_of(regions: [Region]) -> List<u64> { regions.map(region => u64(region.slot)) }

proof fn unneeded_are_unvisited<T: Owned>(heap: RegionHeap<T>, regions: [Region]) {
  require not heap.is_needed(regions)
    and every region in regions { heap.state_of(region) != :freed }
  claim heap.core.graph.is_unvisited(slots_of(regions))

  core = heap.core
  slots = slots_of(regions)
  links_lead_to_objects(core)
  prove every slot: Slot { slots.has(slot) == regions.has(core.region_in(slot)) }
  prove every number: u32 {
    if core.graph.place_of(number) is some(place) { not slots.has(place.slot) }
  } by {
    if core.variable_generations.get(number) is some(generation) {
      prove heap.held_by(Variable { number, generation })
        == core.ref_to(core.graph.place_of(number))
    }
  }

  prove every spot: Spot {
    if core.graph.link_in(spot) is some(link) and slots.has(link.target.slot) {
      slots.has(link.source)
    }
  } by {
    if core.graph.link_in(spot) is some(link) {
      prove core.stored(link.source, link.cell) == :crossing(spot)
        and core.pointee(link.source, link.cell) == link.target
      layout = core.arenas[link.source].layout
      index = layout.owner_among(core.count_in(link.source), link.cell)
      object = core.ref_in(Place { slot: link.source, index: u32(index) })
      number = link.cell - layout.start_of(index)
      prove heap.has_link(object, number)
        and heap.leads_to(object, number) == core.ref_to(link.target)
    }
  }
}

proof fn old_handles_expire<T: Owned>(before: RegionHeap<T>, after: RegionHeap<T>, region: Region) {
  require before.state_of(region) == :open and after.core.is_compaction_of(before.core, region.slot)
  claim after.has_expired_all_that_went_since(before) and after.generations_only_grew_since(before)
  claim after.same_survivors(before) and after.keeps_open_regions_of(before)

  use_spreads(before.core, region.slot)
  prove every number: u32 {
    (after.core.graph.place_of(number) is none) == (before.core.graph.place_of(number) is none)
  } by {
    prove before.core.target_from(:variable(number)) == before.core.graph.place_of(number)
  }

  graph.nothing_dangles(after.core.graph)
}

proof fn handles_keep_what_was_used<T: Owned>(
  before: RegionHeap<T>,
  after: RegionHeap<T>,
  region: Region,
) {
  require before.state_of(region) == :open and after.core.is_compaction_of(before.core, region.slot)
  claim after.keeps_what_was_used(before, region)

  compaction_is_exact(before.core, after.core, region.slot)
  prove every other: Region {
    (after.state_of(other) != :freed) == before.survives(other, region)
  }
}

proof fn handles_follow_the_compaction<T: Owned>(
  before: RegionHeap<T>,
  after: RegionHeap<T>,
  region: Region,
) {
  spec slot = region.slot
  spec kept = before.core.used_in(slot)

  require before.state_of(region) == :open and after.core.is_compaction_of(before.core, slot)

  claim after.has_same_shape(before, region)

  links_lead_to_objects(before.core)
  use_spreads(before.core, slot)
  compaction_is_exact(before.core, after.core, slot)
  prove every place: Place? {
    if before.core.is_wanted(place, slot)
        and (place is none or (place is some(at) and before.core.contains(at))) {
      after.has_followed(
        before,
        region,
        before.core.ref_to(place),
        after.core.ref_to(moved(place, slot, kept)),
      )
    }
  }

  prove every variable: Variable {
    after.has_followed(before, region, before.held_by(variable), after.held_by(variable))
  } by {
    prove before.core.target_from(:variable(variable.number))
      == before.core.graph.place_of(variable.number)
  }

  prove every object: Ref {
    if before.has(object)
        and after.after_compacting(before, region, object) is some(now)
        and after.has(now) {
      identical(after.get(now), before.get(object))
        and after.links_in(now) == before.links_in(object)
        and every link in 0..after.links_in(now) {
          after.has_followed(
            before,
            region,
            before.leads_to(object, link),
            after.leads_to(now, link),
          )
        }
    }
  } by {
    if after.after_compacting(before, region, object) is some(now) {
      (was, place) = (before.core.place(object), after.core.place(now))
      prove moved(was, slot, kept) == place
        and after.core.width_of(place) == before.core.width_of(was)
      prove every link in 0..after.links_in(now) {
        target = before.core.link_of(was, link)
        before.core.is_wanted(target, slot)
          and after.core.link_of(place, link) == moved(target, slot, kept)
      } by {
        prove before.core.is_link(was, link) and after.core.is_link(place, link)
        prove before.core.target_from(:cell(was.slot, u32(before.core.cell_at(was, link))))
          == before.core.link_of(was, link)
      }
    }
  }
}
