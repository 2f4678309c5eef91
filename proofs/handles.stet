// Turns what's known of slots and cells into the claims about handles.

part of regions

proof fn survivors_are_unchanged<T: Owned>(before: RegionHeap<T>, after: RegionHeap<T>) {
  require after.core.keeps_objects_of(before.core)
  claim after.same_survivors(before)
  claim every slot, each in before.core.arenas {
    after.core.arenas[slot].generation >= each.generation
  }

  claim every region: Region {
    if before.state_of(region) != :freed and after.state_of(region) == :freed {
      after.region_expired(region)
    }
  }

  claim every object: Ref {
    if before.has(object) and not after.has(object) { after.region_expired(object.region) }
  }

  claim if after.core.keeps_open_regions_of(before.core) { after.keeps_open_regions_of(before) }
  claim every number: u32 {
    place = after.core.graph.place_of(number)
    if place == before.core.graph.place_of(number) {
      after.core.ref_to(place) == before.core.ref_to(place)
    }
  }

  links_lead_to_objects(before.core)
  links_lead_to_objects(after.core)
  graph.nothing_dangles(before.core.graph)
  graph.nothing_dangles(after.core.graph)
}

proof fn links_are_unchanged<T: Owned>(
  before: RegionHeap<T>,
  after: RegionHeap<T>,
  changed: (Slot, Int)?,
) {
  require after.core.keeps_objects_of(before.core)
  require every slot: Slot {
    every cell: u32 {
      if after.core.graph.state_of(slot) != :freed and changed != (slot, Int(cell)) {
        after.core.pointee(slot, cell) == before.core.pointee(slot, cell)
      }
    }
  }

  claim every object: Ref {
    every link: Int {
      if before.has_link(object, link)
          and after.has(object)
          and not (changed is some((slot, cell))
            and slot == object.region.slot
            and cell == before.core.cell_at(object.place(), link)) {
        after.leads_to(object, link) == before.leads_to(object, link)
      }
    }
  }

  links_lead_to_objects(before.core)
  links_lead_to_objects(after.core)
}

proof fn one_link_is_changed<T: Owned>(
  before: RegionHeap<T>,
  after: RegionHeap<T>,
  object: Ref,
  link: Int,
  target: Ref?,
) {
  require after.core.has_linked(before.core, object, link, target.map(found => found.place()))
  require if target is some(found) { before.has(found) }
  claim after.same_links(before, (object, link))
  claim if after.has(object) { after.leads_to(object, link) == target }

  links_lead_to_objects(before.core)
  links_lead_to_objects(after.core)
  links_have_their_own_cells(before.core, object.place(), link)
  links_are_unchanged(
    before,
    after,
    (object.region.slot, before.core.cell_at(object.place(), link)),
  )
}
