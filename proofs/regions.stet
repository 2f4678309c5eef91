// What has to hold between a heap's arenas and its graph, and what each step leaves alone.

part of regions

// This holds between calls.
spec fn Core.is_sound(self) -> Bool {
  opaque

  @is_consistent() and @is_whole() and @graph.is_settled() and not @arenas.is_empty()
}

// This holds between the steps of a call too.
spec fn Core.is_consistent(self) -> Bool { @is_consistent_but_for(none) }

// While a link is being changed, the graph may have one record that no cell leads to.
spec fn Core.is_consistent_but_for(self, orphan: Spot?) -> Bool {
  @graph.is_sound()
    and @arenas.size == @graph.slot_count()
    and @variable_generations.size == @graph.holds.size
    and @region_limit <= arena.max_size
    and (@arenas.is_empty()
      or (@graph.state_of(root_slot) == :open and @arenas[root_slot].generation == 0))
    and @arenas_agree()
    and @cells_agree()
    and @records_agree(orphan)
    and @variables_agree()
    and @vacancies_are_real()
}

// No values are missing, as some are partway through a copy.
spec fn Core.is_whole(self) -> Bool {
  every each in @arenas { each.values.size == each.count }
}

// Only an open region is ready for objects, and a freed one has nothing.
spec fn Core.arenas_agree(self) -> Bool {
  opaque

  every slot: Slot {
    if slot < @arenas.size {
      each = @arenas[slot]
      each.is_sound(@region_limit) and match @graph.state_of(slot) {
        :open => true
        :waiting => each.ready_for == 0
        :freed => each.is_blank()
      }
    }
  }
}

spec fn Core.cells_agree(self) -> Bool {
  opaque

  every slot: Slot {
    every cell: u32 { @can_store(slot, cell, @stored(slot, cell)) }
  }
}

// A link leads to an object that's there, and is recorded if it crosses a border.
spec fn Core.can_store(self, slot: Slot, cell: Int, link: Link) -> Bool {
  match link {
    :empty => true
    :local(index) => index < @count_in(slot)
    :root(index) => index < @count_in(root_slot)
    :crossing(spot) => @graph.link_in(spot) is some(crossed)
      and crossed.source == slot
      and crossed.cell == cell
      and @contains(crossed.target)
  }
}

spec fn Core.records_agree(self, orphan: Spot?) -> Bool {
  opaque

  every spot: Spot {
    if @graph.link_in(spot) is some(crossed) {
      (@stored(crossed.source, crossed.cell) == :crossing(spot)) == (orphan != spot)
    }
  }
}

spec fn Core.variables_agree(self) -> Bool {
  opaque

  every number: u32 {
    if @graph.place_of(number) is some(place) { @contains(place) }
  }
}

spec fn Core.vacancies_are_real(self) -> Bool {
  opaque

  are_distinct(@vacant_slots)
    and (every slot in @vacant_slots { slot < @arenas.size and @graph.state_of(slot) == :freed })
    and are_distinct(@vacant_variables)
    and every number in @vacant_variables {
      number < @graph.holds.size and @graph.place_of(number) is none
    }
}

spec fn Core.count_in(self, slot: Slot) -> Int {
  if slot < @arenas.size { @arenas[slot].count } else { 0 }
}

spec fn Core.contains(self, place: Place) -> Bool { place.index < @count_in(place.slot) }

spec fn Core.stored(self, slot: Slot, cell: Int) -> Link {
  if slot < @arenas.size { @arenas[slot].cells.link(cell) } else { :empty }
}

spec fn Core.resolved(self, slot: Slot, link: Link) -> Place? {
  match link {
    :empty => none
    :local(index) => Place { slot, index }
    :root(index) => Place { slot: root_slot, index }
    :crossing(spot) => @graph.link_in(spot)?.target
  }
}

// Returns the object that a cell points at.
spec fn Core.pointee(self, slot: Slot, cell: Int) -> Place? { @resolved(slot, @stored(slot, cell)) }

spec fn Core.start_of(self, slot: Slot, index: Int) -> Int {
  if slot < @arenas.size { @arenas[slot].layout.start_of(index) } else { 0 }
}

spec fn Core.cells_in(self, slot: Slot) -> Int { @start_of(slot, @count_in(slot)) }

spec fn Core.width_of(self, place: Place) -> Int {
  @start_of(place.slot, place.index + 1) - @start_of(place.slot, place.index)
}

spec fn Core.cell_at(self, place: Place, link: Int) -> Int {
  @start_of(place.slot, place.index) + link
}

spec fn Core.is_link(self, place: Place, link: Int) -> Bool {
  @contains(place) and 0 <= link < @width_of(place)
}

spec fn Core.link_of(self, place: Place, link: Int) -> Place? {
  @pointee(place.slot, @cell_at(place, link))
}

spec fn Core.target_from(self, origin: Origin) -> Place? {
  match origin {
    :variable(number) => @graph.place_of(number)
    :cell(slot, cell) => @pointee(slot, cell)
  }
}

spec fn Core.entry_of(self, origin: Origin) -> Entry? {
  match origin {
    :variable(number) => :variable(number)
    :cell(slot, cell) => if @stored(slot, cell) is :crossing(spot) { :spot(spot) } else { none }
  }
}

spec fn spot_of(link: Link) -> Spot? {
  if link is :crossing(spot) { spot } else { none }
}

// Values may have been edited in place, and nothing else has changed.
spec fn Core.same_but_values(self, before: Core<T>) -> Bool {
  identical(self, Core { ..before, arenas: @arenas })
    and @arenas.size == before.arenas.size
    and every slot, each in @arenas {
      was = before.arenas[slot]
      each.values.size == was.values.size and identical(each, Arena { ..was, values: each.values })
    }
}

// A program that writes through `get` has to prove that the heap is still sound, but it can't name
// this lemma, or anything that it's about. The `about` line has the prover use it unasked.
proof fn editing_values_is_sound<T: Owned>(before: Core<T>, after: Core<T>) {
  about before.is_sound(), after.is_sound()

  require before.is_sound() and after.same_but_values(before)

  claim after.is_sound()

  prove every slot: Slot { after.count_in(slot) == before.count_in(slot) }
  prove every slot: Slot {
    every cell: u32 { after.stored(slot, cell) == before.stored(slot, cell) }
  }
}

// Only links and variables may have changed.
spec fn Core.same_objects(self, before: Core<T>) -> Bool {
  @graph.same_regions(before.graph) and @same_arenas_but_cells(before)
}

spec fn Core.same_arenas_but_cells(self, before: Core<T>) -> Bool {
  @arenas.size == before.arenas.size and every slot, each in @arenas {
    was = before.arenas[slot]
    each.same_handles(was)
      and each.count == was.count
      and identical(each.values, was.values)
      and identical(each.layout, was.layout)
  }
}

spec fn Core.same_variables(self, before: Core<T>) -> Bool {
  @graph.holds == before.graph.holds and @variable_generations == before.variable_generations
}

spec fn Core.same_pointees(self, before: Core<T>) -> Bool {
  every slot: Slot {
    every cell: u32 { @pointee(slot, cell) == before.pointee(slot, cell) }
  }
}

// One cell has a new target, and nothing else has changed.
spec fn Core.has_pointed(self, before: Core<T>, slot: Slot, cell: Int, target: Place?) -> Bool {
  @same_objects(before)
    and @same_variables(before)
    and @pointee(slot, cell) == target
    and every other: Slot {
      every at: u32 {
        (other == slot and at == cell) or @pointee(other, at) == before.pointee(other, at)
      }
    }
}

// Each region that was there is marked as gone, or still has its parent, objects and values.
spec fn Core.keeps_objects_of(self, before: Core<T>) -> Bool {
  @arenas.size == before.arenas.size and every slot: Slot {
    if slot < @arenas.size {
      (was, now) = (before.arenas[slot], @arenas[slot])
      if before.graph.state_of(slot) == :freed {
        @graph.state_of(slot) == :freed and now.same_handles(was)
      } else if @graph.state_of(slot) == :freed {
        now.generation > was.generation
      } else {
        now.has_grown_from(was)
          and @graph.parent_of(slot) == before.graph.parent_of(slot)
          and (@graph.state_of(slot) == :waiting or before.graph.state_of(slot) == :open)
      }
    }
  }
}

// Regions may have been closed or freed, and nothing in those that survive has changed.
spec fn Core.has_only_closed_since(self, before: Core<T>) -> Bool {
  @keeps_objects_of(before) and @same_variables(before) and every slot: Slot {
    if @graph.state_of(slot) != :freed {
      @count_in(slot) == before.count_in(slot)
        and every cell: u32 { @pointee(slot, cell) == before.pointee(slot, cell) }
    }
  }
}

spec fn Core.keeps_open_regions_of(self, before: Core<T>) -> Bool {
  every slot: Slot {
    if before.graph.state_of(slot) == :open { @graph.state_of(slot) == :open }
  }
}

// One arena has changed, but none of its links has.
spec fn Core.has_only_grown(self, before: Core<T>, slot: Slot) -> Bool {
  slot < @arenas.size
    and @arenas.size == before.arenas.size
    and identical(self, Core { ..before, arenas: @arenas, forecast: @forecast })
    and (every other, each in @arenas { other == slot or identical(each, before.arenas[other]) })
    and @arenas[slot].same_handles(before.arenas[slot])
    and @arenas[slot].count >= before.arenas[slot].count
    and @arenas[slot].cells.same_links(before.arenas[slot].cells)
}

proof fn growing_is_consistent<T: Owned>(before: Core<T>, after: Core<T>, slot: Slot) {
  require before.is_consistent() and after.has_only_grown(before, slot)
  require after.arenas[slot].is_sound(after.region_limit)
  require match after.graph.state_of(slot) {
    :open => true
    :waiting => after.arenas[slot].ready_for == 0
    :freed => after.arenas[slot].is_blank()
  }

  claim after.is_consistent() and after.same_pointees(before)

  prove every other: Slot {
    every cell: u32 { after.stored(other, cell) == before.stored(other, cell) }
  }

  prove every other: Slot { after.count_in(other) >= before.count_in(other) }
}

// The graph has freed some regions, and just their arenas have been emptied.
spec fn Core.has_vacated_since(self, before: Core<T>) -> Bool {
  @graph.has_only_freed_since(before.graph)
    and @arenas.size == before.arenas.size
    and @variable_generations == before.variable_generations
    and @vacant_variables == before.vacant_variables
    and @region_limit == before.region_limit
    and are_distinct(@vacant_slots)
    and (every slot in @vacant_slots { slot < @arenas.size and @graph.state_of(slot) == :freed })
    and every slot: Slot {
      if slot < @arenas.size {
        if @graph.state_of(slot) == before.graph.state_of(slot) {
          identical(@arenas[slot], before.arenas[slot])
        } else {
          @arenas[slot].is_blank() and @arenas[slot].generation > before.arenas[slot].generation
        }
      }
    }
}

proof fn freeing_is_consistent<T: Owned>(before: Core<T>, after: Core<T>) {
  require before.is_consistent() and after.graph.is_sound() and after.has_vacated_since(before)
  require after.graph.state_of(root_slot) == before.graph.state_of(root_slot)
  claim after.is_consistent() and after.has_only_closed_since(before)

  graph.nothing_dangles(after.graph)
  prove every slot: Slot {
    every cell: u32 {
      after.stored(slot, cell)
        == if after.graph.state_of(slot) == :freed { :empty } else { before.stored(slot, cell) }
    }
  }

  prove every slot: Slot {
    if after.graph.state_of(slot) != :freed { after.count_in(slot) == before.count_in(slot) }
  }

  prove after.cells_agree()
}

// Each link has a cell of its own, among those that are in use.
proof fn links_have_their_own_cells<T: Owned>(core: Core<T>, place: Place, link: Int) {
  require core.is_consistent() and core.is_link(place, link)
  claim 0 <= core.cell_at(place, link) < core.cells_in(place.slot) <= arena.max_size
  claim every other: Place {
    every number: Int {
      if core.is_link(other, number)
          and other.slot == place.slot
          and (other != place or number != link) {
        core.cell_at(other, number) != core.cell_at(place, link)
      }
    }
  }

  layout = core.arenas[place.slot].layout

  // Earlier rows end before this one starts, and later ones start after it ends.
  prove every index: u32 {
    if index < place.index { layout.start_of(index + 1) <= layout.start_of(place.index) }
  }

  prove every index: u32 {
    if index > place.index { layout.start_of(place.index + 1) <= layout.start_of(index) }
  }
}

proof fn links_lead_to_objects<T: Owned>(core: Core<T>) {
  require core.is_consistent()
  claim every place: Place {
    if core.contains(place) { core.graph.state_of(place.slot) != :freed }
  }

  claim every number: u32 {
    if core.graph.place_of(number) is some(place) { core.contains(place) }
  }

  claim every slot: Slot {
    every cell: u32 {
      if core.pointee(slot, cell) is some(target) {
        core.contains(target) and cell < core.cells_in(slot)
      }
    }
  }

  claim every place: Place {
    every link: Int {
      if core.is_link(place, link) {
        0 <= core.cell_at(place, link) < core.cells_in(place.slot) <= arena.max_size
      }
    }
  } by {
    if core.is_link(place, link) { links_have_their_own_cells(core, place, link) }
  }
}

spec fn Core.has_link(self, object: Ref, link: Int) -> Bool {
  @has(object) and 0 <= link < @width_of(@place(object))
}

spec fn Core.can_allocate(self, region: Region, links: Int) -> Bool {
  @region_in(region.slot) == region
    and @graph.state_of(region.slot) == :open
    and region.slot < @arenas.size
    and @arenas[region.slot].can_take(links, @region_limit)
}

spec fn Core.can_copy_to(self, destination: Slot, regions: [Region]) -> Bool {
  @graph.state_of(destination) == :open and not @covers(regions, destination)
}

spec fn Core.has_allocated(
  self,
  before: Core<T>,
  slot: Slot,
  value: T,
  links: Int,
  serial: Serial,
) -> Bool {
  @is_sound()
    and identical(@graph, before.graph)
    and @keeps_objects_of(before)
    and @same_variables(before)
    and @same_pointees(before)
    and slot < @arenas.size
    and @arenas[slot].index_of(serial) is some(index)
    and @arenas[slot].has_added(before.arenas[slot], value, links, index)
}

spec fn Core.has_opened(self, before: Core<T>, region: Region, parent: Slot) -> Bool {
  @region_in(region.slot) == region
    and before.graph.state_of(region.slot) == :freed
    and @graph.state_of(region.slot) == :open
    and @graph.parent_of(region.slot) == parent
    and (every other: Slot {
      other == region.slot or @graph.same_region(before.graph, other)
    })
    and @arenas.size >= before.arenas.size
    and (every slot, each in before.arenas { identical(@arenas[slot], each) })
    and @same_variables(before)
    and @same_pointees(before)
}

// One link has a new target, and then some waiting regions may have been freed.
spec fn Core.has_linked(self, before: Core<T>, object: Ref, link: Int, target: Place?) -> Bool {
  changed = before.cell_at(before.place(object), link)
  @is_sound()
    and before.has_link(object, link)
    and @keeps_objects_of(before)
    and @keeps_open_regions_of(before)
    and @same_variables(before)
    and every slot: Slot {
      every cell: u32 {
        is_changed = slot == object.region.slot and cell == changed
        @graph.state_of(slot) == :freed
          or @pointee(slot, cell) == if is_changed { target } else { before.pointee(slot, cell) }
      }
    }
}

spec fn Core.has_set(self, before: Core<T>, slot: Slot, cell: Int, link: Link) -> Bool {
  slot < @arenas.size
    and @arenas.size == before.arenas.size
    and identical(self, Core { ..before, arenas: @arenas })
    and (every other, each in @arenas { other == slot or identical(each, before.arenas[other]) })
    and @arenas[slot].has_set(before.arenas[slot], cell, link)
}

proof fn only_one_cell_is_set<T: Owned>(
  before: Core<T>,
  after: Core<T>,
  slot: Slot,
  cell: Int,
  link: Link,
) {
  require after.has_set(before, slot, cell, link)
  claim after.same_arenas_but_cells(before)
  claim every other: Slot { after.count_in(other) == before.count_in(other) }
  claim every other: Slot {
    every at: u32 {
      after.stored(other, at)
        == if other == slot and at == cell { link } else { before.stored(other, at) }
    }
  }
}

proof fn storing_is_consistent<T: Owned>(
  before: Core<T>,
  after: Core<T>,
  slot: Slot,
  cell: u32,
  link: Link,
) {
  require before.is_consistent_but_for(spot_of(link)) and after.has_set(before, slot, cell, link)
  require cell < before.cells_in(slot) and before.can_store(slot, cell, link)
  claim after.is_consistent_but_for(spot_of(before.stored(slot, cell)))
  claim after.has_pointed(before, slot, cell, after.resolved(slot, link))

  only_one_cell_is_set(before, after, slot, cell, link)
  prove after.cells_agree()
  prove after.records_agree(spot_of(before.stored(slot, cell)))
}

// The quick way to link is safe, since neither the old link nor the new one has a record.
proof fn plain_link_is_consistent<T: Owned>(
  before: Core<T>,
  after: Core<T>,
  object: Ref,
  number: Int,
  link: Link,
) {
  spec slot = object.region.slot
  spec cell = before.cell_at(before.place(object), number)

  require before.is_sound()
    and before.has_link(object, number)
    and after.has_set(before, slot, cell, link)
  require spot_of(link) is none
    and spot_of(before.stored(slot, cell)) is none
    and before.can_store(slot, cell, link)

  claim after.has_linked(before, object, number, before.resolved(slot, link))

  links_have_their_own_cells(before, before.place(object), number)
  storing_is_consistent(before, after, slot, u32(cell), link)
}

// One variable has a new target, and then some waiting regions may have been freed.
spec fn Core.has_set_variable(self, before: Core<T>, number: u32, place: Place?) -> Bool {
  @is_sound()
    and @keeps_objects_of(before)
    and @keeps_open_regions_of(before)
    and (every other: u32 {
      @graph.place_of(other) == if other == number { place } else { before.graph.place_of(other) }
    })
    and every slot: Slot {
      every cell: u32 {
        @graph.state_of(slot) == :freed or @pointee(slot, cell) == before.pointee(slot, cell)
      }
    }
}

spec fn Core.has_settled_since(self, before: Core<T>) -> Bool {
  @is_consistent()
    and @graph.is_settled()
    and @has_only_closed_since(before)
    and @keeps_open_regions_of(before)
    and @graph.has_only_freed_since(before.graph)
    and every slot, each in @arenas { each.is_blank() or identical(each, before.arenas[slot]) }
}

spec fn Core.is_live(self, region: Region) -> Bool {
  region.slot < @arenas.size
    and @region_in(region.slot) == region
    and @graph.state_of(region.slot) != :freed
}

// These regions aren't open, and any other that has stopped being open has a parent that has too.
spec fn Core.has_closed(self, before: Core<T>, regions: [Region]) -> Bool {
  (every region in regions { @graph.state_of(region.slot) != :open }) and every slot: Slot {
    parent = before.graph.parent_of(slot)
    if before.graph.state_of(slot) == :open and @graph.state_of(slot) != :open {
      (any region in regions { region.slot == slot })
        or (before.graph.state_of(parent) == :open and @graph.state_of(parent) != :open)
    }
  }
}

// Each open region that the request doesn't cover is still open.
spec fn Core.has_spared_the_rest(self, before: Core<T>, regions: [Region]) -> Bool {
  every slots: List<u64> {
    if before.is_cover(slots, regions) { @graph.has_only_closed_among(before.graph, slots) }
  }
}

spec fn Core.was_visited(self, before: Core<T>, named: [Region]) -> Bool {
  every slots: List<u64> {
    if (every region in named { slots.has(region.slot) }) and every slot: Slot {
      if slots.has(slot) { @graph.state_of(slot) != :open }
    } {
      not before.graph.is_unvisited(slots)
    }
  }
}

// If a named region outlasts the freeing of what nothing leads to, it was visited before that too.
proof fn survivors_were_visited<T: Owned>(before: Core<T>, after: Core<T>, named: [Region]) {
  require before.is_sound() and after.is_sound() and after.has_only_closed_since(before)
  require any region in named { after.is_live(region) }
  claim after.was_visited(before, named)

  prove every slots: List<u64> {
    if before.graph.is_unvisited(slots) and every slot: Slot {
      if slots.has(slot) { after.graph.state_of(slot) != :open }
    } {
      every slot: Slot {
        if slots.has(slot) { after.graph.state_of(slot) == :freed }
      }
    }
  } by {
    prove every spot: Spot {
      if after.graph.link_in(spot) is some(link) and slots.has(link.target.slot) {
        slots.has(link.source)
      }
    } by {
      if after.graph.link_in(spot) is some(link) {
        graph.nothing_dangles(after.graph)
        prove after.stored(link.source, link.cell) == :crossing(spot)
        prove before.pointee(link.source, link.cell) == link.target
        prove before.stored(link.source, link.cell) is :crossing(was)
          and before.graph.link_in(was) == link
      }
    }

    graph.unvisited_are_freed(after.graph, slots)
  }
}

spec fn Core.is_true(self, visit: Visit) -> Bool {
  @has(visit.to) and match visit.from {
    :variable(variable) => @variable_generations.get(variable.number) == variable.generation
      and @graph.place_of(variable.number) == @place(visit.to)
    :link(object, link) =>
      @has_link(object, link) and @link_of(@place(object), link) == @place(visit.to)
  }
}

spec fn Core.arrival_of(self, visit: Visit) -> Arrival {
  from: Origin = match visit.from {
    :variable(variable) => :variable(variable.number)
    :link(object, link) =>
      :cell(object.region.slot, u32(min(max(@cell_at(@place(object), link), 0), arena.max_size)))
  }

  Arrival { from, to: @place(visit.to) }
}

spec fn Core.is_in_the_way(self, visit: Visit) -> Bool {
  @is_true(visit) and @graph.state_of(visit.to.region.slot) == :waiting
}
