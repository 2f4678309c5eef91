// The terms that the heap's claims are written in. None of this is compiled.

part of regions

// Says that a region has room for one more object with this many links.
spec fn RegionHeap.has_room(self, region: Region, links: Int) -> Bool {
  region.slot < @core.arenas.size and @core.arenas[region.slot].can_take(links, @core.region_limit)
}

spec fn RegionHeap.can_close(self, region: Region) -> Bool {
  region.slot != root_slot and @state_of(region) != :freed
}

// A destination has to be open, and to stay open when the named regions are closed.
spec fn RegionHeap.can_copy_to(self, destination: Region?, named: [Region]) -> Bool {
  region = destination else return true
  @state_of(region) == :open and not @core.covers(named, region.slot)
}

// A request covers the regions that it names and those nested in them at any depth, which are the
// regions that every cover has.
spec fn Core.covers(self, named: [Region], slot: Slot) -> Bool {
  every slots: List<u64> {
    if @is_cover(slots, named) { slots.has(slot) }
  }
}

spec fn Core.is_cover(self, slots: [u64], named: [Region]) -> Bool {
  @graph.includes_children(slots) and every region in named { slots.has(region.slot) }
}

spec fn RegionHeap.state_of(self, region: Region) -> State {
  is_current =
    region.slot < @core.arenas.size and @core.arenas[region.slot].generation == region.generation
  if is_current { @core.graph.state_of(region.slot) } else { :freed }
}

// The root counts as its own parent.
spec fn RegionHeap.parent_of(self, region: Region) -> Region {
  @core.region_in(@core.graph.parent_of(region.slot))
}

spec fn RegionHeap.has_variable(self, variable: Variable) -> Bool {
  @core.variable_generations.get(variable.number) == variable.generation
    and @core.graph.place_of(variable.number) is not none
}

// Returns none if the variable has been released.
spec fn RegionHeap.held_by(self, variable: Variable) -> Ref? {
  if @has_variable(variable) { @core.ref_to(@core.graph.place_of(variable.number)) } else { none }
}

spec fn RegionHeap.count_in(self, region: Region) -> Int { @core.count_in(region.slot) }

spec fn are_oldest_first(objects: [Ref]) -> Bool {
  every i in 1..objects.size { objects[i - 1].serial < objects[i].serial }
}

spec fn RegionHeap.links_in(self, object: Ref) -> Int { @core.width_of(@core.place(object)) }

spec fn RegionHeap.has_link(self, object: Ref, link: Int) -> Bool {
  @has(object) and 0 <= link < @links_in(object)
}

// Returns none if the link is empty.
spec fn RegionHeap.leads_to(self, object: Ref, link: Int) -> Ref? {
  @core.ref_to(@core.pointee(object.region.slot, @core.cell_at(@core.place(object), link)))
}

spec fn Core.region_in(self, slot: Slot) -> Region {
  Region { slot, generation: if slot < @arenas.size { @arenas[slot].generation } else { 0 } }
}

spec fn Core.first_serial_in(self, slot: Slot) -> Int {
  if slot < @arenas.size { @arenas[slot].first_serial } else { 0 }
}

// If the serial has expired, this has an index that no object does.
spec fn Core.place(self, object: Ref) -> Place {
  index = object.serial - @first_serial_in(object.region.slot)
  Place {
    slot: object.region.slot,
    index: if 0 <= index < arena.max_size { u32(index) } else { arena.max_size },
  }
}

spec fn Core.ref_in(self, place: Place) -> Ref {
  Ref { region: @region_in(place.slot), serial: @first_serial_in(place.slot) + place.index }
}

spec fn Core.ref_to(self, place: Place?) -> Ref? { place.map(found => @ref_in(found)) }

// Every link of every surviving object leads where it did, apart from one that may be named.
spec fn RegionHeap.same_links(self, before: RegionHeap<T>, changed: (Ref, Int)?) -> Bool {
  every object: Ref {
    every link: Int {
      if before.has_link(object, link) and @has(object) and changed != (object, link) {
        @leads_to(object, link) == before.leads_to(object, link)
      }
    }
  }
}

spec fn RegionHeap.same_variables(self, before: RegionHeap<T>, changed: Variable?) -> Bool {
  every variable: Variable {
    changed == variable or @held_by(variable) == before.held_by(variable)
  }
}

// Every object that survives has the same value and number of links, and every region its parent.
spec fn RegionHeap.same_survivors(self, before: RegionHeap<T>) -> Bool {
  objects = every object: Ref {
    if before.has(object) and @has(object) {
      identical(@get(object), before.get(object)) and @links_in(object) == before.links_in(object)
    }
  }

  regions = every region: Region {
    if before.state_of(region) != :freed and @state_of(region) != :freed {
      @parent_of(region) == before.parent_of(region)
        and (@state_of(region) == :waiting or before.state_of(region) == :open)
    }
  }

  objects and regions
}

spec fn RegionHeap.keeps_open_regions_of(self, before: RegionHeap<T>) -> Bool {
  every region: Region {
    if before.state_of(region) == :open { @state_of(region) == :open }
  }
}

// A handle has expired once its place has moved on to a later generation, or a Ref's region to
// later serials.

spec fn RegionHeap.region_expired(self, region: Region) -> Bool {
  region.slot < @core.arenas.size and region.generation < @core.arenas[region.slot].generation
}

spec fn RegionHeap.object_expired(self, object: Ref) -> Bool {
  slot = object.region.slot
  @region_expired(object.region)
    or (object.region == @core.region_in(slot) and object.serial < @core.first_serial_in(slot))
}

spec fn RegionHeap.variable_expired(self, variable: Variable) -> Bool {
  variable.number < @core.variable_generations.size
    and variable.generation < @core.variable_generations[variable.number]
}

spec fn RegionHeap.generations_only_grew_since(self, before: RegionHeap<T>) -> Bool {
  @core.arenas.size >= before.core.arenas.size
    and (every slot, each in before.core.arenas { @core.arenas[slot].is_no_earlier_than(each) })
    and @core.variable_generations.size >= before.core.variable_generations.size
    and every number, generation in before.core.variable_generations {
      @core.variable_generations[number] >= generation
    }
}

spec fn RegionHeap.has_expired_all_that_went_since(self, before: RegionHeap<T>) -> Bool {
  regions = every region: Region {
    if before.state_of(region) != :freed and @state_of(region) == :freed { @region_expired(region) }
  }

  objects = every object: Ref {
    if before.has(object) and not @has(object) { @object_expired(object) }
  }

  variables = every variable: Variable {
    if before.has_variable(variable) and not @has_variable(variable) { @variable_expired(variable) }
  }

  regions and objects and variables
}

// Each region that has stopped being open was named, or has a parent that has stopped too.
spec fn RegionHeap.has_only_closed(self, before: RegionHeap<T>, named: [Region]) -> Bool {
  every region: Region {
    parent = before.parent_of(region)
    if before.state_of(region) == :open and @state_of(region) != :open {
      named.has(region) or (before.state_of(parent) == :open and @state_of(parent) != :open)
    }
  }
}

// Something outside needed the named regions, whichever other closed ones are counted with them.
spec fn RegionHeap.was_visited(self, before: RegionHeap<T>, named: [Region]) -> Bool {
  every closed: List<Region> {
    if (every region in named { closed.has(region) }) and every region in closed {
      before.state_of(region) != :freed and @state_of(region) != :open
    } {
      before.is_needed(closed)
    }
  }
}

// No object has moved, and no link or variable has changed.
spec fn RegionHeap.has_only_freed(self, before: RegionHeap<T>) -> Bool {
  @same_links(before, none) and @same_variables(before, none) and every object: Ref {
    @has(object) == (before.has(object) and @state_of(object.region) != :freed)
  }
}

// Returns the Ref that an object has after the last copy, which is the same unless it was moved.
spec fn RegionHeap.after_copy(self, before: RegionHeap<T>, object: Ref?) -> Ref? {
  if object is some(known) and @core.moves.from.has(before.core.place(known)) {
    @core.ref_to(@core.moves.after(before.core.place(known)))
  } else {
    object
  }
}

// This many objects have gone, each to a new place of its own. Every variable has followed, and
// every object that survives has the value and the links that it had.
spec fn RegionHeap.is_copy_of(self, before: RegionHeap<T>, count: Int) -> Bool {
  moved = @core.moves.from
  counted = moved.size == count
    and are_apart(moved)
    and every place in moved { before.core.contains(place) and not @core.contains(place) }
  apart = every a: Ref {
    every b: Ref {
      if before.has(a) and before.has(b) and a != b {
        @after_copy(before, a) != @after_copy(before, b)
      }
    }
  }

  variables = every variable: Variable {
    @held_by(variable) == @after_copy(before, before.held_by(variable))
  }

  objects = every object: Ref {
    if before.has(object) and @after_copy(before, object) is some(now) and @has(now) {
      identical(@get(now), before.get(object))
        and @links_in(now) == before.links_in(object)
        and every link in 0..@links_in(now) {
          @leads_to(now, link) == @after_copy(before, before.leads_to(object, link))
        }
    }
  }

  counted and apart and variables and objects
}

// The destination is still open, and its own objects have kept their Refs. Each object that was
// copied is there too, and is listed after them.
spec fn RegionHeap.has_copied_to(
  self,
  before: RegionHeap<T>,
  destination: Region,
  outcome: Outcome,
) -> Bool {
  kept = every own: Ref {
    if own.region == destination and before.has(own) { @has(own) }
  }

  copies = every object: Ref {
    if outcome is :copied(_)
        and before.has(object)
        and @core.moves.from.has(before.core.place(object)) {
      @after_copy(before, object) is some(now)
        and now.region == destination
        and @has(now)
        and every own: Ref {
          if own.region == destination and before.has(own) { own.serial < now.serial }
        }
    }
  }

  @state_of(destination) == :open and kept and copies
}

// If a refusal blames a budget, it's the one that was given.
spec fn Refusal.fits(self, budget: Int) -> Bool {
  if @reason is :over_budget(limit) { limit == budget } else { true }
}

// The variable or the link really does point at the object.
spec fn RegionHeap.is_true(self, visit: Visit) -> Bool {
  match visit.from {
    :variable(variable) => @held_by(variable) == visit.to
    :link(object, link) => @has_link(object, link) and @leads_to(object, link) == visit.to
  }
}

// A variable points into some regions, or another region points into them or is nested in one.
spec fn RegionHeap.is_needed(self, regions: [Region]) -> Bool {
  by_variable = any variable: Variable { @held_by(variable) is some(to) and regions.has(to.region) }
  by_link = any object: Ref {
    any link: Int {
      not regions.has(object.region)
        and @has_link(object, link)
        and @leads_to(object, link) is some(to)
        and regions.has(to.region)
    }
  }

  by_child = any child: Region {
    not regions.has(child) and @state_of(child) != :freed and regions.has(@parent_of(child))
  }

  by_variable or by_link or by_child
}

// Some objects of one open region, by their indexes, and some waiting regions, by their slots.
spec data Waste { slot: Slot, objects: List<u64>, regions: List<u64> }

spec fn Waste.has(self, place: Place?) -> Bool {
  place is some(Place { slot, index })
    and if slot == @slot { @objects.has(index) } else { @regions.has(slot) }
}

// Nothing needs them but one another. No variable points at them, and nor does any other region or
// any other object of the open one, and they have no other children.
spec fn Core.is_waste(self, waste: Waste) -> Bool {
  opaque

  waiting = every slot: Slot {
    if waste.regions.has(slot) { @graph.state_of(slot) == :waiting }
  }

  variables = every number: u32 { not waste.has(@graph.place_of(number)) }
  regions = every source: Slot {
    every cell: u32 {
      if waste.has(@pointee(source, cell)) { source == waste.slot or waste.regions.has(source) }
    }
  }

  objects = every object: Place {
    every link: Int {
      if object.slot == waste.slot
          and @is_link(object, link)
          and waste.has(@link_of(object, link)) {
        waste.objects.has(object.index)
      }
    }
  }

  children = every child: Slot {
    if waste.regions.has(@graph.parent_of(child)) { waste.regions.has(child) }
  }

  waiting and variables and regions and objects and children
}

// An object of an open region is in use if it's part of no waste.
spec fn Core.is_in_use(self, slot: Slot, index: u32) -> Bool {
  opaque

  every waste: Waste {
    if waste.slot == slot and @is_waste(waste) { not waste.objects.has(index) }
  }
}

// A region survives the compacting of another by the same rule.
spec fn Core.survives(self, other: Slot, slot: Slot) -> Bool {
  opaque

  every waste: Waste {
    if waste.slot == slot and @is_waste(waste) { not waste.regions.has(other) }
  }
}

// Lists the indexes of a region's objects that are in use.
spec fn Core.used_in(self, slot: Slot) -> List<u32> { @used_below(slot, @count_in(slot)) }

spec fn Core.used_below(self, slot: Slot, count: Int) -> List<u32> {
  opaque

  decreases count
  claim are_indexes(result, count) and result.size <= max(count, 0)
  claim every index: u32 {
    result.has(index) == (index < count and @is_in_use(slot, index))
  }

  claim if 0 <= count <= arena.max_size
      and every index: u32 { index >= count or @is_in_use(slot, index) } {
    result.size == count
  }

  if count <= 0 { return [] }
  earlier = @used_below(slot, count - 1)
  is_used = count - 1 <= arena.max_size and @is_in_use(slot, u32(count - 1))
  if is_used { earlier + [u32(count - 1)] } else { earlier }
}

spec fn RegionHeap.use_count(self, region: Region) -> Int { @core.used_in(region.slot).size }

spec fn RegionHeap.is_in_use(self, object: Ref) -> Bool {
  @has(object) and @core.is_in_use(object.region.slot, @core.place(object).index)
}

spec fn RegionHeap.survives(self, other: Region, compacted: Region) -> Bool {
  @state_of(other) != :freed and @core.survives(other.slot, compacted.slot)
}

// Returns the Ref that an object has once a region has been compacted, or none if it was dropped.
spec fn RegionHeap.after_compacting(
  self,
  before: RegionHeap<T>,
  region: Region,
  object: Ref?,
) -> Ref? {
  if object is some(known) and known.region == region {
    @core.ref_to(moved(before.core.place(known), region.slot, before.core.used_in(region.slot)))
  } else {
    object
  }
}

// A region has just the objects that were in use, in the same order and under new Refs. Just the
// regions that survive are left, with the objects that they had.
spec fn RegionHeap.keeps_what_was_used(self, before: RegionHeap<T>, region: Region) -> Bool {
  own = every object: Ref {
    if object.region == region and before.has(object) {
      not @has(object)
        and before.is_in_use(object)
          == (@after_compacting(before, region, object) is some(now) and @has(now))
    }
  }

  order = every a: Ref {
    every b: Ref {
      if a.region == region
          and b.region == region
          and before.has(a)
          and a.serial < b.serial
          and @after_compacting(before, region, a) is some(first)
          and @after_compacting(before, region, b) is some(second) {
        first.region == region and second.region == region and first.serial < second.serial
      }
    }
  }

  regions = every other: Region {
    (@state_of(other) != :freed) == before.survives(other, region)
  }

  others = every object: Ref {
    if object.region != region {
      @has(object) == (before.has(object) and @state_of(object.region) != :freed)
    }
  }

  own and order and regions and others
}

// Every variable and surviving link has followed its object, and none has been emptied. Every
// object that's left has the value and the number of links that it had.
spec fn RegionHeap.has_same_shape(self, before: RegionHeap<T>, region: Region) -> Bool {
  variables = every variable: Variable {
    @has_followed(before, region, before.held_by(variable), @held_by(variable))
  }

  objects = every object: Ref {
    if before.has(object) and @after_compacting(before, region, object) is some(now) and @has(now) {
      identical(@get(now), before.get(object))
        and @links_in(now) == before.links_in(object)
        and every link in 0..@links_in(now) {
          @has_followed(before, region, before.leads_to(object, link), @leads_to(now, link))
        }
    }
  }

  variables and objects
}

spec fn RegionHeap.has_followed(
  self,
  before: RegionHeap<T>,
  region: Region,
  was: Ref?,
  now: Ref?,
) -> Bool {
  now == @after_compacting(before, region, was) and (now is none) == (was is none)
}

// The visit is a variable, or a link from another region that survives, to an object that's in use.
spec fn RegionHeap.keeps_in_use(self, visit: Visit, region: Region) -> Bool {
  @is_true(visit)
    and visit.to.region == region
    and @is_in_use(visit.to)
    and if visit.from is :link(object, _) {
      object.region != region and @survives(object.region, region)
    } else {
      true
    }
}

spec fn RegionHeap.has_no_waste(self, region: Region) -> Bool {
  @use_count(region) == @count_in(region)
    and every other: Region { @state_of(other) == :freed or @survives(other, region) }
}
