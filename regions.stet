// A heap of nested regions that counts only the links that cross between them.

pub module

part closing
part compacting
part copying
part explaining
part freeing
part links
part terms
part variables
part proofs/compacting, proofs/copying
part proofs/handles
part proofs/regions

import ./arena { Arena, Serial, are_indexes, indexes_rise, large_size }
import ./cell { Cell, Link, empty_cell, number_limit }
import ./cells { Cells }
import ./crossings { Crossings, Spot }
import ./forecast { Forecast }
import ./graph {
  Arrival, Entrance, Entry, Graph, Group, Origin, Place, Slot, are_distinct, root_slot,
}
import ./layout { rows_are_in_order }
import ./numbering { Numbering }
import ./places { Places }

// A handle has the generation that its place had when it was made. A place that reaches this one is
// never used again, since starting over at 0 would revive its old handles.
const last_generation: u32 = 0xffff_ffff

// Refers to a region. Like the other handles, it finds nothing once what it refers to is gone, but
// nothing ties it to one heap, so use it only with the heap that it came from. Two handles from
// one heap are equal exactly when they name the same thing, even after it's gone.
pub type Region { slot: Slot, generation: u32 }
Region is Equal

// Refers to an object. A Ref isn't counted, so it doesn't keep a region alive. A Variable does.
// An object that's copied out, or kept by compacting, gets a new Ref that isn't equal to its old
// one.
pub type Ref { pub readonly region: Region, serial: Serial }
Ref is Equal

// Why a call failed. A call that fails changes nothing.
pub type Problem =
  | region_gone(Region)
  | object_gone(Ref)
  | variable_gone(Variable)
  | no_such_link(Ref, Int)
  | region_waiting(Region)
  | region_full(Region)
  | root_stays_open
  | destination_closing(Region)

// Holds objects that each have a value of type T and a fixed number of links.
pub type RegionHeap<T: Owned> { core: Core<T> }
  // The arenas and the graph agree, as proofs/regions.stet spells out.
  claim @core.is_sound()
  // A handle expires when what it names is gone, and it stays that way.
  claim every pub method except [get] {
    @has_expired_all_that_went_since(old self) and @generations_only_grew_since(old self)
  }
  claim every pub method except [get] { @same_survivors(old self) }
  claim every pub method except [get] { @core.region_limit == old @core.region_limit }
  claim every pub method except [get, close, close_together] { @keeps_open_regions_of(old self) }

// A claim on RegionHeap has to hold whenever it's passed to a helper, so the helpers take this.
type Core<T: Owned> {
  graph: Graph,
  arenas: List<Arena<T>> = [],
  vacant_slots: List<Slot> = [],
  forecast: Forecast<T> = Forecast.new(),
  variable_generations: List<u32> = [],
  vacant_variables: List<u32> = [],
  // Only tests lower this, since a full region takes tens of gigabytes.
  region_limit: Size = arena.max_size,
  // What the last copy moved.
  moves: ProofOnly<Moves> = proof_only(Moves { from: [], to: [] }),
}

pub fn RegionHeap.new() -> RegionHeap<T> {
  claim result.core.region_limit == 0xffff_ffff

  var core = Core<T> { graph: Graph.new() }

  // The root is region 0. Region 1 once stored the variables, and now stays empty and is never
  // given out. It's only kept so that regions print with the numbers that they always have.
  _ = core.add_region(root_slot)
  _ = core.add_region(root_slot)
  RegionHeap { core }
}

// Returns the region that all others are nested in. It lasts as long as the heap.
pub fn RegionHeap.root(self) -> Region {
  claim @state_of(result) == :open

  Region { slot: root_slot, generation: 0 }
}

// Opens a new region inside another.
pub fn RegionHeap.open(edit self, parent: Region) -> Region fails Problem {
  claim succeeds == ((old self).state_of(parent) == :open)
  claim if fails { identical(self, old self) }
  claim if succeeds { @state_of(result) == :open and @parent_of(result) == parent }
  claim if succeeds {
    (old self).state_of(result) == :freed and not (old self).region_expired(result)
  }

  claim @same_links(old self, none) and @same_variables(old self, none)
  claim every object: Ref { @has(object) == (old self).has(object) }

  region = @core.add_region(@core.open_slot_of(parent))
  proof {
    links_lead_to_objects(old @core)
    graph.nothing_dangles((old @core).graph)
  }

  region
}

// Returns the region that this one is nested in, or none for the root.
pub fn RegionHeap.parent(self, region: Region) -> Region? fails Problem {
  claim succeeds == (@state_of(region) != :freed)
  claim if succeeds {
    result == if region.slot == root_slot { none } else { some(@parent_of(region)) }
  }

  // A parent outlasts its children, and is open as long as any of them is.
  claim if succeeds and result is some(parent) {
    @state_of(parent) != :freed and (@state_of(parent) == :open or @state_of(region) == :waiting)
  }

  proof graph.nothing_dangles(@core.graph)
  @core.region_at(try @core.graph.parent(@core.slot_of(region)))
}

// Adds an object with the given number of links, which start empty.
pub inline fn RegionHeap.allocate(edit self, region: Region, take value: T, links: Size = 0) -> Ref
    fails Problem {
  claim succeeds == ((old self).state_of(region) == :open and (old self).has_room(region, links))
  claim if fails { identical(self, old self) }
  claim if succeeds {
    not (old self).has(result) and not (old self).object_expired(result)
  }

  claim if succeeds {
    result.region == region and identical(@get(result), some(value)) and @links_in(result) == links
  }

  claim if succeeds {
    every link in 0..links { @leads_to(result, link) is none }
  }

  claim @same_links(old self, none) and @same_variables(old self, none)

  serial = @core.allocate(region, value, links)
  proof {
    links_are_unchanged(old self, self, none)
    new_links_are_empty(old self, self, Ref { region, serial })
  }

  Ref { region, serial }
}

inline fn Core.allocate(edit self, region: Region, take value: T, links: Size) -> Serial
    fails Problem {
  proved require @is_sound()
  claim succeeds == (old self).can_allocate(region, links)
  claim if fails {
    identical(self, old self)
  } else {
    @has_allocated(old self, region.slot, value, links, result)
  }

  if edit @arena_of(region) is some(arena) and arena.is_ready_for(links) {
    index = arena.push(value)
    serial = arena.serial_of(index)
    proof growing_is_consistent(old self, self, region.slot)
    return serial
  }

  @add_object(region, value, links)
}

fn Core.add_object(edit self, region: Region, take value: T, links: Size) -> Serial fails Problem {
  proved require @is_sound()
  claim succeeds == (old self).can_allocate(region, links)
  claim if fails {
    identical(self, old self)
  } else {
    @has_allocated(old self, region.slot, value, links, result)
  }

  slot = @open_slot_of(region)
  if @arenas[slot].can_chop(links, @region_limit) {
    index = @arenas[slot].chop(value, links, proof_only(@region_limit))
    proof growing_is_consistent(old self, self, slot)
    return @arenas[slot].serial_of(index)
  }

  if not @arenas[slot].has_room(1, links, @region_limit) { fail :region_full(region) }

  if @arenas[slot].values.is_empty() and @forecast.latest is some(latest) {
    @forecast.review(edit @arenas[latest])
    proof growing_is_consistent(old self, self, latest)
  } else if @arenas[slot].values.size == large_size and @forecast.latest_large is some(latest) {
    @forecast.review_large(edit @arenas[latest])
    proof growing_is_consistent(old self, self, latest)
  }

  spec reviewed = self
  prove @is_sound() and @same_objects(old self) and @same_pointees(old self)
  expected = @forecast.provide(slot, edit @arenas[slot])
  index = @arenas[slot].add_first_of_batch(value, links, expected, @region_limit)
  proof growing_is_consistent(reviewed, self, slot)
  @arenas[slot].serial_of(index)
}

// Lists a region's objects, including those that were copied into it, but not its children's.
pub fn RegionHeap.objects(self, region: Region) -> List<Ref> fails Problem {
  claim succeeds == (@state_of(region) != :freed)
  claim if succeeds {
    every object: Ref {
      result.has(object) == (object.region == region and @has(object))
    }
  }

  claim if succeeds {
    result.size == @count_in(region) and are_oldest_first(result)
  }

  refs_in(region, @core.arenas[@core.slot_of(region)])
}

// Counts the objects that `objects` lists, in one step.
pub fn RegionHeap.object_count(self, region: Region) -> Size fails Problem {
  claim succeeds == (@state_of(region) != :freed)
  claim if succeeds { result == @count_in(region) }

  @core.arenas[@core.slot_of(region)].values.size
}

fn refs_in<T: Owned>(region: Region, arena: Arena<T>) -> List<Ref> {
  claim result.size == arena.values.size and are_oldest_first(result)
  claim every object: Ref {
    result.has(object)
      == (object.region == region and 0 <= object.serial - arena.first_serial < arena.values.size)
  }

  List.filled_by(arena.values.size, index => Ref { region, serial: arena.serial_of(u32(index)) })
}

pub inline fn RegionHeap.has(self, object: Ref) -> Bool {
  claim result == (@state_of(object.region) != :freed and @core.contains(@core.place(object)))

  @core.has(object)
}

inline fn Core.has(self, object: Ref) -> Bool { @index_of(object) is not none }

// Returns none if the object is gone.
inline fn Core.index_of(self, object: Ref) -> u32? {
  arena = try @arena_of(object.region)
  arena.index_of(object.serial)
}

// Returns the value itself, so `if edit heap.get(object) is some(value)` can change it in place.
pub inline fn RegionHeap.get(self, object: Ref) -> edit T? {
  index = try @core.index_of(object)
  @core.arenas[object.region.slot].values[index]
}

pub fn RegionHeap.link_count(self, object: Ref) -> Size fails Problem {
  claim succeeds == @has(object)
  claim if succeeds { result == @links_in(object) }

  Place { slot, index } = @core.place_of(object)
  @core.arenas[slot].layout.row(index).size
}

// Returns the object that a link points to, or none if the link is empty.
pub inline fn RegionHeap.follow(self, object: Ref, link: Int) -> Ref? fails Problem {
  claim succeeds == @has_link(object, link)
  claim if succeeds { result == @leads_to(object, link) }

  // No link dangles.
  claim if succeeds and result is some(target) { @has(target) }

  proof links_lead_to_objects(@core)
  if @core.arena_of(object.region) is some(arena)
      and arena.try_load(object.serial, link) is some(found) {
    if found.local_index() is some(index) {
      return Ref { region: object.region, serial: arena.serial_of(index) }
    }

    if found == empty_cell { return none }
  }

  @core.follow_slowly(object, link)
}

fn Core.follow_slowly(self, object: Ref, link: Int) -> Ref? fails Problem {
  @ref_at(try @target_of(object.region.slot, @cell_of(object, link)))
}

// Points a link at an object in any region, in place of whatever it pointed at.
pub inline fn RegionHeap.link(edit self, object: Ref, link: Int, target: Ref) fails Problem {
  claim succeeds == ((old self).has_link(object, link) and (old self).has(target))
  claim if fails { identical(self, old self) }
  claim if succeeds and @has(object) { @leads_to(object, link) == target }
  claim @same_links(old self, (object, link)) and @same_variables(old self, none)

  // It looks at the link that it changes, and not at those of the regions that it frees.
  claim Cells.at.calls.size <= 4

  if not @core.try_link(object, link, target) { @core.link_slowly(object, link, target) }
  proof {
    survivors_are_unchanged(old self, self)
    one_link_is_changed(old self, self, object, link, target)
  }
}

// Makes most valid links that nothing has to record, and otherwise returns false. This is copied
// into every caller, whose loops slow down as it grows.
inline fn Core.try_link(edit self, object: Ref, link: Int, target: Ref) -> Bool {
  proved require @is_sound()
  claim if result {
    (old self).has(target) and @has_linked(old self, object, link, (old self).place(target))
  } else {
    identical(self, old self)
  }

  if object.region == target.region {
    edit arena = @arena_of(target.region) else return false
    index = arena.index_of(target.serial) else return false
    if index >= number_limit { return false }
    if not arena.try_store(object.serial, link, Cell.local(index)) { return false }
    proof plain_link_is_consistent(old self, self, object, link, :local(index))
    return true
  }

  if target.region.slot != root_slot { return false }
  root = @arenas[root_slot]
  if root.generation != target.region.generation { return false }
  index = root.index_of(target.serial) else return false
  if index >= number_limit { return false }
  edit arena = @arena_of(object.region) else return false
  if not arena.try_store(object.serial, link, Cell.root(index)) { return false }
  proof plain_link_is_consistent(old self, self, object, link, :root(index))
  true
}

inline fn Core.arena_of(self, region: Region) -> edit Arena<T>? {
  if region.slot < @arenas.size and @arenas[region.slot].generation == region.generation {
    @arenas[region.slot]
  } else {
    none
  }
}

fn Core.link_slowly(edit self, object: Ref, link: Int, target: Ref) fails Problem {
  proved require @is_sound()
  claim succeeds == ((old self).has_link(object, link) and (old self).has(target))
  claim if fails {
    identical(self, old self)
  } else {
    @has_linked(old self, object, link, (old self).place(target))
  }

  cell = @cell_of(object, link)
  place = @place_of(target)
  proof links_have_their_own_cells(self, @place(object), link)
  @point(object.region.slot, cell, place)
  @free_unreachable()
}

// Empties a link.
pub fn RegionHeap.unlink(edit self, object: Ref, link: Int) fails Problem {
  claim succeeds == (old self).has_link(object, link)
  claim if fails { identical(self, old self) }
  claim if succeeds and @has(object) { @leads_to(object, link) is none }
  claim @same_links(old self, (object, link)) and @same_variables(old self, none)
  claim Cells.at.calls.size <= 1

  @core.unlink(object, link)
  proof {
    survivors_are_unchanged(old self, self)
    one_link_is_changed(old self, self, object, link, none)
  }
}

inline fn Core.unlink(edit self, object: Ref, link: Int) fails Problem {
  proved require @is_sound()
  claim succeeds == (old self).has_link(object, link)
  claim if fails { identical(self, old self) } else { @has_linked(old self, object, link, none) }

  cell = @cell_of(object, link)
  proof links_have_their_own_cells(self, @place(object), link)
  @overwrite(object.region.slot, cell, :empty)
  @free_unreachable()
}

fn Core.add_region(edit self, parent: Slot) -> Region {
  proved require @is_consistent() and @is_whole() and @graph.is_settled()
  proved require parent == root_slot or @graph.state_of(parent) == :open
  claim @is_sound() and @has_opened(old self, result, parent)

  slot = @vacant_slots.pop() else {
    @arenas.push(Arena {})
    u32(@arenas.size - 1)
  }

  @graph.add_region(slot, parent)
  prove every other: Slot { @count_in(other) == (old self).count_in(other) }
  prove every other: Slot {
    every cell: u32 { @stored(other, cell) == (old self).stored(other, cell) }
  }

  prove @is_consistent()
  @region_at(slot)
}

fn Core.region_at(self, slot: Slot) -> Region {
  Region { slot, generation: @arenas[slot].generation }
}

fn Core.ref_at(self, place: Place) -> Ref {
  Ref { region: @region_at(place.slot), serial: @arenas[place.slot].serial_of(place.index) }
}

inline fn Core.place_of(self, object: Ref) -> Place fails Problem {
  claim succeeds == @has(object)
  claim if succeeds { result == @place(object) }

  index = @index_of(object) else fail :object_gone(object)
  Place { slot: object.region.slot, index }
}

fn Core.has_region(self, region: Region) -> Bool {
  claim result == @is_live(region)

  @arenas.get(region.slot)?.generation == region.generation and @graph.state(region.slot) != :freed
}

fn Core.slot_of(self, region: Region) -> Slot fails Problem {
  if not @has_region(region) { fail :region_gone(region) }
  region.slot
}

fn Core.open_slot_of(self, region: Region) -> Slot fails Problem {
  slot = @slot_of(region)
  if @graph.state(slot) == :waiting { fail :region_waiting(region) }
  slot
}

inline fn Core.cell_of(self, object: Ref, link: Int) -> u32 fails Problem {
  claim succeeds == @has_link(object, link)
  claim if succeeds { result == @cell_at(@place(object), link) }

  Place { slot, index } = @place_of(object)
  @arenas[slot].cell_of(index, link) else fail :no_such_link(object, link)
}
