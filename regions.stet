// A heap of nested regions that counts only the links that cross between them.

pub module

part closing, copying, explaining, variables

import ./arena { Arena }
import ./cell { Cell, Link, empty_cell, number_limit }
import ./cells { Cells }
import ./crossings { Crossings, Spot }
import ./forecast { Forecast }
import ./graph { Arrival, Entrance, Graph, Group, Place, Slot, root_slot }
import ./numbering { Numbering }

// A handle has the generation that its place had when it was made. A place that reaches this one is
// never used again, since starting over at 0 would revive its old handles.
const last_generation: u32 = 0xffff_ffff

// Refers to a region. Like the other handles, it finds nothing once what it refers to is gone, but
// nothing ties it to one heap, so use it only with the heap that it came from. Two handles from
// one heap are equal exactly when they name the same thing, even after it's gone.
pub type Region { slot: Slot, generation: u32 }
Region is Equal

// Refers to an object. A Ref isn't counted, so it doesn't keep a region alive. A Variable does.
// An object that's copied out gets a new Ref, which isn't equal to its old one.
pub type Ref { pub readonly region: Region, index: u32 }
Ref is Equal

// Why a call failed. A call that fails changes nothing.
pub type Problem =
  | region_gone(Region)
  | object_gone(Ref)
  | variable_gone(Variable)
  | no_such_link(Ref, Int)
  | region_waiting(Region)
  | region_full(Region)
  | root_stays_open

// Holds objects that each have a value of type T and a fixed number of links.
pub type RegionHeap<T: Owned> { core: Core<T> }
  // No place goes back to an earlier generation, so a handle that has expired stays that way.
  claim every pub method except [get] { @core.generations_only_grew_since((old self).core) }

// A claim on RegionHeap has to hold whenever it's passed to a helper, so the helpers take this.
type Core<T: Owned> {
  graph: Graph,
  arenas: List<Arena<T>> = [],
  vacant_slots: List<Slot> = [],
  forecast: Forecast<T> = Forecast.new(),
  variable_generations: List<u32> = [],
  vacant_variables: List<u32> = [],
  // Only tests lower this, since a full region takes tens of gigabytes.
  region_limit: Size = arena.max_size,
}

pub fn RegionHeap.new() -> RegionHeap<T> {
  var core = Core<T> { graph: Graph.new() }

  // The root is region 0. Region 1 is never given out, so the first that's opened is region 2.
  for _ in 0..2 { _ = core.add_region(root_slot) }
  RegionHeap { core }
}

// Returns the region that all others are nested in. It lasts as long as the heap.
pub fn RegionHeap.root(self) -> Region { Region { slot: root_slot, generation: 0 } }

// Opens a new region inside another.
pub fn RegionHeap.open(edit self, parent: Region) -> Region fails Problem {
  claim succeeds == ((old self).state(parent) == :open)
  claim if fails { identical(self, old self) }
  claim if succeeds { not (old self).core.region_expired(result) }

  @core.add_region(@core.open_slot_of(parent))
}

// Returns the region that this one is nested in, or none for the root.
pub fn RegionHeap.parent(self, region: Region) -> Region? fails Problem {
  @core.region_at(try @core.graph.parent(@core.slot_of(region)))
}

// Adds an object with the given number of links, which start empty.
pub inline fn RegionHeap.allocate(edit self, region: Region, take value: T, links: Size = 0) -> Ref
    fails Problem {
  spec can_allocate = (old self).state(region) == :open and (old self).core.has_room(region, links)

  claim if can_allocate { succeeds }

  // That no arena is ever overprepared is only tested.
  claim if succeeds and not (old self).core.is_overprepared(region.slot) { can_allocate }
  claim if fails { identical(self, old self) }
  claim if succeeds {
    not (old self).has(result) and not (old self).core.region_expired(result.region)
  }

  if edit @core.arena_of(region) is some(arena) and arena.is_ready_for(links) {
    return Ref { region, index: arena.push(value) }
  }

  Ref { region, index: @core.add_object(region, value, links) }
}

fn Core.add_object(edit self, region: Region, take value: T, links: Size) -> u32 fails Problem {
  slot = @open_slot_of(region)
  if @arenas[slot].can_chop(links, @region_limit) {
    return @arenas[slot].chop(value, links, proof_only(@region_limit))
  }

  if not @arenas[slot].has_room(1, links, @region_limit) { fail :region_full(region) }

  if @arenas[slot].values.is_empty() and @forecast.latest is some(latest) {
    @forecast.review(edit @arenas[latest])
  }

  edit arena = @arenas[slot]
  expected = @forecast.provide(slot, edit arena)
  arena.add_first_of_batch(value, links, expected, @region_limit)
}

// Lists a region's objects, including those that were copied into it, but not its children's.
pub fn RegionHeap.objects(self, region: Region) -> List<Ref> fails Problem {
  List.filled_by(@core.arenas[@core.slot_of(region)].values.size, index => Ref {
    region,
    index: u32(index),
  })
}

pub inline fn RegionHeap.has(self, object: Ref) -> Bool { @core.has(object) }

inline fn Core.has(self, object: Ref) -> Bool {
  arena = @arenas.get(object.region.slot) else return false
  arena.generation == object.region.generation and object.index < arena.values.size
}

// Returns the value itself, so `if edit heap.get(object) is some(value)` can change it in place.
pub inline fn RegionHeap.get(self, object: Ref) -> edit T? {
  if @has(object) { @core.arenas[object.region.slot].values[object.index] } else { none }
}

pub fn RegionHeap.link_count(self, object: Ref) -> Size fails Problem {
  if not @has(object) { fail :object_gone(object) }
  @core.arenas[object.region.slot].layout.row(object.index).size
}

// Returns the object that a link points to, or none if the link is empty.
pub inline fn RegionHeap.follow(self, object: Ref, link: Int) -> Ref? fails Problem {
  if @core.arena_of(object.region) is some(arena)
      and arena.try_load(object.index, link) is some(found) {
    if found.local_index() is some(index) { return Ref { region: object.region, index } }
    if found == empty_cell { return none }
  }

  @core.follow_slowly(object, link)
}

fn Core.follow_slowly(self, object: Ref, link: Int) -> Ref? fails Problem {
  @ref_at(try @target_of(object.region.slot, @cell_of(object, link)))
}

// Points a link at an object in any region, in place of whatever it pointed at.
pub inline fn RegionHeap.link(edit self, object: Ref, link: Int, target: Ref) fails Problem {
  claim succeeds == ((old self).core.has_link(object, link) and (old self).has(target))
  claim if fails { identical(self, old self) }

  // It looks at the link that it changes, and not at those of the regions that it frees.
  claim Cells.at.calls.size <= 4

  if not @core.try_link(object, link, target) { @core.link_slowly(object, link, target) }
}

// Makes most valid links that nothing has to record, and otherwise returns false. This is copied
// into every caller, whose loops slow down as it grows.
inline fn Core.try_link(edit self, object: Ref, link: Int, target: Ref) -> Bool {
  if target.index >= number_limit { return false }
  if object.region == target.region {
    edit arena = @arena_of(target.region) else return false
    return target.index < arena.values.size
      and arena.try_store(object.index, link, Cell.local(target.index))
  }

  if target.region.slot != root_slot { return false }
  root = @arenas[root_slot]
  if root.generation != target.region.generation or target.index >= root.values.size {
    return false
  }

  edit arena = @arena_of(object.region) else return false
  arena.try_store(object.index, link, Cell.root(target.index))
}

inline fn Core.arena_of(self, region: Region) -> edit Arena<T>? {
  if region.slot < @arenas.size and @arenas[region.slot].generation == region.generation {
    @arenas[region.slot]
  } else {
    none
  }
}

fn Core.link_slowly(edit self, object: Ref, link: Int, target: Ref) fails Problem {
  cell = @cell_of(object, link)
  if not @has(target) { fail :object_gone(target) }
  @point(object.region.slot, cell, target.place())
  @free_unreachable()
}

// Empties a link.
pub fn RegionHeap.unlink(edit self, object: Ref, link: Int) fails Problem {
  claim succeeds == (old self).core.has_link(object, link)
  claim if fails { identical(self, old self) }
  claim Cells.at.calls.size <= 1

  cell = @core.cell_of(object, link)
  @core.overwrite(object.region.slot, cell, :empty)
  @core.free_unreachable()
}

fn Core.add_region(edit self, parent: Slot) -> Region {
  slot = @vacant_slots.pop() else {
    @arenas.push(Arena {})
    u32(@arenas.size - 1)
  }

  @graph.add_region(slot, parent)
  @region_at(slot)
}

fn Core.region_at(self, slot: Slot) -> Region {
  Region { slot, generation: @arenas[slot].generation }
}

fn Core.ref_at(self, place: Place) -> Ref {
  Ref { region: @region_at(place.slot), index: place.index }
}

fn Ref.place(self) -> Place { Place { slot: @region.slot, index: @index } }

fn Core.has_region(self, region: Region) -> Bool {
  @arenas.get(region.slot)?.generation == region.generation and @graph.state(region.slot) != :freed
}

fn Core.slot_of(self, region: Region) -> Slot fails Problem {
  if not @has_region(region) { fail :region_gone(region) }
  region.slot
}

fn Core.open_slot_of(self, region: Region) -> Slot fails Problem {
  slot = @slot_of(region)
  if @graph.state(slot) == :waiting { fail :region_waiting(region) }
  slot
}

inline fn Core.cell_of(self, object: Ref, link: Int) -> u32 fails Problem {
  if not @has(object) { fail :object_gone(object) }
  @arenas[object.region.slot].cell_of(object.index, link) else fail :no_such_link(object, link)
}

inline fn Core.target_of(self, slot: Slot, cell: u32) -> Place? {
  match @arenas[slot].cells.link_at(cell) {
    :empty => none
    :local(index) => Place { slot, index }
    :root(index) => Place { slot: root_slot, index }
    :crossing(spot) => @graph.target_of(spot)
  }
}

inline fn Core.point(edit self, slot: Slot, cell: u32, target: Place) {
  if not @arenas[slot].cells.at(cell).is_plain() { return @repoint(slot, cell, target) }
  @arenas[slot].cells.set_link(cell, @new_link(slot, cell, target))
}

fn Core.repoint(edit self, slot: Slot, cell: u32, target: Place) {
  if @arenas[slot].cells.link_at(cell) is :crossing(spot)
      and @graph.target_of(spot).slot == target.slot {
    return @graph.retarget(spot, target.index)
  }

  @overwrite(slot, cell, @new_link(slot, cell, target))
}

// Returns the link for a cell, and records it if it's a crossing.
inline fn Core.new_link(edit self, slot: Slot, cell: u32, target: Place) -> Link {
  if target.slot == slot { return :local(target.index) }
  if target.slot == root_slot { return :root(target.index) }
  :crossing(@graph.add_crossing(slot, cell, target))
}

// Every change to a cell that isn't plain goes through here, so no border counts a link that's
// gone.
inline fn Core.overwrite(edit self, slot: Slot, cell: u32, link: Link) {
  previous = @arenas[slot].cells.link_at(cell)
  @arenas[slot].cells.set_link(cell, link)
  if previous is :crossing(spot) { @uncount(slot, spot) }
}

fn Core.uncount(edit self, slot: Slot, spot: Spot) {
  if @graph.remove_crossing(spot) is some(moved) {
    @arenas[slot].cells.set_link(moved, :crossing(spot))
  }
}

// The claims about when a call succeeds are written in these terms, which are never compiled.

spec fn Core.has_room(self, region: Region, links: Int) -> Bool {
  region.slot < @arenas.size
    and @arenas[region.slot].values.size + 1 <= @region_limit
    and @cells_in(region.slot) + links <= @region_limit
}

spec fn Core.cells_in(self, slot: Slot) -> Int {
  arena = @arenas.get(slot) else return 0
  tail = arena.layout.tail
  tail.first_cell + (arena.values.size - tail.first_object) * tail.width
}

// An arena is overprepared if it has cells, or is ready for an object, that its region can't take.
spec fn Core.is_overprepared(self, slot: Slot) -> Bool {
  arena = @arenas.get(slot) else return false
  if arena.cells.size() > @region_limit { return true }
  arena.values.size < arena.ready_for
    and not (@graph.state(slot) == :open
      and arena.values.size < @region_limit
      and @cells_in(slot) + arena.layout.tail.width <= @region_limit)
}

spec fn Core.has_link(self, object: Ref, link: Int) -> Bool {
  @has(object) and 0 <= link < @arenas[object.region.slot].layout.row(object.index).size
}

spec fn RegionHeap.can_close(self, region: Region) -> Bool {
  region.slot != root_slot and @state(region) != :freed
}

// A handle has expired once its place has moved on to a later generation.

spec fn Core.region_expired(self, region: Region) -> Bool {
  region.slot < @arenas.size and region.generation < @arenas[region.slot].generation
}

spec fn Core.variable_expired(self, variable: Variable) -> Bool {
  variable.number < @variable_generations.size
    and variable.generation < @variable_generations[variable.number]
}

spec fn Core.generations_only_grew_since(self, before: Core<T>) -> Bool {
  @arenas.size >= before.arenas.size
    and (every slot, each in before.arenas { @arenas[slot].generation >= each.generation })
    and @variable_generations.size >= before.variable_generations.size
    and every number, generation in before.variable_generations {
      @variable_generations[number] >= generation
    }
}
