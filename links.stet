// Reads and writes the cell of one link, and keeps the graph's record of it in step. Linking,
// copying and compacting all come through here. `follow` and `link` also have quick paths of their
// own, for links that nothing records.

part of regions

inline fn Core.target_of(self, slot: Slot, cell: u32) -> Place? {
  claim if @cells_agree() { result == @pointee(slot, cell) }

  match @arenas[slot].cells.link_at(cell) {
    :empty => none
    :local(index) => Place { slot, index }
    :root(index) => Place { slot: root_slot, index }
    :crossing(spot) => @graph.target_of(spot)
  }
}

inline fn Core.point(edit self, slot: Slot, cell: u32, target: Place) {
  proved require @is_consistent() and cell < @cells_in(slot) and @contains(target)
  claim @is_consistent() and @has_pointed(old self, slot, cell, target)

  if not @arenas[slot].cells.at(cell).is_plain() { return @repoint(slot, cell, target) }
  @store(slot, cell, @new_link(slot, cell, target))
}

fn Core.repoint(edit self, slot: Slot, cell: u32, target: Place) {
  proved require @is_consistent() and cell < @cells_in(slot) and @contains(target)
  claim @is_consistent() and @has_pointed(old self, slot, cell, target)

  if @arenas[slot].cells.link_at(cell) is :crossing(spot)
      and @graph.target_of(spot).slot == target.slot {
    return @graph.retarget(spot, target.index)
  }

  @overwrite(slot, cell, @new_link(slot, cell, target))
}

// Returns the link for a cell, and records it if it's a crossing.
inline fn Core.new_link(edit self, slot: Slot, cell: u32, target: Place) -> Link {
  proved require @is_consistent() and cell < @cells_in(slot) and @contains(target)
  claim @is_consistent_but_for(spot_of(result)) and @can_store(slot, cell, result)
  claim @resolved(slot, result) == target and @same_pointees(old self)
  claim identical(@arenas, old @arenas) and @same_objects(old self) and @same_variables(old self)

  if target.slot == slot { return :local(target.index) }
  if target.slot == root_slot { return :root(target.index) }
  :crossing(@graph.add_crossing(slot, cell, target))
}

// Every change to a cell that isn't plain goes through here, so no border counts a link that's
// gone.
inline fn Core.overwrite(edit self, slot: Slot, cell: u32, link: Link) {
  proved require @is_consistent_but_for(spot_of(link))
    and cell < @cells_in(slot)
    and @can_store(slot, cell, link)
  claim @is_consistent() and @has_pointed(old self, slot, cell, (old self).resolved(slot, link))

  previous = @arenas[slot].cells.link_at(cell)
  @store(slot, cell, link)
  if previous is :crossing(spot) { @uncount(slot, spot) }
}

inline fn Core.store(edit self, slot: Slot, cell: u32, link: Link) {
  proved require @is_consistent_but_for(spot_of(link))
    and cell < @cells_in(slot)
    and @can_store(slot, cell, link)
  claim @is_consistent_but_for(spot_of((old self).stored(slot, cell)))
  claim identical(@graph, old @graph) and @has_pointed(old self, slot, cell, @resolved(slot, link))

  @arenas[slot].set_link(cell, link)
  proof storing_is_consistent(old self, self, slot, cell, link)
}

fn Core.uncount(edit self, slot: Slot, spot: Spot) {
  proved require @is_consistent_but_for(spot) and @graph.link_in(spot)?.source == slot
  claim @is_consistent()
    and @same_objects(old self)
    and @same_variables(old self)
    and @same_pointees(old self)

  if @graph.remove_crossing(spot) is some(moved) {
    spec before = self
    @arenas[slot].set_link(moved, :crossing(spot))
    proof only_one_cell_is_set(before, self, slot, moved, :crossing(spot))
    prove @arenas_agree()
    prove @cells_agree()
    prove @records_agree(none)
  }
}
