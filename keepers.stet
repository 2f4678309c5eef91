// Decides when a waiting region is freed, which is once no variable or open region leads to it.
//
// Counts alone would never free regions that point at one another. So each waiting region is either
// anchored, which means that a variable or an open region points straight at it, or has a keeper,
// which is one of its borders from waiting regions. Following keepers backward always ends at an
// anchored region. Losing any other border costs nothing. A region with no anchor or keeper is
// loose, and `settle` (removing.stet) either finds it a keeper or frees it.
//
// This file sets and drops keepers. The ways to find one are tried in this order:
//
// 1. When a variable moves, `move_hold` (holds.stet) tries a border from the variable's new region
//    straight back to the one that it left.
// 2. When a close leaves much to settle, `keep_from_visitors` (head_starts.stet) works inward from
//    the visitors of the regions that it covers.
// 3. If any region may still be loose, `search` (searching.stet) works back from the newest anchor.
//    It follows a `route` (surveys.stet) if there's one, and otherwise uses `climb_from`.
// 4. `find_keepers` (searching.stet) then goes over every region that's still loose.
// 5. After a long search, a `survey` may choose steadier keepers, and step 4 is then repeated.
//
// Only step 4 decides what's freed. The others just save time, and may miss any region.

part of graph

fn Graph.is_anchored(self, slot: Slot) -> Bool {
  not @nodes[slot].variables.is_empty() or not @nodes[slot].from_open.is_empty()
}

inline fn Graph.is_loose(self, slot: Slot) -> Bool {
  @nodes[slot].state == :waiting and @nodes[slot].keeper is none and not @is_anchored(slot)
}

// Follows keepers back from a waiting region. Most chains are too short to need the forest.
inline fn Graph.top_keeper(edit self, slot: Slot) -> Slot {
  proved require @is_wired()
  claim @is_wired() and @same_keepers(old self) and result == @top_of(slot)

  above = @borders[@nodes[slot].keeper else return slot].source
  if @nodes[above].keeper is none { above } else { @keepers.root_of(slot) }
}

inline fn Graph.leads_back_to_anchor(edit self, slot: Slot) -> Bool {
  proved require @is_wired()
  claim @is_wired() and @same_keepers(old self) and result == @is_safe(slot)

  @is_anchored(@top_keeper(slot))
}

inline fn Graph.note_if_loose(edit self, slot: Slot) {
  claim @loose == if @has_come_loose(slot) { old @loose + [slot] } else { old @loose }
  claim if @has_come_loose(slot) { @is_listed(slot, old @loose.size) }

  if @is_loose(slot) { @loose.push(slot) }
}

// Call this just before a region gains a variable, or a border from an open one.
inline fn Graph.note_anchor(edit self, slot: Slot) {
  if @nodes[slot].keeper is none { return }
  @hints.note_anchor(slot, is_first: not @is_anchored(slot))
}

// If a border is its target's keeper, the target has to do without. Returns true if it did, and has
// an anchor instead.
inline fn Graph.stop_keeping(edit self, border: BorderId) -> Bool {
  proved require @is_wired() and @border(border) is not none
  claim @is_wired() and @same_but_keepers(old self) and @has_noted_loose_since(old self)
  claim every slot: Slot {
    was = (old self).node(slot).keeper
    @node(slot).keeper == if was == border { none } else { was }
  }

  claim result or every slot: Slot {
    if @is_safe(slot) { (old self).is_safe(slot) }
  }

  target = @borders[border].target
  if @nodes[target].keeper != border { return false }
  @drop_keeper(target)
  @note_if_loose(target)
  @is_anchored(target)
}

inline fn Graph.drop_keeper(edit self, slot: Slot) {
  proved require @is_wired()
  claim @is_wired() and @same_but_keepers(old self) and @node(slot).keeper is none
  claim every other: Slot { other == slot or @node(other) == (old self).node(other) }
  claim every other: Slot {
    was = (old self).top_of(other)
    @top_of(other) == was or (@top_of(other) == slot and was == (old self).top_of(slot))
  }

  if @nodes[slot].keeper.take() is not none { @keepers.detach(slot) }
}

// The border's target must have no keeper, and mustn't be its source's top keeper.
inline fn Graph.set_keeper(edit self, border: BorderId) {
  Border { source, target } = @borders[border]
  @nodes[target].keeper = border
  @keepers.attach(target, source)
}

// Saves a loose region by a border from a safe one, whose keepers lead back to an anchor.
inline fn Graph.keep_by(edit self, border: BorderId) {
  spec ends = (old self).ends_of(border)

  proved require @is_wired() and @border(border) is not none
  proved require @has_come_loose(ends.target) and @is_safe(ends.source)
  claim @has_saved(old self, ends.target)

  @set_keeper(border)
}

// An anchored source can do without its own keeper, which may well be a border from this target.
inline fn Graph.keep_by_anchored(edit self, border: BorderId) {
  spec ends = (old self).ends_of(border)

  proved require @is_wired() and @border(border) is not none
  proved require @has_come_loose(ends.target) and @has_anchor(ends.source)
  claim @has_saved(old self, ends.target)

  @drop_keeper(@borders[border].source)
  @keep_by(border)
}
