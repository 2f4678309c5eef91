// Decides when a waiting region is freed, which is once no variable or open region leads to it.
//
// Counts alone would never free regions that point at one another. So each waiting region is either
// anchored, which means that a variable or an open region points straight at it, or has a keeper,
// which is one of its borders from waiting regions. Following keepers backward always ends at an
// anchored region. Losing any other border costs nothing. A region with no anchor or keeper is
// loose, and `settle` either finds it a keeper or frees it.

part of graph

// How many of a loose region's visitors are checked for an anchor before the forest is asked.
const glance_size = 4

// How far a search climbs from the newest anchor. That's up any balanced tree, and yet it costs
// little where the anchor is far down a list, and a loose region has a keeper close at hand.
const max_reach = 64

// Says that after a close, which called `start_waiting` this many times, `settle` will go over
// little but the closed regions' own borders. If just one region is loose, it's one of those or has
// an anchored visitor among them. And a region that has only just started to wait keeps no others.
pub fn Graph.has_little_to_settle(self, calls: Size) -> Bool {
  @loose.size <= 1 or @loose.all(slot => @was_just_closed(slot, calls))
}

inline fn Graph.was_just_closed(self, slot: Slot, calls: Size) -> Bool {
  @closes -% @nodes[slot].closed_by < calls
}

// A close makes regions loose both inside its group and just outside it, where one may have any
// number of borders. Searching those in turn could go over them all, so this starts from the
// group's visitors, and only goes over the group's own borders. Call `settle` next.
internal fn Graph.keep_from_visitors(edit self, group: Group) {
  proved require @is_sound()
  claim @is_sound() and @has_only_changed_keepers(old self)

  for member in group.members.keys { @loosen_unless_safe(u32(member)) }

  // Each loose region has a list of the members that would find a keeper if it were saved.
  var stalled = Map<Slot, List<Slot>>()
  for member in group.members.keys {
    slot = u32(member)
    @add_to_work_if_safe(slot)
    if @is_loose(slot) { @stall(slot, group, edit stalled) }
  }

  while @work.pop() is some(saved) {
    invariant @is_ready_to_search(old self) and @work_is_safe()

    if group.has(saved) { @adopt_targets(saved) }
    for slot in stalled.swap_remove(saved) else continue {
      if @is_loose(slot) { @add_to_work_if_safe(slot) }
    }
  }
}

inline fn Graph.loosen_unless_safe(edit self, slot: Slot) {
  proved require @is_wired() and @loose_regions_are_listed()
  claim @is_ready_to_search(old self)

  border = @nodes[slot].keeper else return
  if not @leads_back_to_anchor(slot) { _ = @stop_keeping(border) }
}

// A loose region counts as safe if it can find a keeper.
inline fn Graph.add_to_work_if_safe(edit self, slot: Slot) {
  proved require @is_wired() and @loose_regions_are_listed() and @work_is_safe()
  claim @is_ready_to_search(old self) and @work_is_safe()

  is_safe = if @is_loose(slot) { @find_keeper(slot) } else { @leads_back_to_anchor(slot) }
  if is_safe { @work.push(slot) }
}

// Lists a region under the top keeper of each of its visitors from outside a group.
inline fn Graph.stall(edit self, slot: Slot, group: Group, edit stalled: Map<Slot, List<Slot>>) {
  proved require @is_wired()
  claim @is_wired() and @same_keepers(old self)

  var upcoming = @nodes[slot].from_waiting.first
  while upcoming is some(border) {
    source = @borders[border].source
    if not group.has(source) { stalled.get_or_insert(@top_keeper(source), []).push(slot) }
    upcoming = @by_target.after(@nodes[slot].from_waiting, border)
  }
}

// Finds a keeper for each loose region that anything but loose ones leads to.
fn Graph.search(edit self) {
  proved require @is_wired() and @loose_regions_are_listed() and @work.is_empty()
  claim @is_ready_to_search(old self) and @work.is_empty()
  claim @loose_regions_keep_none() and every slot: Slot { @is_stranded_if_loose(slot) }

  @search_steps = 0
  @reach_from_newest_anchor()
  @find_keepers()
  if @region_to_survey() is some(slot) {
    @survey(slot)
    @find_keepers()
  }
}

fn Graph.is_anchored(self, slot: Slot) -> Bool {
  not @nodes[slot].variables.is_empty() or not @nodes[slot].from_open.is_empty()
}

inline fn Graph.is_loose(self, slot: Slot) -> Bool {
  @nodes[slot].state == :waiting and @nodes[slot].keeper is none and not @is_anchored(slot)
}

inline fn Graph.note_if_loose(edit self, slot: Slot) {
  claim @loose == if @has_come_loose(slot) { old @loose + [slot] } else { old @loose }
  claim if @has_come_loose(slot) { @is_listed(slot, old @loose.size) }

  if @is_loose(slot) { @loose.push(slot) }
}

// Call this just before a region gains a variable, or a border from an open one.
inline fn Graph.note_anchor(edit self, slot: Slot) {
  if @nodes[slot].keeper is none { return }
  @newest_anchor = slot
  if not @is_anchored(slot) { @surveys.note_first_anchor(slot) }
}

// If a border is its target's keeper, the target has to do without. Returns true if it did, and has
// an anchor instead.
inline fn Graph.stop_keeping(edit self, border: BorderId) -> Bool {
  proved require @is_wired() and @border(border) is not none
  claim @is_wired() and @same_but_keepers(old self) and @has_noted_loose_since(old self)
  claim every slot: Slot {
    was = (old self).node(slot).keeper
    @node(slot).keeper == if was == border { none } else { was }
  }

  claim result or every slot: Slot {
    if @is_safe(slot) { (old self).is_safe(slot) }
  }

  target = @borders[border].target
  if @nodes[target].keeper != border { return false }
  @drop_keeper(target)
  @note_if_loose(target)
  @is_anchored(target)
}

inline fn Graph.drop_keeper(edit self, slot: Slot) {
  proved require @is_wired()
  claim @is_wired() and @same_but_keepers(old self) and @node(slot).keeper is none
  claim every other: Slot { other == slot or @node(other) == (old self).node(other) }
  claim every other: Slot {
    was = (old self).top_of(other)
    @top_of(other) == was or (@top_of(other) == slot and was == (old self).top_of(slot))
  }

  if @nodes[slot].keeper.take() is not none { @keepers.detach(slot) }
}

inline fn Graph.keep_by(edit self, border: BorderId) {
  spec ends = (old self).ends_of(border)

  proved require @is_wired() and @border(border) is not none
  proved require @has_come_loose(ends.target) and @is_safe(ends.source)
  claim @has_saved(old self, ends.target)

  Border { source, target } = @borders[border]
  @nodes[target].keeper = border
  @keepers.attach(target, source)
}

// An anchored visitor can do without its own keeper, which may well be the region that it visits.
inline fn Graph.keep_by_anchored(edit self, border: BorderId) {
  spec ends = (old self).ends_of(border)

  proved require @is_wired() and @border(border) is not none
  proved require @has_come_loose(ends.target) and @has_anchor(ends.source)
  claim @has_saved(old self, ends.target)

  @drop_keeper(@borders[border].source)
  @keep_by(border)
}

// When a program moves its only hold, the new anchor is kept by way of a region that's now loose. A
// search from there would go through all that's on either side of the way, so this goes back
// from the anchor first. Each region that it saves brings along all those that it keeps.
fn Graph.reach_from_newest_anchor(edit self) {
  proved require @is_wired() and @loose_regions_are_listed()
  claim @is_ready_to_search(old self)

  anchor = @newest_anchor
  if not @is_anchored(anchor) { return }
  top = @top_keeper(anchor)
  if @is_anchored(top) { return }
  route = @route(anchor, top) else return @climb_from(anchor)
  @search_steps += route_step_weight * route.size
  @keep_along(route)
}

// With no route to follow, this guesses that each keeper has a border that leads back.
inline fn Graph.climb_from(edit self, anchor: Slot) {
  proved require @is_wired() and @loose_regions_are_listed() and @has_anchor(anchor)
  claim @is_ready_to_search(old self)

  var at = anchor, way_on = @way_up(at)
  @drop_keeper(at)
  for _ in 0..max_reach {
    invariant @is_ready_to_search(old self)
    invariant if way_on is some(id) { @border(id) is some(next) and @is_safe(next.source) }

    border = way_on else return
    @search_steps += 1
    at = @borders[border].target
    if @nodes[at].state == :open or @leads_back_to_anchor(at) { return }
    way_on = @way_up(at)
    @drop_keeper(at)
    if @is_loose(at) { @keep_by(border) }
  }
}

// Returns a region's border to the one that keeps it, or else the one to its parent.
inline fn Graph.way_up(self, slot: Slot) -> BorderId? {
  proved require @is_wired()
  claim if result is some(id) { @border(id)?.source == slot }

  keeper = try @nodes[slot].keeper
  @find_border(slot, @borders[keeper].source) else @nodes[slot].to_parent
}

// Gives a loose region a keeper that leads back to an anchor, if it has such a border. One from a
// region that's kept by way of this one, or of any other loose one, won't do.
fn Graph.find_keeper(edit self, slot: Slot) -> Bool {
  proved require @is_wired() and @has_come_loose(slot)
  claim if result { @has_saved(old self, slot) }
  claim if not result {
    @is_wired() and @same_keepers(old self) and @has_no_safe_visitor(slot)
  }

  if @anchored_visitor(slot) is some(border) {
    @keep_by_anchored(border)
    return true
  }

  // The newest border is the likeliest, since a program links a region before it unlinks it.
  ring = @nodes[slot].from_waiting
  var upcoming = @by_target.last(ring)
  spec var position = @by_target.size_of(:from_waiting(slot)) - 1
  while upcoming is some(border) {
    invariant @is_wired() and @same_keepers(old self)
    invariant @by_target.is_at(upcoming, :from_waiting(slot), position)
    invariant position < @by_target.size_of(:from_waiting(slot))
    invariant every id: BorderId {
      if @by_target.owner_of(id) == :from_waiting(slot) and @by_target.position(id) > position {
        not @is_safe(@ends_of(id).source)
      }
    }

    @search_steps += 1
    if @leads_back_to_anchor(@borders[border].source) {
      @resume_search_at(border)
      @keep_by(border)
      return true
    }

    upcoming = @by_target.before(ring, border)
    spec position -= 1
  }

  false
}

// Has the next search of a region's visitors start at this border, and come last to those that this
// one found no use for.
inline fn Graph.resume_search_at(edit self, border: BorderId) {
  proved require @is_wired() and @side_of(border) is some(:from_waiting(_))
  claim @is_wired() and @same_but_keepers(old self)
  claim every slot: Slot { @node(slot).keeper == (old self).node(slot).keeper }

  slot = @borders[border].target
  @by_target.turn_to(edit @nodes[slot].from_waiting, border, proof_only(:from_waiting(slot)))
}

// Follows keepers back from a waiting region. Most chains are too short to need the forest.
inline fn Graph.top_keeper(edit self, slot: Slot) -> Slot {
  proved require @is_wired()
  claim @is_wired() and @same_keepers(old self) and result == @top_of(slot)

  above = @borders[@nodes[slot].keeper else return slot].source
  if @nodes[above].keeper is none { above } else { @keepers.root_of(slot) }
}

inline fn Graph.leads_back_to_anchor(edit self, slot: Slot) -> Bool {
  proved require @is_wired()
  claim @is_wired() and @same_keepers(old self) and result == @is_safe(slot)

  @is_anchored(@top_keeper(slot))
}

inline fn Graph.anchored_visitor(self, slot: Slot) -> BorderId? {
  proved require @is_wired()
  claim if result is some(id) {
    @border(id)?.target == slot and @has_anchor(@ends_of(id).source)
  }

  ring = @nodes[slot].from_waiting
  var border = try @by_target.last(ring)
  for _ in 0..glance_size {
    invariant @by_target.owner_of(border) == :from_waiting(slot)

    if @is_anchored(@borders[border].source) { return border }
    border = try @by_target.before(ring, border)
  }

  none
}

// A loose region that finds no keeper lets go of those that it keeps, and they look in their turn.
// Once one of them is safe, it may save those that looked before it, and so stop the rest from
// being let go. They only look again each time that the search has doubled, to keep that cheap.
fn Graph.find_keepers(edit self) {
  proved require @is_wired() and @loose_regions_are_listed() and @work.is_empty()
  claim @is_wired()
    and @loose_regions_are_listed()
    and @work.is_empty()
    and @same_but_keepers(old self)
  claim @loose_regions_keep_none() and every slot: Slot { @is_stranded_if_loose(slot) }

  var looked = 0, second_look_at = 2, any_is_safe = false
  while looked < @loose.size {
    invariant 0 <= looked <= @loose.size and @has_let_go_up_to(looked)
    invariant any_is_safe or @has_found_all_keepers_up_to(looked)
    invariant if any_is_safe and looked == @loose.size {
      every slot: Slot { @is_stranded_if_loose(slot) }
    }

    slot = @loose[looked]
    if @look_at(slot, proof_only(looked)) { any_is_safe = true }
    looked += 1
    if any_is_safe and (looked >= second_look_at or looked == @loose.size) {
      (second_look_at, any_is_safe) = (2 * looked, @look_again(looked))
    }
  }

  proof nothing_left_to_let_go(self)
}

// Returns whether any region was found to be safe.
inline fn Graph.look_at(edit self, slot: Slot, position: ProofOnly<Int>) -> Bool {
  proved require @is_wired() and @loose_regions_are_listed() and @has_let_go_up_to(position)
  proved require 0 <= position < @loose.size and @loose[position] == slot
  claim @is_wired() and @loose_regions_are_listed() and @has_let_go_up_to(position + 1)
  claim @same_but_keepers(old self) and @loose.size >= old @loose.size
  claim if not result and (old self).has_found_all_keepers_up_to(position) {
    @has_found_all_keepers_up_to(position + 1)
  }

  @is_loose(slot) and (@find_keeper(slot) or @let_go(slot))
}

// Gives the first regions in the loose list another look, and returns whether any was saved.
inline fn Graph.look_again(edit self, count: Int) -> Bool {
  proved require @is_wired() and @loose_regions_are_listed() and @work.is_empty()
  proved require 0 <= count <= @loose.size and @has_let_go_up_to(count)
  claim @is_wired()
    and @loose_regions_are_listed()
    and @work.is_empty()
    and @has_let_go_up_to(count)
  claim @same_but_keepers(old self) and @loose == old @loose
  claim result or @has_found_all_keepers_up_to(count)
  claim if count == @loose.size {
    every slot: Slot { @is_stranded_if_loose(slot) }
  }

  var any_is_saved = false
  for i in 0..count {
    // A second look only saves regions, so none has to be let go again.
    invariant @is_wired()
      and @loose_regions_are_listed()
      and @work.is_empty()
      and @has_let_go_up_to(count)

    // Until one is saved nothing changes, so what each look found is still true.
    invariant any_is_saved or every j in 0..i {
      if @has_come_loose(@loose[j]) { @has_no_safe_visitor(@loose[j]) }
    }

    invariant if count == @loose.size {
      every j in 0..i { @is_stranded_if_loose(@loose[j]) }
    }

    proof if count == @loose.size { nothing_left_to_let_go(self) }
    if @adopt(@loose[i]) { any_is_saved = true }
  }

  any_is_saved
}

// Stops a region from keeping others, and returns whether any of them has an anchor instead.
fn Graph.let_go(edit self, slot: Slot) -> Bool {
  proved require @is_wired()
  claim @is_wired() and @same_but_keepers(old self) and @has_noted_loose_since(old self)
  claim every other: Slot {
    was = (old self).kept_from(other)
    @kept_from(other) == if was == slot { none } else { was }
  }

  claim result or every other: Slot {
    if @is_safe(other) { (old self).is_safe(other) }
  }

  var any_is_anchored = false, upcoming = @nodes[slot].outgoing.first
  spec var position = 0
  while upcoming is some(border) {
    invariant @is_wired() and @same_but_keepers(old self) and @has_noted_loose_since(old self)
    invariant position >= 0 and @by_source.is_at(upcoming, slot, position)
    invariant every other: Slot {
      was = (old self).node(other).keeper
      is_dropped =
        was is some(id) and @by_source.owner_of(id) == slot and @by_source.position(id) < position
      @node(other).keeper == if is_dropped { none } else { was }
    }

    invariant any_is_anchored or every other: Slot {
      if @is_safe(other) { (old self).is_safe(other) }
    }

    @search_steps += 1
    if @stop_keeping(border) { any_is_anchored = true }
    upcoming = @next_outgoing(slot, border)
    spec position += 1
  }

  any_is_anchored
}

// If a region that found no keeper at first has one now, it keeps each loose one that it leads to.
fn Graph.adopt(edit self, slot: Slot) -> Bool {
  proved require @is_wired() and @work.is_empty()
  claim @has_only_saved_since(old self) and @work.is_empty()
  claim if @has_come_loose(slot) { not result and @has_no_safe_visitor(slot) }
  claim if not result { @same_keepers(old self) }
  claim every id: BorderId { not @has_missed(old self, id) }

  if not @is_loose(slot) or not @find_keeper(slot) { return false }
  @work.push(slot)
  while @work.pop() is some(source) {
    invariant @has_only_saved_since(old self) and not @has_come_loose(slot)
    invariant every saved in @work { @is_safe(saved) }
    invariant every id: BorderId {
      if @has_missed(old self, id) { @work.has(@ends_of(id).source) }
    }

    @adopt_targets(source)
  }

  true
}

// Has a safe region keep each loose one that it points at, and adds those to the work list.
inline fn Graph.adopt_targets(edit self, source: Slot) {
  proved require @is_wired() and @is_safe(source)
  claim @has_adopted_since(old self)
  claim every id: BorderId {
    if @by_source.owner_of(id) == source { not @has_come_loose(@ends_of(id).target) }
  }

  var upcoming = @nodes[source].outgoing.first
  spec var position = 0
  while upcoming is some(border) {
    invariant @has_adopted_since(old self)
    invariant position >= 0 and @by_source.is_at(upcoming, source, position)
    invariant every id: BorderId {
      if @by_source.owner_of(id) == source and @by_source.position(id) < position {
        not @has_come_loose(@ends_of(id).target)
      }
    }

    target = @borders[border].target
    if @is_loose(target) {
      @keep_by(border)
      @work.push(target)
    }

    upcoming = @next_outgoing(source, border)
    spec position += 1
  }
}

// Only the choice of keepers has changed, which no other module can see.
pub spec fn Graph.has_only_changed_keepers(self, before: Graph) -> Bool {
  @same_regions(before) and @same_links(before) and @holds == before.holds
}
