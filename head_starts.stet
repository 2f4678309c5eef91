// Quick ways to find keepers, which are tried before `find_keepers`. They only save time, since it
// finds a keeper for any region that they miss. keepers.stet gives the order.

part of graph

// How far a search climbs from the newest anchor. That's up any balanced tree, and yet it costs
// little where the anchor is far down a list, and a loose region has a keeper close at hand.
const max_reach = 64

// Finding a border of a route and making it a keeper takes about as long as this many steps.
const route_step_weight = 4

// Says that after a close, `settle` will go over little but the closed regions' own borders. If
// just one region is loose, it's one of those or has a border from an anchored one among them. And
// a region that has only just started to wait keeps no others.
pub fn Graph.has_little_to_settle(self) -> Bool {
  @loose.size <= 1 or @loose.all(slot => @hints.was_just_closed(slot))
}

// A close makes regions loose both inside its group and just outside it, where one may have any
// number of borders. Searching those in turn could go over them all, so this starts from the
// group's visitors, and only goes over the group's own borders. Call `settle` next.
internal fn Graph.keep_from_visitors(edit self, group: Group) {
  proved require @is_sound()
  claim @is_sound() and @has_only_changed_keepers(old self)

  for member in group.members.keys { @loosen_unless_safe(u32(member)) }

  // Each loose region has a list of the members that would find a keeper if it were saved.
  var stalled = Map<Slot, List<Slot>>()
  for member in group.members.keys {
    slot = u32(member)
    @add_to_work_if_safe(slot)
    if @is_loose(slot) { @stall(slot, group, edit stalled) }
  }

  while @work.pop() is some(saved) {
    invariant @is_ready_to_search(old self) and @work_is_safe()

    if group.has(saved) { @adopt_targets(saved) }
    for slot in stalled.swap_remove(saved) else continue {
      if @is_loose(slot) { @add_to_work_if_safe(slot) }
    }
  }
}

inline fn Graph.loosen_unless_safe(edit self, slot: Slot) {
  proved require @is_wired() and @loose_regions_are_listed()
  claim @is_ready_to_search(old self)

  border = @nodes[slot].keeper else return
  if not @leads_back_to_anchor(slot) { _ = @stop_keeping(border) }
}

// A loose region counts as safe if it can find a keeper.
inline fn Graph.add_to_work_if_safe(edit self, slot: Slot) {
  proved require @is_wired() and @loose_regions_are_listed() and @work_is_safe()
  claim @is_ready_to_search(old self) and @work_is_safe()

  is_safe = if @is_loose(slot) { @find_keeper(slot) } else { @leads_back_to_anchor(slot) }
  if is_safe { @work.push(slot) }
}

// Lists a region under the top keeper of each of its visitors from outside a group.
inline fn Graph.stall(edit self, slot: Slot, group: Group, edit stalled: Map<Slot, List<Slot>>) {
  proved require @is_wired()
  claim @is_wired() and @same_keepers(old self)

  var upcoming = @nodes[slot].from_waiting.first
  while upcoming is some(border) {
    source = @borders[border].source
    if not group.has(source) { stalled.get_or_insert(@top_keeper(source), []).push(slot) }
    upcoming = @by_target.after(@nodes[slot].from_waiting, border)
  }
}

// When a program moves its only hold, the new anchor is kept by way of a region that's now loose. A
// search from there would go through all that's on either side of the way, so this goes back
// from the anchor first. Each region that it saves brings along all those that it keeps.
fn Graph.reach_from_newest_anchor(edit self) {
  proved require @is_wired() and @loose_regions_are_listed()
  claim @is_ready_to_search(old self)

  anchor = @hints.newest_anchor
  if not @is_anchored(anchor) { return }
  top = @top_keeper(anchor)
  if @is_anchored(top) { return }
  route = @route(anchor, top) else return @climb_from(anchor)
  @hints.add_steps(route_step_weight * route.size)
  @keep_along(route)
}

// With no route to follow, this guesses that each keeper has a border that leads back.
inline fn Graph.climb_from(edit self, anchor: Slot) {
  proved require @is_wired() and @loose_regions_are_listed() and @has_anchor(anchor)
  claim @is_ready_to_search(old self)

  var at = anchor, way_on = @way_up(at)
  @drop_keeper(at)
  for _ in 0..max_reach {
    invariant @is_ready_to_search(old self)
    invariant if way_on is some(id) { @border(id) is some(next) and @is_safe(next.source) }

    border = way_on else return
    @hints.add_steps(1)
    at = @borders[border].target
    if @nodes[at].state == :open or @leads_back_to_anchor(at) { return }
    way_on = @way_up(at)
    @drop_keeper(at)
    if @is_loose(at) { @keep_by(border) }
  }
}

// Returns a region's border to the one that keeps it, or else the one to its parent.
inline fn Graph.way_up(self, slot: Slot) -> BorderId? {
  proved require @is_wired()
  claim if result is some(id) { @border(id)?.source == slot }

  keeper = try @nodes[slot].keeper
  @find_border(slot, @borders[keeper].source) else @nodes[slot].to_parent
}

// Claims are written in these terms, which are never compiled.

// Only the choice of keepers has changed, which no other module can see.
pub spec fn Graph.has_only_changed_keepers(self, before: Graph) -> Bool {
  @same_regions(before) and @same_links(before) and @holds == before.holds
}
