// Keeps a search for keepers from being slow again and again.
//
// When a program moves its only hold, the quickest mend is to follow links from the new anchor back
// to the old one, but nothing says which way that is. So after a long search, a survey puts up
// signposts in the regions that all lead to one another there. They show a shortest way to one of
// them, the hub, and a shortest way from it.
//
// Better still is an anchor that doesn't move at all. If several lead there, the survey has the one
// that has lasted longest keep those regions, and the others can then come and go for nothing.
//
// Links come and go without a look at the signposts, so those are only hints, and are checked as
// they're read. Nothing here decides whether a region is freed. hints.stet says when a survey is
// due.

part of graph

// How far signposts are followed from each end of a route.
const max_leg = 1000

// The borders by which a region is left on the way to its hub, and entered on the way from it.
type Signpost { to_hub: BorderId? = none, from_hub: BorderId? = none }

// The waiting regions that lead to a hub, from the hub outward.
type Catchment { regions: Numbering, to_hub: List<BorderId?> }

// If this would take more steps than all searches have, it's put off until those have doubled.
// Regions are listed as loose while they change keepers, so call `find_keepers` again afterward.
fn Graph.survey(edit self, slot: Slot) {
  proved require @is_wired() and @loose_regions_are_listed()
  claim @is_ready_to_search(old self)

  var steps: Size = 0
  hub = @top_keeper(slot)
  catchment = @catchment(hub, edit steps) else {
    @hints.put_off_survey()
    return
  }

  @signposts.grow_to(@nodes.size, Signpost {})
  from_hub = @put_up_signposts(catchment, edit steps)
  @hints.note_survey(steps)
  if @steadiest_anchor(catchment) is some(anchor) {
    @keep_along(from_hub)
    @keep_along(@way_to_hub(catchment, anchor))
  }
}

fn Graph.catchment(self, hub: Slot, edit steps: Size) -> Catchment? {
  var found = Catchment { regions: Numbering.new(), to_hub: [none] }, next = 0
  found.regions.add(hub)
  while next < found.regions.size() {
    for border in @by_target.items(@nodes[found.regions.keys[next]].from_waiting) {
      steps += 1
      if steps > @hints.charged_steps { return none }
      if found.regions.add(@borders[border].source) == found.to_hub.size {
        found.to_hub.push(border)
      }
    }

    next += 1
  }

  found
}

// Goes out from the hub, to each region in its catchment that it leads to. Returns the borders by
// which it came to those, in order.
fn Graph.put_up_signposts(edit self, catchment: Catchment, edit steps: Size) -> List<BorderId> {
  hub = u32(catchment.regions.keys[0])
  @signposts[hub] = Signpost {}
  var crossed = List<BorderId>(), source = hub, next = 0
  var is_reached = List.filled_by(catchment.regions.size(), number => number == 0)
  loop {
    for border in @by_source.items(@nodes[source].outgoing) {
      steps += 1
      target = @borders[border].target
      number = catchment.regions.find(target) else continue
      if replace(edit is_reached[number], true) { continue }
      @signposts[target] = Signpost { to_hub: catchment.to_hub[number], from_hub: border }
      crossed.push(border)
    }

    source = @borders[crossed.get(next) else return crossed].target
    next += 1
  }
}

// Returns none if there's no choice.
fn Graph.steadiest_anchor(self, catchment: Catchment) -> Slot? {
  anchors = catchment.regions.keys.map(key => u32(key)).filter(slot => @is_anchored(slot))
  if anchors.size < 2 { none } else { @hints.steadiest(anchors) }
}

fn Graph.way_to_hub(self, catchment: Catchment, from: Slot) -> List<BorderId> {
  var way = List<BorderId>(), at = from
  loop {
    number = catchment.regions.find(at) else panic("the way stays in the catchment")
    border = catchment.to_hub[number] else return way
    way.push(border)
    at = @borders[border].target
  }
}

// Returns the borders that lead from one waiting region to another. It follows signposts toward the
// hub from the first, and backward from the second, until the two ways meet.
fn Graph.route(self, from: Slot, to: Slot) -> List<BorderId>? {
  if @signposts.is_empty() { return none }
  var ahead = Numbering.new(), behind = Numbering.new(), front = from, back = to
  for _ in 0..=max_leg {
    known = ahead.size() + behind.size()
    (steps_ahead, steps_behind) = (ahead.add(front), behind.add(back))
    if behind.find(front) is some(steps) {
      return @join_legs(ahead.keys[..steps_ahead], behind.keys[..steps])
    }

    if ahead.find(back) is some(steps) {
      return @join_legs(ahead.keys[..steps], behind.keys[..steps_behind])
    }

    if ahead.size() + behind.size() == known { break }
    if @to_hub(front) is some(border) { front = @borders[border].target }
    if @from_hub(back) is some(border) { back = @borders[border].source }
  }

  none
}

fn Graph.join_legs(self, ahead: [u64], behind: [u64]) -> List<BorderId> {
  var route = List<BorderId>()
  route.reserve_exact(ahead.size + behind.size)
  for slot in ahead {
    route.push(@to_hub(u32(slot)) else panic("it was just followed"))
  }

  for slot in reverse behind {
    route.push(@from_hub(u32(slot)) else panic("it was just followed"))
  }

  route
}

inline fn Graph.to_hub(self, slot: Slot) -> BorderId? {
  border = try @signposts.get(slot)?.to_hub
  if @borders[border].source == slot and @could_keep(border) { border } else { none }
}

inline fn Graph.from_hub(self, slot: Slot) -> BorderId? {
  border = try @signposts.get(slot)?.from_hub
  if @borders[border].target == slot and @could_keep(border) { border } else { none }
}

// Says that a border is in use, and is between two waiting regions.
inline fn Graph.could_keep(self, border: BorderId) -> Bool {
  claim if result and @is_wired() { @joins_waiting_regions(border) }

  Border { source, target } = @borders[border]
  (@crossings.count(border) > 0 or @leads_to_parent(border))
    and @nodes[source].state == :waiting
    and @nodes[target].state == :waiting
}

// Makes each border the keeper of its target, which brings along all those that it keeps. Each
// starts where an earlier one ended, or else at the first one's source, which is left with no
// keeper. Going backward, every source is a top keeper when it's used, so no cycle can be made.
fn Graph.keep_along(edit self, route: [BorderId]) {
  proved require @is_wired() and @loose_regions_are_listed()
  claim @is_ready_to_search(old self)

  for border in reverse route {
    if @could_keep(border) { @keep_from_top(border) }
  }
}

inline fn Graph.keep_from_top(edit self, border: BorderId) {
  proved require @is_wired() and @loose_regions_are_listed() and @joins_waiting_regions(border)
  claim @is_ready_to_search(old self)

  Border { source, target } = @borders[border]
  if @nodes[source].keeper is some(keeper) { _ = @stop_keeping(keeper) }
  @drop_keeper(target)
  @set_keeper(border)
}
