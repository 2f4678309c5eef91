// Decides when a waiting region is freed, which is once no open region leads to it by borders.
//
// Counts alone would never free regions that point at one another. So each waiting region has a
// keeper, which is one of its incoming borders, and following keepers backward always ends at an
// open region. Losing any other border costs nothing. A region that loses its keeper is loose, and
// `settle` either finds it another or frees it.

part of graph

pub fn Graph.is_settled(self) -> Bool { @loose.is_empty() }

// Makes a region and all that are nested in it wait. Call `settle` next.
pub fn Graph.start_waiting(edit self, top: Slot) {
  // A region that's already waiting has no open children.
  if @nodes[top].state != :open { return }
  var next = @loose.size
  @loose.push(top)
  while next < @loose.size {
    slot = @loose[next]
    for border in @nodes[slot].from_open {
      if @leads_to_parent(border) { @loose.push(@borders[border].source) }
    }

    @mark_waiting(slot)
    next += 1
  }
}

// Removes every waiting region that no open one leads to, and passes each to `free`.
pub fn Graph.settle(edit self, free: fn(Slot)) {
  @keep_or_let_go()
  for i in 0..@loose.size { @adopt(@loose[i]) }
  while @loose.pop() is some(slot) {
    if @is_loose(slot) {
      @remove_region(slot)
      free(slot)
    }
  }
}

// Returns the keepers that lead from an open region to this one, apart from borders with a parent.
pub fn Graph.kept_by(self, slot: Slot) -> List<BorderId> {
  var chain = List<BorderId>(), at = slot
  while @nodes[at].state == :waiting {
    keeper = @nodes[at].keeper else panic("a settled region has a keeper")
    if not @leads_to_parent(keeper) { chain.push(keeper) }
    at = @borders[keeper].source
  }

  chain.reverse()
  chain
}

fn Graph.mark_waiting(edit self, slot: Slot) {
  for i in 0..@nodes[slot].outgoing.size { @leave_target(@nodes[slot].outgoing[i]) }
  @nodes[slot].state = :waiting
  for i in 0..@nodes[slot].outgoing.size { @join_target(@nodes[slot].outgoing[i]) }
}

fn Graph.is_loose(self, slot: Slot) -> Bool {
  @nodes[slot].state == :waiting and @nodes[slot].keeper is none
}

// If a border is its target's keeper, this makes the target loose.
fn Graph.stop_keeping(edit self, border: BorderId) {
  target = @borders[border].target
  if @nodes[target].keeper != border { return }
  @nodes[target].keeper = none
  @keepers.detach(target)
  @loose.push(target)
}

fn Graph.keep_by(edit self, border: BorderId) {
  Border { source, target, .. } = @borders[border]
  @nodes[target].keeper = border
  @keepers.attach(target, source)
}

// Gives a loose region a keeper that leads back to an open region, if it has such a border. One
// from a region that's kept by way of this one, or of any other loose one, won't do.
fn Graph.find_keeper(edit self, slot: Slot) -> Bool {
  if @nodes[slot].from_open.last() is some(border) {
    @keep_by(border)
    return true
  }

  for i in reverse 0..@nodes[slot].from_waiting.size {
    border = @nodes[slot].from_waiting[i]
    root = @keepers.root_of(@borders[border].source)
    if @nodes[root].state == :open {
      @keep_by(border)
      return true
    }
  }

  false
}

// A loose region that finds no keeper lets go of those that it keeps, and they look in their turn.
fn Graph.keep_or_let_go(edit self) {
  var next = 0
  while next < @loose.size {
    slot = @loose[next]
    next += 1
    if @find_keeper(slot) { continue }
    for i in 0..@nodes[slot].outgoing.size { @stop_keeping(@nodes[slot].outgoing[i]) }
  }
}

// A region that found no keeper at first may have one now, through a region that looked later. If
// so, it then keeps each loose one that it leads to.
fn Graph.adopt(edit self, slot: Slot) {
  if not @is_loose(slot) or not @find_keeper(slot) { return }
  @adopted.push(slot)
  while @adopted.pop() is some(source) {
    for i in 0..@nodes[source].outgoing.size {
      border = @nodes[source].outgoing[i]
      target = @borders[border].target
      if @is_loose(target) {
        @keep_by(border)
        @adopted.push(target)
      }
    }
  }
}

// Its incoming borders are all from other loose regions, and go when those do.
fn Graph.remove_region(edit self, slot: Slot) {
  while @nodes[slot].outgoing.last() is some(border) { @remove_border(border) }
  @nodes[slot].to_parent = none
  @nodes[slot].state = :freed
}
