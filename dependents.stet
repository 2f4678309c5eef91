// The waiting regions that an open one leads to. Only these can be freed by compacting it.

part of graph

// Returns those that it leads to without going through another open region.
internal fn Graph.waiting_beyond(self, slot: Slot) -> Numbering {
  var found = Numbering.new(), next = 0
  @add_waiting_targets(edit found, slot)
  while next < found.size() {
    @add_waiting_targets(edit found, u32(found.keys[next]))
    next += 1
  }

  found
}

// Adds the waiting regions that one links to, and its parent if that's waiting.
internal fn Graph.add_waiting_targets(self, edit found: Numbering, source: Slot) {
  var upcoming = @nodes[source].outgoing.first
  while upcoming is some(border) {
    target = @borders[border].target
    if @nodes[target].state == :waiting { found.add(target) }
    upcoming = @next_outgoing(source, border)
  }
}

// Says that a variable points into a region, or that it has a visitor or a child that's neither
// `slot` nor one of those that are `beyond` it. This stops at the first.
internal fn Graph.is_held_apart_from(self, host: Slot, slot: Slot, beyond: Numbering) -> Bool {
  if not @nodes[host].variables.is_empty() { return true }
  var upcoming = @first_incoming(host)
  while upcoming is some(border) {
    source = @borders[border].source
    if source != slot and not beyond.has(source) { return true }
    upcoming = @next_incoming(host, border)
  }

  false
}
