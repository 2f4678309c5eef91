// Groups of regions that are closed or asked about as one, and the visits that enter them.

part of graph

// A way into a group: all the variables that point into one of its regions, or one border.
pub type Entrance = variables(Slot) | border(BorderId)

// A variable, or a region and the cell of one of its links.
pub type Origin = variable(u32) | cell(Slot, u32)

// One visit, in the graph's own terms.
pub data Arrival { from: Origin, to: Place }

// Returns some regions other than the root, and all that are nested in them.
pub fn Graph.families(self, tops: [Slot]) -> Set<Slot> {
  var group = Set.of(tops), next = 0
  while next < group.size {
    slot = group.key_at(next)
    @each_incoming(slot, border => {
      if @leads_to_parent(border) { group.add(@borders[border].source) }
    })

    next += 1
  }

  group
}

// Maps each region in a result of `families` to its nearest ancestor that isn't in it.
pub fn Graph.homes(self, group: Set<Slot>) -> Map<Slot, Slot> {
  var homes = Map<Slot, Slot>()
  for top in group {
    parent = @parent(top) else panic("the root never closes")
    if group.has(parent) { continue }
    for slot in @families([top]) { homes[slot] = parent }
  }

  homes
}

// Returns the ways by which visits enter a set of regions from outside it.
pub fn Graph.entrances(self, group: Set<Slot>) -> List<Entrance> {
  var entrances = List<Entrance>()
  for slot in group {
    if not @nodes[slot].variables.is_empty() { entrances.push(:variables(slot)) }
    @each_incoming(slot, border => {
      if not group.has(@borders[border].source) { entrances.push(:border(border)) }
    })
  }

  entrances
}

// Only variables come from outside the root.
pub fn Graph.root_entrances(self) -> List<Entrance> {
  var entrances = List<Entrance>()
  for slot, node in @nodes {
    if not node.variables.is_empty() { entrances.push(:variables(u32(slot))) }
  }

  entrances
}

pub fn Graph.arrival_count(self, entrances: [Entrance]) -> Size {
  entrances.sum(entrance => match entrance {
    :variables(slot) => Int(@nodes[slot].variable_count)
    :border(border) => Int(@crossings.count(border))
  })
}

// Goes through the visits that come by some entrances, and returns the first that passes a test.
pub fn Graph.find_arrival(self, entrances: [Entrance], test: fn(Arrival) -> Bool) -> Arrival? {
  for entrance in entrances {
    match entrance {
      :variables(slot) => for variable in @by_place.items(@nodes[slot].variables) {
        to = @holds[variable] else panic("a variable in a ring has a target")
        arrival = Arrival { from: :variable(variable), to }
        if test(arrival) { return arrival }
      }
      :border(border) => {
        found = @crossings.find(border, crossing => test(@arrival_by(border, crossing)))
        if found is some(crossing) { return @arrival_by(border, crossing) }
      }
    }
  }

  none
}

fn Graph.arrival_by(self, border: BorderId, crossing: Crossing) -> Arrival {
  Border { source, target } = @borders[border]
  Arrival {
    from: :cell(source, crossing.cell),
    to: Place { slot: target, object: crossing.object },
  }
}

pub fn Graph.first_arrival(self, entrance: Entrance) -> Arrival {
  @find_arrival([entrance], _ => true) else panic("an entrance has a visit")
}

pub fn Graph.arrivals(self, entrances: [Entrance]) -> List<Arrival> {
  var arrivals = List<Arrival>()
  _ = @find_arrival(entrances, arrival => {
    arrivals.push(arrival)
    false
  })

  arrivals
}

fn Graph.each_incoming(self, slot: Slot, visit: fn(BorderId)) {
  for border in @by_target.items(@nodes[slot].from_open) { visit(border) }
  for border in @by_target.items(@nodes[slot].from_waiting) { visit(border) }
}
