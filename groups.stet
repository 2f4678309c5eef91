// Groups of regions that are closed or asked about as one, and the visits that enter them.

part of graph

// A way into a group: all the variables that point into one of its regions, or one border.
pub type Entrance = variables(Slot) | border(BorderId)

// A variable, or a region and the cell of one of its links.
pub type Origin = variable(u32) | cell(Slot, u32)

// One visit, in the graph's own terms.
pub data Arrival { from: Origin, to: Place }

// Some regions other than the root, and all that are nested in them.
pub type Group { members: Numbering }

pub fn Group.new() -> Group { Group { members: Numbering.new() } }

pub inline fn Group.has(self, slot: Slot) -> Bool { slot != root_slot and @members.has(slot) }

pub inline fn Group.position(self, slot: Slot) -> Int? { @members.find(slot) }

pub fn Group.sum(self, amount: fn(Slot) -> Size) -> Size {
  @members.keys.sum(slot => amount(u32(slot)))
}

// Adds a region and all that are nested in it to a group.
pub fn Graph.add_family(self, edit group: Group, top: Slot) {
  var next = group.members.size()
  group.members.add(top)
  while next < group.members.size() {
    @each_incoming(u32(group.members.keys[next]), border => {
      if @leads_to_parent(border) { group.members.add(@borders[border].source) }
    })

    next += 1
  }
}

// Returns the nearest ancestor outside a group for each region in it, by its position.
pub fn Graph.homes(self, group: Group) -> List<Slot> {
  var homes = List<Slot?>.filled(group.members.size(), none), climbed = List<Int>()
  for member in group.members.keys {
    var home = u32(member)
    while group.position(home) is some(position) {
      if homes[position] is none { climbed.push(position) }
      home = homes[position] else @parent(home) else panic("the root never closes")
    }

    while climbed.pop() is some(position) { homes[position] = home }
  }

  homes.map(home => home else panic("every region was climbed from"))
}

// Returns the ways by which visits enter a group from outside it.
pub fn Graph.entrances(self, group: Group) -> List<Entrance> {
  var entrances = List<Entrance>()
  for member in group.members.keys {
    slot = u32(member)
    if not @nodes[slot].variables.is_empty() { entrances.push(:variables(slot)) }
    @each_incoming(slot, border => {
      if not group.has(@borders[border].source) { entrances.push(:border(border)) }
    })
  }

  entrances
}

// Counts the visits to a region without making a group, and returns the first one too. This returns
// none if it has any children, or no visits.
pub inline fn Graph.arrivals_at_leaf(self, slot: Slot) -> (Size, Arrival)? {
  var count: Size = @nodes[slot].variable_count, first: BorderId? = none, has_children = false
  @each_incoming(slot, border => {
    if @leads_to_parent(border) { has_children = true }
    if first is none { first = border }
    count += @crossings.count(border)
  })

  if has_children { return none }
  if @nodes[slot].variables.first is some(variable) { return (count, @arrival_of(variable)) }
  (count, @first_arrival(:border(try first)))
}

// Only variables come from outside the root.
pub fn Graph.root_entrances(self) -> List<Entrance> {
  var entrances = List<Entrance>()
  for slot, node in @nodes {
    if not node.variables.is_empty() { entrances.push(:variables(u32(slot))) }
  }

  entrances
}

pub fn Graph.arrival_count(self, entrances: [Entrance]) -> Size {
  entrances.sum(entrance => match entrance {
    :variables(slot) => Int(@nodes[slot].variable_count)
    :border(border) => Int(@crossings.count(border))
  })
}

// Goes through the visits that come by some entrances, and returns the first that passes a test.
pub fn Graph.find_arrival(self, entrances: [Entrance], test: fn(Arrival) -> Bool) -> Arrival? {
  for entrance in entrances {
    match entrance {
      :variables(slot) => for variable in @by_place.items(@nodes[slot].variables) {
        arrival = @arrival_of(variable)
        if test(arrival) { return arrival }
      }
      :border(border) => {
        found = @crossings.find(border, crossing => test(@arrival_by(border, crossing)))
        if found is some(crossing) { return @arrival_by(border, crossing) }
      }
    }
  }

  none
}

inline fn Graph.arrival_of(self, variable: u32) -> Arrival {
  to = @holds[variable] else panic("a variable in a ring has a target")
  Arrival { from: :variable(variable), to }
}

fn Graph.arrival_by(self, border: BorderId, crossing: Crossing) -> Arrival {
  Border { source, target } = @borders[border]
  Arrival { from: :cell(source, crossing.cell), to: Place { slot: target, index: crossing.object } }
}

pub fn Graph.first_arrival(self, entrance: Entrance) -> Arrival {
  @find_arrival([entrance], _ => true) else panic("an entrance has a visit")
}

pub fn Graph.arrivals(self, entrances: [Entrance]) -> List<Arrival> {
  var arrivals = List<Arrival>()
  _ = @find_arrival(entrances, arrival => {
    arrivals.push(arrival)
    false
  })

  arrivals
}

fn Graph.each_incoming(self, slot: Slot, visit: fn(BorderId)) {
  for border in @by_target.items(@nodes[slot].from_open) { visit(border) }
  for border in @by_target.items(@nodes[slot].from_waiting) { visit(border) }
}
