// Groups of regions that are closed or asked about as one, and the visits that enter them or keep
// them waiting.

part of graph

// A way into a group: all the variables that point into one of its regions, or one border.
pub type Entrance = variables(Slot) | border(BorderId)

// A variable, or a region and the cell of one of its links.
pub type Origin = variable(u32) | cell(Slot, u32)

// One visit, in the graph's own terms.
pub data Arrival { from: Origin, to: Place }

// Where the graph has recorded a visit.
pub type Entry = variable(u32) | spot(Spot)

// Some regions other than the root, and all that are nested in them.
pub type Group { pub readonly members: Numbering }

pub fn Group.new() -> Group {
  claim result.members.keys == []

  Group { members: Numbering.new() }
}

pub inline fn Group.has(self, slot: Slot) -> Bool {
  claim result == (slot != root_slot and @contains(slot))

  slot != root_slot and @members.has(slot)
}

pub inline fn Group.position(self, slot: Slot) -> Int? {
  claim result == @members.keys.find(slot)

  @members.find(slot)
}

pub fn Group.sum(self, amount: fn(Slot) -> Size) -> Size {
  @members.keys.sum(slot => amount(u32(slot)))
}

// Adds a region and all that are nested in it to a group.
internal fn Graph.add_family(self, edit group: Group, top: Slot) {
  proved require @is_sound() and @is_family(group) and top != root_slot and @state_of(top) != :freed
  claim @is_family(group)
    and group.contains(top)
    and (old group).members.keys.is_prefix_of(group.members.keys)
  claim if @is_waiting(old group) and @state_of(top) == :waiting { @is_waiting(group) }
  claim every at in (old group).members.keys.size..group.members.keys.size {
    group.members.keys[at] == top or @follows_its_parent(group, at)
  }

  var next = group.members.size()
  group.members.add(top)
  while next < group.members.size() {
    invariant 0 <= next <= group.members.size() and @is_alive(group) and group.contains(top)

    invariant every slot: Slot {
      if @state_of(slot) != :freed and group.members.keys[..next].has(@parent_of(slot)) {
        group.contains(slot)
      }
    }

    @add_children(edit group, u32(group.members.keys[next]))
    next += 1
  }
}

inline fn Graph.add_children(self, edit group: Group, parent: Slot) {
  proved require @is_sound() and parent != root_slot
  claim @has_gained_children(old group, group, parent)
  claim every slot: Slot {
    if @parent_of(slot) == parent { group.contains(slot) }
  }

  var upcoming = @first_incoming(parent)
  while upcoming is some(border) {
    invariant @is_incoming(upcoming, parent) and @has_gained_children(old group, group, parent)
    invariant every slot: Slot {
      if @node(slot).to_parent is some(id) and @comes_in_before(id, upcoming, parent) {
        group.contains(slot)
      }
    }

    if @leads_to_parent(border) { group.members.add(@borders[border].source) }
    upcoming = @next_incoming(parent, border)
  }
}

// Returns the nearest ancestor outside a group for each region in it, by its position.
internal fn Graph.homes(self, group: Group) -> List<Slot> {
  proved require @is_sound() and @is_alive(group) and @state_of(root_slot) == :open
  claim every home in result { @is_outside(group, home) }
  claim @are_homes(group, result)

  var homes = List<Slot?>.filled(group.members.size(), none), climbed = List<Int>()
  for member in group.members.keys {
    invariant @has_found_homes(group, homes) and climbed.is_empty()

    var home = u32(member)
    while group.position(home) is some(position) {
      invariant @state_of(home) != :freed and @is_climb(group, climbed)
      invariant if climbed.last() is some(top) {
        @above(group, top) == home
          or (not group.contains(home) and group.goes_to(homes, @above(group, top), home))
      }

      if homes[position] is none { climbed.push(position) }
      home = homes[position] else @parent(home) else panic("the root never closes")
    }

    while climbed.pop() is some(position) {
      invariant if climbed.last() is some(top) { group.goes_to(homes, @above(group, top), home) }

      homes[position] = home
    }
  }

  homes.map(home => home else panic("every region was climbed from"))
}

// Returns the ways by which visits enter a group from outside it. A group includes the regions that
// are nested in it, so links into those count, and links from them don't.
internal fn Graph.entrances_to_group(self, group: Group) -> List<Entrance> {
  proved require @is_sound() and @is_alive(group)
  claim every entrance: Entrance { result.has(entrance) == @enters(entrance, group) }

  var entrances = List<Entrance>()
  for done, member in group.members.keys {
    invariant every entrance: Entrance {
      entrances.has(entrance)
        == (@enters(entrance, group) and group.members.keys[..done].has(@host_of(entrance)))
    }

    @add_entrances(edit entrances, group, u32(member))
  }

  entrances
}

inline fn Graph.add_entrances(self, edit entrances: List<Entrance>, group: Group, slot: Slot) {
  proved require @is_sound() and not group.contains(root_slot) and group.contains(slot)
  claim every entrance: Entrance {
    entrances.has(entrance)
      == ((old entrances).has(entrance)
        or (@enters(entrance, group) and @host_of(entrance) == slot))
  }

  if not @nodes[slot].variables.is_empty() { entrances.push(:variables(slot)) }
  var upcoming = @first_incoming(slot)
  while upcoming is some(border) {
    invariant every entrance: Entrance {
      is_passed = match entrance {
        :variables(host) => host == slot
        :border(id) => @comes_in_before(id, upcoming, slot)
      }

      entrances.has(entrance)
        == ((old entrances).has(entrance) or (@enters(entrance, group) and is_passed))
    }

    if not group.has(@borders[border].source) { entrances.push(:border(border)) }
    upcoming = @next_incoming(slot, border)
  }
}

// Returns the ways into one region from all others. Links from those that are nested in it count,
// and links into them don't.
internal fn Graph.entrances_to_region_alone(self, slot: Slot) -> List<Entrance> {
  proved require @is_sound()
  claim every entry: Entry {
    if @entrance_of(entry) is some(way) { result.has(way) == (@arrival_in(entry)?.to.slot == slot) }
  }

  borders = @linked_borders.borders_into(slot)
  var entrances = borders.map(border => Entrance.border(border))
  prove every id: BorderId { entrances.has(:border(id)) == borders.has(id) }
  entrances.push(:variables(slot))
  entrances
}

// Counts the visits to a region without making a group, and returns the first one too. This returns
// none if it has any children, or no visits.
internal inline fn Graph.count_arrivals_if_leaf(self, slot: Slot) -> (Size, Arrival)? {
  proved require @is_sound()
  claim if result is some((_, arrival)) { @is_real(arrival) and arrival.to.slot == slot }
  claim if result is not none and slot != root_slot {
    every other: Slot { @parent_of(other) != slot }
  }

  var count: Size = @nodes[slot].variable_count, upcoming = @first_incoming(slot)
  first = upcoming
  while upcoming is some(border) {
    invariant every other: Slot {
      if @node(other).to_parent is some(id) { not @comes_in_before(id, upcoming, slot) }
    }

    if @leads_to_parent(border) { return none }
    count += @crossings.count(border)
    upcoming = @next_incoming(slot, border)
  }

  if not @nodes[slot].variables.is_empty() { return (count, @first_arrival(:variables(slot))) }
  (count, @first_arrival(:border(try first)))
}

// Every region is nested in the root, so only variables come from outside.
pub fn Graph.entrances_to_root_family(self) -> List<Entrance> {
  var entrances = List<Entrance>()
  for slot, node in @nodes {
    if not node.variables.is_empty() { entrances.push(:variables(u32(slot))) }
  }

  entrances
}

// Returns the entrances that lead from a variable or an open region to this one, apart from borders
// with a parent.
pub fn Graph.kept_by(self, slot: Slot) -> List<Entrance> {
  var chain = List<Entrance>(), at = slot
  while @nodes[at].state == :waiting {
    border = @nodes[at].keeper else @nodes[at].from_open.first else {
      chain.push(:variables(at))
      break
    }

    if not @leads_to_parent(border) { chain.push(:border(border)) }
    at = @borders[border].source
  }

  chain.reverse()
  chain
}

pub fn Graph.arrival_count(self, entrances: [Entrance]) -> Size {
  entrances.sum(entrance => match entrance {
    :variables(slot) => Int(@nodes[slot].variable_count)
    :border(border) => Int(@crossings.count(border))
  })
}

// These two go through the visits that come by an entrance.
internal inline fn Graph.first_entry(self, entrance: Entrance) -> Entry? {
  proved require @is_sound()
  claim if result is some(first) { @entrance_of(first) == entrance }
  claim every entry: Entry { not @enters_before(entry, result, entrance) }

  match entrance {
    :variables(slot) => :variable(try @nodes[slot].variables.first)
    :border(border) => if @crossings.count(border) > 0 { :spot(:first(border)) } else { none }
  }
}

internal inline fn Graph.next_entry(self, entry: Entry, entrance: ProofOnly<Entrance>) -> Entry? {
  proved require @is_sound() and @entrance_of(entry) == entrance
  claim if result is some(next) { @entrance_of(next) == entrance }
  claim every other: Entry {
    @enters_before(other, result, entrance)
      == (other == entry or @enters_before(other, entry, entrance))
  }

  match entry {
    :variable(variable) =>
      :variable(try @by_place.after(@nodes[@held_slot(variable)].variables, variable))
    :spot(spot) => :spot(try @crossings.after(spot))
  }
}

internal inline fn Graph.read_arrival(self, entry: Entry) -> Arrival {
  proved require @is_sound() and @entrance_of(entry) is not none
  claim @arrival_in(entry) == result and @is_real(result)
  claim if @entrance_of(entry) is some(entrance) { result.to.slot == @host_of(entrance) }

  match entry {
    :variable(variable) => Arrival {
      from: :variable(variable),
      to: @holds[variable] else panic("a variable in a ring has a target"),
    }
    :spot(spot) => {
      source = @borders[@crossings.border_of(spot)].source
      Arrival { from: :cell(source, @crossings.at(spot).cell), to: @target_of(spot) }
    }
  }
}

internal fn Graph.first_arrival(self, entrance: Entrance) -> Arrival {
  proved require @is_sound()
  claim @is_real(result) and result.to.slot == @host_of(entrance)

  @read_arrival(@first_entry(entrance) else panic("an entrance has a visit"))
}

internal fn Graph.arrivals(self, entrances: [Entrance]) -> List<Arrival> {
  proved require @is_sound()
  claim every arrival in result { @is_real(arrival) and @comes_by(arrival, entrances) }
  claim every entry: Entry {
    if @entrance_of(entry) is some(way) and entrances.has(way) { @is_among(entry, result) }
  }

  var arrivals = List<Arrival>()
  for done, entrance in entrances {
    var upcoming = @first_entry(entrance)
    while upcoming is some(entry) {
      invariant if upcoming is some(next) { @entrance_of(next) == entrance }
      invariant every arrival in arrivals { @comes_by(arrival, entrances) }
      invariant every other: Entry {
        is_done = @entrance_of(other) is some(way) and entrances[..done].has(way)
        if is_done or @enters_before(other, upcoming, entrance) { @is_among(other, arrivals) }
      }

      arrivals.push(@read_arrival(entry))
      upcoming = @next_entry(entry, proof_only(entrance))
    }
  }

  arrivals
}

// These two go through a region's borders from open regions, and then those from waiting ones.
inline fn Graph.first_incoming(self, slot: Slot) -> BorderId? {
  proved require @is_sound()
  claim @is_incoming(result, slot) and every id: BorderId { not @comes_in_before(id, result, slot) }

  @nodes[slot].from_open.first else @nodes[slot].from_waiting.first
}

inline fn Graph.next_incoming(self, slot: Slot, border: BorderId) -> BorderId? {
  proved require @is_sound() and @is_incoming(border, slot)
  claim @is_incoming(result, slot)
  claim every id: BorderId {
    @comes_in_before(id, result, slot) == (id == border or @comes_in_before(id, border, slot))
  }

  Node { from_open, from_waiting, .. } = @nodes[slot]
  if @nodes[@borders[border].source].state != :open {
    return @by_target.after(from_waiting, border)
  }

  @by_target.after(from_open, border) else from_waiting.first
}
