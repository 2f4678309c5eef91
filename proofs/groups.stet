// The terms of the claims about groups and their visits.

part of graph

pub spec fn Group.contains(self, slot: Slot) -> Bool { @members.keys.has(slot) }

pub spec fn Graph.is_alive(self, group: Group) -> Bool {
  every key in group.members.keys {
    root_slot < key <= u32.max_value() and @state_of(u32(key)) != :freed
  }
}

pub spec fn Graph.is_waiting(self, group: Group) -> Bool {
  every slot: Slot {
    if group.contains(slot) { @state_of(slot) == :waiting }
  }
}

// Each region that's nested in a member is a member too.
pub spec fn Graph.is_family(self, group: Group) -> Bool {
  @is_alive(group) and every slot: Slot {
    if @state_of(slot) != :freed and group.contains(@parent_of(slot)) { group.contains(slot) }
  }
}

pub spec fn Graph.is_outside(self, group: Group, slot: Slot) -> Bool {
  @state_of(slot) != :freed and not group.contains(slot)
}

spec fn Graph.has_gained_children(self, before: Group, group: Group, parent: Slot) -> Bool {
  before.members.keys.is_prefix_of(group.members.keys)
    and every at in before.members.keys.size..group.members.keys.size {
      key = group.members.keys[at]
      root_slot < key <= u32.max_value()
        and @state_of(u32(key)) != :freed
        and @parent_of(u32(key)) == parent
        and (@state_of(parent) == :open or @state_of(u32(key)) == :waiting)
    }
}

spec fn Graph.is_incoming(self, border: BorderId?, slot: Slot) -> Bool {
  if border is some(id) { @border(id)?.target == slot } else { true }
}

// Says that a walk over a region's incoming borders has passed this one.
spec fn Graph.comes_in_before(self, id: BorderId, upcoming: BorderId?, slot: Slot) -> Bool {
  @border(id)?.target == slot
    and if upcoming is some(next) {
      if @by_target.owner_of(id) == @by_target.owner_of(next) {
        @by_target.position(id) < @by_target.position(next)
      } else {
        @by_target.owner_of(id) == :from_open(slot)
      }
    } else {
      true
    }
}

// Returns the region that an entrance leads into.
pub spec fn Graph.host_of(self, entrance: Entrance) -> Slot {
  match entrance {
    :variables(slot) => slot
    :border(id) => @ends_of(id).target
  }
}

pub spec fn Graph.enters(self, entrance: Entrance, group: Group) -> Bool {
  group.contains(@host_of(entrance)) and match entrance {
    :variables(slot) => @node(slot).variables.first is not none
    :border(id) => @border(id) is some(border) and not group.contains(border.source)
  }
}

// Returns none if the entry isn't in use.
pub spec fn Graph.entrance_of(self, entry: Entry) -> Entrance? {
  match entry {
    :variable(variable) => @place_of(variable).map(place => Entrance.variables(place.slot))
    :spot(spot) => @crossings.record(spot).map(record => Entrance.border(record.border))
  }
}

pub spec fn Graph.arrival_in(self, entry: Entry) -> Arrival? {
  match entry {
    :variable(variable) => @place_of(variable).map(to => Arrival { from: :variable(variable), to })
    :spot(spot) =>
      @link_in(spot).map(link => Arrival { from: :cell(link.source, link.cell), to: link.target })
  }
}

pub spec fn Graph.is_real(self, arrival: Arrival) -> Bool {
  any entry: Entry { @arrival_in(entry) == arrival }
}

pub spec fn Graph.comes_by(self, arrival: Arrival, entrances: [Entrance]) -> Bool {
  any entry: Entry {
    @arrival_in(entry) == arrival and @entrance_of(entry) is some(way) and entrances.has(way)
  }
}

pub spec fn Graph.is_among(self, entry: Entry, arrivals: [Arrival]) -> Bool {
  @arrival_in(entry) is some(arrival) and arrivals.has(arrival)
}

// Says that a walk over an entrance's visits has passed this one.
pub spec fn Graph.enters_before(self, entry: Entry, upcoming: Entry?, entrance: Entrance) -> Bool {
  @entrance_of(entry) == entrance
    and if upcoming is some(next) { @index_of(entry) < @index_of(next) } else { true }
}

spec fn Graph.index_of(self, entry: Entry) -> Int {
  match entry {
    :variable(variable) => @by_place.position(variable)
    :spot(spot) => @crossings.index_of(spot)
  }
}

// An entry's entrance leads into a group just when its visit does.
pub proof fn entries_enter(graph: Graph, group: Group) {
  require graph.is_sound()
  claim every entry: Entry {
    match graph.entrance_of(entry) {
      some(way) => graph.arrival_in(entry) is some(Arrival { from, to })
        and graph.enters(way, group)
          == (group.contains(to.slot) and not (from is :cell(slot, _) and group.contains(slot)))
      none => graph.arrival_in(entry) is none
    }
  }
}

// Returns the parent of a group's member.
pub spec fn Graph.above(self, group: Group, at: Int) -> Slot {
  if group.members.keys.get(at) is some(key) and key <= u32.max_value() {
    @parent_of(u32(key))
  } else {
    root_slot
  }
}

pub spec fn Graph.follows_its_parent(self, group: Group, at: Int) -> Bool {
  any earlier in 0..min(at, group.members.keys.size) {
    group.members.keys[earlier] == @above(group, at)
  }
}

// A member's home is its parent, or its parent's home if that's a member too.
pub spec fn Graph.are_homes(self, group: Group, homes: [Slot]) -> Bool {
  homes.size == group.members.keys.size
    and every at, home in homes { home == group.home_of(homes, @above(group, at)) }
}

pub spec fn Group.home_of(self, homes: [Slot], slot: Slot) -> Slot {
  if @members.keys.find(slot) is some(at) and at < homes.size { homes[at] } else { slot }
}

spec fn Group.goes_to(self, homes: [Slot?], slot: Slot, home: Slot) -> Bool {
  if @members.keys.find(slot) is some(at) {
    at < homes.size and homes[at] == home
  } else {
    slot == home
  }
}

spec fn Graph.has_found_homes(self, group: Group, homes: [Slot?]) -> Bool {
  homes.size == group.members.keys.size and every at, found in homes {
    if found is some(home) {
      @is_outside(group, home) and group.goes_to(homes, @above(group, at), home)
    }
  }
}

// Each of these members is a child of the next.
spec fn Graph.is_climb(self, group: Group, climbed: [Int]) -> Bool {
  (every at in climbed { 0 <= at < group.members.keys.size }) and every step in 1..climbed.size {
    group.members.keys.find(@above(group, climbed[step - 1])) == climbed[step]
  }
}
