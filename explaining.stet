// Says who visits a region, and puts handles and failures into words.

part of regions

// A variable, or an object and the number of one of its links.
pub type Visitor = variable(Variable) | link(Ref, Int)

// A variable or a link that points into a region from outside.
pub data Visit { from: Visitor, to: Ref }

// Counts the variables and outside links that point into a region, or into one that's nested in it.
pub fn RegionHeap.visit_count(self, region: Region) -> Size fails Problem {
  @core.graph.arrival_count(@core.entrances_to_family(region))
}

// Lists the visits that `visit_count` counts, in no particular order.
pub fn RegionHeap.visits(self, region: Region) -> List<Visit> fails Problem {
  claim succeeds == (@state_of(region) != :freed)
  claim if succeeds {
    every visit in result { @is_true(visit) }
  }

  @core.visits_of(@core.graph.arrivals(@core.entrances_to_family(region)))
}

// Returns a chain of visits that keeps a waiting region from being freed. It starts at a variable
// or in an open region, and each visit points into the next one's region or one nested in it. There
// may be other chains too. It's empty if the region is open.
pub fn RegionHeap.why_waiting(self, region: Region) -> List<Visit> fails Problem {
  claim succeeds == (@state_of(region) != :freed)
  claim if succeeds {
    every visit in result { @is_true(visit) }
  }

  chain = @core.graph.kept_by(@core.slot_of(region))
  @core.visits_of(chain.map(entrance => @core.graph.first_arrival(entrance)))
}

// A region's family is itself and all that are nested in it.
fn Core.entrances_to_family(self, region: Region) -> List<Entrance> fails Problem {
  proved require @is_sound()
  claim succeeds == @is_live(region)

  slot = @slot_of(region)
  if slot == root_slot { return @graph.entrances_to_root_family() }
  var group = Group.new()
  @graph.add_family(edit group, slot)
  @graph.entrances_to_group(group)
}

fn Core.visits_of(self, arrivals: [Arrival]) -> List<Visit> {
  proved require @is_sound() and every arrival in arrivals { @graph.is_real(arrival) }
  claim every visit in result { @is_true(visit) }

  arrivals.map(arrival => @visit_of(arrival))
}

fn Core.visit_of(self, arrival: Arrival) -> Visit {
  proved require @is_sound()
    and (@graph.is_real(arrival) or @target_from(arrival.from) == arrival.to)
  claim @is_true(result) and @arrival_of(result) == arrival

  proof links_lead_to_objects(self)
  from: Visitor = match arrival.from {
    :variable(number) => :variable(@variable_at(number))
    :cell(slot, cell) => {
      (index, link) = @arenas[slot].owner_of(cell)
      proof if index >= @count_in(slot) {
        rows_are_in_order(@arenas[slot].layout, @count_in(slot), index)
      }

      :link(@ref_at(Place { slot, index }), link)
    }
  }

  Visit { from, to: @ref_at(arrival.to) }
}

// A place that's been reused also shows its generation, so no two handles are shown alike.
fn label(place: u32, generation: u32) -> Text {
  if generation == 0 { "{place}" } else { "{place}.{generation}" }
}

pub Region is Shown {
  fn text(self) -> Text {
    if @slot == root_slot { "the root" } else { "region {label(@slot, @generation)}" }
  }
}

pub Ref is Shown {
  fn text(self) -> Text { "object {@serial} of {@region}" }
}

pub Variable is Shown {
  fn text(self) -> Text { "variable {label(@number, @generation)}" }
}

pub Visit is Shown {
  fn text(self) -> Text {
    match @from {
      :variable(variable) => "{variable} points at {@to}"
      :link(object, link) => "link {link} of {object} points at {@to}"
    }
  }
}

pub Refusal is Shown {
  fn text(self) -> Text {
    why = match @reason {
      :over_budget(budget) =>
        "more than the budget of {budget.with_noun("object", "objects")} is reached"
      :parent_full(parent) => "{parent} has no room for what is reached"
    }

    "waiting for {@visit_count.with_noun("visit", "visits")}, since {why}: {@visit}"
  }
}

pub Overrun is Shown {
  fn text(self) -> Text {
    objects = @budget.with_noun("object", "objects")
    "not compacted, since more than the budget of {objects} is in use: {@visit}"
  }
}

pub Problem is Shown {
  fn text(self) -> Text {
    match self {
      :region_gone(region) => "{region} has been freed"
      :object_gone(object) => "{object} has been freed, copied out or moved by compacting"
      :variable_gone(variable) => "{variable} has been released"
      :no_such_link(object, link) => "{object} has no link {link}"
      :region_waiting(region) => "{region} is waiting to be freed, so nothing can be added to it"
      :region_full(region) => "{region} can't hold more than {arena.max_size} objects or links"
      :root_stays_open => "the root can't be closed"
      :destination_closing(region) => "{region} would be closed too, so it can't take the copies"
    }
  }
}
