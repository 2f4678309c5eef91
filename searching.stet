// The search that gives a keeper to every loose region that can have one. Those that are still
// loose afterward are freed, so proofs/keepers.stet shows that it misses none.

part of graph

// How many borders into a loose region are checked for an anchored source before the forest is
// asked.
const glance_size = 4

// Finds a keeper for each loose region that anything but loose ones leads to.
inline fn Graph.search(edit self) {
  proved require @is_wired() and @loose_regions_are_listed() and @work.is_empty()
  claim @is_ready_to_search(old self) and @work.is_empty()
  claim @has_finished_search()

  @hints.start_search()
  @reach_from_newest_anchor()
  @find_keepers()
  if @hints.is_search_long() { @learn_from_search() }
  @hints.end_search()
}

// Counts a long search toward the next survey, and makes that survey if it's due. A search that
// only saved regions that were new to waiting doesn't count, since it won't be repeated.
inline fn Graph.learn_from_search(edit self) {
  proved require @is_wired() and @loose_regions_are_listed() and @work.is_empty()
  proved require @has_finished_search()
  claim @is_ready_to_search(old self) and @work.is_empty() and @has_finished_search()

  saved = @loose.filter(slot => {
    not @is_loose(slot) and not @hints.was_closed_since_last_search(slot)
  })

  if saved.is_empty() { return }
  @hints.charge_search()
  if not @hints.is_survey_due() { return }

  // The region is drawn by lot, so that no kind of search can take every survey.
  @survey(@hints.draw(saved))
  @find_keepers()
}

// A loose region that finds no keeper lets go of those that it keeps, and they look in their turn.
// Once one of them is safe, it may save those that looked before it, and so stop the rest from
// being let go. They only look again each time that the search has doubled, to keep that cheap.
fn Graph.find_keepers(edit self) {
  proved require @is_wired() and @loose_regions_are_listed() and @work.is_empty()
  claim @is_ready_to_search(old self) and @work.is_empty()
  claim @has_finished_search()

  var looked = 0, second_look_at = 2, any_is_safe = false
  while looked < @loose.size {
    invariant 0 <= looked <= @loose.size and @has_let_go_up_to(looked)
    invariant any_is_safe or @has_found_all_keepers_up_to(looked)
    invariant if any_is_safe and looked == @loose.size {
      every slot: Slot { @is_stranded_if_loose(slot) }
    }

    slot = @loose[looked]
    if @look_at(slot, proof_only(looked)) { any_is_safe = true }
    looked += 1
    if any_is_safe and (looked >= second_look_at or looked == @loose.size) {
      (second_look_at, any_is_safe) = (2 * looked, @look_again(looked))
    }
  }

  proof nothing_left_to_let_go(self)
}

// Returns whether any region was found to be safe.
inline fn Graph.look_at(edit self, slot: Slot, position: ProofOnly<Int>) -> Bool {
  proved require @is_wired() and @loose_regions_are_listed() and @has_let_go_up_to(position)
  proved require 0 <= position < @loose.size and @loose[position] == slot
  claim @is_ready_to_search(old self) and @has_let_go_up_to(position + 1)
  claim @loose.size >= old @loose.size
  claim if not result and (old self).has_found_all_keepers_up_to(position) {
    @has_found_all_keepers_up_to(position + 1)
  }

  @is_loose(slot) and (@find_keeper(slot) or @let_go(slot))
}

// Gives the first regions in the loose list another look, and returns whether any was saved.
inline fn Graph.look_again(edit self, count: Int) -> Bool {
  proved require @is_wired() and @loose_regions_are_listed() and @work.is_empty()
  proved require 0 <= count <= @loose.size and @has_let_go_up_to(count)
  claim @is_ready_to_search(old self) and @work.is_empty() and @has_let_go_up_to(count)
  claim @loose == old @loose
  claim result or @has_found_all_keepers_up_to(count)
  claim if count == @loose.size {
    every slot: Slot { @is_stranded_if_loose(slot) }
  }

  var any_is_saved = false
  for i in 0..count {
    // A second look only saves regions, so none has to be let go again.
    invariant @is_ready_to_search(old self) and @work.is_empty() and @has_let_go_up_to(count)

    // Until one is saved nothing changes, so what each look found is still true.
    invariant any_is_saved or every j in 0..i {
      if @has_come_loose(@loose[j]) { @has_no_safe_source(@loose[j]) }
    }

    invariant if count == @loose.size {
      every j in 0..i { @is_stranded_if_loose(@loose[j]) }
    }

    proof if count == @loose.size { nothing_left_to_let_go(self) }
    if @adopt(@loose[i]) { any_is_saved = true }
  }

  any_is_saved
}

// Gives a loose region a keeper that leads back to an anchor, if it has such a border. One from a
// region that's kept by way of this one, or of any other loose one, won't do.
fn Graph.find_keeper(edit self, slot: Slot) -> Bool {
  proved require @is_wired() and @has_come_loose(slot)
  claim if result { @has_saved(old self, slot) }
  claim if not result {
    @is_wired() and @same_keepers(old self) and @has_no_safe_source(slot)
  }

  if @border_from_anchored(slot) is some(border) {
    @keep_by_anchored(border)
    return true
  }

  // The newest border is the likeliest, since a program links a region before it unlinks it.
  ring = @nodes[slot].from_waiting
  var upcoming = @by_target.last(ring)
  spec var position = @by_target.size_of(:from_waiting(slot)) - 1
  while upcoming is some(border) {
    invariant @is_wired() and @same_keepers(old self)
    invariant @by_target.is_at(upcoming, :from_waiting(slot), position)
    invariant position < @by_target.size_of(:from_waiting(slot))
    invariant every id: BorderId {
      if @by_target.owner_of(id) == :from_waiting(slot) and @by_target.position(id) > position {
        not @is_safe(@ends_of(id).source)
      }
    }

    @hints.add_steps(1)
    if @leads_back_to_anchor(@borders[border].source) {
      @resume_search_at(border)
      @keep_by(border)
      return true
    }

    upcoming = @by_target.before(ring, border)
    spec position -= 1
  }

  false
}

// Glances at the last few borders into a region, for one from an anchored region. That may be a
// child, whose border needn't have any links.
inline fn Graph.border_from_anchored(self, slot: Slot) -> BorderId? {
  proved require @is_wired()
  claim if result is some(id) {
    @border(id)?.target == slot and @has_anchor(@ends_of(id).source)
  }

  ring = @nodes[slot].from_waiting
  var border = try @by_target.last(ring)
  for _ in 0..glance_size {
    invariant @by_target.owner_of(border) == :from_waiting(slot)

    if @is_anchored(@borders[border].source) { return border }
    border = try @by_target.before(ring, border)
  }

  none
}

// Has the next search of a region's incoming borders start at this border, and come last to those
// that this search found no use for.
inline fn Graph.resume_search_at(edit self, border: BorderId) {
  proved require @is_wired() and @side_of(border) is some(:from_waiting(_))
  claim @is_wired() and @same_but_keepers(old self)
  claim every slot: Slot { @node(slot).keeper == (old self).node(slot).keeper }

  slot = @borders[border].target
  @by_target.turn_to(edit @nodes[slot].from_waiting, border, proof_only(:from_waiting(slot)))
}

// Stops a region from keeping others, and returns whether any of them has an anchor instead.
fn Graph.let_go(edit self, slot: Slot) -> Bool {
  proved require @is_wired()
  claim @is_wired() and @same_but_keepers(old self) and @has_noted_loose_since(old self)
  claim every other: Slot {
    was = (old self).kept_from(other)
    @kept_from(other) == if was == slot { none } else { was }
  }

  claim result or every other: Slot {
    if @is_safe(other) { (old self).is_safe(other) }
  }

  var any_is_anchored = false, upcoming = @nodes[slot].outgoing.first
  spec var position = 0
  while upcoming is some(border) {
    invariant @is_wired() and @same_but_keepers(old self) and @has_noted_loose_since(old self)
    invariant position >= 0 and @by_source.is_at(upcoming, slot, position)
    invariant every other: Slot {
      was = (old self).node(other).keeper
      is_dropped =
        was is some(id) and @by_source.owner_of(id) == slot and @by_source.position(id) < position
      @node(other).keeper == if is_dropped { none } else { was }
    }

    invariant any_is_anchored or every other: Slot {
      if @is_safe(other) { (old self).is_safe(other) }
    }

    @hints.add_steps(1)
    if @stop_keeping(border) { any_is_anchored = true }
    upcoming = @next_outgoing(slot, border)
    spec position += 1
  }

  any_is_anchored
}

// If a region that found no keeper at first has one now, it keeps each loose one that it leads to.
fn Graph.adopt(edit self, slot: Slot) -> Bool {
  proved require @is_wired() and @work.is_empty()
  claim @has_only_saved_since(old self) and @work.is_empty()
  claim if @has_come_loose(slot) { not result and @has_no_safe_source(slot) }
  claim if not result { @same_keepers(old self) }
  claim every id: BorderId { not @has_missed(old self, id) }

  if not @is_loose(slot) or not @find_keeper(slot) { return false }
  @work.push(slot)
  while @work.pop() is some(source) {
    invariant @has_only_saved_since(old self) and not @has_come_loose(slot)
    invariant every saved in @work { @is_safe(saved) }
    invariant every id: BorderId {
      if @has_missed(old self, id) { @work.has(@ends_of(id).source) }
    }

    @adopt_targets(source)
  }

  true
}

// Has a safe region keep each loose one that it points at, and adds those to the work list.
inline fn Graph.adopt_targets(edit self, source: Slot) {
  proved require @is_wired() and @is_safe(source)
  claim @has_adopted_since(old self)
  claim every id: BorderId {
    if @by_source.owner_of(id) == source { not @has_come_loose(@ends_of(id).target) }
  }

  var upcoming = @nodes[source].outgoing.first
  spec var position = 0
  while upcoming is some(border) {
    invariant @has_adopted_since(old self)
    invariant position >= 0 and @by_source.is_at(upcoming, source, position)
    invariant every id: BorderId {
      if @by_source.owner_of(id) == source and @by_source.position(id) < position {
        not @has_come_loose(@ends_of(id).target)
      }
    }

    target = @borders[border].target
    if @is_loose(target) {
      @keep_by(border)
      @work.push(target)
    }

    upcoming = @next_outgoing(source, border)
    spec position += 1
  }
}
