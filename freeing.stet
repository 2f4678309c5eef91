// Gives back the memory and the slots of regions that the graph has removed. Any call that takes
// away a link or a variable can free regions, and so can a close or a compaction.

part of regions

// Each call that may have removed a border ends with this.
inline fn Core.free_unreachable(edit self) {
  proved require @is_consistent()
  claim @has_settled_since(old self)

  if not @graph.is_settled() { @settle() }
}

fn Core.settle(edit self) {
  proved require @is_consistent()
  claim @has_settled_since(old self)
  claim never uses Cells.at

  @graph.settle()
  for done, slot in @graph.changed {
    invariant every vacant in @vacant_slots {
      (old @vacant_slots).has(vacant) or @graph.changed[..done].has(vacant)
    }

    invariant every at, each in @arenas {
      was = (old @arenas)[at]
      if @graph.changed[..done].has(at) {
        each.is_blank() and each.generation > was.generation
      } else {
        identical(each, was)
      }
    }

    vacate(edit @arenas[slot], slot, edit @forecast, edit @vacant_slots)
  }

  proof freeing_is_consistent(old self, self)
}

inline fn vacate<T: Owned>(
  edit arena: Arena<T>,
  slot: Slot,
  edit forecast: Forecast<T>,
  edit vacant_slots: List<Slot>,
) {
  claim arena.is_blank() and arena.generation > old arena.generation
  claim vacant_slots == old vacant_slots or vacant_slots == old vacant_slots + [slot]

  forecast.salvage(slot, edit arena)
  arena.free()
  if arena.generation < last_generation { vacant_slots.push(slot) }
}
