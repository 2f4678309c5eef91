// Guesses how large a region will be from those before it, so that its lists are allocated once, or
// handed on from the last one while they're still in the cache. A wrong guess changes no answer.

import ./arena { Arena, Extent, large_size }
import ./cells { Cells }

// How many closed large regions are remembered.
const max_remembered = 4

pub type Forecast<T: Owned> {
  // The region that last got its first object, until its guess has been reviewed.
  pub readonly latest: u32? = none,
  guess: Extent = Extent {},
  // A region whose lists suit the guess, and those lists once it's been freed.
  donor: u32? = none,
  spare_values: List<T> = [],
  spare_cells: Cells = Cells.new(),
  closed_large: List<Extent> = [],
  // The region that last got a large guess, until that's been reviewed or the region is freed.
  pub readonly latest_large: u32? = none,
  large_guess: Extent = Extent {},
}
  claim @spare_values.is_empty()

pub fn Forecast.new() -> Forecast<T> { Forecast {} }

// Takes the extent of the latest region's arena as the guess for the next region. If its own guess
// was far too high, that's taken back, so no more than one small region is ever oversized.
pub inline fn Forecast.review(edit self, edit arena: Arena<T>) {
  claim arena.is_no_readier_than(old arena)

  slot = @latest.take()
  extent = arena.extent()
  if is_far_too_high(@guess, extent) { arena.trim() }
  is_small = extent.objects < large_size and extent.cells < 4 * large_size
  is_filled = extent.objects >= @guess.objects and extent.cells >= @guess.cells
  @guess = if is_small { extent } else { Extent {} }
  @donor = if is_small and is_filled { slot } else { none }
}

// Takes back the latest large guess if it was far too high, so no more than one large region is
// ever oversized either.
pub fn Forecast.review_large(edit self, edit arena: Arena<T>) {
  claim arena.is_no_readier_than(old arena)

  @latest_large = none
  if is_far_too_high(@large_guess, arena.extent()) { arena.trim() }
}

inline fn is_far_too_high(guess: Extent, extent: Extent) -> Bool {
  guess.objects > 2 * extent.objects or guess.cells > 2 * extent.cells
}

// Takes what's worth keeping from an arena that's about to be freed.
pub inline fn Forecast.salvage(edit self, slot: u32, edit arena: Arena<T>) {
  claim arena.generation == old arena.generation

  if @latest_large == slot { @latest_large = none }
  if @donor != slot { return }
  @donor = none
  swap(edit @spare_values, edit arena.values)
  @spare_values.clear()
  @spare_cells.take_memory(edit arena.cells)
}

// A waiting region that takes copies may no longer be as small as it was when it was reviewed.
pub inline fn Forecast.note_copies_into(edit self, homes: [u32]) {
  if @donor is some(slot) and homes.has(slot) { @donor = none }
}

pub inline fn Forecast.note_closed(edit self, arena: Arena<T>) {
  if arena.values.size <= large_size { return }
  if @closed_large.size == max_remembered { @closed_large.remove(0) }
  @closed_large.push(arena.extent())
}

// Allocates for a region that's about to get an object, if it's new or is becoming large. Returns
// how many cells it's expected to need, or 0.
pub inline fn Forecast.provide(edit self, slot: u32, edit arena: Arena<T>) -> Size {
  claim arena.is_no_readier_than(old arena)

  if arena.values.size == large_size and @guess_large() is some(extent) {
    (@latest_large, @large_guess) = (slot, extent)
    arena.reserve(extent)
  }

  if not arena.values.is_empty() { return 0 }
  (@latest, @donor, arena.ready_for) = (slot, none, 0)
  arena.values = @spare_values.take()
  arena.cells.take_memory(edit @spare_cells)
  arena.reserve(@guess)
  @guess.cells
}

// Each large region that closed is good for one guess, so a rare huge one is soon forgotten.
fn Forecast.guess_large(edit self) -> Extent? {
  objects = try @closed_large.map(extent => extent.objects).max()
  cells = try @closed_large.map(extent => extent.cells).max()
  @closed_large.remove(0)
  Extent { objects: objects + objects / 16, cells: cells + cells / 16 }
}
