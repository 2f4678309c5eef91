// Guesses how large a region will be from those before it, so that its lists are allocated once.
// A wrong guess changes no answer.

import ./arena { Arena, Extent, large_size }

// How many closed large regions are remembered.
const max_remembered = 4

pub type Forecast {
  // The region that last got its first object, until its guess has been reviewed.
  pub readonly latest: u32? = none,
  guess: Extent = Extent {},
  closed_large: List<Extent> = [],
}

pub fn Forecast.new() -> Forecast { Forecast {} }

// Takes the extent that the latest region has reached as the guess for the next. If its own guess
// was far too high, that's taken back, so no more than one small region is ever oversized.
pub inline fn Forecast.review<T: Owned>(edit self, edit arenas: [Arena<T>]) {
  edit arena = arenas[@latest.take() else return]
  extent = arena.extent()
  if @guess.objects > 2 * extent.objects or @guess.cells > 2 * extent.cells { arena.trim() }
  is_small = extent.objects < large_size and extent.cells < 4 * large_size
  @guess = if is_small { extent } else { Extent {} }
}

pub inline fn Forecast.note_closed<T: Owned>(edit self, arena: Arena<T>) {
  if arena.values.size <= large_size { return }
  if @closed_large.size == max_remembered { @closed_large.remove(0) }
  @closed_large.push(arena.extent())
}

// Returns what to reserve for a region that has some objects and is getting another. That's nothing
// unless it's new or is becoming large.
pub inline fn Forecast.guess_for(edit self, slot: u32, objects: Size) -> Extent {
  if objects == large_size { return @guess_large() else Extent {} }
  if objects > 0 { return Extent {} }
  @latest = slot
  @guess
}

// Each large region that closed is good for one guess, so what's reserved stays within a few times
// what was in use before.
fn Forecast.guess_large(edit self) -> Extent? {
  objects = try @closed_large.map(extent => extent.objects).max()
  cells = try @closed_large.map(extent => extent.cells).max()
  @closed_large.remove(0)
  Extent { objects: objects + objects / 16, cells: cells + cells / 16 }
}
