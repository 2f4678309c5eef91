// A freed region or border leaves its small lists for the next one, which saves most of the cost of
// a short-lived region. Large lists go back to the allocator, so little memory is ever held idle.

const max_kept_size = 64

pub fn clear<Item: Owned>(edit items: List<Item>) {
  if items.size <= max_kept_size { items.clear() } else { items = [] }
}

// `clear` can only see a list's size, so one that shrinks has to give its memory back on the way.
pub fn swap_remove<Item: Owned>(edit items: List<Item>, at: Int) -> ignorable Item {
  removed = items.swap_remove(at)
  if items.size == max_kept_size { items.shrink_to_fit() }
  removed
}
