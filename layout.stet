// Where each of a region's objects has its links, which are a row of cells that follows the last
// object's. Neighboring objects usually have as many links as each other, and then a product finds
// the row. That covers a region's first and last runs of such objects, and a table covers the rest.

pub data Row { start: u64, size: u32 }

// The objects from `first_object` on, which each have `width` links.
pub data Run { first_object: u32 = 0, first_cell: u32 = 0, width: u32 = 0 }

pub type Layout {
  // How many links every object has, or 0 if they differ.
  only_width: u32 = 0,
  pub readonly tail: Run = Run {},
  // The first run is the tail until there's a second.
  head_size: u32 = 0,
  head_width: u32 = 0,
  // The start of each row between the head and the tail, and then the tail's, if there are any.
  starts: List<u32> = [],
}
  claim @is_sound()

pub fn Layout.new() -> Layout {
  claim result.tail == Run {}

  Layout {}
}

pub inline fn Run.start_of(self, object: u32) -> u64 {
  require object >= @first_object

  u64(object - @first_object) * @width + @first_cell
}

pub inline fn Layout.row(self, object: u32) -> Row {
  claim result.start == @start_of(object) and result.size == @width_of(object)

  if @only_width != 0 {
    return Row { start: u64(object) * @only_width, size: @only_width }
  }

  if object >= @tail.first_object {
    return Row { start: @tail.start_of(object), size: @tail.width }
  }

  if object < @head_size {
    return Row { start: u64(object) * @head_width, size: @head_width }
  }

  at = Int(object - @head_size)
  Row { start: @starts[at], size: @starts[at + 1] - @starts[at] }
}

// Returns the cell of an object's link, or none if it has no such link.
pub inline fn Layout.cell_of(self, object: u32, link: Int) -> u64? {
  claim (result is not none) == (0 <= link < @width_of(object))
  claim if result is some(cell) { cell == @start_of(object) + link }

  if link < 0 { return none }
  if link < @only_width { return u64(object) * @only_width + u64(link) }
  row = @row(object)
  if link < row.size { row.start + u64(link) } else { none }
}

// Does the same in less code, but returns none for an object that isn't in the tail.
pub inline fn Layout.tail_cell_of(self, object: u32, link: Int) -> u64? {
  claim if result is some(cell) {
    0 <= link < @width_of(object) and cell == @start_of(object) + link
  }

  if link < 0 { return none }
  if link < @only_width { return u64(object) * @only_width + u64(link) }
  if @only_width != 0 or object < @tail.first_object or link >= @tail.width { return none }
  @tail.start_of(object) + u64(link)
}

// Says that link counts are changing too often for runs to help.
pub inline fn Layout.is_choppy(self, objects: Size) -> Bool {
  objects == Int(@tail.first_object) + 1 and not @starts.is_empty()
}

// Starts a new tail at the region's next object.
pub inline fn Layout.start_run(edit self, object: u32, links: u32) {
  claim @has_new_tail(old self, object, links)

  if @tail.first_object == 0 {
    (@head_size, @head_width) = (object, @tail.width)
  } else {
    if @starts.is_empty() { @starts.push(@tail.first_cell) }
    for each in @tail.first_object..object { @starts.push(u32(@tail.start_of(each + 1))) }
  }

  @only_width = if object == 0 { links } else { 0 }
  @tail = Run { first_object: object, first_cell: u32(@tail.start_of(object)), width: links }
}

// Starts a new tail in a layout that's choppy, even if the link count is the same.
internal inline fn Layout.chop(edit self, links: u32) {
  proved require @is_choppy(Int(@tail.first_object) + 1)
  claim @has_new_tail(old self, old @tail.first_object + 1, links)

  first_cell = @tail.first_cell + @tail.width
  @starts.push(first_cell)
  @tail = Run { first_object: @tail.first_object + 1, first_cell, width: links }
}

// Returns the object whose row has a cell.
pub fn Layout.owner_of(self, cell: u32) -> u32 {
  claim @start_of(result) <= cell < @start_of(result + 1)

  if cell >= @tail.first_cell {
    return @tail.first_object + (cell - @tail.first_cell) / @tail.width
  }

  if cell < Int(@head_size) * @head_width { return cell / @head_width }
  @head_size + u32(@starts.partition_point(start => start <= cell) - 1)
}

// Claims are written in these terms, which are never compiled. The tail goes on for ever.

pub spec fn Layout.start_of(self, object: Int) -> Int {
  opaque

  claim if object >= @tail.first_object {
    result == @tail.first_cell + (object - @tail.first_object) * @tail.width
  }

  if object >= @tail.first_object {
    return @tail.first_cell + (object - @tail.first_object) * @tail.width
  }

  if object < @head_size { object * @head_width } else { @starts.get(object - @head_size) else 0 }
}

pub spec fn Layout.width_of(self, object: Int) -> Int { @start_of(object + 1) - @start_of(object) }

// The objects before the new tail have their rows where they were.
pub spec fn Layout.has_new_tail(self, before: Layout, first: Int, width: Int) -> Bool {
  @tail.first_object == first
    and @tail.width == width
    and every object in 0..=first { @start_of(object) == before.start_of(object) }
}

// Rows don't overlap.
pub proof fn rows_are_in_order(layout: Layout, a: Int, b: Int) {
  require 0 <= a <= b
  claim 0 <= layout.start_of(a) <= layout.start_of(b)
  claim if a == 0 { layout.start_of(a) == 0 }
}

spec fn Layout.is_sound(self) -> Bool {
  opaque

  head_end = Int(@head_size) * @head_width
  joins_up = if @starts.is_empty() {
    @tail.first_object == @head_size and @tail.first_cell == head_end
  } else {
    @tail.first_object == @head_size + @starts.size - 1
      and @tail.first_object > 0
      and @starts[0] == head_end
      and @starts[@starts.size - 1] == @tail.first_cell
  }

  joins_up
    and @only_width == (if @tail.first_object == 0 { @tail.width } else { 0 })
    and every j in 0..@starts.size {
      every i in 0..j { @starts[i] <= @starts[j] }
    }
}

// Returns which of the first objects has a cell in its row.
pub spec fn Layout.owner_among(self, count: Int, cell: Int) -> Int {
  opaque

  decreases count
  claim if count >= 0 and @start_of(0) <= cell < @start_of(count) {
    0 <= result < count and @start_of(result) <= cell < @start_of(result + 1)
  }

  if count <= 0 or @start_of(count - 1) <= cell { count - 1 } else { @owner_among(count - 1, cell) }
}
