test "an object keeps its value, which can be changed in place" {
  var heap = RegionHeap<Text>.new()
  object = heap.allocate("draft")
  if edit heap.get(object) is some(value) { value.add(" two") }
  expect heap.get(object) == "draft two"
}

test "each link starts empty, and is set and cleared on its own" {
  var heap = RegionHeap<Text>.new()
  a = heap.allocate("a", links: 2)
  b = heap.allocate("b", links: 1)
  heap.link(a, 1, b)
  expect heap.link_count(a) == 2
  expect heap.follow(a, 0) is none and heap.follow(a, 1) == b and heap.follow(b, 0) is none
  heap.unlink(a, 1)
  expect heap.follow(a, 1) is none
}

test "a link that an object doesn't have is refused" {
  var heap = RegionHeap<Text>.new()
  a = heap.allocate("a", links: 2)
  _ = heap.allocate("b", links: 2)
  link = each(-1, 2, Int.min_value(), Int.max_value())
  expect heap.follow(a, link) fails :no_such_link(_, _)
  expect heap.link(a, link, a) fails :no_such_link(_, _)
  expect heap.unlink(a, link) fails :no_such_link(_, _)
}

test "more links than a region can number are refused" {
  var heap = RegionHeap<Text>.new()
  expect heap.allocate("huge", links: 1 << 32) fails :region_full
}
