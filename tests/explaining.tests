import regions { Problem, RegionHeap, Tally, Visit }

test "a visit names its link, even among objects that have none" {
  var heap = RegionHeap<Text>.new()
  host = heap.allocate(heap.open(heap.root()), "host")
  objects = [0, 2, 0, 0, 3, 0].map(links => heap.allocate(heap.root(), "visitor", links))
  (visitor, link) = each((objects[1], 0), (objects[1], 1), (objects[4], 0), (objects[4], 2))
  heap.link(visitor, link, host)
  expect heap.visits(host.region) == [Visit { from: :link(visitor, link), to: host }]
}

test "a waiting region is traced back to the variable that keeps it" {
  var heap = RegionHeap<Text>.new()
  first = heap.allocate(heap.open(heap.root()), "first", links: 1)
  parent = heap.open(heap.root())
  heap.link(first, 0, heap.allocate(heap.open(parent), "second"))
  _ = heap.hold(first)
  expect heap.why_waiting(parent).is_empty()
  _ = heap.close_together([first.region, parent])
  expect heap.why_waiting(parent).map(visit => "{visit}") == [
    "variable 0 points at object 0 of region 2",
    "link 0 of object 0 of region 2 points at object 0 of region 4",
  ]
}

test "each problem is put into words" {
  var heap = RegionHeap<Text>.new()
  _ = heap.close(heap.open(heap.root()))
  region = heap.open(heap.root())
  object = heap.allocate(heap.root(), "a")
  problems: List<Problem> = [
    :region_gone(region),
    :object_gone(object),
    :variable_gone(heap.hold(object)),
    :no_such_link(object, 7),
    :region_waiting(region),
    :region_full(region),
    :root_stays_open,
  ]

  expect problems.map(problem => "{problem}") == [
    "region 2.1 has been freed",
    "object 0 of the root has been freed, copied out or moved by compacting",
    "variable 0 has been released",
    "object 0 of the root has no link 7",
    "region 2.1 is waiting to be freed, so nothing can be added to it",
    "region 2.1 can't hold more than 4294967295 objects or links",
    "the root can't be closed",
  ]
}

test "an old Ref says that compacting may have moved its object" {
  var heap = RegionHeap<Text>.new()
  object = heap.allocate(heap.open(heap.root()), "kept")
  variable = heap.hold(object)
  expect heap.compact(object.region, budget: 1) == :compacted(Tally { kept: 1, dropped: 0 })
  expect heap.get(heap.target(variable)) == "kept"
  expect heap.link_count(object) fails :object_gone(_)
  expect "{Problem.object_gone(object)}"
    == "object 0 of region 2 has been freed, copied out or moved by compacting"
}

// Each of the ways in which a Ref stops finding its object, and the words that have to own up to
// it.
table Fate      | words: Str {
  freed_at_once | "freed"
  freed_later   | "freed"
  dropped       | "freed"
  copied        | "copied out"
  kept          | "moved by compacting"
}

test "the problem with an old Ref names what became of its object" {
  var heap = RegionHeap<Text>.new()
  fate = each(Fate.all)
  object = heap.allocate(heap.open(heap.root()), "a")
  variable = heap.hold(object)
  if fate == :freed_later { expect heap.close(object.region) is :waiting(_) }
  if fate is :freed_at_once | :freed_later | :dropped { heap.release(variable) }
  match fate {
    :freed_at_once => expect heap.close(object.region) == :freed
    :freed_later => {}
    :copied => expect heap.close(object.region, budget: 1) == :copied(1)
    :dropped | :kept => expect heap.compact(object.region, budget: 1) is :compacted(_)
  }

  _ = heap.link_count(object) catch problem {
    expect problem == :object_gone(object) and "{problem}".contains(fate.words)
    return
  }

  panic("the old Ref still works")
}
