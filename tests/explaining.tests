import regions { Problem, RegionHeap, Tally, Visit }

test "a visit names its link, even among objects that have none" {
  var heap = RegionHeap<Text>.new()
  host = heap.allocate(heap.open(heap.root()), "host")
  objects = [0, 2, 0, 0, 3, 0].map(links => heap.allocate(heap.root(), "visitor", links))
  (visitor, link) = each((objects[1], 0), (objects[1], 1), (objects[4], 0), (objects[4], 2))
  heap.link(visitor, link, host)
  expect heap.visits(host.region) == [Visit { from: :link(visitor, link), to: host }]
}

test "a waiting region is traced back to the variable that keeps it" {
  var heap = RegionHeap<Text>.new()
  first = heap.allocate(heap.open(heap.root()), "first", links: 1)
  parent = heap.open(heap.root())
  heap.link(first, 0, heap.allocate(heap.open(parent), "second"))
  _ = heap.hold(first)
  expect heap.why_waiting(parent).is_empty()
  _ = heap.close_together([first.region, parent])
  expect heap.why_waiting(parent).map(visit => "{visit}") == [
    "variable 0 points at object 0 of region 2",
    "link 0 of object 0 of region 2 points at object 0 of region 4",
  ]
}

test "a chain of visits grows when the region that was keeping it is closed too" {
  var heap = RegionHeap<Text>.new()
  holder = heap.allocate(heap.root(), "holder", links: 1)
  a = heap.allocate(heap.open(heap.root()), "a", links: 1)
  b = heap.allocate(heap.open(heap.root()), "b")
  heap.link(holder, 0, a)
  heap.link(a, 0, b)
  :waiting(refusal) = heap.close(b.region) else panic("it should wait")
  expect "{refusal}"
    == "waiting for 1 visit, since more than the budget of 0 objects is reached: "
      + "link 0 of object 0 of region 2 points at object 0 of region 3"

  expect heap.close(a.region) is :waiting(_)
  expect heap.why_waiting(b.region).map(visit => "{visit}") == [
    "link 0 of object 0 of the root points at object 0 of region 2",
    "link 0 of object 0 of region 2 points at object 0 of region 3",
  ]

  heap.unlink(holder, 0)
  expect heap.state(a.region) == :freed and heap.state(b.region) == :freed
}

test "each question about a freed region fails, though another has taken its place" {
  var heap = RegionHeap<Text>.new()
  gone = heap.open(heap.root())
  expect heap.close(gone) == :freed
  _ = heap.allocate(heap.open(heap.root()), "successor")
  expect "{Problem.region_gone(gone)}" == "region 2 has been freed"
  expect heap.parent(gone) fails :region_gone(named) and named == gone
  expect heap.objects(gone) fails :region_gone(named) and named == gone
  expect heap.visit_count(gone) fails :region_gone(named) and named == gone
  expect heap.visits(gone) fails :region_gone(named) and named == gone
  expect heap.why_waiting(gone) fails :region_gone(named) and named == gone
}

test "each problem is put into words" {
  var heap = RegionHeap<Text>.new()
  _ = heap.close(heap.open(heap.root()))
  region = heap.open(heap.root())
  object = heap.allocate(heap.root(), "a")
  problems: List<Problem> = [
    :region_gone(region),
    :object_gone(object),
    :variable_gone(heap.hold(object)),
    :no_such_link(object, 7),
    :region_waiting(region),
    :region_full(region),
    :root_stays_open,
    :destination_closing(region),
  ]

  expect problems.map(problem => "{problem}") == [
    "region 2.1 has been freed",
    "object 0 of the root has been freed, copied out or moved by compacting",
    "variable 0 has been released",
    "object 0 of the root has no link 7",
    "region 2.1 is waiting to be freed, so nothing can be added to it",
    "region 2.1 can't hold more than 4294967295 objects or links",
    "the root can't be closed",
    "region 2.1 would be closed too, so it can't take the copies",
  ]
}

test "an old Ref says that compacting may have moved its object" {
  var heap = RegionHeap<Text>.new()
  object = heap.allocate(heap.open(heap.root()), "kept")
  variable = heap.hold(object)
  expect heap.compact(object.region, budget: 1) == :compacted(Tally { kept: 1, dropped: 0 })
  expect heap.get(heap.target(variable)) == "kept"
  expect heap.link_count(object) fails :object_gone(_)
  expect "{Problem.object_gone(object)}"
    == "object 0 of region 2 has been freed, copied out or moved by compacting"
}

// Each of the ways in which a Ref stops finding its object, and the words that have to own up to
// it.
table Fate      | words: Str {
  freed_at_once | "freed"
  freed_later   | "freed"
  dropped       | "freed"
  copied        | "copied out"
  kept          | "moved by compacting"
}

test "the problem with an old Ref names what became of its object" {
  var heap = RegionHeap<Text>.new()
  fate = each(Fate.all)
  object = heap.allocate(heap.open(heap.root()), "a")
  variable = heap.hold(object)
  if fate == :freed_later { expect heap.close(object.region) is :waiting(_) }
  if fate is :freed_at_once | :freed_later | :dropped { heap.release(variable) }
  match fate {
    :freed_at_once => expect heap.close(object.region) == :freed
    :freed_later => {}
    :copied => expect heap.close(object.region, budget: 1) == :copied(1)
    :dropped | :kept => expect heap.compact(object.region, budget: 1) is :compacted(_)
  }

  _ = heap.link_count(object) catch problem {
    expect problem == :object_gone(object) and "{problem}".contains(fate.words)
    return
  }

  panic("the old Ref still works")
}
