import regions { Problem, Ref, Region, Tally, Variable, Visit }
import ./helpers { Names, add, next }

// The connection and the cache are nested in the root, and the request in the connection.
type Server { heap: Names, connection: Region, cache: Region, request: Region }

fn Server.new() -> Server {
  var heap = Names.new()
  connection = heap.open(heap.root())
  Server { connection, cache: heap.open(heap.root()), request: heap.open(connection), heap }
}

// Adds a, b and c, where a and b link to each other and c links to a, and holds a.
fn add_result(edit heap: Names, region: Region) -> Variable {
  objects = ["a", "b", "c"].map(name => add(edit heap, region, name))
  for (from, to) in [(0, 1), (1, 0), (2, 0)] { heap.link(objects[from], 0, objects[to]) }
  heap.hold(objects[0])
}

fn expect_result_in(heap: Names, region: Region, variable: Variable) {
  a = heap.target(variable)
  b = next(heap, a)
  expect heap.get(a) == "a" and heap.get(b) == "b" and next(heap, b) == a
  expect a.region == region and b.region == region and heap.object_count(region) == 2
}

fn problem_closing(edit heap: Names, regions: [Region], destination: Region) -> Problem {
  outcome = heap.close_together(regions, budget: 2, destination) catch problem { return problem }
  panic("it should fail, but answered {outcome}")
}

test "copies go to the destination, and are then its own objects" {
  var Server { heap, connection, cache, request } = Server.new()
  variable = add_result(edit heap, request)
  expect heap.close(request, budget: 2, destination: cache) == :copied(2)
  expect heap.state(request) == :freed and heap.object_count(connection) == 0
  expect_result_in(heap, cache, variable)
  heap.release(variable)
  expect heap.compact(cache) is :compacted(tally) and tally.kept == 0 and tally.dropped == 2
}

test "a region that has to wait doesn't remember its destination" {
  var Server { heap, connection, cache, request } = Server.new()
  variable = add_result(edit heap, request)
  a = heap.target(variable)
  :waiting(refusal) =
    heap.close(request, budget: 1, destination: cache) else panic("it should wait")
  expect refusal.reason == :over_budget(1)
  expect refusal.visit == Visit { from: :variable(variable), to: a }
  expect heap.state(request) == :waiting and heap.object_count(cache) == 0

  destination = each(none, some(heap.root()))
  expect heap.close(request, budget: 2, destination) == :copied(2)
  expect_result_in(heap, destination else connection, variable)
  expect heap.object_count(cache) == 0
}

test "an edit to a waiting region's value outlasts a copy and a compaction" {
  var heap = Names.new()
  (cache, request) = (heap.open(heap.root()), heap.open(heap.root()))
  draft = add(edit heap, request, "draft")
  variable = heap.hold(draft)
  expect heap.close(request) is :waiting(_)
  if edit heap.get(draft) is some(text) { text.add(" two") }
  expect heap.close(request, budget: 1, destination: cache) == :copied(1)
  expect heap.compact(cache, budget: 1) == :compacted(Tally { kept: 1, dropped: 0 })
  expect heap.get(heap.target(variable)) == "draft two"
}

test "a link from the destination is a visit, and a copy's link to its old parent becomes one" {
  var Server { heap, connection, cache, request } = Server.new()
  (k, s) = (add(edit heap, cache, "k"), add(edit heap, connection, "s"))
  (a, b) = (add(edit heap, request, "a"), add(edit heap, request, "b"))
  for (from, link, to) in [(k, 0, a), (a, 0, b), (a, 1, s), (b, 0, k)] { heap.link(from, link, to) }
  expect heap.close(request, budget: 2, destination: cache) == :copied(2)
  expect heap.objects(cache)[0] == k and heap.get(k) == "k"
  expect heap.object_count(cache) == 3 and heap.visit_count(cache) == 0

  copied = next(heap, k)
  expect heap.get(copied) == "a" and next(heap, next(heap, copied)) == k
  expect heap.visits(connection) == [Visit { from: :link(copied, 1), to: s }]
  expect heap.close(connection, budget: 0) is :waiting(_)
  heap.unlink(copied, 1)
  expect heap.state(connection) == :freed
}

test "all the regions that are closed together share the destination" {
  var Server { heap, connection, cache, request } = Server.new()
  nested = heap.open(request)
  other_connection = heap.open(heap.root())
  other_request = heap.open(other_connection)
  x = add(edit heap, nested, "x")
  _ = add(edit heap, request, "z")
  heap.link(x, 0, add(edit heap, other_request, "y"))
  variable = heap.hold(x)
  expect heap.close_together([request, other_request], budget: 2, destination: cache) == :copied(2)
  expect [request, other_request, nested].all(region => heap.state(region) == :freed)
  expect heap.object_count(connection) == 0 and heap.object_count(other_connection) == 0
  copied = heap.target(variable)
  expect heap.get(copied) == "x" and heap.get(next(heap, copied)) == "y"
  expect Set.of(heap.objects(cache)) == Set.of([copied, next(heap, copied)])
}

test "an unvisited region is freed, and its destination gets nothing" {
  var Server { heap, cache, request, .. } = Server.new()
  heap.release(add_result(edit heap, request))
  expect heap.close(request, budget: 0, destination: cache) == :freed
  expect heap.state(request) == :freed and heap.object_count(cache) == 0
}

test "a waiting or freed destination fails, even with nothing to copy" {
  var Server { heap, cache, request, .. } = Server.new()
  object = add(edit heap, request, "unvisited")
  variable = heap.hold(add(edit heap, cache, "held"))
  expect heap.close(cache, budget: 0) is :waiting(_)
  expect problem_closing(edit heap, [request], cache) == :region_waiting(cache)
  heap.release(variable)
  expect problem_closing(edit heap, [request], cache) == :region_gone(cache)
  expect heap.state(request) == :open and heap.get(object) == "unvisited"
  expect heap.close(heap.root(), destination: cache) fails :root_stays_open
}

test "a waiting parent can't be named as the destination, though it takes copies by default" {
  var Server { heap, connection, request, .. } = Server.new()
  variable = add_result(edit heap, request)
  expect heap.close(connection) is :waiting(_)
  expect heap.close(request, budget: 2, destination: connection) fails :region_waiting(_)
  expect heap.close(request, budget: 2, destination: request) fails :region_waiting(_)
  expect heap.close(request, budget: 2) == :copied(2)
  expect_result_in(heap, connection, variable)
}

test "a problem with any region to be closed comes before one with the destination" {
  var Server { heap, connection, cache, request } = Server.new()
  expect heap.close_together([request, cache]) == :freed
  expect problem_closing(edit heap, [connection, request], cache) == :region_gone(request)
  expect problem_closing(edit heap, [connection, heap.root()], connection) == :root_stays_open
  expect problem_closing(edit heap, [], cache) == :region_gone(cache)
  expect heap.state(connection) == :open
}

test "a destination that the request would close fails, and nothing changes" {
  var Server { heap, connection, cache, request } = Server.new()
  nested = heap.open(request)
  variable = add_result(edit heap, request)
  if each(true, false) { heap.release(variable) }
  destination = each(cache, connection, request, nested)
  problem = problem_closing(edit heap, [cache, connection], destination)
  expect problem == :destination_closing(destination)
  expect "{problem}" == "{destination} would be closed too, so it can't take the copies"
  expect [cache, connection, request, nested].all(region => heap.state(region) == :open)
  expect heap.object_count(request) == 3
}
