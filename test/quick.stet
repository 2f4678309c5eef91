// Checks, at full size, the jobs among waiting regions that have to be quick. That's under a second
// for 30,000 calls, without the setup.

import regions { Problem, Ref, RegionHeap }

type Numbers = RegionHeap<Int>

const calls = 30_000

fn main() {
  for is_nested in [true, false] { requests_that_link_to_a_table(is_nested) }
}

fn ensure(holds: Bool, what: Str) {
  if not holds { panic("expected that {what}") }
}

// Other scripts run beside this one, which can spoil one measurement, but not three in a row.
fn ensure_quick(name: Str, edit heap: Numbers, call: fn(edit Numbers) fails Problem) {
  for _ in 0..3 {
    var trial = copy heap, done = 0
    start = Clock.monotonic()
    while done < calls and Clock.monotonic() - start < 1s {
      call(edit trial)
      done += 1
    }

    Console.print("{name}: {done} calls in {Clock.monotonic() - start}")
    if done == calls {
      heap = trial
      return
    }
  }

  panic("it isn't quick")
}

fn waiting_count(heap: Numbers, objects: [Ref]) -> Size {
  objects.count(object => heap.state(object.region) == :waiting)
}

// Each result is nested in its request, or else is beside it and links to it.
fn requests_that_link_to_a_table(is_nested: Bool) {
  var heap = Numbers.new()
  table = heap.allocate(heap.open(heap.root()), 0, links: 100_000)
  var objects = List.filled_by(100_000, n => heap.allocate(heap.open(table.region), n))
  for n, row in objects { heap.link(table, n, row) }
  objects.push(table)
  latest = heap.hold(table)
  ensure(heap.close(table.region) is :waiting(_), "the table waits")

  ensure_quick("close a request that links to a table", edit heap, (edit trial) => {
    request = trial.allocate(trial.open(trial.root()), 0, links: 1)
    trial.link(request, 0, table)
    result = trial.allocate(trial.open(if is_nested { request.region } else { trial.root() }), 0, 1)
    if not is_nested { trial.link(result, 0, request) }
    trial.assign(latest, result)
    objects.append([request, result])
    outcome = if is_nested {
      trial.close(request.region)
    } else {
      trial.close_together([request.region, result.region])
    }

    ensure(outcome is :waiting(_), "the request waits")
  })

  // A trial that was too slow will have had the same handles as the next.
  distinct = Set.of(objects).keys()
  ensure(waiting_count(heap, distinct) == 100_003, "the table and the last request wait")
  heap.release(latest)
  ensure(distinct.all(object => heap.state(object.region) == :freed), "all are freed")
}
