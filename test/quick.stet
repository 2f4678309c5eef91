// Checks, at full size, the jobs among waiting regions that have to be quick. That's under a second
// for 30,000 calls, without the setup.

import random
import regions { Problem, Ref, Variable }
import runtime
import ./helpers { Numbers, ensure, lone_objects }

const calls = 30_000
const tree_size = 131_071

fn main() {
  for is_nested in [true, false] { requests_that_link_to_a_table(is_nested) }
  syntax_tree()
  tree_with_linked_leaves()
  tree_that_links_to_its_top()
  for stay in Stay.all { history(stay) }
}

// Other scripts run beside this one, so it goes by its own use of the processor.
fn time_used() -> Duration {
  micros = runtime.read(:cpu_micros) else panic("a native program knows its CPU time")
  Duration.from_ms(micros / 1000)
}

// A busy machine can still spoil one measurement, but not three in a row.
fn ensure_quick(name: Str, edit heap: Numbers, call: fn(edit Numbers) fails Problem) {
  for _ in 0..3 {
    var trial = copy heap, done = 0
    start = time_used()
    while done < calls and time_used() - start < 1s {
      for _ in 0..100 { call(edit trial) }
      done += 100
    }

    Console.print("{name}: {done} calls in {time_used() - start}")
    if done == calls {
      heap = trial
      return
    }
  }

  panic("it isn't quick")
}

fn waiting_count(heap: Numbers, objects: [Ref]) -> Size {
  objects.count(object => heap.state(object.region) == :waiting)
}

// Each result is nested in its request, or else is beside it and links to it.
fn requests_that_link_to_a_table(is_nested: Bool) {
  var heap = Numbers.new()
  table = heap.allocate(heap.open(heap.root()), 0, links: 100_000)
  var objects = List.filled_by(100_000, n => heap.allocate(heap.open(table.region), n))
  for n, row in objects { heap.link(table, n, row) }
  objects.push(table)
  latest = heap.hold(table)
  ensure(heap.close(table.region) is :waiting(_), "the table waits")

  ensure_quick("close a request that links to a table", edit heap, (edit trial) => {
    request = trial.allocate(trial.open(trial.root()), 0, links: 1)
    trial.link(request, 0, table)
    result = trial.allocate(trial.open(if is_nested { request.region } else { trial.root() }), 0, 1)
    if not is_nested { trial.link(result, 0, request) }
    trial.assign(latest, result)
    objects.append([request, result])
    outcome = if is_nested {
      trial.close(request.region)
    } else {
      trial.close_together([request.region, result.region])
    }

    ensure(outcome is :waiting(_), "the request waits")
  })

  // A trial that was too slow will have had the same handles as the next.
  distinct = Set.of(objects).keys()
  ensure(waiting_count(heap, distinct) == 100_003, "the table and the last request wait")
  heap.release(latest)
  ensure(distinct.all(object => heap.state(object.region) == :freed), "all are freed")
}

fn close_all(edit heap: Numbers, objects: [Ref]) {
  ensure(heap.close_together(objects.map(object => object.region)) is :waiting(_), "they wait")
}

fn ensure_quick_jumps(name: Str, edit heap: Numbers, cursor: Variable, stops: [Ref]) {
  var rng = random.new(1)
  ensure_quick(name, edit heap, (edit trial) => trial.assign(cursor, stops[rng.below(stops.size)]))
}

fn ensure_last_to_keep(edit heap: Numbers, variable: Variable, objects: [Ref]) {
  ensure(waiting_count(heap, objects) == objects.size, "none is freed yet")
  heap.release(variable)
  ensure(objects.all(object => heap.state(object.region) == :freed), "all are freed")
}

// Each node links to its parent, its first child and its next sibling.
fn syntax_tree() {
  var heap = Numbers.new()
  nodes = lone_objects(edit heap, tree_size, links: 3)
  for i in 1..nodes.size {
    parent = nodes[(i - 1) / 2]
    heap.link(nodes[i], 0, parent)
    if i % 2 == 1 { heap.link(parent, 1, nodes[i]) } else { heap.link(nodes[i - 1], 2, nodes[i]) }
  }

  cursor = heap.hold(nodes[0])
  close_all(edit heap, nodes)
  ensure_quick_jumps("jump about a syntax tree", edit heap, cursor, nodes)

  heap.assign(cursor, nodes[1])
  heap.unlink(nodes[1], 0)
  ensure(waiting_count(heap, nodes) == tree_size, "the sibling still leads to the top")
  heap.unlink(nodes[1], 2)
  left = nodes.filter(node => heap.has(node))
  ensure(left.size == 65_535, "just the first child's half is left")
  ensure_last_to_keep(edit heap, cursor, left)
}

// Links 0 and 1 of each node lead to its children, and the others are empty.
fn add_binary_tree(edit heap: Numbers, links: Size) -> List<Ref> {
  nodes = lone_objects(edit heap, tree_size, links)
  for i in 1..nodes.size { heap.link(nodes[(i - 1) / 2], (i - 1) % 2, nodes[i]) }
  nodes
}

fn tree_with_linked_leaves() {
  var heap = Numbers.new()
  nodes = add_binary_tree(edit heap, links: 5)
  for i in 1..nodes.size { heap.link(nodes[i], 2, nodes[(i - 1) / 2]) }
  leaves = nodes[tree_size / 2..]
  for i in 1..leaves.size {
    heap.link(leaves[i], 3, leaves[i - 1])
    heap.link(leaves[i - 1], 4, leaves[i])
  }

  cursor = heap.hold(nodes[0])
  close_all(edit heap, nodes)
  ensure_quick_jumps("jump about a tree's linked leaves", edit heap, cursor, leaves)
  ensure_last_to_keep(edit heap, cursor, nodes)
}

fn tree_that_links_to_its_top() {
  var heap = Numbers.new()
  nodes = add_binary_tree(edit heap, links: 3)
  for node in nodes { heap.link(node, 2, nodes[0]) }
  cursor = heap.hold(nodes[0])
  close_all(edit heap, nodes)
  ensure_quick_jumps("jump about a tree that links to its top", edit heap, cursor, nodes)
  ensure_last_to_keep(edit heap, cursor, nodes)
}

// What stays on one end of a history, while a cursor jumps about the other half.
type Stay = variable_on_oldest | link_to_oldest | variable_on_newest

fn history(stay: Stay) {
  var heap = Numbers.new()
  entries = lone_objects(edit heap, 100_000, links: 2)
  for i in 1..entries.size {
    heap.link(entries[i], 0, entries[i - 1])
    heap.link(entries[i - 1], 1, entries[i])
  }

  (oldest, newest) = (entries[0], entries[entries.size - 1])
  holder = heap.allocate(heap.root(), 0, links: 1)
  cursor = heap.hold(if stay == :variable_on_newest { oldest } else { newest })
  var second: Variable? = if stay == :variable_on_newest { heap.hold(newest) } else { none }
  close_all(edit heap, entries)
  if stay == :variable_on_oldest { second = heap.hold(oldest) }
  if stay == :link_to_oldest { heap.link(holder, 0, oldest) }

  stops = if stay == :variable_on_newest { entries[..50_000] } else { entries[50_000..] }
  ensure_quick_jumps("jump about a history, with a {stay}", edit heap, cursor, stops)
  heap.release(cursor)
  ensure(waiting_count(heap, entries) == entries.size, "the cursor wasn't needed")
  if second is some(variable) { heap.release(variable) } else { heap.unlink(holder, 0) }
  ensure(entries.all(entry => heap.state(entry.region) == :freed), "all are freed")
}
