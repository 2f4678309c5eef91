// Serves each request in a region of its own, under a connection that sometimes keeps a part of it.

import random
import regions { Ref, RegionHeap }

const tree_size = 200

// The children of node n are 2n + 1 and 2n + 2, so this one has a subtree of seven.
const small_subtree = 30

pub data Report { freed: Size = 0, copied: Size = 0, waited: Size = 0, checksum: Int = 0 }

pub fn run(requests: Size) -> Report {
  var heap = RegionHeap<Int>.new(), rng = random.new(1), report = Report {}, tree = List<Ref>()
  common = List.filled_by(1000, n => heap.allocate(heap.root(), n))
  connections = List.filled_by(1000, n => heap.allocate(heap.open(heap.root()), n, links: 1))
  for request in 0..requests {
    connection = connections[rng.below(connections.size)]
    region = heap.open(connection.region)
    tree.clear()
    for n in 0..tree_size {
      node = heap.allocate(region, request + n, links: 3)
      if n > 0 { heap.link(tree[(n - 1) / 2], (n - 1) % 2, node) }
      if n % 4 == 0 { heap.link(node, 2, common[rng.below(common.size)]) }
      tree.push(node)
    }

    match rng.below(20) {
      0..=3 => heap.link(connection, 0, tree[small_subtree])
      4 => heap.link(connection, 0, tree[0])
      else => {}
    }

    match heap.close(region, budget: 32) {
      :freed => report.freed += 1
      :copied(count) => report.copied += count
      :waiting(_) => report.waited += 1
    }
  }

  for connection in connections {
    kept = heap.follow(connection, 0) else continue
    report.checksum += heap.get(kept) else panic("a link never dangles")
  }

  report
}
