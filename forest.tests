import random

fn plain_root(parents: [u32?], node: u32) -> u32 {
  var root = node
  while parents[root] is some(parent) { root = parent }
  root
}

test "it finds the same roots as a walk up a list of parents" (seed: u32) {
  size = 24
  var forest = Forest.new(), parents = List<u32?>.filled(size, none), rng = random.new(seed)
  for _ in 0..size { forest.add_node() }
  for _ in 0..300 {
    (node, other) = (u32(rng.below(size)), u32(rng.below(size)))
    expect forest.root_of(other) == plain_root(parents, other)
    if parents[node] is none and plain_root(parents, other) != node {
      forest.attach(node, other)
      parents[node] = other
    } else if parents[node] is not none and rng.below(4) == 0 {
      forest.detach(node)
      parents[node] = none
    }
  }
}
