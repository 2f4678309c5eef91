// A plain forest, which says what the link-cut tree in forest.stet stands for. It's only for
// proofs.

spec data Kin { parent: u32?, root: u32, depth: Int }

pub spec type Ancestry { kin: List<Kin> = [] }
  // A parent is less deep than its child, so there are no cycles.
  claim every node, kin in @kin {
    kin.depth >= 0 and kin.root < @kin.size and @kin[kin.root].parent is none and match kin.parent {
      some(parent) =>
        parent < @kin.size and @kin[parent].root == kin.root and @kin[parent].depth < kin.depth
      none => kin.root == node
    }
  }

pub spec fn Ancestry.new() -> Ancestry { Ancestry {} }

pub spec fn Ancestry.size(self) -> Int { @kin.size }

pub spec fn Ancestry.parent(self, node: u32) -> u32? {
  if node < @kin.size { @kin[node].parent } else { none }
}

pub spec fn Ancestry.root(self, node: u32) -> u32 {
  if node < @kin.size { @kin[node].root } else { node }
}

pub spec fn Ancestry.depth(self, node: u32) -> Int {
  if node < @kin.size { @kin[node].depth } else { 0 }
}

pub spec fn Ancestry.with_node(self) -> Ancestry {
  opaque

  require @size() <= u32.max_value()
  claim result.size() == @size() + 1
  claim every node: u32 {
    result.parent(node) == @parent(node) and result.root(node) == @root(node)
  }

  Ancestry { kin: @kin + [Kin { parent: none, root: u32(@kin.size), depth: 0 }] }
}

// Makes the root of one tree a child of a node in another.
pub spec fn Ancestry.attached(self, top: u32, parent: u32) -> Ancestry {
  opaque

  require top < @size() and parent < @size() and @parent(top) is none and @root(parent) != top
  claim result.size() == @size()
  claim every node: u32 {
    result.parent(node) == if node == top { some(parent) } else { @parent(node) }
  }

  claim every node: u32 {
    result.root(node) == if @root(node) == top { @root(parent) } else { @root(node) }
  }

  (root, depth) = (@root(parent), @depth(parent) + 1)
  moved = @kin.map(kin => if kin.root == top {
    Kin { ..kin, root, depth: kin.depth + depth }
  } else {
    kin
  })

  Ancestry { kin: moved.with_item_at(top, Kin { ..moved[top], parent }) }
}

// Cuts a node from its parent.
pub spec fn Ancestry.detached(self, top: u32) -> Ancestry {
  opaque

  require top < @size() <= 1 << 32
  claim result.size() == @size()
  claim every node: u32 {
    result.parent(node) == if node == top { none } else { @parent(node) }
  }

  claim every node: u32 {
    result.root(node) == @root(node) or (result.root(node) == top and @root(node) == @root(top))
  }

  kin = range_list(0, @kin.size).map(node => @kin_after_cut(u32(node), top))
  Ancestry { kin }
}

spec fn Ancestry.kin_after_cut(self, node: u32, top: u32) -> Kin {
  Kin {
    parent: if node == top { none } else { @parent(node) },
    root: if @is_under(node, top) { top } else { @root(node) },
    depth: @depth(node),
  }
}

spec fn Ancestry.is_under(self, node: u32, top: u32) -> Bool {
  decreases @depth(node)
  claim if result { @root(node) == @root(top) }

  node == top or (@parent(node) is some(parent) and @is_under(parent, top))
}

// Returns the child of a node's root that the node is under.
pub spec fn Ancestry.below_root(self, node: u32) -> u32 {
  opaque

  decreases @depth(node)
  claim if @parent(node) is not none { @parent(result) == @root(node) }

  parent = @parent(node) else return node
  if @parent(parent) is none { node } else { @below_root(parent) }
}
