// A forest that finds a node's root in amortized logarithmic time, however deep its trees grow and
// however they're cut and joined. This is Sleator and Tarjan's link-cut tree.
//
// Each tree is split into paths, and each path is a splay tree with its shallower nodes on the
// left. The top of a splay tree has its `up` at the parent of the path, which doesn't point back.

part proofs/forest

import ./ancestry { Ancestry }

type Node { up: u32? = none, left: u32? = none, right: u32? = none }

pub type Forest {
  nodes: List<Node> = [],
  pub readonly ancestry: ProofOnly<Ancestry> = proof_only(Ancestry.new()),
  spans: ProofOnly<List<Span>> = proof_only([]),
}
  claim @is_sound()

pub fn Forest.new() -> Forest {
  claim result.ancestry.size() == 0

  Forest {}
}

// Adds a tree of one node. Nodes are numbered from 0.
internal fn Forest.add_node(edit self) {
  proved require @ancestry.size() <= u32.max_value()
  claim @ancestry == (old @ancestry).with_node()

  @spans = proof_only(@spans + [Span { above: none, deepest: u32(@nodes.size), size: 1 }])
  @ancestry = proof_only(@ancestry.with_node())
  @nodes.push(Node {})
}

// Makes the root of one tree a child of a node in another. To keep `root_of` quick, the parent
// should be a root or a root's child, or have just been attached or passed to `root_of`.
internal inline fn Forest.attach(edit self, root: u32, parent: u32) {
  proved require root < @ancestry.size() and parent < @ancestry.size()
  proved require @ancestry.parent(root) is none and @ancestry.root(parent) != root
  claim @ancestry == (old @ancestry).attached(root, parent)

  if @nodes[root].up is not none { @splay(root) }
  @nodes[root].up = parent
  @spans = proof_only(@spans.with_item_at(root, Span { ..@spans[root], above: parent }))
  @ancestry = proof_only(@ancestry.attached(root, parent))
}

// Cuts a node from its parent, which makes it a root.
pub inline fn Forest.detach(edit self, node: u32) {
  claim @ancestry == (old @ancestry).detached(node)

  if @splay_parent(node) is not none { @splay(node) }
  above = @nodes[node].up.take()
  if @nodes[node].left.take() is some(ancestors) { @nodes[ancestors].up = above }
  @spans = proof_only(respanned(@spans, @nodes, node, none))
  @ancestry = proof_only(@ancestry.detached(node))
}

pub fn Forest.root_of(edit self, node: u32) -> u32 {
  claim @ancestry == old @ancestry and result == @ancestry.root(node)

  @expose(node)
  var root = node
  while @nodes[root].left is some(shallower) {
    invariant root < @spans.size and @spans[root].above is none
    invariant @ancestry.root(root) == @ancestry.root(node)

    proof span_is_in_one_tree(self, shallower)
    root = shallower
  }

  @splay(root)  // This pays for the walk down.
  root
}

// Puts the path from the root to a node in one splay tree, with that node at the top.
fn Forest.expose(edit self, node: u32) {
  claim @ancestry == old @ancestry and node < @nodes.size and @nodes[node].up is none

  @splay(node)
  @set_right(node, none)
  while @nodes[node].up is some(parent) {
    invariant is_top(@nodes, node)

    @splay(parent)
    @set_right(parent, node)
    @rotate(node, parent)
  }
}

// Ends a path at the top of its splay tree, or continues it with one that hangs from there.
inline fn Forest.set_right(edit self, top: u32, right: u32?) {
  proved require is_top(@nodes, top)
  proved require if right is some(hanging) { hangs_from(@nodes, hanging, top) }
  claim @ancestry == old @ancestry and is_top(@nodes, top)
  claim @nodes == (old @nodes).with_item_at(top, Node { ..(old @nodes)[top], right })

  proof if right is some(hanging) { span_is_in_one_tree(self, hanging) }
  @nodes[top].right = right
  @spans = proof_only(respanned(@spans, @nodes, top, @spans[top].above))
}

inline fn Forest.splay_parent(self, node: u32) -> u32? {
  up = try @nodes[node].up
  if @nodes[up].left == node or @nodes[up].right == node { up } else { none }
}

fn Forest.splay(edit self, node: u32) {
  claim @ancestry == old @ancestry and is_top(@nodes, node)
  claim every other: u32 {
    if hangs_from(old @nodes, other, node) { hangs_from(@nodes, other, node) }
  }

  while @splay_parent(node) is some(parent) {
    invariant every other: u32 {
      if hangs_from(old @nodes, other, node) { hangs_from(@nodes, other, node) }
    }

    proof {
      span_is_in_one_tree(self, node)
      span_is_in_one_tree(self, parent)
    }

    grandparent = @splay_parent(parent) else return @rotate(node, parent)
    proof span_is_in_one_tree(self, grandparent)
    if (@nodes[parent].left == node) == (@nodes[grandparent].left == parent) {
      @rotate(parent, grandparent)
      @rotate(node, parent)
    } else {
      @rotate(node, parent)
      @rotate(node, grandparent)
    }
  }
}

// Lifts a node above its parent in their splay tree.
fn Forest.rotate(edit self, node: u32, parent: u32) {
  proved require is_child(@nodes, node, parent)
  claim @ancestry == old @ancestry and is_child(@nodes, parent, node)
  claim is_top(@nodes, node) == is_top(old @nodes, parent)
  claim every top: u32 {
    if is_child(old @nodes, parent, top) { is_child(@nodes, node, top) }
  }

  claim every other: u32 {
    if other != parent and is_top(old @nodes, other) {
      is_top(@nodes, other) and @nodes[other].up == (old @nodes)[other].up
    }
  }

  // The node keeps its child on the side that's away from the parent.
  claim if (old @nodes)[parent].left == node {
    @nodes[node].left == (old @nodes)[node].left
  } else {
    @nodes[node].right == (old @nodes)[node].right
  }

  above = @nodes[parent].up
  if above is some(top) {
    if @nodes[top].left == parent { @nodes[top].left = node }
    if @nodes[top].right == parent { @nodes[top].right = node }
  }

  is_left = @nodes[parent].left == node
  between = if is_left { @nodes[node].right } else { @nodes[node].left }
  if is_left {
    @nodes[parent].left = between
    @nodes[node].right = parent
  } else {
    @nodes[parent].right = between
    @nodes[node].left = parent
  }

  if between is some(moved) { @nodes[moved].up = parent }
  @nodes[parent].up = node
  @nodes[node].up = above
  @spans = proof_only(rotated_spans(@spans, @nodes, node, parent))
  prove is_rotation(old @nodes, @nodes, node, parent)
  proof rotation_fits(old self, @nodes, node, parent)
}
