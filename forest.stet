// A forest that finds a node's root in amortized logarithmic time, however deep its trees grow and
// however they're cut and joined. This is Sleator and Tarjan's link-cut tree.
//
// Each tree is split into paths, and each path is a splay tree with its shallower nodes on the
// left. The top of a splay tree has its `up` at the parent of the path, which doesn't point back.

type Node { up: u32? = none, left: u32? = none, right: u32? = none }

pub type Forest { nodes: List<Node> = [] }

pub fn Forest.new() -> Forest { Forest {} }

// Adds a tree of one node. Nodes are numbered from 0.
pub fn Forest.add_node(edit self) { @nodes.push(Node {}) }

// Makes the root of one tree a child of a node in another. To keep `root_of` quick, the parent
// should be a root or a root's child, or have just been attached or passed to `root_of`.
pub inline fn Forest.attach(edit self, root: u32, parent: u32) {
  if @nodes[root].up is not none { @splay(root) }
  @nodes[root].up = parent
}

// Cuts a node from its parent, which makes it a root.
pub inline fn Forest.detach(edit self, node: u32) {
  if @splay_parent(node) is not none { @splay(node) }
  above = @nodes[node].up.take()
  if @nodes[node].left.take() is some(ancestors) { @nodes[ancestors].up = above }
}

pub fn Forest.root_of(edit self, node: u32) -> u32 {
  @expose(node)
  var root = node
  while @nodes[root].left is some(shallower) { root = shallower }
  @splay(root)  // This pays for the walk down.
  root
}

// Puts the path from the root to a node in one splay tree, with that node at the top.
fn Forest.expose(edit self, node: u32) {
  @splay(node)
  @nodes[node].right = none
  while @nodes[node].up is some(parent) {
    @splay(parent)
    @nodes[parent].right = node
    @rotate(node, parent)
  }
}

inline fn Forest.splay_parent(self, node: u32) -> u32? {
  up = try @nodes[node].up
  if @nodes[up].left == node or @nodes[up].right == node { up } else { none }
}

fn Forest.splay(edit self, node: u32) {
  while @splay_parent(node) is some(parent) {
    grandparent = @splay_parent(parent) else return @rotate(node, parent)
    if (@nodes[parent].left == node) == (@nodes[grandparent].left == parent) {
      @rotate(parent, grandparent)
      @rotate(node, parent)
    } else {
      @rotate(node, parent)
      @rotate(node, grandparent)
    }
  }
}

// Lifts a node above its parent in their splay tree.
fn Forest.rotate(edit self, node: u32, parent: u32) {
  above = @nodes[parent].up
  if above is some(top) {
    if @nodes[top].left == parent { @nodes[top].left = node }
    if @nodes[top].right == parent { @nodes[top].right = node }
  }

  is_left = @nodes[parent].left == node
  between = if is_left { @nodes[node].right } else { @nodes[node].left }
  if is_left {
    @nodes[parent].left = between
    @nodes[node].right = parent
  } else {
    @nodes[parent].right = between
    @nodes[node].left = parent
  }

  if between is some(moved) { @nodes[moved].up = parent }
  @nodes[parent].up = node
  @nodes[node].up = above
}
