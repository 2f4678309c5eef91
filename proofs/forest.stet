// Why the link-cut tree has the same roots as its `ancestry`.

part of forest

// The stretch of a path that a splay subtree holds. It hangs from `above`, and ends at `deepest`.
spec data Span { above: u32?, deepest: u32, size: Int }

spec fn Forest.is_sound(self) -> Bool {
  opaque

  @spans.size == @nodes.size == @ancestry.size() and @nodes.size <= 1 << 32 and every node: u32 {
    node >= @nodes.size or fits(@nodes, @spans, node, @ancestry.parent(node))
  }
}

// A node's span is its left child's, then the node itself, and then its right child's.
spec fn fits(nodes: [Node], spans: [Span], node: u32, parent: u32?) -> Bool {
  require node < nodes.size == spans.size

  Node { up, left, right } = nodes[node]
  span = spans[node]
  left_fits = match left {
    some(child) => child < nodes.size
      and nodes[child].up == node
      and spans[child].above == span.above
      and parent == spans[child].deepest
    none => parent == span.above
  }

  right_fits = match right {
    some(child) => child < nodes.size
      and nodes[child].up == node
      and spans[child].above == node
      and span.deepest == spans[child].deepest
      and left != child
    none => span.deepest == node
  }

  up_fits = match up {
    some(above) => above < nodes.size and (nodes[above].left == node or span.above == above)
    none => span.above is none
  }

  left_fits
    and right_fits
    and up_fits
    and 1 <= span.size == 1 + size_of(spans, left) + size_of(spans, right)
}

spec fn size_of(spans: [Span], node: u32?) -> Int {
  if node is some(top) and top < spans.size { spans[top].size } else { 0 }
}

// Works out a node's span again from its children's.
spec fn respanned(spans: [Span], nodes: [Node], node: u32, above: u32?) -> List<Span> {
  require node < nodes.size == spans.size

  Node { left, right, .. } = nodes[node]
  deepest = if right is some(child) and child < spans.size { spans[child].deepest } else { node }
  size = 1 + size_of(spans, left) + size_of(spans, right)
  spans.with_item_at(node, Span { above, deepest, size })
}

spec fn is_child(nodes: [Node], node: u32, parent: u32) -> Bool {
  parent < nodes.size and (nodes[parent].left == node or nodes[parent].right == node)
}

spec fn is_top(nodes: [Node], node: u32) -> Bool {
  node < nodes.size and not (nodes[node].up is some(up) and is_child(nodes, node, up))
}

spec fn hangs_from(nodes: [Node], node: u32, parent: u32) -> Bool {
  is_top(nodes, node) and nodes[node].up == parent
}

proof fn span_is_in_one_tree(forest: Forest, node: u32) {
  require node < forest.spans.size
  decreases forest.spans[node].size

  spec span = forest.spans[node]
  spec ancestry = forest.ancestry

  claim ancestry.root(span.deepest) == ancestry.root(node)
  claim ancestry.depth(span.deepest) >= ancestry.depth(node)
  claim if span.above is some(above) {
    ancestry.root(above) == ancestry.root(node) and ancestry.depth(above) < ancestry.depth(node)
  }

  if forest.nodes[node].left is some(left) { span_is_in_one_tree(forest, left) }
  if forest.nodes[node].right is some(right) { span_is_in_one_tree(forest, right) }
}

spec fn is_rotation(before: [Node], nodes: [Node], node: u32, parent: u32) -> Bool {
  require node < before.size and parent < before.size

  (lower, upper) = (before[node], before[parent])
  between = if upper.left == node { lower.right } else { lower.left }
  nodes.size == before.size
    and node != parent
    and if upper.left == node {
      nodes[node] == Node { up: upper.up, left: lower.left, right: parent }
        and nodes[parent] == Node { up: node, left: between, right: upper.right }
    } else {
      nodes[node] == Node { up: upper.up, left: parent, right: lower.right }
        and nodes[parent] == Node { up: node, left: upper.left, right: between }
    }
    and every other: u32 {
      if other < before.size and other != node and other != parent {
        was = before[other]
        nodes[other].up == if between == other { some(parent) } else { was.up }
          and nodes[other].left == if was.left == parent { some(node) } else { was.left }
          and nodes[other].right == if was.right == parent { some(node) } else { was.right }
      }
    }
}

spec fn rotated_spans(spans: [Span], nodes: [Node], node: u32, parent: u32) -> List<Span> {
  require node < nodes.size == spans.size and parent < nodes.size

  above = if nodes[node].right == parent { some(node) } else { spans[parent].above }
  respanned(spans, nodes, parent, above).with_item_at(node, spans[parent])
}

proof fn rotation_fits(before: Forest, nodes: [Node], node: u32, parent: u32) {
  require node < before.nodes.size and is_child(before.nodes, node, parent)
  require is_rotation(before.nodes, nodes, node, parent)

  spec spans = rotated_spans(before.spans, nodes, node, parent)
  spec ancestry = before.ancestry

  claim every each: u32 {
    each >= nodes.size or fits(nodes, spans, each, ancestry.parent(each))
  }

  prove fits(before.nodes, before.spans, node, ancestry.parent(node))
  prove fits(before.nodes, before.spans, parent, ancestry.parent(parent))
  prove fits(nodes, spans, node, ancestry.parent(node))
  prove fits(nodes, spans, parent, ancestry.parent(parent))
  prove every other: u32 {
    if other < nodes.size and other != node and other != parent {
      fits(nodes, spans, other, ancestry.parent(other))
    }
  } by {
    prove fits(before.nodes, before.spans, other, ancestry.parent(other))
    prove before.nodes[other].left != node and before.nodes[other].right != node
    prove spans[other] == before.spans[other]
    prove size_of(spans, nodes[other].left) == size_of(before.spans, before.nodes[other].left)
    prove size_of(spans, nodes[other].right) == size_of(before.spans, before.nodes[other].right)
  }
}
