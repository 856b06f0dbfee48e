// The tree that the parser returns. It's a flat list, so reading it takes no recursion, however
// deeply the input is nested.
import ./attributes { Attributes }
import ./promises { are_children, encloses, is_in_reading_order, parent_of }
import ./tags { Tag }
import ./tokens { Span }

// A node's position in its tree's list of nodes.
pub type NodeId = Size

pub data Node {
  parent: NodeId?,  // This is none at the top level.
  item: Item,

  // A written element's span is its start tag. Any other element's is empty, at the place where it
  // was needed.
  span: Span,
}

// Text is exactly as it was written, and a comment includes its brackets.
pub type Item = text(Str) | comment(Str) | element(Element)

pub type Element { pub tag: read Tag, pub origin: Origin, internal unread: Attributes }

pub type Origin =
  | written           // Its start tag is in the input.
  | implied           // The parser invented it, to hold something that needed it.
  | reopened(NodeId)  // It carries on that written element, and has the same attributes.

// Returns the attributes in the order that they were written.
pub fn Element.attributes(self) -> Attributes { @unread }

// Returns the first attribute with this name, ignoring the case of ASCII letters.
pub fn Element.attribute(self, name: Str) -> Str? {
  from self

  @attributes().value_of(name)
}

// Returns the tag's own value, as in [color=red].
pub fn Element.value(self) -> Str? { @attribute("") }

pub type Tree {
  pub readonly nodes: List<Node>,  // They're in reading order, with a parent before its children.
  ends: List<NodeId>,              // For each node, this is the first one that isn't inside it.
} where every id in 0..ends.size { id < ends[id] }
  claim is_in_reading_order(@nodes)
  claim @ends.size == @nodes.size and every id, end in @ends { ends_at(@nodes, id, end) }

spec fn ends_at(nodes: [Node], id: Int, end: Int) -> Bool {
  id < end and encloses(nodes, id, end) and (end == nodes.size or parent_of(nodes[end]) < id)
}

internal fn Tree.new(take nodes: List<Node>) -> Tree {
  proved require is_in_reading_order(nodes)

  var ends: List<NodeId> = List.filled(nodes.size, 0)
  for id in reverse 0..nodes.size {
    invariant every later in id..ends.size { later < ends[later] }
    invariant every later in id..nodes.size { ends_at(nodes, later, ends[later]) }

    // Each child is stepped over once, so this takes linear time in all.
    var end = id + 1
    while end < nodes.size and nodes[end].parent == id {
      invariant id < end and encloses(nodes, id, end)
      invariant end == nodes.size or parent_of(nodes[end]) <= id

      end = ends[end]
    }

    ends[id] = end
  }

  Tree { nodes, ends }
}

// Returns the nodes that have no parent.
pub fn Tree.top_level(self) -> List<NodeId> {
  claim are_children(result, -1, @nodes)

  @children_between(0, @nodes.size)
}

pub fn Tree.children(self, id: NodeId) -> List<NodeId> {
  require id < @nodes.size
  claim are_children(result, id, @nodes)

  @children_between(id + 1, @ends[id])
}

// The first node comes straight after the parent, and the end is the parent's.
fn Tree.children_between(self, first: NodeId, end: NodeId) -> List<NodeId> {
  proved require ends_at(@nodes, first - 1, end)
  claim are_children(result, first - 1, @nodes)

  var ids = List<NodeId>(), id = first
  while id < end {
    invariant first <= id <= end and (id == end or parent_of(@nodes[id]) == first - 1)
    invariant are_children(ids, first - 1, @nodes[..id])

    ids.push(id)
    id = @ends[id]
  }

  ids
}

// Returns all of the text, without the tags and comments.
pub fn Tree.plain_text(self) -> Text {
  claim result.bytes
    == @nodes.flat_map(node => if node.item is :text(text) { text.bytes } else { [] })

  var all = ""
  for node in @nodes {
    if node.item is :text(text) { all.add(text) }
  }

  all
}

pub type Step = enter(Element) | text(Str) | comment(Str) | leave(Element)

// An iterator over a tree in reading order. Every element is entered and later left.
pub type Walk { nodes: [Node], next_id: NodeId, inside: NodeId? }
  claim is_in_reading_order(@nodes) and @next_id <= @nodes.size
  claim if @inside is some(id) {
    id < @next_id and encloses(@nodes, id, @next_id) and @nodes[id].item is :element(_)
  }
  // The next node's parent hasn't been left.
  claim if @nodes.get(@next_id)?.parent is some(parent) { @inside is some(id) and parent <= id }

pub fn Tree.walk(self) -> Walk {
  claim identical(result.nodes, @nodes) and result.next_id == 0 and result.inside is none

  Walk { nodes: @nodes, next_id: 0, inside: none }
}

spec fn Step.shows(self, item: Item) -> Bool {
  match self {
    :enter(element) => item is :element(same) and identical(element, same)
    :text(text) => item is :text(same) and text == same
    :comment(text) => item is :comment(same) and text == same
    :leave(_) => false
  }
}

pub Walk is Iterator {
  fn next(edit self) -> Step? {
    claim identical(@nodes, old @nodes)

    // It stops when it has visited every node and left every element, and no sooner.
    claim (result is none) == (old @next_id == @nodes.size and old @inside is none)
    claim if result is none { identical(self, old self) }

    // Each node is visited in its turn, while its parent is the innermost element.
    claim if result is some(step) and step is not :leave(_) {
      @next_id == old @next_id + 1
        and step.shows(@nodes[old @next_id].item)
        and @nodes[old @next_id].parent == old @inside
        and @inside == if step is :enter(_) { some(old @next_id) } else { old @inside }
    }

    // Only the innermost element is left, and only after all of its children.
    claim if result is some(:leave(element)) {
      old @inside is some(id)
        and Step.enter(element).shows(@nodes[id].item)
        and @inside == @nodes[id].parent
        and @next_id == old @next_id
        and every later in @next_id..@nodes.size { @nodes[later].parent != id }
    }

    if @inside is some(id) and @nodes.get(@next_id)?.parent != id {
      :element(element) = @nodes[id].item else never
      @inside = @nodes[id].parent
      return :leave(element)
    }

    id = @next_id
    node = try @nodes.get(id)
    @next_id += 1
    match node.item {
      :text(text) => :text(text)
      :comment(text) => :comment(text)
      :element(element) => {
        @inside = id
        :enter(element)
      }
    }
  }
}
