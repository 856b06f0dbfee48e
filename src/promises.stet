// The terms that the parser's claims are stated in. Nothing here is run, or shared with the code.
import ./tags { Tag }
import ./tree { Item, Node }

pub spec fn permits_tag(parent: Tag, child: Tag) -> Bool {
  is_held = parent.holds is :anything
    or (parent.holds is :inline and child.kind is :inline | :formatting)
    or (parent.holds is :only(names) and names.has(child.name))
  is_held and (child.parents.size == 0 or child.parents.has(parent.name))
}

pub spec fn permits_text(parent: Tag, is_blank: Bool) -> Bool {
  parent.holds is not :nothing and (is_blank or parent.holds is not :only(_))
}

// The node's parent is an earlier element that may hold it, or else it needs no parent.
pub spec fn is_well_placed(node: Node, earlier: [Node]) -> Bool {
  id = node.parent else return node.item is not :element(child) or child.tag.parents.size == 0
  id < earlier.size and earlier[id].item is :element(parent) and match node.item {
    :element(child) => permits_tag(parent.tag, child.tag)
    :text(text) => permits_text(parent.tag, text.is_blank())
    :comment(_) => true
  }
}

pub spec fn obeys_table(nodes: [Node]) -> Bool {
  every id, node in nodes { is_well_placed(node, nodes[..id]) }
}
