// The terms of the draft's claims, which the builder's claims use too. Nothing here is run.
part of draft

internal spec fn Draft.has_room_for(self, child: Child) -> Bool {
  has_room_in(@open, child, @schema.tags)
}

internal spec fn has_room_in(open: [Open], child: Child, tags: [Tag]) -> Bool {
  permits(tags, open.last()?.id, child)
    and if child is :element(id) and open.last() is some(innermost) {
      not keeps_out(tags[innermost.id], innermost.origin, tags[id])
    }
}

// Every sealed element that this node is inside is still open.
internal spec fn are_seals_open(node: NodeId, nodes: [Node], open: [Open]) -> Bool {
  node < nodes.size and every outer in 0..node {
    if is_inside_seal(nodes, node, outer) {
      any entry in open { entry.node == outer }
    }
  }
}

// Each sealed element that was open before is still open.
internal spec fn Draft.keeps_seals(self, before: [Open]) -> Bool {
  every index, entry in before {
    if entry.id < @schema.tags.size and seals(@schema.tags[entry.id], entry.origin) {
      index < @open.size and @open[index] == entry
    }
  }
}

// Each sealed element that was open before is still open, if its tag is this one's first parent, or
// that one's first parent, and so on up.
internal spec fn Draft.keeps_first_parents_of(self, id: TagId, before: [Open]) -> Bool {
  id < @schema.tags.size and every index, entry in before {
    if entry.id != id and @schema.with_first_parents(id).has(entry.id) {
      not seals(@schema.tags[entry.id], entry.origin) or @open.get(index) == entry
    }
  }
}

// No start tag with this name has come since this node.
internal spec fn is_latest(node: NodeId, tag: Tag, nodes: [Node]) -> Bool {
  every later in node + 1..nodes.size { not is_written_with(nodes[later], tag) }
}

// Nothing with this tag has been reopened at this offset, or after it.
internal spec fn are_copies_before(offset: Size, tag: Tag, nodes: [Node]) -> Bool {
  every node in nodes {
    if node.item is :element(element) and element.origin is :reopened(_) and element.tag == tag {
      node.span.start < offset
    }
  }
}
