// A tree that's being built. Nodes are only ever added, inside the innermost open element.
import ./attributes { Attributes }
import ./schema { Child, Schema, TagId }
import ./tokens { Span }
import ./tree { Element, Node, NodeId, Origin }

internal data Open { node: NodeId, id: TagId, origin: Origin }

// Returns the element that this one carries on, or else this one.
internal fn Open.original(self) -> NodeId {
  if @origin is :reopened(original) { original } else { @node }
}

// An open element's depth is 1 at the top level.
internal type Draft {
  schema: read Schema,
  internal readonly nodes: List<Node>,
  internal readonly open: List<Open>,  // The outermost is first.
  depths: List<List<Size>>,            // For each tag, these are the depths at which it's open.
}

internal fn Draft.new(schema: Schema) -> Draft {
  Draft { schema, nodes: [], open: [], depths: List.filled(schema.tags.size, List<Size>()) }
}

// Returns whether the child may be the next thing that's added.
internal fn Draft.accepts(self, child: Child) -> Bool { @schema.allows(@open.last()?.id, child) }

// Returns the depth of the innermost open element with this tag, or 0 if there's none.
internal fn Draft.depth_of(self, id: TagId) -> Size { @depths[id].last() else 0 }

internal fn Draft.add_text(edit self, text: Str, span: Span) {
  from text

  @nodes.push(Node { parent: @open.last()?.node, item: :text(text), span })
}

internal fn Draft.add_comment(edit self, text: Str, span: Span) {
  from text

  @nodes.push(Node { parent: @open.last()?.node, item: :comment(text), span })
}

internal fn Draft.open_element(
  edit self,
  id: TagId,
  origin: Origin,
  attributes: Attributes,
  span: Span,
) -> NodeId {
  from attributes

  node = @nodes.size
  element = Element { tag: @schema.tags[id], origin, unread: attributes }
  @nodes.push(Node { parent: @open.last()?.node, item: :element(element), span })
  @open.push(Open { node, id, origin })
  @depths[id].push(@open.size)
  node
}

internal fn Draft.close_innermost(edit self) -> Open {
  require not @open.is_empty()

  closed = @open.remove(@open.size - 1)
  _ = @depths[closed.id].pop()
  closed
}

internal fn Draft.into_nodes(take self) -> List<Node> { take @nodes }
