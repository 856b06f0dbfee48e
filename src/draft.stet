// A tree that's being built. Nodes are only ever added, inside the innermost open element.
import ./attributes { Attributes }
import ./promises {
  are_copies_faithful, do_copies_keep_blocks_out, do_copies_stay_sealed_in, do_links_stay_ended,
  encloses, is_in_reading_order, is_inside_seal, is_original, is_written_with, keeps_out,
  obeys_table, repeated_bytes, seals,
}
import ./schema { Child, Schema, TagId, permits }
import ./tags { Tag }
import ./tokens { Span }
import ./tree { Element, Node, NodeId, Origin }

internal data Open {
  node: NodeId,
  id: TagId,
  origin: Origin,

  // From this element outward, these are the depths of the first that's sealed, and of the first
  // with this tag that's implied or that's written. Each is 0 if there's none.
  seal_depth: Size,
  implied_depth: Size,
  written_depth: Size,
}

// Returns the element that this one carries on, or else this one.
internal fn Open.original(self) -> NodeId {
  if @origin is :reopened(original) { original } else { @node }
}

// An open element's depth is 1 at the top level.
internal type Draft {
  internal readonly schema: read Schema,
  internal readonly nodes: List<Node>,
  internal readonly open: List<Open>,  // The outermost is first.
  depths: List<List<Size>>,            // For each tag, these are the depths at which it's open.
  internal readonly allowance: Size,
  spent: Int = 0,  // This is how much of the allowance the reopened elements have used.
}
  claim @depths.size == @schema.tags.size
  claim obeys_table(@nodes)
  claim is_in_reading_order(@nodes)
  claim are_copies_faithful(@nodes)
  claim do_copies_keep_blocks_out(@nodes)
  claim do_copies_stay_sealed_in(@nodes)
  claim do_links_stay_ended(@nodes)
  claim @spent == repeated_bytes(@nodes) and 0 <= @spent <= @allowance
  claim every node in @nodes { node.span.start <= node.span.end }
  claim every entry in @open { encloses(@nodes, entry.node, @nodes.size) }
  claim every entry in @open {
    entry.node < @nodes.size
      and entry.id < @schema.tags.size
      and @nodes[entry.node].item is :element(element)
      and element.tag == @schema.tags[entry.id]
      and element.origin == entry.origin
  }
  claim every j in 0..@open.size {
    every i in 0..j { @open[i].node < @open[j].node }
  }
  claim every id, depths in @depths {
    every depth in depths { 1 <= depth <= @open.size and @open[depth - 1].id == id }
  }
  claim every index, entry in @open { entry.id < @depths.size and @depths[entry.id].has(index + 1) }
  claim every depths in @depths {
    every j in 0..depths.size {
      every i in 0..j { depths[i] < depths[j] }
    }
  }
  claim every index, entry in @open {
    entry.seal_depth <= index + 1 and entry.implied_depth <= index + 1
  }
  claim every index, entry in @open { entry.written_depth <= index + 1 }
  claim every j in 0..@open.size {
    every i in @open[j].written_depth..=j {
      @open[i].id != @open[j].id or @open[i].origin is not :written
    }
  }
  claim every entry in @open {
    entry.implied_depth == 0
      or (@open.get(entry.implied_depth - 1) is some(outer)
        and outer.origin == :implied
        and outer.id == entry.id)
  }
  claim every j in 0..@open.size {
    every i in @open[j].seal_depth..=j { not seals(@schema.tags[@open[i].id], @open[i].origin) }
  }
  claim every entry in @open {
    entry.seal_depth == 0
      or (@open.get(entry.seal_depth - 1) is some(outer)
        and outer.id < @schema.tags.size
        and seals(@schema.tags[outer.id], outer.origin))
  }
  claim every entry in @open { are_seals_open(entry.node, @nodes, @open) }
  claim every entry in @open { are_seals_open(entry.original(), @nodes, @open) }

// Every sealed element that this node is inside is still open.
internal spec fn are_seals_open(node: NodeId, nodes: [Node], open: [Open]) -> Bool {
  node < nodes.size and every outer in 0..node {
    if is_inside_seal(nodes, node, outer) {
      any entry in open { entry.node == outer }
    }
  }
}

// No start tag with this name has come since this node.
internal spec fn is_latest(node: NodeId, tag: Tag, nodes: [Node]) -> Bool {
  every later in node + 1..nodes.size { not is_written_with(nodes[later], tag) }
}

// Nothing with this tag has been reopened at this offset, or after it.
internal spec fn are_copies_before(offset: Size, tag: Tag, nodes: [Node]) -> Bool {
  every node in nodes {
    if node.item is :element(element) and element.origin is :reopened(_) and element.tag == tag {
      node.span.start < offset
    }
  }
}

internal fn Draft.new(schema: Schema, allowance: Size) -> Draft {
  Draft {
    schema,
    nodes: [],
    open: [],
    depths: List.filled(schema.tags.size, List<Size>()),
    allowance,
  }
}

// Returns whether the child may be the next thing that's added.
internal fn Draft.accepts(self, child: Child) -> Bool {
  require child is not :element(id) or id < @schema.tags.size
  claim result == @has_room_for(child)

  @schema.allows(@open.last()?.id, child) and not @is_block_in_copy(child)
}

// The author didn't put a block in reopened formatting, so that formatting's end tag mustn't close
// it. Only a block that names the formatting as a parent may go there.
fn Draft.is_block_in_copy(self, child: Child) -> Bool {
  require child is not :element(id) or id < @schema.tags.size

  :element(id) = child else return false
  innermost = @open.last() else return false
  holder = @schema.tags[innermost.id]
  innermost.origin is :reopened(_)
    and holder.holds is :anything
    and @schema.tags[id].kind == :block
    and not @schema.tags[id].parents.has(holder.name)
}

internal spec fn Draft.has_room_for(self, child: Child) -> Bool {
  has_room_in(@open, child, @schema.tags)
}

internal spec fn has_room_in(open: [Open], child: Child, tags: [Tag]) -> Bool {
  permits(tags, open.last()?.id, child)
    and if child is :element(id) and open.last() is some(innermost) {
      not keeps_out(tags[innermost.id], innermost.origin, tags[id])
    }
}

// Returns whether enough of the allowance is left to reopen this written element.
internal fn Draft.can_afford(self, original: NodeId) -> Bool {
  require original < @nodes.size

  @cost_of(original) <= @allowance - @spent
}

fn Draft.cost_of(self, original: NodeId) -> Int {
  require original < @nodes.size

  @nodes[original].span.end - @nodes[original].span.start
}

// An implied element seals nothing.
internal fn Draft.is_sealed(self, entry: Open) -> Bool {
  require entry.id < @schema.tags.size

  entry.origin is :written and @schema.tags[entry.id].is_sealed
}

// Each sealed element that was open before is still open.
internal spec fn Draft.keeps_seals(self, before: [Open]) -> Bool {
  every index, entry in before {
    if entry.id < @schema.tags.size and seals(@schema.tags[entry.id], entry.origin) {
      index < @open.size and @open[index] == entry
    }
  }
}

// Each sealed element that was open before is still open, if its tag is this one's first parent, or
// that one's first parent, and so on up.
internal spec fn Draft.keeps_first_parents_of(self, id: TagId, before: [Open]) -> Bool {
  id < @schema.tags.size and every index, entry in before {
    if entry.id != id and @schema.with_first_parents(id).has(entry.id) {
      not seals(@schema.tags[entry.id], entry.origin) or @open.get(index) == entry
    }
  }
}

// Returns the depth of the innermost sealed element, or 0 if none is open.
internal fn Draft.seal_depth(self) -> Size { @open.last()?.seal_depth else 0 }

// Returns the outermost sealed element that's open deeper than this. It may look at every element
// that's deeper, so only call it to close those.
internal fn Draft.first_sealed_past(self, depth: Size) -> NodeId? {
  require depth <= @open.size

  @open[depth..].first_where(entry => @is_sealed(entry))?.node
}

// Returns the same depth, or 0 if a sealed element puts what's open there out of reach.
fn Draft.if_in_reach(self, depth: Size) -> Size {
  require depth <= @open.size

  is_around_seal = 0 < depth < @seal_depth()
  if is_around_seal and not @schema.tags[@open[depth - 1].id].is_sealed { 0 } else { depth }
}

// Returns the depth of the innermost open element with this tag, or 0 if none is in reach.
internal fn Draft.depth_of(self, id: TagId) -> Size {
  require id < @schema.tags.size
  claim result == 0 or (result <= @open.size and @open[result - 1].id == id)
  claim if @open.last()?.id == id { result == @open.size }

  @if_in_reach(@depths[id].last() else 0)
}

// Returns the depth of the element that this end tag belongs to, or 0 if it can't end that. A
// cell's end tag can't if a sealed table is open inside the cell, since it was likely meant for
// that table.
internal fn Draft.depth_to_end(self, id: TagId) -> Size {
  require id < @schema.tags.size
  claim result == 0 or result == @depth_of(id)
  claim if not @schema.tags[id].is_sealed or @open.last()?.id == id { result == @depth_of(id) }
  claim result == 0 or every index in result..@open.size {
    not (@is_sealed(@open[index]) and @schema.first_parents(id).has(@open[index].id))
  }

  depth = @depth_of(id)
  if not @schema.tags[id].is_sealed { return depth }

  // A sealed tag's parents are sealed too.
  if @schema.first_parents(id).any(parent => @written_depth(parent) > depth) { 0 } else { depth }
}

// Returns the depth of the innermost open element with one of these tags, or 0 if none is in reach.
internal fn Draft.depth_of_any(self, ids: [TagId]) -> Size {
  proved require every id in ids { id < @schema.tags.size }
  claim result == 0 or (result <= @open.size and ids.has(@open[result - 1].id))
  claim result == @if_in_reach(result)

  var depth = 0
  for id in ids { depth = max(depth, @depth_of(id)) }
  depth
}

// Returns the depth of the innermost implied element with this tag, or 0 if none is in reach.
internal fn Draft.depth_of_implied(self, id: TagId) -> Size {
  require id < @schema.tags.size

  @if_in_reach(@implied_depth(id))
}

fn Draft.implied_depth(self, id: TagId) -> Size {
  require id < @schema.tags.size

  depth = @depths[id].last() else return 0
  @open[depth - 1].implied_depth
}

fn Draft.written_depth(self, id: TagId) -> Size {
  require id < @schema.tags.size
  claim result <= @open.size
  claim every index in result..@open.size {
    @open[index].id != id or @open[index].origin is not :written
  }

  depth = @depths[id].last() else return 0
  @open[depth - 1].written_depth
}

// Returns the depth of this element, or 0 if it's closed or out of reach.
internal fn Draft.depth_of_node(self, node: NodeId) -> Size {
  claim result == 0 or (result <= @open.size and @open[result - 1].node == node)
  claim if @open.last()?.node == node { result == @open.size }

  index = @open.partition_point(entry => entry.node < node)
  if @open.get(index)?.node == node { @if_in_reach(index + 1) } else { 0 }
}

internal fn Draft.add_text(edit self, text: Str, span: Span) {
  from text
  proved require span.start <= span.end
  proved require @has_room_for(if text.is_blank() { :blank_text } else { :text })

  @nodes.push(Node { parent: @open.last()?.node, item: :text(text), span })
}

internal fn Draft.add_comment(edit self, text: Str, span: Span) {
  from text
  proved require span.start <= span.end

  @nodes.push(Node { parent: @open.last()?.node, item: :comment(text), span })
}

internal fn Draft.open_element(
  edit self,
  id: TagId,
  origin: Origin,
  attributes: Attributes,
  span: Span,
) -> NodeId {
  from attributes
  proved require span.start <= span.end
  proved require @has_room_for(:element(id))
  proved require if origin is :reopened(original) {
    is_original(@nodes, original, @schema.tags[id])
      and @nodes[original].item is :element(first)
      and identical(first.unread, attributes)
      and @can_afford(original)
      and are_seals_open(original, @nodes, @open)
  }

  proved require if @schema.tags[id].is_exclusive {
    match origin {
      :written => are_copies_before(span.start, @schema.tags[id], @nodes)
      :reopened(original) => is_latest(original, @schema.tags[id], @nodes)
      :implied => true
    }
  }

  claim @open.last() is some(last)
    and @open == old @open + [Open { ..last, node: result, id, origin }]

  if origin is :reopened(original) { @spent += @cost_of(original) }
  node = @nodes.size
  element = Element { tag: @schema.tags[id], origin, unread: attributes }
  @nodes.push(Node { parent: @open.last()?.node, item: :element(element), span })
  var entry = Open {
    node,
    id,
    origin,
    seal_depth: @seal_depth(),
    implied_depth: @implied_depth(id),
    written_depth: @written_depth(id),
  }

  if @is_sealed(entry) { entry.seal_depth = @open.size + 1 }
  if origin is :implied { entry.implied_depth = @open.size + 1 }
  if origin is :written { entry.written_depth = @open.size + 1 }
  @open.push(entry)
  @depths[id].push(@open.size)
  node
}

internal fn Draft.close_innermost(edit self) -> Open {
  require not @open.is_empty()
  claim old @open == @open + [result]
  claim @open.size == old @open.size - 1

  closed = @open.remove(@open.size - 1)
  _ = @depths[closed.id].pop()
  closed
}

internal fn Draft.into_nodes(take self) -> List<Node> {
  claim result == old @nodes

  take @nodes
}
