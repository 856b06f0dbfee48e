// A tree that's being built. Nodes are only ever added, inside the innermost open element.
import ./attributes { Attributes }
import ./promises {
  are_copies_faithful, do_copies_keep_blocks_out, do_copies_stay_sealed_in, do_links_stay_ended,
  encloses, is_in_reading_order, is_inside_seal, is_original, is_written_with, keeps_out,
  obeys_table, repeated_bytes, seals,
}
import ./schema { Child, Schema, TagId, permits }
import ./tags { Tag }
import ./tokens { Span }
import ./tree { Element, Node, NodeId, Origin }

internal data Open {
  node: NodeId,
  id: TagId,
  origin: Origin,

  // These are as they were just after this element was opened, so closing it needs no search.
  seal_depth: Size,
  tag_depths: TagDepths,
}

// The depths of the innermost implied element and the innermost written one that have some tag.
internal data TagDepths { implied: Size = 0, written: Size = 0 }

// Returns the element that this one carries on, or else this one.
internal fn Open.original(self) -> NodeId {
  if @origin is :reopened(original) { original } else { @node }
}

// What a tag finds when it looks for an element to end.
internal type Target =
  | at_depth(Size)      // It can end the element that's open there.
  | not_open            // There's no such element, or it has been closed.
  | out_of_reach        // A sealed element is open inside it, and its own tag isn't sealed.
  | around_inner_table  // It's like a cell with a sealed table open inside it.

// An open element's depth is 1 at the top level, so a depth of 0 only says that none is open.
internal type Draft {
  internal readonly schema: read Schema,
  internal readonly nodes: List<Node>,
  internal readonly open: List<Open>,  // The outermost is first.
  depths: List<List<Size>>,            // For each tag, these are the depths at which it's open.
  internal readonly allowance: Size,
  spent: Int = 0,  // This is how much of the allowance the reopened elements have used.
}
  claim @depths.size == @schema.tags.size
  claim obeys_table(@nodes)
  claim is_in_reading_order(@nodes)
  claim are_copies_faithful(@nodes)
  claim do_copies_keep_blocks_out(@nodes)
  claim do_copies_stay_sealed_in(@nodes)
  claim do_links_stay_ended(@nodes)
  claim @spent == repeated_bytes(@nodes) and 0 <= @spent <= @allowance
  claim every node in @nodes { node.span.start <= node.span.end }
  claim every entry in @open { encloses(@nodes, entry.node, @nodes.size) }
  claim every entry in @open {
    entry.node < @nodes.size
      and entry.id < @schema.tags.size
      and @nodes[entry.node].item is :element(element)
      and element.tag == @schema.tags[entry.id]
      and element.origin == entry.origin
  }
  claim every j in 0..@open.size {
    every i in 0..j { @open[i].node < @open[j].node }
  }
  claim every id, depths in @depths {
    every depth in depths { 1 <= depth <= @open.size and @open[depth - 1].id == id }
  }
  claim every index, entry in @open { entry.id < @depths.size and @depths[entry.id].has(index + 1) }
  claim every depths in @depths {
    every j in 0..depths.size {
      every i in 0..j { depths[i] < depths[j] }
    }
  }
  claim every index, entry in @open {
    entry.seal_depth <= index + 1 and entry.tag_depths.implied <= index + 1
  }
  claim every index, entry in @open { entry.tag_depths.written <= index + 1 }
  claim every j in 0..@open.size {
    every i in @open[j].tag_depths.written..=j {
      @open[i].id != @open[j].id or @open[i].origin is not :written
    }
  }
  claim every entry in @open {
    entry.tag_depths.implied == 0
      or (@open.get(entry.tag_depths.implied - 1) is some(outer)
        and outer.origin == :implied
        and outer.id == entry.id)
  }
  claim every j in 0..@open.size {
    every i in @open[j].seal_depth..=j { not seals(@schema.tags[@open[i].id], @open[i].origin) }
  }
  claim every entry in @open {
    entry.seal_depth == 0
      or (@open.get(entry.seal_depth - 1) is some(outer)
        and outer.id < @schema.tags.size
        and seals(@schema.tags[outer.id], outer.origin))
  }
  claim every entry in @open { are_seals_open(entry.node, @nodes, @open) }
  claim every entry in @open { are_seals_open(entry.original(), @nodes, @open) }

// Every sealed element that this node is inside is still open.
internal spec fn are_seals_open(node: NodeId, nodes: [Node], open: [Open]) -> Bool {
  node < nodes.size and every outer in 0..node {
    if is_inside_seal(nodes, node, outer) {
      any entry in open { entry.node == outer }
    }
  }
}

// No start tag with this name has come since this node.
internal spec fn is_latest(node: NodeId, tag: Tag, nodes: [Node]) -> Bool {
  every later in node + 1..nodes.size { not is_written_with(nodes[later], tag) }
}

// Nothing with this tag has been reopened at this offset, or after it.
internal spec fn are_copies_before(offset: Size, tag: Tag, nodes: [Node]) -> Bool {
  every node in nodes {
    if node.item is :element(element) and element.origin is :reopened(_) and element.tag == tag {
      node.span.start < offset
    }
  }
}

internal fn Draft.new(schema: Schema, allowance: Size) -> Draft {
  Draft {
    schema,
    nodes: [],
    open: [],
    depths: List.filled(schema.tags.size, List<Size>()),
    allowance,
  }
}

// Returns whether the child may be the next thing that's added.
internal fn Draft.accepts(self, child: Child) -> Bool {
  require child is not :element(id) or id < @schema.tags.size
  claim result == @has_room_for(child)

  @schema.allows(@open.last()?.id, child) and not @is_block_in_copy(child)
}

// The author didn't put a block in reopened formatting, so that formatting's end tag mustn't close
// it. Only a block that names the formatting as a parent may go there.
fn Draft.is_block_in_copy(self, child: Child) -> Bool {
  require child is not :element(id) or id < @schema.tags.size

  :element(id) = child else return false
  innermost = @open.last() else return false
  holder = @schema.tags[innermost.id]
  innermost.origin is :reopened(_)
    and holder.holds is :anything
    and @schema.tags[id].kind == :block
    and not @schema.tags[id].parents.has(holder.name)
}

internal spec fn Draft.has_room_for(self, child: Child) -> Bool {
  has_room_in(@open, child, @schema.tags)
}

internal spec fn has_room_in(open: [Open], child: Child, tags: [Tag]) -> Bool {
  permits(tags, open.last()?.id, child)
    and if child is :element(id) and open.last() is some(innermost) {
      not keeps_out(tags[innermost.id], innermost.origin, tags[id])
    }
}

// Returns whether enough of the allowance is left to reopen this written element.
internal fn Draft.can_afford(self, original: NodeId) -> Bool {
  require original < @nodes.size

  @cost_of(original) <= @allowance - @spent
}

fn Draft.cost_of(self, original: NodeId) -> Int {
  require original < @nodes.size

  @nodes[original].span.end - @nodes[original].span.start
}

// An implied element seals nothing.
internal fn Draft.is_sealed(self, entry: Open) -> Bool {
  require entry.id < @schema.tags.size

  entry.origin is :written and @schema.tags[entry.id].is_sealed
}

// Each sealed element that was open before is still open.
internal spec fn Draft.keeps_seals(self, before: [Open]) -> Bool {
  every index, entry in before {
    if entry.id < @schema.tags.size and seals(@schema.tags[entry.id], entry.origin) {
      index < @open.size and @open[index] == entry
    }
  }
}

// Each sealed element that was open before is still open, if its tag is this one's first parent, or
// that one's first parent, and so on up.
internal spec fn Draft.keeps_first_parents_of(self, id: TagId, before: [Open]) -> Bool {
  id < @schema.tags.size and every index, entry in before {
    if entry.id != id and @schema.with_first_parents(id).has(entry.id) {
      not seals(@schema.tags[entry.id], entry.origin) or @open.get(index) == entry
    }
  }
}

// Returns the depth of the innermost sealed element, or 0 if none is open.
internal fn Draft.seal_depth(self) -> Size { @open.last()?.seal_depth else 0 }

// Returns the outermost sealed element that's open deeper than this. It may look at every element
// that's deeper, so only call it to close those.
internal fn Draft.first_sealed_past(self, depth: Size) -> NodeId? {
  require depth <= @open.size

  @open[depth..].first_where(entry => @is_sealed(entry))?.node
}

// Returns the depth of the innermost open element with this tag, in reach or not.
fn Draft.depth_of(self, id: TagId) -> Size {
  require id < @schema.tags.size
  claim result == 0 or (result <= @open.size and @open[result - 1].id == id)
  claim if @open.last()?.id == id { result == @open.size }

  @depths[id].last() else 0
}

fn Draft.tag_depths(self, id: TagId) -> TagDepths {
  require id < @schema.tags.size
  claim result.written <= @open.size
  claim every index in result.written..@open.size {
    @open[index].id != id or @open[index].origin is not :written
  }

  depth = @depths[id].last() else return TagDepths {}
  @open[depth - 1].tag_depths
}

// A sealed element puts those around it out of reach, unless their tag is sealed too.
fn Draft.target_at(self, depth: Size) -> Target {
  require depth <= @open.size

  if depth == 0 { return :not_open }
  is_in_reach = depth >= @seal_depth() or @schema.tags[@open[depth - 1].id].is_sealed
  if is_in_reach { :at_depth(depth) } else { :out_of_reach }
}

// Looks for the innermost open element with this tag. A cell's end tag can't end that if a sealed
// table is open inside it, since it was likely meant for that table.
internal fn Draft.find_innermost(self, id: TagId) -> Target {
  require id < @schema.tags.size
  claim if not @schema.tags[id].is_sealed or @open.last()?.id == id {
    result == @target_at(@depth_of(id))
  }

  claim if result is :at_depth(depth) {
    result == @target_at(@depth_of(id)) and every index in depth..@open.size {
      not (@is_sealed(@open[index]) and @schema.first_parents(id).has(@open[index].id))
    }
  }

  target = @target_at(@depth_of(id))
  if target is :at_depth(depth) and @has_inner_table(id, depth) { return :around_inner_table }
  target
}

// Returns whether the tag is sealed, and a sealed element that's one of its first parents is open
// deeper than this. A sealed tag's parents are sealed too, so any written one counts.
fn Draft.has_inner_table(self, id: TagId, depth: Size) -> Bool {
  require id < @schema.tags.size

  @schema.tags[id].is_sealed
    and @schema.first_parents(id).any(parent => @tag_depths(parent).written > depth)
}

// Looks for the innermost implied element with this tag.
internal fn Draft.find_implied(self, id: TagId) -> Target {
  require id < @schema.tags.size

  @target_at(@tag_depths(id).implied)
}

internal fn Draft.find_node(self, node: NodeId) -> Target {
  claim if result is :at_depth(depth) { 0 < depth <= @open.size and @open[depth - 1].node == node }
  claim if @open.last()?.node == node { result == :at_depth(@open.size) }
  claim result is :at_depth(_) | :out_of_reach or every entry in @open { entry.node != node }

  index = @open.partition_point(entry => entry.node < node)
  if @open.get(index)?.node == node { @target_at(index + 1) } else { :not_open }
}

// Returns the depth of the innermost element that has one of these tags and is in reach.
internal fn Draft.innermost_in_reach(self, ids: [TagId]) -> Size? {
  proved require every id in ids { id < @schema.tags.size }
  claim if result is some(depth) {
    0 < depth <= @open.size
      and ids.has(@open[depth - 1].id)
      and @target_at(depth) == :at_depth(depth)
  }

  var innermost: Size? = none
  for id in ids {
    if @target_at(@depth_of(id)) is :at_depth(depth) { innermost = max(depth, innermost else 0) }
  }

  innermost
}

internal fn Draft.add_text(edit self, text: Str, span: Span) {
  from text
  proved require span.start <= span.end
  proved require @has_room_for(if text.is_blank() { :blank_text } else { :text })

  @nodes.push(Node { parent: @open.last()?.node, item: :text(text), span })
}

internal fn Draft.add_comment(edit self, text: Str, span: Span) {
  from text
  proved require span.start <= span.end

  @nodes.push(Node { parent: @open.last()?.node, item: :comment(text), span })
}

internal fn Draft.open_element(
  edit self,
  id: TagId,
  origin: Origin,
  attributes: Attributes,
  span: Span,
) -> NodeId {
  from attributes
  proved require span.start <= span.end
  proved require @has_room_for(:element(id))
  proved require if origin is :reopened(original) {
    is_original(@nodes, original, @schema.tags[id])
      and @nodes[original].item is :element(first)
      and identical(first.unread, attributes)
      and @can_afford(original)
      and are_seals_open(original, @nodes, @open)
  }

  proved require if @schema.tags[id].is_exclusive {
    match origin {
      :written => are_copies_before(span.start, @schema.tags[id], @nodes)
      :reopened(original) => is_latest(original, @schema.tags[id], @nodes)
      :implied => true
    }
  }

  claim @open.last() is some(last)
    and @open == old @open + [Open { ..last, node: result, id, origin }]

  if origin is :reopened(original) { @spent += @cost_of(original) }
  node = @nodes.size
  element = Element { tag: @schema.tags[id], origin, unread: attributes }
  @nodes.push(Node { parent: @open.last()?.node, item: :element(element), span })
  var entry = Open { node, id, origin, seal_depth: @seal_depth(), tag_depths: @tag_depths(id) }
  depth = @open.size + 1
  if @is_sealed(entry) { entry.seal_depth = depth }
  if origin is :implied { entry.tag_depths.implied = depth }
  if origin is :written { entry.tag_depths.written = depth }
  @open.push(entry)
  @depths[id].push(depth)
  node
}

internal fn Draft.close_innermost(edit self) -> Open {
  require not @open.is_empty()
  claim old @open == @open + [result]
  claim @open.size == old @open.size - 1

  closed = @open.remove(@open.size - 1)
  _ = @depths[closed.id].pop()
  closed
}

internal fn Draft.into_nodes(take self) -> List<Node> {
  claim result == old @nodes

  take @nodes
}
