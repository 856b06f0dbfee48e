// A tree that's being built. Nodes are only ever added, inside the innermost open element.
part draft/searches, draft/terms

import ./attributes { Attributes }
import ./promises {
  are_copies_faithful, do_copies_keep_blocks_out, do_copies_stay_sealed_in, do_links_stay_ended,
  encloses, is_in_reading_order, is_inside_seal, is_original, is_written_with, keeps_out,
  obeys_table, repeated_bytes, seals,
}
import ./schema { Child, Schema, TagId, permits }
import ./tags { Tag }
import ./tokens { Span }
import ./tree { Element, Node, NodeId, Origin }

internal data Open {
  node: NodeId,
  id: TagId,
  origin: Origin,

  // These are as they were just after this element was opened, so closing it needs no search.
  seal_depth: Size,
  tag_depths: TagDepths,
}

// The depths of the innermost implied element and the innermost written one that have some tag.
internal data TagDepths { implied: Size = 0, written: Size = 0 }

// Returns the element that this one carries on, or else this one.
internal fn Open.original(self) -> NodeId {
  if @origin is :reopened(original) { original } else { @node }
}

// An open element's depth is 1 at the top level, so a depth of 0 only says that none is open.
internal type Draft {
  internal readonly schema: read Schema,
  internal readonly nodes: List<Node>,
  internal readonly open: List<Open>,  // The outermost is first.
  depths: List<List<Size>>,            // For each tag, these are the depths at which it's open.
  internal readonly allowance: Size,
  spent: Int = 0,  // This is how much of the allowance the reopened elements have used.
}
  // These are the promises that `parse` makes of its tree, and they hold after every node.
  claim obeys_table(@nodes)
  claim is_in_reading_order(@nodes)
  claim are_copies_faithful(@nodes)
  claim do_copies_keep_blocks_out(@nodes)
  claim do_copies_stay_sealed_in(@nodes)
  claim do_links_stay_ended(@nodes)

  // The copies stay within the allowance, and no start tag has a negative cost.
  claim @spent == repeated_bytes(@nodes) and 0 <= @spent <= @allowance
  claim every node in @nodes { node.span.start <= node.span.end }

  // Each open entry describes its node, which holds all the later ones. So a new node is checked
  // against its true parent, and an open one can be found by a binary search.
  claim every entry in @open { encloses(@nodes, entry.node, @nodes.size) }
  claim every entry in @open {
    entry.node < @nodes.size
      and entry.id < @schema.tags.size
      and @nodes[entry.node].item is :element(element)
      and element.tag == @schema.tags[entry.id]
      and element.origin == entry.origin
  }
  claim every j in 0..@open.size {
    every i in 0..j { @open[i].node < @open[j].node }
  }

  // `depths` lists every open element under its tag, in order, so the last is the innermost.
  claim @depths.size == @schema.tags.size
  claim every id, depths in @depths {
    every depth in depths { 1 <= depth <= @open.size and @open[depth - 1].id == id }
  }
  claim every index, entry in @open { entry.id < @depths.size and @depths[entry.id].has(index + 1) }
  claim every depths in @depths {
    every j in 0..depths.size {
      every i in 0..j { depths[i] < depths[j] }
    }
  }

  // No written element with an entry's tag is deeper than `tag_depths` says, so an inner table is
  // never missed. The implied element that it gives is one, so ending that needs no repair.
  claim every index, entry in @open {
    entry.tag_depths.implied <= index + 1 and entry.tag_depths.written <= index + 1
  }
  claim every j in 0..@open.size {
    every i in @open[j].tag_depths.written..=j {
      @open[i].id != @open[j].id or @open[i].origin is not :written
    }
  }
  claim every entry in @open {
    entry.tag_depths.implied == 0
      or (@open.get(entry.tag_depths.implied - 1) is some(outer)
        and outer.origin == :implied
        and outer.id == entry.id)
  }

  // `seal_depth` is that of the innermost sealed element, which decides what's out of reach.
  claim every index, entry in @open { entry.seal_depth <= index + 1 }
  claim every j in 0..@open.size {
    every i in @open[j].seal_depth..=j { not seals(@schema.tags[@open[i].id], @open[i].origin) }
  }
  claim every entry in @open {
    entry.seal_depth == 0
      or (@open.get(entry.seal_depth - 1) is some(outer)
        and outer.id < @schema.tags.size
        and seals(@schema.tags[outer.id], outer.origin))
  }

  // Neither an open element nor its original is in a sealed element that has ended.
  claim every entry in @open { are_seals_open(entry.node, @nodes, @open) }
  claim every entry in @open { are_seals_open(entry.original(), @nodes, @open) }

internal fn Draft.new(schema: Schema, allowance: Size) -> Draft {
  Draft {
    schema,
    nodes: [],
    open: [],
    depths: List.filled(schema.tags.size, List<Size>()),
    allowance,
  }
}

// Returns whether the child may be the next thing that's added.
internal fn Draft.accepts(self, child: Child) -> Bool {
  require child is not :element(id) or id < @schema.tags.size
  claim result == @has_room_for(child)

  @schema.allows(@open.last()?.id, child) and not @is_block_in_copy(child)
}

// The author didn't put a block in reopened formatting, so that formatting's end tag mustn't close
// it. Only a block that names the formatting as a parent may go there.
fn Draft.is_block_in_copy(self, child: Child) -> Bool {
  require child is not :element(id) or id < @schema.tags.size

  :element(id) = child else return false
  innermost = @open.last() else return false
  holder = @schema.tags[innermost.id]
  innermost.origin is :reopened(_)
    and holder.holds is :anything
    and @schema.tags[id].kind == :block
    and not @schema.tags[id].parents.has(holder.name)
}

// Returns whether enough of the allowance is left to reopen this written element.
internal fn Draft.can_afford(self, original: NodeId) -> Bool {
  require original < @nodes.size

  @cost_of(original) <= @allowance - @spent
}

fn Draft.cost_of(self, original: NodeId) -> Int {
  require original < @nodes.size

  @nodes[original].span.end - @nodes[original].span.start
}

// An implied element seals nothing.
internal fn Draft.is_sealed(self, entry: Open) -> Bool {
  require entry.id < @schema.tags.size

  entry.origin is :written and @schema.tags[entry.id].is_sealed
}

// Returns the depth of the innermost sealed element, or 0 if none is open.
internal fn Draft.seal_depth(self) -> Size { @open.last()?.seal_depth else 0 }

// Returns the outermost sealed element that's open deeper than this. It may look at every element
// that's deeper, so only call it to close those.
internal fn Draft.first_sealed_past(self, depth: Size) -> NodeId? {
  require depth <= @open.size

  @open[depth..].first_where(entry => @is_sealed(entry))?.node
}

internal fn Draft.add_text(edit self, text: Str, span: Span) {
  from text
  proved require span.start <= span.end
  proved require @has_room_for(if text.is_blank() { :blank_text } else { :text })

  @nodes.push(Node { parent: @open.last()?.node, item: :text(text), span })
}

internal fn Draft.add_comment(edit self, text: Str, span: Span) {
  from text
  proved require span.start <= span.end

  @nodes.push(Node { parent: @open.last()?.node, item: :comment(text), span })
}

internal fn Draft.open_element(
  edit self,
  id: TagId,
  origin: Origin,
  attributes: Attributes,
  span: Span,
) -> NodeId {
  from attributes
  proved require span.start <= span.end
  proved require @has_room_for(:element(id))
  proved require if origin is :reopened(original) {
    is_original(@nodes, original, @schema.tags[id])
      and @nodes[original].item is :element(first)
      and identical(first.unread, attributes)
      and @can_afford(original)
      and are_seals_open(original, @nodes, @open)
  }

  proved require if @schema.tags[id].is_exclusive {
    match origin {
      :written => are_copies_before(span.start, @schema.tags[id], @nodes)
      :reopened(original) => is_latest(original, @schema.tags[id], @nodes)
      :implied => true
    }
  }

  claim @open.last() is some(last)
    and @open == old @open + [Open { ..last, node: result, id, origin }]

  if origin is :reopened(original) { @spent += @cost_of(original) }
  node = @nodes.size
  element = Element { tag: @schema.tags[id], origin, unread: attributes }
  @nodes.push(Node { parent: @open.last()?.node, item: :element(element), span })
  var entry = Open { node, id, origin, seal_depth: @seal_depth(), tag_depths: @tag_depths(id) }
  depth = @open.size + 1
  if @is_sealed(entry) { entry.seal_depth = depth }
  if origin is :implied { entry.tag_depths.implied = depth }
  if origin is :written { entry.tag_depths.written = depth }
  @open.push(entry)
  @depths[id].push(depth)
  node
}

internal fn Draft.close_innermost(edit self) -> Open {
  require not @open.is_empty()
  claim old @open == @open + [result]
  claim @open.size == old @open.size - 1

  closed = @open.remove(@open.size - 1)
  _ = @depths[closed.id].pop()
  closed
}

internal fn Draft.into_nodes(take self) -> List<Node> {
  claim result == old @nodes

  take @nodes
}
