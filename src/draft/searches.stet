// Finds the open element that a tag ends or goes back to, if it's in reach.
part of draft

// What a tag finds when it looks for an element to end.
internal type Target =
  | at_depth(Size)      // It can end the element that's open there.
  | not_open            // There's no such element, or it has been closed.
  | out_of_reach        // A sealed element is open inside it, and its own tag isn't sealed.
  | around_inner_table  // It's like a cell with a sealed table open inside it.

// Looks for the innermost open element with this tag. A cell's end tag can't end that if a sealed
// table is open inside it, since it was likely meant for that table.
internal fn Draft.find_innermost(self, id: TagId) -> Target {
  require id < @schema.tags.size
  claim if not @schema.tags[id].is_sealed or @open.last()?.id == id {
    result == @target_at(@depth_of(id))
  }

  claim if result is :at_depth(depth) {
    result == @target_at(@depth_of(id)) and every index in depth..@open.size {
      not (@is_sealed(@open[index]) and @schema.first_parents(id).has(@open[index].id))
    }
  }

  target = @target_at(@depth_of(id))
  if target is :at_depth(depth) and @has_inner_table(id, depth) { return :around_inner_table }
  target
}

// Returns whether the tag is sealed, and a sealed element that's one of its first parents is open
// deeper than this. A sealed tag's parents are sealed too, so any written one counts.
fn Draft.has_inner_table(self, id: TagId, depth: Size) -> Bool {
  require id < @schema.tags.size

  @schema.tags[id].is_sealed
    and @schema.first_parents(id).any(parent => @tag_depths(parent).written > depth)
}

// Looks for the innermost implied element with this tag.
internal fn Draft.find_implied(self, id: TagId) -> Target {
  require id < @schema.tags.size

  @target_at(@tag_depths(id).implied)
}

internal fn Draft.find_node(self, node: NodeId) -> Target {
  claim if result is :at_depth(depth) { 0 < depth <= @open.size and @open[depth - 1].node == node }
  claim if @open.last()?.node == node { result == :at_depth(@open.size) }
  claim result is :at_depth(_) | :out_of_reach or every entry in @open { entry.node != node }

  index = @open.partition_point(entry => entry.node < node)
  if @open.get(index)?.node == node { @target_at(index + 1) } else { :not_open }
}

// Returns the depth of the innermost element that has one of these tags and is in reach.
internal fn Draft.innermost_in_reach(self, ids: [TagId]) -> Size? {
  proved require every id in ids { id < @schema.tags.size }
  claim if result is some(depth) {
    0 < depth <= @open.size
      and ids.has(@open[depth - 1].id)
      and @target_at(depth) == :at_depth(depth)
  }

  var innermost: Size? = none
  for id in ids {
    if @target_at(@depth_of(id)) is :at_depth(depth) { innermost = max(depth, innermost else 0) }
  }

  innermost
}

// A sealed element puts those around it out of reach, unless their tag is sealed too.
fn Draft.target_at(self, depth: Size) -> Target {
  require depth <= @open.size

  if depth == 0 { return :not_open }
  is_in_reach = depth >= @seal_depth() or @schema.tags[@open[depth - 1].id].is_sealed
  if is_in_reach { :at_depth(depth) } else { :out_of_reach }
}

// Returns the depth of the innermost open element with this tag, in reach or not.
fn Draft.depth_of(self, id: TagId) -> Size {
  require id < @schema.tags.size
  claim result == 0 or (result <= @open.size and @open[result - 1].id == id)
  claim if @open.last()?.id == id { result == @open.size }

  @depths[id].last() else 0
}

fn Draft.tag_depths(self, id: TagId) -> TagDepths {
  require id < @schema.tags.size
  claim result.written <= @open.size
  claim every index in result.written..@open.size {
    @open[index].id != id or @open[index].origin is not :written
  }

  depth = @depths[id].last() else return TagDepths {}
  @open[depth - 1].tag_depths
}
