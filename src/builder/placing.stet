// Makes room for a text or an element, by closing what can't hold it and implying what it lacks.
part of builder

// Makes room for a child that needs no particular parent. A list that the author started is kept
// open, by giving the child an item of its own. One that was only implied just ends.
fn Builder.make_room(edit self, child: Child) {
  proved require permits(@schema.tags, none, child)
  claim if (old self).draft.has_room_for(child) { identical(self, old self) }
  claim @reports_any_change(old self)
  claim @pieces() == (old self).pieces()
  claim @draft.has_room_for(child)
  claim @draft.keeps_seals(old @draft.open)

  while not @draft.accepts(child) {
    decreases @draft.open.size
    invariant @draft.keeps_seals(old @draft.open)
    invariant @reports_any_change(old self)

    innermost = @draft.open[@draft.open.size - 1]
    if innermost.origin is not :implied
        and @schema.tags[innermost.id].holds is :only(_)
        and @schema.with_wrappers_for(innermost.id, child) is some(chain) {
      return @imply_inward(chain)
    }

    @close_early()
    @close_overdue()
  }
}

// The first of the chain is the innermost open element already.
fn Builder.imply_inward(edit self, chain: [TagId]) {
  proved require @draft.open.last() is some(innermost)
    and @schema.tags[innermost.id].holds is :only(_)
    and leads_in(chain, innermost.id, @schema.tags)
  claim chain.size == 1 or @log.repairs.size > 0
  claim @pieces() == (old self).pieces()
  claim @draft.keeps_seals(old @draft.open)
  claim @draft.open.last()?.id == chain.last()
  claim chain.size == 1 or @draft.open.last()?.origin == :implied

  for index in 1..chain.size {
    invariant @draft.open.last()?.id == chain[index - 1]
    invariant index == 1 or @draft.open.last()?.origin == :implied
    invariant @pieces() == (old self).pieces()  // An implied element isn't one of the pieces.

    @imply(chain[index])
  }
}

// Makes room for an element, and implies the first parents that it lacks.
fn Builder.make_room_for_element(edit self, id: TagId) {
  require id < @schema.tags.size
  claim if (old self).draft.has_room_for(:element(id)) { identical(self, old self) }
  claim @reports_any_change(old self)
  claim @pieces() == (old self).pieces()
  claim @draft.has_room_for(:element(id))
  claim @draft.keeps_seals(old @draft.open)
    or names_sealed_parent(@schema.with_first_parents(id), @schema.tags)

  if @draft.accepts(:element(id)) { return }

  chain = @schema.with_first_parents(id)
  outermost = @make_room_for_one_of(chain)
  for index in reverse 0..outermost {
    invariant @pieces() == (old self).pieces()  // An implied element isn't one of the pieces.

    @imply(chain[index + 1])
  }
}

// Makes room for an element or else for one of its first parents, and returns that one's index.
fn Builder.make_room_for_one_of(edit self, chain: [TagId]) -> Size {
  proved require chain.size > 0 and leads_out(chain, chain[0], @schema.tags)
  claim @reports_any_change(old self)
  claim @pieces() == (old self).pieces()
  claim result < chain.size and @draft.has_room_for(:element(chain[result]))
  claim @draft.keeps_seals(old @draft.open) or names_sealed_parent(chain, @schema.tags)

  while @find_parent(chain) is some((index, depth)) {
    decreases @draft.open.size
    invariant @draft.keeps_seals(old @draft.open) or names_sealed_parent(chain, @schema.tags)

    // A parent that's overdue ends along with its contents, and then the search starts again.
    @close_down_to(depth, ending: @draft.first_sealed_past(depth))
    @close_overdue()
    if @draft.open.size == depth { return index }
  }

  last = chain.size - 1
  @make_room(:element(chain[last]))
  last
}

// Returns the index of the first in the chain that has a parent to go to, and that parent's depth.
//
// An element that needs a parent goes back to one that's open, which is how a list item ends the
// one before it. But a cell in an inner table gets a new row there, and doesn't end that table.
fn Builder.find_parent(self, chain: [TagId]) -> (Size, Size)? {
  proved require chain.size > 0 and leads_out(chain, chain[0], @schema.tags)
  claim if result is some((index, depth)) {
    index < chain.size
      and depth <= @draft.open.size
      and has_room_in(@draft.open[..depth], :element(chain[index]), @schema.tags)
      and (depth >= @draft.seal_depth() or names_sealed_parent(chain, @schema.tags))
  }

  for index, id in chain[..chain.size - 1] {
    if @draft.accepts(:element(id)) { return (index, @draft.open.size) }

    depth = @draft.innermost_in_reach(@schema.parents_of(id)) else continue
    first_parent = chain[index + 1]
    table_depth = @draft.innermost_in_reach(@schema.first_parents(first_parent))
    is_in_inner_table = table_depth is some(inner) and inner > depth
    if not is_in_inner_table { return (index, depth) }
  }

  none
}

// Opens an element that the author left out, and reports it.
fn Builder.imply(edit self, id: TagId) {
  proved require @draft.has_room_for(:element(id))
  claim @draft.open.last()?.id == id and @draft.open.last()?.origin == :implied
  claim @pieces() == (old self).pieces()

  node = @draft.open_element(id, :implied, attributes_in("", @schema, @syntax), @empty_span())
  @log.add(:implied(node), @schema.tags[id].name, @offset)
}
