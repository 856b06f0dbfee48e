// Finds the element that a tag ends, and closes it along with all that's open inside it.
part of builder

// What ends an element: its own end tag, or the next start tag if its tag is exclusive.
type Ender = end_tag | start_tag

// Formatting is paired with its end tag as the author wrote them, whatever has become of the
// element since. Any other end tag belongs to the innermost open element with its name, leaving out
// formatting that's overdue. An exclusive start tag ends whatever an end tag in its place would.
fn Builder.end_element(edit self, id: TagId, ender: Ender) {
  require id < @schema.tags.size
  proved require ender == :end_tag or @schema.tags[id].is_exclusive
  claim identical(@draft.nodes, old @draft.nodes)
  claim @draft.keeps_seals(old @draft.open) or @schema.tags[id].is_sealed
  claim @draft.keeps_ancestors_of(id, old @draft.open)
  claim if @schema.tags[id].is_exclusive and @schema.tags[id].kind == :formatting {
    @unended[id].size == 0
  }

  claim if (old self).owes_repair() and @log.repairs.size == 0 { @owes_repair() }
  claim if ender == :start_tag
      and (old self).is_unrepaired()
      and not (old self).has_link_to_end(id) {
    identical(self, old self)
  }

  claim if ender == :start_tag
      and (old self).is_unrepaired()
      and (old self).has_link_to_end(id)
      and needs_every_end_tag(@schema.tags)
      and @log.repairs.size == 0 {
    @owes_repair()
  }

  claim if ender == :end_tag and (old self).is_unrepaired() and (old @draft.open).last()?.id == id {
    @is_unrepaired() and @draft.open == (old @draft.open)[..old @draft.open.size - 1]
  }

  claim if ender == :end_tag
      and (old self).is_unrepaired()
      and needs_every_end_tag(@schema.tags)
      and @log.repairs.size == 0 {
    (old @draft.open).last()?.id == id
  }

  prove every other in 0..@unended.size {
    (nodes_with_tag(@draft.open, other).last() else 0) <= (@draft.open.last()?.node else 0)
  } by {
    last_has_tag(@draft.open, other)
  }

  if @schema.tags[id].kind != :formatting {
    proof inline_link_is_found(self, id)
    return @end_at(@draft.depth_to_end(id), id, ender)
  }

  proof last_has_tag(@draft.open, id)
  proof formatting_link_is_found(self, id)
  original = @unended[id].last() else return @end_at(@draft.depth_of_implied(id), id, ender)
  spec is_valid = @is_unrepaired() and @draft.open.last()?.id == id
  prove if is_valid {
    @draft.open.last()?.node == original and @has_nothing_to_end_in(original)
  }

  prove if is_valid {
    @unended[id] == nodes_with_tag(@draft.open[..@draft.open.size - 1], id) + [original]
  }

  @end_formatting(Formatting { id, original }, ender)
  _ = @unended[id].pop()
}

// Ends this formatting, whether it's waiting, open or abandoned.
fn Builder.end_formatting(edit self, formatting: Formatting, ender: Ender) {
  proved require formatting.id < @schema.tags.size
    and is_original(@draft.nodes, formatting.original, @schema.tags[formatting.id])
  claim identical(@draft.nodes, old @draft.nodes)
  claim @draft.keeps_seals(old @draft.open)
  claim not @waiting.has(formatting)
  claim every entry in @draft.open {
    if entry.original() == formatting.original { @overdue.has(entry.node) }
  }

  claim if (old self).has_only_written() and @log.repairs.size == 0 {
    @has_only_written()
      and if ender == :start_tag {
        @draft.open == old @draft.open
      } else {
        (old @draft.open).last()?.node == formatting.original
          and @draft.open == (old @draft.open)[..old @draft.open.size - 1]
      }
  }

  claim if ender == :end_tag
      and (old self).is_unrepaired()
      and (old @draft.open).last()?.node == formatting.original
      and (old self).has_nothing_to_end_in(formatting.original) {
    @draft.open == (old @draft.open)[..old @draft.open.size - 1]
      and @unended == old @unended
      and @waiting.queues.size == 0
      and @overdue.size == 0
      and identical(@log, old @log)
  }

  Formatting { id, original } = formatting
  if @waiting.remove(formatting) {
    if ender == :start_tag {
      @log.add(:abandoned(original), @schema.tags[id].name, @offset, is_superseded: true)
    }

    return
  }

  node = @latest_node(original)
  depth = @draft.depth_of_node(node)
  if depth == 0 { @overdue.add(node) }
  @end_at(depth, id, ender)
}

// A depth of 0 means that the tag has nothing in reach to end.
fn Builder.end_at(edit self, depth: Size, id: TagId, ender: Ender) {
  require id < @schema.tags.size
  proved require depth <= @draft.open.size
  claim if depth > 0 { @draft.open.size < depth }
  claim @draft.open.size <= old @draft.open.size
    and @draft.open == (old @draft.open)[..@draft.open.size]
  claim every other: Formatting {
    if @waiting.has(other) {
      (old self).waiting.has(other) or (depth > 0 and (old self).is_open_past(depth, other))
    }
  }

  claim if depth == 0 and ender == :start_tag { identical(self, old self) }
  claim if (old self).must_report() and @log.repairs.size == 0 {
    if ender == :start_tag {
      depth == 0
    } else {
      0 < depth == old @draft.open.size
        and @draft.open == (old @draft.open)[..depth - 1]
        and (old @waiting.queues.size > 0 or @waiting.queues.size == 0)
    }
  }

  claim if depth == 0 or depth > (old self).draft.seal_depth() {
    @draft.keeps_seals(old @draft.open)
  }

  claim depth == 0 or @draft.keeps_seals((old @draft.open)[..depth - 1])

  claim if ender == :end_tag
      and 0 < depth == old @draft.open.size
      and old @overdue.size == 0
      and (old self).has_nothing_to_end_in((old @draft.open)[depth - 1].node) {
    @draft.open == (old @draft.open)[..depth - 1]
      and @unended == old @unended
      and @waiting.queues.size == 0
      and identical(@log, old @log)
  }

  if depth == 0 {
    if ender == :end_tag { @report(:dropped_end_tag, id) }
    return
  }

  @close_down_to(depth, ending: @draft.first_sealed_past(depth - 1))
  closed = @close_innermost()
  if ender == :start_tag and closed.origin is not :implied { @report(:closed(closed.node), id) }
  @close_overdue()
}

fn Builder.close_down_to(edit self, depth: Size, ending: NodeId?) {
  proved require depth <= @draft.open.size
  claim @draft.open == (old @draft.open)[..depth]
  claim every other: Formatting {
    if @waiting.has(other) {
      (old self).waiting.has(other) or (old self).is_open_past(depth, other)
    }
  }

  claim if depth == old @draft.open.size { identical(self, old self) }
  claim if (old self).must_report() and @log.repairs.size == 0 { identical(self, old self) }

  while @draft.open.size > depth {
    decreases @draft.open.size

    @close_early(ending)
  }
}

// Closes the innermost element, though its end tag hasn't come. `ending` is the outermost sealed
// element that's about to end, if any is.
fn Builder.close_early(edit self, ending: NodeId? = none) {
  require not @draft.open.is_empty()
  claim @draft.open == (old @draft.open)[..old @draft.open.size - 1]
  claim identical(@draft.nodes, old @draft.nodes)
  claim if (old self).must_report() { @log.repairs.size > 0 }
  claim every other: Formatting {
    if @waiting.has(other) and not (old self).waiting.has(other) {
      (old @draft.open).last() is some(last)
        and formatting_of(last) == other
        and not @overdue.has(last.node)
    }
  }

  closed = @close_innermost()

  // This saves the prover a long search.
  prove if (old self).must_report() {
    closed.origin is :written and not @schema.tags[closed.id].is_end_optional
  }

  if closed.origin is :implied or @schema.tags[closed.id].kind != :formatting {
    return @report_closed(closed)
  }

  is_sealed_in = ending is some(sealed) and sealed < closed.original()
  if is_sealed_in or @overdue.has(closed.node) { return @report(:closed(closed.node), closed.id) }

  @report(:cut_short(closed.node), closed.id)
  @keep_waiting(Formatting { id: closed.id, original: closed.original() })
}

// Closes the overdue formatting that has nothing left open inside it.
fn Builder.close_overdue(edit self) {
  claim @draft.open.size <= old @draft.open.size
  claim @draft.open == (old @draft.open)[..@draft.open.size]
  claim @draft.keeps_seals(old @draft.open)
  claim every other: Formatting {
    if @waiting.has(other) { (old self).waiting.has(other) }
  }

  claim if old @overdue.size == 0 { identical(self, old self) }
  claim if (old self).must_report() and @log.repairs.size == 0 { identical(self, old self) }

  while @draft.open.last() is some(innermost) and @overdue.has(innermost.node) {
    decreases @draft.open.size

    @close_early()
  }
}

fn Builder.close_innermost(edit self) -> Open {
  require not @draft.open.is_empty()
  claim old @draft.open == @draft.open + [result] and (old @draft.open).last() == result
  claim identical(@draft.nodes, old @draft.nodes)
  claim if @is_reopenable(result) {
    @may_wait(formatting_of(result))
      and (@overdue.has(result.node) or @is_current(formatting_of(result)))
  }

  claim not @is_open_past(0, formatting_of(result))
  claim every other: Formatting {
    if @waiting.has(other) { (old self).waiting.has(other) }
  }

  claim if (old self).has_nothing_to_end_in(result.node) {
    @unended == old @unended and @waiting.queues.size == 0 and identical(@log, old @log)
  }

  innermost = @draft.open[@draft.open.size - 1]
  if @draft.is_sealed(innermost) { @end_formatting_in(innermost.node) }
  @draft.close_innermost()
}

// No end tag was due for an element that nobody wrote, or whose end tag is optional.
fn Builder.report_closed(edit self, closed: Open) {
  require closed.id < @schema.tags.size

  if closed.origin is :implied or @schema.tags[closed.id].is_end_optional { return }
  @report(:closed(closed.node), closed.id)
}
