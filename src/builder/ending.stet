// Finds the element that a tag ends, and closes it along with all that's open inside it.
part of builder

// What ends an element: its own end tag, or the next start tag if its tag is exclusive.
type Ender = end_tag | start_tag

// Formatting is paired with its end tag as the author wrote them, whatever has become of the
// element since. Any other end tag belongs to the innermost open element with its name, leaving out
// formatting that's overdue. An exclusive start tag ends whatever an end tag in its place would.
fn Builder.end_element(edit self, id: TagId, ender: Ender) {
  require id < @schema.tags.size
  proved require ender == :end_tag or @schema.tags[id].is_exclusive
  claim identical(@draft.nodes, old @draft.nodes)
  claim @ends_element_strictly(old self, id, ender)

  // Only a sealed tag ends a sealed element, and a cell's never ends a table.
  claim @draft.keeps_seals(old @draft.open) or @schema.tags[id].is_sealed
  claim @draft.keeps_first_parents_of(id, old @draft.open)

  // No earlier link is left to be reopened.
  claim if @schema.tags[id].is_exclusive and @schema.tags[id].kind == :formatting {
    @unended[id].size == 0
  }

  proof strict_reader_finds_the_same(self, id)
  if @schema.tags[id].kind != :formatting {
    return @end_target(@draft.find_innermost(id), id, ender)
  }

  original = @unended[id].last() else return @end_target(@draft.find_implied(id), id, ender)
  @end_formatting(Formatting { id, original }, ender)
  _ = @unended[id].pop()
}

// Ends this formatting, whether it's waiting, open or abandoned.
fn Builder.end_formatting(edit self, formatting: Formatting, ender: Ender) {
  proved require formatting.id < @schema.tags.size
    and is_original(@draft.nodes, formatting.original, @schema.tags[formatting.id])
  claim identical(@draft.nodes, old @draft.nodes)
  claim @draft.keeps_seals(old @draft.open)
  claim @ends_formatting_strictly(old self, formatting, ender)

  // It won't be reopened: it isn't waiting, and it's only still open if it's overdue.
  claim not @waiting.has(formatting)
  claim every entry in @draft.open {
    if entry.original() == formatting.original { @overdue.has(entry.node) }
  }

  if @waiting.remove(formatting) {
    if ender == :start_tag { @abandon(formatting, :superseded) }
    return
  }

  node = @latest_node(formatting.original)
  target = @draft.find_node(node)
  if target is :out_of_reach { @overdue.add(node) }
  @end_target(target, formatting.id, ender)
}

// Closes the element that a tag has found. If that isn't open, is out of reach or is around an
// inner table, then an end tag is dropped, and a start tag ends nothing.
fn Builder.end_target(edit self, target: Target, id: TagId, ender: Ender) {
  require id < @schema.tags.size
  proved require if target is :at_depth(depth) { 0 < depth <= @draft.open.size }
  claim @has_only_closed(old self)
  claim @ends_target_strictly(old self, target, ender)

  // The target ends, and no sealed element around it does.
  claim if target is :at_depth(depth) {
    @draft.open.size < depth
      and @only_cuts_short_past(depth, old self)
      and @draft.keeps_seals((old @draft.open)[..depth - 1])
      and (depth <= (old self).draft.seal_depth() or @draft.keeps_seals(old @draft.open))
  } else {
    @adds_no_waiting(old self) and @draft.keeps_seals(old @draft.open)
  }

  :at_depth(depth) = target else {
    if ender == :end_tag { @report(:dropped_end_tag, id) }
    return
  }

  @close_down_to(depth, ending: @draft.first_sealed_past(depth - 1))
  closed = @close_innermost()
  if ender == :start_tag and closed.origin is not :implied { @report(:closed(closed.node), id) }
  @close_overdue()
}

// Closes all that's open deeper than this. `ending` is as for `close_early`.
fn Builder.close_down_to(edit self, depth: Size, ending: NodeId?) {
  proved require depth <= @draft.open.size
  claim @draft.open == (old @draft.open)[..depth]
  claim @only_cuts_short_past(depth, old self)
  claim if depth == old @draft.open.size { identical(self, old self) }
  claim @reports_any_change(old self)

  while @draft.open.size > depth {
    decreases @draft.open.size

    @close_early(ending)
  }
}

// Closes the innermost element, though its end tag hasn't come. `ending` is the outermost sealed
// element that's about to end, if any is.
fn Builder.close_early(edit self, ending: NodeId? = none) {
  require not @draft.open.is_empty()
  claim @draft.open == (old @draft.open)[..old @draft.open.size - 1]
  claim identical(@draft.nodes, old @draft.nodes)
  claim if (old self).must_report() { @log.repairs.size > 0 }
  claim every other: Formatting {
    if @waiting.has(other) and not (old self).waiting.has(other) {
      (old @draft.open).last() is some(last)
        and formatting_of(last) == other
        and not @overdue.has(last.node)
    }
  }

  closed = @close_innermost()

  // Each way out below then makes a repair.
  prove if (old self).must_report() {
    closed.origin is :written and not @schema.tags[closed.id].is_end_optional
  }

  if closed.origin is :implied or @schema.tags[closed.id].kind != :formatting {
    return @report_closed(closed)
  }

  ends_with_seal = ending is some(sealed) and sealed < closed.original()
  if ends_with_seal or @overdue.has(closed.node) { return @report(:closed(closed.node), closed.id) }

  @report(:cut_short(closed.node), closed.id)
  @keep_waiting(Formatting { id: closed.id, original: closed.original() })
}

// Closes the overdue formatting that has nothing left open inside it.
fn Builder.close_overdue(edit self) {
  claim @draft.open.size <= old @draft.open.size  // This lets `stet add` see that make_room ends.
  claim @has_only_closed(old self)
  claim @draft.keeps_seals(old @draft.open)
  claim @adds_no_waiting(old self)
  claim if old @overdue.size == 0 { identical(self, old self) }
  claim @reports_any_change(old self)

  while @draft.open.last() is some(innermost) and @overdue.has(innermost.node) {
    decreases @draft.open.size

    @close_early()
  }
}

// If the element is sealed, the formatting that started in it ends first. The caller reports the
// element itself.
fn Builder.close_innermost(edit self) -> Open {
  require not @draft.open.is_empty()
  claim old @draft.open == @draft.open + [result] and (old @draft.open).last() == result
  claim identical(@draft.nodes, old @draft.nodes)
  claim if @is_reopenable(result) {
    @may_wait(formatting_of(result))
      and (@overdue.has(result.node) or @is_current(formatting_of(result)))
  }

  claim not @is_open_past(0, formatting_of(result))
  claim @adds_no_waiting(old self)
  claim if (old self).has_nothing_to_end_in(result.node) { @has_ended_no_formatting(old self) }

  innermost = @draft.open[@draft.open.size - 1]
  if @draft.is_sealed(innermost) { @end_formatting_in(innermost.node) }
  @draft.close_innermost()
}

// No end tag was due for an element that nobody wrote, or whose end tag is optional.
fn Builder.report_closed(edit self, closed: Open) {
  require closed.id < @schema.tags.size

  if closed.origin is :implied or @schema.tags[closed.id].is_end_optional { return }
  @report(:closed(closed.node), closed.id)
}
