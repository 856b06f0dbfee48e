// The terms and lemmas that prove that valid input gets no repairs, and that other input gets one
// unless an end tag may be left out. Nothing here is run.
//
// The proof follows the strict reader in promises.stet a token at a time. While that reader finds
// no fault, the builder is unrepaired and agrees with it. After a fault, there's a repair or one is
// owed.
part of builder

// If the input is still valid after this token, the builder has done what a strict reader would.
spec fn Builder.follows_strictly(self, before: Builder, token: Token) -> Bool {
  if before.is_unrepaired()
      and read_strictly(before.as_strict(), token, @source, @schema.tags) is some(strict) {
    @is_unrepaired() and @as_strict() == strict
  }
}

// If the input is invalid after this token, there's been a repair or one is owed.
spec fn Builder.reports_fault(self, before: Builder, token: Token) -> Bool {
  is_fault = before.is_unrepaired()
    and needs_every_end_tag(@schema.tags)
    and read_strictly(before.as_strict(), token, @source, @schema.tags) is none
  if is_fault or before.owes_repair() { @log.repairs.size > 0 or @owes_repair() }
}

spec fn Builder.as_strict(self) -> Strict {
  Strict {
    open: @draft.open.map(entry => (entry.id, Int(entry.node))),
    parents: parents_in_tree(@draft.nodes),
  }
}

// Until the first repair, all that's open was written, and all unended formatting is open.
spec fn Builder.is_unrepaired(self) -> Bool {
  @log.repairs.size == 0
    and @waiting.queues.size == 0
    and @latest_copies.size == 0
    and @overdue.size == 0
    and (every entry in @draft.open { entry.origin is :written })
    and every id, originals in @unended {
      originals
        == if @schema.tags[id].kind == :formatting { nodes_with_tag(@draft.open, id) } else { [] }
    }
}

spec fn nodes_with_tag(open: [Open], id: Int) -> [NodeId] {
  open.filter(entry => entry.id == id).map(entry => entry.node)
}

// Closing any open element early would be a repair.
spec fn Builder.must_report(self) -> Bool {
  needs_every_end_tag(@schema.tags) and every entry in @draft.open { entry.origin is :written }
}

// Formatting is open that no end tag belongs to, so there'll be a repair when it's closed. That's
// how a link is left by the next, if it's out of reach.
spec fn Builder.owes_repair(self) -> Bool {
  @has_only_written() and any entry in @draft.open {
    @schema.tags[entry.id].kind == :formatting and not @unended[entry.id].has(entry.node)
  }
}

spec fn Builder.has_only_written(self) -> Bool {
  @must_report() and @waiting.queues.size == 0 and @latest_copies.size == 0
}

spec fn Builder.has_link_to_end(self, id: TagId) -> Bool {
  has_link_to_end(@as_strict().open, id, @schema.tags)
}

spec fn Builder.has_nothing_to_end_in(self, sealed: NodeId) -> Bool {
  @waiting.queues.size == 0 and every originals in @unended { (originals.last() else 0) <= sealed }
}

proof fn last_has_tag(open: [Open], id: Int) {
  claim if nodes_with_tag(open, id).last() is some(node) {
    any entry in open { entry.id == id and entry.node == node }
  }
}

// Until the first repair, these two say that the parser finds an earlier link just when a strict
// reader would.
proof fn inline_link_is_found(builder: Builder, id: TagId) {
  require id < builder.schema.tags.size
  claim if builder.is_unrepaired()
      and builder.schema.tags[id].is_exclusive
      and builder.schema.tags[id].kind != :formatting {
    builder.has_link_to_end(id) == (builder.draft.depth_of(id) > 0)
  }
}

proof fn formatting_link_is_found(builder: Builder, id: TagId) {
  require id < builder.schema.tags.size and builder.schema.tags[id].kind == :formatting
  claim builder.has_link_to_end(id) == (nodes_with_tag(builder.draft.open, id).size > 0)
}
