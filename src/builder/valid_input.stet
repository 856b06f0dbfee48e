// The terms and lemmas that prove that valid input gets no repairs, and that other input gets one
// unless an end tag may be left out. Nothing here is run.
//
// The proof follows the strict reader in promises.stet a token at a time. While that reader finds
// no fault, the builder is unrepaired and agrees with it. After a fault, there's a repair or one is
// owed.
part of builder

// If the input is still valid after this token, the builder has done what a strict reader would.
spec fn Builder.follows_strictly(self, before: Builder, token: Token) -> Bool {
  if before.is_unrepaired()
      and read_strictly(before.as_strict(), token, @source, @schema.tags) is some(strict) {
    @is_unrepaired() and @as_strict() == strict
  }
}

// If the input is invalid after this token, there's been a repair or one is owed.
spec fn Builder.reports_fault(self, before: Builder, token: Token) -> Bool {
  is_fault = before.is_unrepaired()
    and needs_every_end_tag(@schema.tags)
    and read_strictly(before.as_strict(), token, @source, @schema.tags) is none
  if is_fault or before.owes_repair() { @log.repairs.size > 0 or @owes_repair() }
}

spec fn Builder.as_strict(self) -> Strict {
  Strict {
    open: @draft.open.map(entry => (entry.id, Int(entry.node))),
    parents: parents_in_tree(@draft.nodes),
  }
}

// Until the first repair, all that's open was written, and all unended formatting is open.
spec fn Builder.is_unrepaired(self) -> Bool {
  @log.repairs.size == 0
    and @waiting.queues.size == 0
    and @latest_copies.size == 0
    and @overdue.size == 0
    and (every entry in @draft.open { entry.origin is :written })
    and every id, originals in @unended {
      originals
        == if @schema.tags[id].kind == :formatting { nodes_with_tag(@draft.open, id) } else { [] }
    }
}

spec fn nodes_with_tag(open: [Open], id: Int) -> [NodeId] {
  open.filter(entry => entry.id == id).map(entry => entry.node)
}

// Closing any open element early would be a repair.
spec fn Builder.must_report(self) -> Bool {
  needs_every_end_tag(@schema.tags) and every entry in @draft.open { entry.origin is :written }
}

spec fn Builder.reports_any_change(self, before: Builder) -> Bool {
  if before.must_report() and @log.repairs.size == 0 { identical(self, before) }
}

// Closing any open element early would be a repair, and no formatting has ever had to wait.
spec fn Builder.has_only_written(self) -> Bool {
  @must_report() and @waiting.queues.size == 0 and @latest_copies.size == 0
}

// Formatting is open that no end tag belongs to, so there'll be a repair when it's closed. That's
// how a link is left by the next, if it's out of reach.
spec fn Builder.owes_repair(self) -> Bool {
  @has_only_written() and any entry in @draft.open {
    @schema.tags[entry.id].kind == :formatting and not @unended[entry.id].has(entry.node)
  }
}

spec fn Builder.has_link_to_end(self, id: TagId) -> Bool {
  has_link_to_end(@as_strict().open, id, @schema.tags)
}

// No formatting is waiting, and none that started after this node is unended.
spec fn Builder.has_nothing_to_end_in(self, sealed: NodeId) -> Bool {
  @waiting.queues.size == 0 and every originals in @unended { (originals.last() else 0) <= sealed }
}

spec fn Builder.has_ended_no_formatting(self, before: Builder) -> Bool {
  @unended == before.unended and @waiting.queues.size == 0 and identical(@log, before.log)
}

spec fn Builder.has_closed_one(self, before: Builder) -> Bool {
  before.draft.open.size > 0 and @draft.open == before.draft.open[..before.draft.open.size - 1]
}

// An end tag is valid just if it's the innermost element's, and then it closes only that. A start
// tag is valid just if it has no link to end. Any other gets a repair, or leaves one owed.
spec fn Builder.ends_element_strictly(self, before: Builder, id: TagId, ender: Ender) -> Bool {
  is_silent = @log.repairs.size == 0
  has_excuse = not needs_every_end_tag(@schema.tags)
  (if before.owes_repair() and is_silent { @owes_repair() })
    and if before.is_unrepaired() {
      match ender {
        :end_tag if before.draft.open.last()?.id == id =>
          @is_unrepaired() and @has_closed_one(before)
        :end_tag => has_excuse or not is_silent
        :start_tag if before.has_link_to_end(id) => has_excuse or not is_silent or @owes_repair()
        :start_tag => identical(self, before)
      }
    }
}

// If there's no repair, an end tag has closed the innermost element and a start tag has closed
// nothing. The innermost element's own end tag needs none.
spec fn Builder.ends_formatting_strictly(
  self,
  before: Builder,
  formatting: Formatting,
  ender: Ender,
) -> Bool {
  is_innermost = before.draft.open.last()?.node == formatting.original
  is_silent = before.has_only_written() and @log.repairs.size == 0
  is_valid =
    is_innermost and before.is_unrepaired() and before.has_nothing_to_end_in(formatting.original)
  (if is_silent { @has_only_written() }) and match ender {
    :start_tag => if is_silent { @draft.open == before.draft.open }
    :end_tag => (if is_silent { is_innermost and @has_closed_one(before) })
      and if is_valid {
        @has_closed_one(before) and @has_ended_no_formatting(before) and @overdue.size == 0
      }
  }
}

// The same goes for any element that a tag has found.
spec fn Builder.ends_target_strictly(self, before: Builder, target: Target, ender: Ender) -> Bool {
  is_innermost = target is :at_depth(depth) and 0 < depth == before.draft.open.size
  is_silent = before.must_report() and @log.repairs.size == 0
  is_valid = is_innermost
    and before.overdue.size == 0
    and before.has_nothing_to_end_in(before.draft.open[before.draft.open.size - 1].node)
  match ender {
    :start_tag => if target is :at_depth(_) { not is_silent } else { identical(self, before) }
    :end_tag => (if is_valid { @has_closed_one(before) and @has_ended_no_formatting(before) })
      and if is_silent {
        is_innermost
          and @has_closed_one(before)
          and (before.waiting.queues.size > 0 or @waiting.queues.size == 0)
      }
  }
}

// Until the first repair, a tag finds the element that a strict reader would have it end.
proof fn strict_reader_finds_the_same(builder: Builder, id: TagId) {
  require id < builder.schema.tags.size

  spec tag = builder.schema.tags[id]
  spec open = builder.draft.open

  // It finds an earlier link just when there's one to end.
  claim if builder.is_unrepaired() and tag.is_exclusive and tag.kind != :formatting {
    builder.has_link_to_end(id) == (builder.draft.find_innermost(id) is :at_depth(_))
  }

  claim if tag.kind == :formatting {
    builder.has_link_to_end(id) == (nodes_with_tag(open, id).size > 0)
  }

  claim if nodes_with_tag(open, id).last() is some(node) {
    any entry in open { entry.id == id and entry.node == node }
  } by {
    last_has_tag(open, id)
  }

  // The innermost element has no unended formatting inside it.
  claim if builder.is_unrepaired() and open.last() is some(innermost) {
    builder.has_nothing_to_end_in(innermost.node)
  } by {
    prove every other in 0..builder.unended.size {
      (nodes_with_tag(open, other).last() else 0) <= (open.last()?.node else 0)
    } by {
      last_has_tag(open, other)
    }
  }

  // If it's formatting itself, it's the latest with its tag that's unended.
  claim if builder.is_unrepaired()
      and tag.kind == :formatting
      and open.last() is some(innermost)
      and innermost.id == id {
    builder.unended[id] == nodes_with_tag(open[..open.size - 1], id) + [innermost.node]
  }
}

proof fn last_has_tag(open: [Open], id: Int) {
  claim if nodes_with_tag(open, id).last() is some(node) {
    any entry in open { entry.id == id and entry.node == node }
  }
}
