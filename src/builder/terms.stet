// The terms of the builder's claims, apart from those about valid input. Nothing here is run.
part of builder

spec fn Builder.pieces(self) -> [(Piece, Span)] { pieces_in_tree(@draft.nodes) }

// Every node starts before this offset.
spec fn Builder.is_before(self, offset: Size) -> Bool {
  every node in @draft.nodes { node.span.start < offset }
}

spec fn formatting_of(entry: Open) -> Formatting {
  Formatting { id: entry.id, original: entry.original() }
}

// It's written formatting, or a copy of that.
spec fn Builder.is_reopenable(self, entry: Open) -> Bool {
  entry.id < @schema.tags.size
    and entry.origin is not :implied
    and @schema.tags[entry.id].kind == :formatting
}

// This element or its copy is open, deeper than this.
spec fn Builder.is_open_past(self, depth: Size, formatting: Formatting) -> Bool {
  any index in depth..@draft.open.size { formatting_of(@draft.open[index]) == formatting }
}

// If its tag is exclusive, then it's what the next start tag with that name will end.
spec fn Builder.is_current(self, formatting: Formatting) -> Bool {
  formatting.id < @schema.tags.size
    and formatting.id < @unended.size
    and if @schema.tags[formatting.id].is_exclusive {
      @unended[formatting.id].last() == formatting.original
    }
}

// If it started after an open sealed element did, then it's in the list.
spec fn is_listed(formatting: Formatting, started_in_seals: [Formatting], draft: Draft) -> Bool {
  started_in_seals.has(formatting) or every entry in draft.open {
    formatting.original <= entry.node or not draft.is_sealed(entry)
  }
}

// It's written formatting that's in no sealed element that has ended, and won't be missed when one
// does.
spec fn Builder.may_wait(self, formatting: Formatting) -> Bool {
  formatting.id < @schema.tags.size
    and is_original(@draft.nodes, formatting.original, @schema.tags[formatting.id])
    and are_seals_open(formatting.original, @draft.nodes, @draft.open)
    and is_listed(formatting, @started_in_seals, @draft)
}

// This queue has formatting that fits between the innermost element and the child.
spec fn Builder.can_reopen_from(self, index: Size, child: Child) -> Bool {
  index < @waiting.queues.size
    and @waiting.queues[index].order.size > 0
    and @draft.has_room_for(:element(@waiting.queues[index].id))
    and permits(@schema.tags, @waiting.queues[index].id, child)
}

// What's open is the outer part of what was open before.
spec fn Builder.has_only_closed(self, before: Builder) -> Bool {
  @draft.open.size <= before.draft.open.size
    and @draft.open == before.draft.open[..@draft.open.size]
}

spec fn Builder.adds_no_waiting(self, before: Builder) -> Bool {
  every other: Formatting {
    if @waiting.has(other) { before.waiting.has(other) }
  }
}

// Whatever has begun to wait was open deeper than this.
spec fn Builder.only_cuts_short_past(self, depth: Size, before: Builder) -> Bool {
  every other: Formatting {
    if @waiting.has(other) {
      before.waiting.has(other) or before.is_open_past(depth, other)
    }
  }
}
