// Formatting that was cut short waits until it's reopened, or until the parser gives up on it.
part of builder

// If that puts its tag over max_reopened, the earliest is abandoned.
fn Builder.keep_waiting(edit self, formatting: Formatting) {
  proved require @may_wait(formatting)
  proved require @is_current(formatting) and not @is_open_past(0, formatting)
  claim every other: Formatting {
    if @waiting.has(other) { (old self).waiting.has(other) or other == formatting }
  }

  if @waiting.add(formatting) is some(earliest) {
    @abandon(Formatting { id: formatting.id, original: earliest }, :limit)
  }
}

// Formatting that can't go between the innermost element and this child keeps waiting.
fn Builder.reopen_around(edit self, child: Child) {
  proved require @draft.has_room_for(child)
  proved require child is not :element(id) or @schema.tags[id].kind != :block
  claim if (old @waiting).queues.size == 0 { identical(self, old self) }
  claim @pieces() == (old self).pieces()
  claim @draft.has_room_for(child)
  claim @draft.keeps_seals(old @draft.open)

  while @first_to_reopen(child) is some(index) {
    decreases @waiting.count()
    invariant @draft.has_room_for(child)
    invariant @pieces() == (old self).pieces()  // A copy isn't one of the pieces.

    due = @waiting.take_first(index)
    if @draft.can_afford(due.original) { @reopen(due) } else { @abandon(due, :limit) }
  }
}

// Returns the queue with the earliest formatting that fits. The search starts afresh each time,
// since what was just reopened may be the parent that earlier formatting was waiting for.
fn Builder.first_to_reopen(self, child: Child) -> Size? {
  require child is not :element(id) or id < @schema.tags.size
  claim if result is some(index) { @can_reopen_from(index, child) }

  var first: Size? = none, earliest = 0
  for index, queue in @waiting.queues {
    original = queue.order.peek() else continue
    if first is not none and earliest < original { continue }
    if @draft.accepts(:element(queue.id)) and @schema.allows(queue.id, child) {
      first = index
      earliest = original
    }
  }

  first
}

// Opens a copy of the formatting, which has just stopped waiting, and reports it.
fn Builder.reopen(edit self, formatting: Formatting) {
  proved require @may_wait(formatting) and not @waiting.has(formatting)
  proved require @is_current(formatting) and not @is_open_past(0, formatting)
  proved require @draft.has_room_for(:element(formatting.id))
  proved require @draft.can_afford(formatting.original)
  claim @draft.open.last()?.id == formatting.id
  claim identical(@waiting, old @waiting)

  Formatting { id, original } = formatting

  // The table has no tag twice, so this makes no copy of any other tag's link.
  prove every other, tag in @schema.tags { other == id or tag != @schema.tags[id] }

  :element(written) = @draft.nodes[original].item else never
  node = @draft.open_element(id, :reopened(original), written.attributes(), @empty_span())
  @latest_copies.grow_to(original + 1, 0)
  @latest_copies[original] = node
  @log.add(:reopened(node), @schema.tags[id].name, @offset)
}

// Returns this element's latest copy, or else the element itself.
fn Builder.latest_node(self, original: NodeId) -> NodeId {
  max(original, @latest_copies.get(original) else 0)
}

// Sees that no formatting from this sealed element is reopened later, or claims an end tag.
fn Builder.end_formatting_in(edit self, sealed: NodeId) {
  proved require @draft.open.last() is some(last) and last.node == sealed and @draft.is_sealed(last)
  claim identical(@draft, old @draft)
  claim every other: Formatting {
    if @waiting.has(other) { (old self).waiting.has(other) and other.original <= sealed }
  }

  claim if (old self).has_nothing_to_end_in(sealed) { @has_ended_no_formatting(old self) }

  first = @started_in_seals.partition_point(formatting => formatting.original <= sealed)

  // The list is in order, and has all that's waiting in there, so that's all from `first` on.
  prove every other: Formatting {
    if @waiting.has(other) and other.original > sealed { @started_in_seals[first..].has(other) }
  }

  @abandon_listed_from(first)

  // Whatever is unended in there has a turn of its own, so taking one off each time is enough.
  for formatting in @started_in_seals.split_off(first) {
    invariant every id, originals in old @unended {
      if (originals.last() else 0) <= sealed { @unended[id] == originals }
    }

    edit unended = @unended[formatting.id]
    if unended.last() is some(latest) and latest > sealed { _ = unended.pop() }
  }
}

// Abandons whatever is waiting in `started_in_seals`, from this index on.
fn Builder.abandon_listed_from(edit self, first: Size) {
  require first <= @started_in_seals.size
  claim if old @waiting.queues.size == 0 { identical(self, old self) }
  claim every other: Formatting {
    if @waiting.has(other) {
      (old @waiting).has(other) and not @started_in_seals[first..].has(other)
    }
  }

  for index in first..@started_in_seals.size {
    formatting = @started_in_seals[index]
    if @waiting.remove(formatting) { @abandon(formatting, :seal_ended) }
  }
}

// Reports that this formatting, which has just stopped waiting, won't be reopened.
fn Builder.abandon(edit self, formatting: Formatting, cause: Cause) {
  require formatting.id < @schema.tags.size

  @log.add_abandoned(formatting.original, cause, @schema.tags[formatting.id].name, @offset)
}
