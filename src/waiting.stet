// The formatting that was cut short, and hasn't yet been reopened or ended. A caller may let any
// amount of it wait, so nothing here looks through it all.
import ./schema { TagId }
import ./tree { NodeId }

// The original is the element whose start tag was written.
internal data Formatting { id: TagId, original: NodeId }

// What's waiting with one tag.
internal type Queue {
  internal readonly id: TagId,
  members: Set<NodeId> = Set(),

  // The earliest member is on top. One that has ended stays until it would be on top itself.
  internal readonly order: Heap<NodeId> = Heap(),
}
  claim is_heap(@order.items(), is_earlier)

spec fn Queue.has_member_on_top(self) -> Bool {
  @order.peek() is not some(top) or @members.has(top)
}

fn is_earlier(a: NodeId, b: NodeId) -> Bool { a < b }

// Returns whether it was a member.
fn Queue.remove(edit self, original: NodeId) -> Bool {
  claim @id == old @id and @order.size <= old @order.size
  claim every node in @order.unordered() { (old @order).unordered().has(node) }
  claim every node in @members { (old @members).has(node) and node != original }
  claim @has_member_on_top()

  was_member = @members.swap_remove(original)
  while @order.peek() is some(first) and not @members.has(first) {
    decreases @order.size

    @order.pop(is_earlier)
  }

  was_member
}

fn Queue.take_first(edit self) -> NodeId {
  proved require @order.size > 0
  claim @id == old @id and @order.size < old @order.size
  claim every node in @order.unordered() { (old @order).unordered().has(node) }
  claim (old @order).unordered().has(result) and (old @order).peek() == result
  claim every node in @members { (old @members).has(node) and node != result }
  claim @has_member_on_top()

  first = @order.pop(is_earlier) else never
  _ = @remove(first)
  first
}

// There's a queue for each tag that has ever had to wait.
internal type Waiting { max_per_tag: Size, internal readonly queues: List<Queue> }
  claim every queue in @queues { queue.has_member_on_top() }
  claim every j in 0..@queues.size {
    every i in 0..j { @queues[i].id != @queues[j].id }
  }

internal fn Waiting.new(max_per_tag: Size) -> Waiting { Waiting { max_per_tag, queues: [] } }

internal spec fn Waiting.count(self) -> Int { @queues.sum(queue => queue.order.size) }

internal spec fn Waiting.has(self, formatting: Formatting) -> Bool {
  any queue in @queues {
    queue.id == formatting.id and queue.members.has(formatting.original)
  }
}

// If that makes too many with one tag, removes the earliest of them and returns it. Otherwise a
// post that leaves bold open in each of n paragraphs would need n * n / 2 reopened elements.
internal fn Waiting.add(edit self, formatting: Formatting) -> NodeId? {
  claim every queue in @queues {
    queue.id == formatting.id or any before in old @queues { before.id == queue.id }
  }

  claim every queue in @queues {
    every original in queue.order.unordered() {
      Formatting { id: queue.id, original } == formatting or any before in old @queues {
        before.id == queue.id and before.order.unordered().has(original)
      }
    }
  }

  claim every other: Formatting {
    if @has(other) { (old self).has(other) or other == formatting }
  }

  index = @queues.find_where(queue => queue.id == formatting.id) else @queues.size
  if index == @queues.size { @queues.push(Queue { id: formatting.id }) }

  edit queue = @queues[index]
  _ = queue.members.add(formatting.original)
  queue.order.push(formatting.original, is_earlier)
  if queue.members.size > @max_per_tag { queue.take_first() } else { none }
}

// Returns whether it was waiting.
internal fn Waiting.remove(edit self, formatting: Formatting) -> Bool {
  claim result == (old self).has(formatting)
  claim every other: Formatting {
    if @has(other) { (old self).has(other) and other != formatting }
  }

  edit queue = @queues.first_where(other => other.id == formatting.id) else return false
  queue.remove(formatting.original)
}

// Removes and returns the earliest in this queue.
internal fn Waiting.take_first(edit self, index: Size) -> Formatting {
  proved require index < @queues.size and @queues[index].order.size > 0
  claim result.id == (old @queues)[index].id and @count() < (old self).count()
  claim (old self).has(result)
  claim every other: Formatting {
    if @has(other) { (old self).has(other) and other != result }
  }

  Formatting { id: @queues[index].id, original: @queues[index].take_first() }
}
