// The formatting that was cut short, and hasn't yet been reopened or ended. A caller may let any
// amount of it wait, so nothing here looks through it all.
import ./schema { TagId }
import ./tree { NodeId }

// The original is the element whose start tag was written.
internal data Formatting { id: TagId, original: NodeId }

// What's waiting with one tag.
internal type Queue {
  internal readonly id: TagId,
  members: Set<NodeId> = Set(),

  // The earliest member is on top. One that has ended stays until it would be on top itself.
  internal readonly order: Heap<NodeId> = Heap(),
}

fn is_earlier(a: NodeId, b: NodeId) -> Bool { a < b }

// Returns whether it was a member.
fn Queue.remove(edit self, original: NodeId) -> Bool {
  claim @id == old @id and @order.size <= old @order.size
  claim every node in @order.unordered() { (old @order).unordered().has(node) }

  was_member = @members.swap_remove(original)
  while @order.peek() is some(first) and not @members.has(first) {
    decreases @order.size

    @order.pop(is_earlier)
  }

  was_member
}

fn Queue.take_first(edit self) -> NodeId {
  proved require @order.size > 0
  claim @id == old @id and @order.size < old @order.size
  claim every node in @order.unordered() { (old @order).unordered().has(node) }
  claim (old @order).unordered().has(result)

  first = @order.pop(is_earlier) else never
  _ = @remove(first)
  first
}

// There's a queue for each tag that has ever had to wait.
internal type Waiting { max_per_tag: Size, internal readonly queues: List<Queue> }

internal fn Waiting.new(max_per_tag: Size) -> Waiting { Waiting { max_per_tag, queues: [] } }

internal spec fn Waiting.count(self) -> Int { @queues.sum(queue => queue.order.size) }

// If that makes too many with one tag, removes the earliest of them and returns it. Otherwise a
// post that leaves bold open in each of n paragraphs would need n * n / 2 reopened elements.
internal fn Waiting.add(edit self, formatting: Formatting) -> NodeId? {
  index = @queues.find_where(queue => queue.id == formatting.id) else @queues.size
  if index == @queues.size { @queues.push(Queue { id: formatting.id }) }

  edit queue = @queues[index]
  _ = queue.members.add(formatting.original)
  queue.order.push(formatting.original, is_earlier)
  if queue.members.size > @max_per_tag { queue.take_first() } else { none }
}

// Returns whether it was waiting.
internal fn Waiting.remove(edit self, formatting: Formatting) -> Bool {
  edit queue = @queues.first_where(other => other.id == formatting.id) else return false
  queue.remove(formatting.original)
}

// Removes and returns the earliest in this queue.
internal fn Waiting.take_first(edit self, index: Size) -> Formatting {
  proved require index < @queues.size and @queues[index].order.size > 0
  claim result.id == (old @queues)[index].id and @count() < (old self).count()

  Formatting { id: @queues[index].id, original: @queues[index].take_first() }
}
