// The formatting that was cut short, and hasn't yet been reopened or ended.
import ./schema { TagId }
import ./tree { NodeId }

// The original is the element whose start tag was written.
internal data Formatting { id: TagId, original: NodeId }

// The items are in the order of their start tags.
internal type Waiting { max_per_tag: Size, internal readonly items: List<Formatting> }

internal fn Waiting.new(max_per_tag: Size) -> Waiting { Waiting { max_per_tag, items: [] } }

// If that makes too many with one tag, removes the earliest of them and returns it. Otherwise a
// post that leaves bold open in each of n paragraphs would need n * n / 2 reopened elements.
internal fn Waiting.add(edit self, formatting: Formatting) -> Formatting? {
  @items.insert(@items.partition_point(item => item.original < formatting.original), formatting)
  if @items.count(item => item.id == formatting.id) <= @max_per_tag { return none }
  @items.remove(try @items.find_where(item => item.id == formatting.id))
}

internal fn Waiting.remove(edit self, index: Size) -> Formatting {
  require index < @items.size
  claim @items.size == old @items.size - 1

  @items.remove(index)
}

// Returns the index of this written element, if it's waiting.
internal fn Waiting.find(self, original: NodeId) -> Size? {
  @items.find_last_where(item => item.original == original)
}
