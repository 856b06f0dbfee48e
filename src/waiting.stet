// The formatting that was cut short, and hasn't yet been reopened or ended.
import ./schema { TagId }
import ./tree { NodeId }

// The original is the element whose start tag was written.
internal data Formatting { id: TagId, original: NodeId }

// The items are in the order of their start tags.
internal type Waiting { internal readonly items: List<Formatting> = [] }

internal fn Waiting.new() -> Waiting { Waiting {} }

internal fn Waiting.add(edit self, formatting: Formatting) {
  @items.insert(@items.partition_point(item => item.original < formatting.original), formatting)
}

internal fn Waiting.remove(edit self, index: Size) -> Formatting { @items.remove(index) }

// Returns the index of the latest one with this tag.
internal fn Waiting.find(self, id: TagId) -> Size? { @items.find_last_where(item => item.id == id) }
