// What the parser changed, and where.
import ./tree { NodeId }

pub data Repair {
  action: Action,
  tag: Str,      // This is the name as the table spells it.
  at: Position,  // This is the start of the tag or text that called for it, or the input's end.

  // This is set if formatting was abandoned because a sealed element ended, and not for a limit.
  is_sealed_in: Bool = false,

  // This is set if it was abandoned because it's exclusive, and another with its tag started.
  is_superseded: Bool = false,
}

// Each NodeId is the element that was affected.
pub type Action =
  | implied(NodeId)    // It was invented.
  | closed(NodeId)     // It was ended without an end tag of its own.
  | cut_short(NodeId)  // The same happened to formatting, which then waits to be reopened.
  | reopened(NodeId)   // It carries on formatting that was cut short.
  | abandoned(NodeId)  // This written formatting won't be reopened.

  // An end tag's element wasn't open, was out of reach, or had an inner table in the way.
  | dropped_end_tag

// The offset counts bytes from 0. Lines and columns count from 1, a line ends at a line feed, and
// a column is one character.
pub data Position { offset: Size, line: Int, column: Int }

Repair is Shown {
  fn text(self) -> Text {
    change = match @action {
      :implied(_) => "inserted a missing {@tag}"
      :closed(_) => "closed {@tag}"
      :cut_short(_) => "cut {@tag} short"
      :reopened(_) => "reopened {@tag}"
      :abandoned(_) if @is_sealed_in => "gave up reopening {@tag}, as its sealed element ended"
      :abandoned(_) if @is_superseded => "gave up reopening {@tag}, as another {@tag} started"
      :abandoned(_) => "gave up reopening {@tag}, which is over max_reopened or the allowance"
      :dropped_end_tag => "dropped a stray end tag for {@tag}"
    }

    "{@at.line}:{@at.column}: {change}"
  }
}

// Why the parser gave up on reopening some formatting.
internal type Cause =
  | limit       // It's over max_reopened or the allowance.
  | seal_ended  // A sealed element that it started in has ended.
  | superseded  // It's exclusive, and another with its tag has started.

// Collects repairs in the order of the input, so that lines and columns are only counted once.
internal type RepairLog {
  internal readonly source: Str,
  internal readonly counted: Position = Position { offset: 0, line: 1, column: 1 },
  internal repairs: List<Repair> = [],
}
  claim @source.is_boundary(@counted.offset)
  claim 1 <= @counted.line <= @counted.offset + 1 and 1 <= @counted.column <= @counted.offset + 1

internal fn RepairLog.new(source: Str) -> RepairLog { RepairLog { source } }

internal fn RepairLog.add(edit self, action: Action, tag: Str, offset: Size) {
  from tag
  proved require @counted.offset <= offset and @source.is_boundary(offset)
  claim @counted.offset == offset

  @count_up_to(offset)
  @repairs.push(Repair { action, tag, at: @counted })
}

internal fn RepairLog.add_abandoned(
  edit self,
  original: NodeId,
  cause: Cause,
  tag: Str,
  offset: Size,
) {
  from tag
  proved require @counted.offset <= offset and @source.is_boundary(offset)
  claim @counted.offset == offset

  @count_up_to(offset)
  @repairs.push(Repair {
    action: :abandoned(original),
    tag,
    at: @counted,
    is_sealed_in: cause == :seal_ended,
    is_superseded: cause == :superseded,
  })
}

fn RepairLog.count_up_to(edit self, offset: Size) {
  proved require @counted.offset <= offset and @source.is_boundary(offset)
  claim @counted.offset == offset

  for character in @source[@counted.offset..offset].chars {
    // Neither count can overflow, since each grows by at most one for a byte.
    invariant 1 <= @counted.line <= offset - _rest.size + 1
    invariant 1 <= @counted.column <= offset - _rest.size + 1

    if character == '\n' {
      @counted.line += 1
      @counted.column = 1
    } else {
      @counted.column += 1
    }
  }

  @counted.offset = offset
}
