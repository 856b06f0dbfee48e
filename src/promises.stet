// The terms that the parser's claims are stated in. Nothing here is run, or shared with the code.
import ./repairs { Repair }
import ./schema { TagId, permits }
import ./syntax { Syntax }
import ./tags { Tag }
import ./tokens { Span, Token }
import ./tree { Node, NodeId, Origin }

pub spec fn permits_tag(parent: Tag, child: Tag) -> Bool {
  is_held = parent.holds is :anything
    or (parent.holds is :inline and child.kind is :inline | :formatting)
    or (parent.holds is :only(names) and names.has(child.name))
  is_held and (child.parents.size == 0 or child.parents.has(parent.name))
}

pub spec fn permits_text(parent: Tag, is_blank: Bool) -> Bool {
  parent.holds is not :nothing and (is_blank or parent.holds is not :only(_))
}

// The node's parent is an earlier element that may hold it, or else it needs no parent.
pub spec fn is_well_placed(node: Node, earlier: [Node]) -> Bool {
  id = node.parent else return node.item is not :element(child) or child.tag.parents.size == 0
  id < earlier.size and earlier[id].item is :element(parent) and match node.item {
    :element(child) => permits_tag(parent.tag, child.tag)
    :text(text) => permits_text(parent.tag, text.is_blank())
    :comment(_) => true
  }
}

pub spec fn obeys_table(nodes: [Node]) -> Bool {
  every id, node in nodes { is_well_placed(node, nodes[..id]) }
}

// The top level counts as -1, so that it comes before every node.
pub spec fn parent_of(node: Node) -> Int {
  if node.parent is some(id) { id } else { -1 }
}

// The nodes after this one and before the end are all inside it, since no parent of theirs is
// earlier than it.
pub spec fn encloses(nodes: [Node], id: Int, end: Int) -> Bool {
  -1 <= id and end <= nodes.size and every inner in id + 1..end { parent_of(nodes[inner]) >= id }
}

// Each parent is an earlier element, and its contents follow it without a break.
pub spec fn is_in_reading_order(nodes: [Node]) -> Bool {
  every id, node in nodes {
    if node.parent is some(parent) {
      parent < id and nodes[parent].item is :element(_) and encloses(nodes, parent, id)
    }
  }
}

// These are all the nodes with this parent, in order.
pub spec fn are_children(ids: [NodeId], parent: Int, nodes: [Node]) -> Bool {
  (every id in ids { id < nodes.size and parent_of(nodes[id]) == parent })
    and (every id, node in nodes {
      if parent_of(node) == parent { ids.has(id) }
    })
    and every i in 1..ids.size { ids[i - 1] < ids[i] }
}

pub spec fn is_formatting(nodes: [Node], id: NodeId) -> Bool {
  id < nodes.size and nodes[id].item is :element(element) and element.tag.kind == :formatting
}

// This node is formatting with this tag, whose start tag the author wrote.
pub spec fn is_original(nodes: [Node], id: NodeId, tag: Tag) -> Bool {
  id < nodes.size
    and nodes[id].item is :element(element)
    and element.origin is :written
    and element.tag == tag
    and tag.kind == :formatting
}

// A reopened element points to earlier written formatting, and has its tag and its attributes.
pub spec fn are_copies_faithful(nodes: [Node]) -> Bool {
  every id, node in nodes {
    if node.item is :element(element) and element.origin is :reopened(original) {
      original < id
        and is_original(nodes, original, element.tag)
        and nodes[original].item is :element(first)
        and identical(first.unread, element.unread)
    }
  }
}

// A reopened element that holds anything takes no block, except one that names it as a parent.
pub spec fn keeps_out(parent: Tag, origin: Origin, child: Tag) -> Bool {
  origin is :reopened(_)
    and parent.holds is :anything
    and child.kind is :block
    and not child.parents.has(parent.name)
}

pub spec fn do_copies_keep_blocks_out(nodes: [Node]) -> Bool {
  every node in nodes {
    if node.item is :element(child) and node.parent is some(id) {
      id < nodes.size
        and nodes[id].item is :element(parent)
        and not keeps_out(parent.tag, parent.origin, child.tag)
    }
  }
}

// A sealed element is a written one with a sealed tag.
pub spec fn seals(tag: Tag, origin: Origin) -> Bool { tag.is_sealed and origin is :written }

// The outer node is a sealed element, and the inner one is inside it, at any depth.
pub spec fn is_inside_seal(nodes: [Node], inner: Int, outer: Int) -> Bool {
  0 <= outer < inner
    and encloses(nodes, outer, inner + 1)
    and nodes[outer].item is :element(element)
    and seals(element.tag, element.origin)
}

// A reopened element is inside every sealed element that its original is inside.
pub spec fn do_copies_stay_sealed_in(nodes: [Node]) -> Bool {
  every id, node in nodes {
    if node.item is :element(element) and element.origin is :reopened(original) {
      every outer in 0..original {
        if is_inside_seal(nodes, original, outer) { is_inside_seal(nodes, id, outer) }
      }
    }
  }
}

pub spec fn is_written_with(node: Node, tag: Tag) -> Bool {
  node.item is :element(element) and element.origin is :written and element.tag == tag
}

// An exclusive link is only reopened at an earlier place in the input than every later start tag
// with its name. So it isn't reopened around the next link either.
pub spec fn do_links_stay_ended(nodes: [Node]) -> Bool {
  every node in nodes {
    if node.item is :element(link)
        and link.origin is :reopened(original)
        and link.tag.is_exclusive {
      every later in original + 1..nodes.size {
        if is_written_with(nodes[later], link.tag) { node.span.start < nodes[later].span.start }
      }
    }
  }
}

// One of these tags names a sealed tag as a parent.
pub spec fn names_sealed_parent(ids: [TagId], tags: [Tag]) -> Bool {
  any id in ids {
    id < tags.size and any parent in tags { parent.is_sealed and tags[id].parents.has(parent.name) }
  }
}

// Each of these tags has the next as its first parent, and the last has no parent.
pub spec fn are_first_parents(chain: [TagId], tags: [Tag]) -> Bool {
  (every id in chain { id < tags.size }) and every index, id in chain {
    if chain.get(index + 1) is some(next) {
      tags[id].parents.size > 0 and tags[id].parents[0] == tags[next].name
    } else {
      tags[id].parents.size == 0
    }
  }
}

// The total size of the start tags that reopened elements repeat.
pub spec fn repeated_bytes(nodes: [Node]) -> Int {
  last = nodes.last() else return 0
  earlier = nodes[..nodes.size - 1]
  repeated_bytes(earlier)
    + if last.item is :element(element) { repeated_by(element.origin, earlier) } else { 0 }
}

pub spec fn repeated_by(origin: Origin, earlier: [Node]) -> Int {
  :reopened(original) = origin else return 0
  first = earlier.get(original) else return 0
  first.span.end - first.span.start
}

// A repair says that this node was implied or reopened, and gives its tag and its place.
pub spec fn announces(repair: Repair, id: Int, node: Node) -> Bool {
  node.item is :element(element)
    and repair.tag == element.tag.name
    and repair.at.offset == node.span.start
    and match repair.action {
      :implied(named) => named == id and element.origin is :implied
      :reopened(named) => named == id and element.origin is :reopened(_)
      else => false
    }
}

// Every element that the author didn't write has its repair.
pub spec fn are_inventions_reported(nodes: [Node], repairs: [Repair]) -> Bool {
  every id, node in nodes {
    if node.item is :element(element) and element.origin is not :written {
      any repair in repairs { announces(repair, id, node) }
    }
  }
}

// A repair that says that an element was implied or reopened is right.
pub spec fn are_reports_true(nodes: [Node], repairs: [Repair]) -> Bool {
  every repair in repairs {
    if repair.action is :implied(id) | :reopened(id) {
      id < nodes.size and announces(repair, id, nodes[id])
    }
  }
}

// Each token starts where the one before it ends, and together they reach from 0 to this offset.
pub spec fn covers(tokens: [Token], end: Int) -> Bool {
  (tokens.last()?.span.end else 0) == end and every index, token in tokens {
    token.span.start < token.span.end <= end
      and token.span.start == if index == 0 { 0 } else { tokens[index - 1].span.end }
  }
}

// Whatever isn't counted as text is in brackets, and is spelled as what it's taken for.
pub spec fn is_text_or_markup(token: Token, source: [u8], syntax: Syntax, tags: [Tag]) -> Bool {
  if token.kind is :text { return true }

  start = token.span.start
  end = token.span.end
  start < end <= source.size
    and source[start] == syntax.opener
    and source[end - 1] == syntax.closer
    and match token.kind {
      :text => true
      :comment => is_comment(source, start, end)
      :start_tag(tag) => tag.id < tags.size
        and has_name_at(source, start + 1, tags[tag.id].name)
        and start + 1 + tags[tag.id].name.size < end
        and has_no_loose_closer(source, start + 1, end - 1, syntax)
        and (not tag.is_self_closing or ends_in_slash(source, start + 1, end - 1, syntax))
      :end_tag(id) => id < tags.size and is_end_tag(source, start, end, tags[id].name)
    }
}

// Whitespace may follow the slash, but only between angle brackets.
pub spec fn ends_in_slash(text: [u8], start: Int, end: Int, syntax: Syntax) -> Bool {
  0 <= start and end <= text.size and any slash in start..end {
    text[slash] == '/' and every at in slash + 1..end { syntax == :angle and is_space(text[at]) }
  }
}

// A start tag only goes past a closing bracket that comes after a quote, or that ends a pair.
pub spec fn has_no_loose_closer(text: [u8], start: Int, end: Int, syntax: Syntax) -> Bool {
  0 <= start and end <= text.size and every at in start..end {
    if text[at] == syntax.closer {
      any earlier in start..at { text[earlier] is '"' | '\'' or is_pair(text, earlier, at) }
    }
  }
}

pub spec fn has_only_paired_closers(text: [u8], start: Int, end: Int, syntax: Syntax) -> Bool {
  0 <= start and end <= text.size and every at in start..end {
    if text[at] == syntax.closer {
      any earlier in start..at { is_pair(text, earlier, at) }
    }
  }
}

// These are square brackets, with nothing between them but ASCII letters, digits and underscores.
pub spec fn is_pair(text: [u8], first: Int, last: Int) -> Bool {
  0 <= first < last < text.size
    and text[first] == '['
    and text[last] == ']'
    and every at in first + 1..last { text[at] is 'a'..='z' | 'A'..='Z' | '0'..='9' | '_' }
}

// The whole name is here, with its ASCII letters in either case.
pub spec fn has_name_at(source: [u8], start: Int, name: [u8]) -> Bool {
  end = start + name.size
  0 <= start
    and end <= source.size
    and source[start..end].lower_ascii() == name.lower_ascii()
    and (end == source.size
      or is_space(source[end])
      or source[end] is '<' | '>' | '[' | ']' | '/' | '=' | '"' | '\'')
}

// An end tag leaves nothing in the tree, so all that's between its brackets is accounted for here:
// a slash, the name, and spaces.
spec fn is_end_tag(source: [u8], start: Int, end: Int, name: [u8]) -> Bool {
  source.get(start + 1) == '/'
    and has_name_at(source, start + 2, name)
    and start + 2 + name.size < end <= source.size
    and every at in start + 2 + name.size..end - 1 { is_space(source[at]) }
}

spec fn is_space(byte: u8) -> Bool { byte is ' ' | '\t' | '\r' | '\n' | 0x0c }

// A comment stops at its first -->, and a doctype has no brackets inside it.
pub spec fn is_comment(source: [u8], start: Int, end: Int) -> Bool {
  0 <= start < end <= source.size
    and if appears_at(source, "<!--", start) {
      start + 5 <= end
        and appears_at(source, "-->", end - 3)
        and every at in start + 2..end - 3 { not appears_at(source, "-->", at) }
    } else {
      source[start..].starts_with_no_case_ascii("<!doctype")
        and every at in start + 1..end - 1 { source[at] is not ('<' | '>') }
    }
}

// Something that the author wrote, and that the tree has to keep.
pub spec type Piece = text(List<u8>) | comment(List<u8>) | start_tag(Tag)

pub spec fn pieces_in_tree(nodes: [Node]) -> [(Piece, Span)] {
  nodes.flat_map(node => pieces_of_node(node))
}

spec fn pieces_of_node(node: Node) -> [(Piece, Span)] {
  match node.item {
    :text(text) => [(:text(text.bytes), node.span)]
    :comment(text) => [(:comment(text.bytes), node.span)]
    :element(element) => if element.origin is :written {
      [(:start_tag(element.tag), node.span)]
    } else {
      []
    }
  }
}

pub spec fn pieces_in_input(tokens: [Token], source: [u8], tags: [Tag]) -> [(Piece, Span)] {
  tokens.flat_map(token => pieces_of_token(token, source, tags))
}

pub spec fn pieces_of_token(token: Token, source: [u8], tags: [Tag]) -> [(Piece, Span)] {
  bytes = source.slice(token.span.start, token.span.end) else []
  match token.kind {
    :text => [(:text(bytes), token.span)]
    :comment => [(:comment(bytes), token.span)]
    :start_tag(start) => if start.id < tags.size {
      [(:start_tag(tags[start.id]), token.span)]
    } else {
      []
    }
    :end_tag(_) => []
  }
}

pub spec fn needs_every_end_tag(tags: [Tag]) -> Bool {
  every tag in tags { not tag.is_end_optional }
}

// What a strict reader has made of the input so far. It repairs nothing.
pub spec data Strict {
  open: List<(TagId, Int)>,  // Each is an element's tag and its node. The outermost is first.
  parents: List<Int?>,       // There's one for each text, comment and start tag.
}

pub spec fn parents_in_tree(nodes: [Node]) -> [Int?] {
  nodes.map(node => node.parent.map(id => Int(id)))
}

// Returns each piece's parent as the author wrote it, if the input is valid. That means that every
// end tag is there and in its place, that the table allows each element and text where it is, and
// that no link ends another.
pub spec fn parents_if_valid(tokens: [Token], source: Str, tags: [Tag]) -> [Int?]? {
  strict = try read_all_strictly(tokens, source, tags)
  if strict.open.size == 0 { strict.parents } else { none }
}

pub spec fn read_all_strictly(tokens: [Token], source: Str, tags: [Tag]) -> Strict? {
  last = tokens.last() else return Strict { open: [], parents: [] }
  read_strictly(try read_all_strictly(tokens[..tokens.size - 1], source, tags), last, source, tags)
}

// An element with this tag is open. A sealed element inside it shields it, unless it's formatting,
// which would be made overdue.
pub spec fn has_link_to_end(open: [(TagId, Int)], id: TagId, tags: [Tag]) -> Bool {
  id < tags.size and any outer in 0..open.size {
    open[outer].0 == id
      and (tags[id].kind == :formatting or every inner in outer..open.size {
        open[inner].0 < tags.size and not tags[open[inner].0].is_sealed
      })
  }
}

// Returns none if the token is a fault.
pub spec fn read_strictly(before: Strict, token: Token, source: Str, tags: [Tag]) -> Strict? {
  open = before.open
  holder = open.last()?.0
  parents = before.parents + [open.last()?.1]
  match token.kind {
    :comment => Strict { open, parents }
    :text => {
      text = try source.slice(token.span.start, token.span.end)
      is_blank = every code in utf8_chars(text) { is_blank_char(code) }
      if not permits(tags, holder, if is_blank { :blank_text } else { :text }) { return none }
      Strict { open, parents }
    }
    :start_tag(start) => {
      if not permits(tags, holder, :element(start.id)) { return none }
      if tags[start.id].is_exclusive and has_link_to_end(open, start.id, tags) { return none }
      if start.is_self_closing or tags[start.id].holds is :nothing {
        return Strict { open, parents }
      }

      Strict { open: open + [(start.id, before.parents.size)], parents }
    }
    :end_tag(id) => {
      if holder != id { return none }
      Strict { open: open[..open.size - 1], parents: before.parents }
    }
  }
}
