// The terms that the parser's claims are stated in. Nothing here is run, or shared with the code.
import ./schema { TagId, permits }
import ./syntax { Syntax }
import ./tags { Tag }
import ./tokens { Span, Token }
import ./tree { Node }

pub spec fn permits_tag(parent: Tag, child: Tag) -> Bool {
  is_held = parent.holds is :anything
    or (parent.holds is :inline and child.kind is :inline | :formatting)
    or (parent.holds is :only(names) and names.has(child.name))
  is_held and (child.parents.size == 0 or child.parents.has(parent.name))
}

pub spec fn permits_text(parent: Tag, is_blank: Bool) -> Bool {
  parent.holds is not :nothing and (is_blank or parent.holds is not :only(_))
}

// The node's parent is an earlier element that may hold it, or else it needs no parent.
pub spec fn is_well_placed(node: Node, earlier: [Node]) -> Bool {
  id = node.parent else return node.item is not :element(child) or child.tag.parents.size == 0
  id < earlier.size and earlier[id].item is :element(parent) and match node.item {
    :element(child) => permits_tag(parent.tag, child.tag)
    :text(text) => permits_text(parent.tag, text.is_blank())
    :comment(_) => true
  }
}

pub spec fn obeys_table(nodes: [Node]) -> Bool {
  every id, node in nodes { is_well_placed(node, nodes[..id]) }
}

// Each token starts where the one before it ends, and together they reach from 0 to this offset.
pub spec fn covers(tokens: [Token], end: Int) -> Bool {
  (tokens.last()?.span.end else 0) == end and every index, token in tokens {
    token.span.start < token.span.end <= end
      and token.span.start == if index == 0 { 0 } else { tokens[index - 1].span.end }
  }
}

// Whatever isn't counted as text is in brackets.
pub spec fn is_text_or_bracketed(token: Token, source: [u8], syntax: Syntax) -> Bool {
  token.kind is :text
    or (token.span.start < token.span.end <= source.size
      and source[token.span.start] == syntax.opener
      and source[token.span.end - 1] == syntax.closer)
}

// Something that the author wrote, and that the tree has to keep.
pub spec type Piece = text(List<u8>) | comment(List<u8>) | start_tag(Tag)

pub spec fn pieces_in_tree(nodes: [Node]) -> [(Piece, Span)] {
  nodes.flat_map(node => pieces_of_node(node))
}

spec fn pieces_of_node(node: Node) -> [(Piece, Span)] {
  match node.item {
    :text(text) => [(:text(text.bytes), node.span)]
    :comment(text) => [(:comment(text.bytes), node.span)]
    :element(element) => if element.origin is :written {
      [(:start_tag(element.tag), node.span)]
    } else {
      []
    }
  }
}

pub spec fn pieces_in_input(tokens: [Token], source: [u8], tags: [Tag]) -> [(Piece, Span)] {
  tokens.flat_map(token => pieces_of_token(token, source, tags))
}

pub spec fn pieces_of_token(token: Token, source: [u8], tags: [Tag]) -> [(Piece, Span)] {
  bytes = source.slice(token.span.start, token.span.end) else []
  match token.kind {
    :text => [(:text(bytes), token.span)]
    :comment => [(:comment(bytes), token.span)]
    :start_tag(start) => if start.id < tags.size {
      [(:start_tag(tags[start.id]), token.span)]
    } else {
      []
    }
    :end_tag(_) => []
  }
}

// Every end tag is there and in its place, and the table allows each element and text where it is.
pub spec fn is_valid(tokens: [Token], source: Str, tags: [Tag]) -> Bool {
  open_after(tokens, source, tags) is some(open) and open.size == 0
}

// A strict reader. Returns the tags that are still open, or none if it has met a fault.
pub spec fn open_after(tokens: [Token], source: Str, tags: [Tag]) -> [TagId]? {
  last = tokens.last() else return some([])
  read_strictly(try open_after(tokens[..tokens.size - 1], source, tags), last, source, tags)
}

pub spec fn read_strictly(open: [TagId], token: Token, source: Str, tags: [Tag]) -> [TagId]? {
  match token.kind {
    :comment => open
    :text => {
      text = try source.slice(token.span.start, token.span.end)
      if permits(tags, open.last(), if text.is_blank() { :blank_text } else { :text }) {
        open
      } else {
        none
      }
    }
    :start_tag(start) => {
      if not permits(tags, open.last(), :element(start.id)) { return none }
      if start.is_self_closing or tags[start.id].holds is :nothing {
        open
      } else {
        open + [start.id]
      }
    }
    :end_tag(id) => if open.last() == id { open[..open.size - 1] } else { none }
  }
}
