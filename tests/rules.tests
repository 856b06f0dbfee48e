// Checks the rules in NOTES.md on generated tables and input. The checks share no code with the
// parser, and work from the pieces that the input was written from.
import tagmend { Node, NodeId, Parsed, Schema, Syntax, Tag }
import ./helpers { can_hold_text, can_nest, first_parents, outline }
import ./samples { Piece, Post, Start, bracketed, check_posts, post_of }
import ./tables {
  formatting_with_parent_tags, help_page_tags, implied_font_tags, implied_link_tags, link_tags,
  sealed_tags,
}

// A sealed element shields an inline link, but formatting would still be made overdue.
fn ends_a_link(id: Size, open: [Size], tags: [Tag]) -> Bool {
  earlier = open.find_last_where(other => other == id) else return false
  is_shielded = tags[id].kind == :inline and open[earlier..].any(other => tags[other].is_sealed)
  tags[id].is_exclusive and not is_shielded
}

// A strict reader, which repairs nothing. Returns the outline of valid input.
fn strict_outline(pieces: [Piece], tags: [Tag]) -> Text? {
  var open = List<Size>(), result = ""
  for piece in pieces {
    parent = open.last().map(id => tags[id])
    match piece.role {
      :start(start) => {
        tag = tags[start.id]
        if not can_nest(parent, tag) or ends_a_link(start.id, open, tags) { return none }
        result.add("<{tag.name}{start.attributes} ")
        if start.is_self_closing or tag.holds == :nothing {
          result.add(">")
        } else {
          open.push(start.id)
        }
      }
      :end(id) => {
        if open.pop() != id { return none }
        result.add(">")
      }
      :text => {
        if not can_hold_text(parent, piece.text) { return none }
        result.add(piece.text)
      }
      :comment => result.add(piece.text)
    }
  }

  if open.is_empty() { result } else { none }
}

// Writes the tree out with every tag in place, and checks it against the table on the way.
fn checked_markup(parsed: Parsed, syntax: Syntax) -> Text {
  var open = List<Tag>(), markup = ""
  for step in parsed.tree.walk() {
    match step {
      :enter(element) => {
        expect can_nest(open.last(), element.tag)
        open.push(element.tag)
        attributes = element.attributes().map(found => " {found.name}='{found.value}'")
        markup.add(bracketed(element.tag.name + attributes.join(""), syntax))
      }
      :text(text) => {
        expect can_hold_text(open.last(), text)
        markup.add(text)
      }
      :comment(text) => markup.add(text)
      :leave(element) => {
        expect open.pop() == element.tag
        if element.tag.holds != :nothing { markup.add(bracketed("/{element.tag.name}", syntax)) }
      }
    }
  }

  expect open.is_empty()
  markup
}

// Each start tag makes one written element. Every other element is marked, and has a repair.
fn check_origins(parsed: Parsed, start_tags: [Text], source: Str) {
  var found = List<Text>(), invented = List<tagmend.Action>()
  for id, node in parsed.tree.nodes {
    :element(element) = node.item else continue
    match element.origin {
      :written => found.push(source[node.span.start..node.span.end])
      :implied => invented.push(:implied(id))
      :reopened(original) => {
        expect parsed.tree.nodes[original].item is :element(first)
          and first.origin == :written
          and first.tag == element.tag
          and first.tag.kind == :formatting
        invented.push(:reopened(id))
      }
    }
  }

  expect found == start_tags
  actions = parsed.repairs.map(repair => repair.action)
  expect actions.filter(action => action is :implied(_) | :reopened(_)) == invented
}

fn tag_of(node: Node) -> Tag {
  :element(element) = node.item else panic("a parent is an element")
  element.tag
}

fn node_of(piece: Piece, nodes: [Node]) -> NodeId {
  nodes.find_last_where(node => node.span.start == piece.offset) else panic("it's in the tree")
}

// Returns the elements around this node, outermost first, and then the node itself.
fn path_to(id: NodeId, nodes: [Node]) -> List<NodeId> {
  parent = nodes[id].parent else return [id]
  path_to(parent, nodes) + [id]
}

fn seals_around(id: NodeId, nodes: [Node]) -> List<NodeId> {
  path_to(id, nodes).filter(outer => {
    :element(element) = nodes[outer].item else return false
    outer != id and element.origin == :written and element.tag.is_sealed
  })
}

// Returns the sealed elements that are open after each piece. A tree doesn't say where an element
// ends, so this looks at where a word would go if the post stopped there.
fn seals_after_pieces(post: Post, schema: Schema) -> List<List<NodeId>> {
  post.pieces.map(piece => {
    if not schema.tags.any(tag => tag.is_sealed) { return List<NodeId>() }
    source = post.source[..piece.offset + piece.text.size] + "word"
    parsed = tagmend.parse(source, schema, post.syntax, post.max_reopened, post.allowance)
    seals_around(parsed.tree.nodes.size - 1, parsed.tree.nodes)
  })
}

// Returns whether this element is in an older one with a sealed tag that it names as a parent,
// directly or through parents that were implied for it. Formatting may have been reopened in
// between.
fn has_sealed_parent(node: Node, nodes: [Node]) -> Bool {
  outer = path_to(node.parent else return false, nodes).map(id => nodes[id])
  parent = outer.last_where(other => {
    other.span.start < node.span.start or (other.item is :element(new) and new.origin == :implied)
  }) else return false

  if not tag_of(node).parents.has(tag_of(parent).name) { return false }
  if parent.span.start < node.span.start { return tag_of(parent).is_sealed }
  has_sealed_parent(parent, nodes)
}

// A sealed element holds all that follows it, until a sealed tag's end tag comes or a start tag
// goes back to a sealed tag. The end tag of one of its own parts, such as a cell, never ends it.
fn check_seals(nodes: [Node], pieces: [Piece], tags: [Tag], seals_after: [List<NodeId>]) {
  var open = List<NodeId>()
  for index, piece in pieces {
    may_end_one = match piece.role {
      :end(id) => tags[id].is_sealed
      :start(_) => has_sealed_parent(nodes[node_of(piece, nodes)], nodes)
      :text | :comment => false
    }

    kept = if piece.role is :end(id) { first_parents(tags[id], tags) } else { List<Text>() }
    if may_end_one {
      open.retain(id => seals_after[index].has(id) or kept.has(tag_of(nodes[id]).name))
    }

    if piece.role is not :end(_) { expect seals_around(node_of(piece, nodes), nodes) == open }
    if piece.role is :start(start) and tags[start.id].is_sealed and not start.is_self_closing {
      open.push(node_of(piece, nodes))
    }

    expect seals_after[index] == open
  }
}

// Returns the author's formatting that this node is, or that it carries on.
fn original_of(id: NodeId, nodes: [Node]) -> NodeId? {
  :element(element) = nodes[id].item else return none
  if element.tag.kind != :formatting { return none }
  match element.origin {
    :written => id
    :reopened(original) => original
    :implied => none
  }
}

// Pairs formatting's tags as their author would, knowing nothing of any repair.
type Pairing {
  unended: List<NodeId> = [],
  seals: List<NodeId> = [],  // These are the sealed elements that are open.

  // Each is the child that formatting had open when a sealed element kept a tag from ending it.
  last_children: List<NodeId> = [],
}

fn Pairing.add(edit self, piece: Piece, seals: [NodeId], nodes: [Node], tags: [Tag]) {
  if piece.role is :end(id) { @end(tags[id], nodes) }
  if piece.role is :start(start) and tags[start.id].is_exclusive { @end(tags[start.id], nodes) }

  @seals = copy seals
  @unended.retain(id => seals_around(id, nodes).all(sealed => seals.has(sealed)))
  if piece.role is :start(start) and tags[start.id].kind == :formatting {
    if start.is_self_closing or tags[start.id].holds == :nothing { return }
    @unended.push(node_of(piece, nodes))
  }
}

fn Pairing.end(edit self, tag: Tag, nodes: [Node]) {
  latest = @unended.find_last_where(other => tag_of(nodes[other]) == tag) else return
  ended = @unended.remove(latest)
  path = path_to(@seals.last() else return, nodes)
  if path.find_where(outer => original_of(outer, nodes) == ended) is some(at) {
    @last_children.push(path[at + 1])
  }
}

// Returns the author's formatting that's around this node, except where that's its last child.
fn Pairing.formatting_around(self, id: NodeId, nodes: [Node]) -> List<NodeId> {
  path_to(id, nodes).filter_map(child => {
    if @last_children.has(child) { none } else { original_of(try nodes[child].parent, nodes) }
  })
}

// Formatting only covers text that's between its tags and in every sealed element that it started
// in, and only once. A link's text also stops at the next link. If formatting misses any, then it
// was abandoned, or the table wouldn't let it go around that text.
fn check_formatting(parsed: Parsed, pieces: [Piece], tags: [Tag], seals_after: [List<NodeId>]) {
  nodes = parsed.tree.nodes[..]
  var pairing = Pairing {}
  for index, piece in pieces {
    pairing.add(piece, seals_after[index], nodes, tags)
    if piece.role != :text { continue }

    id = node_of(piece, nodes)
    found = pairing.formatting_around(id, nodes)
    expect found.sorted() == pairing.unended.filter(original => found.has(original))

    actions =
      parsed.repairs.filter(repair => repair.at.offset <= piece.offset).map(repair => repair.action)
    parent = nodes[id].parent.map(outer => tag_of(nodes[outer]))
    for original in pairing.unended {
      if found.has(original) or actions.has(:abandoned(original)) { continue }
      tag = tag_of(nodes[original])
      expect not (can_nest(parent, tag) and can_hold_text(tag, piece.text))
    }
  }
}

// Once a link has started, no earlier one with its tag is reopened, not even around it.
fn check_links_stay_ended(nodes: [Node], pieces: [Piece], tags: [Tag]) {
  for piece in pieces {
    :start(start) = piece.role else continue
    if not tags[start.id].is_exclusive { continue }
    for node in nodes.filter(other => other.span.start >= piece.offset) {
      :element(element) = node.item else continue
      :reopened(original) = element.origin else continue
      expect element.tag != tags[start.id] or nodes[original].span.start >= piece.offset
    }
  }
}

// Returns each link that has another with its tag somewhere inside it.
fn outer_links(nodes: [Node]) -> List<NodeId> {
  var found = List<NodeId>()
  for id, node in nodes {
    if node.item is :element(link) and link.tag.is_exclusive {
      found += path_to(id, nodes).filter(outer => outer != id and tag_of(nodes[outer]) == link.tag)
    }
  }

  found
}

// A link only holds another if it has a sealed element in it, or one with its tag was implied.
fn check_outer_link(link: NodeId, nodes: [Node]) {
  var is_excused = false
  for id, node in nodes {
    :element(element) = node.item else continue
    if element.origin == :implied and element.tag == tag_of(nodes[link]) { is_excused = true }
    if element.origin == :written and element.tag.is_sealed and path_to(id, nodes).has(link) {
      is_excused = true
    }
  }

  expect is_excused
}

fn texts_where(pieces: [Piece], is_wanted: fn(Piece) -> Bool) -> List<Text> {
  pieces.filter(is_wanted).map(piece => piece.text)
}

fn check_rules(post: Post, schema: Schema) {
  tags = schema.tags[..]
  parsed = tagmend.parse(post.source, schema, post.syntax, post.max_reopened, post.allowance)
  markup = checked_markup(parsed, post.syntax)
  expect parsed.tree.plain_text() == texts_where(post.pieces, piece => piece.role == :text).join("")
  check_origins(parsed, texts_where(post.pieces, piece => piece.role is :start(_)), post.source)

  seals_after = seals_after_pieces(post, schema)
  check_seals(parsed.tree.nodes, post.pieces, tags, seals_after)
  check_formatting(parsed, post.pieces, tags, seals_after)
  check_links_stay_ended(parsed.tree.nodes, post.pieces, tags)
  outer = outer_links(parsed.tree.nodes)
  for link in outer { check_outer_link(link, parsed.tree.nodes) }

  boundaries = post.pieces.map(piece => piece.offset) + [post.source.size]
  expect parsed.repairs.all(repair => boundaries.has(repair.at.offset))

  // Valid input is left alone. No other input is changed in silence, unless it may have left out
  // an optional end tag.
  if strict_outline(post.pieces, tags) is some(valid) {
    expect parsed.repairs.is_empty() and outline(parsed) == valid
  } else {
    expect not parsed.repairs.is_empty()
      or post.pieces.any(piece => piece.role is :start(start) and tags[start.id].is_end_optional)
  }

  // What was repaired is valid, which also tries far larger valid input than chance would. A link
  // that was left around another is only valid once its tag isn't exclusive.
  nested = outer.map(link => tag_of(parsed.tree.nodes[link]))
  lenient = tags.map(tag => if nested.has(tag) { Tag { ..tag, is_exclusive: false } } else { tag })
  second_schema = Schema.new(lenient)
  again = tagmend.parse(markup, second_schema, post.syntax, post.max_reopened, post.allowance)
  expect again.repairs.is_empty()
  expect outline(again) == outline(parsed).replace("<+", "<").replace("<~", "<")
}

test "the rules hold for any table" (seed: u32) { check_posts(seed, :any_table, check_rules) }

test "the rules hold for help pages" (seed: u32) {
  check_posts(seed, :just(help_page_tags()), check_rules)
}

test "the rules hold for formatting that needs a parent" (seed: u32) {
  check_posts(seed, :just(formatting_with_parent_tags()), check_rules)
}

test "the rules hold for any table with sealed tags" (seed: u32) {
  check_posts(seed, :any_with_seals, check_rules)
}

test "the rules hold for sealed quotes and tables" (seed: u32) {
  check_posts(seed, :just(each(sealed_tags(), implied_font_tags())), check_rules, count: 5)
}

test "the rules hold for any table with exclusive tags" (seed: u32) {
  check_posts(seed, :any_with_links, check_rules)
}

test "the rules hold for exclusive links" (seed: u32) {
  check_posts(seed, :just(each(link_tags(), implied_link_tags())), check_rules, count: 5)
}

test "the rules hold for every help page of three pieces" {
  set_time_limit(120s)
  schema = Schema.new(help_page_tags())
  var all: List<Piece> = [Piece { role: :text, text: "é" }, Piece { role: :text, text: " " }]
  for id, tag in schema.tags {
    all.push(Piece { role: :start(Start { id }), text: "<{tag.name}>" })
    all.push(Piece { role: :end(id), text: "</{tag.name}>" })
  }

  for first in all {
    for second in all {
      for third in all {
        check_rules(post_of([first, second, third], schema.tags, :angle, max_reopened: 3), schema)
      }
    }
  }
}
