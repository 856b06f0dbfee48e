// Checks the rules in NOTES.md on generated tables and input. The checks share no code with the
// parser, and work from the pieces that the input was written from.
import random
import tagmend { Node, Parsed, Schema, Syntax, Tag }
import ./helpers { can_hold_text, can_nest, fussy_tags, help_page_tags, outline }
import ./samples { Piece, Post, Start, bracketed, post_of, random_post, random_schema }

// A strict reader, which repairs nothing. Returns the outline of valid input.
fn strict_outline(pieces: [Piece], tags: [Tag]) -> Text? {
  var open = List<Size>(), result = ""
  for piece in pieces {
    parent = open.last().map(id => tags[id])
    match piece.role {
      :start(start) => {
        tag = tags[start.id]
        if not can_nest(parent, tag) { return none }
        result.add("<{tag.name}{start.attributes} ")
        if start.is_self_closing or tag.holds == :nothing {
          result.add(">")
        } else {
          open.push(start.id)
        }
      }
      :end(id) => {
        if open.pop() != id { return none }
        result.add(">")
      }
      :text => {
        if not can_hold_text(parent, piece.text) { return none }
        result.add(piece.text)
      }
      :comment => result.add(piece.text)
    }
  }

  if open.is_empty() { result } else { none }
}

// Writes the tree out with every tag in place, and checks it against the table on the way.
fn checked_markup(parsed: Parsed, syntax: Syntax) -> Text {
  var open = List<Tag>(), markup = ""
  for step in parsed.tree.walk() {
    match step {
      :enter(element) => {
        expect can_nest(open.last(), element.tag)
        open.push(element.tag)
        attributes = element.attributes().map(found => " {found.name}='{found.value}'")
        markup.add(bracketed(element.tag.name + attributes.join(""), syntax))
      }
      :text(text) => {
        expect can_hold_text(open.last(), text)
        markup.add(text)
      }
      :comment(text) => markup.add(text)
      :leave(element) => {
        expect open.pop() == element.tag
        if element.tag.holds != :nothing { markup.add(bracketed("/{element.tag.name}", syntax)) }
      }
    }
  }

  expect open.is_empty()
  markup
}

// Each start tag makes one written element. Every other element is marked, and has a repair.
fn check_origins(parsed: Parsed, start_tags: [Text], source: Str) {
  var found = List<Text>(), invented = List<tagmend.Action>()
  for id, node in parsed.tree.nodes {
    :element(element) = node.item else continue
    match element.origin {
      :written => found.push(source[node.span.start..node.span.end])
      :implied => invented.push(:implied(id))
      :reopened(original) => {
        expect parsed.tree.nodes[original].item is :element(first)
          and first.origin == :written
          and first.tag == element.tag
          and first.tag.kind == :formatting
        invented.push(:reopened(id))
      }
    }
  }

  expect found == start_tags
  actions = parsed.repairs.map(repair => repair.action)
  expect actions.filter(action => action is :implied(_) | :reopened(_)) == invented
}

// Returns where the formatting that has had no end tag by this offset starts. It pairs the tags as
// their author would, knowing nothing of any repair.
fn unended_formatting(pieces: [Piece], tags: [Tag], offset: Size) -> List<Size> {
  var unended = List<(Size, Size)>()
  for piece in pieces {
    if piece.offset >= offset { break }
    if piece.role is :start(start) and tags[start.id].kind == :formatting {
      if start.is_self_closing or tags[start.id].holds == :nothing { continue }
      unended.push((start.id, piece.offset))
    } else if piece.role is :end(id) and unended.find_last_where(pair => pair.0 == id) is some(at) {
      _ = unended.remove(at)
    }
  }

  unended.map(pair => pair.1)
}

fn tag_of(node: Node) -> Tag {
  :element(element) = node.item else panic("a parent is an element")
  element.tag
}

// Returns where the start tags are of the author's formatting that's around this node.
fn formatting_around(node: Node, nodes: [Node]) -> List<Size> {
  id = node.parent else return []
  outer = formatting_around(nodes[id], nodes)
  :element(parent) = nodes[id].item else panic("a parent is an element")
  if parent.tag.kind != :formatting { return outer }
  match parent.origin {
    :written => outer + [nodes[id].span.start]
    :reopened(original) => outer + [nodes[original].span.start]
    :implied => outer
  }
}

// Formatting only covers text that's between its tags, and only once. If it misses any, then it
// was abandoned, or the table wouldn't let it go around that text.
fn check_formatting(parsed: Parsed, pieces: [Piece], tags: [Tag]) {
  nodes = parsed.tree.nodes[..]
  for node in nodes {
    :text(text) = node.item else continue
    wanted = unended_formatting(pieces, tags, node.span.start)
    found = formatting_around(node, nodes)
    expect found.sorted() == wanted.filter(start => found.has(start))

    abandoned = parsed.repairs.filter_map(repair => {
      :abandoned(id) = repair.action else return none
      if repair.at.offset <= node.span.start { nodes[id].span.start } else { none }
    })

    parent = node.parent.map(id => tag_of(nodes[id]))
    for piece in pieces {
      :start(start) = piece.role else continue
      if wanted.has(piece.offset) and not found.has(piece.offset) {
        expect abandoned.has(piece.offset)
          or not (can_nest(parent, tags[start.id]) and can_hold_text(tags[start.id], text))
      }
    }
  }
}

fn texts_where(pieces: [Piece], is_wanted: fn(Piece) -> Bool) -> List<Text> {
  pieces.filter(is_wanted).map(piece => piece.text)
}

fn check_rules(post: Post, schema: Schema) {
  tags = schema.tags[..]
  parsed = tagmend.parse(post.source, schema, post.syntax, post.max_reopened, post.allowance)
  markup = checked_markup(parsed, post.syntax)
  expect parsed.tree.plain_text() == texts_where(post.pieces, piece => piece.role == :text).join("")
  check_origins(parsed, texts_where(post.pieces, piece => piece.role is :start(_)), post.source)
  check_formatting(parsed, post.pieces, tags)

  boundaries = post.pieces.map(piece => piece.offset) + [post.source.size]
  expect parsed.repairs.all(repair => boundaries.has(repair.at.offset))

  // Valid input is left alone. No other input is changed in silence, unless it may have left out
  // an optional end tag.
  if strict_outline(post.pieces, tags) is some(valid) {
    expect parsed.repairs.is_empty() and outline(parsed) == valid
  } else {
    expect not parsed.repairs.is_empty()
      or post.pieces.any(piece => piece.role is :start(start) and tags[start.id].is_end_optional)
  }

  // What was repaired is valid, which also tries far larger valid input than chance would.
  again = tagmend.parse(markup, schema, post.syntax, post.max_reopened, post.allowance)
  expect again.repairs.is_empty()
  expect outline(again) == outline(parsed).replace("<+", "<").replace("<~", "<")
}

test "the rules hold for any table" (seed: u32) {
  var rng = random.new(seed)
  schema = random_schema(edit rng)
  for _ in 0..10 { check_rules(random_post(edit rng, schema.tags), schema) }
}

test "the rules hold for help pages" (seed: u32) {
  var rng = random.new(seed)
  schema = Schema.new(help_page_tags())
  for _ in 0..10 { check_rules(random_post(edit rng, schema.tags), schema) }
}

test "the rules hold for formatting that needs a parent" (seed: u32) {
  var rng = random.new(seed)
  schema = Schema.new(fussy_tags())
  for _ in 0..10 { check_rules(random_post(edit rng, schema.tags), schema) }
}

test "the rules hold for every help page of three pieces" {
  set_time_limit(120s)
  schema = Schema.new(help_page_tags())
  var all: List<Piece> = [Piece { role: :text, text: "é" }, Piece { role: :text, text: " " }]
  for id, tag in schema.tags {
    all.push(Piece { role: :start(Start { id }), text: "<{tag.name}>" })
    all.push(Piece { role: :end(id), text: "</{tag.name}>" })
  }

  for first in all {
    for second in all {
      for third in all {
        check_rules(post_of([first, second, third], schema.tags, :angle, max_reopened: 3), schema)
      }
    }
  }
}
