// Checks the rules in NOTES.md on generated tables and input. The checks share no code with the
// parser, and work from the pieces that the input was written from.
import random
import tagmend { Content, Kind, Parsed, Schema, Tag }
import ./helpers { help_page_tags, outline }

type Piece = start(Size) | end(Size) | word(Size) | space

fn written(piece: Piece, tags: [Tag]) -> Text {
  match piece {
    :start(id) => "<{tags[id].name}>"
    :end(id) => "</{tags[id].name}>"
    :word(number) => "é{number};"
    :space => " "
  }
}

// The top level is a parent of none, and holds anything.
fn can_nest(parent: Tag?, child: Tag) -> Bool {
  holder = parent else return child.parents.is_empty()
  is_held = holder.holds == :anything
    or (holder.holds == :inline and child.kind is :inline | :formatting)
    or (holder.holds is :only(names) and names.has(child.name))
  is_held and (child.parents.is_empty() or child.parents.has(holder.name))
}

fn can_hold_text(parent: Tag?, text: Str) -> Bool {
  holder = parent else return true
  holder.holds != :nothing and (holder.holds is not :only(_) or text.trim().is_empty())
}

// Turns the tags that are inside raw text into none.
fn without_raw_tags(pieces: [Piece], tags: [Tag]) -> List<Piece?> {
  var raw: Size? = none, kept = List<Piece?>()
  for piece in pieces {
    if raw is some(id) and piece != :end(id) {
      kept.push(none)
    } else {
      raw = if piece is :start(id) and tags[id].holds == :raw_text { id } else { none }
      kept.push(piece)
    }
  }

  kept
}

// A strict reader, which repairs nothing. Returns the outline of valid input.
fn strict_outline(pieces: [Piece], tags: [Tag]) -> Text? {
  var open = List<Size>(), result = ""
  for index, piece in without_raw_tags(pieces, tags) {
    parent = open.last().map(id => tags[id])
    if piece is some(:start(id)) {
      if not can_nest(parent, tags[id]) { return none }
      result.add("<{tags[id].name} ")
      if tags[id].holds == :nothing { result.add(">") } else { open.push(id) }
    } else if piece is some(:end(id)) {
      if open.pop() != id { return none }
      result.add(">")
    } else {
      text = written(pieces[index], tags)
      if not can_hold_text(parent, text) { return none }
      result.add(text)
    }
  }

  if open.is_empty() { result } else { none }
}

// Writes the tree out with every tag in place, and checks it against the table on the way.
fn checked_markup(parsed: Parsed) -> Text {
  var open = List<Tag>(), markup = ""
  for step in parsed.tree.walk() {
    match step {
      :enter(element) => {
        expect can_nest(open.last(), element.tag)
        open.push(element.tag)
        markup.add("<{element.tag.name}>")
      }
      :text(text) | :comment(text) => {
        expect can_hold_text(open.last(), text)
        markup.add(text)
      }
      :leave(element) => {
        expect open.pop() == element.tag
        if element.tag.holds != :nothing { markup.add("</{element.tag.name}>") }
      }
    }
  }

  expect open.is_empty()
  markup
}

// Each start tag makes one written element. Every other element is marked, and has a repair.
fn check_origins(parsed: Parsed, start_tags: [Text], source: Str) {
  var found = List<Text>(), invented = List<tagmend.Action>()
  for id, node in parsed.tree.nodes {
    :element(element) = node.item else continue
    match element.origin {
      :written => found.push(source[node.span.start..node.span.end])
      :implied => invented.push(:implied(id))
      :reopened(original) => {
        expect parsed.tree.nodes[original].item is :element(first)
          and first.origin == :written
          and first.tag == element.tag
          and first.tag.kind == :formatting
        invented.push(:reopened(id))
      }
    }
  }

  expect found == start_tags
  actions = parsed.repairs.map(repair => repair.action)
  expect actions.filter(action => action is :implied(_) | :reopened(_)) == invented
}

fn check_rules(pieces: [Piece], schema: Schema) {
  tags = schema.tags[..]
  var source = "", text = "", start_tags = List<Text>(), boundaries: List<Int> = [0]
  for index, piece in without_raw_tags(pieces, tags) {
    part = written(pieces[index], tags)
    source.add(part)
    boundaries.push(source.size)
    if piece is some(:start(_)) {
      start_tags.push(part)
    } else if piece is not some(:end(_)) {
      text.add(part)
    }
  }

  parsed = tagmend.parse(source, schema, :angle)
  markup = checked_markup(parsed)
  expect parsed.tree.plain_text() == text
  check_origins(parsed, start_tags, source)
  expect parsed.repairs.all(repair => boundaries.has(repair.at.offset))

  // Valid input is left alone, and no other input is changed in silence.
  expected = strict_outline(pieces, tags)
  expect parsed.repairs.is_empty() == (expected is not none)
  if expected is some(valid) { expect outline(parsed) == valid }

  // What was repaired is valid, which also tries far larger valid input than chance would.
  again = tagmend.parse(markup, schema, :angle)
  expect again.repairs.is_empty()
  expect outline(again) == outline(parsed).replace("<+", "<").replace("<~", "<")
}

fn random_pieces(edit rng: random.Rng, tag_count: Size) -> List<Piece> {
  List.filled_by(rng.below(40), number => match rng.below(10) {
    0..=3 => :start(rng.below(tag_count))
    4..=6 => :end(rng.below(tag_count))
    7 | 8 => :word(number)
    else => :space
  })
}

fn random_names(edit rng: random.Rng, names: [Text]) -> List<Text> {
  List.filled_by(rng.below(3), _ => names[rng.below(names.size)])
}

// Draws tables until one is accepted.
fn random_schema(edit rng: random.Rng) -> Schema {
  names: List<Text> = ["a", "b", "c", "d", "e"]
  loop {
    tags = names.map(name => {
      holds: Content = match rng.below(10) {
        0..=2 => :anything
        3 | 4 => :inline
        5..=7 => :only(random_names(edit rng, names))
        8 => :raw_text
        else => :nothing
      }

      parents = random_names(edit rng, names)
      Tag { name, kind: Kind.all[rng.below(3)], holds, parents }
    })

    return Schema.new(tags) catch _ { continue }
  }
}

test "the rules hold for any table" (seed: u32) {
  var rng = random.new(seed)
  schema = random_schema(edit rng)
  for _ in 0..10 {
    check_rules(random_pieces(edit rng, schema.tags.size), schema)
  }
}

test "the rules hold for help pages" (seed: u32) {
  var rng = random.new(seed)
  schema = Schema.new(help_page_tags())
  for _ in 0..10 {
    check_rules(random_pieces(edit rng, schema.tags.size), schema)
  }
}

test "the rules hold for every help page of three pieces" {
  set_time_limit(120s)
  schema = Schema.new(help_page_tags())
  var all: List<Piece> = [:word(0), :space]
  for id in 0..schema.tags.size { all.extend([:start(id), :end(id)]) }
  for first in all {
    for second in all {
      for third in all { check_rules([first, second, third], schema) }
    }
  }
}
