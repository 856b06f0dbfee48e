// Generates tables and posts. A post keeps the pieces that it was written from, so that a check
// knows what it says without asking the parser.
import random
import tagmend { Content, Kind, Schema, SchemaError, Syntax, Tag }

// The attributes are written as an outline shows them.
pub data Start { id: Size, is_self_closing: Bool = false, attributes: Text = "" }

pub type Role = start(Start) | end(Size) | text | comment
pub data Piece { role: Role, text: Text, offset: Size = 0 }

pub data Post {
  source: Text,
  pieces: List<Piece>,
  syntax: Syntax,
  max_reopened: Size,
  allowance: Size? = none,
}

pub fn bracketed(inside: Str, syntax: Syntax) -> Text {
  "{Char(syntax.opener)}{inside}{Char(syntax.closer)}"
}

pub fn pick(edit rng: random.Rng, choices: [Str]) -> Text { choices[rng.below(choices.size)] }

// Whatever is inside raw text becomes text, and texts that touch become one.
pub fn post_of(parts: [Piece], tags: [Tag], syntax: Syntax, max_reopened: Size) -> Post {
  var source = "", pieces = List<Piece>(), raw: Size? = none
  for part in parts {
    role: Role = if raw is some(id) and part.role != :end(id) { :text } else { part.role }
    if role is :end(_) { raw = none }
    if role is :start(start) and tags[start.id].holds == :raw_text and not start.is_self_closing {
      raw = start.id
    }

    if role == :text and edit pieces.last() is some(last) and last.role == :text {
      last.text.add(part.text)
    } else {
      pieces.push(Piece { role, text: part.text, offset: source.size })
    }

    source.add(part.text)
  }

  Post { source, pieces, syntax, max_reopened }
}

// Each is a way to write attributes in either syntax, and what they say.
const attribute_forms: List<(Text, Text)> = [
  ("", ""),
  (" ", ""),
  ("=# ", "(=#)"),
  (" x=#\n", "(x=#)"),
  (` x="#<a>[b]"`, "(x=#<a>[b])"),
  (` x = 'é #' Y="/"`, "(x=é #)(Y=/)"),
]

fn random_piece(edit rng: random.Rng, number: Int, tags: [Tag], syntax: Syntax) -> Piece {
  id = rng.below(tags.size)
  name = if rng.chance(0.2) { tags[id].name.upper_ascii() } else { tags[id].name }
  match rng.below(24) {
    0..=9 => {
      (written, meant) = attribute_forms[rng.below(attribute_forms.size)]
      is_self_closing = rng.chance(0.1)
      slash = if is_self_closing { "/" } else { "" }
      Piece {
        role: :start(Start { id, is_self_closing, attributes: meant.replace("#", "{number}") }),
        text: bracketed(name + written.replace("#", "{number}") + slash, syntax),
      }
    }
    10..=15 => Piece {
      role: :end(id),
      text: bracketed("/{name}{" ".repeat(rng.below(2))}", syntax),
    }
    16..=19 => Piece { role: :text, text: "é{number};" }
    20 | 21 => Piece { role: :text, text: [" ", "\n", "\u{a0}"][rng.below(3)] }
    22 => Piece {
      role: :text,
      text: bracketed(["grin", "/grin", "/{name} x"][rng.below(3)], syntax),
    }
    else => Piece { role: if syntax == :angle { :comment } else { :text }, text: "<!--<a>-->" }
  }
}

pub fn random_post(edit rng: random.Rng, tags: [Tag]) -> Post {
  syntax = Syntax.all[rng.below(2)]
  parts = List.filled_by(rng.below(50), number => random_piece(edit rng, number, tags, syntax))
  post = post_of(parts, tags, syntax, max_reopened: [0, 1, 2, 3, 50][rng.below(5)])
  allowance: Size? = match rng.below(4) {
    0 => none
    1 => Size.largest()
    2 => rng.below(30)
    else => rng.below(200)
  }

  Post { ..post, allowance }
}

fn random_names(edit rng: random.Rng, names: [Text]) -> List<Text> {
  List.filled_by(rng.below(3), _ => names[rng.below(names.size)])
}

fn random_content(edit rng: random.Rng, names: [Text]) -> Content {
  match rng.below(10) {
    0..=2 => :anything
    3 | 4 => :inline
    5..=7 => :only(random_names(edit rng, names))
    8 => :raw_text
    else => :nothing
  }
}

// Draws tables until one is accepted. With fewer tags, a post uses each of them more often.
fn random_schema(edit rng: random.Rng) -> Schema {
  all_names: List<Text> = ["a", "b", "c", "d", "e"]
  names = all_names[..rng.between(2, 5)]
  has_optional_ends = rng.chance(0.5)
  loop {
    tags = names.map(name => {
      holds = random_content(edit rng, names)
      parents = random_names(edit rng, names)
      is_end_optional = has_optional_ends and rng.chance(0.4)
      Tag { name, kind: Kind.all[rng.below(3)], holds, parents, is_end_optional }
    })

    return Schema.new(tags) catch _ { continue }
  }
}

// Draws a table with or without sealed tags, and makes most of what isn't a block exclusive.
fn random_exclusive_schema(edit rng: random.Rng) -> Schema {
  schema = if rng.chance(0.5) { random_schema(edit rng) } else { random_sealed_schema(edit rng) }
  var tags = copy schema.tags
  for edit tag in tags { tag.is_exclusive = tag.kind != :block and rng.chance(0.7) }
  Schema.new(tags)
}

// Few tables that are drawn whole could seal anything. So this one starts with sealed tags, and
// takes each of a series of random changes that leaves it acceptable.
fn random_sealed_schema(edit rng: random.Rng) -> Schema {
  all: List<Tag> = [
    Tag { name: "a", kind: :block, holds: :anything, is_sealed: true },
    Tag { name: "b", kind: :formatting, holds: :anything },
    Tag { name: "c", kind: :block, holds: :anything },
    Tag { name: "d", kind: :block, holds: :anything, parents: ["a"], is_sealed: true },
    Tag { name: "e", kind: :formatting },
    Tag { name: "f", kind: :block, holds: :anything, parents: ["d"] },
  ]

  var schema = Schema.new(all[..rng.between(3, 6)])
  names = schema.tags.map(tag => tag.name)
  for _ in 0..rng.below(30) {
    var tags = copy schema.tags
    edit tag = tags[rng.below(tags.size)]
    match rng.below(8) {
      0 => tag.kind = Kind.all[rng.below(3)]
      1 => tag.is_sealed = true
      2 => tag.is_end_optional = true
      3 | 4 => tag.holds = random_content(edit rng, names)
      else => tag.parents = random_names(edit rng, names)
    }

    schema = Schema.new(tags) catch _ { continue }
  }

  schema
}

// Where a test gets its table.
pub type Family = any_table | any_with_seals | any_with_links | just(List<Tag>)

// Draws a table from the family, and checks several random posts that use it.
pub fn check_posts(
  seed: u32,
  family: Family,
  check: fn(Post, Schema) fails SchemaError,
  count: Size = 10,
) {
  var rng = random.new(seed)
  schema = match family {
    :any_table => random_schema(edit rng)
    :any_with_seals => random_sealed_schema(edit rng)
    :any_with_links => random_exclusive_schema(edit rng)
    :just(tags) => Schema.new(tags)
  }

  for _ in 0..count { check(random_post(edit rng, schema.tags), schema) }
}
