import tagmend { Element, Parsed, Schema, Syntax, Tag }

// A part of HTML, with a tag of each sort.
pub fn help_page_tags() -> List<Tag> {
  [
    Tag { name: "b", kind: :formatting },
    Tag { name: "i", kind: :formatting },
    Tag { name: "font", kind: :formatting, holds: :anything },
    Tag { name: "span", kind: :inline },
    Tag { name: "br", kind: :inline, holds: :nothing },
    Tag { name: "code", kind: :inline, holds: :raw_text },
    Tag { name: "p", kind: :block },
    Tag { name: "div", kind: :block, holds: :anything },
    Tag { name: "ul", kind: :block, holds: :only(["li"]) },
    Tag { name: "ol", kind: :block, holds: :only(["li"]) },
    Tag { name: "li", kind: :block, holds: :anything, parents: ["ul", "ol"] },
    Tag { name: "table", kind: :block, holds: :only(["tr", "caption"]) },
    Tag { name: "caption", kind: :block, parents: ["table"] },
    Tag { name: "tr", kind: :block, holds: :only(["td"]), parents: ["table"] },
    Tag { name: "td", kind: :block, holds: :anything, parents: ["tr"] },
    Tag { name: "menu", kind: :block, holds: :only(["p"]) },
  ]
}

// A forum's tags, several of whose end tags are optional.
pub fn forum_tags() -> List<Tag> {
  [
    Tag { name: "b", kind: :formatting },
    Tag { name: "color", kind: :formatting },
    Tag { name: "font", kind: :formatting, holds: :anything },
    Tag { name: "span", kind: :inline },
    Tag { name: "a", kind: :inline },
    Tag { name: "url", kind: :inline },
    Tag { name: "br", kind: :inline, holds: :nothing },
    Tag { name: "p", kind: :block, is_end_optional: true },
    Tag { name: "list", kind: :block, holds: :only(["*"]) },
    Tag { name: "*", kind: :block, holds: :anything, parents: ["list"], is_end_optional: true },
    Tag { name: "table", kind: :block, holds: :only(["tr"]) },
    Tag {
      name: "tr",
      kind: :block,
      holds: :only(["td"]),
      parents: ["table"],
      is_end_optional: true,
    },
    Tag { name: "td", kind: :block, holds: :anything, parents: ["tr"], is_end_optional: true },
  ]
}

// A forum's tags, with sealed quotes and tables.
pub fn sealed_tags() -> List<Tag> {
  item = Tag { name: "*", kind: :block, holds: :anything, parents: ["list"], is_end_optional: true }
  [
    Tag { name: "b", kind: :formatting },
    Tag { name: "i", kind: :formatting },
    Tag { name: "font", kind: :formatting, holds: :anything },
    Tag { name: "quote", kind: :block, holds: :anything, is_sealed: true },
    Tag { name: "div", kind: :block, holds: :anything },
    Tag { name: "list", kind: :block, holds: :only(["*"]) },
    item,
    Tag { name: "table", kind: :block, holds: :only(["tr"]), is_sealed: true },
    Tag { ..item, name: "tr", holds: :only(["td"]), parents: ["table"], is_sealed: true },
    Tag { ..item, name: "td", parents: ["tr"], is_sealed: true },
  ]
}

// Here a can't be directly inside itself, so one can be left waiting while another is open.
pub fn fussy_tags() -> List<Tag> {
  [
    Tag { name: "a", kind: :formatting, holds: :anything, parents: ["c"] },
    Tag { name: "b", kind: :formatting },
    Tag { name: "c", kind: :block, holds: :anything },
  ]
}

// Here font can be implied, or be the parent that a box goes back to. Its copy can hold a box, and
// so be around a quote.
pub fn fussy_sealed_tags() -> List<Tag> {
  [
    Tag { name: "font", kind: :formatting, holds: :anything, is_end_optional: true },
    Tag { name: "quote", kind: :block, holds: :anything, is_sealed: true },
    Tag { name: "box", kind: :block, holds: :anything, parents: ["font"] },
    Tag { name: "lid", kind: :block, holds: :anything, parents: ["box"] },
  ]
}

// Two exclusive links, of which only a is reopened.
pub fn link_tags() -> List<Tag> {
  [
    Tag { name: "a", kind: :formatting, holds: :anything, is_exclusive: true },
    Tag { name: "b", kind: :formatting },
    Tag { name: "url", kind: :inline, is_exclusive: true },
    Tag { name: "div", kind: :block, holds: :anything },
    Tag { name: "ul", kind: :block, holds: :only(["li"]) },
    Tag { name: "li", kind: :block, holds: :anything, parents: ["ul"], is_end_optional: true },
  ]
}

// Here either link can be implied, or be around a sealed quote.
pub fn fussy_link_tags() -> List<Tag> {
  [
    Tag { name: "a", kind: :formatting, holds: :anything, is_exclusive: true },
    Tag { name: "url", kind: :inline, holds: :anything, is_exclusive: true },
    Tag { name: "quote", kind: :block, holds: :anything, is_sealed: true },
    Tag { name: "div", kind: :block, holds: :anything },
    Tag { name: "box", kind: :block, holds: :anything, parents: ["a"] },
    Tag { name: "icon", kind: :inline, holds: :anything, parents: ["url"] },
  ]
}

// The top level is a parent of none, and holds anything.
pub fn can_nest(parent: Tag?, child: Tag) -> Bool {
  holder = parent else return child.parents.is_empty()
  is_held = holder.holds == :anything
    or (holder.holds == :inline and child.kind is :inline | :formatting)
    or (holder.holds is :only(names) and names.has(child.name))
  is_held and (child.parents.is_empty() or child.parents.has(holder.name))
}

// Returns the first parent's name, that of its first parent, and so on.
pub fn first_parents(tag: Tag, tags: [Tag]) -> List<Text> {
  parent = tags.first_where(other => tag.parents.first() == other.name) else return []
  [parent.name] + first_parents(parent, tags)
}

pub fn can_hold_text(parent: Tag?, text: Str) -> Bool {
  holder = parent else return true
  holder.holds != :nothing and (holder.holds is not :only(_) or text.is_blank())
}

fn label(element: Element) -> Text {
  element.tag.name + element.attributes().map(found => "({found.name}={found.value})").join("")
}

// Writes an element as <name(attribute=value) contents>, with + before an implied one and ~ before
// a reopened one.
pub fn outline(parsed: Parsed) -> Text {
  steps = parsed.tree.walk().map(step => match step {
    :text(text) | :comment(text) => "{text}"
    :leave(_) => ">"
    :enter(element) => match element.origin {
      :written => "<{label(element)} "
      :implied => "<+{label(element)} "
      :reopened(_) => "<~{label(element)} "
    }
  })

  steps.join("")
}

pub fn mended(source: Str, take tags: List<Tag> = help_page_tags()) -> Text {
  schema = Schema.new(tags)
  outline(tagmend.parse(source, schema, :angle))
}

pub fn repairs(source: Str, take tags: List<Tag> = help_page_tags()) -> List<Text> {
  schema = Schema.new(tags)
  tagmend.parse(source, schema, :angle).repairs.map(repair => "{repair}")
}

// Writes each repair with its tag and its offset.
pub fn repair_places(parsed: Parsed) -> List<Text> {
  parsed.repairs.map(repair => {
    action = match repair.action {
      :implied(_) => "implied"
      :closed(_) => "closed"
      :cut_short(_) => "cut short"
      :reopened(_) => "reopened"
      :abandoned(_) => "abandoned"
      :dropped_end_tag => "dropped"
    }

    "{repair.tag} {action} at {repair.at.offset}"
  })
}

// Returns the outline, and then each repair. The post's first bracket gives its syntax.
pub fn outcome(source: Str, take tags: List<Tag>, max_reopened: Size = 3) -> List<Text> {
  first_bracket = source.bytes.first_where(byte => byte is '<' | '[')
  syntax: Syntax = if first_bracket == '<' { :angle } else { :square }
  schema = Schema.new(tags)
  parsed = tagmend.parse(source, schema, syntax, max_reopened)
  [outline(parsed)] + repair_places(parsed)
}
