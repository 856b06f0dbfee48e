// The tables of tags that several files of tests use.
import tagmend { Tag }

// A part of HTML, with a tag of each sort.
pub fn help_page_tags() -> List<Tag> {
  [
    Tag { name: "b", kind: :formatting },
    Tag { name: "i", kind: :formatting },
    Tag { name: "font", kind: :formatting, holds: :anything },
    Tag { name: "span", kind: :inline },
    Tag { name: "br", kind: :inline, holds: :nothing },
    Tag { name: "code", kind: :inline, holds: :raw_text },
    Tag { name: "p", kind: :block },
    Tag { name: "div", kind: :block, holds: :anything },
    Tag { name: "ul", kind: :block, holds: :only(["li"]) },
    Tag { name: "ol", kind: :block, holds: :only(["li"]) },
    Tag { name: "li", kind: :block, holds: :anything, parents: ["ul", "ol"] },
    Tag { name: "table", kind: :block, holds: :only(["tr", "caption"]) },
    Tag { name: "caption", kind: :block, parents: ["table"] },
    Tag { name: "tr", kind: :block, holds: :only(["td"]), parents: ["table"] },
    Tag { name: "td", kind: :block, holds: :anything, parents: ["tr"] },
    Tag { name: "menu", kind: :block, holds: :only(["p"]) },
  ]
}

// A forum's tags, several of whose end tags are optional.
pub fn forum_tags() -> List<Tag> {
  [
    Tag { name: "b", kind: :formatting },
    Tag { name: "color", kind: :formatting },
    Tag { name: "font", kind: :formatting, holds: :anything },
    Tag { name: "span", kind: :inline },
    Tag { name: "a", kind: :inline },
    Tag { name: "url", kind: :inline },
    Tag { name: "br", kind: :inline, holds: :nothing },
    Tag { name: "p", kind: :block, is_end_optional: true },
    Tag { name: "list", kind: :block, holds: :only(["*"]) },
    Tag { name: "*", kind: :block, holds: :anything, parents: ["list"], is_end_optional: true },
    Tag { name: "table", kind: :block, holds: :only(["tr"]) },
    Tag {
      name: "tr",
      kind: :block,
      holds: :only(["td"]),
      parents: ["table"],
      is_end_optional: true,
    },
    Tag { name: "td", kind: :block, holds: :anything, parents: ["tr"], is_end_optional: true },
  ]
}

// A cell here has a chain of three first parents.
pub fn tbody_tags() -> List<Tag> {
  [
    Tag { name: "table", kind: :block, holds: :only(["tbody"]) },
    Tag { name: "tbody", kind: :block, holds: :only(["tr"]), parents: ["table"] },
    Tag { name: "tr", kind: :block, holds: :only(["td"]), parents: ["tbody"] },
    Tag { name: "td", kind: :block, holds: :anything, parents: ["tr"] },
  ]
}

// A forum's tags, with sealed quotes and tables.
pub fn sealed_tags() -> List<Tag> {
  item = Tag { name: "*", kind: :block, holds: :anything, parents: ["list"], is_end_optional: true }
  [
    Tag { name: "b", kind: :formatting },
    Tag { name: "i", kind: :formatting },
    Tag { name: "font", kind: :formatting, holds: :anything },
    Tag { name: "quote", kind: :block, holds: :anything, is_sealed: true },
    Tag { name: "div", kind: :block, holds: :anything },
    Tag { name: "list", kind: :block, holds: :only(["*"]) },
    item,
    Tag { name: "table", kind: :block, holds: :only(["tr"]), is_sealed: true },
    Tag { ..item, name: "tr", holds: :only(["td"]), parents: ["table"], is_sealed: true },
    Tag { ..item, name: "td", parents: ["tr"], is_sealed: true },
  ]
}

// As in README.md, these cells and rows need their end tags.
pub fn strict_sealed_tags() -> List<Tag> {
  sealed_tags().map(tag => if tag.is_sealed { Tag { ..tag, is_end_optional: false } } else { tag })
}

// The same, with raw text and an exclusive link.
pub fn every_feature_tags() -> List<Tag> {
  strict_sealed_tags() + [
    Tag { name: "code", kind: :block, holds: :raw_text },
    Tag { name: "a", kind: :formatting, holds: :anything, is_exclusive: true },
  ]
}

// Here a can't be directly inside itself, so one can be left waiting while another is open.
pub fn formatting_with_parent_tags() -> List<Tag> {
  [
    Tag { name: "a", kind: :formatting, holds: :anything, parents: ["c"] },
    Tag { name: "b", kind: :formatting },
    Tag { name: "c", kind: :block, holds: :anything },
  ]
}

// Here font can be implied, or be the parent that a box goes back to. Its copy can hold a box, and
// so be around a quote.
pub fn implied_font_tags() -> List<Tag> {
  [
    Tag { name: "font", kind: :formatting, holds: :anything, is_end_optional: true },
    Tag { name: "quote", kind: :block, holds: :anything, is_sealed: true },
    Tag { name: "box", kind: :block, holds: :anything, parents: ["font"] },
    Tag { name: "lid", kind: :block, holds: :anything, parents: ["box"] },
  ]
}

// Two exclusive links, of which only a is reopened.
pub fn link_tags() -> List<Tag> {
  [
    Tag { name: "a", kind: :formatting, holds: :anything, is_exclusive: true },
    Tag { name: "b", kind: :formatting },
    Tag { name: "url", kind: :inline, is_exclusive: true },
    Tag { name: "div", kind: :block, holds: :anything },
    Tag { name: "ul", kind: :block, holds: :only(["li"]) },
    Tag { name: "li", kind: :block, holds: :anything, parents: ["ul"], is_end_optional: true },
  ]
}

// Here either link can be implied, or be around a sealed quote.
pub fn implied_link_tags() -> List<Tag> {
  [
    Tag { name: "a", kind: :formatting, holds: :anything, is_exclusive: true },
    Tag { name: "url", kind: :inline, holds: :anything, is_exclusive: true },
    Tag { name: "quote", kind: :block, holds: :anything, is_sealed: true },
    Tag { name: "div", kind: :block, holds: :anything },
    Tag { name: "box", kind: :block, holds: :anything, parents: ["a"] },
    Tag { name: "icon", kind: :inline, holds: :anything, parents: ["url"] },
  ]
}
