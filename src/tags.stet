// How a caller describes one tag, and what that description lets it contain.

pub type Kind =
  | block       // It can only be in an element that holds `:anything`, or that lists it.
  | inline      // It's part of a line. Once it has been closed, it stays closed.
  | formatting  // It's inline, and is reopened if something else cuts it short.

// What may be directly inside an element.
pub type Content =
  | anything          // Text, inline elements and blocks.
  | inline            // Text and inline elements.
  | only(List<Text>)  // These tags, and whitespace. The first is put around anything else.
  | raw_text          // Text, in which no tag counts but the element's own end tag.
  | nothing           // The element has no end tag, like <br>.

// One row of the caller's table.
pub data Tag {
  name: Text,
  kind: Kind,
  holds: Content = :inline,

  // If there are any, the element has to be directly inside one. The first is the one to imply.
  parents: List<Text> = [],

  // If this is set, as it would be for [*], closing the element isn't counted as a repair.
  is_end_optional: Bool = false,

  // If this is set, as it might be for a quote or a cell, a slip inside a written element with this
  // tag doesn't spoil what's around it.
  is_sealed: Bool = false,

  // If this is set, as it might be for a link, a start tag first ends the earlier element with this
  // tag. A block can't be exclusive.
  is_exclusive: Bool = false,
}

pub fn Tag.may_contain(self, child: Tag) -> Bool {
  if not child.parents.is_empty() and not child.parents.has(@name) { return false }
  match @holds {
    :anything => true
    :inline => child.kind != :block
    :only(names) => names.has(child.name)
    :raw_text | :nothing => false
  }
}

// Text is blank if it's all whitespace.
pub fn Tag.may_contain_text(self, is_blank: Bool) -> Bool {
  match @holds {
    :anything | :inline | :raw_text => true
    :only(_) => is_blank
    :nothing => false
  }
}
